// Requests that arrive at the same time. With `only: []` a simulation has no faults, and each run
// tries another order of the server's tasks.
import tasks
import server/scenarios
import ./helpers {
  batch, clear, cleared_ids, column, descendants, file_report, grower, held_by, is_batch_refused,
  is_refused, manager, move, open_ids, report, set_limit, signed_in, time_at, transfer, with_farm,
  with_twin_jars,
}

with scenarios

test "a transfer that races a report is either refused or held by it" {
  with_farm(() => {
    replies = simulate(only: [], () => tasks.map_index(2, i => {
      if i == 0 { file_report("j1") } else { transfer("j3", "new", by: signed_in("gwen")) }
    }))

    if replies[1].status() == 201 {
      expect held_by("new") == [replies[0].text_at("id")]
    } else {
      expect is_refused(replies[1], 409, "quarantined")
      expect grower().get("/containers/new").status() == 404
    }
  })
}

test "a batch that races a report on one source is either refused whole or held whole" {
  with_farm(() => {
    replies = simulate(only: [], () => tasks.map_index(3, i => match i {
      0 => file_report("j1")
      1 => batch(["j2", "j3"], ["new0", "new1", "new2"], by: signed_in("gwen"))
      else => grower().get("/containers/j2/descendants")
    }))

    none_of_it: List<Text> = ["b2"]
    all_of_it: List<Text> = ["b2", "new0", "new1", "new2"]
    seen = column(replies[2], "label")
    if replies[1].status() == 201 {
      for label in all_of_it[1..] { expect held_by(label) == [replies[0].text_at("id")] }
      expect seen == none_of_it or seen == all_of_it
    } else {
      expect is_batch_refused(replies[1], 409, "quarantined", ["j3"])
      expect seen == none_of_it and descendants("j2") == none_of_it
    }
  })
}

test "when two batches race for a label, one is recorded and the other leaves nothing" {
  with_farm(() => {
    replies = simulate(only: [], () => {
      tasks.map_index(2, i => batch(["j1", "j2"], ["new{i}", "both"]))
    })

    (winner, loser) = if replies[0].status() == 201 { (0, 1) } else { (1, 0) }
    expect replies[winner].status() == 201
    expect is_batch_refused(replies[loser], 409, "label_taken", ["both"])
    expect descendants("j2") == ["b2", "both", "new{winner}"]
  })
}

test "when two clearances race each other and a new report, the new report still holds" {
  with_farm(() => {
    id = report("j1")
    replies = simulate(only: [], () => tasks.map_index(3, i => {
      if i == 0 { file_report("j1") } else { clear(id) }
    }))

    expect replies[1..].map(reply => reply.status()).sorted() == [200, 409]
    expect held_by("b1") == [replies[0].text_at("id")]
  })
}

test "when two moves and a clearance race for a report, one wins, and a reader sees one moment" {
  with_twin_jars(() => {
    id = report("j12")
    replies = simulate(only: [], () => tasks.map_index(4, i => match i {
      0 => move(id, "j21")
      1 => move(id, "p", grower())
      2 => clear(id)
      else => grower().get("/reports")
    }))

    winner = replies[..3].find_where(reply => reply.status() < 300) else panic("none went through")
    for i in 0..3 {
      expect i == winner or is_refused(replies[i], 409, "already_cleared")
    }

    left: List<Text> = if winner == 2 { [] } else { [replies[winner].text_at("id")] }
    expect open_ids() == left and held_by("m") == left and cleared_ids() == [id]
    expect column(replies[3], "id") == [id] or column(replies[3], "id") == left
  })
}

test "when two growers race to move a container's two reports away, both stay" {
  with_twin_jars(() => {
    growers = [grower(), signed_in("gwen")]
    ids = growers.map(by => file_report("j12", by: by).text_at("id"))
    replies = simulate(only: [], () => tasks.map_index(2, i => move(ids[i], "j21", growers[i])))
    expect replies.all(reply => is_refused(reply, 403, "lifts_quarantine"))
    expect held_by("a") == ids and held_by("b").is_empty()
  })
}

test "a transfer that races a move never draws from what both reports hold" {
  with_twin_jars(() => {
    id = report("j12")
    replies = simulate(only: [], () => tasks.map_index(2, i => {
      if i == 0 { move(id, "j21") } else { transfer("m", "new") }
    }))

    expect replies[0].status() == 201 and is_refused(replies[1], 409, "quarantined")
  })
}

test "when two growers race for a label, it goes to one of them" {
  with_farm(() => {
    sources = ["j1", "j2"]
    replies = simulate(only: [], () => tasks.map_index(2, i => transfer(sources[i], "new")))
    expect replies.map(reply => reply.status()).sorted() == [201, 409]
    winner = if replies[0].status() == 201 { "j1" } else { "j2" }
    expect grower().get("/containers/new").text_at("parent") == winner
  })
}

test "a transfer that races a lower limit is either refused or recorded before it" {
  with_farm(() => {
    replies = simulate(only: [], () => tasks.map_index(2, i => {
      if i == 0 { set_limit(manager(), "oyster", 2) } else { transfer("j3", "new") }
    }))

    expect replies[0].status() == 200
    if replies[1].status() == 201 {
      expect time_at(replies[1], "recorded.at") <= time_at(replies[0], "limit_set.at")
    } else {
      expect is_refused(replies[1], 409, "generation_limit")
      expect grower().get("/containers/new").status() == 404
    }
  })
}

test "a container's page that's read during a report and a clearance shows one moment" {
  with_farm(() => {
    first = report("j1")
    replies = simulate(only: [], () => tasks.map_index(3, i => match i {
      0 => clear(first)
      1 => file_report("p1")
      else => grower().get("/containers/b1")
    }))

    expect replies[0].status() == 200 and held_by("b1") == [replies[1].text_at("id")]
    expect replies[2].json_at("quarantined") == "{replies[2].int_at("held_by.size") > 0}"
  })
}
