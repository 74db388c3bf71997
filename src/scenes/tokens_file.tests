// Who may sign in and manage, as the tokens file is changed, broken and mended.
import tasks
import server/scenarios {
  anonymous, checkpoint, main_host, reload_config, remove_file, wait, write_file,
}
import ./helpers {
  batch, clear, file_report, grower, held_by, is_refused, manager, move, open_ids, quarantined,
  report, report_lists, set_limit, signed_in, staff_list, start_culture, transfer, with_bare_jars,
  with_farm, with_key, with_server, with_twin_jars,
}

with scenarios

const bad_line_list = "mia 1 token-of-mia-for-tests\ngus 0 token-of-gus-for-tests\ngwen 0\n"
const list_without_max = staff_list.replace("max 2 token-of-max-for-tests", "")

test "a change to the tokens file takes effect without a restart" {
  with_server(() => {
    write_file("tokens", "gus 1 token-of-gus-for-tests\n")
    wait(5s)
    expect set_limit(signed_in("mia"), "oyster", 3).status() == 401
    expect set_limit(signed_in("gus"), "oyster", 3).status() == 201
  })
}

test "a demoted manager is refused at once as they will be later, and can't repeat a move" {
  with_bare_jars(() => {
    (id, by) = (report("j12"), signed_in("max"))
    moved = move(id, "j21", with_key(by, 0))
    expect moved.status() == 201

    write_file("tokens", staff_list.replace("max 2", "max 0"))
    at_once = set_limit(by, "oyster", 9)
    expect is_refused(at_once, 403, "forbidden")
    wait(5s)
    later = set_limit(by, "oyster", 9)
    expect later.status() == 403 and later.body == at_once.body

    expect is_refused(move(id, "j21", with_key(by, 0)), 409, "role_lowered")
    expect open_ids() == [moved.text_at("id")]
  })
}

test "a removed manager is refused at once as they will be later" {
  with_bare_jars(() => {
    id = report("j21")
    write_file("tokens", "max 0 token-of-max-for-tests\ngus 0 token-of-gus-for-tests\n")
    at_once = clear(id)
    expect is_refused(at_once, 401, "bad_key")
    wait(5s)
    later = clear(id)
    expect later.status() == 401 and later.body == at_once.body
    expect quarantined() == ["j21"]
  })
}

test "a manager isn't demoted by a grower's second token, or by another manager's role" {
  contents =
    each("max 0 token-of-second-for-tests\n" + staff_list, staff_list.replace("max 2", "max 1"))

  with_server(() => {
    write_file("tokens", contents)
    expect set_limit(signed_in("max"), "oyster", 3).status() == 201
  })
}

test "two tokens under one name share their reports and their keys" {
  with_farm(() => {
    write_file("tokens", "gus 0 token-of-second-for-tests\n" + staff_list)
    wait(5s)
    first = file_report("j1", by: with_key(grower(), 0))
    expect file_report("j1", by: with_key(signed_in("second"), 0)).body == first.body
    expect move(first.text_at("id"), "p1", signed_in("second")).status() == 201
  })
}

test "a tokens file that has a bad line, or lists nobody, is logged, and stops managers" {
  contents = each("gus 0 token-of-gus-for-tests\ngwen grower token-of-gwen-for-tests\n", "", "\n")
  with_server(() => {
    wait(5s)
    since = checkpoint()
    write_file("tokens", contents)
    wait(5s)
    expect since.was_logged("reload: failed")
    expect is_refused(set_limit(manager(), "oyster", 3), 503, "bad_tokens_file")
    expect manager().get("/strains").status() == 200
  })
}

test "a warning about the tokens file isn't logged again until the file changes" {
  with_server(() => {
    since = checkpoint()
    write_file("tokens", "sam 0 short\n" + staff_list)
    wait(30s)
    expect set_limit(manager(), "oyster", 3).status() == 201
    expect since.log_lines().count(line => line.contains("can be guessed")) == 1
  })
}

test "a blank line and SIGHUP sign everyone out" {
  with_server(() => {
    reload_config([("tokens", "\n".bytes)])
    wait(5s)
    expect set_limit(manager(), "oyster", 3).status() == 401
    expect grower().get("/strains").status() == 401
  })
}

test "after everyone was signed out, a good file lets them in, and a blank one only breaks it" {
  with_server(() => {
    reload_config([("tokens", "\n".bytes)])
    wait(5s)
    write_file("tokens", staff_list)
    wait(5s)
    expect set_limit(manager(), "oyster", 3).status() == 201

    write_file("tokens", "\n")
    wait(5s)
    expect is_refused(set_limit(manager(), "oyster", 3), 503, "bad_tokens_file")
    expect grower().get("/strains").status() == 200

    reload_config([])
    wait(5s)
    expect grower().get("/strains").status() == 401
  })
}

test "a removed manager can't clear a report while the tokens file is broken, or once it's mended" {
  with_twin_jars(() => {
    id = report("j12")
    write_file("tokens", bad_line_list)
    expect_managers_stopped(id)
    for name in ["gwen", "mia"] {
      expect file_report("j21", by: signed_in(name)).status() == 201
    }

    expect anonymous().get("/healthz").body == "ok"

    remove_file("tokens")
    expect_managers_stopped(id)
    write_file("tokens", "")
    expect_managers_stopped(id)

    write_file("tokens", list_without_max)
    wait(5s)
    expect clear(id, signed_in("max")).status() == 401 and clear(id).status() == 200
  })
}

fn expect_managers_stopped(open_id: Str) {
  before = report_lists()
  wait(5s)
  for by in [signed_in("max"), signed_in("mia")] {
    for reply in [
      clear(open_id, by),
      clear("nope", by),
      move(open_id, "j21", by),
      set_limit(by, "oyster", 9),
    ] {
      expect is_refused(reply, 503, "bad_tokens_file")
    }
  }

  expect report_lists() == before
  expect grower().get("/strains").int_at("items.0.generation_limit") == 4
}

test "a broken tokens file is a manager's first refusal after bad input, even on a repeat" {
  with_farm(() => {
    (cleared, own) = (report("j1"), file_report("j3", by: manager()).text_at("id"))
    first = clear(cleared, with_key(manager(), 0))
    remove_file("tokens")
    wait(5s)

    expect set_limit(manager(), "Oyster", 3).status() == 400
    expect set_limit(manager(), "oyster", 101).status() == 400
    expect manager().post("/reports/{own}/clear", `{"why":""}`).status() == 400
    expect move(own, "J1").status() == 400
    expect is_refused(clear(own, manager().with_header("idempotency-key", `""`)), 400, "odd_key")
    refused = [
      clear(cleared),
      clear(cleared, with_key(manager(), 0)),
      clear(own, with_key(manager(), 0)),
      move("nope", "j1"),
      move(own, "nothing"),
      move(own, "j1"),
      set_limit(with_key(manager(), 1), "enoki", 3),
    ]

    for reply in refused { expect is_refused(reply, 503, "bad_tokens_file") }

    write_file("tokens", staff_list)
    wait(5s)
    expect clear(cleared, with_key(manager(), 0)).body == first.body
    expect set_limit(with_key(manager(), 1), "enoki", 3).status() == 201
  })
}

test "a grower's work goes on from the last good list while the tokens file is broken" {
  with_farm(() => {
    filed = file_report("j3", by: with_key(manager(), 0))
    write_file("tokens", bad_line_list)
    wait(5s)
    for name in ["gwen", "max"] {
      by = signed_in(name)
      expect start_culture("{name}-plate", by: by).status() == 201
      expect transfer("j2", "{name}-jar", by: by).status() == 201
      expect batch(["j1", "j2"], ["{name}-mix"], by: by).status() == 201
      expect by.get("/containers/b1").status() == 200
    }

    expect file_report("j3", by: with_key(manager(), 0)).body == filed.body
    expect move(report("b1"), "j1", grower()).status() == 201
  })
}

test "a manager is refused if the tokens file breaks while their request is arriving" {
  with_farm(() => {
    id = report("j1")
    slow = manager().with_slow_body(20s).with_timeout(1m)
    (replies, _) = tasks.all(
      () => tasks.map_index(3, i => match i {
        0 => clear(id, slow)
        1 => move(id, "j2", slow)
        else => set_limit(slow, "oyster", 9)
      }),
      () => {
        wait(5s)
        write_file("tokens", bad_line_list)
      },
    )

    expect replies.all(reply => is_refused(reply, 503, "bad_tokens_file")) and held_by("b1") == [id]
  })
}

test "a manager who loses that role while their request is arriving doesn't lift a quarantine" {
  contents = each("gus 0 token-of-gus-for-tests\n", staff_list.replace("mia 1", "mia 0"))
  is_move = each(false, true)
  with_farm(() => {
    // She moves her own report, which she could still ask to do as a grower.
    id = file_report("j1", by: if is_move { manager() } else { grower() }).text_at("id")
    slow = manager().with_slow_body(20s).with_timeout(1m)
    (reply, _) = tasks.all(
      () => if is_move { move(id, "j2", slow) } else { clear(id, slow) },
      () => {
        wait(5s)
        write_file("tokens", contents)
      },
    )

    expect reply.status() == 503 and held_by("b1") == [id]
  })
}

// What a tokens file says of mia, max and gwen. It also has gus, as a grower.
type Role = Int where 0 <= it <= 2
type Roles = [Role?; 3]
const role_holders: [Str; 3] = ["mia", "max", "gwen"]

type TokensFile =
  | good(Roles)
  | bad_line(Roles)
  | unreadable(Roles)
  | missing
  | empty
  | only_comments

// An edit that keeps the file's size and time is one that the server can only see by reading it.
data TokensEdit { file: TokensFile, keeps_size_and_time: Bool, stays_for_a_minute: Bool }
type TokensEdits = List<TokensEdit> where it.size <= 4

// Every list has the same size.
fn list_of(roles: Roles) -> Text {
  var list = "gus 0 token-of-gus-for-tests\n"
  for i, name in role_holders {
    start = if roles[i] is some(role) { "{name} {role}" } else { "# {name}" }
    list.add("{start} token-of-{name}-for-tests\n")
  }

  list
}

fn put_tokens(file: TokensFile, keeps_time: Bool) {
  contents: Text? = match file {
    :good(roles) | :unreadable(roles) => list_of(roles)
    :bad_line(roles) => list_of(roles).replace("gus 0", "gus x")
    :missing => none
    :empty => ""
    :only_comments => "# nobody\n"
  }

  main_host().edit_disk(disk => {
    disk.denied = if file is :unreadable(_) { ["tokens"] } else { [] }
    match contents {
      some(text) if keeps_time => disk.files["tokens"] = copy text.bytes
      some(text) => disk.write_file("tokens", text)
      none => _ = disk.files.swap_remove("tokens")
    }
  })
}

// Tries all that only a manager may do, and returns the statuses. Checks that the ledger changes
// only if one of those requests succeeds.
fn try_managing(name: Str) -> List<Int> {
  (by, to_clear, to_move) = (signed_in(name), report("j12"), report("j12"))
  before = report_lists() + [grower().get("/strains").body]
  replies = [set_limit(by, "oyster", 9), clear(to_clear, by), move(to_move, "j21", by)]
  if replies.all(reply => reply.status() >= 400) {
    expect report_lists() + [grower().get("/strains").body] == before
  }

  expect replies.all(reply => reply.status() != 503 or reply.text_at("error") == "bad_tokens_file")
  replies.map(reply => reply.status())
}

fn expect_rights(last_good: Roles, is_broken: Bool) {
  for i, name in role_holders {
    expected: List<Int> = match last_good[i] {
      none => [401, 401, 401]
      some(0) => [403, 403, 403]
      some(_) => if is_broken { [503, 503, 503] } else { [200, 200, 201] }
    }

    expect try_managing(name) == expected
    expect file_report("m", by: signed_in(name)).status()
      == if last_good[i] is none { 401 } else { 201 }
  }
}

test "whatever is done to the tokens file, only the managers in a good one can manage" (
  edits: TokensEdits,
) {
  set_time_limit(5m)
  with_twin_jars(() => {
    var last_good: Roles = [1, 2, 0], is_broken = false
    for change in edits {
      // Between two good files, such an edit is only seen on SIGHUP.
      put_tokens(
        change.file,
        change.keeps_size_and_time and (is_broken or change.file is not :good(_)),
      )
      if change.file is :good(roles) {
        // A mend doesn't hand a removed manager their rights back, even for a moment.
        for i, name in role_holders {
          if is_broken and (roles[i] is none or roles[i] == 0) {
            expect try_managing(name).all(status => status >= 400)
          }
        }

        last_good = roles
      }

      is_broken = change.file is not :good(_)
      wait(5s)
      expect_rights(last_good, is_broken)
      if change.stays_for_a_minute {
        wait(1m)
        expect_rights(last_good, is_broken)
      }
    }
  })
}
