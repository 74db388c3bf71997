// Mixing several sources into a batch of containers.
import server/scenarios { anonymous, kill, start }
import ./helpers {
  batch, clear, descendants, every_page, grower, held_by, is_batch_refused, is_on_record,
  is_refused, manager, numbered, quarantined, report, set_limit, start_culture, transfer, with_farm,
  with_server,
}

with scenarios

test "batches mix their sources, and reports, limits and a restart follow every one" {
  set_time_limit(5m)
  with_server(() => {
    for strain in ["oyster", "enoki"] { expect set_limit(manager(), strain, 4).status() == 201 }
    for (label, strain) in [("p", "oyster"), ("q", "oyster"), ("e", "enoki")] {
      expect start_culture(label, strain).status() == 201
    }

    for (source, label) in [("p", "ja"), ("p", "jb"), ("q", "jq"), ("ja", "g")] {
      expect transfer(source, label).status() == 201
    }

    mix_three_jars()
    retry_after_clearance(on_jq: report_both_families())
    refuse_bad_batches()
    mix_again_up_to_limit()
    report_one_of_batch()
    mix_most_ancestors()

    before = every_page()
    kill()
    start([])
    expect every_page() == before
  })
}

fn mix_three_jars() {
  mixed = batch(["jq", "g", "jb"], ["b2", "b1"])
  shared = `"strain":"oyster","kind":"block","generation":3,"parent":"g","sources":["g","jb","jq"],`
    + `"ancestors":["p","q","ja","jb","jq","g"],"recorded":`
    + mixed.json_at("recorded")
    + `,"quarantined":false`

  expect mixed.status() == 201 and mixed.body == `{"labels":["b2","b1"],` + shared + `}`
  for label in ["b1", "b2"] {
    expect grower().get("/containers/{label}").body
      == `{"label":"` + label + `",` + shared + `,"held_by":[]}`
  }

  expect descendants("p") == ["b1", "b2", "g", "ja", "jb"]
    and descendants("q") == ["b1", "b2", "jq"]
  expect grower().get("/containers/g").json_at("sources") == `["ja"]`
  expect grower().get("/containers/p").json_at("sources") == `[]`
}

// Returns the id of the report on jq, which is left open.
fn report_both_families() -> Text {
  on_jq = report("jq")
  expect quarantined() == ["b1", "b2", "jq"]
  on_p = report("p")
  expect held_by("b1") == [on_p, on_jq]
  expect clear(on_p).status() == 200
  expect quarantined() == ["b1", "b2", "jq"] and held_by("b1") == [on_jq]
  on_jq
}

fn retry_after_clearance(on_jq: Str) {
  by = grower().with_header("idempotency-key", "k")
  expect is_batch_refused(batch(["jb", "jq"], ["x1", "x2"], by: by), 409, "quarantined", ["jq"])
  expect not is_on_record("x1") and not is_on_record("x2")
  expect transfer("b1", "y1").body
    == `{"error":"quarantined","message":"the source is in quarantine"}`

  expect clear(on_jq).status() == 200
  mixed = batch(["jb", "jq"], ["x1", "x2"], by: by)
  expect mixed.status() == 201 and mixed.int_at("generation") == 2
  expect mixed.json_at("ancestors") == `["p","q","jb","jq"]` and mixed.text_at("parent") == "jq"
  again = batch(["jb", "jq"], ["x1", "x2"], by: by)
  expect again.status() == 201 and again.body == mixed.body
}

fn refuse_bad_batches() {
  expect is_batch_refused(batch(["ja", "nope"], ["b1"]), 404, "unknown_container", ["nope"])
  expect is_batch_refused(batch(["ja", "e"], ["y1", "b2", "b1"]), 409, "label_taken", ["b2", "b1"])
  expect is_batch_refused(batch(["ja", "e", "jb"], ["y1"]), 409, "mixed_strains", ["e"])
  bad_lists: List<(List<Text>, List<Text>)> = [
    ([], ["y1"]),
    (numbered("s", 21), ["y1"]),
    (["ja"], []),
    (["ja"], numbered("y", 200) + ["y1"]),
    (["ja", "ja"], ["y1"]),
    (["ja"], ["y1", "y1"]),
    (["ja", "JB"], ["y1"]),
    (["ja"], ["y1", "y/2"]),
  ]

  for (sources, labels) in bad_lists { expect batch(sources, labels).status() == 400 }
  expect batch(["ja"], ["y1"], "bucket").status() == 400
  expect batch(["ja"], ["y1"], by: anonymous()).status() == 401
  expect not is_on_record("y1")
}

fn mix_again_up_to_limit() {
  plate = batch(["p", "b1"], ["t"], "plate")
  expect plate.status() == 201 and plate.int_at("generation") == 4
  expect plate.json_at("sources") == `["b1","p"]` and plate.text_at("parent") == "b1"
  expect plate.json_at("ancestors") == `["p","q","ja","jb","jq","g","b1"]`
  expect is_batch_refused(batch(["q", "t"], ["y1"]), 409, "generation_limit", ["t"])
  expect is_refused(transfer("t", "y1"), 409, "generation_limit")
}

fn report_one_of_batch() {
  _ = report("b1")
  expect quarantined() == ["b1", "t"]
  expect is_batch_refused(batch(["q", "t"], ["y1"]), 409, "quarantined", ["t"])
}

fn mix_most_ancestors() {
  expect set_limit(manager(), "reishi", 10).status() == 201
  for n in 0..20 {
    expect start_culture("r{n}", "reishi").status() == 201
    for (from, to) in [("", "-1"), ("-1", "-2"), ("-2", "-3"), ("-3", "-4")] {
      expect transfer("r{n}{from}", "r{n}{to}").status() == 201
    }
  }

  blocks = List.filled_by(200, i => "m{i}")
  mixed = batch(List.filled_by(20, n => "r{n}-4"), blocks)
  expect mixed.status() == 201 and mixed.int_at("generation") == 5
  expect mixed.int_at("ancestors.size") == 100 and mixed.text_at("parent") == "r9-4"

  refused = transfer("m0", "y1")
  expect is_refused(refused, 409, "too_many_ancestors") and not refused.contains("at_fault")
  expect is_batch_refused(batch(["m0"], ["y1"]), 409, "too_many_ancestors", ["m0"])
  expect is_batch_refused(batch(["r0", "m0"], ["y1"]), 409, "too_many_ancestors", ["r0", "m0"])

  expect set_limit(manager(), "reishi", 5).status() == 200
  expect is_refused(transfer("m0", "y1"), 409, "generation_limit")
  expect is_batch_refused(batch(["r0", "m0"], ["y1"]), 409, "generation_limit", ["m0"])

  _ = report("r7")
  expect quarantined() == (blocks + ["b1", "t", "r7", "r7-1", "r7-2", "r7-3", "r7-4"]).sorted()
}

test "a name that's both a source and a label is either unknown or taken" {
  with_farm(() => {
    expect is_batch_refused(batch(["j1", "new"], ["new"]), 404, "unknown_container", ["new"])
    expect is_batch_refused(batch(["j1", "j2"], ["new", "j2"]), 409, "label_taken", ["j2"])
  })
}
