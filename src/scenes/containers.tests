// Starting cultures, and transferring from one container to another.
import server/scenarios { anonymous }
import ./helpers {
  grower, is_refused, manager, set_limit, signed_in, start_culture, transfer, with_bare_jars,
  with_farm, with_server,
}

with scenarios

test "a culture starts on a plate at generation 0, which every grower can see" {
  with_server(() => {
    _ = set_limit(manager(), "oyster", 3)
    created = start_culture("p1")
    expect created.status() == 201 and created.text_at("recorded.by") == "gus"
    expect created.text_at("kind") == "plate" and created.int_at("generation") == 0
    expect signed_in("gwen").get("/containers/p1").json_at("recorded")
      == created.json_at("recorded")
    expect anonymous().get("/containers/p1").status() == 401
    expect is_refused(grower().get("/containers/p2"), 404, "unknown_container")
  })
}

test "a culture needs a known strain, and a label that's well formed and free" {
  with_server(() => {
    expect is_refused(start_culture("p1"), 404, "unknown_strain")
    _ = set_limit(manager(), "oyster", 3)
    for label in ["", "P1", "p 1", "p/1", "..", "é", "p".repeat(65)] {
      expect start_culture(label).status() == 400
    }

    expect start_culture("p".repeat(64)).status() == 201
    expect is_refused(start_culture("p".repeat(64)), 409, "label_taken")
  })
}

test "a request's body takes up to 65,536 bytes" {
  with_bare_jars(() => {
    body = `{"label":"r","strain":"oyster"}`
    expect is_refused(grower().post("/cultures", body.pad_end(65_537)), 413, "too_large")
    expect grower().post("/cultures", body.pad_end(65_536)).status() == 201
  })
}

test "each transfer adds one generation, and keeps the strain and the ancestors" {
  with_farm(() => {
    block = grower().get("/containers/b1")
    expect block.int_at("generation") == 3 and block.text_at("parent") == "j3"
    expect block.json_at("ancestors") == `["p1","j1","j3"]`
    expect block.text_at("strain") == "oyster" and block.text_at("kind") == "block"
    expect transfer("b2", "p2", "plate").int_at("generation") == 3
  })
}

test "a transfer needs a known source, a known kind and a free label" {
  with_farm(() => {
    expect is_refused(transfer("nothing", "new"), 404, "unknown_container")
    expect is_refused(transfer("new", "new"), 404, "unknown_container")
    expect is_refused(transfer("j3", "p1"), 409, "label_taken")
    expect transfer("j1", "new", "bucket").status() == 400
  })
}

test "a transfer is held to the limit that its own strain has at the time" {
  with_farm(() => {
    _ = set_limit(manager(), "shiitake", 9)
    expect is_refused(transfer("b1", "new"), 409, "generation_limit")
    expect grower().get("/containers/new").status() == 404

    _ = set_limit(manager(), "oyster", 4)
    expect transfer("b1", "new").int_at("generation") == 4

    _ = set_limit(manager(), "oyster", 0)
    expect is_refused(transfer("p1", "newer"), 409, "generation_limit")
    expect grower().get("/containers/new").status() == 200
  })
}
