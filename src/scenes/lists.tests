// The four lists: their items, their order and their pages.
import server/scenarios { kill, start }
import ./helpers {
  clear, column, file_report, grower, is_refused, manager, numbered, pages, report, set_limit,
  start_culture, transfer, whole_column, with_bare_jars, with_farm, with_server,
}

with scenarios

test "strains are listed by name" {
  with_farm(() => {
    _ = set_limit(manager(), "enoki", 2)
    expect column(grower().get("/strains"), "name") == ["enoki", "oyster"]
  })
}

test "containers are listed by label, a page at a time" {
  with_farm(() => {
    first = grower().get("/containers?limit=4")
    expect column(first, "label") == ["b1", "b2", "j1", "j2"]
    last = grower().get("/containers?limit=4&cursor={first.text_at("next")}")
    expect column(last, "label") == ["j3", "p1"] and last.json_at("next") == "null"
    expect grower().get("/containers?limit=0").status() == 400
  })
}

test "a cursor that the service doesn't recognize gives the first page" {
  with_bare_jars(() => {
    page = grower().get("/containers?cursor=zzz&limit=2")
    expect page.status() == 200 and column(page, "label") == ["j12", "j21"]
  })
}

test "a container's descendants are listed with their parents and their quarantines" {
  with_farm(() => {
    _ = report("j3")
    family = grower().get("/containers/p1/descendants")
    expect column(family, "label") == ["b1", "b2", "j1", "j2", "j3"]
    expect column(family, "parent") == ["j3", "j2", "p1", "p1", "j1"]
    expect column(family, "quarantined") == ["true", "false", "false", "false", "true"]
    expect column(grower().get("/containers/j1/descendants"), "label") == ["b1", "j3"]
    expect column(grower().get("/containers/b1/descendants"), "label").is_empty()
    expect is_refused(grower().get("/containers/nothing/descendants"), 404, "unknown_container")
  })
}

test "open and cleared reports are listed apart, newest first" {
  with_farm(() => {
    (first, second, third) = (report("j2"), report("p1"), report("j1"))
    _ = clear(second)
    expect column(grower().get("/reports"), "id") == [third, first]
    expect column(grower().get("/reports?status=cleared"), "id") == [second]
  })
}

// Checks a list of 205 items with the usual page size, the largest, and one that divides it evenly.
fn expect_paged(path: Str, field: Str, expected: [Text]) {
  cases: List<(Text, List<Int>)> = [
    ("", [50, 50, 50, 50, 5]),
    ("&limit=200", [200, 5]),
    ("&limit=41", [41, 41, 41, 41, 41]),
  ]

  for (limit, sizes) in cases {
    found = pages("{path}{limit}")
    expect found.map(page => page.int_at("items.size")) == sizes
    expect found.flat_map(page => column(page, field)) == expected
  }

  for limit in [0, 201] { expect grower().get("{path}&limit={limit}").status() == 400 }
}

test "following next reaches every descendant once, and each is shown in quarantine" {
  with_farm(() => {
    // The blocks of two branches alternate in the order of their labels.
    blocks = numbered("c", 203)
    for label in blocks {
      expect transfer("j3", label, "block").status() == 201
      expect transfer("j2", "{label}-clean", "block").status() == 201
    }

    _ = report("j1")
    expect_paged("/containers/j1/descendants?", "label", (blocks + ["b1", "j3"]).sorted())
    expect_paged("/containers/j1/descendants?", "quarantined", List.filled(205, "true"))
  })
}

test "following next reaches every strain and every container once" {
  with_server(() => {
    names = numbered("n", 205)
    for name in names.reversed() {
      expect set_limit(manager(), name, 3).status() == 201
      expect start_culture(name, name).status() == 201
    }

    expect_paged("/strains?", "name", names)
    expect_paged("/containers?", "label", names)
  })
}

test "following next reaches every open report and every cleared one, newest first" {
  with_farm(() => {
    var open = List<Text>(), cleared = List<Text>()
    for i in 0..205 {
      open.push(report(["p1", "j1", "b2"][i % 3]))
      cleared.push(report("j2"))
      expect clear(cleared[i]).status() == 200
    }

    expect_paged("/reports?", "id", open.reversed())
    expect_paged("/reports?status=cleared", "id", cleared.reversed())
  })
}

test "a list skips and repeats nothing when the farm changes, or restarts, between its pages" {
  with_farm(() => {
    (oldest, middle, newest) = (report("b1"), report("b2"), report("b1"))
    family = grower().get("/containers/p1/descendants?limit=2")
    open = grower().get("/reports?limit=1")
    expect column(family, "label") == ["b1", "b2"] and column(open, "id") == [newest]

    // Each list gains a row before its cursor, and the reports lose the row that theirs is on.
    expect transfer("j2", "a1").status() == 201 and transfer("j2", "z1").status() == 201
    expect file_report("a1").status() == 201 and clear(newest).status() == 200
    kill()
    start([])

    expect whole_column("/containers/p1/descendants?limit=2", "label", family.text_at("next"))
      == ["j1", "j2", "j3", "z1"]
    expect whole_column("/reports?limit=1", "id", open.text_at("next")) == [middle, oldest]
  })
}

// Seeds `count` containers from `source`, and returns their labels, which are `prefix` and a
// number.
fn seed(source: Str, prefix: Str, count: Size, kind: Str) -> List<Text> {
  labels = List.filled_by(count, i => "{prefix}{i}")
  for label in labels { expect transfer(source, label, kind).status() == 201 }
  labels
}

// The plate p seeds j0 to j9. Each jA seeds jA-0 to jA-9, and each jA-B seeds the blocks bA-B-0 to
// bA-B-24. Returns p's descendants, by label.
fn grow_large_family() -> List<Text> {
  expect set_limit(manager(), "oyster", 3).status() == 201
  expect start_culture("p").status() == 201
  var family = seed("p", "j", 10, "jar")
  for a in 0..10 {
    family.append(seed("j{a}", "j{a}-", 10, "jar"))
    for b in 0..10 { family.append(seed("j{a}-{b}", "b{a}-{b}-", 25, "block")) }
  }

  family.sorted()
}

fn is_from_j9(label: Str) -> Bool { label.starts_with("j9") or label.starts_with("b9-") }

test "following next reaches all of 2,610 descendants and 600 cleared reports, even after a kill" {
  set_time_limit(5m)
  with_server(() => {
    family = grow_large_family()
    expect family.size == 2610 and family[0] == "b0-0-0" and family.count(is_from_j9) == 261
    expect whole_column("/containers/p/descendants?limit=200", "label") == family
    expect whole_column("/containers/p/descendants?", "label") == family

    on_j9 = report("j9")
    expect_containers(family)

    clean_blocks = family.filter(label => label.starts_with("b") and not is_from_j9(label))
    cleared = clean_blocks[..600].map(label => report(label))
    for id in cleared { expect clear(id).status() == 200 }
    expect_containers(family)
    expect_reports(on_j9, cleared)

    kill()
    start([])
    expect whole_column("/containers/p/descendants?", "label") == family
    expect_containers(family)
    expect_reports(on_j9, cleared)
  })
}

// Checks both lists of the large family's containers, once j9 has been reported.
fn expect_containers(family: List<Text>) {
  descendants = pages("/containers/p/descendants?limit=200")
  expect descendants.flat_map(page => column(page, "label")) == family
  expect descendants.flat_map(page => column(page, "quarantined"))
    == family.map(label => "{is_from_j9(label)}")
  expect whole_column("/containers?limit=200", "label") == family + ["p"]
}

// Checks both lists of reports. `cleared` is in the order that they were filed.
fn expect_reports(open: Text, cleared: [Text]) {
  expect whole_column("/reports?status=cleared&limit=200", "id") == cleared.reversed()
  expect whole_column("/reports?", "id") == [open]
}
