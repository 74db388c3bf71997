// Compares the server with a plain model of the farm, after each of a list of generated steps.
import json
import server/scenarios { Reply, power_loss, start }
import ./helpers {
  batch, clear, file_report, grower, is_batch_refused, is_refused, move, pages, set_limit,
  signed_in, start_culture, transfer, with_server,
}

with scenarios

// A plain model, written from SPEC.md and the rules for batches and moves. It keeps only each
// container's sources, and calls nothing of the server's.
data ModelStrain { limit: Int, by: Text }
type Origin = culture(strain: Text) | seeded(sources: List<Text>)
data ModelContainer { origin: Origin, kind: Text, by: Text }

data ModelReport {
  id: Text,
  container: Text,
  note: Text,
  by: Text,
  cleared_by: Text? = none,
  reason: Text = "",
  moved_from: Text? = none,
}

data Model {
  strains: Map<Text, ModelStrain> = Map(),
  containers: Map<Text, ModelContainer> = Map(),
  reports: List<ModelReport> = [],
}

fn Model.container(self, label: Str) -> ModelContainer {
  @containers.get(label) else panic("the model has no {label}")
}

fn Model.strain(self, label: Str) -> Text {
  match @container(label).origin {
    :culture(strain) => strain
    :seeded(sources) => @strain(sources[0])
  }
}

fn Model.sources(self, label: Str) -> List<Text> {
  if @container(label).origin is :seeded(sources) { sources.sorted() } else { [] }
}

fn Model.generation(self, label: Str) -> Int {
  @sources(label).map(source => @generation(source) + 1).max() else 0
}

fn Model.descends_from(self, label: Str, ancestor: Str) -> Bool {
  @sources(label).any(source => source == ancestor or @descends_from(source, ancestor))
}

fn Model.ancestors(self, label: Str) -> List<Text> {
  by_label = @containers.keys().sorted().filter(it => @descends_from(label, it))
  by_label.sorted_by(it => @generation(it))
}

fn Model.descendants(self, label: Str) -> List<Text> {
  @containers.keys().sorted().filter(it => @descends_from(it, label))
}

fn Model.held_by(self, label: Str) -> List<ModelReport> {
  (@ancestors(label) + [label]).flat_map(on => {
    @reports.filter(it => it.container == on and it.cleared_by is none)
  })
}

// Each of the next six makes one request, checks its reply, and follows it in the model.

fn Model.set_limit(edit self, by: Str, strain: Str, limit: Int) {
  status = set_limit(signed_in(by), strain, limit).status()
  if not is_manager(by) {
    expect status == 403
    return
  }

  expect status == if @strains.has(strain) { 200 } else { 201 }
  @strains[strain] = ModelStrain { limit, by }
}

fn Model.add(edit self, label: Str, container: ModelContainer) {
  client = signed_in(container.by)
  reply = match container.origin {
    :culture(strain) => start_culture(label, strain, client)
    :seeded(sources) => transfer(sources[0], label, container.kind, client)
  }

  if @refusal([label], container.origin) is some((status, code, _)) {
    expect is_refused(reply, status, code) and not reply.contains("at_fault")
    return
  }

  @containers[label] = container
  expect reply.status() == 201
  @expect_shown(reply, "", label)
}

fn Model.add_batch(edit self, by: Str, sources: List<Text>, labels: List<Text>, kind: Str) {
  reply = batch(sources, labels, kind, signed_in(by))
  if @refusal(labels, :seeded(sources)) is some((status, code, at_fault)) {
    expect is_batch_refused(reply, status, code, at_fault)
    return
  }

  expect reply.status() == 201 and reply.json_at("labels") == json.encode(labels)
  for label in labels {
    @containers[label] = ModelContainer { origin: :seeded(sources), kind, by }
    @expect_fields(reply, "", label)
  }
}

fn Model.report(edit self, by: Str, container: Str) {
  note = "note {@reports.size}"
  id = file_report(container, note, signed_in(by)).text_at("id")
  @reports.push(ModelReport { id, container, note, by })
}

fn Model.clear(edit self, by: Str, index: Int) {
  edit picked = @reports[index]
  reply = clear(picked.id, signed_in(by))
  if not is_manager(by) {
    expect reply.status() == 403
  } else if picked.cleared_by is not none {
    expect is_refused(reply, 409, "already_cleared")
  } else {
    expect reply.status() == 200
    picked.cleared_by = by
    picked.reason = "retested clean"
  }
}

// The model's containers never have 100 reports.
fn Model.move(edit self, by: Str, index: Int, to: Str) {
  was = copy @reports[index]
  reply = move(was.id, to, signed_in(by))
  refusals: List<(Bool, Int, Text)> = [
    (not is_manager(by) and was.by != by, 403, "forbidden"),
    (was.cleared_by is not none, 409, "already_cleared"),
    (not @containers.has(to), 404, "unknown_container"),
    (was.container == to, 409, "same_container"),
  ]

  if refusals.first_where(it => it.0) is some((_, status, code)) {
    expect is_refused(reply, status, code)
    return
  }

  var after = copy self
  after.reports[index] = ModelReport { ..was, cleared_by: by, reason: "moved to {to}" }
  after.reports.push(ModelReport { id: "", container: to, note: was.note, by, moved_from: was.id })
  drops_a_hold =
    @containers.keys().any(label => { after.held_by(label).size < @held_by(label).size })

  if drops_a_hold and not is_manager(by) {
    expect is_refused(reply, 403, "lifts_quarantine")
    return
  }

  expect reply.status() == 201
  after.reports[@reports.size].id = reply.text_at("id")
  expect_report(reply, "", after.reports[@reports.size])
  @reports = after.reports
}

fn is_manager(name: Str) -> Bool { name == "mia" or name == "max" }

// Returns the status, the code and the names at fault that new containers are refused with, if they
// are. The model's farm never grows to 100 ancestors.
fn Model.refusal(self, labels: [Text], origin: Origin) -> (Int, Text, List<Text>)? {
  if origin is :culture(strain) and not @strains.has(strain) { return (404, "unknown_strain", []) }
  sources: List<Text> = if origin is :seeded(sent) { sent } else { [] }
  unknown = sources.filter(it => not @containers.has(it))
  if not unknown.is_empty() { return (404, "unknown_container", unknown) }

  conflicts: List<(Text, List<Text>)> = [
    ("label_taken", labels.filter(it => @containers.has(it))),
    ("mixed_strains", sources.filter(it => @strain(it) != @strain(sources[0]))),
    ("quarantined", sources.filter(it => not @held_by(it).is_empty())),
    ("generation_limit", sources.filter(it => @generation(it) + 1 > @limit(it))),
  ]

  for (code, at_fault) in conflicts {
    if not at_fault.is_empty() { return (409, code, at_fault) }
  }

  none
}

fn Model.limit(self, label: Str) -> Int {
  @strains.get(@strain(label))?.limit else panic("a container's strain has a limit")
}

// Checks the container whose fields begin with `at` in a reply.
fn Model.expect_shown(self, reply: Reply, at: Str, label: Str) {
  expect reply.text_at("{at}label") == label
  @expect_fields(reply, at, label)
}

// Checks all of those fields but its label.
fn Model.expect_fields(self, reply: Reply, at: Str, label: Str) {
  (container, ancestors) = (@container(label), @ancestors(label))
  expect reply.text_at("{at}strain") == @strain(label)
  expect reply.text_at("{at}kind") == container.kind
  expect reply.text_at("{at}recorded.by") == container.by
  expect reply.int_at("{at}generation") == @generation(label)
  expect reply.json_at("{at}sources") == json.encode(@sources(label))
  expect reply.json_at("{at}ancestors") == json.encode(ancestors)
  expect reply.json_at("{at}parent") == (ancestors.last().map(it => json.quote(it)) else "null")
  expect reply.json_at("{at}quarantined") == "{not @held_by(label).is_empty()}"
}

// Checks that a list has as many items as `expected`, and checks each against its own. The pages
// are short, so that most lists take several.
fn expect_list<T>(path: Str, expected: [T], expect_item: fn(Reply, Str, T)) {
  found = pages("{path}&limit=4")
  expect found.sum(page => page.int_at("items.size")) == expected.size
  for i, item in expected { expect_item(found[i / 4], "items.{i % 4}.", item) }
}

fn Model.expect_holds(self) {
  for label in @containers.keys() {
    (page, holds) = (grower().get("/containers/{label}"), @held_by(label))
    @expect_shown(page, "", label)
    expect page.int_at("held_by.size") == holds.size
    for i, hold in holds {
      expect page.text_at("held_by.{i}.id") == hold.id
      expect page.text_at("held_by.{i}.container") == hold.container
      expect page.text_at("held_by.{i}.filed.by") == hold.by
    }
  }
}

fn Model.expect_lists(self) {
  expect_list("/strains?", @strains.entry_list().sorted_by(it => it.key[..]), (page, at, it) => {
    expect page.text_at("{at}name") == it.key and page.text_at("{at}limit_set.by") == it.value.by
    expect page.int_at("{at}generation_limit") == it.value.limit
  })

  labels = @containers.keys().sorted()
  expect_list("/containers?", labels, (page, at, label) => @expect_shown(page, at, label))
  for label in labels {
    path = "/containers/{label}/descendants?"
    expect_list(path, @descendants(label), (page, at, found) => @expect_shown(page, at, found))
  }

  newest_first = @reports.reversed()
  expect_list("/reports?", newest_first.filter(it => it.cleared_by is none), expect_report)
  cleared = newest_first.filter(it => it.cleared_by is not none)
  expect_list("/reports?status=cleared", cleared, expect_report)
}

fn expect_report(page: Reply, at: Str, report: ModelReport) {
  expect page.text_at("{at}id") == report.id and page.text_at("{at}container") == report.container
  expect page.text_at("{at}note") == report.note and page.text_at("{at}filed.by") == report.by
  expect page.json_at("{at}moved_from") == (report.moved_from.map(id => json.quote(id)) else "null")
  if report.cleared_by is some(name) {
    expect page.text_at("{at}clearance.recorded.by") == name
    expect page.text_at("{at}clearance.reason") == report.reason
  } else {
    expect page.json_at("{at}clearance") == "null"
  }
}

// A Pick chooses among the containers or the reports that there are by then. A new label is "j" and
// a LabelNumber, so it may be taken already, or begin with another label, as j10 does with j1.
type Pick = Int where 0 <= it < 24
type LabelNumber = Int where 0 <= it < 40
type SmallLimit = Int where 0 <= it <= 5
type Person = mia | max | gus | gwen
type StrainName = oyster | shiitake | enoki
type KindName = plate | jar | block

type Step =
  | culture(LabelNumber, StrainName)
  | transfer(Pick, LabelNumber, KindName)
  | batch([Pick; 3], [LabelNumber; 2], KindName)  // without the names that come up twice
  | report(Pick)
  | clear(Pick)
  | move(Pick, to: Pick)
  | report_and_move(Pick, to: Pick)  // so that growers often have a report of their own to move
  | set_limit(StrainName, SmallLimit)
  | power_loss

type Steps = List<(Person, Step)> where it.size <= 16

fn Model.take_step(edit self, by: Str, step: Step) {
  labels = @containers.keys()
  match step {
    :culture(number, strain) =>
      @add("j{number}", ModelContainer { origin: :culture(strain.name), kind: "plate", by })
    :transfer(pick, number, kind) => {
      origin = Origin.seeded([labels[pick % labels.size]])
      @add("j{number}", ModelContainer { origin, kind: kind.name, by })
    }
    :batch(picks, numbers, kind) => {
      choices = labels + ["nothing"]
      sources = Set.of(picks.map(pick => copy choices[pick % choices.size])).keys()
      @add_batch(by, sources, Set.of(numbers.map(number => "j{number}")).keys(), kind.name)
    }
    :report(pick) => @report(by, labels[pick % labels.size])
    :clear(pick) => if not @reports.is_empty() { @clear(by, pick % @reports.size) }
    :move(pick, to) => if not @reports.is_empty() {
      @move(by, pick % @reports.size, (labels + ["nothing"])[to % (labels.size + 1)])
    }
    :report_and_move(pick, to) => {
      @report(by, labels[pick % labels.size])
      @move(by, @reports.size - 1, labels[to % labels.size])
    }
    :set_limit(strain, limit) => @set_limit(by, strain.name, limit)
    :power_loss => {
      power_loss()
      start([])
    }
  }
}

// It starts from the tree of `with_farm`, a second oyster culture, a mix of the two, and a shiitake
// culture with a lower limit. Nobody has set a limit for enoki.
test "the server agrees with a plain model of the farm" (steps: Steps) {
  set_time_limit(5m)
  with_server(() => {
    var model = Model {}
    model.set_limit("mia", "oyster", 3)
    model.set_limit("mia", "shiitake", 2)
    for (label, strain) in [("p1", "oyster"), ("p2", "oyster"), ("s1", "shiitake")] {
      model.add(label, ModelContainer { origin: :culture(strain), kind: "plate", by: "gus" })
    }

    seeded = [("p1", "j1"), ("p1", "j2"), ("j1", "j3"), ("j3", "b1"), ("j2", "b2"), ("s1", "s2")]
    for (parent, label) in seeded {
      model.add(label, ModelContainer { origin: :seeded([parent]), kind: "jar", by: "gus" })
    }

    model.add_batch("gus", ["p2", "j2", "j1"], ["a1"], "jar")

    for (person, step) in steps {
      model.take_step(person.name, step)
      model.expect_holds()
      model.expect_lists()
    }
  })
}
