// The rules that `State.rules` applies to every change, by subject. They share no code with
// lineage.stet or quarantine.stet, and don't call `stamp` or `is_manager`, so that a slip there
// would break a rule.
//
// `keeps_rule` stops a change that breaks a rule from being saved. The `proved require` after it
// never runs, and has every route prove that it can't break that rule.
part of state

fn enforce_strain_rules(before: State, after: State, edit tx: Tx) {
  only_managers_set_limits = tx.keeps_rule(
    "only a manager sets a limit, and no strain is removed",
    after.strains.all_changes(before.strains, (_, _, strain) => {
      strain is not none and is_by_manager(tx)
    }),
  )
  proved require only_managers_set_limits
}

fn enforce_family_rules(before: State, after: State, edit tx: Tx) {
  containers_are_fixed = tx.keeps_rule(
    "a container is never edited or removed",
    after.containers.all_old_rows(before.containers, _ => false),
  )
  proved require containers_are_fixed

  descent_is_inherited = tx.keeps_rule(
    "a container has its sources' strain and ancestors",
    all_new_containers(before, after, child => before.has_descent_of_sources(child)),
  )
  proved require descent_is_inherited

  generation_is_next = tx.keeps_rule(
    "a container is one generation past its highest source",
    all_new_containers(before, after, child => before.is_next_generation(child)),
  )
  proved require generation_is_next

  lists_are_in_order = tx.keeps_rule(
    "sources and ancestors are listed once each, in order",
    all_new_containers(before, after, child => before.is_in_order(child)),
  )
  proved require lists_are_in_order

  ancestors_are_few = tx.keeps_rule(
    "a container has at most 100 ancestors",
    after.containers.all_new_values(before.containers, it => it.ancestors.size, it => it <= 100),
  )
  proved require ancestors_are_few

  // A jar or a block with no parent would have shed its generations and its quarantines.
  only_plates_lack_parents = tx.keeps_rule(
    "only a plate has no parent",
    all_saved(before.containers, after.containers, container => {
      container.kind is :plate or not container.ancestors.is_empty()
    }),
  )
  proved require only_plates_lack_parents
}

fn enforce_seeding_rules(before: State, after: State, edit tx: Tx) {
  generation_is_within_limit = tx.keeps_rule(
    "a new container is within its strain's limit",
    all_saved(before.containers, after.containers, container => {
      after.strains.get(container.strain) is some(strain)
        and container.generation <= strain.generation_limit
    }),
  )
  proved require generation_is_within_limit

  sources_are_clean = tx.keeps_rule(
    "nothing is drawn from quarantined material",
    after.containers.all_new_values(
      before.containers,
      it => it.ancestors,
      ancestors => ancestors.all(label => before.reports.count_by(it => it.open_on, label) == 0),
    ),
  )
  proved require sources_are_clean
}

fn enforce_report_rules(before: State, after: State, edit tx: Tx) {
  reports_are_only_cleared = tx.keeps_rule(
    "a report only changes by being cleared once",
    after.reports.all_changes(before.reports, (_, old_report, new_report) => {
      report = new_report else return false
      was = old_report else return report.is_open()
      was == Report { ..report, clearance: none }
    }),
  )
  proved require reports_are_only_cleared

  moves_are_whole = tx.keeps_rule(
    "a move replaces one open report, and no other",
    all_moves(before, after, (from, id, report) => {
      after.has_replaced(before, from, report)
        and after.reports.all_changes(before.reports, (other, _, _) => other == id or other == from)
    }),
  )
  proved require moves_are_whole

  growers_only_move_their_own = tx.keeps_rule(
    "a grower only clears their own report, to move it",
    is_by_manager(tx) or after.reports.all_changes(before.reports, (id, old_report, _) => {
      was = old_report else return true
      was.filed.by == tx.user_id
        and any_saved(before.reports, after.reports, report => report.moved_from == id)
    }),
  )
  proved require growers_only_move_their_own

  // Other reports don't count, since a manager may clear them without judging this one.
  growers_only_move_upward = tx.keeps_rule(
    "only a manager lifts a quarantine",
    is_by_manager(tx) or all_moves(before, after, (from, _, new) => before.is_above(from, new)),
  )
  proved require growers_only_move_upward

  // Otherwise the report would hold whichever container took that label later.
  containers_are_on_record = tx.keeps_rule(
    "a report is about a container that's on record",
    after.reports.all_new_values(
      before.reports,
      it => it.container,
      label => after.containers.has(label),
    ),
  )
  proved require containers_are_on_record
}

// Whether the report `from` was open, and has been cleared in favor of `new`, which takes its note
// to another container.
fn State.has_replaced(self, before: State, from: Str, new: Report) -> Bool {
  was = before.reports.get(from) else return false
  clearance = @reports.get(from)?.clearance else return false
  was.is_open()
    and clearance.reason == "moved to {new.container}"
    and was.note == new.note
    and was.container != new.container
}

// Whether `new` is on an ancestor of the container that the report `from` was on.
fn State.is_above(self, from: Str, new: Report) -> Bool {
  was = @reports.get(from) else return false
  @containers.read(was.container, it => it.ancestors.has(new.container)) == true
}

fn enforce_stamp_rules(before: State, after: State, edit tx: Tx) {
  own = Stamp { by: tx.user_id, at: tx.now }
  stamps_are_true = tx.keeps_rule(
    "an entry has the caller's name and the change's time",
    all_saved(before.strains, after.strains, strain => strain.limit_set == own)
      and after.containers.all_new_values(before.containers, it => it.recorded, it => it == own)
      and after.reports.all_new_values(before.reports, it => it.filed, it => it == own)
      and all_saved(before.reports, after.reports, report => match report.clearance {
        some(clearance) => clearance.recorded == own
        none => true
      }),
  )
  proved require stamps_are_true

  // A public route or a job has no caller, so its entries would be in nobody's name. This rule is
  // only checked, since a proof doesn't know that a signed-in caller's name is never empty.
  has_caller = tx.user_id != ""
  tx.guard_rule(
    "only someone who is signed in makes an entry",
    after.containers.all_changes(before.containers, (_, _, _) => has_caller)
      and after.reports.all_changes(before.reports, (_, _, _) => has_caller),
  )
}

fn is_by_manager(tx: Tx) -> Bool { tx.role >= manager_role }

// Whether `test` is true of every row that the change added or edited.
inline fn all_saved<Row: Copy + Owned + Equal, By: store.Indexes<Text, Row>>(
  before: store.Table<Text, Row, store.InMemory, By>,
  after: store.Table<Text, Row, store.InMemory, By>,
  test: fn(Row) -> Bool,
) -> Bool {
  after.all_changes(before, (_, _, new) => test(new else return true))
}

// Whether it's true of any such row. The store only has tests of all of a change's rows.
inline fn any_saved<Row: Copy + Owned + Equal, By: store.Indexes<Text, Row>>(
  before: store.Table<Text, Row, store.InMemory, By>,
  after: store.Table<Text, Row, store.InMemory, By>,
  test: fn(Row) -> Bool,
) -> Bool {
  has_none = all_saved(before, after, row => not test(row))
  not has_none
}

// Like `all_saved`, but for a slow test. A batch's containers are all alike, and this needn't test
// each of them.
inline fn all_new_containers(before: State, after: State, test: fn(Container) -> Bool) -> Bool {
  after.containers.all_new_values(before.containers, it => it, test)
}

// Whether `test` is true of every move in the change. It's given the old report's id, the new one's
// id and the new report.
inline fn all_moves(before: State, after: State, test: fn(Text, Text, Report) -> Bool) -> Bool {
  after.reports.all_changes(before.reports, (id, old_report, new_report) => {
    if old_report is none and new_report is some(report) and report.moved_from is some(from) {
      return test(from, id, report)
    }

    true
  })
}
