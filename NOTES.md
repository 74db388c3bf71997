# Notes

## Open questions
SPEC.md doesn't settle these. Each says what the service does for now.

- **Is the first plate generation 0 or 1?** It's 0, so a limit of 3 allows three transfers in a row.
- **Are some kinds of transfer forbidden?** No. Plate to plate, or block to plate, adds a generation
  like any other. If it were refused, a grower could only enter the new plate as a fresh culture,
  which would lose its generation and its quarantines.
- **What does lowering a limit do to containers that are already past it?** They stay on record and
  aren't quarantined, but nothing more can be drawn from them.
- **Can a transfer that was made before a report be entered after it?** Not while the report is
  open. The service goes by the order in which things are entered. So that container has no page to
  show the hold, and if it's entered as a fresh culture, it counts as clean and as generation 0.
  The alternative is to record it, already in quarantine.
- **Can a manager free part of what a report covers?** No, a report is cleared as a whole. To keep
  one branch held, report that branch first, and then clear the wider report.
- **Can a mistaken entry be corrected?** A mistaken report can be cleared. A container can't be
  edited or removed, since moving it in the tree could take it out of a quarantine. So one that was
  entered under the wrong source isn't held by reports on its real one, and needs its own report.
- **Are 100 open reports on one container enough?** The next is refused, even from a manager, so it
  holds nothing once the others are cleared. The cap keeps a container's page to one reply.
- **Should a repeated write show the quarantine as it is now?** It gets the first reply as it was,
  so it can say `"quarantined": false` of a container that's now held. A `GET` is always current.
- **When storage is short, should a report give up its idempotency key in order to be saved?** No,
  so a retry never files it twice. It gets 507 if its note is over about 300 bytes on a full disk,
  or if memory is 70% full and the grower has used 1,000 keys that day. It fits without the key.
- **Should a broken tokens file lock everyone out?** No, the last good list stays in use, so that a
  typo doesn't stop growers from reporting. But a manager who was removed in the same edit can still
  lift a quarantine until the file is mended.

## Rules that must always hold
1. Each transfer adds one generation, and none passes its strain's limit.
2. Nothing is drawn from quarantined material.
3. A report quarantines its container and everything descended from it, whenever that was entered,
   and nothing else.
4. Clearing one report never frees a container that another report still covers.
5. A grower can always see exactly which reports are holding a container.
6. Only a lab manager can set a limit or lift a quarantine.
7. What has been recorded is never lost or rewritten: no container changes its place in the family
   tree, and no report disappears.
8. Each limit, container, report and clearance has the name of whoever entered it, and the time of
   their request.
9. A report is about a container that's already on record, so nothing starts out in quarantine.
10. Only a plate can have no parent. Every jar and block was seeded from a container on record.

## Other rules
- The service keeps one farm's ledger, and everyone with a token sees all of it.
- A label is never used again, so a jar that's washed and refilled needs a new one.
- A container that's already in quarantine can be reported again, and that report is cleared
  separately.
- A clearance is final. To hold a container again, file a new report.
- A manager may clear a report that they filed themselves.
- A transfer that's both from quarantine and past the limit is refused as `quarantined`.
- A write that was refused is judged afresh when it's retried, even under the same key.
