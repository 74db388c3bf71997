# Notes

## Rules that must always hold
1. A transfer or a batch makes containers of its sources' one strain, one generation past the
   highest of theirs, so mixing never makes material younger. None passes its strain's limit.
2. Nothing is drawn from quarantined material, even to be mixed with clean material.
3. Only a plate can have no parent. Every jar and block was seeded from a container on record.
4. No container has more than 100 ancestors.
5. A batch is recorded whole or not at all, even if it's refused, races with a report or the server
   crashes.
6. A report is about a container that's already on record, so nothing starts out in quarantine.
7. A report quarantines its container and everything descended from it, through any source and
   whenever that was entered, and nothing else.
8. Clearing one report never frees a container that another report still covers.
9. A grower can always see exactly which reports are holding a container.
10. A move clears the old report and files the new one, or does neither, even if it's refused or the
    server crashes. It changes no other report.
11. Only a lab manager can set a limit or lift a quarantine. Whatever a report holds stays held
    until a manager clears or moves that report, or whichever has replaced it.
12. While the tokens file is broken, after its first five seconds, nobody sets a limit or lifts a
    quarantine.
13. What has been recorded is never lost or rewritten: no container changes its place in the family
    tree, and no report disappears.
14. Each limit, container, report and clearance has the name of whoever entered it, and the time of
    their request.
15. However long a list is, following `next` until it's null reaches every item exactly once, in
    order.
16. No route but `/healthz` ever ignores a query parameter's name.

## Other rules
### Who may do what
- The service keeps one farm's ledger, and everyone with a token sees all of it.
- A manager's request to set a limit, or to clear or move a report, is checked against the tokens
  file as it is once the request has arrived. So `bad_tokens_file` starts at once, and so does the
  401 or 403 for a manager who's removed or demoted. That goes for a repeat under its key too, and
  for a move that they could have made as a grower. A change that passed is still saved if the file
  breaks while a slow disk is syncing it.
- A list of tokens that came from a pipe at the start is never read again, and never counts as
  broken.

### Containers
- A label is never used again, so a jar that's washed and refilled needs a new one.
- Any kind of container can seed any kind. Plate to plate, or block to plate, adds a generation like
  any other transfer.
- When a limit is lowered, the containers that are already past it stay on record and aren't
  quarantined, but nothing more can be drawn from them.
- A transfer is refused for the same reasons as a batch of one, and in the same order.
- A name that's both a source and a label of one batch isn't bad input. It gets `unknown_container`
  if it's not on record, and otherwise `label_taken`.
- A batch has no record of its own. Its containers only share their fields.

### Reports
- A container that's already in quarantine can be reported again, and that report is cleared
  separately.
- The 101st open report on a container is refused even from a manager, so it holds nothing once the
  others are cleared.
- A clearance is final, and covers the whole report. To keep one branch held, report that branch
  before clearing the wider report. To hold a container again, file a new report.
- A manager may clear a report that they filed themselves, and may give any reason. One such as
  `moved to j21` files nothing, so only `moved_from` shows that there was a move.
- A moved report belongs to whoever moved it. Once a manager has moved a grower's report, that
  grower can't move the new one.

### Lists and queries
- The 400 for an unknown query parameter comes after 401, and after the 404 or 405 for a path or a
  method that has no route. It comes before every other refusal of the route, including a grower's
  403. A value with no name, as in `?=x`, counts as an unknown parameter.
- A page of containers ends early once its items, with their `sources`, take about a megabyte.
- A list isn't a snapshot. An item that joins it while it's being read is only reached if it comes
  after the pages that have been read.

### Retries
- A write that was refused is judged afresh when it's retried, even under the same key.
- A report never gives up its idempotency key in order to be saved, so a retry under that key never
  files it twice. It gets 507 if its note is over about 300 bytes on a full disk, or if memory is
  70% full and the grower has used 1,000 keys that day.
