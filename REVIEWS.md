# Reviews

## 2027-01-06, of 6d4ca3c
**No bug found.**

### For the owner to decide
Each of these was seen in the built program. In the examples, the plate `p` seeds the jars `j12` and
`j21`. Items 1, 3, 4, 5 and 6 are gaps that README.md or NOTES.md already names.

1. **A grower can't make the move that the ticket describes.** A grower reports `j12`, moves that
   report to `j21`, and gets 403 `lifts_quarantine`, which isn't among the ticket's refusals. `j21`
   stays usable until someone reports it. The ticket and SPEC.md clash here (NOTES.md's open
   question).
2. **A grower can take back their report while another one holds the container.** With reports on
   `j12` and `p`, the grower moves the first to `j21`, and gets 201. A manager then clears the one on
   `p`, and `j12` is free, though no manager judged the report on it. A second report of the grower's
   own also serves as the other one.
3. **A removed manager can keep their rights.** Remove their line from the tokens file, and leave a
   bad line in it, or nobody. Their token still sets limits, and `/healthz` says `ok`.
4. **A container that's entered late or wrongly escapes its quarantine.** A block that was seeded
   from `j12` can't be entered once `j12` is reported (409), so it can't be reported either (404).
   As a fresh culture it's accepted, clean and at generation 0. A block from `j21` that was entered
   under `j12` can't be corrected, and can be drawn from while `j21` is held.
5. **A repeated key gets an old answer.** A repeated transfer says `"quarantined": false` of a
   container that's now held. A report that's sent again under its key, after it was cleared, gets
   201 with `"clearance": null`, and holds nothing.
6. **The 101st open report on a container is refused, even from a manager.** Once the other 100 are
   cleared, the container is free.
7. **A journal that's cut short after a crash opens without its last entries.** Report a jar, kill
   the server, and cut the last 100 bytes of entries off `state.1`, as an unfinished copy might. It
   starts, even with `DATA_THERE=1`, and the jar can be drawn from. The only sign is one line in the
   log. After a clean stop, it refuses the same damage. This is how the store starts up.
8. **With little memory, and that full, a container's page can be refused.** With
   `STET_MEMORY=128M`, 64-byte labels and the ledger filled until writes got 507, a page with 5,100
   holds kept getting 503, though rule 5 says that a grower can always see them. One with 2,600 was
   shown, and so were all 10,100 at 512M and 2G. It isn't counted as a bug, since it's the library's
   way of holding off callers, and no farm is likely to have so many holds.
9. **A caller's 100,001st idempotency key in a day gets 429,** even on a report, which README.md
   doesn't mention. The report is accepted without the key.

### What was tried
- 30,000 random requests from two growers and two managers, against a model written for this review,
  with retries and 60 kills. Refusals, `at_fault`, ancestors, holds and the lists of containers,
  descendants and reports all agreed.
- Odd labels, notes, JSON, queries, keys and tokens files, cursors from other lists, and strangers.
- Eight callers racing moves and repeated batches through 15 kills. Nothing that was acknowledged was
  lost, and nothing was half done or done twice.
- Data files removed, cut short, damaged, replaced while in use and reached through a link, and two
  servers on one folder.
- The largest batches, 10,100 holds, 1.8 million containers, and full memory from 64M to 2G, each
  with a restart. A full disk was only simulated, with reports, clearances and a manager's moves.
- Ledgers that the two earlier releases wrote, up to full memory, and going back to those releases.

## 2027-01-06, of 35a4f49
**No bug found.** The code is the same as in the review above, so this one looked elsewhere. That
review's nine items are still open.

### For the owner to decide
The examples use the same plate and jars. Item 11's full disk was simulated, and the rest was seen in
the built program. Items 10 and 11 are gaps that README.md or NOTES.md already names.

10. **A report that's moved while the open list is being read can be on none of its pages.** Report
    `j12` and then `p`, and get `/reports?limit=1`, which has the report on `p`. A manager then moves
    the other one to `j21`. The next page is empty, with `"next": null`, so the reader never sees
    that mold, though a report of it was open throughout. The containers' pages are right.
11. **Reports are refused in the end, and `/healthz` still says `ok`.** With `STET_MEMORY=64M`, 885
    reports with 1,000-byte notes were saved after batches were first refused, and then one got 507.
    On a full disk, a report with a key got 201 with a 400-byte note, and 507 with a 500-byte one.
12. **A filter that doesn't exist is ignored without a word,** though an unknown field in a body is
    refused. With one report, on `j21`, `/containers?quarantined=false` lists `j21` too.
    `/reports?container=j12` lists other containers' reports, and `?Status=cleared` lists the open
    ones. Each item is true, but a grower who trusts the filter could use a held jar.
13. **A mistyped strain takes the limit that was meant for the real one.** `PUT /strains/oystr` with
    a limit of 1 gets 201, and `oyster` goes on past generation 1. The only signs are the name and a
    201 in place of a 200, and the stray strain can't be removed.
14. **Two people under one name in the tokens file are one person.** With two lines for `gus`, or a
    new `gus` after the first has left, the second can move the first's reports. If they send the
    same report under the same key within a day, they get the first's reply, and nothing is filed.
    That suits replacing a lost token, but README.md doesn't say that a name mustn't be reused.

### What was tried
- Raw HTTP: pipelined, chunked, half-closed and cut-off requests, two tokens at once, and conditional
  and range headers. README.md's examples were run in order.
- A manager who's demoted and then repeats a move, and a tokens file that's replaced by one of the
  same size and time.
- 10,000 reports and clearances, each read back on a new connection to four cores, while others
  followed the open list 621 times. No read was stale, and no report that stayed open was missed.
- 16 stops under six writers, by SIGTERM or SIGINT and some cut short by a kill, each followed by
  two kills during startup. No acknowledged report was lost, and no batch was partial. A copy of the
  folder that was taken while it ran opened each time, with every earlier report.
- Kills in the first 25 ms of opening each earlier release's ledger, restoring a copy, and starting
  with too little memory, which is refused and loses nothing.
- Writes that really fail, by a cap on file size that was then lifted, and a log that's full or that
  nobody reads.
- 16 callers sending the largest batches beside 32 readers, on one core and on four. All were
  served, and a report waited 2.3 s at most. Eight callers filling memory at once, and then reports.
- In a simulation, a clock that's set a year ahead and then two back, and five days of running.
  Reports kept their order, and their times followed the clock.
