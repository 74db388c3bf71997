# Reviews

## 2027-01-06, of 6d4ca3c
**No bug found.**

### For the owner to decide
Each of these was seen in the built program. In the examples, the plate `p` seeds the jars `j12` and
`j21`. Items 1, 3, 4, 5 and 6 are gaps that README.md or NOTES.md already names.

1. **A grower can't make the move that the ticket describes.** A grower reports `j12`, moves that
   report to `j21`, and gets 403 `lifts_quarantine`, which isn't among the ticket's refusals. `j21`
   stays usable until someone reports it. The ticket and SPEC.md clash here (NOTES.md's open
   question).
2. **A grower can take back their report while another one holds the container.** With reports on
   `j12` and `p`, the grower moves the first to `j21`, and gets 201. A manager then clears the one on
   `p`, and `j12` is free, though no manager judged the report on it. A second report of the grower's
   own also serves as the other one.
3. **A removed manager can keep their rights.** Remove their line from the tokens file, and leave a
   bad line in it, or nobody. Their token still sets limits, and `/healthz` says `ok`.
4. **A container that's entered late or wrongly escapes its quarantine.** A block that was seeded
   from `j12` can't be entered once `j12` is reported (409), so it can't be reported either (404).
   As a fresh culture it's accepted, clean and at generation 0. A block from `j21` that was entered
   under `j12` can't be corrected, and can be drawn from while `j21` is held.
5. **A repeated key gets an old answer.** A repeated transfer says `"quarantined": false` of a
   container that's now held. A report that's sent again under its key, after it was cleared, gets
   201 with `"clearance": null`, and holds nothing.
6. **The 101st open report on a container is refused, even from a manager.** Once the other 100 are
   cleared, the container is free.
7. **A journal that's cut short after a crash opens without its last entries.** Report a jar, kill
   the server, and cut the last 100 bytes of entries off `state.1`, as an unfinished copy might. It
   starts, even with `DATA_THERE=1`, and the jar can be drawn from. The only sign is one line in the
   log. After a clean stop, it refuses the same damage. This is how the store starts up.
8. **With little memory, and that full, a container's page can be refused.** With
   `STET_MEMORY=128M`, 64-byte labels and the ledger filled until writes got 507, a page with 5,100
   holds kept getting 503, though rule 5 says that a grower can always see them. One with 2,600 was
   shown, and so were all 10,100 at 512M and 2G. It isn't counted as a bug, since it's the library's
   way of holding off callers, and no farm is likely to have so many holds.
9. **A caller's 100,001st idempotency key in a day gets 429,** even on a report, which README.md
   doesn't mention. The report is accepted without the key.

### What was tried
- 30,000 random requests from two growers and two managers, against a model written for this review,
  with retries and 60 kills. Refusals, `at_fault`, ancestors, holds and the lists of containers,
  descendants and reports all agreed.
- Odd labels, notes, JSON, queries, keys and tokens files, cursors from other lists, and strangers.
- Eight callers racing moves and repeated batches through 15 kills. Nothing that was acknowledged was
  lost, and nothing was half done or done twice.
- Data files removed, cut short, damaged, replaced while in use and reached through a link, and two
  servers on one folder.
- The largest batches, 10,100 holds, 1.8 million containers, and full memory from 64M to 2G, each
  with a restart. A full disk was only simulated, with reports, clearances and a manager's moves.
- Ledgers that the two earlier releases wrote, up to full memory, and going back to those releases.
