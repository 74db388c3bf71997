# Spawn Lineage Ledger

This is an HTTP service that keeps the family tree of a mushroom farm's cultures. A culture starts
on a lab plate, and is transferred to jars of grain and then to the blocks that grow the crop. The
service calls each plate, jar or block a container.

Growers record each transfer and report contamination. A report quarantines its container and
everything descended from it. The service refuses a transfer that draws from quarantined material,
or that takes a strain past its limit on generations. Only lab managers can set those limits or lift
a quarantine. SPEC.md is the brief, and NOTES.md has the rules.

## A first run
Run these commands in bash, from this folder. They build the service, give tokens to a manager
called mia and a grower called gus, start the service and wait until it says `ok`.

    stet build
    MANAGER=$(openssl rand -hex 16) GROWER=$(openssl rand -hex 16)
    (umask 077; printf 'mia 1 %s\ngus 0 %s\n' "$MANAGER" "$GROWER" > tokens)
    tmp/main > server.log 2>&1 &
    curl -s -w '\n' --retry 5 --retry-connrefused 127.0.0.1:8080/healthz

The manager sets a limit for the strain `oyster`, and the grower grows a plate into a jar and then a
block.

    as() { curl -s -w '\n' -H "Authorization: Bearer $1" "127.0.0.1:8080$2" "${@:3}"; }
    as $MANAGER /strains/oyster -X PUT --json '{"generation_limit": 3}'
    as $GROWER /cultures --json '{"label": "p1", "strain": "oyster"}'
    as $GROWER /transfers --json '{"source": "p1", "label": "j1", "kind": "jar"}'
    as $GROWER /transfers --json '{"source": "j1", "label": "b1", "kind": "block"}'

The grower then finds mold in the jar, and reports it. The block is now in quarantine too, and its
page shows the report under `held_by`.

    ID=$(as $GROWER /reports --json '{"container": "j1", "note": "green mold"}' | cut -d '"' -f 4)
    as $GROWER /containers/b1

    {"label":"b1","strain":"oyster","kind":"block","generation":2,"parent":"j1","sources":["j1"],
     "ancestors":["p1","j1"],"recorded":{…},"quarantined":true,
     "held_by":[{"id":"…","container":"j1","filed":{"by":"gus","at":"…"}}]}

Nothing can be drawn from the jar or the block until the manager clears that report.

    as $MANAGER /reports/$ID/clear --json '{"reason": "retested clean"}'

The next two sections go on from here. When you're done, `kill %%` stops the service, and its ledger
stays in the folder `data`. Before you run it for a farm, read
[Operating the service](#operating-the-service).

## Batches
A batch records several sources that were mixed, and all the containers that were filled from the
mix. This goes on from the example above, and pours two jars into three blocks.

    as $GROWER /transfers --json '{"source": "p1", "label": "j2", "kind": "jar"}'
    as $GROWER /batches --json '{"sources": ["j2", "j1"], "labels": ["b2", "b3", "b4"], "kind": "block"}'

    {"labels":["b2","b3","b4"],"strain":"oyster","kind":"block","generation":2,"parent":"j2",
     "sources":["j1","j2"],"ancestors":["p1","j1","j2"],"recorded":{…},"quarantined":false}

- It takes 1 to 20 `sources` and 1 to 200 `labels`, with no name twice in one list. It's recorded
  whole or not at all.
- The sources must be of one strain. The new containers are one generation past the highest of them.
- A report on any source, or on any ancestor of one, holds all the new containers. It doesn't spread
  to the other sources, or from one container to the rest of its batch.
- Every container shows its `sources` by label, and its `ancestors` through all of them, by
  generation and then by label. Its `parent` is the last of those ancestors.
- A container can have up to 100 ancestors, whether a batch or a transfer makes it.

A batch gets the first of these refusals that applies. Its `at_fault` lists the names in the order
sent. A transfer's refusals have no `at_fault`.

| Refusal | `at_fault` |
|-|-|
| 404 `unknown_container` | The sources that aren't on record |
| 409 `label_taken` | The labels that are in use |
| 409 `mixed_strains` | The sources whose strain differs from the first source's |
| 409 `quarantined` | The sources that are held |
| 409 `generation_limit` | The sources that are at or past the limit |
| 409 `too_many_ancestors` | All the sources |

## Moving a report
A report that names the wrong container can be moved, by whoever filed it or by any manager. Here
the mold that was reported in `j1` is really in `j2`.

    ID=$(as $GROWER /reports --json '{"container": "j1", "note": "green mold"}' | cut -d '"' -f 4)
    as $MANAGER /reports/$ID/move --json '{"container": "j2"}'

    {"id":"…","container":"j2","note":"green mold","filed":{"by":"mia","at":"…"},"clearance":null,
     "moved_from":"…"}

- It files a new report with the old one's note, and clears the old one with the reason
  `moved to j2`. Both are in the mover's name, and it does both or neither.
- The new report's `moved_from` is the old one's id. That's null in a report that was filed afresh.
- **A grower's move can't lift a quarantine,** since only a manager may do that. So a grower can
  only move a report to an ancestor of its container, through any source, whatever other reports are
  open. The move above takes a manager. If none is at hand, report `j2` at once, and have a manager
  clear the mistaken report later.

A move gets the first of these refusals that applies.

| Refusal | When |
|-|-|
| 404 `unknown_report` | No report has that id |
| 403 `forbidden` | The caller is a grower who didn't file it |
| 409 `already_cleared` | It has been cleared or moved |
| 404 `unknown_container` | The new container isn't on record |
| 409 `same_container` | The report is already on that container |
| 409 `too_many_reports` | That container has 100 open reports of its own |
| 403 `lifts_quarantine` | The caller is a grower, and the new container isn't an ancestor of the old one |

## Late and mistaken entries
- **A transfer from a quarantined source is refused, even if it was made before the report.** Set
  that container aside, and enter the transfer if the report is cleared. Never enter it as a fresh
  culture, since it would then count as clean, and as generation 0.
- **A container can't be edited or removed.** One that was entered under the wrong source isn't held
  by reports on its real source, so it needs its own report.
- A mistaken report stays on record, and a manager can clear it or move it.

## Routes
| Route | Who | What it does |
|-|-|-|
| `PUT /strains/:name` | manager | Sets `generation_limit`, from 0 to 100, and creates the strain if it's new |
| `GET /strains` | grower | Lists the strains |
| `POST /cultures` | grower | Starts a culture of `strain` on a plate called `label`, at generation 0 |
| `POST /transfers` | grower | Seeds `label` from `source`. Its `kind` is `plate`, `jar` or `block` |
| `POST /batches` | grower | Seeds each of `labels` from all of `sources`, as containers of one `kind` |
| `GET /containers` | grower | Lists the containers by label |
| `GET /containers/:label` | grower | Shows one, with its `sources`, its `ancestors` and the reports that it's `held_by` |
| `GET /containers/:label/descendants` | grower | Lists all that descend from it, each with its `parent` |
| `POST /reports` | grower | Reports `container` as contaminated, with an optional `note` |
| `GET /reports` | grower | Lists the open reports, newest first, or the others with `?status=cleared` |
| `GET /reports/:id` | grower | Shows one, with its `clearance` and `moved_from` if it has them |
| `POST /reports/:id/clear` | manager | Clears one, with an optional `reason`. Without one, send `{}` |
| `POST /reports/:id/move` | its filer, or a manager | Moves one to another `container` |
| `GET /healthz` | anyone | Says that the service is up |

- A label or a strain's name is 1 to 64 lower-case letters, digits, `-` or `_`. A note or a reason
  takes up to 1,000 bytes, and a container can have up to 100 open reports of its own.
- `held_by` is in the order of `ancestors` and then the container's own, oldest first on each.
- A list is `{"items": […], "next": …}`. Pass `next` as `?cursor=` for the following page. A page
  has 50 items, or up to 200 with `?limit=`. One with very large items may end early, so a list is
  only over when `next` is null. A cursor that the service doesn't recognize gives the first page.
- The four lists take the query parameters `cursor` and `limit`, and `GET /reports` also takes
  `status`. No other route takes any. A request with one that its route doesn't take gets 400
  `bad_request`, and changes nothing. Names are compared after percent-decoding, and capitals
  matter. A name with no value counts, but a bare `?` or a stray `&` doesn't. `/healthz` ignores its
  query.
- A write that repeats one of its caller's `Idempotency-Key` headers within a day gets the first
  reply again, so it's safe to retry. A different request under that key gets 409 `key_reused`.
  Once memory is half full, a reply of over 2,000 bytes isn't kept, and its repeat gets 409
  `already_done`.
- A caller's 100,001st idempotency key in a day gets 429, even on a report. The report is accepted
  without a key.
- Only a `GET` shows a quarantine as it is now. A repeated write gets its first reply as it was, so
  it can say `"quarantined": false` of a container that's now held.

### Refusals
A refusal's body is `{"error": CODE, "message": …}`. These are the usual ones.

| Status | Code | Why |
|-|-|-|
| 400 | `unknown_name` | The body has a field that the route doesn't take, which `field` names |
| 400 | `bad_request` and others | Some other input is bad |
| 401 | `bad_key` | The token isn't in the tokens file |
| 403 | `forbidden`, `lifts_quarantine` | A grower asked for what only a manager may do |
| 404 | `unknown_strain`, `unknown_container`, `unknown_report` | It isn't on record |
| 409 | `label_taken`, `mixed_strains`, `quarantined`, `generation_limit`, `too_many_ancestors` | The container can't be recorded (see [Batches](#batches)) |
| 409 | `too_many_reports`, `already_cleared`, `same_container` | The report can't be filed, cleared or moved (see [Moving a report](#moving-a-report)) |
| 409 | `key_reused`, `already_done` | The idempotency key has been used, as described above |
| 409 | `role_lowered` | The caller repeated a write under its key, but had a higher role when they first made it |
| 413 | `too_large` | The body is over 65,536 bytes |
| 503 | `bad_tokens_file` | A manager can't do that while [the tokens file](#the-tokens-file) is broken |

## Operating the service
The service reads these settings from its environment.

| Setting | Default | |
|-|-|-|
| `HOST`, `PORT` | 127.0.0.1, 8080 | Where it listens |
| `HOSTS` | | The host names that it answers to, once it's deployed |
| `TOKENS_FILE` | tokens | Who may sign in |
| `DATA` | data | The folder that it saves in |
| `DATA_THERE` | | Set it to 1 after the first run, and the service won't start if its data is missing |
| `STET_MEMORY` | the machine's | The most memory that it uses, such as `2G`. The whole ledger is kept there |

### The tokens file
Each line of the tokens file has a name, a role and a token. Role 0 is a grower, and role 1 is a lab
manager, who can also do all that a grower can. Changes to the file take effect within seconds, so
replace it by renaming a new one over it.

**Never give a name to someone else,** even after its owner has left. Two lines with one name are
one person, who can move the same reports and has the same idempotency keys.

**After you remove someone, check that their token gets 401.** The file is broken while it's missing
or unreadable, has a bad line or lists nobody. The service then logs `reload: failed`, and:
- Any manager's well-formed request to set a limit, or to clear or move a report, gets 503
  `bad_tokens_file` and changes nothing. That comes before any 404 or 409.
- Everything else works from the last good list, and `/healthz` still says `ok`. **So until the file
  is mended, someone who was removed can still do a grower's work.**

Within five seconds of being mended, the file is in use and managers can work again, with no
restart. To remove everyone, leave just a blank line in the file, and send the service SIGHUP.

### Running out of disk or memory
When the disk is full, or about three quarters of that memory, a grower's cultures, transfers,
batches and moves get 507. Just before memory is that full, a very large batch may get 503, and
isn't saved either. Reports and managers' small writes go on until a small reserve is used up too. A
report that has an `Idempotency-Key` may be refused sooner, so after a 507, send it again without
the key.

### Upgrading and going back
A ledger from an earlier release opens as it is. **Copy its folder first if you may go back.** The
program from before moves refuses a ledger in which a report has been moved, and the one from before
batches refuses any that this one has written to.

## What's proved and what's tested
In short, it's proved that no request can save a container that passes its generation limit, is
drawn from quarantined material or has the wrong ancestors. It's also proved that a report holds
just its container and that container's descendants, that clearing it leaves every other report's
holds in place, and that a grower can't set a limit or lift a quarantine. Signing in, reading
requests, writing JSON, the completeness of lists, retries and recovery from crashes are only
tested. `stet prove --thorough` checks the proofs, and `stet test --thorough --scripts` runs the
tests.

The proofs share these limits:
- They take the server library's store and sign-in on trust.
- They don't promise that a request succeeds. Even a valid one may get 500 from a bug, or be turned
  away when the disk or memory is full. That includes reading a container's holds.
- Some are about a ledger that started out empty under these rules. That an upgraded ledger behaves
  the same is only tested.

**Proved of every route, and also checked before each change is saved** (src/state/rules.stet):
- A new container has the strain of each of its sources, is one generation past the highest, and is
  within the limit that the strain has at the time. Only a plate can have no parent.
- Its ancestors are its sources and their ancestors, and nothing else, and there are at most 100.
  They and its sources are listed once each, in order.
- Nothing is drawn from a container that has an open report on it or on an ancestor.
- Only a manager sets a limit. A grower only clears a report that they filed, by moving it to an
  ancestor of its container.
- A report with a `moved_from` is saved together with the clearance of that report, which was open,
  on another container, and had the same note. That change touches no other report.
- No container is edited or removed. No report is removed, or changed except by being cleared once.
- A report is about a container that's on record.
- Each limit, container, report and clearance is saved with its caller's name and the server's time
  at that change.

These rules don't see the request, so they don't say that a route saves what was asked for and
nothing more, or that it accepts anything at all.

**Also proved of every route:** no request of a grower's takes any container out of quarantine.
Whatever a report held is still held by that report, or by the one that it was moved to.

**Checked before each change is saved, but not proved:** no container or report is saved without a
signed-in caller.

**Proved of the functions that the routes call,** once a request has been read and found well formed
(src/lineage.stet and src/quarantine.stet):
- A batch is accepted exactly when its sources exist and are of one strain, nothing holds any of
  them, the limit allows each another generation, they come to at most 100 ancestors and its labels
  are free. So is a transfer, with its one source and label. A culture is accepted exactly when its
  strain exists and its label is free. None of them starts out in quarantine.
- A batch that's accepted records a container for each label, all alike and with the sources that it
  was given, and changes no other container. One that's refused changes nothing.
- A report is accepted exactly when its container exists and has fewer than 100 open reports of its
  own, and a clearance exactly when its report is open.
- A container is held by its own open reports and by whatever holds any of its sources, and by no
  others. So a report reaches every descendant by any path, and never an ancestor, the rest of its
  container's batch, or anything else that doesn't descend from that container.
- Filing or clearing a report leaves every other report's holds as they were. A cleared report holds
  nothing.
- A move is accepted exactly when its report is open, the new container is another one that exists
  and has fewer than 100 open reports of its own, and the mover is a manager, or else filed the
  report and moves it to an ancestor of its container.
- A move that's accepted files the new report and clears the old one, under one name and time, and
  changes no other report. One that's refused changes nothing.

**Proved of the replies about containers,** up to where they're turned into JSON
(src/containers.stet):
- When `GET /containers/:label` shows a container, `held_by` has every report that holds it and no
  others, each with its own container, author and time. `quarantined` is true exactly when `held_by`
  isn't empty, and the other fields are the stored container's.
- Each item in the list of containers or of descendants is a stored container, with its true fields
  and `quarantined`.
- Each item in a list of descendants does descend from that container, and the store's index of
  descendants has them all.

**Proved of every list,** up to where it's turned into JSON (src/paging.stet): a page has exactly
the items and the `next` that the store gave for the request's `cursor` and `limit`, and no list
asks the store to stop at a total length. **That a list has all the items that it should is only
tested,** even for descendants.

**Only tested:**
- That the routes accept a valid request, pass on what was sent, and give the right refusal, with
  the right `at_fault`.
- That a request to clear one report clears no other, and that a manager's request to move one never
  just clears it. The proofs are of the functions that they call.
- The JSON itself, the replies to writes, and the replies about strains and reports.
- That a `GET` reads the ledger as it is now, and not an older copy.
- The order of `held_by`, and that no hold is in it twice.
- Each list's order, its page sizes, and that following `next` reaches every item once.
- Tokens, which roles count as a manager's, and that an entry's name and time are those of its HTTP
  request.
- That every route refuses the query parameters that it doesn't take.
- That managers are stopped while the tokens file is broken, and work again once it's mended.
- Retries and simultaneous requests, and that each kind of write survives a crash, a power loss or a
  failing disk once it's acknowledged. That a crash never leaves part of a batch or a move.
- That the tokens can come from a named pipe.
- That a report can be filed on a full disk.

The tests compare the whole server with a plain model of several strains, cultures and people, and
test/largest.stet runs the built program at its limits. These are the longest lists that they follow
to the end:

| List | Items |
|-|-|
| A container's descendants | 2,610 |
| Containers | 2,611 |
| Cleared reports | 600 |
| Open reports | 10,100, but their order is only checked on 205 |
| Strains | 205 |
