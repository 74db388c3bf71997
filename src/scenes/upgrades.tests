// Ledgers that earlier releases saved.
import server/scenarios { kill, start }
import ../main
import ./helpers { column, grower, held_by, is_refused, move, staff_list, transfer }

with scenarios

// Starts the server on the files of a data folder.
fn with_ledger(ledger: [(Str, [u8])], scene: fn()) {
  var files: List<(Str, [u8])> = [("tokens", staff_list.bytes)]
  paths = ledger.map(((name, _)) => "old/{name}")
  for i, (_, contents) in ledger { files.push((paths[i], contents)) }
  scenarios.run(main.main, settings: ["DATA=old", "DATA_THERE=1"], files: files, scene)
}

// The last release before batches saved this. It's the farm of `with_farm`, with a report on j3.
const ledger_v1 = embed "../../test/ledger_v1/"

test "a ledger from before batches opens, and its containers gain their sources" {
  with_ledger(ledger_v1, () => {
    expect transfer("b2", "new").json_at("ancestors") == `["p1","j2","b2"]`
    kill()
    start([])

    all = grower().get("/containers")
    expect column(all, "label") == ["b1", "b2", "j1", "j2", "j3", "new", "p1"]
    expect column(all, "generation") == ["3", "2", "1", "1", "2", "3", "0"]
    expect List.filled_by(7, i => all.json_at("items.{i}.sources"))
      == [`["j3"]`, `["j2"]`, `["p1"]`, `["p1"]`, `["j1"]`, `["b2"]`, `[]`]
    expect grower().get("/containers/b1").body.replace(`"sources":["j3"],`, "")
      == `{"label":"b1","strain":"oyster","kind":"block","generation":3,"parent":"j3",`
        + `"ancestors":["p1","j1","j3"],"recorded":{"by":"gus","at":"2027-01-06T06:53:15.458Z"},`
        + `"quarantined":true,"held_by":[{"id":"0664612d55f408f6c36419508df5a85e",`
        + `"container":"j3","filed":{"by":"gus","at":"2027-01-06T06:53:15.477Z"}}]}`

    expect column(grower().get("/containers/j1/descendants"), "label") == ["b1", "j3"]
    expect is_refused(transfer("j3", "newer"), 409, "quarantined")
    expect is_refused(transfer("new", "newer"), 409, "generation_limit")
  })
}

// The last release before moves saved this. The jars j1 and j2 of the plate p1 were mixed into b1.
// Gus has reported both jars, and the report on j2 has been cleared.
const ledger_v2 = embed "../../test/ledger_v2/"

test "a ledger from before moves opens, and its reports weren't moved from anywhere" {
  with_ledger(ledger_v2, () => {
    expect grower().get("/reports").json_at("items")
      == `[{"id":"066461e309a3a8a564e4f1b7010c55f4","container":"j1","note":"green mold",`
        + `"filed":{"by":"gus","at":"2027-01-06T07:44:03.929Z"},"clearance":null,`
        + `"moved_from":null}]`
    expect grower().get("/reports?status=cleared").json_at("items")
      == `[{"id":"066461e30970e0884151314732fca9f8","container":"j2","note":"wet spot",`
        + `"filed":{"by":"gus","at":"2027-01-06T07:44:03.916Z"},"clearance":{"reason":`
        + `"retested clean","recorded":{"by":"mia","at":"2027-01-06T07:44:03.923Z"}},`
        + `"moved_from":null}]`
    expect held_by("b1") == ["066461e309a3a8a564e4f1b7010c55f4"]
  })
}

test "a report from before moves can be moved by the grower who filed it" {
  with_ledger(ledger_v2, () => {
    id = copy held_by("j1")[0]
    moved = move(id, "p1", grower())
    expect moved.status() == 201 and moved.text_at("note") == "green mold"
    kill()
    start([])
    expect held_by("j2") == [moved.text_at("id")]
    expect column(grower().get("/reports"), "moved_from") == [id]
  })
}
