// The name and the time that each kind of entry is saved with.
import server/scenarios { Reply, TestClient, checkpoint, power_loss, start, wait }
import ./helpers {
  clear, file_report, grower, held_by, set_limit, signed_in, start_culture, time_at, transfer,
  with_farm,
}

with scenarios

// Makes a write as `name`, an hour after the last one. Checks that the stamp at `path` in the reply
// has that name and the time of the request, and returns the stamp.
fn stamp_of_write(name: Str, path: Str, write: fn(TestClient) -> Reply) -> Text {
  wait(1h)
  sent = checkpoint().at
  reply = write(signed_in(name))
  expect reply.text_at("{path}.by") == name
  expect sent <= time_at(reply, "{path}.at").ms() <= checkpoint().at
  reply.json_at(path)
}

test "each entry says who made it and when, whatever is entered later" {
  with_farm(() => {
    limit = stamp_of_write("max", "limit_set", by => set_limit(by, "oyster", 4))
    plate = stamp_of_write("mia", "recorded", by => start_culture("p2", by: by))
    jar = stamp_of_write("gwen", "recorded", by => transfer("p2", "j4", by: by))
    filed = stamp_of_write("gus", "filed", by => file_report("j4", by: by))
    id = copy held_by("j4")[0]
    cleared = stamp_of_write("max", "clearance.recorded", by => clear(id, by))

    wait(1h)
    power_loss()
    start([])
    expect grower().get("/strains").json_at("items.0.limit_set") == limit
    expect grower().get("/containers/p2").json_at("recorded") == plate
    expect grower().get("/containers/j4").json_at("recorded") == jar
    expect grower().get("/reports/{id}").json_at("filed") == filed
    expect grower().get("/reports/{id}").json_at("clearance.recorded") == cleared
  })
}
