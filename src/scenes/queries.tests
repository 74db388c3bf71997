// Which query parameters each route takes, and how the others are refused.
import server/scenarios { anonymous, remove_file, served_routes, stored_rows, wait }
import ./helpers {
  clear, column, grower, is_on_record, is_refused, manager, report, signed_in, with_farm, with_key,
  with_twin_jars,
}

with scenarios

test "a filter or an option that doesn't exist is refused, and not ignored" {
  paths = [
    "/containers?quarantined=false",
    "/containers?quarantined",
    "/reports?container=j12",
    "/reports?Status=cleared",
    "/containers/p/descendants?status=open",
    "/strains?limit=1&name=oyster",
    "/containers/p?limit=1",
  ]

  with_twin_jars(() => {
    for path in paths { expect is_refused(grower().get(path), 400, "bad_request") }
    expect anonymous().get(paths[0]).status() == 401

    dry_run = grower().post("/cultures?dry_run=true", `{"label":"q","strain":"oyster"}`)
    expect is_refused(dry_run, 400, "bad_request") and not is_on_record("q")
  })
}

test "a query may be empty or percent-encoded, and /healthz ignores its own" {
  with_twin_jars(() => {
    (older, newer, _) = (report("j12"), report("j21"), report("p"))
    expect clear(older).status() == 200 and clear(newer).status() == 200

    expect column(grower().get("/containers?"), "label") == ["a", "b", "j12", "j21", "m", "p"]
    expect column(grower().get("/containers?%6cimit=1&"), "label") == ["a"]
    expect column(grower().get("/reports?status=cleared&limit=1&cursor="), "id") == [newer]
    expect anonymous().get("/healthz?x=1").body == "ok"
  })
}

test "an unknown query parameter changes no refusal of a path or a method, and HEAD is like GET" {
  with_farm(() => {
    expect grower().get("/nothing?x=1").status() == 404
    expect grower().delete("/containers?x=1").status() == 405
    expect grower().call("HEAD", "/containers?limit=1", "").status() == 200
    expect grower().call("HEAD", "/containers?x=1", "").status() == 400
    expect grower().get("/containers/p1?&&").status() == 200
    expect grower().get("/containers/p1?x").contains("takes no query parameters")
  })
}

test "an unknown query parameter comes before a repeat's reply, and before a broken tokens file" {
  with_farm(() => {
    (id, by) = (report("j1"), with_key(manager(), 0))
    expect by.post("/reports/{id}/clear?x", `{}`).status() == 400
    expect by.post("/reports/{id}/clear", `{}`).status() == 200
    expect by.post("/reports/{id}/clear?x", `{}`).status() == 400

    remove_file("tokens")
    wait(5s)
    expect is_refused(manager().post("/reports/{id}/clear?x", `{}`), 400, "bad_request")
  })
}

// The query parameters that README.md says a route takes.
fn parameters_of(route: Str) -> List<Text> {
  match route {
    "GET /reports" => ["cursor", "limit", "status"]
    "GET /strains" | "GET /containers" | "GET /containers/:label/descendants" => ["cursor", "limit"]
    else => []
  }
}

// Calls `visit` with each route but /healthz, its method and a path that it serves. A route that's
// added later is covered too.
fn each_route(visit: fn(Str, Str, Str)) {
  id = report("j1")
  routes = served_routes().filter(route => route.1 != "/healthz")
  expect routes.size >= 13
  for (method, pattern) in routes {
    path = pattern.replace(":id", id).replace(":label", "j1").replace(":name", "oyster")
    visit("{method} {pattern}", method, path)
  }
}

// A body that the route would accept from a manager.
fn body_for(route: Str) -> Str {
  match route {
    "PUT /strains/:name" => `{"generation_limit":9}`
    "POST /cultures" => `{"label":"new","strain":"oyster"}`
    "POST /transfers" => `{"source":"j2","label":"new","kind":"jar"}`
    "POST /batches" => `{"sources":["j2"],"labels":["new"],"kind":"jar"}`
    "POST /reports" | "POST /reports/:id/move" => `{"container":"j2"}`
    "POST /reports/:id/clear" => `{}`
    else => ""
  }
}

// Whether a route takes the name or not, a request with a value that fits nothing can't pass. Any
// text will do as a cursor, so that's sent twice.
test "no route accepts a query parameter that it doesn't read" {
  with_farm(() => {
    each_route((route, method, path) => {
      for query in [
        "cursor=&cursor=", "limit=x", "status=x", "=x", "=", "?", "%zz", "%", "limit+=1",
      ] {
        expect manager().call(method, "{path}?{query}", body_for(route)).status() == 400
      }
    })
  })
}

type KnownName = cursor | limit | status
type ShortName = List<u8> where 1 <= it.size <= 4

type ParameterName =
  | known(KnownName)
  | capitals(KnownName)
  | longer(KnownName, u8)
  | other(ShortName)

// The bits of `escaped` say which of the name's first letters are percent-encoded.
data Parameter { name: ParameterName, escaped: u8, has_value: Bool, has_stray_ampersand: Bool }
type Parameters = List<Parameter> where it.size <= 3

fn Parameter.decoded_name(self) -> List<u8> {
  match @name {
    :known(known) => copy known.name.bytes
    :capitals(known) => known.name.bytes.upper_ascii()
    :longer(known, byte) => concat([known.name, [byte]])
    :other(bytes) => bytes
  }
}

// Its value is one that the parameter of that name accepts.
fn Parameter.sent(self) -> Text {
  var sent = if @has_stray_ampersand { "&" } else { "" }
  for i, byte in @decoded_name() {
    is_plain = byte.is_letter() and (@escaped >> i) & 1 == 0
    sent.add(if is_plain { "{Char(byte)}" } else { "%{byte.hex(2)}" })
  }

  match @name {
    :known(:limit) => "{sent}=1"
    :known(:status) => "{sent}=open"
    else => if @has_value { "{sent}=" } else { sent }
  }
}

test "every route refuses just the query parameters that it doesn't take" (drawn: Parameters) {
  set_time_limit(5m)
  var parameters = List<Parameter>()
  for it in drawn {
    if not parameters.any(other => other.decoded_name() == it.decoded_name()) {
      parameters.push(it)
    }
  }

  query = parameters.map(it => it.sent()).join("&")
  with_farm(() => {
    each_route((route, method, path) => {
      (taken, target, body) = (parameters_of(route), "{path}?{query}", body_for(route))
      if parameters.all(it => taken.any(name => name.bytes == it.decoded_name())) {
        expect manager().call(method, target, body).status() != 400
        return
      }

      before = stored_rows()
      for by in [manager(), grower()] {
        refused = by.call(method, target, body)
        expect is_refused(refused, 400, "bad_request")
        expect KnownName.all.filter(it => refused.contains(it.name)).map(it => "{it}") == taken
      }

      expect signed_in("stranger").call(method, target, body).status() == 401
      expect stored_rows() == before
    })
  })
}
