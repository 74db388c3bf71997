// Which query parameters each route takes. The library would ignore any others, and a caller would
// then trust a filter that did nothing.
import error
import server/http

// These are the fields of the handlers' `http.Query` inputs.
table parameters_of(route: Str) -> [Literal] {
  "GET /strains"                       => ["cursor", "limit"]
  "GET /containers"                    => ["cursor", "limit"]
  "GET /containers/:label/descendants" => ["cursor", "limit"]
  "GET /reports"                       => ["cursor", "limit", "status"]
  else                                 => []
}

// The usual order of refusals, with 400 for an unknown parameter just after 401. Every request but
// a health check passes through it.
pub data RefuseUnknown {}

pub RefuseUnknown is http.Order<Text> {
  fn answer(self, edit arrived: http.Arrived<Text>, steps: http.OrderSteps<Text>) -> http.Response {
    arrived.require_path()
    route = arrived.require_route()
    if arrived.request().target().cut('?').1 is some(query) {
      method: Str = if route.method == "HEAD" { "GET" } else { route.method }
      taken = parameters_of("{method} {arrived.pattern(route)}")
      if not has_only(query, taken) {
        // This gives a stranger 401. For anyone else, `require_caller` would test their role.
        if arrived.caller() is none { arrived.require_caller() }
        fail refusal(taken)
      }
    }

    arrived.run(steps, route)
  }
}

fn has_only(query: Str, taken: [Literal]) -> Bool {
  query.split('&').all(parameter => {
    name = parameter.cut('=').0.percent_decode(plus_is_space: true) else return false
    parameter.is_empty() or taken.any(it => it == name)
  })
}

fn refusal(taken: [Literal]) -> error.Error {
  [first, ..] = taken else return error.bad_request("this route takes no query parameters")
  var names: error.Sentence = "{first}"
  for name in taken[1..] { names = "{names}, {name}" }
  error.bad_request("this route only takes these query parameters: {names}")
}
