// Refuses what the server library would ignore: a query parameter that a route doesn't take, and
// the body of a route that takes none. Whoever sent one meant something else by their request.
import error
import format
import json { Json }
import url
import server/http { Request }

// A GET route that takes query parameters. No other route takes any.
pub data QueryRoute { pattern: Text, parameters: List<Text> }

// The parameters are the fields of the record that the route's handler reads its query into.
pub fn query_route<Fields: http.Query>(pattern: Str) -> QueryRoute {
  QueryRoute { pattern, parameters: format.names_of<Fields, http.InQuery>().map(name => "{name}") }
}

// The usual order of refusals, with a check of the query before any handler runs.
pub data StrictQueries { routes: List<QueryRoute> }

pub StrictQueries is http.Order<Text> {
  fn answer(self, edit arrived: http.Arrived<Text>, steps: http.OrderSteps<Text>) -> http.Response {
    arrived.require_path()
    route = arrived.require_route()
    arrived.require_caller()
    if arrived.request().target().cut('?') is (_, some(query)) {
      refuse_others(query, @parameters_of(route.method, arrived.pattern(route)))
    }

    arrived.run(steps, route)
  }
}

fn StrictQueries.parameters_of(self, method: Str, pattern: Str) -> [Text] {
  if method is not "GET" | "HEAD" { return [] }
  route = @routes.first_where(it => it.pattern == pattern) else return []
  route.parameters
}

pub data NoFields is Json {}

// Fails unless the body is blank, or is JSON or a form that has no fields.
pub fn refuse_fields(request: Request, body: http.TextBody, as_json: http.Later<NoFields>) {
  text = body.text.trim()
  if text is "" | "null" { return }

  // `curl -d` calls its body a form, even if it's JSON.
  if request.media_type() == "application/x-www-form-urlencoded" and not text.starts_with(`{`) {
    refuse_others(text, [])
  } else {
    _ = as_json.read()
  }
}

fn refuse_others(query: Str, taken: [Text]) {
  unknown = url.parse_query(query).first_where(it => not taken.has(it.name)) else return
  refusal = error.bad_request("isn't a name that this route takes", code: "unknown_name")
  fail error.with_field(refusal, unknown.name)
}
