// Refuses a query parameter that its route doesn't take. The library would ignore it, and the
// request could then remove more than its caller meant.
import error
import format
import url
import server/http
import ./folders { FilesQuery }
import ./history_routes { HistoryQuery }

const files_parameters = format.names_of<FilesQuery, http.InQuery>()
const history_parameters = format.names_of<HistoryQuery, http.InQuery>()

// The fields of the `http.Query` record that the route's handler takes.
fn parameters_of(route: http.Match, pattern: Str) -> [Str] {
  match pattern {
    "/folders/:id/files" if not route.writes => files_parameters
    "/folders/:id/history" if not route.writes => history_parameters
    else => []
  }
}

// The library's usual order of refusals, with the query checked as soon as the route is known.
pub data QueryFirst {}

pub QueryFirst is http.Order<Text> {
  fn answer(self, edit arrived: http.Arrived<Text>, steps: http.OrderSteps<Text>) -> http.Response {
    arrived.require_path()
    route = arrived.require_route()
    check_query(arrived.request().target(), parameters_of(route, arrived.pattern(route)))
    arrived.run(steps, route)
  }
}

fn check_query(target: Str, known: [Str]) {
  for parameter in url.parse_query(target.cut('?').1 else "") {
    if not known.has(parameter.name) {
      fail error.with_field(
        error.bad_request("isn't a query parameter of this route"),
        parameter.name,
      )
    }
  }
}
