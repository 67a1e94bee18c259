// No POST reads its query, and ignoring a range or a limit that's put there would do more than the
// caller asked. So a POST that has one is refused before it reaches its route.
import error
import server/http

// The library's usual order of refusals, with that one more.
pub data NoQueryInPost {}

pub NoQueryInPost is http.Order<Text> {
  fn answer(self, edit arrived: http.Arrived<Text>, steps: http.OrderSteps<Text>) -> http.Response {
    arrived.require_path()
    route = arrived.require_route()
    if is_post_with_query(arrived.request()) {
      arrived.require_caller()
      fail error.bad_request("A POST takes no query parameters. Put them in its body.")
    }

    arrived.run(steps, route)
  }
}

fn is_post_with_query(request: http.Request) -> Bool {
  request.method == "POST" and request.target().cut('?').1 is some(query) and not query.is_empty()
}
