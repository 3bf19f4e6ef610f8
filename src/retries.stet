// The server library answers a retry under an idempotency key with the first reply, unless one of
// the rows in it has been deleted. A claim can also change hands, so this looks for that too.
import error
import json
import server/http { Order }
import ./access { Holding, Login }

// A request goes through the usual steps. So this covers any route that replies with a claim, or
// with a list named `claims`.
pub data FreshRetries {}

pub FreshRetries is http.Order<Login> {
  fn answer(
    self,
    edit arrived: http.Arrived<Login>,
    steps: http.OrderSteps<Login>,
  ) -> http.Response {
    response = http.UsualOrder {}.answer(edit arrived, steps)
    if not response.is_repeat { return response }

    shown = holdings_in(response.bytes()?.utf8() else return response)
    if shown.is_empty() or access.are_current(shown) { return response }
    http.json_errors(arrived.request(), already_done()).header("x-already-done", "1")
  }
}

data Several is json.Json { claims: List<Holding> }

fn holdings_in(body: Str) -> List<Holding> {
  if json.try_decode<Holding>(body) is some(one) { return [one] }
  json.try_decode<Several>(body)?.claims else []
}

// These are the library's words for a claim that's been released.
fn already_done() -> error.Error {
  error.conflict(
    "this write was already done, and its response isn't sent again. Fetch the current state instead",
    code: "already_done",
  )
}
