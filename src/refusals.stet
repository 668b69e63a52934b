// The refusals that several routes give, and the reply that any failure gets.
import error
import json
import server/http
import ./geometry { Spot }

// Returns the refusal of a request's item, such as `blocks[3]`.
pub fn about_item(take refusal: error.Error, list: Str, index: Int) -> error.Error {
  error.with_field(refusal, "{list}[{index}]")
}

pub fn check_distinct<T: Key + Copy>(items: [T], list: Str) {
  var seen = Set<T>()
  for index, item in items {
    if seen.has(item) { fail about_item(repeated(), list, index) }
    seen.add(item)
  }
}

pub fn repeated() -> error.Error { error.bad_request("is listed twice", code: "repeated") }

pub fn no_block() -> error.Error {
  error.conflict("has been dug, or was never surveyed", code: "no_block")
}

pub fn outside_grid() -> error.Error {
  error.bad_request("is outside the pit's grid", code: "outside_grid")
}

// An error's own message is logged, so it can't hold a name that a caller chose. This one has its
// message in a sentence, which isn't logged.
pub fn under_road(spot: Spot, road: Str) -> error.Error {
  error.with_sentence(error.conflict(code: "under_road"), `{spot} is under the haul road {road}`, [
    ("spot", "x {spot.x}, y {spot.y}, z {spot.z}"),
    ("road", road),
  ])
}

// The server replies to every route's failures with this. It's the library's usual reply, except
// that `under_road` shows its sentence.
pub fn reply(request: http.Request, failure: error.Error) -> http.Response {
  if failure.client_code() != "under_road" { return http.json_errors(request, failure) }
  (sentence, values) = failure.sentence() else panic("under_road gives one")
  var message = sentence
  for (name, value) in values { message = message.replace("\{{name}}", value) }
  http.json(409, json.object().text("error", message).text("code", "under_road").finish())
}
