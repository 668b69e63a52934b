// The refusals that several routes give.
import error

// Returns the refusal of a request's item, such as `blocks[3]`.
pub fn about_item(take refusal: error.Error, list: Str, index: Int) -> error.Error {
  error.with_field(refusal, "{list}[{index}]")
}

pub fn check_distinct<T: Key + Copy>(items: [T], list: Str) {
  var seen = Set<T>()
  for index, item in items {
    if seen.has(item) { fail about_item(repeated(), list, index) }
    seen.add(item)
  }
}

pub fn repeated() -> error.Error { error.bad_request("is listed twice", code: "repeated") }

pub fn no_block() -> error.Error {
  error.conflict("has been dug, or was never surveyed", code: "no_block")
}

pub fn outside_grid() -> error.Error {
  error.bad_request("is outside the pit's grid", code: "outside_grid")
}
