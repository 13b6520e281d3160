// Refuses a save whose figures are so large that the rules would overflow.
import json { Json, Tree }

// The clock takes about 400 years to get this far, even at 10×.
const largest_figure = 1e12

pub fn read_if_sound<T: Json>(save: Str) -> T? {
  value = try json.try_decode<T>(save)

  // It's written out again to leave behind any fields that this release doesn't know.
  known = Tree.read_json(json.encode(value)) else panic("that has just been written as JSON")
  if is_within_limits(known) { value } else { none }
}

fn is_within_limits(part: Tree) -> Bool {
  match part {
    :null | :bool(_) => true
    :number(_) => part.as_float() is some(figure) and figure.abs() <= largest_figure

    // The very largest integers are written in quotes.
    :text(text) => text.to_int() is none
    :list(items) => items.all(is_within_limits)

    // Any state of the random numbers is as good as another.
    :object(fields) => fields.names.all(name => {
      name == "rng" or (part.get(name) is some(field) and is_within_limits(field))
    })
  }
}

expect read_if_sound<List<Int>>("[1000000000000, -1000000000000]") is not none
expect read_if_sound<List<Int>>("[0, -1000000000001]") is none
expect read_if_sound<List<Int>>(`["9223372036854775807"]`) is none
