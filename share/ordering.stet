// Moving a paragraph within its notice. The page does it too, to show a move before it's saved.

// Puts `id` before another, or last if `before` is none. Returns none if either isn't in the list.
pub fn moved(ids: [Text], id: Text, before: Text?) -> List<Text>? {
  claim if result is some(order) { is_permutation(order, ids) }

  var rest: List<Text> = ids
  taken = rest.remove(try ids.find(id))
  place = if before is some(next) { try rest.find(next) } else { rest.size }
  rest.insert(place, taken)
  rest
}

expect moved(["a", "b", "c"], "c", "a") == some(["c", "a", "b"])
expect moved(["a", "b", "c"], "a", "c") == some(["b", "a", "c"])
expect moved(["a", "b", "c"], "a", none) == some(["b", "c", "a"])
expect moved(["a", "b"], "c", none) is none and moved(["a", "b"], "a", "c") is none
