test "order and repeats don't matter, but a number that's added, dropped or changed does" {
  original = "Call 0800 555 012 or 112."
  expect are_same(original, "112, 0800-555-012, 112")
  expect not are_same(
    original,
    each("0800 555 012", "0800 555 012, 112, 116", "0800 555 0122, 112"),
  )
  expect not are_same("*120*7867#", each("*120*7867", "120*7867#", "*1207*867#"))
}

type Pick = Int where 0 <= it <= 3
type Picks = List<Pick> where it.size <= 6

test "two texts have the same order exactly if no number overtakes another" (
  ours: Picks,
  theirs: Picks,
) {
  numbers = ["10111", "10177", "0800 555 012", "32000"]
  respelled = ["10 111", "10 177", "+27 800 555 012", "32,000"]
  for others in [ours + theirs, theirs + ours, ours.reversed(), theirs] {
    is_same = (ours + others).all(one => ours.has(one) == others.has(one))
      and ours.all(one => ours.all(other => {
        ((ours.find(one) else 0) < (ours.find(other) else 0))
          == ((others.find(one) else 0) < (others.find(other) else 0))
      }))

    text = ours.map(it => numbers[it]).join(", ")
    expect are_in_same_order(text, others.map(it => respelled[it]).join(" or ")) == is_same
  }
}
