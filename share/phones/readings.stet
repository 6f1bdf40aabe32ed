// Groups are read in two ways, and neither can stand in for the other. Only tight.stet finds short,
// local and foreign numbers, and only loose.stet finds "0 800 60 10 11", or a number that runs on
// to the next line. This says what happens where they disagree.
import ./dialing { is_recognized, national }
import ./groups { Group }
import ./loose
import ./numbers { Number }
import ./tight

// `number` is the tight reading. The loose one takes its place if it's longer, unless the tight one
// is recognized as it is, or the rest is a number of its own.
internal fn better_of_both(take number: Number) -> Number {
  size = loose.full_number_size(number.groups) else return number
  if is_recognized(national(number.keys)) or is_before_another(number, size) { return number }
  while number.size < size and number.next() is not none { number.add_next() }
  number
}

// Whether the groups that would make `number` full, up to `size`, begin a recognized number of
// their own, as in "Room 2715 0800 555 012".
fn is_before_another(number: Number, size: Size) -> Bool {
  if number.rest().is_empty() { return false }
  next = tight.number_at(number.rest())
  next.keys.size > 3 and is_recognized(national(next.keys)) and next.size >= size - number.size
}

// Whether either reading has a recognized number begin here. That keeps an amount, a quantity or
// another line from taking its first group. A local number gives way only to the tight reading, so
// "204 0800" stays one though six more digits follow on the next line.
internal fn either_begins_number(groups: [Group]) -> Bool {
  if tight.begins_recognized_number(groups) { return true }
  (number, size) = (tight.number_at(groups), loose.full_number_size(groups) else 0)

  // The usual three digits and three begin a number even if another could share its last digits.
  is_usual = groups is [first, second, ..] and (first.keys.size, second.keys.size) == (3, 3)
  number.size < size and (is_usual or not is_before_another(number, size))
}

// ## What's left over from a loose reading that lost
// "082 911 2345" is read as an emergency number and 2345, and "0124 082 555 2345" as ten digits and
// 2345. Either could be wrong, so the digits that are left over have to be checked too.

// How many groups it takes to finish every full number that could begin in `number`.
internal fn loose_reach(number: Number) -> Size {
  var reach = 0
  for at in 0..number.size {
    if loose.full_number_size(number.groups[at..]) is some(size) { reach = max(reach, at + size) }
  }

  reach
}

// Keeps left-over digits such as "60 10 11" together, so that one pair isn't taken for a repeat.
internal fn with_pairs(take number: Number, most: Int) -> Number {
  while number.size < most and number.next() is some(group) and group.keys.size <= 2 {
    number.add_next()
  }

  number
}
