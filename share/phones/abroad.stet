// Numbers abroad that have a gap after their plus or their 00.
import ./dialing { emergency_numbers, least_foreign_size }
import ./gaps { is_loose_spacing }
import ./groups { Group }

// Gives "+ 263 77 555 2345" its plus. That of "ages 18+" belongs to the digits before it.
internal fn take_in_spaced_pluses(edit groups: List<Group>) {
  for at in 0..groups.size {
    before = copy groups[at].before
    (words, some(gap)) = before.cut_last('+') else continue
    if (at > 0 and words.is_empty()) or not begins_country_code(gap, groups[at..]) { continue }
    edit group = groups[at]
    group.before = Text(words)
    group.written = "+{gap}{group.written}"
    group.keys = "+{group.keys}"
  }
}

// As in "00 263 77 555 2345", but not "16:00 135 082 555 2345".
internal fn begins_spaced_exit_code(groups: [Group]) -> Bool {
  [first, second, ..] = groups else return false
  first.keys == "00" and not first.is_in_time and begins_country_code(second.before, groups[1..])
}

// Whether there are enough digits after `gap` for a number abroad, and so too many for most sums.
fn begins_country_code(gap: Str, groups: [Group]) -> Bool {
  [first, ..] = groups else return false
  if gap == "." or not is_loose_spacing(gap) or first.is_in_date { return false }
  if first.keys.starts_with("0") or emergency_numbers.has(first.keys) { return false }
  var keys = "+"
  for at, group in groups {
    if not group.is_plain() or (at > 0 and not is_loose_spacing(group.before)) { return false }
    keys.add(group.keys)
    if keys.size >= least_foreign_size { return true }
  }

  false
}
