// Tells dates and times from phone numbers. There are three tests, which give different answers:
// - `mark` needs all of a date or a time. It keeps those from making up a full number or a number
//   abroad, as "05-03-2027 08:00" would.
// - `are_month_and_recent_year` needs no day. It keeps a month and a year from being joined.
// - `is_stray_pair` goes by gaps and not by values. It keeps a last pair from completing a number.
import unicode
import ./groups { Group }

// ## All of a date or a time

internal fn mark(edit groups: List<Group>) {
  var date_end = 0, time_end = 0
  for at in 0..groups.size {
    if at >= date_end and begins_date(groups[at..]) { date_end = at + 3 }
    if begins_time(groups[at..]) { time_end = at + 2 }
    groups[at].is_in_date = at < date_end
    groups[at].is_in_time = at < time_end
  }
}

// As in "05-03-2027", "2027 03 05" or "05-03-27", but not "08-01-60-10-11".
fn begins_date(groups: [Group]) -> Bool {
  [first, month, last, ..] = groups else return false
  gap = month.before
  if last.before != gap or not is_short_in(month, 1, 12) { return false }
  if is_year(first) { return is_short_in(last, 1, 31) }
  is_short_year = (month.keys.size, last.keys.size) == (2, 2)
    and gap is "-" | "."
    and gap != first.before
    and gap != groups.get(3)?.before
  is_short_in(first, 1, 31) and (is_year(last) or is_short_year)
}

// As in "08:00", "08.00" or "8h00".
fn begins_time(groups: [Group]) -> Bool {
  [hour, minutes, ..] = groups else return false
  minutes.before is ":" | "." | "h" | "H"
    and is_short_in(hour, 0, 24)
    and minutes.keys.size == 2
    and is_short_in(minutes, 0, 59)
}

// Whether it's one or two digits, from `least` to `most`.
fn is_short_in(group: Group, least: Int, most: Int) -> Bool {
  group.keys.size <= 2 and group.keys.parse_digits(10) is some(value) and least <= value <= most
}

// This takes in years of birth, so that "06 02 1968 31" isn't a link.
internal fn is_year(group: Group) -> Bool {
  group.keys.size == 4 and group.keys.parse_digits(10) is some(1_900..=2_099)
}

// ## Part of one

// As in "11-2027" after another hyphen, or "11.2027" after another point. The years are fewer than
// `is_year`'s, which is why "15-11-1967" is taken for a phone number: see README.md's known bugs.
// Widening them wouldn't mend that, since 1967 would then be a short number by itself.
internal fn are_month_and_recent_year(month: Group, year: Group) -> Bool {
  month.before == year.before
    and year.before is "-" | "."
    and month.keys.parse_digits(10) is some(1..=12)
    and year.keys.parse_digits(10) is some(2_000..=2_099)
}

// A last pair that's set off differently probably belongs to a time or a date, as in
// "0123 08.00-16.00", but not in "555-23 45".
internal fn is_stray_pair(previous: Group, last: Group) -> Bool {
  if last.keys.size != 2 or last.before == previous.before { return false }
  if previous.keys.ends_with("000") { return false }  // Or "082 35 000-12" would be an SMS line.
  if not unicode.trim(last.before).is_empty() { return true }
  previous.before == "."
    or (previous.keys.size != 2 and not unicode.trim(previous.before).is_empty())
}
