// The tight reading. It joins groups that are typed as one number usually is, and stops at the
// first gap or group that's in doubt. It reads every kind of number. See readings.stet.
import ./abroad { begins_spaced_exit_code }
import ./dates
import ./dialing {
  emergency_numbers, full_size, is_recognized, is_round, national, usual_foreign_size,
}
import ./gaps { is_tight_spacing }
import ./groups { are_local_halves, begins_round_sms_line, Group }
import ./numbers { Number }

// Joins the first groups, such as "0800", "555" and "012", as a phone number's would be.
internal fn number_at(groups: [Group]) -> Number {
  var number = Number(groups)
  if begins_spaced_exit_code(groups) { number.add_next() }
  extended(number)
}

// Adds the groups that it goes on into.
internal fn extended(take number: Number) -> Number {
  while number.next() is some(next) and goes_on(number, next) {
    if is_before_local(number) or is_before_sms_line(number) { break }
    number.add_next()
  }

  number
}

// Whether `next` is more of `number`, and not a date's month, a time or another number.
fn goes_on(number: Number, next: Group) -> Bool {
  (gap, dialed) = (next.before, national(number.keys))
  if dialed.ends_with("#") or next.keys.starts_with("#") or next.keys.starts_with("+") {
    return false
  }

  if gap == "*" { return true }
  if emergency_numbers.has(dialed) or is_round(dialed) { return false }

  // An emergency number can cut a quantity in two, as in "112,050,250", and the rest still joins.
  is_thousands = (number.before(), number.keys.size, gap, next.keys.size) == (",", 3, ",", 3)
  if not is_thousands and not is_tight_spacing(gap) { return false }
  if dialed.starts_with("+") { return dialed.size < usual_foreign_size }
  if dialed.starts_with("00") { return 3 <= dialed.size <= usual_foreign_size }
  if dialed.size >= full_size { return false }
  if dialed.starts_with("0") { return number.keys.size >= 3 }
  if next.keys.size < 3 or gap.char_count() > 1 { return false }
  if emergency_numbers.has(next.keys) { return false }
  if number.size == 1 and dates.are_month_and_recent_year(number.groups[0], next) { return false }
  if next.keys.starts_with("0") { return gap == "-" and dialed.size >= 3 }

  // Four digits are probably a year, but those of "option 1 555 2345" may begin a local number.
  dialed.size != 4 or (next.keys.size == 4 and number.size > 1)
}

// As in "555 2345 555 2346".
fn is_before_local(number: Number) -> Bool {
  number.is_local()
    and number.rest() is [exchange, line, ..]
    and are_local_halves(exchange, line)
    and number.is_plain()
    and not number.keys.starts_with("0")
}

// Joined up, "option 1 32000" would be a quantity, and go unchecked. A code, a number abroad or a
// full one, such as "08600 32000", does go on.
fn is_before_sms_line(number: Number) -> Bool {
  begins_round_sms_line(number.rest())
    and number.next()?.before != "*"
    and number.is_plain()
    and not number.keys.starts_with("00")
    and not (number.keys.starts_with("0") and number.keys.size >= 5)
}

// A round number usually ends there, and a 0 begins the next, but not in "400 2345" or "555 0123".
internal fn with_local_half(take number: Number) -> Number {
  [next, ..] = number.rest() else return number
  is_local = are_local_halves(number.groups[number.size - 1], next)
    and not is_round_quantity(number)
    and not emergency_numbers.has(number.keys)
    and (next.before == "-" or not begins_recognized_number(number.rest()))
  if is_local { number.add_next() }
  number
}

// As in "1,500-2000".
fn is_round_quantity(number: Number) -> Bool {
  is_round(number.keys) and number.written().bytes.any(it => it is ',' | '.')
}

// Whether a recognized number begins here, where the first group might instead belong to what's
// before.
internal fn begins_recognized_number(groups: [Group]) -> Bool {
  number = number_at(groups)
  if not is_recognized(national(number.keys)) { return false }
  second = groups.get(1) else return true
  if number.size == 1 or (groups[0].keys.size, second.keys.size) == (3, 3) { return true }
  if second.keys.size == 5 and number.size > 2 { return false }  // "080 10111 24 hours"

  // "0124 082 555 2345" begins with ten digits too, but its number is the one that ends later.
  later = number_at(groups[1..])
  later.size < number.size or not is_recognized(national(later.keys))
}
