// Amounts in rand, and the thousands of an amount or a quantity.
import unicode
import ./dialing { are_digits, emergency_numbers }
import ./gaps { thousands_mark }
import ./groups { begins_round_sms_line, Group }
import ./numbers { Number }
import ./readings { either_begins_number }

internal fn begins_amount(group: Group) -> Bool { is_amount(group.before, group.keys) }

fn is_amount(before: Str, keys: Str) -> Bool {
  is_rand_sign(before) and are_digits(keys) and (keys == "0" or not keys.starts_with("0"))
}

// A prefix can run into the sign, as in isiZulu's "uR370", but "OR 10111" isn't money.
fn is_rand_sign(before: Str) -> Bool {
  rest = unicode.trim(before).strip_suffix("R") else return false
  rest.bytes.last() is not some('A'..='Z')
}

// The amount in rand that `groups` begins with.
internal fn amount(groups: [Group]) -> Number {
  var number = with_thousands(groups)
  rest = groups[number.size..]
  [next, ..] = rest else return number

  // The top of "R25 000-40 000" isn't an SMS line.
  is_range =
    number.keys.size > 3 and next.before is "-" | "\u{2013}" and begins_round_sms_line(rest)
  is_cents = next.keys.size <= 2 and next.keys.starts_with("0")
  if (is_range or ends_amount(next)) and (is_cents or not either_begins_number(rest)) {
    number.add_next()
  }

  number
}

// Cents, a tariff's decimals as in "R2.1875", or the top of a range as in "R120-150".
fn ends_amount(group: Group) -> Bool {
  group.is_plain() and match group.before {
    "," => group.keys.size <= 2
    "." => group.keys.size <= 4
    "-" | "\u{2013}" => group.keys.size == 3
    else => false
  }
}

// The first of `groups`, along with those that are its thousands.
internal fn with_thousands(groups: [Group]) -> Number {
  var number = Number(groups)
  if number.keys.size > 3 { return number }
  while number.next() is some(group) {
    mark = thousands_mark(group.before) else break
    if mark != thousands_mark(groups[1].before) or group.keys.size != 3 or not group.is_plain() {
      break
    }

    if is_phone_after(number) { break }
    number.add_next()
  }

  number
}

// Whether the next three digits, which could be `number`'s thousands, begin a phone number instead.
fn is_phone_after(number: Number) -> Bool {
  groups = number.rest()
  if emergency_numbers.has(groups[0].keys) {
    return thousands_mark(groups[0].before) == :space or not is_amount(number.before(), number.keys)
  }

  if groups[0].keys.starts_with("00") { return false }  // No area code does.
  next = groups.get(1) else return false
  if next.before == "." and next.keys.size <= 2 { return false }  // Those are cents.

  // "R370 555-2345" ends with a local number, but "R2 190-2500" is a range.
  (next.before == "-" and next.keys.size == 4 and number.keys.size > 1)
    or either_begins_number(groups)
}
