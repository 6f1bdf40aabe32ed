// Finds the phone numbers in a paragraph. The server refuses a translation by these, and the page
// uses them to warn people as they type. It's worse to miss a number than to check one too many,
// so anything that might be one counts.
import unicode

// `start` and `end` are its place in the text, in bytes. `dialed` is what a caller in South Africa
// would press, which is the same however the number is spaced.
pub data Phone { start: Int, end: Int, written: Text, dialed: Text }

// These are complete as they are, so digits that follow aren't part of them.
const emergency_numbers: [Str] = ["107", "112", "116", "10111", "10177", "082911", "084124"]

const national_size = 10
const least_foreign_size = 12  // This counts the plus.

pub fn find(text: Str) -> List<Phone> {
  var numbers = List<Digits>()
  for group in digit_groups(text) {
    if edit numbers.last() is some(number) and goes_on(text, number, group) {
      if text[number.end..group.start] == "*" { number.keys.add("*") }
      number.keys.add(group.keys)
      number.end = group.end
    } else {
      numbers.push(group)
    }
  }

  numbers.filter(number => might_be_phone(text, number)).map(number => as_phone(text, number))
}

// Their order doesn't matter, and nor do repeats.
pub fn are_same(text: Str, other: Str) -> Bool {
  only_in(text, other).is_empty() and only_in(other, text).is_empty()
}

// The numbers that `text` has and `other` lacks.
pub fn only_in(text: Str, other: Str) -> List<Phone> {
  others = find(other)
  find(text).filter(phone => not others.any(it => it.dialed == phone.dialed))
}

pub fn listed(phones: [Phone]) -> Text { phones.map(phone => phone.written).join(", ") }

// The rest might be street numbers or SMS lines, so they're checked but aren't made links.
pub fn Phone.is_callable(self) -> Bool {
  emergency_numbers.has(@dialed)
    or @dialed.ends_with("#")
    or @dialed.starts_with("+")
    or (@dialed.starts_with("0") and @dialed.size == national_size)
}

// ## Gathering digits into numbers

// `keys` has ASCII digits, with any plus before them and any stars between.
data Digits { start: Int, end: Int, keys: Text }

// Digits in any script count, so that a number can't be slipped past in another.
fn digit_groups(text: Str) -> List<Digits> {
  var groups = List<Digits>()
  for (start, char) in unicode.char_indices(text) {
    digit = unicode.digit_value(char) else continue
    end = start + "{char}".size
    if edit groups.last() is some(group) and group.end == start {
      group.keys.add("{digit}")
      group.end = end
    } else if text[..start].ends_with("+") {
      groups.push(Digits { start: start - 1, end, keys: "+{digit}" })
    } else {
      groups.push(Digits { start, end, keys: "{digit}" })
    }
  }

  groups
}

// Whether `next` is more of `number`, and not a date's month, a time or another number.
fn goes_on(text: Str, number: Digits, next: Digits) -> Bool {
  (gap, dialed) = (text[number.end..next.start], national(number.keys))
  if gap == "*" { return true }
  if emergency_numbers.has(dialed) or is_round(dialed) or not is_spacing(gap) { return false }
  if dialed.starts_with("+") { return dialed.size < least_foreign_size }
  if dialed.size >= national_size { return false }
  if dialed.starts_with("0") { return number.keys.size >= 3 }
  if next.keys.size < 3 or gap.char_count() > 1 { return false }

  match dialed.size {
    1 | 2 => not next.keys.starts_with("0")  // "10 111" is one number, and "9 0800…" is two.
    4 => false                               // It's probably a year.
    else => true
  }
}

fn is_spacing(gap: Str) -> Bool {
  gap == "." or (gap.char_count() <= 3 and unicode.trim_where(gap, is_spacer).is_empty())
}

// The range is Unicode's narrow spaces, hyphens and dashes, which come with pasted text.
fn is_spacer(char: Char) -> Bool {
  char is ' ' | '-' | '(' | ')' | '\u{a0}' | '\u{202f}' | '\u{2000}'..='\u{2013}'
}

fn national(keys: Str) -> Text {
  rest = keys.strip_prefix("+27") else keys.strip_prefix("0027") else return keys
  "0{rest.strip_prefix("0") else rest}"
}

// ## Telling phone numbers from other numbers

fn might_be_phone(text: Str, number: Digits) -> Bool {
  keys = number.keys
  if keys.has('*') or text[number.end..].starts_with("#") { return true }
  if is_round(keys) or (is_rand_sign(text[..number.start]) and not keys.starts_with("0")) {
    return false
  }

  keys.size >= 5 or (keys.size >= 3 and keys.starts_with("1"))
}

// A quantity such as 100, 1500 or 25000, or the zeros of "1 000 000".
fn is_round(keys: Str) -> Bool {
  if keys.starts_with("0") or keys.starts_with("+") { return keys.starts_with("000") }
  if keys.size <= 4 { keys.ends_with("00") } else { keys.size <= 7 and keys.ends_with("000") }
}

// A prefix can run into the sign, as in isiZulu's "uR370", but "OR 10111" isn't money.
fn is_rand_sign(before: Str) -> Bool {
  rest = before.trim().strip_suffix("R") else return false
  rest.bytes.last() is not some('A'..='Z')
}

// Takes in a code's star and hash, and an area code's opening bracket.
fn as_phone(text: Str, number: Digits) -> Phone {
  var start = number.start, end = number.end, dialed = national(number.keys)
  (before, within) = (text[..start], text[start..end])
  if text[end..].starts_with("#") {
    end += 1
    dialed.add("#")
    if before.ends_with("*") { (start, dialed) = (start - 1, "*{dialed}") }
  } else if before.ends_with("(") and within.has(')') and not within.has('(') {
    start -= 1
  }

  Phone { start, end, written: text[start..end], dialed }
}
