// Finds the phone numbers in a text. This is guesswork, and only tested. It's worse to miss a
// number than to check one too many, so anything that might be one counts.
//
// The text is cut into groups of digits (groups.stet). Each number is then an amount in rand
// (amounts.stet), or else the better of two readings of the groups (readings.stet).
import ./abroad
import ./amounts
import ./dates
import ./dialing { emergency_numbers, is_recognized, national }
import ./groups { begins_round_sms_line, Group, split }
import ./numbers { Number }
import ./readings
import ./tight

// `dialed` is what a caller in South Africa would press, which is the same however it's written.
// Another line, such as the "/4" of "011 555 0123/4", has the number that it follows as its
// `first_line`. Which digits it replaces would be a guess, so its `dialed` is "0115550123/4".
pub data Phone { written: Text, dialed: Text, first_line: Text = "" }

// What to call it away from its text, where "/4" alone wouldn't say whose line it is.
pub fn Phone.name(self) -> Text { "{@first_line}{@written}" }

// The rest are checked but aren't made links. They might be street numbers or SMS lines, or else
// they're codes, which a link isn't allowed to dial, or numbers abroad, whose end is a guess.
pub fn Phone.is_callable(self) -> Bool {
  @first_line.is_empty() and is_recognized(@dialed) and not @dialed.starts_with("+")
}

pub type Piece = words(Text) | phone(Phone)

// Cuts a text into its phone numbers and the words around them.
pub fn pieces(text: Str) -> List<Piece> {
  claim never panics

  (groups, ending) = groups_in(text)
  var found = List<Piece>(), at = 0
  var loose_end = 0  // Where the groups end that could have been read as a full number.
  while at < groups.size {
    if amounts.begins_amount(groups[at]) {
      money = amounts.amount(groups[at..])
      found.push(:words(money.as_words()))
      at += money.size
      continue
    }

    var number = readings.better_of_both(tight_reading(groups[at..]))
    loose_end = max(loose_end, at + readings.loose_reach(number))
    is_left_over = at < loose_end and not number.might_be_phone()
    if is_left_over { number = readings.with_pairs(number, loose_end - at) }
    at += number.size
    if not (is_left_over or number.opens_code() or number.might_be_phone()) {
      found.push(:words(number.as_words()))
      continue
    }

    (before, phone) = as_phone(number)
    found.push(:words(before))
    found.push(:phone(phone))
    while at < groups.size and begins_other_line(groups[at..], phone) {
      found.push(:phone(as_other_line(groups[at], phone)))
      at += 1
    }
  }

  found.push(:words(ending))
  found
}

// Returns the text's groups, and the words after the last.
fn groups_in(text: Str) -> (List<Group>, Text) {
  var (groups, ending) = split(text)
  dates.mark(edit groups)
  abroad.take_in_spaced_pluses(edit groups)
  (groups, ending)
}

// A number that doesn't begin as a phone's does may have thousands, or be a local one.
fn tight_reading(groups: [Group]) -> Number {
  first = groups[0]
  may_have_thousands =
    first.is_plain() and not emergency_numbers.has(first.keys) and not first.keys.starts_with("0")
  if not may_have_thousands { return tight.number_at(groups) }
  tight.with_local_half(tight.extended(amounts.with_thousands(groups)))
}

// Moves a code's first star, or an area code's opening bracket, from the words before to the
// number.
fn as_phone(number: Number) -> (Text, Phone) {
  (before, written, keys) = (number.before(), number.written(), number.keys[..])
  if keys.ends_with("#") and before.strip_suffix("*") is some(words) {
    return (words, Phone { written: "*{written}", dialed: "*{keys}" })
  }

  if written.has(')') and not written.has('(') and before.strip_suffix("(") is some(words) {
    return (words, Phone { written: "({written}", dialed: national(keys) })
  }

  (before, Phone { written, dialed: national(keys) })
}

// ## Other lines

// Whether `groups` begins with another of `first`'s lines, and not with a number of its own.
fn begins_other_line(groups: [Group], first: Phone) -> Bool {
  line = groups[0]
  if line.before != "/" or not line.is_plain() or readings.either_begins_number(groups) {
    return false
  }

  if abroad.begins_spaced_exit_code(groups) { return false }

  // These are numbers of their own: "/32 000", "/555 2345", "/31531", and the end of "1020/1021".
  if begins_round_sms_line(groups) { return false }
  number = tight.with_local_half(tight.number_at(groups))
  is_spaced = number.size > 1
    and groups.get(1) is some(second)
    and min(line.keys.size, second.keys.size) >= 3
    and not tight.begins_recognized_number(groups[1..])
  if is_spaced { return not number.might_be_phone() }
  not Number(groups).might_be_phone() or (line.keys.size < 5 and first.dialed.size > 5)
}

fn as_other_line(line: Group, first: Phone) -> Phone {
  Phone {
    written: "/{line.written}",
    dialed: "{first.dialed}/{line.keys}",
    first_line: first.written,
  }
}
