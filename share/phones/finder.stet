// Finds the phone numbers in a text. This is guesswork, and only tested. It's worse to miss a
// number than to check one too many, so anything that might be one counts.
import unicode
import ./abroad { begins_spaced_exit_code }
import ./dates
import ./dialing {
  are_digits, emergency_numbers, full_size, is_recognized, is_round, is_round_sms_line, national,
  usual_foreign_size,
}
import ./gaps { is_loose_spacing, is_tight_spacing, thousands_mark }
import ./groups { are_local_halves, begins_round_sms_line, Group, split }

// `dialed` is what a caller in South Africa would press, which is the same however it's written.
// Another line, such as the "/4" of "011 555 0123/4", has the number that it follows as its
// `first_line`. Which digits it replaces would be a guess, so its `dialed` is "0115550123/4".
pub data Phone { written: Text, dialed: Text, first_line: Text = "" }

pub type Piece = words(Text) | phone(Phone)

// Cuts a text into its phone numbers and the words around them.
pub fn pieces(text: Str) -> List<Piece> {
  claim never panics

  (groups, ending) = groups_in(text)
  var found = List<Piece>(), at = 0
  var full_end = 0  // Where the groups end that could be read as a full number.
  while at < groups.size {
    if begins_amount(groups[at]) {
      money = amount(groups[at..])
      found.push(:words(money.as_words()))
      at += money.size
      continue
    }

    var number = first_number(groups[at..])
    number.complete()
    full_end = max(full_end, at + full_reach(number))
    is_left_over = at < full_end and not might_be_phone(number)
    if is_left_over { number.add_pairs(full_end - at) }
    at += number.size
    if not (is_left_over or opens_code(number) or might_be_phone(number)) {
      found.push(:words(number.as_words()))
      continue
    }

    (before, phone) = as_phone(number)
    found.push(:words(before))
    found.push(:phone(phone))
    while at < groups.size and begins_other_line(groups[at..], phone) {
      found.push(:phone(as_other_line(groups[at], phone)))
      at += 1
    }
  }

  found.push(:words(ending))
  found
}

// Returns the text's groups, and the words after the last.
fn groups_in(text: Str) -> (List<Group>, Text) {
  var (groups, ending) = split(text)
  dates.mark(edit groups)
  abroad.take_in_spaced_pluses(edit groups)
  (groups, ending)
}

// What to call it away from its text, where "/4" alone wouldn't say whose line it is.
pub fn Phone.name(self) -> Text { "{@first_line}{@written}" }

// The rest are checked but aren't made links. They might be street numbers or SMS lines, or else
// they're codes, which a link isn't allowed to dial, or numbers abroad, whose end is a guess.
pub fn Phone.is_callable(self) -> Bool {
  @first_line.is_empty() and is_recognized(@dialed) and not @dialed.starts_with("+")
}

// ## Gathering digits into numbers

// The first `size` of `groups`, read as one number. It may be a phone's, a quantity or an amount.
type Number { groups: [Group], size: Size, keys: Text } where 1 <= size <= groups.size

// The number that has only the first group.
fn Number.new(groups: [Group]) -> Number { Number { groups, size: 1, keys: groups[0].keys } }

fn Number.before(self) -> Str { @groups[0].before }
fn Number.rest(self) -> [Group] { @groups[@size..] }
fn Number.next(self) -> read Group? { @groups.get(@size) }
fn Number.is_plain(self) -> Bool { are_digits(@keys) }

// Whether it ends with three digits and four more, as "555 2000" does.
fn Number.is_local(self) -> Bool {
  @size > 1 and are_local_halves(@groups[@size - 2], @groups[@size - 1])
}

fn Number.written(self) -> Text {
  var text = copy @groups[0].written
  for group in @groups[1..@size] { text.add("{group.before}{group.written}") }
  text
}

fn Number.as_words(self) -> Text { "{@before()}{@written()}" }

fn Number.add_next(edit self) {
  require @size < @groups.size

  group = @groups[@size]
  if group.before == "*" { @keys.add("*") }
  @keys.add(group.keys)
  @size += 1
}

// The number that `groups` begins with, if it isn't money.
fn first_number(groups: [Group]) -> Number {
  first = groups[0]
  may_have_thousands =
    first.is_plain() and not emergency_numbers.has(first.keys) and not first.keys.starts_with("0")
  if not may_have_thousands { return joined(groups) }
  with_local_half(extended(with_thousands(groups)))
}

// A round number usually ends there, and a 0 begins the next, but not in "400 2345" or "555 0123".
fn with_local_half(take number: Number) -> Number {
  [next, ..] = number.rest() else return number
  is_local = are_local_halves(number.groups[number.size - 1], next)
    and not is_round_quantity(number)
    and not emergency_numbers.has(number.keys)
    and (next.before == "-" or not begins_whole_number(number.rest()))
  if is_local { number.add_next() }
  number
}

// As in "1,500-2000".
fn is_round_quantity(number: Number) -> Bool {
  is_round(number.keys) and number.written().bytes.any(it => it is ',' | '.')
}

// Joins the first groups, such as "0800", "555" and "012", as a phone number's would be.
fn joined(groups: [Group]) -> Number {
  var number = Number(groups)
  if begins_spaced_exit_code(groups) { number.add_next() }
  extended(number)
}

// Adds the groups that it goes on into.
fn extended(take number: Number) -> Number {
  while number.next() is some(next) and goes_on(number, next) {
    if is_before_local(number) or is_before_sms_line(number) { break }
    number.add_next()
  }

  number
}

// As in "555 2345 555 2346".
fn is_before_local(number: Number) -> Bool {
  number.is_local()
    and number.rest() is [exchange, line, ..]
    and are_local_halves(exchange, line)
    and number.is_plain()
    and not number.keys.starts_with("0")
}

// Joined up, "option 1 32000" would be a quantity, and go unchecked. A code, a number abroad or a
// full one, such as "08600 32000", does go on.
fn is_before_sms_line(number: Number) -> Bool {
  begins_round_sms_line(number.rest())
    and number.next()?.before != "*"
    and number.is_plain()
    and not number.keys.starts_with("00")
    and not (number.keys.starts_with("0") and number.keys.size >= 5)
}

// Whether a whole number begins here, where the first group might instead belong to what's before.
fn begins_whole_number(groups: [Group]) -> Bool {
  number = joined(groups)
  if not is_recognized(national(number.keys)) { return false }
  second = groups.get(1) else return true
  if number.size == 1 or (groups[0].keys.size, second.keys.size) == (3, 3) { return true }
  if second.keys.size == 5 and number.size > 2 { return false }  // "080 10111 24 hours"

  // "0124 082 555 2345" begins with ten digits too, but its number is the one that ends later.
  later = joined(groups[1..])
  later.size < number.size or not is_recognized(national(later.keys))
}

// Whether `next` is more of `number`, and not a date's month, a time or another number.
fn goes_on(number: Number, next: Group) -> Bool {
  (gap, dialed) = (next.before, national(number.keys))
  if dialed.ends_with("#") or next.keys.starts_with("#") or next.keys.starts_with("+") {
    return false
  }

  if gap == "*" { return true }
  if emergency_numbers.has(dialed) or is_round(dialed) { return false }

  // An emergency number can cut a quantity in two, as in "112,050,250", and the rest still joins.
  is_thousands = (number.before(), number.keys.size, gap, next.keys.size) == (",", 3, ",", 3)
  if not is_thousands and not is_tight_spacing(gap) { return false }
  if dialed.starts_with("+") { return dialed.size < usual_foreign_size }
  if dialed.starts_with("00") { return 3 <= dialed.size <= usual_foreign_size }
  if dialed.size >= full_size { return false }
  if dialed.starts_with("0") { return number.keys.size >= 3 }
  if next.keys.size < 3 or gap.char_count() > 1 { return false }
  if emergency_numbers.has(next.keys) { return false }
  if number.size == 1 and dates.are_month_and_recent_year(number.groups[0], next) { return false }
  if next.keys.starts_with("0") { return gap == "-" and dialed.size >= 3 }

  // Four digits are probably a year, but those of "option 1 555 2345" may begin a local number.
  dialed.size != 4 or (next.keys.size == 4 and number.size > 1)
}

// ## Telling phone numbers from other numbers

fn might_be_phone(number: Number) -> Bool {
  keys = number.keys
  if number.is_local() or keys.has('*') or (keys.size > 1 and is_code(number)) { return true }
  if is_round(keys) { return is_round_sms_line(keys) }
  keys.size >= 5 or (keys.size >= 3 and (keys.starts_with("0") or keys.starts_with("1")))
}

fn is_code(number: Number) -> Bool {
  number.before().ends_with("*") and number.keys.ends_with("#")
}

// As in "*555*ID#". The star that closes WhatsApp's bold, as in "*250* homes", ends a word instead.
fn opens_code(number: Number) -> Bool {
  next = number.next() else return false
  blank = next.before.strip_prefix("*") else return false
  number.before().ends_with("*")
    and blank.bytes.first() is not some(' ' | '\n' | '.' | ',' | ':' | ';' | '!' | '?' | ')')
}

// Moves a code's first star, or an area code's opening bracket, from the words before to the
// number.
fn as_phone(number: Number) -> (Text, Phone) {
  (before, written, keys) = (number.before(), number.written(), number.keys[..])
  if keys.ends_with("#") and before.strip_suffix("*") is some(words) {
    return (words, Phone { written: "*{written}", dialed: "*{keys}" })
  }

  if written.has(')') and not written.has('(') and before.strip_suffix("(") is some(words) {
    return (words, Phone { written: "({written}", dialed: national(keys) })
  }

  (before, Phone { written, dialed: national(keys) })
}

// ## Other lines

// Whether `groups` begins with another of `first`'s lines, and not with a number of its own.
fn begins_other_line(groups: [Group], first: Phone) -> Bool {
  line = groups[0]
  if line.before != "/" or not line.is_plain() or begins_whole_or_broken(groups) { return false }
  if begins_spaced_exit_code(groups) { return false }

  // These are numbers of their own: "/32 000", "/555 2345", "/31531", and the end of "1020/1021".
  if begins_round_sms_line(groups) { return false }
  number = with_local_half(joined(groups))
  is_spaced = number.size > 1
    and groups.get(1) is some(second)
    and min(line.keys.size, second.keys.size) >= 3
    and not begins_whole_number(groups[1..])
  if is_spaced { return not might_be_phone(number) }
  not might_be_phone(Number(groups)) or (line.keys.size < 5 and first.dialed.size > 5)
}

fn as_other_line(line: Group, first: Phone) -> Phone {
  Phone {
    written: "/{line.written}",
    dialed: "{first.dialed}/{line.keys}",
    first_line: first.written,
  }
}

// ## Amounts and thousands

fn begins_amount(group: Group) -> Bool { is_amount(group.before, group.keys) }

fn is_amount(before: Str, keys: Str) -> Bool {
  is_rand_sign(before) and are_digits(keys) and (keys == "0" or not keys.starts_with("0"))
}

// A prefix can run into the sign, as in isiZulu's "uR370", but "OR 10111" isn't money.
fn is_rand_sign(before: Str) -> Bool {
  rest = unicode.trim(before).strip_suffix("R") else return false
  rest.bytes.last() is not some('A'..='Z')
}

// The amount in rand that `groups` begins with.
fn amount(groups: [Group]) -> Number {
  var number = with_thousands(groups)
  rest = groups[number.size..]
  [next, ..] = rest else return number

  // The top of "R25 000-40 000" isn't an SMS line.
  is_range =
    number.keys.size > 3 and next.before is "-" | "\u{2013}" and begins_round_sms_line(rest)
  is_cents = next.keys.size <= 2 and next.keys.starts_with("0")
  if (is_range or ends_amount(next)) and (is_cents or not begins_whole_or_broken(rest)) {
    number.add_next()
  }

  number
}

// Cents, a tariff's decimals as in "R2.1875", or the top of a range as in "R120-150".
fn ends_amount(group: Group) -> Bool {
  group.is_plain() and match group.before {
    "," => group.keys.size <= 2
    "." => group.keys.size <= 4
    "-" | "\u{2013}" => group.keys.size == 3
    else => false
  }
}

// The first of `groups`, along with those that are its thousands.
fn with_thousands(groups: [Group]) -> Number {
  var number = Number(groups)
  if number.keys.size > 3 { return number }
  while number.next() is some(group) {
    mark = thousands_mark(group.before) else break
    if mark != thousands_mark(groups[1].before) or group.keys.size != 3 or not group.is_plain() {
      break
    }

    if is_phone_after(number) { break }
    number.add_next()
  }

  number
}

// Whether the next three digits, which could be `number`'s thousands, begin a phone number instead.
fn is_phone_after(number: Number) -> Bool {
  groups = number.rest()
  if emergency_numbers.has(groups[0].keys) {
    return thousands_mark(groups[0].before) == :space or not is_amount(number.before(), number.keys)
  }

  if groups[0].keys.starts_with("00") { return false }  // No area code does.
  next = groups.get(1) else return false
  if next.before == "." and next.keys.size <= 2 { return false }  // Those are cents.

  // "R370 555-2345" ends with a local number, but "R2 190-2500" is a range.
  (next.before == "-" and next.keys.size == 4 and number.keys.size > 1)
    or begins_whole_or_broken(groups)
}

// ## Numbers that overlap

// "082 911 2345" is read as an emergency number and 2345, and "0124 082 555 2345" as ten digits and
// 2345. Either could be wrong, so the digits that are left over have to be checked too. This
// returns how many groups it takes to finish every full number that could begin in `number`.
fn full_reach(number: Number) -> Size {
  var reach = 0
  for at in 0..number.size {
    if full_number_size(number.groups[at..]) is some(size) { reach = max(reach, at + size) }
  }

  reach
}

// Keeps left-over digits such as "60 10 11" together, so that one pair isn't taken for a repeat.
fn Number.add_pairs(edit self, most: Int) {
  while @size < most and @next() is some(group) and group.keys.size <= 2 { @add_next() }
}

// How many groups make up the full South African number that `groups` begins with, if there's one.
fn full_number_size(groups: [Group]) -> Size? {
  size = try ten_digits_size(groups)
  [first, second, ..] = groups else return size
  is_bare_zero = first.keys == "0" and second.before.starts_with(")")  // As in "(0)82".
  if first.keys.size > 2 or not first.keys.starts_with("0") or is_bare_zero { return size }

  // The short groups of "Ward 05 0800 60 10 11" or "ages 0-17 0800 055 555" come before a number.
  at = groups[..size].find_where(it => it.keys.size >= 3) else return size
  is_another = groups[at].keys.starts_with("0")
    and not groups[at].keys.starts_with("00")
    and ten_digits_size(groups[at..]) is not none
  if is_another { none } else { size }
}

// The same, without asking whether its digits belong to a later number.
fn ten_digits_size(groups: [Group]) -> Size? {
  var keys = "", plus = "", has_short_start = false
  for at, group in groups {
    if at > 0 and not (is_loose_spacing(group.before) and group.is_plain()) { return none }
    is_date =
      at == 2 and groups[0].keys == "27" and dates.are_month_and_recent_year(groups[1], group)
    if is_date or (has_short_start and keys.size < 3 and group.before == ".") { return none }
    keys.add(group.keys.trim_prefix("#"))

    // WhatsApp's "27 82 555 2345" might be another kind of number, so only here is it given a plus.
    if at == 0 and keys.starts_with("27") and keys.size is 2 | 4 { plus = "+" }
    if keys.starts_with("270") { return none }
    dialed = national("{plus}{keys}")

    // One or two digits may begin "0 800 60 10 11", but "05-03-2027 08:00" has ten digits too.
    if plus.size + keys.size < 3 and not begins_spaced_exit_code(groups) { has_short_start = true }
    tells_when = group.is_in_time or (group.is_in_date and (at == 0 or dates.is_year(group)))
    if has_short_start and (tells_when or keys.starts_with("00")) { return none }
    if not dialed.starts_with("0") or is_round(dialed) { return none }
    if dialed.size < full_size { continue }

    is_time = at > 1 and not has_short_start and dates.is_stray_pair(groups[at - 1], group)
    return if dialed.size == full_size and not is_time { at + 1 } else { none }
  }

  none
}

// ## Full numbers that are broken up

// A line break, a long dash or a gap after the first digit or two usually ends a number, but not
// one that it leaves short of full.
fn Number.complete(edit self) {
  size = full_number_size(@groups) else return
  if is_recognized(national(@keys)) or is_before_another(self, size) { return }
  while @size < size and @next() is not none { @add_next() }
}

// Whether the groups that would make `number` full, up to `size`, begin a whole number of their
// own, as in "Room 2715 0800 555 012".
fn is_before_another(number: Number, size: Size) -> Bool {
  if number.rest().is_empty() { return false }
  next = joined(number.rest())
  next.keys.size > 3 and is_recognized(national(next.keys)) and next.size >= size - number.size
}

// The usual three digits and three begin a number even if another could share its last digits.
fn begins_whole_or_broken(groups: [Group]) -> Bool {
  if begins_whole_number(groups) { return true }
  (number, size) = (joined(groups), full_number_size(groups) else 0)
  is_usual = groups is [first, second, ..] and (first.keys.size, second.keys.size) == (3, 3)
  number.size < size and (is_usual or not is_before_another(number, size))
}
