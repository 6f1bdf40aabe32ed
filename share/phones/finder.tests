import ../phones { are_same, find, listed, only_in }

fn dialed(text: Str) -> List<Text> { find(text).map(phone => phone.dialed) }

test "a number is the same however it's written" {
  written = each(
    "0115550123",
    "011 555 0123",
    "011-555-0123",
    "011.555.0123",
    "011 - 555 01 23",
    "(011) 555 0123",
    "011\u{a0}555\u{2011}0123",
    "+27 11 555 0123",
    "+27 (0)11 555 0123",
    "0027 11 555 0123",
    "０１１ ５５５ ０１２３",
  )
  text: Text = "Ḓivhani ku-{written}."
  [phone] = find(text) else panic("there's one number")
  expect phone.dialed == "0115550123" and phone.is_callable()
  expect phone.written == written
}

test "short numbers and codes are found" {
  expect dialed("10111, 10 177, 112 or 1020") == ["10111", "10177", "112", "1020"]
  expect dialed("SMS 31531 or dial *120*7867#.") == ["31531", "*120*7867#"]
  expect dialed("*0800 555 012* OR 10111") == ["0800555012", "10111"]
  expect dialed("+263 77 555 0123 or 0800 555 000") == ["+263775550123", "0800555000"]
}

test "a number ends where it's complete" {
  expect dialed("0800 555 012 24 hours a day") == ["0800555012"]
  expect dialed("082 911 24/7, 112 10111") == ["082911", "112", "10111"]
  expect dialed("From 08:00 0800 555 012 0800 555 013") == ["0800555012", "0800555013"]
  expect dialed("SMS 31531 - 0800 555 012") == ["31531", "0800555012"]
}

test "a number isn't swallowed by one that comes just before it" {
  before = each("24/7", "Room 204", "R370", "option 1")
  phone = each("0800 555 012", "+27 11 555 0123", "112", "10111")
  expect dialed("{before} {phone}") == dialed(phone)
  expect not are_same("WhatsApp 27 82 555 0123", "WhatsApp 27 82 555 0132")
}

test "digits after a slash are another line, unless they're a number of their own" {
  expect dialed("011 555 0123/4 500 homes") == ["0115550123", "0115550123/4"]
  expect dialed("SMS 31531/2") == ["31531", "31531/2"]
  expect dialed("011 555 0123/0124 082 555 2345/6")
    == ["0115550123", "0115550123/0124", "0825552345", "0825552345/6"]
  own = each("112", "31531", "555 2345", "0800 055 555", "08600 10111", "+263 77 555 0123")
  expect dialed("011 555 0123/{own} or") == ["0115550123"] + dialed(own)
  expect dialed("1020/1021, 10111/1022") == ["1020", "1021", "10111", "1022"]
  expect dialed("011 555 0123 / 4, 24/7, 2027/01/08") == ["0115550123"]
  expect not are_same("011 555 0123/4, 021 555 0123", "011 555 0123, 021 555 0123/4")
}

test "dates, times, money and quantities aren't phone numbers" {
  text = each(
    "",
    "On 2027-03-01, 01-03-2027, 01.03.2027 or 1/3/2027, in 2026-2027",
    "On 15-11-2027 or 15.12.2027",
    "08:00-16:00, 08.00-16.00 or 08h00",
    "R370, uR150, R 1 250, R12 500 or R2190.50",
    "100 litres, 1500 homes, 25 000, 250 000 or 1 000 000 people, aged 18-35",
  )
  expect dialed(text) == []
}

test "no day of the year is a phone number, or hides a recognized one that follows it" {
  for month in 1..=12 {
    for day in 1..=31 {
      for mark in ["-", ".", "/"] {
        for width in 1..=2 {
          parts = [day.zero_pad(width), month.zero_pad(width), "2027"]
          for date in [parts.join(mark), parts.reversed().join(mark)] {
            expect dialed("On {date}.") == []
            for phone in ["112", "10111", "082 911", "0800 555 012"] {
              expect dialed("On {date} {phone}.") == dialed(phone)
            }
          }
        }
      }
    }
  }
}

test "an amount ends where a phone number begins, and no sooner" {
  expect dialed("R120-150, R2 190-2500, R2.1875, R0,125, R2,112, R112, R1 002 700.50") == []
  expect dialed("R370 112, R370-116, R2190 135, R370 1020") == ["112", "116", "135", "1020"]
  expect dialed("R100 555-2345, R370 082 911") == ["5552345", "082911"]
  expect dialed("R2 080 10111 24/7") == ["10111"]
  expect dialed("R1 271 000 10111") == ["10111"]
  expect dialed("R2 080 0800 555 012") == ["0800555012"]
  expect dialed("R370 082 055 5123 500 times") == ["0820555123", "500"]  // See readings.stet.
  expect dialed("R2,190,082 555 0123") == ["0825550123"]
  expect dialed("Dr R 011 555 0123, Mr R +27 11 555 0124") == ["0115550123", "0115550124"]
}

test "a quantity is read whole, but not into a phone number" {
  expect dialed("12,050; 12 050; 100,250") == ["12050", "12050", "100250"]
  expect dialed("2,080; 2 080; 1,250,000; 60,000,000; 60 000 000") == []
  expect dialed("107,112,116; 112,135; 135,112")
    == ["107", "112", "116", "112", "135", "135", "112"]
  expect dialed("112,001,116") == dialed("112 001 116")
  expect dialed("135,082 555 0123") == ["135", "0825550123"]
}

test "only a sure number is callable" {
  found = find("120 Main Road, SMS 31531, 116, *120*7867#")
  expect found.map(phone => phone.is_callable()) == [false, false, true, false]
}

test "a number abroad that begins 00 is checked to its end, and no part of one is a link" {
  expect not are_same("Call 00263 77 555 2345", "Bel 00263 77 555 2346")
  expect not find(each("00263 77 555 2345", "+10 000 people")).any(it => it.is_callable())
}

test "changing any one digit is noticed" {
  original = each("0800 555 012", "+27 11 555 0123", "10111", "112", "*120*7867#", "555-0123")
  for at, byte in original.bytes {
    for digit in 0..=9 {
      changed: Text = "{original[..at]}{digit}{original[at + 1..]}"
      if byte.is_digit() { expect are_same(original, changed) == (original == changed) }
    }
  }
}

test "a full number's last digits are checked when its first belong to another number" {
  expect not are_same("Call 082 911 2345", "Bel 082 911 2346")
  expect not are_same("Ext 0124 082 555 2345", "Uitbr 0124 082 555 2346")
  expect not are_same("012 2027 0100 10 00 00", "012 2027 0100 10 10 00")
  expect not are_same("Call #082 555 2345", "Bel #083 555 2345")
  expect not are_same("R2 080 010\n001 0000 012", "R2 080 011\n001 0000 012")
  expect dialed("011\n011\n0010 011 555 0123").has("0110110010")
  expect dialed("Room 2715 0800 555 012").has("0800555012")
  expect not are_same("Call #2782 555\n2345", "Bel #2782 555\n2346")
  expect not are_same("011 555 0123/27 82\n555 2345", "011 555 0123/27 83\n555 2345")
}

test "a time or a date after a number isn't taken for its left-over digits" {
  phone = each("011 555 0123", "0800 055 555", "082 911")
  after = each("08.00-16.00", "08:00", "24/7", "01.03.2027")
  expect dialed("{phone} {after}") == dialed(phone)
}

table Fragment | text: Str {
  area         | "011"
  pair         | "27"
  one          | "1"
  zero         | "0"
  space        | " "
  dash         | "\u{2013}"
  plus         | "+"
  star         | "*"
  hash         | "#"
  slash        | "/"
  comma        | ","
  open         | "("
  close        | ")"
  rand         | "R"
  letter       | "ḓ"
  wide         | "５"
}

// The page draws a paragraph from its pieces.
test "the pieces of any text add up to it" (fragments: List<Fragment>) {
  text = fragments.map(fragment => fragment.text).join("")
  var whole = ""
  for piece in pieces(text) {
    match piece {
      :words(words) => whole.add(words)
      :phone(phone) => whole.add(phone.written)
    }
  }

  expect whole == text
}

// ## Numbers that are drawn at random

type Digit = Int where 0 <= it <= 9

// Each x stands for a digit.
table Layout | pattern: Str {
  spaced     | "0xx xxx xxxx"
  unbroken   | "0xxxxxxxxx"
  hyphenated | "0xx-xxx-xxxx"
  dotted     | "0xx.xxx.xxxx"
  bracketed  | "(0xx) xxx xxxx"
  toll_free  | "0xxx xxx xxx"
  in_pairs   | "0xxx xx xx xx"
  in_halves  | "0xxxx xxxxx"
  plus_27    | "+27 xx xxx xxxx"
}

// Dialing 082 911 or 084 124 calls an ambulance, so no full number begins that way.
type NineDigits = [Digit; 9] where it[0] != 0 and spelled(it[..5]) is not "82911" | "84124"

data FullNumber { layout: Layout, digits: NineDigits }

fn FullNumber.dialed(self) -> Text { "0{spelled(@digits)}" }

fn FullNumber.text(self) -> Text { filled(@layout.pattern, @digits) }

// Puts a digit in place of each x.
fn filled(pattern: Str, digits: [Digit]) -> Text {
  var text: Text = pattern
  for digit in digits {
    (before, some(after)) = text.cut('x') else break
    text = "{before}{digit}{after}"
  }

  text
}

fn spelled(digits: [Digit]) -> Text { digits.map(digit => "{digit}").join("") }

// Changes each digit of `middle` in turn to each of the others.
fn expect_every_digit_checked(before: Str, middle: Str, after: Str) {
  for at, byte in middle.bytes {
    if not byte.is_digit() { continue }
    for digit in 0..=9 {
      changed: Text = "{middle[..at]}{digit}{middle[at + 1..]}"
      expect are_same("{before}{middle}{after}", "{before}{changed}{after}") == (changed == middle)
    }
  }
}

// A line has from one to four digits.
type Line = Int where 0 <= it <= 9_999
type LineWidth = Int where 1 <= it <= 4

test "every line of a number is checked and named, and only the first is a link" (
  number: FullNumber,
  drawn: [(Line, LineWidth); 3],
) {
  // After a slash, an emergency number is still a number of its own.
  lines = Set.of(drawn.map(((line, width)) => line.zero_pad(width)))
    .filter(line => line is not "107" | "112" | "116")
    .map(line => "/{line}")
  (first, after) = (number.text(), each(".", " 24 hours a day", ", 500 times"))
  for count in 1..=lines.size {
    (fewer, given) = (lines[..count - 1].join(""), lines[..count].join(""))
    text: Text = "Call {first}{given}{after}"
    expect listed(only_in(text, "Call {first}{fewer}{after}")) == "{first}{lines[count - 1]}"
    expect are_same(text, "Bel {number.dialed()}{lines[..count].reversed().join("")}.")
    expect find(text).filter(it => it.is_callable()).map(it => it.dialed) == [number.dialed()]
  }

  expect_every_digit_checked("Call ", "{first}{lines.join("")}", after)
}

test "two full numbers with a slash between them are two" (first: FullNumber, second: FullNumber) {
  expect dialed("{first.text()}/{second.text()}") == [first.dialed(), second.dialed()]
}

// A whole number below a billion, by its thousands.
type Thousand = Int where 0 <= it <= 999
data Quantity { lead: Thousand, second: Thousand?, third: Thousand? }

fn Quantity.thousands(self) -> List<Text> { [@second, @third].filter_map(it => it?.zero_pad(3)) }

fn Quantity.text(self, mark: Str) -> Text {
  "{max(@lead, 1)}{@thousands().map(it => "{mark}{it}").join("")}"
}

// See README.md's limits.
fn Quantity.has_emergency_number(self) -> Bool {
  @thousands().any(it => it is "107" | "112" | "116")
    or @thousands().join("") is "082911" | "084124"
}

// "R1 050 000 0800 555 012" has the same shape as R1 followed by 050 000 0800.
fn spells_full_number(amount: Str, phone: Str) -> Bool {
  ending = amount.chars.list().reversed()
  ending.size > 7
    and ending[6] == '0'
    and ending[5] != '0'
    and not ending[3].is_digit()
    and not ending[7].is_digit()
    and phone.cut(' ').0.size == 4
}

test "no part of an amount is a phone number, and one that follows it still is" (
  rand: Quantity,
  number: FullNumber,
) {
  if rand.has_emergency_number() { return }
  for mark in ["", ",", " ", "\u{a0}", "\u{202f}", "."] {
    for sign in ["R", "R ", "R\u{a0}", "ku-R"] {
      for cents in ["", ".50", ",05"] {
        amount: Text = "{sign}{rand.text(mark)}{cents}"
        expect dialed("It is {amount}.") == [] and dialed("{amount} {amount}/month") == []
        for phone in [number.text(), "112", "10111", "31531", "082 911", "*120*7867#"] {
          expect dialed("{amount}, {phone}") == dialed(phone)
          if not spells_full_number(amount, phone) {
            expect dialed("{amount} {phone}") == dialed(phone)
          }
        }
      }
    }
  }
}

test "every amount up to R20,000 is money, however it's set out" {
  for rand in 1_000..=20_000 {
    (thousands, rest) = (rand / 1_000, (rand % 1_000).zero_pad(3))
    expect dialed("R{rand} or R{thousands},{rest}") == []
    expect dialed("R{thousands} {rest}") == if rest is "107" | "112" | "116" { [rest] } else { [] }
  }
}

test "a quantity is the same however its thousands are set off" (
  quantity: Quantity,
  number: FullNumber,
) {
  for after in [" homes", ", {number.text()}"] {
    unbroken: Text = "{quantity.text("")}{after}"
    (with_commas, with_spaces) = ("{quantity.text(",")}{after}", "{quantity.text(" ")}{after}")
    expect dialed(with_commas) == dialed(with_spaces)
    if not quantity.has_emergency_number() and quantity.lead is not 107 | 112 | 116 {
      expect dialed(with_commas) == dialed(unbroken)
    }
  }
}

test "phone numbers that are listed with commas stay apart" (
  first: FullNumber,
  second: FullNumber,
) {
  phones = [first.text(), second.text(), "112", "116", "10111", "10 177", "31531", "082 911"]
  for one in phones {
    for other in phones {
      expect dialed("{one},{other}") == dialed(one) + dialed(other)
    }
  }
}

table Neighbor | text: Str {
  words        | "Call "
  hash         | "#"
  star         | "*"
  sign         | "R"
  amount       | "R370 "
  thousands    | "R2 080 "
  option       | "option 1 "
  room         | "204-"
  flat         | "flat 204 "
  short        | "012 "
  reference    | "0124 "
  line         | "011 555 0123/4 "
  slash        | "011 555 0123/"
  ambulance    | "082 911 "
  round        | "500 "
  year         | "2027 "
}

test "every digit of a full number is checked, whatever is around it" (
  before: [Neighbor; 2],
  number: FullNumber,
  after: Neighbor,
) {
  (one, other) = (before[0].text, before[1].text)
  expect_every_digit_checked("{one}{other}", number.text(), " {after.text}")
}

// What typing, pasting or a word processor can leave between a number's groups.
table Spacer  | text: Str {
  space       | " "
  wide        | "     "
  tab         | "\t"
  line_break  | "\n"
  windows     | "\r\n"
  ideographic | "\u{3000}"
  hyphen      | "-"
  em_dash     | "\u{2014}"
  minus       | "\u{2212}"
  soft_hyphen | "\u{ad}"
  word_joiner | "\u{2060}"
}

// Each _ stands for a gap.
table Grouping | pattern: Str      | start: Str {
  usual        | "0xx_xxx_xxxx"    | "0"
  toll_free    | "0xxx_xxx_xxx"    | "0"
  bracketed    | "(0xx)_xxx_xxxx"  | "0"
  bare_zero    | "(0)xx_xxx_xxxx"  | "0"
  plus_27      | "+27_xx_xxx_xxxx" | "0"
  without_plus | "27_xx_xxx_xxxx"  | "27"
  run_together | "27xx_xxx_xxxx"   | "27"
}

type Gap = List<Spacer> where 1 <= it.size <= 3
data PastedNumber { grouping: Grouping, digits: NineDigits, gaps: [Gap; 3] }

fn PastedNumber.text(self) -> Text {
  var text = filled(@grouping.pattern, @digits)
  for gap in @gaps {
    (before, some(after)) = text.cut('_') else break
    text = "{before}{gap.map(it => it.text).join("")}{after}"
  }

  text
}

test "a full number is the same whatever spaces and dashes are in it" (number: PastedNumber) {
  // An ambulance's number on a line of its own is a number of its own.
  if spelled(number.digits[3..]) is "082911" | "084124" { return }
  expect dialed("Call {number.text()}.") == ["{number.grouping.start}{spelled(number.digits)}"]
}

test "every digit of a pasted number is checked, whatever is around it" (
  before: Neighbor,
  number: PastedNumber,
  after: Neighbor,
) {
  // After the rand sign, a number without its 0 or its plus is an amount.
  if before is :sign and number.grouping.start == "27" { return }
  expect_every_digit_checked(before.text, number.text(), " {after.text}")
}

// ## Gaps in any place

fn links(text: Str) -> List<Text> {
  find(text).filter(it => it.is_callable()).map(it => it.dialed)
}

table Joint | text: Str {
  tight     | ""
  space     | " "
  hyphen    | "-"
}

fn with_joints(digits: Str, joints: [Joint]) -> Text {
  List.filled_by(digits.size, at => "{digits[at..at + 1]}{joints.get(at)?.text else ""}").join("")
}

test "a full number is one link, wherever its spaces and hyphens fall" {
  set_time_limit(2m)
  number = each("0800601011", "0860010111", "0800112112", "0823500012", "0800055555")
  for layout in 0..3.pow(9) {
    text = with_joints(number, List.filled_by(9, at => Joint.all[layout / 3.pow(at) % 3]))
    expect find("Call {text}.") == [Phone { written: text, dialed: number }]
  }
}

// Whether some of its groups are shaped like a date's. See README.md's limits.
fn may_hold_date(text: Str) -> Bool {
  shapes = text.replace("-", " ")
    .words()
    .list()
    .map(it => match it.to_int() {
      some(1_900..=2_099) => "y"
      else => if it.size <= 2 { "d" } else { "x" }
    })
    .join("")
  shapes.contains("ddy")
    or shapes.contains("ydd")
    or text.words().list().any(it => it.split('-').list().map(part => part.size) is [1 | 2, 2, 2])
}

test "every digit of a full number is checked, wherever its gaps fall and whatever is around it" (
  before: Neighbor,
  digits: NineDigits,
  joints: [Joint; 9],
  after: Neighbor,
) {
  number: Text = "0{spelled(digits)}"
  text = with_joints(number, joints)
  if may_hold_date(text) or may_hold_date("{before.text}{text} {after.text}") { return }
  expect dialed("Call {text}.") == [number] and links("Call {text}.") == [number]
  expect dialed("011 555 0123/{text}") == ["0115550123", number]

  // These are README.md's limits, for a number that other digits or the rand sign run into.
  groups = text.replace("-", " ").words().list()
  is_amount = before is :sign and groups[0] == "0"
  may_end_in_time = groups[0].size > 2 and groups[groups.size - 1].size == 2 and text.has('-')
  may_hold_another =
    groups[0].size <= 2 and groups.first_where(it => it.size > 2)?.starts_with("0") == true
  if not is_amount {
    expect_every_digit_checked(
      if may_end_in_time { "Call " } else { before.text },
      text,
      if may_hold_another { "." } else { " {after.text}" },
    )
  }
}

test "dates and times don't make up a full number, with each other or with one that follows" {
  expect links("01-10-00 0000, 05-03-27 0800") == []
  dates: [Str] = ["05-03-2027", "5-03-2027", "05.03.2027", "05 03 2027", "2027-03-05", "05-03-27"]
  times: [Str] = ["08:00", "08h05", "08.05", "07:30-09:05", "8 am", "10 am"]
  phones = [
    "082 911", "10111 112", "082 555 2345", "0800 60 10 11", "0 800 60 10 11", "01 11 222 333",
  ]
  for first in dates + times {
    for gap in [" ", " - ", "\n"] {
      for second in dates + times {
        expect links("Stage 0 {first}{gap}{second}") == [] and links("{first}{gap}{second}") == []
      }

      for phone in phones { expect links("{first}{gap}{phone}") == links(phone) }
    }
  }
}

test "a digit or two before a full number don't take its first digits" (number: FullNumber) {
  for before in ["Ward 05", "ages 0-17", "0-5", "on 01-03", "at 08 30", "R190,05"] {
    expect dialed("{before} {number.text()}") == [number.dialed()]
  }

  expect dialed("R190,05 10111 112") == ["10111", "112"]
}

test "what's on the next line doesn't run into a number" (number: FullNumber) {
  others = ["0124", "012", "135", "1020", "31531", "112", "082 911", "R2 080", "March 27"]
  for other in others {
    expect dialed("{other}\n{number.text()}") == dialed(other) + [number.dialed()]
  }

  expect dialed("555 0123\n082 911") == ["5550123", "082911"]
  expect dialed("0800-1600\n- 10 177") == ["08001600", "10177"]
  expect dialed("R1 050 000\n0800 555 012").has("0800555012")
  expect dialed("31531\n32312\n135\n1020") == ["31531", "32312", "135", "1020"]
}

test "a quantity gives way to a number on two lines, but a local number doesn't" {
  expect dialed("12 082 555\n2345") == ["0825552345"]
  expect dialed("204 0800 107 112") == ["0800107112"]
  expect dialed("204 0800\n107 112") == ["2040800", "107", "112"]
}

test "a year of birth keeps a date from being a link, but not from being checked" {
  expect links("06 02 1968 31") == [] and links("06 02 1868 31") == ["0602186831"]
  expect dialed("15-11-1967") == ["111967"]  // See README.md's known bugs.
}

// The neighbors' numbers, and Britain's.
table Abroad | pattern: Str {
  zimbabwe   | "263 xx xxx xxxx"
  mozambique | "258 xx xxx xxxx"
  namibia    | "264 xx xxx xxx"
  lesotho    | "266 xxxx xxxx"
  botswana   | "267 xxx xxxx"
  britain    | "44 xx xxxx xxxx"
}

test "a number abroad is checked whole, and no part of it is a link" (
  abroad: Abroad,
  digits: [Digit; 10],
) {
  number: Text = "{each("+", "00")}{filled(abroad.pattern, digits)}"
  expect dialed("Call {number}.") == [number.replace(" ", "")]
  expect_every_digit_checked("Call ", number, ".")
  expect not find(number)[0].is_callable()
  expect not find(number.cut_last(' ').0.first_bytes(10)).any(it => it.is_callable())
}

test "a gap after a 00 or a plus makes no difference to a recognized number" (
  abroad: Abroad,
  digits: [Digit; 10],
  gap: Gap,
  before: Neighbor,
  after: Neighbor,
) {
  (exit, space) = (each("+", "00"), gap.map(it => it.text).join(""))
  patterns = [abroad.pattern, abroad.pattern.replace(" xx ", " (0)xx "), "27 8x xxx xxxx"]
  for number in patterns.map(it => filled(it, digits)) {
    for (start, end) in [("Call ", "."), ("", ""), ("{before.text}or ", " {after.text}")] {
      (tight, spaced) = ("{start}{exit}{number}{end}", "{start}{exit}{space}{number}{end}")
      expect dialed(spaced) == dialed(tight) and links(spaced) == links(tight)
    }
  }
}

test "a sum's plus, or the 00 of a time or an amount, doesn't make a number abroad" {
  before = each("R350 +", "Police +", "ages 18+", "16:00", "16h00", "16.00", "R50,00", "R50.00")
  for phone in ["112", "10111", "135", "082 555 2345", "116 0800 055 555", "10111 10177"] {
    expect dialed("{before} {phone}") == dialed(phone)
  }

  expect dialed("{before} 1500 or {before} 25 000") == []
  expect dialed("16:00 27 82 555 2345, 60+ 135 082 555 2345")
    == ["27825552345", "135", "0825552345"]
}

type CountryCode = Int where 1 <= it <= 999
type Run = List<Digit> where 1 <= it.size <= 4
type Groups = List<Run> where 1 <= it.size <= 6

test "whatever a link dials is in South Africa" (country: CountryCode, groups: Groups) {
  start = each("+{country} ", "00{country} ", "+ {country} ", "00 {country} ", "+27 ", "")
  for phone in find("Call {start}{groups.map(it => spelled(it)).join(" ")} hours a day.") {
    if not phone.is_callable() { continue }
    is_full = phone.dialed.size == 10 and phone.dialed[0] == '0' and phone.dialed[1] is '1'..='9'
    expect is_full
      or phone.dialed is "107" | "112" | "116" | "10111" | "10177" | "082911" | "084124"
  }
}

// ## Short numbers and codes

test "each number of three to five digits counts or doesn't, as NOTES.md says" {
  set_time_limit(2m)
  for width in 3..=5 {
    for value in 0..10.pow(width) {
      digits = value.zero_pad(width)
      is_quantity = if digits.starts_with("0") {
        digits.starts_with("000")
      } else {
        value % (if width == 5 { 1_000 } else { 100 }) == 0 and value is not 30_000..=49_000
      }

      counts = not is_quantity and (width == 5 or digits[0] is '0' | '1')
      expect find("Call {digits}.").map(it => it.written) == if counts { [digits] } else { [] }
    }
  }
}

test "a short number or a code isn't lost to its neighbors" {
  expect dialed("Dial *555#, *31# or *200#.") == ["*555#", "*31#", "*200#"]
  expect dialed("Call #112 or #10 001.") == ["112", "10001"]
  expect dialed("555 0123, 555-0007, 555 0007") == ["5550123", "5550007", "5550007"]
  expect dialed("011 555 0123/555 0007") == ["0115550123", "5550007"]
  expect not are_same("Call #555 2345", "Bel #555 2346")
  expect not are_same("Option 2 555 2345", "Opsie 2 555 2346")
  expect dialed("Press * or #, then *#. It's #2 of 2027 2028.") == []
}

test "a code that leaves a blank is checked, but WhatsApp's bold isn't a code" {
  expect not are_same("Dial *555*ID number#.", "Skakel *556*ID-nommer#.")
  expect are_same("Dial *555*ID number#.", "Skakel *555*ID-nommer#.")
  expect dialed("*250* homes press #, and *350*, press #") == []
}

// Each x stands for a digit.
table Short  | pattern: Str {
  three      | "1xx"
  leading_0  | "0xx"
  four       | "1xxx"
  service    | "10xxx"
  split      | "10 xxx"
  sms        | "xxxxx"
  ambulance  | "08x xxx"
  local      | "xxx xxxx"
  hyphenated | "xxx-xxxx"
  foreign    | "+26x xx xxx xxxx"
}

// Whether NOTES.md's rules, or README.md's limits, have some of its digits read as something else.
fn is_read_otherwise(before: Neighbor, short: Short, number: Str, after: Neighbor) -> Bool {
  (first, last) = (number.cut(' ').0.cut('-').0, number.cut(' ').1 else number)
  is_round = short is not :local | :hyphenated
    and (number.starts_with("000") or first.ends_with("00") or last.ends_with("00"))
  is_money = before is :sign or (before is :amount | :thousands and number.cut(' ').0.size == 3)
  is_other_line = before is :slash and short is :split
  has_emergency_number = short is :split and last is "107" | "112" | "116"
  runs_into_full_number =
    short is :local and last.starts_with("0") and (after is :ambulance or last == "0027")
  is_round or is_money or is_other_line or has_emergency_number or runs_into_full_number
}

test "every digit of a short number is checked, whatever is around it" (
  before: Neighbor,
  short: Short,
  digits: [Digit; 10],
  after: Neighbor,
) {
  // No exchange begins with 0 or 1, since those begin area codes and short numbers.
  first = if short is :local | :hyphenated { max(digits[0], 2) } else { digits[0] }
  number = filled(short.pattern, [first] + digits[1..])
  if is_read_otherwise(before, short, number, after) { return }
  expect_every_digit_checked(before.text, number, " {after.text}")
}

test "any three digits and four more are one local number, round or not" {
  gap = each(" ", "-", "\u{a0}", "\u{2011}")
  for exchange in 100..=999 {
    if exchange is 107 | 112 | 116 { continue }  // See README.md's limits.
    for line in ["0000", "0100", "1000", "2000", "2027", "2300", "2345"] {
      (local, keys) = ("{exchange}{gap}{line}", "{exchange}{line}")
      expect dialed("Call {local}.") == [keys] and links("Call {local}.") == []
      expect dialed("011 555 2000/{local}") == ["0115552000", keys]
      expect dialed("{local} {local}") == [keys, keys]
      if line.starts_with("2") { expect dialed("R{local} or R1,{local}") == [] }
    }
  }
}

test "a round local number is checked whatever is around it, but takes no other's digits" {
  (before, after) = (each(Neighbor.all), each(Neighbor.all))
  for local in ["400 2345", "400-2345", "555 2000", "555-2000", "500 0000", "500-1000"] {
    if is_read_otherwise(before, :local, local.replace("-", " "), after) { continue }
    expect_every_digit_checked(before.text, local, " {after.text}")
  }

  expect dialed("Room 400 0800 555 012") == ["0800555012"]
  expect dialed("200-0100 082 911") == ["2000100", "082911"]
  expect dialed("25 000 2027, 1,500-2000 or 5 552 000 homes") == []
}

const thousands_marks: [Str] = ["", ",", ".", " ", "\u{a0}", "\u{202f}"]

test "a round SMS line is the same however it's set off, and is never a link or an amount" {
  for thousands in 30..=49 {
    for mark in thousands_marks {
      line: Text = "{thousands}{mark}000"
      for before in ["SMS ", "#", "*", "option 1 ", "24/7 ", "R2 ", "R1.50-", "112, ", "31531/"] {
        expect dialed("{before}{line} 24 hours") == dialed(before) + ["{thousands}000"]
      }

      expect not find(line).any(it => it.is_callable())
      expect dialed("R{line}, R {line}.50, uR{line} or R25{mark}000-{line}") == []
    }
  }
}

test "a longer number isn't cut short where it looks like a round SMS line" {
  number =
    each("08600 32000", "082 32 000 12", "+263 77 32 000 12", "00263 77 32000", "*120*32000*1#")
  expect dialed(number) == [number.replace(" ", "")]
}

test "a round SMS line can't be changed or dropped, whatever is around it" {
  (before, after) = (each(Neighbor.all), each(Neighbor.all))
  if before is :sign { return }
  for mark in thousands_marks {
    for line in ["30{mark}000", "32{mark}000", "49{mark}000"] {
      expect_every_digit_checked(before.text, line, " {after.text}")
      expect not are_same("{before.text}{line}, {after.text}", "{before.text}, {after.text}")
    }
  }
}

type Part = Int where 0 <= it <= 99_999
type Parts = List<Part> where 1 <= it.size <= 4

test "every digit of a code is checked, whatever is around it" (
  before: Neighbor,
  parts: Parts,
  after: Neighbor,
) {
  code: Text = "{parts.map(part => "*{part}").join("")}#"
  expect dialed("Dial {code}.") == [code]
  expect_every_digit_checked(before.text, code, " {after.text}")
}

test "every digit of a code is checked, wherever it leaves a blank" (parts: Parts) {
  for place in 1..=parts.size {
    for blank in ["ID", "ID number", "<inombolo yakho>", "'n nommer"] {
      var written = parts.map(part => "*{part}")
      written.insert(place, "*{blank}")
      expect_every_digit_checked("Dial ", "{written.join("")}#", " now.")
    }
  }
}

// ## README.md's limits and known bugs
// These answers aren't wanted. They're here so that none changes unnoticed.

test "known limit: some ways of writing a number hide it" {
  text = each("08 01 2027 11", "08.00.60.10.11", "555 - 2345", "Option 2 135", "SMS 315 31")
  expect find(text) == []
}

test "known limit: some numbers are read with too many digits, or too few" {
  (text, written, is_link) = each(
    ("08 30-16 30 24", "08 30-16 30 24", true),
    ("08 00 055 555 2027", "055 555 2027", true),
    ("555 0178 082 911", "0178 082 911", true),
    ("10 112", "112", true),
    ("1 500 2027", "1 500 2027", false),
    ("+ 290 22345", "290 22345", false),
    ("+234 803 123 45 67", "+234 803 123 45", false),
    ("R350 + 150 082 555 2345", "+ 150 082 555 2345", false),
  )
  [phone] = find(text) else panic("there's one number")
  expect phone.written == written and phone.is_callable() == is_link
}
