// Cuts a text into its runs of digits, from which numbers are then put together.
import unicode
import ./dialing { are_digits, is_round_sms_line }
import ./gaps { is_hyphen, is_space, thousands_mark }

// One unbroken run of digits.
internal data Group {
  before: Text,  // The text since the previous group.
  written: Text,
  keys: Text,  // The digits in ASCII, and any plus or hash that goes with them.
  is_in_date: Bool = false,
  is_in_time: Bool = false,
}

internal fn Group.is_plain(self) -> Bool { are_digits(@keys) }

// Returns each run of digits, and the text after the last.
internal fn split(text: Str) -> (List<Group>, Text) {
  var groups = List<Group>(), words = ""
  for char in text.chars {
    if key_for(char) is not some(key) {
      words.push_char(char)
    } else if words.is_empty() and edit groups.last() is some(group) and not is_cut(group, key) {
      group.written.push_char(char)
      group.keys.add(key)
    } else {
      plus = if words.ends_with("+") { "+" } else { "" }
      groups.push(Group {
        before: words.trim_suffix(plus),
        written: "{plus}{char}",
        keys: "{plus}{key}",
      })

      words = ""
    }
  }

  for edit group in groups { group.leave_out_number_sign() }
  (groups, words)
}

// The hash of "#112" or "#10 177" would hide what kind of number follows it.
fn Group.leave_out_number_sign(edit self) {
  keys = Text(@keys.strip_prefix("#") else return)
  if keys.size is not 1..=3 and not is_round_sms_line(keys) { return }
  if keys.has('#') or @before.ends_with("*") { return }
  @before.add("#")
  @written = Text(@written.trim_prefix("#"))
  @keys = keys
}

// The hash of "#082 555 2345" isn't one of its keys.
fn is_cut(group: Group, key: Str) -> Bool { group.keys.ends_with("#") and key == "0" }

// Digits in any script count, so that a number can't be slipped past in another.
fn key_for(char: Char) -> Text? {
  if char == '#' { "#" } else { "{try unicode.digit_value(char)}" }
}

// Three digits, a space or a hyphen, and four more.
internal fn are_local_halves(exchange: Group, line: Group) -> Bool {
  (exchange.keys.size, line.keys.size) == (3, 4)
    and exchange.is_plain()
    and exchange.keys != "000"
    and line.is_plain()
    and line.before.chars.list() is [gap]
    and (is_space(gap) or is_hyphen(gap))
}

internal fn begins_round_sms_line(groups: [Group]) -> Bool {
  match groups {
    [first, second, ..] if first.keys.size == 2 =>
      thousands_mark(second.before) is not none and is_round_sms_line("{first.keys}{second.keys}")
    [first, ..] => is_round_sms_line(first.keys)
    else => false
  }
}
