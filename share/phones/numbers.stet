// A number that's being put together from a text's groups.
import ./dialing { are_digits, is_round, is_round_sms_line }
import ./groups { are_local_halves, Group }

// The first `size` of `groups`, read as one number. It may be a phone's, a quantity or an amount.
internal type Number {
  internal readonly groups: [Group],
  internal readonly size: Size,
  internal readonly keys: Text,
} where 1 <= size <= groups.size

// The number that has only the first group.
internal fn Number.new(groups: [Group]) -> Number {
  Number { groups, size: 1, keys: groups[0].keys }
}

internal fn Number.before(self) -> Str { @groups[0].before }
internal fn Number.rest(self) -> [Group] { @groups[@size..] }
internal fn Number.next(self) -> read Group? { @groups.get(@size) }
internal fn Number.is_plain(self) -> Bool { are_digits(@keys) }

// Whether it ends with three digits and four more, as "555 2000" does.
internal fn Number.is_local(self) -> Bool {
  @size > 1 and are_local_halves(@groups[@size - 2], @groups[@size - 1])
}

internal fn Number.written(self) -> Text {
  var text = copy @groups[0].written
  for group in @groups[1..@size] { text.add("{group.before}{group.written}") }
  text
}

internal fn Number.as_words(self) -> Text { "{@before()}{@written()}" }

internal fn Number.add_next(edit self) {
  require @size < @groups.size

  group = @groups[@size]
  if group.before == "*" { @keys.add("*") }
  @keys.add(group.keys)
  @size += 1
}

// ## Telling phone numbers from other numbers

internal fn Number.might_be_phone(self) -> Bool {
  if @is_local() or @keys.has('*') or (@keys.size > 1 and @is_code()) { return true }
  if is_round(@keys) { return is_round_sms_line(@keys) }
  @keys.size >= 5 or (@keys.size >= 3 and (@keys.starts_with("0") or @keys.starts_with("1")))
}

fn Number.is_code(self) -> Bool { @before().ends_with("*") and @keys.ends_with("#") }

// As in "*555*ID#". The star that closes WhatsApp's bold, as in "*250* homes", ends a word instead.
internal fn Number.opens_code(self) -> Bool {
  next = @next() else return false
  blank = next.before.strip_prefix("*") else return false
  @before().ends_with("*")
    and blank.bytes.first() is not some(' ' | '\n' | '.' | ',' | ':' | ';' | '!' | '?' | ')')
}
