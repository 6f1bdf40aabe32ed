// What a number's keys say about it, however it's set out. Keys are digits in ASCII, with any plus,
// star or hash.

// These are complete as they are, so digits that follow aren't part of them.
internal const emergency_numbers: [Str] = [
  "107", "112", "116", "10111", "10177", "082911", "084124",
]

// A *full* number is a South African one with its area code, as in 011 555 0123.
internal const full_size = 10

// These count the plus. Most numbers abroad have at least 12 keys, and Botswana's have 11.
internal const usual_foreign_size = 12
internal const least_foreign_size = 11

// A number is *recognized* if its keys alone show it to be a phone's: it's an emergency number, a
// number abroad or a full one. Others, such as 31531 or 555 2345, only might be.
internal fn is_recognized(dialed: Str) -> Bool {
  emergency_numbers.has(dialed)
    or (dialed.starts_with("+") and dialed.size >= least_foreign_size)
    or (dialed.starts_with("0") and not dialed.starts_with("00") and dialed.size == full_size)
}

// The keys as they're dialed in South Africa.
internal fn national(keys: Str) -> Text {
  rest = keys.strip_prefix("+27") else keys.strip_prefix("0027") else return keys
  "0{rest.strip_prefix("0") else rest}"
}

internal fn are_digits(keys: Str) -> Bool { keys.bytes.all(key => key.is_digit()) }

// A quantity such as 100, 1500, 25000 or 60000000, or just its zeros.
internal fn is_round(keys: Str) -> Bool {
  if keys.starts_with("0") or keys.starts_with("+") { return keys.starts_with("000") }
  if keys.size <= 4 { return keys.ends_with("00") }
  if keys.size <= 7 { keys.ends_with("000") } else { keys.size <= 10 and keys.ends_with("000000") }
}

// The text can't tell "SMS 32000" from a quantity, so all from 30000 to 49000 count.
internal fn is_round_sms_line(keys: Str) -> Bool {
  keys.size == 5 and is_round(keys) and keys.parse_digits(10) is some(30_000..=49_000)
}
