// The loose reading. It looks only for the ten digits of a full number, and follows them across
// line breaks, long dashes and gaps in any place. See readings.stet.
import ./abroad { begins_spaced_exit_code }
import ./dates
import ./dialing { full_size, is_round, national }
import ./gaps { is_loose_spacing }
import ./groups { Group }

// How many groups make up the full South African number that `groups` begins with, if there's one.
internal fn full_number_size(groups: [Group]) -> Size? {
  size = try ten_digits_size(groups)
  [first, second, ..] = groups else return size
  is_bare_zero = first.keys == "0" and second.before.starts_with(")")  // As in "(0)82".
  if first.keys.size > 2 or not first.keys.starts_with("0") or is_bare_zero { return size }

  // The short groups of "Ward 05 0800 60 10 11" or "ages 0-17 0800 055 555" come before a number.
  at = groups[..size].find_where(it => it.keys.size >= 3) else return size
  is_another = groups[at].keys.starts_with("0")
    and not groups[at].keys.starts_with("00")
    and ten_digits_size(groups[at..]) is not none
  if is_another { none } else { size }
}

// The same, without asking whether its digits belong to a later number.
fn ten_digits_size(groups: [Group]) -> Size? {
  var keys = "", plus = "", has_short_start = false
  for at, group in groups {
    if at > 0 and not (is_loose_spacing(group.before) and group.is_plain()) { return none }
    is_date =
      at == 2 and groups[0].keys == "27" and dates.are_month_and_recent_year(groups[1], group)
    if is_date or (has_short_start and keys.size < 3 and group.before == ".") { return none }
    keys.add(group.keys.trim_prefix("#"))

    // WhatsApp's "27 82 555 2345" might be another kind of number, so only here is it given a plus.
    if at == 0 and keys.starts_with("27") and keys.size is 2 | 4 { plus = "+" }
    if keys.starts_with("270") { return none }
    dialed = national("{plus}{keys}")

    // One or two digits may begin "0 800 60 10 11", but "05-03-2027 08:00" has ten digits too.
    if plus.size + keys.size < 3 and not begins_spaced_exit_code(groups) { has_short_start = true }
    tells_when = group.is_in_time or (group.is_in_date and (at == 0 or dates.is_year(group)))
    if has_short_start and (tells_when or keys.starts_with("00")) { return none }
    if not dialed.starts_with("0") or is_round(dialed) { return none }
    if dialed.size < full_size { continue }

    is_time = at > 1 and not has_short_start and dates.is_stray_pair(groups[at - 1], group)
    return if dialed.size == full_size and not is_time { at + 1 } else { none }
  }

  none
}
