fn read_time(text: Str) -> ClockTime? { ClockTime.of(try LocalTime.read(text)) }

test "South Africa is two hours ahead of UTC, in summer and in winter" {
  for (there, in_utc) in [
    ("2027-03-02T08:00", "2027-03-02T06:00:00Z"),
    ("2027-07-02T17:00", "2027-07-02T15:00:00Z"),
    ("2028-01-01T01:59", "2027-12-31T23:59:00Z"),
    ("9999-12-31T23:59", "9999-12-31T21:59:00Z"),
  ] {
    expect read_time(there).map(to_moment) == time.parse(in_utc)
    expect time.parse(in_utc).map(from_moment) == read_time(there) and read_time(there) is not none
  }
}

expect read_time("2027-03-02T08:00:30") is none
expect read_time("2027-12-02T17:05").map(in_words) == "2 December 2027 at 17:05"
