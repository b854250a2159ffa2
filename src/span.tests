const now = Moment.from_seconds(1_800_000_000) + 123_999us

test "a time is read just as it's listed, with or without milliseconds" {
  expect parse_time("2027-01-15T08:00:00.120Z", now) == 1_800_000_000_120
  expect parse_time(each("2027-01-15T08:00:00Z", "2027-01-15T08:00:00.000Z"), now)
    == 1_800_000_000_000
  for text in [
    "", "2027-01-15", "2027-01-15T08:00:00", "2027-01-15T08:00:00.12Z", "2027-01-15t08:00:00z",
    "2027-01-15T08:00:00.000001Z", "2027-01-15T09:00:00+01:00", "2027-02-30T08:00:00Z",
  ] {
    expect parse_time(text, now) is none
  }
}

test "an age is a whole number and a unit" {
  for (text, seconds) in [("0s", 0), ("90s", 90), ("05m", 300), ("2h", 7200), ("1d", 86_400)] {
    expect parse_time(text, now) == 1_800_000_000_123 - 1000 * seconds
  }

  for text in [
    "s", "5", "-5s", "+5s", "1.5h", "5ms", "5ss", "1h30m", "5S", "1w", "5é", "yesterday",
  ] {
    expect parse_time(text, now) is none
  }
}

test "an age of any size reaches back before every record" {
  expect parse_time("9".repeat(each(9, 18, 19, 400)) + "d", now) is some(listed) and listed < 0
}

test "times in any order are each in just one span, and no span is far from them" (
  added: List<u8>,
) {
  var times = no_times()
  for listed in added { times.add(listed) }
  spans = times.spans()
  expect spans.map(it => it.since).is_sorted()
  for listed in -20..280 {
    count = spans.count(it => it.has(listed))
    expect count <= 1
    if added.any(it => it == listed) { expect count == 1 }
    if added.all(it => (Int(it) - listed).abs() > 10) { expect count == 0 }
  }
}
