test "every spelling of an instant is the same instant" {
  text = each(
    "2027-01-06",
    "2027-01-06 00:00:00",
    "2027-01-06T00:00:00.000Z",
    "2027-01-06 01:00:00+01",
    "2027-01-06 05:30:00+0530",
    "2027-01-05T16:00:00.000000000-08:00",
  )

  expect parse(text)?.start == Instant { seconds: 1_799_193_600 }
  expect time.Date.from_day_number((try parse(text)).day()) == try time.Date.of(2027, 1, 6)
}

test "text that isn't spelled as a real date or time isn't a time" {
  text = each(
    "",
    "2027-02-29",
    "2027-01-06 ",
    "2027-01-06 12:00",
    "2027-01-06_12:00:00",
    "2027-01-06 24:00:00",
    "2027-01-06 12:00:60",
    "2027-01-06 12:00:00.",
    "2027-01-06 12:00:00.1234567890",
    "2027-01-06 12:00:00 UTC",
    "2027-01-06 12:00:00+1",
    "2027-01-06 12:00:00+01-00",
    "9999-12-31 23:00:00-02",
  )

  expect parse(text) is none
}

test "timestamps agree with the library's" (nanos: Int, places: u8, hours: u8) {
  in_utc = time.Timestamp.from_nanos(nanos).format_fixed(places % 10)
  text = in_utc.replace("Z", "{each("+", "-")}{(hours % 24).zero_pad(2)}:45")
  start = (try parse(text)).start
  expect (start.seconds, Int(start.nanos)) == time.Timestamp.parse(text).to_parts()
}
