// Dates and timestamps, as databases export them.
import time

pub type Nanos = u32 where it < 1_000_000_000

// Seconds are counted from the start of 1970, in UTC.
pub data Instant { seconds: Int, nanos: Nanos = 0 }

// A date with no time of day is `is_whole_day`, and starts at midnight.
pub data Time { start: Instant, is_whole_day: Bool }

pub const seconds_per_day = 86_400
const digit_set = ascii_set("0123456789")

fn two_digits(text: [u8], at: Size, most: Int) -> Int? {
  (try text.slice(at, at + 2)).parse_digits_max(10, most)
}

// Reads "", "Z", "+01", "+0130" or "-01:30", and returns the seconds ahead of UTC.
fn parse_offset(text: [u8]) -> Int? {
  if text.is_empty() or text == "Z" { return 0 }

  minutes = match text.size {
    3 => 0
    5 => try two_digits(text, 3, 59)
    6 if text[3] == ':' => try two_digits(text, 4, 59)
    else => return none
  }

  seconds = (try two_digits(text, 1, 23)) * 3600 + minutes * 60
  match text[0] {
    '+' => seconds
    '-' => -seconds
    else => none
  }
}

// Reads what follows the seconds: up to nine digits after a point, if any, and then the offset.
pub fn parse_tail(text: [u8]) -> (Nanos, Int)? {
  if not text.starts_with(".") { return (0, try parse_offset(text)) }

  end = text.skip(1, digit_set)
  if end > 10 { return none }
  nanos = (try text[1..end].parse_digits(10)) * 10.pow(10 - end)
  (u32(nanos), try parse_offset(text[end..]))
}

// Reads 2027-01-06, or that with a T or a space and a time such as 23:59:59.25+01:00. A time with
// no offset is in UTC.
pub fn parse(text: [u8]) -> Time? {
  midnight = (try time.Date.parse(try text.slice(0, 10))).day_number() * seconds_per_day
  if text.size == 10 {
    return Time { start: Instant { seconds: midnight }, is_whole_day: true }
  }

  if text.size < 19 or text[10] is not 'T' | ' ' or text[13] != ':' or text[16] != ':' {
    return none
  }

  hour = try two_digits(text, 11, 23)
  minute = try two_digits(text, 14, 59)
  second = try two_digits(text, 17, 59)
  (nanos, offset) = try parse_tail(text[19..])
  seconds = midnight + hour * 3600 + minute * 60 + second - offset
  if time.DayNumber.of(seconds.floor_div(seconds_per_day)) is none { return none }

  Time { start: Instant { seconds, nanos }, is_whole_day: false }
}

// The day in UTC.
pub fn Instant.day(self) -> Int { @seconds.floor_div(seconds_per_day) }

pub fn Time.day(self) -> time.DayNumber { @start.day() }
