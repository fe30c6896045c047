// The agreed cutoff, after which the warehouse isn't expected to have caught up, and the time
// before which rows are too old to be checked.
import time { DayNumber }
import ./times { Instant, Time }

// `column` is the one that says when a row was last changed.
pub data Cutoff { column: Size, at: Instant }

const last_second_of_day = 86_399
const last_nano = 999_999_999

fn last_moment(time: Time) -> Instant {
  if not time.is_whole_day { return time.start }
  Instant { seconds: time.start.seconds + last_second_of_day, nanos: last_nano }
}

pub fn is_earlier(a: Instant, b: Instant) -> Bool {
  claim result == (nanos_of(a) < nanos_of(b))

  (a.seconds, a.nanos) < (b.seconds, b.nanos)
}

// A date with no time counts as newer if any moment of that day is, since the row may be.
pub fn Cutoff.is_before(self, time: Time) -> Bool {
  claim if not time.is_whole_day { result == (nanos_of(time.start) > nanos_of(@at)) }
  claim if time.is_whole_day {
    result == ((time.start.seconds + 86_400) * 1_000_000_000 - 1 > nanos_of(@at))
  }

  is_earlier(@at, last_moment(time))
}

// Every time from a later day is newer, and none from an earlier one is, so only the cells from
// this day have to be looked at closely. Days are in UTC.
pub fn Cutoff.day(self) -> Int { @at.seconds.floor_div(86_400) }

claim every cutoff: Cutoff, time: Time {
  day = time.start.seconds.floor_div(86_400)
  if is_possible(time) and day != cutoff.day() { cutoff.is_before(time) == (day > cutoff.day()) }
}

spec fn is_possible(time: Time) -> Bool {
  DayNumber.of(time.start.seconds.floor_div(86_400)) is not none
    and (not time.is_whole_day or time.start.seconds % 86_400 == 0)
}

spec fn nanos_of(instant: Instant) -> Int { instant.seconds * 1_000_000_000 + instant.nanos }

// Says whether a row with this cell in the cutoff's column is newer, or returns none if the cell
// can't be read. A row with a missing time isn't newer.
pub fn Cutoff.protects(self, cell: [u8]?) -> Bool? {
  written = cell else return false
  @is_before(try times.parse(written))
}

// Rows that last changed before `at` are old. `column` is the same as a cutoff's.
pub data Since { column: Size, at: Instant }

// A date with no time is only old if all of that day is.
pub fn Since.is_after(self, time: Time) -> Bool {
  claim if not time.is_whole_day { result == (nanos_of(time.start) < nanos_of(@at)) }
  claim if time.is_whole_day {
    result == ((time.start.seconds + 86_400) * 1_000_000_000 <= nanos_of(@at))
  }

  is_earlier(last_moment(time), @at)
}

// Every time from an earlier day is old, and none from a later one is.
pub fn Since.day(self) -> Int { @at.seconds.floor_div(86_400) }

claim every since: Since, time: Time {
  day = time.start.seconds.floor_div(86_400)
  if is_possible(time) and day != since.day() { since.is_after(time) == (day < since.day()) }
}

// A row is never old if it may have changed at --since or later.
claim every since: Since, time: Time, moment: Instant {
  may_be_then = if time.is_whole_day {
    0 <= moment.seconds - time.start.seconds < 86_400
  } else {
    moment == time.start
  }

  if is_possible(time) and may_be_then and nanos_of(moment) >= nanos_of(since.at) {
    not since.is_after(time)
  }
}

// Says whether a row with this cell in the column is old, or returns none if the cell can't be
// read. A row with a missing time isn't old.
pub fn Since.is_old(self, cell: [u8]?) -> Bool? {
  written = cell else return false
  @is_after(try times.parse(written))
}

test "a row at the cutoff itself isn't newer, and a day that has any later moment is" {
  cutoff = Cutoff { column: 0, at: (try times.parse("2027-01-06 02:00:00")).start }
  for text in ["2027-01-06 02:00:00", "2027-01-06 03:00:00+01", "2027-01-05", "0001-01-01"] {
    expect cutoff.protects(text.bytes) == false
  }

  for text in [
    "2027-01-06 02:00:00.000000001",
    "2027-01-05 23:00:00-04",
    "2027-01-06",
    "9999-12-31",
  ] {
    expect cutoff.protects(text.bytes) == true
  }

  expect cutoff.protects(none) == false and cutoff.protects("soon".bytes) is none
}

test "a row at --since itself isn't old, and nor is a day that has any later moment" {
  since = Since { column: 0, at: (try times.parse("2027-01-03 12:00:00")).start }
  for text in ["2027-01-03 12:00:00", "2027-01-02 23:00:00-13", "2027-01-03", "9999-12-31"] {
    expect since.is_old(text.bytes) == false
  }

  for text in [
    "2027-01-03 11:59:59.999999999",
    "2027-01-03 12:30:00+01",
    "2027-01-02",
    "0001-01-01",
  ] {
    expect since.is_old(text.bytes) == true
  }

  expect since.is_old(none) == false and since.is_old("soon".bytes) is none
}
