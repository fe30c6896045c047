// The period whose changes are checked. It may start at --since, before which rows are too old to
// be checked, and end at the cutoff, after which the warehouse isn't expected to have caught up.
//
// The claims spell out the length of a day, so that they'd catch a slip in the code's constant.
import time { DayNumber }
import ./times { Instant, Time, seconds_per_day }

// `column` is the one that says when a row was last changed.
pub data Period { column: Size, since: Instant? = none, cutoff: Instant? = none }

// Where a row's time is, compared with the period.
pub type Age = older | within | newer

// Returns none if the cell can't be read. A row with a missing time is neither older nor newer.
pub fn Period.age_of(self, cell: [u8]?) -> Age? {
  written = cell else return :within
  time = try times.parse(written)
  if @cutoff is some(cutoff) and is_newer(time, cutoff) { return :newer }
  if @since is some(since) and is_older(time, since) { :older } else { :within }
}

// A date with no time counts as newer if any moment of that day is, since the row may be.
fn is_newer(time: Time, cutoff: Instant) -> Bool {
  claim if not time.is_whole_day { result == (nanos_of(time.start) > nanos_of(cutoff)) }
  claim if time.is_whole_day {
    result == ((time.start.seconds + 86_400) * 1_000_000_000 - 1 > nanos_of(cutoff))
  }

  is_earlier(cutoff, last_moment(time))
}

// A date with no time only counts as older if all of that day is.
fn is_older(time: Time, since: Instant) -> Bool {
  claim if not time.is_whole_day { result == (nanos_of(time.start) < nanos_of(since)) }
  claim if time.is_whole_day {
    result == ((time.start.seconds + 86_400) * 1_000_000_000 <= nanos_of(since))
  }

  is_earlier(last_moment(time), since)
}

const last_nano = 999_999_999

fn last_moment(time: Time) -> Instant {
  if not time.is_whole_day { return time.start }
  Instant { seconds: time.start.seconds + (seconds_per_day - 1), nanos: last_nano }
}

pub fn is_earlier(a: Instant, b: Instant) -> Bool {
  claim result == (nanos_of(a) < nanos_of(b))

  (a.seconds, a.nanos) < (b.seconds, b.nanos)
}

spec fn nanos_of(instant: Instant) -> Int { instant.seconds * 1_000_000_000 + instant.nanos }

// A time's day is enough to tell its age, unless the period starts or ends on that day. So only the
// cells from those two days have to be looked at closely.
claim every limit: Instant, time: Time {
  day = time.start.seconds.floor_div(86_400)
  if is_possible(time) and day != limit.day() { is_newer(time, limit) == (day > limit.day()) }
}

claim every limit: Instant, time: Time {
  day = time.start.seconds.floor_div(86_400)
  if is_possible(time) and day != limit.day() { is_older(time, limit) == (day < limit.day()) }
}

// A row is never older if it may have changed at --since or later.
claim every since: Instant, time: Time, moment: Instant {
  may_be_then = if time.is_whole_day {
    0 <= moment.seconds - time.start.seconds < 86_400
  } else {
    moment == time.start
  }

  if is_possible(time) and may_be_then and nanos_of(moment) >= nanos_of(since) {
    not is_older(time, since)
  }
}

spec fn is_possible(time: Time) -> Bool {
  DayNumber.of(time.start.seconds.floor_div(86_400)) is not none
    and (not time.is_whole_day or time.start.seconds % 86_400 == 0)
}

test "a row at the cutoff itself isn't newer, and a day that has any later moment is" {
  period = Period { column: 0, cutoff: (try times.parse("2027-01-06 02:00:00")).start }
  for text in ["2027-01-06 02:00:00", "2027-01-06 03:00:00+01", "2027-01-05", "0001-01-01"] {
    expect period.age_of(text.bytes) == :within
  }

  for text in [
    "2027-01-06 02:00:00.000000001",
    "2027-01-05 23:00:00-04",
    "2027-01-06",
    "9999-12-31",
  ] {
    expect period.age_of(text.bytes) == :newer
  }

  expect period.age_of(none) == :within and period.age_of("soon".bytes) is none
}

test "a row at --since itself isn't older, and nor is a day that has any later moment" {
  period = Period { column: 0, since: (try times.parse("2027-01-03 12:00:00")).start }
  for text in ["2027-01-03 12:00:00", "2027-01-02 23:00:00-13", "2027-01-03", "9999-12-31"] {
    expect period.age_of(text.bytes) == :within
  }

  for text in [
    "2027-01-03 11:59:59.999999999",
    "2027-01-03 12:30:00+01",
    "2027-01-02",
    "0001-01-01",
  ] {
    expect period.age_of(text.bytes) == :older
  }

  expect period.age_of(none) == :within and period.age_of("soon".bytes) is none
}
