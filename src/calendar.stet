// Times, as whole seconds since the start of 1970 in UTC.

import time { Timestamp }

pub const day = 86_400

// Up to the end of the year 9999.
pub type Time = Int where 0 <= it < 253_402_300_800

pub fn is_midnight(at: Time) -> Bool { at % day == 0 }

pub fn next_midnight(after: Time) -> Int { (after / day + 1) * day }

// The midnight at which this second's month began.
pub fn month_start(at: Time) -> Int { (at / day - (date_of(at).day - 1)) * day }

// The midnight at which this second's month ends.
pub fn next_month(after: Time) -> Int {
  date = date_of(after)
  month_start(after) + time.days_in_month(date.year, date.month) * day
}

pub fn is_month_start(at: Time) -> Bool { is_midnight(at) and date_of(at).day == 1 }

fn date_of(at: Time) -> time.Date { time.Date.from_day_number(at / day) }

// The second that the server's clock is in.
pub fn second_of(now: Moment) -> Time {
  Time.of(now.seconds()) else panic("the clock is between 1970 and 9999")
}

// Returns none for a time before 1970, or with a fraction of a second.
pub fn from_timestamp(stamp: Timestamp) -> Time? {
  (seconds, nanos) = stamp.to_parts()
  if nanos == 0 { Time.of(seconds) } else { none }
}

pub fn timestamp(at: Time) -> Timestamp {
  claim result.to_parts() == (at, 0)

  Timestamp.of(Moment.from_seconds(at))
}

pub spec fn seconds_of(stamp: Timestamp?) -> Int? { (try stamp).to_parts().0 }
