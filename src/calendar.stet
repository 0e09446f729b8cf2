// Times, as whole seconds since the start of 1970 in UTC.

import time { Timestamp }

pub const day = 86_400

// Up to the end of the year 9999.
pub type Time = Int where 0 <= it < 253_402_300_800

pub fn is_midnight(at: Time) -> Bool { at % day == 0 }

pub fn day_start(at: Time) -> Time { at - at % day }

pub fn next_midnight(after: Time) -> Int { (after / day + 1) * day }

// The midnight at which this second's month began.
pub fn month_start(at: Time) -> Int {
  claim at - 31 * day < result <= at

  (at / day - (date_of(at).day - 1)) * day
}

// The midnight at which this second's month ends.
pub fn next_month(after: Time) -> Int {
  claim result == month_end(after)

  date = date_of(after)
  month_start(after) + time.days_in_month(date.year, date.month) * day
}

pub fn is_month_start(at: Time) -> Bool {
  claim result == starts_month(at)

  is_midnight(at) and date_of(at).day == 1
}

fn date_of(at: Time) -> time.Date { time.Date.from_day_number(at / day) }

// The second that the server's clock is in.
pub fn second_of(now: Moment) -> Time {
  Time.of(now.seconds()) else panic("the clock is between 1970 and 9999")
}

// Returns none for a time before 1970, or with a fraction of a second.
pub fn from_timestamp(stamp: Timestamp) -> Time? {
  (seconds, nanos) = stamp.to_parts()
  if nanos == 0 { Time.of(seconds) } else { none }
}

pub fn timestamp(at: Time) -> Timestamp {
  claim result.to_parts() == (at, 0)

  Timestamp.of(Moment.from_seconds(at))
}

pub spec fn seconds_of(stamp: Timestamp?) -> Int? { (try stamp).to_parts().0 }

pub spec fn starts_month(at: Int) -> Bool {
  at % day == 0 and time.date_of_epoch_day(at / day).day == 1
}

pub spec fn month_end(at: Int) -> Int {
  opaque

  claim if at >= 0 { at < result <= at + 31 * day and result % day == 0 }

  date = time.date_of_epoch_day(at / day)
  (at / day - date.day + 1 + time.month_length(date.year, date.month)) * day
}

// A month goes on until the next midnight that starts one, which is at least 28 days away.
pub proof fn months_follow_on(from: Time, to: Time) {
  require from < to <= month_end(from)

  claim starts_month(to) == (to == month_end(from))
  claim if to < month_end(from) {
    month_end(to) == month_end(from)
  } else {
    month_end(to) >= to + 28 * day
  }

  first = time.date_of_epoch_day(from / day)
  time.date_round_trip_from_day(from / day)
  time.date_round_trip_from_day(to / day)
  if to < month_end(from) {
    time.epoch_day_round_trip(time.Date { ..first, day: first.day + to / day - from / day })
  } else if first.month < 12 {
    time.epoch_day_round_trip(time.Date { year: first.year, month: first.month + 1, day: 1 })
  } else {
    time.epoch_day_round_trip(time.Date { year: first.year + 1, month: 1, day: 1 })
  }
}
