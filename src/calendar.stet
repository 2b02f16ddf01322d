// Finds serving times on the local clock.
import time { Date, TimeOfDay }
import zone { LocalTime, Zone }
import ./meal { Time }

pub fn date_of(local: Zone, time: Time) -> Date { local.to_local(Moment.from_seconds(time)).date }

// If the clocks change, a time that comes twice is the first, and one that's skipped comes after
// the jump.
pub fn at(local: Zone, date: Date, time: TimeOfDay) -> Time {
  match local.to_moment(LocalTime { date, time }) {
    :unique(moment) | :ambiguous(moment, _) | :skipped(_, moment) => moment.seconds()
  }
}

// The first time, from `from` on, that the clock shows this.
pub fn next(local: Zone, time: TimeOfDay, from: Time) -> Time {
  today = date_of(local, from)
  if at(local, today, time) >= from { return at(local, today, time) }
  at(local, today.plus_days(1) else panic("the clock is at the end of the calendar"), time)
}

// Reads a time on the 24-hour clock, such as 19:00, or one such as 7pm or 7:30 pm.
pub fn parse_time(text: Str) -> TimeOfDay? {
  lower = text.lower_ascii()
  is_afternoon = lower.ends_with("pm")
  has_suffix = is_afternoon or lower.ends_with("am")
  (hours, minutes) = (if has_suffix { lower[..lower.size - 2] } else { lower[..] }).trim().cut(':')
  hour = try Size.of(try hours.parse_digits(10))

  // A bare 7 could be morning or evening.
  minute_digits = minutes else if has_suffix { "00" } else { return none }
  minute = try Size.of(try minute_digits.parse_digits(10))
  if minute_digits.size != 2 or (has_suffix and not (1 <= hour <= 12)) { return none }
  TimeOfDay.of(
    if has_suffix {
      hour % 12 + if is_afternoon { 12 } else { 0 }
    } else {
      hour
    },
    minute,
    0,
  )
}
