// Finds serving times on the local clock.
import time { Date, TimeOfDay }
import zone { LocalTime, Zone }
import ./meal { Time }

pub fn date_of(local: Zone, time: Time) -> Date { local.to_local(Moment.from_seconds(time)).date }

// If the clocks change, a time that comes twice is the first, and one that's skipped comes after
// the jump.
pub fn at(local: Zone, date: Date, time: TimeOfDay) -> Time {
  match local.to_moment(LocalTime { date, time }) {
    :unique(moment) | :ambiguous(moment, _) | :skipped(_, moment) => moment.seconds()
  }
}

// The first time, from `from` on, that the clock shows this.
pub fn next(local: Zone, time: TimeOfDay, from: Time) -> Time {
  today = date_of(local, from)
  if at(local, today, time) >= from { return at(local, today, time) }
  at(local, today.plus_days(1) else panic("the clock is at the end of the calendar"), time)
}
