import ./helpers { seven }

const seven_pm = TimeOfDay { hour: 19, minute: 0, second: 0, ms: 0 }

test "the next seven o'clock is today's until that has passed" {
  expect next(Zone.new_utc(), seven_pm, seven) == seven
  expect next(Zone.new_utc(), seven_pm, seven + 1) == seven + 86_400
}

test "the day that the clocks go forward is an hour short" {
  london = zone.parse_posix("GMT0BST,M3.5.0/1,M10.5.0") else panic("that's a valid rule")
  eve = at(london, Date { year: 2027, month: 3, day: 27 }, seven_pm)
  expect next(london, seven_pm, eve + 1) - eve == 23 * 3600
}

expect parse_time(each("19:00", "7pm", "7 PM", "7:00pm")) == seven_pm

expect parse_time("12am") == TimeOfDay.of(0, 0, 0)
  and parse_time("12:30pm") == TimeOfDay.of(12, 30, 0)

expect parse_time(each("", "7", "pm", "13pm", "0am", "24:00", "7:5", "7:60", "-1:00", "é")) is none
