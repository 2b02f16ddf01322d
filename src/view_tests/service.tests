// Whole services, from the first key to the last.
import random
import ../helpers { at_time, bake, chop, dinner, dish, in_courses, seven }
import ../sample
import ./tester { Tester, escape }

test "a plan that's followed exactly doesn't change" {
  var tester = Tester.new(sample.dinner(seven), at_time(14, 0))
  planned = tester.app.plan.bookings.map(booking => booking.slot)
  tester.follow_plan()
  expect tester.app.plan.bookings.map(booking => booking.slot) == planned
}

test "courses that are cooked just as planned don't change" {
  var rng = random.new(each(0..3))
  var tester = Tester.new(in_courses(sample.dinner(seven), 3, edit rng), at_time(14, 0))
  planned = tester.app.plan
  tester.follow_plan()
  cooked = tester.app.plan
  expect cooked.serve_times == planned.serve_times
  expect cooked.bookings.map(booking => booking.slot)
    == planned.bookings.map(booking => booking.slot)
}

test "a few seconds at each key doesn't make dinner late" {
  var tester = Tester.new(sample.dinner(seven), at_time(14, 0))
  tester.follow_plan(delay: 10)
  expect tester.app.plan.late_seconds(0) == 0 and tester.app.plan.overwaits().is_empty()
}

test "no keys or clicks cause a panic, and undo leads back to the start" (choices: List<(u8, u8)>) {
  meal = dinner(1, [2], [dish("Pie", 0, [chop(5), bake(9, 180)]), dish("Bun", 5, [bake(3, 220)])])
  var tester = Tester.new(meal, at_time(18, 40))
  _ = tester.press("")
  for (choice, seconds) in choices.first_items(40) {
    events = tester.session.active_events().filter(event => event != :key(:char('q'), :plain))
    tester.session.send_event(events[choice % events.size])
    _ = tester.wait(seconds)
  }

  _ = tester.press(escape)
  _ = tester.press("u".repeat(tester.app.changes.size))
  expect tester.app.plan.meal == meal
}
