// Whole services, from the first key to the last.
import random
import ../helpers { at_time, bake, chop, dinner, dish, in_courses, seven, shows_figures }
import ../meal { Meal }
import ../sample
import ./tester { Tester, clear, escape }

test "the README's example runs as shown, however long before dinner a new meal is opened" {
  opened = each(at_time(16, 0), at_time(9, 30, 15), at_time(16, 0, 1) - 86_400)
  var tester = Tester.new(Meal { ..sample.dinner(seven), dishes: [] }, opened)
  _ = tester.press("3" + "nPie\r" + "aRoll\t10\r" + "aBake\t30\t{clear}0\t180\r")
  screen = tester.press("nSalad\r" + "aToss\t5\r" + "1")
  running_order = [
    " Start Dish                   Step               Takes      With",
    " 18:15 A Pie                  Roll               10 min     Ana",
    " 18:25 A Pie                  Bake               30 min     Oven 1 at 180°",
    " 18:50 B Salad                Toss               5 min      Ben",
  ]
  expect screen.contains("On time for 19:00.") and screen.contains(running_order.join("\n"))

  expect tester.press("s").contains("Pie: Roll is started.") and tester.app.screen is :countdown
  late = tester.press("l")
  expect late.contains("Pie: Roll is running late.") and shows_figures(late, "15:00")
  expect tester.press("d").contains("Pie: Roll is done.")
  early = tester.press("s")
  expect early.contains("Pie: Bake is started in Oven 1.")
    and early.contains("Waiting too long: Pie")
  expect tester.press("u").contains("Undone: Pie: Bake is started in Oven 1.")
  expect tester.app.plan.bookings[1].slot.start == at_time(18, 25)
}

test "a plan that's followed exactly doesn't change" {
  var tester = Tester.new(sample.dinner(seven), at_time(14, 0))
  planned = tester.app.plan.bookings.map(booking => booking.slot)
  tester.follow_plan()
  expect tester.app.plan.bookings.map(booking => booking.slot) == planned
}

test "courses that are cooked just as planned don't change" {
  var rng = random.new(each(0..3))
  var tester = Tester.new(in_courses(sample.dinner(seven), 3, edit rng), at_time(14, 0))
  planned = tester.app.plan
  tester.follow_plan()
  cooked = tester.app.plan
  expect cooked.serve_times == planned.serve_times
  expect cooked.bookings.map(booking => booking.slot)
    == planned.bookings.map(booking => booking.slot)
}

test "a few seconds at each key doesn't make dinner late" {
  var tester = Tester.new(sample.dinner(seven), at_time(14, 0))
  tester.follow_plan(delay: 10)
  expect tester.app.plan.late_seconds(0) == 0 and tester.app.plan.overwaits().is_empty()
}

test "no keys or clicks cause a panic, and undo leads back to the start" (choices: List<(u8, u8)>) {
  meal = dinner(1, [2], [dish("Pie", 0, [chop(5), bake(9, 180)]), dish("Bun", 5, [bake(3, 220)])])
  var tester = Tester.new(meal, at_time(18, 40))
  _ = tester.press("")
  for (choice, seconds) in choices.first_items(40) {
    events = tester.session.active_events().filter(event => event != :key(:char('q'), :plain))
    tester.session.send_event(events[choice % events.size])
    _ = tester.wait(seconds)
  }

  _ = tester.press(escape)
  _ = tester.press("u".repeat(tester.app.changes.size))
  expect tester.app.plan.meal == meal
}
