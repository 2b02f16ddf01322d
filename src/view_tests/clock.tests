// A clock that's set back, and the ends of the calendar.
import ../helpers { at_time, bake, chop, dinner, dish, pie, shows_figures }
import ../meal { Step }
import ../plan { Plan }
import ../wording
import ./tester { Tester, clear }

test "while the clock is behind the last mark, each screen says that the timers are stopped" {
  beans = dish("Beans", 60, [Step { name: "Boil", minutes: 10 }])
  var tester = Tester.new(dinner(0, [], [beans]), at_time(18, 0))
  _ = tester.press("s")
  started = tester.app.plan.meal
  tester.clock = at_time(17, 1)

  // It's quit and opened again.
  if each(false, true) { tester = Tester.new(started, at_time(17, 1)) }

  for key in ["1", "3", "2"] {
    expect tester.press(key)
      .lines()
      .has(" The clock was set back. The timers are stopped until 18:00.")
  }

  expect shows_figures(tester.wait(30), "10:00")
  screen = tester.wait(at_time(18, 0, 1) - tester.clock)
  expect shows_figures(screen, "9:59") and not screen.contains("set back")
  expect tester.app.plan.meal == started
}

test "the warning gives the day and the second, where they matter" {
  var tester = Tester.new(pie(), at_time(18, 20))
  _ = tester.wait(45)
  _ = tester.press("s")
  tester.clock -= 1
  expect tester.press("").contains("stopped until 18:20:45.")
  tester.clock -= 86_400
  expect tester.press("")
    .lines()
    .has(" The clock was set back. The timers are stopped until 18:20:45 on 6 Jan 2027.")
}

test "whatever is pressed and however the clock jumps, I'm warned just when time stands still" (
  turns: List<(u8, u8)>,
) {
  meal = dinner(1, [2], [dish("Pie", 0, [chop(5), bake(9, 180)]), dish("Bun", 5, [bake(3, 220)])])
  var tester = Tester.new(meal, at_time(18, 50))
  _ = tester.press("s")
  jumps = [-2, -1, 0, 1, 600, -3600, 3600, -86_400, 86_400]
  for (choice, jump) in turns.first_items(30) {
    events = tester.session.active_events().filter(event => event != :key(:char('q'), :plain))
    tester.session.send_event(events[choice % events.size])
    _ = tester.press("")
    marked = tester.app.plan.meal

    tester.clock += jumps[jump % jumps.size]
    (screen, now) = (tester.press(""), tester.app.now)
    _ = tester.wait(1)
    expect screen.contains("The clock was set back.") == (tester.app.now == now)
    expect screen.contains("stopped until {wording.clock(tester.app.local, now)}")
      == (tester.app.now == now)
    expect tester.app.plan.meal == marked
  }
}

test "dinner at either end of the calendar can be shown, and marked only within it" {
  var tester = Tester.new(pie(), at_time(14, 0))
  expect tester.press("t\t{clear}1969-12-31\r").contains("years 1970 to 9999")
  expect tester.press("{clear}1970-01-01\r").contains("Dinner will be")
  expect tester.press("t{clear}23:59\t{clear}9999-12-31\r").contains("On time for 23:59.")
  expect tester.press("l".repeat(10)).contains("impossible times")
  _ = tester.press("2s1")
  expect Plan.new(tester.app.plan.meal, tester.clock) succeeds
}
