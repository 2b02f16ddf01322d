// Recording a start or a finish afterwards, with `S` and `D`.
import random
import ../helpers { at_time, bake, chop, dinner, dish, seven, shows_figures, start_times }
import ../meal { Booking, Course, Dish, Slot, Step }
import ../sample
import ./scenes { roast, with_ana }
import ./tester { Tester, clear, down, escape, line_with, right }

// The sear was started at 17:45, and it's 18:10.
fn overrun_sear() -> Tester {
  var tester = Tester.new(
    with_ana([dish("Beef", 0, [Step { ..chop(15), name: "Sear" }, roast()])]),
    at_time(17, 45),
  )
  _ = tester.press("s")
  expect tester.wait(25 * 60).contains("Beef: Sear is running 10 min over.")
  tester
}

test "a finish is recorded afterwards on either screen, and one undo takes it back" {
  var tester = overrun_sear()
  before = tester.app.plan
  box = tester.press("{each("1", "2")}D")
  expect box.contains("Minutes ago") and box.contains("│ Beef: Sear")

  screen = tester.press("10\r")
  expect tester.progress(0)
    == :done(Slot { start: at_time(17, 45), end: at_time(18, 0), cooks: [0] })
  expect screen.contains("Beef: Sear was done at 18:00.") and not screen.contains("Minutes ago")
  expect tester.app.selected == 1 and screen.contains("Dinner will be 10 min late")
  _ = tester.press("u")
  expect tester.app.plan == before and tester.app.selected == 0
}

test "a finish from before the step started is refused, and the answer can be mended" {
  var tester = overrun_sear()
  before = tester.app.plan
  expect tester.press("D26\r").contains("│ Sear was started only 25 min ago.")
  expect tester.app.plan == before
  expect tester.press("{clear}25\r").contains("Beef: Sear was done at 17:45.")
}

test "a finish that's recorded afterwards puts the next course back on time" {
  soup = dish("Soup", 0, [Step { name: "Simmer", minutes: 20 }])
  var meal = with_ana([soup, Dish { ..dish("Pie", 0, [bake(25, 180)]), course: 1 }])
  meal.courses = [Course { name: "Starter" }, Course { name: "Main", gap_minutes: 30 }]
  var tester = Tester.new(meal, at_time(18, 40))
  _ = tester.press("s")
  expect tester.wait(24 * 60).contains("Starter 4 min late, at 19:04. Main 4 min late, at 19:34.")

  _ = tester.press("D4\r")
  expect tester.top(2) == ["Main 19:30  Now Wed 19:04:00", "Main on time for 19:30."]
  expect start_times(tester.app.plan) == "18:40 19:05"
  expect line_with(tester.press("3"), "── Starter").contains("planned 19:00")
}

test "a dish's wait counts from the finish that's recorded" {
  var tester = Tester.new(with_ana([dish("Soufflé", 2, [bake(20, 200)])]), at_time(18, 35))
  _ = tester.press("s")
  expect not tester.wait(23 * 60).contains("too long")
  expect tester.press("D3\r").contains("Waiting too long: Soufflé by 3 min.")
  expect tester.progress(0) == :done(Slot { start: at_time(18, 35), end: at_time(18, 55), oven: 0 })
}

test "while the timers are stopped, the minutes count back from the time on the screen" {
  var tester =
    Tester.new(dinner(2, [], List.filled(2, dish("Slaw", 60, [chop(30)]))), at_time(18, 0))
  _ = tester.press("s")
  _ = tester.wait(600)
  _ = tester.press("{right}s")
  tester.clock -= 3600
  tester.app.selected = 0
  expect tester.press("D4\r").contains("Slaw: Chop was done at 18:06.")
}

// It's 18:12, and the beef hasn't been marked.
fn forgotten_beef() -> Tester {
  var tester = Tester.new(with_ana([dish("Beef", 0, [roast()])]), at_time(18, 12))
  expect tester.press("").contains("Dinner will be 12 min late")
  tester
}

test "a start is recorded afterwards, and one undo takes it back" {
  var tester = forgotten_beef()
  screen = tester.press("S12\r")
  expect tester.progress(0) == :underway(Slot { start: at_time(18, 0), end: seven, oven: 0 })
  expect screen.contains("UNDERWAY") and shows_figures(screen, "48:00")
  expect screen.contains("On time for 19:00.")
    and screen.contains("Roast was started at 18:00 in Oven 1.")
  expect tester.press("u").contains("Dinner will be 12 min late") and tester.progress(0) == :waiting
}

test "a finish and the next step's start are recorded one after the other" {
  var tester = overrun_sear()
  _ = tester.press("D10\r")
  expect tester.press("S11\r").contains("│ Sear was done only 10 min ago.")
  screen = tester.press("{clear}10\r")
  expect shows_figures(screen, "50:00") and screen.contains("On time for 19:00.")
}

test "a step whose time had run out when its start was recorded is running over" {
  var tester = Tester.new(
    with_ana([dish("Rice", 30, [Step { name: "Simmer", minutes: 20 }])]),
    at_time(18, 50),
  )
  expect shows_figures(tester.press("S25\r"), "+5:00") and tester.timer_colors() == [:red]
  expect tester.progress(0) == :underway(Slot { start: at_time(18, 25), end: at_time(18, 45) })
  expect tester.press("D5\r").contains("Everything is ready for 19:00.")
  expect tester.progress(0) == :done(Slot { start: at_time(18, 25), end: at_time(18, 45) })
}

test "a box only has the fields that its step and its mark need" {
  rice = dish("Rice", 30, [Step { name: "Simmer", minutes: 20 }])
  var tester = Tester.new(with_ana([rice]), at_time(18, 50))
  start_box = tester.press("S")
  expect start_box.contains("│ › Minutes ago") and start_box.contains("│   Done")
  expect not start_box.contains("│   Oven") and start_box.contains("tab moves on")
  expect tester.press("25\t5\r").contains("Everything is ready for 19:00.")

  finish_box = tester.press("u" + "S25\r" + "D")
  expect finish_box.contains("│ › Minutes ago") and not finish_box.contains("│   Done")
  expect not finish_box.contains("│   Oven") and not finish_box.contains("tab")
}

test "only a whole number of minutes from 1 to 999 is taken, and Esc marks nothing" {
  var tester = forgotten_beef()
  before = tester.app.plan
  screen = tester.press("S{each("0", "1000", "2.5", "", "-3", "1 2", "q", "9".repeat(30))}\r")
  expect screen.contains("│ Minutes ago has to be a whole number from 1 to 999.")
  expect not tester.press(escape).contains("Minutes ago")
  expect not tester.press("S12").contains("whole number")
  _ = tester.press(escape)
  expect tester.app.plan == before and tester.app.changes.is_empty()

  minutes = each(1, 999)
  _ = tester.press("S{minutes}\r")
  expect tester.app.plan.bookings[0].slot.start == tester.clock - minutes * 60
}

test "S and D are refused at once, as s and d are, if it isn't the step's turn" {
  var tester = Tester.new(
    with_ana([
      dish("Pie", 0, [chop(5), bake(9, 180)]),
      dish("Slaw", 0, [chop(5)]),
      dish("Beef", 0, [roast()]),
      dish("Bun", 0, [bake(5, 200)]),
      dish("Dip", 0, [chop(5)]),
    ]),
    at_time(18, 12),
  )
  for (at, key) in [(5, "s"), (5, "d"), (0, "s"), (3, "s")] {
    tester.app.selected = at
    _ = tester.press(key)
  }

  before = tester.app.plan
  (at, key, reason) = each(
    (4, "D", "Bake hasn't been started."),
    (5, "D", "Chop is already done."),
    (3, "S", "Roast has already been started."),
    (1, "S", "Chop has to be done first."),
  )

  // The box does open for a step whose cook or oven is busy now.
  for busy in [2, 4] {
    expect tester.press_on(busy, "S").contains("Minutes ago")
    _ = tester.press(escape)
  }

  tester.app.selected = at
  screen = tester.press(key)
  expect screen.lines().has(" {reason}") and tester.app.plan == before
  expect tester.press(key.lower_ascii()) == screen
}

test "S and D do nothing on the menu, or with no steps" {
  var tester = if each(true, false) {
    forgotten_beef()
  } else {
    Tester.new(with_ana([]), at_time(18, 12))
  }

  screen = tester.press(if tester.app.plan.bookings.is_empty() { "2" } else { "3" })
  expect tester.press("SD") == screen
}

test "the minutes count back from Enter, and the step is no longer put off" {
  var tester = forgotten_beef()
  expect tester.press("l").contains("put off until 18:17")
  _ = tester.press("S")
  _ = tester.wait(30)
  screen = tester.press("12\r")
  expect tester.progress(0)
    == :underway(Slot { start: at_time(18, 0, 30), end: seven + 30, oven: 0 })
  expect screen.contains("Dinner will be 30 s late")
    and screen.contains("started at 18:00:30 in Oven 1.")
}

test "the mark goes on the step that the box names, though the countdowns have come up meanwhile" {
  soup = dish("Soup", 0, [Step { name: "Simmer", minutes: 50 }])
  rice = dish("Rice", 60, [Step { name: "Steam", minutes: 20 }])
  var tester = Tester.new(dinner(0, [], [soup, rice]), at_time(18, 4))
  _ = tester.press("{down}S1")
  screen = tester.wait(60)
  expect screen.contains("UNDERWAY") and screen.contains("│ Rice: Steam")
  expect tester.press("0\r").contains("Rice: Steam was started at 17:55.")
  expect tester.progress(0) == :waiting
  _ = tester.press("u")
  expect tester.app.selected == 1
}

test "at 80 by 24 both screens list S and D with the other keys" {
  var tester = Tester.new(sample.dinner(seven), at_time(14, 0))
  keys = "s start  d done  l 5 min late  t time  u undo  q quit  S/D ago"
  expect tester.press("1").lines().last_items(2) == [
    " ↑ ↓ choose a step. ▸ is underway, ✓ is done and ▼ is now. S/D backdate a mark.",
    " + zoom  - out  {keys}",
  ]
  expect tester.press("2").lines().last_items(2)
    == [" ↑ ↓ ← → choose the step to mark. S and D backdate a start or a finish.", " {keys}"]
}

// It's 18:12. Ana seared the beef with no marks, and began the salad at 18:10.
fn forgotten_sear() -> Tester {
  beef = dish("Beef", 0, [Step { ..chop(15), name: "Sear" }, roast()])
  var tester = Tester.new(with_ana([beef, dish("Salad", 60, [chop(10)])]), at_time(14, 0))
  _ = tester.wait_until(at_time(17, 45))
  _ = tester.wait_until(at_time(18, 10))
  _ = tester.press_on(2, "s")
  _ = tester.wait(120)
  tester.app.selected = 0
  tester
}

test "a step is recorded with its start and end, though its cook has moved on" {
  var tester = forgotten_sear()
  before = tester.app.plan.meal
  expect tester.press("S27\t12\r").contains("Beef: Sear was started at 17:45 and done at 18:00.")
  expect tester.progress(0)
    == :done(Slot { start: at_time(17, 45), end: at_time(18, 0), cooks: [0] })

  screen = tester.press_on(1, "S12\r")
  expect shows_figures(screen, "48:00") and screen.contains("On time for 19:00.")
  _ = tester.press("uu")
  expect tester.app.plan.meal == before
}

test "a start and an end that don't fit are refused, and the box stays open" {
  var tester = forgotten_sear()
  before = tester.app.plan.meal
  (end, reason) = each(
    ("", "Too few cooks have been free for all of that time."),
    ("1", "Too few cooks have been free for all of that time."),
    ("28", "Sear can't have been done before it was started."),
    (each("0", "1000", "x"), "Done has to be blank, or a whole number from 1 to 999."),
  )

  expect tester.press("S27\t{end}\r").contains("│ {reason}") and tester.app.plan.meal == before
}

test "any step of a meal that was cooked can be recorded afterwards, just as it happened" {
  set_time_limit(120s)
  seed = each(0..6)
  var rng = random.new(seed)
  meal = if seed == 0 { sample.dinner(seven) } else { helpers.random_dinner(edit rng, 6) }
  var service = Tester.new(meal, at_time(14, 0))
  service.follow_plan(until: at_time(21, 0))
  cooked = service.app.plan
  for at, booking in cooked.bookings {
    Booking { task, slot } = booking
    var unmarked = copy cooked.meal
    for edit step in unmarked.dishes[task.dish].steps[task.position..] { step.progress = :waiting }

    var tester = Tester.new(unmarked, at_time(21, 0))
    (start, end) = ((tester.clock - slot.start) / 60, (tester.clock - slot.end) / 60)
    oven: Text = if slot.oven is some(used) { "\t{clear}{used + 1}" } else { "" }
    _ = tester.press_on(at, "S{start}\t{end}{oven}\r")
    expect tester.progress(at) is :done(recorded)
      and (recorded.start, recorded.end, recorded.oven) == (slot.start, slot.end, slot.oven)
  }
}
