// The Countdown screen: when it comes up, its timers, and which cards it shows.
import ../helpers { at_time, chop, dinner, dish, pie, shows_figures }
import ../meal { Positive, Step }
import ../screens/palette
import ./tester { Tester, down, left, right, selected_card }

test "the countdowns come up by themselves before the first step, but only once" {
  var tester = Tester.new(pie(), at_time(18, 14))
  expect not tester.wait(59).contains("UNDERWAY")
  expect shows_figures(tester.wait(1), "5:00")
  _ = tester.press("1")
  expect not tester.wait(60).contains("UNDERWAY")
}

test "a meal that's opened with under five minutes to go stays on its Plan screen" {
  var tester = Tester.new(pie(), at_time(18, 16))
  for _ in 0..10 { expect not tester.wait(60).contains("UNDERWAY") }
  expect tester.press("s").contains("UNDERWAY")
}

test "the step that I choose is the one that's started, however long I take" {
  soup = dish("Soup", 0, [Step { name: "Simmer", minutes: 50 }])
  rice = dish("Rice", 0, [Step { name: "Steam", minutes: 20 }])
  var tester = Tester.new(dinner(0, [], [soup, rice]), at_time(18, 0))
  (screen_key, seconds) = each(("2", 2), ("2", 3600), ("1", 2))
  _ = tester.press("{screen_key}{down}")
  _ = tester.wait(seconds)
  expect tester.press("s").contains("Rice: Steam is started.")
  expect tester.app.plan.meal.tasks().map(task => task.step.has_started()) == [false, true]
}

test "one key starts a step, makes it late and finishes it" {
  var tester = Tester.new(pie(), at_time(18, 20))
  expect shows_figures(tester.press("2"), "NOW")
  expect tester.press("s").contains("Pie: Chop is started.")
  expect shows_figures(tester.wait(75), "8:45")

  screen = tester.press("l")
  expect shows_figures(screen, "13:45") and screen.contains("5 min late, at 19:05.")
  expect tester.wait(525).contains("5 min late")
  expect tester.press("d").contains("On time for 19:00.")

  _ = tester.press("s")
  _ = tester.wait(1800)
  expect tester.press("d").contains("Everything is ready for 19:00.")
}

test "a step that overruns counts up, and the next says what it's waiting for" {
  var tester = Tester.new(pie(), at_time(18, 20))
  _ = tester.press("s")
  screen = tester.wait(630)
  expect shows_figures(screen, "+0:30") and screen.contains("Chop has to be done")
  expect tester.press("{right}s").contains("Chop has to be done first.")
  expect not tester.wait(6).contains("Chop has to be done first.")
}

test "a timer turns red as its time runs out, and stays red until it's given more" {
  meal = dinner(1, [], [dish("Slaw", 60, [chop(10)])])
  var tester = Tester.new(meal, at_time(18, 0), each((80, 24), (120, 30)))
  _ = tester.press("s")
  expect tester.timer_colors() == [:usual]
  expect tester.wait(599).contains("18:09:59") and tester.timer_colors() == [:yellow]
  expect tester.wait(1).contains("18:10:00") and tester.timer_colors() == [:red]
  expect tester.wait(300).contains("18:15:00") and tester.timer_colors() == [:red]
  _ = tester.press("l")
  expect tester.timer_colors() == [:usual]
}

test "undo takes marks back, one at a time" {
  var tester = Tester.new(pie(), at_time(18, 20))
  _ = tester.press("s")
  started = tester.app.plan.meal
  expect tester.press("du").contains("Undone: Pie: Chop is done.")
  expect tester.app.plan.meal == started
  expect tester.press("uu").contains("nothing to undo") and tester.app.plan.meal == pie()
}

test "putting one step off doesn't hide another that's due" {
  dishes = [dish("Slaw", 60, [chop(30)]), dish("Soup", 60, [chop(30)])]
  salads = List.filled(4, dish("Salad", 60, [chop(28)]))
  var tester = Tester.new(dinner(6, [], dishes + salads), at_time(18, 20))
  screen = tester.press("2l")
  expect selected_card(screen).contains("Slaw")
  expect screen.contains("Soup") and shows_figures(screen, "NOW")
}

test "whatever is pressed, the countdowns show the chosen step and each column's first" (
  presses: List<(u8, u8)>,
  is_large: Bool,
) {
  dishes = List.filled_by(10, at => dish("Slaw", 60, [chop(Positive(20 + at))]))
  var tester =
    Tester.new(dinner(10, [], dishes), at_time(18, 20), if is_large { (120, 30) } else { (80, 24) })
  _ = tester.press("2")
  keys: List<Text> = ["s", "s{right}", "d", "l", down, down.repeat(5), left, right]
  for (key, seconds) in presses.first_items(15) {
    _ = tester.press(keys[key % keys.size])
    screen = tester.wait(seconds % 20)
    plan = tester.app.plan
    for _, column in plan.agenda().group_by(at => plan.bookings[at].task.step.has_started()) {
      for at in column.filter(each => each == column[0] or each == tester.app.selected) {
        expect screen.contains("{palette.letter(at)} Slaw")
      }
    }
  }
}

test "the countdowns can be drawn at any size" (columns: u8, rows: u8, downs: u8) {
  var tester = Tester.new(
    dinner(9, [], List.filled(4, dish("Slaw", 0, [chop(5)]))),
    at_time(18, 55),
    (columns, rows),
  )
  _ = tester.press("ss" + down.repeat(downs % 3))
}
