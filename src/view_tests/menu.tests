// The Menu screen, and editing dishes, steps and the serving time.
import ../helpers { at_time, bake, dinner, dish, pie, seven, start_times }
import ../meal { Meal, Step }
import ../sample
import ../screens/palette
import ./tester { Tester, clear, down, end_key, escape, line_with, right }

test "the menu lists what each step needs" {
  var tester = Tester.new(sample.dinner(seven), at_time(14, 0))
  screen = tester.press("3")
  expect line_with(screen, "Kitchen").contains("Ana, Ben, Chloe · oven racks: 3, 2")
  expect line_with(screen, "Roast beef").contains("can wait 15 min")
  expect screen.contains("1 h 20 min  2 racks at 180°")
}

test "a dish that the warning has no room for is still said to wait too long" {
  var meal = sample.dinner(seven)
  for edit food in meal.dishes { food.steps = [Step { name: "Cool", minutes: 1 }] }
  var tester = Tester.new(meal, at_time(18, 19))
  screen = tester.press("2" + "s{right}".repeat(9))
  expect screen.contains("Waiting too long: Roast beef by 25 min")
    and not screen.contains("gravy by")
  expect line_with(tester.press("3"), "G Red wine gravy").contains("waits 20 min too long")
}

test "however many dishes wait too long, the menu says which and by how much" (limits: List<u8>) {
  dishes = limits.first_items(15)
    .map(limit => dish("Jelly", limit % 60, [Step { name: "Cool", minutes: 1 }]))

  // They're all ready 40 minutes before dinner.
  var tester = Tester.new(dinner(0, [], dishes), at_time(18, 19))
  _ = tester.press("2" + "s{right}".repeat(dishes.size) + "3{down}")
  for at, food in dishes {
    screen = tester.press(down.repeat(2))
    (_, warning) = line_with(screen, "{palette.letter(at)} Jelly").cut_text("waits ")
    if food.wait_minutes < 40 {
      expect warning is some(text) and text.starts_with("{40 - food.wait_minutes} min too long")
    } else {
      expect warning is none
    }
  }
}

fn step_names(tester: Tester) -> List<Text> {
  tester.app.plan.meal.tasks().map(task => task.step.name)
}

test "steps are moved and removed, and that can be undone" {
  var tester = Tester.new(pie(), at_time(14, 0))
  _ = tester.press("3{end_key}[")
  expect step_names(tester) == ["Bake", "Chop"]
  expect tester.press("[").contains("can't move any further")
  expect tester.press("x").contains("Bake is removed.") and step_names(tester) == ["Chop"]
  _ = tester.press("uu")
  expect tester.app.plan.meal == pie()
}

test "a step that has started can't be moved, passed or removed until the marks are cleared" {
  var tester = Tester.new(pie(), at_time(18, 20))
  _ = tester.press("s3")
  keys = each("{end_key}[", "{down.repeat(4)}]", "{down.repeat(4)}x")
  expect tester.press(keys).contains("Chop has started, so it can't be changed.")
  expect step_names(tester) == ["Chop", "Bake"]
  _ = tester.press("C")
  expect tester.app.plan.meal == pie()
}

test "a key that doesn't suit the chosen line says so, and leaves nothing to undo" {
  var tester = Tester.new(pie(), at_time(14, 0))
  expect tester.on_menu(:serving, "]").lines().has(" Only a dish or a step can be moved.")
  expect tester.on_menu(:kitchen, "x")
    .lines()
    .has(" Only a course, a dish or a step can be removed.")
  expect tester.on_menu(:course(0), "a")
    .lines()
    .has(" Choose a dish first, or press n for a new one.")
  expect tester.press("u").lines().has(" There's nothing to undo.")
}

test "a dish is entered from nothing, and planned" {
  var tester = Tester.new(dinner(1, [1], []), at_time(14, 0))
  _ = tester.press("3nPie\t{clear}0\r" + "aChop\t10\r" + "aBake\t30\t{clear}0\t180\r")
  expect tester.app.plan.meal == pie()
  expect line_with(tester.press("1"), "18:20 A Pie").contains("Chop")
}

test "a form that's refused stays open, at the field that's wrong" {
  var tester = Tester.new(pie(), at_time(14, 0))
  expect tester.press("3{end_key}aSlice\r").contains("Minutes has to be a whole number")
  expect tester.session.focused_name() == "Minutes"
  expect tester.press("5\t{clear}2\r").contains("Pie: Slice needs more cooks")
  expect not tester.press(escape).contains("New step") and tester.app.plan.meal == pie()
}

test "a step can't be put in ahead of one that has started" {
  var tester = Tester.new(pie(), at_time(18, 20))
  _ = tester.press("sds3{down.repeat(4)}")
  expect tester.press("aSalt\t1\r").contains("Pie: Bake has started, so nothing can go before it.")
}

test "dinner can be moved during service, and what has started stays" {
  var tester = Tester.new(pie(), at_time(18, 20))
  _ = tester.press("s")
  started = tester.app.plan.bookings[0]
  expect tester.press("t{clear}7:30pm\r").contains("On time for 19:30.")
  expect tester.app.plan.bookings[0] == started and tester.app.plan.bookings[1].slot.start == seven
}

test "moving dinner from tomorrow to today cancels a put-off, and one undo brings both back" {
  tomorrow = seven + 86_400
  meal = Meal { ..dinner(0, [1], [dish("Pie", 10, [bake(30, 180)])]), serve_at: tomorrow }
  var tester = Tester.new(meal, at_time(17, 0))
  expect tester.press("").contains("18:25 A Pie") and tester.press("l").contains("18:30 A Pie")
  put_off = tester.app.plan.meal

  screen = tester.press("t\t{clear}2027-01-06\r")
  expect screen.contains("On time for 19:00.")
    and tester.app.plan.bookings[0].slot.start == at_time(18, 25)
  expect screen.contains("Serving time is saved. The put-off is cancelled.")

  expect tester.press("u").contains("18:30 A Pie") and tester.app.plan.meal == put_off
  expect not tester.press("t{clear}19:01\r").contains("cancelled")
  expect tester.app.plan.meal == Meal { ..put_off, serve_at: tomorrow + 60 }
  expect tester.app.plan.bookings[0].slot.start == tomorrow - 30 * 60
}

test "an earlier serving time says how many put-offs it cancels, and one undo brings them all back" {
  dishes = [dish("Pie", 0, [bake(30, 180)]), dish("Gratin", 0, [bake(30, 180)])]
  var tester = Tester.new(dinner(0, [2], dishes), at_time(14, 0))
  for at in 0..2 { _ = tester.press_on(at, "l") }
  put_off = tester.app.plan.meal
  expect put_off.count_put_offs() == 2 and put_off.serve_at == seven

  screen = tester.press("t{clear}18:45\r")
  expect screen.lines().has(" Serving time is saved. 2 put-offs are cancelled.")
  expect start_times(tester.app.plan) == "18:15 18:15"
  expect tester.press("u").contains("Dinner will be 10 min late")
    and tester.app.plan.meal == put_off
}
