// The Plan screen's lanes.
import ../helpers { at_time, chop, dinner, dish, seven, three_bakes }
import ../meal { Course, Step }
import ../sample
import ./scenes { roast, with_ana }
import ./tester { Tester, down, end_key, line_with }

test "the plan has a lane for every oven and cook" {
  var tester = Tester.new(sample.dinner(seven), at_time(14, 0))
  screen = tester.press("")
  for title in ["Oven 1", "Oven 2", "Ana", "Ben", "Chloe"] {
    expect screen.lines().any(line => line.starts_with(" {title} "))
  }

  expect screen.contains("On time for 19:00.") and screen.contains("A 180° Roast")
}

// The titles of the lanes in Ana's kitchen, from the top.
fn lane_titles(screen: Str) -> List<Text> {
  titles: List<Text> = ["Ana", "Oven 1", "Standing"]
  screen.lines().filter_map(line => titles.first_where(title => line.starts_with(" {title} ")))
}

test "a step that needs no cook or oven is in a last lane, which goes when it does" {
  beef = dish("Beef", 0, [roast(), Step { name: "Rest", minutes: 15 }])
  var tester = Tester.new(with_ana([beef]), at_time(14, 0))
  screen = tester.press("")
  expect lane_titles(screen) == ["Oven 1", "Ana", "Standing"]
  expect line_with(screen, "A Rest").starts_with(" Standing ")

  _ = tester.on_menu(:step(0, 1), "x")
  expect lane_titles(tester.press("1")) == ["Oven 1", "Ana"]
}

test "a block's length is its step's share of the time in view" {
  var tester =
    Tester.new(dinner(1, [], [dish("Slaw", 0, [chop(30), chop(10)])]), at_time(14, 0), (49, 12))
  expect line_with(tester.press(""), "Cook 1")
    == " Cook 1 A Chop                       ▕A Chop   ▕│"
}

test "lanes that don't fit scroll to the selected step" {
  var tester =
    Tester.new(dinner(30, [], List.filled(30, dish("Slaw", 0, [chop(30)]))), at_time(14, 0))
  expect not tester.press("").contains("Cook 30")
  expect tester.press(end_key).lines().any(line => line.starts_with(" Cook 30"))
}

test "the lanes mark each course, and run to the last" {
  var meal = three_bakes(pie_minutes: 45)
  meal.courses.push(Course { name: "Speeches", gap_minutes: 5 })
  meal.kitchen.cooks = ["Ana"]
  var tester = Tester.new(meal, at_time(16, 0))
  screen = tester.press("")
  expect line_with(screen, "19:45╷")
    == "            Starter 19:00╷                Main 19:45╷          Dessert 20:25╷  ╷"
  expect line_with(screen, "Ana")
    == " Ana    ·················│··························│·······················│··│"
}

test "the plan can be drawn at any size and zoom" (columns: u8, rows: u8, zooms: u8, downs: u8) {
  var tester = Tester.new(
    dinner(1, [2], [dish("Slaw", 0, [chop(1), chop(900)])]),
    at_time(14, 0),
    (columns, rows),
  )
  _ = tester.press("+".repeat(zooms % 6) + down.repeat(downs % 3))
}

test "courses can be drawn at any size and zoom" (columns: u8, rows: u8, zooms: u8, downs: u8) {
  var tester = Tester.new(three_bakes(pie_minutes: 45), at_time(16, 0), (columns, rows))
  _ = tester.press("+".repeat(zooms % 6) + down.repeat(downs % 3))
  _ = tester.press("2")
  _ = tester.press("3")
}
