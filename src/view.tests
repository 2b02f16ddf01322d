// A Session runs the view with no terminal.
import zone { Zone }
import ./helpers { before_seven, chop, dinner, dish, seven }
import ./meal { Meal }
import ./plan { Plan }
import ./sample

const down = "\x1b[B"
const end_key = "\x1b[F"

type Tester { app: App, session: ui.Session, clock: Time }

fn Tester.new(meal: Meal, minutes_left: Int, size: (Int, Int) = (80, 24)) -> Tester {
  clock = before_seven(minutes_left)
  Tester {
    app: App.new(Plan.new(meal, clock), Zone.new_utc()),
    session: ui.Session.new(size),
    clock,
  }
}

// Types the keys, and returns the screen.
fn Tester.press(edit self, keys: Str) -> Text {
  @session.send_keys(keys)
  frame =
    @session.render((edit provider) => with ui.View = edit provider { show(edit @app, @clock) })
  frame.text()
}

fn line_with(screen: Str, text: Str) -> Text {
  screen.lines().first_where(line => line.contains(text)) else panic("{text} isn't in\n{screen}")
}

test "the plan has a lane for every oven and cook" {
  var tester = Tester.new(sample.dinner(seven), 300)
  screen = tester.press("")
  for title in ["Oven 1", "Oven 2", "Ana", "Ben", "Chloe"] {
    expect screen.lines().any(line => line.starts_with(" {title} "))
  }

  expect screen.contains("On time for 19:00.") and screen.contains("A 180° Roast")
}

test "a late plan says how late and why" {
  var tester = Tester.new(sample.dinner(seven), 60)
  expect line_with(tester.press(""), "Dinner will be 1 h 10 min late, at 20:10.")
    .contains("has yet to")
}

test "a block's length is its step's share of the time in view" {
  var tester = Tester.new(dinner(1, [], [dish("Slaw", 0, [chop(30), chop(10)])]), 300, (49, 12))
  expect line_with(tester.press(""), "Cook 1")
    == " Cook 1 A Chop                       ▕A Chop   ▕│"
}

test "lanes that don't fit scroll to the selected step" {
  var tester = Tester.new(dinner(30, [], List.filled(30, dish("Slaw", 0, [chop(30)]))), 300)
  expect not tester.press("").contains("Cook 30")
  expect tester.press(end_key).lines().any(line => line.starts_with(" Cook 30"))
}

test "the plan can be drawn at any size and zoom" (columns: u8, rows: u8, zooms: u8, downs: u8) {
  var tester =
    Tester.new(dinner(1, [2], [dish("Slaw", 0, [chop(1), chop(900)])]), 300, (columns, rows))
  _ = tester.press("+".repeat(zooms % 6) + down.repeat(downs % 3))
}
