// What `s` does when a step's oven is busy.
import random
import extra/term_ui as ui
import ../helpers { at_time, bake, chop, dinner, dish, in_courses, press }
import ../marks
import ../meal { Course, Positive, Step }
import ../rules
import ../wording
import ./scenes { baking, gratin_behind_tart, tart_behind_rolls }
import ./tester { Card, Tester, down, escape, left, line_with, right }

const tart_offer = " Oven 1 is busy. Oven 2 makes dinner 50 min late. Press s again to use it."

test "it takes a second press to put the tart in the roast's oven" {
  var tester = tart_behind_rolls()
  unmarked = tester.app.plan.meal
  screen = tester.press("s")
  expect tester.app.plan.meal == unmarked and screen.contains("Dinner will be 2 s late")
  expect screen.lines().has(tart_offer)

  started = tester.press("s")
  expect tester.started_in(1) == 2 and started.contains("Dinner will be 50 min late")
  expect not started.contains("s again")
  expect tester.press("u").contains("Dinner will be 2 s late") and tester.app.plan.meal == unmarked
}

test "after any other key, or once the message has gone, I'm asked again" {
  var tester = tart_behind_rolls()
  unmarked = tester.app.plan.meal
  _ = tester.press("s")
  screen = if each(true, false) {
    tester.press(each("2", "1", "z", "S", "\t", "\r", escape, right, down, "t"))
  } else {
    tester.wait(6)
  }

  expect not screen.contains("s again")
  if tester.app.form is not none { _ = tester.press(escape) }
  tester.app.selected = 1
  expect tester.press("s").contains("s again") and tester.app.plan.meal == unmarked
}

test "once the rolls are marked done, one press starts the tart in their oven" {
  var tester = tart_behind_rolls()
  expect tester.press("s{left}d").contains("Rolls: Bake is done.")
  _ = tester.wait(3)
  expect tester.press("s").contains("Dinner will be 5 s late") and tester.started_in(1) == 1
}

test "choosing another step with the mouse withdraws the offer" {
  var tester = tart_behind_rolls()
  _ = tester.press("1")
  tester.app.selected = 1
  screen = tester.press("s")
  expect screen.lines().has(tart_offer)
  row = screen.lines().find_where(line => line.contains("C Roast")) else panic("it's listed")
  expect not tester.press("\x1b[<0;10;{row + 1}M").contains("s again") and tester.app.selected == 3
}

test "an offer with long numbers is whole at 80 columns" {
  ham = dish("Ham", 99_999, [bake(99_999, 160)])
  ox = dish("Ox", 99_999, [bake(99_999, 220, racks: 2)])
  var tester = Tester.new(
    dinner(0, [1, 2], [baking("Rolls", 99_999, 200, at_time(17, 50)), ham, ox]),
    at_time(18, 0),
  )
  words = tester.press("{right}s").words().list().join(" ")
  expect words.contains(
    "Oven 1 is busy. Oven 2 makes dinner 3332 h 18 min late. Press s again to use it."
  )
}

test "a start in another oven asks first, and names the first course that it would make later" {
  var meal = tart_behind_rolls().app.plan.meal
  meal.serve_at = at_time(18, 30)
  meal.courses = ["Bread", "Main", "Cheese"].map(name => Course { name })
  for at in 1..3 { meal.dishes[at].course = 1 }
  var tester = Tester.new(meal, at_time(18, 0))
  _ = tester.wait(2)
  expect tester.press("{right}s").lines().has(tart_offer.replace("dinner", "Main"))
  expect tester.app.plan.meal == meal
  expect tester.press("s").contains("Bread on time for 18:30. Main 50 min late")
}

test "s asks before it takes another oven, even one that costs no time" {
  var tester = gratin_behind_tart()
  (gratin, unmarked) = (tester.app.selected, tester.app.plan.meal)
  expect tester.press("s").lines().has(" Oven 2 is busy. Oven 1 has room. Press s again to use it.")
  expect tester.app.plan.meal == unmarked

  is_accepted = each(true, false)
  if not is_accepted { _ = tester.press_on(tester.step("Apple tart: Bake"), "d") }
  _ = tester.press_on(gratin, "s")
  expect tester.started_in(gratin) == if is_accepted { 1 } else { 2 }
}

test "the oven that's offered isn't one that a NOW card needs" {
  dishes = [
    baking("Rolls", 60, 200, at_time(18, 20)),
    dish("Tart", 0, [bake(30, 160)]),
    dish("Pie", 0, [bake(30, 180, racks: 2)]),
    dish("Flan", 0, [bake(25, 220, racks: 3)]),
  ]
  var tester = Tester.new(dinner(0, [1, 2, 3], dishes), at_time(18, 29))
  unmarked = tester.app.plan.meal
  _ = tester.wait_until(at_time(18, 30, 10))
  expect tester.card(2) == Card { is_now: true, detail: "Oven 2 at 180°" }
  expect tester.card(1) == Card { is_now: false, detail: "Oven 1 isn't free." }

  offer = " Oven 1 is busy. Oven 3 makes dinner 26 min late. Press s again to use it."
  expect tester.press_on(1, "s").lines().has(offer) and tester.app.plan.meal == unmarked
  _ = tester.press("s")
  expect tester.started_in(1) == 3
}

// The oven that the screen gives for the chosen step.
fn Tester.shown_oven(edit self) -> Size? {
  if @app.screen is :countdown { return @card(@app.selected).oven() }
  Card { is_now: false, detail: ui.highlighted_text(@frame()).lines().last() else "" }.oven()
}

// Presses s on the chosen step, and again after a pause if it asks. Returns whether it asked.
fn Tester.start_chosen(edit self, pause_seconds: Int) -> Bool {
  shown = @shown_oven()
  (before, at) = (@app.plan, @app.selected)
  var started = copy before
  press(edit started, at, :started, @clock) catch _ { return false }
  named = shown else panic("a step can be started, but the screen gives no oven for it")

  had_room = @could_hold(named, [at])
  screen = @press("s")
  if had_room {
    started.call_steps(@clock)
    expect @started_in(at) == named + 1 and @app.plan == started
    return false
  }

  expect @app.plan == before
  message = line_with(screen, "Press s again")
  taken = @app.notice?.offer?.oven else panic("it asked")
  expect message.contains("Oven {named + 1} is busy. Oven {taken + 1} ")

  started = copy before
  started.mark(at, :started(marks.Start { oven: taken }), @clock)
  later = List
    .filled_by(before.serve_times.size, course => Size(course))
    .first_where(course => started.serve_times[course] > before.serve_times[course])
  expect message.contains(" late") == (later is not none)
  if later is some(course) {
    name = before.meal.courses[course].name.replace("Dinner", "dinner")
    expect message.contains("{name} {wording.span(started.late_seconds(course))} late")
  }

  // However the plan has changed by then, the step goes where the message says.
  @clock += pause_seconds
  expect @press("").contains(message)
  _ = @press("s")
  expect @started_in(at) == taken + 1
  true
}

test "the second press takes the oven that was offered, though the plan has since found another" {
  dishes = [
    baking("Rolls", 60, 250, at_time(17, 50)),
    dish("Ham", 10, [bake(20, 190, racks: 2)]),
    dish("Flan", 60, [bake(50, 160)]),
    dish("Toast", 10, [Step { ..bake(10, 190), hands: 1 }]),
    dish("Pie", 10, [bake(30, 190)]),
    dish("Souffle", 0, [bake(10, 190)]),
  ]
  var tester = Tester.new(dinner(1, [1, 2, 1], dishes), at_time(18, 0))
  tester.app.selected = 2
  expect tester.start_chosen(5) and tester.started_in(2) == 2
  _ = tester.press("u")
  expect tester.app.plan.bookings[2].slot.oven == 2
}

test "a step that isn't due is asked about, even if the oven could be spared at its planned time" {
  ham = dish("Ham", 60, [Step { ..bake(50, 220, racks: 2), hands: 1 }, chop(10)])
  meal = dinner(
    1,
    [1, 2],
    [baking("Rolls", 0, 250, at_time(17, 50)), ham, dish("Flan", 60, [bake(10, 160), chop(10)])],
  )
  var tester = Tester.new(meal, at_time(18, 0))
  _ = tester.wait(2)
  tester.app.selected = 3
  var moved = copy tester.app.plan.bookings
  moved[3].slot.oven = 1
  expect rules.is_safe(meal.kitchen, moved) and tester.start_chosen(0)
}

test "a start takes two presses just when the oven that the screen gives has no room" {
  set_time_limit(120s)
  course_count = each(1, 3)
  var times_asked = 0
  for seed in 0..100 {
    var rng = random.new(seed)
    dishes = List.filled_by(6, _ => {
      heat = bake(Positive(5 * rng.between(1, 6)), 160 + 30 * rng.below(3), rng.between(1, 2))
      dish("Pie", [0, 60][rng.below(2)], [heat])
    })

    var tester =
      Tester.new(in_courses(dinner(0, [1, 2, 2], dishes), course_count, edit rng), at_time(18, 30))
    for _ in 0..12 {
      _ = tester.wait([0, 2, 300, 900][rng.below(4)])
      _ = tester.press(["1", "2"][rng.below(2)])
      agenda = tester.app.plan.agenda()
      if agenda.is_empty() { break }
      tester.app.selected = agenda[rng.below(agenda.size)]
      if tester.app.plan.bookings[tester.app.selected].task.step.has_started() {
        _ = tester.press("d")
      } else if tester.start_chosen([0, 5, 900][rng.below(3)]) {
        times_asked += 1
      }
    }
  }

  expect times_asked >= 10
}
