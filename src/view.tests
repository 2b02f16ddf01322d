// A Session runs the view with no terminal.
import random
import zone { Zone }
import ./edits { Item }
import ./helpers {
  bake, before_seven, chop, costs_no_more_than, course_times, dinner, dish, in_courses, seven,
  shows_figures, soup_and_beef, start_times, three_bakes,
}
import ./meal { Booking, Task, Count, Course, Dish, Kitchen, Meal, Positive, Progress, Slot, Step }
import ./plan { Plan, due_at }
import ./rules
import ./sample

const down = "\x1b[B"
const left = "\x1b[D"
const right = "\x1b[C"
const clear = "\x15"
const escape = "\x1b"
const end_key = "\x1b[F"

type Tester { app: App, session: ui.Session, clock: Time }

fn Tester.new(meal: Meal, minutes_left: Int, size: (Int, Int) = (80, 24)) -> Tester {
  clock = before_seven(minutes_left)
  Tester {
    app: App.new(Plan.new(meal, clock), Zone.new_utc()),
    session: ui.Session.new(size),
    clock,
  }
}

// Types the keys, and returns the screen.
fn Tester.press(edit self, keys: Str) -> Text {
  @session.send_keys(keys)
  @frame().text()
}

fn Tester.frame(edit self) -> tui.Frame {
  @session.render((edit provider) => with ui.View = edit provider { show(edit @app, @clock) })
}

fn line_with(screen: Str, text: Str) -> Text {
  screen.lines().first_where(line => line.contains(text)) else panic("{text} isn't in\n{screen}")
}

test "the plan has a lane for every oven and cook" {
  var tester = Tester.new(sample.dinner(seven), 300)
  screen = tester.press("")
  for title in ["Oven 1", "Oven 2", "Ana", "Ben", "Chloe"] {
    expect screen.lines().any(line => line.starts_with(" {title} "))
  }

  expect screen.contains("On time for 19:00.") and screen.contains("A 180° Roast")
}

test "a late plan says how late and why" {
  var tester = Tester.new(sample.dinner(seven), 60)
  expect line_with(tester.press(""), "Dinner will be 1 h 10 min late, at 20:10.")
    .contains("has yet to")
}

test "a block's length is its step's share of the time in view" {
  var tester = Tester.new(dinner(1, [], [dish("Slaw", 0, [chop(30), chop(10)])]), 300, (49, 12))
  expect line_with(tester.press(""), "Cook 1")
    == " Cook 1 A Chop                       ▕A Chop   ▕│"
}

test "lanes that don't fit scroll to the selected step" {
  var tester = Tester.new(dinner(30, [], List.filled(30, dish("Slaw", 0, [chop(30)]))), 300)
  expect not tester.press("").contains("Cook 30")
  expect tester.press(end_key).lines().any(line => line.starts_with(" Cook 30"))
}

test "the plan can be drawn at any size and zoom" (columns: u8, rows: u8, zooms: u8, downs: u8) {
  var tester =
    Tester.new(dinner(1, [2], [dish("Slaw", 0, [chop(1), chop(900)])]), 300, (columns, rows))
  _ = tester.press("+".repeat(zooms % 6) + down.repeat(downs % 3))
}

fn Tester.wait(edit self, seconds: Int) -> Text {
  @clock += seconds
  @session.advance(1s * seconds)
  @press("")
}

fn pie() -> Meal { dinner(1, [1], [dish("Pie", 0, [chop(10), bake(30, 180)])]) }

test "the countdowns come up by themselves before the first step, but only once" {
  var tester = Tester.new(pie(), 46)
  expect not tester.wait(59).contains("UNDERWAY")
  expect shows_figures(tester.wait(1), "5:00")
  _ = tester.press("1")
  expect not tester.wait(60).contains("UNDERWAY")
}

test "a meal that's opened with under five minutes to go stays on its Plan screen" {
  var tester = Tester.new(pie(), 44)
  for _ in 0..10 { expect not tester.wait(60).contains("UNDERWAY") }
  expect tester.press("s").contains("UNDERWAY")
}

test "the step that I choose is the one that's started, however long I take" {
  soup = dish("Soup", 0, [Step { name: "Simmer", minutes: 50 }])
  rice = dish("Rice", 0, [Step { name: "Steam", minutes: 20 }])
  var tester = Tester.new(dinner(0, [], [soup, rice]), 60)
  (screen_key, seconds) = each(("2", 2), ("2", 3600), ("1", 2))
  _ = tester.press("{screen_key}{down}")
  _ = tester.wait(seconds)
  expect tester.press("s").contains("Rice: Steam is started.")
  expect tester.app.plan.meal.tasks().map(task => task.step.has_started()) == [false, true]
}

test "one key starts a step, makes it late and finishes it" {
  var tester = Tester.new(pie(), 40)
  expect shows_figures(tester.press("2"), "NOW")
  expect tester.press("s").contains("Pie: Chop is started.")
  expect shows_figures(tester.wait(75), "8:45")

  screen = tester.press("l")
  expect shows_figures(screen, "13:45") and screen.contains("5 min late, at 19:05.")
  expect tester.wait(525).contains("5 min late")
  expect tester.press("d").contains("On time for 19:00.")

  _ = tester.press("s")
  _ = tester.wait(1800)
  expect tester.press("d").contains("Everything is ready for 19:00.")
}

test "a step that overruns counts up, and the next says what it's waiting for" {
  var tester = Tester.new(pie(), 40)
  _ = tester.press("s")
  screen = tester.wait(630)
  expect shows_figures(screen, "+0:30") and screen.contains("Chop has to be done")
  expect tester.press("{right}s").contains("Chop has to be done first.")
  expect not tester.wait(6).contains("Chop has to be done first.")
}

// The colors of the large figures, each given once.
fn Tester.timer_colors(edit self) -> List<tui.Color> {
  var colors = List<tui.Color>()
  for row in @frame().runs() {
    for run in row {
      if run.text.contains("█") { colors.push_unique(run.style.color) }
    }
  }

  colors
}

test "a timer turns red as its time runs out, and stays red until it's given more" {
  meal = dinner(1, [], [dish("Slaw", 60, [chop(10)])])
  var tester = Tester.new(meal, 60, each((80, 24), (120, 30)))
  _ = tester.press("s")
  expect tester.timer_colors() == [:usual]
  expect tester.wait(599).contains("18:09:59") and tester.timer_colors() == [:yellow]
  expect tester.wait(1).contains("18:10:00") and tester.timer_colors() == [:red]
  expect tester.wait(300).contains("18:15:00") and tester.timer_colors() == [:red]
  _ = tester.press("l")
  expect tester.timer_colors() == [:usual]
}

test "undo takes marks back, one at a time" {
  var tester = Tester.new(pie(), 40)
  _ = tester.press("s")
  started = tester.app.plan.meal
  expect tester.press("du").contains("Undone: Pie: Chop is done.")
  expect tester.app.plan.meal == started
  expect tester.press("uu").contains("nothing to undo") and tester.app.plan.meal == pie()
}

test "the countdowns can be drawn at any size" (columns: u8, rows: u8, downs: u8) {
  var tester =
    Tester.new(dinner(9, [], List.filled(4, dish("Slaw", 0, [chop(5)]))), 5, (columns, rows))
  _ = tester.press("ss" + down.repeat(downs % 3))
}

test "a step that's due names a cook who is really free" {
  dishes = [dish("Slaw", 0, [chop(10), chop(10)]), dish("Eggs", 0, [chop(10)])]
  var tester = Tester.new(dinner(2, [], dishes), 20)
  _ = tester.press("s")
  screen = tester.wait(610)
  expect shows_figures(screen, "NOW")
    and screen.count("Cook 1") == 1
    and screen.count("Cook 2") == 1
}

// The buns are due in the first oven at 18:05, but the toast is still in it.
fn overrun_toast(other_dishes: List<Dish>) -> Tester {
  slot = Slot { start: before_seven(60), end: before_seven(55), oven: 0 }
  toast = dish("Toast", 60, [Step { ..bake(5, 250), progress: :underway(slot) }])
  meal = dinner(0, [1, 2], [toast, dish("Buns", 0, [bake(55, 200)])] + other_dishes)
  var tester = Tester.new(meal, 55)
  expect tester.wait(1).contains("1 s late")
  tester
}

test "a step isn't called into an oven that another dish is about to need" {
  var tester = overrun_toast([dish("Roast", 0, [bake(50, 180, racks: 2)])])
  screen = tester.press("")
  expect not shows_figures(screen, "NOW") and screen.contains("Oven 1 isn't free.")

  // The caterer may still choose to.
  expect tester.press("{right}ss").contains("Dinner will be 51 min late")
}

test "a step whose oven is busy is called into one that can be spared" {
  var tester = overrun_toast([])
  screen = tester.press("")
  expect shows_figures(screen, "NOW") and screen.contains("Oven 2 at 200°")

  // It stays there, on both screens, once its first oven is free.
  _ = tester.press("d")
  expect tester.card(1) == Card { is_now: true, detail: "Oven 2 at 200°" }
  expect line_with(tester.press("1"), "18:05 B Buns").contains("Oven 2 at 200°")
}

fn selected_card(screen: Str) -> Text {
  screen.lines().filter(line => line.contains("▌")).join("\n")
}

test "starting whatever the screen says to start now never makes dinner later" {
  set_time_limit(120s)
  var rng = random.new(each(0..12))
  dishes = List.filled_by(7, _ => {
    heat = bake(Positive(5 * rng.between(1, 6)), 160 + 30 * rng.below(3), rng.between(1, 2))
    dish("Pie", 60, if rng.chance(0.5) { [heat] } else { [chop(5), heat] })
  })

  var tester = Tester.new(dinner(2, [1, 2, 1], dishes), 50)
  _ = tester.press("2")
  while tester.app.plan.agenda().first() is some(next) {
    booking = tester.app.plan.bookings[next]
    _ = tester.wait(max((due_at(booking) else 0) - tester.clock, 0) + rng.below(3))
    for at in tester.app.plan.agenda() {
      if tester.app.plan.bookings[at].task.step.has_started() { continue }
      tester.app.selected = at
      if not shows_figures(selected_card(tester.press("")), "NOW") { continue }
      var started = copy tester.app.plan
      started.mark(at, :started, tester.clock)
      expect costs_no_more_than(0, tester.app.plan, started)
    }

    tester.app.go_to(:countdown)
    is_underway = tester.app.plan.bookings[tester.app.selected].task.step.has_started()
    _ = tester.press(if is_underway { "d" } else { "s" })
  }
}

// They went into the first oven at 17:50 for ten minutes, and haven't been marked done.
fn rolls(wait_minutes: Count, degrees: Positive) -> Dish {
  slot = Slot { start: before_seven(70), end: before_seven(60), oven: 0 }
  dish("Rolls", wait_minutes, [Step { ..bake(10, degrees), progress: :underway(slot) }])
}

// It's 18:00:02, and the tart is chosen. It's due in the rolls' oven, and the roast is about to
// need the other.
fn tart_behind_rolls() -> Tester {
  tart = dish("Tart", 0, [bake(50, 160), Step { name: "Cool", minutes: 10 }])
  roast = dish("Roast", 0, [bake(59, 220, racks: 2)])
  var tester = Tester.new(dinner(0, [1, 2], [rolls(120, 200), tart, roast]), 60)
  _ = tester.wait(2)
  card = selected_card(tester.press(right))
  expect card.contains("B Tart") and card.contains("Oven 1 isn't free.")
  tester
}

// The oven that a step has been started in, counting from one as the screen does.
fn Tester.started_in(self, at: Size) -> Int? {
  :underway(slot) = @app.plan.bookings[at].task.step.progress else return none
  slot.oven.map(oven => oven + 1)
}

const tart_offer = " Oven 1 is busy. Oven 2 makes dinner 50 min late. Press s again to use it."

test "it takes a second press to put the tart in the roast's oven" {
  var tester = tart_behind_rolls()
  unmarked = tester.app.plan.meal
  screen = tester.press("s")
  expect tester.app.plan.meal == unmarked and screen.contains("Dinner will be 2 s late")
  expect screen.lines().has(tart_offer)

  started = tester.press("s")
  expect tester.started_in(1) == 2 and started.contains("Dinner will be 50 min late")
  expect not started.contains("s again")
  expect tester.press("u").contains("Dinner will be 2 s late") and tester.app.plan.meal == unmarked
}

test "after any other key, or once the message has gone, I'm asked again" {
  var tester = tart_behind_rolls()
  unmarked = tester.app.plan.meal
  _ = tester.press("s")
  screen = if each(true, false) {
    tester.press(each("2", "1", "z", "S", "\t", "\r", escape, right, down, "t"))
  } else {
    tester.wait(6)
  }

  expect not screen.contains("s again")
  if tester.app.form is not none or tester.app.question is not none { _ = tester.press(escape) }
  tester.app.selected = 1
  expect tester.press("s").contains("s again") and tester.app.plan.meal == unmarked
}

test "once the rolls are marked done, one press starts the tart in their oven" {
  var tester = tart_behind_rolls()
  expect tester.press("s{left}d").contains("Rolls: Bake is done.")
  _ = tester.wait(3)
  expect tester.press("s").contains("Dinner will be 5 s late") and tester.started_in(1) == 1
}

test "choosing another step with the mouse withdraws the offer" {
  var tester = tart_behind_rolls()
  _ = tester.press("1")
  tester.app.selected = 1
  screen = tester.press("s")
  expect screen.lines().has(tart_offer)
  row = screen.lines().find_where(line => line.contains("C Roast")) else panic("it's listed")
  expect not tester.press("\x1b[<0;10;{row + 1}M").contains("s again") and tester.app.selected == 3
}

test "an offer with long numbers is whole at 80 columns" {
  ham = dish("Ham", 99_999, [bake(99_999, 160)])
  ox = dish("Ox", 99_999, [bake(99_999, 220, racks: 2)])
  var tester = Tester.new(dinner(0, [1, 2], [rolls(99_999, 200), ham, ox]), 60)
  words = tester.press("{right}s").words().list().join(" ")
  expect words.contains(
    "Oven 1 is busy. Oven 2 makes dinner 3332 h 18 min late. Press s again to use it."
  )
}

// The oven that the screen gives for the chosen step.
fn Tester.shown_oven(edit self) -> Size? {
  if @app.screen is :countdown { return @card(@app.selected).oven() }
  Card { is_now: false, detail: ui.highlighted_text(@frame()).lines().last() else "" }.oven()
}

// Presses s on the chosen step, and again after a pause if it asks. Returns whether it asked.
fn Tester.start_chosen(edit self, pause_seconds: Int) -> Bool {
  shown = @shown_oven()
  (before, at) = (@app.plan, @app.selected)
  var started = copy before
  started.mark(at, :started, @clock) catch _ { return false }
  named = shown else panic("a step can be started, but the screen gives no oven for it")

  had_room = @could_hold(named, [at])
  screen = @press("s")
  if had_room {
    started.call_steps(@clock)
    expect @started_in(at) == named + 1 and @app.plan == started
    return false
  }

  expect @app.plan == before
  message = line_with(screen, "Press s again")
  taken = @app.notice?.offer?.oven else panic("it asked")
  expect message.contains("Oven {named + 1} is busy. Oven {taken + 1} ")

  started = copy before
  started.mark(at, :started, @clock, marks.Details { oven: taken })
  later = List
    .filled_by(before.serve_times.size, course => Size(course))
    .first_where(course => started.serve_times[course] > before.serve_times[course])
  expect message.contains(" late") == (later is not none)
  if later is some(course) {
    name = before.meal.courses[course].name.replace("Dinner", "dinner")
    expect message.contains("{name} {wording.span(started.late_seconds(course))} late")
  }

  // However the plan has changed by then, the step goes where the message says.
  @clock += pause_seconds
  expect @press("").contains(message)
  _ = @press("s")
  expect @started_in(at) == taken + 1
  true
}

test "the second press takes the oven that was offered, though the plan has since found another" {
  dishes = [
    rolls(60, 250),
    dish("Ham", 10, [bake(20, 190, racks: 2)]),
    dish("Flan", 60, [bake(50, 160)]),
    dish("Toast", 10, [Step { ..bake(10, 190), hands: 1 }]),
    dish("Pie", 10, [bake(30, 190)]),
    dish("Souffle", 0, [bake(10, 190)]),
  ]
  var tester = Tester.new(dinner(1, [1, 2, 1], dishes), 60)
  tester.app.selected = 2
  expect tester.start_chosen(5) and tester.started_in(2) == 2
  _ = tester.press("u")
  expect tester.app.plan.bookings[2].slot.oven == 2
}

test "a step that isn't due is asked about, even if the oven could be spared at its planned time" {
  ham = dish("Ham", 60, [Step { ..bake(50, 220, racks: 2), hands: 1 }, chop(10)])
  meal = dinner(1, [1, 2], [rolls(0, 250), ham, dish("Flan", 60, [bake(10, 160), chop(10)])])
  var tester = Tester.new(meal, 60)
  _ = tester.wait(2)
  tester.app.selected = 3
  var moved = copy tester.app.plan.bookings
  moved[3].slot.oven = 1
  expect rules.is_safe(meal.kitchen, moved) and tester.start_chosen(0)
}

test "a start takes two presses just when the oven that the screen gives has no room" {
  set_time_limit(120s)
  course_count = each(1, 3)
  var times_asked = 0
  for seed in 0..100 {
    var rng = random.new(seed)
    dishes = List.filled_by(6, _ => {
      heat = bake(Positive(5 * rng.between(1, 6)), 160 + 30 * rng.below(3), rng.between(1, 2))
      dish("Pie", [0, 60][rng.below(2)], [heat])
    })

    var tester = Tester.new(in_courses(dinner(0, [1, 2, 2], dishes), course_count, edit rng), 30)
    for _ in 0..12 {
      _ = tester.wait([0, 2, 300, 900][rng.below(4)])
      _ = tester.press(["1", "2"][rng.below(2)])
      agenda = tester.app.plan.agenda()
      if agenda.is_empty() { break }
      tester.app.selected = agenda[rng.below(agenda.size)]
      if tester.app.plan.bookings[tester.app.selected].task.step.has_started() {
        _ = tester.press("d")
      } else if tester.start_chosen([0, 5, 900][rng.below(3)]) {
        times_asked += 1
      }
    }
  }

  expect times_asked >= 10
}

test "putting one step off doesn't hide another that's due" {
  dishes = [dish("Slaw", 60, [chop(30)]), dish("Soup", 60, [chop(30)])]
  salads = List.filled(4, dish("Salad", 60, [chop(28)]))
  var tester = Tester.new(dinner(6, [], dishes + salads), 40)
  screen = tester.press("2l")
  expect selected_card(screen).contains("Slaw")
  expect screen.contains("Soup") and shows_figures(screen, "NOW")
}

test "whatever is pressed, the countdowns show the chosen step and each column's first" (
  presses: List<(u8, u8)>,
  is_large: Bool,
) {
  dishes = List.filled_by(10, at => dish("Slaw", 60, [chop(Positive(20 + at))]))
  var tester = Tester.new(dinner(10, [], dishes), 40, if is_large { (120, 30) } else { (80, 24) })
  _ = tester.press("2")
  keys: List<Text> = ["s", "s{right}", "d", "l", down, down.repeat(5), left, right]
  for (key, seconds) in presses.first_items(15) {
    _ = tester.press(keys[key % keys.size])
    screen = tester.wait(seconds % 20)
    plan = tester.app.plan
    for _, column in plan.agenda().group_by(at => plan.bookings[at].task.step.has_started()) {
      for at in column.filter(each => each == column[0] or each == tester.app.selected) {
        expect screen.contains("{palette.letter(at)} Slaw")
      }
    }
  }
}

// All the cooks bake a pie for half an hour, which only the last of the ovens can hold.
fn pie_for(cooks: [Text], oven_count: Size, degrees: Positive) -> Meal {
  step = Step { ..bake(30, degrees, racks: 2), hands: cooks.size }
  ovens = List.filled_by(oven_count, at => Positive(if at + 1 == oven_count { 2 } else { 1 }))
  Meal { serve_at: seven, kitchen: Kitchen { cooks, ovens }, dishes: [dish("Pie", 0, [step])] }
}

test "the running order and the card give the cook, the oven and its heat, all whole" {
  var tester = Tester.new(pie_for(["Chloe"], 1, 180), 60)
  expect line_with(tester.press("1"), "18:30 A Pie").ends_with("Chloe, Oven 1 180°")
  expect ui.highlighted_text(tester.frame()).contains("Chloe, Oven 1 180°")
  expect selected_card(tester.press("2")).ends_with("Chloe, Oven 1 180°")
}

test "three cooks' names are cut before the heat is" {
  (size, in_row, on_card) = each(
    ((80, 24), "Ana, B… Oven 1 180°", "Ana, Be… Oven 1 180°"),
    ((100, 30), "Ana, Ben, Ch… Oven 1 180°", "Ana, Ben, Chloe, Oven 1 180°"),
    ((120, 30), "Ana, Ben, Chloe, Oven 1 at 180°", "Ana, Ben,… Oven 1 180°"),
  )

  var tester = Tester.new(pie_for(["Ana", "Ben", "Chloe"], 1, 180), 60, size)
  expect line_with(tester.press("1"), "18:30 A Pie").ends_with(in_row)
  expect selected_card(tester.press("2")).contains(on_card)
}

test "a card that's waiting for an oven gives the heat whole" {
  (size, reason) = each(
    ((80, 24), "No room at 180°."),
    ((100, 30), "No oven has room at 180°."),
    ((120, 30), "No room at 180°."),
  )

  meal = dinner(0, [1], [rolls(120, 200), dish("Pie", 0, [bake(60, 180)])])
  var tester = Tester.new(meal, 60, size)
  expect selected_card(tester.press(right)).contains(reason)
  expect tester.press("s").lines().has(" No oven has room at 180°.")
}

// The oven is whole. So are the names, unless they're shown to be cut and the line is full.
fn expect_whole_oven(line: Str, cooks: [Text], oven: Str, heat: Str, last_column: Int) {
  (before, some(after)) = line.cut_text(oven) else panic("{oven} isn't in {line}")
  names = cooks.join(", ")
  if names.is_empty() or before.ends_with("{names}, ") or before.ends_with("{names} ") {
    expect after.starts_with(" {heat}") or after.starts_with(" at {heat}")
  } else {
    expect before.ends_with("… ") and after.starts_with(" {heat}")

    // A wide character may leave one column unused.
    expect tui.display_width("{before}{oven} {heat}") >= last_column - 1
  }
}

test "at any size and with any cooks, the oven's number and heat are whole" (
  name_sizes: List<u8>,
  extra: (u8, u8),
  degrees: Positive,
) {
  letters: List<Text> = ["a", "é", "花"]
  cooks = name_sizes.first_items(4).map(size => "K{letters[size % 3].repeat(size % 11)}")
  (columns, rows) = (80 + extra.0 % 100, 24 + extra.1 % 20)
  oven_count = each(1, 12, 100)
  (oven, heat) = ("Oven {oven_count}", "{degrees}°")
  var tester = Tester.new(pie_for(cooks, oven_count, degrees), 31, (columns, rows))
  expect_whole_oven(line_with(tester.press("1"), "18:30 A Pie"), cooks, oven, heat, columns - 1)

  // The step is next, then due, and then underway.
  expect_whole_oven(line_with(tester.press("2"), "Oven"), cooks, oven, heat, columns)
  expect_whole_oven(line_with(tester.wait(60), "Oven"), cooks, oven, heat, columns)
  expect_whole_oven(line_with(tester.press("s"), "Oven"), cooks, oven, heat, columns / 2)
}

fn step_names(tester: Tester) -> List<Text> {
  tester.app.plan.meal.tasks().map(task => task.step.name)
}

test "the menu lists what each step needs" {
  var tester = Tester.new(sample.dinner(seven), 300)
  screen = tester.press("3")
  expect line_with(screen, "Kitchen").contains("Ana, Ben, Chloe · oven racks: 3, 2")
  expect line_with(screen, "Roast beef").contains("can wait 15 min")
  expect screen.contains("1 h 20 min  2 racks at 180°")
}

test "a dish that the warning has no room for is still said to wait too long" {
  var meal = sample.dinner(seven)
  for edit course in meal.dishes { course.steps = [Step { name: "Cool", minutes: 1 }] }
  var tester = Tester.new(meal, 41)
  screen = tester.press("2" + "s{right}".repeat(9))
  expect screen.contains("Waiting too long: Roast beef by 25 min")
    and not screen.contains("gravy by")
  expect line_with(tester.press("3"), "G Red wine gravy").contains("waits 20 min too long")
}

test "however many dishes wait too long, the menu says which and by how much" (limits: List<u8>) {
  dishes = limits.first_items(15)
    .map(limit => dish("Jelly", limit % 60, [Step { name: "Cool", minutes: 1 }]))

  // They're all ready 40 minutes before dinner.
  var tester = Tester.new(dinner(0, [], dishes), 41)
  _ = tester.press("2" + "s{right}".repeat(dishes.size) + "3{down}")
  for at, course in dishes {
    screen = tester.press(down.repeat(2))
    (_, warning) = line_with(screen, "{palette.letter(at)} Jelly").cut_text("waits ")
    if course.wait_minutes < 40 {
      expect warning is some(text) and text.starts_with("{40 - course.wait_minutes} min too long")
    } else {
      expect warning is none
    }
  }
}

test "steps are moved and removed, and that can be undone" {
  var tester = Tester.new(pie(), 300)
  _ = tester.press("3{end_key}[")
  expect step_names(tester) == ["Bake", "Chop"]
  expect tester.press("[").contains("can't move any further")
  expect tester.press("x").contains("Bake is removed.") and step_names(tester) == ["Chop"]
  _ = tester.press("uu")
  expect tester.app.plan.meal == pie()
}

test "a step that has started can't be moved, passed or removed until the marks are cleared" {
  var tester = Tester.new(pie(), 40)
  _ = tester.press("s3")
  keys = each("{end_key}[", "{down.repeat(4)}]", "{down.repeat(4)}x")
  expect tester.press(keys).contains("Chop has started, so it can't be changed.")
  expect step_names(tester) == ["Chop", "Bake"]
  _ = tester.press("C")
  expect tester.app.plan.meal == pie()
}

test "a dish is entered from nothing, and planned" {
  var tester = Tester.new(dinner(1, [1], []), 300)
  _ = tester.press("3nPie\t{clear}0\r" + "aChop\t10\r" + "aBake\t30\t{clear}0\t180\r")
  expect tester.app.plan.meal == pie()
  expect line_with(tester.press("1"), "18:20 A Pie").contains("Chop")
}

test "a form that's refused stays open, at the field that's wrong" {
  var tester = Tester.new(pie(), 300)
  expect tester.press("3{end_key}aSlice\r").contains("Minutes has to be a whole number")
  expect tester.session.focused_name() == "Minutes"
  expect tester.press("5\t{clear}2\r").contains("Pie: Slice needs more cooks")
  expect not tester.press(escape).contains("New step") and tester.app.plan.meal == pie()
}

test "a step can't be put in ahead of one that has started" {
  var tester = Tester.new(pie(), 40)
  _ = tester.press("sds3{down.repeat(4)}")
  expect tester.press("aSalt\t1\r").contains("Pie: Bake has started, so nothing can go before it.")
}

test "dinner can be moved during service, and what has started stays" {
  var tester = Tester.new(pie(), 40)
  _ = tester.press("s")
  started = tester.app.plan.bookings[0]
  expect tester.press("t{clear}7:30pm\r").contains("On time for 19:30.")
  expect tester.app.plan.bookings[0] == started and tester.app.plan.bookings[1].slot.start == seven
}

test "moving dinner from tomorrow to today cancels a put-off, and one undo brings both back" {
  tomorrow = seven + 86_400
  meal = Meal { ..dinner(0, [1], [dish("Pie", 10, [bake(30, 180)])]), serve_at: tomorrow }
  var tester = Tester.new(meal, 120)
  expect tester.press("").contains("18:25 A Pie") and tester.press("l").contains("18:30 A Pie")
  put_off = tester.app.plan.meal

  screen = tester.press("t\t{clear}2027-01-06\r")
  expect screen.contains("On time for 19:00.")
    and tester.app.plan.bookings[0].slot.start == before_seven(35)
  expect screen.contains("Serving time is saved. The put-off is cancelled.")

  expect tester.press("u").contains("18:30 A Pie") and tester.app.plan.meal == put_off
  expect not tester.press("t{clear}19:01\r").contains("cancelled")
  expect tester.app.plan.meal == Meal { ..put_off, serve_at: tomorrow + 60 }
  expect tester.app.plan.bookings[0].slot.start == tomorrow - 30 * 60
}

test "while the clock is behind the last mark, each screen says that the timers are stopped" {
  beans = dish("Beans", 60, [Step { name: "Boil", minutes: 10 }])
  var tester = Tester.new(dinner(0, [], [beans]), 60)
  _ = tester.press("s")
  started = tester.app.plan.meal
  tester.clock = before_seven(119)
  if each(false, true) { tester = Tester.new(started, 119) }  // It's quit and opened again.

  for key in ["1", "3", "2"] {
    expect tester.press(key)
      .lines()
      .has(" The clock was set back. The timers are stopped until 18:00.")
  }

  expect shows_figures(tester.wait(30), "10:00")
  screen = tester.wait(before_seven(60) + 1 - tester.clock)
  expect shows_figures(screen, "9:59") and not screen.contains("set back")
  expect tester.app.plan.meal == started
}

test "the warning gives the day and the second, where they matter" {
  var tester = Tester.new(pie(), 40)
  _ = tester.wait(45)
  _ = tester.press("s")
  tester.clock -= 1
  expect tester.press("").contains("stopped until 18:20:45.")
  tester.clock -= 86_400
  expect tester.press("")
    .lines()
    .has(" The clock was set back. The timers are stopped until 18:20:45 on 6 Jan 2027.")
}

test "whatever is pressed and however the clock jumps, I'm warned just when time stands still" (
  turns: List<(u8, u8)>,
) {
  meal = dinner(1, [2], [dish("Pie", 0, [chop(5), bake(9, 180)]), dish("Bun", 5, [bake(3, 220)])])
  var tester = Tester.new(meal, 10)
  _ = tester.press("s")
  jumps = [-2, -1, 0, 1, 600, -3600, 3600, -86_400, 86_400]
  for (choice, jump) in turns.first_items(30) {
    events = tester.session.active_events().filter(event => event != :key(:char('q'), :plain))
    tester.session.send_event(events[choice % events.size])
    _ = tester.press("")
    marked = tester.app.plan.meal

    tester.clock += jumps[jump % jumps.size]
    (screen, now) = (tester.press(""), tester.app.now)
    _ = tester.wait(1)
    expect screen.contains("The clock was set back.") == (tester.app.now == now)
    expect screen.contains("stopped until {wording.clock(tester.app.local, now)}")
      == (tester.app.now == now)
    expect tester.app.plan.meal == marked
  }
}

test "no keys or clicks cause a panic, and undo leads back to the start" (choices: List<(u8, u8)>) {
  meal = dinner(1, [2], [dish("Pie", 0, [chop(5), bake(9, 180)]), dish("Bun", 5, [bake(3, 220)])])
  var tester = Tester.new(meal, 20)
  _ = tester.press("")
  for (choice, seconds) in choices.first_items(40) {
    events = tester.session.active_events().filter(event => event != :key(:char('q'), :plain))
    tester.session.send_event(events[choice % events.size])
    _ = tester.wait(seconds)
  }

  _ = tester.press(escape)
  _ = tester.press("u".repeat(tester.app.changes.size))
  expect tester.app.plan.meal == meal
}

test "dinner at either end of the calendar can be shown, and marked only within it" {
  var tester = Tester.new(pie(), 300)
  expect tester.press("t\t{clear}1969-12-31\r").contains("years 1970 to 9999")
  expect tester.press("{clear}1970-01-01\r").contains("Dinner will be")
  expect tester.press("t{clear}23:59\t{clear}9999-12-31\r").contains("On time for 23:59.")
  expect tester.press("l".repeat(10)).contains("impossible times")
  _ = tester.press("2s1")
  expect Plan.new(tester.app.plan.meal, tester.clock) succeeds
}

// Chooses a line of the Menu screen, and then types the keys.
fn Tester.on_menu(edit self, item: Item, keys: Str) -> Text {
  _ = @press("3")
  @app.menu_row = edits.items(@app.plan.meal).find(item) else panic("it isn't on the menu")
  @press(keys)
}

fn Tester.set_gap(edit self, course: Size, minutes: Str) -> Text {
  @on_menu(:course(course), "\r\t{clear}{minutes}\r")
}

fn Tester.course_names(self) -> Text { @app.plan.meal.courses.map(each => each.name).join(" ") }

test "the menu lists dishes under their courses, with when each is asked and planned for" {
  var meal = three_bakes(pie_minutes: 45)
  meal.dishes.reverse()
  meal.courses[2].gap_minutes = 260
  var tester = Tester.new(meal, 180)
  lines =
    tester.press("3").lines().filter(line => line.contains(" ── ") or line.contains("can't wait"))
  expect lines.map(line => line.words().list().join(" ")) == [
    "── Starter asked 19:00, planned 19:00",
    "C Soufflé can't wait",
    "── Main asked 19:30, planned 19:45, gap 30 min",
    "B Pie can't wait",
    "── Dessert asked 23:50, planned 7 Jan 00:05, gap 260 min",
    "A Tart can't wait",
  ]
}

test "the serving time moves every course" {
  var tester = Tester.new(three_bakes(), 180)
  _ = tester.press("t{clear}19:15\r")
  expect course_times(tester.app.plan) == "19:15 19:45 20:25"
  expect start_times(tester.app.plan) == "18:55 19:15 19:50"
}

test "courses are removed once they're empty and added anywhere, and it can all be undone" {
  var tester = Tester.new(three_bakes(), 180)
  expect tester.on_menu(:course(1), "x").contains("can't be removed while it has dishes.")
  expect tester.set_gap(1, each("0", "1.5", "")).contains("Gap has to be a whole number from 1 to")
  _ = tester.press(escape)
  expect tester.app.plan.meal == three_bakes()

  _ = tester.on_menu(:dish(1), "x")
  expect course_times(tester.app.plan) == "19:00 19:30 20:10"
  expect tester.on_menu(:course(1), "x").contains("Main is removed.")
  expect course_times(tester.app.plan) == "19:00 19:40"
  expect start_times(tester.app.plan) == "18:40 19:05"

  _ = tester.on_menu(:serving, "cCanapés\r")
  expect course_times(tester.app.plan) == "19:00 19:30 20:10"
  _ = tester.on_menu(:step(0, 0), "cSpeeches\t{clear}1\r")
  expect tester.course_names() == "Canapés Starter Speeches Dessert"
  expect course_times(tester.app.plan) == "19:00 19:30 19:31 20:11"
  expect start_times(tester.app.plan) == "19:10 19:36"

  _ = tester.press("uuuu")
  expect tester.app.plan.meal == three_bakes()
}

test "whichever course is first takes the serving time, and forgets its gap" {
  var tester = Tester.new(Meal { ..three_bakes(), dishes: [] }, 180)
  _ = tester.on_menu(:course(0), "xx")
  expect tester.course_names() == "Dessert" and course_times(tester.app.plan) == "19:00"
  expect tester.press("x").contains("The only course can't be removed.")
  _ = tester.on_menu(:kitchen, "cCheese\r")
  expect tester.course_names() == "Cheese Dessert"
    and course_times(tester.app.plan) == "19:00 19:30"
}

test "a shorter gap cancels the put-offs of the dishes that it brings forward, and no others" {
  var tester = Tester.new(three_bakes(), 180)
  _ = tester.press("{end_key}l")
  put_off = tester.app.plan
  expect course_times(put_off) == "19:00 19:30 20:15"

  expect tester.set_gap(2, "35").contains("Course is saved. The put-off is cancelled.")
  expect course_times(tester.app.plan) == "19:00 19:30 20:05"
  expect start_times(tester.app.plan) == "18:40 19:00 19:30"
  _ = tester.press("u")
  expect tester.app.plan == put_off

  _ = tester.press("u1l")
  expect not tester.set_gap(2, "35").contains("cancelled")
  expect tester.app.plan.meal.dishes[0].steps[0].progress == :put_off(before_seven(15))
}

test "a dish that's moved to an earlier course loses its put-off, and one that's moved later doesn't" {
  var tester = Tester.new(three_bakes(), 180)
  _ = tester.press("{down}l")
  expect tester.on_menu(:dish(1), "]").lines().has(" The dish is moved to Dessert.")
  expect tester.press("]").contains("can't move any further")
  expect tester.press("[").contains("The dish is moved to Main. The put-off is cancelled.")
  expect tester.app.plan.meal == three_bakes()
}

test "a longer gap leaves a roast where it was started, and warns that it will wait" {
  var tester = Tester.new(soup_and_beef(), 0)
  _ = tester.press("d")
  _ = tester.wait(600)
  _ = tester.press("l")
  expect course_times(tester.app.plan) == "19:00 19:35 20:15"
  expect tester.set_gap(1, "45").contains("Waiting too long: Beef by 5 min.")
  expect course_times(tester.app.plan) == "19:00 19:45 20:25" and tester.app.plan.holdups.is_empty()
  expect start_times(tester.app.plan) == "18:40 18:30"
}

// The sample, with a soufflé before it and its tart after.
fn sample_in_courses() -> Tester {
  var tester = Tester.new(sample.dinner(seven), 300)
  _ = tester.on_menu(:course(0), "\r{clear}Main\r" + "cDessert\t{clear}40\r")
  _ = tester.on_menu(:serving, "cStarter\r")
  _ = tester.set_gap(1, "45")
  _ = tester.on_menu(:dish(8), "]" + "\r\t{clear}15\r")
  _ = tester.on_menu(
    :course(0),
    "nSoufflé\t{clear}2\r" + "aWhisk\t15\r" + "aBake\t20\t{clear}0\t200\r",
  )
  tester
}

test "the sample is made into three courses, which are all on time" {
  set_time_limit(120s)
  tester = sample_in_courses()
  plan = tester.app.plan
  expect tester.course_names() == "Starter Main Dessert" and plan.bookings.size == 31
  expect plan.meal.dishes.map(each => each.course) == [1, 1, 1, 1, 1, 1, 1, 1, 2, 0]
  expect course_times(plan) == "19:00 19:45 20:25" and plan.overwaits().is_empty()
}

// The rows above the lanes, the countdowns or the menu. They're the same on each screen.
fn Tester.top(edit self, rows: Size) -> List<Text> {
  tops =
    ["1", "2", "3"].map(key => @press(key).lines().first_items(rows).map(line => "{line.trim()}"))
  expect tops[0] == tops[1] and tops[1] == tops[2]
  [tops[0][0].cut_text("Menu").1?.trim() else ""] + tops[0][1..]
}

test "the top of a meal with one course is as it was before there were courses" {
  var tester = Tester.new(pie(), 30)
  expect tester.press("").lines().first_items(3) == [
    "  1 Plan  2 Countdown  3 Menu          Dinner Wed 6 Jan 19:00  Now Wed 18:30:00",
    " Dinner will be 10 min late, at 19:10. Pie: Chop has yet to start, with 40 min",
    " to go on that dish.",
  ]
}

test "the top gives the next course, and how late each will be" {
  var tester = Tester.new(three_bakes(), 180)
  expect tester.top(2) == [
    "Starter 19:00  Now Wed 16:00:00",
    "Starter on time for 19:00. Main on time for 19:30. Dessert on time for 20:10.",
  ]
}

test "the top says what holds up the course that the others follow" {
  var tester = Tester.new(three_bakes(), 10)
  expect tester.top(5) == [
    "Starter 19:10  Now Wed 18:50:00",
    "Starter 10 min late, at 19:10. Main 10 min late, at 19:40.",
    "Dessert 10 min late, at 20:20.",
    "Starter is held up. Soufflé: Bake has yet to start, with 20 min to go on that",
    "dish.",
  ]
}

test "the top says when a course is held back for another's dish" {
  var tester = Tester.new(three_bakes(pie_minutes: 45), 180)
  expect tester.top(5)[1..] == [
    "Starter on time for 19:00. Main 15 min late, at 19:45.",
    "Dessert 15 min late, at 20:25.",
    "Main is held back to keep Soufflé from waiting too long. Pie: Bake waits for",
    "the oven that Soufflé is in.",
  ]
}

test "of a chain of waits, the top gives the one in the course that it explains" {
  var meal = three_bakes(pie_minutes: 45)
  meal.dishes[2].steps[0].minutes = 60
  var tester = Tester.new(meal, 180)
  expect tester.top(5)[3..].join(" ")
    == "Dessert is held back to keep Soufflé from waiting too long. "
      + "Tart: Bake waits for the oven that Pie is in (and 1 more)."
}

test "a late soup leaves the beef waiting, until that's undone" {
  var tester = Tester.new(soup_and_beef(), 10)
  screen = tester.press("ll")
  expect screen.contains("Dessert 10 min late, at 20:20.")
    and screen.contains("Waiting too long: Beef by 5 min.")
  undone = tester.press("u")
  expect undone.contains("Dessert 5 min late, at 20:15.") and not undone.contains("too long")
}

test "a course is to come until its steps are done and its time has come" {
  var tester = Tester.new(soup_and_beef(), 1)
  is_done_early = each(false, true)
  if is_done_early { _ = tester.press("d") }
  _ = tester.wait(59)
  expect tester.top(1)[0].starts_with("Starter 19:00")
  _ = tester.wait(1)
  expect tester.top(1)[0].starts_with(if is_done_early { "Main 19:30" } else { "Starter 19:00" })
}

test "courses that add no delay of their own name the late one that they follow" {
  var tester = Tester.new(soup_and_beef(), -4)
  _ = tester.press("d")
  expect tester.top(3) == [
    "Main 19:34  Now Wed 19:04:00",
    "Main 4 min late, at 19:34. Dessert 4 min late, at 20:14.",
    "Main follows Starter, which was 4 min late.",
  ]

  _ = tester.wait(30 * 60)
  _ = tester.press("2d")
  expect tester.top(3)[1..] == [
    "Dessert 4 min late, at 20:14.",
    "Dessert follows Main, which was 4 min late because of Starter.",
  ]

  _ = tester.wait(3600)
  top = tester.top(2)
  expect top[0].starts_with("Dessert 20:14")
    and top[1].starts_with("Dessert was 4 min late, at 20:14.")
}

test "a course that's still to come is explained, though one that's over added more delay" {
  var tester = Tester.new(soup_and_beef(), -10)
  _ = tester.press("d")
  _ = tester.wait(31 * 60)
  expect tester.top(3)[2] == "Main is held up. Beef: Roast is running 11 min over."
}

test "with any courses, the top has the next, the first late one and the last, with whole times" (
  name_sizes: List<u8>,
  late_at: u8,
) {
  letters: List<Text> = ["a", "é", "花"]
  names = ["Soup"] + name_sizes.map(size => "K{letters[size % 3].repeat(size % 40)}")
  var meal = dinner(0, [], [dish("Jelly", 0, [Step { name: "Set", minutes: 99_999 }])])
  meal.courses = (names + ["Coffee"]).map(name => Course { name, gap_minutes: 1 })
  meal.dishes[0].course = late_at % meal.courses.size
  var tester = Tester.new(meal, 1)
  top = tester.top(3)
  expect top[0].starts_with("Soup ") and top[0].ends_with("Now Wed 18:59:00")
  for course in [meal.dishes[0].course, meal.courses.size - 1] {
    name = wording.short_name(meal.courses[course].name)
    time = wording.clock(Zone.new_utc(), tester.app.plan.serve_times[course])
    late = wording.span((99_998 - meal.dishes[0].course) * 60)
    expect top[1..].any(row => row.contains("{name} {late} late, at {time}."))
  }
}

test "the lanes mark each course, and run to the last" {
  var meal = three_bakes(pie_minutes: 45)
  meal.courses.push(Course { name: "Speeches", gap_minutes: 5 })
  meal.kitchen.cooks = ["Ana"]
  var tester = Tester.new(meal, 180)
  screen = tester.press("")
  expect line_with(screen, "19:45╷")
    == "            Starter 19:00╷                Main 19:45╷          Dessert 20:25╷  ╷"
  expect line_with(screen, "Ana")
    == " Ana    ·················│··························│·······················│··│"
}

test "courses can be drawn at any size and zoom" (columns: u8, rows: u8, zooms: u8, downs: u8) {
  var tester = Tester.new(three_bakes(pie_minutes: 45), 180, (columns, rows))
  _ = tester.press("+".repeat(zooms % 6) + down.repeat(downs % 3))
  _ = tester.press("2")
  _ = tester.press("3")
}

test "a start in another oven asks first, and names the first course that it would make later" {
  var meal = tart_behind_rolls().app.plan.meal
  meal.serve_at = before_seven(30)
  meal.courses = ["Bread", "Main", "Cheese"].map(name => Course { name })
  for at in 1..3 { meal.dishes[at].course = 1 }
  var tester = Tester.new(meal, 60)
  _ = tester.wait(2)
  expect tester.press("{right}s").lines().has(tart_offer.replace("dinner", "Main"))
  expect tester.app.plan.meal == meal
  expect tester.press("s").contains("Bread on time for 18:30. Main 50 min late")
}

// The kitchen has Ana, and one oven with one rack.
fn with_ana(take dishes: List<Dish>) -> Meal {
  Meal { serve_at: seven, kitchen: Kitchen { cooks: ["Ana"], ovens: [1] }, dishes }
}

fn roast() -> Step { Step { ..bake(60, 180), name: "Roast" } }

fn Tester.progress(self, at: Size) -> Progress { @app.plan.meal.tasks()[at].step.progress }

// The sear was started at 17:45, and it's 18:10.
fn overrun_sear() -> Tester {
  var tester =
    Tester.new(with_ana([dish("Beef", 0, [Step { ..chop(15), name: "Sear" }, roast()])]), 75)
  _ = tester.press("s")
  expect tester.wait(25 * 60).contains("Beef: Sear is running 10 min over.")
  tester
}

test "a finish is recorded afterwards on either screen, and one undo takes it back" {
  var tester = overrun_sear()
  before = tester.app.plan
  box = tester.press("{each("1", "2")}D")
  expect box.contains("Minutes ago") and box.contains("│ Beef: Sear")

  screen = tester.press("10\r")
  expect tester.progress(0)
    == :done(Slot { start: before_seven(75), end: before_seven(60), cooks: [0] })
  expect screen.contains("Beef: Sear was done at 18:00.") and not screen.contains("Minutes ago")
  expect tester.app.selected == 1 and screen.contains("Dinner will be 10 min late")
  _ = tester.press("u")
  expect tester.app.plan == before and tester.app.selected == 0
}

test "a finish from before the step started is refused, and the answer can be mended" {
  var tester = overrun_sear()
  before = tester.app.plan
  expect tester.press("D26\r").contains("│ Sear was started only 25 min ago.")
  expect tester.app.plan == before
  expect tester.press("{clear}25\r").contains("Beef: Sear was done at 17:45.")
}

test "a finish that's recorded afterwards puts the next course back on time" {
  soup = dish("Soup", 0, [Step { name: "Simmer", minutes: 20 }])
  var meal = with_ana([soup, Dish { ..dish("Pie", 0, [bake(25, 180)]), course: 1 }])
  meal.courses = [Course { name: "Starter" }, Course { name: "Main", gap_minutes: 30 }]
  var tester = Tester.new(meal, 20)
  _ = tester.press("s")
  expect tester.wait(24 * 60).contains("Starter 4 min late, at 19:04. Main 4 min late, at 19:34.")

  _ = tester.press("D4\r")
  expect tester.top(2) == ["Main 19:30  Now Wed 19:04:00", "Main on time for 19:30."]
  expect start_times(tester.app.plan) == "18:40 19:05"
  expect line_with(tester.press("3"), "── Starter").contains("planned 19:00")
}

test "a dish's wait counts from the finish that's recorded" {
  var tester = Tester.new(with_ana([dish("Soufflé", 2, [bake(20, 200)])]), 25)
  _ = tester.press("s")
  expect not tester.wait(23 * 60).contains("too long")
  expect tester.press("D3\r").contains("Waiting too long: Soufflé by 3 min.")
  expect tester.progress(0)
    == :done(Slot { start: before_seven(25), end: before_seven(5), oven: 0 })
}

test "while the timers are stopped, the minutes count back from the time on the screen" {
  var tester = Tester.new(dinner(2, [], List.filled(2, dish("Slaw", 60, [chop(30)]))), 60)
  _ = tester.press("s")
  _ = tester.wait(600)
  _ = tester.press("{right}s")
  tester.clock -= 3600
  tester.app.selected = 0
  expect tester.press("D4\r").contains("Slaw: Chop was done at 18:06.")
}

// It's 18:12, and the beef hasn't been marked.
fn forgotten_beef() -> Tester {
  var tester = Tester.new(with_ana([dish("Beef", 0, [roast()])]), 48)
  expect tester.press("").contains("Dinner will be 12 min late")
  tester
}

test "a start is recorded afterwards, and one undo takes it back" {
  var tester = forgotten_beef()
  screen = tester.press("S12\r")
  expect tester.progress(0) == :underway(Slot { start: before_seven(60), end: seven, oven: 0 })
  expect screen.contains("UNDERWAY") and shows_figures(screen, "48:00")
  expect screen.contains("On time for 19:00.")
    and screen.contains("Roast was started at 18:00 in Oven 1.")
  expect tester.press("u").contains("Dinner will be 12 min late") and tester.progress(0) == :waiting
}

test "a finish and the next step's start are recorded one after the other" {
  var tester = overrun_sear()
  _ = tester.press("D10\r")
  expect tester.press("S11\r").contains("│ Sear was done only 10 min ago.")
  screen = tester.press("{clear}10\r")
  expect shows_figures(screen, "50:00") and screen.contains("On time for 19:00.")
}

test "a step whose time had run out when its start was recorded is running over" {
  var tester = Tester.new(with_ana([dish("Rice", 30, [Step { name: "Simmer", minutes: 20 }])]), 10)
  expect shows_figures(tester.press("S25\r"), "+5:00") and tester.timer_colors() == [:red]
  expect tester.progress(0) == :underway(Slot { start: before_seven(35), end: before_seven(15) })
  expect tester.press("D5\r").contains("Everything is ready for 19:00.")
  expect tester.progress(0) == :done(Slot { start: before_seven(35), end: before_seven(15) })
}

test "only a whole number of minutes from 1 to 999 is taken, and Esc marks nothing" {
  var tester = forgotten_beef()
  before = tester.app.plan
  screen = tester.press("S{each("0", "1000", "2.5", "", "-3", "1 2", "q", "9".repeat(30))}\r")
  expect screen.contains("│ Minutes ago has to be a whole number from 1 to 999.")
  expect not tester.press(escape).contains("Minutes ago")
  expect not tester.press("S12").contains("whole number")
  _ = tester.press(escape)
  expect tester.app.plan == before and tester.app.changes.is_empty()

  minutes = each(1, 999)
  _ = tester.press("S{minutes}\r")
  expect tester.app.plan.bookings[0].slot.start == tester.clock - minutes * 60
}

test "S and D are refused at once, as s and d are, if it isn't the step's turn" {
  var tester = Tester.new(
    with_ana([
      dish("Pie", 0, [chop(5), bake(9, 180)]),
      dish("Slaw", 0, [chop(5)]),
      dish("Beef", 0, [roast()]),
      dish("Bun", 0, [bake(5, 200)]),
      dish("Dip", 0, [chop(5)]),
    ]),
    48,
  )
  for (at, key) in [(5, "s"), (5, "d"), (0, "s"), (3, "s")] {
    tester.app.selected = at
    _ = tester.press(key)
  }

  before = tester.app.plan
  (at, key, reason) = each(
    (4, "D", "Bake hasn't been started."),
    (5, "D", "Chop is already done."),
    (3, "S", "Roast has already been started."),
    (1, "S", "Chop has to be done first."),
  )

  // The box does open for a step whose cook or oven is busy now.
  for busy in [2, 4] {
    expect tester.press_on(busy, "S").contains("Minutes ago")
    _ = tester.press(escape)
  }

  tester.app.selected = at
  screen = tester.press(key)
  expect screen.lines().has(" {reason}") and tester.app.plan == before
  expect tester.press(key.lower_ascii()) == screen
}

test "S and D do nothing on the menu, or with no steps" {
  var tester = if each(true, false) { forgotten_beef() } else { Tester.new(with_ana([]), 48) }
  screen = tester.press(if tester.app.plan.bookings.is_empty() { "2" } else { "3" })
  expect tester.press("SD") == screen
}

test "the minutes count back from Enter, and the step is no longer put off" {
  var tester = forgotten_beef()
  expect tester.press("l").contains("put off until 18:17")
  _ = tester.press("S")
  _ = tester.wait(30)
  screen = tester.press("12\r")
  expect tester.progress(0)
    == :underway(Slot { start: before_seven(60) + 30, end: seven + 30, oven: 0 })
  expect screen.contains("Dinner will be 30 s late")
    and screen.contains("started at 18:00:30 in Oven 1.")
}

test "the mark goes on the step that the box names, though the countdowns have come up meanwhile" {
  soup = dish("Soup", 0, [Step { name: "Simmer", minutes: 50 }])
  rice = dish("Rice", 60, [Step { name: "Steam", minutes: 20 }])
  var tester = Tester.new(dinner(0, [], [soup, rice]), 56)
  _ = tester.press("{down}S1")
  screen = tester.wait(60)
  expect screen.contains("UNDERWAY") and screen.contains("│ Rice: Steam")
  expect tester.press("0\r").contains("Rice: Steam was started at 17:55.")
  expect tester.progress(0) == :waiting
  _ = tester.press("u")
  expect tester.app.selected == 1
}

test "at 80 by 24 both screens list S and D with the other keys" {
  var tester = Tester.new(sample.dinner(seven), 300)
  keys = "s start  d done  l 5 min late  t time  u undo  q quit  S/D ago"
  expect tester.press("1").lines().last_items(2) == [
    " ↑ ↓ choose a step. ▸ is underway, ✓ is done and ▼ is now. S/D backdate a mark.",
    " + zoom  - out  {keys}",
  ]
  expect tester.press("2").lines().last_items(2)
    == [" ↑ ↓ ← → choose the step to mark. S and D backdate a start or a finish.", " {keys}"]
}

test "one Enter records the tart in the roast's oven, but only if I choose it" {
  var tester = tart_behind_rolls()
  unmarked = tester.app.plan.meal
  expect tester.press("{each("", "s")}S1\r")
    .contains("│ Oven 1 is taken until Rolls: Bake is done.")
  _ = tester.press("\r")
  expect tester.app.plan.meal == unmarked

  expect tester.press("{to_oven}{clear}2\r").contains("Dinner will be 49 min late")
  expect tester.started_in(1) == 2 and tester.app.plan.bookings[1].slot.start == tester.clock - 60
  _ = tester.press("u")
  expect tester.app.plan.meal == unmarked
}

test "the box says when a dish is due out of the oven, or that the oven is too small" {
  dishes = [baking("Rolls", 200, at_time(17, 55), 2), dish("Ham", 0, [bake(30, 180, racks: 2)])]
  var tester = Tester.new(dinner(0, [1, 2, 2], dishes), 60)
  expect tester.press_on(1, "S1{to_oven}{clear}1\r").contains("│ Oven 1 has only 1 rack.")
  expect tester.press("{clear}2\r").contains("│ Oven 2 is taken until 18:05.")
}

test "the box begins with the oven on the card, where that stands in for a busy one" {
  var tester = overrun_toast([])
  _ = tester.press("{right}S1\r")
  expect tester.started_in(1) == 2 and tester.app.question is none
}

test "a card that says NOW doesn't stand for an oven that was busy at the time that I give" {
  baked = Slot { start: before_seven(70), end: before_seven(60), oven: 0 }
  meal = dinner(
    0,
    [1, 2],
    [
      dish("Rolls", 120, [Step { ..bake(10, 200), progress: :done(baked) }]),
      dish("Tart", 0, [bake(50, 160), Step { name: "Cool", minutes: 10 }]),
      dish("Roast", 0, [bake(59, 220, racks: 2)]),
    ],
  )

  var tester = Tester.new(meal, 60)
  card = selected_card(tester.press("2"))
  expect shows_figures(card, "NOW") and card.contains("Oven 1")
  expect tester.press("S1\r").contains("│ Oven 1 was taken until 18:00.")
  expect tester.app.plan.meal == meal
}

// What a step's card says under its name, and whether its figures are NOW.
data Card { is_now: Bool, detail: Text }

// Reads a card from a copy of the program, so the screen and the chosen step stay as they are.
fn Tester.card(self, at: Size, columns: Size = 80) -> Card {
  var reader = Tester { app: @app, session: ui.Session.new((columns, 24)), clock: @clock }
  (reader.app.screen, reader.app.selected, reader.app.question) = (:countdown, at, none)
  rows = reader.press("").lines().filter_map(line => line.cut_text("▌").1.map(row => "{row}"))
  var detail = ""
  for column, letter in rows[2].char_list() {
    if column >= 19 { detail.push_char(letter) }
  }

  Card { is_now: shows_figures(rows.join("\n"), "NOW"), detail: detail.trim() }
}

fn Tester.step(self, label: Str) -> Size {
  meal = @app.plan.meal
  meal.tasks().find_where(task => meal.label(task) == label) else panic("there's no {label}")
}

fn Tester.press_on(edit self, at: Size, keys: Str) -> Text {
  @app.selected = at
  @press(keys)
}

fn at_time(hour: Int, minute: Int, second: Int = 0) -> Time {
  seven + (hour - 19) * 3600 + minute * 60 + second
}

fn Tester.wait_until(edit self, time: Time) -> Text { @wait(time - @clock) }

// Opens a meal at 14:00, and makes each mark that falls due before this time, finishes first.
fn followed(meal: Meal, until: Time) -> Tester {
  var tester = Tester.new(meal, 300)
  while tester.app.plan.agenda().first() is some(at) {
    (booking, marks_made) = (tester.app.plan.bookings[at], tester.app.changes.size)
    due = due_at(booking) else panic("it's on the agenda")
    if due >= until { break }
    _ = tester.wait_until(due)
    _ = tester.press_on(at, if booking.task.step.has_started() { "d" } else { "s" })
    expect tester.app.changes.size == marks_made + 1
  }

  _ = tester.wait_until(until)
  tester
}

test "while the kneading runs over, Chloe is given one job" {
  var tester = followed(sample.dinner(seven), at_time(17, 35))
  (sauce, peel) = (tester.step("Leek gratin: Make sauce"), tester.step("Roast potatoes: Peel"))
  _ = tester.press_on(tester.step("Leek gratin: Slice leeks"), "d")
  for seconds in [0, 1, 19] {
    _ = tester.wait(seconds)
    expect tester.card(sauce) == Card { is_now: true, detail: "Chloe" }
    expect tester.card(peel) == Card { is_now: false, detail: "Waiting for cooks." }
  }

  if each(true, false) {
    _ = tester.press_on(tester.step("Dinner rolls: Knead"), "d")
    expect tester.card(sauce) == Card { is_now: true, detail: "Chloe" }
    expect tester.card(peel) == Card { is_now: true, detail: "Ana, Ben" }
  } else {
    expect tester.press_on(peel, "s").contains("Peel is started.") and not tester.card(sauce).is_now
  }
}

// A dish that went into this oven, counting from one, for ten minutes.
fn baking(name: Str, degrees: Positive, start: Time, oven: Int) -> Dish {
  slot = Slot { start, end: start + 600, oven: Size(oven - 1) }
  dish(name, 60, [Step { ..bake(10, degrees), progress: :underway(slot) }])
}

test "two cards don't call for one oven at different heats" {
  dishes = [
    baking("Rolls", 200, at_time(18, 40), 1),
    baking("Buns", 190, at_time(18, 40), 2),
    dish("Meringue", 0, [bake(5, 120)]),
    dish("Potatoes", 0, [bake(5, 220)]),
  ]
  var tester = Tester.new(dinner(0, [1, 1, 1], dishes), 20)
  if each(true, false) { _ = tester.wait_until(at_time(18, 55)) }
  _ = tester.wait_until(at_time(18, 55, 20))
  expect tester.card(2) == Card { is_now: true, detail: "Oven 3 at 120°" }
  expect tester.card(3) == Card { is_now: false, detail: "Oven 2 isn't free." }
}

test "two cards don't call for the last rack" {
  dishes = [
    baking("Rolls", 180, at_time(18, 20), 1),
    dish("Pie", 0, [bake(30, 180)]),
    dish("Gratin", 0, [bake(30, 180)]),
  ]
  var tester = Tester.new(dinner(0, [2], dishes), 40)
  if each(true, false) { _ = tester.wait_until(at_time(18, 30)) }
  _ = tester.wait_until(at_time(18, 30, 20))
  expect tester.card(1) == Card { is_now: true, detail: "Oven 1 at 180°" }
  expect tester.card(2) == Card { is_now: false, detail: "Oven 1 isn't free." }
  _ = tester.press_on(0, "d")
  expect tester.card(1).is_now and tester.card(2).is_now
}

test "a card that says NOW keeps its rack from a step that's ahead of it in the running order" {
  dishes = [
    baking("Rolls", 180, at_time(18, 20), 1),
    dish("Pie", 0, [Step { name: "Chill", minutes: 5 }, bake(30, 180)]),
    dish("Gratin", 0, [bake(30, 180)]),
  ]
  var tester = Tester.new(dinner(0, [2], dishes), 35)
  _ = tester.press_on(1, "s")
  _ = tester.wait_until(at_time(18, 30))
  _ = tester.press_on(1, "d")
  _ = tester.wait(20)
  expect tester.card(3).is_now and not tester.card(2).is_now
}

test "a card that's waiting for cooks names the oven that it would be started in" {
  kneading = Slot { start: at_time(18, 20), end: at_time(18, 30), cooks: [0] }
  dishes = [
    dish("Rolls", 60, [Step { ..chop(10), progress: :underway(kneading) }]),
    dish("Pie", 0, [Step { ..bake(30, 180), hands: 1 }]),
    dish("Gratin", 0, [Step { ..bake(30, 180), hands: 1 }]),
  ]
  var tester = Tester.new(dinner(2, [2], dishes), 30)
  expect tester.card(2) == Card { is_now: true, detail: "Cook 2, Oven 1 180°" }
  expect tester.card(1) == Card { is_now: false, detail: "Oven 1, needs cooks" }
  expect tester.card(1, columns: 100).detail == "Oven 1, waiting for cooks."
  _ = tester.press_on(1, "s")
  expect tester.started_in(1) == 1
}

// The cards of the steps that are due, in the running order, at a width that cuts no names.
fn Tester.due_cards(self) -> Map<Size, Card> {
  plan = @app.plan
  due = plan.running_order.filter(at => {
    not plan.bookings[at].task.step.has_started() and plan.bookings[at].slot.start <= @clock
  })

  Map.of(due, at => (at, @card(at, columns: 118)))
}

fn Card.cooks(self) -> List<Size> {
  List.filled_by(9, cook => Size(cook)).filter(cook => @detail.contains("Cook {cook + 1}"))
}

fn Card.oven(self) -> Size? {
  List.filled_by(9, oven => Size(oven)).first_where(oven => @detail.contains("Oven {oven + 1}"))
}

fn busy_kitchen(edit rng: random.Rng) -> Tester {
  var meal = in_courses(helpers.random_dinner(edit rng, 6), [1, 1, 2][rng.below(3)], edit rng)
  meal.kitchen.ovens = [2, 2, 1]
  Tester.new(meal, rng.between(30, 120))
}

type Turn = waited | pressed(at: Size, key: Char)

// Cooks are slow to obey, let steps run over, and now and then do something out of turn.
fn Tester.take_turn(edit self, edit rng: random.Rng) -> Turn {
  agenda = @app.plan.agenda()
  dues = agenda.filter_map(at => due_at(@app.plan.bookings[at]))
  kind = rng.below(10)
  if kind < 4 or agenda.is_empty() {
    next = dues.first_where(due => due > @clock) else @clock
    _ = @wait(if kind < 2 { next - @clock } else { rng.between(1, 30) })
    return :waited
  }

  choices = if kind < 8 { dues.count(due => due <= @clock) } else { agenda.size }
  if choices == 0 { return :waited }
  at = agenda[rng.below(choices)]
  is_underway = @app.plan.bookings[at].task.step.has_started()
  key: Char = if kind == 9 { 'l' } else if is_underway { 'd' } else { 's' }
  if @press_on(at, "{key}").contains("s again") { _ = @press("s") }
  :pressed(at, key)
}

test "everything that says NOW can be started together, with the cooks and oven on its card" {
  set_time_limit(120s)
  var rng = random.new(each(0..20)), tester = busy_kitchen(edit rng)
  for _ in 0..60 {
    _ = tester.take_turn(edit rng)
    cards = tester.due_cards()
    var called = cards.keys().filter(at => cards[at].is_now)
    rng.shuffle(edit called)
    var obeyed = Tester { app: tester.app, session: ui.Session.new((80, 24)), clock: tester.clock }
    obeyed.app.screen = :countdown
    for at in called {
      _ = obeyed.press_on(at, "s")
      expect obeyed.progress(at) is :underway(slot)
        and (slot.cooks.sorted(), slot.oven) == (cards[at].cooks(), cards[at].oven())
    }

    // A step only waits for something that another has.
    if called.is_empty() and not cards.is_empty() {
      expect tester.app.plan.bookings.any(booking => booking.task.step.progress is :underway(_))
    }
  }
}

// It's 18:20:00, and the potatoes' card has just said NOW. Oven 2 would serve dinner sooner if they
// were a second late, since they could share it with the chicken.
fn potatoes_called() -> Tester {
  dishes = [
    dish("Potatoes", 30, [bake(30, 220)]),
    dish("Meringue", 0, [bake(10, 180)]),
    dish("Chicken", 15, [bake(60, 220)]),
  ]
  tester = followed(dinner(0, [2, 2], dishes), at_time(18, 20))
  expect tester.card(0) == Card { is_now: true, detail: "Oven 1 at 220°" }
  tester
}

test "the potatoes keep the oven that they were called into, whichever screen is showing" {
  var tester = potatoes_called()
  _ = tester.press(each("1", "2", "3"))
  for _ in 0..10 {
    _ = tester.wait(1)
    expect tester.card(0) == Card { is_now: true, detail: "Oven 1 at 220°" }
  }

  screen = tester.press("{each("1", "2")}s")
  expect tester.started_in(0) == 1 and screen.contains("Dinner will be 10 s late")
  expect screen.lines().has(" Potatoes: Bake is started in Oven 1.")
}

test "a late mark, an edit, an undo or a restart frees the potatoes to take the other oven" {
  var tester = potatoes_called()
  _ = tester.press_on(2, "l")
  _ = tester.wait(10)
  expect tester.app.plan.bookings[0].slot.oven == 0
  match each(0..4) {
    0 => _ = tester.press_on(0, "l")
    1 => _ = tester.on_menu(:dish(0), "\r!\r")
    2 => _ = tester.press("u")
    else => {
      plan = tester.app.plan
      resumed = Plan.resume(plan.meal, plan.schedule(tester.clock), tester.clock)
      tester.app = App.new(resumed, tester.app.local)
    }
  }

  expect tester.app.plan.bookings[0].slot.oven == 1
}

test "a start that leaves the potatoes no room frees them to take the other oven" {
  var tester = potatoes_called()
  _ = tester.wait(10)
  _ = tester.press_on(1, "s")
  expect tester.started_in(1) == 1 and tester.card(0).detail == "Oven 2 at 220°"
}

// Whether an oven could hold these steps at once, with whatever is underway in it.
fn Tester.could_hold(self, oven: Size, steps: [Size]) -> Bool {
  bookings = @app.plan.bookings
  inside = List.filled_by(bookings.size, at => Size(at)).filter(at => @started_in(at) == oven + 1)
  heats = (inside + steps).filter_map(at => bookings[at].task.step.heat)
  heats.sum(heat => Int(heat.racks)) <= @app.plan.meal.kitchen.ovens[oven]
    and heats.all(heat => heat.degrees == heats[0].degrees)
}

test "a step keeps the oven that it was called into, until it's put off or a start leaves no room" {
  set_time_limit(120s)
  var rng = random.new(each(0..20)), tester = busy_kitchen(edit rng), called = Map<Size, Size>()
  for _ in 0..60 {
    for at, card in tester.due_cards() {
      if card.is_now and card.oven() is some(oven) { called[at] = oven }
    }

    turn = tester.take_turn(edit rng)
    if turn is :pressed(at, 'l') { _ = called.swap_remove(at) }
    if turn is :pressed(at, 's') and tester.started_in(at) is some(number) {
      if called.swap_remove(at) is some(oven) { expect number == oven + 1 }
      rivals = called.keys().filter(other => called[other] + 1 == number)
      if not tester.could_hold(Size(number - 1), rivals) {
        called.retain((other, _) => not rivals.has(other))
      }
    }

    for at, oven in called {
      expect tester.app.plan.bookings[at].slot.oven == oven
      expect (tester.card(at, columns: 118).oven() else oven) == oven
    }
  }
}

test "a card that says NOW doesn't give way to another that wants its oven at another heat" {
  dishes = [
    dish("Ham", 30, [bake(20, 190)]),
    dish("Flan", 30, [bake(20, 160)]),
    dish("Tart", 0, [bake(10, 160), Step { name: "Cool", minutes: 20 }]),
    dish("Buns", 60, [bake(20, 160)]),
  ]
  var tester = followed(dinner(0, [2, 1], dishes), at_time(18, 10))
  called = tester.card(4)
  _ = tester.wait(1)
  expect called.is_now and tester.card(4) == called
  expect not (tester.card(0).is_now and tester.card(0).oven() == called.oven())
}

test "a card that says NOW doesn't change as time passes, or as the cards are obeyed" {
  set_time_limit(120s)
  var rng = random.new(each(0..20)), tester = busy_kitchen(edit rng)
  for _ in 0..60 {
    var cards = tester.due_cards()
    cards.retain((_, card) => card.is_now)
    if tester.take_turn(edit rng) is :pressed(at, key) {
      is_obeyed = key == 'd' or (key == 's' and cards.swap_remove(at) is not none)
      if not is_obeyed { continue }
    }

    for at, card in cards { expect tester.card(at, columns: 118) == card }
  }
}

// It's 18:00:10 in the sample. The gratin is chosen, and is due in Oven 2, where the tart still is.
fn gratin_behind_tart() -> Tester {
  var tester = followed(sample.dinner(seven), at_time(18, 0))
  _ = tester.wait(10)
  tester.app.selected = tester.step("Leek gratin: Bake")
  expect tester.started_in(tester.step("Apple tart: Bake")) == 2
  tester
}

test "s asks before it takes another oven, even one that costs no time" {
  var tester = gratin_behind_tart()
  (gratin, unmarked) = (tester.app.selected, tester.app.plan.meal)
  expect tester.press("s").lines().has(" Oven 2 is busy. Oven 1 has room. Press s again to use it.")
  expect tester.app.plan.meal == unmarked

  is_accepted = each(true, false)
  if not is_accepted { _ = tester.press_on(tester.step("Apple tart: Bake"), "d") }
  _ = tester.press_on(gratin, "s")
  expect tester.started_in(gratin) == if is_accepted { 1 } else { 2 }
}

test "S never takes another oven, and says until when its own was taken" {
  var tester = gratin_behind_tart()
  gratin = tester.app.selected
  _ = tester.wait(10)
  _ = tester.press_on(tester.step("Apple tart: Bake"), "d")
  _ = tester.wait_until(at_time(18, 4, 10))
  expect line_with(tester.press_on(gratin, "S"), "│   Oven").words().has("2")
  expect tester.press("4\r").contains("│ Oven 2 was taken until 18:00:20.")
  expect tester.progress(gratin) == :waiting

  screen = tester.press("{clear}3\r")
  expect tester.progress(gratin) is :underway(slot) and slot.start == at_time(18, 1, 10)
  expect tester.started_in(gratin) == 2
  expect screen.lines().has(" Leek gratin: Bake was started at 18:01:10 in Oven 2.")
}

// Moves from the first field of the box to the oven, which is the last.
const to_oven = "\x1b[Z"

test "S records the oven that I say a dish went into" {
  dishes = [
    dish("Gratin", 30, [bake(30, 180)]),
    dish("Potatoes", 60, [bake(40, 220)]),
    dish("Meringue", 30, [bake(30, 160, racks: 2)]),
  ]
  var tester = Tester.new(dinner(0, [2, 1], dishes), 68)
  expect tester.app.plan.bookings[1].slot.oven == 1
  screen = tester.press_on(1, "S12{to_oven}{clear}{each("3", "0", "", "x")}\r")
  expect screen.contains("│ Oven has to be a number from 1 to 2.")
    and tester.progress(1) == :waiting

  _ = tester.press("{clear}1\r")
  expect tester.progress(1)
    == :underway(Slot { start: at_time(17, 40), end: at_time(18, 20), oven: 0 })
  for at in [0, 2] {
    slot = tester.app.plan.bookings[at].slot
    expect slot.oven != 0 or slot.start >= at_time(18, 20)
  }
}

test "the message for a start names its oven whole, however long the names are" {
  name = each("Pie", "花").repeat(each(1, 14, 20, 100))
  var tester = Tester.new(dinner(0, [1], [dish(name, 0, [bake(30, 180)])]), 30)
  _ = tester.wait(1)
  (keys, ending) = each(
    ("s", " is started in Oven 1."),
    ("S1\r", " was started at 18:29:01 in Oven 1."),
    ("S2\t1\r", " was in Oven 1 from 18:28:01 to 18:29:01."),
  )

  expect tester.press(keys).lines().any(line => line.ends_with(ending))
}

test "one Enter in the S box records the oven in the box, or is refused" {
  set_time_limit(120s)
  var rng = random.new(each(0..20)), tester = busy_kitchen(edit rng)
  for _ in 0..40 {
    _ = tester.take_turn(edit rng)
    at = rng.below(tester.app.plan.bookings.size)
    Booking { task, slot } = copy tester.app.plan.bookings[at]
    planned = slot.oven else continue
    before = tester.app.plan.meal
    _ = tester.press_on(at, "S")
    if tester.app.question is none { continue }

    (minutes, oven) = (rng.between(1, 20), if rng.chance(0.5) { planned } else { rng.below(3) })
    typed: Text = if oven == planned { "" } else { "{to_oven}{clear}{oven + 1}" }
    _ = tester.press("{minutes}{typed}\r")
    expect tester.started_in(at) == oven + 1 or tester.app.plan.meal == before
    expect (tester.app.plan.meal != before)
      == could_have_been_in(before, task, oven, tester.clock - minutes * 60)
    _ = tester.press(escape)
  }
}

// Whether a step could have been in this oven since then, with one cook at most.
fn could_have_been_in(meal: Meal, task: Task, oven: Size, start: Time) -> Bool {
  crews: List<List<Size>> = [[], [0], [1], [2], [3]]
  crews.any(cooks => {
    var tried = copy meal
    tried.dishes[task.dish].steps[task.position].progress =
      :underway(Slot { start, end: start + task.step.seconds(), cooks, oven })
    marks.check_consistent(tried) catch _ { return false }
    true
  })
}

// It's 18:12. Ana seared the beef with no marks, and began the salad at 18:10.
fn forgotten_sear() -> Tester {
  beef = dish("Beef", 0, [Step { ..chop(15), name: "Sear" }, roast()])
  var tester = Tester.new(with_ana([beef, dish("Salad", 60, [chop(10)])]), 300)
  _ = tester.wait_until(at_time(17, 45))
  _ = tester.wait_until(at_time(18, 10))
  _ = tester.press_on(2, "s")
  _ = tester.wait(120)
  tester.app.selected = 0
  tester
}

test "a step is recorded with its start and end, though its cook has moved on" {
  var tester = forgotten_sear()
  before = tester.app.plan.meal
  expect tester.press("S27\t12\r").contains("Beef: Sear was started at 17:45 and done at 18:00.")
  expect tester.progress(0)
    == :done(Slot { start: at_time(17, 45), end: at_time(18, 0), cooks: [0] })

  screen = tester.press_on(1, "S12\r")
  expect shows_figures(screen, "48:00") and screen.contains("On time for 19:00.")
  _ = tester.press("uu")
  expect tester.app.plan.meal == before
}

test "a start and an end that don't fit are refused, and the box stays open" {
  var tester = forgotten_sear()
  before = tester.app.plan.meal
  (end, reason) = each(
    ("", "Too few cooks have been free for all of that time."),
    ("1", "Too few cooks have been free for all of that time."),
    ("28", "Sear can't have been done before it was started."),
    (each("0", "1000", "x"), "Done has to be blank, or a whole number from 1 to 999."),
  )

  expect tester.press("S27\t{end}\r").contains("│ {reason}") and tester.app.plan.meal == before
}

test "any step of a meal that was cooked can be recorded afterwards, just as it happened" {
  set_time_limit(120s)
  seed = each(0..6)
  var rng = random.new(seed)
  meal = if seed == 0 { sample.dinner(seven) } else { helpers.random_dinner(edit rng, 6) }
  cooked = followed(meal, at_time(21, 0)).app.plan
  for at, booking in cooked.bookings {
    Booking { task, slot } = booking
    var unmarked = copy cooked.meal
    for edit step in unmarked.dishes[task.dish].steps[task.position..] { step.progress = :waiting }

    var tester = Tester.new(unmarked, -120)
    (start, end) = ((tester.clock - slot.start) / 60, (tester.clock - slot.end) / 60)
    oven: Text = if slot.oven is some(used) { "\t{clear}{used + 1}" } else { "" }
    _ = tester.press_on(at, "S{start}\t{end}{oven}\r")
    expect tester.progress(at) is :done(recorded)
      and (recorded.start, recorded.end, recorded.oven) == (slot.start, slot.end, slot.oven)
  }
}
