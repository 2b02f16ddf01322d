// Runs the view with no terminal, and reads back what it shows. The other files in this folder each
// test one subject through it.
import random
import zone { Zone }
import extra/term_ui as ui
import extra/tui
import ../app { App }
import ../edits { Item }
import ../helpers { shows_figures }
import ../meal { Meal, Progress, Time }
import ../plan { Plan, due_at }
import ../view

pub const down = "\x1b[B"
pub const left = "\x1b[D"
pub const right = "\x1b[C"
pub const clear = "\x15"
pub const escape = "\x1b"
pub const end_key = "\x1b[F"

// Moves from the first field of the box to the oven, which is the last.
pub const to_oven = "\x1b[Z"

pub data Tester { app: App, session: ui.Session, clock: Time }

pub fn Tester.new(meal: Meal, clock: Time, size: (Int, Int) = (80, 24)) -> Tester {
  Tester {
    app: App.new(Plan.new(meal, clock), Zone.new_utc()),
    session: ui.Session.new(size),
    clock,
  }
}

pub fn Tester.frame(edit self) -> tui.Frame {
  @session.render((edit provider) => with ui.View = edit provider { view.show(edit @app, @clock) })
}

// Types the keys, and returns the screen.
pub fn Tester.press(edit self, keys: Str) -> Text {
  @session.send_keys(keys)
  @frame().text()
}

pub fn Tester.press_on(edit self, at: Size, keys: Str) -> Text {
  @app.selected = at
  @press(keys)
}

// Chooses a line of the Menu screen, and then types the keys.
pub fn Tester.on_menu(edit self, item: Item, keys: Str) -> Text {
  _ = @press("3")
  @app.menu_row = edits.items(@app.plan.meal).find(item) else panic("it isn't on the menu")
  @press(keys)
}

pub fn Tester.wait(edit self, seconds: Int) -> Text {
  @clock += seconds
  @session.advance(1s * seconds)
  @press("")
}

pub fn Tester.wait_until(edit self, time: Time) -> Text { @wait(time - @clock) }

pub fn line_with(screen: Str, text: Str) -> Text {
  screen.lines().first_where(line => line.contains(text)) else panic("{text} isn't in\n{screen}")
}

pub fn selected_card(screen: Str) -> Text {
  screen.lines().filter(line => line.contains("▌")).join("\n")
}

// The colors of the large figures, each given once.
pub fn Tester.timer_colors(edit self) -> List<tui.Color> {
  var colors = List<tui.Color>()
  for row in @frame().runs() {
    for run in row {
      if run.text.contains("█") { colors.push_unique(run.style.color) }
    }
  }

  colors
}

// The rows above the lanes, the countdowns or the menu. They're the same on each screen.
pub fn Tester.top(edit self, rows: Size) -> List<Text> {
  tops =
    ["1", "2", "3"].map(key => @press(key).lines().first_items(rows).map(line => "{line.trim()}"))
  expect tops[0] == tops[1] and tops[1] == tops[2]
  [tops[0][0].cut_text("Menu").1?.trim() else ""] + tops[0][1..]
}

// What a step's card says under its name, and whether its figures are NOW.
pub data Card { is_now: Bool, detail: Text }

pub fn Card.cooks(self) -> List<Size> {
  List.filled_by(9, cook => Size(cook)).filter(cook => @detail.contains("Cook {cook + 1}"))
}

pub fn Card.oven(self) -> Size? {
  List.filled_by(9, oven => Size(oven)).first_where(oven => @detail.contains("Oven {oven + 1}"))
}

// Reads a card from a copy of the program, so the screen and the chosen step stay as they are.
pub fn Tester.card(self, at: Size, columns: Size = 80) -> Card {
  var reader = Tester { app: @app, session: ui.Session.new((columns, 24)), clock: @clock }
  (reader.app.screen, reader.app.selected, reader.app.form) = (:countdown, at, none)
  rows = reader.press("").lines().filter_map(line => line.cut_text("▌").1.map(row => "{row}"))
  var detail = ""
  for column, letter in rows[2].char_list() {
    if column >= 19 { detail.push_char(letter) }
  }

  Card { is_now: shows_figures(rows.join("\n"), "NOW"), detail: detail.trim() }
}

pub fn Tester.step(self, label: Str) -> Size {
  meal = @app.plan.meal
  meal.tasks().find_where(task => meal.label(task) == label) else panic("there's no {label}")
}

pub fn Tester.progress(self, at: Size) -> Progress { @app.plan.meal.tasks()[at].step.progress }

// The oven that a step has been started in, counting from one as the screen does.
pub fn Tester.started_in(self, at: Size) -> Int? {
  :underway(slot) = @app.plan.bookings[at].task.step.progress else return none
  slot.oven.map(oven => oven + 1)
}

// Whether an oven could hold these steps at once, with whatever is underway in it.
pub fn Tester.could_hold(self, oven: Size, steps: [Size]) -> Bool {
  bookings = @app.plan.bookings
  inside = List.filled_by(bookings.size, at => Size(at)).filter(at => @started_in(at) == oven + 1)
  heats = (inside + steps).filter_map(at => bookings[at].task.step.heat)
  heats.sum(heat => Int(heat.racks)) <= @app.plan.meal.kitchen.ovens[oven]
    and heats.all(heat => heat.degrees == heats[0].degrees)
}

// Makes the marks that the plan asks for, each `delay` seconds after it's due. It stops after this
// many, at the time `until` or when everything is done.
pub fn Tester.follow_plan(
  edit self,
  presses: Int = Int.max_value(),
  until: Time? = none,
  delay: Int = 0,
) {
  for _ in 0..presses {
    at = @app.plan.agenda().first() else break
    expect @app.selected == at

    (booking, marks_made) = (@app.plan.bookings[at], @app.changes.size)
    due = due_at(booking) else panic("it's on the agenda")
    if until is some(time) and due >= time { break }
    _ = @wait_until(max(due + delay, @clock))
    _ = @press_on(at, if booking.task.step.has_started() { "d" } else { "s" })
    expect @app.changes.size == marks_made + 1
  }

  if until is some(time) { _ = @wait_until(time) }
}

pub type Turn = waited | pressed(at: Size, key: Char)

// Cooks are slow to obey, let steps run over, and now and then do something out of turn.
pub fn Tester.take_turn(edit self, edit rng: random.Rng) -> Turn {
  agenda = @app.plan.agenda()
  dues = agenda.filter_map(at => due_at(@app.plan.bookings[at]))
  kind = rng.below(10)
  if kind < 4 or agenda.is_empty() {
    next = dues.first_where(due => due > @clock) else @clock
    _ = @wait(if kind < 2 { next - @clock } else { rng.between(1, 30) })
    return :waited
  }

  choices = if kind < 8 { dues.count(due => due <= @clock) } else { agenda.size }
  if choices == 0 { return :waited }
  at = agenda[rng.below(choices)]
  is_underway = @app.plan.bookings[at].task.step.has_started()
  key: Char = if kind == 9 { 'l' } else if is_underway { 'd' } else { 's' }
  if @press_on(at, "{key}").contains("s again") { _ = @press("s") }
  :pressed(at, key)
}
