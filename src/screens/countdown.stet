// The Countdown screen: what's underway on the left, and what's next on the right.
import extra/term_ui as ui
import extra/tui { Frame, Run, Style }
import ../app { App }
import ../plan { due_at }
import ../wording
import ./digits { Scale }
import ./palette

const warning_seconds = 60

pub fn show(edit app: App) {
  underway = app.plan.agenda().filter(at => app.plan.bookings[at].task.step.has_started())
  next = app.plan.agenda().filter(at => not app.plan.bookings[at].task.step.has_started())
  ui.row(height: :fill, () => {
    ui.canvas((edit frame) => draw_column(edit frame, app, "UNDERWAY", underway))
    ui.canvas((edit frame) => draw_column(edit frame, app, "NEXT", next))
  })

  column = if underway.has(app.selected) { underway } else { next }
  row = column.find(app.selected) else 0
  if ui.is_pressed(:up) { select(edit app, column, row - 1) }
  if ui.is_pressed(:down) { select(edit app, column, row + 1) }
  if ui.is_pressed(:left) { select(edit app, underway, row) }
  if ui.is_pressed(:right) { select(edit app, next, row) }
}

fn select(edit app: App, column: [Size], row: Int) {
  if not column.is_empty() { app.selected = column[row.clamp(0, column.size - 1)] }
}

fn draw_column(edit frame: Frame, app: App, title: Str, steps: [Size]) {
  room = frame.rows - 1
  scale: Scale = if frame.columns >= 60 and room >= 24 { :large } else { :small }

  // Cards close up if that lets every running timer be seen.
  running = app.plan.bookings.count(booking => booking.task.step.progress is :underway(_))
  pitch = if scale is :small and running * 4 > room + 1 { 3 } else { scale.rows + 1 }
  fitting = max((room + pitch - scale.rows) / pitch, 1)

  // The most urgent cards never scroll away. A selected one from further down takes the last place.
  var shown = copy steps.first_items(fitting)
  if steps[shown.size..].has(app.selected) { shown[fitting - 1] = app.selected }
  for row, at in shown { draw_card(edit frame, app, at, 1 + row * pitch, scale) }
  if steps.is_empty() { frame.put(2, 1, "Nothing", palette.muted) }

  more: Text = if steps.size > fitting { "{steps.size - fitting} more " } else { "" }
  frame.put_row(1, 0, [
    Run { text: "{title} ", style: palette.strong },
    Run { text: more, style: palette.muted },
    Run {
      text: "─".repeat(max(frame.columns - title.size - more.char_count() - 3, 0)),
      style: palette.muted,
    },
  ])
}

fn draw_card(edit frame: Frame, app: App, at: Size, top: Int, scale: Scale) {
  booking = app.plan.bookings[at]
  task = booking.task
  due = due_at(booking) else panic("the agenda has no finished steps")
  seconds_left = due - app.now
  left = scale.columns() + 2 + scale.dot_columns
  width = max(frame.columns - left, 0)
  var figures = digits.reading(seconds_left)
  var detail = wording.resources(app.plan.meal, booking, width)
  var style = if seconds_left <= warning_seconds { palette.caution } else { Style {} }
  if task.step.has_started() {
    if seconds_left <= 0 { style = palette.alarm }
  } else if seconds_left > warning_seconds {
    style = Style { color: :cyan }
  } else if app.plan.calls.job_for(at) is some(job) {
    (figures, detail, style) = ("NOW", wording.resources(app.plan.meal, job, width), palette.good)
  } else if seconds_left <= 0 {
    (detail, style) = (wording.wait(app.plan, at, app.local, app.now, width), palette.muted)
  }

  digits.draw(edit frame, 2, top, figures, scale, style)

  is_selected = at == app.selected
  if is_selected {
    for row in 0..scale.rows { frame.put(0, top + row, "▌", palette.strong) }
  }

  dish = "{palette.letter(task.dish)} {app.plan.meal.dishes[task.dish].name}"
  when = "{if task.step.has_started() { "until" } else { "at" }} {wording.clock(app.local, due)}"
  lines: List<(Text, Style)> = [
    (dish, Style { color: palette.color(task.dish), bold: true, reverse: is_selected }),
    (task.step.name, palette.strong),
    (detail, Style {}),
    (when, palette.muted),
  ]

  for row, (text, text_style) in lines.first_items(scale.rows) {
    frame.put(left, top + row, tui.truncate(text, width), text_style)
  }
}
