// What every screen shows, and the keys that work on all of them.
import extra/term_ui as ui
import extra/tui { Run, Style }
import ./app { App, Screen }
import ./marks
import ./meal { Time }
import ./screens/countdown
import ./screens/dialog
import ./screens/menu
import ./screens/overview
import ./screens/palette
import ./wording

const notice_time = 6s

pub fn show(edit app: App, clock: Time) {
  // The timer only makes the view run again, often enough that no second is skipped.
  _ = ui.every("clock", 250ms)
  app.tick(clock)

  ui.intercept_keys(event => {
    if event != :key(:char('s'), :plain) { app.withdraw_offer() }
    false  // The key still does its usual job.
  })

  header(edit app)
  if wording.stopped_timers(app.local, app.now, clock) is some(warning) {
    ui.column(padding: (1, 0), () => ui.text(warning, style: palette.alarm))
  }

  status(app)
  ui.component(app.screen.name, () => match app.screen {
    :plan => overview.show(edit app)
    :countdown => countdown.show(edit app)
    :menu => menu.show(edit app)
  })

  if app.screen is not :menu {
    if ui.is_pressed(:char('s'), help: "start") { app.mark(:started) }
    if ui.is_pressed(:char('d'), help: "done") { app.mark(:done) }
    if ui.is_pressed(:char('l'), help: "{marks.delay_minutes} min late") { app.mark(:late) }
  }

  if ui.is_pressed(:char('t'), help: "time") { app.open_form(:serving) }
  if ui.is_pressed(:char('u'), help: "undo") { app.undo() }
  if ui.is_pressed(:char('q'), help: "quit") { ui.quit() }
  ui.column(padding: (1, 0), () => {
    if app.save_problem is some(problem) { ui.label(problem, style: palette.alarm) }
    notice(edit app)
    ui.key_help()
  })

  dialog.show(edit app)
}

fn notice(edit app: App) {
  shown = app.notice else return ui.label(app.screen.hint, style: palette.muted)
  style = if shown.is_refusal { palette.alarm } else { Style {} }

  // An offer has to be read whole, so it takes a second row if its numbers are long.
  if shown.offer is none { ui.label(shown.text, style: style) } else { ui.text(shown.text, style) }

  // The timer is named after the notice, so that a new one gets its full time.
  if ui.after("{app.changes.size} {shown.text}", notice_time) { app.notice = none }
}

fn header(edit app: App) {
  dinner = app.local.format("%a %-d %b %H:%M", Moment.from_seconds(app.plan.meal.serve_at))
  now = app.local.format("%a %H:%M:%S", Moment.from_seconds(app.now))
  ui.row(padding: (1, 0), () => {
    for screen in Screen.all {
      style = if screen == app.screen { Style { bold: true, reverse: true } } else { palette.muted }
      ui.label(" {screen.key} {screen.title} ", style: style)
      if ui.is_pressed(:char(screen.key)) { app.go_to(screen) }
    }

    ui.spacer()
    ui.label("Dinner {dinner}  ", style: palette.muted)
    ui.label("Now {now}", style: palette.strong)
  })
}

fn status(app: App) {
  style = if app.plan.late_seconds(0) > 0 { palette.alarm } else { palette.good }
  ui.column(height: :at_most(4), padding: (1, 0), () => {
    ui.styled_text([
      Run { text: wording.verdict(app.plan, app.local), style },
      Run { text: " {wording.holdups(app.plan, app.local)}", style: Style {} },
    ])
  })

  if wording.overwaits(app.plan) is some(warning) {
    ui.column(height: :at_most(2), padding: (1, 0), () => ui.text(warning, style: palette.caution))
  }
}
