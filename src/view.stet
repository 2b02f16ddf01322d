// What every screen shows, and the keys that work on all of them.
import extra/term_ui as ui
import extra/tui { Run, Style }
import ./app { App, Screen }
import ./marks
import ./meal { Time }
import ./screens/countdown
import ./screens/dialog
import ./screens/menu
import ./screens/overview
import ./screens/palette
import ./wording

const notice_time = 6s

pub fn show(edit app: App, clock: Time) {
  // The timer only makes the view run again, often enough that no second is skipped.
  _ = ui.every("clock", 250ms)
  app.tick(clock)

  ui.intercept_keys(event => {
    if event != :key(:char('s'), :plain) { app.withdraw_offer() }
    false  // The key still does its usual job.
  })

  header(edit app)
  if wording.stopped_timers(app.local, app.now, clock) is some(warning) {
    ui.column(padding: (1, 0), () => ui.text(warning, style: palette.alarm))
  }

  status(app)
  ui.component(app.screen.name, () => match app.screen {
    :plan => overview.show(edit app)
    :countdown => countdown.show(edit app)
    :menu => menu.show(edit app)
  })

  if app.screen is not :menu {
    if ui.is_pressed(:char('s'), help: "start") { app.mark(:started) }
    if ui.is_pressed(:char('d'), help: "done") { app.mark(:done) }
    if ui.is_pressed(:char('l'), help: "{marks.delay_minutes} min late") { app.mark(:late) }
    if ui.is_pressed(:char('S')) { app.ask(:started) }
    if ui.is_pressed(:char('D')) { app.ask(:done) }
  }

  if ui.is_pressed(:char('t'), help: "time") { app.open_form(:serving) }
  if ui.is_pressed(:char('u'), help: "undo") { app.undo() }
  if ui.is_pressed(:char('q'), help: "quit") { ui.quit() }
  ui.column(padding: (1, 0), () => {
    if app.save_problem is some(problem) { ui.label(problem, style: palette.alarm) }
    notice(edit app)
    keys(app)
  })

  dialog.show(edit app)
}

fn notice(edit app: App) {
  shown = app.notice else return ui.label(app.screen.hint, style: palette.muted)
  style = if shown.is_refusal { palette.alarm } else { Style {} }

  // An offer has to be read whole, so it takes a second row if its numbers are long.
  if shown.offer is none { ui.label(shown.text, style: style) } else { ui.text(shown.text, style) }

  // The timer is named after the notice, so that a new one gets its full time.
  if ui.after("{app.changes.size} {shown.text}", notice_time) { app.notice = none }
}

// The help would list S and D as "shift+s" and "shift+d", which 80 columns have no room for.
fn keys(app: App) {
  if app.screen is :menu or app.form is not none { return ui.key_help() }

  ui.row(gap: 2, () => {
    ui.key_help()
    ui.styled_text([
      Run { text: "S/D", style: Style {} },
      Run { text: " ago", style: palette.muted },
    ])
  })
}

fn header(edit app: App) {
  course = app.plan.meal.courses[app.plan.next_course(app.now)]
  now = app.local.format("%a %H:%M:%S", Moment.from_seconds(app.now))
  ui.row(padding: (1, 0), () => {
    for screen in Screen.all {
      style = if screen == app.screen { Style { bold: true, reverse: true } } else { palette.muted }
      ui.label(" {screen.key} {screen.title} ", style: style)
      if ui.is_pressed(:char(screen.key)) { app.go_to(screen) }
    }

    ui.label(course.name, style: palette.muted, align: :right, width: :fill)
    ui.label(" {wording.heading_time(app.plan, app.local, app.now)}  ", style: palette.muted)
    ui.label("Now {now}", style: palette.strong)
  })
}

fn forecasts(app: App, next: Size) {
  ui.with_size(height: :fit, (columns, _) => {
    for row in wording.forecasts(app.plan, app.local, next, columns) {
      ui.row(gap: 1, () => {
        for each in row { ui.label(each.text, style: palette.lateness(each.is_late)) }
      })
    }
  })
}

fn status(app: App) {
  plan = app.plan
  next = plan.next_course(app.now)
  explanation = wording.explanation(plan, app.local, next)
  if plan.meal.courses.size > 1
      and plan.is_to_come(next, app.now)
      and not plan.bookings.is_empty() {
    ui.column(padding: (1, 0), () => forecasts(app, next))
    if not explanation.is_empty() {
      ui.column(height: :at_most(4), padding: (1, 0), () => ui.text(explanation))
    }
  } else {
    ui.column(height: :at_most(4), padding: (1, 0), () => {
      ui.styled_text([
        Run {
          text: wording.verdict(plan, app.local),
          style: palette.lateness(plan.late_seconds(next) > 0),
        },
        Run { text: " {explanation}", style: Style {} },
      ])
    })
  }

  if wording.overwaits(app.plan) is some(warning) {
    ui.column(height: :at_most(2), padding: (1, 0), () => ui.text(warning, style: palette.caution))
  }
}
