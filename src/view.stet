// What every screen shows, and the keys that work on all of them.
import extra/term_ui as ui
import extra/tui { Run, Style }
import ./app { App }
import ./meal { Time }
import ./screens/overview
import ./screens/palette
import ./wording

pub fn show(edit app: App, clock: Time) {
  // The timer only makes the view run again, often enough that no second is skipped.
  _ = ui.every("clock", 250ms)
  app.tick(clock)

  header(app)
  status(app)
  overview.show(edit app)
  if ui.is_pressed(:char('q'), help: "quit") { ui.quit() }
  ui.key_help()
}

fn header(app: App) {
  dinner = app.local.format("%a %-d %b %H:%M", Moment.from_seconds(app.plan.meal.serve_at))
  now = app.local.format("%a %H:%M:%S", Moment.from_seconds(app.now))
  ui.row(padding: (1, 0), () => {
    ui.spacer()
    ui.label("Dinner {dinner}  ", style: palette.muted)
    ui.label("Now {now}", style: palette.strong)
  })
}

fn status(app: App) {
  style = if app.plan.late_seconds() > 0 { palette.alarm } else { palette.good }
  ui.column(height: :at_most(4), padding: (1, 0), () => {
    ui.styled_text([
      Run { text: wording.verdict(app.plan, app.local), style },
      Run { text: " {wording.holdups(app.plan, app.local)}", style: Style {} },
    ])
    if wording.overwaits(app.plan) is some(warning) { ui.text(warning, style: palette.caution) }
  })
}
