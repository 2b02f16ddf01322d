// The Menu screen: an outline of the meal, in which each line can be edited.
import extra/term_ui as ui
import extra/tui { Style }
import ../app { App }
import ../edits { Item }
import ../meal { Step }
import ../wording
import ./palette

pub fn show(edit app: App) {
  items = edits.items(app.plan.meal)
  ui.separator()
  app.menu_row = ui.list("menu", items.size, app.menu_row, at => line(app, items[at]))

  item = items[app.menu_row]
  if ui.is_pressed(:enter, help: "edit") { app.open_form(item) }
  if ui.is_pressed(:char('n'), help: "new dish") { app.add_dish(item) }
  if ui.is_pressed(:char('c'), help: "course") { app.add_course(item) }
  if ui.is_pressed(:char('a'), help: "add step") { app.add_step(item) }
  if ui.is_pressed(:char('x'), help: "remove") { app.remove(item) }
  if ui.is_pressed(:char('[')) { app.move_item(item, -1) }
  if ui.is_pressed(:char(']')) { app.move_item(item, 1) }
  if ui.is_pressed(:char('C')) { app.clear_marks() }
}

fn line(app: App, item: Item) {
  meal = app.plan.meal
  match item {
    :serving => {
      serving = app.local.format("%A %-d %B %Y at %H:%M", Moment.from_seconds(meal.serve_at))
      columns("Serving time", serving, palette.strong)
    }
    :kitchen => {
      cooks = meal.kitchen.cooks
      racks = meal.kitchen.ovens.map(count => "{count}").join(", ")
      who: Text = if cooks.is_empty() { "no cooks" } else { cooks.join(", ") }
      ovens: Text = if racks.is_empty() { "no ovens" } else { "oven racks: {racks}" }
      columns("Kitchen", "{who} · {ovens}", palette.strong)
    }
    :course(at) => {
      course = meal.courses[at]
      var times = wording.asked_and_planned(app.plan, app.local, at)
      if at > 0 { times += ", gap {course.gap_minutes} min" }
      columns("── {course.name}", times, palette.lateness(app.plan.late_seconds(at) > 0))
    }
    :dish(at) => {
      dish = meal.dishes[at]
      var wait: Text = if dish.wait_minutes == 0 {
        "can't wait"
      } else {
        "can wait {wording.span(dish.wait_minutes * 60)}"
      }

      // The warning above may not have room for every dish.
      if app.plan.overwaits().first_where(warning => warning.0 == at) is some((_, minutes)) {
        wait += " · waits {wording.span(minutes * 60)} too long"
      }

      columns("{palette.letter(at)} {dish.name}", wait, Style {
        color: palette.color(at),
        bold: true,
      })
    }
    :step(dish, position) => {
      step = meal.dishes[dish].steps[position]
      columns("  {palette.sign(step.progress)} {step.name}", needs(step), Style {})
    }
  }
}

fn columns(name: Str, detail: Str, style: Style) {
  ui.row(gap: 1, padding: (1, 0), style: style, () => {
    ui.label(name, width: :fixed(30))
    ui.label(detail, width: :fill)
  })
}

fn needs(step: Step) -> Text {
  var parts = List<Text>()
  if step.hands > 0 { parts.push(step.hands.with_noun("cook", "cooks")) }
  if step.heat is some(heat) {
    parts.push("{heat.racks.with_noun("rack", "racks")} at {heat.degrees}°")
  }

  if parts.is_empty() { parts.push("unattended") }
  "{wording.span(step.seconds()).pad_end(11)} {parts.join(", ")}"
}
