// The Plan screen: the lanes, and below them every step in the order that they start.
import extra/term_ui as ui
import extra/tui { Style }
import ../app { App }
import ../meal { Booking }
import ../wording
import ./lanes
import ./palette

const max_zoom = 4

const columns = [
  ui.TableColumn { title: " Start", width: :fixed(6) },
  ui.TableColumn { title: "Dish", width: :weighted(5) },
  ui.TableColumn { title: "Step", width: :weighted(4) },
  ui.TableColumn { title: "Takes", width: :fixed(10) },
  ui.TableColumn { title: "With", width: :weighted(4) },
]

pub fn show(edit app: App) {
  view = lanes.Viewpoint { now: app.now, selected: app.selected, zoom: app.zoom }
  ui.canvas((edit frame) => lanes.draw(edit frame, app.plan, app.local, view))
  ui.separator()

  order = app.plan.running_order
  row = order.find(app.selected) else 0
  chosen = ui.table_list("steps", columns, order.size, row, height: :percent(25), (at, column) => {
    cell(app, app.plan.bookings[order[at]], column)
  })

  if chosen != row {
    app.selected = order[chosen]
    app.withdraw_offer()  // The mouse can choose a step too.
  }

  if ui.is_pressed(:char('+'), help: "zoom") { app.zoom = min(app.zoom + 1, max_zoom) }
  if ui.is_pressed(:char('-'), help: "out") { app.zoom = max(app.zoom - 1, 0) }
}

fn cell(app: App, booking: Booking, column: Size) {
  Booking { task, slot } = booking
  style = Style { dim: task.step.progress is :done(_) }
  state = palette.sign(task.step.progress)
  match column {
    0 => ui.label("{state}{wording.clock(app.local, slot.start)}", style: style)
    1 => ui.label(
      "{palette.letter(task.dish)} {app.plan.meal.dishes[task.dish].name}",
      style: Style { ..style, color: palette.color(task.dish) },
    )
    2 => ui.label(task.step.name, style: style)
    3 => ui.label(wording.span(slot.end - slot.start), style: style)
    else => ui.with_size(height: :fixed(1), (width, _) => {
      ui.label(wording.resources(app.plan.meal, booking, width), style: style)
    })
  }
}
