// A Session runs the view with no terminal.
import ./sample

test "the screen shows the dishes and the keys" {
  var app = App { meal: sample.dinner(0) }, session = ui.Session.new((80, 24))
  frame = session.render((edit provider) => with ui.View = edit provider { show(edit app) })
  expect frame.text().contains("Apple tart") and frame.text().contains("quit")
}
