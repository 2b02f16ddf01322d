// What holds whichever keys are pressed.
import ../helpers { at_time, bake, chop, dinner, dish }
import ./tester { Tester, escape }

test "no keys or clicks cause a panic, and undo leads back to the start" (choices: List<(u8, u8)>) {
  meal = dinner(1, [2], [dish("Pie", 0, [chop(5), bake(9, 180)]), dish("Bun", 5, [bake(3, 220)])])
  var tester = Tester.new(meal, at_time(18, 40))
  _ = tester.press("")
  for (choice, seconds) in choices.first_items(40) {
    events = tester.session.active_events().filter(event => event != :key(:char('q'), :plain))
    tester.session.send_event(events[choice % events.size])
    _ = tester.wait(seconds)
  }

  _ = tester.press(escape)
  _ = tester.press("u".repeat(tester.app.changes.size))
  expect tester.app.plan.meal == meal
}
