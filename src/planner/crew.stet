// Gives the steps of a layout to named cooks.
import ../marks
import ../meal { Booking, Slot }
import ./holdup { Holdup }
import ./layout { Layout, Problem }

// The layout never needs more cooks at once than there are, so going through the steps by their
// starts always finds enough who are free. `previous` is the plan that this one replaces, or empty.
pub fn assign(
  problem: Problem,
  layout: Layout,
  holdups: [Holdup],
  previous: [Booking],
) -> List<Booking> {
  var bookings = List<Booking>(), waiting = List<Size>()
  var free_at = List.filled(problem.meal.kitchen.cooks.size, problem.now)
  for at, task in problem.tasks {
    place = layout.places[at]
    planned = Slot { start: place.start, end: place.end, oven: place.oven }
    slot = marks.recorded_slot(task.step, problem.now) else planned
    for cook in slot.cooks { free_at[cook] = max(free_at[cook], slot.end) }
    bookings.push(Booking { task, slot })
    if not task.step.has_started() { waiting.push(at) }
  }

  // A step that's said to wait for a cook has to be seen to get one who has just come free, so it
  // chooses ahead of any that start with it.
  held_up = Set.of(holdups.filter(each => each.cause is :needs_cook(_)).map(each => each.task))
  for at in waiting.sorted_by(each => (layout.places[each].start, not held_up.has(each))) {
    task = problem.tasks[at]
    place = layout.places[at]
    var cooks = List.filled_by(free_at.size, cook => Size(cook))
    cooks.retain(cook => free_at[cook] <= place.start)

    // Otherwise cooks keep the jobs that they were expecting, and then the dishes that they've
    // worked on. After that, whoever has rested longest goes first.
    cooks.sort_by(cook => {
      is_awaited = held_up.has(at) and free_at[cook] == place.start
      expected_it = previous.get(at) is some(was) and was.slot.cooks.has(cook)
      knows_dish = bookings[at - task.position..at].any(earlier => earlier.slot.cooks.has(cook))
      (not is_awaited, not expected_it, not knows_dish, free_at[cook])
    })

    cooks.truncate(task.step.hands)
    for cook in cooks { free_at[cook] = place.end }
    bookings[at].slot.cooks = cooks.sorted()
  }

  bookings
}
