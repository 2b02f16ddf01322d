// Meals and moments of service that several subjects' tests start from.
import random
import ../helpers { at_time, bake, chop, dinner, dish, in_courses, seven }
import ../meal { Count, Dish, Meal, Positive, Slot, Step, Time }
import ../plan { due_at }
import ../sample
import ./tester { Tester, right, selected_card }

pub fn pie() -> Meal { dinner(1, [1], [dish("Pie", 0, [chop(10), bake(30, 180)])]) }

// They went into the first oven at 17:50 for ten minutes, and haven't been marked done.
pub fn rolls(wait_minutes: Count, degrees: Positive) -> Dish {
  slot = Slot { start: at_time(17, 50), end: at_time(18, 0), oven: 0 }
  dish("Rolls", wait_minutes, [Step { ..bake(10, degrees), progress: :underway(slot) }])
}

// A dish that went into this oven, counting from one, for ten minutes.
pub fn baking(name: Str, degrees: Positive, start: Time, oven: Int) -> Dish {
  slot = Slot { start, end: start + 600, oven: Size(oven - 1) }
  dish(name, 60, [Step { ..bake(10, degrees), progress: :underway(slot) }])
}

// Opens a meal at 14:00, and makes each mark that falls due before this time, finishes first.
pub fn followed(meal: Meal, until: Time) -> Tester {
  var tester = Tester.new(meal, at_time(14, 0))
  while tester.app.plan.agenda().first() is some(at) {
    (booking, marks_made) = (tester.app.plan.bookings[at], tester.app.changes.size)
    due = due_at(booking) else panic("it's on the agenda")
    if due >= until { break }
    _ = tester.wait_until(due)
    _ = tester.press_on(at, if booking.task.step.has_started() { "d" } else { "s" })
    expect tester.app.changes.size == marks_made + 1
  }

  _ = tester.wait_until(until)
  tester
}

// The buns are due in the first oven at 18:05, but the toast is still in it.
pub fn overrun_toast(other_dishes: List<Dish>) -> Tester {
  slot = Slot { start: at_time(18, 0), end: at_time(18, 5), oven: 0 }
  toast = dish("Toast", 60, [Step { ..bake(5, 250), progress: :underway(slot) }])
  meal = dinner(0, [1, 2], [toast, dish("Buns", 0, [bake(55, 200)])] + other_dishes)
  var tester = Tester.new(meal, at_time(18, 5))
  expect tester.wait(1).contains("1 s late")
  tester
}

// It's 18:00:02, and the tart is chosen. It's due in the rolls' oven, and the roast is about to
// need the other.
pub fn tart_behind_rolls() -> Tester {
  tart = dish("Tart", 0, [bake(50, 160), Step { name: "Cool", minutes: 10 }])
  roast = dish("Roast", 0, [bake(59, 220, racks: 2)])
  var tester = Tester.new(dinner(0, [1, 2], [rolls(120, 200), tart, roast]), at_time(18, 0))
  _ = tester.wait(2)
  card = selected_card(tester.press(right))
  expect card.contains("B Tart") and card.contains("Oven 1 isn't free.")
  tester
}

// It's 18:00:10 in the sample. The gratin is chosen, and is due in Oven 2, where the tart still is.
pub fn gratin_behind_tart() -> Tester {
  var tester = followed(sample.dinner(seven), at_time(18, 0))
  _ = tester.wait(10)
  tester.app.selected = tester.step("Leek gratin: Bake")
  expect tester.started_in(tester.step("Apple tart: Bake")) == 2
  tester
}

pub fn busy_kitchen(edit rng: random.Rng) -> Tester {
  var meal = in_courses(helpers.random_dinner(edit rng, 6), [1, 1, 2][rng.below(3)], edit rng)
  meal.kitchen.ovens = [2, 2, 1]
  Tester.new(meal, seven - rng.between(30, 120) * 60)
}
