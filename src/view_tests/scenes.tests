// Meals and moments of service that several subjects' tests start from.
import random
import ../app { App }
import ../helpers { at_time, bake, dinner, dish, in_courses, seven }
import ../meal { Count, Dish, Kitchen, Meal, Positive, Slot, Step, Time }
import ../sample
import ./tester { Tester, right, selected_card }

// The kitchen has Ana, and one oven with one rack.
pub fn with_ana(take dishes: List<Dish>) -> Meal {
  Meal { serve_at: seven, kitchen: Kitchen { cooks: ["Ana"], ovens: [1] }, dishes }
}

pub fn roast() -> Step { Step { ..bake(60, 180), name: "Roast" } }

// A ten-minute dish that went into this oven, counting from one, and hasn't been marked done.
pub fn baking(
  name: Str,
  wait_minutes: Count,
  degrees: Positive,
  start: Time,
  oven: Int = 1,
) -> Dish {
  slot = Slot { start, end: start + 600, oven: Size(oven - 1) }
  dish(name, wait_minutes, [Step { ..bake(10, degrees), progress: :underway(slot) }])
}

// A meal that's opened at this time, after this many marks that were just on time.
pub fn in_service(meal: Meal, opened: Time, presses: Int) -> App {
  var tester = Tester.new(meal, opened)
  tester.follow_plan(presses)
  tester.app
}

// The buns are due in the first oven at 18:05, but the toast is still in it.
pub fn overrun_toast(other_dishes: List<Dish>) -> Tester {
  slot = Slot { start: at_time(18, 0), end: at_time(18, 5), oven: 0 }
  toast = dish("Toast", 60, [Step { ..bake(5, 250), progress: :underway(slot) }])
  meal = dinner(0, [1, 2], [toast, dish("Buns", 0, [bake(55, 200)])] + other_dishes)
  var tester = Tester.new(meal, at_time(18, 5))
  expect tester.wait(1).contains("1 s late")
  tester
}

// It's 18:00:02, and the tart is chosen. It's due in the rolls' oven, and the roast is about to
// need the other.
pub fn tart_behind_rolls() -> Tester {
  tart = dish("Tart", 0, [bake(50, 160), Step { name: "Cool", minutes: 10 }])
  roast = dish("Roast", 0, [bake(59, 220, racks: 2)])
  var tester = Tester.new(
    dinner(0, [1, 2], [baking("Rolls", 120, 200, at_time(17, 50)), tart, roast]),
    at_time(18, 0),
  )
  _ = tester.wait(2)
  card = selected_card(tester.press(right))
  expect card.contains("B Tart") and card.contains("Oven 1 isn't free.")
  tester
}

// It's 18:00:10 in the sample. The gratin is chosen, and is due in Oven 2, where the tart still is.
pub fn gratin_behind_tart() -> Tester {
  var tester = Tester.new(sample.dinner(seven), at_time(14, 0))
  tester.follow_plan(until: at_time(18, 0))
  _ = tester.wait(10)
  tester.app.selected = tester.step("Leek gratin: Bake")
  expect tester.started_in(tester.step("Apple tart: Bake")) == 2
  tester
}

pub fn busy_kitchen(edit rng: random.Rng) -> Tester {
  var meal = in_courses(helpers.random_dinner(edit rng, 6), [1, 1, 2][rng.below(3)], edit rng)
  meal.kitchen.ovens = [2, 2, 1]
  Tester.new(meal, seven - rng.between(30, 120) * 60)
}
