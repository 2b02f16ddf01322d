import ./meal { Count, Course, Dish, Heat, Positive, Step, Task }
import ./planner/holdup { Cause }

const kitchen = Kitchen { cooks: ["Ana", "Ben"], ovens: [3, 1] }

fn by_hand(dish: Size, start: Time, end: Time, take cooks: List<Size>) -> Booking {
  step = Step { name: "Chop", minutes: 1, hands: Count(cooks.size) }
  Booking { task: Task { dish, position: 0, step }, slot: Slot { start, end, cooks } }
}

fn baked(dish: Size, start: Time, end: Time, degrees: Positive, oven: Size = 0) -> Booking {
  step = Step { name: "Bake", minutes: 1, heat: Heat { degrees } }
  Booking { task: Task { dish, position: 0, step }, slot: Slot { start, end, oven } }
}

test "a cook may go straight on to another job, but not a second sooner" {
  first = by_hand(0, 0, 60, [0, 1])
  expect is_safe(kitchen, [first, by_hand(1, 60, 120, [1])])
  expect not is_safe(kitchen, [first, by_hand(1, 59, 120, [1])])
}

test "dishes share an oven only at one temperature" {
  first = baked(0, 0, 60, 180)
  expect is_safe(kitchen, [first, baked(1, 30, 90, 180)])
  expect is_safe(kitchen, [first, baked(1, 30, 90, 200, oven: 1)])
  expect is_safe(kitchen, [first, baked(1, 60, 90, 200)])
  expect not is_safe(kitchen, [first, baked(1, 30, 90, 200)])
}

test "an oven takes as many dishes as it has racks" {
  three = [baked(0, 0, 100, 180), baked(1, 10, 100, 180), baked(2, 20, 50, 180)]
  expect is_safe(kitchen, [three[0], three[1], three[2], baked(3, 50, 100, 180)])
  expect not is_safe(kitchen, [three[0], three[1], three[2], baked(3, 49, 100, 180)])
}

test "a dish's second step waits for its first" {
  var second = baked(0, 60, 120, 180)
  second.task.position = 1
  expect is_safe(kitchen, [by_hand(0, 0, 60, [0]), second])
  expect not is_safe(kitchen, [by_hand(0, 0, 61, [0]), second])
}

test "a step has to be given real cooks and a real oven" {
  expect not is_safe(kitchen, [by_hand(0, 0, 60, [2])])
  expect not is_safe(kitchen, [by_hand(0, 0, 60, [1, 1])])
  expect not is_safe(kitchen, [baked(0, 0, 60, 180, oven: 2)])

  bare = Slot { start: 0, end: 60 }
  expect not is_safe(kitchen, [Booking { ..by_hand(0, 0, 60, [0]), slot: bare }])
  expect not is_safe(kitchen, [Booking { ..baked(0, 0, 60, 180), slot: bare }])
}

test "a schedule can't drop, trim or move a step, or hide that it's late" {
  var booking = by_hand(0, 100, 160, [0])
  var dish = Dish { name: "Slaw", wait_minutes: 0, steps: [booking.task.step] }
  meal = Meal { serve_at: 150, kitchen, dishes: [dish] }
  expect is_faithful(meal, [booking], 100, [160])
  expect not is_faithful(meal, [], 100, [150])
  expect not is_faithful(meal, [by_hand(0, 100, 150, [0])], 100, [150])
  expect not is_faithful(meal, [booking], 101, [160])
  expect not is_faithful(meal, [booking], 100, [each(150, 170)])

  booking.task.step.progress = :underway(booking.slot)
  dish.steps = [booking.task.step]
  started = Meal { ..meal, dishes: [dish] }
  expect is_faithful(started, [booking], 120, [160])
  booking.slot.cooks = [1]
  expect not is_faithful(started, [booking], 120, [160])
}

test "a schedule can't book a step twice, or one that isn't on the menu" {
  (slaw, salsa) = (by_hand(0, 0, 60, [0]), by_hand(1, 0, 60, [1]))
  dish = Dish { name: "Salad", wait_minutes: 0, steps: [slaw.task.step] }
  meal = Meal { serve_at: 60, kitchen, dishes: [dish, dish] }
  expect is_faithful(meal, [slaw, salsa], 0, [60])
  expect not is_faithful(meal, [slaw, slaw], 0, [60])
  expect not is_faithful(meal, [slaw, salsa, salsa], 0, [60])
  expect not is_faithful(meal, [slaw, salsa, by_hand(2, 0, 60, [])], 0, [60])
}

test "a course comes when its own dishes are ready, and never sooner than its gap" {
  bookings = [by_hand(0, 100, 160, [0]), by_hand(1, 240, 300, [0])]
  dishes = bookings.map(each => {
    Dish { name: "Slaw", wait_minutes: 0, steps: [each.task.step], course: each.task.dish }
  })

  courses = List.filled(3, Course { name: "Salad", gap_minutes: 2 })
  meal = Meal { serve_at: 150, kitchen, dishes, courses }
  expect is_faithful(meal, bookings, 0, [160, 300, 420])
  wrong: List<List<Time>> = [
    [150, 300, 420],
    [180, 300, 420],
    [160, 280, 400],
    [160, 300, 419],
    [160, 300, 421],
    [160, 300],
  ]
  for times in wrong { expect not is_faithful(meal, bookings, 0, times) }
}

// Whether the holdups are true at time 0 of a menu that has a dish for each booking.
fn shows(bookings: [Booking], holdups: [Holdup], serve_at: Time, wait_minutes: Count = 0) -> Bool {
  dishes = bookings.map(booking => Dish { name: "Pie", wait_minutes, steps: [booking.task.step] })
  shows_holdups(Meal { serve_at: 0, kitchen, dishes }, bookings, holdups, 0, [serve_at])
}

test "a step that's blamed for having yet to start is due now, and leads to the serving time" {
  bookings = [baked(0, 0, 60, 180), by_hand(1, 0, 30, [0]), by_hand(2, 30, 60, [1])]
  expect shows(bookings, [Holdup { task: 0, cause: :starts_now }], 60)
  expect not shows(bookings, [Holdup { task: each(1, 2), cause: :starts_now }], 60)
}

// Whether the second booking can be said to wait for the first, which is due now.
fn shows_wait(take first: Booking, take second: Booking, cause: Cause) -> Bool {
  holdups = [Holdup { task: 0, cause: :starts_now }, Holdup { task: 1, cause }]
  serve_at = second.slot.end
  shows([first, second], holdups, serve_at)
}

test "a step that waits for an oven goes in as the other dish leaves it" {
  first = baked(0, 0, 60, 180)
  expect shows_wait(first, baked(1, 60, 120, 200), :needs_oven(0))
  expect not shows_wait(first, baked(1, 61, 120, 200), :needs_oven(0))
  expect not shows_wait(first, baked(1, 60, 120, 200, oven: 1), :needs_oven(0))
}

test "a step that waits for a cook starts as one of its cooks comes free" {
  first = by_hand(0, 0, 60, [0])
  expect shows_wait(first, by_hand(1, 60, 120, [0, 1]), :needs_cook(0))
  expect not shows_wait(first, by_hand(1, 61, 120, [0]), :needs_cook(0))
  expect not shows_wait(first, by_hand(1, 60, 120, [1]), :needs_cook(0))
}

test "dinner is held back only for a dish that will have waited as long as it can" {
  bookings = [by_hand(0, 60, 120, [0]), by_hand(1, 120, 180, [0])]
  holdups = [Holdup { task: 0, cause: :held_back }, Holdup { task: 1, cause: :needs_cook(0) }]
  expect shows(bookings, holdups, 180, wait_minutes: each(0, 1))
  expect not shows(bookings, holdups, 180, wait_minutes: 2)
}

test "dinner is held back only for the step that finishes a dish" {
  var second = by_hand(0, 120, 180, [0])
  second.task.position = 1
  bookings = [by_hand(0, 60, 120, [0]), second]
  dish = Dish { name: "Eggs", wait_minutes: 0, steps: bookings.map(booking => booking.task.step) }
  meal = Meal { serve_at: 0, kitchen, dishes: [dish] }
  expect shows_holdups(meal, bookings, [Holdup { task: 1, cause: :held_back }], 0, [180])
  expect not shows_holdups(meal, bookings, [Holdup { task: 0, cause: :held_back }], 0, [180])
}
