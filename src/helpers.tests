// Short ways to write a meal in a test, and to judge its plan.
import random
import ./meal { Booking, Count, Dish, Heat, Kitchen, Meal, Positive, Slot, Step, Time }
import ./plan { Plan }
import ./rules
import ./sample

// 19:00 UTC on 6 January 2027.
pub const seven: Time = 1_799_262_000

pub fn before_seven(minutes: Int) -> Time { seven - minutes * 60 }

pub fn chop(minutes: Positive, hands: Count = 1) -> Step { Step { name: "Chop", minutes, hands } }

pub fn bake(minutes: Positive, degrees: Positive, racks: Positive = 1) -> Step {
  Step { name: "Bake", minutes, heat: Heat { degrees, racks } }
}

pub fn dish(name: Str, wait_minutes: Count, take steps: List<Step>) -> Dish {
  Dish { name, wait_minutes, steps }
}

pub fn dinner(cooks: Size, take ovens: List<Positive>, take dishes: List<Dish>) -> Meal {
  names = List.filled_by(cooks, at => "Cook {at + 1}")
  Meal { serve_at: seven, kitchen: Kitchen { cooks: names, ovens }, dishes }
}

// The sample's dishes in order, and then round again, for its three cooks.
pub fn long_sample(dish_count: Size, take ovens: List<Positive>) -> Meal {
  dishes = sample.dinner(seven).dishes
  dinner(3, ovens, List.filled_by(dish_count, at => dishes[at % dishes.size]))
}

// The kitchen grows with the menu. Steps take multiples of five minutes, so that many coincide.
pub fn random_dinner(edit rng: random.Rng, dish_count: Size) -> Meal {
  dishes = List.filled_by(dish_count, at => {
    steps = List.filled_by(rng.between(1, 3), _ => {
      minutes = Positive(5 * rng.between(1, 6))
      if rng.chance(0.6) { return chop(minutes, rng.between(0, 2)) }
      Step { ..bake(minutes, 160 + 30 * rng.below(2), rng.between(1, 2)), hands: rng.below(2) }
    })

    dish("Dish {at + 1}", [0, 5, 20, 60][rng.below(4)], steps)
  })

  dinner(rng.between(2, 3) + dish_count / 6, List.filled(1 + dish_count / 6, 2), dishes)
}

// Whether moving all the unstarted steps earlier together, by a second or by whole minutes, would
// keep every rule and serve that much sooner. No dish would then wait any longer than it does now.
pub fn could_serve_sooner(plan: Plan) -> Bool {
  List.filled_by(plan.late_seconds() / 60 + 1, minutes => max(minutes * 60, 1)).any(seconds => {
    moved = plan.bookings.map(booking => {
      Booking { task, slot } = booking
      shift = if task.step.has_started() { 0 } else { seconds }
      Booking { task, slot: Slot { ..slot, start: slot.start - shift, end: slot.end - shift } }
    })

    rules.is_faithful(plan.meal, moved, plan.made_at, plan.serve_at - seconds)
      and rules.is_safe(plan.meal.kitchen, moved)
  })
}

// Whether a new plan is no worse than carrying on with the old one, with dinner and every step
// that's still to start made later by the delay. Its food may not wait too long by more than it
// would then, and only if it does so by less may dinner be any later.
pub fn costs_no_more_than(delay: Int, before: Plan, after: Plan) -> Bool {
  serve_at = before.serve_at + delay
  var overwait = 0
  for at, booking in after.bookings {
    Booking { task, slot } = booking
    course = after.meal.dishes[task.dish]
    if task.position + 1 < course.steps.size { continue }
    ready_at = if task.step.has_started() { slot.end } else { before.bookings[at].slot.end + delay }
    overwait += max((serve_at - ready_at) / 60 - course.wait_minutes, 0)
  }

  (after.overwaits().sum(each => each.1), after.serve_at) <= (overwait, serve_at)
}
