// Short ways to write a meal in a test, and to judge its plan.
import random
import zone { Zone }
import extra/tui { Style }
import ./marks { Kind }
import ./meal {
  Booking, Count, Course, Dish, Heat, Kitchen, Meal, Positive, Slot, Step, Task, Time,
}
import ./plan { Plan }
import ./rules
import ./sample
import ./screens/digits

// 19:00 UTC on 6 January 2027.
pub const seven: Time = 1_799_262_000

// A time on that day.
pub fn at_time(hour: Int, minute: Int, second: Int = 0) -> Time {
  seven + (hour - 19) * 3600 + minute * 60 + second
}

pub fn chop(minutes: Positive, hands: Count = 1) -> Step { Step { name: "Chop", minutes, hands } }

pub fn bake(minutes: Positive, degrees: Positive, racks: Positive = 1) -> Step {
  Step { name: "Bake", minutes, heat: Heat { degrees, racks } }
}

pub fn dish(name: Str, wait_minutes: Count, take steps: List<Step>) -> Dish {
  Dish { name, wait_minutes, steps }
}

pub fn dinner(cooks: Size, take ovens: List<Positive>, take dishes: List<Dish>) -> Meal {
  names = List.filled_by(cooks, at => "Cook {at + 1}")
  Meal { serve_at: seven, kitchen: Kitchen { cooks: names, ovens }, dishes }
}

pub fn pie() -> Meal { dinner(1, [1], [dish("Pie", 0, [chop(10), bake(30, 180)])]) }

// The sample's dishes in order, and then round again, for its three cooks.
pub fn long_sample(dish_count: Size, take ovens: List<Positive>) -> Meal {
  dishes = sample.dinner(seven).dishes
  dinner(3, ovens, List.filled_by(dish_count, at => dishes[at % dishes.size]))
}

// The kitchen grows with the menu. Steps take multiples of five minutes, so that many coincide.
pub fn random_dinner(edit rng: random.Rng, dish_count: Size) -> Meal {
  dishes = List.filled_by(dish_count, at => {
    steps = List.filled_by(rng.between(1, 3), _ => {
      minutes = Positive(5 * rng.between(1, 6))
      if rng.chance(0.6) { return chop(minutes, rng.between(0, 2)) }
      Step { ..bake(minutes, 160 + 30 * rng.below(2), rng.between(1, 2)), hands: rng.below(2) }
    })

    dish("Dish {at + 1}", [0, 5, 20, 60][rng.below(4)], steps)
  })

  dinner(rng.between(2, 3) + dish_count / 6, List.filled(1 + dish_count / 6, 2), dishes)
}

// A starter, a main course 30 min later and a dessert 40 min after that, with a dish each in turn.
// There's one oven, with one rack, and no cook.
pub fn three_courses(take dishes: List<Dish>) -> Meal {
  var meal = dinner(0, [1], dishes)
  meal.courses = [
    Course { name: "Starter" },
    Course { name: "Main", gap_minutes: 30 },
    Course { name: "Dessert", gap_minutes: 40 },
  ]
  for at in 0..meal.dishes.size { meal.dishes[at].course = at }
  meal
}

pub fn three_bakes(pie_minutes: Positive = 30, souffle_wait: Count = 0) -> Meal {
  three_courses([
    dish("Soufflé", souffle_wait, [bake(20, 200)]),
    dish("Pie", 0, [bake(pie_minutes, 180)]),
    dish("Tart", 0, [bake(35, 190)]),
  ])
}

// The soup was started at 18:40 and the beef at 18:30. The dessert has no dishes.
pub fn soup_and_beef() -> Meal {
  simmering = Slot { start: at_time(18, 40), end: seven }
  roasting = Slot { start: at_time(18, 30), end: at_time(19, 30), oven: 0 }
  three_courses([
    dish("Soup", 0, [Step { name: "Simmer", minutes: 20, progress: :underway(simmering) }]),
    dish("Beef", 5, [Step { ..bake(60, 180), name: "Roast", progress: :underway(roasting) }]),
  ])
}

// Deals the dishes into this many courses, some of which may be left empty. One course draws
// nothing.
pub fn in_courses(take meal: Meal, count: Size, edit rng: random.Rng) -> Meal {
  if count == 1 { return meal }
  var dealt = meal
  dealt.courses = List.filled_by(count, at => {
    Course { name: "Course {at + 1}", gap_minutes: [1, 10, 20, 45][rng.below(4)] }
  })

  for edit each in dealt.dishes { each.course = rng.below(count) }
  dealt
}

// Marks a step at this time. A start takes another oven if it has to, as a second `s` would.
pub fn press(edit plan: Plan, at: Size, kind: Kind, clock: Time) {
  plan.mark(at, plan.mark_for(at, kind), clock)
}

// These give times as the clock shows them, with the seconds unless they're zero.
fn clocks(times: [Time]) -> Text {
  utc = Zone.new_utc()
  times
    .map(time => utc.format(if time % 60 == 0 { "%H:%M" } else { "%T" }, Moment.from_seconds(time)))
    .join(" ")
}

pub fn course_times(plan: Plan) -> Text { clocks(plan.serve_times) }

pub fn start_times(plan: Plan) -> Text { clocks(plan.bookings.map(booking => booking.slot.start)) }

// When each course is served if its steps end at these times.
pub fn times_for(meal: Meal, bookings: [Booking]) -> List<Time> {
  var times = List<Time>()
  for at, course in meal.courses {
    turn = if times.last() is some(last) { last + course.gap_minutes * 60 } else { meal.serve_at }
    own = bookings.filter(booking => meal.dishes[booking.task.dish].course == at)
    times.push(max(turn, own.map(booking => booking.slot.end).max() else turn))
  }

  times
}

// Whether moving all the unstarted steps earlier together, by a second or by whole minutes, would
// keep every rule and serve a course that much sooner, with no dish pushed past its limit for it.
// It also tries the later courses' steps alone, but by a second, so that they pass no other step.
pub fn could_serve_sooner(plan: Plan) -> Bool {
  any first in 0..plan.serve_times.size { could_serve_sooner_from(plan, first) }
}

fn could_serve_sooner_from(plan: Plan, first: Size) -> Bool {
  meal = plan.meal
  most = if first == 0 { plan.late_seconds(meal.courses.size - 1) } else { 1 }
  List.filled_by(most / 60 + 1, minutes => max(minutes * 60, 1)).any(seconds => {
    moved = plan.bookings.map(booking => {
      Booking { task, slot } = booking
      shift = if task.step.has_started() or meal.course_of(task) < first { 0 } else { seconds }
      Booking { task, slot: Slot { ..slot, start: slot.start - shift, end: slot.end - shift } }
    })

    times = times_for(meal, moved)
    gains =
      List.filled_by(times.size, course => times[course] <= plan.serve_times[course] - seconds)
    is_fresh = moved.all(booking => {
      food = meal.dishes[booking.task.dish]
      gains[food.course]
        or food.course < first
        or booking.task.step.has_started()
        or booking.task.position + 1 < food.steps.size
        or plan.serve_times[food.course] - booking.slot.end <= food.wait_minutes * 60
    })

    gains.has(true)
      and is_fresh
      and rules.is_faithful(meal, moved, plan.made_at, times)
      and rules.is_safe(meal.kitchen, moved)
  })
}

// Whether a new plan is no worse than carrying on with the old one, with every step that's still to
// start made later by the delay, and each course too from the first that has work left. Its food
// may not wait too long by more than it would then, and only if it does so by less may a course be
// later.
pub fn costs_no_more_than(delay: Int, before: Plan, after: Plan) -> Bool {
  unfinished = after.meal.tasks().filter(task => task.step.progress is not :done(_))
  first = unfinished.map(task => after.meal.dishes[task.dish].course).min()
  times = List.filled_by(before.serve_times.size, course => {
    before.serve_times[course] + if first is some(at) and at <= course { delay } else { 0 }
  })

  var overwait = 0
  for at, booking in after.bookings {
    Booking { task, slot } = booking
    food = after.meal.dishes[task.dish]
    if task.position + 1 < food.steps.size { continue }
    ready_at = if task.step.has_started() { slot.end } else { before.bookings[at].slot.end + delay }
    overwait += max((times[food.course] - ready_at) / 60 - food.wait_minutes, 0)
  }

  total = after.overwaits().sum(each => each.1)
  total < overwait
    or (total == overwait
      and every course in 0..times.size { after.serve_times[course] <= times[course] })
}

// Whether a step could have been going in this oven since this time, or until that one, with up to
// two of four cooks.
pub fn could_have_started(meal: Meal, task: Task, start: Time, end: Time?, oven: Size?) -> Bool {
  if oven is some(at) and (task.step.heat?.racks else 0) > meal.kitchen.ovens[at] { return false }

  crews: List<List<Size>> = [[], [0], [1], [2], [3], [0, 1], [0, 2], [0, 3], [1, 2], [1, 3], [2, 3]]
  crews.any(cooks => {
    var tried = copy meal
    slot = Slot { start, end: end else (start + task.step.seconds()), cooks, oven }
    tried.dishes[task.dish].steps[task.position].progress = if end is none {
      :underway(slot)
    } else {
      :done(slot)
    }

    marks.check_consistent(tried) catch _ { return false }
    true
  })
}

pub fn shows_figures(screen: Str, text: Str) -> Bool {
  var frame = tui.Frame.new((17, 3))
  digits.draw(edit frame, 0, 0, text, :small, Style {})
  frame.text().lines().all(line => screen.contains(line.trim()))
}
