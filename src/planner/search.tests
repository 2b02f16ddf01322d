import ../helpers { at_time, bake, chop, dinner, dish, in_courses, seven, three_courses }
import ../meal { Count, Course, Heat, Meal, Positive, Step, Task }
import ../plan { Plan }
import ../sample
import ./layout { lay_out }

// The minutes by which food waits too long, and by which dinner is late.
fn outcome(meal: Meal, now: Time) -> (Int, Int) {
  problem = Problem.new(meal, now)
  cost = cost_of(problem, lay_out(problem, improve(problem, first_guess(problem))))
  (cost.overwait_minutes, cost.late_seconds[0] / 60)
}

test "the sample is on time, and nothing waits too long" {
  expect outcome(sample.dinner(seven), each(at_time(16, 10), at_time(9, 0))) == (0, 0)
}

test "dinner is held back for a dish that can't wait" {
  // Dinner could be on time if the eggs were made an hour early.
  dishes = [dish("Roast", 60, [bake(60, 180), chop(10)]), dish("Eggs", 0, [chop(10)])]
  expect outcome(dinner(1, [1], dishes), at_time(17, 50)) == (0, 10)
}

test "if two dishes both have to be last, the one that waits does so as briefly as it can" {
  dishes = [dish("Souffle", 0, [bake(20, 190)]), dish("Toast", 0, [bake(5, 250)])]
  expect outcome(dinner(0, [2], dishes), at_time(14, 0)) == (5, 0)
}

test "the first course comes first, unless that would make another later than it is" {
  meal = three_courses([
    dish("Flan", 0, [bake(30, 180)]),
    dish("Beef", 10, [bake(10, 250), chop(50, hands: 0)]),
  ])

  problem = Problem.new(meal, at_time(18, 30))
  followed = Cost { overwait_minutes: 0, late_seconds: [600, 1200, 1200], awkwardness: 0 }
  (to_replace, late_seconds) = each((none, [0, 1800, 1800]), (some(followed), [600, 600, 600]))
  found = improve(problem, first_guess(problem), to_replace)
  expect cost_of(problem, lay_out(problem, found)).late_seconds == late_seconds
}

// The rest of this file is a slow model, which tries every minute and oven for every step.

data Choice { start: Int, oven: Size }

fn is_allowed(meal: Meal, tasks: [Task], chosen: [Choice], step: Step, choice: Choice) -> Bool {
  for minute in choice.start..choice.start + step.minutes {
    var hands: Int = step.hands, racks = 0
    for at, other in chosen {
      other_step = tasks[at].step
      if not (other.start <= minute < other.start + other_step.minutes) { continue }
      hands += other_step.hands
      if other.oven == choice.oven and other_step.heat is some(a) and step.heat is some(b) {
        if a.degrees != b.degrees { return false }
        racks += a.racks
      }
    }

    if hands > meal.kitchen.cooks.size { return false }
    if step.heat is some(heat) and racks + heat.racks > meal.kitchen.ovens[choice.oven] {
      return false
    }
  }

  true
}

// Whether the steps that aren't yet chosen can be done by their courses' minutes, with no dish
// waiting too long.
fn can_serve(meal: Meal, tasks: [Task], edit chosen: List<Choice>, servings: [Int]) -> Bool {
  task = tasks.get(chosen.size) else return true
  food = meal.dishes[task.dish]
  latest = servings[food.course] - task.step.minutes
  var earliest = 0
  if task.position > 0 {
    earliest = chosen[chosen.size - 1].start + tasks[chosen.size - 1].step.minutes
  }

  if task.position + 1 == food.steps.size { earliest = max(earliest, latest - food.wait_minutes) }

  for start in earliest..=latest {
    for oven in 0..(if task.step.heat is none { 1 } else { meal.kitchen.ovens.size }) {
      if not is_allowed(meal, tasks, chosen, task.step, Choice { start, oven }) { continue }
      chosen.push(Choice { start, oven })
      is_found = can_serve(meal, tasks, edit chosen, servings)
      _ = chosen.pop()
      if is_found { return true }
    }
  }

  false
}

fn small_meal(seed: Int) -> Meal {
  var rng = random.new(seed)
  cooks = rng.between(1, 2)
  dishes = List.filled_by(3, _ => {
    steps = List.filled_by(rng.between(1, 2), _ => {
      minutes = Positive(rng.between(1, 3))
      heat = Heat { degrees: 180 + 20 * rng.below(2), racks: rng.between(1, 2) }
      Step {
        name: "Cook",
        minutes,
        hands: Count(rng.below(cooks + 1)),
        heat: if rng.chance(0.6) { heat } else { none },
      }
    })

    dish("Pie", rng.below(6), steps)
  })

  dinner(cooks, if rng.chance(0.5) { [2] } else { [2, 1] }, dishes)
}

test "on small menus, it serves as early as any plan that keeps every wait could" {
  set_time_limit(120s)
  for seed in 0..300 {
    meal = small_meal(seed)
    tasks = meal.tasks()
    var chosen = List<Choice>(), least_late: Int? = none
    for late in 0..=tasks.sum(task => Int(task.step.minutes)) {
      if can_serve(meal, tasks, edit chosen, [3 + late]) {
        least_late = late
        break
      }
    }

    (overwait, late) = outcome(meal, at_time(18, 57))
    expect (seed, if overwait == 0 { some(late) } else { none }) == (seed, least_late)
  }
}

fn can_serve_so_far(meal: Meal, servings: [Int]) -> Bool {
  var chosen = List<Choice>()
  tasks = meal.tasks().filter(task => meal.course_of(task) < servings.size)
  can_serve(meal, tasks, edit chosen, servings)
}

// Finds minutes for the remaining courses at which no dish waits too long, with the next course as
// early as it can be, and then the one after it. Time begins `lead` minutes before the serving
// time.
fn can_serve_courses(meal: Meal, lead: Int, edit servings: List<Int>) -> Bool {
  // Most times are ruled out by the last steps alone, which is far quicker.
  endings = Meal {
    ..meal,
    dishes: meal.dishes.map(each => Dish { ..each, steps: each.steps.last_items(1) }),
  }

  if not (can_serve_so_far(endings, servings) and can_serve_so_far(meal, servings)) { return false }

  course = meal.courses.get(servings.size) else return true
  turn = if servings.last() is some(last) { last + course.gap_minutes } else { lead }
  for delay in 0..=meal.tasks().sum(task => Int(task.step.minutes)) {
    servings.push(turn + delay)
    if can_serve_courses(meal, lead, edit servings) { return true }
    _ = servings.pop()
  }

  false
}

test "on small menus, each course in turn is as early as any plan that keeps every wait allows" {
  set_time_limit(120s)
  seed = each(0..200)
  var meal = small_meal(seed), rng = random.new(-seed), servings = List<Int>()
  meal.courses =
    List.filled_by(rng.between(2, 3), _ => Course { name: "Main", gap_minutes: rng.between(1, 3) })

  for edit each in meal.dishes {
    (each.course, each.wait_minutes) = (rng.below(meal.courses.size), each.wait_minutes / 2)
  }

  lead = [2, 4, 8][rng.below(3)]
  best: List<Int>? = if can_serve_courses(meal, lead, edit servings) { servings } else { none }
  plan = Plan.new(meal, seven - lead * 60)
  found = plan.serve_times.map(time => (time - plan.made_at) / 60)
  expect (if plan.overwaits().is_empty() { some(found) } else { none }) == best
}

// Makes a meal of nine dishes that's known to be possible. Its steps are laid out in a random
// order, and each dish may then wait ten minutes longer than it did there. Also returns when that
// began.
fn possible_meal(seed: Int, course_count: Size = 1) -> (Meal, Time) {
  var rng = random.new(seed)
  dishes = List.filled_by(9, _ => dish("Pie", 0, List.filled_by(rng.between(2, 4), _ => {
    if rng.chance(0.35) {
      bake(rng.between(10, 60), 160 + 30 * rng.below(3), rng.between(1, 2))
    } else {
      chop(rng.between(5, 25), rng.between(0, 2))
    }
  })))

  var meal = in_courses(dinner(3, [3, 2], dishes), course_count, edit rng)
  problem = Problem.new(meal, seven - 5000 * 60)
  var strategy = first_guess(problem)
  for _ in 0..100 { change(problem, edit strategy, edit rng) }

  Layout { places, serve_times, .. } = lay_out(problem, strategy)
  for at, task in problem.tasks {
    meal.dishes[task.dish].wait_minutes =
      (serve_times[meal.course_of(task)] - places[at].end) / 60 + 10
  }

  // If a course had to give way there, it's asked for that much later.
  meal.serve_at = serve_times[0]
  for at in 1..course_count {
    meal.courses[at].gap_minutes = (serve_times[at] - serve_times[at - 1]) / 60
  }

  (meal, places.map(place => place.start).min() else seven)
}

test "a full-sized dinner that's known to be possible is planned on time" {
  set_time_limit(120s)
  (meal, began) = possible_meal(each(0..10))
  expect outcome(meal, began) == (0, 0)
}

test "a full-sized meal in courses that's known to be possible is planned on time" {
  set_time_limit(120s)
  (meal, began) = possible_meal(each(0..6), course_count: 3)
  plan = Plan.new(meal, began)
  expect plan.overwaits().is_empty() and plan.serve_times == meal.asked_times()
}
