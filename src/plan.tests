import random
import ./helpers {
  at_time, bake, chop, could_serve_sooner, course_times, dinner, dish, in_courses, long_sample,
  press, random_dinner, seven, soup_and_beef, start_times, three_bakes, three_courses,
}
import ./marks { MinutesAgo }
import ./meal { Heat, Positive, Slot, Step }
import ./planner/layout { sketch }
import ./room { Shortage }
import ./sample

test "a late step pushes back what follows it, and the other dishes wait for it" {
  dishes = [dish("Pie", 0, [bake(30, 180), chop(5)]), dish("Eggs", 0, [chop(10)])]
  var plan = Plan.new(dinner(2, [1], dishes), at_time(18, 0))
  press(edit plan, 0, :started, at_time(18, 25))
  press(edit plan, 0, :late, at_time(18, 40))
  expect plan.bookings.map(booking => booking.slot.start)
    == [at_time(18, 25), seven, at_time(18, 55)]
  expect plan.late_seconds(0) == 300
}

test "a step that overruns keeps its oven, and time is won back if the clock was wrong" {
  dishes = [dish("Pie", 60, [bake(30, 180)]), dish("Toast", 0, [bake(10, 250)])]
  var plan = Plan.new(dinner(0, [2], dishes), at_time(18, 0))
  press(edit plan, 0, :started, at_time(18, 20))
  plan.catch_up(at_time(18, 57))
  expect plan.bookings[1].slot.start == at_time(18, 57) and plan.late_seconds(0) == 7 * 60

  plan.catch_up(at_time(18, 30))
  expect plan.late_seconds(0) == 0
}

test "a delay that dinner can absorb moves only what it has to" {
  dishes = [dish("Pie", 60, [bake(30, 180), chop(5)]), dish("Eggs", 60, [chop(4)])]
  var plan = Plan.new(dinner(2, [1], dishes), at_time(18, 0))
  eggs = plan.bookings[2].slot
  press(edit plan, 0, :started, at_time(18, 15))
  press(edit plan, 0, :late, at_time(18, 40))
  expect plan.bookings[1].slot.start == at_time(18, 50) and plan.late_seconds(0) == 0
  expect plan.bookings[2].slot == eggs
}

test "other work goes ahead of a step that's put off" {
  dishes = [dish("Slaw", 60, [chop(5)]), dish("Salsa", 60, [chop(5)])]
  var plan = Plan.new(dinner(1, [], dishes), at_time(18, 50))
  press(edit plan, plan.agenda()[0], :late, at_time(18, 50))
  expect plan.late_seconds(0) == 0
}

test "a step only goes into an oven that has room at its temperature" {
  steps = [bake(9, 180), bake(9, 200), bake(9, 220), bake(9, 180), bake(9, 180)]
  now = at_time(18, 0)
  var plan = Plan.new(dinner(0, [2, 1], steps.map(step => dish("Pie", 0, [step]))), now)
  plan.mark(0, :started(Start { oven: 0 }), now)
  expect plan.oven_to_start(1, offered: 0) == 1
  press(edit plan, 1, :started, now)
  expect plan.bookings[1].task.step.progress is :underway(Slot { oven: some(1), .. })
  expect press(edit plan, 2, :started, now) fails Shortage.any_oven(220)

  press(edit plan, 3, :started, now)
  expect press(edit plan, 4, :started, now) fails Shortage.any_oven(180)
}

test "a dish that waits too long is reported" {
  var plan = Plan.new(dinner(1, [], [dish("Eggs", 5, [chop(10)])]), at_time(18, 0))
  press(edit plan, 0, :started, at_time(18, 30))
  expect plan.overwaits() == [(0, 15)]
}

test "an empty menu is on time, and one that needs a missing oven is refused" {
  expect Plan.new(dinner(0, [], [dish("Air", 0, [])]), seven + 60).late_seconds(0) == 0
  expect Plan.new(dinner(1, [], [dish("Pie", 0, [bake(5, 180)])]), 0) fails Refusal { .. }
}

fn sample_for_two_cooks() -> Meal {
  var meal = sample.dinner(seven)
  meal.kitchen.cooks = ["Ana", "Ben"]
  meal
}

fn triple_sample() -> Meal {
  dishes = sample.dinner(seven).dishes
  dinner(9, [3, 2, 3, 2, 3, 2], dishes + dishes + dishes)
}

test "two cooks can serve the sample in 2 h 18 min" {
  plan = Plan.new(sample_for_two_cooks(), at_time(16, 42))
  expect plan.late_seconds(0) == 0 and plan.overwaits().is_empty()
}

test "two cooks who have only two hours begin at once" {
  plan = Plan.new(sample_for_two_cooks(), at_time(17, 0))
  expect plan.late_seconds(0) <= 15 * 60 and plan.overwaits().is_empty()
  expect due_at(plan.bookings[plan.agenda()[0]]) == at_time(17, 0)
  expect plan.holdups[0].cause is :starts_now
  expect due_at(plan.bookings[plan.holdups[0].task]) == at_time(17, 0)
}

test "three kitchens can serve three samples in two and a half hours" {
  plan = Plan.new(triple_sample(), at_time(16, 30))
  expect plan.late_seconds(0) == 0 and plan.overwaits().is_empty()
}

test "a step that was done long ago doesn't keep the rest from beginning sooner" {
  pastry = Slot { start: at_time(15, 20), end: at_time(15, 35), cooks: [0] }
  var meal = triple_sample()
  meal.dishes[8].steps[0].progress = :done(pastry)
  plan = Plan.new(meal, at_time(16, 20))
  expect plan.late_seconds(0) == 0 and plan.overwaits().is_empty()
  expect plan.bookings.first_where(booking => booking.task.dish == 8)?.slot == pastry
}

// Each is a number of dishes, the ovens, the minutes left and the minutes by which dinner is late.
const tight_dinners: List<(Size, List<Positive>, Int, Int)> = [
  (18, [3, 2], 180, 5),
  (18, [3, 2], 185, 0),
  (13, [3, 2, 3, 2], 120, 10),
  (20, [3, 2, 3, 2], 180, 3),
]

test "a second with no key pressed costs a tight dinner a second at most" {
  (dish_count, ovens, minutes_left, minutes_late) = tight_dinners[each(0..tight_dinners.size)]
  opened = seven - minutes_left * 60
  var plan = Plan.new(long_sample(dish_count, ovens), opened)
  expect plan.late_seconds(0) == minutes_late * 60
  for seconds in 1..=10 {
    plan.catch_up(opened + seconds)
    expect plan.late_seconds(0) <= minutes_late * 60 + seconds and plan.overwaits().is_empty()
  }
}

test "starting the first step on the dot costs a tight dinner nothing" {
  (dish_count, ovens, minutes_left, minutes_late) = tight_dinners[each(0..tight_dinners.size)]
  opened = seven - minutes_left * 60
  var plan = Plan.new(long_sample(dish_count, ovens), opened)
  first = plan.agenda()[0]
  expect due_at(plan.bookings[first]) == opened
  press(edit plan, first, :started, opened)
  expect plan.late_seconds(0) <= minutes_late * 60 and plan.overwaits().is_empty()
}

test "a real delay is passed on" {
  fish_pie = dish("Fish pie", 5, [Step { name: "Cool", minutes: 25 }, bake(25, 160)])
  lamb = dish("Lamb", 5, [bake(40, 160, racks: 2), Step { name: "Rest", minutes: 15 }])
  var plan = Plan.new(dinner(3, [2], [fish_pie, lamb]), at_time(18, 0))
  expect plan.late_seconds(0) == 5 * 60

  var put_off = copy plan
  press(edit put_off, 2, :late, at_time(18, 0))
  expect put_off.late_seconds(0) == 10 * 60 and put_off.overwaits().is_empty()

  for seconds in 1..=30 { plan.catch_up(at_time(18, 0) + seconds) }
  expect plan.late_seconds(0) == 5 * 60 + 30 and plan.overwaits().is_empty()
}

// Starts or puts off the first step of some dishes, as far as the kitchen allows.
fn mark_at_random(edit meal: Meal, edit rng: random.Rng, now: Time) {
  for task in meal.tasks() {
    if task.position > 0 or rng.chance(0.7) { continue }
    planned = Booking { task, slot: Slot { start: now, end: now } }
    if not rng.chance(0.7) {
      marks.apply(edit meal, planned, :late, now)
      continue
    }

    for oven in 0..meal.kitchen.ovens.size {
      marks.apply(edit meal, planned, :started(Start { oven }), now) catch _ { continue }
      break
    }
  }
}

// Takes the dishes' steps in turn at random, in place of the order that the search would choose.
fn random_strategy(problem: Problem, edit rng: random.Rng) -> Strategy {
  guess = search.first_guess(problem)
  var turns = guess.order.map(at => problem.tasks[at].dish), order = List<Size>()
  rng.shuffle(edit turns)
  for turn in turns {
    next = guess.order.first_where(at => problem.tasks[at].dish == turn and not order.has(at))
    order.push(next else panic("a dish has a turn for each of its steps"))
  }

  Strategy { ..guess, order }
}

// On small menus the search hides a bad layout by finding another, so this does without it.
test "in any order of the steps, dinner is late only for a reason that can be seen" (seed: Int) {
  var rng = random.new(seed)
  for dish_count in 1..=12 {
    var meal = random_dinner(edit rng, dish_count)
    began = seven - rng.below(180) * 60
    if rng.chance(0.5) { mark_at_random(edit meal, edit rng, began) }
    problem = Problem.new(meal, began + rng.below(3) * rng.below(600))
    strategy = random_strategy(problem, edit rng)
    plan = build(problem, strategy, lay_out(problem, strategy), [])
    expect not could_serve_sooner(plan)
    expect rules.shows_holdups(meal, plan.bookings, plan.holdups, problem.now, plan.serve_times)
    if plan.holdups.first() is some(root) and root.cause is :held_back {
      Booking { task, slot } = plan.bookings[root.task]
      expect task.position + 1 == meal.dishes[task.dish].steps.size
      expect plan.serve_times[0] - slot.end >= meal.dishes[task.dish].wait_minutes * 60
    }

    // The time isn't won by making a dish wait.
    sketched = sketch(problem, strategy)
    expect plan.serve_times[0] <= sketched.serve_times[0]
    for at, booking in plan.bookings {
      expect plan.serve_times[0] - booking.slot.end
        <= sketched.serve_times[0] - sketched.places[at].end
    }
  }
}

test "in any order of the steps, a course is late only for a reason that can be seen" (seed: Int) {
  set_time_limit(120s)
  var rng = random.new(seed)
  for dish_count in 1..=8 {
    var meal = in_courses(random_dinner(edit rng, dish_count), rng.between(2, 4), edit rng)
    began = seven - rng.below(180) * 60
    if rng.chance(0.5) { mark_at_random(edit meal, edit rng, began) }
    problem = Problem.new(meal, began + rng.below(3) * rng.below(600))
    strategy = random_strategy(problem, edit rng)
    plan = build(problem, strategy, lay_out(problem, strategy), [])
    expect plan.serve_times == helpers.times_for(meal, plan.bookings)
    expect not could_serve_sooner(plan)
    expect plan.holdups.is_empty() == (plan.serve_times == meal.asked_times())

    // The time isn't won from another course, or by making food wait too long.
    expect plan.cost.can_replace(search.cost_of(problem, sketch(problem, strategy)))
  }
}

type Few = Int where 0 <= it <= 2
type Brief = Int where 1 <= it <= 20

data SmallStep { minutes: Brief, hands: Few, racks: Few, is_hot: Bool }
data Press { step: u8, kind: Kind, seconds_later: u8, is_clock_set_back: Bool }

fn small_step(small: SmallStep) -> Step {
  step = chop(small.minutes, small.hands)
  if small.racks == 0 { return step }
  Step { ..step, heat: Heat { degrees: if small.is_hot { 220 } else { 180 }, racks: small.racks } }
}

// Every plan is checked against the rules as it's made, so this fails if the planner breaks one.
test "any menu can be planned, whatever is pressed" (
  dishes: List<(Brief, List<SmallStep>)>,
  presses: List<Press>,
  minutes_left: u8,
) {
  menu = dishes.first_items(4)
    .map(((wait, steps)) => dish("Pie", wait - 1, steps.first_items(3).map(small_step)))
  var clock = seven - Int(minutes_left) * 60, plan = Plan.new(dinner(2, [2, 1], menu), clock)
  if plan.bookings.is_empty() { return }

  for each in presses.first_items(30) {
    clock += Int(each.seconds_later) * if each.is_clock_set_back { -1 } else { 7 }
    before = plan.bookings
    at = Int(each.step) % before.size
    plan.catch_up(clock)
    press(edit plan, at, each.kind, clock) catch _ {}  // Many presses are rightly refused.
    marks.check_consistent(plan.meal)
    expect not could_serve_sooner(plan)
    for other, was in before {
      slot = plan.bookings[other].slot
      if was.task.step.progress is :done(_) { expect slot == was.slot }
      if was.task.step.has_started() {
        expect (slot.start, slot.cooks, slot.oven)
          == (was.slot.start, was.slot.cooks, was.slot.oven)
      }
    }
  }
}

test "recording a step afterwards gives it the marks that it would have had, and no other" (
  seed: Int,
) {
  set_time_limit(120s)
  var rng = random.new(seed), clock = seven - rng.below(90) * 60
  var plan = Plan.new(in_courses(random_dinner(edit rng, 3), rng.between(1, 3), edit rng), clock)
  for _ in 0..8 {
    clock += rng.below(1200)
    plan.catch_up(clock)
    at = plan.agenda().get(rng.below(2)) else continue
    (before, was, ago) = (plan, plan.bookings[at], MinutesAgo(rng.between(1, 15)))
    mark: Mark = if was.task.step.has_started() {
      :done(ago)
    } else {
      :started(Start { ago, oven: was.slot.oven })
    }

    plan.mark(at, mark, clock) catch _ {
      expect plan == before
      continue
    }

    booking = plan.bookings[at]
    if mark is :done(_) {
      expect booking.slot == Slot { ..was.slot, end: clock - ago * 60 }
      expect helpers.costs_no_more_than(0, before, plan)
    } else {
      expect booking.slot.start == clock - ago * 60
      expect due_at(booking) == booking.slot.start + was.task.step.seconds()
    }

    for other, each in before.bookings {
      expect other == at or plan.bookings[other].task == each.task
    }

    expect not could_serve_sooner(plan)
  }
}

test "a start that's recorded afterwards wins back the time for the other dishes too" {
  dishes = [dish("Beef", 0, [bake(60, 180)]), dish("Eggs", 0, [chop(10)])]
  var plan = Plan.new(dinner(1, [1], dishes), at_time(18, 0))
  plan.catch_up(at_time(18, 12))
  expect course_times(plan) == "19:12" and start_times(plan) == "18:12 19:02"
  plan.mark(0, :started(Start { ago: 12, oven: 0 }), at_time(18, 12))
  expect course_times(plan) == "19:00" and start_times(plan) == "18:00 18:50"
}

test "a start can't be recorded before the calendar begins" {
  var plan = Plan.new(dinner(1, [], [dish("Eggs", 0, [chop(10)])]), 59)
  expect plan.mark(0, :started(Start { ago: 1 }), 59) fails Refusal { .. }
}

// The check is proved to pass, but not that planning ends, or that no index or sum goes out of
// range.
test "a service with odd lengths, bursts of presses and a jumping clock never panics" (seed: Int) {
  set_time_limit(120s)
  var rng = random.new(seed), meal = random_dinner(edit rng, 5)
  for edit food in meal.dishes {
    food.wait_minutes = [0, 1, 99_999][rng.below(3)]
    for edit step in food.steps { step.minutes = [1, 1, 2, 7, 99_999][rng.below(5)] }
  }

  meal.dishes.insert(rng.below(5), dish("Air", 0, []))
  var clock = seven - rng.below(10) * 60, plan = Plan.new(meal, clock)
  for _ in 0..15 {
    clock += [0, 0, 1, 59, 60, -90, 400 * 86_400][rng.below(7)]
    plan.catch_up(clock)
    agenda = plan.agenda()
    at = agenda.get(rng.below(3)) else continue
    next: Kind = if plan.bookings[at].task.step.has_started() { :done } else { :started }

    // It may be refused.
    press(edit plan, at, if rng.chance(0.2) { :late } else { next }, clock) catch _ {}
  }

  // Whatever was marked can be read back and planned after a restart.
  expect Plan.new(plan.meal, clock) succeeds
}

fn odd_time(edit rng: random.Rng) -> Time {
  if rng.chance(0.02) { return [Int.min_value(), Int.max_value()][rng.below(2)] }
  if rng.chance(0.2) { [0, 253_402_300_799][rng.below(2)] } else { seven - rng.below(7200) }
}

// A kill between the two saves leaves a meal with the schedule of the one before it.
test "resuming from any schedule does no worse than planning afresh" (seed: Int) {
  var rng = random.new(seed)
  meal = random_dinner(edit rng, 3)
  dishes = List.filled_by(rng.below(5), _ => List.filled_by(rng.below(4), _ => {
    Slot {
      start: odd_time(edit rng),
      end: odd_time(edit rng),
      cooks: [rng.below(9)],
      oven: rng.below(3),
    }
  }))

  schedule = Schedule { as_of: odd_time(edit rng), serve_at: odd_time(edit rng), dishes }
  clock = seven - rng.below(60) * 60
  resumed = Plan.resume(meal, schedule, clock)
  expect resumed.made_at == clock and resumed.cost.can_replace(Plan.new(meal, clock).cost)
}

test "each course's dishes are planned backward from its own time" {
  plan = Plan.new(three_bakes(), at_time(16, 0))
  expect course_times(plan) == "19:00 19:30 20:10" and start_times(plan) == "18:40 19:00 19:35"
  expect plan.holdups.is_empty() and plan.overwaits().is_empty()
}

test "a late course pushes back those after it" {
  plan = Plan.new(three_bakes(), at_time(18, 50))
  expect course_times(plan) == "19:10 19:40 20:20" and start_times(plan) == "18:50 19:10 19:45"
  expect [0, 1, 2].map(course => plan.late_seconds(course)) == [600, 600, 600]
  expect plan.holdups == [Holdup { task: 0, cause: :starts_now }]
}

test "a gap isn't shortened to keep a dish from waiting too long" {
  var plan = Plan.new(soup_and_beef(), at_time(18, 50))
  press(edit plan, 0, :late, at_time(18, 50))
  expect course_times(plan) == "19:05 19:35 20:15" and plan.overwaits().is_empty()
  press(edit plan, 0, :late, at_time(18, 50))
  expect course_times(plan) == "19:10 19:40 20:20" and plan.overwaits() == [(1, 5)]
}

test "an earlier course isn't held to keep in step with a late one" {
  var plan = Plan.new(three_bakes(), at_time(16, 0))
  press(edit plan, 2, :late, at_time(16, 0))
  expect course_times(plan) == "19:00 19:30 20:15" and start_times(plan) == "18:40 19:00 19:40"
}

test "the course that's explained adds the most delay of its own, or is the first to" {
  (main_minutes, dessert_minutes, explained) = each((50, 100, 0), (51, 101, 1), (51, 103, 2))
  dishes = [10, main_minutes, dessert_minutes].map(minutes => dish("Jelly", 0, [
    Step { name: "Set", minutes },
  ]))
  expect Plan.new(three_courses(dishes), seven).holdups.map(root => root.task) == [explained]
}

test "a later course gives way to a dish that can't wait, but only as far as it has to" {
  (souffle_wait, times, starts) = each(
    (0, "19:00 19:45 20:25", "18:40 19:00 19:50"),
    (10, "19:00 19:35 20:15", "18:30 18:50 19:40"),
    (15, "19:00 19:30 20:10", "18:25 18:45 19:35"),
  )

  plan = Plan.new(three_bakes(pie_minutes: 45, souffle_wait: souffle_wait), at_time(16, 0))
  expect (course_times(plan), start_times(plan)) == (times, starts) and plan.overwaits().is_empty()
}

test "one course after another gives way" {
  var meal = three_bakes(pie_minutes: 45)
  meal.dishes[2].steps[0].minutes = 60
  plan = Plan.new(meal, at_time(16, 0))
  expect course_times(plan) == "19:00 19:45 20:45" and plan.overwaits().is_empty()
  expect plan.holdups.map(each => each.cause) == [:held_back, :needs_oven(0), :needs_oven(1)]
}

test "time that one course wins back doesn't move another's steps" {
  meal = three_courses([
    dish("Soup", 60, [chop(10, hands: 0), chop(10, hands: 0)]),
    dish("Beef", 0, [bake(100, 180), chop(20, hands: 0)]),
  ])

  var plan = Plan.new(meal, at_time(18, 0))
  press(edit plan, 2, :started, at_time(18, 0))
  expect course_times(plan) == "19:00 20:00 20:40"
    and start_times(plan) == "18:30 18:40 18:00 19:40"

  problem = Problem.new(plan.meal, at_time(18, 0))
  strategy = plan.as_strategy(problem)
  idling = nudge(problem, strategy, plan.bookings, [0, 600])
  expect idling.serve_times[1] == plan.serve_times[1] + 600
  expect hasten(problem, idling).places.map(place => place.start)
    == plan.bookings.map(booking => booking.slot.start)
}

// The flan is due in the oven at 18:30, just as the beef's short turn there ends.
fn flan_after_beef() -> Plan {
  meal = three_courses([
    dish("Flan", 0, [bake(30, 180)]),
    dish("Beef", 10, [bake(10, 250), chop(50, hands: 0)]),
  ])

  Plan.new(meal, at_time(18, 20))
}

test "neither a replan nor a restart puts a delay on the main course to save the starter" {
  var plan = flan_after_beef()
  saved = plan.schedule(plan.made_at)
  expect course_times(Plan.new(plan.meal, at_time(18, 25))) == "19:00 20:00 20:40"
  expect course_times(Plan.resume(plan.meal, saved, at_time(18, 25))) == "19:05 19:35 20:15"
  plan.catch_up(at_time(18, 25))
  expect course_times(plan) == "19:05 19:35 20:15"
}

test "each dish slips by as much as its own course is asked for later" {
  var meal = three_bakes()
  saved = Plan.new(meal, at_time(16, 0)).schedule(at_time(16, 0))
  meal.courses[2].gap_minutes = 45
  problem = Problem.new(meal, at_time(16, 0))
  expect saved.slips(problem) == [0, 0, 300]
  expect Schedule { ..saved, served_at: [] }.slips(problem) == [0, 1800, 4500]
}

test "a meal in courses can be resumed from any schedule" (seed: Int) {
  var rng = random.new(seed)
  meal = in_courses(random_dinner(edit rng, 3), 3, edit rng)
  var schedule = Plan.new(random_dinner(edit rng, 2), at_time(18, 0)).schedule(odd_time(edit rng))
  schedule.served_at = List.filled_by(rng.below(5), _ => odd_time(edit rng))
  clock = seven - rng.below(60) * 60
  (fresh, resumed) = (Plan.new(meal, clock), Plan.resume(meal, schedule, clock))
  expect resumed.made_at == clock and (resumed == fresh or not fresh.cost.can_replace(resumed.cost))
}
