// What's claimed of every layout, and the lemmas by which each pass keeps it.
import ../loads { all_cooks }
import ../marks
import ../meal { Booking, Meal, Step, Task, Time, lists_the_steps, steps_are_adjacent }
import ../rules { are_no_later, course_of, keeps_the_gaps, minutes_too_long, time_for, turn_of }
import ./layout { Layout, Place, Problem, suits }
import ./usage { adds_up, books, has_room, is_workable, nowhere }

// The tasks are the meal's, and its marks were made by now and fit the kitchen.
pub spec fn is_plannable(meal: Meal, tasks: [Task], now: Time) -> Bool {
  opaque

  tasks.map(task => task.step) == meal.steps()
    and marks.are_consistent(meal)
    and marks.were_made_by(meal, now)
}

// Where a step that has started stands, as `marks.recorded_slot` says.
pub spec fn marked_place(step: Step, now: Time) -> Place {
  match step.progress {
    :underway(slot) => Place { start: slot.start, end: max(slot.end, now), oven: slot.oven }
    :done(slot) => Place { start: slot.start, end: slot.end, oven: slot.oven }
    :waiting | :put_off(_) => Place { start: now, end: now }
  }
}

// A step that hasn't started has an empty place until it's given one.
pub spec fn is_placed(task: Task, place: Place) -> Bool {
  task.step.has_started() or place.start != place.end
}

// Nothing but a lack of cooks or ovens keeps the task from starting then.
pub spec fn is_ready(tasks: [Task], now: Time, places: [Place], at: Int, start: Int) -> Bool {
  require places.size == tasks.size, 0 <= at < tasks.size

  start >= now
    and (if tasks[at].step.progress is :put_off(until) { start >= until })
    and if tasks[at].position > 0 {
      at > 0 and is_placed(tasks[at - 1], places[at - 1]) and places[at - 1].end <= start
    }
}

pub spec fn is_timed(meal: Meal, tasks: [Task], now: Time, places: [Place], at: Int) -> Bool {
  require places.size == tasks.size, 0 <= at < tasks.size

  (step, place) = (tasks[at].step, places[at])
  if step.has_started() { return place == marked_place(step, now) }
  place.start == place.end
    or (suits(place, step, meal.kitchen.ovens.size, none)
      and is_ready(tasks, now, places, at, place.start))
}

pub spec fn is_served_when_ready(
  meal: Meal,
  tasks: [Task],
  places: [Place],
  times: [Time],
) -> Bool {
  require places.size == tasks.size

  keeps_the_gaps(meal, times)
    and (every at in 0..tasks.size {
      if is_placed(tasks[at], places[at]) { places[at].end <= time_for(meal, times, tasks[at]) }
    })
    and every course in 0..times.size {
      times[course] == turn_of(meal, times, course) or any at in 0..tasks.size {
        is_placed(tasks[at], places[at])
          and course_of(meal, tasks[at]) == course
          and places[at].end == times[course]
      }
    }
}

// The course is served no sooner than `end`, and those after it are pushed back to keep their gaps.
pub spec fn waits_for(meal: Meal, before: [Time], after: [Time], course: Int, end: Time) -> Bool {
  after.size == before.size and keeps_the_gaps(meal, after) and every each in 0..after.size {
    after[each]
      == if each < course {
        before[each]
      } else {
        max(before[each], if each == course { end } else { turn_of(meal, after, each) })
      }
  }
}

// A course that adds no delay of its own is in time if the one before it is.
pub proof fn only_own_delays_matter(meal: Meal, times: [Time], limits: [Time], count: Int) {
  require keeps_the_gaps(meal, limits), times.size == limits.size, 0 <= count <= times.size
  require every course in 0..times.size {
    times[course] <= turn_of(meal, times, course) or times[course] <= limits[course]
  }

  claim every course in 0..count { times[course] <= limits[course] }

  if count > 0 { only_own_delays_matter(meal, times, limits, count - 1) }
}

// No course is served before it's asked for, and one is only late if one adds delay of its own.
pub proof fn lateness_has_a_source(problem: Problem, times: [Time]) {
  require keeps_the_gaps(problem.meal, times)
  claim are_no_later(problem.asked_times, times)
  claim rules.is_late(problem.meal, times) == (times != problem.asked_times)
  claim every course in 0..times.size {
    times[course] - problem.asked_times[course] >= rules.own_delay(problem.meal, times, course)
  }

  (meal, asked) = (problem.meal, problem.asked_times)
  only_own_delays_matter(meal, asked, times, times.size)
  if not rules.is_late(meal, times) { only_own_delays_matter(meal, times, asked, times.size) }
}

// If no step is later, no course is.
pub proof fn keeping_up_is_no_later(problem: Problem, layout: Layout, planned: Layout) {
  require is_finished(problem, layout), is_finished(problem, planned)
  require keeps_up(problem.tasks, layout.places, planned.places, 0)
  claim are_no_later(layout.serve_times, planned.serve_times)

  (times, limits) = (layout.serve_times, planned.serve_times)
  only_own_delays_matter(problem.meal, times, limits, times.size)
}

// The tasks that have been placed so far keep the rules.
pub spec fn is_sound_for(meal: Meal, tasks: [Task], now: Time, layout: Layout) -> Bool {
  layout.places.size == tasks.size
    and layout.ovens.size == meal.kitchen.ovens.size
    and adds_up(meal.kitchen, tasks, layout.places, layout)
    and (every at in 0..tasks.size { is_timed(meal, tasks, now, layout.places, at) })
    and is_served_when_ready(meal, tasks, layout.places, layout.serve_times)
}

pub spec fn is_sound(problem: Problem, layout: Layout) -> Bool {
  is_sound_for(problem.meal, problem.tasks, problem.now, layout)
}

pub spec fn marked_places(tasks: [Task], now: Time) -> [Place] {
  tasks.map(task => marked_place(task.step, now))
}

// What the marks say of one task and its neighbor.
pub proof fn marks_hold(meal: Meal, tasks: [Task], now: Time, at: Int) {
  require lists_the_steps(meal, tasks), is_plannable(meal, tasks, now), 0 <= at < tasks.size
  claim marks.is_well_marked(meal.kitchen, tasks[at].step)
  claim if marks.marked_at(tasks[at].step) is some(time) { time <= now }
  claim if tasks[at].position > 0 { at > 0 and marks.follows(tasks[at - 1].step, tasks[at].step) }

  steps_are_adjacent(meal, tasks, at)
}

pub proof fn marks_are_workable(meal: Meal, tasks: [Task], now: Time) {
  require is_plannable(meal, tasks, now)
  claim is_workable(meal.kitchen, tasks, marked_places(tasks, now))

  unfold marks.fit_the_kitchen(meal.kitchen, meal.steps())
  (steps, places) = (meal.steps(), marked_places(tasks, now))
  prove every resource in all_cooks..meal.kitchen.ovens.size {
    every time: Int {
      usage.is_workable_at(meal.kitchen, tasks, places, resource, time)
    }
  } by {
    marks_hold_their_places(tasks, steps, now, resource, time, tasks.size)
    prove every i in 0..tasks.size {
      every j in 0..tasks.size { i == j or marks.can_overlap(steps[i], steps[j], time) }
    }
  }
}

proof fn marks_hold_their_places(
  tasks: [Task],
  steps: [Step],
  now: Time,
  resource: Int,
  time: Time,
  count: Int,
) {
  require steps == tasks.map(task => task.step), 0 <= count <= tasks.size
  claim range_list(0, count)
      .sum(at => usage.share(tasks[at].step, marked_places(tasks, now)[at], resource, time))
    <= steps[..count].sum(step => marks.held_share(step, resource, time))

  if count > 0 {
    marks_hold_their_places(tasks, steps, now, resource, time, count - 1)
  }
}

// The order has each task that hasn't started once, with each dish's in their own order.
pub spec fn is_valid_order(tasks: [Task], order: [Size]) -> Bool {
  (every at in order { at < tasks.size and not tasks[at].step.has_started() })
    and (every at in 0..tasks.size {
      tasks[at].step.has_started() or any each in order { each == at }
    })
    and keeps_dishes_in_order(tasks, order)
}

pub spec fn keeps_dishes_in_order(tasks: [Task], order: [Size]) -> Bool {
  every j in 0..order.size {
    every i in 0..j { may_precede(tasks, order[i], order[j]) }
  }
}

pub spec fn may_precede(tasks: [Task], a: Size, b: Size) -> Bool {
  a < b or tasks.get(a)?.dish != tasks.get(b)?.dish
}

pub proof fn reordering_part_is_valid(
  tasks: [Task],
  order: [Size],
  low: Int,
  high: Int,
  part: [Size],
) {
  require is_valid_order(tasks, order), 0 <= low <= high <= order.size
  require is_permutation(part, order[low..high]), keeps_dishes_in_order(tasks, part)
  claim is_valid_order(tasks, order[..low] + part + order[high..])
}

// Every task has its place, and they keep the rules.
pub spec fn is_finished(problem: Problem, layout: Layout) -> Bool {
  is_sound(problem, layout)
    and every at in 0..problem.tasks.size { is_placed(problem.tasks[at], layout.places[at]) }
}

// Just the first `count` tasks of the order have been placed.
pub spec fn has_placed(problem: Problem, layout: Layout, order: [Size], count: Int) -> Bool {
  is_sound(problem, layout) and every i in 0..order.size {
    order[i] < problem.tasks.size
      and is_placed(problem.tasks[order[i]], layout.places[order[i]]) == (i < count)
  }
}

// The task has no place yet, but the one before it in its dish has.
pub spec fn is_next(tasks: [Task], places: [Place], at: Int) -> Bool {
  places.size == tasks.size
    and 0 <= at < tasks.size
    and not is_placed(tasks[at], places[at])
    and if tasks[at].position > 0 { at > 0 and is_placed(tasks[at - 1], places[at - 1]) }
}

pub proof fn next_in_order(problem: Problem, layout: Layout, order: [Size], turn: Int) {
  require is_valid_order(problem.tasks, order),
    0 <= turn < order.size,
    has_placed(problem, layout, order, turn)
  claim is_next(problem.tasks, layout.places, order[turn])
  claim every i in 0..order.size { i == turn or order[i] != order[turn] }

  steps_are_adjacent(problem.meal, problem.tasks, order[turn])
}

// Once it's released, a task's own place is free for it.
pub proof fn can_stay(problem: Problem, layout: Layout, released: Layout, at: Int) {
  spec (kitchen, tasks) = (problem.meal.kitchen, problem.tasks)

  require is_finished(problem, layout), 0 <= at < tasks.size, not tasks[at].step.has_started()
  require usage.releases(layout, released, tasks[at].step, layout.places[at])

  claim adds_up(kitchen, tasks, layout.places.with_item_at(at, nowhere), released)
    and released.ovens.size == kitchen.ovens.size
  claim has_room(
    released,
    tasks[at].step,
    layout.places[at].oven,
    layout.places[at].start,
    layout.places[at].end,
  )
  claim if layout.places[at].oven is some(oven) and tasks[at].step.heat is some(heat) {
    oven < released.ovens.size and released.ovens[oven].capacity >= heat.racks
  }

  (place, rest) = (layout.places[at], layout.places.with_item_at(at, nowhere))
  usage.release_adds_up(kitchen, tasks, layout.places, layout, released, at)
  usage.fits_as_planned(kitchen, tasks, rest, released, layout.places, at, 0)
  if place.oven is some(oven) {
    prove usage.adds_up_at(
      kitchen,
      tasks,
      rest,
      usage.timeline_of(released, oven),
      oven,
      place.start,
    )
  }
}

// The tasks that haven't started could all be done `delay` seconds after these places, whatever
// has happened to the others.
pub spec fn can_follow(problem: Problem, planned: [Place], delay: Int) -> Bool {
  tasks = problem.tasks
  planned.size == tasks.size
    and delay >= 0
    and is_workable(problem.meal.kitchen, tasks, planned)
    and every at in 0..tasks.size {
      (step, place) = (tasks[at].step, planned[at])
      if step.has_started() {
        marked = marked_place(step, problem.now)
        marked.oven == place.oven
          and marked.end <= place.end + delay
          and every other in 0..tasks.size {
            tasks[other].step.has_started() or place.start <= planned[other].start
          }
      } else {
        suits(place, step, problem.meal.kitchen.ovens.size, none)
          and place.start + delay >= problem.now
          and (if step.progress is :put_off(until) { place.start + delay >= until })
          and if tasks[at].position > 0 { at > 0 and planned[at - 1].end <= place.start }
      }
    }
}

// Each task that has a place is in its planned oven, and no more than `delay` seconds late.
pub spec fn keeps_up(tasks: [Task], places: [Place], planned: [Place], delay: Int) -> Bool {
  places.size == tasks.size and planned.size == tasks.size and every at in 0..tasks.size {
    if is_placed(tasks[at], places[at]) {
      places[at].oven == planned[at].oven and places[at].end <= planned[at].end + delay
    }
  }
}

pub spec fn is_by_start(order: [Size], planned: [Place]) -> Bool {
  (every at in order { at < planned.size }) and every j in 0..order.size {
    every i in 0..j { planned[order[i]].start <= planned[order[j]].start }
  }
}

// If the tasks before it have kept up, the next one by planned start can too.
pub proof fn next_can_keep_up(
  problem: Problem,
  layout: Layout,
  planned: [Place],
  delay: Int,
  order: [Size],
  turn: Int,
) {
  spec tasks = problem.tasks

  require is_valid_order(tasks, order),
    0 <= turn < order.size,
    has_placed(problem, layout, order, turn)
  require can_follow(problem, planned, delay),
    is_by_start(order, planned),
    keeps_up(tasks, layout.places, planned, delay)

  claim is_ready(tasks, problem.now, layout.places, order[turn], planned[order[turn]].start + delay)
  claim has_room(
    layout,
    tasks[order[turn]].step,
    planned[order[turn]].oven,
    planned[order[turn]].start + delay,
    planned[order[turn]].end + delay,
  )

  at = order[turn]

  usage.fits_as_planned(problem.meal.kitchen, tasks, layout.places, layout, planned, at, delay)
}

pub proof fn finished_can_be_followed(problem: Problem, layout: Layout) {
  require is_finished(problem, layout)
  claim can_follow(problem, layout.places, 0)

  usage.what_adds_up_is_workable(problem.meal.kitchen, problem.tasks, layout.places, layout)

  prove every at in 0..problem.tasks.size {
    if problem.tasks[at].step.has_started() { layout.places[at].start <= problem.now }
  }
}

// In a finished layout, each step of a dish ends before any later one starts.
pub proof fn dish_is_in_order(problem: Problem, layout: Layout, earlier: Int, later: Int) {
  require is_finished(problem, layout), 0 <= earlier < later < problem.tasks.size
  require problem.tasks[earlier].dish == problem.tasks[later].dish
  decreases later
  claim layout.places[earlier].end <= layout.places[later].start

  steps_are_adjacent(problem.meal, problem.tasks, later)
  marks_hold(problem.meal, problem.tasks, problem.now, later)
  if earlier < later - 1 { dish_is_in_order(problem, layout, earlier, later - 1) }
}

// The task couldn't start a second sooner than it does in this layout.
pub spec fn is_blocked(problem: Problem, layout: Layout, at: Int) -> Bool {
  require layout.places.size == problem.tasks.size, 0 <= at < problem.tasks.size

  place = layout.places[at]
  not is_ready(problem.tasks, problem.now, layout.places, at, place.start - 1)
    or not usage.has_room_at(layout, problem.tasks[at].step, place.oven, place.start - 1)
}

// The task finishes a dish that will have waited as long as it can.
pub spec fn is_at_its_limit(problem: Problem, layout: Layout, at: Int) -> Bool {
  require layout.places.size == problem.tasks.size, 0 <= at < problem.tasks.size

  task = problem.tasks[at]
  problem.meal.dishes.get(task.dish) is some(dish)
    and task.position + 1 == dish.steps.size
    and time_for(problem.meal, layout.serve_times, task) - layout.places[at].end
      >= dish.wait_minutes * 60
}

// Each unstarted task that has a place begins a second sooner than was planned, or else can't, or
// would leave its dish waiting too long.
pub spec fn gains_a_second_where_it_can(problem: Problem, planned: Layout, sooner: Layout) -> Bool {
  planned.places.size == problem.tasks.size
    and sooner.places.size == problem.tasks.size
    and every at in 0..problem.tasks.size {
      (was, place) = (planned.places[at], sooner.places[at])
      if not problem.tasks[at].step.has_started() and place.start != place.end {
        place.start == was.start - 1
          or (place.start == was.start
            and (is_blocked(problem, sooner, at) or is_at_its_limit(problem, planned, at)))
      }
    }
}

// `sooner` is what came of trying to start every step of `planned` a second sooner.
pub spec fn is_attempt(problem: Problem, planned: Layout, sooner: Layout) -> Bool {
  is_finished(problem, planned)
    and is_finished(problem, sooner)
    and keeps_up(problem.tasks, sooner.places, planned.places, 0)
    and gains_a_second_where_it_can(problem, planned, sooner)
}

pub proof fn booking_unblocks_nothing(
  problem: Problem,
  before: Layout,
  after: Layout,
  at: Int,
  other: Int,
) {
  spec tasks = problem.tasks

  require is_sound(problem, before), is_next(tasks, before.places, at), 0 <= other < tasks.size
  require after.places.size == tasks.size,
    after.places == before.places.with_item_at(at, after.places[at])
  require books(before, after, tasks[at].step, after.places[at])
  require has_room(
    before,
    tasks[at].step,
    after.places[at].oven,
    after.places[at].start,
    after.places[at].end,
  )
  require not tasks[other].step.has_started(), after.places[other].start != after.places[other].end
  require if tasks[other].position > 0 {
    other > 0 and is_placed(tasks[other - 1], before.places[other - 1])
  }

  require is_ready(tasks, problem.now, after.places, other, after.places[other].start - 1)
  require usage.has_room_at(
    after,
    tasks[other].step,
    after.places[other].oven,
    after.places[other].start - 1,
  )

  claim is_ready(tasks, problem.now, before.places, other, after.places[other].start - 1)
  claim usage.has_room_at(
    before,
    tasks[other].step,
    after.places[other].oven,
    after.places[other].start - 1,
  )

  time = after.places[other].start - 1
  usage.nothing_is_owed(problem.meal.kitchen, tasks, before.places, before, time)
}

pub spec fn too_long_at(problem: Problem, layout: Layout, at: Int) -> Int {
  require 0 <= at < problem.tasks.size, at < layout.places.size

  (meal, task) = (problem.meal, problem.tasks[at])
  minutes_too_long(meal, task, layout.places[at].end, time_for(meal, layout.serve_times, task))
}

// No course is later than it was, no dish waits too long by more, and no step has changed ovens.
pub spec fn is_no_worse(problem: Problem, layout: Layout, was: Layout) -> Bool {
  are_no_later(layout.serve_times, was.serve_times)
    and layout.places.size == problem.tasks.size
    and was.places.size == problem.tasks.size
    and every at in 0..problem.tasks.size {
      too_long_at(problem, layout, at) <= too_long_at(problem, was, at)
        and layout.places[at].oven == was.places[at].oven
    }
}

pub spec fn places_of(bookings: [Booking]) -> [Place] {
  bookings.map(booking => Place {
    start: booking.slot.start,
    end: booking.slot.end,
    oven: booking.slot.oven,
  })
}

pub proof fn booking_gains_a_second(
  problem: Problem,
  planned: Layout,
  before: Layout,
  after: Layout,
  at: Int,
) {
  spec tasks = problem.tasks

  require is_sound(problem, before),
    is_next(tasks, before.places, at),
    gains_a_second_where_it_can(problem, planned, before)
  require after.places.size == tasks.size,
    after.places == before.places.with_item_at(at, after.places[at])
  require books(before, after, tasks[at].step, after.places[at])
  require has_room(
    before,
    tasks[at].step,
    after.places[at].oven,
    after.places[at].start,
    after.places[at].end,
  )
  require planned.places[at].start - 1 <= after.places[at].start <= planned.places[at].start
  require if after.places[at].start == planned.places[at].start {
    is_at_its_limit(problem, planned, at)
      or not is_ready(tasks, problem.now, before.places, at, after.places[at].start - 1)
      or not has_room(
        before,
        tasks[at].step,
        after.places[at].oven,
        after.places[at].start - 1,
        after.places[at].end - 1,
      )
  }

  claim gains_a_second_where_it_can(problem, planned, after)

  prove every other in 0..tasks.size {
    place = after.places[other]
    if not tasks[other].step.has_started()
        and place.start != place.end
        and place.start == planned.places[other].start {
      is_blocked(problem, after, other) or is_at_its_limit(problem, planned, other)
    }
  } by {
    booking_unblocks_nothing(problem, before, after, at, other)
  }
}
