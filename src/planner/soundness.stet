// What's claimed of every layout, and the lemmas by which each pass keeps it.
import ../loads { all_cooks }
import ../marks
import ../meal { Meal, Step, Task, Time, lists_the_steps, steps_are_adjacent }
import ./layout { Layout, Place, Problem, suits }
import ./usage { adds_up, books, has_room, is_workable, nowhere }

// The tasks are the meal's, and its marks were made by now and fit the kitchen.
pub spec fn is_plannable(meal: Meal, tasks: [Task], now: Time) -> Bool {
  opaque

  tasks.map(task => task.step) == meal.steps()
    and marks.are_consistent(meal)
    and marks.were_made_by(meal, now)
}

// Where a step that has started stands, as `marks.recorded_slot` says.
pub spec fn marked_place(step: Step, now: Time) -> Place {
  match step.progress {
    :underway(slot) => Place { start: slot.start, end: max(slot.end, now), oven: slot.oven }
    :done(slot) => Place { start: slot.start, end: slot.end, oven: slot.oven }
    :waiting | :put_off(_) => Place { start: now, end: now }
  }
}

// A step that hasn't started has an empty place until it's given one.
pub spec fn is_placed(task: Task, place: Place) -> Bool {
  task.step.has_started() or place.start != place.end
}

// Nothing but a lack of cooks or ovens keeps the task from starting then.
pub spec fn is_ready(tasks: [Task], now: Time, places: [Place], at: Int, start: Int) -> Bool {
  require places.size == tasks.size, 0 <= at < tasks.size

  start >= now
    and (if tasks[at].step.progress is :put_off(until) { start >= until })
    and if tasks[at].position > 0 {
      at > 0 and is_placed(tasks[at - 1], places[at - 1]) and places[at - 1].end <= start
    }
}

pub spec fn is_timed(meal: Meal, tasks: [Task], now: Time, places: [Place], at: Int) -> Bool {
  require places.size == tasks.size, 0 <= at < tasks.size

  (step, place) = (tasks[at].step, places[at])
  if step.has_started() { return place == marked_place(step, now) }
  place.start == place.end
    or (suits(place, step, meal.kitchen.ovens.size, none)
      and is_ready(tasks, now, places, at, place.start))
}

pub spec fn is_served_when_ready(
  meal: Meal,
  tasks: [Task],
  places: [Place],
  serve_at: Time,
) -> Bool {
  require places.size == tasks.size

  serve_at >= meal.serve_at
    and (every at in 0..tasks.size {
      if is_placed(tasks[at], places[at]) { places[at].end <= serve_at }
    })
    and (serve_at == meal.serve_at or any at in 0..tasks.size {
      is_placed(tasks[at], places[at]) and places[at].end == serve_at
    })
}

// The tasks that have been placed so far keep the rules.
pub spec fn is_sound_for(meal: Meal, tasks: [Task], now: Time, layout: Layout) -> Bool {
  layout.places.size == tasks.size
    and layout.ovens.size == meal.kitchen.ovens.size
    and adds_up(meal.kitchen, tasks, layout.places, layout)
    and (every at in 0..tasks.size { is_timed(meal, tasks, now, layout.places, at) })
    and is_served_when_ready(meal, tasks, layout.places, layout.serve_at)
}

pub spec fn is_sound(problem: Problem, layout: Layout) -> Bool {
  is_sound_for(problem.meal, problem.tasks, problem.now, layout)
}

pub spec fn marked_places(tasks: [Task], now: Time) -> [Place] {
  tasks.map(task => marked_place(task.step, now))
}

// What the marks say of one task and its neighbor.
pub proof fn marks_hold(meal: Meal, tasks: [Task], now: Time, at: Int) {
  require lists_the_steps(meal, tasks), is_plannable(meal, tasks, now), 0 <= at < tasks.size
  claim marks.is_well_marked(meal.kitchen, tasks[at].step)
  claim if marks.marked_at(tasks[at].step) is some(time) { time <= now }
  claim if tasks[at].position > 0 { at > 0 and marks.follows(tasks[at - 1].step, tasks[at].step) }

  unfold is_plannable(meal, tasks, now)
  unfold marks.fit_the_kitchen(meal.kitchen, meal.steps())
  prove meal.steps()[at] == tasks[at].step
  steps_are_adjacent(meal, tasks, at)
}

pub proof fn marks_are_workable(meal: Meal, tasks: [Task], now: Time) {
  require is_plannable(meal, tasks, now)
  claim is_workable(meal.kitchen, tasks, marked_places(tasks, now))

  unfold is_plannable(meal, tasks, now)
  unfold marks.fit_the_kitchen(meal.kitchen, meal.steps())
  (steps, places) = (meal.steps(), marked_places(tasks, now))
  prove steps.size == tasks.size and every at in 0..tasks.size { steps[at] == tasks[at].step }
  prove every resource in all_cooks..meal.kitchen.ovens.size {
    every time: Int {
      usage.is_workable_at(meal.kitchen, tasks, places, resource, time)
    }
  } by {
    marks_hold_their_places(tasks, steps, now, resource, time, tasks.size)
    prove every i in 0..tasks.size {
      every j in 0..tasks.size { i == j or marks.can_overlap(steps[i], steps[j], time) }
    }
  }
}

proof fn marks_hold_their_places(
  tasks: [Task],
  steps: [Step],
  now: Time,
  resource: Int,
  time: Time,
  count: Int,
) {
  require steps == tasks.map(task => task.step), 0 <= count <= tasks.size
  claim range_list(0, count)
      .sum(at => usage.share(tasks[at].step, marked_places(tasks, now)[at], resource, time))
    <= steps[..count].sum(step => marks.held_share(step, resource, time))

  if count > 0 {
    marks_hold_their_places(tasks, steps, now, resource, time, count - 1)
  }
}

// The order has each task that hasn't started once, with each dish's in their own order.
pub spec fn is_valid_order(tasks: [Task], order: [Size]) -> Bool {
  (every at in order { at < tasks.size and not tasks[at].step.has_started() })
    and (every at in 0..tasks.size {
      tasks[at].step.has_started() or any each in order { each == at }
    })
    and keeps_dishes_in_order(tasks, order)
}

pub spec fn keeps_dishes_in_order(tasks: [Task], order: [Size]) -> Bool {
  every j in 0..order.size {
    every i in 0..j { may_precede(tasks, order[i], order[j]) }
  }
}

pub spec fn may_precede(tasks: [Task], a: Size, b: Size) -> Bool {
  a < b or tasks.get(a)?.dish != tasks.get(b)?.dish
}

pub proof fn reordering_part_is_valid(
  tasks: [Task],
  order: [Size],
  low: Int,
  high: Int,
  part: [Size],
) {
  require is_valid_order(tasks, order), 0 <= low <= high <= order.size
  require is_permutation(part, order[low..high]), keeps_dishes_in_order(tasks, part)
  claim is_valid_order(tasks, order[..low] + part + order[high..])

  prove part.size == high - low
  prove every each in part {
    any i in low..high { order[i] == each }
  }

  prove every i in low..high { part.has(order[i]) }
  prove every i in 0..order.size { (order[..low] + part + order[high..]).has(order[i]) }
}
