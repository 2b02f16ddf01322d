// Finds what's making a course late, by trying to start every step a second sooner. Those that
// can't are stuck. It starts at the course's last stuck step, and keeps asking what that step was
// waiting for, until it comes to one that waited for no other.
part proofs/holdup

import ../loads { all_cooks, amount }
import ../meal { Time, steps_are_adjacent }
import ../rules
import ./layout { Layout, Problem, cook_need, is_tight, oven_need, serve_sooner, start_sooner }
import ./search { overwait_minutes }
import ./soundness { is_attempt, is_finished }
import ./usage

// A case's value is the other task that's involved.
pub type Cause =
  | finished
  | underway
  | put_off
  | starts_now
  | held_back  // It could start sooner, but its dish would wait too long.
  | needs_cook(Size)
  | needs_oven(Size)

pub data Holdup { task: Size, cause: Cause }

pub spec fn holder_of(cause: Cause) -> Size? {
  if cause is :needs_cook(other) | :needs_oven(other) { other } else { none }
}

// What `rules.explains_lateness` asks of a holdup, for a layout whose cooks are only counted.
pub spec fn is_real(problem: Problem, layout: Layout, holdup: Holdup) -> Bool {
  (tasks, places) = (problem.tasks, layout.places)
  if places.size != tasks.size or holdup.task >= tasks.size { return false }
  (task, place) = (tasks[holdup.task], places[holdup.task])
  match holdup.cause {
    :finished => task.step.progress is :done(_)
    :underway => task.step.progress is :underway(_)
    :put_off => task.step.progress == :put_off(place.start)
    :starts_now => not task.step.has_started() and place.start == problem.now
    :held_back => not task.step.has_started()
      and place.start > problem.now
      and problem.meal.dishes.get(task.dish) is some(dish)
      and task.position + 1 == dish.steps.size
      and rules.time_for(problem.meal, layout.serve_times, task) - place.end
        >= dish.wait_minutes * 60
    :needs_oven(other) => other < tasks.size
      and places[other].end == place.start
      and place.oven is not none
      and places[other].oven == place.oven
    :needs_cook(other) => other < tasks.size
      and places[other].start < places[other].end
      and places[other].end == place.start
      and not task.step.has_started()
      and tasks[other].step.hands > 0
      and task.step.hands > 0
      and (place.start > problem.now
        or (problem.now > Int.min_value()
          and usage.load(tasks, places, all_cooks, problem.now - 1) + task.step.hands
            > problem.meal.kitchen.cooks.size))
  }
}

pub spec fn runs_on(problem: Problem, layout: Layout, from: Int, to: Int) -> Bool {
  0 <= from <= to < min(problem.tasks.size, layout.places.size)
    and problem.tasks[from].dish == problem.tasks[to].dish
    and every at in from..to { layout.places[at].end == layout.places[at + 1].start }
}

pub spec fn start_of(layout: Layout, holdup: Holdup) -> Int {
  layout.places.get(holdup.task)?.start else 0
}

// The holdups are real, each starts after the one before it, and they lead to a course's time.
pub spec fn is_chain(problem: Problem, layout: Layout, holdups: [Holdup]) -> Bool {
  (every holdup in holdups { is_real(problem, layout, holdup) })
    and (every j in 0..holdups.size {
      every i in 0..j { start_of(layout, holdups[i]) < start_of(layout, holdups[j]) }
    })
    and (every i in 0..holdups.size {
      if holder_of(holdups[i].cause) is some(other) {
        i > 0 and runs_on(problem, layout, holdups[i - 1].task, other)
      } else {
        i == 0
      }
    })
    and if holdups.last() is some(last) {
      any at in 0..layout.places.size {
        runs_on(problem, layout, last.task, at)
          and layout.places[at].end
            == rules.time_for(problem.meal, layout.serve_times, problem.tasks[at])
      }
    }
}

// The course whose lateness is explained. One that adds delay of its own ends with a step, so it's
// still to come just if it has work left.
fn most_delayed(problem: Problem, planned: Layout) -> Size {
  proved require is_finished(problem, planned) and rules.is_late(problem.meal, planned.serve_times)
  claim rules.is_most_delayed(problem.meal, problem.tasks, planned.serve_times, result)

  (meal, times) = (problem.meal, planned.serve_times)

  // A course that's over can't be helped, so its delay isn't counted, and any course with work left
  // and a delay of its own outranks it. It only stands in while there's none.
  var worst: Size? = none, delay_to_come = 0
  for course, time in times {
    invariant if worst is some(found) {
      delay = rules.own_delay(meal, times, found)
      found < course
        and rules.is_most_delayed(meal, problem.tasks, times[..course], found)
        and delay_to_come == if rules.has_work_left(meal, problem.tasks, found) { delay } else { 0 }
    } else {
      delay_to_come == 0 and every each in 0..course { rules.own_delay(meal, times, each) <= 0 }
    }

    turn = if course == 0 {
      meal.serve_at
    } else {
      times[course - 1] + meal.courses[course].gap_minutes * 60
    }

    if time - turn <= delay_to_come { continue }
    has_work_left = problem.tasks.any(
      task => meal.course_of(task) == course and task.step.progress is not :done(_)
    )
    if has_work_left { delay_to_come = time - turn }
    if has_work_left or delay_to_come == 0 { worst = course }
  }

  worst else panic("a late meal has a course that adds delay")
}

// Returns the chain from its root. A step that only waited for its own dish is left out.
pub fn find(problem: Problem, planned: Layout) -> List<Holdup> {
  proved require is_tight(problem, planned) and rules.is_late(problem.meal, planned.serve_times)
  claim is_chain(problem, planned, result)
    and result.last() is some(last)
    and rules.is_most_delayed(
      problem.meal,
      problem.tasks,
      planned.serve_times,
      rules.course_of(problem.meal, problem.tasks[last.task]),
    )

  course = most_delayed(problem, planned)
  :stuck(attempts) = serve_sooner(problem, planned, 1) else panic("the layout is tight")
  sooner = attempts.first_where(each => each.serve_times[course] >= planned.serve_times[course])
    else panic("each late course was tried")
  var at = List
      .filled_by(problem.tasks.size, each => Size(each))
      .find_max_by(each => (problem.course_of(each) == course, sooner.places[each].end))
    else panic("an empty menu is never late")
  var chain = List<Holdup>()
  spec last = at
  spec var target = at
  proof each_moves_a_second_or_is_stuck(problem, planned, sooner)
  proof soundness.keeping_up_is_no_later(problem, sooner, planned)
  prove sooner.serve_times[course] > rules.turn_of(problem.meal, sooner.serve_times, course)
  prove rules.course_of(problem.meal, problem.tasks[at]) == course
    and sooner.places[at].end == planned.serve_times[course]
  loop {
    invariant is_stuck(planned, sooner, at) and runs_on(problem, planned, at, target)
    invariant leads_back(problem, planned, chain, last, target)
    invariant every holdup in chain { planned.places[at].start < start_of(planned, holdup) }
    invariant every j in 0..chain.size {
      every i in 0..j { start_of(planned, chain[i]) > start_of(planned, chain[j]) }
    }

    proof steps_are_adjacent(problem.meal, problem.tasks, at)
    cause = cause_of(problem, planned, sooner, course, at) else {
      at -= 1
      continue
    }

    chain.push(Holdup { task: at, cause })
    match cause {
      :needs_cook(other) | :needs_oven(other) => {
        at = other
        spec target = other
      }
      :finished | :underway | :put_off | :starts_now | :held_back => return chain.reversed()
    }
  }
}

// Why a task is stuck, or none if it's waiting for the step before it in its dish.
fn cause_of(problem: Problem, planned: Layout, sooner: Layout, course: Size, at: Size) -> Cause? {
  proved require is_attempt(problem, planned, sooner) and is_stuck(planned, sooner, at)
  claim if result is some(cause) { is_real(problem, planned, Holdup { task: at, cause }) }
  claim if result is some(cause) and holder_of(cause) is some(other) {
    holds_until(problem, planned, sooner, other, planned.places[at].start)
  }

  claim if result is none {
    problem.tasks[at].position > 0
      and holds_until(problem, planned, sooner, at - 1, planned.places[at].start)
  }

  proof each_moves_a_second_or_is_stuck(problem, planned, sooner)
  task = problem.tasks[at]
  place = planned.places[at]
  match task.step.progress {
    :done(_) => return :finished
    :underway(_) => return :underway
    :put_off(until) => if until == place.start { return :put_off }
    :waiting => {}
  }

  // These are the stuck, unfinished steps that end just as this one starts.
  var ending = List.filled_by(problem.tasks.size, other => Size(other))
  ending.retain(other => {
    planned.places[other].end == place.start
      and sooner.places[other] == planned.places[other]
      and problem.tasks[other].step.progress is not :done(_)
  })

  prove every other in 0..problem.tasks.size {
    if holds_until(problem, planned, sooner, other, place.start) { ending.has(Size(other)) }
  }

  proof if place.start > problem.now { stuck_step_waits(problem, planned, sooner, at) }
  if task.position > 0 and ending.has(Size(at - 1)) { return none }
  if is_held_back(problem, planned, course, at) { return :held_back }

  if place.oven is some(oven)
      and task.step.heat is some(heat)
      and not sooner.ovens[oven].has_room(place.start - 1, oven_need(heat))
      and ending.first_where(other => planned.places[other].oven == oven) is some(holder) {
    return :needs_oven(holder)
  }

  if not sooner.cooks.has_room(place.start - 1, cook_need(task.step))
      and ending.first_where(other => problem.tasks[other].step.hands > 0) is some(holder) {
    proof cooks_only_run_out(problem, planned, sooner, task.step.hands, place.start - 1)
    return :needs_cook(holder)
  }

  // Nothing else can keep a step from starting sooner.
  if place.start > problem.now { :held_back } else { :starts_now }
}

// Whether a stuck step finishes a dish that can't wait a minute longer, and nothing else explains
// it: its cooks and oven stand free, and the course would be sooner if that dish were early.
fn is_held_back(problem: Problem, planned: Layout, course: Size, at: Size) -> Bool {
  proved require is_finished(problem, planned)
    and at < problem.tasks.size
    and not problem.tasks[at].step.has_started()
  claim if result {
    is_real(problem, planned, Holdup { task: at, cause: :held_back })
  }

  task = problem.tasks[at]
  place = planned.places[at]
  dish = problem.meal.dishes[task.dish]
  if not problem.finishes_dish(at)
      or overwait_minutes(dish, place.end - 60, planned.serve_times[dish.course]) == 0
      or not planned.cooks.has_room(place.start - 1, cook_need(task.step)) {
    return false
  }

  if place.oven is some(oven)
      and task.step.heat is some(heat)
      and not planned.ovens[oven].has_room(place.start - 1, oven_need(heat)) {
    return false
  }

  every_course = List.filled(planned.serve_times.size, true)
  early = start_sooner(problem, planned, 1, every_course, early_dish: task.dish)
  early.serve_times[course] < planned.serve_times[course]
    and overwait_minutes(dish, early.places[at].end, early.serve_times[dish.course])
      > overwait_minutes(dish, place.end, planned.serve_times[dish.course])
}
