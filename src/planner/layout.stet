// Turns an order of steps into times. The forward pass starts each step as soon as it can, which
// finds a time by which each course can be served. The backward pass then works from those times,
// and moves each step as late as it can go. A step can always stay where the forward pass put it,
// so every order gives a workable layout. If that's late, it's then begun as soon as it can be.
//
// The cooks are only counted here, and get their jobs afterward.
import ../marks
import ../meal {
  Booking, Dish, Heat, Meal, Step, Task, Time, is_in_courses, lists_the_steps, steps_are_adjacent,
}
import ../rules
import ./delays { can_slip }
import ./search { overwait_minutes }
import ./soundness { has_placed, is_finished, is_sound, is_valid_order }
import ./timeline { Need, Timeline }
import ./usage

// A dish that can wait is planned to be ready up to this long before it's served, so that a small
// slip doesn't make dinner late.
const max_cushion_minutes = 10

pub data Place { start: Time, end: Time, oven: Size? = none }

// What is booked in the kitchen, the place of each task and the time of each course.
pub data Layout {
  serve_times: List<Time>,
  places: List<Place>,
  cooks: Timeline,
  ovens: List<Timeline>,
}

// `base` holds the steps that have started, and the places of the others mean nothing yet.
pub type Problem {
  pub readonly meal: Meal,
  pub readonly tasks: List<Task>,
  pub readonly now: Time,
  pub readonly asked_times: List<Time>,
  pub readonly base: Layout,
}
  claim is_in_courses(@meal) and @asked_times.size == @meal.courses.size
  claim every course, time in @asked_times { time == @meal.asked_at(course) }
  claim lists_the_steps(@meal, @tasks) and soundness.is_plannable(@meal, @tasks, @now)
  claim soundness.is_sound_for(@meal, @tasks, @now, @base)
  claim @base.places == soundness.marked_places(@tasks, @now)

// The choices that decide a layout.
pub data Strategy {
  order: List<Size>,         // The tasks that haven't started, with each dish's in their own order.
  ovens: List<Size?>,        // For each task, the oven that it has to use, if it can't choose.
  cushions: List<Bool>,      // For each dish, whether it should be ready a little early.
  gives_way: Bool = true,    // Whether a course may be delayed for an earlier one's dish.
  kept: List<Size> = [],     // The tasks whose ovens the search may not change.
  leading: List<Size> = [],  // The tasks that stay first in the order, and aren't moved later.
}

pub fn Problem.new(meal: Meal, now: Time) -> Problem {
  proved require is_in_courses(meal)
    and marks.are_consistent(meal)
    and marks.were_made_by(meal, now)
  claim result.meal == meal and result.now == now

  tasks = meal.tasks()
  asked_times = meal.asked_times()
  var base = Layout {
    serve_times: asked_times,
    places: List.filled(tasks.size, Place { start: now, end: now }),
    cooks: Timeline.new(meal.kitchen.cooks.size),
    ovens: meal.kitchen.ovens.map(racks => Timeline.new(racks)),
  }

  spec marked = soundness.marked_places(tasks, now)
  proof soundness.marks_are_workable(meal, tasks, now)
  for at, task in tasks {
    invariant usage.adds_up(meal.kitchen, tasks, base.places, base)
    invariant every other in 0..tasks.size {
      base.places[other] == if other < at { marked[other] } else { Place { start: now, end: now } }
    }

    invariant rules.keeps_the_gaps(meal, base.serve_times) and every other in 0..at {
      if tasks[other].step.has_started() {
        marked[other].end <= rules.time_for(meal, base.serve_times, tasks[other])
      }
    }

    invariant every course, time in base.serve_times {
      time == rules.turn_of(meal, base.serve_times, course) or any other in 0..at {
        tasks[other].step.has_started()
          and rules.course_of(meal, tasks[other]) == course
          and marked[other].end == time
      }
    }

    slot = marks.recorded_slot(task.step, now) else continue
    spec before = base
    proof usage.fits_as_planned(meal.kitchen, tasks, base.places, base, marked, at, 0)
    base.book(at, task.step, Place { start: slot.start, end: slot.end, oven: slot.oven })
    wait_for(edit base.serve_times, meal, meal.course_of(task), slot.end)
    proof usage.booking_adds_up(meal.kitchen, tasks, before.places, before, base, at, marked[at])
  }

  Problem { meal: copy meal, tasks, now, asked_times, base }
}

// Keeps a course waiting for a step that ends at this time, and pushes back the ones after it.
fn wait_for(edit times: List<Time>, meal: Meal, course: Size, end: Time) {
  proved require rules.keeps_the_gaps(meal, times)
  claim course < times.size and soundness.waits_for(meal, old times, times, course, end)

  if end <= times[course] { return }
  times[course] = end
  for later in course + 1..times.size {
    times[later] = max(times[later], times[later - 1] + meal.courses[later].gap_minutes * 60)
  }
}

pub fn Problem.course_of(self, at: Size) -> Size { @meal.course_of(@tasks[at]) }

pub fn Problem.is_late(self, layout: Layout) -> Bool {
  proved require is_sound(self, layout)
  claim result == rules.is_late(@meal, layout.serve_times)

  proof soundness.lateness_has_a_source(self, layout.serve_times)
  layout.serve_times != @asked_times
}

pub fn Problem.finishes_dish(self, at: Size) -> Bool {
  claim if at < @tasks.size {
    result == (@tasks[at].position + 1 == @meal.dishes[@tasks[at].dish].steps.size)
  }

  proof if at < @tasks.size { steps_are_adjacent(@meal, @tasks, at) }
  at + 1 == @tasks.size or @tasks[at + 1].position == 0
}

pub fn cushion_seconds(dish: Dish) -> Int { min(dish.wait_minutes / 2, max_cushion_minutes) * 60 }

pub fn cook_need(step: Step) -> Need { Need { amount: step.hands } }

pub fn oven_need(heat: Heat) -> Need { Need { amount: heat.racks, degrees: heat.degrees } }

pub fn lay_out(problem: Problem, strategy: Strategy) -> Layout {
  proved require is_valid_order(problem.tasks, strategy.order)
  claim is_tight(problem, result) and has_chosen_ovens(problem, strategy, result)

  hasten(problem, sketch(problem, strategy))
}

// The passes alone, which are quick enough to compare thousands of strategies by. The backward one
// may pack the steps more tightly than the forward one did, and so be late for no reason.
//
// It may also give a later course the cook or oven that a dish needed at the last minute. Waiting
// outranks lateness, so the later course gives way for as long as that helps.
pub fn sketch(problem: Problem, strategy: Strategy) -> Layout {
  proved require is_valid_order(problem.tasks, strategy.order)
  claim is_finished(problem, result) and has_chosen_ovens(problem, strategy, result)

  var layout = lay_out_backward(problem, strategy, lay_out_forward(problem, strategy))
  for _ in 1..layout.serve_times.size {
    if not (strategy.gives_way and strategy.order.any(at => is_crowded_out(problem, layout, at))) {
      break
    }

    fresher = give_way(problem, strategy, layout)
    if overwait_of(problem, fresher) >= overwait_of(problem, layout) { break }
    layout = fresher
  }

  layout
}

// Whether the task finishes a dish that waits too long, in a course that has another after it.
fn is_crowded_out(problem: Problem, layout: Layout, at: Size) -> Bool {
  problem.course_of(at) + 1 < layout.serve_times.size and overwait_at(problem, layout, at) > 0
}

fn overwait_at(problem: Problem, layout: Layout, at: Size) -> Int {
  if not problem.finishes_dish(at) { return 0 }
  dish = problem.meal.dishes[problem.tasks[at].dish]
  overwait_minutes(dish, layout.places[at].end, layout.serve_times[dish.course])
}

fn overwait_of(problem: Problem, layout: Layout) -> Int {
  var minutes = 0
  for at in 0..problem.tasks.size { minutes += overwait_at(problem, layout, at) }
  minutes
}

// Moves each dish that's crowded out to where it's fresh, and pushes back what's in its way.
fn give_way(problem: Problem, strategy: Strategy, planned: Layout) -> Layout {
  proved require is_finished(problem, planned) and has_chosen_ovens(problem, strategy, planned)
  claim is_finished(problem, result) and has_chosen_ovens(problem, strategy, result)

  order = unstarted_by_start(problem, planned)
  var layout = problem.base
  for turn, at in order {
    var from = planned.places[at].start
    if is_crowded_out(problem, planned, at) and not strategy.leading.has(at) {
      from = max(fresh_start(problem, planned, at), fresh_start(problem, layout, at))
    }

    proof soundness.next_in_order(problem, layout, order, turn)
    layout.book_earliest(problem, at, from, planned.places[at].oven)
  }

  lay_out_backward(problem, Strategy { ..strategy, order }, layout)
}

fn lay_out_backward(problem: Problem, strategy: Strategy, take forward: Layout) -> Layout {
  proved require is_valid_order(problem.tasks, strategy.order)
    and is_finished(problem, forward)
    and has_chosen_ovens(problem, strategy, forward)
  claim is_finished(problem, result) and has_chosen_ovens(problem, strategy, result)

  var layout = forward
  for _, at in reverse strategy.order {
    task = problem.tasks[at]
    serve_at = layout.serve_times[problem.course_of(at)]
    deadline = if not problem.finishes_dish(at) {
      layout.places[at + 1].start
    } else if strategy.cushions[task.dish] {
      serve_at - cushion_seconds(problem.meal.dishes[task.dish])
    } else {
      serve_at
    }

    if deadline > layout.places[at].end and not strategy.leading.has(at) {
      layout.move_later(problem, at, deadline, strategy.ovens[at])
    }
  }

  layout
}

pub spec fn has_chosen_ovens(problem: Problem, strategy: Strategy, layout: Layout) -> Bool {
  layout.places.size == problem.tasks.size
    and every at in 0..min(problem.tasks.size, strategy.ovens.size) {
      (step, place) = (problem.tasks[at].step, layout.places[at])
      if not step.has_started() and place.start != place.end and place.oven is not none {
        strategy.ovens[at] is none or strategy.ovens[at] == place.oven
      }
    }
}

// No step starts before the one ahead of it in the order, even if there's a gap for it. That lets
// an order hold dinner back for a dish that can't wait.
fn lay_out_forward(problem: Problem, strategy: Strategy) -> Layout {
  proved require is_valid_order(problem.tasks, strategy.order)
  claim is_finished(problem, result) and has_chosen_ovens(problem, strategy, result)

  var layout = problem.base, from = problem.now
  for turn, at in strategy.order {
    proof soundness.next_in_order(problem, layout, strategy.order, turn)
    layout.book_earliest(problem, at, from, strategy.ovens[at])
    from = layout.places[at].start
  }

  layout
}

// The layout is finished, and starting its steps a second sooner wouldn't help any late course.
pub spec fn is_tight(problem: Problem, layout: Layout) -> Bool {
  is_finished(problem, layout)
    and if rules.is_late(problem.meal, layout.serve_times) {
      if serve_sooner(problem, layout, 1) returns outcome { outcome is :stuck(_) }
    }
}

// Brings each course forward until it's on time, or can't gain another second.
pub fn hasten(problem: Problem, take planned: Layout) -> Layout {
  proved require is_finished(problem, planned)
  claim is_tight(problem, result) and soundness.is_no_worse(problem, result, old planned)

  var layout = planned
  while try_to_gain(problem, edit layout, 1) {
    // This is a binary search, though one move may make room for more.
    for power in reverse 0..63 { _ = try_to_gain(problem, edit layout, 1 << power) }
  }

  layout
}

fn try_to_gain(problem: Problem, edit layout: Layout, seconds: Int) -> Bool {
  proved require is_finished(problem, layout) and seconds > 0
  claim is_finished(problem, layout) and soundness.is_no_worse(problem, layout, old layout)
  claim if seconds == 1 and not result { is_tight(problem, layout) }

  :gained(sooner) = serve_sooner(problem, layout, seconds) else return false
  layout = sooner
  true
}

// If no course can gain, `stuck` has the attempts that showed it.
pub type Outcome = gained(Layout) | stuck(List<Layout>)

// Serves this many seconds sooner each course that's that late and can win them all. Its dishes
// move no further than it does, and so wait no longer. Once a course is found to be stuck, its
// dishes can only move within their limits, which may leave another course stuck in turn.
pub fn serve_sooner(problem: Problem, planned: Layout, seconds: Int) -> Outcome {
  proved require is_finished(problem, planned) and seconds > 0
  claim if result is :gained(layout) {
    is_finished(problem, layout) and soundness.is_no_worse(problem, layout, planned)
  }

  claim if result is :stuck(attempts) and seconds == 1 {
    (every attempt in attempts { soundness.is_attempt(problem, planned, attempt) })
      and every course, time in planned.serve_times {
        time <= problem.asked_times[course]
          or any attempt in attempts { attempt.serve_times[course] >= time }
      }
  }

  times = planned.serve_times
  var gains =
    List.filled_by(times.size, course => times[course] - problem.asked_times[course] >= seconds)
  var attempts = List<Layout>()
  while gains.has(true) {
    invariant gains.size == times.size
      and if seconds == 1 {
        (every attempt in attempts { soundness.is_attempt(problem, planned, attempt) })
          and every course, time in times {
            gains[course]
              or time <= problem.asked_times[course]
              or any attempt in attempts { attempt.serve_times[course] >= time }
          }
      }

    sooner = start_sooner(problem, planned, seconds, gains)
    gained = List.filled_by(times.size, course => {
      gains[course] and sooner.serve_times[course] <= times[course] - seconds
    })

    if gained == gains { return :gained(put_back(problem, planned, gains, sooner)) }

    gains = gained
    attempts.push(sooner)
  }

  :stuck(attempts)
}

// The steps of a course that hasn't gained go back toward where they were, unless they had to move.
fn put_back(problem: Problem, planned: Layout, gains: [Bool], take sooner: Layout) -> Layout {
  proved require is_finished(problem, sooner)
  claim is_finished(problem, result) and soundness.is_no_worse(problem, result, old sooner)

  var layout = sooner
  if not gains.has(false) { return layout }
  for _, at in reverse unstarted_by_start(problem, layout) {
    course = problem.course_of(at)
    needed_by = if problem.finishes_dish(at) {
      layout.serve_times[course]
    } else {
      layout.places[at + 1].start
    }

    deadline = min(planned.places[at].end, needed_by)
    if not gains[course] and deadline > layout.places[at].end {
      layout.move_later(problem, at, deadline, layout.places[at].oven)
    }
  }

  layout
}

// Moves each unstarted step earlier by this many seconds, or by as many of them as it can. The
// steps keep their ovens and go in the order that they start, so none is ever pushed later.
// `gains` says which courses are to move too, and a dish of any other stays within its limit.
// The steps of `early_dish` move as far as they can.
pub fn start_sooner(
  problem: Problem,
  planned: Layout,
  seconds: Int,
  gains: [Bool],
  early_dish: Size? = none,
) -> Layout {
  proved require is_finished(problem, planned) and seconds > 0
  claim is_finished(problem, result)
    and soundness.keeps_up(problem.tasks, result.places, planned.places, 0)
  claim rules.are_no_later(result.serve_times, planned.serve_times)
  claim if early_dish is none { moves_at_most(problem, planned, result, seconds, gains) }
  claim if early_dish is none and seconds == 1 {
    soundness.gains_a_second_where_it_can(problem, planned, result)
  }

  order = unstarted_by_start(problem, planned)
  var layout = problem.base
  proof soundness.finished_can_be_followed(problem, planned)
  for turn, at in order {
    invariant has_placed(problem, layout, order, turn)
    invariant soundness.keeps_up(problem.tasks, layout.places, planned.places, 0)

    task = problem.tasks[at]
    place = planned.places[at]
    from = if early_dish == task.dish {
      problem.now
    } else if gains[problem.course_of(at)] or not problem.finishes_dish(at) {
      max(problem.now, place.start - seconds)
    } else {
      max(
        max(problem.now, place.start - seconds),
        min(place.start, fresh_start(problem, planned, at)),
      )
    }

    proof soundness.next_can_keep_up(problem, layout, planned.places, 0, order, turn)
    spec before = layout
    layout.book_earliest(problem, at, from, place.oven)
    proof if early_dish is none and seconds == 1 {
      soundness.booking_gains_a_second(problem, planned, before, layout, at)
    }
  }

  proof soundness.keeping_up_is_no_later(problem, layout, planned)
  layout
}

// The earliest that a dish's last step can start, if the dish isn't to wait longer than it can.
fn fresh_start(problem: Problem, layout: Layout, at: Size) -> Time {
  task = problem.tasks[at]
  dish = problem.meal.dishes[task.dish]
  layout.serve_times[dish.course] - dish.wait_minutes * 60 - task.step.seconds()
}

spec fn moves_at_most(
  problem: Problem,
  planned: Layout,
  sooner: Layout,
  seconds: Int,
  gains: [Bool],
) -> Bool {
  planned.places.size == problem.tasks.size
    and sooner.places.size == problem.tasks.size
    and every at, task in problem.tasks {
      if soundness.is_placed(task, sooner.places[at]) {
        serve_at = rules.time_for(problem.meal, planned.serve_times, task)
        sooner.places[at].end >= planned.places[at].end - seconds
          and (gains.get(rules.course_of(problem.meal, task)) == true
            or rules.minutes_too_long(problem.meal, task, sooner.places[at].end, serve_at)
              <= soundness.too_long_at(problem, planned, at))
      }
    }
}

// The tasks that haven't started, in the order that they're planned to.
fn unstarted_by_start(problem: Problem, planned: Layout) -> List<Size> {
  proved require is_finished(problem, planned)
  claim is_valid_order(problem.tasks, result) and soundness.is_by_start(result, planned.places)

  var order = List.filled_by(problem.tasks.size, at => Size(at))
  order.retain(at => not problem.tasks[at].step.has_started())
  order.sort_by_int(at => planned.places[at].start)

  prove every j in 0..order.size {
    every i in 0..j { soundness.may_precede(problem.tasks, order[i], order[j]) }
  } by {
    soundness.dish_is_in_order(problem, planned, order[j], order[i])
  }

  order
}

// Keeps each step where it was planned, or its dish's slip after that, if that's still possible,
// and otherwise pushes it later. The order has to be the one in which they were planned to start.
// Then no step moves further than the longest slip or delay, since it would fit there as it did.
pub fn nudge(
  problem: Problem,
  strategy: Strategy,
  planned: [Booking],
  slips: [Int] = [],
) -> Layout {
  proved require is_valid_order(problem.tasks, strategy.order)
  claim is_finished(problem, result) and delays.has_slipped(problem, result, planned, slips)
  claim has_chosen_ovens(problem, strategy, result)
  claim every delay: Int {
    if delays.are_within(slips, delay) and can_slip(problem, strategy, planned, delay) {
      soundness.keeps_up(problem.tasks, result.places, soundness.places_of(planned), delay)
    }
  }

  spec places = soundness.places_of(planned)
  var layout = problem.base
  for turn, at in strategy.order {
    invariant every delay: Int {
      if delays.are_within(slips, delay) and can_slip(problem, strategy, planned, delay) {
        soundness.keeps_up(problem.tasks, layout.places, places, delay)
      }
    }

    from = max(problem.now, planned[at].slot.start + (slips.get(problem.tasks[at].dish) else 0))
    proof soundness.next_in_order(problem, layout, strategy.order, turn)
    spec before = layout
    layout.book_earliest(problem, at, from, strategy.ovens[at])
    prove every delay: Int {
      if delays.are_within(slips, delay) and can_slip(problem, strategy, planned, delay) {
        soundness.keeps_up(problem.tasks, layout.places, places, delay)
      }
    } by {
      soundness.next_can_keep_up(problem, before, places, delay, strategy.order, turn)
    }
  }

  layout
}

// Like `nudge`, but every unstarted step slips at least as far as its course does from
// `planned_for`, so that a dish that wasn't delayed doesn't wait for one that was.
pub fn postpone(
  problem: Problem,
  strategy: Strategy,
  planned: [Booking],
  planned_for: [Time],
) -> Layout {
  proved require is_valid_order(problem.tasks, strategy.order)
  claim is_finished(problem, result) and has_chosen_ovens(problem, strategy, result)
  claim every delay: Int {
    if can_slip(problem, strategy, planned, delay)
        and delays.is_ready_by(problem, planned, planned_for) {
      delays.carries_on(problem, result, planned, planned_for, delay)
    }
  }

  spec is_ready = delays.is_ready_by(problem, planned, planned_for)
  dishes = problem.meal.dishes
  var slips = List.filled(dishes.size, 0)
  loop {
    invariant slips.size == dishes.size and every delay: Int {
      if is_ready and can_slip(problem, strategy, planned, delay) {
        delays.are_within(slips, delay)
      }
    }

    layout = nudge(problem, strategy, planned, slips)

    // No step ends later than the delay would make it, so the next slips are within the delay too.
    prove every delay: Int {
      if is_ready and can_slip(problem, strategy, planned, delay) {
        delays.is_in_time(problem, layout.serve_times, planned_for, delay)
      }
    } by {
      delays.keeping_up_serves_in_time(problem, layout, planned, planned_for, delay)
    }

    needed = List.filled_by(dishes.size, at => {
      max(slips[at], layout.serve_times[dishes[at].course] - planned_for[dishes[at].course])
    })

    if needed == slips { return layout }
    slips = needed
  }
}

fn Layout.book_earliest(edit self, problem: Problem, at: Size, from: Time, oven: Size?) {
  spec step = problem.tasks[at].step
  proved require is_sound(problem, self)
    and soundness.is_next(problem.tasks, @places, at)
    and from >= problem.now
  claim is_sound(problem, self) and @places == (old @places).with_item_at(at, @places[at])
  claim @places[at].start >= from and suits(@places[at], step, @ovens.size, oven)
  claim usage.books(old self, self, step, @places[at])
  claim usage.has_room(old self, step, @places[at].oven, @places[at].start, @places[at].end)
  claim every sooner in from..@places[at].start {
    not soundness.is_ready(problem.tasks, problem.now, old @places, at, sooner)
      or not usage.has_room(old self, step, @places[at].oven, sooner, sooner + step.minutes * 60)
  }

  task = problem.tasks[at]
  var ready = from
  if task.position > 0 { ready = max(ready, @places[at - 1].end) }
  if task.step.progress is :put_off(until) { ready = max(ready, until) }
  place = @earliest_place(task.step, ready, oven)
  spec before = self
  @book(at, task.step, place)
  wait_for(edit @serve_times, problem.meal, problem.course_of(at), place.end)
  proof usage.booking_adds_up(
    problem.meal.kitchen, problem.tasks, before.places, before, self, at, place,
  )
}

// Moves a task to its last place that ends by the deadline. At worst it stays where it is.
fn Layout.move_later(edit self, problem: Problem, at: Size, deadline: Time, oven: Size?) {
  spec tasks = problem.tasks
  proved require is_finished(problem, self) and at < tasks.size and not tasks[at].step.has_started()
  proved require @places[at].end <= deadline
    and (oven is none or @places[at].oven is none or oven == @places[at].oven)
  proved require deadline
    <= if at + 1 < tasks.size and tasks[at + 1].position > 0 {
      @places[at + 1].start
    } else {
      rules.time_for(problem.meal, @serve_times, tasks[at])
    }

  claim is_finished(problem, self) and @places == (old @places).with_item_at(at, @places[at])
  claim suits(@places[at], tasks[at].step, @ovens.size, oven)
  claim @serve_times == old @serve_times and @places[at].end >= (old @places)[at].end

  proof if at + 1 < tasks.size { steps_are_adjacent(problem.meal, tasks, at + 1) }
  step = problem.tasks[at].step
  spec before = self
  @release(at, step)
  spec released = self
  proof soundness.can_stay(problem, before, released, at)
  place = @latest_place(step, deadline, oven)

  // Its old place was free, so it moves no earlier, and still follows the step before it.
  prove place.end >= before.places[at].end
  @book(at, step, place)
  spec rest = before.places.with_item_at(at, usage.nowhere)
  proof usage.booking_adds_up(problem.meal.kitchen, tasks, rest, released, self, at, place)
}

fn Layout.book(edit self, at: Size, step: Step, place: Place) {
  claim at < @places.size and @places == (old @places).with_item_at(at, place)
  claim @serve_times == old @serve_times
  claim usage.books(old self, self, step, place)

  @places[at] = place
  if step.hands > 0 { @cooks.book(place.start, place.end, cook_need(step)) }
  if place.oven is some(oven) and step.heat is some(heat) {
    @ovens[oven].book(place.start, place.end, oven_need(heat))
  }
}

fn Layout.release(edit self, at: Size, step: Step) {
  claim @places == old @places and @serve_times == old @serve_times
  claim at < @places.size and usage.releases(old self, self, step, @places[at])

  place = @places[at]
  if step.hands > 0 { @cooks.release(place.start, place.end, cook_need(step)) }
  if place.oven is some(oven) and step.heat is some(heat) {
    @ovens[oven].release(place.start, place.end, oven_need(heat))
  }
}

// The place is as long as the step, and has an oven just if the step needs one.
pub spec fn suits(place: Place, step: Step, oven_count: Int, required: Size?) -> Bool {
  place.end == place.start + step.minutes * 60 and match place.oven {
    some(oven) => step.heat is not none and is_allowed(oven, oven_count, required)
    none => step.heat is none
  }
}

spec fn is_allowed(oven: Size, oven_count: Int, required: Size?) -> Bool {
  oven < oven_count and (required is none or required == oven)
}

fn Layout.earliest_place(self, step: Step, from: Time, required: Size?) -> Place {
  claim result.start >= from and suits(result, step, @ovens.size, required)
  claim usage.has_room(self, step, result.oven, result.start, result.end)
  claim every sooner in from..result.start {
    not usage.has_room(self, step, result.oven, sooner, sooner + step.minutes * 60)
  }

  seconds = step.seconds()
  earliest = @cooks.earliest_start(from, seconds, cook_need(step))
  heat = step.heat else return Place { start: earliest, end: earliest + seconds }

  var best: Bid? = none
  for oven, timeline in @ovens {
    invariant if best is some(bid) {
      start = earliest + bid.lost
      is_allowed(bid.oven, @ovens.size, required)
        and bid.lost >= 0
        and @are_both_free(@ovens[bid.oven], step, heat, start, start + seconds)
        and every sooner in earliest..start {
          not @are_both_free(@ovens[bid.oven], step, heat, sooner, sooner + seconds)
        }
    }

    if not @can_use(oven, heat, required) { continue }
    start = @earliest_with(timeline, step, heat, earliest)
    best = better_bid(best, Bid {
      lost: start - earliest,
      is_alone: not timeline.is_in_use(start),
      oven,
    })
  }

  Bid { lost, oven, .. } = best else panic("a meal is only planned if each step fits an oven")
  Place { start: earliest + lost, end: earliest + lost + seconds, oven }
}

spec fn Layout.are_both_free(
  self,
  oven: Timeline,
  step: Step,
  heat: Heat,
  start: Int,
  end: Int,
) -> Bool {
  @cooks.is_free(start, end, step.hands, 0) and oven.is_free(start, end, heat.racks, heat.degrees)
}

// The earliest start at which this oven is free as well as the cooks, who are free at `from`.
fn Layout.earliest_with(self, oven: Timeline, step: Step, heat: Heat, from: Time) -> Time {
  spec seconds_needed = step.minutes * 60
  claim if @cooks.is_free(from, from + seconds_needed, step.hands, 0) {
    @are_both_free(oven, step, heat, result, result + seconds_needed)
  }

  claim result >= from and every sooner in from..result {
    not @are_both_free(oven, step, heat, sooner, sooner + seconds_needed)
  }

  var start = from
  loop {
    oven_start = oven.earliest_start(start, step.seconds(), oven_need(heat))
    if oven_start == start { return start }
    start = @cooks.earliest_start(oven_start, step.seconds(), cook_need(step))
  }
}

spec fn Layout.could_take(self, step: Step, place: Place, required: Size?) -> Bool {
  suits(place, step, @ovens.size, required)
    and usage.has_room(self, step, place.oven, place.start, place.end)
    and if place.oven is some(oven) and step.heat is some(heat) {
      @ovens[oven].capacity >= heat.racks
    }
}

fn Layout.latest_place(self, step: Step, deadline: Time, required: Size?) -> Place {
  claim result.end <= deadline and suits(result, step, @ovens.size, required)
  claim usage.has_room(self, step, result.oven, result.start, result.end)
  claim every other: Place {
    if other.end <= deadline and @could_take(step, other, required) { other.end <= result.end }
  }

  seconds = step.seconds()
  latest = @cooks.latest_end(deadline, seconds, cook_need(step))
  prove every other: Place {
    if other.end <= deadline and @could_take(step, other, required) { other.end <= latest }
  } by {
    prove @cooks.is_free(other.end - seconds, other.end, step.hands, 0)
  }

  heat = step.heat else return Place { start: latest - seconds, end: latest }

  var best: Bid? = none
  for oven, timeline in @ovens {
    invariant if best is some(bid) {
      end = latest - bid.lost
      is_allowed(bid.oven, @ovens.size, required)
        and bid.lost >= 0
        and @are_both_free(@ovens[bid.oven], step, heat, end - seconds, end)
    }

    invariant every other in 0..oven {
      if @can_use(other, heat, required) {
        best is some(bid) and every later in latest - bid.lost + 1..latest + 1 {
          not @are_both_free(@ovens[other], step, heat, later - seconds, later)
        }
      }
    }

    if not @can_use(oven, heat, required) { continue }
    end = @latest_with(timeline, step, heat, latest)
    is_shared = timeline.is_in_use(end - 1) or timeline.is_in_use(end - seconds)
    best = better_bid(best, Bid { lost: latest - end, is_alone: not is_shared, oven })
  }

  Bid { lost, oven, .. } = best else panic("a meal is only planned if each step fits an oven")

  Place { start: latest - lost - seconds, end: latest - lost, oven }
}

// The latest end at which this oven is free as well as the cooks, who are free until `deadline`.
fn Layout.latest_with(self, oven: Timeline, step: Step, heat: Heat, deadline: Time) -> Time {
  spec seconds_needed = step.minutes * 60
  claim if @cooks.is_free(deadline - seconds_needed, deadline, step.hands, 0) {
    @are_both_free(oven, step, heat, result - seconds_needed, result)
  }

  claim result <= deadline and every later in result + 1..deadline + 1 {
    not @are_both_free(oven, step, heat, later - seconds_needed, later)
  }

  var end = deadline
  loop {
    oven_end = oven.latest_end(end, step.seconds(), oven_need(heat))
    if oven_end == end { return end }
    end = @cooks.latest_end(oven_end, step.seconds(), cook_need(step))
  }
}

// An oven's bid for a step, with the seconds that waiting for it would lose. Sharing one breaks a
// tie, since that leaves another free for a different temperature.
data Bid { lost: Int, is_alone: Bool, oven: Size }
Bid is Ordered

fn better_bid(best: Bid?, bid: Bid) -> Bid {
  if best is some(other) and other < bid { other } else { bid }
}

fn Layout.can_use(self, oven: Size, heat: Heat, required: Size?) -> Bool {
  @ovens[oven].capacity >= heat.racks and (required is none or required == oven)
}
