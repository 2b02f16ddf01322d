// A meal together with its schedule. The planner only proposes a schedule, and it's checked here
// before anything else sees it.
part proofs/plan

import ./calls { Calls }
import ./loads
import ./marks { Kind, Mark, Start }
import ./meal {
  Booking, Meal, Refusal, Slot, Step, Time, differs_only_in_marks, is_in_courses, lists_agree,
  lists_the_steps, steps_are_adjacent,
}
import ./planner/crew
import ./planner/delays
import ./planner/holdup { Holdup }
import ./planner/layout {
  Layout, Problem, Strategy, has_chosen_ovens, hasten, is_tight, lay_out, nudge, postpone, suits,
}
import ./planner/schedule { Schedule }
import ./planner/search { Cost, better_of }
import ./planner/soundness
import ./planner/usage
import ./rules

pub type Plan {
  pub readonly meal: Meal,
  pub readonly made_at: Time,
  pub readonly serve_times: List<Time>,    // When each course is planned for.
  pub readonly bookings: List<Booking>,    // These are in the menu's order.
  pub readonly running_order: List<Size>,  // The positions of the bookings, by when they start.
  pub readonly holdups: List<Holdup>,      // These explain one course.
  pub readonly calls: Calls,               // The cards that say NOW, as of `call_steps`.
  cushions: List<Bool>,
  cost: Cost,
}
  claim is_in_courses(@meal) and marks.are_consistent(@meal) and marks.were_made_by(@meal, @made_at)
  claim rules.no_cook_is_double_booked(@bookings)
  claim rules.no_oven_is_overfilled(@meal.kitchen, @bookings)
  claim rules.no_oven_has_two_temperatures(@bookings)
  claim rules.steps_are_in_order(@bookings)
  claim every booking in @bookings { rules.has_what_it_needs(@meal.kitchen, booking) }
  claim rules.has_every_step(@meal, @bookings)
  claim rules.has_each_step_once(@bookings)
  claim rules.has_nothing_else(@meal, @bookings)
  claim is_running_order(@bookings, @running_order)
  claim every booking in @bookings { rules.stays_where_it_was_marked(booking, @made_at) }
  claim every booking in @bookings { rules.has_its_full_time(booking) }
  claim every booking in @bookings {
    booking.task.step.has_started()
      or booking.slot.end == booking.slot.start + booking.task.step.minutes * 60
  }
  claim rules.is_served_when_ready(@meal, @bookings, @serve_times)
  claim every course, time in @serve_times { time >= @meal.asked_at(course) }
  claim rules.is_late(@meal, @serve_times) == (@holdups.size > 0)
  claim rules.explains_lateness(@meal, @bookings, @holdups, @made_at, @serve_times)
  claim if @holdups.last() is some(last) {
    @bookings.get(last.task) is some(booking)
      and rules.is_most_delayed(
        @meal,
        @bookings.map(each => each.task),
        @serve_times,
        rules.course_of(@meal, booking.task),
      )
  }
  // The count that can excuse a later dinner is the one that `overwaits` warns of.
  claim @cost.overwait_minutes == rules.total_too_long(@meal, @bookings, @serve_times)
  claim @cost.late_seconds.size == @serve_times.size and every course, time in @serve_times {
    @cost.late_seconds[course] == time - @meal.asked_at(course)
  }
  claim every method { rules.keeps_what_has_started(old @meal, @meal) }
  claim every at in @calls.kept {
    at < @bookings.size and not @bookings[at].task.step.has_started()
  }
  claim every pub method except [mark, forget_calls] { @keeps_ovens_of(old self) }

// Plans a meal from scratch. It fails if the meal can't be made in its kitchen.
pub fn Plan.new(meal: Meal, clock: Time) -> Plan {
  claim if succeeds {
    result.meal == meal and result.made_at == marks.present(meal, clock)
  }

  meal.check_courses()
  meal.check_kitchen_suffices()
  marks.check_consistent(meal)
  problem = Problem.new(meal, marks.present(meal, clock))
  strategy = search.improve(problem, search.first_guess(problem))
  build(problem, strategy, lay_out(problem, strategy), [])
}

// Plans a meal that has had a plan before. The search may not find as good a one again, so if
// carrying on with the earlier schedule does better than starting from scratch, even for one
// course, it does that.
pub fn Plan.resume(meal: Meal, earlier: Schedule, clock: Time) -> Plan {
  claim if succeeds {
    result.meal == meal and result.made_at == marks.present(meal, clock)
  }

  fresh = Plan.new(meal, clock)
  if not fresh.cost.has_shortfall() or not earlier.has_possible_times() { return fresh }

  // The earlier plan is made again as it stood, and then brought up to the present.
  problem = Problem.new(meal, marks.present(meal, min(earlier.as_of, clock)))
  (bookings, strategy) = earlier.suggest(problem)
  slips = earlier.slips(problem)
  var layout = hasten(problem, nudge(problem, strategy, bookings, slips))

  // A dish that slips with its own course may get in the way of another.
  if meal.courses.size > 1 and slips.any(slip => slip > 0) {
    layout = better_of(problem, hasten(problem, nudge(problem, strategy, bookings)), layout)
  }

  carried = build(problem, strategy, layout, bookings)
    .replanned(Problem.new(meal, fresh.made_at), only_searches_if_worse: false)
  if fresh.cost.can_replace(carried.cost) { fresh } else { carried }
}

pub fn Plan.schedule(self, as_of: Time) -> Schedule {
  var dishes = List.filled(@meal.dishes.size, List<Slot>())
  for booking in @bookings { dishes[booking.task.dish].push(booking.slot) }
  served_at = @meal.dishes.map(dish => @serve_times[dish.course])
  Schedule { as_of, serve_at: @serve_times[0], dishes, served_at }
}

fn build(
  problem: Problem,
  strategy: Strategy,
  layout: Layout,
  previous: [Booking],
  called: Calls = Calls {},
) -> Plan {
  proved require is_tight(problem, layout) and are_unstarted(problem, called.kept)

  // The planner always passes the check, which stays as a second line of defense.
  claim broke_a_rule never called
  claim result.meal == problem.meal and result.made_at == problem.now and result.calls == called
  claim result.bookings.map(booking => booking.task) == problem.tasks
  claim crew.follows_layout(problem, layout, result.bookings)
  claim result.serve_times == layout.serve_times and result.cost == search.cost_of(problem, layout)

  meal = problem.meal
  holdups = if problem.is_late(layout) { holdup.find(problem, layout) } else { [] }
  bookings = crew.assign(problem, layout, holdups, previous)
  proof layout_is_safe(problem, layout, bookings)
  proof layout_follows_the_meal(problem, layout, bookings)
  proof chain_explains_lateness(problem, layout, bookings, holdups)
  if not (rules.is_safe(meal.kitchen, bookings)
      and rules.is_faithful(meal, bookings, problem.now, layout.serve_times)
      and rules.shows_holdups(meal, bookings, holdups, problem.now, layout.serve_times)) {
    broke_a_rule()
  }

  proof soundness.lateness_has_a_source(problem, layout.serve_times)
  proof overwait_is_counted(problem, layout, bookings, bookings.size)
  Plan {
    meal: copy meal,
    made_at: problem.now,
    serve_times: copy layout.serve_times,
    running_order: running_order_of(bookings),
    bookings,
    holdups,
    calls: copy called,
    cushions: copy strategy.cushions,
    cost: search.cost_of(problem, layout),
  }
}

spec fn are_unstarted(problem: Problem, steps: [Size]) -> Bool {
  every at in steps {
    at < problem.tasks.size and not problem.tasks[at].step.has_started()
  }
}

fn broke_a_rule() -> never { panic("the planner proposed a schedule that breaks a rule") }

// The order has each booking once, and none comes after one that starts later.
spec fn is_running_order(bookings: [Booking], order: [Size]) -> Bool {
  (every at in order { at < bookings.size })
    and (every at in 0..bookings.size { order.has(at) })
    and every j in 0..order.size {
      every i in 0..j {
        order[i] != order[j] and bookings[order[i]].slot.start <= bookings[order[j]].slot.start
      }
    }
}

fn running_order_of(bookings: [Booking]) -> List<Size> {
  claim is_running_order(bookings, result)

  List.filled_by(bookings.size, at => Size(at)).sorted_by(at => bookings[at].slot.start)
}

// The plan has no step that should have started or ended before this time.
pub spec fn Plan.is_up_to_date(self, time: Int) -> Bool {
  every booking in @bookings {
    match booking.task.step.progress {
      :waiting | :put_off(_) => booking.slot.start >= time
      :underway(_) => booking.slot.end >= time
      :done(_) => true
    }
  }
}

// Suppose that the courses and every unstarted step of `before` simply slipped by the delay. This
// plan's food waits too long by no more than it would then, and only if by less is a course later.
pub spec fn Plan.costs_no_more_than(self, delay: Int, before: Plan) -> Bool {
  overwait = rules.total_too_long(@meal, @bookings, @serve_times)
  slipped = @overwait_if_slipped(delay, before)
  overwait < slipped
    or (overwait == slipped
      and every course, time in @serve_times { time <= @time_if_slipped(delay, before, course) })
}

spec fn Plan.time_if_slipped(self, delay: Int, before: Plan, course: Int) -> Int {
  rules.slipped_time(@meal, @bookings.map(each => each.task), before.serve_times, delay, course)
}

spec fn Plan.overwait_if_slipped(self, delay: Int, before: Plan) -> Int {
  range_list(0, min(@bookings.size, before.bookings.size))
    .sum(at => @minutes_if_slipped(delay, before, at))
}

spec fn Plan.minutes_if_slipped(self, delay: Int, before: Plan, at: Int) -> Int {
  require 0 <= at < @bookings.size, at < before.bookings.size

  Booking { task, slot } = @bookings[at]
  ready_at = if task.step.has_started() { slot.end } else { before.bookings[at].slot.end + delay }
  serve_at = @time_if_slipped(delay, before, rules.course_of(@meal, task))
  rules.minutes_too_long(@meal, task, ready_at, serve_at)
}

// Replans if a step should have started or ended by now, or if the clock has been set back.
pub fn Plan.catch_up(edit self, clock: Time) {
  spec present = marks.present(old @meal, clock)
  claim @meal == old @meal and @is_up_to_date(present)

  // Time that passes costs no course more than its own length.
  claim every delay: Int {
    if delay >= 0 and (old self).is_up_to_date(present - delay) {
      @costs_no_more_than(delay, old self)
    }
  }

  now = marks.present(@meal, clock)
  if now < @made_at or @bookings.any(booking => due_at(booking) is some(due) and due < now) {
    problem = Problem.new(@meal, now)
    proof marks_keep_the_steps(self, problem)
    prove every delay: Int {
      if delay >= 0 and @is_up_to_date(now - delay) { @can_absorb(problem, delay) }
    } by {
      time_can_be_absorbed(self, problem, delay)
    }

    self = @replanned(problem, only_searches_if_worse: now > @made_at)
  }
}

// The mark is recorded on the step at this position in `before`, and on no other.
pub spec fn Plan.has_marked(self, before: Plan, at: Int, mark: Mark, now: Time) -> Bool {
  Booking { task, slot } = before.bookings.get(at) else return false
  differs_only_in_marks(before.meal, @meal) and every dish_at, dish in before.meal.dishes {
    every position, step in dish.steps {
      after = @meal.dishes[dish_at].steps[position]
      if dish_at == task.dish and position == task.position {
        marks.is_recorded(step, after, slot.start, mark, now)
      } else {
        after == step
      }
    }
  }
}

// Marks the step at this position in `bookings`, and replans the rest.
pub fn Plan.mark(edit self, at: Size, mark: Mark, clock: Time) {
  require at < @bookings.size

  spec present = marks.present(old @meal, clock)
  claim if fails {
    identical(self, old self)
  } else {
    @is_up_to_date(present) and @bookings.size == old @bookings.size
  }

  claim if succeeds { @has_marked(old self, at, mark, present) }
  claim @keeps_other_ovens_of(old self, at, mark is :started(_))

  // The timer runs out the step's full time after it really started, even if that has gone by.
  claim if succeeds and mark is :started(start) and start.done_ago is none {
    minutes = (old self).bookings[at].task.step.minutes
    @bookings.get(at) is some(booking)
      and due_at(booking) == present - start.ago * 60 + minutes * 60
  }

  // A late mark costs five minutes at most. Finishing a step costs nothing, and nor does marking a
  // start when it's due and in its planned oven, however long ago either was.
  claim if succeeds and (old self).is_up_to_date(present) {
    match mark {
      :late => @costs_no_more_than(5 * 60, old self)
      :done(_) => @costs_no_more_than(0, old self)
      :started(_) => {
        planned = (old self).bookings[at].slot
        if present == planned.start
            and @bookings.get(at) is some(booking)
            and booking.slot.oven == planned.oven {
          @costs_no_more_than(0, old self)
        }
      }
    }
  }

  now = marks.present(@meal, clock)
  var marked = copy @meal
  marks.apply(edit marked, @calls.wanted_by(@meal.kitchen, @bookings, at), mark, now)
  marks.check_consistent(marked)  // Otherwise it could be saved and never read back.
  problem = Problem.new(marked, now)
  @calls.release(@meal.kitchen, @bookings, at, problem.tasks[at])
  proof marks_keep_the_steps(self, problem)

  spec place = soundness.marked_place(problem.tasks[at].step, now)
  spec is_as_planned = mark is not :started(_)
    or (now == @bookings[at].slot.start and place.oven == @bookings[at].slot.oven)
  proof if @is_up_to_date(now) and is_as_planned { mark_can_be_absorbed(self, problem, at, mark) }

  self = @replanned(problem, only_searches_if_worse: false)
}

// The oven that a step would take if it started now, unless it needs none or none has room. One
// that has been offered for it comes before its planned one.
pub fn Plan.oven_to_start(self, at: Size, offered: Size? = none) -> Size? {
  @calls.oven_to_start(@meal.kitchen, @bookings, at, offered else @bookings[at].slot.oven)
}

// The mark that a key makes on a step at the time that it's pressed.
pub fn Plan.mark_for(self, at: Size, kind: Kind, offered: Size? = none) -> Mark {
  match kind {
    :started => :started(Start { oven: @oven_to_start(at, offered) })
    :done => :done(0)
    :late => :late
  }
}

// The cards that say NOW can all be obeyed together, and each gives the oven that its step keeps.
pub spec fn Plan.can_be_obeyed(self, now: Time) -> Bool {
  opaque

  calls.can_be_obeyed(@meal.kitchen, @bookings, @calls.cards, now) and every call in @calls.cards {
    @calls.kept.has(call.at) and @bookings[call.at].slot.oven == call.job.slot.oven
  }
}

pub spec fn Plan.keeps_oven_of(self, before: Plan, at: Size) -> Bool {
  @calls.kept.has(at) and @bookings.get(at)?.slot.oven == before.bookings.get(at)?.slot.oven
}

// Each step that had been called still keeps the same oven.
pub spec fn Plan.keeps_ovens_of(self, before: Plan) -> Bool {
  every at in before.calls.kept { @keeps_oven_of(before, at) }
}

// The same after a mark, but for the step that's marked and those in the oven that it's started in.
pub spec fn Plan.keeps_other_ovens_of(self, before: Plan, marked: Size, is_start: Bool) -> Bool {
  every at in before.calls.kept {
    at == marked
      or @keeps_oven_of(before, at)
      or (is_start
        and @bookings.get(marked) is some(started)
        and started.task.step.has_started()
        and started.slot.oven == before.bookings[at].slot.oven)
  }
}

// Decides which cards say NOW. That has to follow each change to the plan or the time.
pub fn Plan.call_steps(edit self, now: Time) {
  proved require @is_up_to_date(now)
  claim @can_be_obeyed(now) and @is_up_to_date(now) and @is_as_good_as(old self)

  // A step that's moved to a spare oven may let another fall due. None is moved twice.
  loop {
    invariant @is_up_to_date(now) and @is_as_good_as(old self) and @keeps_ovens_of(old self)

    @calls = @calls.choose(@meal.kitchen, @bookings, @running_order, now)
    moved = calls.in_called_ovens(@bookings, @calls.cards)
    if moved == @bookings { return }
    self = @in_ovens_of(moved, now)
  }
}

// It's for the same meal, no course is later, and food waits too long by no more.
pub spec fn Plan.is_as_good_as(self, before: Plan) -> Bool {
  @meal == before.meal
    and @bookings.size == before.bookings.size
    and (every at, was in before.bookings {
      @bookings[at].task == was.task
        and if was.task.step.has_started() { @bookings[at].slot.oven == was.slot.oven }
    })
    and rules.are_no_later(@serve_times, before.serve_times)
    and @cost.overwait_minutes <= before.cost.overwait_minutes
}

// This plan with some steps in other ovens, which may let a late course gain time.
fn Plan.in_ovens_of(self, moved: [Booking], now: Time) -> Plan {
  proved require @is_up_to_date(now) and @made_at <= now and @differs_only_in_ovens(moved)
  proved require rules.keeps_the_kitchen_safe(@meal.kitchen, moved)
  claim result.is_up_to_date(now) and result.is_as_good_as(self) and result.calls == @calls
  claim every at, booking in moved { result.bookings[at].slot.oven == booking.slot.oven }

  problem = Problem.new(@meal, now)
  proof marks_keep_the_steps(self, problem)
  strategy = Strategy { ..@as_strategy(problem), ovens: moved.map(booking => booking.slot.oven) }
  proof moved_steps_can_be_followed(self, problem, moved)
  prove delays.can_slip(problem, strategy, moved, 0)
  nudged = nudge(problem, strategy, moved)
  proof staying_costs_nothing(self, problem, moved, nudged)
  spec unhastened = nudged
  layout = hasten(problem, nudged)
  prove search.total_overwait(problem, layout, problem.tasks.size)
    <= search.total_overwait(problem, unhastened, problem.tasks.size)
  build(problem, strategy, layout, moved, @calls)
}

// Lets the steps that have been called take any oven again.
pub fn Plan.forget_calls(edit self) { @calls = Calls {} }

// Cooks can't follow a plan that keeps being shuffled. So steps are only nudged while that keeps
// dinner on time, and they keep their order unless another plainly does better. Laying the same
// order out again can do far worse than this plan did, so that too has to beat carrying on.
fn Plan.replanned(self, problem: Problem, only_searches_if_worse: Bool) -> Plan {
  proved require differs_only_in_marks(@meal, problem.meal)
  proved require rules.keeps_what_has_started(@meal, problem.meal)
  proved require are_unstarted(problem, @calls.kept)

  claim result.meal == problem.meal and result.made_at == problem.now
  claim result.bookings.map(booking => booking.task) == problem.tasks
  claim every delay: Int {
    if @can_absorb(problem, delay) { result.costs_no_more_than(delay, self) }
  }

  claim result.keeps_ovens_of(self)
  claim @has_same_steps(problem) and @is_no_worse_than_carrying_on(problem, result)

  proof marks_keep_the_steps(self, problem)
  as_planned = @as_strategy(problem)
  nudged = nudge(problem, as_planned, @bookings)
  proof nudging_absorbs_delays(self, problem, as_planned, nudged)
  is_late = problem.is_late(nudged)
  carried = if is_late { @carried_on(problem, as_planned, nudged) } else { nudged }

  led = @calls.lead(problem, as_planned, carried)
  in_order = if is_late { better_of(problem, carried, lay_out(problem, led)) } else { carried }
  (strategy, layout) = @improved(problem, led, in_order, only_searches_if_worse)
  prove every delay: Int {
    if @can_absorb(problem, delay) {
      delays.beats_slipping(problem, layout, @bookings, @serve_times, delay)
    }
  }

  next = build(problem, strategy, layout, @bookings, @calls)
  prove every delay: Int {
    if @can_absorb(problem, delay) { next.costs_no_more_than(delay, self) }
  } by {
    beating_a_slip_costs_no_more(self, problem, layout, next, delay)
  }

  next
}

// Searches if the layout falls short, or only if it's plainly worse than this plan. The strategy
// and the layout stand unless one that's found plainly does better.
fn Plan.improved(
  self,
  problem: Problem,
  take strategy: Strategy,
  take layout: Layout,
  only_searches_if_worse: Bool,
) -> (Strategy, Layout) {
  proved require soundness.is_valid_order(problem.tasks, strategy.order)
  proved require is_tight(problem, layout) and has_chosen_ovens(problem, strategy, layout)
  claim is_tight(problem, result.1) and search.is_as_good(problem, result.1, old layout)
  claim has_chosen_ovens(problem, result.0, result.1)
    and search.has_kept_ovens(result.0, old strategy)

  cost = search.cost_of(problem, layout)
  is_wanting = if only_searches_if_worse {
    @cost.is_plainly_below(cost)
  } else {
    cost.has_shortfall()
  }

  if not is_wanting { return (strategy, layout) }

  found = search.improve(problem, strategy, to_replace: cost)
  better = lay_out(problem, found)
  better_cost = search.cost_of(problem, better)
  if better_cost.is_plainly_below(cost) and better_cost.can_replace(cost) {
    (found, better)
  } else {
    (strategy, layout)
  }
}

// Food waits too long by no more than it would by carrying on, and only if it does so by less is
// any course later.
spec fn Plan.is_no_worse_than_carrying_on(self, problem: Problem, next: Plan) -> Bool {
  require @has_same_steps(problem)

  strategy = @as_strategy(problem)
  if nudge(problem, strategy, @bookings) returns nudged {
    is_late = rules.is_late(problem.meal, nudged.serve_times)
    carried = if is_late { @carried_on(problem, strategy, nudged) } else { nudged }
    overwait = search.total_overwait(problem, carried, problem.tasks.size)
    next.cost.overwait_minutes < overwait
      or (next.cost.overwait_minutes == overwait
        and rules.are_no_later(next.serve_times, carried.serve_times))
  }
}

// Carries on with this plan, given its late, nudged layout. If a course has slipped, the steps that
// weren't delayed may either stay where they are or slip with it.
fn Plan.carried_on(self, problem: Problem, strategy: Strategy, take nudged: Layout) -> Layout {
  spec places = soundness.places_of(@bookings)
  proved require soundness.is_valid_order(problem.tasks, strategy.order)
    and soundness.is_finished(problem, nudged)
  proved require delays.has_slipped(problem, nudged, @bookings, [])
    and @serve_times.size == problem.meal.courses.size
  proved require every delay: Int {
    if delays.can_slip(problem, strategy, @bookings, delay) {
      soundness.keeps_up(problem.tasks, nudged.places, places, delay)
    }
  }

  claim is_tight(problem, result)
  claim if has_chosen_ovens(problem, strategy, old nudged) {
    has_chosen_ovens(problem, strategy, result)
  }

  claim every delay: Int {
    if @can_carry_on(problem, strategy, delay) {
      delays.beats_slipping(problem, result, @bookings, @serve_times, delay)
    }
  }

  has_slipped = any course in 0..@serve_times.size {
    nudged.serve_times[course] > @serve_times[course]
  }

  hastened = hasten(problem, nudged)
  if not has_slipped {
    prove every delay: Int {
      if @can_carry_on(problem, strategy, delay) {
        delays.beats_slipping(problem, hastened, @bookings, @serve_times, delay)
      }
    } by {
      delays.staying_beats_slipping(problem, strategy, old nudged, @bookings, @serve_times, delay)
    }

    return hastened
  }

  postponed = postpone(problem, strategy, @bookings, @serve_times)
  spec unhastened = postponed
  slipped = hasten(problem, postponed)
  prove every delay: Int {
    if @can_carry_on(problem, strategy, delay) {
      delays.beats_slipping(problem, slipped, @bookings, @serve_times, delay)
        and delays.is_in_time(problem, slipped.serve_times, @serve_times, delay)
        and delays.is_in_time(problem, hastened.serve_times, @serve_times, delay)
    }
  } by {
    delays.carrying_on_waits_no_longer(problem, unhastened, @bookings, @serve_times, delay)
    delays.keeping_up_serves_in_time(problem, old nudged, @bookings, @serve_times, delay)
  }

  better_of(problem, hastened, slipped)
}

spec fn Plan.can_carry_on(self, problem: Problem, strategy: Strategy, delay: Int) -> Bool {
  delays.can_slip(problem, strategy, @bookings, delay)
    and delays.is_ready_by(problem, @bookings, @serve_times)
}

// The strategy takes the steps that are left in the order that this plan starts them, and in its
// ovens.
spec fn Plan.is_followed_by(self, problem: Problem, strategy: Strategy) -> Bool {
  soundness.is_valid_order(problem.tasks, strategy.order)
    and problem.tasks.size == @bookings.size
    and (every j in 0..strategy.order.size {
      every i in 0..j {
        @bookings[strategy.order[i]].slot.start <= @bookings[strategy.order[j]].slot.start
      }
    })
    and strategy.ovens == @bookings.map(booking => booking.slot.oven)
    and strategy.kept == @calls.kept
}

// The order and the ovens that this plan has for the steps that are left. At a tie, one whose card
// says NOW goes first.
fn Plan.as_strategy(self, problem: Problem) -> Strategy {
  proved require @has_same_steps(problem)
  claim @is_followed_by(problem, result)

  called = Set.of(@calls.steps())
  order = @running_order
    .filter(at => not problem.tasks[at].step.has_started())
    .sorted_by(at => (@bookings[at].slot.start, not called.has(at)))
  Strategy {
    order,
    ovens: @bookings.map(booking => booking.slot.oven),
    cushions: copy @cushions,
    kept: copy @calls.kept,
  }
}

// When a step next needs the caterer, to start it or to finish it.
pub fn due_at(booking: Booking) -> Time? {
  match booking.task.step.progress {
    :waiting | :put_off(_) => booking.slot.start
    :underway(slot) => slot.end
    :done(_) => none
  }
}

// The positions of the unfinished steps, by when they're due. At a tie, finishing one comes before
// starting another.
pub fn Plan.agenda(self) -> List<Size> {
  var entries = List<(Time, Bool, Size)>()
  for at, booking in @bookings {
    if due_at(booking) is some(due) { entries.push((due, not booking.task.step.has_started(), at)) }
  }

  entries.sorted().map(entry => entry.2)
}

pub fn Plan.late_seconds(self, course: Size) -> Int {
  claim result == @serve_times[course] - @meal.asked_at(course)

  @cost.late_seconds[course]
}

// The first course that's later in this plan than in another for the same courses.
pub fn Plan.first_later_than(self, other: Plan) -> Size? {
  claim (result is none) == every course in 0..@serve_times.size {
    course < other.serve_times.size and @serve_times[course] <= other.serve_times[course]
  }

  for course, time in @serve_times {
    if time > other.serve_times[course] { return course }
  }

  none
}

// The first course that's still to come, or the last if none is. Those after it are to come too.
pub fn Plan.next_course(self, now: Time) -> Size {
  // No course drops off the top of the screen while it has work left, or before its time.
  claim result < @serve_times.size and every course in 0..result {
    @serve_times[course] <= now and every booking in @bookings {
      rules.course_of(@meal, booking.task) != course or booking.task.step.progress is :done(_)
    }
  }

  for course in 0..@serve_times.size {
    if @is_to_come(course, now) { return course }
  }

  @serve_times.size - 1
}

pub fn Plan.is_to_come(self, course: Size, now: Time) -> Bool {
  @serve_times[course] > now or @bookings.any(booking => {
    @meal.course_of(booking.task) == course and booking.task.step.progress is not :done(_)
  })
}

// The course that the holdups explain, unless every one is on time.
pub fn Plan.held_up_course(self) -> Size? {
  @holdups.last().map(last => @meal.course_of(@bookings[last.task].task))
}

// The position of each dish that will wait longer than it can, and by how many minutes.
pub fn Plan.overwaits(self) -> List<(Size, Int)> {
  // No dish goes a minute past its limit without a warning.
  claim every booking in @bookings {
    dish = @meal.dishes[booking.task.dish]
    is_last = booking.task.position + 1 == dish.steps.size
    serve_at = rules.time_for(@meal, @serve_times, booking.task)
    if is_last and serve_at - booking.slot.end >= (dish.wait_minutes + 1) * 60 {
      any warning in result { warning.0 == booking.task.dish }
    }
  }

  // Each warning is true, no dish has two, and they add up to the planner's count.
  claim every warning in result {
    warning.1 > 0 and any booking in @bookings {
      serve_at = rules.time_for(@meal, @serve_times, booking.task)
      booking.task.dish == warning.0
        and rules.minutes_too_long(@meal, booking.task, booking.slot.end, serve_at) == warning.1
    }
  }

  claim every j in 0..result.size {
    every i in 0..j { result[i].0 < result[j].0 }
  }

  claim result.sum(warning => warning.1) == @cost.overwait_minutes

  var warnings = List<(Size, Int)>()
  for at, booking in @bookings {
    invariant warnings.sum(warning => warning.1)
      == rules.total_too_long(@meal, @bookings[..at], @serve_times)
    invariant every warning in warnings {
      every later in at..@bookings.size { warning.0 < @bookings[later].task.dish }
    }

    dish = @meal.dishes[booking.task.dish]
    minutes = search.overwait_minutes(dish, booking.slot.end, @serve_times[dish.course])
    is_last = booking.task.position + 1 == dish.steps.size
    if is_last and minutes > 0 { warnings.push((booking.task.dish, minutes)) }
  }

  warnings
}
