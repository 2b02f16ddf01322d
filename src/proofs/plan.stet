// The lemmas that carry what's proved of layouts over to plans.
part of plan

// The plan could still be followed `delay` seconds late, with the problem's marks and time.
spec fn Plan.can_absorb(self, problem: Problem, delay: Int) -> Bool {
  delay >= 0 and problem.tasks.size == @bookings.size and every at, task in problem.tasks {
    was = @bookings[at]
    if task.step.has_started() {
      marked = soundness.marked_place(task.step, problem.now)
      marked.oven == was.slot.oven
        and marked.end <= was.slot.end + (if task.step.progress is :done(_) { 0 } else { delay })
        and (was.task.step.has_started() or every other in @bookings {
          other.task.step.has_started() or was.slot.start <= other.slot.start
        })
    } else {
      was.slot.start + delay >= problem.now
        and if task.step.progress is :put_off(until) { was.slot.start + delay >= until }
    }
  }
}

proof fn absorbed_delay_can_be_followed(plan: Plan, problem: Problem, delay: Int) {
  require plan.has_same_steps(problem), plan.can_absorb(problem, delay)
  claim soundness.can_follow(problem, soundness.places_of(plan.bookings), delay)
  claim delays.is_ready_by(problem, plan.bookings, plan.serve_times)

  (tasks, bookings) = (problem.tasks, plan.bookings)
  delays.safe_bookings_are_workable(problem.meal.kitchen, tasks, bookings)
  prove every booking in bookings {
    if booking.task.step.has_started() {
      booking.slot.start <= plan.made_at
    } else {
      booking.slot.start >= plan.made_at
    }
  }

  prove every at in 0..tasks.size {
    if tasks[at].position > 0 {
      at > 0 and bookings[at - 1].slot.end <= bookings[at].slot.start
    }
  } by {
    steps_are_adjacent(problem.meal, tasks, at)
  }
}

// The plan can carry on through any delay that it can absorb, and if nudging leaves every course on
// time, that's already as good as slipping.
proof fn nudging_absorbs_delays(plan: Plan, problem: Problem, strategy: Strategy, nudged: Layout) {
  require plan.has_same_steps(problem), plan.is_followed_by(problem, strategy)
  require soundness.is_finished(problem, nudged),
    delays.has_slipped(problem, nudged, plan.bookings, [])
  require every delay: Int {
    if delays.can_slip(problem, strategy, plan.bookings, delay) {
      soundness.keeps_up(problem.tasks, nudged.places, soundness.places_of(plan.bookings), delay)
    }
  }

  claim every delay: Int {
    if plan.can_absorb(problem, delay) { plan.can_carry_on(problem, strategy, delay) }
  } by {
    absorbed_delay_can_be_followed(plan, problem, delay)
  }

  claim every delay: Int {
    if plan.can_absorb(problem, delay) and not rules.is_late(problem.meal, nudged.serve_times) {
      delays.beats_slipping(problem, nudged, plan.bookings, plan.serve_times, delay)
    }
  } by {
    absorbed_delay_can_be_followed(plan, problem, delay)
    soundness.only_own_delays_matter(
      problem.meal, nudged.serve_times, plan.serve_times, plan.serve_times.size,
    )
    delays.staying_beats_slipping(problem, strategy, nudged, plan.bookings, plan.serve_times, delay)
  }
}

// The bookings are this plan's, but for the ovens of steps that haven't started.
spec fn Plan.differs_only_in_ovens(self, moved: [Booking]) -> Bool {
  moved.size == @bookings.size and every at, booking in @bookings {
    oven = if booking.task.step.has_started() { booking.slot.oven } else { moved[at].slot.oven }
    moved[at] == Booking { ..booking, slot: Slot { ..booking.slot, oven } }
  }
}

proof fn moved_steps_can_be_followed(plan: Plan, problem: Problem, moved: [Booking]) {
  require problem.meal == plan.meal, plan.has_same_steps(problem), plan.is_up_to_date(problem.now)
  require plan.differs_only_in_ovens(moved), rules.keeps_the_kitchen_safe(plan.meal.kitchen, moved)
  claim soundness.can_follow(problem, soundness.places_of(moved), 0)
  claim delays.is_ready_by(problem, moved, plan.serve_times)

  time_can_be_absorbed(plan, problem, 0)
  absorbed_delay_can_be_followed(plan, problem, 0)
  delays.safe_bookings_are_workable(problem.meal.kitchen, problem.tasks, moved)
}

proof fn staying_costs_nothing(plan: Plan, problem: Problem, moved: [Booking], layout: Layout) {
  require problem.meal == plan.meal, plan.has_same_steps(problem), plan.differs_only_in_ovens(moved)
  require plan.made_at <= problem.now
  require soundness.is_finished(problem, layout),
    delays.is_ready_by(problem, moved, plan.serve_times)
  require soundness.keeps_up(problem.tasks, layout.places, soundness.places_of(moved), 0)
  require delays.has_slipped(problem, layout, moved, [])
  claim rules.are_no_later(layout.serve_times, plan.serve_times)
  claim search.total_overwait(problem, layout, problem.tasks.size) <= plan.cost.overwait_minutes

  delays.keeping_up_serves_in_time(problem, layout, moved, plan.serve_times, 0)
  planned = Layout { ..layout, serve_times: plan.serve_times }

  overwait_is_counted(problem, planned, plan.bookings, plan.bookings.size)
  prove every at in 0..problem.tasks.size {
    soundness.too_long_at(problem, layout, at) <= soundness.too_long_at(problem, planned, at)
  }
}

proof fn beating_a_slip_costs_no_more(
  before: Plan,
  problem: Problem,
  layout: Layout,
  after: Plan,
  delay: Int,
) {
  require delays.beats_slipping(problem, layout, before.bookings, before.serve_times, delay)
  require after.meal == problem.meal,
    after.made_at == problem.now,
    after.serve_times == layout.serve_times
  require after.bookings.map(booking => booking.task) == problem.tasks,
    before.bookings.size == problem.tasks.size
  require after.cost.overwait_minutes == search.total_overwait(problem, layout, problem.tasks.size)
  claim after.costs_no_more_than(delay, before)

  prove every at, booking in after.bookings {
    booking.task == problem.tasks[at]
      and if booking.task.step.has_started() {
        booking.slot.end == soundness.marked_place(booking.task.step, problem.now).end
      }
  }

  prove after.overwait_if_slipped(delay, before)
    == delays.slipped_overwait(problem, before.bookings, before.serve_times, delay)
}

proof fn time_can_be_absorbed(plan: Plan, problem: Problem, delay: Int) {
  require problem.meal == plan.meal,
    plan.has_same_steps(problem),
    delay >= 0,
    plan.is_up_to_date(problem.now - delay)
  claim plan.can_absorb(problem, delay)
}

proof fn mark_can_be_absorbed(plan: Plan, problem: Problem, at: Int, mark: Mark) {
  require plan.has_same_steps(problem),
    plan.is_up_to_date(problem.now),
    0 <= at < plan.bookings.size
  require every other, task in problem.tasks {
    other == at or task.step == plan.bookings[other].task.step
  }

  require marks.is_recorded(
    plan.bookings[at].task.step,
    problem.tasks[at].step,
    plan.bookings[at].slot.start,
    mark,
    problem.now,
  )
  require if mark is :started(_) {
    marked = soundness.marked_place(problem.tasks[at].step, problem.now)
    problem.now == plan.bookings[at].slot.start and marked.oven == plan.bookings[at].slot.oven
  }

  claim plan.can_absorb(problem, if mark is :late { 5 * 60 } else { 0 })
}

// The problem is this plan's meal, perhaps with more marks.
spec fn Plan.has_same_steps(self, problem: Problem) -> Bool {
  problem.meal.serve_at == @meal.serve_at
    and problem.meal.kitchen == @meal.kitchen
    and problem.meal.courses == @meal.courses
    and problem.tasks.size == @bookings.size
    and every at, task in problem.tasks {
      was = @bookings[at].task
      (task.dish, task.position) == (was.dish, was.position)
        and rules.course_of(problem.meal, task) == rules.course_of(@meal, was)
        and task.step == Step { ..was.step, progress: task.step.progress }
        and (task.step.has_started() or not was.step.has_started())
    }
}

proof fn marks_keep_the_steps(plan: Plan, problem: Problem) {
  require differs_only_in_marks(plan.meal, problem.meal)
  require rules.keeps_what_has_started(plan.meal, problem.meal)
  claim plan.has_same_steps(problem)

  tasks = plan.bookings.map(booking => booking.task)
  lists_agree(plan.meal, tasks, problem.meal, problem.tasks, tasks.size + 1)
}

proof fn overwait_is_counted(problem: Problem, layout: Layout, bookings: [Booking], count: Int) {
  require 0 <= count <= bookings.size, count <= problem.tasks.size, count <= layout.places.size
  require every at in 0..count {
    bookings[at].task == problem.tasks[at] and bookings[at].slot.end == layout.places[at].end
  }

  claim search.total_overwait(problem, layout, count)
    == rules.total_too_long(problem.meal, bookings[..count], layout.serve_times)

  if count > 0 { overwait_is_counted(problem, layout, bookings, count - 1) }
}

proof fn layout_is_safe(problem: Problem, layout: Layout, bookings: [Booking]) {
  spec (kitchen, tasks) = (problem.meal.kitchen, problem.tasks)

  require soundness.is_finished(problem, layout),
    crew.follows_layout(problem, layout, bookings),
    rules.no_cook_is_double_booked(bookings)
  require every booking in bookings {
    booking.slot.cooks.size == booking.task.step.hands
      and loads.are_different_cooks(booking.slot.cooks, kitchen.cooks.size)
  }

  claim rules.keeps_the_kitchen_safe(kitchen, bookings)

  prove every at in 0..bookings.size { rules.has_what_it_needs(kitchen, bookings[at]) } by {
    soundness.marks_hold(problem.meal, tasks, problem.now, at)
  }

  prove every i in 0..bookings.size {
    every j in 0..bookings.size {
      if tasks[i].dish == tasks[j].dish and tasks[i].position < tasks[j].position {
        bookings[i].slot.end <= bookings[j].slot.start
      }
    }
  } by {
    soundness.dish_is_in_order(problem, layout, i, j)
  }

  prove every oven in 0..kitchen.ovens.size {
    every time: Int { rules.load(bookings, oven, time) <= kitchen.ovens[oven] }
  } by {
    crew.load_is_booked(problem, layout, bookings, oven, time)
  }

  prove every i in 0..bookings.size {
    every j in 0..bookings.size {
      every time: Int {
        (a, b) = (bookings[i], bookings[j])
        if rules.is_during(a.slot, time)
            and rules.is_during(b.slot, time)
            and a.slot.oven is not none
            and a.slot.oven == b.slot.oven {
          a.task.step.heat?.degrees == b.task.step.heat?.degrees
        }
      }
    }
  } by {
    oven = bookings[i].slot.oven else 0
    crew.load_is_booked(problem, layout, bookings, oven, time)
  }
}

proof fn layout_follows_the_meal(problem: Problem, layout: Layout, bookings: [Booking]) {
  require soundness.is_finished(problem, layout), crew.follows_layout(problem, layout, bookings)
  claim rules.follows_the_meal(problem.meal, bookings, problem.now, layout.serve_times)
}

proof fn chain_explains_lateness(
  problem: Problem,
  layout: Layout,
  bookings: [Booking],
  holdups: [Holdup],
) {
  require crew.follows_layout(problem, layout, bookings),
    holdup.is_chain(problem, layout, holdups),
    layout.places.size == bookings.size
  require every booking in bookings { booking.slot.cooks.size == booking.task.step.hands }
  require every each in holdups {
    if each.cause is :needs_cook(_) { crew.takes_over(bookings, each.task) }
  }

  claim rules.explains_lateness(problem.meal, bookings, holdups, problem.now, layout.serve_times)

  prove every at, booking in bookings {
    booking.task == problem.tasks[at]
      and booking.slot.start == layout.places[at].start
      and booking.slot.end == layout.places[at].end
      and booking.slot.oven == layout.places[at].oven
  }

  prove every each in holdups {
    rules.can_be_seen(problem.meal, bookings, each, problem.now, layout.serve_times)
  }
}
