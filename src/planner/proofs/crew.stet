// Why going through the steps by their starts always finds enough cooks.
part of crew

// Nobody is double-booked, and each step has at most the cooks that it needs.
spec fn is_partly_crewed(problem: Problem, layout: Layout, bookings: [Booking]) -> Bool {
  follows_layout(problem, layout, bookings)
    and rules.no_cook_is_double_booked(bookings)
    and every booking in bookings {
      loads.are_different_cooks(booking.slot.cooks, problem.meal.kitchen.cooks.size)
        and (booking.slot.cooks.size == booking.task.step.hands
          or (booking.slot.cooks.size == 0 and not booking.task.step.has_started()))
    }
}

// Each cook is free from the end of their last job, or else from now.
spec fn says_when_free(bookings: [Booking], free_at: [Time], now: Time) -> Bool {
  (every booking in bookings {
    every cook in booking.slot.cooks { cook < free_at.size and booking.slot.end <= free_at[cook] }
  })
    and every cook in 0..free_at.size {
      free_at[cook] == now or any booking in bookings {
        booking.slot.end == free_at[cook] and loads.is_among(cook, booking.slot.cooks)
      }
    }
}

// No cook has been given a job that starts after this time.
spec fn is_crewed_up_to(bookings: [Booking], time: Int) -> Bool {
  every booking in bookings { booking.slot.cooks.size == 0 or booking.slot.start <= time }
}

// The steps that have started have the cooks that they were marked with, and no others have any.
spec fn has_marked_crews(problem: Problem, bookings: [Booking]) -> Bool {
  every booking in bookings {
    if marks.recorded_slot(booking.task.step, problem.now) is some(slot) {
      booking.slot == slot
    } else {
      booking.slot.cooks.size == 0
    }
  }
}

proof fn marked_crews_fit(problem: Problem, layout: Layout, bookings: [Booking]) {
  require follows_layout(problem, layout, bookings), has_marked_crews(problem, bookings)
  claim is_partly_crewed(problem, layout, bookings) and is_crewed_up_to(bookings, problem.now)

  (tasks, steps) = (problem.tasks, problem.meal.steps())
  prove every at in 0..tasks.size {
    marks.is_well_marked(problem.meal.kitchen, tasks[at].step)
      and if marks.marked_at(tasks[at].step) is some(time) { time <= problem.now }
  }

  prove every i in 0..tasks.size {
    every j in 0..tasks.size {
      every time: Int {
        i == j or marks.can_overlap(tasks[i].step, tasks[j].step, time)
      }
    }
  }

  prove every i in 0..tasks.size {
    every j in 0..tasks.size {
      every time: Int {
        if i != j
            and rules.is_during(bookings[i].slot, time)
            and rules.is_during(bookings[j].slot, time) {
          every cook in bookings[i].slot.cooks { not bookings[j].slot.cooks.has(cook) }
        }
      }
    }
  }
}

pub proof fn load_is_booked(
  problem: Problem,
  layout: Layout,
  bookings: [Booking],
  resource: Int,
  time: Time,
) {
  require is_finished(problem, layout), follows_layout(problem, layout, bookings)
  require all_cooks <= resource < problem.meal.kitchen.ovens.size
  claim loads.booked_load(bookings, resource, time)
    == usage.load(problem.tasks, layout.places, resource, time)
  claim usage.is_workable_at(problem.meal.kitchen, problem.tasks, layout.places, resource, time)

  delays.loads_agree(problem.tasks, bookings, resource, time, bookings.size)
  usage.what_adds_up_is_workable(problem.meal.kitchen, problem.tasks, layout.places, layout)
}

proof fn enough_cooks_are_free(
  problem: Problem,
  layout: Layout,
  bookings: [Booking],
  free_at: [Time],
  at: Int,
) {
  spec count = problem.meal.kitchen.cooks.size

  require is_finished(problem, layout),
    is_partly_crewed(problem, layout, bookings),
    0 <= at < bookings.size
  require free_at.size == count,
    says_when_free(bookings, free_at, problem.now),
    is_crewed_up_to(bookings, bookings[at].slot.start)
  require bookings[at].slot.cooks.size == 0,
    problem.now <= bookings[at].slot.start < bookings[at].slot.end

  claim range_list(0, count).count(cook => free_at[cook] <= bookings[at].slot.start)
    >= bookings[at].task.step.hands

  start = bookings[at].slot.start
  load_is_booked(problem, layout, bookings, all_cooks, start)
  loads.each_job_takes_a_cook(bookings, count, start)
  sum_without(bookings, at, booking => loads.booked_share(booking, all_cooks, start))
  sum_without(bookings, at, booking => if rules.is_during(booking.slot, start) {
    booking.slot.cooks.size
  } else {
    0
  })

  prove loads.jobs_at(bookings.without(at), start)
    <= loads.booked_load(bookings.without(at), all_cooks, start)
}

// The bookings are the same, except that the one at this position now has cooks.
spec fn gives_crew(before: [Booking], after: [Booking], at: Int) -> Bool {
  after.size == before.size
    and 0 <= at < before.size
    and before[at].slot.cooks.size == 0
    and after[at].task == before[at].task
    and after[at].slot == Slot { ..before[at].slot, cooks: after[at].slot.cooks }
    and every other in 0..before.size { other == at or after[other] == before[other] }
}

proof fn giving_free_cooks_is_safe(
  problem: Problem,
  layout: Layout,
  before: [Booking],
  after: [Booking],
  was_free: [Time],
  free_at: [Time],
  at: Int,
) {
  require gives_crew(before, after, at),
    is_partly_crewed(problem, layout, before),
    says_when_free(before, was_free, problem.now)

  spec slot = after[at].slot

  require not before[at].task.step.has_started(),
    slot.start < slot.end,
    slot.cooks.size == before[at].task.step.hands
  require was_free.size == problem.meal.kitchen.cooks.size,
    free_at.size == was_free.size,
    loads.are_different_cooks(slot.cooks, was_free.size)
  require every cook in slot.cooks { was_free[cook] <= slot.start }
  require every cook in 0..free_at.size {
    free_at[cook] == if loads.is_among(cook, slot.cooks) { slot.end } else { was_free[cook] }
  }

  claim is_partly_crewed(problem, layout, after) and says_when_free(after, free_at, problem.now)
}

// A cook whose job ends just as this step starts hasn't been given another yet.
proof fn a_cook_comes_free(
  problem: Problem,
  layout: Layout,
  bookings: [Booking],
  free_at: [Time],
  start: Time,
  holder: Int,
) {
  require is_partly_crewed(problem, layout, bookings),
    says_when_free(bookings, free_at, problem.now)
  require start > problem.now, is_crewed_up_to(bookings, start - 1), 0 <= holder < bookings.size
  require bookings[holder].slot.cooks.size > 0, bookings[holder].slot.end == start
  claim any cook in 0..free_at.size { free_at[cook] == start }

  cook = bookings[holder].slot.cooks[0]
  if bookings.find_where(
    booking => booking.slot.end == free_at[cook] and loads.is_among(cook, booking.slot.cooks)
  ) is some(job) {
    prove rules.is_during(bookings[holder].slot, start - 1)
      and (job == holder or not rules.is_during(bookings[job].slot, start - 1))
  }
}

// If a step that's due now lacked cooks a second ago, one of its own was busy until now.
proof fn due_step_takes_over(problem: Problem, layout: Layout, bookings: [Booking], at: Int) {
  spec (count, now) = (problem.meal.kitchen.cooks.size, problem.now)

  require is_finished(problem, layout),
    is_partly_crewed(problem, layout, bookings),
    0 <= at < bookings.size
  require every booking in bookings { booking.slot.cooks.size == booking.task.step.hands }
  require now > Int.min_value(), bookings[at].slot.start == now, now < bookings[at].slot.end
  require usage.load(problem.tasks, layout.places, all_cooks, now - 1)
      + bookings[at].task.step.hands
    > count

  claim takes_over(bookings, at)

  cooks = bookings[at].slot.cooks
  load_is_booked(problem, layout, bookings, all_cooks, now - 1)
  loads.each_job_takes_a_cook(bookings, count, now - 1)
  prove loads.jobs_at(bookings, now - 1) == loads.booked_load(bookings, all_cooks, now - 1)
  if every cook in cooks { not loads.is_busy(bookings, cook, now - 1) } {
    loads.idle_cooks_add_up(bookings, cooks, count, now - 1)
  }

  if bookings.find_where(
    booking => rules.is_during(booking.slot, now - 1)
      and any cook in booking.slot.cooks { cooks.has(cook) }
  ) is some(job) {
    prove job != at
      and rules.is_during(bookings[at].slot, now)
      and not rules.is_during(bookings[job].slot, now)
  }
}

spec fn waits_for_cook(holdups: [Holdup], at: Int) -> Bool {
  any each in holdups { each.task == at and each.cause is :needs_cook(_) }
}

proof fn held_up_steps_start_apart(
  problem: Problem,
  layout: Layout,
  holdups: [Holdup],
  a: Int,
  b: Int,
) {
  require is_chain(problem, layout, holdups),
    0 <= a < layout.places.size,
    0 <= b < layout.places.size
  claim if a != b and waits_for_cook(holdups, a) and waits_for_cook(holdups, b) {
    layout.places[a].start != layout.places[b].start
  }
}

proof fn freed_cook_is_handed_over(
  before: [Booking],
  after: [Booking],
  free_at: [Time],
  now: Time,
  at: Int,
) {
  require gives_crew(before, after, at),
    says_when_free(before, free_at, now),
    after[at].slot.start > now
  require any cook in after[at].slot.cooks {
    cook < free_at.size and free_at[cook] == after[at].slot.start
  }

  claim takes_over(after, at)
}
