// Why marks that pass the check at one instant fit the kitchen at every other.
part of marks

// The bookings are the steps that have started, as they stand at this time.
spec fn records(tasks: [Task], bookings: [Booking], now: Time) -> Bool {
  (every task in tasks {
    if recorded_slot(task.step, now) is some(slot) {
      any booking in bookings { booking.task == task and booking.slot == slot }
    }
  })
    and every resource: Int {
      every time: Int {
        if time < now {
          loads.booked_load(bookings, resource, time)
            == tasks.sum(task => held_share(task.step, resource, time))
        }
      }
    }
}

spec fn has_passed(meal: Meal, tasks: [Task], bookings: [Booking], now: Time) -> Bool {
  lists_the_steps(meal, tasks)
    and records(tasks, bookings, now)
    and (every task in tasks {
      if marked_at(task.step) is some(time) { time < now }
    })
    and rules.no_cook_is_double_booked(bookings)
    and rules.no_oven_has_two_temperatures(bookings)
    and rules.no_oven_is_overfilled(meal.kitchen, bookings)
    and rules.steps_are_in_order(bookings)
    and every booking in bookings { rules.has_what_it_needs(meal.kitchen, booking) }
}

proof fn safe_marks_are_consistent(meal: Meal, tasks: [Task], bookings: [Booking], now: Time) {
  require now > 0,
    has_passed(meal, tasks, bookings, now),
    tasks.map(task => task.step) == meal.steps()
  require every dish in meal.dishes { could_be_marked(dish) }
  claim are_consistent(meal)

  steps = meal.steps()
  prove every at in 0..tasks.size { is_well_marked(meal.kitchen, tasks[at].step) }
  prove every i in 0..tasks.size {
    every j in 0..tasks.size {
      every time: Int { i == j or can_overlap(tasks[i].step, tasks[j].step, time) }
    }
  } by {
    safe_marks_can_overlap(meal, tasks, bookings, now, i, j, time)
  }

  prove every resource in all_cooks..meal.kitchen.ovens.size {
    every time: Int {
      steps.sum(step => held_share(step, resource, time)) <= loads.capacity(meal.kitchen, resource)
    }
  } by {
    checked = min(time, now - 1)
    loads.safe_bookings_fit(meal.kitchen, bookings, resource, checked)
    sum_same(
      tasks,
      task => held_share(task.step, resource, time),
      task => held_share(task.step, resource, checked),
    )
  }
}

// Nothing changes after the last mark, so a later clash would have been seen then.
proof fn safe_marks_can_overlap(
  meal: Meal,
  tasks: [Task],
  bookings: [Booking],
  now: Time,
  i: Int,
  j: Int,
  time: Time,
) {
  require now > 0,
    has_passed(meal, tasks, bookings, now),
    0 <= i < tasks.size,
    0 <= j < tasks.size,
    i != j
  claim can_overlap(tasks[i].step, tasks[j].step, time)

  (a, b) = (position_in(bookings, tasks[i], now), position_in(bookings, tasks[j], now))
  if held_slot(tasks[i].step, time) is not none and held_slot(tasks[j].step, time) is not none {
    prove rules.is_during(bookings[a].slot, min(time, now - 1))
      and rules.is_during(bookings[b].slot, min(time, now - 1))
  }
}

spec fn position_in(bookings: [Booking], task: Task, now: Time) -> Int {
  bookings.find_where(
    booking => booking.task == task and booking.slot == recorded_slot(task.step, now)
  ) else -1
}
