// Gives the steps of a layout to named cooks.
part proofs/crew

import ../loads { all_cooks }
import ../marks
import ../meal { Booking, Slot, Time }
import ../rules
import ./delays
import ./holdup { Holdup, is_chain }
import ./layout { Layout, Problem }
import ./soundness { is_finished }
import ./usage

// The bookings are the problem's tasks, at the layout's places. One that has started keeps its
// cooks.
pub spec fn follows_layout(problem: Problem, layout: Layout, bookings: [Booking]) -> Bool {
  bookings.size == problem.tasks.size
    and every at in 0..bookings.size { is_booked_as_laid_out(problem, layout, bookings[at], at) }
}

spec fn is_booked_as_laid_out(problem: Problem, layout: Layout, booking: Booking, at: Int) -> Bool {
  slot = booking.slot
  problem.tasks.get(at) == booking.task
    and layout.places.get(at) is some(place)
    and slot.start == place.start
    and slot.end == place.end
    and slot.oven == place.oven
    and if booking.task.step.progress is :underway(marked) | :done(marked) {
      slot.cooks == marked.cooks
    }
}

// One of the step's cooks comes straight from another job.
pub spec fn takes_over(bookings: [Booking], at: Int) -> Bool {
  0 <= at < bookings.size and any before in bookings {
    before.slot.end == bookings[at].slot.start
      and any cook in before.slot.cooks { bookings[at].slot.cooks.has(cook) }
  }
}

// The layout never needs more cooks at once than there are, so going through the steps by their
// starts always finds enough who are free. `previous` is the plan that this one replaces, or empty.
pub fn assign(
  problem: Problem,
  layout: Layout,
  holdups: [Holdup],
  previous: [Booking],
) -> List<Booking> {
  proved require is_finished(problem, layout) and is_chain(problem, layout, holdups)
  claim follows_layout(problem, layout, result) and rules.no_cook_is_double_booked(result)
  claim every booking in result {
    booking.slot.cooks.size == booking.task.step.hands
      and loads.are_different_cooks(booking.slot.cooks, problem.meal.kitchen.cooks.size)
  }

  claim every each in holdups {
    if each.cause is :needs_cook(_) { takes_over(result, each.task) }
  }

  var bookings = with_marked_crews(problem, layout)
  var free_at = free_times(bookings, problem.meal.kitchen.cooks.size, problem.now)
  held_up = waiting_for_cooks(holdups)
  order = turns(problem, layout, held_up)
  proof marked_crews_fit(problem, layout, bookings)
  prove every at in order {
    problem.now <= layout.places[at].start < layout.places[at].end
  }

  for turn, at in order {
    invariant is_partly_crewed(problem, layout, bookings)

    // Jobs are given out by their starts, so a cook who isn't free yet is busy as this one starts.
    invariant free_at.size == problem.meal.kitchen.cooks.size
      and says_when_free(bookings, free_at, problem.now)
    invariant every i in 0..order.size {
      bookings[order[i]].slot.cooks.size
        == if i < turn { problem.tasks[order[i]].step.hands } else { 0 }
    }

    invariant every i in 0..turn {
      if held_up.has(order[i]) and layout.places[order[i]].start > problem.now {
        takes_over(bookings, order[i])
      }
    }

    task = problem.tasks[at]
    place = layout.places[at]
    spec before = bookings
    spec was_free = free_at
    prove every other in 0..before.size {
      if before[other].slot.cooks.size > 0 {
        before[other].slot.start <= problem.now or any i in 0..turn { order[i] == other }
      }
    }

    proof enough_cooks_are_free(problem, layout, before, was_free, at)
    prove if held_up.has(at) and place.start > problem.now {
      task.step.hands > 0 and any cook in 0..free_at.size { free_at[cook] == place.start }
    } by {
      prove every i in 0..turn { layout.places[order[i]].start < place.start } by {
        held_up_steps_start_apart(problem, layout, holdups, order[i], at)
      }

      prove is_crewed_up_to(before, place.start - 1)
      if holdups.first_where(each => each.task == at and each.cause is :needs_cook(_)) is some(each)
          and each.cause is :needs_cook(holder) {
        prove holdup.is_real(problem, layout, each)
        a_cook_comes_free(problem, layout, before, was_free, place.start, holder)
      }
    }

    earlier = bookings[at - task.position..at]
    cooks =
      choose(free_at, place.start, task.step.hands, held_up.has(at), previous.get(at), earlier)
    for done, cook in cooks {
      invariant free_at.size == was_free.size and every each in 0..free_at.size {
        free_at[each]
          == if loads.is_among(each, cooks[..done]) { place.end } else { was_free[each] }
      }

      free_at[cook] = place.end
    }

    bookings[at].slot.cooks = cooks
    prove gives_crew(before, bookings, at)
    proof giving_free_cooks_is_safe(problem, layout, before, bookings, was_free, free_at, at)

    proof if held_up.has(at) and place.start > problem.now {
      freed_cook_is_handed_over(before, bookings, was_free, problem.now, at)
    }
  }

  prove every at in 0..bookings.size {
    bookings[at].slot.cooks.size == bookings[at].task.step.hands
  }

  prove every each in holdups {
    if each.cause is :needs_cook(_) { takes_over(bookings, each.task) }
  } by {
    prove holdup.is_real(problem, layout, each) and held_up.has(each.task) and order.has(each.task)
    if layout.places[each.task].start == problem.now {
      due_step_takes_over(problem, layout, bookings, each.task)
    }
  }

  bookings
}

// Books every task at its place. Only those that have started have cooks yet.
fn with_marked_crews(problem: Problem, layout: Layout) -> List<Booking> {
  proved require is_finished(problem, layout)
  claim follows_layout(problem, layout, result) and has_marked_crews(problem, result)

  var bookings = List<Booking>()
  for at, task in problem.tasks {
    invariant bookings.size == at and has_marked_crews(problem, bookings)
    invariant every i in 0..at { is_booked_as_laid_out(problem, layout, bookings[i], i) }

    place = layout.places[at]
    planned = Slot { start: place.start, end: place.end, oven: place.oven }
    bookings.push(Booking { task, slot: marks.recorded_slot(task.step, problem.now) else planned })
  }

  bookings
}

// When each cook is next free.
fn free_times(bookings: [Booking], count: Size, now: Time) -> List<Time> {
  claim result.size == count and says_when_free(bookings, result, now)

  var free_at = List.filled(count, now)
  for booking in bookings {
    for cook in booking.slot.cooks { free_at[cook] = max(free_at[cook], booking.slot.end) }
  }

  free_at
}

fn waiting_for_cooks(holdups: [Holdup]) -> Set<Size> {
  claim every at: Size { result.has(at) == waits_for_cook(holdups, at) }

  Set.of(holdups.filter(each => each.cause is :needs_cook(_)).map(each => each.task))
}

// The unstarted tasks, in the order that they choose cooks. A step that's said to wait for a cook
// has to be seen to get one who has just come free, so it chooses ahead of any that start with it.
fn turns(problem: Problem, layout: Layout, held_up: Set<Size>) -> List<Size> {
  proved require layout.places.size == problem.tasks.size
  claim every at in result {
    at < problem.tasks.size and not problem.tasks[at].step.has_started()
  }

  claim every at in 0..problem.tasks.size {
    problem.tasks[at].step.has_started() or any each in result { each == at }
  }

  claim every j in 0..result.size {
    every i in 0..j {
      (a, b) = (layout.places[result[i]].start, layout.places[result[j]].start)
      result[i] != result[j]
        and (a < b or (a == b and (held_up.has(result[i]) or not held_up.has(result[j]))))
    }
  }

  var waiting = List.filled_by(problem.tasks.size, at => Size(at))
  waiting.retain(at => not problem.tasks[at].step.has_started())
  waiting.sorted_by(at => (layout.places[at].start, not held_up.has(at)))
}

// Chooses from the cooks who are free. `was` is the step's booking in the plan before this one,
// and `earlier` has the steps before it in its dish.
fn choose(
  free_at: [Time],
  start: Time,
  hands: Size,
  is_held_up: Bool,
  was: read Booking?,
  earlier: [Booking],
) -> List<Size> {
  claim loads.are_different_cooks(result, free_at.size)
    and every cook in result { free_at[cook] <= start }
  claim result.size == min(hands, range_list(0, free_at.size).count(cook => free_at[cook] <= start))
  claim if is_held_up and hands > 0 and (any cook in 0..free_at.size { free_at[cook] == start }) {
    any cook in result { free_at[cook] == start }
  }

  var cooks = List.filled_by(free_at.size, cook => Size(cook))
  cooks.retain(cook => free_at[cook] <= start)
  prove every cook in 0..free_at.size {
    if free_at[cook] == start { cooks.has(Size(cook)) }
  }

  // A step that's held up takes one who has just come free. Otherwise cooks keep the jobs that they
  // were expecting, and then the dishes that they've worked on. After that, whoever has rested
  // longest goes first.
  cooks.sort_by(cook => {
    is_awaited = is_held_up and free_at[cook] == start
    expected_it = was is some(booking) and booking.slot.cooks.has(cook)
    knows_dish = earlier.any(booking => booking.slot.cooks.has(cook))
    (not is_awaited, not expected_it, not knows_dish, free_at[cook])
  })

  prove loads.are_different_cooks(cooks, free_at.size)
  prove if is_held_up and (any cook in 0..free_at.size { free_at[cook] == start }) {
    cooks.size > 0 and free_at[cooks[0]] == start
  }

  cooks.truncate(hands)
  cooks.sorted()
}
