// The times that an earlier plan had, from which a meal can carry on. They may no longer suit the
// meal, so they're only a suggestion, and any schedule gives a layout that keeps the rules.
import json { Json }
import ../meal { Booking, Slot, Task, Time, is_on_calendar }
import ./layout { Problem, Strategy }
import ./soundness { is_valid_order }

// `dishes` has a slot for each step of each dish, as things stood at `as_of`. `served_at` has when
// each dish was to be served, which still means the same after the courses are edited. If it lacks
// a dish, as in a file from before there were courses, that was to be served at `serve_at`.
pub data Schedule {
  as_of: Time,
  serve_at: Time,
  dishes: List<List<Slot>>,
  served_at: List<Time> = [],
}

pub Schedule is Json { is_saved = true }

pub fn Schedule.has_possible_times(self) -> Bool {
  is_on_calendar(@as_of)
    and is_on_calendar(@serve_at)
    and @served_at.all(is_on_calendar)
    and @dishes.all(slots => slots.all(slot => is_on_calendar(slot.start)))
}

pub fn Schedule.remove_dish(edit self, dish: Size) {
  _ = @dishes.remove(dish)
  _ = @served_at.remove(dish)
}

// For each dish, how much later it's now asked for than it was to be served.
pub fn Schedule.slips(self, problem: Problem) -> List<Int> {
  dishes = problem.meal.dishes
  List.filled_by(dishes.size, at => {
    max(problem.asked_times[dishes[at].course] - (@served_at.get(at) else @serve_at), 0)
  })
}

// Where each task would like to be, and the strategy that takes them in that order.
pub fn Schedule.suggest(self, problem: Problem) -> (List<Booking>, Strategy) {
  claim is_valid_order(problem.tasks, result.1.order)

  var bookings = List<Booking>()
  for done, task in problem.tasks {
    invariant bookings.size == done and every j in 0..done {
      bookings[j].task == problem.tasks[j] and every i in 0..j {
        if problem.tasks[i].dish == problem.tasks[j].dish {
          bookings[i].slot.start <= bookings[j].slot.start
        }
      }
    }

    var slot = @slot_for(problem, task)
    if bookings.last() is some(previous) and previous.task.dish == task.dish {
      slot.start = max(slot.start, previous.slot.start)
    }

    bookings.push(Booking { task, slot })
  }

  var order = List.filled_by(bookings.size, at => Size(at))
  order.retain(at => not problem.tasks[at].step.has_started())
  strategy = Strategy {
    order: order.sorted_by(at => (bookings[at].slot.start, at)),
    ovens: bookings.map(booking => booking.slot.oven),
    cushions: List.filled(problem.meal.dishes.size, true),
  }

  (bookings, strategy)
}

// A step keeps its oven only if that's still there, and large enough.
fn Schedule.slot_for(self, problem: Problem, task: Task) -> Slot {
  slot = @dishes.get(task.dish)?.get(task.position)
    else return Slot { start: problem.now, end: problem.now }
  fits = (slot.oven, task.step.heat) is (some(oven), some(heat))
    and problem.meal.kitchen.ovens.get(oven) is some(racks)
    and racks >= heat.racks
  if fits { slot } else { Slot { ..slot, oven: none } }
}
