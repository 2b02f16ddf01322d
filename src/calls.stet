// Decides which steps' cards say NOW. The plan counts on a step that's running over to end at any
// moment, but that still has its cooks and oven, so the steps that are due may compete for the
// rest.
import ./marks
import ./meal { Booking, Kitchen, Slot, Time }
import ./rules

// A step whose card says NOW. `at` is a position in the plan's bookings, and `job` has the cooks
// and the oven on the card.
pub data Call { at: Size, job: Booking }

pub fn underway(bookings: [Booking]) -> List<Booking> {
  bookings.filter(booking => booking.task.step.progress is :underway(_))
}

// Each call is for a different step that's due, and they could all begin beside what's underway.
pub spec fn can_be_obeyed(kitchen: Kitchen, bookings: [Booking], calls: [Call], now: Time) -> Bool {
  busy = bookings.filter(booking => booking.task.step.progress is :underway(_))
  (every call in calls {
    is_ready(bookings, call.at, now) and bookings[call.at].task == call.job.task
  })
    and (every j in 0..calls.size {
      every i in 0..j { calls[i].at != calls[j].at }
    })
    and rules.can_all_begin(kitchen, busy, calls.map(call => call.job))
}

// The step is due, and the one ahead of it in its dish is done.
pub spec fn is_ready(bookings: [Booking], at: Int, now: Time) -> Bool {
  Booking { task, slot } = bookings.get(at) else return false
  not task.step.has_started()
    and slot.start <= now
    and (task.position == 0 or bookings.get(at - 1)?.task.step.progress is some(:done(_)))
}

// Each step that's called has the oven on its card. Nothing else has changed, nor any kept step.
pub spec fn are_moved_for(
  bookings: [Booking],
  moved: [Booking],
  calls: [Call],
  kept: [Size],
) -> Bool {
  moved.size == bookings.size
    and (every call in calls {
      call.at < moved.size and moved[call.at].slot.oven == call.job.slot.oven
    })
    and every at, booking in bookings {
      moved[at] == Booking { ..booking, slot: Slot { ..booking.slot, oven: moved[at].slot.oven } }
        and (moved[at].slot.oven == booking.slot.oven
          or (not kept.has(Size(at)) and any call in calls { call.at == at }))
    }
}

// `order` is the running order, `earlier` has the calls that the cards were making, and the steps
// in `kept` can't change ovens. Another may be called into an oven that's spare, so this also
// returns the bookings with that done.
pub fn choose(
  kitchen: Kitchen,
  bookings: [Booking],
  order: [Size],
  earlier: [Call],
  kept: [Size],
  now: Time,
) -> (List<Call>, List<Booking>) {
  claim can_be_obeyed(kitchen, bookings, result.0, now)
  claim are_moved_for(bookings, result.1, result.0, kept)
  claim if rules.keeps_the_kitchen_safe(kitchen, bookings) {
    rules.keeps_the_kitchen_safe(kitchen, result.1)
  }

  ready = order.filter(at => {
    Booking { task, slot } = bookings[at]
    is_in_turn = task.position == 0 or bookings[at - 1].task.step.progress is :done(_)
    not task.step.has_started() and slot.start <= now and is_in_turn
  })

  // Those that already say NOW go first. Among them, and then among the rest, a step that can have
  // its own cooks and oven goes before any that needs others.
  var calls = List<Call>(), busy = underway(bookings), moved = copy bookings
  for (is_for_any, may_take_others) in [
    (false, false),
    (false, true),
    (true, false),
    (true, true),
  ] {
    invariant can_be_obeyed(kitchen, bookings, calls, now)
    invariant busy == underway(bookings) + calls.map(call => call.job)

    for at in ready {
      invariant can_be_obeyed(kitchen, bookings, calls, now)
      invariant busy == underway(bookings) + calls.map(call => call.job)
      invariant are_moved_for(bookings, moved, calls, kept)
      invariant if rules.keeps_the_kitchen_safe(kitchen, bookings) {
        rules.keeps_the_kitchen_safe(kitchen, moved)
      }

      was = earlier.first_where(call => call.at == at)
      if (was is none and not is_for_any) or calls.any(call => call.at == at) { continue }

      var wanted = copy bookings[at]
      if was is some(call) { wanted.slot.cooks = call.job.slot.cooks }
      job = find_room(kitchen, busy, wanted) else continue
      if job.slot != wanted.slot and not may_take_others { continue }

      if job.slot.oven != wanted.slot.oven
          and (kept.has(at) or not try_to_move(kitchen, edit moved, at, job.slot.oven)) {
        continue
      }

      proof rules.one_more_can_begin(kitchen, underway(bookings), calls.map(call => call.job), job)
      busy.push(job)
      calls.push(Call { at, job })
    }
  }

  (calls, moved)
}

// The step with the cooks and oven that it wants, or with others if those are busy.
fn find_room(kitchen: Kitchen, busy: [Booking], wanted: Booking) -> Booking? {
  claim if result is some(job) {
    job.task == wanted.task and rules.can_all_begin(kitchen, busy, [job])
  }

  Booking { task, slot } = wanted
  cooks = try marks.find_cooks(kitchen, busy, task.step.hands, slot.cooks)
  heat = task.step.heat else return Booking { task, slot: Slot { ..slot, cooks, oven: none } }
  oven = try marks.ovens_by_preference(kitchen, slot.oven)
    .first_where(each => marks.has_room(kitchen, busy, heat, each))
  Booking { task, slot: Slot { ..slot, cooks, oven } }
}

// Gives a step this oven for its planned time, if that leaves every other where it is.
fn try_to_move(kitchen: Kitchen, edit bookings: List<Booking>, at: Size, oven: Size?) -> Bool {
  claim at < bookings.size
    and if result {
      was = (old bookings)[at]
      bookings
          == (old bookings).with_item_at(at, Booking { ..was, slot: Slot { ..was.slot, oven } })
        and rules.keeps_the_kitchen_safe(kitchen, bookings)
    } else {
      bookings == old bookings
    }

  planned = replace(edit bookings[at].slot.oven, oven)
  if rules.is_safe(kitchen, bookings) { return true }
  bookings[at].slot.oven = planned
  false
}

// Those of the `kept` steps that a start leaves no room for. If there's room for only some of the
// cards that say NOW, the first in the running order have it.
pub fn crowded_out(
  kitchen: Kitchen,
  bookings: [Booking],
  calls: [Call],
  kept: [Size],
  started: Booking,
) -> List<Size> {
  claim every at in result {
    at < bookings.size
      and started.slot.oven is not none
      and bookings[at].slot.oven == started.slot.oven
  }

  oven = started.slot.oven else return []
  busy = underway(bookings) + [started]
  var crowded = List<Size>(), taken = copy busy
  for at in kept.filter(each => bookings[each].slot.oven == oven).sorted() {
    heat = bookings[at].task.step.heat else panic("it has an oven")
    is_called = calls.any(call => call.at == at)
    if not marks.has_room(kitchen, if is_called { taken[..] } else { busy[..] }, heat, oven) {
      crowded.push(at)
    } else if is_called {
      taken.push(bookings[at])
    }
  }

  crowded
}
