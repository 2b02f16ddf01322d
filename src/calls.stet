// Decides which steps' cards say NOW. The plan counts on a step that's running over to end at any
// moment, but that still has its cooks and oven, so the steps that are due may compete for the
// rest.
import ./marks
import ./meal { Booking, Kitchen, Slot, Time }
import ./rules

// A step whose card says NOW. `at` is a position in the plan's bookings, and `job` has the cooks
// and the oven on the card.
pub data Call { at: Size, job: Booking }

pub fn underway(bookings: [Booking]) -> List<Booking> {
  bookings.filter(booking => booking.task.step.progress is :underway(_))
}

// Each call is for a different step that's due, and they could all begin beside what's underway.
pub spec fn can_be_obeyed(kitchen: Kitchen, bookings: [Booking], calls: [Call], now: Time) -> Bool {
  busy = bookings.filter(booking => booking.task.step.progress is :underway(_))
  (every call in calls {
    is_ready(bookings, call.at, now) and bookings[call.at].task == call.job.task
  })
    and (every j in 0..calls.size {
      every i in 0..j { calls[i].at != calls[j].at }
    })
    and rules.can_all_begin(kitchen, busy, calls.map(call => call.job))
}

// The step is due, and the one ahead of it in its dish is done.
pub spec fn is_ready(bookings: [Booking], at: Int, now: Time) -> Bool {
  Booking { task, slot } = bookings.get(at) else return false
  not task.step.has_started()
    and slot.start <= now
    and (task.position == 0 or bookings.get(at - 1)?.task.step.progress is some(:done(_)))
}

// `order` is the running order, and `earlier` has the calls that the cards were making.
pub fn choose(
  kitchen: Kitchen,
  bookings: [Booking],
  order: [Size],
  earlier: [Call],
  now: Time,
) -> List<Call> {
  claim can_be_obeyed(kitchen, bookings, result, now)

  ready = order.filter(at => {
    Booking { task, slot } = bookings[at]
    is_in_turn = task.position == 0 or bookings[at - 1].task.step.progress is :done(_)
    not task.step.has_started() and slot.start <= now and is_in_turn
  })

  // Those that already say NOW go first. Among them, and then among the rest, a step that can have
  // its own cooks and oven goes before any that needs others.
  var calls = List<Call>(), busy = underway(bookings)
  for (is_for_any, may_take_others) in [
    (false, false),
    (false, true),
    (true, false),
    (true, true),
  ] {
    invariant can_be_obeyed(kitchen, bookings, calls, now)
    invariant busy == underway(bookings) + calls.map(call => call.job)

    for at in ready {
      invariant can_be_obeyed(kitchen, bookings, calls, now)
      invariant busy == underway(bookings) + calls.map(call => call.job)

      was = earlier.first_where(call => call.at == at)
      if (was is none and not is_for_any) or calls.any(call => call.at == at) { continue }

      var wanted = copy bookings[at]
      if was is some(call) { wanted.slot.cooks = call.job.slot.cooks }
      job = find_room(kitchen, busy, wanted) else continue
      if job.slot != wanted.slot and not may_take_others { continue }

      if job.slot.oven is some(oven)
          and oven != wanted.slot.oven
          and not can_spare(kitchen, bookings, calls, at, oven) {
        continue
      }

      proof rules.one_more_can_begin(kitchen, underway(bookings), calls.map(call => call.job), job)
      busy.push(job)
      calls.push(Call { at, job })
    }
  }

  calls
}

// The step with the cooks and oven that it wants, or with others if those are busy.
fn find_room(kitchen: Kitchen, busy: [Booking], wanted: Booking) -> Booking? {
  claim if result is some(job) {
    job.task == wanted.task and rules.can_all_begin(kitchen, busy, [job])
  }

  Booking { task, slot } = wanted
  cooks = try marks.find_cooks(kitchen, busy, task.step.hands, slot.cooks)
  heat = task.step.heat else return Booking { task, slot: Slot { ..slot, cooks, oven: none } }
  oven = try marks.ovens_by_preference(kitchen, slot.oven)
    .first_where(each => marks.has_room(kitchen, busy, heat, each))
  Booking { task, slot: Slot { ..slot, cooks, oven } }
}

// Whether a step could take this oven, once the calls have theirs, and leave every other where it
// is.
fn can_spare(kitchen: Kitchen, bookings: [Booking], calls: [Call], at: Size, oven: Size) -> Bool {
  var moved = copy bookings
  for call in calls { moved[call.at].slot.oven = call.job.slot.oven }
  moved[at].slot.oven = oven
  rules.is_safe(kitchen, moved)
}
