// Decides which steps' cards say NOW. The plan counts on a step that's running over to end at any
// moment, but that still has its cooks and oven, so the steps that are due may compete for the
// rest.
import ./marks
import ./meal { Booking, Kitchen, Slot, Task, Time }
import ./rules

// A step whose card says NOW. `at` is a position in the plan's bookings, and `job` has the cooks
// and the oven on the card.
pub data Call { at: Size, job: Booking }

// The cards that say NOW, and the steps that keep their ovens because their cards have said it. A
// step may be pushed back, and so lose its card, and still keep its oven.
pub data Calls { cards: List<Call> = [], kept: List<Size> = [] }

// The cooks and oven on a step's card, if that says NOW.
pub fn Calls.job_for(self, at: Size) -> Booking? { @cards.first_where(call => call.at == at)?.job }

fn underway(bookings: [Booking]) -> List<Booking> {
  bookings.filter(booking => booking.task.step.progress is :underway(_))
}

// The jobs on the other steps' cards.
fn Calls.rivals_of(self, at: Size) -> List<Booking> {
  @cards.filter(call => call.at != at).map(call => call.job)
}

// All that a step would have to begin beside, if the other cards were obeyed.
fn Calls.taken_from(self, bookings: [Booking], at: Size) -> List<Booking> {
  underway(bookings) + @rivals_of(at)
}

pub fn Calls.leave_too_few_cooks(self, kitchen: Kitchen, bookings: [Booking], at: Size) -> Bool {
  taken = @taken_from(bookings, at).sum(job => job.slot.cooks.size)
  taken + bookings[at].task.step.hands > kitchen.cooks.size
}

// A step's booking, with its cooks in order of preference: those on its card, or else the planned
// ones and then those who are on no card.
pub fn Calls.wanted_by(self, kitchen: Kitchen, bookings: [Booking], at: Size) -> Booking {
  claim result.task == bookings[at].task and result.slot.start == bookings[at].slot.start

  var wanted = copy bookings[at]
  if @job_for(at) is some(job) {
    wanted.slot.cooks = job.slot.cooks
  } else {
    called = @rivals_of(at).flat_map(job => job.slot.cooks)
    for cook in 0..kitchen.cooks.size {
      if not called.has(Size(cook)) { wanted.slot.cooks.push_unique(cook) }
    }
  }

  wanted
}

// An oven that has room for a step now. That's this one if it can be, or else one where the step
// wouldn't crowd out a card that says NOW.
pub fn Calls.oven_with_room(
  self,
  kitchen: Kitchen,
  bookings: [Booking],
  at: Size,
  preferred: Size?,
) -> Size? {
  heat = try bookings[at].task.step.heat
  (busy, taken) = (underway(bookings), @taken_from(bookings, at))
  ovens = marks.ovens_by_preference(kitchen, bookings[at].slot.oven)
    .filter(oven => marks.has_room(kitchen, busy, heat, oven))
  ovens.min_by(oven => (oven != preferred, not marks.has_room(kitchen, taken, heat, oven)))
}

// Each call is for a different step that's due, and they could all begin beside what's underway.
pub spec fn can_be_obeyed(kitchen: Kitchen, bookings: [Booking], calls: [Call], now: Time) -> Bool {
  busy = bookings.filter(booking => booking.task.step.progress is :underway(_))
  (every call in calls {
    is_ready(bookings, call.at, now) and bookings[call.at].task == call.job.task
  })
    and (every j in 0..calls.size {
      every i in 0..j { calls[i].at != calls[j].at }
    })
    and rules.can_all_begin(kitchen, busy, calls.map(call => call.job))
}

// The step is due, and the one ahead of it in its dish is done.
pub spec fn is_ready(bookings: [Booking], at: Int, now: Time) -> Bool {
  Booking { task, slot } = bookings.get(at) else return false
  not task.step.has_started()
    and slot.start <= now
    and (task.position == 0 or bookings.get(at - 1)?.task.step.progress is some(:done(_)))
}

// Each step that's called has the oven on its card. Nothing else has changed, nor any kept step.
pub spec fn are_moved_for(
  bookings: [Booking],
  moved: [Booking],
  calls: [Call],
  kept: [Size],
) -> Bool {
  moved.size == bookings.size
    and (every call in calls {
      call.at < moved.size and moved[call.at].slot.oven == call.job.slot.oven
    })
    and every at, booking in bookings {
      moved[at] == Booking { ..booking, slot: Slot { ..booking.slot, oven: moved[at].slot.oven } }
        and (moved[at].slot.oven == booking.slot.oven
          or (not kept.has(Size(at)) and any call in calls { call.at == at }))
    }
}

// The cards that say NOW next, given that these were saying it. `order` is the running order. A
// step that isn't kept may be called into an oven that's spare, so this also returns the bookings
// with that done.
pub fn Calls.choose(
  self,
  kitchen: Kitchen,
  bookings: [Booking],
  order: [Size],
  now: Time,
) -> (Calls, List<Booking>) {
  claim can_be_obeyed(kitchen, bookings, result.0.cards, now)
  claim are_moved_for(bookings, result.1, result.0.cards, @kept)
  claim (every at in @kept { result.0.kept.has(at) })
    and every call in result.0.cards { result.0.kept.has(call.at) }
  claim every at in result.0.kept {
    @kept.has(at) or any call in result.0.cards { call.at == at }
  }

  claim if rules.keeps_the_kitchen_safe(kitchen, bookings) {
    rules.keeps_the_kitchen_safe(kitchen, result.1)
  }

  ready = order.filter(at => {
    Booking { task, slot } = bookings[at]
    is_in_turn = task.position == 0 or bookings[at - 1].task.step.progress is :done(_)
    not task.step.has_started() and slot.start <= now and is_in_turn
  })

  // Those that already say NOW go first. Among them, and then among the rest, a step that can have
  // its own cooks and oven goes before any that needs others.
  var calls = List<Call>(), busy = underway(bookings), moved = copy bookings
  for (is_for_any, may_take_others) in [
    (false, false),
    (false, true),
    (true, false),
    (true, true),
  ] {
    invariant can_be_obeyed(kitchen, bookings, calls, now)
    invariant busy == underway(bookings) + calls.map(call => call.job)

    for at in ready {
      invariant can_be_obeyed(kitchen, bookings, calls, now)
      invariant busy == underway(bookings) + calls.map(call => call.job)
      invariant are_moved_for(bookings, moved, calls, @kept)
      invariant if rules.keeps_the_kitchen_safe(kitchen, bookings) {
        rules.keeps_the_kitchen_safe(kitchen, moved)
      }

      was = @cards.first_where(call => call.at == at)
      if (was is none and not is_for_any) or calls.any(call => call.at == at) { continue }

      var wanted = copy bookings[at]
      if was is some(call) { wanted.slot.cooks = call.job.slot.cooks }
      job = find_room(kitchen, busy, wanted) else continue
      if job.slot != wanted.slot and not may_take_others { continue }

      if job.slot.oven != wanted.slot.oven
          and (@kept.has(at) or not try_to_move(kitchen, edit moved, at, job.slot.oven)) {
        continue
      }

      proof rules.one_more_can_begin(kitchen, underway(bookings), calls.map(call => call.job), job)
      busy.push(job)
      calls.push(Call { at, job })
    }
  }

  var kept = copy @kept
  for call in calls { kept.push_unique(call.at) }
  (Calls { cards: calls, kept }, moved)
}

// The step with the cooks and oven that it wants, or with others if those are busy.
fn find_room(kitchen: Kitchen, busy: [Booking], wanted: Booking) -> Booking? {
  claim if result is some(job) {
    job.task == wanted.task and rules.can_all_begin(kitchen, busy, [job])
  }

  Booking { task, slot } = wanted
  cooks = try marks.find_cooks(kitchen, busy, task.step.hands, slot.cooks)
  heat = task.step.heat else return Booking { task, slot: Slot { ..slot, cooks, oven: none } }
  oven = try marks.ovens_by_preference(kitchen, slot.oven)
    .first_where(each => marks.has_room(kitchen, busy, heat, each))
  Booking { task, slot: Slot { ..slot, cooks, oven } }
}

// Gives a step this oven for its planned time, if that leaves every other where it is.
fn try_to_move(kitchen: Kitchen, edit bookings: List<Booking>, at: Size, oven: Size?) -> Bool {
  claim at < bookings.size
    and if result {
      was = (old bookings)[at]
      bookings
          == (old bookings).with_item_at(at, Booking { ..was, slot: Slot { ..was.slot, oven } })
        and rules.keeps_the_kitchen_safe(kitchen, bookings)
    } else {
      bookings == old bookings
    }

  planned = replace(edit bookings[at].slot.oven, oven)
  if rules.is_safe(kitchen, bookings) { return true }
  bookings[at].slot.oven = planned
  false
}

// Lets a step that has been marked take any oven again, and so too those that its start leaves no
// room for. `marked` is the step as it now stands, and `bookings` are from before the mark.
pub fn Calls.release(edit self, kitchen: Kitchen, bookings: [Booking], at: Size, marked: Task) {
  claim every other in @kept { other != at and (old @kept).has(other) }
  claim every other in old @kept {
    other == at
      or @kept.has(other)
      or (not bookings[at].task.step.has_started()
        and marked.step.progress is :underway(slot)
        and bookings.get(other)?.slot.oven == slot.oven)
  }

  @kept.retain(other => other != at)
  if not bookings[at].task.step.has_started() and marked.step.progress is :underway(slot) {
    crowded = @crowded_out(kitchen, bookings, Booking { task: marked, slot })
    @kept.retain(other => not crowded.has(other))
  }
}

// Those of the kept steps that a start leaves no room for. If there's room for only some of the
// cards that say NOW, the first in the running order have it.
fn Calls.crowded_out(self, kitchen: Kitchen, bookings: [Booking], started: Booking) -> List<Size> {
  claim every at in result {
    at < bookings.size
      and started.slot.oven is not none
      and bookings[at].slot.oven == started.slot.oven
  }

  oven = started.slot.oven else return []
  busy = underway(bookings) + [started]
  var crowded = List<Size>(), taken = copy busy
  for at in @kept.filter(each => bookings[each].slot.oven == oven).sorted() {
    heat = bookings[at].task.step.heat else panic("it has an oven")
    is_called = @cards.any(call => call.at == at)
    if not marks.has_room(kitchen, if is_called { taken[..] } else { busy[..] }, heat, oven) {
      crowded.push(at)
    } else if is_called {
      taken.push(bookings[at])
    }
  }

  crowded
}
