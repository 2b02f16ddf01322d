// Decides which steps' cards say NOW. The plan counts on a step that's running over to end at any
// moment, but that still has its cooks and oven, so the steps that are due may compete for the
// rest.
import ./meal { Booking, Kitchen, Slot, Task, Time }
import ./planner/layout { Layout, Problem, Strategy }
import ./planner/search
import ./planner/soundness { is_valid_order }
import ./room
import ./rules

// A step whose card says NOW. `at` is a position in the plan's bookings, and `job` has the cooks
// and the oven on the card.
pub data Call { at: Size, job: Booking }

// The cards that say NOW, and the steps that keep their ovens because their cards have said it. A
// step may be pushed back, and so lose its card, and still keep its oven.
pub data Calls { cards: List<Call> = [], kept: List<Size> = [] }

pub fn Calls.steps(self) -> List<Size> { @cards.map(call => call.at) }

// The cooks and oven on a step's card, if that says NOW.
pub fn Calls.job_for(self, at: Size) -> Booking? { @cards.first_where(call => call.at == at)?.job }

fn underway(bookings: [Booking]) -> List<Booking> {
  bookings.filter(booking => booking.task.step.progress is :underway(_))
}

// The jobs on the other steps' cards.
fn Calls.rivals_of(self, at: Size) -> List<Booking> {
  @cards.filter(call => call.at != at).map(call => call.job)
}

// All that a step would have to begin beside, if the other cards were obeyed.
fn Calls.taken_from(self, bookings: [Booking], at: Size) -> List<Booking> {
  underway(bookings) + @rivals_of(at)
}

pub fn Calls.leave_too_few_cooks(self, kitchen: Kitchen, bookings: [Booking], at: Size) -> Bool {
  taken = @taken_from(bookings, at).sum(job => job.slot.cooks.size)
  taken + bookings[at].task.step.hands > kitchen.cooks.size
}

// A step's booking, with its cooks in order of preference: those on its card, or else the planned
// ones and then those who are on no card.
pub fn Calls.wanted_by(self, kitchen: Kitchen, bookings: [Booking], at: Size) -> Booking {
  claim result.task == bookings[at].task and result.slot.start == bookings[at].slot.start

  var wanted = copy bookings[at]
  if @job_for(at) is some(job) {
    wanted.slot.cooks = job.slot.cooks
  } else {
    called = @rivals_of(at).flat_map(job => job.slot.cooks)
    for cook in 0..kitchen.cooks.size {
      if not called.has(Size(cook)) { wanted.slot.cooks.push_unique(cook) }
    }
  }

  wanted
}

// The oven that `s` would take. That's the one that the screen has named, if it has room, or else
// one that no other card needs, or else any with room.
pub fn Calls.oven_to_start(
  self,
  kitchen: Kitchen,
  bookings: [Booking],
  at: Size,
  named: Size?,
) -> Size? {
  (heat, planned) = (try bookings[at].task.step.heat, bookings[at].slot.oven)
  busy = underway(bookings)
  if named is some(oven) and room.has_room(kitchen, busy, heat, oven) { return oven }
  room.find_oven(kitchen, @taken_from(bookings, at), heat, planned)
    else room.find_oven(kitchen, busy, heat, planned)
}

// Each call is for a different step that's due, and they could all begin beside what's underway.
pub spec fn can_be_obeyed(kitchen: Kitchen, bookings: [Booking], calls: [Call], now: Time) -> Bool {
  busy = bookings.filter(booking => booking.task.step.progress is :underway(_))
  (every call in calls {
    is_ready(bookings, call.at, now) and bookings[call.at].task == call.job.task
  })
    and (every j in 0..calls.size {
      every i in 0..j { calls[i].at != calls[j].at }
    })
    and rules.can_all_begin(kitchen, busy, calls.map(call => call.job))
}

// The step is due, and the one ahead of it in its dish is done.
pub spec fn is_ready(bookings: [Booking], at: Int, now: Time) -> Bool {
  Booking { task, slot } = bookings.get(at) else return false
  not task.step.has_started()
    and slot.start <= now
    and (task.position == 0 or bookings.get(at - 1)?.task.step.progress is some(:done(_)))
}

// No step that's kept is called into another oven.
pub spec fn Calls.are_in_kept_ovens(self, bookings: [Booking], cards: [Call]) -> Bool {
  every call in cards {
    if @kept.has(call.at) { call.job.slot.oven == bookings.get(call.at)?.slot.oven }
  }
}

// The order of precedence. Steps that already say NOW go first. Among them, and then among the
// rest, one that can have its own cooks and oven goes before any that needs others. Each round
// takes the steps in the running order.
table Round           | is_open_to_all: Bool | may_take_others: Bool {
  called_with_its_own | false                | false
  called_with_others  | false                | true
  any_with_its_own    | true                 | false
  any_with_others     | true                 | true
}

// The cards that say NOW next, given that these were saying it. `order` is the running order. A
// step that isn't kept may be called into another oven, if that leaves every other step where it
// is.
pub fn Calls.choose(
  self,
  kitchen: Kitchen,
  bookings: [Booking],
  order: [Size],
  now: Time,
) -> Calls {
  claim can_be_obeyed(kitchen, bookings, result.cards, now)
  claim leave_the_plan_safe(kitchen, bookings, result.cards)
  claim @are_in_kept_ovens(bookings, result.cards)

  // Those that are called are kept from now on.
  claim every at in @kept { result.kept.has(at) }
  claim every call in result.cards { result.kept.has(call.at) }
  claim every at in result.kept {
    @kept.has(at) or any call in result.cards { call.at == at }
  }

  ready = order.filter(at => {
    Booking { task, slot } = bookings[at]
    is_in_turn = task.position == 0 or bookings[at - 1].task.step.progress is :done(_)
    not task.step.has_started() and slot.start <= now and is_in_turn
  })

  var cards = List<Call>(), busy = underway(bookings)
  for round in Round.all {
    invariant busy == underway(bookings) + cards.map(call => call.job)

    for at in ready {
      invariant can_be_obeyed(kitchen, bookings, cards, now)
      invariant leave_the_plan_safe(kitchen, bookings, cards)
        and @are_in_kept_ovens(bookings, cards)

      if cards.any(call => call.at == at) { continue }
      job = @job_in(round, kitchen, busy, bookings[at], at) else continue
      call = Call { at, job }
      is_moved = job.slot.oven != bookings[at].slot.oven
      if is_moved and (@kept.has(at) or not is_oven_spare(kitchen, bookings, cards, call)) {
        continue
      }

      proof rules.one_more_can_begin(kitchen, underway(bookings), cards.map(each => each.job), job)
      busy.push(job)
      cards.push(call)
    }
  }

  var kept = copy @kept
  for call in cards { kept.push_unique(call.at) }
  Calls { cards, kept }
}

// The cooks and oven that a step can have in this round, beside all that's `busy`.
fn Calls.job_in(
  self,
  round: Round,
  kitchen: Kitchen,
  busy: [Booking],
  planned: Booking,
  at: Size,
) -> Booking? {
  claim if result is some(job) {
    job.task == planned.task and rules.can_all_begin(kitchen, busy, [job])
  }

  card = @job_for(at)
  if card is none and not round.is_open_to_all { return none }

  var wanted = copy planned
  if card is some(job) { wanted.slot.cooks = job.slot.cooks }
  job = try job_beside(kitchen, busy, wanted)
  if job.slot == wanted.slot or round.may_take_others { job } else { none }
}

// The step with the cooks and oven that it wants, or with others if those are busy.
fn job_beside(kitchen: Kitchen, busy: [Booking], wanted: Booking) -> Booking? {
  claim if result is some(job) {
    job.task == wanted.task and rules.can_all_begin(kitchen, busy, [job])
  }

  Booking { task, slot } = wanted
  cooks = try room.find_cooks(kitchen, busy, task.step.hands, slot.cooks)
  heat = task.step.heat else return Booking { task, slot: Slot { ..slot, cooks, oven: none } }
  oven = try room.find_oven(kitchen, busy, heat, slot.oven)
  Booking { task, slot: Slot { ..slot, cooks, oven } }
}

// Whether a step can have the oven on its card for its planned time, with no other step moving.
fn is_oven_spare(kitchen: Kitchen, bookings: [Booking], cards: [Call], call: Call) -> Bool {
  rules.is_safe(kitchen, in_called_ovens(bookings, cards + [call]))
}

// The bookings, with each step that's called in the oven on its card.
pub fn in_called_ovens(bookings: [Booking], cards: [Call]) -> List<Booking> {
  claim result == moved_for(bookings, cards)

  var moved = copy bookings
  for call in cards { moved[call.at].slot.oven = call.job.slot.oven }

  moved
}

pub spec fn moved_for(bookings: [Booking], cards: [Call]) -> [Booking] {
  claim result.size == bookings.size and every at, booking in bookings {
    oven = result[at].slot.oven
    result[at] == Booking { ..booking, slot: Slot { ..booking.slot, oven } }
      and if any call in cards { call.at == at } {
        any call in cards { call.at == at and call.job.slot.oven == oven }
      } else {
        oven == booking.slot.oven
      }
  }

  last = cards.last() else return bookings
  moved = moved_for(bookings, cards[..cards.size - 1])
  was = moved.get(last.at) else return moved
  moved.with_item_at(last.at, Booking {
    ..was,
    slot: Slot { ..was.slot, oven: last.job.slot.oven },
  })
}

// Each step could keep its planned time, if those that are called took the ovens on their cards.
pub spec fn leave_the_plan_safe(kitchen: Kitchen, bookings: [Booking], cards: [Call]) -> Bool {
  if rules.keeps_the_kitchen_safe(kitchen, bookings) {
    rules.keeps_the_kitchen_safe(kitchen, moved_for(bookings, cards))
  }
}

// A step whose card says NOW may have been begun, so the planner puts no other ahead of it for as
// long as it's still due in this layout.
pub fn Calls.lead(self, problem: Problem, take strategy: Strategy, layout: Layout) -> Strategy {
  proved require is_valid_order(problem.tasks, strategy.order)
  claim is_valid_order(problem.tasks, result.order)
  claim (result.ovens, result.kept) == (old strategy.ovens, old strategy.kept)

  still_due = @steps().filter(at => {
    not problem.tasks[at].step.has_started() and layout.places[at].start == problem.now
  })

  search.led_by(problem, strategy, still_due)
}

// Lets a step that has been marked take any oven again, and so too those that its start leaves no
// room for. `marked` is the step as it now stands, and `bookings` are from before the mark.
pub fn Calls.release(edit self, kitchen: Kitchen, bookings: [Booking], at: Size, marked: Task) {
  claim every other in @kept { other != at and (old @kept).has(other) }
  claim every other in old @kept {
    other == at
      or @kept.has(other)
      or (not bookings[at].task.step.has_started()
        and marked.step.progress is :underway(slot)
        and bookings.get(other)?.slot.oven == slot.oven)
  }

  @kept.retain(other => other != at)
  if not bookings[at].task.step.has_started() and marked.step.progress is :underway(slot) {
    crowded = @crowded_out(kitchen, bookings, Booking { task: marked, slot })
    @kept.retain(other => not crowded.has(other))
  }
}

// Those of the kept steps that a start leaves no room for. If there's room for only some of the
// cards that say NOW, the first in the running order have it.
fn Calls.crowded_out(self, kitchen: Kitchen, bookings: [Booking], started: Booking) -> List<Size> {
  claim every at in result {
    at < bookings.size
      and started.slot.oven is not none
      and bookings[at].slot.oven == started.slot.oven
  }

  oven = started.slot.oven else return []
  busy = underway(bookings) + [started]
  var crowded = List<Size>(), taken = copy busy
  for at in @kept.filter(each => bookings[each].slot.oven == oven).sorted() {
    heat = bookings[at].task.step.heat else panic("it has an oven")
    is_called = @cards.any(call => call.at == at)
    if not room.has_room(kitchen, if is_called { taken[..] } else { busy[..] }, heat, oven) {
      crowded.push(at)
    } else if is_called {
      taken.push(bookings[at])
    }
  }

  crowded
}
