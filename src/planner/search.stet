// Looks for a good strategy by making small random changes to one. It uses late acceptance: a
// change is kept if it's no worse than the strategy now, or than the one of some trials ago. The
// seed and the number of trials are fixed, so the same problem always gets the same answer.
import random
import ../meal { Dish, Time }
import ../rules
import ./layout { Layout, Problem, Strategy, cushion_seconds, sketch }
import ./soundness { is_valid_order, keeps_dishes_in_order }

const trials_per_step = 200

// Large menus get fewer trials, so that the screen never stalls for long.
const max_placements = 300_000

// Lower is better. Each field counts only if those before it are equal, and so does each course's
// lateness.
pub data Cost { overwait_minutes: Int, late_seconds: List<Int>, awkwardness: Int }
pub Cost is Ordered

pub fn Cost.has_shortfall(self) -> Bool {
  @overwait_minutes > 0 or @late_seconds.any(seconds => seconds > 0)
}

// Whether this is better by enough for the caterer to see it.
pub fn Cost.is_plainly_below(self, other: Cost) -> Bool {
  (@overwait_minutes, @late_seconds.map(seconds => seconds.ceil_div(60)))
    < (other.overwait_minutes, other.late_seconds.map(seconds => seconds.ceil_div(60)))
}

// Whether food waits too long by less, or by the same with no course later. One course's time is
// never traded for another's once there's a plan to follow.
pub fn Cost.can_replace(self, other: Cost) -> Bool {
  require @late_seconds.size == other.late_seconds.size
  claim result
    == (@overwait_minutes < other.overwait_minutes
      or (@overwait_minutes == other.overwait_minutes
        and rules.are_no_later(@late_seconds, other.late_seconds)))

  if @overwait_minutes != other.overwait_minutes {
    return @overwait_minutes < other.overwait_minutes
  }

  every course in 0..@late_seconds.size { @late_seconds[course] <= other.late_seconds[course] }
}

// The whole minutes by which a dish that's ready at this time will wait longer than it can.
pub fn overwait_minutes(dish: Dish, ready_at: Time, serve_at: Time) -> Int {
  max((serve_at - ready_at) / 60 - dish.wait_minutes, 0)
}

// The same over the first `count` tasks of a layout, as the rules count it.
pub spec fn total_overwait(problem: Problem, layout: Layout, count: Int) -> Int {
  require count <= problem.tasks.size, count <= layout.places.size

  range_list(0, count).sum(at => soundness.too_long_at(problem, layout, at))
}

pub fn cost_of(problem: Problem, layout: Layout) -> Cost {
  claim layout.places.size >= problem.tasks.size
    and result.overwait_minutes == total_overwait(problem, layout, problem.tasks.size)
  claim result.late_seconds.size == layout.serve_times.size
    and every course, seconds in result.late_seconds {
      seconds == layout.serve_times[course] - problem.meal.asked_at(course)
    }

  times = layout.serve_times
  late_seconds = List.filled_by(times.size, course => times[course] - problem.asked_times[course])
  var cost = Cost { overwait_minutes: 0, late_seconds, awkwardness: 0 }
  var first_start = times[0]
  for at, task in problem.tasks {
    invariant at <= layout.places.size
      and cost.overwait_minutes == total_overwait(problem, layout, at)

    dish = problem.meal.dishes[task.dish]
    (place, serve_at) = (layout.places[at], times[dish.course])
    first_start = min(first_start, place.start)
    is_finished = problem.finishes_dish(at)
    wait = (if is_finished { serve_at } else { layout.places[at + 1].start }) - place.end

    // Half-made food shouldn't stand about, least of all if it wouldn't keep when it's finished.
    cost.awkwardness += 4 * max(wait - dish.wait_minutes * 60, 0)
    if is_finished {
      cost.overwait_minutes += overwait_minutes(dish, place.end, serve_at)
      cost.awkwardness += 4 * max(cushion_seconds(dish) - wait, 0) + wait / 8
    } else {
      cost.awkwardness += wait
    }
  }

  // A shorter day is a better one.
  cost.awkwardness += times[times.size - 1] - first_start
  cost
}

// Food waits too long by less, or by the same with no course later.
pub spec fn is_as_good(problem: Problem, layout: Layout, other: Layout) -> Bool {
  count = problem.tasks.size
  if count > layout.places.size or count > other.places.size { return false }
  (own, others) = (total_overwait(problem, layout, count), total_overwait(problem, other, count))
  own < others or (own == others and rules.are_no_later(layout.serve_times, other.serve_times))
}

// If each is better for a different course, it keeps the first.
pub fn better_of(problem: Problem, take layout: Layout, take other: Layout) -> Layout {
  proved require soundness.is_finished(problem, layout) and soundness.is_finished(problem, other)
  claim identical(result, old layout) or identical(result, old other)
  claim cost_of(problem, result) <= cost_of(problem, layout)
  claim is_as_good(problem, result, old layout)
  claim total_overwait(problem, result, problem.tasks.size)
    <= total_overwait(problem, old other, problem.tasks.size)

  (cost, other_cost) = (cost_of(problem, layout), cost_of(problem, other))
  if other_cost < cost and other_cost.can_replace(cost) { other } else { layout }
}

// Orders the steps by when each would start if its dish had the kitchen to itself, and were ready
// as early as it can be.
pub fn first_guess(problem: Problem) -> Strategy {
  claim is_valid_order(problem.tasks, result.order)

  spec tasks = problem.tasks
  var lead_seconds = List.filled(problem.tasks.size, 0), order = List<Size>()
  for at, task in reverse problem.tasks {
    invariant lead_seconds.size == tasks.size and every j in at..tasks.size {
      every i in at..j {
        tasks[i].dish != tasks[j].dish or lead_seconds[i] > lead_seconds[j]
      }
    }

    invariant every each in order {
      at <= each < tasks.size and not tasks[each].step.has_started()
    }

    invariant every other in at..tasks.size {
      tasks[other].step.has_started() or any each in order { each == other }
    }

    invariant every j in 0..order.size {
      every i in 0..j { order[i] != order[j] }
    }

    dish = problem.meal.dishes[task.dish]
    gaps = problem.asked_times[dish.course] - problem.meal.serve_at
    after = if problem.finishes_dish(at) {
      dish.wait_minutes * 60 - gaps
    } else {
      lead_seconds[at + 1]
    }

    lead_seconds[at] = task.step.seconds() + after
    if not task.step.has_started() { order.push(at) }
  }

  Strategy {
    order: order.sorted_by(at => -lead_seconds[at]),
    ovens: List.filled(problem.tasks.size, none),
    cushions: List.filled(problem.meal.dishes.size, true),
  }
}

// Returns the best strategy that it finds. Once a later course has given way, nothing waits too
// long and there's little to lead the search to a plan that needn't be late. So it looks for that
// first.
// `to_replace` is the cost of the plan that's being followed, if there is one.
pub fn improve(problem: Problem, take start: Strategy, to_replace: Cost? = none) -> Strategy {
  proved require is_valid_order(problem.tasks, start.order)
  claim is_valid_order(problem.tasks, result.order) and has_kept_ovens(result, old start)

  if start.order.size == start.leading.size { return start }
  if problem.meal.courses.size == 1 { return wander(problem, start, none) }

  var found = wander(problem, Strategy { ..start, gives_way: false }, to_replace)
  if not cost_of(problem, sketch(problem, found)).has_shortfall() { return found }
  found.gives_way = true
  wander(problem, found, to_replace)
}

pub spec fn has_kept_ovens(strategy: Strategy, was: Strategy) -> Bool {
  strategy.kept == was.kept and every at in was.kept { strategy.ovens.get(at) == was.ovens.get(at) }
}

// A strategy's cost, after whether it's barred from replacing the plan that's being followed.
fn rank(problem: Problem, strategy: Strategy, to_replace: Cost?) -> (Bool, Cost) {
  proved require is_valid_order(problem.tasks, strategy.order)

  cost = cost_of(problem, sketch(problem, strategy))
  (to_replace is some(other) and not cost.can_replace(other), cost)
}

// The result never ranks below the strategy that it's given.
fn wander(problem: Problem, take start: Strategy, to_replace: Cost?) -> Strategy {
  proved require is_valid_order(problem.tasks, start.order)
  claim is_valid_order(problem.tasks, result.order) and has_kept_ovens(result, old start)

  trials = min(trials_per_step * start.order.size, max_placements / problem.tasks.size)
  var current = start, current_cost = rank(problem, start, to_replace)
  var best = start, best_cost = current_cost
  var history = List.filled(1 + trials / 400, current_cost), rng = random.new(1)
  for trial in 0..trials {
    var candidate = current
    change(problem, edit candidate, edit rng)

    // Some improvements take two changes, of which either alone is a step backward.
    while rng.below(3) == 0 { change(problem, edit candidate, edit rng) }

    cost = rank(problem, candidate, to_replace)
    if cost < best_cost { (best, best_cost) = (candidate, cost) }

    edit earlier_cost = history[trial % history.size]
    if cost <= current_cost or cost <= earlier_cost { (current, current_cost) = (candidate, cost) }
    earlier_cost = copy current_cost
  }

  best
}

fn change(problem: Problem, edit strategy: Strategy, edit rng: random.Rng) {
  proved require is_valid_order(problem.tasks, strategy.order)
  claim is_valid_order(problem.tasks, strategy.order) and has_kept_ovens(strategy, old strategy)

  from = any_turn(strategy, edit rng)
  at = strategy.order[from]
  task = problem.tasks[at]
  kind = rng.below(10)
  if kind == 0 {
    strategy.cushions[task.dish] = not strategy.cushions[task.dish]
  } else if kind <= 3 and task.step.heat is some(heat) {
    if strategy.kept.has(at) { return }
    oven = rng.below(problem.base.ovens.size)
    fits = problem.base.ovens[oven].capacity >= heat.racks
    strategy.ovens[at] = if fits and strategy.ovens[at] != oven { oven } else { none }
  } else {
    move_step(problem, edit strategy.order, from, any_turn(strategy, edit rng))
  }
}

// A position in the order, after the steps that lead it.
fn any_turn(strategy: Strategy, edit rng: random.Rng) -> Size {
  strategy.leading.size + rng.below(strategy.order.size - strategy.leading.size)
}

// Puts these unstarted tasks first in the order, for good. None may follow another that's
// unstarted.
pub fn led_by(problem: Problem, take strategy: Strategy, take leading: List<Size>) -> Strategy {
  proved require is_valid_order(problem.tasks, strategy.order)
  claim is_valid_order(problem.tasks, result.order)
  claim (result.ovens, result.kept) == (old strategy.ovens, old strategy.kept)

  for turn, at in leading {
    from = strategy.order.find(at) else panic("the order has every unstarted task")
    move_step(problem, edit strategy.order, from, turn)
  }

  Strategy { ..strategy, leading }
}

// Moves a step in the order. It takes along the steps of its own dish that it would have passed.
fn move_step(problem: Problem, edit order: List<Size>, from: Size, to: Size) {
  proved require is_valid_order(problem.tasks, order)
  claim is_valid_order(problem.tasks, order)

  dish = problem.tasks[order[from]].dish
  (low, high) = (min(from, to), max(from, to) + 1)
  own = order[low..high].filter(at => problem.tasks[at].dish == dish)
  others = order[low..high].filter(at => problem.tasks[at].dish != dish)
  prove keeps_dishes_in_order(problem.tasks, order[low..high])
  prove keeps_dishes_in_order(problem.tasks, own) and keeps_dishes_in_order(problem.tasks, others)
  moved = if to < from { own + others } else { others + own }
  spec before = order
  prove keeps_dishes_in_order(problem.tasks, moved)
  prove is_permutation(moved, before[low..high])
  for offset, at in moved {
    invariant order == before[..low] + moved[..offset] + before[low + offset..]

    order[low + offset] = at
  }

  proof soundness.reordering_part_is_valid(problem.tasks, before, low, high, moved)
}
