// Finds what's making dinner late, by trying to start every step a second sooner. Those that can't
// are stuck. It starts at a stuck step that ends last, and keeps asking what that step was waiting
// for, until it comes to one that waited for no other.
import ./layout { Layout, Problem, cook_need, oven_need, start_sooner }
import ./search { overwait_minutes }
import ./soundness { is_finished }

// A case's value is the other task that's involved.
pub type Cause =
  | finished
  | underway
  | put_off
  | starts_now
  | held_back  // It could start sooner, but its dish would wait too long.
  | needs_cook(Size)
  | needs_oven(Size)

pub data Holdup { task: Size, cause: Cause }

// Returns the chain from its root. A step that only waited for its own dish is left out. `planned`
// has to be a late layout from `hasten`, which can't be served a second sooner.
pub fn find(problem: Problem, planned: Layout) -> List<Holdup> {
  proved require is_finished(problem, planned)
  claim result.size > 0

  sooner = start_sooner(problem, planned, 1)
  var at = sooner.places.find_max_by(place => place.end) else panic("an empty menu is never late")
  var chain = List<Holdup>()
  loop {
    cause = cause_of(problem, planned, sooner, at) else {
      at -= 1
      continue
    }

    chain.push(Holdup { task: at, cause })
    match cause {
      :needs_cook(other) | :needs_oven(other) => at = other
      :finished | :underway | :put_off | :starts_now | :held_back => return chain.reversed()
    }
  }
}

// Why a task is stuck, or none if it's waiting for the step before it in its dish.
fn cause_of(problem: Problem, planned: Layout, sooner: Layout, at: Size) -> Cause? {
  proved require is_finished(problem, planned)

  task = problem.tasks[at]
  place = planned.places[at]
  match task.step.progress {
    :done(_) => return :finished
    :underway(_) => return :underway
    :put_off(until) => if until == place.start { return :put_off }
    :waiting => {}
  }

  // These are the stuck, unfinished steps that end just as this one starts.
  var ending = List.filled_by(problem.tasks.size, other => Size(other))
  ending.retain(other => {
    planned.places[other].end == place.start
      and sooner.places[other] == planned.places[other]
      and problem.tasks[other].step.progress is not :done(_)
  })

  if task.position > 0 and ending.has(Size(at - 1)) { return none }
  if is_held_back(problem, planned, at) { return :held_back }

  if place.oven is some(oven)
      and task.step.heat is some(heat)
      and not sooner.ovens[oven].has_room(place.start - 1, oven_need(heat))
      and ending.first_where(other => planned.places[other].oven == oven) is some(holder) {
    return :needs_oven(holder)
  }

  if not sooner.cooks.has_room(place.start - 1, cook_need(task.step))
      and ending.first_where(other => problem.tasks[other].step.hands > 0) is some(holder) {
    return :needs_cook(holder)
  }

  // Nothing else can keep a step from starting sooner.
  :starts_now
}

// Whether a stuck step finishes a dish that can't wait a minute longer, and nothing else explains
// it: its cooks and oven stand free, and dinner would be sooner if that dish were made early.
fn is_held_back(problem: Problem, planned: Layout, at: Size) -> Bool {
  proved require is_finished(problem, planned)

  task = problem.tasks[at]
  place = planned.places[at]
  dish = problem.meal.dishes[task.dish]
  if not problem.finishes_dish(at)
      or overwait_minutes(dish, place.end - 60, planned.serve_at) == 0
      or not planned.cooks.has_room(place.start - 1, cook_need(task.step)) {
    return false
  }

  if place.oven is some(oven)
      and task.step.heat is some(heat)
      and not planned.ovens[oven].has_room(place.start - 1, oven_need(heat)) {
    return false
  }

  early = start_sooner(problem, planned, 1, early_dish: task.dish)
  early.serve_at < planned.serve_at
    and overwait_minutes(dish, early.places[at].end, early.serve_at)
      > overwait_minutes(dish, place.end, planned.serve_at)
}
