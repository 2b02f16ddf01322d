// Finds what's making dinner late. It starts at the step that ends last, and keeps asking what that
// step was waiting for, until it comes to one that waited for no other.
import ./layout { Layout, Problem, Strategy, cook_need, lay_out_forward, oven_need }

// A case's value is the other task that's involved.
pub type Cause =
  | finished
  | underway
  | put_off
  | starts_now
  | needs_cook(Size)
  | needs_oven(Size)
  | follows(Size)  // The planner chose not to start it ahead of that task.

pub data Holdup { task: Size, cause: Cause }

// Returns the chain from its root. A step that only waited for its own dish is left out.
pub fn find(problem: Problem, strategy: Strategy) -> List<Holdup> {
  claim result.size > 0

  layout = lay_out_forward(problem, strategy)
  var at = layout.places.find_max_by(place => place.end) else panic("an empty menu is never late")
  var chain = List<Holdup>()
  loop {
    cause = cause_of(problem, strategy, layout, at) else {
      at -= 1
      continue
    }

    chain.push(Holdup { task: at, cause })
    match cause {
      :needs_cook(other) | :needs_oven(other) | :follows(other) => at = other
      :finished | :underway | :put_off | :starts_now => return chain.reversed()
    }
  }
}

// Why a task is no earlier than it is, or none if it's waiting for the step before it in its dish.
fn cause_of(problem: Problem, strategy: Strategy, layout: Layout, at: Size) -> Cause? {
  task = problem.tasks[at]
  place = layout.places[at]
  match task.step.progress {
    :done(_) => return :finished
    :underway(_) => return :underway
    :put_off(until) => if until == place.start { return :put_off }
    :waiting => {}
  }

  // These are the unfinished steps that end just as this one starts.
  var ending = List.filled_by(problem.tasks.size, other => Size(other))
  ending.retain(other => {
    layout.places[other].end == place.start and problem.tasks[other].step.progress is not :done(_)
  })

  if task.position > 0 and ending.has(Size(at - 1)) { return none }

  if place.oven is some(oven)
      and task.step.heat is some(heat)
      and not layout.ovens[oven].has_room(place.start - 1, oven_need(heat))
      and ending.first_where(other => layout.places[other].oven == oven) is some(holder) {
    return :needs_oven(holder)
  }

  if not layout.cooks.has_room(place.start - 1, cook_need(task.step))
      and ending.first_where(other => problem.tasks[other].step.hands > 0) is some(holder) {
    return :needs_cook(holder)
  }

  if place.start == problem.now { return :starts_now }

  turn = strategy.order.find(at) else panic("a step that hasn't started is in the order")
  :follows(strategy.order[turn - 1])
}
