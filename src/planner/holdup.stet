// Finds what's making dinner late, by trying to start every step a second sooner. Those that can't
// are stuck. It starts at a stuck step that ends last, and keeps asking what that step was waiting
// for, until it comes to one that waited for no other.
import ./layout { Layout, Problem, cook_need, oven_need, start_sooner }

// A case's value is the other task that's involved.
pub type Cause = finished | underway | put_off | starts_now | needs_cook(Size) | needs_oven(Size)

pub data Holdup { task: Size, cause: Cause }

// Returns the chain from its root. A step that only waited for its own dish is left out. `planned`
// has to be a late layout from `lay_out`, which can't be served a second sooner.
pub fn find(problem: Problem, planned: Layout) -> List<Holdup> {
  claim result.size > 0

  sooner = start_sooner(problem, planned, 1)
  var at = sooner.places.find_max_by(place => place.end) else panic("an empty menu is never late")
  var chain = List<Holdup>()
  loop {
    cause = cause_of(problem, planned, sooner, at) else {
      at -= 1
      continue
    }

    chain.push(Holdup { task: at, cause })
    match cause {
      :needs_cook(other) | :needs_oven(other) => at = other
      :finished | :underway | :put_off | :starts_now => return chain.reversed()
    }
  }
}

// Why a task is stuck, or none if it's waiting for the step before it in its dish.
fn cause_of(problem: Problem, planned: Layout, sooner: Layout, at: Size) -> Cause? {
  task = problem.tasks[at]
  place = planned.places[at]
  match task.step.progress {
    :done(_) => return :finished
    :underway(_) => return :underway
    :put_off(until) => if until == place.start { return :put_off }
    :waiting => {}
  }

  // These are the stuck, unfinished steps that end just as this one starts.
  var ending = List.filled_by(problem.tasks.size, other => Size(other))
  ending.retain(other => {
    planned.places[other].end == place.start
      and sooner.places[other] == planned.places[other]
      and problem.tasks[other].step.progress is not :done(_)
  })

  if task.position > 0 and ending.has(Size(at - 1)) { return none }

  if place.oven is some(oven)
      and task.step.heat is some(heat)
      and not sooner.ovens[oven].has_room(place.start - 1, oven_need(heat))
      and ending.first_where(other => planned.places[other].oven == oven) is some(holder) {
    return :needs_oven(holder)
  }

  if not sooner.cooks.has_room(place.start - 1, cook_need(task.step))
      and ending.first_where(other => problem.tasks[other].step.hands > 0) is some(holder) {
    return :needs_cook(holder)
  }

  // Nothing else can keep a step from starting sooner.
  :starts_now
}
