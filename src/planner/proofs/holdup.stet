// Why a step that can't start a second sooner always has a reason that can be seen.
part of holdup

spec fn is_stuck(planned: Layout, sooner: Layout, at: Int) -> Bool {
  0 <= at < planned.places.size
    and at < sooner.places.size
    and sooner.places[at] == planned.places[at]
}

// The task is stuck and unfinished, and ends at this time.
spec fn holds_until(problem: Problem, planned: Layout, sooner: Layout, at: Int, time: Int) -> Bool {
  is_stuck(planned, sooner, at)
    and at < problem.tasks.size
    and planned.places[at].end == time
    and problem.tasks[at].step.progress is not :done(_)
}

proof fn each_moves_a_second_or_is_stuck(problem: Problem, planned: Layout, sooner: Layout) {
  require is_attempt(problem, planned, sooner)
  claim every at, task in problem.tasks {
    (was, place) = (planned.places[at], sooner.places[at])
    (place == was
        or (not task.step.has_started()
          and place.start == was.start - 1
          and place.end == was.end - 1
          and place.oven == was.oven))
      and (if task.step.progress is :done(_) {
        was.end <= problem.now
      } else {
        was.start < was.end
      })
      and (task.step.has_started() or place.start >= problem.now)
  }
}

// If a stuck step lacked something a second sooner, another stuck one has that until it starts.
proof fn shortage_has_a_holder(
  problem: Problem,
  planned: Layout,
  sooner: Layout,
  at: Int,
  resource: Int,
) {
  spec (tasks, kitchen) = (problem.tasks, problem.meal.kitchen)

  require is_attempt(problem, planned, sooner), is_stuck(planned, sooner, at)
  require not tasks[at].step.has_started(), planned.places[at].start > problem.now
  require all_cooks <= resource < kitchen.ovens.size
  require resource == all_cooks or amount(tasks[at].step, planned.places[at].oven, resource) > 0

  claim usage.timeline_of(sooner, resource).can_take(
    planned.places[at].start - 1,
    amount(tasks[at].step, planned.places[at].oven, resource),
    loads.degrees(tasks[at].step, resource),
  )
    or any other in 0..tasks.size {
      holds_until(problem, planned, sooner, other, planned.places[at].start)
        and amount(tasks[other].step, planned.places[other].oven, resource) > 0
    }

  start = planned.places[at].start
  each_moves_a_second_or_is_stuck(problem, planned, sooner)
  usage.what_adds_up_is_workable(kitchen, tasks, planned.places, planned)
  if every other in 0..tasks.size {
    not holds_until(problem, planned, sooner, other, start)
      or amount(tasks[other].step, planned.places[other].oven, resource) == 0
  } {
    usage.can_take_as_planned(
      kitchen,
      tasks,
      sooner.places,
      sooner,
      planned.places,
      at,
      resource,
      start - 1,
      start,
    )
  }
}

proof fn cooks_only_run_out(
  problem: Problem,
  planned: Layout,
  sooner: Layout,
  hands: Int,
  time: Time,
) {
  spec (tasks, kitchen) = (problem.tasks, problem.meal.kitchen)

  require is_attempt(problem, planned, sooner), not sooner.cooks.can_take(time, hands, 0)

  claim hands > 0
  claim if time < problem.now {
    usage.load(tasks, planned.places, all_cooks, time) + hands > kitchen.cooks.size
  }

  prove usage.adds_up_at(
    kitchen,
    tasks,
    sooner.places,
    usage.timeline_of(sooner, all_cooks),
    all_cooks,
    time,
  )

  usage.load_has_a_source(tasks, sooner.places, all_cooks, time)
  each_moves_a_second_or_is_stuck(problem, planned, sooner)
}

// A stuck step that's still to come is put off or held back, or waits for its dish, a cook or its
// oven.
proof fn stuck_step_waits(problem: Problem, planned: Layout, sooner: Layout, at: Int) {
  spec tasks = problem.tasks

  require is_attempt(problem, planned, sooner), is_stuck(planned, sooner, at)
  require not tasks[at].step.has_started(), planned.places[at].start > problem.now

  spec (step, place) = (tasks[at].step, planned.places[at])
  claim step.progress == :put_off(place.start)
    or soundness.is_at_its_limit(problem, planned, at)
    or (tasks[at].position > 0 and holds_until(problem, planned, sooner, at - 1, place.start))
    or (not sooner.cooks.can_take(place.start - 1, step.hands, 0) and any other in 0..tasks.size {
      holds_until(problem, planned, sooner, other, place.start) and tasks[other].step.hands > 0
    })
    or (place.oven is some(oven)
      and step.heat is some(heat)
      and oven < sooner.ovens.size
      and not sooner.ovens[oven].can_take(place.start - 1, heat.racks, heat.degrees)
      and any other in 0..tasks.size {
        holds_until(problem, planned, sooner, other, place.start)
          and planned.places[other].oven == oven
      })

  each_moves_a_second_or_is_stuck(problem, planned, sooner)
  shortage_has_a_holder(problem, planned, sooner, at, all_cooks)
  if planned.places[at].oven is some(oven) {
    shortage_has_a_holder(problem, planned, sooner, at, oven)
  }
}

// The chain so far, from the course's time back to a step that waits for `target`.
spec fn leads_back(
  problem: Problem,
  planned: Layout,
  chain: [Holdup],
  last: Int,
  target: Int,
) -> Bool {
  (every holdup in chain {
    is_real(problem, planned, holdup) and holder_of(holdup.cause) is not none
  })
    and (every i in 0..chain.size {
      runs_on(
        problem,
        planned,
        chain[i].task,
        if i == 0 { last } else { holder_of(chain[i - 1].cause) else 0 },
      )
    })
    and target == if chain.last() is some(holdup) { holder_of(holdup.cause) else 0 } else { last }
}
