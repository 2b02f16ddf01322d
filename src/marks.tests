import random
import ./helpers { bake, chop, could_have_started, dinner, dish, random_dinner, seven }

// Marks the step at this place in the menu, as if the plan gave it the first cook or oven.
fn mark_at(edit meal: Meal, at: Size, kind: Kind, now: Time, ago: MinutesAgo = 0) {
  task = meal.tasks()[at]
  cooks = List.filled_by(task.step.hands, cook => Size(cook))
  oven: Size? = if task.step.heat is none { none } else { 0 }
  slot = Slot { start: 1000, end: 1000 + task.step.seconds(), cooks, oven }
  mark: Mark = match kind {
    :started => :started(Start { ago, oven })
    :done => :done(ago)
    :late => :late
  }

  apply(edit meal, Booking { task, slot }, mark, now)
  check_consistent(meal)
}

fn progress_at(meal: Meal, at: Size) -> Progress { meal.tasks()[at].step.progress }

test "a step is started, runs late and is done" {
  var meal = dinner(1, [], [dish("Salad", 0, [chop(10)])])
  expect mark_at(edit meal, 0, :done, 50) fails Refusal { message: "Chop hasn't been started." }

  mark_at(edit meal, 0, :started, 100)
  expect progress_at(meal, 0) == :underway(Slot { start: 100, end: 700, cooks: [0] })
  expect mark_at(edit meal, 0, :started, 150) fails Refusal { .. }

  mark_at(edit meal, 0, :late, 200)
  expect progress_at(meal, 0) == :underway(Slot { start: 100, end: 1000, cooks: [0] })

  // Once it has overrun, the extra time is counted from now.
  mark_at(edit meal, 0, :late, 2000)
  expect progress_at(meal, 0) == :underway(Slot { start: 100, end: 2300, cooks: [0] })

  mark_at(edit meal, 0, :done, 2100)
  expect progress_at(meal, 0) == :done(Slot { start: 100, end: 2100, cooks: [0] })
  expect mark_at(edit meal, 0, each(Kind.all), 2200) fails Refusal { .. }
}

test "a step that's late before it starts is put off from its planned time" {
  var meal = dinner(1, [], [dish("Salad", 0, [chop(10)])])
  mark_at(edit meal, 0, :late, 100)
  expect progress_at(meal, 0) == :put_off(1300)
}

test "a step can't start until the one before it is done" {
  var meal = dinner(1, [1], [dish("Pie", 0, [chop(10), bake(20, 180)])])
  mark_at(edit meal, 0, :started, 0)
  expect mark_at(edit meal, 1, :started, 900) fails Refusal {
    message: "Chop has to be done first.",
  }
}

test "a step takes another cook if its own is busy, and is refused if all are" {
  var meal = dinner(2, [], List.filled(3, dish("Salad", 0, [chop(1)])))
  mark_at(edit meal, 0, :started, 0)
  mark_at(edit meal, 1, :started, 0)
  expect progress_at(meal, 1) is :underway(Slot { cooks: [1], .. })
  expect mark_at(edit meal, 2, :started, 900) fails Shortage.cooks
}

test "time doesn't go back past a mark" {
  var meal = dinner(1, [], [dish("Salad", 0, [chop(10)])])
  mark_at(edit meal, 0, :started, 100)
  expect present(meal, 40) == 100 and present(meal, 140) == 140
}

test "marks that couldn't have been made are found" {
  first = Step { ..chop(1), progress: :underway(Slot { start: 0, end: 60, cooks: [0] }) }
  second = Step { ..chop(1), progress: :underway(Slot { start: 90, end: 150, cooks: [0] }) }
  trimmed = Step { ..first, minutes: 2 }
  endless = Step { ..chop(1), progress: :put_off(Int.max_value()) }
  dishes: List<List<Step>> = match each(0..4) {
    0 => [[first], [second]]
    1 => [[chop(1), first]]
    2 => [[trimmed]]
    else => [[endless]]
  }

  meal = dinner(1, [], dishes.map(steps => dish("Salad", 0, steps)))
  expect check_consistent(meal) fails Refusal { .. }
}

test "a step can't have ended before it started, or started before the one ahead of it ended" {
  var meal = dinner(1, [1], [dish("Pie", 0, [chop(10), bake(20, 180)])])
  mark_at(edit meal, 0, :started, 1000, ago: 2)
  expect progress_at(meal, 0) == :underway(Slot { start: 880, end: 1480, cooks: [0] })
  expect mark_at(edit meal, 0, :done, 1059, ago: 3) fails Refusal {
    message: "Chop was started only 2 min ago.",
  }

  mark_at(edit meal, 0, :done, 1060, ago: 3)
  expect progress_at(meal, 0) == :done(Slot { start: 880, end: 880, cooks: [0] })
  mark_at(edit meal, 1, :started, 1060, ago: 3)
  expect progress_at(meal, 1) == :underway(Slot { start: 880, end: 2080, oven: 0 })
}

test "a step that was only just done leaves no minutes for the next" {
  var meal = dinner(1, [1], [dish("Pie", 0, [chop(10), bake(20, 180)])])
  mark_at(edit meal, 0, :started, 100)
  mark_at(edit meal, 0, :done, 700)
  expect mark_at(edit meal, 1, :started, 759, ago: 1) fails Refusal {
    message: "Chop was done under a minute ago.",
  }
}

test "an earlier start needs a cook who has been free since, even if its time has run out" {
  var meal = dinner(2, [], List.filled(3, dish("Salad", 0, [chop(1)])))
  mark_at(edit meal, 0, :started, 600)
  mark_at(edit meal, 0, :done, 660)
  mark_at(edit meal, 1, :started, 900, ago: 10)
  expect progress_at(meal, 1) == :underway(Slot { start: 300, end: 360, cooks: [1] })
  expect mark_at(edit meal, 2, :started, 900, ago: 5) fails Shortage.cooks_throughout

  mark_at(edit meal, 2, :started, 900, ago: 4)
  expect progress_at(meal, 2) == :underway(Slot { start: 660, end: 720, cooks: [0] })
}

test "an earlier start shares an oven with steps that took turns on its other rack" {
  steps = [bake(1, 180), bake(1, 180), bake(9, 200), bake(9, 180), bake(9, 180)]
  var meal = dinner(0, [2], steps.map(step => dish("Pie", 0, [step])))
  for at in 0..2 {
    mark_at(edit meal, at, :started, 600 + at * 60)
    mark_at(edit meal, at, :done, 660 + at * 60)
  }

  expect mark_at(edit meal, 2, :started, 900, ago: 4) fails Shortage.was_taken(0, 720)

  mark_at(edit meal, 3, :started, 900, ago: 10)
  expect mark_at(edit meal, 4, :started, 900, ago: 4) fails Shortage.was_taken(0, 720)
  expect mark_at(edit meal, 4, :started, 900, ago: 3) succeeds
}

test "an earlier mark is accepted just when it could have happened" (seed: Int) {
  set_time_limit(120s)
  var rng = random.new(seed), meal = random_dinner(edit rng, 5), now = seven
  meal.kitchen.ovens = each([2], [3], [1, 2])
  for _ in 0..60 {
    now += [0, 1, 60, 120][rng.below(4)]
    (task, ago) = (meal.tasks()[rng.below(meal.tasks().size)], MinutesAgo(rng.below(12)))
    var start = Start { ago, oven: rng.below(meal.kitchen.ovens.size) }
    if rng.chance(0.3) { start.done_ago = MinutesAgo(rng.between(1, 11)) }

    oven = if task.step.heat is none { none } else { start.oven }
    end = start.done_ago.map(minutes => now - minutes * 60)
    (mark, is_fair) = match task.step.progress {
      :underway(slot) => (Mark.done(ago), slot.start <= now - ago * 60)
      :done(_) => continue
      else => (Mark.started(start), could_have_started(meal, task, now - ago * 60, end, oven))
    }

    planned = Booking { task, slot: Slot { start: now, end: now } }
    if is_fair {
      expect apply(edit meal, planned, mark, now) succeeds
    } else {
      expect apply(edit meal, planned, mark, now) fails _
    }

    check_consistent(meal)
  }
}
