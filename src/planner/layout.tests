import ../helpers { at_time, bake, chop, dinner, dish, seven }
import ../meal { Slot }
import ../plan { Plan }

// Lays the steps out in the menu's order, and returns how many minutes before seven each starts and
// dinner is served.
fn minutes_before(meal: Meal, now: Time, has_cushions: Bool = false) -> (List<Int>, Int) {
  problem = Problem.new(meal, now)
  all = List.filled_by(problem.tasks.size, at => Size(at))
  strategy = Strategy {
    order: all.filter(at => not problem.tasks[at].step.has_started()),
    ovens: List.filled(all.size, none),
    cushions: List.filled(meal.dishes.size, has_cushions),
  }

  layout = lay_out(problem, strategy)
  (layout.places.map(place => (seven - place.start) / 60), (seven - layout.serve_times[0]) / 60)
}

test "steps are placed backward from the serving time" {
  meal = dinner(1, [1], [dish("Pie", 0, [chop(10), bake(30, 180)])])
  expect minutes_before(meal, at_time(14, 0)) == ([40, 30], 0)
}

test "a dish that can wait is ready early, by half its wait and ten minutes at most" {
  meal = dinner(2, [], [dish("Slaw", 6, [chop(10)]), dish("Salsa", 60, [chop(10)])])
  expect minutes_before(meal, at_time(14, 0), has_cushions: true) == ([13, 20], 0)
}

test "an oven is shared only at one temperature, and while it has racks" {
  steps = [bake(10, 200), bake(10, 180), bake(10, 180), bake(10, 180)]
  meal = dinner(0, [2], steps.map(step => dish("Pie", 60, [step])))
  expect minutes_before(meal, at_time(14, 0)) == ([30, 20, 10, 10], 0)
}

test "a step that needs a cook and an oven waits for both" {
  dishes = [
    dish("Toast", 60, [Step { ..bake(10, 250), hands: 1 }]),
    dish("Pie", 60, [bake(20, 180), chop(10)]),
  ]
  expect minutes_before(dinner(1, [1], dishes), at_time(14, 0)) == ([40, 30, 10], 0)
}

test "with too little time, dinner moves and the steps keep their lengths" {
  meal = dinner(1, [], [dish("Slaw", 60, [chop(20)]), dish("Salsa", 60, [chop(20)])])
  expect minutes_before(meal, at_time(18, 30)) == ([30, 10], -10)
}

test "the rest is placed around a step that's underway" {
  slot = Slot { start: at_time(18, 40), end: at_time(18, 55), cooks: [0] }
  started = Step { ..chop(15), progress: :underway(slot) }
  meal = dinner(1, [], [dish("Slaw", 60, [chop(10)]), dish("Salsa", 60, [started])])
  expect minutes_before(meal, at_time(18, 42)) == ([5, 20], -5)
}

test "a step that wasn't delayed stays if the plan is nudged, and slips if it's postponed" {
  meal = dinner(2, [], [dish("Stew", 0, [chop(30)]), dish("Eggs", 0, [chop(10)])])
  planned = Plan.new(meal, at_time(18, 30)).bookings
  problem = Problem.new(meal, at_time(18, 33))
  strategy = Strategy { order: [0, 1], ovens: [none, none], cushions: [false, false] }
  expect nudge(problem, strategy, planned).places.map(place => place.end) == [seven + 180, seven]
  expect postpone(problem, strategy, planned, [seven]).places.map(place => place.end)
    == [seven + 180, seven + 180]
}
