import random
import ./helpers { before_seven, could_serve_sooner, random_dinner }
import ./rules

type Action = mark(Mark) | wait | remove_dish | undo | restart

test "whatever is done to a large dinner, it's late only for a reason that can be seen" {
  set_time_limit(120s)
  var rng = random.new(each(0..4)), clock = before_seven(120)
  var app = App.new(Plan.new(random_dinner(edit rng, 20), clock), Zone.new_utc())
  expect not could_serve_sooner(app.plan)

  actions: List<Action> = [
    :mark(:started),
    :wait,
    :mark(:done),
    :mark(:late),
    :remove_dish,
    :wait,
    :undo,
    :restart,
  ]
  for action in actions {
    match action {
      :mark(mark) => app.mark(mark)
      :wait => clock += rng.below(600)
      :remove_dish => app.remove(:dish(rng.below(20)))
      :undo => app.undo()
      :restart => app = App.new(Plan.new(app.plan.meal, clock), app.local)
    }

    app.tick(clock)
    expect not could_serve_sooner(app.plan)
    expect rules.shows_holdups(app.plan.bookings, app.plan.holdups, clock, app.plan.serve_at)
  }
}
