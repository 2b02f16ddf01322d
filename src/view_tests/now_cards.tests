// Which cards say NOW, and what they keep once they have.
import random
import extra/term_ui as ui
import ../app { App }
import ../helpers {
  at_time, bake, chop, costs_no_more_than, dinner, dish, press, seven, shows_figures,
}
import ../meal { Positive, Slot, Step }
import ../plan { Plan, due_at }
import ../sample
import ./scenes { baking, busy_kitchen, overrun_toast }
import ./tester { Card, Tester, clear, line_with, right, selected_card, to_oven }

test "a step that's due names a cook who is really free" {
  dishes = [dish("Slaw", 0, [chop(10), chop(10)]), dish("Eggs", 0, [chop(10)])]
  var tester = Tester.new(dinner(2, [], dishes), at_time(18, 40))
  _ = tester.press("s")
  screen = tester.wait(610)
  expect shows_figures(screen, "NOW")
    and screen.count("Cook 1") == 1
    and screen.count("Cook 2") == 1
}

test "a step isn't called into an oven that another dish is about to need" {
  var tester = overrun_toast([dish("Roast", 0, [bake(50, 180, racks: 2)])])
  screen = tester.press("")
  expect not shows_figures(screen, "NOW") and screen.contains("Oven 1 isn't free.")

  // The caterer may still choose to.
  expect tester.press("{right}ss").contains("Dinner will be 51 min late")
}

test "a step whose oven is busy is called into one that can be spared" {
  var tester = overrun_toast([])
  screen = tester.press("")
  expect shows_figures(screen, "NOW") and screen.contains("Oven 2 at 200°")

  // It stays there, on both screens, once its first oven is free.
  _ = tester.press("d")
  expect tester.card(1) == Card { is_now: true, detail: "Oven 2 at 200°" }
  expect line_with(tester.press("1"), "18:05 B Buns").contains("Oven 2 at 200°")
}

test "starting whatever the screen says to start now never makes dinner later" {
  set_time_limit(120s)
  var rng = random.new(each(0..12))
  dishes = List.filled_by(7, _ => {
    heat = bake(Positive(5 * rng.between(1, 6)), 160 + 30 * rng.below(3), rng.between(1, 2))
    dish("Pie", 60, if rng.chance(0.5) { [heat] } else { [chop(5), heat] })
  })

  var tester = Tester.new(dinner(2, [1, 2, 1], dishes), at_time(18, 10))
  _ = tester.press("2")
  while tester.app.plan.agenda().first() is some(next) {
    booking = tester.app.plan.bookings[next]
    _ = tester.wait(max((due_at(booking) else 0) - tester.clock, 0) + rng.below(3))
    for at in tester.app.plan.agenda() {
      if tester.app.plan.bookings[at].task.step.has_started() { continue }
      tester.app.selected = at
      if not shows_figures(selected_card(tester.press("")), "NOW") { continue }
      var started = copy tester.app.plan
      press(edit started, at, :started, tester.clock)
      expect costs_no_more_than(0, tester.app.plan, started)
    }

    tester.app.go_to(:countdown)
    is_underway = tester.app.plan.bookings[tester.app.selected].task.step.has_started()
    _ = tester.press(if is_underway { "d" } else { "s" })
  }
}

test "while the kneading runs over, Chloe is given one job" {
  var tester = Tester.new(sample.dinner(seven), at_time(14, 0))
  tester.follow_plan(until: at_time(17, 35))
  (sauce, peel) = (tester.step("Leek gratin: Make sauce"), tester.step("Roast potatoes: Peel"))
  _ = tester.press_on(tester.step("Leek gratin: Slice leeks"), "d")
  for seconds in [0, 1, 19] {
    _ = tester.wait(seconds)
    expect tester.card(sauce) == Card { is_now: true, detail: "Chloe" }
    expect tester.card(peel) == Card { is_now: false, detail: "Waiting for cooks." }
  }

  if each(true, false) {
    _ = tester.press_on(tester.step("Dinner rolls: Knead"), "d")
    expect tester.card(sauce) == Card { is_now: true, detail: "Chloe" }
    expect tester.card(peel) == Card { is_now: true, detail: "Ana, Ben" }
  } else {
    expect tester.press_on(peel, "s").contains("Peel is started.") and not tester.card(sauce).is_now
  }
}

test "two cards don't call for one oven at different heats" {
  dishes = [
    baking("Rolls", 60, 200, at_time(18, 40)),
    baking("Buns", 60, 190, at_time(18, 40), oven: 2),
    dish("Meringue", 0, [bake(5, 120)]),
    dish("Potatoes", 0, [bake(5, 220)]),
  ]
  var tester = Tester.new(dinner(0, [1, 1, 1], dishes), at_time(18, 40))
  if each(true, false) { _ = tester.wait_until(at_time(18, 55)) }
  _ = tester.wait_until(at_time(18, 55, 20))
  expect tester.card(2) == Card { is_now: true, detail: "Oven 3 at 120°" }
  expect tester.card(3) == Card { is_now: false, detail: "Oven 2 isn't free." }
}

test "two cards don't call for the last rack" {
  dishes = [
    baking("Rolls", 60, 180, at_time(18, 20)),
    dish("Pie", 0, [bake(30, 180)]),
    dish("Gratin", 0, [bake(30, 180)]),
  ]
  var tester = Tester.new(dinner(0, [2], dishes), at_time(18, 20))
  if each(true, false) { _ = tester.wait_until(at_time(18, 30)) }
  _ = tester.wait_until(at_time(18, 30, 20))
  expect tester.card(1) == Card { is_now: true, detail: "Oven 1 at 180°" }
  expect tester.card(2) == Card { is_now: false, detail: "Oven 1 isn't free." }
  _ = tester.press_on(0, "d")
  expect tester.card(1).is_now and tester.card(2).is_now
}

test "a card that says NOW keeps its rack from a step that's ahead of it in the running order" {
  dishes = [
    baking("Rolls", 60, 180, at_time(18, 20)),
    dish("Pie", 0, [Step { name: "Chill", minutes: 5 }, bake(30, 180)]),
    dish("Gratin", 0, [bake(30, 180)]),
  ]
  var tester = Tester.new(dinner(0, [2], dishes), at_time(18, 25))
  _ = tester.press_on(1, "s")
  _ = tester.wait_until(at_time(18, 30))
  _ = tester.press_on(1, "d")
  _ = tester.wait(20)
  expect tester.card(3).is_now and not tester.card(2).is_now
}

test "a card that's waiting for cooks names the oven that it would be started in" {
  kneading = Slot { start: at_time(18, 20), end: at_time(18, 30), cooks: [0] }
  dishes = [
    dish("Rolls", 60, [Step { ..chop(10), progress: :underway(kneading) }]),
    dish("Pie", 0, [Step { ..bake(30, 180), hands: 1 }]),
    dish("Gratin", 0, [Step { ..bake(30, 180), hands: 1 }]),
  ]
  var tester = Tester.new(dinner(2, [2], dishes), at_time(18, 30))
  expect tester.card(2) == Card { is_now: true, detail: "Cook 2, Oven 1 180°" }
  expect tester.card(1) == Card { is_now: false, detail: "Oven 1, needs cooks" }
  expect tester.card(1, columns: 100).detail == "Oven 1, waiting for cooks."
  _ = tester.press_on(1, "s")
  expect tester.started_in(1) == 1
}

// The cards of the steps that are due, in the running order, at a width that cuts no names.
fn Tester.due_cards(self) -> Map<Size, Card> {
  plan = @app.plan
  due = plan.running_order.filter(at => {
    not plan.bookings[at].task.step.has_started() and plan.bookings[at].slot.start <= @clock
  })

  Map.of(due, at => (at, @card(at, columns: 118)))
}

test "everything that says NOW can be started together, with the cooks and oven on its card" {
  set_time_limit(120s)
  var rng = random.new(each(0..20)), tester = busy_kitchen(edit rng)
  for _ in 0..60 {
    _ = tester.take_turn(edit rng)
    cards = tester.due_cards()
    var called = cards.keys().filter(at => cards[at].is_now)
    rng.shuffle(edit called)
    var obeyed = Tester { app: tester.app, session: ui.Session.new((80, 24)), clock: tester.clock }
    obeyed.app.screen = :countdown
    for at in called {
      _ = obeyed.press_on(at, "s")
      expect obeyed.progress(at) is :underway(slot)
        and (slot.cooks.sorted(), slot.oven) == (cards[at].cooks(), cards[at].oven())
    }

    // A step only waits for something that another has.
    if called.is_empty() and not cards.is_empty() {
      expect tester.app.plan.bookings.any(booking => booking.task.step.progress is :underway(_))
    }
  }
}

// It's 18:20:00, and the potatoes' card has just said NOW. Oven 2 would serve dinner sooner if they
// were a second late, since they could share it with the chicken.
fn potatoes_called() -> Tester {
  dishes = [
    dish("Potatoes", 30, [bake(30, 220)]),
    dish("Meringue", 0, [bake(10, 180)]),
    dish("Chicken", 15, [bake(60, 220)]),
  ]
  var tester = Tester.new(dinner(0, [2, 2], dishes), at_time(14, 0))
  tester.follow_plan(until: at_time(18, 20))
  expect tester.card(0) == Card { is_now: true, detail: "Oven 1 at 220°" }
  tester
}

test "the potatoes keep the oven that they were called into, whichever screen is showing" {
  var tester = potatoes_called()
  _ = tester.press(each("1", "2", "3"))
  for _ in 0..10 {
    _ = tester.wait(1)
    expect tester.card(0) == Card { is_now: true, detail: "Oven 1 at 220°" }
  }

  screen = tester.press("{each("1", "2")}s")
  expect tester.started_in(0) == 1 and screen.contains("Dinner will be 10 s late")
  expect screen.lines().has(" Potatoes: Bake is started in Oven 1.")
}

test "a late mark, an edit, an undo or a restart frees the potatoes to take the other oven" {
  var tester = potatoes_called()
  _ = tester.press_on(2, "l")
  _ = tester.wait(10)
  expect tester.app.plan.bookings[0].slot.oven == 0
  match each(0..4) {
    0 => _ = tester.press_on(0, "l")
    1 => _ = tester.on_menu(:dish(0), "\r!\r")
    2 => _ = tester.press("u")
    else => {
      plan = tester.app.plan
      resumed = Plan.resume(plan.meal, plan.schedule(tester.clock), tester.clock)
      tester.app = App.new(resumed, tester.app.local)
    }
  }

  expect tester.app.plan.bookings[0].slot.oven == 1
}

test "a start that leaves the potatoes no room frees them to take the other oven" {
  var tester = potatoes_called()
  _ = tester.wait(10)
  _ = tester.press_on(1, "s")
  expect tester.started_in(1) == 1 and tester.card(0).detail == "Oven 2 at 220°"
}

test "if a start leaves room for one of two NOW cards, the first in the running order keeps it" {
  dishes = [
    dish("Pie", 0, [bake(30, 180)]),
    dish("Gratin", 0, [bake(30, 180)]),
    dish("Buns", 0, [bake(10, 180)]),
  ]
  var tester = Tester.new(dinner(0, [2, 1], dishes), at_time(18, 29))
  _ = tester.wait_until(at_time(18, 30))
  in_first_oven = Card { is_now: true, detail: "Oven 1 at 180°" }
  expect tester.card(0) == in_first_oven and tester.card(1) == in_first_oven

  screen = tester.press_on(2, "S1{to_oven}{clear}1\r")
  expect tester.started_in(2) == 1 and screen.contains("On time for 19:00.")
  expect tester.card(0) == in_first_oven
  expect tester.card(1) == Card { is_now: true, detail: "Oven 2 at 180°" }
}

test "a step keeps the oven that it was called into, until it's put off or a start leaves no room" {
  set_time_limit(120s)
  var rng = random.new(each(0..20)), tester = busy_kitchen(edit rng), called = Map<Size, Size>()
  for _ in 0..60 {
    for at, card in tester.due_cards() {
      if card.is_now and card.oven() is some(oven) { called[at] = oven }
    }

    turn = tester.take_turn(edit rng)
    if turn is :pressed(at, 'l') { _ = called.swap_remove(at) }
    if turn is :pressed(at, 's') and tester.started_in(at) is some(number) {
      if called.swap_remove(at) is some(oven) { expect number == oven + 1 }
      rivals = called.keys().filter(other => called[other] + 1 == number)
      if not tester.could_hold(Size(number - 1), rivals) {
        called.retain((other, _) => not rivals.has(other))
      }
    }

    for at, oven in called {
      expect tester.app.plan.bookings[at].slot.oven == oven
      expect (tester.card(at, columns: 118).oven() else oven) == oven
    }
  }
}

test "a card that says NOW doesn't give way to another that wants its oven at another heat" {
  dishes = [
    dish("Ham", 30, [bake(20, 190)]),
    dish("Flan", 30, [bake(20, 160)]),
    dish("Tart", 0, [bake(10, 160), Step { name: "Cool", minutes: 20 }]),
    dish("Buns", 60, [bake(20, 160)]),
  ]
  var tester = Tester.new(dinner(0, [2, 1], dishes), at_time(14, 0))
  tester.follow_plan(until: at_time(18, 10))
  called = tester.card(4)
  _ = tester.wait(1)
  expect called.is_now and tester.card(4) == called
  expect not (tester.card(0).is_now and tester.card(0).oven() == called.oven())
}

test "a card that's ignored goes on saying NOW, though that makes dinner late" {
  var tester = Tester.new(sample.dinner(seven), at_time(14, 0))
  sear = tester.step("Roast beef: Season and sear")
  _ = tester.wait_until(at_time(16, 33))
  expect tester.card(sear) == Card { is_now: true, detail: "Ana" }
  expect tester.wait_until(at_time(16, 43)).contains("Dinner will be 3 min late")
  expect tester.card(sear) == Card { is_now: true, detail: "Ana" }
}

test "a card that says NOW doesn't change as time passes, or as the cards are obeyed" {
  set_time_limit(120s)
  var rng = random.new(each(0..20)), tester = busy_kitchen(edit rng)
  for _ in 0..60 {
    var cards = tester.due_cards()
    cards.retain((_, card) => card.is_now)
    if tester.take_turn(edit rng) is :pressed(at, key) {
      is_obeyed = key == 'd' or (key == 's' and cards.swap_remove(at) is not none)
      if not is_obeyed { continue }
    }

    for at, card in cards { expect tester.card(at, columns: 118) == card }
  }
}
