// The oven that the `S` box records.
import random
import ../helpers { at_time, bake, could_have_started, dinner, dish, shows_figures }
import ../meal { Booking, Slot, Step }
import ./scenes { baking, busy_kitchen, gratin_behind_tart, overrun_toast, tart_behind_rolls }
import ./tester { Tester, clear, escape, line_with, right, selected_card, to_oven }

test "one Enter records the tart in the roast's oven, but only if I choose it" {
  var tester = tart_behind_rolls()
  unmarked = tester.app.plan.meal
  expect tester.press("{each("", "s")}S1\r")
    .contains("│ Oven 1 is taken until Rolls: Bake is done.")
  _ = tester.press("\r")
  expect tester.app.plan.meal == unmarked

  expect tester.press("{to_oven}{clear}2\r").contains("Dinner will be 49 min late")
  expect tester.started_in(1) == 2 and tester.app.plan.bookings[1].slot.start == tester.clock - 60
  _ = tester.press("u")
  expect tester.app.plan.meal == unmarked
}

test "the box says when a dish is due out of the oven, or that the oven is too small" {
  dishes = [
    baking("Rolls", 60, 200, at_time(17, 55), oven: 2),
    dish("Ham", 0, [bake(30, 180, racks: 2)]),
  ]
  var tester = Tester.new(dinner(0, [1, 2, 2], dishes), at_time(18, 0))
  expect tester.press_on(1, "S1{to_oven}{clear}1\r").contains("│ Oven 1 has only 1 rack.")
  expect tester.press("{clear}2\r").contains("│ Oven 2 is taken until 18:05.")
}

test "the box begins with the oven on the card, where that stands in for a busy one" {
  var tester = overrun_toast([])
  _ = tester.press("{right}S1\r")
  expect tester.started_in(1) == 2 and tester.app.form is none
}

test "a card that says NOW doesn't stand for an oven that was busy at the time that I give" {
  baked = Slot { start: at_time(17, 50), end: at_time(18, 0), oven: 0 }
  meal = dinner(
    0,
    [1, 2],
    [
      dish("Rolls", 120, [Step { ..bake(10, 200), progress: :done(baked) }]),
      dish("Tart", 0, [bake(50, 160), Step { name: "Cool", minutes: 10 }]),
      dish("Roast", 0, [bake(59, 220, racks: 2)]),
    ],
  )

  var tester = Tester.new(meal, at_time(18, 0))
  card = selected_card(tester.press("2"))
  expect shows_figures(card, "NOW") and card.contains("Oven 1")
  expect tester.press("S1\r").contains("│ Oven 1 was taken until 18:00.")
  expect tester.app.plan.meal == meal
}

test "S never takes another oven, and says until when its own was taken" {
  var tester = gratin_behind_tart()
  gratin = tester.app.selected
  _ = tester.wait(10)
  _ = tester.press_on(tester.step("Apple tart: Bake"), "d")
  _ = tester.wait_until(at_time(18, 4, 10))
  expect line_with(tester.press_on(gratin, "S"), "│   Oven").words().has("2")
  expect tester.press("4\r").contains("│ Oven 2 was taken until 18:00:20.")
  expect tester.progress(gratin) == :waiting

  screen = tester.press("{clear}3\r")
  expect tester.progress(gratin) is :underway(slot) and slot.start == at_time(18, 1, 10)
  expect tester.started_in(gratin) == 2
  expect screen.lines().has(" Leek gratin: Bake was started at 18:01:10 in Oven 2.")
}

test "S records the oven that I say a dish went into" {
  dishes = [
    dish("Gratin", 30, [bake(30, 180)]),
    dish("Potatoes", 60, [bake(40, 220)]),
    dish("Meringue", 30, [bake(30, 160, racks: 2)]),
  ]
  var tester = Tester.new(dinner(0, [2, 1], dishes), at_time(17, 52))
  expect tester.app.plan.bookings[1].slot.oven == 1
  screen = tester.press_on(1, "S12{to_oven}{clear}{each("3", "0", "", "x")}\r")
  expect screen.contains("│ Oven has to be a number from 1 to 2.")
    and tester.progress(1) == :waiting

  _ = tester.press("{clear}1\r")
  expect tester.progress(1)
    == :underway(Slot { start: at_time(17, 40), end: at_time(18, 20), oven: 0 })
  for at in [0, 2] {
    slot = tester.app.plan.bookings[at].slot
    expect slot.oven != 0 or slot.start >= at_time(18, 20)
  }
}

test "one Enter in the S box records the oven in the box, or is refused" {
  set_time_limit(120s)
  var rng = random.new(each(0..20)), tester = busy_kitchen(edit rng)
  for _ in 0..40 {
    _ = tester.take_turn(edit rng)
    at = rng.below(tester.app.plan.bookings.size)
    Booking { task, slot } = copy tester.app.plan.bookings[at]
    planned = slot.oven else continue
    before = tester.app.plan.meal
    _ = tester.press_on(at, "S")
    if tester.app.form is none { continue }

    (minutes, oven) = (rng.between(1, 20), if rng.chance(0.5) { planned } else { rng.below(3) })
    typed: Text = if oven == planned { "" } else { "{to_oven}{clear}{oven + 1}" }
    _ = tester.press("{minutes}{typed}\r")
    expect tester.started_in(at) == oven + 1 or tester.app.plan.meal == before
    expect (tester.app.plan.meal != before)
      == could_have_started(before, task, tester.clock - minutes * 60, none, Size(oven))
    _ = tester.press(escape)
  }
}
