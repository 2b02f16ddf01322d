// The top of every screen: the next course, how late each will be, and why.
import zone { Zone }
import ../helpers { at_time, dinner, dish, pie, seven, soup_and_beef, three_bakes }
import ../meal { Course, Step }
import ../sample
import ../wording
import ./tester { Tester, line_with }

test "a late plan says how late and why" {
  var tester = Tester.new(sample.dinner(seven), at_time(18, 0))
  expect line_with(tester.press(""), "Dinner will be 1 h 10 min late, at 20:10.")
    .contains("has yet to")
}

test "the top of a meal with one course is as it was before there were courses" {
  var tester = Tester.new(pie(), at_time(18, 30))
  expect tester.press("").lines().first_items(3) == [
    "  1 Plan  2 Countdown  3 Menu          Dinner Wed 6 Jan 19:00  Now Wed 18:30:00",
    " Dinner will be 10 min late, at 19:10. Pie: Chop has yet to start, with 40 min",
    " to go on that dish.",
  ]
}

test "the top gives the next course, and how late each will be" {
  var tester = Tester.new(three_bakes(), at_time(16, 0))
  expect tester.top(2) == [
    "Starter 19:00  Now Wed 16:00:00",
    "Starter on time for 19:00. Main on time for 19:30. Dessert on time for 20:10.",
  ]
}

test "the top says what holds up the course that the others follow" {
  var tester = Tester.new(three_bakes(), at_time(18, 50))
  expect tester.top(5) == [
    "Starter 19:10  Now Wed 18:50:00",
    "Starter 10 min late, at 19:10. Main 10 min late, at 19:40.",
    "Dessert 10 min late, at 20:20.",
    "Starter is held up. Soufflé: Bake has yet to start, with 20 min to go on that",
    "dish.",
  ]
}

test "the top says when a course is held back for another's dish" {
  var tester = Tester.new(three_bakes(pie_minutes: 45), at_time(16, 0))
  expect tester.top(5)[1..] == [
    "Starter on time for 19:00. Main 15 min late, at 19:45.",
    "Dessert 15 min late, at 20:25.",
    "Main is held back to keep Soufflé from waiting too long. Pie: Bake waits for",
    "the oven that Soufflé is in.",
  ]
}

test "of a chain of waits, the top gives the one in the course that it explains" {
  var meal = three_bakes(pie_minutes: 45)
  meal.dishes[2].steps[0].minutes = 60
  var tester = Tester.new(meal, at_time(16, 0))
  expect tester.top(5)[3..].join(" ")
    == "Dessert is held back to keep Soufflé from waiting too long. "
      + "Tart: Bake waits for the oven that Pie is in (and 1 more)."
}

test "a late soup leaves the beef waiting, until that's undone" {
  var tester = Tester.new(soup_and_beef(), at_time(18, 50))
  screen = tester.press("ll")
  expect screen.contains("Dessert 10 min late, at 20:20.")
    and screen.contains("Waiting too long: Beef by 5 min.")
  undone = tester.press("u")
  expect undone.contains("Dessert 5 min late, at 20:15.") and not undone.contains("too long")
}

test "a course is to come until its steps are done and its time has come" {
  var tester = Tester.new(soup_and_beef(), at_time(18, 59))
  is_done_early = each(false, true)
  if is_done_early { _ = tester.press("d") }
  _ = tester.wait(59)
  expect tester.top(1)[0].starts_with("Starter 19:00")
  _ = tester.wait(1)
  expect tester.top(1)[0].starts_with(if is_done_early { "Main 19:30" } else { "Starter 19:00" })
}

test "courses that add no delay of their own name the late one that they follow" {
  var tester = Tester.new(soup_and_beef(), at_time(19, 4))
  _ = tester.press("d")
  expect tester.top(3) == [
    "Main 19:34  Now Wed 19:04:00",
    "Main 4 min late, at 19:34. Dessert 4 min late, at 20:14.",
    "Main follows Starter, which was 4 min late.",
  ]

  _ = tester.wait(30 * 60)
  _ = tester.press("2d")
  expect tester.top(3)[1..] == [
    "Dessert 4 min late, at 20:14.",
    "Dessert follows Main, which was 4 min late because of Starter.",
  ]

  _ = tester.wait(3600)
  top = tester.top(2)
  expect top[0].starts_with("Dessert 20:14")
    and top[1].starts_with("Dessert was 4 min late, at 20:14.")
}

test "a course that's still to come is explained, though one that's over added more delay" {
  var tester = Tester.new(soup_and_beef(), at_time(19, 10))
  _ = tester.press("d")
  _ = tester.wait(31 * 60)
  expect tester.top(3)[2] == "Main is held up. Beef: Roast is running 11 min over."
}

test "with any courses, the top has the next, the first late one and the last, with whole times" (
  name_sizes: List<u8>,
  late_at: u8,
) {
  letters: List<Text> = ["a", "é", "花"]
  names = ["Soup"] + name_sizes.map(size => "K{letters[size % 3].repeat(size % 40)}")
  var meal = dinner(0, [], [dish("Jelly", 0, [Step { name: "Set", minutes: 99_999 }])])
  meal.courses = (names + ["Coffee"]).map(name => Course { name, gap_minutes: 1 })
  meal.dishes[0].course = late_at % meal.courses.size
  var tester = Tester.new(meal, at_time(18, 59))
  top = tester.top(3)
  expect top[0].starts_with("Soup ") and top[0].ends_with("Now Wed 18:59:00")
  for course in [meal.dishes[0].course, meal.courses.size - 1] {
    name = wording.short_name(meal.courses[course].name)
    time = wording.clock(Zone.new_utc(), tester.app.plan.serve_times[course])
    late = wording.span((99_998 - meal.dishes[0].course) * 60)
    expect top[1..].any(row => row.contains("{name} {late} late, at {time}."))
  }
}
