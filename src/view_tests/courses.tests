// Listing, adding, moving and removing courses.
import ../helpers { at_time, course_times, seven, soup_and_beef, start_times, three_bakes }
import ../meal { Meal }
import ../sample
import ./tester { Tester, clear, down, end_key, escape }

fn Tester.set_gap(edit self, course: Size, minutes: Str) -> Text {
  @on_menu(:course(course), "\r\t{clear}{minutes}\r")
}

fn Tester.course_names(self) -> Text { @app.plan.meal.courses.map(each => each.name).join(" ") }

test "the menu lists dishes under their courses, with when each is asked and planned for" {
  var meal = three_bakes(pie_minutes: 45)
  meal.dishes.reverse()
  meal.courses[2].gap_minutes = 260
  var tester = Tester.new(meal, at_time(16, 0))
  lines =
    tester.press("3").lines().filter(line => line.contains(" ── ") or line.contains("can't wait"))
  expect lines.map(line => line.words().list().join(" ")) == [
    "── Starter asked 19:00, planned 19:00",
    "C Soufflé can't wait",
    "── Main asked 19:30, planned 19:45, gap 30 min",
    "B Pie can't wait",
    "── Dessert asked 23:50, planned 7 Jan 00:05, gap 260 min",
    "A Tart can't wait",
  ]
}

test "the serving time moves every course" {
  var tester = Tester.new(three_bakes(), at_time(16, 0))
  _ = tester.press("t{clear}19:15\r")
  expect course_times(tester.app.plan) == "19:15 19:45 20:25"
  expect start_times(tester.app.plan) == "18:55 19:15 19:50"
}

test "courses are removed once they're empty and added anywhere, and it can all be undone" {
  var tester = Tester.new(three_bakes(), at_time(16, 0))
  expect tester.on_menu(:course(1), "x").contains("can't be removed while it has dishes.")
  expect tester.set_gap(1, each("0", "1.5", "")).contains("Gap has to be a whole number from 1 to")
  _ = tester.press(escape)
  expect tester.app.plan.meal == three_bakes()

  _ = tester.on_menu(:dish(1), "x")
  expect course_times(tester.app.plan) == "19:00 19:30 20:10"
  expect tester.on_menu(:course(1), "x").contains("Main is removed.")
  expect course_times(tester.app.plan) == "19:00 19:40"
  expect start_times(tester.app.plan) == "18:40 19:05"

  _ = tester.on_menu(:serving, "cCanapés\r")
  expect course_times(tester.app.plan) == "19:00 19:30 20:10"
  _ = tester.on_menu(:step(0, 0), "cSpeeches\t{clear}1\r")
  expect tester.course_names() == "Canapés Starter Speeches Dessert"
  expect course_times(tester.app.plan) == "19:00 19:30 19:31 20:11"
  expect start_times(tester.app.plan) == "19:10 19:36"

  _ = tester.press("uuuu")
  expect tester.app.plan.meal == three_bakes()
}

test "whichever course is first takes the serving time, and forgets its gap" {
  var tester = Tester.new(Meal { ..three_bakes(), dishes: [] }, at_time(16, 0))
  _ = tester.on_menu(:course(0), "xx")
  expect tester.course_names() == "Dessert" and course_times(tester.app.plan) == "19:00"
  expect tester.press("x").contains("The only course can't be removed.")
  _ = tester.on_menu(:kitchen, "cCheese\r")
  expect tester.course_names() == "Cheese Dessert"
    and course_times(tester.app.plan) == "19:00 19:30"
}

test "a shorter gap cancels the put-offs of the dishes that it brings forward, and no others" {
  var tester = Tester.new(three_bakes(), at_time(16, 0))
  _ = tester.press("{end_key}l")
  put_off = tester.app.plan
  expect course_times(put_off) == "19:00 19:30 20:15"

  expect tester.set_gap(2, "35").contains("Course is saved. The put-off is cancelled.")
  expect course_times(tester.app.plan) == "19:00 19:30 20:05"
  expect start_times(tester.app.plan) == "18:40 19:00 19:30"
  _ = tester.press("u")
  expect tester.app.plan == put_off

  _ = tester.press("u1l")
  expect not tester.set_gap(2, "35").contains("cancelled")
  expect tester.app.plan.meal.dishes[0].steps[0].progress == :put_off(at_time(18, 45))
}

test "a dish that's moved to an earlier course loses its put-off, and one that's moved later doesn't" {
  var tester = Tester.new(three_bakes(), at_time(16, 0))
  _ = tester.press("{down}l")
  expect tester.on_menu(:dish(1), "]").lines().has(" The dish is moved to Dessert.")
  expect tester.press("]").contains("can't move any further")
  expect tester.press("[").contains("The dish is moved to Main. The put-off is cancelled.")
  expect tester.app.plan.meal == three_bakes()
}

test "a longer gap leaves a roast where it was started, and warns that it will wait" {
  var tester = Tester.new(soup_and_beef(), at_time(19, 0))
  _ = tester.press("d")
  _ = tester.wait(600)
  _ = tester.press("l")
  expect course_times(tester.app.plan) == "19:00 19:35 20:15"
  expect tester.set_gap(1, "45").contains("Waiting too long: Beef by 5 min.")
  expect course_times(tester.app.plan) == "19:00 19:45 20:25" and tester.app.plan.holdups.is_empty()
  expect start_times(tester.app.plan) == "18:40 18:30"
}

// The sample, with a soufflé before it and its tart after.
fn sample_in_courses() -> Tester {
  var tester = Tester.new(sample.dinner(seven), at_time(14, 0))
  _ = tester.on_menu(:course(0), "\r{clear}Main\r" + "cDessert\t{clear}40\r")
  _ = tester.on_menu(:serving, "cStarter\r")
  _ = tester.set_gap(1, "45")
  _ = tester.on_menu(:dish(8), "]" + "\r\t{clear}15\r")
  _ = tester.on_menu(
    :course(0),
    "nSoufflé\t{clear}2\r" + "aWhisk\t15\r" + "aBake\t20\t{clear}0\t200\r",
  )
  tester
}

test "the sample is made into three courses, which are all on time" {
  set_time_limit(120s)
  tester = sample_in_courses()
  plan = tester.app.plan
  expect tester.course_names() == "Starter Main Dessert" and plan.bookings.size == 31
  expect plan.meal.dishes.map(each => each.course) == [1, 1, 1, 1, 1, 1, 1, 1, 2, 0]
  expect course_times(plan) == "19:00 19:45 20:25" and plan.overwaits().is_empty()
}
