// The state of the interface, and what the user can do to it.
import zone { Zone }
import ./edits { Item }
import ./fields { InvalidField, Label }
import ./forms { Event, Form, Question }
import ./marks { Kind, Mark, Start }
import ./meal { Booking, Meal, Refusal, Slot, Time }
import ./plan { Plan }
import ./planner/schedule { Schedule }
import ./room { Shortage }
import ./rules
import ./wording

// The countdowns come up by themselves this long before the first step.
const notice_seconds = 300

pub table Screen | title: Str  | key: Char | hint: Str {
  plan           | "Plan"      | '1'       | "↑ ↓ choose a step. ▸ is underway, ✓ is done and ▼ is now. S/D backdate a mark."
  countdown      | "Countdown" | '2'       | "↑ ↓ ← → choose the step to mark. S and D backdate a start or a finish."
  menu           | "Menu"      | '3'       | "[ and ] move a step or a dish. C clears every mark, for another service."
}

// A start that waits for a second press. `at` is a position in the plan's bookings.
pub data Offer { at: Size, oven: Size }

// What the last key did, or why it did nothing. An offer stands for as long as its notice does.
pub data Notice { text: Text, is_refusal: Bool = false, offer: Offer? = none }

// A change that can be undone, and how things stood before it.
pub data Change { summary: Text, plan: Plan, selected: Size }

pub type App {
  pub readonly plan: Plan,
  pub local: Zone,
  pub readonly now: Time,
  pub screen: Screen = :plan,
  pub selected: Size = 0,  // A position in the plan's bookings, unless it has none.
  pub zoom: Size = 0,
  pub menu_row: Size = 0,
  pub form: Form? = none,
  pub notice: Notice? = none,
  pub save_problem: Text? = none,
  pub readonly changes: List<Frozen<Change>> = [],
}
  // The plan on the screen has caught up with the time on the screen, so a mark starts from that.
  claim @plan.is_up_to_date(@now)

  // Everything that says NOW can be done together.
  claim @plan.can_be_obeyed(@now)

  // A step keeps the oven that it was called into, except through a mark, an edit or an undo.
  claim every pub method except [mark, record, undo, remove, move_item, clear_marks, accept_form] {
    @plan.keeps_ovens_of(old @plan)
  }

  // Only these five can touch a step that has started, and each claims what it does to one.
  claim every pub method except [mark, record, undo, remove, clear_marks] {
    rules.leaves_started_steps_alone(old @plan.meal, @plan.meal)
  }

  // No step stays put off for a later time than its dish is asked for. An undo gives back both
  // together, and `remove`, which may renumber the dishes, has its own claim.
  claim every pub method except [undo, remove] {
    rules.leaves_no_stale_put_off(old @plan.meal, @plan.meal)
  }

pub fn App.new(take plan: Plan, take local: Zone) -> App {
  now = plan.made_at
  plan.call_steps(now)
  var app = App { now, plan, local }
  app.go_to(if app.plan.meal.has_started() { :countdown } else { :plan })
  app
}

pub fn App.go_to(edit self, screen: Screen) {
  @screen = screen
  @select_most_urgent()
}

fn App.select_most_urgent(edit self) { @selected = @plan.agenda().first() else 0 }

pub fn App.tick(edit self, clock: Time) {
  // The step that was chosen stays chosen, unless the countdowns come up by themselves.
  claim (@screen, @selected) == (old @screen, old @selected)
    or (old @screen is :plan and @screen is :countdown and not (old self).is_in_service())

  now = marks.present(@plan.meal, clock)
  if now == @now { return }

  was_in_service = @is_in_service()
  @now = now
  @plan.catch_up(now)
  @plan.call_steps(now)
  if @screen is :plan and @is_in_service() and not was_in_service { @go_to(:countdown) }
}

fn App.is_in_service(self) -> Bool {
  @plan.meal.has_started()
    or @plan.bookings.any(booking => booking.slot.start <= @now + notice_seconds)
}

// The oven that's on offer for the selected step, or else the one on its card and in its row.
fn App.named_oven(self) -> Size? {
  @offered_oven() else @plan.bookings.get(@selected)?.slot.oven
}

// Marks the selected step.
pub fn App.mark(edit self, kind: Kind) {
  claim rules.keeps_what_has_started(old @plan.meal, @plan.meal)

  // A start is only recorded in the oven that's on offer, or else the one that the screen gives.
  spec present = marks.present(old @plan.meal, old @now)
  spec told = match kind {
    :started => Mark.started(Start { oven: (old self).named_oven() })
    :done => Mark.done(0)
    :late => Mark.late
  }

  claim @plan.meal == old @plan.meal or @plan.has_marked(old @plan, old @selected, told, present)
  claim @plan.keeps_other_ovens_of(old @plan, old @selected, kind is :started)

  if @selected >= @plan.bookings.size { return }
  mark = @plan.mark_for(@selected, kind, @offered_oven())
  marked = @with_mark(@selected, mark) catch refusal { return @refuse(refusal.message) }

  if mark is :started(start)
      and (@named_oven(), start.oven) is (some(busy), some(oven))
      and oven != busy {
    text = wording.other_oven(busy, oven, @plan, marked)
    @notice = Notice { text, is_refusal: true, offer: Offer { at: @selected, oven } }
    return
  }

  @accept_mark(marked, mark)
}

// The plan that a mark would lead to. It fails with the words for why there's none.
fn App.with_mark(self, at: Size, mark: Mark) -> Plan {
  var marked = @plan
  marked.mark(at, mark, @now) catch Shortage(lacking) {
    fail Refusal { message: wording.shortage(lacking, @local) }
  }

  marked
}

// Goes on to a plan in which the selected step is marked. A late one stays selected, so that it can
// be given more time.
fn App.accept_mark(edit self, take marked: Plan, mark: Mark) {
  proved require marked.is_up_to_date(@now)
  claim @plan.is_as_good_as(old marked) and @plan.keeps_ovens_of(old marked)

  Booking { task, slot } = marked.bookings[@selected]
  summary = wording.marked(marked.meal.label(task), mark, slot, @local)
  had_started = @plan.meal.has_started()
  @change_to(marked, summary)
  if mark is not :late { @select_most_urgent() }
  if mark is :started(_) and not had_started { @screen = :countdown }
}

// Asks how long ago the selected step was started or done, unless no answer would do.
pub fn App.ask(edit self, event: Event) {
  booking = @plan.bookings.get(@selected) else return
  {
    match event {
      :started => marks.check_turn(@plan.meal, booking.task)
      :done => _ = marks.slot_to_finish(booking.task.step)
    }
  } catch refusal {
    return @refuse(refusal.message)
  }

  @form = forms.for_question(Question { at: @selected, event }, @plan.meal.kitchen, booking)
}

// Marks the step that the open form asks about. An answer that's refused leaves it open.
pub fn App.record(edit self) {
  claim rules.keeps_what_has_started(old @plan.meal, @plan.meal)

  // If anything is marked, it's the step that was asked about, just as the answer says.
  spec present = marks.present(old @plan.meal, old @now)
  claim @plan.meal == old @plan.meal
    or (old @form is some(box)
      and box.purpose is :question(asked)
      and box.answer(asked.event, old @plan.meal.kitchen) returns mark
      and @plan.has_marked(old @plan, asked.at, mark, present))

  claim if old @form is some(box) and box.purpose is :question(asked) {
    @plan.keeps_other_ovens_of(old @plan, asked.at, asked.event is :started)
  }

  form = @form else return
  :question(question) = form.purpose else return
  @selected = question.at  // The countdowns choose their own step if they come up meanwhile.
  {
    mark = form.answer(question.event, @plan.meal.kitchen)
    @accept_mark(@with_mark(question.at, mark), mark)
  } catch e {
    @refuse(match e {
      InvalidField(invalid) => invalid.message
      Refusal(refusal) => refusal.message
    })
  }
}

fn App.offered_oven(self) -> Size? {
  offer = try @notice?.offer
  if offer.at == @selected { offer.oven } else { none }
}

pub fn App.withdraw_offer(edit self) {
  if @notice?.offer is not none { @notice = none }
}

// An open form shows the reason itself.
fn App.refuse(edit self, text: Str) {
  if edit @form is some(form) {
    form.problem = text
  } else {
    @notice = Notice { text, is_refusal: true }
  }
}

// Goes on to another plan, and closes any form that led to it.
fn App.change_to(edit self, take changed: Plan, summary: Str) {
  proved require changed.is_up_to_date(@now)

  // An undo leads back to the plan that this replaces.
  claim @plan.is_as_good_as(old changed) and @plan.keeps_ovens_of(old changed)
  claim @changes.size == old @changes.size + 1 and @changes.last()?.plan == old @plan

  changed.call_steps(@now)
  before = replace(edit @plan, changed)
  @changes.push(Frozen.of(Change { summary, plan: before, selected: @selected }))
  (@notice, @form) = (Notice { text: summary }, none)
}

pub fn App.undo(edit self) {
  claim @plan.meal == ((old @changes).last()?.plan.meal else old @plan.meal)

  change = @changes.pop() else return @refuse("There's nothing to undo.")
  (@plan, @selected) = (change.plan, change.selected)
  @plan.forget_calls()
  @plan.catch_up(@now)
  @plan.call_steps(@now)
  @notice = Notice { text: "Undone: {change.summary}" }
}

// Plans an edited meal, given the times that its steps had. It fails if the meal can't be planned.
fn App.adopt(edit self, edited: Meal, times: Schedule, summary: Str) {
  claim @plan.meal == if succeeds { edited } else { old @plan.meal }

  @change_to(Plan.resume(edited, times, @now), summary)
  @select_most_urgent()
}

// Makes an edit, which returns its summary, or shows why it was refused.
fn App.edit_meal(edit self, change: fn(edit Meal, edit Schedule) -> Text fails Refusal) {
  var edited = copy @plan.meal, times = @plan.schedule(@now)
  {
    summary = change(edit edited, edit times)
    @adopt(edited, times, summary)
  } catch refusal {
    @refuse(refusal.message)
  }
}

fn App.show_item(edit self, item: Item) {
  @menu_row = edits.items(@plan.meal).find(item) else panic("it was just put on the menu")
}

pub fn App.remove(edit self, item: Item) {
  claim (rules.leaves_started_steps_alone(old @plan.meal, @plan.meal)
      and rules.leaves_no_stale_put_off(old @plan.meal, @plan.meal))
    or (item is :dish(dish) and rules.drops_dish(old @plan.meal, @plan.meal, dish))

  @edit_meal((edit edited, edit times) => {
    before = copy edited
    name = edits.remove(edit edited, item)
    if item is :course(_) {
      return wording.edited("{wording.short_name(name)} is removed.", before, edited)
    }

    if item is :dish(dish) { times.remove_dish(dish) }
    if item is :step(dish, position) { _ = times.dishes[dish].remove(position) }
    "{name} is removed."
  })
}

// Moves a step within its dish, or a dish to another course.
pub fn App.move_item(edit self, item: Item, offset: Int) {
  var moved = item
  @edit_meal((edit edited, edit _times) => {
    if item is :dish(dish) {
      before = copy edited
      edits.move_dish(edit edited, dish, offset)
      course = wording.short_name(edited.courses[edited.dishes[dish].course].name)
      return wording.edited("The dish is moved to {course}.", before, edited)
    }

    moved = edits.move_step(edit edited, item, offset)
    "The step is moved."
  })

  @show_item(moved)
}

pub fn App.clear_marks(edit self) {
  claim rules.clears_marks(old @plan.meal, @plan.meal) or @plan.meal == old @plan.meal

  @edit_meal((edit edited, edit _times) => {
    edits.clear_marks(edit edited)
    "Every mark is cleared."
  })
}

pub fn App.open_form(edit self, item: Item) {
  @form = forms.for_item(@plan.meal, item, @local, @now) catch refusal {
    return @refuse(refusal.message)
  }
}

// The new course goes after this item's, or first if the item is above them all.
pub fn App.add_course(edit self, item: Item) {
  at = edits.course_of(@plan.meal, item).map(course => course + 1) else 0
  @form = forms.for_new_course(@plan.meal, at)
}

// The new dish joins this item's course, or else the first.
pub fn App.add_dish(edit self, item: Item) {
  @form = forms.for_new_dish(@plan.meal, edits.course_of(@plan.meal, item) else 0)
}

// The new step goes after this step, or at the end of this dish.
pub fn App.add_step(edit self, item: Item) {
  meal = @plan.meal
  match item {
    :serving | :kitchen | :course(_) => @refuse("Choose a dish first, or press n for a new one.")
    :dish(dish) => @form = forms.for_new_step(meal, dish, meal.dishes[dish].steps.size)
    :step(dish, position) => @form = forms.for_new_step(meal, dish, position + 1)
  }
}

// Makes the edit that the open form describes. One that's refused stays open, and this returns the
// field that's at fault, if one is.
pub fn App.accept_form(edit self) -> Label? {
  form = @form else return none
  :entry(entry) = form.purpose else return none
  (local, now) = (@local, @now)
  var at_fault: Label? = none
  @edit_meal((edit edited, edit times) => {
    before = copy edited
    form.apply(entry, edit edited, local) catch InvalidField(invalid) {
      at_fault = invalid.label
      fail Refusal { message: invalid.message }
    }

    if entry.is_new and entry.item is :step(dish, position) {
      times.dishes[dish].insert(position, Slot { start: now, end: now })
    }

    wording.edited("{form.title} is saved.", before, edited)
  })

  if @form is none { @show_item(entry.item) }
  at_fault
}
