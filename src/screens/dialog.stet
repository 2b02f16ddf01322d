// Shows the form or the question that's open, over whichever screen is behind it.
import extra/term_ui as ui
import ../app { App }
import ../forms { Field }
import ./palette

const box_width: ui.Length = :fixed(66)

pub fn show(edit app: App) {
  show_form(edit app)
  show_question(edit app)
}

fn show_form(edit app: App) {
  var form = app.form else return
  var is_accepted = false, is_canceled = false
  ui.dialog("form", copy form.title, width: box_width, () => {
    for edit field in form.fields {
      if input(edit field, label_columns: 10) { is_accepted = true }
    }

    problem(form.problem)
    ui.label("enter saves  tab moves on  ctrl-u clears  esc cancels", style: palette.muted)
    if ui.is_pressed(:escape) { is_canceled = true }
  })

  app.form = if is_canceled { none } else { form }
  if is_accepted and app.accept_form() is some(wrong_field) { ui.focus(wrong_field) }
}

fn show_question(edit app: App) {
  var question = app.question else return
  var is_accepted = false, is_canceled = false
  ui.dialog("question", "When was it {question.kind.name}?", width: box_width, () => {
    ui.text(app.plan.meal.label(app.plan.bookings[question.at].task), style: palette.strong)
    if input(edit question.minutes, label_columns: 14) { is_accepted = true }
    if edit question.done is some(field) and input(edit field, label_columns: 14) {
      is_accepted = true
    }

    if edit question.oven is some(field) and input(edit field, label_columns: 14) {
      is_accepted = true
    }

    problem(question.problem)
    moving = if question.done is none { "" } else { "tab moves on  " }
    ui.label("enter marks it  {moving}ctrl-u clears  esc cancels", style: palette.muted)
    if ui.is_pressed(:escape) { is_canceled = true }
  })

  app.question = if is_canceled { none } else { question }
  if is_accepted { app.record() }
}

// Returns true when Enter is pressed in the field.
fn input(edit field: Field, label_columns: Size) -> Bool {
  var is_entered = false
  ui.row(gap: 1, () => {
    is_focused = ui.has_focus(field.label)
    ui.label(
      "{if is_focused { "›" } else { " " }} {field.label}",
      style: if is_focused { ui.theme().focus } else { palette.strong },
      width: :fixed(label_columns),
    )
    is_entered = ui.text_input(field.label, edit field.value)
    ui.label(field.hint, style: palette.muted, width: :fixed(19))
  })

  is_entered
}

// The row is kept even while it's empty, so that the box doesn't jump.
fn problem(text: Str) {
  ui.text(if text.is_empty() { " " } else { text }, style: palette.alarm)
}
