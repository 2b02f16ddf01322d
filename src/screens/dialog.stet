// Shows the form that's open, over whichever screen is behind it.
import extra/term_ui as ui
import ../app { App }
import ../fields { Field }
import ../forms { Form }
import ./palette

const box_width: ui.Length = :fixed(66)

pub fn show(edit app: App) {
  var form = app.form else return
  var is_accepted = false, is_canceled = false
  ui.dialog("form", copy form.title, width: box_width, () => {
    if form.purpose is :question(question) {
      ui.text(app.plan.meal.label(app.plan.bookings[question.at].task), style: palette.strong)
    }

    label_columns = if form.purpose is :question(_) { 14 } else { 10 }
    for edit field in form.fields {
      if input(edit field, label_columns) { is_accepted = true }
    }

    problem(form.problem)
    ui.label("{first_keys(form)}  ctrl-u clears  esc cancels", style: palette.muted)
    if ui.is_pressed(:escape) { is_canceled = true }
  })

  app.form = if is_canceled { none } else { form }
  if is_accepted { accept(edit app) }
}

fn first_keys(form: Form) -> Str {
  match form.purpose {
    :entry(_) => "enter saves  tab moves on"
    :question(_) if form.fields.size > 1 => "enter marks it  tab moves on"
    :question(_) => "enter marks it"
  }
}

fn accept(edit app: App) {
  match app.form?.purpose {
    some(:entry(_)) => if app.accept_form() is some(at_fault) { ui.focus(at_fault.text) }
    some(:question(_)) => app.record()
    none => {}
  }
}

// Returns true when Enter is pressed in the field.
fn input(edit field: Field, label_columns: Size) -> Bool {
  var is_entered = false
  ui.row(gap: 1, () => {
    is_focused = ui.has_focus(field.label.text)
    ui.label(
      "{if is_focused { "›" } else { " " }} {field.label.text}",
      style: if is_focused { ui.theme().focus } else { palette.strong },
      width: :fixed(label_columns),
    )
    is_entered = ui.text_input(field.label.text, edit field.value)
    ui.label(field.hint, style: palette.muted, width: :fixed(19))
  })

  is_entered
}

// The row is kept even while it's empty, so that the box doesn't jump.
fn problem(text: Str) {
  ui.text(if text.is_empty() { " " } else { text }, style: palette.alarm)
}
