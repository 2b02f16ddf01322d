// Shows the form that's open, over whichever screen is behind it.
import extra/term_ui as ui
import ../app { App }
import ./palette

pub fn show(edit app: App) {
  var form = app.form else return
  var is_accepted = false, is_canceled = false
  ui.dialog("form", copy form.title, width: :fixed(66), () => {
    for at in 0..form.fields.size {
      ui.row(gap: 1, () => {
        edit field = form.fields[at]
        is_focused = ui.has_focus(field.label)
        ui.label(
          "{if is_focused { "›" } else { " " }} {field.label}",
          style: if is_focused { ui.theme().focus } else { palette.strong },
          width: :fixed(10),
        )
        if ui.text_input(field.label, edit field.value) { is_accepted = true }
        ui.label(field.hint, style: palette.muted, width: :fixed(19))
      })
    }

    ui.text(if form.problem.is_empty() { " " } else { form.problem[..] }, style: palette.alarm)
    ui.label("enter saves  tab moves on  ctrl-u clears  esc cancels", style: palette.muted)
    if ui.is_pressed(:escape) { is_canceled = true }
  })

  app.form = if is_canceled { none } else { form }
  if is_accepted and app.accept_form() is some(wrong_field) { ui.focus(wrong_field) }
}
