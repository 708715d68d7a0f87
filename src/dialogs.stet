// The dialogs that open over the table. Enter accepts one, and Escape closes it.
import extra/term_ui as ui
import ./app { App }
import ./forms { LotForm, TargetForm, usual_sack_kilos }
import ./styles
import ./tea { Quality }

pub fn show(edit app: App) {
  (title, width) = match app.dialog else return {
    :lot(none, _) => ("New lot", 60)
    :lot(some(_), _) => ("Edit lot", 60)
    :target(_) => ("House taste", 60)
  }

  ui.dialog(title, title, width: :fixed(width), () => ui.column(padding: (1, 0), () => {
    edit dialog = app.dialog else return
    is_accepted = match edit dialog {
      :lot(_, form) => lot_fields(edit form)
      :target(form) => target_fields(edit form)
    }

    styles.notice(app.notice)
    styles.help([("Tab", "next field"), ("Enter", "accept"), ("Esc", "cancel")])
    if is_accepted { app.accept_dialog() }
    if ui.is_pressed(:escape) { app.dialog = none }
  }))
}

// Like the functions below that draw several, this returns true at Enter.
fn field(title: Str, edit value: Text, hint: Str = "") -> Bool {
  var is_entered = false
  ui.row(() => {
    style = if ui.has_focus(title) { ui.theme().focus } else { styles.plain }
    ui.label(title, style: style, width: :fixed(16))
    is_entered = ui.text_input(title, edit value, placeholder: hint)
  })

  is_entered
}

fn lot_fields(edit form: LotForm) -> Bool {
  var is_entered = field("Name", edit form.name)
  if field("Price, $/kg", edit form.price, "blank if it's still to be auctioned") {
    is_entered = true
  }

  if field("Sacks", edit form.sacks) { is_entered = true }
  if field("Kilos a sack", edit form.sack_kilos, "{usual_sack_kilos}") { is_entered = true }
  for quality in Quality.all {
    if field(quality.title, edit form.scores[Int(quality)], "blank if untasted") {
      is_entered = true
    }
  }

  is_entered
}

fn target_fields(edit form: TargetForm) -> Bool {
  var is_entered = false
  for quality in Quality.all {
    ui.row(() => {
      if field("{quality.title} from", edit form.lows[Int(quality)]) { is_entered = true }
      if field("{quality.title} to", edit form.highs[Int(quality)]) { is_entered = true }
    })
  }

  is_entered
}
