// The dialogs that open over the table. Enter accepts one, and Escape closes it.
import extra/term_ui as ui
import ./app { App, Dialog, Notice }
import ./blend_lists
import ./book { is_trial_saved }
import ./forms { LotForm, TargetForm, WinForm, usual_sack_kilos }
import ./keyboard { is_escape_pressed }
import ./styles
import ./tea { Quality }
import ./worth_labels

table title(dialog: Dialog) -> Str {
  :lot(none, _)    => "New lot"
  :lot(some(_), _) => "Edit lot"
  :target(_)       => "House taste"
  :save(_)         => "Save the trial"
  :blends(_, _)    => "Saved blends"
  :swaps(_, _)     => "Swaps on target, with savings for the same weight of tea"
  :worth(_, _)     => "What the lot is worth"
  :won(_, _)       => "What did you pay?"
}

pub fn show(edit app: App) {
  name = copy title(app.dialog else return)
  ui.dialog(name, name, width: :fixed(76), () => ui.column(padding: (1, 0), () => {
    contents(edit app)
    if is_escape_pressed() { app.close_dialog() }
  }))
}

fn contents(edit app: App) {
  // **No key in the list of blends deletes a lot,** or changes one.
  claim if (old app).dialog is some(:blends(_, _)) { identical(app.book.lots, (old app).book.lots) }

  // **No key in the form for a blend's name is a command.** Until it saves, the form stays open.
  claim if (old app).dialog is some(:save(_)) {
    (app.dialog is some(:save(_)) and identical(app.book, (old app).book))
      or is_trial_saved((old app).book, app.book)
  }

  var dialog = copy (app.dialog else return)
  is_accepted = match edit dialog {
    :lot(_, form) => form_with(app.notice, () => lot_fields(edit form))
    :target(form) => form_with(app.notice, () => target_fields(edit form))
    :save(name) => form_with(save_notice(app), () => field("Name", edit name, "such as Week 2"))
    :blends(selected, deleted) => blend_lists.saved(app.book, deleted, edit selected)
    :swaps(found, selected) => blend_lists.suggested(app.book, found, edit selected)
    :worth(found, selected) => blend_lists.worth(app.book, found, edit selected)
    :won(id, form) => form_with(app.notice, () => {
      ui.text("{app.book.lot(id).name}  {worth_labels.on_sheet(app, id)}", style: styles.strong)
      win_fields(edit form, app.book.lot(id).sacks)
    })
  }

  app.update_dialog(dialog)
  if is_accepted { app.accept_dialog() }
  if app.dialog is some(:blends(at, _))
      and at < app.book.blends.size
      and ui.is_pressed(:char('d')) {
    app.remove_blend(at)
  }
}

// A notice goes at the next key, but a fault in the trial shows for as long as the form is open.
fn save_notice(app: App) -> Notice? {
  refusal = app.book.trial_refusal() else return app.notice
  Notice.warning(refusal.message())
}

fn form_with(notice: Notice?, fields: fn() -> Bool) -> Bool {
  is_entered = fields()
  styles.notice(notice)
  styles.help([("Tab", "next field"), ("Enter", "accept"), ("Esc", "cancel")])
  is_entered
}

// Like the functions below that draw several, this returns true at Enter.
fn field(title: Str, edit value: Text, hint: Str = "") -> Bool {
  var is_entered = false
  ui.row(() => {
    style = if ui.has_focus(title) { ui.theme().focus } else { styles.plain }
    ui.label(title, style: style, width: :fixed(16))
    is_entered = ui.text_input(title, edit value, placeholder: hint)
  })

  is_entered
}

fn lot_fields(edit form: LotForm) -> Bool {
  var is_entered = field("Name", edit form.name)
  if field("Price, $/kg", edit form.price, "blank if it's still to be auctioned") {
    is_entered = true
  }

  if field("Sacks", edit form.sacks) { is_entered = true }
  if field("Kilos a sack", edit form.sack_kilos, "{usual_sack_kilos}") { is_entered = true }
  for quality in Quality.all {
    if field(quality.title, edit form.scores[Int(quality)], "blank if untasted") {
      is_entered = true
    }
  }

  is_entered
}

fn win_fields(edit form: WinForm, all_sacks: Int) -> Bool {
  is_entered = field("Price, $/kg", edit form.price)
  field("Sacks", edit form.sacks, "{all_sacks}") or is_entered
}

fn target_fields(edit form: TargetForm) -> Bool {
  var is_entered = false
  for quality in Quality.all {
    ui.row(() => {
      if field("{quality.title} from", edit form.lows[Int(quality)]) { is_entered = true }
      if field("{quality.title} to", edit form.highs[Int(quality)]) { is_entered = true }
    })
  }

  is_entered
}
