// The main screen, and what each key does there.
import extra/term_ui as ui
import ./app { App }
import ./dialogs
import ./keyboard { is_escape_pressed }
import ./lot_table
import ./sale_sheet
import ./styles
import ./trial_panel

// This runs again after every key, so change the state only inside a handler.
pub fn show(edit app: App) {
  // A notice lasts until the next key, and a number until a key that isn't part of it.
  ui.intercept_keys(event => {
    app.notice = none
    if event is not :key(:char('0'..='9' | '.' | ',') | :backspace, _) { app.stop_typing() }
    false
  })

  if app.save_failure is not none { ui.label("") }  // This leaves room for the warning below.
  is_at_sale = app.sheet is not none
  if is_at_sale { sale_sheet.show(edit app) } else { lot_table.show(edit app) }
  trial_panel.show(app.book, app.left_out)
  if app.dialog is none { styles.notice(app.notice) } else { ui.label("") }
  if is_at_sale {
    sale_sheet.keys(edit app)
  } else {
    trial_keys(edit app)
    book_keys(edit app)
  }

  kept_copies(app)  // This leaves room for the same message below, however it wraps.
  dialogs.show(edit app)

  // These come last, so that no dialog covers them.
  if not app.uncleared_copies().is_empty() {
    ui.overlay(:bottom_left, width: :fill, () => kept_copies(app))
  }

  if app.save_failure is some(reason) {
    ui.overlay(:top_left, width: :fill, () => ui.label("NOT SAVED: {reason}", style: styles.bad))
  }
}

fn kept_copies(app: App) {
  names = app.uncleared_copies()
  if names.is_empty() { return }
  ui.text("Your hand edit is kept in {names.join(", ")}. Esc clears this.", style: styles.bad)
}

fn trial_keys(edit app: App) {
  for digit, key in "0123456789".char_list() {
    if ui.is_pressed(:char(key)) { app.type_digit(digit) }
  }

  if ui.is_pressed(:char('.')) or ui.is_pressed(:char(',')) { app.type_separator() }
  if ui.is_pressed(:backspace) { app.erase_digit() }
  if ui.is_pressed(:char('+')) or ui.is_pressed(:right) { app.add_sacks(1) }
  if ui.is_pressed(:char('-')) or ui.is_pressed(:left) { app.add_sacks(-1) }
  if ui.is_pressed(:char('c')) { app.clear_trial() }
  if ui.is_pressed(:char('s')) { app.find_swaps() }
  if ui.is_pressed(:char('w')) { app.estimate_worth() }
  if ui.is_pressed(:char('b')) { app.open_sheet() }
  if ui.is_pressed(:char('v')) { app.begin_saving() }

  styles.help([
    ("0-9 + -", "sacks"),
    ("c", "clear"),
    ("s", "swaps"),
    ("w", "what the lot is worth"),
    ("b", "sale"),
    ("v", "save blend"),
  ])
}

fn book_keys(edit app: App) {
  if ui.is_pressed(:char('a')) { app.begin_new_lot() }
  if ui.is_pressed(:char('e')) { app.begin_editing_lot() }
  if ui.is_pressed(:char('d')) { app.remove_lot() }
  if ui.is_pressed(:char('h')) { app.hold_or_release() }
  if ui.is_pressed(:char('t')) { app.begin_editing_target() }
  if ui.is_pressed(:char('l')) { app.list_blends() }
  if ui.is_pressed(:char('u')) { app.undo() }
  if is_escape_pressed() { app.clear_copies() }
  if ui.is_pressed(:char('q')) { ui.quit() }

  styles.help([
    ("a", "add lot"),
    ("e", "edit"),
    ("d", "delete"),
    ("h", "hold"),
    ("t", "target"),
    ("l", "list blends"),
    ("u", "undo"),
    ("q", "quit"),
  ])
}
