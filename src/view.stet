// The main screen, and what each key does there.
import extra/term_ui as ui
import ./app { App }
import ./dialogs
import ./lot_table
import ./styles

// This runs again after every key, so change the state only inside a handler.
pub fn show(edit app: App) {
  // A notice lasts until the next key.
  ui.intercept_keys(_ => {
    app.notice = none
    false
  })

  lot_table.show(edit app)
  if app.dialog is none { styles.notice(app.notice) } else { ui.label("") }
  keys(edit app)
  dialogs.show(edit app)
}

fn keys(edit app: App) {
  if ui.is_pressed(:char('a')) { app.begin_new_lot() }
  if ui.is_pressed(:char('e')) { app.begin_editing_lot() }
  if ui.is_pressed(:char('d')) { app.remove_lot() }
  if ui.is_pressed(:char('u')) { app.undo() }
  if ui.is_pressed(:char('q')) { ui.quit() }

  styles.help([("a", "add lot"), ("e", "edit"), ("d", "delete"), ("u", "undo"), ("q", "quit")])
}
