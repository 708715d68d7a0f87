// The screen of the sale sheet, and what each key does there.
import extra/term_ui as ui
import extra/tui { Run }
import ./app { App }
import ./keyboard { is_escape_pressed }
import ./names { name_label }
import ./styles
import ./supplies { held_reminder, unready }
import ./worth_labels

// An Esc is known to be one only after 50 ms with no other key, so this has to be longer.
const pause_for_keys = 60ms

table Column | title: Str    | width: ui.Length | align: ui.Align {
  lot        | "Lot"         | :fill            | :left
  free       | "Free"        | :fixed(4)        | :right
  worth      | "Worth, $/kg" | :fixed(22)       | :right
}

pub fn show(edit app: App) {
  sheet = copy (app.sheet else return)
  ui.panel("Sale sheet", height: :fill, padding: (1, 0), () => {
    remark(app)
    if sheet.rows.is_empty() { return ui.text("No lots are at auction.") }

    headings = Column.all.map(column => {
      ui.TableColumn { title: column.title, width: column.width, align: column.align }
    })

    selected = ui.table_list("sale", headings, sheet.rows.size, sheet.selected, (at, column) => {
      row = sheet.rows[at]
      match Column.all[column] {
        :lot => name_label(Run { text: app.book.lot(row.id).name })
        :free => ui.label("{row.free}", align: :right)
        :worth => ui.label(worth_labels.on_sheet(app, row.id), style: styles.strong, align: :right)
      }
    })

    app.select_on_sheet(selected)
  })

  fill_in(edit app)
}

// Why the rows have no values, or why some may have no blend.
fn remark(app: App) {
  if unready(app.book) is some(reason) {
    message = "Nothing can be valued, so press Esc for the table.\n{reason.message}"
    return ui.text(message, style: styles.unknown)
  }

  if app.book.held.is_empty() { return }

  // The table's estimates may include those of lots in stock.
  has_no_blend =
    app.estimates.any((id, found) => found.worth is :no_blend and app.book.lot(id).price is none)
  reminder = if has_no_blend { held_reminder(app.book) } else { none }

  // It takes its row even while it's blank, so that no estimate changes how far Page Down goes.
  ui.label(reminder else "", style: styles.unknown)
}

// A timer counts from the start of the event that set it, and goes before any keys once it's due.
// So the pause is set by an event of its own, after the work. Otherwise a slow estimate would use
// it up, and a key would wait for the next estimate too.
fn fill_in(edit app: App) {
  // While she types what she paid, no key waits for a value that the win would throw away.
  if app.dialog is some(:won(id, _)) and not app.awaits_value(id) { return }

  match (app.sheet else return).pace {
    :busy => if ui.every("after work", 1ms) { app.pause_valuing() }
    :pausing => if ui.every("pause", pause_for_keys) { app.value_next_lot() }
    :finished => {}
  }
}

pub fn keys(edit app: App) {
  if ui.is_pressed(:enter) { app.begin_winning() }
  if ui.is_pressed(:char('d')) { app.remove_lost_lot() }
  if ui.is_pressed(:char('u')) { app.undo() }
  if is_escape_pressed() { app.close_sheet() }

  styles.help([
    ("Enter", "won"),
    ("d", "lost, so delete"),
    ("u", "undo"),
    ("Esc", "back to the table"),
  ])
}
