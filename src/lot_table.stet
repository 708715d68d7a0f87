// The table of lots.
import extra/term_ui as ui
import extra/tui { Run }
import ./app { App, Row }
import ./book { sacks_in }
import ./names { name_label }
import ./styles
import ./tea { Lot, Quality }
import ./worth_labels

table Column | title: Str | width: ui.Length | align: ui.Align {
  lot        | "Lot"      | :fill            | :left
  price      | "$/kg"     | :fixed(13)       | :right
  sack_kilos | "kg/sk"    | :fixed(5)        | :right
  color      | "Color"    | :fixed(5)        | :right
  briskness  | "Brisk"    | :fixed(5)        | :right
  body       | "Body"     | :fixed(5)        | :right
  sacks      | "Sacks"    | :fixed(5)        | :right
  free       | "Free"     | :fixed(4)        | :right
  trial      | "Trial"    | :fixed(6)        | :right
}

pub fn show(edit app: App) {
  ui.panel("Blending to the Sample", height: :fill, padding: (1, 0), () => {
    if app.rows.is_empty() { return ui.text("There are no lots yet. Press a to add one.") }

    headings = Column.all.map(column => {
      ui.TableColumn { title: column.title, width: column.width, align: column.align }
    })

    selected = ui.table_list("lots", headings, app.rows.size, app.selected, (row, at) => {
      column = Column.all[at]
      content = cell(app, app.rows[row], column)
      if column is :lot { return name_label(content) }
      ui.label(content.text, style: content.style, align: column.align)
    })

    app.select(selected)
  })
}

fn cell(app: App, row: Row, column: Column) -> Run {
  proved require app.book.lots.has(row.id)

  lot = app.book.lot(row.id)
  style = if row.free == 0 { styles.muted } else { styles.plain }
  match column {
    :lot => Run { text: lot.name, style }
    :price => match lot.price {
      some(price) if app.book.held.has(row.id) => Run { text: "held {price}", style }
      some(price) => Run { text: price.text(), style }
      none => Run { text: worth_labels.in_table(app, row.id), style: styles.unknown }
    }
    :sack_kilos => Run { text: "{lot.sack_kilos}", style }
    :color => score_cell(lot, :color, style)
    :briskness => score_cell(lot, :briskness, style)
    :body => score_cell(lot, :body, style)
    :sacks => Run { text: "{lot.sacks}", style }
    :free => Run { text: "{row.free}", style }
    :trial => trial_cell(app, row)
  }
}

fn score_cell(lot: Lot, quality: Quality, style: tui.Style) -> Run {
  taste = lot.taste else return Run { text: "?", style: styles.unknown }
  Run { text: taste.score(quality).text(), style }
}

fn trial_cell(app: App, row: Row) -> Run {
  sacks = sacks_in(app.book.trial, row.id)
  is_typing = app.is_typing and app.selected_lot() == row.id
  if sacks == 0 and not is_typing { return Run { text: "·", style: styles.muted } }

  text = if is_typing { "{sacks}_" } else { "{sacks}" }
  if sacks > row.free {
    Run { text: "!{text}", style: styles.bad }
  } else {
    Run { text, style: styles.strong }
  }
}
