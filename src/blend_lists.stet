// The dialogs that list blends, with the selected one in full below. Each returns true at Enter.
import extra/term_ui as ui
import ./blend
import ./book { Book, Mix, sacks_in }
import ./styles
import ./swaps { Suggestions }
import ./trial_panel

// A list leaves room for the details.
const list_height: ui.Length = :at_most(8)

fn details(book: Book, mix: Mix) {
  portions = book.portions(mix)
  ui.separator()
  ui.text(portions.map(portion => "{portion.sacks} × {portion.lot.name}").join(", "))
  ui.label(trial_panel.summary(portions), style: styles.strong)
  trial_panel.scores(book, portions)
  ui.label("")
}

pub fn saved(book: Book, edit selected: Size) -> Bool {
  selected = ui.list("blends", book.blends.size, selected, height: list_height, at => {
    listed = book.blends[at]
    ui.row(gap: 2, () => {
      ui.label(listed.name, width: :fill)
      ui.label(trial_panel.summary(book.portions(listed.mix)))
    })
  })

  details(book, book.blends[selected].mix)
  styles.help([
    ("Enter", "copy to the trial"),
    ("d", "delete and free its sacks"),
    ("Esc", "close"),
  ])
  ui.is_pressed(:enter)
}

pub fn suggested(book: Book, found: Suggestions, edit selected: Size) -> Bool {
  if not found.is_complete {
    ui.label("The search ran out of time, so there may be a cheaper blend.", style: styles.unknown)
  }

  mixes = found.mixes
  selected = ui.list("swaps", mixes.size, selected, height: list_height, at => {
    mix = mixes[at]
    ui.row(gap: 2, () => {
      ui.label(changes(book, mix), width: :fill)
      ui.label(effect_on_cost(book, mix))
    })
  })

  details(book, mixes[selected])
  styles.help([("Enter", "make it the trial"), ("Esc", "close")])
  ui.is_pressed(:enter)
}

// What goes out of the trial, and then what comes in.
fn changes(book: Book, mix: Mix) -> Text {
  var going = List<Text>(), coming = List<Text>()
  for id, lot in book.lots {
    more = sacks_in(mix, id) - sacks_in(book.trial, id)
    if more < 0 { going.push("{-more} × {lot.name}") }
    if more > 0 { coming.push("{more} × {lot.name}") }
  }

  "{going.join(", ")} → {coming.join(", ")}"
}

fn effect_on_cost(book: Book, mix: Mix) -> Text {
  after = blend.cost(book.portions(mix)) else panic("a suggestion is priced")
  before = blend.cost(book.portions(book.trial)) else return "${after.per_kilo()}/kg"
  amount = after.saving_over(before).abs().text().with_commas()
  if after.is_cheaper_than(before) { return "saves ${amount}" }
  if before.is_cheaper_than(after) { "costs ${amount} more" } else { "same cost" }
}
