// The dialogs that list blends, with the selected one in full below. Each returns true at Enter.
import extra/term_ui as ui
import extra/tui { Run }
import ./bids { Estimate, Prices, Quote, holds_for, portions_at }
import ./blend { Portion }
import ./book { Book, LotId, Mix, has_lots_of, sacks_in }
import ./names { name_label }
import ./styles
import ./supplies { held_reminder }
import ./swaps { Suggestions }
import ./trial_panel

// These scroll, so that the scores and the keys fit on a screen of 24 rows.
const list_height: ui.Length = :at_most(8)
const recipe_height: ui.Length = :at_most(5)

fn recipe(portions: [Portion]) -> Text {
  portions.map(portion => "{portion.sacks} × {portion.lot.name}").join(", ")
}

fn details(book: Book, portions: [Portion]) { described(book, portions, recipe(portions)) }

fn described(book: Book, portions: [Portion], description: Str) {
  ui.separator()
  ui.scroll("recipe", height: recipe_height, () => ui.text(description))
  ui.label(trial_panel.summary(portions), style: styles.strong)
  trial_panel.scores(book, portions)
  ui.label("")
}

pub fn saved(book: Book, deleted: Text?, edit selected: Size) -> Bool {
  if deleted is some(name) {
    styles.notice(:done("Deleted {name}, and freed its sacks. Press Esc and then u to undo."))
  }

  if book.blends.is_empty() {
    ui.label(
      if deleted is none { "No blends have been saved yet." } else { "No saved blends are left." }
    )
    styles.help([("Esc", "close")])
    return ui.is_pressed(:enter)
  }

  selected = ui.list("blends", book.blends.size, selected, height: list_height, at => {
    listed = book.blends[at]
    ui.row(gap: 2, () => {
      name_label(Run { text: listed.name })
      ui.label(trial_panel.summary(book.portions(listed.mix)))
    })
  })

  details(book, book.portions(book.blends[selected].mix))
  styles.help([
    ("Enter", "copy to the trial"),
    ("d", "delete"),
    ("Tab", "scroll the recipe"),
    ("Esc", "close"),
  ])
  ui.is_pressed(:enter)
}

pub fn suggested(book: Book, found: Suggestions, edit selected: Size) -> Bool {
  proved require every mix in found.mixes { has_lots_of(book, mix) }

  if not found.is_complete {
    ui.label("The search ran out of time, so there may be a cheaper blend.", style: styles.unknown)
  }

  mixes = found.mixes
  selected = ui.list("swaps", mixes.size, selected, height: list_height, at => {
    mix = mixes[at]
    ui.row(gap: 2, () => {
      ui.label(Changes.of(book, mix).in_brief(), width: :fill)
      ui.label(effect_on_cost(book, mix))
    })
  })

  described(book, book.portions(mixes[selected]), Changes.of(book, mixes[selected]).in_full())
  styles.help([("Enter", "make it the trial"), ("Tab", "scroll the recipe"), ("Esc", "close")])
  ui.is_pressed(:enter)
}

// What a swap takes out of the trial, and what it puts in.
data Changes { going: List<Portion> = [], coming: List<Portion> = [] }

fn Changes.of(book: Book, mix: Mix) -> Changes {
  var changes = Changes {}
  for id, lot in book.lots {
    more = sacks_in(mix, id) - sacks_in(book.trial, id)
    if more < 0 { changes.going.push(Portion { lot, sacks: -more }) }
    if more > 0 { changes.coming.push(Portion { lot, sacks: more }) }
  }

  changes
}

fn Changes.in_brief(self) -> Text {
  lots = @going.size + @coming.size
  if lots == 2 { return "{recipe(@going)} → {recipe(@coming)}" }
  "Change {blend.sack_count(@going)} sacks across {lots} lots"
}

fn Changes.in_full(self) -> Text { "Out: {recipe(@going)}\nIn:  {recipe(@coming)}" }

fn effect_on_cost(book: Book, mix: Mix) -> Text {
  proved require has_lots_of(book, mix)

  after = blend.cost(book.portions(mix)) else panic("a suggestion is priced")
  before = blend.cost(book.portions(book.trial)) else return "${after.per_kilo()}/kg"
  amount = after.saving_over(before).abs().text().with_commas()
  if after.is_cheaper_than(before) { return "saves ${amount}" }
  if before.is_cheaper_than(after) { "costs ${amount} more" } else { "same cost" }
}

pub fn worth(book: Book, estimate: Estimate, edit selected: Size) -> Bool {
  proved require holds_for(book, estimate)

  ui.text(verdict(book, estimate), style: styles.strong)
  if not estimate.is_complete {
    ui.label("The search ran out of time, so this may be off.", style: styles.unknown)
  }

  if estimate.worth is :no_blend and held_reminder(book, estimate.lot) is some(reminder) {
    ui.text(reminder)
  }

  match estimate.worth {
    :up_to(prices) => offer_list(book, estimate.lot, prices, edit selected)
    :needed(mix) => details(book, book.portions(mix))
    :nothing | :no_blend => {
      styles.help([("Esc", "close")])
      return ui.is_pressed(:enter)
    }
  }

  styles.help([("Enter", "make it the trial"), ("Tab", "scroll the recipe"), ("Esc", "close")])
  ui.is_pressed(:enter)
}

fn verdict(book: Book, estimate: Estimate) -> Text {
  proved require holds_for(book, estimate)

  name = book.lot(estimate.lot).name
  match estimate.worth {
    :up_to(prices) => "{name} saves money at up to {terms(prices.quote, book.free(estimate.lot))}."
    :nothing => "No blend was found in which {name} saves money, even as a gift."
    :needed(_) =>
      "{name} is needed. No blend on target was found without it, so there's no price to beat."
    :no_blend => "No blend on target was found, with {name} or without it."
  }
}

fn terms(quote: Quote, free: Int) -> Text {
  sacks = free.with_noun("sack", "sacks")
  if quote.is_whole { return "${quote.price}/kg for all {sacks}" }
  "${quote.price}/kg, but only for {quote.sacks} of its {sacks}"
}

fn offer_list(book: Book, id: LotId, prices: Prices, edit selected: Size) {
  proved require has_lots_of(book, prices.without)
    and every offer in prices.offers { has_lots_of(book, offer.mix) }

  offers = prices.offers
  ui.text("Best without it: {trial_panel.summary(book.portions(prices.without))}")
  ui.label("")
  selected = ui.list("offers", offers.size, selected, height: list_height, at => {
    offer = offers[at]
    sacks = sacks_in(offer.mix, id).with_noun("sack", "sacks")
    ui.label("Using {sacks} in the blend, pay up to ${offer.price}/kg")
  })

  details(book, portions_at(book, id, offers[selected].price, offers[selected].mix))
}
