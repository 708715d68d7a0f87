// The few words that say what a lot at auction is worth.
import ./app { App }
import ./bids { Estimate }
import ./book { LotId }

// The table's column is narrow, so it gives only a price.
pub fn in_table(app: App, id: LotId) -> Text {
  found = app.estimates.get(id) else return "auction"
  :up_to(prices) = found.worth else return "auction"
  word = if prices.quote.is_whole { "bid" } else { "part" }
  "{word} {prices.quote.price}{doubt(found)}"
}

// The form for a win shows this too.
pub fn on_sheet(app: App, id: LotId) -> Text {
  proved require app.book.lots.has(id)

  found = app.estimates.get(id) else {
    if app.awaits_value(id) { return "…" }
    return if app.book.lot(id).taste is none { "untasted" } else { "" }
  }

  mark = doubt(found)
  match found.worth {
    :up_to(prices) if prices.quote.is_whole => "bid {prices.quote.price}{mark}"
    :up_to(prices) => "part {prices.quote.price}{mark} for {prices.quote.sacks}"
    :nothing => "no saving{mark}"
    :needed(_) => "needed{mark}"
    :no_blend => "no blend{mark}"
  }
}

// The mark of a search that was cut short.
fn doubt(found: Estimate) -> Str {
  if found.is_complete { "" } else { "?" }
}
