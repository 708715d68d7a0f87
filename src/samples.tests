// Lots, targets and books for the tests.
import ./book { Book, LotId }
import ./tea { Lot, Price, Range, SackKilos, Sacks, Score, Target, Taste }

// A lot that has the same score for every quality.
pub fn lot(
  name: Str,
  price: Price?,
  score: Score?,
  sacks: Sacks = 20,
  sack_kilos: SackKilos = 60,
) -> Lot {
  taste = score.map(mark => Taste { color: mark, briskness: mark, body: mark })
  Lot { name, price, sacks, sack_kilos, taste }
}

// A target that has the same range for every quality.
pub fn target(low: Score, high: Score) -> Target {
  range = Range { low, high }
  Target { color: range, briskness: range, body: range }
}

// The week of made-up lots that README.md shows.
pub const week: [u8] = embed "../sample/book.json"

// Two lots in stock and five at auction, with a trial of 5 Plain and 5 Fine.
pub fn small_sale() -> Book {
  var book = Book.new()
  book.target = target(6.0, 7.0)
  for listed in [
    lot("Plain", 2.00, 5.0, sacks: 10),
    lot("Fine", 4.00, 7.0, sacks: 8),
    lot("Ash", none, 8.0, sacks: 3),
    lot("Birch", none, 8.0, sacks: 3),
    lot("Cedar", none, 8.0, sacks: 12),
    lot("Dust", none, 0.0, sacks: 2),
    lot("Elm", none, none, sacks: 4),
  ] {
    _ = book.add_lot(listed)
  }

  for id in [LotId(0), LotId(1)] { book.set_trial_sacks(id, 5) }
  book
}
