// Lots and targets for the tests.
import ./tea { Lot, Price, Range, SackKilos, Sacks, Score, Target, Taste }

// A lot that has the same score for every quality.
pub fn lot(
  name: Str,
  price: Price?,
  score: Score?,
  sacks: Sacks = 20,
  sack_kilos: SackKilos = 60,
) -> Lot {
  taste = score.map(mark => Taste { color: mark, briskness: mark, body: mark })
  Lot { name, price, sacks, sack_kilos, taste }
}

// A target that has the same range for every quality.
pub fn target(low: Score, high: Score) -> Target {
  range = Range { low, high }
  Target { color: range, briskness: range, body: range }
}

// The week of made-up lots that README.md shows.
pub const week: [u8] = embed "../sample/book.json"
