// Lots, targets and books for the tests.
import random
import ./book { Book, LotId }
import ./book_json
import ./tea { Lot, Price, Range, SackKilos, Sacks, Score, Target, Taste, Tenths, Usd }

// A lot that has the same score for every quality.
pub fn lot(
  name: Str,
  price: Price?,
  score: Score?,
  sacks: Sacks = 20,
  sack_kilos: SackKilos = 60,
) -> Lot {
  taste = score.map(mark => Taste { color: mark, briskness: mark, body: mark })
  Lot { name, price, sacks, sack_kilos, taste }
}

// A target that has the same range for every quality.
pub fn target(low: Score, high: Score) -> Target {
  range = Range { low, high }
  Target { color: range, briskness: range, body: range }
}

// The target is 6.0 to 8.0, and the trial is ten sacks of the first lot.
pub fn book_of(lots: [Lot]) -> Book {
  var book = Book.new()
  book.target = target(6.0, 8.0)
  for each_lot in lots { _ = book.add_lot(each_lot) }
  book.set_trial_sacks(LotId(0), 10)
  book
}

// ## The sample

// The week of made-up lots that README.md shows.
pub const week: [u8] = embed "../sample/book.json"

pub fn week_book() -> Book { book_json.decode(week) }

pub const kericho = LotId(0)
pub const meru = LotId(3)
pub const embu = LotId(9)
pub const kirinyaga = LotId(10)

// ## Sales

pub const plain = LotId(0)
pub const fine = LotId(1)
pub const ash = LotId(2)
pub const cedar = LotId(4)
pub const dust = LotId(5)
pub const elm = LotId(6)

// Two lots in stock and five at auction, with a trial of 5 Plain and 5 Fine.
pub fn small_sale() -> Book {
  var book = Book.new()
  book.target = target(6.0, 7.0)
  for listed in [
    lot("Plain", 2.00, 5.0, sacks: 10),
    lot("Fine", 4.00, 7.0, sacks: 8),
    lot("Ash", none, 8.0, sacks: 3),
    lot("Birch", none, 8.0, sacks: 3),
    lot("Cedar", none, 8.0, sacks: 12),
    lot("Dust", none, 0.0, sacks: 2),
    lot("Elm", none, none, sacks: 4),
  ] {
    _ = book.add_lot(listed)
  }

  for id in [plain, fine] { book.set_trial_sacks(id, 5) }
  book
}

// 20 lots in stock and 40 at auction, with a trial of 200 sacks.
pub fn large_sale() -> Book {
  var rng = random.new(1), book = Book.new()
  book.target = target(6.0, 7.0)
  for number in 0..60 {
    marks = List.filled_by(3, _ => Tenths.units(40 + rng.below(51)))
    price = Usd.units(marks.sum(mark => mark.units) + rng.below(60))
    id = book.add_lot(Lot {
      name: "Lot {number}",
      price: if number < 20 { price } else { none },
      sacks: 10 + rng.below(31),
      sack_kilos: 50 + rng.below(26),
      taste: Taste { color: marks[0], briskness: marks[1], body: marks[2] },
    })

    if number < 20 { book.set_trial_sacks(id, 10) }
  }

  book
}
