// The book as JSON. A blend names its lots, so that a person can read the file and mend it.
import json { Json }
import ./book { Book, Mix, Refusal, has_lots_of, set_sacks }
import ./tea { Lot, Price, SackKilos, Sacks, Target, Taste }

type SacksByName = Map<Text, Sacks>

data StoredLot {
  name: Text,
  price: Price?,
  sacks: Sacks,
  sack_kilos: SackKilos,
  taste: Taste?,
  held: Bool = false,
}

StoredLot is Json { omits_defaults = true }

data StoredBlend { name: Text, sacks: SacksByName }

data StoredBook {
  target: Target?,
  lots: List<StoredLot>,
  blends: List<StoredBlend>,
  trial: SacksByName,
}

StoredBook is Json { is_saved = true }

pub data Damaged { reason: Text }

pub fn encode(book: Book) -> Text {
  stored = StoredBook {
    target: book.target,
    lots: book.lots.map((id, lot) => {
      Lot { name, price, sacks, sack_kilos, taste } = lot
      StoredLot { name, price, sacks, sack_kilos, taste, held: book.held.has(id) }
    }),
    blends: book.blends.map(saved => StoredBlend {
      name: saved.name,
      sacks: by_name(book, saved.mix),
    }),
    trial: by_name(book, book.trial),
  }

  json.pretty(json.encode(stored)) + "\n"
}

fn by_name(book: Book, mix: Mix) -> SacksByName {
  proved require has_lots_of(book, mix)

  Map.of_pairs(mix.map((id, sacks) => (copy book.lot(id).name, sacks)))
}

pub fn decode(bytes: [u8]) -> Book {
  stored = json.decode_saved<StoredBook>(bytes) catch e { fail Damaged { reason: "{e}" } }
  enter(stored) catch Refusal(refusal) { fail Damaged { reason: refusal.message() } }
}

// The file may have been edited by hand, so everything is entered again under the book's rules.
fn enter(stored: StoredBook) -> Book {
  var book = Book.new()
  book.target = stored.target
  for lot in stored.lots {
    StoredLot { name, price, sacks, sack_kilos, taste, held } = lot
    id = book.add_lot(Lot { name, price, sacks, sack_kilos, taste })
    if held { book.hold(id) }
  }

  for saved in stored.blends {
    book.set_trial(by_id(book, saved.sacks))
    book.save_trial(saved.name)
  }

  book.set_trial(by_id(book, stored.trial))
  book
}

fn by_id(book: Book, named: SacksByName) -> Mix {
  var mix: Mix = Map()
  for name, sacks in named {
    id = book.find_lot(name) else fail Damaged { reason: "There's no lot called {name}." }
    if mix.has(id) { fail Damaged { reason: "A blend lists {name} twice." } }
    set_sacks(edit mix, id, sacks)
  }

  mix
}
