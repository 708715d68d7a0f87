import ./book { LotId }
import ./samples

const two_weeks = `
  {
    "lots": [{"name": "Nandi", "price": 2.5, "sacks": 20, "sack_kilos": 60}],
    "blends": [{"name": "One", "sacks": {"Nandi": 15}}, {"name": "Two", "sacks": {"Nandi": 5}}],
    "trial": {"Nandi": 7}
  }
  `

test "a book reads back as it was written" (
  lots: List<(Lot, Sacks, Sacks, Bool)>,
  target: Target?,
) {
  var book = Book.new()
  book.target = target
  var trial: Mix = Map()
  for at, (lot, saved, tried, is_held) in lots {
    id = book.add_lot(Lot { ..lot, name: "{at}: {lot.name}" })
    if is_held and lot.price is not none and lot.taste is not none { book.hold(id) }
    set_sacks(edit trial, id, tried)
    book.set_trial_sacks(id, min(saved, lot.sacks))
    if not book.trial.is_empty() { book.save_trial("Blend {at}") }
  }

  book.set_trial(trial)
  again = decode(encode(book))
  expect again.lots == book.lots and again.blends == book.blends
  expect again.trial == book.trial and again.target == book.target and again.held == book.held
}

test "a file that was written by hand is read" { expect decode(two_weeks).free(LotId(0)) == 0 }

test "a file whose blends use more than exists is refused" {
  expect decode(two_weeks.replace("15", "16")) fails Damaged {
    reason: "Nandi has only 4 sacks free.",
  }
}

test "a file is refused if the next save would change what it says" {
  (from, to) = each(
    ("15", "1.5"),
    ("15", "-1"),
    ("2.5", "2.555"),
    (`"price"`, `"prise"`),
    (`"Nandi": 7`, `"Meru": 7`),
    (`"Nandi": 7`, `"Nandi": 7, "nandi": 1`),
    (`"Nandi": 7`, `"Nandi": 7, "Nandi": 1`),
  )
  expect decode(two_weeks.replace(from, to)) fails Damaged { .. }
}

test "an old book has no holds, and a hold is written on its lot alone" {
  var book = samples.week_book()
  expect book.held.is_empty() and not encode(book).contains("held")

  book.hold(LotId(1))
  written = encode(book)
  expect json.parse(written).at("lots").item(1).at("held").bool() and written.count("held") == 1
}

test "a file that holds an unpriced or untasted lot is refused" {
  (name, reason) = each(("Embu BP1 7708", "has no price"), ("Limuru PD 2954", "hasn't been tasted"))
  edited = samples.week.replace("\"name\": \"{name}\"", "\"held\": true, \"name\": \"{name}\"")
  expect decode(edited) fails Damaged(damaged)
    and damaged.reason == "{name} {reason}, so it can't be held."
}
