import ./book { LotId }

const two_weeks = `
  {
    "lots": [{"name": "Nandi", "price": 2.5, "sacks": 20, "sack_kilos": 60}],
    "blends": [{"name": "One", "sacks": {"Nandi": 15}}, {"name": "Two", "sacks": {"Nandi": 5}}],
    "trial": {"Nandi": 7}
  }
  `

test "a book reads back as it was written" (lots: List<(Lot, Sacks, Sacks)>, target: Target?) {
  var book = Book.new()
  book.target = target
  var trial: Mix = Map()
  for at, (lot, saved, tried) in lots {
    id = book.add_lot(Lot { ..lot, name: "{at}: {lot.name}" })
    set_sacks(edit trial, id, tried)
    book.set_trial_sacks(id, min(saved, lot.sacks))
    if not book.trial.is_empty() { book.save_trial("Blend {at}") }
  }

  book.set_trial(trial)
  again = decode(encode(book))
  expect again.lots == book.lots and again.blends == book.blends
  expect again.trial == book.trial and again.target == book.target
}

test "a file that was written by hand is read" { expect decode(two_weeks).free(LotId(0)) == 0 }

test "a file whose blends use more than exists is refused" {
  expect decode(two_weeks.replace("15", "16")) fails Damaged {
    reason: "Nandi has only 4 sacks free.",
  }
}

test "a file is refused if the next save would change what it says" {
  (from, to) = each(
    ("15", "1.5"),
    ("15", "-1"),
    ("2.5", "2.555"),
    (`"price"`, `"prise"`),
    (`"Nandi": 7`, `"Meru": 7`),
    (`"Nandi": 7`, `"Nandi": 7, "nandi": 1`),
    (`"Nandi": 7`, `"Nandi": 7, "Nandi": 1`),
  )
  expect decode(two_weeks.replace(from, to)) fails Damaged { .. }
}
