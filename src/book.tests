import ./samples { lot }

fn save(edit book: Book, name: Str, id: LotId, sacks: Sacks) {
  book.set_trial_sacks(id, sacks)
  book.save_trial(name)
}

test "saved blends share a lot down to its last sack" {
  var book = Book.new()
  id = book.add_lot(lot("Kericho", 2.50, 6.0, sacks: 20))
  save(edit book, "Week 1", id, 15)
  expect book.free(id) == 5 and book.trial.is_empty()

  expect save(edit book, "Week 2", id, 6) fails :too_few_sacks("Kericho", 5)
  expect sacks_in(book.trial, id) == 6

  save(edit book, "Week 2", id, 5)
  expect book.free(id) == 0

  book.remove_blend(0)
  expect book.free(id) == 15
}

test "a lot can't shrink below what's saved, or be removed from under it" {
  var book = Book.new()
  id = book.add_lot(lot("Kericho", 2.50, 6.0, sacks: 20))
  save(edit book, "Week 1", id, 15)
  expect book.replace_lot(id, lot("Kericho", 2.50, 6.0, sacks: 14)) fails :lot_in_use(_, 15)
  expect book.remove_lot(id) fails :lot_in_use(_, 15)

  book.replace_lot(id, lot("Renamed", 2.50, 6.0, sacks: 15))
  expect book.free(id) == 0 and book.portions(book.blends[0].mix)[0].lot.name == "Renamed"
  expect book.find_lot("renamed") == id and book.find_lot("Kericho") is none
}

test "a removed lot leaves the trial" {
  var book = Book.new()
  id = book.add_lot(lot("Kericho", 2.50, 6.0))
  book.set_trial_sacks(id, 3)
  book.remove_lot(id)
  expect book.trial.is_empty() and book.add_lot(lot("Kericho", 2.50, 6.0)) != id
}

test "lots and blends need names of their own, and a blend needs sacks" {
  var book = Book.new()
  id = book.add_lot(lot("Kericho", 2.50, 6.0))
  other = book.add_lot(lot("Nandi", 2.50, 6.0))
  expect book.add_lot(lot("KERICHO", 2.50, 6.0)) fails :name_taken(_)
  expect book.add_lot(lot(" ", 2.50, 6.0)) fails :no_name
  expect book.replace_lot(other, lot("kericho", 2.50, 6.0)) fails :name_taken(_)

  expect save(edit book, "Week 1", id, 0) fails :empty_blend
  expect save(edit book, "", id, 1) fails :no_name
  save(edit book, "Week 1", id, 1)
  expect save(edit book, "week 1", id, 1) fails :name_taken(_)
}

test "a hold outlasts an edit, unless that blanks the price or the scores" {
  (edited, stays_held) = each(
    (lot("Renamed", 2.75, 7.0, sacks: 5), true),
    (lot("Kericho", none, 6.0), false),
    (lot("Kericho", 2.50, none), false),
  )
  var book = Book.new()
  id = book.add_lot(lot("Kericho", 2.50, 6.0))
  book.hold(id)
  book.replace_lot(id, edited)
  expect book.held.has(id) == stays_held

  book.remove_lot(id)
  expect book.held.is_empty()
}
