// What counts as a change, and how u takes one back.
import ./book { Book }
import ./book_json
import ./desk { Choices, Desk }
import ./key_codes { backspace, down, erase_field, escape, left, right, up }

test "undo goes back 100 changes, one at a time, and no further" {
  var desk = Desk.with_two_lots()
  _ = desk.press("+".repeat(130))
  for undone in 1..=100 {
    expect desk.press("u").contains("Undone.") and desk.trial() == [130 - undone, 0]
  }

  expect desk.press("u").contains("There's nothing to undo.") and desk.trial() == [30, 0]
}

test "each → or ← is a change of its own" {
  var desk = Desk.at_sample()
  _ = desk.press(right + right + left)
  expect desk.trial()[0] == 13
  for sacks in [14, 13, 12] {
    expect desk.press("u").contains("Undone.") and desk.trial()[0] == sacks
  }

  expect desk.press("u").contains("There's nothing to undo.")
}

test "every kind of change is to be saved, drops the bids, and is undone in one step" {
  keys = each(
    "aLimuru\t2\t5\r",
    "e\t2.50\r",
    "d",
    "t" + erase_field + "4\r",
    "17",
    backspace,
    "+",
    "-",
    "c",
    "vTwo\r",
    "l\r",
    "ld{escape}",
    up + "h",
    "b\r2.50\r{escape}",
    "b\r2.50\t3\r{escape}",
    "s\r",
    "w\r",
  )
  var desk = Desk.with_a_bid()
  before = copy desk.app.book
  _ = desk.press(keys)
  expect desk.app.book != before and not desk.app.is_saved() and desk.app.estimates.is_empty()

  desk.app.mark_saved()
  _ = desk.press("u")
  expect desk.app.book == before and not desk.app.is_saved()
}

test "an undo drops the bids too" {
  var desk = Desk.with_a_bid()
  expect desk.press("u").contains("Embu auction")
}

test "a dialog that's refused or closed changes nothing, and leaves nothing to undo" {
  keys = each(
    "aLimuru\t2\t5",
    "aKericho\t2\t5\r",
    "e\t2.555\r",
    "t" + erase_field + "8\r",
    "vone\r",
    "l",
    "s" + down,
    "w" + down,
  )
  var desk = Desk.with_a_bid()
  before = copy desk.app.book
  _ = desk.press(keys)
  expect desk.app.dialog is not none
  expect desk.press(escape).contains("Embu part") and desk.app.dialog is none
  expect desk.app.book == before and desk.app.is_saved()

  _ = desk.press("u")
  expect desk.trial() == [0, 0, 0, 20, 0]
}

test "after any keys, the book reads back from its file, and undo retraces it" (choices: Choices) {
  set_time_limit(120s)
  var desk = Desk.with_a_bid(), books: List<Frozen<Book>> = [desk.app.book]
  for choice in choices {
    desk.press_any(choice, left_out: "qu")
    if books.last() != desk.app.book {
      expect not desk.app.is_saved()
      file = book_json.encode(desk.app.book)
      expect book_json.encode(book_json.decode(file)) == file
      desk.app.mark_saved()
      books.push(desk.app.book)
    }
  }

  // A number is undone whole, so an undo may pass over some of the books, but not over the first.
  for _ in 0..2 { _ = desk.press(escape) }  // A dialog may be open over the sheet.
  for _ in choices {
    if desk.app.book == books[0] { break }
    _ = desk.press("u")
    at = books.find_last_where(book => book == desk.app.book) else panic("that book is a new one")
    books.truncate(at + 1)
  }

  expect desk.app.book == books[0]
}
