// Adding, editing and deleting lots at the table.
import ./desk { Desk }
import ./key_codes { down, erase_field, escape }

test "a lot is entered, and shown in the table" {
  var desk = Desk.new()
  expect desk.press("").contains("Press a to add one")
  expect desk.press("aKericho BP1\t3.1\t40\t68\t7\t6.5\t5\r")
    .contains("Kericho BP1 3.10 68 7.0 6.5 5.0 40 40")
  expect desk.press("aNandi\t\t20\r").contains("Nandi auction 60 ? ? ? 20 20")
}

test "a form with a mistake stays open until it's mended" {
  var desk = Desk.new()
  expect desk.press("aKericho\t3\t2.5\r").contains("Sacks must be a whole number")
  expect desk.press(erase_field + "25\r").contains("Kericho 3.00 60 ? ? ? 25 25")
  expect desk.press("akericho\t3\t1\r").contains("The name kericho is already taken.")
  expect not desk.press(escape).contains("New lot") and desk.app.rows.size == 1
}

test "the selected lot is edited" {
  var desk = Desk.with_two_lots()
  expect desk.press(down + "e" + down + erase_field + "2.25\r").contains("Nandi 2.25 60 4.0")
}

test "a deletion is undone" {
  var desk = Desk.with_two_lots()
  expect not desk.press("dd").contains("Nandi 2.00") and desk.app.rows.is_empty()
  expect desk.press("deuu").contains("Kericho 3.00") and desk.app.rows.size == 2
  expect desk.press("uuu").contains("There's nothing to undo.")
}

test "the selected lot is the one that's deleted, even when used-up lots have gone last" {
  var desk = Desk.with_two_lots()
  _ = desk.press("20vAll\raMeru\t2\t5\r")
  expect desk.press("d").contains("Removed Meru.")
  expect desk.app.book.lots.map((_, lot) => copy lot.name) == ["Kericho", "Nandi"]
}

test "a lot is dimmed just when it has no sacks free" {
  var desk = Desk.with_two_lots()
  _ = desk.press("20vAll\raMeru\t2\t5\r")
  dimmed = desk.frame().runs().flat_map(runs => runs.filter(run => run.style.dim))
  expect dimmed.any(run => run.text.contains("Kericho"))
  expect not dimmed.any(run => run.text.contains("Nandi"))
}

test "with no lots, the keys that act on one do nothing" {
  var desk = Desk.new()
  before = desk.press("")
  for key in ["e", "d", "h", "w", "5", "+"] { expect desk.press(key) == before }
  expect desk.press("u").contains("There's nothing to undo.")
}
