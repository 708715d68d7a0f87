// Holding a lot with h, and what that asks of a blend.
import ./desk { Desk }
import ./key_codes { down, erase_field, escape, up }

test "h holds the selected lot or releases it, and the panel counts what the trial leaves out" {
  var desk = Desk.at_small_sale()
  expect desk.press("").contains("d delete h hold t target l list blends u undo q quit")

  held = desk.press(down + "h")
  expect held.contains("Fine held 4.00 60") and held.contains("Plain 2.00 60")
  expect held.contains("The trial leaves out 3 held sacks.")
  expect desk.press("7").contains("The trial leaves out 1 held sack.")
  expect not desk.press("+").contains("leaves out")

  // A sack too many of one lot doesn't make up for those of another.
  both = desk.press("+" + up + "h")
  expect both.contains("Fine has only 8 sacks free.") and both.contains("leaves out 5 held sacks.")
  expect desk.press("c").contains("The trial leaves out 18 held sacks.")

  released = desk.press("h")
  expect released.contains("Plain is released.") and released.contains("Plain 2.00 60")
  expect desk.held() == ["Fine"] and desk.press("u").contains("Plain held 2.00 60")
}

test "only a priced, tasted lot is held, and an edit that blanks either releases it" {
  (blanking, reason) = each(
    ("\t" + erase_field, "Plain has no price, so it can't be held."),
    ("\t\t\t" + "\t{erase_field}".repeat(3), "Plain hasn't been tasted, so it can't be held."),
  )
  var desk = Desk.at_small_sale()
  expect desk.press(down + down + "h").contains("Ash has no price, so it can't be held.")
  expect desk.press("u").contains("There's nothing to undo.")

  before = desk.press(up + up + "he\t{erase_field}2.10\r")
  expect before.contains("Plain held 2.10 60 5.0") and not before.contains("released")
  expect desk.press("e{blanking}\r").contains("Plain is released,") and desk.held().is_empty()
  expect desk.press("h").contains(reason)
  expect desk.press("u").contains("Plain held 2.10 60 5.0 5.0 5.0")
}

test "a trial that leaves held sacks out is mended, even at a cost" {
  var desk = Desk.at_small_sale()
  expect desk.press(down + "hs").contains("3 × Plain → 3 × Fine costs $360.00 more")
  expect desk.app.dialog is some(:swaps(found, _)) and found.mixes.size == 1
  expect not desk.press("\r").contains("leaves out") and desk.trial()[..2] == [2, 8]
  expect desk.press("s").contains("No cheaper swap was found.\n8 sacks are held.")
}

test "s and w say how many sacks are held when they find no blend" {
  reminder = "10 sacks are held. At the table, h releases a lot."
  var desk = Desk.at_small_sale()
  expect desk.press("hs").contains("reaches the target.\n{reminder}") and desk.app.dialog is none
  expect desk.press(down + down + "w").contains(reminder)

  // No blend has 95 sacks, and the hold on Plain has no part in valuing Plain.
  _ = desk.press(escape)
  own = desk.press(up + up + "90w")
  expect own.contains("No blend on target was found") and not own.contains("are held")
  expect not desk.press("\rhs").contains("held")
}

test "a trial that leaves held sacks out is saved with a warning, and emptied" {
  var desk = Desk.at_small_sale()
  saved = desk.press(down + "hvOne\r")
  expect saved.contains("Saved One, though it leaves out 3 held sacks. Press u to undo.")
  expect saved.contains("Fine held 4.00 60 7.0 7.0 7.0 8 3 ·") and desk.app.book.trial.is_empty()

  expect desk.press("2" + up + "5vTwo\r")
    .contains("though it isn't known to be on target and leaves out 1 held sack.")
}

test "a trial that uses every held sack is saved and emptied, and the hold asks no more" {
  var desk = Desk.at_small_sale()
  saved = desk.press(down + "h8vOne\r")
  expect saved.contains("Saved One, and set its sacks aside.") and desk.app.book.trial.is_empty()
  expect saved.contains("Fine held 4.00 60 7.0 7.0 7.0 8 0") and not saved.contains("leaves out")
  expect desk.press("ld" + escape).contains("The trial leaves out 8 held sacks.")
}

test "w on a held lot ignores its price and its hold, and the table still shows both" {
  var desk = Desk.at_small_sale()
  listed = desk.press(down + down + "e\t4.60\rhw")
  expect listed.lines().filter_map(line => line.cut_text("Using ").1?.cut('/').0)
    == ["2 sacks in the blend, pay up to $4.99", "3 sacks in the blend, pay up to $4.66"]
  expect desk.app.dialog is some(:worth(_, 1))

  expect desk.press(escape).contains("Ash held 4.60 60")
  _ = desk.press("w\r")
  expect desk.trial() == [6, 1, 3, 0, 0, 0, 0]
}
