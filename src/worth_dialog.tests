// What w says that a lot is worth, and the price that then stays in the table.
import ./book { LotId }
import ./desk { Desk, price_after, set_target }
import ./key_codes { down, end_key, escape, up }
import ./model { saves_money, small_book, with_first_lot_at_auction }
import ./samples { dust, elm }
import ./tea { Sacks }

test "a lot at auction is valued, and its bid stays in the table until something changes" {
  var desk = Desk.with_two_lots()
  valued = desk.press(set_target + "20aEmbu\t\t40\t\t6\t6\t6\rw")
  expect valued.contains("Embu saves money at up to $2.49/kg, but only for 10 of its 40 sacks.")
  expect valued.contains("Best without it: 20 sacks · 1,200 kg · $2,700.00 · $2.250/kg")
  expect valued.contains("Using 10 sacks in the blend, pay up to $2.49/kg")

  expect desk.press(escape).contains("Embu part 2.49")
  tried = desk.press("w\r")
  expect tried.contains("Embu auction") and tried.contains("Embu has no price yet")
}

test "the selected offer's blend is shown at that offer's price, and is the one that's taken" {
  // Each cost is Sotik at 1.90 and Embu at the price, and is below the 2,550.00 without Embu.
  (at, sacks, price, cost) =
    each((0, 4, "3.02", "$2,548.80"), (1, 5, "2.79", "$2,547.00"), (2, 10, "2.34", "$2,544.00"))
  var desk = Desk.with_several_swaps()
  valued = desk.press("aEmbu\t\t40\t\t9\t9\t9\rw" + down.repeat(at))
  expect valued.contains("Embu saves money at up to $3.02/kg, but only for 4 of its 40 sacks.")
  expect valued.contains("Best without it: 20 sacks · 1,200 kg · $2,550.00")
  expect valued.contains("Using {sacks} sacks in the blend, pay up to ${price}/kg")
  expect valued.contains("│ {20 - sacks} × Sotik, {sacks} × Embu │")
  expect valued.contains("│ 20 sacks · 1,200 kg · {cost}")

  expect desk.press(escape).contains("Embu part 3.02")
  _ = desk.press("w" + down.repeat(at) + "\r")
  expect desk.trial() == [0, 0, 0, 20 - sacks, sacks]
}

test "it says when a lot has no top price" {
  var desk = Desk.with_two_lots()
  expect desk.press(set_target + "20aMeru\t\t40\rw").contains("That lot hasn't been tasted")
  expect desk.press("d" + up + "w").contains("Kericho is needed.")
  expect desk.press("\rc99w").contains("No blend on target was found, with Kericho or without it.")
  expect desk.press("\r").contains("99 sacks") and desk.app.dialog is none
}

test "w asks for a target, then a trial, then a tasting, and then free sacks" {
  var book = samples.small_sale()
  book.target = none
  book.set_trial(Map.of_pairs([(dust, 2), (elm, 4)]))
  book.save_trial("Earlier")
  var desk = Desk.of(book)
  expect desk.press(end_key + "w").contains("Press t to set a target first.")
  expect desk.press("t6\t7\t6\t7\t6\t7\rw")
    .contains("Type a trial first. A search keeps its number of sacks.")
  expect desk.press(up.repeat(6) + "5" + end_key + "w")
    .contains("That lot hasn't been tasted, so it can't be valued.")
  expect desk.press(up + "w").contains("That lot has no sacks free, so it can't be valued.")
}

test "a lot that's needed is shown with the blend that needs it, and Enter takes that" {
  // Its price is ignored, so the blend has as much of it as the target allows.
  var desk = Desk.with_two_lots()
  valued = desk.press(set_target + "20w")
  expect valued.contains("Kericho is needed.") and valued.contains("5 × Nandi, 15 × Kericho")
  _ = desk.press("\r")
  expect desk.trial() == [15, 5]
}

test "a lot that's worth nothing gets no bid" {
  var desk = Desk.new()
  _ = desk.press(set_target + "aEdge\t3\t20\t\t5\t5\t5\r10aWeak\t\t20\t\t4\t4\t4\r")
  expect desk.press("w").contains("No blend was found in which Weak saves money, even as a gift.")
  expect desk.press("\r").contains("Weak auction") and desk.trial() == [10, 0]
}

// ## A price for the whole lot, or for part of it

test "the bid is the price for the whole lot, and its blend is selected" {
  var desk = Desk.with_new_lot(5)
  valued = desk.press("w")
  expect valued.contains("New saves money at up to $3.99/kg for all 5 sacks.")
  expect valued.lines().filter_map(line => line.cut_text("Using ").1?.cut('/').0) == [
    "2 sacks in the blend, pay up to $4.99",
    "3 sacks in the blend, pay up to $4.66",
    "4 sacks in the blend, pay up to $4.49",
    "5 sacks in the blend, pay up to $3.99",
  ]
  expect valued.contains("│ 5 × Plain, 5 × New │")

  expect desk.press(escape).contains("New bid 3.99 60")
  _ = desk.press("w\r")
  expect desk.trial() == [5, 0, 5]
}

test "a lot that no blend can use whole is priced for part of it" {
  // With 8 sacks the blend scores too high, and 12 are more than the trial has.
  sacks: Sacks = each(8, 12)
  var desk = Desk.with_new_lot(sacks)
  expect desk.press("w")
    .contains("New saves money at up to $4.99/kg, but only for 2 of its {sacks} sacks.")
  expect desk.press(escape).contains("New part 4.99 60")
  _ = desk.press("w\r")
  expect desk.trial() == [6, 2, 2]
}

test "the whole lot is its free sacks" {
  var desk = Desk.with_new_lot(8, saved: 2)
  expect desk.press("w").contains("New saves money at up to $3.66/kg for all 6 sacks.")
  expect desk.press(escape).contains("New bid 3.66 60")
}

test "the sample has a lot to bid for whole, and one that's only worth a part" {
  var desk = Desk.at_sample()
  expect desk.press(down.repeat(9) + "w").contains("at up to $3.32/kg for all 20 sacks.")
  _ = desk.press(escape)
  expect desk.press(down + "w").contains("$2.73/kg, but only for 3 of │ │\n│ │ its 40 sacks.")
  shown = desk.press(escape)
  expect shown.contains("Embu BP1 7708 bid 3.32 66")
  expect shown.contains("Kirinyaga PF1 8134 part 2.73 70")
}

test "a lot that saves money only in part isn't bid for, though a blend could hold it all" {
  // After the first, each sack of Weak needs one of Fine, so all 5 are too dear even as a gift.
  var desk = Desk.new()
  _ = desk.press(set_target + "aEven\t2\t10\t\t5\t5\t5\raGood\t2.50\t1\t\t6\t6\t6\r")
  _ = desk.press("aFine\t9\t9\t\t6\t6\t6\raWeak\t\t5\t\t4\t4\t4\r10")
  expect desk.press("w").contains("at up to $1.49/kg, but only for 1 of its 5 sacks.")
  expect desk.press(escape).contains("Weak part 1.49 60")
}

test "a bid is the most that saves money on every free sack, and a part means that none does" {
  set_time_limit(120s)
  var wholes = 0, parts = 0
  for seed in 0..1000 {
    book = with_first_lot_at_auction(small_book(seed))
    (id, free) = (LotId(0), book.free(LotId(0)))
    if free == 0 { continue }

    var desk = Desk.of(book)
    _ = desk.press("w")
    shown = desk.press(escape)
    if price_after(shown, "bid") is some(price) {
      expect saves_money(book, id, price, free) and not saves_money(book, id, price + 0.01, free)
      _ = desk.press("w\r")
      expect desk.trial()[0] == free
      wholes += 1
    } else if price_after(shown, "part") is some(price) {
      expect not saves_money(book, id, 0, free)
      expect saves_money(book, id, price, 1) and not saves_money(book, id, price + 0.01, 1)
      parts += 1
    } else {
      expect not saves_money(book, id, 0, 1)
    }
  }

  expect wholes > 40 and parts > 40
}

// ## A search that is cut short

test "an estimate carries a warning just when its search ran out of time" {
  warning = "The search ran out of time, so this may be off."
  var desk = Desk.with_several_swaps()
  _ = desk.press("aEmbu\t\t40\t\t9\t9\t9\r")
  var has_hurried_bid = false
  for max_work in 0..5000 by 250 {
    desk.app.estimate_worth(max_work)
    shown = desk.press("")
    expect desk.app.dialog is some(:worth(found, _))
      and shown.contains(warning) != found.is_complete
    if shown.contains(warning) and shown.contains("pay up to") { has_hurried_bid = true }
    _ = desk.press(escape)
  }

  expect has_hurried_bid and not desk.press("w").contains(warning)
}

test "a bid in the table is marked just when its search ran out of time" {
  var desk = Desk.with_several_swaps()
  _ = desk.press("aEmbu\t\t40\t\t9\t9\t9\r")
  desk.app.estimate_worth(max_work: 1000)
  expect desk.press("").contains("this may be off")
  expect desk.press(escape).contains("Embu part 2.79? 60")

  _ = desk.press("w")
  expect desk.press(escape).contains("Embu part 3.02 60")
}

test "the widest price in the table keeps the mark of a search that was cut short" {
  (sacks, word) = each((1, "bid"), (20, "part"))
  var desk = Desk.new()
  _ = desk.press(set_target + "aFine\t9999\t20\t\t5\t5\t5\raWeak\t1\t20\t\t4.9\t4.9\t4.9\r")
  _ = desk.press("aNew\t\t{sacks}\t\t9\t9\t9\r10")
  var has_mark = false
  for max_work in 0..3000 by 100 {
    desk.app.estimate_worth(max_work)
    _ = desk.press("")
    if desk.press(escape).contains("New {word} 9999.99? 60") { has_mark = true }
  }

  expect has_mark
}
