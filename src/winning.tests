// Winning a lot on the sale sheet. shares.tests has more on winning only some of its sacks.
import ./book { Book, LotId }
import ./book_json
import ./desk { Desk, first_sheet, price_after, sheet_rows }
import ./key_codes { down, escape }
import ./model {
  Holds, all_mixes, cents_a_kilo, is_good, lowest_cost, saves_money, with_first_lot_at_auction,
}
import ./samples { ash, cedar }
import ./tea { highest_price }

// ## The form for what she paid

test "what she paid has to be a price, and Esc goes back to the sheet" {
  var desk = Desk.at_small_sale()
  _ = desk.settle("b")
  refused = desk.press("\r" + each("", " ", "4.605", "10000", "-1", "du") + "\r")
  expect refused.contains("The price must be from 0 to 9999.99, in whole cents.")
  expect desk.press("4" + escape + "\r").contains("What did you pay?")

  back = desk.press(escape)
  expect sheet_rows(back) == first_sheet and not back.contains("What did you pay?")
  expect desk.app.is_saved()
}

test "the lot that she's asked about is valued while she types, and no other" {
  var desk = Desk.at_small_sale()
  expect desk.press("b" + down + "\r").contains("│ Birch … │")
  expect desk.settle(down).contains("│ Birch bid 4.66 │") and desk.app.estimates.size == 1
  _ = desk.press(escape)
  expect sheet_rows(desk.settle("")) == first_sheet and desk.highlighted() == "Birch 3 bid 4.66"
}

test "all of the sacks, typed or left blank, win the whole lot from either field" {
  var desk = Desk.at_small_sale()
  won = desk.press("b\r4.60" + each("", "\t", "\t ", "\t3", "\t3\t") + "\r")
  expect won.contains("Won Ash at $4.60. It's held, and its blend is the trial.")
  expect won.contains("$2.980/kg") and desk.trial() == [6, 1, 3, 0, 0, 0, 0]
  expect desk.app.book.lots[ash].sacks == 3 and desk.held() == ["Ash"]
}

// ## A lot that has a bid

test "a lot that's won at its bid is held, its blend is the trial, and the rest are valued afresh" {
  var desk = Desk.at_small_sale()
  _ = desk.settle("b")
  expect desk.press("\r").contains("Ash bid 4.66")

  won = desk.press("4.60\r")
  expect won.contains("Won Ash at $4.60. It's held, and its blend is the trial.")
  expect won.contains("$2.980/kg") and desk.trial() == [6, 1, 3, 0, 0, 0, 0]
  expect sheet_rows(won) == ["Birch 3 …", "Cedar 12 …", "Dust 2 …", "Elm 4 untasted"]
  filled = desk.settle("")
  expect sheet_rows(filled)[1] == "Cedar 12 part 3.99 for 1" and filled.contains("Won Ash")
  expect desk.highlighted() == "Birch 3 bid 2.66"

  again = desk.settle("\r2.50\r")
  expect again.contains("$2.930/kg") and desk.trial() == [4, 0, 3, 3, 0, 0, 0]
  expect sheet_rows(again) == ["Cedar 12 no saving", "Dust 2 bid 0.99", "Elm 4 untasted"]
  expect desk.held() == ["Ash", "Birch"]

  expect sheet_rows(desk.settle("uu")) == first_sheet and desk.highlighted() == "Ash 3 bid 4.66"
  expect desk.app.book.value == samples.small_sale()
}

test "a lot that's won shows as held in the table, and can be valued and released there" {
  var desk = Desk.at_small_sale()
  _ = desk.settle("b\r4.60\r")
  shown = desk.press(escape)
  expect shown.contains("Ash held 4.60 60") and shown.contains("Birch bid 2.66 60")
  expect desk.press(down + down + "w").contains("$4.66/kg for all 3 sacks.")

  var reopened = Desk.of(book_json.decode(book_json.encode(desk.app.book)))
  expect reopened.press("").contains("Ash held 4.60 60")
  expect sheet_rows(reopened.settle(down + down + "hb"))[..2]
    == ["Birch 3 bid 4.39", "Cedar 12 part 4.59 for 1"]
}

test "paying more than the bid is accepted, with a warning" {
  (paid, cost, is_warned) =
    each(("4.66", "2.998", false), ("4.67", "3.001", true), ("5.00", "3.100", true))
  var desk = Desk.at_small_sale()
  won = desk.press("b\r{paid}\r")
  expect won.contains("but its bid was $4.66.") == is_warned
  expect (desk.app.notice is some(:warning(_))) == is_warned
  expect won.contains("${cost}/kg") and desk.trial()[..3] == [6, 1, 3] and desk.held() == ["Ash"]
}

test "Embu is won in the sample" {
  var desk = Desk.at_sample()
  expect sheet_rows(desk.settle("b"))
    == ["Embu BP1 7708 20 bid 3.32", "Kirinyaga PF1 8134 40 part 2.73 for 3"]

  won = desk.settle("\r3.10\r")
  expect won.contains("$6,971.02 · $2.546/kg")
    and desk.trial() == [0, 0, 9, 0, 0, 5, 0, 6, 0, 20, 0]
  expect sheet_rows(won) == ["Kirinyaga PF1 8134 40 part 2.52 for 3"]

  // The table keeps the short form of a part price.
  expect desk.press(escape).contains("Kirinyaga PF1 8134 part 2.52 70")
}

test "a lot in light sacks is bid above the same tea in stock, and won with no warning" {
  var book = Book.new()
  book.target = samples.target(6.0, 7.0)
  book.set_trial_sacks(book.add_lot(samples.lot("Cheap", 2.00, 6.5, 20, sack_kilos: 70)), 20)
  book.set_trial_sacks(book.add_lot(samples.lot("Dear", 4.00, 6.5, 100, sack_kilos: 70)), 20)
  _ = book.add_lot(samples.lot("Light", none, 6.5, 20, sack_kilos: 50))
  var desk = Desk.of(book)
  expect sheet_rows(desk.settle("b")) == ["Light 20 bid 4.39"]

  expect desk.press("\r4.39\r").contains("40 sacks · 2,400 kg · $7,190.00 · $2.996/kg")
  expect desk.app.notice is some(:done(_))
  expect desk.held() == ["Light"] and desk.trial() == [20, 0, 20]
}

test "a win at the bid makes a good trial that beats every blend without the lot" {
  set_time_limit(120s)
  holds = each(Holds.all)
  var wins = 0
  for seed in 0..1000 {
    book = with_first_lot_at_auction(holds.book(seed))
    (id, free) = (LotId(0), book.free(LotId(0)))
    if free == 0 { continue }

    var desk = Desk.of(book)
    _ = desk.settle("b")
    price = price_after(desk.highlighted(), "bid") else {
      expect not saves_money(book, id, 0, free)
      continue
    }

    expect not saves_money(book, id, price + 0.01, free)
    _ = desk.press("\r{price}\r")
    after = desk.app.book
    without = lowest_cost(book, all_mixes(book).filter(mix => is_good(book, mix)))
    expect after.held.has(id) and after.held.has_all(book.held) and is_good(after, after.trial)
    expect without is some(cost) and cents_a_kilo(after, after.trial) < cost
    wins += 1
  }

  expect wins > 20
}

// ## A lot that has none

test "any lot without a bid becomes ordinary stock, and the trial is as it was" {
  (keys, at, worth) = each(
    ("", 2, "Cedar 12 part 4.99 for 2"),
    ("", 3, "Dust 2 no saving"),
    ("", 4, "Elm 4 untasted"),
    ("h", 0, "Ash 3 no blend"),
    ("14", 0, "Ash 3 needed"),
    ("c", 0, "Ash 3"),
  )
  var desk = Desk.at_small_sale()
  _ = desk.settle(keys + "b" + down.repeat(at))
  expect desk.highlighted() == worth

  (trial, held) = (desk.trial(), desk.held())
  expect desk.press("\r1\r").contains("It's ordinary stock, and isn't held.")
  expect desk.trial() == trial and desk.held() == held
  expect desk.app.book.lots[LotId(2 + at)].price == 1.00
}

test "after a lot is won as stock, the rest are deleted in turn, and the empty sheet stays open" {
  var desk = Desk.at_small_sale()
  won = desk.settle("b" + down + down + "\r4.00\r")
  expect won.contains("Won Cedar at $4.00, but")
    and won.contains("It's ordinary stock, and isn't held.")
  expect sheet_rows(won)[..2] == ["Ash 3 bid 3.99", "Birch 3 bid 3.99"]
  expect desk.highlighted().starts_with("Dust")

  for name in ["Dust", "Elm", "Birch", "Ash"] { expect desk.press("d").contains("Removed {name}.") }
  before = copy desk.app.book
  expect desk.press("d\r").contains("No lots are at auction.") and desk.app.dialog is none
  expect desk.app.book == before and desk.press(escape).contains("Cedar 4.00 60")
}

test "winning more sacks than a part price was for is accepted, with a warning" {
  var desk = Desk.at_cedar()
  for (keys, sacks, won) in [
    ("4.99", 12, "Won Cedar at $4.99"),
    ("3.50\t3", 3, "Won 3 of 12 sacks of Cedar at $3.50"),
  ] {
    warning =
      "{won}, but its part price was for only 2 sacks.\nIt's ordinary stock, and isn't held."
    expect desk.press("\r{keys}\r").contains(warning) and desk.app.notice == :warning(warning)
    expect desk.app.book.lots[cedar].sacks == sacks and desk.held().is_empty()
    expect desk.trial() == [5, 5, 0, 0, 0, 0, 0]
    _ = desk.press("u")
  }

  _ = desk.press("\r3.50\t2\r")
  expect desk.app.notice
    == :done("Won 2 of 12 sacks of Cedar at $3.50. It's ordinary stock, and isn't held.")
}

test "a part price is for as many sacks as w says, and a win warns just when more are free" {
  set_time_limit(120s)
  holds = each(Holds.all)
  var parts = 0, partly_saved = 0
  for seed in 0..500 {
    book = with_first_lot_at_auction(holds.book(seed))
    id = LotId(0)
    if book.free(id) == 0 { continue }

    var desk = Desk.of(book, (120, 24))
    _ = desk.settle("b")
    price = price_after(desk.highlighted(), "part") else continue
    number = desk.highlighted().cut_text(" for ").1?.to_int() else panic("it has no number")
    expect saves_money(book, id, price, number)
    expect Desk.of(book).press("w").contains("${price}/kg, but only for {number} of its")

    saved = book.lot(id).sacks - book.free(id)
    for free in 1..=book.free(id) {
      won = desk.press("\r{[0, price, highest_price][(seed + free) % 3]}\t{saved + free}\r")
      expect (desk.app.notice is some(:warning(_))) == (free > number)
      expect won.contains("was for only {number} sack") == (free > number)
      expect won.contains("It's ordinary stock") and desk.app.book.free(id) == free
      expect desk.app.book.held == book.held and desk.app.book.trial == book.trial
      _ = desk.press("u")
    }

    parts += 1
    if saved > 0 { partly_saved += 1 }
  }

  expect parts > 10 and partly_saved > 0
}
