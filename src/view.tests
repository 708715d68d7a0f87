// These type into the view with no terminal, and read the screen.
import ./book { Book, LotId }
import ./book_json
import ./desk { Desk, add_kericho, add_nandi, first_sheet, price_after, set_target, sheet_rows }
import ./key_codes { down, erase_field, escape, up }
import ./model {
  Holds, all_mixes, cents_a_kilo, is_good, lowest_cost, saves_money, small_book,
  with_first_lot_at_auction,
}
import ./samples { ash, cedar, elm }
import ./swaps
import ./tea { Lot, highest_price }

test "no keys or clicks overdraw a lot, or lose the selection" (choices: List<u8>) {
  set_time_limit(120s)
  var desk = Desk.with_two_lots()
  _ = desk.press(set_target + "aEmbu\t\t9\t\t6\t6\t6\r5vOne\r4")
  for choice in choices {
    desk.press_any(choice, left_out: "q")

    book = desk.app.book
    expect desk.app.rows.is_empty() or desk.app.selected < book.lots.size
    expect desk.app.rows.all(row => {
      used = book.blends.sum(saved => saved.mix.get(row.id) else 0)
      0 <= row.free == book.lots[row.id].sacks - used
    })
  }
}

test "every screen can be drawn at any size" (columns: u8, rows: u8) {
  set_time_limit(120s)
  var desk = Desk.new((Int(columns), Int(rows)))
  _ = desk.press(add_kericho + add_nandi + set_target + "5vOne\r9")
  for key in ["s", "w", "l", "e", "t", "v", "b"] {
    _ = desk.press(key)
    _ = desk.press(escape)
  }
}

// ## Searches that are cut short

// The screens that follow a search with this much work, before and after Escape.
fn screens_after(book: Book, key: Str, max_work: Int) -> [Text; 2] {
  var desk = Desk.of(book)
  if key == "s" { desk.app.find_swaps(max_work) } else { desk.app.estimate_worth(max_work) }
  [desk.press(""), desk.press(escape)]
}

test "no screen shows a hurried search's answer as sure, unless it's the full search's" {
  set_time_limit(120s)
  key = each("s", "w")
  for seed in 0..100 {
    // The first lot is selected, and is put up for auction so that the table shows its bid.
    book = with_first_lot_at_auction(small_book(seed))
    untouched = Desk.of(book).press("")
    full = screens_after(book, key, 1_000_000)
    for max_work in [0, 700, 1000, 1500, 3000] {
      for at, shown in screens_after(book, key, max_work) {
        is_in_doubt = shown.contains("ran out of time")
          or shown.words().any(word => word.contains(".") and word.ends_with("?"))
        expect shown == full[at] or shown == untouched or is_in_doubt
      }
    }
  }
}

// ## A save that has failed

test "the tallest list of swaps doesn't hide that a save has failed" {
  var desk = Desk.with_many_lots((80, 24))
  desk.app.save_failure = "the disk is full"
  found = swaps.suggest(desk.app.book)
  desk.app.update_dialog(:swaps(swaps.Suggestions { ..found, is_complete: false }, 0))
  shown = desk.press("")
  expect shown.starts_with("NOT SAVED: the disk is full") and shown.contains("Esc close")
}

test "a failed save is on the top row, under any dialog and at any height" {
  set_time_limit(120s)
  rows = each(2, 8, 12, 20, 24)
  var desk = Desk.with_many_lots((80, rows))
  _ = desk.press("vOne\rl\r")
  desk.app.save_failure = "the disk is full"
  for key in ["s", "w", "l", "a", "e", "t", "v"] {
    expect desk.press(key).starts_with("NOT SAVED: the disk is full")
    expect desk.app.dialog is not none
    expect desk.press(escape).starts_with("NOT SAVED: the disk is full")
  }
}

test "a kept copy is named under any dialog, until Esc is pressed at the table" {
  set_time_limit(120s)
  (rows, count) = each((2, 1), (12, 1), (24, 1), (24, 9))
  names = List.filled_by(count, at => "book.edited-{at + 1}.json")
  var desk = Desk.with_many_lots((80, rows))
  _ = desk.press("vOne\rl\r")
  desk.app.save_failure = "the disk is full"
  desk.app.note_copies(names)
  for key in ["s", "w", "l", "a", "e", "t", "v"] {
    for shown in [desk.press(key), desk.press(escape)] {
      expect shown.starts_with("NOT SAVED") and names.all(name => shown.contains(name))
    }
  }

  expect rows < 24 or desk.press("+u").contains("q quit")
  cleared = desk.press(escape)
  expect cleared.starts_with("NOT SAVED") and not cleared.contains("book.edited")
}

// ## Winning a lot

test "a lot that's won at its bid is held, its blend is the trial, and the rest are valued afresh" {
  var desk = Desk.at_small_sale()
  _ = desk.settle("b")
  expect desk.press("\r").contains("Ash bid 4.66")

  won = desk.press("4.60\r")
  expect won.contains("Won Ash at $4.60. It's held, and its blend is the trial.")
  expect won.contains("$2.980/kg") and desk.trial() == [6, 1, 3, 0, 0, 0, 0]
  expect sheet_rows(won) == ["Birch 3 …", "Cedar 12 …", "Dust 2 …", "Elm 4 untasted"]
  filled = desk.settle("")
  expect sheet_rows(filled)[1] == "Cedar 12 part 3.99 for 1" and filled.contains("Won Ash")
  expect desk.highlighted() == "Birch 3 bid 2.66"

  again = desk.settle("\r2.50\r")
  expect again.contains("$2.930/kg") and desk.trial() == [4, 0, 3, 3, 0, 0, 0]
  expect sheet_rows(again) == ["Cedar 12 no saving", "Dust 2 bid 0.99", "Elm 4 untasted"]
  expect desk.held() == ["Ash", "Birch"]

  expect sheet_rows(desk.settle("uu")) == first_sheet and desk.highlighted() == "Ash 3 bid 4.66"
  expect desk.app.book.value == samples.small_sale()
}

test "a lot that's won shows as held in the table, and can be valued and released there" {
  var desk = Desk.at_small_sale()
  _ = desk.settle("b\r4.60\r")
  shown = desk.press(escape)
  expect shown.contains("Ash held 4.60 60") and shown.contains("Birch bid 2.66 60")
  expect desk.press(down + down + "w").contains("$4.66/kg for all 3 sacks.")

  var reopened = Desk.of(book_json.decode(book_json.encode(desk.app.book)))
  expect reopened.press("").contains("Ash held 4.60 60")
  expect sheet_rows(reopened.settle(down + down + "hb"))[..2]
    == ["Birch 3 bid 4.39", "Cedar 12 part 4.59 for 1"]
}

test "what she paid has to be a price, and Esc goes back to the sheet" {
  var desk = Desk.at_small_sale()
  _ = desk.settle("b")
  refused = desk.press("\r" + each("", " ", "4.605", "10000", "-1", "du") + "\r")
  expect refused.contains("The price must be from 0 to 9999.99, in whole cents.")
  expect desk.press("4" + escape + "\r").contains("What did you pay?")

  back = desk.press(escape)
  expect sheet_rows(back) == first_sheet and not back.contains("What did you pay?")
  expect desk.app.is_saved()
}

test "paying more than the bid is accepted, with a warning" {
  (paid, cost, is_warned) =
    each(("4.66", "2.998", false), ("4.67", "3.001", true), ("5.00", "3.100", true))
  var desk = Desk.at_small_sale()
  won = desk.press("b\r{paid}\r")
  expect won.contains("but its bid was $4.66.") == is_warned
  expect (desk.app.notice is some(:warning(_))) == is_warned
  expect won.contains("${cost}/kg") and desk.trial()[..3] == [6, 1, 3] and desk.held() == ["Ash"]
}

test "after a lot is won as stock, the rest are deleted in turn, and the empty sheet stays open" {
  var desk = Desk.at_small_sale()
  won = desk.settle("b" + down + down + "\r4.00\r")
  expect won.contains("Won Cedar at $4.00, but")
    and won.contains("It's ordinary stock, and isn't held.")
  expect sheet_rows(won)[..2] == ["Ash 3 bid 3.99", "Birch 3 bid 3.99"]
  expect desk.highlighted().starts_with("Dust")

  for name in ["Dust", "Elm", "Birch", "Ash"] { expect desk.press("d").contains("Removed {name}.") }
  before = copy desk.app.book
  expect desk.press("d\r").contains("No lots are at auction.") and desk.app.dialog is none
  expect desk.app.book == before and desk.press(escape).contains("Cedar 4.00 60")
}

test "any lot without a bid becomes ordinary stock, and the trial is as it was" {
  (keys, at, worth) = each(
    ("", 2, "Cedar 12 part 4.99 for 2"),
    ("", 3, "Dust 2 no saving"),
    ("", 4, "Elm 4 untasted"),
    ("h", 0, "Ash 3 no blend"),
    ("14", 0, "Ash 3 needed"),
    ("c", 0, "Ash 3"),
  )
  var desk = Desk.at_small_sale()
  _ = desk.settle(keys + "b" + down.repeat(at))
  expect desk.highlighted() == worth

  (trial, held) = (desk.trial(), desk.held())
  expect desk.press("\r1\r").contains("It's ordinary stock, and isn't held.")
  expect desk.trial() == trial and desk.held() == held
  expect desk.app.book.lots[LotId(2 + at)].price == 1.00
}

test "the lot that she's asked about is valued while she types, and no other" {
  var desk = Desk.at_small_sale()
  expect desk.press("b" + down + "\r").contains("│ Birch … │")
  expect desk.settle(down).contains("│ Birch bid 4.66 │") and desk.app.estimates.size == 1
  _ = desk.press(escape)
  expect sheet_rows(desk.settle("")) == first_sheet and desk.highlighted() == "Birch 3 bid 4.66"
}

test "Embu is won in the sample" {
  var desk = Desk.at_sample()
  expect sheet_rows(desk.settle("b"))
    == ["Embu BP1 7708 20 bid 3.32", "Kirinyaga PF1 8134 40 part 2.73 for 3"]

  won = desk.settle("\r3.10\r")
  expect won.contains("$6,971.02 · $2.546/kg")
    and desk.trial() == [0, 0, 9, 0, 0, 5, 0, 6, 0, 20, 0]
  expect sheet_rows(won) == ["Kirinyaga PF1 8134 40 part 2.52 for 3"]
}

test "a win at the bid makes a good trial that beats every blend without the lot" {
  set_time_limit(120s)
  holds = each(Holds.all)
  var wins = 0
  for seed in 0..1000 {
    book = with_first_lot_at_auction(holds.book(seed))
    (id, free) = (LotId(0), book.free(LotId(0)))
    if free == 0 { continue }

    var desk = Desk.of(book)
    _ = desk.settle("b")
    price = price_after(desk.highlighted(), "bid") else {
      expect not saves_money(book, id, 0, free)
      continue
    }

    expect not saves_money(book, id, price + 0.01, free)
    _ = desk.press("\r{price}\r")
    after = desk.app.book
    without = lowest_cost(book, all_mixes(book).filter(mix => is_good(book, mix)))
    expect after.held.has(id) and after.held.has_all(book.held) and is_good(after, after.trial)
    expect without is some(cost) and cents_a_kilo(after, after.trial) < cost
    wins += 1
  }

  expect wins > 20
}

// ## Winning a share

test "a share of a lot is won, and the rest of it is gone from the book" {
  var desk = Desk.at_cedar()
  won = desk.settle("\r3.50\t2\r")
  expect won.contains("Won 2 of 12 sacks of Cedar at $3.50. It's ordinary stock, and isn't held.")
  expect desk.trial() == [5, 5, 0, 0, 0, 0, 0] and desk.held().is_empty()
  expect desk.highlighted() == "Dust 2 no saving"
  expect sheet_rows(won)[..2] == ["Ash 3 bid 3.83", "Birch 3 bid 3.83"]

  expect desk.press(escape).contains("Cedar 3.50 60 8.0 8.0 8.0 2 2 ·")
  expect desk.press("s").contains("saves $180.00")
  expect desk.press("\r").contains("$1,620.00") and desk.trial() == [6, 2, 0, 0, 2, 0, 0]
}

test "one u takes back a share's price and sacks, and a blank then wins the whole lot" {
  var desk = Desk.at_cedar()
  _ = desk.settle("\r3.50\t2\r")
  expect sheet_rows(desk.settle("u")) == first_sheet and desk.app.book.value == samples.small_sale()

  won = desk.settle("\r3.50\r")
  expect won.contains("Won Cedar at $3.50, but") and desk.app.book.lots[cedar].sacks == 12
  expect sheet_rows(won)[0] == "Ash 3 bid 3.49" and sheet_rows(won)[2] == "Dust 2 part 0.49 for 1"
}

test "all of the sacks, typed or left blank, win the whole lot from either field" {
  var desk = Desk.at_small_sale()
  won = desk.press("b\r4.60" + each("", "\t", "\t ", "\t3", "\t3\t") + "\r")
  expect won.contains("Won Ash at $4.60. It's held, and its blend is the trial.")
  expect won.contains("$2.980/kg") and desk.trial() == [6, 1, 3, 0, 0, 0, 0]
  expect desk.app.book.lots[ash].sacks == 3 and desk.held() == ["Ash"]
}

test "a share has to be from 1 to the lot's sacks and have a price, and Esc forgets both" {
  range = "Sacks must be a whole number from 1 to 12."
  (price, sacks, message) = each(
    ("3.50", "0", range),
    ("3.50", "13", range),
    ("3.50", "-1", range),
    ("3.50", "2.5", range),
    ("3.50", "x", range),
    ("3.50", "9".repeat(30)[..], range),
    ("", "2", "The price must be from 0 to 9999.99"),
  )
  var desk = Desk.at_cedar()
  empty = desk.press("\r")
  expect empty.contains("│ Price, $/kg │") and empty.contains("│ Sacks 12 │")

  refused = desk.press("{price}\t{sacks}\r")
  expect refused.contains(message) and refused.contains("What did you pay?")
  expect sheet_rows(desk.press(escape)) == first_sheet and desk.app.is_saved()
  expect desk.press("\r") == empty and desk.press("3.50\r").contains("Won Cedar at $3.50, but")
}

test "the price comes first again after a share, however fast she types" {
  var desk = Desk.at_cedar()
  expect desk.press("\r3.50\t2\r\r1\r").contains("Won Dust at $1.00.")
}

test "a share of an untasted lot is won" {
  var desk = Desk.at_small_sale()
  won = desk.settle("b" + down.repeat(4) + "\r1.50\t1\r")
  expect won.contains("Won 1 of 4 sacks of Elm at $1.50")
  expect desk.app.book.lots[elm] == samples.lot("Elm", 1.50, none, sacks: 1)
  expect sheet_rows(won) == first_sheet[..4] and desk.highlighted() == "Dust 2 no saving"
}

test "a share is won while the sheet values nothing" {
  var desk = Desk.at_small_sale()
  won = desk.settle("cb" + down + down + "\r3.00\t5\r")
  expect won.contains("Won 5 of 12 sacks of Cedar at $3.00. It's ordinary stock")
  expect desk.app.book.lots[cedar].sacks == 5 and desk.app.book.trial.is_empty()
  expect desk.held().is_empty()
}

test "a share includes the sacks in saved blends, and can't be fewer" {
  var desk = Desk.at_small_sale()
  _ = desk.press(down.repeat(4) + "4vOne\r")
  before = copy desk.app.book
  expect desk.press("b" + down + down + "\r").contains("│ Sacks 12 │")
  expect desk.press("3.50\t3\r").contains("Saved blends use 4 sacks of Cedar.")
  expect desk.app.book == before and desk.app.dialog is not none

  expect desk.press(erase_field + "4\r").contains("Won 4 of 12 sacks of Cedar")
  expect desk.app.book.free(cedar) == 0
}

test "a trial that has more of a lot than her share is kept, and says what it lacks" {
  var desk = Desk.at_small_sale()
  won = desk.press("c3" + down.repeat(4) + "4b" + down + down + "\r3.50\t2\r")
  expect won.contains("Cedar has only 2 sacks free.") and desk.trial() == [3, 0, 0, 0, 4, 0, 0]
}

test "a share of a bid lot is held, and a blend of its own becomes the trial" {
  (paid, sacks, trial, cost) = each(
    ("4.60", 2, [6, 2, 2], "2.920"),
    ("4.66", 2, [6, 2, 2], "2.932"),
    ("3.99", 1, [5, 4, 1], "2.999"),
  )
  var desk = Desk.at_small_sale()
  _ = desk.press("b")
  if each(false, true) { _ = desk.settle("") }
  won = desk.press("\r{paid}\t{sacks}\r")
  expect won.contains("Won {sacks} of 3 sacks of Ash at ${paid}. It's held, and its blend is the")
  expect won.contains("${cost}/kg") and desk.trial()[..3] == trial and desk.held() == ["Ash"]
  expect desk.highlighted() == "Birch 3 …"
  expect sheet_rows(desk.settle("u")) == first_sheet and desk.app.book.value == samples.small_sale()
}

test "a share that saves nothing, though she kept to the bid, is ordinary stock with a warning" {
  // One sack of Ash can only take the place of one of Fine, which costs 4.00.
  paid = each("4.00", "4.60", "4.66")
  var desk = Desk.at_small_sale()
  won = desk.press("b\r{paid}\t1\r")
  expect won.contains("Won 1 of 3 sacks of Ash at ${paid}, but its bid of $4.66 was for the whole")
  expect won.contains("It's ordinary stock.") and desk.app.notice is some(:warning(_))
  expect desk.trial()[..3] == [5, 5, 0] and desk.held().is_empty()
  expect desk.app.book.lots[ash].sacks == 1
}

test "paying more than the bid for a share is accepted, with a warning" {
  var desk = Desk.at_small_sale()
  won = desk.press("b\r4.99\t2\r")
  expect won.contains("Won 2 of 3 sacks of Ash at $4.99, but its bid was $4.66. It's held,")
  expect desk.trial()[..3] == [6, 2, 2] and desk.held() == ["Ash"]
}

test "paying more for a share never gets it held" {
  no_saving = "No blend with all of this share was found to save money."
  var desk = Desk.at_small_sale()
  _ = desk.settle("b")
  for (sacks, paid, trial, cost, warning) in [
    (1, "3.99", [5, 4, 1], "2.999", ""),
    (1, "4.00", [5, 5, 0], "3.000", no_saving),
    (1, "4.70", [5, 5, 0], "3.000", no_saving),
    (1, "9.70", [5, 5, 0], "3.000", no_saving),
    (2, "4.99", [6, 2, 2], "2.998", "but its bid was $4.66."),
    (2, "5.00", [5, 5, 0], "3.000", no_saving),
    (3, "4.70", [6, 1, 3], "3.010", "but its bid was $4.66."),
  ] {
    won = desk.press("\r{paid}\t{sacks}\r")
    expect won.contains("${cost}/kg") and desk.trial()[..3] == trial
    expect desk.app.book.held.has(ash) == (warning != no_saving)
    expect won.contains(warning) and (desk.app.notice is some(:warning(_))) == (warning != "")
    _ = desk.press("u")
  }
}

test "a share of a bid lot that saved blends use up is ordinary stock" {
  var desk = Desk.at_small_sale()
  _ = desk.settle("c" + down + down + "1vOne\r" + up + "5" + up + "5b")
  expect desk.highlighted() == "Ash 2 bid 4.99"
  expect desk.press("\r4.60\t1\r").contains("It's ordinary stock.")
  expect desk.trial()[..3] == [5, 5, 0] and desk.held().is_empty()
}

test "at any price, a share is held just when a good blend with all of it saves money" {
  set_time_limit(120s)
  holds = each(Holds.all)

  // These count the wins, by whether she paid more than the bid.
  var held = Map<Bool, Int>(), in_stock = Map<Bool, Int>()
  for seed in 0..1000 {
    book = with_first_lot_at_auction(holds.book(seed))
    id = LotId(0)
    if book.free(id) < 2 { continue }

    var desk = Desk.of(book)
    _ = desk.settle("b")
    price = price_after(desk.highlighted(), "bid") else continue
    without = lowest_cost(book, all_mixes(book).filter(mix => is_good(book, mix)))
    for lost in 1..book.free(id) {
      var share = copy book
      share.replace_lot(id, Lot { ..book.lot(id), sacks: book.lot(id).sacks - lost })
      for paid in [price, price + 0.01, price + 0.50, highest_price] {
        _ = desk.press("\r{paid}\t{share.lot(id).sacks}\r")
        after = copy desk.app.book
        expect after.lot(id) == Lot { ..share.lot(id), price: paid }
        if saves_money(share, id, paid, share.free(id)) {
          expect after.held.has(id)
            and after.held.has_all(book.held)
            and is_good(after, after.trial)
          expect without is some(cost) and cents_a_kilo(after, after.trial) < cost
          expect (desk.app.notice is some(:warning(_))) == (paid > price)
          held.increment(paid > price)
        } else {
          expect after.held == book.held and after.trial == book.trial
          expect desk.app.notice is some(:warning(_))
          in_stock.increment(paid > price)
        }

        _ = desk.press("u")
        expect desk.app.book.value == book
      }
    }
  }

  expect [false, true].all(is_over => held[is_over] > 20 and in_stock[is_over] > 5)
}

// ## A price for part of a lot

test "the table keeps the short form of a part price" {
  var desk = Desk.at_sample()
  expect sheet_rows(desk.settle("b"))[1] == "Kirinyaga PF1 8134 40 part 2.73 for 3"
  expect sheet_rows(desk.settle("\r3.10\r")) == ["Kirinyaga PF1 8134 40 part 2.52 for 3"]
  expect desk.press(escape).contains("Kirinyaga PF1 8134 part 2.52 70")
}

test "winning more sacks than a part price was for is accepted, with a warning" {
  var desk = Desk.at_cedar()
  for (keys, sacks, won) in [
    ("4.99", 12, "Won Cedar at $4.99"),
    ("3.50\t3", 3, "Won 3 of 12 sacks of Cedar at $3.50"),
  ] {
    warning =
      "{won}, but its part price was for only 2 sacks.\nIt's ordinary stock, and isn't held."
    expect desk.press("\r{keys}\r").contains(warning) and desk.app.notice == :warning(warning)
    expect desk.app.book.lots[cedar].sacks == sacks and desk.held().is_empty()
    expect desk.trial() == [5, 5, 0, 0, 0, 0, 0]
    _ = desk.press("u")
  }

  _ = desk.press("\r3.50\t2\r")
  expect desk.app.notice
    == :done("Won 2 of 12 sacks of Cedar at $3.50. It's ordinary stock, and isn't held.")
}

test "a part price is for as many sacks as w says, and a win warns just when more are free" {
  set_time_limit(120s)
  holds = each(Holds.all)
  var parts = 0, partly_saved = 0
  for seed in 0..500 {
    book = with_first_lot_at_auction(holds.book(seed))
    id = LotId(0)
    if book.free(id) == 0 { continue }

    var desk = Desk.of(book, (120, 24))
    _ = desk.settle("b")
    price = price_after(desk.highlighted(), "part") else continue
    number = desk.highlighted().cut_text(" for ").1?.to_int() else panic("it has no number")
    expect saves_money(book, id, price, number)
    expect Desk.of(book).press("w").contains("${price}/kg, but only for {number} of its")

    saved = book.lot(id).sacks - book.free(id)
    for free in 1..=book.free(id) {
      won = desk.press("\r{[0, price, highest_price][(seed + free) % 3]}\t{saved + free}\r")
      expect (desk.app.notice is some(:warning(_))) == (free > number)
      expect won.contains("was for only {number} sack") == (free > number)
      expect won.contains("It's ordinary stock") and desk.app.book.free(id) == free
      expect desk.app.book.held == book.held and desk.app.book.trial == book.trial
      _ = desk.press("u")
    }

    parts += 1
    if saved > 0 { partly_saved += 1 }
  }

  expect parts > 10 and partly_saved > 0
}
