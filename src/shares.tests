// Winning only some of a lot's sacks.
import ./book { LotId }
import ./desk { Desk, first_sheet, price_after, sheet_rows }
import ./key_codes { down, erase_field, escape, up }
import ./model {
  Holds, all_mixes, cents_a_kilo, is_good, lowest_cost, saves_money, with_first_lot_at_auction,
}
import ./samples { ash, cedar, elm }
import ./tea { Lot, highest_price }

test "a share of a lot is won, and the rest of it is gone from the book" {
  var desk = Desk.at_cedar()
  won = desk.settle("\r3.50\t2\r")
  expect won.contains("Won 2 of 12 sacks of Cedar at $3.50. It's ordinary stock, and isn't held.")
  expect desk.trial() == [5, 5, 0, 0, 0, 0, 0] and desk.held().is_empty()
  expect desk.highlighted() == "Dust 2 no saving"
  expect sheet_rows(won)[..2] == ["Ash 3 bid 3.83", "Birch 3 bid 3.83"]

  expect desk.press(escape).contains("Cedar 3.50 60 8.0 8.0 8.0 2 2 ·")
  expect desk.press("s").contains("saves $180.00")
  expect desk.press("\r").contains("$1,620.00") and desk.trial() == [6, 2, 0, 0, 2, 0, 0]
}

test "one u takes back a share's price and sacks, and a blank then wins the whole lot" {
  var desk = Desk.at_cedar()
  _ = desk.settle("\r3.50\t2\r")
  expect sheet_rows(desk.settle("u")) == first_sheet and desk.app.book.value == samples.small_sale()

  won = desk.settle("\r3.50\r")
  expect won.contains("Won Cedar at $3.50, but") and desk.app.book.lots[cedar].sacks == 12
  expect sheet_rows(won)[0] == "Ash 3 bid 3.49" and sheet_rows(won)[2] == "Dust 2 part 0.49 for 1"
}

test "a share has to be from 1 to the lot's sacks and have a price, and Esc forgets both" {
  range = "Sacks must be a whole number from 1 to 12."
  (price, sacks, message) = each(
    ("3.50", "0", range),
    ("3.50", "13", range),
    ("3.50", "-1", range),
    ("3.50", "2.5", range),
    ("3.50", "x", range),
    ("3.50", "9".repeat(30)[..], range),
    ("", "2", "The price must be from 0 to 9999.99"),
  )
  var desk = Desk.at_cedar()
  empty = desk.press("\r")
  expect empty.contains("│ Price, $/kg │") and empty.contains("│ Sacks 12 │")

  refused = desk.press("{price}\t{sacks}\r")
  expect refused.contains(message) and refused.contains("What did you pay?")
  expect sheet_rows(desk.press(escape)) == first_sheet and desk.app.is_saved()
  expect desk.press("\r") == empty and desk.press("3.50\r").contains("Won Cedar at $3.50, but")
}

test "the price comes first again after a share, however fast she types" {
  var desk = Desk.at_cedar()
  expect desk.press("\r3.50\t2\r\r1\r").contains("Won Dust at $1.00.")
}

test "a share of an untasted lot is won" {
  var desk = Desk.at_small_sale()
  won = desk.settle("b" + down.repeat(4) + "\r1.50\t1\r")
  expect won.contains("Won 1 of 4 sacks of Elm at $1.50")
  expect desk.app.book.lots[elm] == samples.lot("Elm", 1.50, none, sacks: 1)
  expect sheet_rows(won) == first_sheet[..4] and desk.highlighted() == "Dust 2 no saving"
}

test "a share is won while the sheet values nothing" {
  var desk = Desk.at_small_sale()
  won = desk.settle("cb" + down + down + "\r3.00\t5\r")
  expect won.contains("Won 5 of 12 sacks of Cedar at $3.00. It's ordinary stock")
  expect desk.app.book.lots[cedar].sacks == 5 and desk.app.book.trial.is_empty()
  expect desk.held().is_empty()
}

test "a share includes the sacks in saved blends, and can't be fewer" {
  var desk = Desk.at_small_sale()
  _ = desk.press(down.repeat(4) + "4vOne\r")
  before = copy desk.app.book
  expect desk.press("b" + down + down + "\r").contains("│ Sacks 12 │")
  expect desk.press("3.50\t3\r").contains("Saved blends use 4 sacks of Cedar.")
  expect desk.app.book == before and desk.app.dialog is not none

  expect desk.press(erase_field + "4\r").contains("Won 4 of 12 sacks of Cedar")
  expect desk.app.book.free(cedar) == 0
}

test "a part price is compared with the share's free sacks, and not with those that are saved" {
  var desk = Desk.at_small_sale()
  _ = desk.press("c" + down.repeat(4) + "4vOne\r" + up.repeat(3) + "5" + up + "5")
  _ = desk.settle("b" + down + down)
  expect desk.highlighted() == "Cedar 8 part 4.99 for 2"

  expect desk.press("\r3.50\t6\r")
    .contains("Won 6 of 12 sacks of Cedar at $3.50. It's ordinary stock, and isn't held.")
  expect desk.trial() == [5, 5, 0, 0, 0, 0, 0]

  expect desk.press("u\r3.50\t7\r")
    .contains("Won 7 of 12 sacks of Cedar at $3.50, but its part price was for only 2 sacks.")
  expect desk.app.notice is some(:warning(_)) and desk.trial() == [5, 5, 0, 0, 0, 0, 0]
}

test "a trial that has more of a lot than her share is kept, and says what it lacks" {
  var desk = Desk.at_small_sale()
  won = desk.press("c3" + down.repeat(4) + "4b" + down + down + "\r3.50\t2\r")
  expect won.contains("Cedar has only 2 sacks free.") and desk.trial() == [3, 0, 0, 0, 4, 0, 0]
}

// ## A share of a lot that has a bid

type Verdict = held | held_with_warning | in_stock

// Ash has 3 sacks and a bid of 4.66. One sack of it can only take the place of one of Fine, which
// costs 4.00. Each row has the sacks won and the price, and then what follows, with the trial's
// sacks of Plain, Fine and Ash, and its cost.
type AshWin = (Int, Text, Verdict, [Int; 3], Text)

const ash_wins: List<AshWin> = [
  (1, "3.99", :held, [5, 4, 1], "2.999"),
  (1, "4.00", :in_stock, [5, 5, 0], "3.000"),
  (1, "4.60", :in_stock, [5, 5, 0], "3.000"),
  (1, "4.66", :in_stock, [5, 5, 0], "3.000"),
  (1, "4.70", :in_stock, [5, 5, 0], "3.000"),
  (1, "9.70", :in_stock, [5, 5, 0], "3.000"),
  (2, "4.60", :held, [6, 2, 2], "2.920"),
  (2, "4.66", :held, [6, 2, 2], "2.932"),
  (2, "4.99", :held_with_warning, [6, 2, 2], "2.998"),
  (2, "5.00", :in_stock, [5, 5, 0], "3.000"),
  (3, "4.70", :held_with_warning, [6, 1, 3], "3.010"),
]

// Wins Ash as the row says, checks what follows, and undoes it.
fn expect_win(edit desk: Desk, row: AshWin) {
  (sacks, paid, verdict, trial, cost) = row
  shown = desk.press("\r{paid}\t{sacks}\r")
  won = if sacks == 3 { "Won Ash at ${paid}" } else { "Won {sacks} of 3 sacks of Ash at ${paid}" }
  expect shown.contains(match verdict {
    :held => "{won}. It's held, and its blend is the"
    :held_with_warning => "{won}, but its bid was $4.66. It's held,"
    :in_stock => "{won}, but its bid of $4.66 was for the whole lot.\n"
      + "No blend with all of this share was found to save money. It's ordinary stock."
  })

  expect (desk.app.notice is some(:warning(_))) == (verdict != :held)
  expect if verdict == :in_stock { desk.held().is_empty() } else { desk.held() == ["Ash"] }
  expect shown.contains("${cost}/kg") and desk.trial()[..3] == trial
  expect desk.app.book.lots[ash].sacks == sacks and desk.highlighted() == "Birch 3 …"

  _ = desk.press("u")
  expect desk.app.book.value == samples.small_sale()
}

test "a share of a bid lot is held only if it saves money, whether or not the sheet has filled in" {
  var desk = Desk.at_small_sale()
  _ = desk.press("b")
  if each(false, true) { _ = desk.settle("") }
  expect_win(edit desk, each(ash_wins))
  expect sheet_rows(desk.settle("")) == first_sheet
}

test "paying more for a share never gets it held, as she undoes each win and tries the next" {
  var desk = Desk.at_small_sale()
  _ = desk.settle("b")
  for row in ash_wins { expect_win(edit desk, row) }
}

test "a share of a bid lot that saved blends use up is ordinary stock" {
  var desk = Desk.at_small_sale()
  _ = desk.settle("c" + down + down + "1vOne\r" + up + "5" + up + "5b")
  expect desk.highlighted() == "Ash 2 bid 4.99"
  expect desk.press("\r4.60\t1\r").contains("It's ordinary stock.")
  expect desk.trial()[..3] == [5, 5, 0] and desk.held().is_empty()
}

test "at any price, a share is held just when a good blend with all of it saves money" {
  set_time_limit(120s)
  holds = each(Holds.all)

  // These count the wins, by whether she paid more than the bid.
  var held = Map<Bool, Int>(), in_stock = Map<Bool, Int>()
  for seed in 0..1000 {
    book = with_first_lot_at_auction(holds.book(seed))
    id = LotId(0)
    if book.free(id) < 2 { continue }

    var desk = Desk.of(book)
    _ = desk.settle("b")
    price = price_after(desk.highlighted(), "bid") else continue
    without = lowest_cost(book, all_mixes(book).filter(mix => is_good(book, mix)))
    for lost in 1..book.free(id) {
      var share = copy book
      share.replace_lot(id, Lot { ..book.lot(id), sacks: book.lot(id).sacks - lost })
      for paid in [price, price + 0.01, price + 0.50, highest_price] {
        _ = desk.press("\r{paid}\t{share.lot(id).sacks}\r")
        after = copy desk.app.book
        expect after.lot(id) == Lot { ..share.lot(id), price: paid }
        if saves_money(share, id, paid, share.free(id)) {
          expect after.held.has(id)
            and after.held.has_all(book.held)
            and is_good(after, after.trial)
          expect without is some(cost) and cents_a_kilo(after, after.trial) < cost
          expect (desk.app.notice is some(:warning(_))) == (paid > price)
          held.increment(paid > price)
        } else {
          expect after.held == book.held and after.trial == book.trial
          expect desk.app.notice is some(:warning(_))
          in_stock.increment(paid > price)
        }

        _ = desk.press("u")
        expect desk.app.book.value == book
      }
    }
  }

  expect [false, true].all(is_over => held[is_over] > 20 and in_stock[is_over] > 5)
}
