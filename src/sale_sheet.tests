// The sale sheet that b opens. winning.tests and shares.tests have what Enter does there.
import ./book { Book, LotId }
import ./desk { Desk, first_sheet, set_target, sheet_rows }
import ./key_codes { backspace, down, erase_field, escape, right, up }
import ./samples { large_sale }
import ./tea { Usd }

// ## Its rows

test "the sheet lists the lots at auction, and the table then shows their prices" {
  var desk = Desk.at_small_sale()
  expect desk.press("").contains("w what the lot is worth b sale v save blend")
  expect sheet_rows(desk.press("b"))
    == ["Ash 3 …", "Birch 3 …", "Cedar 12 …", "Dust 2 …", "Elm 4 untasted"]

  filled = desk.settle("")
  expect sheet_rows(filled) == first_sheet and desk.highlighted() == "Ash 3 bid 4.66"
  expect filled.contains("10 sacks · 600 kg · $1,800.00 · $3.000/kg")

  shown = desk.press(escape)
  expect shown.contains("Ash bid 4.66 60") and shown.contains("Cedar part 4.99 60")
  expect shown.contains("Dust auction 60") and desk.app.is_saved()
}

test "the sheet goes by the free sacks, and leaves out a lot that has none" {
  var desk = Desk.at_small_sale()
  _ = desk.press("c" + down + down + "3" + down + "1vOne\r10")
  expect sheet_rows(desk.press("b")) == ["Birch 2 …", "Cedar 12 …", "Dust 2 …", "Elm 4 untasted"]
}

test "without a target or a trial, the sheet says so and values nothing" {
  (has_target, message) = each((false, "set a target first."), (true, "Type a trial first."))
  var book = samples.small_sale()
  if has_target { book.set_trial(Map()) } else { book.target = none }
  var desk = Desk.of(book)
  shown = desk.settle("b")
  expect shown.contains(message) and desk.app.estimates.is_empty()
  expect sheet_rows(shown) == ["Ash 3", "Birch 3", "Cedar 12", "Dust 2", "Elm 4 untasted"]
}

test "the sheet values lots beside those that are held, before and after a save" {
  var desk = Desk.at_small_sale()
  _ = desk.press(down + "hs")
  _ = desk.press(escape)
  shown = desk.settle("b")
  expect sheet_rows(shown)[0] == "Ash 3 part 1.99 for 1" and not shown.contains("are held")

  _ = desk.press(escape)
  expect desk.press("vOne\r").contains("Fine held 4.00 60 7.0 7.0 7.0 8 3")
  expect desk.settle("b").contains("Type a trial first.")

  _ = desk.press(escape)
  saved = desk.settle("l\rb")
  expect sheet_rows(saved)[0] == "Ash 3 needed" and sheet_rows(saved)[3] == "Dust 2 no blend"
  expect saved.contains("3 sacks are held.")
}

test "the sheet says how many sacks are held when it finds no blend" {
  var desk = Desk.at_small_sale()
  shown = desk.settle("hb")
  expect sheet_rows(shown) == [
    "Ash 3 no blend", "Birch 3 no blend", "Cedar 12 no blend", "Dust 2 no blend", "Elm 4 untasted",
  ]
  expect shown.contains("10 sacks are held. At the table, h releases a lot.")
}

test "the sheet and its question say how many sacks a part price is for" {
  var desk = Desk.at_small_sale()
  rows = sheet_rows(desk.settle("b"))
  expect rows[0] == "Ash 3 bid 4.66" and rows[2] == "Cedar 12 part 4.99 for 2"
  expect desk.press(down + down + "\r").contains("│ Cedar part 4.99 for 2 │")
}

test "the widest part price fits on the sheet, with the mark of a search that was cut short" {
  var book = Book.new(), rows = Set<Text>()
  book.target = samples.target(5.0, 7.0)
  book.set_trial_sacks(book.add_lot(samples.lot("Fine", 9999, 5.0, sacks: 9999)), 9999)
  _ = book.add_lot(samples.lot("Weak", 1, 4.9, sacks: 9999))
  _ = book.add_lot(samples.lot("New", none, 9.0, sacks: 9999))
  for max_work in 0..3000 by 100 {
    var desk = Desk.of(book)
    _ = desk.press("b")
    desk.app.value_next_lot(max_work)
    rows.extend(sheet_rows(desk.press("")))
  }

  expect rows.has("New 9999 part 9999.99? for 5000")
}

test "a row is marked if its search was cut short, and else is what the full search finds" {
  var marked = Set<Text>()
  for max_work in 0..3000 by 100 {
    var desk = Desk.at_small_sale()
    _ = desk.press("b")
    for _ in 0..4 { desk.app.value_next_lot(max_work) }
    for at, row in sheet_rows(desk.press("")) {
      if row.contains("?") { marked.add(row) } else { expect row == first_sheet[at] }
    }
  }

  expect ["Ash 3 no saving?", "Ash 3 bid 4.66?", "Cedar 12 part 3.99? for 5"].all(
    row => marked.has(row)
  )
}

test "the sheet and its question are drawn at any size, below a failed save" (
  columns: u8,
  rows: u8,
) {
  set_time_limit(120s)
  var desk = Desk.of(samples.small_sale(), (Int(columns), Int(rows)))
  desk.app.save_failure = "the disk is full"
  for keys in ["b", "\r", "4.60\r"] {
    shown = desk.press(keys)
    expect shown.starts_with("NOT SAVED") or columns < 20 or rows == 0
  }

  expect desk.held() == ["Ash"]
}

// ## Filling in

test "the rows fill in one at a time, from the selected one on" {
  var desk = Desk.at_small_sale(), order = List<Text>()
  _ = desk.press("b" + down + down)
  while desk.session.next_timeout() is not none {
    valued = sheet_rows(desk.tick()).filter(row => not row.ends_with("…") and not order.has(row))
    expect valued.size <= 1
    order.append(valued)
  }

  expect order == [4, 2, 3, 0, 1].map(at => copy first_sheet[at])
}

test "however long an estimate takes, there's time to read an Esc before the next" {
  var desk = Desk.at_small_sale()
  _ = desk.press("b")
  for valued in 1..=3 {
    while desk.app.estimates.size < valued { _ = desk.tick() }

    // The clock is next read when the estimate has ended, and an Esc then takes 50 ms to read.
    for passed in [3s, 55ms] {
      desk.session.advance(passed)
      _ = desk.press("")
      expect desk.app.estimates.size == valued
    }
  }
}

test "on a long sheet, every row fills in and agrees with w, and the last can be reached" {
  set_time_limit(120s)
  var desk = Desk.of(large_sale()), by_hand = Desk.of(large_sale())
  _ = by_hand.press(down.repeat(20))
  _ = desk.settle("b")
  for number in 20..60 {
    _ = by_hand.press("w")
    row = by_hand.press(escape).cut_text("Lot {number} ").1 else panic("it's in the table")
    worth = if row.starts_with("auction") { "no saving" } else { row.words().list()[..2].join(" ") }
    expect desk.highlighted() == "Lot {number} {desk.app.book.free(LotId(number))} {worth}"
    _ = by_hand.press(down)
    _ = desk.press(down)
  }

  expect desk.app.estimates == by_hand.app.estimates
}

test "on a long sheet, she can move, win and leave while rows are still to be valued" {
  var desk = Desk.of(large_sale())
  _ = desk.press("b")
  expect sheet_rows(desk.press(down.repeat(39))).last()?.starts_with("Lot 59") == true
  expect desk.press("\r2\r").contains("Won Lot 59") and desk.highlighted().starts_with("Lot 58")
  expect sheet_rows(desk.press("")).all(row => row.ends_with("…"))
  expect desk.press(escape).contains("Blending to the Sample")
  expect desk.session.next_timeout() is none
}

type SaleStep =
  | move_up
  | move_down
  | win(u8)
  | win_share(u8, u8)
  | lose
  | undo
  | wait
  | hold_at_table(u8)

type SaleSteps = List<SaleStep> where it.size <= 16

test "after any steps, each row is what a book that's just been opened would show" (
  steps: SaleSteps,
) {
  set_time_limit(120s)
  var desk = Desk.at_small_sale()
  _ = desk.settle("b")
  for step in steps {
    shown = match step {
      :move_up => desk.press(up)
      :move_down => desk.press(down)
      :win(paid) => desk.press("\r{Usd.units(2 * Int(paid))}\r")
      :win_share(paid, sacks) => {
        free = desk.app.sheet.map(sheet => sheet.rows.get(sheet.selected)?.free else 1) else 1
        desk.press("\r{Usd.units(2 * Int(paid))}\t{1 + Int(sacks) % free}\r")
      }
      :lose => desk.press("d")
      :undo => desk.press("u")
      :wait => desk.tick()
      :hold_at_table(row) => {
        _ = desk.press(escape)
        desk.press(up.repeat(7) + down.repeat(row % 7) + "hb")
      }
    }

    fresh = sheet_rows(Desk.of(desk.app.book).settle("b"))
    expect shown.contains("Sale sheet") and sheet_rows(shown).size == fresh.size
    for at, row in sheet_rows(shown) { expect fresh[at].starts_with(row.trim_suffix("…")) }
    if step is :wait { expect sheet_rows(desk.settle("")) == fresh }
  }
}

// ## Its keys

test "an Esc that arrives with the next key closes the sheet, and that key acts at the table" {
  var desk = Desk.at_small_sale()
  _ = desk.press("b")
  shown = desk.press(escape + "d")
  expect shown.contains("Blending to the Sample") and shown.contains("Removed Plain.")
}

test "d deletes a lost lot and selects the next or else the last, and u brings it back" {
  var desk = Desk.at_small_sale()
  _ = desk.settle("b" + down.repeat(3))
  for (name, next) in [("Dust", "Elm 4 untasted"), ("Elm", "Cedar 12 …"), ("Cedar", "Birch 3 …")] {
    expect desk.press("d").contains("Removed {name}.") and desk.highlighted() == next
  }

  emptied = desk.press("dd")
  expect emptied.contains("Sale sheet") and emptied.contains("No lots are at auction.")
  expect desk.press("d").contains("Sale sheet") and desk.app.book.lots.size == 2

  expect sheet_rows(desk.settle("uuuuu")) == first_sheet
  expect desk.highlighted() == "Dust 2 no saving"
    and desk.app.book.lots == samples.small_sale().lots
}

test "d on the sheet is refused for a lot that's in the trial or a saved blend" {
  (saving, reason) =
    each(("", "Ash is in the trial"), ("vOne\r", "Saved blends use 1 sack of Ash."))
  var desk = Desk.at_small_sale()
  _ = desk.press(down + down + "1" + saving)
  before = copy desk.app.book
  expect desk.press("bd").contains(reason) and desk.app.book == before
}

test "the sheet stays open when u takes away its trial or one of its lots" {
  var desk = Desk.with_two_lots()
  _ = desk.press(set_target + "aEmbu\t\t40\t\t6\t6\t6\r" + up + up + "20")
  expect sheet_rows(desk.settle("b")) == ["Embu 40 part 2.49 for 10"]

  no_trial = desk.settle("u")
  expect sheet_rows(no_trial) == ["Embu 40"] and no_trial.contains("Type a trial first.")
  expect desk.settle("u").contains("No lots are at auction.")
}

test "the selection stays on its lot when u takes away one above it" {
  var desk = Desk.at_small_sale()
  _ = desk.press(down + "e\t{erase_field}\rb" + down)
  expect desk.highlighted() == "Ash 3 …"
  expect sheet_rows(desk.settle("u")) == first_sheet and desk.highlighted() == "Ash 3 bid 4.66"
}

test "the table gets no keys while the sheet is open, and Esc there clears no copy's name" {
  var desk = Desk.at_small_sale()
  desk.app.note_copies(["book.edited-1.json"])
  before = desk.press("")
  _ = desk.press("b")
  for code in 0..95 {
    key = "{Char(' ' + u8(code))}"
    if key != "d" { expect desk.press(key).contains("Sale sheet") }
  }

  expect desk.press(down + right + backspace + escape) == before and not desk.session.has_quit()
}
