// How a long name is cut.
import ./book { Book }
import ./desk { Desk, sheet_rows }
import ./key_codes { down, erase_field, up }
import ./samples { ash }
import ./tea { Lot }
import ./trial_panel

fn table_of(names: [Str], columns: Int) -> Text {
  var book = Book.new()
  for name in names { _ = book.add_lot(samples.lot(name, 3.00, 6.0)) }
  Desk.of(book, (columns, 24)).press("")
}

// One column wide, two columns wide, and one made of two code points.
const letters: [Str; 5] = ["a", "B", "7", "茶", "e\u{301}"]

type Letters = List<u8> where 1 <= it.size <= 50

fn expect_cut(shown: Str, name: Str, ending: Str, room: Int) {
  if tui.display_width(name) <= room {
    expect shown == name
  } else {
    (start, some(end)) = shown.cut_text("…") else panic("it isn't marked as cut")
    expect name.starts_with(start) and name.ends_with(end)
    expect tui.display_width(shown) >= room - 1
    expect end == ending or tui.display_width(ending) >= room
  }
}

// ## In the table

test "two invoices from one garden are told apart" {
  names = ["Kapsumbeiwa Estate PF1 24117", "Kapsumbeiwa Estate PF1 24118", "Kirinyaga PF1 8134"]
  narrow = table_of(names, 80)
  for shown in ["Kapsumbe… PF1 24117", "Kapsumbe… PF1 24118", "Kirinyaga PF1 8134"] {
    expect narrow.contains("│ {shown} 3.00")
  }

  wide = table_of(names, 100)
  expect names.all(name => wide.contains("│ {name} 3.00"))
}

test "a name that just fits is whole, and one that's a letter longer is cut" {
  shown = table_of(["Kapsumbei PF1 24117", "Kapsumbeiw PF1 24118"], 80)
  expect shown.contains("│ Kapsumbei PF1 24117 3.00")
  expect shown.contains("│ Kapsumbe… PF1 24118 3.00")
}

test "a name with a tab or a control character in it keeps its ending" {
  expect table_of(["Kapsumbeiwa\tEstate\tPF1\t24117"], 80).contains("│ Kapsumbe… PF1 24117 3.00")
  expect table_of(["K\x07psumbeiwa Estate PF1\n24117"], 80).contains("│ K?psumbe… PF1?24117 3.00")
}

test "a name is whole if it fits, and else keeps its ends" (
  choices: Letters,
  wider: u8,
  is_long: Bool,
) {
  set_time_limit(120s)
  parts = choices.map(choice => letters[choice % 5])
  (name, ending) = (parts.join(""), parts.last_items(10).join(""))

  // A table that's longer than the screen has a scroll bar, which mustn't cover the name.
  others = List.filled_by(if is_long { 30 } else { 0 }, number => "Lot {number}")
  room = 19 + Int(wider % 24)
  row = table_of([name[..]] + others.map(other => other[..]), 80 + wider % 24).lines()[2]
  expect_cut(row.words().list()[1], name, ending, room)
}

// ## On the sale sheet

test "the sheet has room for more of a name than the table has" {
  var book = samples.small_sale()
  name = "Kapsumbeiwa Estate Nandi Hills Orthodox Second Flush PF1 24117"
  book.replace_lot(ash, Lot { ..book.lot(ash), name })
  var desk = Desk.of(book)
  expect desk.press("").contains("│ Kapsumbe… PF1 24117 auction")
  expect sheet_rows(desk.settle("b"))[0]
    == "Kapsumbeiwa Estate Nandi Hills Ortho… PF1 24117 3 bid 4.66"
}

// ## In the list of blends

test "saved blends are told apart by the ends of their names" {
  var desk = Desk.at_sample()
  _ = desk.press("c" + "e\t\t{erase_field}900\r{down}".repeat(2))
  for week in 11..=13 {
    _ = desk.press(up + up + "100" + down + "100" + down + "vHouse blend 2027 week {week}\r")
  }

  listed = desk.press("l")
  expect listed.contains("│ Week 1 40 sacks")
  for week in 11..=13 {
    expect listed.contains("│ House blen…27 week {week} 200 sacks")
  }
}

// The figures beside a name decide its room, which differs from row to row, down to 5 columns.
test "in the list of blends too, a name is whole if it fits, and else keeps its ends" (
  choices: Letters,
  is_long: Bool,
) {
  set_time_limit(120s)
  parts = List.filled(each(0, 20), letters[0]) + choices.map(choice => letters[choice % 5])
  var book = Book.new()
  lot = book.add_lot(samples.lot("Tea", each(2.00, 9999.99), 6.0, sacks: 9999, sack_kilos: 999))
  weeks = List.filled_by(if is_long { 9 } else { 0 }, number => ("Week {number}", 1))
  for (name, sacks) in weeks + [(parts.join(""), each(1, 200, 9000))] {
    book.set_trial_sacks(lot, sacks)
    book.save_trial(name)
  }

  var desk = Desk.of(book)
  _ = desk.press("l")
  (shown, figures) = desk.highlighted().cut(' ')
  expect figures == trial_panel.summary(book.portions(book.blends[weeks.size].mix))
  room = 67 - tui.display_width(figures else "")
  expect_cut(shown, parts.join(""), parts.last_items(10).join(""), room)
}
