// What holds on every screen. Each screen, and each subject that spans several, has its own file.
import ./book { Book }
import ./desk { Desk, add_kericho, add_nandi, set_target }
import ./key_codes { escape }
import ./model { small_book, with_first_lot_at_auction }
import ./swaps

test "no keys or clicks overdraw a lot, or lose the selection" (choices: List<u8>) {
  set_time_limit(120s)
  var desk = Desk.with_two_lots()
  _ = desk.press(set_target + "aEmbu\t\t9\t\t6\t6\t6\r5vOne\r4")
  for choice in choices {
    desk.press_any(choice, left_out: "q")

    book = desk.app.book
    expect desk.app.rows.is_empty() or desk.app.selected < book.lots.size
    expect desk.app.rows.all(row => {
      used = book.blends.sum(saved => saved.mix.get(row.id) else 0)
      0 <= row.free == book.lots[row.id].sacks - used
    })
  }
}

test "every screen can be drawn at any size" (columns: u8, rows: u8) {
  set_time_limit(120s)
  var desk = Desk.new((Int(columns), Int(rows)))
  _ = desk.press(add_kericho + add_nandi + set_target + "5vOne\r9")
  for key in ["s", "w", "l", "e", "t", "v", "b"] {
    _ = desk.press(key)
    _ = desk.press(escape)
  }
}

// The screens that follow a search with this much work, before and after Escape.
fn screens_after(book: Book, key: Str, max_work: Int) -> [Text; 2] {
  var desk = Desk.of(book)
  if key == "s" { desk.app.find_swaps(max_work) } else { desk.app.estimate_worth(max_work) }
  [desk.press(""), desk.press(escape)]
}

test "no screen shows a hurried search's answer as sure, unless it's the full search's" {
  set_time_limit(120s)
  key = each("s", "w")
  for seed in 0..100 {
    // The first lot is selected, and is put up for auction so that the table shows its bid.
    book = with_first_lot_at_auction(small_book(seed))
    untouched = Desk.of(book).press("")
    full = screens_after(book, key, 1_000_000)
    for max_work in [0, 700, 1000, 1500, 3000] {
      for at, shown in screens_after(book, key, max_work) {
        is_in_doubt = shown.contains("ran out of time")
          or shown.words().any(word => word.contains(".") and word.ends_with("?"))
        expect shown == full[at] or shown == untouched or is_in_doubt
      }
    }
  }
}

// ## Warnings about the file

test "the tallest list of swaps doesn't hide that a save has failed" {
  var desk = Desk.with_many_lots((80, 24))
  desk.app.save_failure = "the disk is full"
  found = swaps.suggest(desk.app.book)
  desk.app.update_dialog(:swaps(swaps.Suggestions { ..found, is_complete: false }, 0))
  shown = desk.press("")
  expect shown.starts_with("NOT SAVED: the disk is full") and shown.contains("Esc close")
}

test "a failed save is on the top row, under any dialog and at any height" {
  set_time_limit(120s)
  rows = each(2, 8, 12, 20, 24)
  var desk = Desk.with_many_lots((80, rows))
  _ = desk.press("vOne\rl\r")
  desk.app.save_failure = "the disk is full"
  for key in ["s", "w", "l", "a", "e", "t", "v"] {
    expect desk.press(key).starts_with("NOT SAVED: the disk is full")
    expect desk.app.dialog is not none
    expect desk.press(escape).starts_with("NOT SAVED: the disk is full")
  }
}

test "a kept copy is named under any dialog, until Esc is pressed at the table" {
  set_time_limit(120s)
  (rows, count) = each((2, 1), (12, 1), (24, 1), (24, 9))
  names = List.filled_by(count, at => "book.edited-{at + 1}.json")
  var desk = Desk.with_many_lots((80, rows))
  _ = desk.press("vOne\rl\r")
  desk.app.save_failure = "the disk is full"
  desk.app.note_copies(names)
  for key in ["s", "w", "l", "a", "e", "t", "v"] {
    for shown in [desk.press(key), desk.press(escape)] {
      expect shown.starts_with("NOT SAVED") and names.all(name => shown.contains(name))
    }
  }

  expect rows < 24 or desk.press("+u").contains("q quit")
  cleared = desk.press(escape)
  expect cleared.starts_with("NOT SAVED") and not cleared.contains("book.edited")
}
