// These tests run the real main on a simulated machine. An estimate takes no time there, so keys
// that would have waited for one are sent together, which is how the program then reads them.
import random
import server/scenarios { HostProcess, wait }
import ./book { Book }
import ./key_codes { backspace, down, escape, page_down, paste_end, paste_start, up }
import ./machine { leave, on_machine, open_book, saved_book }
import ./samples { ash, embu, kirinyaga, meru, plain, week_book }

// Returns the book that was saved.
fn close(program: HostProcess) -> Book {
  expect leave(program, :ctrl_c) == 130
  saved_book()
}

// Types each burst of keys, with a second after it.
fn book_after(book: Book, bursts: [Str]) -> Book {
  program = open_book(book)
  for keys in bursts {
    program.type_text(keys)
    wait(1s)
  }

  close(program)
}

test "Esc cancels a win, though the next key comes with it" with scenarios {
  (keys, won, price, unsold) = each(
    (escape + up + "\r2.10\r", embu, "2.10", kirinyaga),
    ("3" + escape + "\r2\r", kirinyaga, "2.00", embu),
  )
  on_machine(() => {
    after = book_after(week_book(), ["b" + down + "\r", keys])
    expect after.lots[won].price?.text() == price and after.lots[unsold].price is none
  })
}

test "Esc closes an estimate, so that a price typed after it is kept" with scenarios {
  on_machine(() => {
    after = book_after(week_book(), [down.repeat(10) + "w", escape + "e\t3.10\r"])
    expect after.lots[kirinyaga].price == 3.10 and after.trial == week_book().trial
  })
}

test "the key after Esc leaves the sheet acts at the table" with scenarios {
  on_machine(() => {
    after = book_after(week_book(), [down.repeat(3) + "b", escape + "ld"])
    expect after.blends.is_empty() and after.lots.get(meru) == week_book().lots[meru]
  })
}

test "Esc cancels a win, whichever key comes with it" with scenarios {
  set_time_limit(120s)
  on_machine(() => {
    for code in 0..95 {
      key = "{Char(' ' + u8(code))}"
      if key == "d" { continue }  // It would delete the lot.
      after = book_after(samples.small_sale(), ["b\r3", escape + key + "\r2\r"])
      expect after.lots[ash].price == 2.00
    }
  })
}

test "Esc closes the sheet, though a slip after it looks like the start of a code" with scenarios {
  bursts: List<Text> = each(
    [escape + "]ld"],
    [escape + "[ld"],
    [escape + "P1ld"],
    [escape + "[", "ld"],
    [escape + "O", "ld"],
  )
  on_machine(() => {
    after = book_after(week_book(), ["b"] + bursts.map(keys => keys[..]))
    expect after.blends.is_empty() and after.lots == week_book().lots
  })
}

test "an arrow that arrives in pieces isn't an Esc, even while the sheet fills in" with scenarios {
  (arrow, cut) = (each(down, escape + "OB"), each(1, 2))
  on_machine(() => {
    for delay in 0..70 by 10 {
      program = open_book(samples.small_sale())
      program.type_text("b")
      wait(Duration.from_ms(delay))
      program.type_text(arrow[..cut])
      wait(20ms)
      program.type_text(arrow[cut..] + "d")
      expect close(program).lots.map((_, lot) => copy lot.name)[..4]
        == ["Plain", "Fine", "Ash", "Cedar"]
    }
  })
}

test "no other key's code, click or paste is taken for an Esc" with scenarios {
  // The keypad's middle key has two codes, and F1 has a third on Linux's console.
  code = each("[E", "Ou", "[[A", "OP", "[29~", "[1;3A", "[d", "[<0;1;1M", "[200~{paste_end}")
  on_machine(() => {
    after = book_after(samples.small_sale(), ["b\r3", escape + code + "\r"])
    expect after.lots[ash].price == 3.00
  })
}

test "a paste ends, though its last code is held up in the middle" with scenarios {
  cut = each(1..6)
  on_machine(() => {
    pasted = paste_start + "Week 2" + paste_end[..cut]
    after = book_after(week_book(), ["v" + pasted, paste_end[cut..] + "\r"])
    expect after.blends.last()?.name == "Week 2"
  })
}

test "a paste isn't run as commands, though its first code is held up in the middle"
    with scenarios {
  cut = each(1..6)
  on_machine(() => {
    rest = paste_start[cut..] + "Blend 2" + paste_end
    after = book_after(week_book(), ["v" + paste_start[..cut], rest])
    expect after.blends == week_book().blends and after.lots == week_book().lots
  })
}

// Those that open, close or act in a dialog come several times, so that they often meet.
const usual_keys = "{escape} {escape} {escape} {escape} \r \r \r \t {backspace} {up} {down} "
  + "{page_down} {page_down} 1 2 3 b b w s e l v d d h u"

// The sheet is longer than the screen. With Plain held, its estimates find no blend.
fn long_sale(holds_plain: Bool) -> Book {
  var book = samples.small_sale()
  for number in 1..=20 { _ = book.add_lot(samples.lot("Lot {number}", none, none)) }
  if holds_plain { book.hold(plain) }
  book
}

test "Page Down goes to the same lot on the sheet, whether or not it has filled in" with scenarios {
  on_machine(() => {
    book = long_sale(holds_plain: true)
    after = book_after(book, ["b", page_down + "d"])
    expect after.lots.size == book.lots.size - 1
    expect book_after(book, ["b" + page_down + "d"]) == after
  })
}

test "the same keys leave the same book, whether or not she waits" with scenarios {
  set_time_limit(120s)
  book = long_sale(holds_plain: each(false, true))
  choices = usual_keys.split(' ').list()
  on_machine(() => {
    for seed in 0..40 {
      var rng = random.new(u64(seed))
      first = if seed % 2 == 0 { "b" } else { "w" }
      keys = [first] + List.filled_by(20, _ => choices[rng.below(choices.size)])
      expect book_after(book, [keys.join("")]) == book_after(book, keys)
    }
  })
}
