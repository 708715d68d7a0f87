// Loading and saving the book, by the real main on a simulated machine.
import sim
import server/scenarios {
  HostProcess, becomes_true, main_host, read_file, read_file_bytes, remove_file, run_command,
  set_disk_fault, start_command, wait, write_file,
}
import ./key_codes { down, escape }
import ./machine {
  WayOut, book_file, leave, on_machine, open, open_book, press, quit, saved_book, screen,
}
import ./samples { kericho }

const add_kericho = "aKericho\t3.00\t20\r"

test "what the screen has shown outlasts a power cut" with scenarios {
  on_machine(() => {
    press(open(), add_kericho + "15vWeek 1\r3", "3 sacks")
    scenarios.power_loss()

    again = open()
    expect screen(again).contains("3 sacks")
    press(again, "l", "15 × Kericho")
  })
}

test "keys that arrive together with q are saved" with scenarios {
  on_machine(() => {
    program = open()
    program.type_text(add_kericho + "7q")
    expect program.wait_for_exit(1s) == 0 and saved_book().trial.values() == [7]
  })
}

test "a second window can't open the same book, but can open another" with scenarios {
  on_machine(() => {
    first = open()
    second = start_command("", has_terminal: true)
    expect second.wait_for_exit(1s) == 1 and screen(second).contains("open in another window")
    expect quit(open("other")) == 0
    expect quit(first) == 0 and quit(open()) == 0
  })
}

test "a save that fails is shown, and tried again" with scenarios {
  on_machine(() => {
    program = open()
    set_disk_fault(:full)
    press(program, add_kericho, "NOT SAVED")

    set_disk_fault(:ok)
    wait(3s)
    expect not screen(program).contains("NOT SAVED") and saved_book().lots.size == 1
    expect quit(program) == 0
  })
}

test "a book that can't be saved is printed at the end" with scenarios {
  on_machine(() => {
    program = open()
    set_disk_fault(:full)
    press(program, add_kericho, "NOT SAVED")
    expect quit(program) == 1 and program.terminal_output().contains(`"name": "Kericho"`)
  })
}

test "whatever fails during a save, the book is the old one or the new" with scenarios {
  on_machine(() => {
    first = open()
    press(first, add_kericho + "15", "15 sacks")
    expect quit(first) == 0

    program = open()
    exit_code = simulate(() => {
      program.type_text("vWeek 1\rq")
      program.wait_for_exit(10m)
    })

    book = saved_book()
    is_new = book.blends.size == 1 and book.trial.is_empty()
    is_old = book.blends.is_empty() and book.trial.values() == [15]
    expect is_new or (is_old and exit_code != 0)
  })
}

test "a file that isn't a book is left alone" with scenarios {
  on_machine(() => {
    write_file(book_file, "shopping list")
    result = run_command("")
    expect result.exit_code == 1 and result.stderr.contains("needs mending")
    expect read_file(book_file) == "shopping list"
  })
}

test "every kind of change is on the disk as soon as it's shown" with scenarios {
  on_machine(() => {
    program = open()
    press(program, add_kericho + "t5\t7\t5\t7\t5\t7\r", "5.0–7.0")
    expect saved_book().lots.size == 1 and saved_book().target is not none
    press(program, "1", "1 sack")
    press(program, "5", "15 sacks")
    expect saved_book().trial.values() == [15]
    press(program, "vWeek 1\r", "Saved Week 1")
    expect saved_book().blends.size == 1
    press(program, "ld", "Deleted Week 1")
    expect saved_book().blends.is_empty()
    press(program, "\r", "Blending to the Sample")
    press(program, "u", "Undone.")
    expect saved_book().blends.size == 1
  })
}

test "the sheet fills in by itself, and a lot that's won is still held after a power cut"
    with scenarios {
  on_machine(() => {
    program = open_book(samples.small_sale())
    press(program, "b", "no saving")
    press(program, "\r4.60\r", "bid 2.66")
    scenarios.power_loss()
    expect screen(open()).contains("held 4.60")
  })
}

test "a share that's won has the same sacks when the book is opened again" with scenarios {
  on_machine(() => {
    program = open_book(samples.small_sale())
    press(program, "b{down}{down}\r3.50\t2\r", "Won 2 of 12 sacks of Cedar at $3.50")
    press(program, escape, "Blending to the Sample")
    expect quit(program) == 0
    expect screen(open()).words().list().join(" ").contains("Cedar 3.50 60 8.0 8.0 8.0 2 2")
  })
}

test "a save that failed is tried again every 2 seconds, even under a dialog" with scenarios {
  on_machine(() => {
    program = open()
    set_disk_fault(:full)
    press(program, add_kericho + "t", "NOT SAVED")
    wait(5s)
    expect screen(program).contains("NOT SAVED") and screen(program).contains("House taste")

    set_disk_fault(:ok)
    wait(2100ms)
    expect not screen(program).contains("NOT SAVED") and saved_book().lots.size == 1
  })
}

test "however she leaves, a save that failed is tried once more" with scenarios {
  way = each(WayOut.all)
  on_machine(() => {
    program = open()
    set_disk_fault(:full)
    press(program, add_kericho, "NOT SAVED")

    set_disk_fault(:ok)
    _ = leave(program, way)
    expect saved_book().lots.size == 1
  })
}

test "however she leaves, a book that still can't be saved is printed" with scenarios {
  (way, exit_code) = each((WayOut.q, 1), (WayOut.ctrl_c, 1), (WayOut.sigterm, 1))
  on_machine(() => {
    program = open()
    set_disk_fault(:full)
    press(program, add_kericho, "NOT SAVED")
    expect leave(program, way) == exit_code
    expect program.terminal_output().contains(`"name": "Kericho"`)
    expect program.terminal_output().contains("can't save the book")
  })
}

test "a book that can't be read isn't taken for an empty one" with scenarios {
  on_machine(() => {
    write_file("{book_file}/in the way", "")
    result = run_command("")
    expect result.exit_code == 1 and result.stderr.contains("can't read the book")
  })
}

test "of several windows that open at once, just one gets the book" with scenarios {
  on_machine(() => {
    windows = List.filled_by(3, _ => start_command("", has_terminal: true))
    wait(1s)
    expect windows.count(window => window.exit_code() is none) == 1
    expect windows.count(window => screen(window).contains("open in another window")) == 2
  })
}

// ## A file that's edited by hand

fn copy_name(number: Int) -> Text { "book.edited-{number}.json" }

fn kept_copy(number: Int) -> List<u8>? { read_file_bytes("tea-book/{copy_name(number)}") }

fn open_sample() -> HostProcess {
  write_file(book_file, samples.week)
  open()
}

// Returns what the file then holds.
fn add_lot_by_hand() -> List<u8> {
  lot = `{"name": "By hand", "sacks": 3, "sack_kilos": 60},`
  edited = samples.week.replace(`"lots": [`, `"lots": [` + lot)
  write_file(book_file, edited)
  edited
}

test "a hand edit is kept in a copy, which is named until Esc or else at the end" with scenarios {
  on_machine(() => {
    program = open_sample()
    edited = add_lot_by_hand()
    press(program, "+", "41 sacks")
    expect kept_copy(1) == edited and screen(program).contains(copy_name(1))
    expect saved_book().lots.size == 11 and saved_book().trial.get(kericho) == 13

    press(program, "+", "42 sacks")
    expect kept_copy(2) is none and screen(program).contains(copy_name(1))
    program.type_text(escape)
    expect becomes_true(1s, () => not screen(program).contains("book.edited"))

    write_file(book_file, "oops")
    program.type_text("+")
    expect quit(program) == 0 and kept_copy(2) == copy "oops".bytes and kept_copy(1) == edited
    expect screen(program).contains(copy_name(2)) and not screen(program).contains(copy_name(1))
  })
}

test "several copies are each named whole at the end" with scenarios {
  on_machine(() => {
    program = open_sample()
    for number in 1..=3 {
      _ = add_lot_by_hand()
      press(program, "+", copy_name(number))
    }

    _ = leave(program, :sigterm)
    for number in 1..=3 { expect screen(program).contains(copy_name(number)) }
  })
}

test "a hand edit stays in the file if she changes nothing" with scenarios {
  on_machine(() => {
    program = open_sample()
    edited = add_lot_by_hand()
    expect quit(program) == 0 and read_file_bytes(book_file) == edited and kept_copy(1) is none
  })
}

test "a missing file is written again, and one that has appeared is kept" with scenarios {
  on_machine(() => {
    program = open()
    write_file(book_file, "")
    press(program, add_kericho, copy_name(1))
    expect kept_copy(1)?.size == 0

    remove_file(book_file)
    press(program, "5", "5 sacks")
    expect saved_book().trial.values() == [5] and kept_copy(2) is none
  })
}

test "a copy takes the first number that's unused" with scenarios {
  on_machine(() => {
    for number in [1, 3] { write_file("tea-book/{copy_name(number)}", "older") }
    program = open_sample()
    for number in [2, 4] {
      edited = add_lot_by_hand()
      press(program, "+", copy_name(number))
      expect kept_copy(number) == edited
    }

    expect [1, 3].all(number => kept_copy(number) == copy "older".bytes)
  })
}

test "if the copy can't be made, the edit stays and the save has failed" with scenarios {
  on_machine(() => {
    program = open_sample()
    edited = add_lot_by_hand()
    main_host().edit_disk(disk => disk.denied = ["tea-book/{copy_name(1)}"])
    press(program, "+", "NOT SAVED")
    expect quit(program) == 1 and program.terminal_output().contains(`"Kericho BP1 4471": 13`)
    expect read_file_bytes(book_file) == edited and kept_copy(1) is none
  })
}

test "a save that failed at any point is retried, and copies nothing but the edit" with scenarios {
  (failing, is_edited) = (each(0..30), each(false, true))
  on_machine(() => {
    program = open_sample()
    edited = if is_edited { some(add_lot_by_hand()) } else { none }
    main_host().edit_disk(disk => disk.failing_changes = [failing])
    press(program, "+", "41 sacks")
    if failing is 0 | 29 {
      expect screen(program).contains("NOT SAVED") == (failing == 0)
    }

    wait(3s)
    expect not screen(program).contains("NOT SAVED") and saved_book().trial.get(kericho) == 13
    expect kept_copy(1) == edited and kept_copies().all(bytes => bytes == edited)
    expect screen(program).contains(copy_name(kept_copies().size)) == is_edited
  })
}

test "an edit during a save is kept, unless it comes just before the rename" with scenarios {
  set_time_limit(120s)
  on_machine(() => {
    program = open_sample()
    var lost = List<Int>()
    for operation in 1..=30 {
      edited = "edit {operation}"
      (_, was_edited) = sim.pause_at_file_operation(
        operation,
        1m,
        () => {
          program.type_text("+")
          wait(5s)
        },
        _ => write_file(book_file, edited),
      )

      program.type_text("-")
      wait(5s)
      if was_edited is not none and not kept_copies().has(copy edited.bytes) {
        lost.push(operation)
      }

      if operation == 30 { expect was_edited is none }  // So no operation was left out.
    }

    // These are the calls from the last look at the file up to the rename, as README.md warns.
    expect lost.size == 5 and lost[4] == lost[0] + 4
  })
}

fn kept_copies() -> List<List<u8>> {
  var found = List<List<u8>>()
  while kept_copy(found.size + 1) is some(bytes) { found.push(bytes) }
  found
}

type Step = hand_edit | removal | change | escape | full_disk | mended_disk
type Steps = List<Step> where it.size <= 12

test "no save loses an edit or copies anything else" (steps: Steps, way: WayOut) with scenarios {
  set_time_limit(120s)
  on_machine(() => {
    program = open_sample()

    // Her edits, less those that she replaced herself before there was a copy.
    var edits = List<List<u8>>(), cleared = 0
    for at, step in steps {
      if step is :hand_edit | :removal { edits.truncate(kept_copies().size) }
      match step {
        :hand_edit => {
          edits.push([0xff, u8(at)])  // These are all of one size, and aren't even text.
          write_file(book_file, edits[edits.size - 1])
        }
        :removal => remove_file(book_file)
        :change => program.type_text("+")
        :escape => {
          cleared = kept_copies().size
          program.type_text(escape)
        }
        :full_disk => set_disk_fault(:full, optional: true)
        :mended_disk => set_disk_fault(:ok)
      }

      wait(3s)
      expect_kept_and_named(program, edits, cleared)
    }

    _ = leave(program, way)
    expect_kept_and_named(program, edits, cleared)
  })
}

// Each edit has one copy, unless it's still in the file. All but the first `cleared` are named.
fn expect_kept_and_named(program: HostProcess, edits: [List<u8>], cleared: Int) {
  copies = kept_copies()
  is_last_in_file = edits.last() is some(last) and read_file_bytes(book_file) == last
  expect copies[..] == edits or (is_last_in_file and copies[..] == edits[..edits.size - 1])
  for number in 1..=copies.size {
    expect screen(program).contains(copy_name(number)) == (number > cleared)
  }
}

test "whatever fails during a save, an edit is in the file or in a copy" with scenarios {
  can_panic = each(false, true)
  left_out: List<sim.FaultKind> = if can_panic { [] } else { [:task_panic] }
  on_machine(() => {
    program = open_sample()
    edited = add_lot_by_hand()
    exit_code = simulate(except: left_out, () => {
      program.type_text("+q")
      program.wait_for_exit(10m)
    })

    expect kept_copies().all(bytes => bytes == edited)
    expect kept_copy(1) == edited or read_file_bytes(book_file) == edited

    // A panic on the screen undoes the +, which leaves nothing to save.
    if exit_code == 0 and not can_panic {
      expect kept_copy(1) == edited and saved_book().trial.get(kericho) == 13
    }

    if exit_code == 0 and read_file_bytes(book_file) != edited {
      expect screen(program).contains(copy_name(kept_copies().size))
    }
  })
}
