// Helpers that run the real main on a simulated machine, with a terminal and a disk.
import extra/tui
import server/scenarios { HostProcess, becomes_true, read_file, start_command, write_file }
import ./book { Book }
import ./book_json
import ./key_codes { ctrl_c }
import ./main

pub const book_file = "tea-book/book.json"

pub fn on_machine(story: fn()) { scenarios.run(main.main, autostart: false, story) }

pub fn screen(program: HostProcess) -> Text {
  var pane = tui.Pane.new(80, 24, 0)
  _ = pane.push(program.terminal_output().bytes)
  pane.frame(0).text()
}

pub fn open(arguments: Str = "") -> HostProcess {
  program = start_command(arguments, has_terminal: true)
  expect becomes_true(1s, () => screen(program).contains("Blending to the Sample"))
  program
}

pub fn open_book(book: Book) -> HostProcess {
  write_file(book_file, book_json.encode(book))
  open()
}

// Types the keys, and waits for the screen to show the text.
pub fn press(program: HostProcess, keys: Str, expected: Str) {
  program.type_text(keys)
  expect becomes_true(1s, () => screen(program).contains(expected))
}

pub fn saved_book() -> Book {
  book_json.decode(read_file(book_file) else panic("nothing was saved"))
}

pub type WayOut = q | ctrl_c | sigterm

pub fn leave(program: HostProcess, way: WayOut) -> Int? {
  match way {
    :q => program.type_text("q")
    :ctrl_c => program.type_text(ctrl_c)
    :sigterm => program.signal(:term)
  }

  program.wait_for_exit(10s)
}

pub fn quit(program: HostProcess) -> Int? {
  program.type_text("q")
  program.wait_for_exit(10s)
}
