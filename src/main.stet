// blending [FOLDER]
//
// A tea buyer's table. Her book is kept in FOLDER/book.json, which is saved at each change.
import cli
import file_changes
import io
import screen_io { ScreenIo }
import system
import terminal
import unix
import extra/term_ui as ui
import ./app { App }
import ./book { Book }
import ./book_json
import ./file_history { FileHistory, History }
import ./keyboard
import ./view

// Mixes lots of tea in whole sacks to match a house taste. The lots and blends are kept in FOLDER,
// or else in tea-book.
data Options { folder: cli.File? }

Options is cli.Cli { folder as "FOLDER" }

// How long the program has to finish after a signal such as SIGTERM.
const time_to_stop = 5s
const retry_interval = 2s

type Failure { message: LogLine }

// No file is written in any other way, or removed.
claim never uses files except [files.read, io.make_folders, io.lock, save_changes]

fn book_file(folder: Path) -> Path { "{folder}/book.json" }

fn load(file: Path) -> Book {
  bytes = io.read(file) catch e {
    if e.reason is :missing { return Book.new() }
    fail Failure { message: "can't read the book: {e}" }
  }

  book = book_json.decode(bytes) catch damaged {
    fail Failure {
      message: "{file.display()} needs mending: {system.unquoted_line(damaged.reason)}",
    }
  }

  FileHistory.set_expected([Frozen.of(bytes)])
  book
}

fn save_changes(folder: Path, edit app: App) {
  // **No hand edit is lost.** Bytes that weren't expected are replaced only once they have a copy.
  claim before file_changes.Snapshot.replace_if_unchanged(replaced, _, _) {
    if replaced.bytes is some(edited) {
      FileHistory.is_expected(edited) returned true or io.save_new(data: edited) returned _
    }
  }

  claim never uses files except [
    files.read,
    io.save_new,
    file_changes.Snapshot.replace_if_unchanged,
  ]

  if app.is_saved() { return }
  contents = Frozen.of(book_json.encode(app.book).into_bytes())
  found = file_changes.snapshot(book_file(folder))
  if found.bytes is some(bytes) and not FileHistory.is_expected(bytes) { keep_copy(folder, bytes) }

  found.replace_if_unchanged(book_file(folder), contents.value) catch e {
    // A save that fails may leave either, and the next try mustn't take that for a new edit.
    FileHistory.set_expected([contents] + [found.bytes].filter_map(bytes => Frozen.of(try bytes)))
    fail e
  }

  FileHistory.set_expected([contents])
  app.mark_saved()
}

fn keep_copy(folder: Path, edited: [u8]) {
  var number = 1
  while io.exists("{folder}/{copy_name(number)}") { number += 1 }
  io.save_new("{folder}/{copy_name(number)}", edited)
  FileHistory.add_copy(copy_name(number))
}

fn copy_name(number: Int) -> Text { "book.edited-{number}.json" }

// She can keep working while the disk is full. The screen says so until a save succeeds.
fn autosave(folder: Path, edit app: App) {
  is_changed = ui.has_changed("book", "{app.revision}")
  is_retry_due = app.save_failure is not none and ui.every("retry", retry_interval)
  if is_changed or is_retry_due {
    save_changes(folder, edit app) catch e { app.save_failure = "{e}" }
  }

  app.note_copies(FileHistory.copies())
}

// Takes over the terminal, runs the view until it ends, and then puts the terminal back. Also
// returns the signal that stopped it, if one did.
fn run_on_screen(folder: Path, edit app: App) -> (ui.Ending, unix.SignalKind?) {
  terminal.full_screen(time_to_stop, screen => with ScreenIo = screen.io() {
    keyboard.run(edit app, (edit draft, edit provider) => with ui.View = edit provider {
      view.show(edit draft)
      autosave(folder, edit draft)
    })
  }) catch e {
    fail Failure { message: "can't use the terminal: {e}" }
  }
}

fn run(folder: Path) -> ui.Ending {
  io.make_folders(folder) catch e { fail Failure { message: "can't make the folder: {e}" } }

  // Two runs would each hand out the same free sacks, and save over each other.
  _lock = io.lock("{folder}/", 0s) catch e {
    if e.reason is :busy {
      fail Failure { message: "the book is open in another window" }
    }

    fail Failure { message: "can't lock the book: {e}" }
  }

  var app = App.new(load(book_file(folder)))
  (ending, received) = run_on_screen(folder, edit app) catch failure {
    save_or_print(folder, edit app)
    fail failure
  }

  save_or_print(folder, edit app)

  // The program then exits by that signal once main has returned. This comes after the save, so
  // that a failure to save still exits with 1.
  if received is some(signal) { Signals.exit_with_signal(signal) }
  ending
}

// This is the last chance to keep her work, and to say where it is.
fn save_or_print(folder: Path, edit app: App) {
  save_changes(folder, edit app) catch e {
    Console.print(book_json.encode(app.book))
    print_copies(edit app)
    fail Failure { message: "can't save the book, so it's printed above: {e}" }
  }

  print_copies(edit app)
}

// Each has its own line, since the terminal would wrap a long one in the middle of a name.
fn print_copies(edit app: App) {
  app.note_copies(FileHistory.copies())
  for name in app.uncleared_copies() { Console.print("Your hand edit is kept in {name}.") }
}

fn main() -> u8 {
  options = cli.read<Options>("blending") catch e { return cli.report(e) }
  folder: Path = options.folder?.path() else "tea-book"
  ending = with FileHistory = History.new() {
    run(folder) catch failure { return io.report(1, "blending: {failure.message}") }
  }

  match ending {
    :quit => 0
    :interrupted => 130  // as a shell reports Ctrl-C
  }
}
