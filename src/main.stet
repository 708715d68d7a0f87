// blending [FOLDER]
//
// A tea buyer's table. Her book is kept in FOLDER/book.json, which is saved at each change.
import cli
import io
import screen_io { ScreenIo }
import system
import terminal
import unix
import extra/term_ui as ui
import ./app { App }
import ./book { Book }
import ./book_json
import ./view

// Mixes lots of tea in whole sacks to match a house taste. The lots and blends are kept in FOLDER,
// or else in tea-book.
data Options { folder: cli.File? }

Options is cli.Cli { folder as "FOLDER" }

// How long the program has to finish after a signal such as SIGTERM.
const time_to_stop = 5s
const retry_interval = 2s

type Failure { message: LogLine }

fn load(file: Path) -> Book {
  bytes = io.read(file) catch e {
    if e.reason is :missing { return Book.new() }
    fail Failure { message: "can't read the book: {e}" }
  }

  book_json.decode(bytes) catch damaged {
    fail Failure {
      message: "{file.display()} needs mending: {system.unquoted_line(damaged.reason)}",
    }
  }
}

fn save_changes(file: Path, edit app: App) {
  if app.is_saved() { return }
  io.save(file, book_json.encode(app.book))
  app.mark_saved()
}

// She can keep working while the disk is full. The screen says so until a save succeeds.
fn autosave(file: Path, edit app: App) {
  is_changed = ui.has_changed("book", "{app.revision}")
  is_retry_due = app.save_failure is not none and ui.every("retry", retry_interval)
  if is_changed or is_retry_due {
    save_changes(file, edit app) catch e { app.save_failure = "{e}" }
  }
}

// Takes over the terminal, runs the view until it ends, and then puts the terminal back. Also
// returns the signal that stopped it, if one did.
fn run_on_screen(file: Path, edit app: App) -> (ui.Ending, unix.SignalKind?) {
  terminal.full_screen(time_to_stop, screen => with ScreenIo = screen.io() {
    ui.run(edit app, (edit draft, edit provider) => with ui.View = edit provider {
      view.show(edit draft)
      autosave(file, edit draft)
    })
  }) catch e {
    fail Failure { message: "can't use the terminal: {e}" }
  }
}

fn run(folder: Path) -> ui.Ending {
  io.make_folders(folder) catch e { fail Failure { message: "can't make the folder: {e}" } }

  // Two runs would each hand out the same free sacks, and save over each other.
  _lock = io.lock("{folder}/", 0s) catch e {
    if e.reason is :busy {
      fail Failure { message: "the book is open in another window" }
    }

    fail Failure { message: "can't lock the book: {e}" }
  }

  file: Path = "{folder}/book.json"
  var app = App.new(load(file))
  (ending, received) = run_on_screen(file, edit app) catch failure {
    save_or_print(file, edit app)
    fail failure
  }

  save_or_print(file, edit app)

  // The program then exits by that signal once main has returned. This comes after the save, so
  // that a failure to save still exits with 1.
  if received is some(signal) { Signals.exit_with_signal(signal) }
  ending
}

// This is the last chance to keep her work.
fn save_or_print(file: Path, edit app: App) {
  save_changes(file, edit app) catch e {
    Console.print(book_json.encode(app.book))
    fail Failure { message: "can't save the book, so it's printed above: {e}" }
  }
}

fn main() -> u8 {
  options = cli.read<Options>("blending") catch e { return cli.report(e) }
  folder: Path = options.folder?.path() else "tea-book"
  ending = run(folder) catch failure { return io.report(1, "blending: {failure.message}") }
  match ending {
    :quit => 0
    :interrupted => 130  // as a shell reports Ctrl-C
  }
}
