// A Desk types into the view with no terminal, and reads the screen. Each screen's tests use one.
import extra/term_ui as ui
import extra/tui
import ./app { App }
import ./book { Book }
import ./key_codes { down, escape, up }
import ./keyboard
import ./samples
import ./tea { Price, Sacks, Usd }
import ./view

pub data Desk { app: App, session: ui.Session }

// ## Keys that fill in a form

pub const add_kericho = "aKericho\t3.00\t20\t\t8\t8\t8\r"
pub const add_nandi = "aNandi\t2.00\t30\t\t4\t4\t4\r"
pub const set_target = "t5\t7\t5\t7\t5\t7\r"

// ## Where a test starts

pub fn Desk.of(take book: Book, size: (Int, Int) = (80, 24)) -> Desk {
  Desk { app: App.new(book), session: ui.Session.new(size) }
}

pub fn Desk.new(size: (Int, Int) = (80, 24)) -> Desk { Desk.of(Book.new(), size) }

pub fn Desk.with_two_lots() -> Desk {
  var desk = Desk.new()
  _ = desk.press(add_kericho + add_nandi + up)
  desk
}

// Four lots, so that a trial of 10 Kericho and 10 Nandi has five swaps.
pub fn Desk.with_several_swaps() -> Desk {
  var desk = Desk.with_two_lots()
  _ = desk.press(set_target + "10" + down + "10")
  _ = desk.press("aMeru\t2.80\t30\t\t8\t8\t8\raSotik\t1.90\t30\t\t4\t4\t4\r")
  desk
}

// Embu is selected, has two sacks in the trial, and has a bid in the table.
pub fn Desk.with_a_bid() -> Desk {
  var desk = Desk.with_several_swaps()
  _ = desk.press("vOne\r20aEmbu\t\t40\t\t9\t9\t9\r2w")
  expect desk.press(escape).contains("Embu part")
  desk.app.mark_saved()
  desk
}

// Week 1 has one sack of Kericho, Week 2 has two and Week 3 has three.
pub fn Desk.with_three_blends() -> Desk {
  var desk = Desk.with_two_lots()
  for week in 1..=3 { _ = desk.press("{week}vWeek {week}\r") }
  desk
}

// The trial is 5 Plain and 5 Fine. New is selected, and has `saved` of its sacks in a saved blend.
pub fn Desk.with_new_lot(sacks: Sacks, saved: Sacks = 0) -> Desk {
  var book = Book.new()
  book.target = samples.target(6.0, 7.0)
  plain = book.add_lot(samples.lot("Plain", 2.00, 5.0, sacks: 10))
  fine = book.add_lot(samples.lot("Fine", 4.00, 7.0, sacks: 10))
  book.set_trial_sacks(book.add_lot(samples.lot("New", none, 8.0, sacks)), saved)
  if saved > 0 { book.save_trial("Earlier") }
  for id in [plain, fine] { book.set_trial_sacks(id, 5) }

  var desk = Desk.of(book)
  _ = desk.press(down + down)
  desk
}

// It has eight swaps, and the first has a long recipe.
pub fn Desk.with_many_lots(size: (Int, Int)) -> Desk {
  var book = Book.new()
  book.target = samples.target(5.0, 7.0)
  for number in 1..=20 {
    book.set_trial_sacks(book.add_lot(samples.lot("Garden {number}", 3.00, 6.0, sacks: 2)), 1)
    _ = book.add_lot(samples.lot("Estate {number}", 2.00, 6.0, sacks: 1))
  }

  Desk.of(book, size)
}

pub fn Desk.at_sample() -> Desk { Desk.of(samples.week_book()) }

pub fn Desk.at_small_sale() -> Desk { Desk.of(samples.small_sale()) }

// The sheet is open and filled in, and Cedar is selected.
pub fn Desk.at_cedar() -> Desk {
  var desk = Desk.at_small_sale()
  _ = desk.settle("b" + down + down)
  expect desk.highlighted() == "Cedar 12 part 4.99 for 2"
  desk
}

// The sheet of the small sale, once it has filled in.
pub const first_sheet: List<Text> = [
  "Ash 3 bid 4.66",
  "Birch 3 bid 4.66",
  "Cedar 12 part 4.99 for 2",
  "Dust 2 no saving",
  "Elm 4 untasted",
]

// ## Typing and waiting

// Types the keys, and returns the screen with each run of spaces made into one.
pub fn Desk.press(edit self, keys: Str) -> Text {
  @session.send_keys(keys, uses_alt: keyboard.uses_alt)
  @frame().text().lines().map(line => line.words().list().join(" ")).join("\n")
}

// Choices for `press_any`, few enough for undo to reach the start.
pub type Choices = List<u8> where it.size <= 24

// Sends one of the keys or clicks that the screen listens for. Nothing is heard after a q.
pub fn Desk.press_any(edit self, choice: u8, left_out: Str) {
  events = @session.active_events()
    .filter(event => not (event is :key(:char(key), _) and left_out.char_list().has(key)))
  @session.send_event(events[choice % events.size])
  _ = @press("")
}

// Lets time pass until the next timer, and returns the screen.
pub fn Desk.tick(edit self) -> Text {
  @session.advance(@session.next_timeout() else 0ms)
  @press("")
}

// Types the keys, and returns the screen once nothing more happens by itself.
pub fn Desk.settle(edit self, keys: Str) -> Text {
  var shown = @press(keys)
  while @session.next_timeout() is not none { shown = @tick() }
  shown
}

// ## Reading the screen and the book

pub fn Desk.frame(edit self) -> tui.Frame {
  edit app = @app
  @session.render((edit provider) => with ui.View = edit provider { view.show(edit app) })
}

pub fn Desk.highlighted(edit self) -> Text {
  ui.highlighted_text(@frame()).words().list().join(" ")
}

// The rows of the sheet that are on the screen, such as "Ash 3 bid 4.66".
pub fn sheet_rows(screen: Str) -> List<Text> {
  panel = screen.cut_text("Worth, $/kg").1 else return []
  panel.cut_text("╰").0
    .lines()[1..]
    .map(line => copy line.replace("│", "").replace("┃", "").trim())
    .filter(row => not row.is_empty())
}

// The price that follows this word in the table, unless it's marked as in doubt.
pub fn price_after(screen: Str, word: Str) -> Price? {
  rest = try screen.cut_text(" {word} ").1
  Price.of(try Usd.read(rest.cut(' ').0))
}

// What's inside the form, without the trial's panel, which can have the same message.
pub fn save_form(screen: Str) -> Text {
  inside = screen.cut_text("Save the trial").1 else panic("the form isn't open")
  inside.cut_text("Esc cancel").0
}

// The trial's sacks of each lot, in the order that the lots were entered.
pub fn Desk.trial(self) -> List<Int> {
  @app.book.lots.keys().map(id => Int(@app.book.trial.get(id) else 0))
}

pub fn Desk.held(self) -> List<Text> {
  @app.book.held.map(id => copy @app.book.lots[id].name).sorted()
}
