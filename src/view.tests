// These type into the view with no terminal, and read the screen.
import ./book { Book }

const up = "\x1b[A"
const down = "\x1b[B"
const escape = "\x1b"
const erase_field = "\x15"

const add_kericho = "aKericho\t3.00\t20\t\t8\t8\t8\r"
const add_nandi = "aNandi\t2.00\t30\t\t4\t4\t4\r"

type Desk { app: App, session: ui.Session }

fn Desk.new(size: (Int, Int) = (80, 24)) -> Desk {
  Desk { app: App.new(Book.new()), session: ui.Session.new(size) }
}

// Types the keys, and returns the screen with each run of spaces made into one.
fn Desk.press(edit self, keys: Str) -> Text {
  @session.send_keys(keys)
  edit app = @app
  frame = @session.render((edit provider) => with ui.View = edit provider { show(edit app) })
  frame.text().lines().map(line => line.words().list().join(" ")).join("\n")
}

fn Desk.with_two_lots() -> Desk {
  var desk = Desk.new()
  _ = desk.press(add_kericho + add_nandi + up)
  desk
}

test "a lot is entered, and shown in the table" {
  var desk = Desk.new()
  expect desk.press("").contains("Press a to add one")
  expect desk.press("aKericho BP1\t3.1\t40\t68\t7\t6.5\t5\r")
    .contains("Kericho BP1 3.10 68 7.0 6.5 5.0 40 40")
  expect desk.press("aNandi\t\t20\r").contains("Nandi auction 60 ? ? ? 20 20")
}

test "a form with a mistake stays open until it's mended" {
  var desk = Desk.new()
  expect desk.press("aKericho\t3\t2.5\r").contains("Sacks must be a whole number")
  expect desk.press(erase_field + "25\r").contains("Kericho 3.00 60 ? ? ? 25 25")
  expect desk.press("akericho\t3\t1\r").contains("The name kericho is already taken.")
  expect not desk.press(escape).contains("New lot") and desk.app.rows.size == 1
}

test "the selected lot is edited" {
  var desk = Desk.with_two_lots()
  expect desk.press(down + "e" + down + erase_field + "2.25\r").contains("Nandi 2.25 60 4.0")
}

test "a deletion is undone" {
  var desk = Desk.with_two_lots()
  expect not desk.press("dd").contains("Nandi 2.00") and desk.app.rows.is_empty()
  expect desk.press("deuu").contains("Kericho 3.00") and desk.app.rows.size == 2
  expect desk.press("uuu").contains("There's nothing to undo.")
}
