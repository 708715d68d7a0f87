// typing_ahead.tests has the tests of Esc that need the real main.
import ./desk { Desk }
import ./key_codes

fn screen_after(keys: Str, closing: Str) -> Text {
  var desk = Desk.at_small_sale()
  desk.app.note_copies(["book.edited-1.json"])  // So Esc does something at the table too.
  _ = desk.press(keys)
  desk.press(closing)
}

// Every key is tried at the table and on the sheet, so a new screen is tested without being named.
// If this fails, that screen probably asks for `:escape`, and not `is_escape_pressed`.
test "on every screen, an Esc that comes with a last [ or O does what an Esc alone does" {
  set_time_limit(120s)
  start = each("", "b")
  for code in [u8('\r')] + List.filled_by(95, at => ' ' + u8(at)) {
    if code == 'q' { continue }  // Nothing is heard after it.
    keys = "{start}{Char(code)}"
    alone = screen_after(keys, key_codes.escape)
    for slip in ["[", "O"] { expect screen_after(keys, key_codes.escape + slip) == alone }
  }
}
