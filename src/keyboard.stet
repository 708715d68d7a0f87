// Stands between the terminal and the screen, so that an Esc isn't lost in the key after it.
//
// Keys that wait for an estimate arrive together. The library then takes Esc and one of [, ], O or
// P for the start of a terminal's code, even when no key sends that code.
import screen_io { ScreenIo }
import extra/term_ui as ui

const escape: u8 = 0x1b

// A terminal's report that it's well, which ends an Esc before it and does nothing else.
const separator = "\x1b[0n"

// A provider that waits can't keep state, so that has a port of its own.
pub shared port Input = Separator { separate }

pub data Keyboard {}

pub Keyboard is ScreenIo {
  forward size, palette, is_full_screen, hold, release, draw, write, wait_for_resize, suspend

  fn read(self, max_bytes: Size) -> ScreenIo.read {
    answer = ScreenIo.read(max_bytes)
    if answer is :bytes(typed) { :bytes(Input.separate(typed)) } else { answer }
  }
}

pub type Separator { last_byte: u8 = 0 }

pub fn Separator.new() -> Separator { Separator {} }

pub fn Separator.separate(edit self, typed: [u8]) -> List<u8> {
  var separated = List<u8>()
  for at, byte in typed {
    if @last_byte == escape and is_false_code(typed[at..]) { separated.extend(separator) }
    separated.push(byte)
    @last_byte = byte
  }

  separated
}

// Whether the bytes after an Esc begin like a code, but not like that of a key, a click or a paste.
fn is_false_code(bytes: [u8]) -> Bool {
  match bytes {
    ['[', next, ..] => next is not ('0'..='9' | 'A'..='Z' | 'a'..='d' | '<' | '[')
    ['O', next, ..] => not (next.is_digit() or next.is_letter())
    // These begin answers, and the program asks the terminal nothing.
    [']' | 'P', ..] => true
    else => false
  }
}

// Esc and a last [ or O are left together, since the rest of a code may be on its way. If it isn't,
// the library gives them as Alt. Neither is a command, so only the Esc counts.
pub fn is_escape_pressed() -> Bool {
  ui.is_pressed(:escape)
    or ui.is_pressed(:char('['), mods: :alt)
    or ui.is_pressed(:char('O'), mods: :alt)
}
