// Makes an Esc count as a key of its own, however soon the next key follows it.
//
// Esc is one byte, and a terminal sends that same byte to begin Alt with a key, or a code such as
// Esc [ A for ↑. The library tells them apart by the pause after an Esc, but keys that wait for an
// estimate arrive together. So this module has three parts, one for each thing that may follow:
//
// 1. Most keys. With `uses_alt` off, the library gives those as Esc and then the key.
// 2. A ] or P, or a [ or O and more. The library takes those for a code, even if no key sends it.
//    So `EscapeSplitter` finds such an Esc in the terminal's bytes, and marks where it ends.
// 3. A [ or O, and nothing more yet. The rest of a real code may be on its way, so those are left
//    together. If none comes, the library gives Alt-[ or Alt-O, which `is_escape_pressed` accepts.
//
// `run` sets up the first two. **The third is up to each screen.** If keys happen to spell a real
// code, nothing can tell, and the Esc is lost.
import screen_io { ScreenIo }
import extra/term_ui as ui
import ./app { App }

pub const uses_alt = false

// Use this in place of `ui.run`.
pub fn run(edit app: App, view: concurrent fn(edit App, edit ui.ViewProvider)) -> ui.Ending {
  with EscapeSplitting = EscapeSplitter {}, ScreenIo = SplittingScreen {} {
    ui.run(edit app, ui.Options { uses_alt }, view)
  }
}

// **Every screen has to ask this, and never `ui.is_pressed(:escape)`,** which would miss an Esc
// that came with a [ or O. Neither of those is a command, so only the Esc counts.
pub fn is_escape_pressed() -> Bool {
  ui.is_pressed(:escape)
    or ui.is_pressed(:char('['), mods: :alt)
    or ui.is_pressed(:char('O'), mods: :alt)
}

// ## Splitting an Esc from a false code

// The terminal, with all that's typed on it passed through the splitter.
data SplittingScreen {}

SplittingScreen is ScreenIo {
  forward size, palette, is_full_screen, hold, release, draw, write, wait_for_resize, suspend

  fn read(self, max_bytes: Size) -> ScreenIo.read {
    answer = ScreenIo.read(max_bytes)
    if answer is :bytes(typed) { :bytes(EscapeSplitting.split(typed)) } else { answer }
  }
}

// A provider that waits can't keep state, so the splitter is behind a port of its own.
shared port EscapeSplitting = EscapeSplitter { split }

// It remembers the last byte, since an Esc may end one read and its false code begin the next.
type EscapeSplitter { last_byte: u8 = 0 }

const escape: u8 = 0x1b

// A terminal's report that it's well, which ends an Esc before it and does nothing else.
const end_of_escape = "\x1b[0n"

fn EscapeSplitter.split(edit self, typed: [u8]) -> List<u8> {
  var marked = List<u8>()
  for at, byte in typed {
    if @last_byte == escape and is_false_code(typed[at..]) { marked.extend(end_of_escape) }
    marked.push(byte)
    @last_byte = byte
  }

  marked
}

// Whether the bytes after an Esc begin like a code, but not like that of a key, a click or a paste.
fn is_false_code(bytes: [u8]) -> Bool {
  match bytes {
    ['[', '0'..='9', ..] => false  // Page Down, Delete, most F keys, Ctrl with an arrow, or a paste
    ['[', 'A'..='Z', ..] => false  // an arrow, Home, End, Shift-Tab or the keypad's middle key
    ['[', 'a'..='d', ..] => false  // Shift with an arrow, in rxvt
    ['[', '<', ..] => false        // a click or the wheel
    ['[', '[', ..] => false        // F1 to F5, on Linux's console
    ['O', 'A'..='Z', ..] => false  // F1 to F4, or an arrow, Home or End in some terminals
    ['O', 'a'..='z', ..] => false  // the keypad, or Ctrl with an arrow in rxvt
    ['O', '0'..='9', ..] => false  // Shift or Ctrl with F1 to F4, in older terminals
    ['[' | 'O', _, ..] => true
    [']' | 'P', ..] => true  // These begin answers, and the program asks the terminal nothing.
    else => false
  }
}
