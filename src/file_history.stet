// What this run knows about book.json. It isn't part of the App, because a panic on the screen puts
// that back as it was before the key, and the disk stays as it is.

pub type Contents = Frozen<List<u8>>

pub shared port FileHistory = History { is_expected, set_expected, copies, add_copy }

pub type History {
  // What the file may hold if nobody has edited it since it was last read, written or copied.
  expected: List<Contents> = [],
  // The names of the files that hold her hand edits, the oldest first.
  copy_names: List<Text> = [],
}

pub fn History.new() -> History { History {} }

pub fn History.is_expected(self, bytes: [u8]) -> Bool {
  @expected.any(contents => contents.value[..] == bytes)
}

pub fn History.set_expected(edit self, take expected: List<Contents>) { @expected = expected }

pub fn History.copies(self) -> List<Text> { @copy_names }

pub fn History.add_copy(edit self, name: Str) { @copy_names.push(name) }
