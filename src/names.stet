// The name of a lot or a saved blend, in a row that may be too narrow for it.
import unicode
import extra/term_ui as ui
import extra/tui { Run }

// A name ends in its invoice number, so this many characters are kept when it's cut.
const kept_ending = 10

pub fn name_label(name: Run) {
  ui.with_size(height: :fixed(1), (columns, _) => {
    ui.label(cut_in_middle(name.text, columns), style: name.style)
  })
}

fn cut_in_middle(name: Str, columns: Size) -> Text {
  if tui.display_width(name) <= columns { return name }

  // A tab's width would depend on where the cut falls.
  line = name.replace("\t", " ")
  start = unicode.first_graphemes(line, max(unicode.grapheme_count(line) - kept_ending, 0))
  ending = line[start.size..]
  room = columns - tui.display_width(ending)
  if room > 0 { tui.truncate(start, room) + ending } else { unicode.truncate_start(line, columns) }
}
