// The colors and the small parts that every screen shares. Nothing is told by color alone.
import extra/term_ui as ui
import extra/tui { Run, Style }
import ./app { Notice }

pub const plain = Style {}
pub const strong = Style { bold: true }
pub const muted = Style { dim: true }
pub const good = Style { color: :green }
pub const unknown = Style { color: :yellow }
pub const bad = Style { color: :red, bold: true }

// Takes a row even if there's no notice, so that nothing moves when one appears.
pub fn notice(latest: Notice?) {
  match latest {
    some(:done(message)) => ui.text(message, style: good)
    some(:warning(message)) => ui.text(message, style: bad)
    none => ui.label("")
  }
}

// Lists keys, each with what it does.
pub fn help(keys: [(Str, Str)]) {
  var runs = List<Run>()
  for (key, action) in keys {
    if not runs.is_empty() { runs.push(Run { text: "  " }) }
    runs.push(Run { text: key, style: Style { color: :cyan, bold: true } })
    runs.push(Run { text: " {action}" })
  }

  ui.styled_text(runs)
}
