// What the trial blend costs, and where it misses the target.
import extra/term_ui as ui
import extra/tui { Run }
import ./blend { Average, Hundredths, Portion }
import ./book { Book }
import ./styles
import ./tea { Quality, Range }

pub fn show(book: Book, left_out: Int) {
  portions = book.portions(book.trial)
  ui.panel("Trial blend", padding: (1, 0), () => {
    if portions.is_empty() {
      ui.label("Choose a lot with ↑ and ↓, and type a number of sacks.", style: styles.muted)
    } else {
      ui.label(summary(portions), style: styles.strong)
    }

    scores(book, portions)
    problems(problem(book, portions), left_out)
  })
}

// Takes one row, or two if the trial leaves held sacks out and has another problem too.
fn problems(other: Str, left_out: Int) {
  if left_out == 0 or not other.is_empty() { ui.label(other, style: styles.bad) }
  if left_out > 0 {
    sacks = left_out.with_noun("held sack", "held sacks")
    ui.label("The trial leaves out {sacks}.", style: styles.bad)
  }
}

pub fn summary(portions: [Portion]) -> Text {
  sacks = blend.sack_count(portions).with_noun("sack", "sacks")
  size = "{sacks} · {blend.kilos(portions).with_commas()} kg"
  cost = blend.cost(portions) else return "{size} · cost unknown"
  "{size} · ${cost.total().text().with_commas()} · ${cost.per_kilo()}/kg"
}

// A row for each quality.
pub fn scores(book: Book, portions: [Portion]) {
  for quality in Quality.all {
    ui.row(gap: 2, () => {
      ui.label(quality.title, width: :fixed(9))
      target = book.target else return ui.label("Press t to set a target.", style: styles.unknown)
      score_row(blend.average(portions, quality), target.range(quality))
    })
  }
}

fn score_row(found: Average?, range: Range) {
  shown = found.map(average => average.shown(range))
  ui.label(shown?.text() else "?", style: styles.strong, align: :right, width: :fixed(6))
  ui.label("{range.low}–{range.high}", align: :center, width: :fixed(11))
  score = shown else return
  verdict = verdict_on(score, range)
  ui.label(gauge(score, range), style: verdict.style, width: :fixed(gauge_width))
  ui.label(verdict.text, style: verdict.style)
}

fn verdict_on(score: Hundredths, range: Range) -> Run {
  (low, high) = (Hundredths.units(10 * range.low.units), Hundredths.units(10 * range.high.units))
  if score < low {
    return Run { text: "{low - score} too low", style: styles.bad }
  }

  if score > high {
    return Run { text: "{score - high} too high", style: styles.bad }
  }

  Run { text: "on target", style: styles.good }
}

const gauge_third = 7
const gauge_width = 3 * gauge_third

// The range is the middle third. A score that's off the scale is drawn at its end.
fn gauge(score: Hundredths, range: Range) -> Text {
  (low, high) = (10 * range.low.units, 10 * range.high.units)
  span = max(high - low, 10)
  cell = if score.units < low {
    max(gauge_third - ((low - score.units) * gauge_third).ceil_div(span), 0)
  } else if score.units > high {
    min(2 * gauge_third - 1 + ((score.units - high) * gauge_third).ceil_div(span), gauge_width - 1)
  } else {
    gauge_third + (2 * (score.units - low) * (gauge_third - 1) + span) / (2 * span)
  }

  var drawn = ""
  for at in 0..gauge_width {
    drawn.add(if at == cell { "●" } else if at / gauge_third == 1 { "━" } else { "·" })
  }

  drawn
}

// Whatever else is wrong with the trial, or nothing.
fn problem(book: Book, portions: [Portion]) -> Text {
  if book.overdrawn_lot(book.trial) is some(id) { return book.shortage_of(id).message() }
  if portions.first_where(portion => portion.lot.taste is none) is some(portion) {
    return "{portion.lot.name} hasn't been tasted, so the scores are unknown."
  }

  if portions.first_where(portion => portion.lot.price is none) is some(portion) {
    return "{portion.lot.name} has no price yet, so the cost is unknown."
  }

  ""
}
