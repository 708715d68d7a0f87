// What's typed into a form, and how it's read.
import unicode
import ./tea { Lot, Price, Quality, Range, SackKilos, Sacks, Score, Target, Taste, Tenths, Usd }

pub const usual_sack_kilos = 60

// Says what's wrong with a form, in words for the screen.
pub data Mistake { message: Text }

pub data LotForm {
  name: Text = "",
  price: Text = "",
  sacks: Text = "",
  sack_kilos: Text = "",
  // One for each Quality.
  scores: [Text; 3] = ["", "", ""],
}

pub fn LotForm.of(lot: Lot) -> LotForm {
  var form = LotForm { name: lot.name, sacks: "{lot.sacks}", sack_kilos: "{lot.sack_kilos}" }
  if lot.price is some(price) { form.price = price.text() }
  if lot.taste is some(taste) {
    for quality in Quality.all { form.scores[Int(quality)] = taste.score(quality).text() }
  }

  form
}

pub fn LotForm.read(self) -> Lot {
  Lot {
    name: unicode.trim(@name),
    price: if @price.is_blank() { none } else { read_price(@price) },
    sacks: read_sacks(@sacks),
    sack_kilos: if @sack_kilos.is_blank() { usual_sack_kilos } else { read_kilos(@sack_kilos) },
    taste: @read_taste(),
  }
}

fn LotForm.read_taste(self) -> Taste? {
  if @scores.all(score => score.is_blank()) { return none }
  if @scores.any(score => score.is_blank()) {
    fail Mistake { message: "Give all three scores, or none if the lot hasn't been tasted." }
  }

  Taste {
    color: read_score(@scores[Int(Quality.color)], :color),
    briskness: read_score(@scores[Int(Quality.briskness)], :briskness),
    body: read_score(@scores[Int(Quality.body)], :body),
  }
}

// The two ends of each Quality's range.
pub data TargetForm { lows: [Text; 3] = ["", "", ""], highs: [Text; 3] = ["", "", ""] }

pub fn TargetForm.of(target: Target) -> TargetForm {
  var form = TargetForm {}
  for quality in Quality.all {
    form.lows[Int(quality)] = target.range(quality).low.text()
    form.highs[Int(quality)] = target.range(quality).high.text()
  }

  form
}

pub fn TargetForm.read(self) -> Target {
  Target {
    color: @read_range(:color),
    briskness: @read_range(:briskness),
    body: @read_range(:body),
  }
}

fn TargetForm.read_range(self, quality: Quality) -> Range {
  low = read_score(@lows[Int(quality)], quality)
  high = read_score(@highs[Int(quality)], quality)
  if low > high {
    fail Mistake { message: "{quality.title} can't run from {low} down to {high}." }
  }

  Range { low, high }
}

// What she paid for a lot, and how many of its sacks she got.
pub data WinForm { price: Text = "", sacks: Text = "" }

pub fn WinForm.read(self, lot: Lot) -> (Price, Sacks) {
  claim if succeeds { result.1 == lot.sacks or 1 <= result.1 <= lot.sacks }

  paid = read_price(@price)
  if @sacks.is_blank() { return (paid, lot.sacks) }
  if @sacks.trim().to_int() is some(sacks) and 1 <= sacks <= lot.sacks { return (paid, sacks) }
  fail Mistake { message: "Sacks must be a whole number from 1 to {lot.sacks}." }
}

fn read_price(text: Str) -> Price {
  if Usd.read(text.trim()) is some(amount) and Price.of(amount) is some(price) { return price }
  fail Mistake { message: "The price must be from 0 to 9999.99, in whole cents." }
}

fn read_sacks(text: Str) -> Sacks {
  if text.trim().to_int() is some(number) and Sacks.of(number) is some(sacks) { return sacks }
  fail Mistake { message: "Sacks must be a whole number from 0 to 9999." }
}

fn read_kilos(text: Str) -> SackKilos {
  if text.trim().to_int() is some(number) and SackKilos.of(number) is some(kilos) { return kilos }
  fail Mistake { message: "Kilos a sack must be a whole number from 1 to 999." }
}

fn read_score(text: Str, quality: Quality) -> Score {
  if Tenths.read(text.trim()) is some(number) and Score.of(number) is some(score) { return score }
  fail Mistake { message: "{quality.title} must be from 0 to 100, with one decimal at most." }
}
