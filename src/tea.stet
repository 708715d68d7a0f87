// Lots of tea, how they taste, and the taste that a blend should have.
//
// The upper limits here are far beyond any real lot. They keep all sums exact in an Int.
import unicode

pub type Usd = Decimal(2)
pub type Tenths = Decimal(1)

pub const highest_price: Usd = 9999.99

// Dollars for a kilo.
pub type Price = Usd where 0 <= it <= highest_price

// Wide enough for marks out of 5, 10 or 100.
pub type Score = Tenths where 0 <= it <= 100

pub type Sacks = Int where 0 <= it <= 9999
pub type SackKilos = Int where 1 <= it <= 999

// A blend of every sack of this many lots, at the highest weight and price, costs just under the
// most cents that an Int can hold.
pub const max_lots = 900_000

pub table Quality | title: Str {
  color           | "Color"
  briskness       | "Briskness"
  body            | "Body"
}

pub data Taste { color: Score, briskness: Score, body: Score }

pub fn Taste.score(self, quality: Quality) -> Score {
  match quality {
    :color => @color
    :briskness => @briskness
    :body => @body
  }
}

// Both ends are inside the range.
pub data Range { low: Score, high: Score } where low <= high

// The house taste.
pub data Target { color: Range, briskness: Range, body: Range }

pub fn Target.range(self, quality: Quality) -> Range {
  match quality {
    :color => @color
    :briskness => @briskness
    :body => @body
  }
}

pub data Lot {
  name: Text,
  // None while the lot is still to be auctioned.
  price: Price?,
  // All that exist, including those in saved blends.
  sacks: Sacks,
  sack_kilos: SackKilos,
  // None until the lot has been tasted.
  taste: Taste?,
}

pub fn is_same_name(a: Str, b: Str) -> Bool { unicode.name_key(a) == unicode.name_key(b) }

expect is_same_name("Kericho BP1", " kericho bp1") and not is_same_name("BP1", "PF1")
