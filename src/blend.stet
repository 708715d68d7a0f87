// What a blend weighs, costs and tastes like. Every comparison is exact, and only figures for the
// screen are rounded.
import ./tea { Lot, Quality, Range, Sacks, Target, Usd, max_lots }

// The sacks that a blend takes from one lot. A blend is a list of these.
pub data Portion { lot: Lot, sacks: Sacks }

const max_portion_kilos = 9999 * 999

pub fn Portion.kilos(self) -> Int { @sacks * @lot.sack_kilos }

pub fn sack_count(blend: [Portion]) -> Int {
  require blend.size <= max_lots
  claim never panics
  claim result == total_sacks(blend)

  blend.sum(portion => portion.sacks)
}

pub fn kilos(blend: [Portion]) -> Int {
  require blend.size <= max_lots
  claim never panics
  claim result == total_kilos(blend)

  blend.sum(portion => portion.kilos())
}

// ## Cost

// What some tea costs in all, and what it weighs.
pub data Cost { cents: Int, kilos: Int } where kilos > 0

// None if the blend is empty, or has a lot without a price.
pub fn cost(blend: [Portion]) -> Cost? {
  require blend.size <= max_lots
  claim never panics
  claim (result is not none) == (total_kilos(blend) > 0 and is_priced(blend))
  claim if result is some(found) {
    found.cents == total_cents(blend) and found.kilos == total_kilos(blend)
  }

  var cents = 0, weight = 0
  for portion in blend {
    price = try portion.lot.price
    cents += portion.kilos() * price.units
    weight += portion.kilos()
  }

  if weight > 0 { Cost { cents, kilos: weight } } else { none }
}

pub fn Cost.total(self) -> Usd {
  claim result.units == @cents

  Usd.units(@cents)
}

// A tenth of a cent shows the small savings that matter in a large blend.
pub type FineUsd = Decimal(3)

pub fn Cost.per_kilo(self) -> FineUsd {
  claim is_nearest(result.units, 10 * @cents, @kilos)

  FineUsd.from_ratio(@cents, 100 * @kilos, :half_up) else panic("a mean of prices is small")
}

// Blends can differ in weight, so this compares the cost of a kilo.
pub fn Cost.is_cheaper_than(self, other: Cost) -> Bool {
  claim result == (@cents * other.kilos < other.cents * @kilos)

  i128(@cents) * i128(other.kilos) < i128(other.cents) * i128(@kilos)
}

// What this tea saves, to the nearest cent, against the same weight of the other.
pub fn Cost.saving_over(self, other: Cost) -> Usd {
  claim is_nearest(result.units, other.cents * @kilos - @cents * other.kilos, other.kilos)

  at_other_price = other.total().mul_div(@kilos, other.kilos, :half_up)
    else panic("a weight times a mean of prices fits")
  at_other_price - @total()
}

// ## Taste

// A weight-averaged score, as a fraction: `points` is the sum of kilos times tenths of a mark.
pub data Average { points: Int, kilos: Int } where 0 < kilos <= max_lots * max_portion_kilos

// None if the blend is empty, or has a lot that hasn't been tasted.
pub fn average(blend: [Portion], quality: Quality) -> Average? {
  require blend.size <= max_lots
  claim never panics
  claim (result is not none) == (total_kilos(blend) > 0 and is_tasted(blend))
  claim if result is some(found) {
    found.points == total_points(blend, quality) and found.kilos == total_kilos(blend)
  }

  var points = 0, weight = 0
  for portion in blend {
    taste = try portion.lot.taste
    points += portion.kilos() * taste.score(quality).units
    weight += portion.kilos()
  }

  if weight > 0 { Average { points, kilos: weight } } else { none }
}

pub type Verdict = too_low | within | too_high

pub fn Average.verdict(self, range: Range) -> Verdict {
  claim never panics
  claim (result is :too_low) == (@points < range.low.units * @kilos)
  claim (result is :too_high) == (@points > range.high.units * @kilos)

  if @points < range.low.units * @kilos { return :too_low }
  if @points > range.high.units * @kilos { :too_high } else { :within }
}

pub type Hundredths = Decimal(2)

// A miss is rounded away from the range, so that it never looks like a hit.
pub fn Average.shown(self, range: Range) -> Hundredths {
  claim (range.low.units * 10 <= result.units <= range.high.units * 10)
    == (@verdict(range) == :within)

  // It's less than a hundredth of a mark from the true average.
  claim -@kilos < result.units * @kilos - 10 * @points < @kilos

  Hundredths.units(match @verdict(range) {
    :too_low => (10 * @points).floor_div(@kilos)
    :within => (20 * @points + @kilos).floor_div(2 * @kilos)
    :too_high => (10 * @points).ceil_div(@kilos)
  })
}

pub fn is_on_target(blend: [Portion], target: Target) -> Bool {
  require blend.size <= max_lots
  claim never panics
  claim result == matches(blend, target)

  is_within(blend, :color, target.color)
    and is_within(blend, :briskness, target.briskness)
    and is_within(blend, :body, target.body)
}

fn is_within(blend: [Portion], quality: Quality, range: Range) -> Bool {
  average(blend, quality) is some(found) and found.verdict(range) == :within
}

// ## The same in the words of the spec, for claims

// No whole number is nearer to the fraction.
spec fn is_nearest(whole: Int, numerator: Int, denominator: Int) -> Bool {
  -denominator <= 2 * (whole * denominator - numerator) <= denominator
}

pub spec fn is_priced(blend: [Portion]) -> Bool {
  every portion in blend { portion.lot.price is not none }
}

pub spec fn is_tasted(blend: [Portion]) -> Bool {
  every portion in blend { portion.lot.taste is not none }
}

pub spec fn total_sacks(blend: [Portion]) -> Int { blend.sum(portion => portion.sacks) }

pub spec fn total_kilos(blend: [Portion]) -> Int {
  blend.sum(portion => portion.sacks * portion.lot.sack_kilos)
}

// A lot without a price adds nothing.
pub spec fn total_cents(blend: [Portion]) -> Int {
  blend.sum(portion => match portion.lot.price {
    some(price) => portion.sacks * portion.lot.sack_kilos * price.units
    none => 0
  })
}

// Both blends have a cost, and a kilo of the first costs less.
pub spec fn is_cheaper(one: [Portion], other: [Portion]) -> Bool {
  is_priced(one)
    and is_priced(other)
    and total_kilos(one) > 0
    and total_kilos(other) > 0
    and total_cents(one) * total_kilos(other) < total_cents(other) * total_kilos(one)
}

spec fn total_points(blend: [Portion], quality: Quality) -> Int {
  blend.sum(portion => portion.sacks * portion.lot.sack_kilos * tenths(portion.lot, quality))
}

spec fn tenths(lot: Lot, quality: Quality) -> Int {
  taste = lot.taste else return 0
  match quality {
    :color => taste.color.units
    :briskness => taste.briskness.units
    :body => taste.body.units
  }
}

// low <= points / kilos <= high, without the division.
spec fn averages_within(blend: [Portion], quality: Quality, range: Range) -> Bool {
  weight = total_kilos(blend)
  range.low.units * weight <= total_points(blend, quality) <= range.high.units * weight
}

// The blend holds some tea, all of it tasted, and every weight-averaged score is within its range.
pub spec fn matches(blend: [Portion], target: Target) -> Bool {
  total_kilos(blend) > 0
    and is_tasted(blend)
    and averages_within(blend, :color, target.color)
    and averages_within(blend, :briskness, target.briskness)
    and averages_within(blend, :body, target.body)
}

// The blends differ only in their prices.
pub spec fn is_same_tea(one: [Portion], other: [Portion]) -> Bool {
  one.size == other.size and every at, portion in one {
    portion.sacks == other[at].sacks
      and portion.lot.sack_kilos == other[at].lot.sack_kilos
      and portion.lot.taste == other[at].lot.taste
  }
}

pub proof fn prices_have_no_taste(one: [Portion], other: [Portion], target: Target) {
  require is_same_tea(one, other)
  claim matches(one, target) == matches(other, target)

  prove total_points(one, :color) == total_points(other, :color)
  prove total_points(one, :briskness) == total_points(other, :briskness)
  prove total_points(one, :body) == total_points(other, :body)
}

pub proof fn lower_prices_cost_no_more(one: [Portion], other: [Portion]) {
  require is_same_tea(one, other)
  require every at, portion in one {
    portion.lot.price is some(price) and other[at].lot.price is some(higher) and price <= higher
  }

  claim total_kilos(one) == total_kilos(other) and total_cents(one) <= total_cents(other)
}

// ## Margins, which the searches go by

// How far a sack of the lot is on the right side of one of the target's six limits.
pub spec fn sack_margin(lot: Lot, target: Target, limit: Int) -> Int {
  lot.sack_kilos * match limit {
    0 => tenths(lot, :color) - target.color.low.units
    1 => target.color.high.units - tenths(lot, :color)
    2 => tenths(lot, :briskness) - target.briskness.low.units
    3 => target.briskness.high.units - tenths(lot, :briskness)
    4 => tenths(lot, :body) - target.body.low.units
    else => target.body.high.units - tenths(lot, :body)
  }
}

pub spec fn total_margin(blend: [Portion], target: Target, limit: Int) -> Int {
  blend.sum(portion => portion.sacks * sack_margin(portion.lot, target, limit))
}

// A tasted blend with no margin below 0 is on target.
pub proof fn margins_suffice(blend: [Portion], target: Target) {
  require is_tasted(blend), total_sacks(blend) > 0
  require every limit in 0..6 { total_margin(blend, target, limit) >= 0 }
  claim matches(blend, target)

  margins_are_differences(blend, target)
}

proof fn margins_are_differences(blend: [Portion], target: Target) {
  spec weight = total_kilos(blend)
  claim weight >= total_sacks(blend)
  claim total_margin(blend, target, 0)
    == total_points(blend, :color) - target.color.low.units * weight
  claim total_margin(blend, target, 1)
    == target.color.high.units * weight - total_points(blend, :color)
  claim total_margin(blend, target, 2)
    == total_points(blend, :briskness) - target.briskness.low.units * weight
  claim total_margin(blend, target, 3)
    == target.briskness.high.units * weight - total_points(blend, :briskness)
  claim total_margin(blend, target, 4)
    == total_points(blend, :body) - target.body.low.units * weight
  claim total_margin(blend, target, 5)
    == target.body.high.units * weight - total_points(blend, :body)
}
