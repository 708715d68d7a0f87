import random

const ample_work = 10_000_000

// Only the first limit matters.
fn ingredient(
  cost: F64,
  margin: supplies.Margin,
  least: Sacks = 0,
  weight: F64 = 1.0,
) -> Ingredient {
  Ingredient { least, most: 10, margins: [margin, 0, 0, 0, 0, 0], cost, weight }
}

fn best(ingredients: [Ingredient], total: Int, start: List<Int>? = none) -> List<Int>? {
  answer = solve(ingredients, total, start, ample_work)
  expect answer.is_complete
  answer.sacks
}

test "the best whole blend isn't the best fractional one, rounded" {
  // With parts of sacks, it would be 1.5 each of the first two, for 6.
  expect best([ingredient(3.0, 5), ingredient(1.0, -5), ingredient(2.1, 0)], 3) == [1, 1, 1]
}

test "it goes by cost over weight" {
  expect best([ingredient(2.0, 0), ingredient(3.0, 0, weight: 2.0)], 4) == [0, 4]
}

test "an ingredient can be required" {
  expect best([ingredient(2.0, 0), ingredient(3.0, 0, least: 3)], 4) == [1, 3]
}

test "there's no answer if only parts of sacks would do" {
  high = Ingredient { ..ingredient(1.0, 0), margins: [1, -1, 0, 0, 0, 0] }
  low = Ingredient { ..ingredient(1.0, 0), margins: [-1, 1, 0, 0, 0, 0] }
  expect best([high, low], 5) is none and best([high, low], 6) == [3, 3] and best([], 1) is none
}

test "a start that breaks a rule is ignored" {
  pair = [ingredient(3.0, 5), ingredient(1.0, -5)]
  expect best(pair, 4, start: [0, 4]) == [2, 2] and best(pair, 4, start: [1, 1]) == [2, 2]
}

test "a search that runs out of time says so, and keeps what it has" {
  answer = solve([ingredient(3.0, 5), ingredient(1.0, -5)], 4, [4, 0], max_work: 0)
  expect answer == Answer { sacks: [4, 0], is_complete: false }
}

// Its scores are up to 2.5 either side of the middle of ranges that are 0.4 wide.
fn random_lot(edit rng: random.Rng) -> Ingredient {
  kilos = 50 + rng.below(26)
  var margins: Margins = [0; limit_count], cents = 250 + rng.below(50)
  for quality in 0..3 {
    above = rng.below(51) - 25
    (margins[2 * quality], margins[2 * quality + 1]) = (kilos * (2 + above), kilos * (2 - above))
    cents += above
  }

  Ingredient { least: 0, most: 20, margins, cost: F64(kilos * cents), weight: F64(kilos) }
}

// This is too large to try every blend, and long enough for rounding errors to build up.
test "a real week's search finishes, with the same answer in either order" {
  var rng = random.new(u64(each(0..12)))
  lots = List.filled_by(30, _ => random_lot(edit rng))
  forward = solve(lots, 80, none, 50 * ample_work)
  backward = solve(lots.reversed(), 80, none, 50 * ample_work)
  expect forward.is_complete and backward.is_complete
  expect forward.sacks is some(sacks) and backward.sacks == sacks.reversed()
}
