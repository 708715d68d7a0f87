// The questions that are put to the solver about some supplies.
import ./blend { Cost }
import ./book { Mix, sacks_in, set_sacks }
import ./solver { Ingredient }
import ./supplies { Supply }

// The screen waits for a search. This much takes about half a second.
pub const usual_work = 500_000_000

// `is_complete` is false if the search was cut short, so that it may have missed a better blend.
pub data Found { mix: Mix?, is_complete: Bool }

// If `start` can be made from these supplies and is on target, the answer is no dearer.
pub fn cheapest_mix(on_hand: [Supply], total: Int, start: Mix, max_work: Int) -> Found {
  ingredients = on_hand.map(supply => Ingredient {
    least: 0,
    most: min(supply.free, total),
    margins: supply.margins,
    cost: F64(supply.sack_cents),
    weight: F64(supply.sack_kilos),
  })

  best_mix(on_hand, ingredients, total, start, max_work)
}

// Finds the blend with `least` or more sacks of `lot` that could pay the most for a kilo of it, and
// still match the cost of `without`. That price is `without`'s cost of a kilo, less what the other
// lots cost above that for each kilo of `lot`, so the solver minimizes this last ratio.
pub fn best_use(
  others: [Supply],
  lot: Supply,
  least: Int,
  total: Int,
  without: Cost,
  start: Mix,
  max_work: Int,
) -> Found {
  cents_a_kilo = F64(without.cents) / F64(without.kilos)
  var ingredients = others.map(supply => Ingredient {
    least: 0,
    most: min(supply.free, total),
    margins: supply.margins,
    cost: F64(supply.sack_cents) - cents_a_kilo * F64(supply.sack_kilos),
    weight: 0.0,
  })

  ingredients.push(Ingredient {
    least,
    most: min(lot.free, total),
    margins: lot.margins,
    cost: 0.0,
    weight: F64(lot.sack_kilos),
  })

  best_mix(others + [lot], ingredients, total, start, max_work)
}

// There's an ingredient for each supply.
fn best_mix(
  on_hand: [Supply],
  ingredients: [Ingredient],
  total: Int,
  start: Mix,
  max_work: Int,
) -> Found {
  answer =
    solver.solve(ingredients, total, on_hand.map(supply => sacks_in(start, supply.id)), max_work)
  Found { mix: answer.sacks.map(sacks => mix_of(on_hand, sacks)), is_complete: answer.is_complete }
}

fn mix_of(on_hand: [Supply], sacks: [Int]) -> Mix {
  var mix: Mix = Map()
  for at, supply in on_hand { set_sacks(edit mix, supply.id, sacks[at]) }
  mix
}
