// The questions that are put to the solver about some supplies.
import ./blend { Cost, total_margin, total_sacks }
import ./book { Book, Mix, portions_of, sacks_in }
import ./solver { Ingredient, margin_up_to }
import ./supplies { Supply, are_few, are_from, is_sound, limit_count }
import ./tea { Sacks }

// The screen waits for a search. This much takes about half a second.
pub const usual_work = 500_000_000

// `is_complete` is false if the search was cut short, so that it may have missed a better blend.
pub data Found { mix: Mix?, is_complete: Bool }

// If `start` can be made from these supplies and is on target, the answer is no dearer.
pub fn cheapest_mix(
  book: ProofOnly<Book>,
  on_hand: [Supply],
  total: Size,
  start: Mix,
  max_work: Int,
) -> Found {
  proved require are_from(book, on_hand) and total > 0
  claim never panics
  claim terminates
  claim if result.mix is some(mix) { is_blend_of(book, on_hand, total, mix) }

  ingredients = on_hand.map(supply => Ingredient {
    least: supply.least,
    most: most_of(supply, total),
    margins: supply.margins,
    cost: F64(supply.sack_cents),
    weight: F64(supply.sack_kilos),
  })

  best_mix(book, on_hand, ingredients, total, start, max_work)
}

// A held lot may be larger than the whole blend, and the solver then finds that there's none.
fn most_of(supply: Supply, total: Size) -> Sacks { max(supply.least, min(supply.free, total)) }

// Finds the blend with `least` or more sacks of `lot` that could pay the most for a kilo of it, and
// still match the cost of `without`. That price is `without`'s cost of a kilo, less what the other
// lots cost above that for each kilo of `lot`, so the solver minimizes this last ratio.
pub fn best_use(
  book: ProofOnly<Book>,
  others: [Supply],
  lot: Supply,
  least: Int,
  total: Size,
  without: Cost,
  start: Mix,
  max_work: Int,
) -> Found {
  proved require are_from(book, others + [lot]) and lot.least == 0
  proved require 0 < least <= min(lot.free, total)
  claim never panics
  claim terminates
  claim if result.mix is some(mix) {
    is_blend_of(book, others + [lot], total, mix) and mix.has(lot.id)
  }

  cents_a_kilo = F64(without.cents) / F64(without.kilos)
  var ingredients = others.map(supply => Ingredient {
    least: supply.least,
    most: most_of(supply, total),
    margins: supply.margins,
    cost: F64(supply.sack_cents) - cents_a_kilo * F64(supply.sack_kilos),
    weight: 0.0,
  })

  ingredients.push(Ingredient {
    least,
    most: min(lot.free, total),
    margins: lot.margins,
    cost: 0.0,
    weight: F64(lot.sack_kilos),
  })

  best_mix(book, others + [lot], ingredients, total, start, max_work)
}

fn best_mix(
  book: ProofOnly<Book>,
  on_hand: [Supply],
  ingredients: [Ingredient],
  total: Size,
  start: Mix,
  max_work: Int,
) -> Found {
  proved require are_from(book, on_hand) and total > 0 and stand_for(ingredients, on_hand)
  claim never panics
  claim terminates
  claim if result.mix is some(mix) {
    is_blend_of(book, on_hand, total, mix)
      and every at, supply in on_hand { ingredients[at].least <= sacks_in(mix, supply.id) }
  }

  proof are_few(book, on_hand)
  answer =
    solver.solve(ingredients, total, on_hand.map(supply => sacks_in(start, supply.id)), max_work)
  sacks = answer.sacks else return Found { mix: none, is_complete: answer.is_complete }

  var mix: Mix = Map()
  for at, supply in on_hand {
    invariant every id, taken in mix {
      taken > 0 and any done in 0..at { on_hand[done].id == id }
    }

    invariant every done in 0..at { sacks_in(mix, on_hand[done].id) == sacks[done] }
    invariant mix.values().sum() == sacks[..at].sum()
    invariant total_sacks(portions_of(book.lots, mix)) == sacks[..at].sum()
    invariant if book.target is some(target) {
      every limit in 0..limit_count {
        total_margin(portions_of(book.lots, mix), target, limit)
          == margin_up_to(ingredients, sacks, at, limit)
      }
    }

    if sacks[at] > 0 { mix[supply.id] = sacks[at] }
  }

  proof if book.target is some(target) {
    blend.margins_suffice(portions_of(book.lots, mix), target)
  }

  Found { mix, is_complete: answer.is_complete }
}

// There's an ingredient for each supply, with its margins and within its limits.
spec fn stand_for(ingredients: [Ingredient], on_hand: [Supply]) -> Bool {
  ingredients.size == on_hand.size and every at, supply in on_hand {
    ingredients[at].margins == supply.margins
      and supply.least <= ingredients[at].least
      and ingredients[at].most <= supply.free
  }
}

// The mix can be made on target, and has this many sacks. It takes them all from these supplies,
// and as many from each as it must.
pub spec fn is_blend_of(book: Book, on_hand: [Supply], total: Int, mix: Mix) -> Bool {
  is_sound(book, mix)
    and mix.values().sum() == total
    and (every id, sacks in mix {
      sacks > 0 and any supply in on_hand { supply.id == id }
    })
    and every supply in on_hand { supply.least <= (mix.get(supply.id) else 0) }
}
