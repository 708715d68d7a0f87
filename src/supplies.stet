// The lots that a search may draw on, as the plain numbers that it works with.
import ./blend
import ./book { Book, LotId, Mix, existing, has_lots_of, has_sacks_for, portions_of, total_used }
import ./tea { Lot, Price, Quality, Sacks, Target, Taste, max_lots }

// The target sets a floor and a ceiling for each of the three qualities.
pub const limit_count = 6

// How far one sack is on the right side of each limit, in kilos times tenths of a mark. A blend is
// on target when its sacks' margins add up to 0 or more for every limit.
pub type Margins = [Margin; limit_count]
pub type Margin = Int where -max_margin <= it <= max_margin
pub const max_margin = 999 * 1000

pub const max_sack_cents = 999 * tea.highest_price.units

pub data Supply {
  id: LotId,
  // The fewest sacks that a blend may take, which is all of the free ones if the lot is held.
  least: Sacks,
  free: Sacks,
  sack_kilos: Int,
  sack_cents: Int,
  margins: Margins,
} where least <= free and 0 <= sack_kilos <= 999 and 0 <= sack_cents <= max_sack_cents

// Why there's nothing to search for.
pub table Unready | message: Str {
  no_target       | "Press t to set a target first."
  no_trial        | "Type a trial first. A search keeps its number of sacks."
  untasted        | "That lot hasn't been tasted, so it can't be valued."
  none_free       | "That lot has no sacks free, so it can't be valued."
}

// The target that a search aims at. Fails if there's none, or no trial to take the size from.
pub fn search_target(book: Book) -> Target {
  target = book.target else fail Unready.no_target
  if book.trial.is_empty() { fail Unready.no_trial }
  target
}

// Why no lot can be valued, if that's so.
pub fn unready(book: Book) -> Unready? {
  _ = search_target(book) catch reason { return reason }
  none
}

// For a search that found no blend, since the holds may be why. None if they asked nothing of it.
pub fn held_reminder(book: Book, valued: LotId? = none) -> Text? {
  sacks = book.held.filter(id => id != valued).map(id => book.free(id)).sum()
  if sacks == 0 { return none }
  "{sacks.with_noun("sack is", "sacks are")} held. At the table, h releases a lot."
}

// The lots that are tasted and priced, and have sacks free.
pub fn supplies(book: Book, target: Target) -> List<Supply> {
  proved require book.target == target
  claim never panics
  claim are_from(book, result)
  claim every supply in result { book.lots.get(supply.id)?.price is not none }
  claim every id in book.held { is_covered(book, result, id) }

  var found = List<Supply>()
  for id, lot in book.lots {
    invariant are_from(book, found)
    invariant every supply in found { not _rest.has(supply.id) }
    invariant every held in book.held { _rest.has(held) or is_covered(book, found, held) }

    price = lot.price else continue
    if supply_of(book, id, price, target) is some(supply) { found.push(supply) }
  }

  found
}

// None if the lot is untasted or has no sacks free.
pub fn supply_of(book: Book, id: LotId, price: Price, target: Target) -> Supply? {
  proved require book.target == target and book.lots.has(id)
  claim never panics
  claim (result is not none)
    == (book.lots.get(id)?.taste is not none
      and total_used(book.blends, id) < existing(book.lots, id))
  claim if result is some(supply) { supply.id == id and is_from(book, supply) }
  claim if result is some(supply) and book.held.has(id) { supply.least == supply.free }

  lot = book.lot(id)
  taste = try lot.taste
  free = book.free(id)
  if free == 0 { return none }

  Supply {
    id,
    least: if book.held.has(id) { free } else { 0 },
    free,
    sack_kilos: lot.sack_kilos,
    sack_cents: lot.sack_kilos * price.units,
    margins: margins(lot, taste, target),
  }
}

fn margins(lot: Lot, taste: Taste, target: Target) -> Margins {
  proved require lot.taste == taste
  claim every limit in 0..limit_count { result[limit] == blend.sack_margin(lot, target, limit) }

  var found: Margins = [0; limit_count]
  for at, quality in Quality.all {
    (score, range) = (taste.score(quality), target.range(quality))
    found[2 * at] = lot.sack_kilos * (score.units - range.low.units)
    found[2 * at + 1] = lot.sack_kilos * (range.high.units - score.units)
  }

  found
}

// The supply has the figures of a tasted lot that has sacks free.
pub spec fn is_from(book: Book, supply: Supply) -> Bool {
  book.target is some(target)
    and book.lots.get(supply.id) is some(lot)
    and lot.taste is not none
    and 0 < supply.free == lot.sacks - total_used(book.blends, supply.id)
    and supply.sack_kilos == lot.sack_kilos
    and every limit in 0..limit_count {
      supply.margins[limit] == blend.sack_margin(lot, target, limit)
    }
}

// Each is from a different lot.
pub spec fn are_from(book: Book, on_hand: [Supply]) -> Bool {
  on_hand.all_distinct(supply => supply.id) and every supply in on_hand { is_from(book, supply) }
}

// The lot is used up, or has a supply that a blend must take whole.
pub spec fn is_covered(book: Book, on_hand: [Supply], id: LotId) -> Bool {
  total_used(book.blends, id) == existing(book.lots, id)
    or any supply in on_hand { supply.id == id and supply.least == supply.free }
}

pub proof fn are_few(book: Book, on_hand: [Supply]) {
  require are_from(book, on_hand)
  claim on_hand.size <= max_lots

  pigeonhole(on_hand, supply => supply.id, book.lots.keys())
}

// Whatever a search proposes has to pass this before she sees it. It shares none of the searches'
// arithmetic.
pub fn can_make_on_target(book: Book, mix: Mix) -> Bool {
  proved require has_lots_of(book, mix)
  claim never panics
  claim result == is_sound(book, mix)

  target = book.target else return false
  book.overdrawn_lot(mix) is none and blend.is_on_target(book.portions(mix), target)
}

// The mix is tasted and on target, and no saved blend has a claim on its sacks.
pub spec fn is_sound(book: Book, mix: Mix) -> Bool {
  book.target is some(target)
    and has_sacks_for(book, mix)
    and blend.matches(portions_of(book.lots, mix), target)
}
