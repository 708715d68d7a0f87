// The most that a lot is worth paying: the price above which a blend with it is no cheaper than the
// cheapest blend without it. Both have as many sacks as the trial, and use every other held lot.
// The lot's own price and hold are ignored.
part wins

import ./blend { Cost, Portion, is_cheaper }
import ./book {
  Book, LotId, Mix, existing, has_few_lots, has_lots_of, is_made_from, no_lot, portions_of,
  sacks_in, total_used, uses_held,
}
import ./cheapest { Found, best_use, cheapest_mix, is_blend_of, usual_work }
import ./supplies {
  Supply, Unready, are_from, can_make_on_target, is_sound, search_target, supplies, supply_of,
}
import ./tea { Lot, Price, Sacks, Usd, highest_price }

// A blend that uses the lot, and the highest price at which it saves money.
pub data Offer { mix: Mix, price: Price }

// The price that she's told to go by, which is that of the offer at `at`. Its blend uses `sacks` of
// the lot. It's the lot's `bid` if those are all of the free ones, and otherwise a `part` price.
pub data Quote { at: Size, price: Price, sacks: Sacks, is_whole: Bool }

pub data Prices {
  // The cheapest blend that was found without the lot, which each offer has to beat.
  without: Mix,
  // The first is the highest. Each of the others uses more of the lot, at a lower price.
  offers: List<Offer>,
  quote: Quote,
}

pub type Worth =
  | up_to(Prices)
  // It wouldn't save money even as a gift.
  | nothing
  // This blend uses it, and none was found without it, so there's no cost to compare with.
  | needed(Mix)
  // No blend on target was found, with it or without.
  | no_blend

// `is_complete` is false if a search was cut short, so that a price may be too high or too low.
pub data Estimate { lot: LotId, worth: Worth, is_complete: Bool }

pub fn estimate(book: Book, id: LotId, max_work: Int = usual_work) -> Estimate {
  proved require book.lots.has(id)
  claim never panics
  claim terminates
  claim if succeeds { result.lot == id and holds_for(book, result) }

  // The highest price is listed first.
  claim if succeeds and result.worth is :up_to(prices) {
    every offer in prices.offers { offer.price <= prices.offers[0].price }
  }

  claim succeeds
    == (book.target is not none
      and not book.trial.is_empty()
      and book.lots.get(id)?.taste is not none
      and total_used(book.blends, id) < existing(book.lots, id))

  target = search_target(book)
  if book.lot(id).taste is none { fail Unready.untasted }
  if book.free(id) == 0 { fail Unready.none_free }

  total = book.trial_size()
  others = supplies(book, target).filter(supply => supply.id != id)
  own = supply_of(book, id, 0, target) else panic("it's tasted, and has sacks free")
  gift = Supply { ..own, least: 0 }

  baseline = cheapest_mix(proof_only(book), others, total, book.trial, max_work)
  without = baseline.mix else {
    found = cheapest_mix(proof_only(book), others + [gift], total, Map(), max_work)
    is_complete = baseline.is_complete and found.is_complete
    mix = found.mix else return Estimate { lot: id, worth: :no_blend, is_complete }
    if not can_make_on_target(book, mix) { panic(failed_check) }
    if mix.has(id) {
      return Estimate { lot: id, worth: :needed(mix), is_complete }
    }

    // The first search was cut short, and this is a blend that it missed.
    mix
  }

  if without.has(id) or not can_make_on_target(book, without) { panic(failed_check) }
  prove every other, _ in without { book.lots.get(other)?.price is not none }
  cost = blend.cost(book.portions(without)) else panic(failed_check)
  uses = best_uses(proof_only(book), others, gift, total, cost, max_work)
  mixes = uses.filter_map(found => found.mix)

  offers = offers_for(book, id, mixes, without)
  is_complete = baseline.is_complete and uses.all(found => found.is_complete)
  if offers.is_empty() { return Estimate { lot: id, worth: :nothing, is_complete } }

  quote = quote_from(book, id, offers)
  Estimate { lot: id, worth: :up_to(Prices { without, offers, quote }), is_complete }
}

// She has to buy the lot whole, so a higher price for part of it is quoted only as a last resort.
fn quote_from(book: Book, id: LotId, offers: [Offer]) -> Quote {
  proved require book.lots.has(id) and offers.size > 0
  claim is_quote_from(book, id, offers, result)

  free = book.free(id)
  whole = offers.find_where(offer => sacks_in(offer.mix, id) == free)
  at = whole else 0
  Quote {
    at,
    price: offers[at].price,
    sacks: sacks_in(offers[at].mix, id),
    is_whole: whole is not none,
  }
}

// **She never overpays.** At a price that's quoted for a whole lot, a blend that leaves none of it
// over is on target and saves money.
pub proof fn whole_quote_is_safe(book: Book, found: Estimate) {
  require holds_for(book, found)
  claim if found.worth is :up_to(prices) and prices.quote.is_whole {
    any offer in prices.offers {
      takes_all(book, offer.mix, found.lot)
        and can_replace_trial(book, found.lot, offer.mix)
        and saves_at(book, found.lot, prices.quote.price, offer.mix, prices.without)
    }
  }
}

// No call gets as far as a panic with this, as `estimate` claims.
const failed_check = "the solver checks its answers exactly"

// The first sacks of a lot are worth the most, but she has to buy it whole. So this finds its
// best use when a blend must take all that it has room for, then a quarter fewer each time, and at
// last just one sack.
fn best_uses(
  book: ProofOnly<Book>,
  others: [Supply],
  lot: Supply,
  total: Size,
  without: Cost,
  max_work: Int,
) -> List<Found> {
  proved require are_from(book, others + [lot]) and lot.least == 0 and total > 0
  claim never panics
  claim terminates
  claim every found in result {
    if found.mix is some(mix) {
      is_blend_of(book, others + [lot], total, mix) and takes_from(mix, lot.id)
    }
  }

  room = max(total - others.sum(supply => supply.least), 0)
  most = min(lot.free, room)
  var quotas = List.filled_by(5, step => max((most * (4 - step)).ceil_div(4), 1))
  quotas.dedup()

  var uses = List<Found>()
  for least in quotas {
    start = uses.last()?.mix else Map()
    uses.push(best_use(book, others, lot, least, total, without, start, max_work / 2))
  }

  uses
}

// Prices the mixes, which use fewer and fewer sacks of the lot, and keeps each that raises the
// price.
fn offers_for(book: Book, id: LotId, mixes: [Mix], without: Mix) -> List<Offer> {
  proved require has_lots_of(book, without)
  proved require every mix in mixes {
    is_made_from(book.lots, mix)
      and is_sound(book, mix)
      and is_size_of_trial(book, mix)
      and takes_from(mix, id)
      and uses_held(book, mix, id)
  }

  claim every offer in result {
    is_made_from(book.lots, offer.mix)
      and is_sound(book, offer.mix)
      and uses_held(book, offer.mix, id)
      and is_top_price(book, id, offer, without)
  }

  claim every offer in result {
    is_size_of_trial(book, offer.mix)
      and takes_from(offer.mix, id)
      and offer.price <= result[0].price
  }

  var offers = List<Offer>()
  for mix in mixes {
    if not can_make_on_target(book, mix) { panic(failed_check) }
    price = top_price(book, id, mix, without) else continue
    if offers.first() is some(highest) and price <= highest.price { continue }
    offers.insert(0, Offer { mix, price })
  }

  offers
}

// None if the mix doesn't save money even when the lot is free.
fn top_price(book: Book, id: LotId, mix: Mix, without: Mix) -> Price? {
  proved require has_lots_of(book, mix) and has_lots_of(book, without)
  claim never panics
  claim terminates
  claim (result is none) == not saves_at(book, id, 0, mix, without)
  claim if result is some(price) { is_top_price(book, id, Offer { mix, price }, without) }

  if not is_saving(book, id, 0, mix, without) { return none }
  if is_saving(book, id, highest_price, mix, without) { return highest_price }

  var saving: Price = 0, too_dear: Price = highest_price
  while too_dear - saving > 0.01 {
    decreases too_dear.units - saving.units
    invariant saves_at(book, id, saving, mix, without)
    invariant not saves_at(book, id, too_dear, mix, without)

    middle: Price = Usd.units((saving.units + too_dear.units) / 2)
    if is_saving(book, id, middle, mix, without) { saving = middle } else { too_dear = middle }
  }

  saving
}

fn is_saving(book: Book, id: LotId, price: Price, mix: Mix, without: Mix) -> Bool {
  proved require has_lots_of(book, mix) and has_lots_of(book, without)
  claim never panics
  claim result == saves_at(book, id, price, mix, without)

  proof has_few_lots(book, mix)
  cost = blend.cost(portions_at(book, id, price, mix)) else return false
  cost_without = blend.cost(book.portions(without)) else return false
  cost.is_cheaper_than(cost_without)
}

// The mix as it would be if she bought the lot at this price.
pub fn portions_at(book: Book, id: LotId, price: Price, mix: Mix) -> List<Portion> {
  proved require has_lots_of(book, mix)
  claim never panics
  claim identical(result, bought_at(book, id, price, mix))
  claim result.size == mix.size
  claim every at, entry in mix.entry_list() {
    lot = book.lots.get(entry.key) else no_lot
    result[at].sacks == entry.value
      and result[at].lot.sack_kilos == lot.sack_kilos
      and result[at].lot.price == if entry.key == id { some(price) } else { lot.price }
  }

  mix.map((other, sacks) => {
    Portion {
      lot: if other == id { Lot { ..book.lot(id), price } } else { book.lot(other) },
      sacks,
    }
  })
}

// ## What's promised of an estimate

// The screen relies on this for as long as it shows the estimate.
pub spec fn holds_for(book: Book, estimate: Estimate) -> Bool {
  id = estimate.lot
  book.lots.has(id) and match estimate.worth {
    :up_to(prices) => are_prices_of(book, id, prices)
    :needed(mix) => can_replace_trial(book, id, mix) and takes_from(mix, id)
    :nothing | :no_blend => true
  }
}

// Each blend could replace the trial, and each price is the highest at which its blend saves money.
spec fn are_prices_of(book: Book, id: LotId, prices: Prices) -> Bool {
  can_replace_trial(book, id, prices.without)
    and not prices.without.has(id)
    and is_quote_from(book, id, prices.offers, prices.quote)
    and every offer in prices.offers {
      can_replace_trial(book, id, offer.mix)
        and takes_from(offer.mix, id)
        and is_top_price(book, id, offer, prices.without)
    }
}

// The quote is the first offer whose blend takes all of the lot, or else the first of them all.
spec fn is_quote_from(book: Book, id: LotId, offers: [Offer], quote: Quote) -> Bool {
  offers.get(quote.at) is some(quoted)
    and quote.price == quoted.price
    and quote.sacks == (quoted.mix.get(id) else 0)
    and if quote.is_whole {
      takes_all(book, quoted.mix, id)
        and every offer in offers[..quote.at] { not takes_all(book, offer.mix, id) }
    } else {
      quote.at == 0 and every offer in offers { not takes_all(book, offer.mix, id) }
    }
}

// A mix could list a lot with no sacks, so this says more than `has` does.
spec fn takes_from(mix: Mix, id: LotId) -> Bool { (mix.get(id) else 0) > 0 }

// With the saved blends, the mix uses every sack of the lot.
spec fn takes_all(book: Book, mix: Mix, id: LotId) -> Bool {
  (mix.get(id) else 0) + total_used(book.blends, id) == existing(book.lots, id)
}

// The mix is tasted, on target and within the free sacks. It has as many sacks as the trial, and
// leaves out no sack of another lot that's held.
spec fn can_replace_trial(book: Book, valued: LotId, mix: Mix) -> Bool {
  is_made_from(book.lots, mix)
    and is_sound(book, mix)
    and is_size_of_trial(book, mix)
    and uses_held(book, mix, valued)
}

spec fn is_size_of_trial(book: Book, mix: Mix) -> Bool {
  mix.values().sum() == book.trial.values().sum()
}

spec fn bought_at(book: Book, id: LotId, price: Price, mix: Mix) -> [Portion] {
  mix.entry_list().map(entry => {
    lot = book.lots.get(entry.key) else no_lot
    Portion { lot: if entry.key == id { Lot { ..lot, price } } else { lot }, sacks: entry.value }
  })
}

spec fn saves_at(book: Book, id: LotId, price: Price, mix: Mix, without: Mix) -> Bool {
  is_cheaper(bought_at(book, id, price, mix), portions_of(book.lots, without))
}

// The blend saves money at the offer's price, and wouldn't at a cent more.
spec fn is_top_price(book: Book, id: LotId, offer: Offer, without: Mix) -> Bool {
  saves_at(book, id, offer.price, offer.mix, without)
    and (offer.price == highest_price
      or not saves_at(book, id, offer.price + 0.01, offer.mix, without))
}
