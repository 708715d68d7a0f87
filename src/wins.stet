// What winning a lot at auction does to the book.
part of bids

// What became of a lot that she won. Any lot that isn't held is ordinary stock.
pub type Outcome =
  // It had a bid, and she kept to that.
  | held
  // It had a bid, and she paid more.
  | held_above_bid(bid: Price)
  // It had a bid, but she won only a share, and no blend with all of that was found to save money.
  | share_in_stock(bid: Price)
  // It had no bid.
  | in_stock
  // It had a part price, for fewer sacks than are now free.
  | in_stock_beyond_part(sacks: Sacks)

// What's promised of each outcome. `found` is the lot's estimate from before the win.
pub spec fn is_outcome_of(
  before: Book,
  after: Book,
  id: LotId,
  paid: Price,
  found: Estimate?,
  outcome: Outcome,
) -> Bool {
  is_stock = identical(after.trial, before.trial) and after.held.has(id) == before.held.has(id)
  some(:up_to(prices)) = found?.worth else return outcome is :in_stock and is_stock

  quote = prices.quote
  is_share = existing(after.lots, id) < existing(before.lots, id)
  free = existing(after.lots, id) - total_used(after.blends, id)
  is_held = is_held_in_trial(after, id)
  saves_money =
    is_cheaper(portions_of(after.lots, after.trial), portions_of(before.lots, prices.without))
  match outcome {
    // **A win at or under the bid pays.**
    :held => quote.is_whole and paid <= quote.price and is_held and saves_money
    // **A share is held only if its blend saves money,** whatever she paid.
    :held_above_bid(bid) =>
      quote.is_whole and bid == quote.price < paid and is_held and (saves_money or not is_share)
    :share_in_stock(bid) => quote.is_whole and bid == quote.price and is_share and is_stock
    :in_stock => not quote.is_whole and free <= quote.sacks and is_stock
    :in_stock_beyond_part(sacks) => not quote.is_whole and sacks == quote.sacks < free and is_stock
  }
}

// The lot is held, and the trial is on target, is within the free sacks and uses every held sack.
spec fn is_held_in_trial(book: Book, id: LotId) -> Bool {
  book.held.has(id) and is_sound(book, book.trial) and uses_held(book, book.trial, none)
}

// The lot gets the price that she paid and the sacks that she won.
pub fn win(edit book: Book, id: LotId, paid: Price, sacks: Sacks, found: Estimate?) -> Outcome {
  proved require book.lots.has(id) and sacks <= book.lots[id].sacks
  proved require if found is some(own) { own.lot == id and holds_for(book, own) }
  claim if succeeds { is_outcome_of(old book, book, id, paid, found, result) }

  // Whatever she paid, a win never makes a trial that's off target or needs sacks that she lacks.
  claim if succeeds {
    identical(book.trial, (old book).trial) or is_held_in_trial(book, id)
  }

  claim if succeeds {
    book.lots.get(id) == Lot { ..(old book).lots[id], price: paid, sacks }
      and identical(book.blends, (old book).blends)
      and book.target == (old book).target
      and every other: LotId {
        (other == id or book.lots.get(other) == (old book).lots.get(other))
          and (other == id or book.held.has(other) == (old book).held.has(other))
      }
  }

  spec before = book
  is_share = sacks < book.lot(id).sacks
  book.replace_lot(id, Lot { ..book.lot(id), price: paid, sacks })

  some(:up_to(prices)) = found?.worth else return :in_stock
  quote = prices.quote
  if not quote.is_whole {
    return if book.free(id) > quote.sacks { :in_stock_beyond_part(quote.sacks) } else { :in_stock }
  }

  bid = prices.offers[quote.at]
  mix = if is_share {
    blend_for_share(book, id, paid, prices.without) else return :share_in_stock(bid.price)
  } else {
    proof price_keeps_blend(before, book, id, paid, bid.mix)
    proof if paid <= bid.price {
      buying_keeps_saving(before, book, id, paid, bid, prices.without)
    }

    bid.mix
  }

  prove identical(portions_of(book.lots, prices.without), portions_of(before.lots, prices.without))
  book.hold(id)
  book.set_trial(mix)
  if paid > bid.price { :held_above_bid(bid.price) } else { :held }
}

// The bid's blend needs sacks that went to another buyer, so the share is valued again. Fewer sacks
// can be worth less, so a blend is passed over if it wouldn't save money at what she paid.
fn blend_for_share(book: Book, id: LotId, paid: Price, without: Mix) -> Mix? {
  proved require book.lots.get(id)?.price == paid and has_lots_of(book, without)
  claim if result is some(mix) {
    can_replace_trial(book, id, mix)
      and takes_all(book, mix, id)
      and is_cheaper(portions_of(book.lots, mix), portions_of(book.lots, without))
  }

  if book.free(id) == 0 { return none }  // Saved blends use all of the share.
  found = estimate(book, id) catch _ { panic("the whole lot was just valued") }
  :up_to(prices) = found.worth else return none
  mix = prices.offers[prices.quote.at].mix
  if not prices.quote.is_whole or not is_saving(book, id, paid, mix, without) { return none }
  mix
}

// A price has no part in a blend's taste.
proof fn price_keeps_blend(before: Book, after: Book, id: LotId, paid: Price, mix: Mix) {
  require has_lots_of(before, mix) and is_sound(before, mix)
  require before.lots.has(id) and after.lots.get(id) == Lot { ..before.lots[id], price: paid }
  require every other: LotId {
    other == id or after.lots.get(other) == before.lots.get(other)
  }

  require identical(after.blends, before.blends) and after.target == before.target
  claim is_sound(after, mix)

  if before.target is some(target) {
    blend.prices_have_no_taste(portions_of(after.lots, mix), portions_of(before.lots, mix), target)
  }
}

// A lower price only saves more.
proof fn buying_keeps_saving(
  before: Book,
  after: Book,
  id: LotId,
  paid: Price,
  offer: Offer,
  without: Mix,
) {
  require has_lots_of(before, offer.mix)
  require paid <= offer.price and saves_at(before, id, offer.price, offer.mix, without)
  require before.lots.has(id) and after.lots.get(id) == Lot { ..before.lots[id], price: paid }
  require every other: LotId {
    other == id or after.lots.get(other) == before.lots.get(other)
  }

  claim is_cheaper(portions_of(after.lots, offer.mix), portions_of(before.lots, without))

  spec bought = portions_of(after.lots, offer.mix)
  blend.lower_prices_cost_no_more(bought, bought_at(before, id, offer.price, offer.mix))
}
