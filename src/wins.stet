// What winning a lot at auction does to the book.
part of bids

// The lot gets the price that she paid and the sacks that she won. If it had a bid for all of its
// sacks, that bid's price is returned, the lot is held and a blend with it becomes the trial. But a
// share is left as ordinary stock unless it has a blend of its own that saves money.
pub fn win(edit book: Book, id: LotId, paid: Price, sacks: Sacks, found: Estimate?) -> Price? {
  proved require book.lots.has(id) and sacks <= book.lots[id].sacks
  proved require if found is some(own) { own.lot == id and holds_for(book, own) }
  claim if succeeds and found is some(own) {
    is_safe_win(old book, book, own, paid) or is_share_in_stock(old book, book, id)
  }

  claim if succeeds { is_safe_share(old book, book, id, found) }

  // Whatever she paid, a win never makes a trial that's off target or needs sacks that she lacks.
  claim if succeeds {
    identical(book.trial, (old book).trial)
      or (book.held.has(id) and is_sound(book, book.trial) and uses_held(book, book.trial, none))
  }

  claim if succeeds {
    book.lots.get(id) == Lot { ..(old book).lots[id], price: paid, sacks }
      and identical(book.blends, (old book).blends)
      and book.target == (old book).target
      and every other: LotId {
        (other == id or book.lots.get(other) == (old book).lots.get(other))
          and (other == id or book.held.has(other) == (old book).held.has(other))
      }
  }

  spec before = book
  is_share = sacks < book.lot(id).sacks
  bid = whole_bid(found)
  book.replace_lot(id, Lot { ..book.lot(id), price: paid, sacks })
  taken = try bid
  if is_share {
    :up_to(prices) = (try found).worth else panic("only such an estimate has a bid")
    without = prices.without
    hold_share(edit book, id, paid, without)
    prove identical(portions_of(book.lots, without), portions_of(before.lots, without))
    return taken.price
  }

  prove takes_all(before, taken.mix, id) and uses_held(before, taken.mix, id)
  prove every other: LotId { existing(book.lots, other) == existing(before.lots, other) }
  book.hold(id)
  book.set_trial(taken.mix)
  prove uses_held(book, taken.mix, none)
  prove uses_held(book, book.trial, none)
  proof price_keeps_blend(before, book, id, paid, taken.mix)
  proof if found?.worth is some(:up_to(prices)) and paid <= taken.price {
    buying_keeps_saving(before, book, id, paid, taken, prices.without)
  }

  taken.price
}

// The bid's blend needs sacks that went to another buyer, so the share is valued again. Fewer sacks
// can be worth less, so a blend is passed over if it wouldn't save money at what she paid.
fn hold_share(edit book: Book, id: LotId, paid: Price, without: Mix) {
  proved require book.lots.get(id)?.price == paid and has_lots_of(book, without)
  claim identical(book.lots, (old book).lots)
    and identical(book.blends, (old book).blends)
    and book.target == (old book).target
  claim every other: LotId {
    other == id or book.held.has(other) == (old book).held.has(other)
  }

  claim identical(book, old book)
    or (book.held.has(id)
      and is_sound(book, book.trial)
      and uses_held(book, book.trial, none)
      and is_cheaper(portions_of(book.lots, book.trial), portions_of(book.lots, without)))

  if book.free(id) == 0 { return }  // Saved blends use all of the share.
  found = estimate(book, id) catch _ { panic("the whole lot was just valued") }
  own = whole_bid(found) else return
  if not is_saving(book, id, paid, own.mix, without) { return }
  spec before = book
  book.hold(id)
  book.set_trial(own.mix)
  proof price_keeps_blend(before, book, id, paid, own.mix)
  proof buying_keeps_saving(before, book, id, paid, Offer { mix: own.mix, price: paid }, without)
}

// She won only some of the sacks, and the trial and the holds gained nothing.
pub spec fn is_share_in_stock(before: Book, after: Book, id: LotId) -> Bool {
  existing(after.lots, id) < existing(before.lots, id)
    and identical(after.trial, before.trial)
    and (before.held.has(id) or not after.held.has(id))
}

// **A share is held only if its blend saves money,** whatever she paid.
pub spec fn is_safe_share(before: Book, after: Book, id: LotId, found: Estimate?) -> Bool {
  existing(after.lots, id) == existing(before.lots, id)
    or is_share_in_stock(before, after, id)
    or (found?.worth is some(:up_to(prices))
      and is_held_at_a_saving(before, after, id, prices.without))
}

// **A win at or under the bid pays.**
pub spec fn is_safe_win(before: Book, after: Book, found: Estimate, paid: Price) -> Bool {
  :up_to(prices) = found.worth else return true
  bid = prices.offers.first_where(each => takes_all(before, each.mix, found.lot)) else return true
  paid > bid.price or is_held_at_a_saving(before, after, found.lot, prices.without)
}

// The lot is held, and the trial is on target, uses every held sack and is cheaper by the kilo than
// the best blend that was found without the lot.
spec fn is_held_at_a_saving(before: Book, after: Book, id: LotId, without: Mix) -> Bool {
  after.held.has(id)
    and is_sound(after, after.trial)
    and uses_held(after, after.trial, none)
    and is_cheaper(portions_of(after.lots, after.trial), portions_of(before.lots, without))
}

// The bid that's quoted for the whole lot, if one is.
fn whole_bid(found: Estimate?) -> Offer? {
  :up_to(prices) = (try found).worth else return none
  if prices.quote.is_whole { prices.offers[prices.quote.at] } else { none }
}

// A price has no part in a blend's taste.
proof fn price_keeps_blend(before: Book, after: Book, id: LotId, paid: Price, mix: Mix) {
  require has_lots_of(before, mix) and is_sound(before, mix)
  require before.lots.has(id) and after.lots.get(id) == Lot { ..before.lots[id], price: paid }
  require every other: LotId {
    other == id or after.lots.get(other) == before.lots.get(other)
  }

  require identical(after.blends, before.blends) and after.target == before.target
  require after.trial.entry_list() == mix.entry_list()
  claim is_sound(after, after.trial)

  if before.target is some(target) {
    blend.prices_have_no_taste(
      portions_of(after.lots, after.trial),
      portions_of(before.lots, mix),
      target,
    )
  }
}

// A lower price only saves more.
proof fn buying_keeps_saving(
  before: Book,
  after: Book,
  id: LotId,
  paid: Price,
  offer: Offer,
  without: Mix,
) {
  require has_lots_of(before, offer.mix)
  require paid <= offer.price and saves_at(before, id, offer.price, offer.mix, without)
  require before.lots.has(id) and after.lots.get(id) == Lot { ..before.lots[id], price: paid }
  require every other: LotId {
    other == id or after.lots.get(other) == before.lots.get(other)
  }

  require after.trial.entry_list() == offer.mix.entry_list()
  claim is_cheaper(portions_of(after.lots, after.trial), portions_of(before.lots, without))

  spec bought = portions_of(after.lots, after.trial)
  blend.lower_prices_cost_no_more(bought, bought_at(before, id, offer.price, offer.mix))
}
