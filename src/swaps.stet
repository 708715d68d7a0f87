// The search for cheaper swaps. A swap keeps the trial's number of sacks.
import ./blend { Cost, is_cheaper, is_priced, sack_count }
import ./book {
  Book, LotId, Mix, has_few_lots, has_lots_of, portions_of, sacks_in, set_sacks, uses_held,
}
import ./cheapest { cheapest_mix, usual_work }
import ./supplies {
  Supply, are_from, can_make_on_target, is_sound, limit_count, max_margin, max_sack_cents,
  search_target, supplies, supply_of,
}
import ./tea { Target, max_lots }

// With the cheapest blend of all, that's as many as the dialog shows at once.
const max_simple_swaps = 7

// This many pairs of lots take about a quarter of a second to try.
const usual_pairs = 2_000_000

// `is_complete` is false if the search was cut short, so that it may have missed a cheaper blend.
pub data Suggestions { mixes: List<Mix>, is_complete: Bool }

// Returns what the trial could become, the cheapest by the kilo first. If the trial is good as it
// is, they're all cheaper. If it isn't, they're the cheapest ways to mend it.
pub fn suggest(
  book: Book,
  max_work: Int = usual_work,
  max_pairs: Size = usual_pairs,
) -> Suggestions {
  claim never panics
  claim terminates
  claim fails == (book.target is none or book.trial.is_empty())
  claim if succeeds {
    every mix in result.mixes { is_suggestion(book, mix) }
  }

  // That includes these two rules of SPEC.md. Its other rule is a claim on Book.
  // **A suggested swap keeps every weight-averaged score within its range.**
  claim if succeeds {
    every mix in result.mixes {
      book.target is some(target) and blend.matches(portions_of(book.lots, mix), target)
    }
  }

  // **A lot that hasn't been tasted is never suggested.**
  claim if succeeds {
    every mix in result.mixes {
      every id, _ in mix { book.lots.get(id) is some(lot) and lot.taste is not none }
    }
  }

  target = search_target(book)
  on_hand = supplies(book, target)
  simple = simple_swaps(book, target, on_hand, max_pairs)
  var proposals = simple.mixes

  // The cheapest blend of all may change many lots at once.
  start = proposals.first_where(mix => is_worth_suggesting(book, mix)) else book.trial
  found = cheapest_mix(proof_only(book), on_hand, book.trial_size(), start, max_work)
  if found.mix is some(mix) and not proposals.has(mix) { proposals.insert(0, mix) }

  var mixes = List<Mix>()
  for mix in proposals {
    invariant every kept in mixes { is_suggestion(book, kept) }

    if is_worth_suggesting(book, mix) { mixes.push(mix) }
  }

  Suggestions { mixes, is_complete: simple.is_complete and found.is_complete }
}

fn is_worth_suggesting(book: Book, mix: Mix) -> Bool {
  proved require has_lots_of(book, mix)
  claim never panics
  claim result == is_suggestion(book, mix)

  (before, after) = (book.portions(book.trial), book.portions(mix))
  cost = blend.cost(after) else return false
  if sack_count(after) != sack_count(before) or needs_mending(book, mix) { return false }

  cost_before = blend.cost(before) else return true
  cost.is_cheaper_than(cost_before) or needs_mending(book, book.trial)
}

pub fn needs_mending(book: Book, mix: Mix) -> Bool {
  proved require has_lots_of(book, mix)
  claim never panics
  claim result != (is_sound(book, mix) and uses_held(book, mix, none))

  not can_make_on_target(book, mix) or book.held_left_out(mix) > 0
}

// The mix is tasted, on target and within the free sacks, leaves no held sack out, and is fair.
pub spec fn is_suggestion(book: Book, mix: Mix) -> Bool {
  has_lots_of(book, mix)
    and is_sound(book, mix)
    and uses_held(book, mix, none)
    and is_fair_swap(book, mix)
}

// The mix is priced and has as many sacks as the trial. If that was good already, it's cheaper.
spec fn is_fair_swap(book: Book, mix: Mix) -> Bool {
  opaque
  (before, after) = (portions_of(book.lots, book.trial), portions_of(book.lots, mix))
  is_good_already =
    is_sound(book, book.trial) and uses_held(book, book.trial, none) and is_priced(before)
  is_priced(after)
    and after.sum(portion => portion.sacks) == before.sum(portion => portion.sacks)
    and (is_cheaper(after, before) or not is_good_already)
}

// ## Sacks of one lot for as many of another

data Totals { cents: Int = 0, kilos: Int = 0, margins: [Int; limit_count] = [0; limit_count] }

fn Totals.add(edit self, supply: Supply, sacks: Int) {
  @cents += sacks * supply.sack_cents
  @kilos += sacks * supply.sack_kilos
  for limit in 0..limit_count { @margins[limit] += sacks * supply.margins[limit] }
}

// These are no larger than the totals of so many lots could be.
spec fn are_within(totals: Totals, lots: Int) -> Bool {
  most = lots * 9999
  0 <= totals.cents <= most * max_sack_cents
    and 0 <= totals.kilos <= most * 999
    and every limit in 0..limit_count {
      -most * max_margin <= totals.margins[limit] <= most * max_margin
    }
}

// These totals include the trial's sacks of this supply, and can't overflow in an exchange.
spec fn can_give(trial: Mix, totals: Totals, from: Supply) -> Bool {
  are_within(totals, max_lots) and sacks_in(trial, from.id) * from.sack_kilos <= totals.kilos
}

data Exchange { from: LotId, to: LotId, sacks: Int, cost: Cost }

// The trial has the sacks to give, and room for those that it gets.
spec fn fits(exchange: Exchange, trial: Mix) -> Bool {
  0 < exchange.sacks <= sacks_in(trial, exchange.from)
    and sacks_in(trial, exchange.to) + exchange.sacks <= 9999
}

// Tries pairs of lots, up to about `max_pairs`, and returns the cheapest few that land on target.
fn simple_swaps(book: Book, target: Target, on_hand: [Supply], max_pairs: Size) -> Suggestions {
  proved require book.target == target and are_from(book, on_hand)
  claim never panics
  claim every mix in result.mixes { has_lots_of(book, mix) }

  trial = book.trial
  proof has_few_lots(book, trial)

  in_trial = trial.map((id, _) => supply_in_trial(book, id, target))

  prove every supply in in_trial { book.lots.has(supply.id) }

  var totals = Totals {}
  for at, supply in in_trial {
    invariant are_within(totals, at)
    invariant every done in 0..at {
      sacks_in(trial, in_trial[done].id) * in_trial[done].sack_kilos <= totals.kilos
    }

    totals.add(supply, sacks_in(trial, supply.id))
  }

  overdrawn = in_trial.filter(supply => sacks_in(trial, supply.id) > supply.free)
  left_out = on_hand.filter(supply => sacks_in(trial, supply.id) < supply.least)
  var found = List<Exchange>(), pairs = 0, is_complete = true
  for from in in_trial {
    invariant every exchange in found {
      book.lots.has(exchange.from) and book.lots.has(exchange.to) and fits(exchange, trial)
    }

    if overdrawn.any(other => other.id != from.id) { continue }
    if pairs >= max_pairs {
      is_complete = false
      break
    }

    pairs += on_hand.size
    for to in on_hand {
      if left_out.any(other => other.id != to.id) { continue }
      if best_exchange(trial, totals, from, to) is some(exchange) { found.push(exchange) }
    }

    found.sort_with((a, b) => a.cost.is_cheaper_than(b.cost))
    found.truncate(max_simple_swaps)
  }

  Suggestions { mixes: found.map(exchange => exchange.applied_to(trial)), is_complete }
}

// A lot that can't be used has no sacks to give, so it has to be swapped out whole.
fn supply_in_trial(book: Book, id: LotId, target: Target) -> Supply {
  proved require book.target == target and book.lots.has(id)
  claim never panics
  claim result.id == id

  if book.lot(id).price is some(price) and supply_of(book, id, price, target) is some(supply) {
    return supply
  }

  Supply { id, least: 0, free: 0, sack_kilos: 0, sack_cents: 0, margins: [0; limit_count] }
}

fn best_exchange(trial: Mix, totals: Totals, from: Supply, to: Supply) -> Exchange? {
  proved require can_give(trial, totals, from) and to.sack_kilos > 0
  claim never panics
  claim if result is some(found) {
    found.from == from.id and found.to == to.id and fits(found, trial)
  }

  if from.id == to.id { return none }

  (giver_has, taker_has) = (sacks_in(trial, from.id), sacks_in(trial, to.id))
  var least = max(max(giver_has - from.free, to.least - taker_has), 1)
  var most = min(giver_has - from.least, to.free - taker_has)

  // Each sack that's exchanged moves a margin by the same step, so each limit bounds their number.
  for limit, margin in totals.margins {
    step = to.margins[limit] - from.margins[limit]
    if step > 0 { least = max(least, (-margin).ceil_div(step)) }
    if step < 0 { most = min(most, margin.floor_div(-step)) }
    if step == 0 and margin < 0 { return none }
  }

  if least > most { return none }

  // The cost of a kilo only rises or only falls as more are exchanged, so the best is at one end.
  (small, large) = (exchange_of(least, totals, from, to), exchange_of(most, totals, from, to))
  if large.cost.is_cheaper_than(small.cost) { large } else { small }
}

fn exchange_of(sacks: Int, totals: Totals, from: Supply, to: Supply) -> Exchange {
  var after = totals
  after.add(from, -sacks)
  after.add(to, sacks)
  Exchange {
    from: from.id,
    to: to.id,
    sacks,
    cost: Cost { cents: after.cents, kilos: after.kilos },
  }
}

fn Exchange.applied_to(self, trial: Mix) -> Mix {
  proved require fits(self, trial)
  claim never panics
  claim every id, _ in result { trial.has(id) or id == @from or id == @to }

  var mix = copy trial
  set_sacks(edit mix, @from, sacks_in(trial, @from) - @sacks)
  set_sacks(edit mix, @to, sacks_in(trial, @to) + @sacks)
  mix
}
