// A slow, plain model of small books, to compare the searches with. It's written from SPEC.md,
// tries every blend, and calls nothing that measures one.
import random
import ./book { Book, LotId, Mix }
import ./tea { Lot, Price, Range, Target, Taste, Tenths, Usd }

// A book of a few lots, some untasted, unpriced or partly in a saved blend, with a trial of any
// kind. Half of them use so few values that there are many ties.
pub fn small_book(seed: Int) -> Book {
  var rng = random.new(u64(seed)), book = Book.new()
  grain = if seed % 2 == 0 { 1 } else { 10 }
  for at in 0..3 + rng.below(4) {
    taste = Taste {
      color: score(edit rng, grain),
      briskness: score(edit rng, grain),
      body: score(edit rng, grain),
    }

    price = Usd.units(200 + rng.below(200 / (5 * grain - 4)) * (5 * grain - 4))
    id = book.add_lot(Lot {
      name: "Lot {at}",
      price: if rng.below(10) == 0 { none } else { price },
      sacks: 2 + rng.below(6),
      sack_kilos: 50 + rng.below(30 / grain) * grain,
      taste: if rng.below(10) == 0 { none } else { taste },
    })

    if rng.below(4) == 0 { book.set_trial_sacks(id, 1 + rng.below(2)) }
  }

  if not book.trial.is_empty() { book.save_trial("Last week") }

  ids = book.lots.keys()
  for _ in 0..3 {
    book.set_trial_sacks(ids[rng.below(ids.size)], 1 + rng.below(3))
  }

  book.target = Target { color: range(edit rng), briskness: range(edit rng), body: range(edit rng) }
  book
}

// The same book with a lot or two held, where they can be. Half of the trials use every held sack,
// and the rest are larger than they were, so that there's often room for those.
pub fn book_with_holds(seed: Int) -> Book {
  var rng = random.new(u64(seed) + 1_000_000), book = small_book(seed)
  ids = book.lots.keys()
  for _ in 0..1 + rng.below(2) {
    id = ids[rng.below(ids.size)]
    if book.lots[id].price is none or book.lots[id].taste is none { continue }
    book.hold(id)
    if seed % 4 < 2 { book.set_trial_sacks(id, book.free(id)) }
  }

  if seed % 4 >= 2 { book.set_trial_sacks(ids[rng.below(ids.size)], 4) }
  book
}

pub type Holds = no_holds | some_holds

pub fn Holds.book(self, seed: Int) -> Book {
  match self {
    :no_holds => small_book(seed)
    :some_holds => book_with_holds(seed)
  }
}

// The same book, but the first lot has no price, and so no hold.
pub fn with_first_lot_at_auction(take book: Book) -> Book {
  book.replace_lot(LotId(0), Lot { ..book.lot(LotId(0)), price: none })
  book
}

fn score(edit rng: random.Rng, grain: Int) -> Tenths {
  Tenths.units(40 + rng.below(40 / grain + 1) * grain)
}

fn range(edit rng: random.Rng) -> Range {
  Range { low: Tenths.units(60 - 5 * rng.below(4)), high: Tenths.units(60 + 5 * rng.below(4)) }
}

// Every mix that has as many sacks as the trial, whether or not it could be made.
pub fn all_mixes(book: Book) -> List<Mix> { mixes(book.lots.keys(), book.trial.values().sum()) }

fn mixes(ids: [LotId], sacks: Int) -> List<Mix> {
  if sacks == 0 { return [Map()] }
  first = ids.first() else return []
  var found = mixes(ids[1..], sacks)
  for taken in 1..=sacks {
    for rest in mixes(ids[1..], sacks - taken) {
      var mix = copy rest
      mix[first] = taken
      found.push(mix)
    }
  }

  found
}

// A lot for each sack.
fn sacks_of(book: Book, mix: Mix) -> List<Lot> {
  mix.entry_list().flat_map(entry => List.filled(entry.value, book.lots[entry.key]))
}

// Whether the mix is priced, tasted, free to use and on target, and leaves no held sack over.
pub fn is_good(book: Book, mix: Mix) -> Bool {
  for id in book.held {
    used = book.blends.sum(saved => saved.mix.get(id) else 0) + (mix.get(id) else 0)
    if used < book.lots[id].sacks { return false }
  }

  for id, sacks in mix {
    if book.lots[id].price is none { return false }
    if sacks + book.blends.sum(saved => saved.mix.get(id) else 0) > book.lots[id].sacks {
      return false
    }
  }

  target = book.target else return false
  var kilos = 0, color = 0, briskness = 0, body = 0
  for sack in sacks_of(book, mix) {
    taste = sack.taste else return false
    kilos += sack.sack_kilos
    color += sack.sack_kilos * taste.color.units
    briskness += sack.sack_kilos * taste.briskness.units
    body += sack.sack_kilos * taste.body.units
  }

  [(color, target.color), (briskness, target.briskness), (body, target.body)].all(
    ((sum, range)) => {
      F64(range.low.units) <= F64(sum) / F64(kilos) <= F64(range.high.units)
    }
  )
}

// The sums are small, so equal fractions give equal floats and unequal ones don't.
pub fn cents_a_kilo(book: Book, mix: Mix) -> F64 {
  sacks = sacks_of(book, mix)
  cents = sacks.sum(sack => sack.sack_kilos * (sack.price else panic("it's priced")).units)
  F64(cents) / F64(sacks.sum(sack => sack.sack_kilos))
}

pub fn lowest_cost(book: Book, choices: [Mix]) -> F64? {
  choices.map(mix => cents_a_kilo(book, mix)).min_by(cost => cost)
}

// Whether she saves money by buying the lot at this price: some good blend with `least` or more of
// its sacks is cheaper than every good blend without it.
pub fn saves_money(book: Book, id: LotId, price: Price, least: Int) -> Bool {
  var bought = copy book
  bought.release(id)
  bought.replace_lot(id, Lot { ..book.lot(id), price })
  good = all_mixes(bought).filter(mix => is_good(bought, mix))
  with_it = lowest_cost(bought, good.filter(mix => (mix.get(id) else 0) >= least)) else return false
  without = lowest_cost(bought, good.filter(mix => not mix.has(id))) else return false
  with_it < without
}

// A book that's hard on floats, and a blend that's known to be good in it. The target is as narrow
// as it can be around that blend, and the scores are either far apart or nearly the same. The blend
// has some of the first lot, and the trial is all of that lot.
pub fn book_around_blend(seed: Int) -> (Book, Mix) {
  var rng = random.new(u64(seed)), book = Book.new(), known: Mix = Map()
  for at in 0..4 + rng.below(4) {
    sacks = rng.below(2) * rng.below(9) + if at == 0 { 1 } else { 0 }
    id = book.add_lot(Lot {
      name: "Lot {at}",
      price: Usd.units(180 + 10 * rng.below(18)),
      sacks: if rng.below(2) == 0 { max(sacks, 1) } else { 40 },
      sack_kilos: if seed % 2 == 0 { 60 } else { [1, 2, 60, 998, 999][rng.below(5)] },
      taste: Taste {
        color: awkward_score(edit rng),
        briskness: awkward_score(edit rng),
        body: awkward_score(edit rng),
      },
    })

    if sacks > 0 { known[id] = sacks }
  }

  sacks = sacks_of(book, known)
  book.target = Target {
    color: range_around(sacks, taste => taste.color),
    briskness: range_around(sacks, taste => taste.briskness),
    body: range_around(sacks, taste => taste.body),
  }

  book.set_trial_sacks(LotId(0), sacks.size)
  (book, known)
}

fn awkward_score(edit rng: random.Rng) -> Tenths {
  Tenths.units([0, 1, 499, 500, 501, 999, 1000][rng.below(7)])
}

fn range_around(sacks: [Lot], score_of: fn(Taste) -> Tenths) -> Range {
  kilos = sacks.sum(sack => sack.sack_kilos)
  points = sacks.sum(sack => sack.sack_kilos * score_of(sack.taste else panic("it's tasted")).units)
  Range { low: Tenths.units(points.floor_div(kilos)), high: Tenths.units(points.ceil_div(kilos)) }
}
