import ./model { Holds, all_mixes, book_around_blend, cents_a_kilo, is_good, lowest_cost }
import ./samples { book_of, lot, target }
import ./tea { Lot, Range, Taste, Tenths, Usd }

fn recipes(book: Book) -> List<List<Int>> {
  suggest(book).mixes.map(mix => book.lots.keys().map(id => sacks_in(mix, id)))
}

test "a cheaper lot is swapped in up to the edge of the range" {
  expect recipes(book_of([lot("Fine", 3.00, 8.0), lot("Plain", 2.00, 4.0)])) == [[5, 5]]
}

test "a lot that's untasted or still to be auctioned isn't suggested" {
  lots = [lot("Fine", 3.00, 8.0), lot("Untasted", 0.01, none), lot("Coming", none, 7.0)]
  expect recipes(book_of(lots)).is_empty()
}

test "sacks that are in a saved blend aren't suggested" {
  var book = book_of([lot("Fine", 3.00, 8.0), lot("Plain", 2.00, 4.0)])
  book.set_trial_sacks(LotId(1), 18)
  book.save_trial("Last week")
  book.set_trial_sacks(LotId(0), 10)
  expect recipes(book) == [[8, 2]]
}

test "a lighter sack at a higher price is no saving, and nor is an equal price" {
  lots = [lot("Fine", 3.00, 7.0), lot("Light", 3.01, 7.0, sack_kilos: 30), lot("Same", 3.00, 7.0)]
  expect recipes(book_of(lots)).is_empty()
}

test "a trial that misses is mended as cheaply as it can be" {
  expect recipes(book_of([lot("Plain", 2.00, 4.0), lot("Fine", 3.00, 8.0)])) == [[5, 5]]
  expect recipes(book_of([lot("Untasted", 2.00, none), lot("Fine", 3.00, 8.0)])) == [[0, 10]]
  expect recipes(book_of([lot("Few", 2.00, 7.0, sacks: 7), lot("Fine", 3.00, 8.0)])) == [[7, 3]]
}

test "two lots are swapped in together if neither would do alone" {
  var book = book_of([lot("Even", 3.00, 6.0), lot("Strong", 2.90, 8.0), lot("Weak", 2.00, 4.0)])
  book.target = target(6.0, 6.0)
  expect recipes(book) == [[0, 5, 5]]
}

test "a search that's cut short says so, and still has the simple swaps" {
  found = suggest(book_of([lot("Fine", 3.00, 8.0), lot("Plain", 2.00, 4.0)]), max_work: 0)
  expect found.mixes.size == 1 and not found.is_complete
}

test "a search that can't try every pair of lots says so, and still has the cheapest blend" {
  var book = book_of([lot("Fine", 3.00, 7.0), lot("Good", 2.50, 7.0), lot("Plain", 2.00, 7.0)])
  book.set_trial_sacks(LotId(1), 10)
  (some_pairs, every_pair) = (suggest(book, max_pairs: 3), suggest(book, max_pairs: 6))
  expect every_pair.is_complete and every_pair.mixes.size == 4
  expect not some_pairs.is_complete and some_pairs.mixes == every_pair.mixes.first_items(3)
}

test "a held lot is brought in whole at any cost, and isn't swapped out" {
  var book = book_of([lot("Even", 2.50, 6.0), lot("Dear", 9.00, 7.0, sacks: 4)])
  book.hold(LotId(1))
  expect recipes(book) == [[6, 4]]

  book.set_trial(suggest(book).mixes[0])
  expect recipes(book).is_empty()
}

test "held sacks may fill the blend, but there's none if they don't fit" {
  (first, second, fits) = each((6, 4, true), (6, 5, false), (11, 0, false), (9999, 9999, false))
  var book =
    book_of([lot("Even", 2.50, 6.0), lot("A", 3.00, 7.0, first), lot("B", 3.00, 7.0, second)])
  for id in [LotId(1), LotId(2)] { book.hold(id) }
  expect suggest(book).is_complete and suggest(book).mixes.size == if fits { 1 } else { 0 }
}

test "a search needs a target and a trial" {
  var book = Book.new()
  expect suggest(book) fails :no_target
  book.target = target(6.0, 8.0)
  expect suggest(book) fails :no_trial
}

fn changed_lots(book: Book, mix: Mix) -> Int {
  book.lots.count((id, _) => mix.get(id) != book.trial.get(id))
}

// The mixes that the model would accept as swaps.
fn model_swaps(book: Book) -> List<Mix> {
  all_mixes(book).filter(mix => {
    is_good(book, mix)
      and (not is_good(book, book.trial)
        or cents_a_kilo(book, mix) < cents_a_kilo(book, book.trial))
  })
}

test "the suggestions agree with trying every blend" {
  set_time_limit(120s)
  holds = each(Holds.all)
  var books_with_swaps = 0
  for seed in 0..400 {
    book = holds.book(seed)
    (allowed, suggested) = (model_swaps(book), suggest(book).mixes)
    expect suggest(book).is_complete
    expect suggested.all(mix => allowed.has(mix))

    costs = suggested.map(mix => cents_a_kilo(book, mix))
    expect costs == costs.sorted_by(cost => cost)
    expect lowest_cost(book, suggested) == lowest_cost(book, allowed)
    expect lowest_cost(book, suggested.filter(mix => changed_lots(book, mix) == 2))
      == lowest_cost(book, allowed.filter(mix => changed_lots(book, mix) == 2))
    if not suggested.is_empty() { books_with_swaps += 1 }
  }

  expect books_with_swaps > 80
}

test "a search that's cut short at any point says so, or else has missed nothing" {
  set_time_limit(120s)
  holds = each(Holds.all)
  var complete = 0, missed = 0
  for seed in 0..200 {
    book = holds.book(seed)
    (allowed, full) = (model_swaps(book), suggest(book))
    for max_work in [0, 300, 700, 1500] {
      found = suggest(book, max_work)
      expect found.mixes.all(mix => allowed.has(mix))
      if found.is_complete {
        expect found == full
        complete += 1
      } else if found.mixes != full.mixes {
        missed += 1
      }
    }
  }

  expect complete > 50 and missed > 50
}

test "the only blend on target is found, though it's on the very edge of a range" {
  var book = Book.new()
  for at, (price, sacks, color, briskness, body) in [
    (300, 40, 501, 1000, 499),
    (190, 4, 1, 501, 499),
    (320, 1, 999, 499, 500),
    (240, 1, 999, 500, 1000),
    (310, 2, 500, 499, 1),
    (210, 1, 499, 499, 0),
  ] {
    taste = Taste {
      color: Tenths.units(color),
      briskness: Tenths.units(briskness),
      body: Tenths.units(body),
    }

    _ = book.add_lot(Lot { ..lot("Lot {at}", Usd.units(price), none, sacks), taste })
  }

  book.target = Target {
    color: Range { low: 21.5, high: 21.5 },
    briskness: Range { low: 57.1, high: 57.2 },
    body: Range { low: 35.6, high: 35.7 },
  }

  book.set_trial_sacks(LotId(0), 7)
  expect recipes(book) == [[1, 4, 0, 0, 2, 0]] and suggest(book).is_complete
}

test "a search that says it's complete does as well as a blend that's known to be good" {
  set_time_limit(120s)
  var complete = 0
  for seed in 0..20_000 {
    (book, known) = book_around_blend(seed)
    found = suggest(book)
    if not found.is_complete { continue }

    best = found.mixes.first() else book.trial
    expect is_good(book, best) and cents_a_kilo(book, best) <= cents_a_kilo(book, known)
    complete += 1
  }

  expect complete > 19_990
}
