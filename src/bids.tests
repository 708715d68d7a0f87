import ./model { Holds, all_mixes, book_around_blend, is_good, lowest_cost, small_book }
import ./samples { ash, book_of, cedar, fine, lot }

fn worth_of_last(lots: [Lot]) -> Worth { estimate(book_of(lots), LotId(lots.size - 1)).worth }

// The sacks of the last lot in each offer, and its price.
fn offers_for_last(lots: [Lot]) -> List<(Int, Usd)> {
  :up_to(prices) = worth_of_last(lots) else return []
  prices.offers.map(
    offer => (Int(sacks_in(offer.mix, LotId(lots.size - 1))), Usd.units(offer.price.units))
  )
}

fn in_stock() -> List<Lot> { [lot("Fine", 3.00, 8.0), lot("Plain", 2.00, 4.0)] }

test "a lot is compared with the best blend without it, and not with the trial" {
  // The trial costs 3.00, but half of each lot in stock makes the same tea as this one for 2.50.
  expect offers_for_last(in_stock() + [lot("New", none, 6.0)]) == [(10, 2.49)]
  expect offers_for_last(in_stock() + [lot("Bought", 9.00, 6.0)]) == [(10, 2.49)]
}

test "a strong lot is worth more than the blend, but less so the more of it is used" {
  // Four sacks carry six of Plain, and 4 × 3.25 + 6 × 2.00 is the 25.00 that ten sacks cost now.
  offers = offers_for_last(in_stock() + [lot("New", none, 9.0)])
  expect offers == [(4, 3.24), (5, 2.99), (8, 2.62)]
}

test "a lot may be worth nothing, be needed, or not be enough" {
  expect worth_of_last([lot("Edge", 3.00, 6.0), lot("New", none, 4.0)]) is :nothing
  expect worth_of_last([lot("Plain", 2.00, 4.0), lot("New", none, 8.0)]) is :needed(_)
  expect worth_of_last([lot("Plain", 2.00, 4.0), lot("New", none, 5.0)]) is :no_blend
}

test "a lot needs a tasting and free sacks to be valued" {
  expect worth_of_last(in_stock() + [lot("New", none, none)]) fails :untasted
  expect worth_of_last(in_stock() + [lot("New", none, 6.0, sacks: 0)]) fails :none_free
}

test "a lot is valued in the room that held lots leave, and its own hold is ignored" {
  var book = samples.small_sale()
  unheld = estimate(book, fine)
  book.hold(fine)
  expect estimate(book, fine) == unheld

  // One sack takes the place of one of the 2 Plain, and a second would score too high.
  for id in [ash, cedar] {
    :up_to(prices) = estimate(book, id).worth else panic("it has a price")
    offers = prices.offers
    expect prices.without.values() == [2, 8]
    expect offers.size == 1 and offers[0].mix.values() == [1, 8, 1] and offers[0].price == 1.99
  }
}

// The cost of the cheapest good blend that uses the lot at this price, or that doesn't use it.
fn model_cost(book: Book, id: LotId, price: Price?) -> F64? {
  var priced = copy book
  priced.release(id)
  priced.replace_lot(id, Lot { ..book.lot(id), price })
  lowest_cost(priced, all_mixes(book)
    .filter(mix => { mix.has(id) == (price is not none) and is_good(priced, mix) }))
}

// Whether trying every blend comes to the same verdict, and the same highest price.
fn agrees_with_model(book: Book, found: Estimate) -> Bool {
  id = found.lot
  (without, as_gift) = (model_cost(book, id, none), model_cost(book, id, 0))
  match found.worth {
    :no_blend => without is none and as_gift is none
    :needed(_) => without is none and as_gift is not none
    :nothing => without is some(cost) and (as_gift else cost) >= cost
    :up_to(prices) => without is some(cost)
      and model_cost(book, id, prices.offers[0].price) is some(at_price)
      and model_cost(book, id, prices.offers[0].price + 0.01) is some(above)
      and at_price < cost <= above
  }
}

fn can_value(book: Book, id: LotId) -> Bool { book.lot(id).taste is not none and book.free(id) > 0 }

test "the estimate agrees with trying every blend" {
  set_time_limit(120s)
  holds = each(Holds.all)
  var priced_books = 0
  for seed in 0..400 {
    (book, id) = (holds.book(seed), LotId(0))
    if not can_value(book, id) { continue }

    found = estimate(book, id)
    expect found.is_complete and agrees_with_model(book, found)
    if found.worth is :up_to(_) { priced_books += 1 }
  }

  expect priced_books > 40
}

// From no work at all to enough for most small books.
const work_limits = [0, 300, 700, 1000, 1500, 3000]

test "an estimate that's cut short at any point says so, or else is right" {
  holds = each(Holds.all)
  var complete = 0, wrong = 0
  for seed in 0..300 {
    (book, id) = (holds.book(seed), LotId(0))
    if not can_value(book, id) { continue }

    full = estimate(book, id)
    for max_work in work_limits {
      found = estimate(book, id, max_work)
      if found.is_complete {
        expect found == full
        complete += 1
      } else if found.worth != full.worth {
        wrong += 1
      }
    }
  }

  expect complete > 100 and wrong > 100
}

test "a lot isn't called needed beside a blend that does without it" {
  // With this little work, the search without the lot finds nothing. The one with it then finds a
  // blend that leaves it out.
  (seed, max_work) = each((41, 800), (258, 1000), (1196, 3000))
  found = estimate(small_book(seed), LotId(0), max_work)
  expect found.worth is :nothing | :up_to(_) and not found.is_complete
}

test "an estimate that says it's complete does as well as a blend that's known to be good" {
  set_time_limit(120s)
  var complete = 0
  for seed in 0..20_000 {
    (book, known) = book_around_blend(seed)
    found = estimate(book, LotId(0))
    if not found.is_complete { continue }

    expect found.worth is not :no_blend
    if found.worth is :up_to(prices) {
      expect (top_price(book, LotId(0), known, prices.without) else 0) <= prices.offers[0].price
    }

    complete += 1
  }

  expect complete > 19_990
}
