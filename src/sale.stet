// The sale sheet, which takes the table's place and lists the lots at auction.
part of app

// The rows are valued one at a time, with a pause before each in which keys are read.
pub type Pace = busy | pausing | finished

pub data Sheet { rows: Frozen<List<Row>>, selected: Size, pace: Pace = :busy }

spec fn is_sheet_of(book: Book, sheet: Sheet) -> Bool {
  every row in sheet.rows { book.lots.has(row.id) }
}

fn rows_on_sale(book: Book, rows: [Row]) -> List<Row> {
  proved require are_rows_of(book, rows)
  claim every row in result { book.lots.has(row.id) }

  rows.filter(row => row.free > 0 and book.lot(row.id).price is none)
}

fn Sheet.selected_lot(self) -> LotId? { @rows.get(@selected)?.id }

// A lot that has come back is selected. Otherwise the selection stays on its lot, and if that has
// gone, it's on the next one or else the last.
fn Sheet.with_rows(self, take rows: List<Row>) -> Sheet {
  claim identical(result.rows.value, rows)

  earlier = Set.of(@rows.map(row => row.id))
  selected = rows.find_where(row => not earlier.has(row.id))
    else rows.find_where(row => row.id == @selected_lot())
    else min(@selected, max(rows.size - 1, 0))
  Sheet { rows: Frozen.of(rows), selected }
}

// It opens even if it's empty or nothing can be valued, so that the next key can't reach the table.
pub fn App.open_sheet(edit self) {
  @sheet = Sheet { rows: Frozen.of(rows_on_sale(@book, @rows)), selected: 0 }
}

pub fn App.close_sheet(edit self) { @sheet = none }

pub fn App.select_on_sheet(edit self, row: Size) {
  if edit @sheet is some(sheet) { sheet.selected = row }
}

// ## Valuing the rows

pub fn App.awaits_value(self, id: LotId) -> Bool {
  proved require @book.lots.has(id)

  unready(@book) is none and @book.lot(id).taste is not none and not @estimates.has(id)
}

pub fn App.pause_valuing(edit self) {
  if edit @sheet is some(sheet) { sheet.pace = :pausing }
}

// The selected lot goes first, and then those that will be sold after it.
pub fn App.value_next_lot(edit self, max_work: Int = usual_work) {
  sheet = copy (@sheet else return)
  next = sheet.rows[sheet.selected..].first_where(row => @awaits_value(row.id))
    else sheet.rows.first_where(row => @awaits_value(row.id))
  if next is some(row) { @value(row.id, max_work) }
  @sheet = Sheet { ..sheet, pace: if next is none { :finished } else { :busy } }
}

fn App.value(edit self, id: LotId, max_work: Int = usual_work) {
  proved require @book.lots.has(id)

  found = bids.estimate(@book, id, max_work) catch _ { panic("only a lot that can be is valued") }
  @estimates[id] = Frozen.of(found)
}

// ## Lots that have been sold

pub fn App.begin_winning(edit self) {
  id = (@sheet else return).selected_lot() else return
  @dialog = :won(id, WinForm {})
}

fn App.win(edit self, id: LotId, paid: Price, sacks: Sacks) -> Outcome {
  proved require @book.lots.has(id) and sacks <= @book.lots[id].sacks
  claim if succeeds and (old @estimates).get(id) is some(found) {
    bids.is_outcome_of(old @book, @book, id, paid, found.value, result)
  }

  // It's one change, so `undo` brings back the book as it was.
  claim if succeeds {
    @earlier_books.last() is some(earlier) and identical(earlier, old @book)
  }

  claim if succeeds {
    @book.lots.get(id) == Lot { ..(old @book).lots[id], price: paid, sacks }
  }

  claim if fails { identical(@book, old @book) }

  if @awaits_value(id) { @value(id) }
  found = @estimates.get(id).map(own => copy own.value)
  @change(book => bids.win(edit book, id, paid, sacks, found))
}

// `lot` is as it was before the win.
fn notice_of_win(lot: Lot, paid: Price, sacks: Sacks, outcome: Outcome) -> Notice {
  share = if sacks < lot.sacks { "{sacks} of {lot.sacks} sacks of " } else { "" }
  won = "Won {share}{lot.name} at ${paid}"
  match outcome {
    :held => :done("{won}. It's held, and its blend is the trial.")
    :held_above_bid(bid) =>
      :warning("{won}, but its bid was ${bid}. It's held, and its blend is the trial.")
    :share_in_stock(bid) => :warning(
      "{won}, but its bid of ${bid} was for the whole lot.\n"
        + "No blend with all of this share was found to save money. It's ordinary stock."
    )
    :in_stock => :done("{won}. It's ordinary stock, and isn't held.")
    :in_stock_beyond_part(priced) => :warning(
      "{won}, but its part price was for only {priced.with_noun("sack", "sacks")}.\n"
        + "It's ordinary stock, and isn't held."
    )
  }
}

pub fn App.remove_lost_lot(edit self) {
  id = (@sheet else return).selected_lot() else return
  if @book.trial.has(id) {
    return @warn("{@book.lot(id).name} is in the trial, so it can't be deleted here.")
  }

  @remove(id)
}
