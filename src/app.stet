// The state of the interface, and what the buyer can do to it. This knows nothing about the screen.
part sale

import unicode
import ./bids { Estimate, Outcome }
import ./blend
import ./book { Book, LotId, Mix, Refusal, existing, has_lots_of, sacks_in, total_used }
import ./cheapest { usual_work }
import ./forms { LotForm, Mistake, TargetForm, WinForm }
import ./supplies { held_reminder, unready }
import ./swaps { Suggestions }
import ./tea { Lot, Price, Sacks }

const max_undo_steps = 100

// A line of the table.
pub data Row { id: LotId, free: Int }

pub type Dialog =
  // The id is none for a new lot.
  | lot(LotId?, LotForm)
  | target(TargetForm)
  | save(name: Text)
  // The list may be empty. It names the blend that was last deleted from it.
  | blends(selected: Size, deleted: Text?)
  | swaps(Suggestions, selected: Size)
  | worth(Estimate, selected: Size)
  // It asks what she paid for a lot on the sheet, and for how many sacks.
  | won(LotId, WinForm)

// A message about the last key.
pub type Notice = done(Text) | warning(Text)

pub type App {
  // These are frozen because the App is copied at each key. Only `show_book` sets them.
  pub readonly book: Frozen<Book>,
  pub readonly rows: Frozen<List<Row>>,
  // The held sacks that the trial leaves out, which are too slow to count at each key.
  pub readonly left_out: Int,
  pub readonly selected: Size = 0,
  // Whether the next digit continues a number, and doesn't start one.
  pub readonly is_typing: Bool = false,
  // Whether that number has a point or a comma in it, so that no more digits are taken.
  has_separator: Bool = false,
  // Those that have been worked out since the book last changed.
  pub readonly estimates: Map<LotId, Frozen<Estimate>> = Map(),
  // Counts the changes to the book.
  pub readonly revision: Int = 0,
  saved_revision: Int = 0,
  // Why the latest changes aren't on the disk.
  pub save_failure: Text? = none,
  // The files that hand edits have been kept in, and how many of the first she has cleared.
  copies: List<Text> = [],
  cleared_copies: Size = 0,
  earlier_books: List<Frozen<Book>> = [],
  pub readonly sheet: Sheet? = none,
  pub readonly dialog: Dialog? = none,
  pub notice: Notice? = none,
}
  // The table, the sheet, the prices on both and the open dialog are about the book as it is now.
  claim are_rows_of(@book, @rows)
  claim @left_out == @book.held_left_out(@book.trial)
  claim every id, found in @estimates { found.lot == id and bids.holds_for(@book, found) }
  claim if @sheet is some(sheet) { is_sheet_of(@book, sheet) }
  claim if @dialog is some(dialog) { is_about(@book, dialog) }
  claim @saved_revision <= @revision

spec fn are_rows_of(book: Book, rows: [Row]) -> Bool {
  rows.size == book.lots.size and every row in rows {
    book.lots.has(row.id)
      and row.free == existing(book.lots, row.id) - total_used(book.blends, row.id)
  }
}

pub spec fn is_about(book: Book, dialog: Dialog) -> Bool {
  match dialog {
    :lot(some(id), _) | :won(id, _) => book.lots.has(id)
    :lot(none, _) | :target(_) | :save(_) => true
    :blends(at, _) => at < book.blends.size or book.blends.is_empty()
    :swaps(found, at) => at < found.mixes.size
      and every mix in found.mixes { swaps.is_suggestion(book, mix) }
    :worth(found, at) => bids.holds_for(book, found)
      and if found.worth is :up_to(prices) { at < prices.offers.size }
  }
}

pub fn App.new(take book: Book) -> App {
  (rows, left_out) = (rows_of(book), book.held_left_out(book.trial))
  App { book: Frozen.of(book), rows: Frozen.of(rows), left_out }
}

// Lots that are used up go last, so that past weeks stay out of the way.
fn rows_of(book: Book) -> List<Row> {
  claim are_rows_of(book, result)

  book.lots.map((id, _) => Row { id, free: book.free(id) }).sorted_by(row => row.free == 0)
}

// ## The selection

pub fn App.selected_lot(self) -> LotId? { @rows.get(@selected)?.id }

pub fn App.select(edit self, row: Size) {
  if row != @selected { @stop_typing() }
  @selected = row
}

fn App.select_lot(edit self, id: LotId) {
  if @rows.find_where(row => row.id == id) is some(at) { @select(at) }
}

// ## Changing the book

// The selection stays on its lot, or near where that was. A dialog was about the old book.
fn App.show_book(edit self, take book: Frozen<Book>) {
  claim identical(@book, book) and @dialog is none
  claim @estimates.is_empty() and not @is_saved()
  claim identical(@earlier_books, old @earlier_books)

  was_selected = @selected_lot()
  @dialog = none
  @rows = Frozen.of(rows_of(book))
  @left_out = book.held_left_out(book.trial)
  @sheet = @sheet.map(sheet => sheet.with_rows(rows_on_sale(book, @rows)))
  @book = book
  @revision += 1
  @estimates.clear()
  @stop_typing()
  @selected = min(@selected, max(@rows.size - 1, 0))
  if was_selected is some(id) { @select_lot(id) }
}

// Makes a change that can be undone, and returns what `apply` does. If it fails, nothing changes.
fn App.change<R: Owned, E>(edit self, apply: fn(edit Book) -> R fails E) -> R {
  var changed = copy @book
  answer = changed.edit_value(book => apply(edit book))
  if @earlier_books.size == max_undo_steps { @earlier_books.remove(0) }
  @earlier_books.push(@book)
  @show_book(changed)
  answer
}

pub fn App.undo(edit self) {
  claim if (old @earlier_books).last() is some(earlier) {
    identical(@book, earlier)
  } else {
    identical(@book, old @book)
  }

  earlier = @earlier_books.pop() else return @warn("There's nothing to undo.")
  @show_book(earlier)
  @tell("Undone.")
}

pub fn App.is_saved(self) -> Bool { @saved_revision == @revision }

pub fn App.mark_saved(edit self) {
  @saved_revision = @revision
  @save_failure = none
}

fn App.tell(edit self, message: Str) { @notice = :done(message) }

fn App.warn(edit self, message: Str) { @notice = :warning(message) }

// ## Hand edits of the file

// Takes the names of all the copies that have been made in this run.
pub fn App.note_copies(edit self, take names: List<Text>) { @copies = names }

pub fn App.clear_copies(edit self) { @cleared_copies = @copies.size }

pub fn App.uncleared_copies(self) -> [Text] { @copies[@cleared_copies..] }

// ## Lots

pub fn App.begin_new_lot(edit self) { @dialog = :lot(none, LotForm {}) }

pub fn App.begin_editing_lot(edit self) {
  id = @selected_lot() else return
  @dialog = :lot(id, LotForm.of(@book.lot(id)))
}

fn App.accept_lot(edit self, edited: LotId?, form: LotForm) {
  proved require if edited is some(id) { @book.lots.has(id) }

  lot = form.read()
  if edited is some(id) { return @replace_lot(id, lot) }

  @change(book => { _ = book.add_lot(lot) })
  if @book.find_lot(lot.name) is some(id) { @select_lot(id) }
}

fn App.replace_lot(edit self, id: LotId, lot: Lot) {
  proved require @book.lots.has(id)

  was_held = @book.held.has(id)
  @change(book => book.replace_lot(id, lot))
  if was_held and not @book.held.has(id) {
    @warn("{lot.name} is released, since only a priced, tasted lot can be held.")
  }
}

pub fn App.hold_or_release(edit self) {
  id = @selected_lot() else return
  name = @book.lot(id).name
  if @book.held.has(id) {
    @change(book => book.release(id))
    return @tell("{name} is released.")
  }

  @change(book => book.hold(id)) catch refusal { return @warn(refusal.message()) }
  @tell("{name} is held, so the blend must use all of its free sacks.")
}

pub fn App.remove_lot(edit self) {
  if @selected_lot() is some(id) { @remove(id) }
}

fn App.remove(edit self, id: LotId) {
  proved require @book.lots.has(id)

  name = @book.lot(id).name
  @change(book => book.remove_lot(id)) catch refusal { return @warn(refusal.message()) }
  @tell("Removed {name}. Press u to undo.")
}

// ## The trial

pub fn App.type_digit(edit self, digit: Int) {
  if @has_separator { return @type_separator() }
  id = @selected_lot() else return
  @type_sacks(id, if @is_typing { 10 * sacks_in(@book.trial, id) + digit } else { digit })
}

// The digits of 12.5 or 1,000 would otherwise be taken for two numbers.
pub fn App.type_separator(edit self) {
  @has_separator = true
  @warn("Type whole sacks, with no point or comma. Backspace takes it back.")
}

pub fn App.erase_digit(edit self) {
  if replace(edit @has_separator, false) { return }
  id = @selected_lot() else return
  @type_sacks(id, sacks_in(@book.trial, id) / 10)
}

pub fn App.stop_typing(edit self) { (@is_typing, @has_separator) = (false, false) }

// A number is undone whole, and not a digit at a time.
fn App.type_sacks(edit self, id: LotId, number: Int) {
  proved require @book.lots.has(id)

  sacks = Sacks.of(number) else return @warn("No lot has more than 9999 sacks.")
  if @is_typing {
    var changed = copy @book
    changed.edit_value(book => book.set_trial_sacks(id, sacks))
    @show_book(changed)
  } else {
    @change(book => book.set_trial_sacks(id, sacks))
  }

  @is_typing = true
}

pub fn App.add_sacks(edit self, more: Int) {
  id = @selected_lot() else return
  sacks = Sacks.of(sacks_in(@book.trial, id) + more) else return
  @change(book => book.set_trial_sacks(id, sacks))
}

pub fn App.clear_trial(edit self) {
  if @book.trial.is_empty() { return }
  @change(book => book.set_trial(Map()))
  @tell("Cleared the trial. Press u to undo.")
}

pub fn App.begin_editing_target(edit self) {
  @dialog =
    :target(if @book.target is some(target) { TargetForm.of(target) } else { TargetForm {} })
}

// ## Saved blends

pub fn App.begin_saving(edit self) {
  // **The form always opens,** so that the name that she types next can't reach the table.
  claim @dialog is some(:save(_)) and identical(@book, old @book)

  @dialog = :save("")
}

fn App.save_trial(edit self, name: Str) {
  claim if succeeds { @book.trial.is_empty() }

  is_on_target =
    @book.target is some(target) and blend.is_on_target(@book.portions(@book.trial), target)
  left_out = @left_out
  @change(book => book.save_trial(name))

  var faults = List<Text>()
  if not is_on_target { faults.push("isn't known to be on target") }
  if left_out > 0 {
    faults.push("leaves out {left_out.with_noun("held sack", "held sacks")}")
  }

  if faults.is_empty() { return @tell("Saved {name}, and set its sacks aside.") }
  @warn("Saved {name}, though it {faults.join(" and ")}. Press u to undo.")
}

// It opens even if it's empty, so that a d after it can't reach the table and delete a lot.
pub fn App.list_blends(edit self) { @dialog = :blends(max(@book.blends.size - 1, 0), none) }

// Last week's recipe is the usual start for this week's.
fn App.copy_blend_to_trial(edit self, at: Size) {
  if @book.blends.is_empty() { return }
  saved = copy @book.blends[at]
  @change(book => book.set_trial(saved.mix))
  @tell("The trial is now a copy of {saved.name}. Press u to undo.")
}

// The list stays open, so that another d can't reach the table and delete a lot.
pub fn App.remove_blend(edit self, at: Size) {
  claim identical(@book.blends, (old @book).blends.without(at))
  claim identical(@book.lots, (old @book).lots) and @dialog is some(:blends(_, _))

  name = @book.blends[at].name
  @change(book => book.remove_blend(at))
  @dialog = :blends(min(at, max(@book.blends.size - 1, 0)), name)
}

// ## Searches

pub fn App.find_swaps(edit self, max_work: Int = usual_work) {
  found = swaps.suggest(@book, max_work) catch reason { return @warn(reason.message) }
  if not found.mixes.is_empty() {
    @dialog = :swaps(found, 0)
    return
  }

  held = held_reminder(@book).map(reminder => "\n{reminder}") else ""
  if not found.is_complete {
    @warn("The search ran out of time before it found a swap. There may still be one.{held}")
  } else if swaps.needs_mending(@book, @book.trial) {
    @warn("No swap was found that reaches the target.{held}")
  } else {
    @tell("No cheaper swap was found.{held}")
  }
}

pub fn App.estimate_worth(edit self, max_work: Int = usual_work) {
  id = @selected_lot() else return
  found = bids.estimate(@book, id, max_work) catch reason { return @warn(reason.message) }
  @estimates[id] = Frozen.of(found)
  selected = if found.worth is :up_to(prices) { prices.quote.at } else { 0 }
  @dialog = :worth(found, selected)
}

fn App.try_blend_with_lot(edit self, found: Estimate, at: Size) {
  proved require bids.holds_for(@book, found)

  match found.worth {
    :up_to(prices) => @try_mix(prices.offers[at].mix)
    :needed(mix) => @try_mix(mix)
    :nothing | :no_blend => {}
  }
}

fn App.try_mix(edit self, mix: Mix) {
  proved require has_lots_of(@book, mix)

  @change(book => book.set_trial(mix))
  @tell("That's now the trial. Press u to undo.")
}

// ## Dialogs

// Keeps what she has typed or selected in the open dialog.
pub fn App.update_dialog(edit self, take dialog: Dialog) {
  proved require is_about(@book, dialog)

  @dialog = dialog
}

pub fn App.close_dialog(edit self) { @dialog = none }

// Acts on the open dialog and closes it, or else leaves it open and says what's wrong.
pub fn App.accept_dialog(edit self) {
  // The blend that's selected is the one that becomes the trial.
  claim if selected_mix(old self) is some(mix) {
    every id: LotId { sacks_in(@book.trial, id) == sacks_in(mix, id) }
  }

  // That leaves her lots, her saved blends and the target alone.
  claim if selected_mix(old self) is not none {
    identical(@book.lots, (old @book).lots)
      and identical(@book.blends, (old @book).blends)
      and @book.target == (old @book).target
  }

  // **A win never gives her more sacks than the lot had,** whatever she typed.
  claim if (old @dialog) is some(:won(id, _)) {
    existing(@book.lots, id) <= existing((old @book).lots, id)
  }

  dialog = @dialog else return
  match dialog {
    :lot(edited, form) => @accept_lot(edited, form)
    :target(form) => @change(book => book.target = form.read())
    :save(name) => @save_trial(unicode.trim(name))
    :blends(at, _) => @copy_blend_to_trial(at)
    :swaps(found, at) => @try_mix(found.mixes[at])
    :worth(found, at) => @try_blend_with_lot(found, at)
    :won(id, form) => {
      lot = copy @book.lot(id)
      (paid, sacks) = form.read(lot)
      outcome = @win(id, paid, sacks)
      @notice = notice_of_win(lot, paid, sacks, outcome)
    }
  } catch problem {
    return @warn(match problem {
      Mistake(mistake) => mistake.message
      Refusal(refusal) => refusal.message()
    })
  }

  @dialog = none
}

spec fn selected_mix(app: App) -> Mix? {
  match try app.dialog {
    :blends(at, _) => app.book.blends.get(at)?.mix
    :swaps(found, at) => found.mixes.get(at)
    :worth(found, at) => match found.worth {
      :up_to(prices) => prices.offers.get(at)?.mix
      :needed(mix) => mix
      :nothing | :no_blend => none
    }
    :lot(_, _) | :target(_) | :save(_) | :won(_, _) => none
  }
}
