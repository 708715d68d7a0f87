// The buyer's records: her lots and which of them she holds, the house taste, the trial blend and
// the blends that she has saved.
import unicode
import ./blend { Portion }
import ./tea { Lot, Sacks, Target, is_same_name, max_lots }

pub type LotId = distinct Int

// The sacks that a blend takes from each lot.
pub type Mix = Map<LotId, Sacks>

pub data SavedBlend { name: Text, mix: Mix }

pub type Book {
  pub readonly lots: Map<LotId, Lot> = Map(),
  // The lots whose free sacks must all go into the next blend.
  pub readonly held: Set<LotId> = Set(),
  pub readonly blends: List<SavedBlend> = [],
  // A trial holds no sacks, so it may ask for more than there are.
  pub readonly trial: Mix = Map(),
  pub target: Target? = none,
  next_id: Int = 0,
  // By `unicode.name_key`, so that years of lots load quickly.
  ids_by_name: Map<Text, LotId> = Map(),
}
  // **Blends use whole sacks, and all saved blends together never use more of a lot than exists.**
  // That's the first rule of SPEC.md. A Mix can only hold whole sacks.
  claim every id: LotId { total_used(@blends, id) <= existing(@lots, id) }
  // A new lot never takes the place of an old one.
  claim every id, _ in @lots { Int(id) < @next_id }
  claim @lots.size <= max_lots
  // **Only a priced, tasted lot is held.**
  claim every id in @held { @lots.get(id) is some(lot) and can_be_held(lot) }
  // No blend outlives one of its lots.
  claim is_made_from(@lots, @trial)
  claim every saved in @blends { is_made_from(@lots, saved.mix) }
  // A name leads to its own lot, so no two lots have the same name. The file relies on that.
  claim every id, lot in @lots { @ids_by_name.get(unicode.name_key(lot.name)) == id }
  claim every key, id in @ids_by_name {
    @lots.get(id) is some(lot) and unicode.name_key(lot.name) == key
  }

// Each lot that the mix lists is one of these, and gives it a sack or more.
pub spec fn is_made_from(lots: Map<LotId, Lot>, mix: Mix) -> Bool {
  every id, sacks in mix { lots.has(id) and sacks > 0 }
}

pub spec fn can_be_held(lot: Lot) -> Bool { lot.price is not none and lot.taste is not none }

pub spec fn total_used(blends: [SavedBlend], id: LotId) -> Int {
  blends.sum(saved => saved.mix.get(id) else 0)
}

pub spec fn existing(lots: Map<LotId, Lot>, id: LotId) -> Int { lots.get(id)?.sacks else 0 }

// Why a change was refused. The book is then as it was.
pub type Refusal =
  | no_name
  | name_taken(Text)
  | lot_in_use(name: Text, used: Int)
  | too_few_sacks(name: Text, free: Int)
  | empty_blend
  | too_many_lots
  | no_price(name: Text)
  | no_tasting(name: Text)

pub fn Refusal.message(self) -> Text {
  match self {
    :no_name => "It needs a name."
    :name_taken(name) => "The name {name} is already taken."
    :lot_in_use(name, used) => "Saved blends use {used.with_noun("sack", "sacks")} of {name}."
    :too_few_sacks(name, free) => "{name} has only {free.with_noun("sack", "sacks")} free."
    :empty_blend => "The blend has no sacks in it."
    :too_many_lots => "A book can't have more than {max_lots.with_commas()} lots."
    :no_price(name) => "{name} has no price, so it can't be held."
    :no_tasting(name) => "{name} hasn't been tasted, so it can't be held."
  }
}

pub fn Book.new() -> Book { Book {} }

// ## Lots

pub fn Book.lot(self, id: LotId) -> read Lot {
  proved require @lots.has(id)

  @lots.get(id) else panic("every caller proves that the lot is in the book")
}

pub spec fn has_lots_of(book: Book, mix: Mix) -> Bool {
  every id, _ in mix { book.lots.has(id) }
}

pub fn Book.find_lot(self, name: Str) -> LotId? {
  claim every id, lot in @lots {
    (result == id) == (unicode.name_key(lot.name) == unicode.name_key(name))
  }

  claim if result is some(id) { @lots.has(id) }

  @ids_by_name.get(unicode.name_key(name))
}

// The sacks of a lot that are in saved blends.
fn Book.used(self, id: LotId) -> Int {
  claim never panics
  claim result == total_used(@blends, id)

  @blends.sum(saved => saved.mix.get(id) else 0)
}

// The sacks of a lot that no saved blend uses.
pub fn Book.free(self, id: LotId) -> Int {
  proved require @lots.has(id)
  claim never panics
  claim result == existing(@lots, id) - total_used(@blends, id)

  @lot(id).sacks - @used(id)
}

pub fn Book.add_lot(edit self, take lot: Lot) -> LotId {
  claim succeeds
    == (not lot.name.is_blank()
      and (old self).find_lot(lot.name) is none
      and old @lots.size < max_lots)
  claim if fails { identical(self, old self) }
  claim if succeeds {
    not (old @lots).has(result)
      and @lots.get(result) == lot
      and not @held.has(result)
      and only_lot_changed(old self, self, result)
  }

  if lot.name.is_blank() { fail Refusal.no_name }
  if @find_lot(lot.name) is not none { fail Refusal.name_taken(lot.name) }
  if @lots.size == max_lots { fail Refusal.too_many_lots }

  id = LotId(@next_id)
  @next_id += 1
  @ids_by_name[unicode.name_key(lot.name)] = id
  @lots[id] = lot
  id
}

pub fn Book.replace_lot(edit self, id: LotId, take lot: Lot) {
  proved require @lots.has(id)
  claim if fails { identical(self, old self) }
  claim if succeeds {
    @lots.get(id) == lot and only_lot_changed(old self, self, id)
  }

  claim if succeeds { @held.has(id) == ((old @held).has(id) and can_be_held(lot)) }
  claim succeeds
    == (not lot.name.is_blank()
      and ((old self).find_lot(lot.name) else id) == id
      and lot.sacks >= total_used(old @blends, id))

  if lot.name.is_blank() { fail Refusal.no_name }
  if @find_lot(lot.name) is some(other) and other != id { fail Refusal.name_taken(lot.name) }
  if lot.sacks < @used(id) { fail Refusal.lot_in_use(lot.name, @used(id)) }

  if lot.price is none or lot.taste is none { @release(id) }
  @ids_by_name.retain((_, other) => other != id)
  @ids_by_name[unicode.name_key(lot.name)] = id
  @lots[id] = lot
}

pub fn Book.remove_lot(edit self, id: LotId) {
  claim fails == (total_used(old @blends, id) > 0)
  claim if fails { identical(self, old self) }
  claim if succeeds { not @lots.has(id) and only_lot_changed(old self, self, id) }

  if @used(id) > 0 { fail Refusal.lot_in_use(@lot(id).name, @used(id)) }

  @release(id)
  @ids_by_name.retain((_, other) => other != id)
  @lots.retain((other, _) => other != id)
  @trial.retain((other, _) => other != id)
}

// All that she entered about anything else is as it was.
spec fn only_lot_changed(before: Book, after: Book, id: LotId) -> Bool {
  identical(after.blends, before.blends) and after.target == before.target and every other: LotId {
    (other == id or after.lots.get(other) == before.lots.get(other))
      and (other == id or after.held.has(other) == before.held.has(other))
      and (not after.lots.has(other) or after.trial.get(other) == before.trial.get(other))
  }
}

// ## Holds

pub fn Book.hold(edit self, id: LotId) {
  proved require @lots.has(id)
  claim succeeds == can_be_held((old @lots)[id])
  claim identical(self, Book { ..old self, held: @held })
  claim every other: LotId {
    @held.has(other) == ((old @held).has(other) or (other == id and succeeds))
  }

  lot = @lot(id)
  if lot.price is none { fail Refusal.no_price(lot.name) }
  if lot.taste is none { fail Refusal.no_tasting(lot.name) }
  @held.add(id)
}

pub fn Book.release(edit self, id: LotId) {
  claim identical(self, Book { ..old self, held: @held })
  claim every other: LotId { @held.has(other) == ((old @held).has(other) and other != id) }

  @held.swap_remove(id)
}

// The free sacks of held lots that the mix doesn't use.
pub fn Book.held_left_out(self, mix: Mix) -> Int {
  claim never panics
  claim result >= 0 and (result == 0) == uses_held(self, mix, none)

  @held.keys().sum(id => max(@free(id) - sacks_in(mix, id), 0))
}

// Between them, the mix and the saved blends use every sack of each held lot but `valued`.
pub spec fn uses_held(book: Book, mix: Mix, valued: LotId?) -> Bool {
  every id in book.held {
    id == valued or (mix.get(id) else 0) + total_used(book.blends, id) >= existing(book.lots, id)
  }
}

// ## The trial

pub fn sacks_in(mix: Mix, id: LotId) -> Sacks {
  claim if mix.has(id) { result == mix[id] } else { result == 0 }

  mix.get(id) else 0
}

// A mix never lists a lot that it takes nothing from.
pub fn set_sacks(edit mix: Mix, id: LotId, sacks: Sacks) {
  if sacks == 0 { mix.retain((other, _) => other != id) } else { mix[id] = sacks }
}

pub fn Book.trial_size(self) -> Size {
  claim never panics
  claim result == @trial.values().sum() and (result == 0) == @trial.is_empty()

  @trial.values().sum()
}

pub fn Book.set_trial_sacks(edit self, id: LotId, sacks: Sacks) {
  proved require @lots.has(id)
  claim identical(self, Book { ..old self, trial: @trial })
  claim every other: LotId {
    sacks_in(@trial, other) == if other == id { sacks } else { sacks_in(old @trial, other) }
  }

  set_sacks(edit @trial, id, sacks)
}

pub fn Book.set_trial(edit self, mix: Mix) {
  proved require has_lots_of(self, mix)
  claim identical(self, Book { ..old self, trial: @trial })
  claim every id: LotId { sacks_in(@trial, id) == sacks_in(mix, id) }
  claim if is_made_from(@lots, mix) { @trial.entry_list() == mix.entry_list() }

  @trial = mix.filter((_, sacks) => sacks > 0)
}

pub fn Book.portions(self, mix: Mix) -> List<Portion> {
  proved require has_lots_of(self, mix)
  claim never panics
  claim result.size <= max_lots
  claim identical(result, portions_of(@lots, mix))
  claim result.size == mix.size
  claim every at, entry in mix.entry_list() {
    result[at].sacks == entry.value and @lots.get(entry.key) == result[at].lot
  }

  proof has_few_lots(self, mix)
  mix.map((id, sacks) => Portion { lot: @lot(id), sacks })
}

pub proof fn has_few_lots(book: Book, mix: Mix) {
  require has_lots_of(book, mix)
  claim mix.size <= max_lots

  pigeonhole(mix.keys(), id => id, book.lots.keys())
}

// How claims see a mix. Unlike `Book.portions`, this can't panic, so they leave no case out.
pub spec fn portions_of(lots: Map<LotId, Lot>, mix: Mix) -> [Portion] {
  mix.entry_list()
    .map(entry => Portion { lot: lots.get(entry.key) else no_lot, sacks: entry.value })
}

// No blend with this in it is priced or on target.
pub const no_lot = Lot { name: "", price: none, sacks: 0, sack_kilos: 1, taste: none }

// Returns a lot of which the mix takes more than is free, if there is one.
pub fn Book.overdrawn_lot(self, mix: Mix) -> LotId? {
  proved require has_lots_of(self, mix)
  claim never panics
  claim (result is none) == has_sacks_for(self, mix)
  claim if result is some(id) { @lots.has(id) and sacks_in(mix, id) > @free(id) }

  for id, sacks in mix {
    if sacks > @free(id) { return id }
  }

  none
}

pub fn Book.shortage_of(self, id: LotId) -> Refusal {
  proved require @lots.has(id)

  :too_few_sacks(@lot(id).name, @free(id))
}

pub spec fn has_sacks_for(book: Book, mix: Mix) -> Bool {
  every id, sacks in mix {
    total_used(book.blends, id) + sacks <= existing(book.lots, id)
  }
}

// ## Saved blends

// Why the trial can't be saved under any name, if it can't.
pub fn Book.trial_refusal(self) -> Refusal? {
  if @trial.is_empty() { return Refusal.empty_blend }
  @shortage_of(try @overdrawn_lot(@trial))
}

// Saves the trial under a name, which sets its sacks aside, and starts an empty trial.
pub fn Book.save_trial(edit self, name: Str) {
  claim if succeeds {
    @blends.size == old @blends.size + 1 and @blends[@blends.size - 1].mix == old @trial
  }

  claim if succeeds { @blends[@blends.size - 1].name == name and @trial.is_empty() }
  claim if succeeds {
    identical(@blends[..old @blends.size], old @blends)
      and identical(self, Book { ..old self, blends: @blends, trial: @trial })
  }

  claim if fails { identical(self, old self) }
  claim if fails Refusal.too_few_sacks(_, _) { not has_sacks_for(old self, old @trial) }
  claim succeeds
    == (not (old @trial).is_empty()
      and has_sacks_for(old self, old @trial)
      and not name.is_blank()
      and not (old @blends).any(saved => unicode.name_key(saved.name) == unicode.name_key(name)))

  if @trial_refusal() is some(refusal) { fail refusal }
  if name.is_blank() { fail Refusal.no_name }
  if @blends.any(saved => is_same_name(saved.name, name)) { fail Refusal.name_taken(name) }

  @blends.push(SavedBlend { name, mix: replace(edit @trial, Map()) })
}

// The trial has become one more saved blend, and nothing else has changed.
pub spec fn is_trial_saved(before: Book, after: Book) -> Bool {
  after.blends.size == before.blends.size + 1
    and after.blends[before.blends.size].mix == before.trial
    and identical(after.blends[..before.blends.size], before.blends)
    and identical(after, Book { ..before, blends: after.blends, trial: after.trial })
}

// Frees the blend's sacks.
pub fn Book.remove_blend(edit self, at: Size) {
  require at < @blends.size
  claim identical(@blends, (old @blends).without(at))
  claim identical(self, Book { ..old self, blends: @blends })

  @blends.remove(at)
}
