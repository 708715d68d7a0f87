# Notes

## Open questions
None.

## Rules that must always hold
1. My blends use whole sacks, and all my saved blends together never use more of a lot than exists.
2. A suggested swap keeps every weight-averaged score within its range.
3. A lot that I haven't tasted is never suggested.
4. A suggested swap uses only sacks that I have free, and if my trial was already good, it's cheaper.
   A trial that leaves held sacks out isn't good.
5. Only a priced, tasted lot is held. Every blend that's suggested to me, or that a lot's price rests
   on, uses all the free sacks of every held lot but the one being valued.
6. A price that I'm shown for a lot saves money: at that price, the blend that goes with it is on target,
   and is cheaper by the kilo than the best blend found without the lot. A `bid`'s blend uses every free
   sack of the lot. After I win a whole lot at or under its `bid`, the trial saves money in that way, is
   on target and uses every held sack. A share is held only if the same is true at the price that I paid.
7. The sale sheet never shows a price from before my last change.
8. A win never gives me more sacks than the lot had, and one `u` takes back its price and its sacks
   together.
9. What I've entered, on the screen or in the file, is never lost without my being told.
10. Keys that I mean for the list of blends or the form for a blend's name stay there. No key in the list
    deletes a lot, `v` at the table always opens the form, and nothing typed into it acts as a command.
    Alt with a key counts as Esc and then that key, where the two can't be told apart.
11. The same keys leave the same book, whether or not I wait for an estimate. Keys that spell a
    terminal's code for another key count as that key.

## Other rules
**Lots and blends**
- Each lot has its own whole number of kilos a sack, and the form offers 60.
- A tasting has all three scores or none.
- Names of lots are unique, and so are names of blends, whatever their case.
- A lot's Sacks include those in saved blends. It can't be cut below those, or deleted while any are
  saved. Lots with no sacks free are dimmed and go last.
- A lot without a price is never in the blends that value another lot. She can still put it in a trial
  by hand, and save that blend, whose cost is then unknown.
- A saved blend's cost and scores go by its lots and the target as they are now, so editing a price
  changes what an old blend cost.
- Both ends of a range are on target. A score that misses is rounded away from its range.
- A hold lasts until it's released, even when the lot has no sacks free. It then asks nothing of a
  blend.

**Searches**
- A lot that has a price can be valued too. Its price is then ignored.
- A price is for `part` of a lot only if no blend with all of its free sacks was found that saves money,
  even as a gift.
- `s` says how many sacks are held whenever it offers nothing, and `w` and the sale sheet do when they
  find no blend at all. `w` doesn't count the lot's own. If the count is 0, nothing is said.
- A search that rounding errors kept from finishing also says that it ran out of time.

**The sale**
- The sale sheet opens even without a target or a trial, so that a `d` after it can't reach the table.
  Its rows then have no values, and a lot that's won becomes ordinary stock.
- The sheet values the selected lot, then those below it, and then those above. While it asks what was
  paid, it values only that lot.
- A lot that `u` brings back to the sheet is selected.
- A share is a whole number from 1 to the lot's Sacks, and a blank means all of them. Like Sacks, it
  includes those in saved blends, and by rule 1 it's refused if it's fewer than those.
- A share goes by what its whole lot showed. With no `bid`, it's ordinary stock, even if so few sacks
  would have had one, and even if the trial then asks for more of it than is free. If it's held though
  it cost more than the bid, it gets the same warning as a whole lot.

**The screen**
- In the trial, a point, a comma or a digit that would go past 9999 is refused with a warning, and the
  digits before it stand.
- A name that doesn't fit is cut in the middle, with `…`. If even its last 10 characters are too wide,
  it shows as much of its end as fits. That's in the table, the sale sheet and the list of blends.
- Deleting doesn't ask first, since it can be undone. After `d`, the list of blends names the blend
  until it's closed. The blend that took its place is selected, or else the last. The list opens even
  if it's empty. It then says so, `d` does nothing, and Esc or Enter closes it.
- For undo, typing a number or accepting a form counts as a change even if it leaves the book as it was.
- The bottom row names every copy of a hand edit that was made since the last Esc at the table, even
  under a dialog.
- If a save fails, the top row says so, and it's tried every 2 seconds. If it still fails at the end,
  the book is printed and the exit code is 1.
