# Blending to the Sample

A tea buyer's table for the terminal. It mixes lots in whole sacks to match a house taste, shows what
a trial blend costs and where it misses, searches for cheaper swaps, and estimates the most that a lot
at auction is worth paying.

    stet build
    cp -r sample tmp/sample && tmp/main tmp/sample    # try it on a week of made-up lots
    tmp/main                                          # start your own book, in ./tea-book

The book is FOLDER/book.json, and is saved at each change. The screen needs 80 columns and 24 rows.

If you edit book.json while the book is open, the next save first keeps your version, byte for byte,
as book.edited-1.json or the next unused number, and then saves the book on the screen. Nothing is
merged. The screen names the copy until you press Esc at the table, and if you quit first, the name is
printed. If the copy can't be made, your edit stays and the save fails. If you change nothing on the
screen, your edit stays too, and is read the next time. There are two limits:
- An edit made in the last instant of a save, just as the new file takes its place, is lost with no
  copy.
- If the program is killed outright, its window is closed or the power fails, a copy is kept, but its
  name isn't printed.

## A week's work
1. Press `t` and give the range for color, briskness and body, on whatever scale you taste by.
2. Press `a` for each lot. Leave the price blank if it's still to be auctioned, and the scores blank
   if you haven't tasted it.
3. Choose a lot with ↑ and ↓, and type a number of sacks. The cost and the scores follow each key.
   A `!` marks more sacks than are free.
4. Press `s` for swaps. The first is the cheapest blend that was found with that many sacks, and the
   rest exchange one lot for another. To start from nothing, type the total against any lot first.
5. Press `w` on a lot to see what it's worth: the highest price at which a blend with all of its free
   sacks beats the cheapest blend without it. The table shows that as `bid 3.32`. If there's no such
   blend, as when the lot is larger than the trial, it shows the highest price for some of the sacks,
   as `part 2.73`. **The other sacks aren't counted in that price,** though you'd pay for them too.
   The price falls as you use more of the lot, so the dialog lists several.
6. At the auction, press `b` for the sale sheet, which is described below.
7. Press `v` to save the blend, which sets its sacks aside. Next week, `l` and Enter start from it.
   If the trial is empty or lacks sacks, the form says so, and stays open until Esc.

In the sample, `s` saves $561.10, and `w` on Embu BP1 7708 gives $3.32 a kilo for all 20 sacks.

| Other keys | |
|-|-|
| `+` `-` or → ← | one sack more or fewer |
| Backspace, `c` | erase a digit, or clear the trial |
| `e`, `d` | edit or delete the lot |
| `h` | hold the lot, or release it |
| `l` and then `d` | delete a saved blend, which frees its sacks. The list stays open until Esc |
| `u`, `q` | undo, quit |

A search for swaps stops after about a second, and an estimate after about three. That's usually
ample for 60 lots, unless a range has the same score at both ends. The screen says so if one was cut
short, and the table then shows its `bid` or `part` price with a `?`.

You can type on during a search, and the keys then act in order, just as if you had waited. **Don't use
Alt.** Most terminals send Alt with a key as Esc and then that key, so it counts as those two, even in a
form or the list of blends. Alt-D there closes the dialog, and then deletes the selected lot. There's one
more limit. During a search, Esc, then `[` or `O`, and then a letter, a digit, `<` or `[` can be just what
a terminal sends for one key, as Esc `[` `A` is for ↑. They then count as that key, and the Esc is lost.

## Held lots
Hold a lot that you have to use, and every blend that `s`, `w` or the sale sheet goes by takes all of
its free sacks. Only `w` on that same lot ignores the hold. The table shows its price as `held 4.60`,
and book.json has `"held": true` on it. A lot needs a price and a tasting to be held, so an edit that
blanks either releases it, and a file that holds such a lot is refused.

The trial's panel counts the held sacks that the trial leaves out. `s` mends such a trial, even if
that costs more. You can still save it, with a warning.

## The sale sheet
`b` lists the lots that have no price and some free sacks. Each row shows `…` until it fills in with
what `w` would find: `bid 3.32`, `part 2.73 for 3`, `needed`, `no saving`, `no blend` or `untasted`,
with a `?` if the search was cut short. The number after `for` is the sacks that the price is for.
A key waits for one lot's estimate at most, though a win then has to value its own lot if that's still
to be done, and a share of a `bid` lot is valued once more.

| Key | |
|-|-|
| Enter | You won the lot, and type what you paid. Tab goes to Sacks, if you won only a share. A `bid` lot is held, and its blend becomes the trial, with a warning if you paid more than the bid. Any other lot becomes ordinary stock, with a warning if it then has more sacks free than its `part` price was for |
| `d` | You lost the lot, so it's deleted, unless it's in the trial or a saved blend |
| `u` | undo |
| Esc | back to the table, which shows the prices that were found |

After each change the rows are valued afresh. In the sample, win Embu BP1 7708 at 3.10, and Kirinyaga
PF1 8134 falls from `part 2.73 for 3` to `part 2.52 for 3`.

For a share, type a whole number from 1 to the lot's Sacks. That becomes its Sacks, and the rest are
gone from the book. **A `bid` is a price for the whole lot, and a share can be worth less.** So a share
of a `bid` lot is valued again, and is held only if a blend with all of it saves money at the price that
you paid. Otherwise it becomes ordinary stock, with a warning, and the trial is left alone.

## What's proved
**The book**
- Blends use whole sacks, and all saved blends together never use more of a lot than exists, even in
  a book that was read from an edited file.
- Every lot in a blend or the trial is in the book, and no two lots have the same name. Nothing on
  the screen, in a search or in a save looks up a lot that's gone.
- Adding, editing or deleting a lot, or saving a blend, is refused just when a rule says so, and the
  book is then as it was. Otherwise it leaves the other lots and the other saved blends alone.
- Saving a blend empties the trial.
- Only a priced, tasted lot is held, and any such lot can be. An edit releases a lot just when it
  blanks the price or the scores, and leaves the other holds alone.
- The list of blends leaves the lots alone, whatever key it's given, and deleting a blend leaves it
  open. That the table gets no keys meanwhile is only tested.
- The command to save a blend always opens its form. Whatever key the form's field is given, either
  the book is as it was and the form stays open, or the trial is saved and nothing else changes. That
  `v` gives that command, and that only Esc leaves the form otherwise, is only tested.

**The figures**
- A blend's cost and its weight-averaged scores are added up exactly, and can't overflow.
- The cost of a kilo and a saving are rounded to the nearest. A score is rounded by less than 0.01,
  and never into its range or out of it.

**The searches**

Here a blend *saves money* if it's cheaper by the kilo than the best one that was found without the lot.
- A suggested swap keeps every weight-averaged score within its range, has no untasted or unpriced
  lot, uses only free sacks, uses every held sack, and keeps the number of sacks. If the trial was
  already priced, on target and within the free sacks, and left no held sack out, the swap is cheaper
  by the kilo.
- At each price that `w` lists, the blend that goes with it saves money. At a cent more it doesn't,
  unless the price is already the highest that can be entered. The highest price is listed first.
- If one of those blends uses all of the lot's free sacks, its price is quoted for the whole lot.
  Otherwise the highest price is quoted, for a part of it.
- Every blend that a lot's price rests on is tasted, on target and within the free sacks, and has as
  many sacks as the trial. It uses all the free sacks of every other held lot. The blends with the lot
  use some of it, and the one without it uses none.
- For any book, both searches end and never panic. They refuse only if there's no target or no trial,
  or if the lot to be valued is untasted or has no sacks free.
- No swap or price is out of date. Those in a dialog, in the table and on the sale sheet keep the rules
  above for the book as it is now, and any change drops the prices that had been found.
- Accepting a swap, a bid or a saved blend makes the selected blend the trial, and leaves the lots, the
  saved blends and the target alone.

**The sale**
- After you win a whole lot at or under its `bid`, the lot is held, and the trial is on target, is
  within the free sacks, uses every held sack and saves money.
- After you win a share, at any price, either all of that is true, or the share is ordinary stock and
  the trial is as it was. That it's held whenever a blend with all of it saves money is only tested.
- At any price, a win either leaves the trial alone, or holds the lot and makes a trial that's on
  target, is within the free sacks and uses every held sack.
- A win never gives a lot more sacks than it had, whatever is typed.
- A win sets one lot's price and sacks, and leaves the other lots, their holds, the saved blends and
  the target alone. One undo brings back the whole book from before it.
- **It isn't proved that the lot is the one you chose, or that the price and sacks are what you typed.**
  That's only tested. It's also only tested that a win is accepted, and that a lot without a `bid`
  isn't held.

**The file**
- A save that finds a hand edit in book.json keeps it in a new file before replacing it. No other code
  writes or removes a file. Noticing the edit is only tested, and one made in the last instant of a
  save is missed.

**Where the proofs stop**
- It's proved that what a search finds keeps the rules, since each blend is checked exactly, on every
  call. It isn't proved that a search finds the best blend, or any. If it misses one, a price can be too
  high or too low, and `needed`, `no saving` or `no blend` can be wrong.
- A search that may have missed a blend says that it was cut short, with a `?` after a price. That's
  only tested, and rests on a check in floating point, to within half a cent on the whole blend.
- The proofs don't say how long a search takes. They assume that memory doesn't run out, and that the
  library's comparison of names returns.
- They cover the figures that the screen is given, and not how it draws them. The rest of the program
  isn't proved never to panic. A panic on the screen undoes that one key, and the last row says so.

## What's only tested
- That the searches find the cheapest blend and the highest price, for a whole lot or a part, or else
  say that they were cut short. They're compared with trying every blend on hundreds of small books,
  with holds and without, cut short at several points on those, held to a known blend on 20,000 books
  with very narrow targets, and timed on books of up to 80,000 lots.
- The screen: that each figure is drawn in its place, that `bid` goes with the price for a whole lot,
  that the keys act on the selected lot, swap, bid or saved blend, and that the warnings of a search
  cut short or a failed save are shown.
- The sale sheet: which lots it lists, the order in which they're valued, the pause for keys between
  estimates, the selection, `d` and `u`, and that the table gets no keys meanwhile.
- That Esc and the key after it act as two keys, and that the same keys leave the same book whether or
  not you wait for an estimate.
- The numbers of held sacks that the screen gives, the number after a `part` price, and the warnings
  after a win.
- That a long name in the table or the list of blends keeps its last 10 characters.
- The forms, typing the trial, and undo, for each kind of change and back to its limit.
- That the file holds the book, and reads back the same.
- Saving, including a full disk, a power cut, Ctrl-C, SIGTERM and a second window.
- That a hand edit is noticed, and that its copy is numbered, named on the screen and printed.

## Where things are
| In src/ | |
|-|-|
| tea, blend, book | Lots, a blend's cost and taste, and the records with their rule about sacks |
| swaps, bids, wins | The two searches, what's claimed of their answers, and what a win does |
| supplies, cheapest, solver, simplex | The arithmetic under them |
| app, sale, forms | What each command does |
| view, lot_table, sale_sheet, trial_panel, dialogs, blend_lists, styles | The screen and its keys |
| main, book_json, file_history | Loading and saving |
| keyboard | Telling an Esc from the start of another key's code |

NOTES.md has the open questions and the smaller rules.
