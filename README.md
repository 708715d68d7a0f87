# Blending to the Sample

This is a full-screen terminal program for a tea buyer who has to make the same blend every week from
different lots. You enter the lots and type a blend in whole sacks. The program shows what that blend
costs and where it misses your house taste, searches for cheaper ones, and estimates the most that a
lot at auction is worth paying.

These words are used on the screen and below.
- The **book** is everything that you've entered. It's saved at each change.
- The **target** is your house taste, which is a range of scores for each of color, briskness and body.
- The **trial** is the blend that you're working on. It sets no sacks aside until you save it.
- A lot's **free** sacks are those that no saved blend uses.
- A **swap** is a blend that the program suggests in place of the trial, with the same number of sacks.
- A **held** lot is one that you have to use up, so every swap takes all of its free sacks.
- A **bid** is the highest price for a kilo at which buying all of a lot's free sacks still saves money.

## Try it
Run these commands in the project's folder, in a terminal of at least 80 columns and 24 rows. They open
a fresh copy of a week of made-up lots.

    stet build
    mkdir -p tmp/sample
    cp sample/book.json tmp/sample/
    tmp/main tmp/sample

You'll see a table of 11 lots. Below it is the trial, `40 sacks · 2,792 kg · $7,989.72 · $2.862/kg`.

| Press | What then appears |
|-|-|
| `s` | The swaps are listed, and the first one `saves $561.10`. |
| Enter | That swap becomes the trial, which now costs `$2.656/kg`. |
| `b` | The sale sheet lists the two lots at auction. Embu BP1 7708 shows `bid 3.32`. |
| Enter | A form asks `What did you pay?` |
| `3.10` and Enter | It says `Won Embu BP1 7708 at $3.10.` The trial now uses that lot, and costs `$2.546/kg`. |
| Esc | The table is back, and shows Embu as `held 3.10`. |
| `v`, `Week 2` and Enter | It says `Saved Week 2, and set its sacks aside.` |
| `q` | The program ends. |

## A week's work
To start your own book, run `tmp/main`. It keeps the book in tea-book/book.json, unless you name
another folder.

1. Press `t` and give the target, on whatever scale you taste by.
2. Press `a` for each lot. Leave the price blank if it's still to be auctioned, and the scores blank
   if you haven't tasted it.
3. Choose a lot with ↑ and ↓, and type how many of its sacks go in the trial. The cost and the scores
   follow each key. A `!` marks more sacks than are free.
4. Press `s` for swaps. The first is the cheapest blend that was found, and the rest exchange one lot
   for another. If the trial misses the target, they're the cheapest ways to mend it, and any that
   costs more says so. To start from nothing, type the total number of sacks against any lot first.
5. Press `w` on a lot to see what it's worth. That's the highest price at which a blend with all of its
   free sacks beats the cheapest blend without it, where both have as many sacks as the trial. The
   table shows that as `bid 3.32`. If there's no such blend, as when the lot is larger than the trial,
   it shows the highest price for some of the sacks, as `part 2.73`. The price falls as you use more
   of the lot, so the dialog lists several.
6. At the auction, press `b` for the sale sheet, which is described below.
7. Press `v` to save the blend, which sets its sacks aside and empties the trial. A blend that misses
   the target is saved with a warning. If the trial is empty or lacks sacks, the form says so, and
   stays open until you press Esc. Next week, `l` and Enter start from the saved blend.

| Other keys | What they do |
|-|-|
| `+` `-` or → ← | These put one sack more or fewer in the trial. |
| Backspace, `c` | Backspace erases a digit, and `c` clears the trial. |
| `e`, `d` | These edit or delete the lot. |
| `h` | This holds the lot, or releases it. |
| `l` and then `d` | These delete a saved blend, which frees its sacks. The list stays open until Esc. |
| `u`, `q` | `u` undoes the last change, and `q` quits. |

You can type on during a search, and the keys then act in order, just as if you had waited.

## Held lots
Every blend that `s`, `w` or the sale sheet goes by takes all the free sacks of a held lot. Only `w` on
that same lot ignores the hold. The table shows its price as `held 4.60`. A lot needs a price and a
tasting to be held, so an edit that blanks either releases it.

The trial's panel counts the held sacks that the trial leaves out. `s` mends such a trial, even if
that costs more. You can still save it, with a warning.

## The sale sheet
`b` lists the lots that have no price and some free sacks. Each row shows `…` until it fills in with
what `w` would find.

| A row shows | What that means |
|-|-|
| `bid 3.32` | The whole lot saves money at up to that price. |
| `part 2.73 for 3` | No saving was found for the whole lot, but 3 of its sacks save money at up to that price. |
| `no saving` | No blend was found in which it saves money, even as a gift. |
| `needed` | A blend on target was found with it but none without it, so there's no price to beat. |
| `no blend` | No blend on target was found, with it or without it. |
| `untasted` | It can't be valued until you've tasted it. |

Press Enter on a lot that you've won, and type what you paid. A lot with a `bid` is then held, and its
blend becomes the trial, with a warning if you paid more than the bid. Any other lot becomes ordinary
stock, which means that it has a price and isn't held. You're warned if it then has more sacks free than
its `part` price was for.

If you won only a share of the lot, press Tab in that form and type the number of sacks. That becomes
its Sacks, and the rest are gone from the book. **A `bid` is a price for the whole lot, and a share can
be worth less.** So a share of a `bid` lot is valued again, and is held only if a blend with all of it
saves money at the price that you paid. Otherwise it becomes ordinary stock, with a warning, and the
trial is left alone.

Press `d` on a lot that you've lost. It's deleted, unless it's in the trial or a saved blend. `u` undoes a
change, and after each change the rows are valued afresh. Esc goes back to the table, which shows the
prices that were found.

## Editing the file by hand
You can edit book.json, where a held lot has `"held": true`. A file that breaks a rule, as by holding a
lot that has no price, is refused and left alone.

If you edit it while the book is open, the next save first keeps your version, byte for byte, as
book.edited-1.json or the lowest number that's unused. It then saves the book on the screen, and nothing
is merged. The screen names the copy until you press Esc at the table, and if you quit first, the name
is printed. If the copy can't be made, your edit stays and the save fails. If you change nothing on the
screen, your edit stays too, and is read the next time.

## Limits
**Prices**
- Blends are compared by the kilo at the same number of sacks, so a lot in light sacks can be bid above
  the same tea in stock. Say that the trial is 20 sacks at 2.00 and 20 at 4.00, all of 70 kg. Twenty
  sacks of 50 kg that taste the same then show `bid 4.39`, even with plenty left at 4.00. Winning them
  at that price gives no warning, and the trial falls from 2,800 kg to 2,400 kg. A swap can change the
  weight too, so check the weight that's shown with it.
- A `part` price doesn't count the lot's other sacks, though you'd pay for them too.
- A search for swaps stops after about a second, and an estimate after about three. That's usually
  ample for 60 lots, unless a range has the same score at both ends. The screen says if one was cut
  short, and the table and the sale sheet mark what it found with a `?`.
- **A `bid` with a `?` can be far too high, and winning it gives no warning.**

**The book**
- Deleting an old blend frees its sacks, even those of a held lot, so it can't just be cleared away.
  The searches would count on tea that you've already used.
- Undo goes back 100 changes, within one run. Each `+` or `-` takes one of those steps.
- Prices are dollars a kilo, from 0 to 9999.99. Scores run from 0 to 100 with one decimal, a lot has
  up to 9999 sacks, and a sack weighs 1 to 999 kg. Any other number is refused, and never rounded.
- A book holds up to 900,000 lots, since a blend of many more could cost too much to add up exactly.
- Only one window can have a book open.

**Keys**
- **Don't use Alt.** Most terminals send Alt with a key as Esc and then that key, so it counts as those
  two, even in a form or the list of blends. Alt-D there closes the dialog, and then deletes the
  selected lot.
- During a search, Esc, then `[` or `O`, and then a letter, a digit, `<` or `[` can be just what a
  terminal sends for one key, as Esc `[` `A` is for ↑. They then count as that key, and the Esc is lost.
- On the sale sheet, a key can wait for one lot's estimate. A win then has to value its own lot if
  that's still to be done, and a share of a `bid` lot is valued once more.

**Hand edits**
- An edit made in the last instant of a save, just as the new file takes its place, is lost with no
  copy.
- If the program is killed outright, its window is closed or the power fails, a copy is kept, but its
  name isn't printed.
- The copy of a hand edit doesn't take the permissions of book.json. It has those of any new file, so
  others may be able to read it.

## What's proved
`stet prove` shows that these rules hold for every book. A line says so where part of it is only tested,
and the last heading here says where the proofs stop.

**The book**
- Blends use whole sacks, and all saved blends together never use more of a lot than exists, even in
  a book that was read from an edited file.
- Every lot in a blend or the trial is in the book, and no two lots have the same name. Nothing on
  the screen, in a search or in a save looks up a lot that's gone.
- Adding, editing or deleting a lot, or saving a blend, is refused just when a rule says so, and the
  book is then as it was. Otherwise it leaves the other lots and the other saved blends alone.
- Saving a blend empties the trial.
- Only a priced, tasted lot is held, and any such lot can be. An edit releases a lot just when it
  blanks the price or the scores, and leaves the other holds alone.
- The list of blends leaves the lots alone, whatever key it's given, and deleting a blend leaves it
  open. That the table gets no keys meanwhile is only tested.
- The command to save a blend always opens its form. Whatever key the form's field is given, either
  the book is as it was and the form stays open, or the trial is saved and nothing else changes. That
  `v` gives that command, and that only Esc leaves the form otherwise, is only tested.

**The figures**
- A blend's cost and its weight-averaged scores are added up exactly, and can't overflow.
- The cost of a kilo and a saving are rounded to the nearest. A score is rounded by less than 0.01,
  and never into its range or out of it.

**The searches**

Here a blend *saves money* if it's cheaper by the kilo than the best one that was found without the lot.
- A suggested swap keeps every weight-averaged score within its range, has no untasted or unpriced
  lot, uses only free sacks, uses every held sack, and keeps the number of sacks. If the trial was
  already priced, on target and within the free sacks, and left no held sack out, the swap is cheaper
  by the kilo.
- At each price that `w` lists, the blend that goes with it saves money. At a cent more it doesn't,
  unless the price is already the highest that can be entered. The highest price is listed first.
- If one of those blends uses all of the lot's free sacks, its price is quoted for the whole lot.
  Otherwise the highest price is quoted, for the sacks that its blend uses.
- Every blend that a lot's price rests on is tasted, on target and within the free sacks, and has as
  many sacks as the trial. It uses all the free sacks of every other held lot. The blends with the lot
  use some of it, and the one without it uses none.
- For any book, both searches end and never panic. They refuse only if there's no target or no trial,
  or if the lot to be valued is untasted or has no sacks free.
- No swap or price is out of date. Those in a dialog, in the table and on the sale sheet keep the rules
  above for the book as it is now, and any change drops the prices that had been found.
- Accepting a swap, a bid or a saved blend makes the selected blend the trial, and leaves the lots, the
  saved blends and the target alone.

**The sale**
- After you win a whole lot at or under its `bid`, the lot is held, and the trial is on target, is
  within the free sacks, uses every held sack and saves money.
- After you win a share, at any price, either all of that is true, or the share is ordinary stock and
  the trial is as it was. That it's held whenever a blend with all of it saves money is only tested.
- At any price, a win either leaves the trial alone, or holds the lot and makes a trial that's on
  target, is within the free sacks and uses every held sack.
- A lot that had no `bid` becomes ordinary stock, and the trial is as it was.
- A win never gives a lot more sacks than it had, whatever is typed.
- A win sets one lot's price and sacks, and leaves the other lots, their holds, the saved blends and
  the target alone. One undo brings back the whole book from before it.
- **It isn't proved that the lot is the one you chose, or that the price and sacks are what you typed.**
  That's only tested. It's also only tested that a win is accepted, and that a lot whose row still
  shows `…` is valued first.

**The file**
- A save that finds a hand edit in book.json keeps it in a new file before replacing it. No other code
  writes or removes a file. Noticing the edit is only tested, and one made in the last instant of a
  save is missed.

**Where the proofs stop**
- It's proved that what a search finds keeps the rules, since each blend is checked exactly, on every
  call. It isn't proved that a search finds the best blend, or any. If it misses one, a price can be too
  high or too low, and `needed`, `no saving` or `no blend` can be wrong.
- A search that may have missed a blend says that it was cut short, with a `?` after a price. That's
  only tested, and rests on a check in floating point, to within half a cent on the whole blend.
- The proofs don't say how long a search takes. They assume that memory doesn't run out, and that the
  library's comparison of names returns.
- They cover the figures that the screen is given, and not how it draws them. The rest of the program
  isn't proved never to panic. A panic on the screen undoes that one key, and the last row says so.

## What's only tested
`stet test --scripts` tries the following on examples and on generated inputs, which is less than a proof.
- The searches find the cheapest blend and the highest price, for a whole lot or a part, or else
  say that they were cut short. They're compared with trying every blend on hundreds of small books,
  with holds and without, cut short at several points on those, held to a known blend on 20,000 books
  with very narrow targets, and timed on books of up to 80,000 lots.
- The screen draws each figure in its place, and `bid` goes with the price for a whole lot. The keys act
  on the selected lot, swap, price or saved blend. A search that's cut short or a save that fails shows
  its warning.
- The sale sheet lists the right lots, values them in order, and pauses for keys between estimates. Its
  selection, `d` and `u` work as described, and the table gets no keys while it's open.
- Esc and the key after it act as two keys, and the same keys leave the same book whether or not you
  wait for an estimate.
- The screen gives the right numbers of held sacks, the right number after a `part` price, and the
  right warnings after a win.
- A long name in the table, the sale sheet or the list of blends keeps its last 10 characters.
- The forms and the trial take what you type. Undo takes back each kind of change, up to its limit.
- The file holds the book, and reads back the same.
- Saving copes with a full disk, a power cut, Ctrl-C, SIGTERM and a second window.
- A hand edit is noticed, and its copy is numbered, named on the screen and printed.

## Where things are
| In src/ | What's there |
|-|-|
| tea, blend, book | These have the lots, a blend's cost and taste, and the records with their rule about sacks. |
| swaps, bids, wins | These are the two searches and the outcomes of a win, with what's promised of each. |
| supplies, cheapest, solver, simplex | These do the arithmetic for the searches. |
| app, sale, forms | These say what each command does. |
| view, lot_table, sale_sheet, trial_panel, dialogs, blend_lists | These draw the screens and take their keys. |
| names, worth_labels, styles | These have the labels and colors that the screens share. |
| main, book_json, file_history | These load and save the book. |
| keyboard | This tells an Esc from the start of another key's code. |

A module's tests are in the .tests file of the same name. These subjects have files of their own.

| Tests in src/ | What they cover |
|-|-|
| swap_dialog, worth_dialog, saved_blends | These cover the dialogs of `s`, of `w`, and of `v` and `l`. |
| holds, winning, shares, undo | These cover held lots, winning a lot or a share of one, and undo. |
| saving, typing_ahead | These run the whole program on a simulated machine. |
| readme | This follows the example above. |
| desk, machine, key_codes, samples, model | These are helpers. The last is a slow model that the searches are compared with. |

The scripts in test/ run the built program, mostly on very large books. NOTES.md has the rules that must
always hold, and the smaller ones that this page leaves out.
