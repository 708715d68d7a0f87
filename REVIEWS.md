# Reviews

## 2027-01-09, at 2bd2dc4
I typed into the built program, at 80 by 24, and read the screen and book.json.

### Bug: Esc can fail to cancel "What did you pay?", so the wrong lot or price is recorded
It happens when the form's lot still shows `…`, and another key follows Esc before the value comes.

**Input.** Take the sample, set all three ranges to 7.0–7.0, and double the trial to 24 Kericho, 20 Nandi,
28 Murang'a and 8 Kisii. Press `b`, ↓ and Enter at once, so that the form shows `Kirinyaga PF1 8134  …`.
Then type one of these, with 0.3 s between keys.

| Keys | The right answer | What was saved |
|-|-|-|
| Esc, ↑, Enter, 2.10, Enter | Embu is won at $2.10, and Kirinyaga is still at auction | **Kirinyaga** is won at $2.10, all 40 sacks, and Embu is still at auction |
| 3, Esc, Enter, 2, Enter | Kirinyaga is won at $2.00 | Kirinyaga is won at **$32.00** |

**Why.** The form says "Esc cancel", and case 4 of the ticket says "Esc goes back to the sheet, with nothing
changed. Enter then opens the form with both fields empty." The same keys give the right answers if I
first wait for the value.

It doesn't need such a narrow target. With 100 priced lots, ranges of 6.4–6.6 and a trial of 200 sacks,
Esc, ↓, Enter, 1.50, Enter also won the wrong lot, and then held it and made its blend the trial. There's
no warning, though the usual "Won …" names the lot and the price, and `u` takes it back. NOTES.md says
that Esc and a key can arrive as one, but not that the form then ignores both.

### For the owner to decide
NOTES.md or README.md names each of these gaps, so I don't count them as bugs.
1. **On the sheet, the key after Esc is dropped during an estimate, and later keys act at the table.** With
   rows still filling in, Esc, `l`, `d` deleted the table's selected lot, and not a saved blend. Esc, ↓, ↓,
   `d` deleted the lot above the one that I meant. The screen says what was removed.
2. **Paying more for a share can get it held, where paying less doesn't.** In the ticket's book, Ash shows
   `bid 4.66`. One sack at 4.60 is left as ordinary stock, which is the open question on rule 10. One
   sack at 9.70 is held, and its blend takes the trial from $3.000/kg to $3.570/kg. Both give a warning.
3. **The sheet doesn't say how many sacks a `part` price is for.** Cedar's `part 4.99` is for 2 sacks of
   12, which only `w` at the table tells you. Winning all 12 at 4.99 gives no warning.
4. **A `bid` with a `?` can be far too high, and winning it gives no warning.** With 64 lots and ranges of
   6.5–6.5, a lot showed `bid 4.99?` and was won and held at 4.50, though two lots in stock met the
   target at $2.60/kg. With those two as the trial, it showed `bid 2.59?`.
5. **Each `+` or `-` takes one of the 100 steps of undo.** After `d` on a lot and 100 such keys, the lot
   couldn't be brought back.
6. **A hand edit in the last instant of a save is lost with no copy.** That was 17 of 1,500 edits, each
   made within 3 ms of a key, so a person is unlikely to meet it.

### What else I tried, and found right
- 484 random small books, with holds, saved blends, untasted lots and sacks of unlike weights. Every row of
  the sheet agreed with trying every blend. So did the saved book after each of 1,584 wins, whole or a
  share, and at, under or over the bid. `u` restored each of those that I undid.
- Odd numbers in both fields of the form, a share at and below the sacks in saved blends, several wins
  and deletions typed in one burst, a paste, the mouse, and long names or ones with control characters.
- A book.json that's empty, cut short, doubled, or has a misspelled or repeated field is refused. So are a
  link that leads out of the folder, and a second window through a link to the folder. A broken hand edit
  of the open book is kept in a copy, and if the folder is removed, the book is printed at the end.
- A sheet of 1,500 lots, and a book of 900,000, where winning a share took 5 s.

## 2027-01-09, a second review, at 8ff1fc2
The code is as it was above. I looked at the table, its dialogs, and larger searches, again by typing into the
built program. Both bugs need her to type on without watching the screen.

### Bug: if `v` is refused, the blend's name runs as commands, and can delete a saved blend or rename a lot
**Input.** Take the sample, and type 27 against Kericho, which has 26 free. Press `v`, type a name, and press
Enter. Following README.md gets there too: after `l`, Enter and saving Week 2, the next `l` and Enter give a
trial that's 2 sacks short.

| The name | What was saved |
|-|-|
| `Blend 2` | **Week 1 is deleted,** and its 40 sacks are free to be used again |
| `Week 2`, which is the form's own hint | The selected lot is renamed **`Kericho BP1 4471ek 2`** |
| `House blend` | The 27 is undone, and the trial is replaced by a swap |

No new blend is saved. With an empty trial, `Blend 2` deletes Week 1 as well.

**The right answer** is that the save is refused and the book is as it was. The owner has twice asked that keys
meant for a dialog shouldn't delete things, for `l d d` and for `l` with no blends. Here the refusal is shown
only until the name's first letter, and "Deleted Week 1" only from the `d` until Enter. After Enter, the first
two cases leave no message, and the first leaves a trial with no `!` or warning. Rule 7 says that nothing is
lost without her being told. `u` takes it back, if she notices before she quits.

### Bug: at the table too, Esc can fail to close a dialog, so a price that she types is lost
It's like the first review's bug, but needs no sale sheet. NOTES.md gives a rule on Esc only for the sheet.

**Input.** Take that review's book: the sample, with ranges of 7.0–7.0 and the trial doubled. Choose Kirinyaga,
and type `w`, Esc, `e`, Tab, 3.10, Enter, with 0.3 s between keys. The estimate takes about 3 s.

**The right answer** is that Kirinyaga costs 3.10, as it does if I wait for the dialog before pressing Esc.

**What it did.** Kirinyaga still has no price, and there's no message. With 100 lots, ranges of 6.4–6.6 and a
trial of 200 sacks, the price was lost too, and the Enter **replaced the trial** with the estimate's blend.

### For the owner to decide
NOTES.md names the first four, and nothing rules out the fifth.
1. **A lot in lighter sacks can be bid above the price of the same tea in stock.** Blends are compared by the
   kilo at the same number of sacks, so a smaller blend can look cheaper. Take three lots that all score 6.5,
   a target of 6.0–7.0, and a trial of 20 Cheap and 20 Dear, which is 2,800 kg for $8,400.

   | Lot | Sacks | Kilos a sack | Price |
   |-|-|-|-|
   | Cheap | 20 | 70 | 2.00 |
   | Dear | 100 | 70 | 4.00 |
   | Light | 20 | 50 | none |

   Light shows `bid 4.39`, though there's plenty of Dear at 4.00. Winning at that price gives no warning, and
   a trial of 2,400 kg. If she needs 2,800 kg, making it up with Dear leaves her **$390 worse off**. With Light
   in stock at 4.30, `s` says that swapping Dear for it "saves $100.00" for the same weight of tea. At 2,800 kg
   it costs $300 more. The new weight is shown, but nothing points out that it fell.
2. **An old blend can't be cleared away without its tea coming back.** In the sample, I won Embu, saved its
   blend and deleted that. Embu was then held with 20 sacks free, which every suggestion has to use.
3. **Editing a price rewrites what past blends cost.** Kericho at 4.00 takes Week 1 from $7,947.24 to
   $8,785.00, with no word.
4. **The copy of a hand edit isn't private.** With book.json at mode 600, book.edited-1.json was 644.
5. **Saved blends can look alike.** "House blend 2027 week 11", 12 and 13, of 200 sacks each, all show as
   `House blend 2027 wee…`, even at 140 columns. The whole name shows only after Enter or `d`.

### What else I tried, and found right
- 3,000 random books of 4 to 7 lots and trials of 20 to 300 sacks, half of them with prices, weights and scores
  at their limits. The best swap and the prices from `w` agreed with trying every blend, but for 5 searches
  that said that they were cut short, which I didn't compare.
- 150 books with hard targets and up to 9,999 sacks. On a busy machine, `s` took 2.7 s at most, and `w` 4.9 s.
- 200 runs of 110 random keys, pastes and resizes, down to one row and one column. None panicked or overdrew a
  lot. Each book opened again to the same screen, and `u` led back to the sample.
- Odd numbers in the form for a lot and in book.json. None was rounded. Long lists and recipes scroll.
- 150 kills during saves left a whole book each time, though 64 left a stray file beside it. A save that failed
  was shown, and went through later. Replacing the folder while it's open lets a second window in, but the
  first then keeps that one's work in a copy.
- Ten years of weekly blends take 0.04 s for a `+`, and thirty years 0.4 s.
