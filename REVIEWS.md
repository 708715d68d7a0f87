# Reviews

## 2027-01-09, at 2bd2dc4
I typed into the built program, at 80 by 24, and read the screen and book.json.

### Bug: Esc can fail to cancel "What did you pay?", so the wrong lot or price is recorded
It happens when the form's lot still shows `…`, and another key follows Esc before the value comes.

**Input.** Take the sample, set all three ranges to 7.0–7.0, and double the trial to 24 Kericho, 20 Nandi,
28 Murang'a and 8 Kisii. Press `b`, ↓ and Enter at once, so that the form shows `Kirinyaga PF1 8134  …`.
Then type one of these, with 0.3 s between keys.

| Keys | The right answer | What was saved |
|-|-|-|
| Esc, ↑, Enter, 2.10, Enter | Embu is won at $2.10, and Kirinyaga is still at auction | **Kirinyaga** is won at $2.10, all 40 sacks, and Embu is still at auction |
| 3, Esc, Enter, 2, Enter | Kirinyaga is won at $2.00 | Kirinyaga is won at **$32.00** |

**Why.** The form says "Esc cancel", and case 4 of the ticket says "Esc goes back to the sheet, with nothing
changed. Enter then opens the form with both fields empty." The same keys give the right answers if I
first wait for the value.

It doesn't need such a narrow target. With 100 priced lots, ranges of 6.4–6.6 and a trial of 200 sacks,
Esc, ↓, Enter, 1.50, Enter also won the wrong lot, and then held it and made its blend the trial. There's
no warning, though the usual "Won …" names the lot and the price, and `u` takes it back. NOTES.md says
that Esc and a key can arrive as one, but not that the form then ignores both.

### For the owner to decide
NOTES.md or README.md names each of these gaps, so I don't count them as bugs.
1. **On the sheet, the key after Esc is dropped during an estimate, and later keys act at the table.** With
   rows still filling in, Esc, `l`, `d` deleted the table's selected lot, and not a saved blend. Esc, ↓, ↓,
   `d` deleted the lot above the one that I meant. The screen says what was removed.
2. **Paying more for a share can get it held, where paying less doesn't.** In the ticket's book, Ash shows
   `bid 4.66`. One sack at 4.60 is left as ordinary stock, which is the open question on rule 10. One
   sack at 9.70 is held, and its blend takes the trial from $3.000/kg to $3.570/kg. Both give a warning.
3. **The sheet doesn't say how many sacks a `part` price is for.** Cedar's `part 4.99` is for 2 sacks of
   12, which only `w` at the table tells you. Winning all 12 at 4.99 gives no warning.
4. **A `bid` with a `?` can be far too high, and winning it gives no warning.** With 64 lots and ranges of
   6.5–6.5, a lot showed `bid 4.99?` and was won and held at 4.50, though two lots in stock met the
   target at $2.60/kg. With those two as the trial, it showed `bid 2.59?`.
5. **Each `+` or `-` takes one of the 100 steps of undo.** After `d` on a lot and 100 such keys, the lot
   couldn't be brought back.
6. **A hand edit in the last instant of a save is lost with no copy.** That was 17 of 1,500 edits, each
   made within 3 ms of a key, so a person is unlikely to meet it.

### What else I tried, and found right
- 484 random small books, with holds, saved blends, untasted lots and sacks of unlike weights. Every row of
  the sheet agreed with trying every blend. So did the saved book after each of 1,584 wins, whole or a
  share, and at, under or over the bid. `u` restored each of those that I undid.
- Odd numbers in both fields of the form, a share at and below the sacks in saved blends, several wins
  and deletions typed in one burst, a paste, the mouse, and long names or ones with control characters.
- A book.json that's empty, cut short, doubled, or has a misspelled or repeated field is refused. So are a
  link that leads out of the folder, and a second window through a link to the folder. A broken hand edit
  of the open book is kept in a copy, and if the folder is removed, the book is printed at the end.
- A sheet of 1,500 lots, and a book of 900,000, where winning a share took 5 s.
