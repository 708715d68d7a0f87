# Blending to the Sample

A tea buyer's table for the terminal. It mixes lots in whole sacks to match a house taste, shows what
a trial blend costs and where it misses, searches for cheaper swaps, and estimates the most that a lot
at auction is worth paying.

    stet build
    cp -r sample tmp/sample && tmp/main tmp/sample    # try it on a week of made-up lots
    tmp/main                                          # start your own book, in ./tea-book

The book is FOLDER/book.json, and is saved at each change. The screen needs 80 columns and 24 rows.

## A week's work
1. Press `t` and give the range for color, briskness and body, on whatever scale you taste by.
2. Press `a` for each lot. Leave the price blank if it's still to be auctioned, and the scores blank
   if you haven't tasted it.
3. Choose a lot with ↑ and ↓, and type a number of sacks. The cost and the scores follow each key.
   A `!` marks more sacks than are free.
4. Press `s` for swaps. The first is the cheapest blend that was found with that many sacks, and the
   rest exchange one lot for another. To start from nothing, type the total against any lot first.
5. Press `w` on a lot to see what it's worth: the highest price at which a blend with it beats the
   cheapest blend without it. The price falls as you use more of the lot, so it shows several.
6. Press `v` to save the blend, which sets its sacks aside. Next week, `l` and Enter start from it.

In the sample, `s` saves $561.10, and `w` on Embu BP1 7708 gives $3.38 a kilo.

| Other keys | |
|-|-|
| `+` `-` or → ← | one sack more or fewer |
| Backspace, `c` | erase a digit, or clear the trial |
| `e`, `d` | edit or delete the lot |
| `l` and then `d` | delete a saved blend, which frees its sacks |
| `u`, `q` | undo, quit |

A search for swaps stops after about half a second, and an estimate after about two. That's usually
ample for 60 lots. The screen says so if one was cut short.

## What's proved
- Blends use whole sacks, and all saved blends together never use more of a lot than exists, even in
  a book that was read from an edited file.
- A blend's cost and its weight-averaged scores are added up exactly. A score is never rounded into
  its range, or out of it.
- A suggested swap keeps every weight-averaged score within its range, has no untasted or unpriced
  lot, uses only free sacks, and keeps the number of sacks. If the trial was already priced, on
  target and within the free sacks, the swap is cheaper by the kilo.
- At a price that's given for a lot, the blend that's given with it is cheaper by the kilo than the
  one without the lot, and at a cent more it isn't, unless the price is the highest that can be
  entered. Both blends are tasted, on target and within the free sacks.

The searches themselves aren't proved. The rules for what they find hold because each proposed blend
is checked exactly, on every call, and it's that check that's proved.

## What's only tested
- That the searches find the cheapest blend and the highest price. They're compared with trying every
  blend on hundreds of small books, and run on books of thousands of lots.
- The screen, the forms, undo, and the figure given for a saving.
- Saving and loading, including a full disk, a power cut and a second window.

## Where things are
| In src/ | |
|-|-|
| tea, blend, book | Lots, a blend's cost and taste, and the records with their rule about sacks |
| swaps, bids | The two searches, and what's claimed of their answers |
| supplies, cheapest, solver, simplex | The arithmetic under them |
| app, forms | What each command does |
| view, lot_table, trial_panel, dialogs, blend_lists, styles | The screen and its keys |
| main, book_json | Loading and saving |

NOTES.md has the open questions and the smaller rules.
