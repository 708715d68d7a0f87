# Notes

## Open questions
SPEC.md leaves these open. Each has the answer that the program goes by until the owner gives one.

- **Do sacks differ in weight?** SPEC.md averages by weight, but doesn't list a weight among what she
  enters. Each lot has its own whole number of kilos a sack, and the form offers 60.
- **What stays the same in a swap?** The number of sacks. The weight can then change, so "cheaper"
  means cheaper by the kilo, and a suggestion shows the new weight.
- **What if the trial misses the target?** Then there's no good blend to be cheaper than, so the
  search offers the cheapest ways to reach the target, and says when they cost more.
- **What is a lot at auction compared with?** With the cheapest blend of the trial's size that can be
  found without it, and not with the trial as typed. A careless trial would otherwise raise the bid.
- **Can a blend that misses the target be saved?** Yes, with a warning. Only a lack of sacks stops it.

## Rules that must always hold
1. My blends use whole sacks, and all my saved blends together never use more of a lot than exists.
2. A suggested swap keeps every weight-averaged score within its range.
3. A lot that I haven't tasted is never suggested.
4. A suggested swap uses only sacks that I have free, and if my trial was already good, it's cheaper.
5. If I pay the price that I'm shown for a lot, the blend that I'm shown with it saves money.
6. What I've entered is never lost without my being told.
