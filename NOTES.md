# Notes

## Rules that must always hold
1. A speed that fits the evidence is never left outside the reported limits, as long as my model's bounds are true. The same goes for each widening, and the evidence that it keeps.
2. A region is excluded only when the bounds that my model gave for that very region miss a named measurement entirely.
3. A region is called consistent only when its predicted bounds lie inside every measurement.
4. Undecided regions always count toward the limits, including those where my model failed or was never asked.
5. The regions cover the starting grid exactly, without overlap.
6. Withholding a piece of evidence never narrows the limits, and that piece then excludes nothing.
7. The limits are no wider than the regions that weren't excluded.
8. No search calls my model more often than I allowed.
9. A tally, the kind of an undecided region, the flags for the grid's ends and whether an end is settled are true of the regions behind them. A widening's are those of its own search.
10. Every call of my model that throws or gives broken bounds is counted once, under the right kind, and no other call is, however few calls I allow.
11. A first failure is given just when there was a failure, and it is the earliest, with the very ranges that my model saw.
12. A settled end is final: no sharpening, for any unknown, can move it or open it again. If sharpening has calls left over, both ends of its unknown are settled, or nothing fits.
13. Sharpening never widens any unknown's limits, never drops an answer that a region had, and never leaves out a speed that fits. Rules 1 to 11 hold of what it and aimed withholding give me.
14. A correction never calls my model, and never makes up an answer: each answer in the new paving is the one that the same region had before. Rules 1 to 13 hold of the new paving, with the corrected evidence.
15. The paving that I corrected doesn't change.
16. After a correction, a region stays excluded just when its bounds still miss some measurement.
17. The evidence that a paving gives me is the very evidence that its regions were judged by.
18. A speed that's shown alone is warned of whenever its search reaches an end of any unknown's grid, settled or open.
19. A search never turns off a trap of mine while my model runs, and never loses a flag. My traps never fire on the search's own work.
20. An "Excluded" line's figures hold the model's bounds and miss the measurement.

## Other rules
- Ranges include both ends, so a prediction that only touches a measurement doesn't miss it.
- One broken bound voids the whole answer, which then excludes nothing.
- Splitting stops at a single cell, or when the allowance of calls is spent. Nothing that the model throws ends a search.
- A region is split across the unknown that has the most cells in it, the first of them on a tie. A search with no aim goes breadth first, so a shortage of calls is spread over the whole grid.
- A region holds an end of a limit if it isn't excluded and no other such region has a cell further out. It's cells that are compared, even where equal lines give them the same value. The end is settled if the model was asked about any region that holds it, even if it failed there, and is otherwise open.
- Sharpening asks only about regions, not yet asked, that hold an open end of its unknown. The ends take turns, a call each, low first, and one with nothing to ask about is passed over. It stops when neither has anything, and what it passed by stays not asked.
- Of an end's regions, the smallest goes first, by its cells along each unknown added together. On a tie it's the one that's listed first. So two sharpenings in a row, the first with an even allowance, give the same regions as one with both allowances.
- A sharpened paving counts only that sharpening's calls and failed calls. A measurement that was withheld stays withheld.
- Neighboring regions share a grid line, so the ranges that the model sees for them have that one value in common. Their cells never overlap.
- Grid lines may be uneven, and two may be equal, which fixes an unknown at one value. There have to be two or more, finite and in order.
- A limit reaches an end of the grid when a cell at that end isn't excluded. If that cell has no width and is excluded, the limit may have the end's value with no flag.
- A measurement or a predicted bound may be infinite at either end, but has to hold some real number.
- Names are UTF-8. They can't be blank, and can't repeat among the unknowns or among the measurements.
- A region that misses several measurements names the first.
- Withholding only explores again what that measurement alone excluded. It doesn't finish a search that was cut short, since the limits could then narrow.
- Aimed withholding reopens the same regions, and spends its calls on them and their parts as sharpening does. It never asks about a region that the starting paving left unasked, so an end that one holds may stay open with calls left over.
- A name that no unknown has is refused before any call, even a blank one, and even if there's no measurement to withhold.
- A correction gives one measurement a new range, under the same name and in the same place. Every region that has an answer is judged again by it. If a search would now split it, its two halves take its place, not asked. A region that wasn't asked about stays as it is.
- A region that stays excluded after a correction names the first measurement that it misses now, which may not be the one that it named before.
- A corrected paving counts no calls and no failed calls, and an end that was settled may move or be open again. Correcting a withheld measurement puts it back in use, and correcting another leaves it withheld.
- A correction refuses a name that no measurement has, and then a range that holds no real number, with the message that a new paving would give.
- A paving gives its evidence as each measurement's name and present range, in order. A withheld one runs from minus infinity to infinity, so it can't be told from one that was given that range.
- A wrong number of bounds is the reason given even if one of them is broken too. A withheld measurement's bound still has to be sound, and is named if it's the first that isn't.
- The model runs on its caller's thread. Each call begins with just the traps and the rounding direction that the caller had set, even for the SSE unit alone, whatever an earlier call did to them. Flushing to zero is off while the model runs. The caller has its own mode again afterward.
- A call of the model finds the flags as the call before it left them, or else as the caller did. A flag that was raised before the search, or as any call ended, is raised afterward, even if a later call cleared it. No other flag is, and no other call of the library changes a flag.
- In the example's first table, a row has `(regions not asked: N)` whenever its tally has any, whatever the reason.
- In the example's report, a row whose search had a failed call ends with `(failed calls: N; first: REASON)`, after its other notes, even if nothing fits. N is the two counts together.
- The example's second table, "Speed alone:", notes the speed's open ends where the first would count the regions not asked. It marks the grid's ends with `*` too, and doesn't repeat the footnote. The notes of other unknowns' grids come in the unknowns' order, before the row's other notes.
- The example rounds a number's exact binary value, so an upper limit a hair above 1.55 prints as 1.56. Its "Excluded" line rounds the predicted bounds outward, and the region inward, except that a range too narrow for that is shown unrounded. The bounds get the fewest decimals, one or more and the same for both, with which they still miss the measurement when they're read back as the nearest doubles.
