# Notes

## Rules that must always hold
They hold of every paving, whether it's new, sharpened, corrected or has a measurement withheld, and of every search, aimed or not.

1. A speed that fits the evidence is never left outside the reported limits, as long as my model's bounds are true. For a widening it's the evidence that it keeps that counts, and after a correction it's the corrected evidence.
2. A region is excluded just when the bounds that my model gave for that very region aren't broken, and miss a named measurement entirely. So after a correction, it stays excluded just when they still miss one.
3. A region is called consistent only when its predicted bounds lie inside every measurement.
4. The limits hold every region that isn't excluded, including those where my model failed or was never asked, and are no wider than those regions.
5. The regions cover the starting grid exactly, without overlap.
6. Withholding a piece of evidence never narrows the limits, and that piece then excludes nothing.
7. No search calls my model more often than I allowed.
8. A tally, the kind of an undecided region, the flags for the grid's ends and whether an end is settled are true of the regions behind them. A widening's are those of its own search.
9. Every call of my model that throws or gives broken bounds is counted once, under the right kind, and no other call is, however few calls I allow. A first failure is given just when there was one, and it is the earliest, with the very ranges that my model saw.
10. Sharpening, for any unknown, never widens any limit, never drops an answer that a region had, and never moves or reopens a settled end. If it has calls left over, both ends of its unknown are settled, or nothing fits.
11. A correction never calls my model, never changes the paving that I corrected, and never makes up an answer: each answer in the new paving is the one that the same region had before.
12. The evidence that a paving gives me is the very evidence that its regions were judged by.
13. A speed that's shown alone is warned of whenever its search reaches an end of any unknown's grid, settled or open.
14. A search never turns off a trap of mine while my model runs, and never loses a flag. My traps never fire on the search's own work.
15. An "Excluded" line's figures hold the model's bounds and miss the measurement.

## Other rules
**Ranges, grids and names**
- Ranges include both ends, so a prediction that only touches a measurement doesn't miss it.
- A measurement or a predicted bound may be infinite at either end. A measurement that's given the range from minus infinity to infinity can't be told from a withheld one.
- Grid lines may be uneven, and two may be equal, which fixes an unknown at one value.
- Neighboring regions share a grid line, so the ranges that the model sees for them have that one value in common.
- If the cell at an end of the grid has no width and is excluded, a limit may have that end's value with no flag.
- Names are UTF-8.

**The order of a search**
- A region is split across the unknown that has the most cells in it, the first of them on a tie. A search with no aim goes breadth first.
- A region holds an end of a limit if it isn't excluded and no other such region has a cell further out. It's cells that are compared, even where equal lines give them the same value.
- Sharpening asks only about regions, not yet asked, that hold an open end of its unknown. The ends take turns, a call each, low first, and one with nothing to ask about is passed over. It stops when neither has anything.
- Of an end's regions, the smallest goes first, by its cells along each unknown added together. On a tie it's the one that's listed first. So two sharpenings in a row, the first with an even allowance, give the same regions as one with both allowances.
- Aimed withholding reopens the same regions as any other, and spends its calls on them and their parts as sharpening does.

**Refusals and failures**
- A name that no unknown has is refused before any call, even a blank one, and even if there's no measurement to withhold.
- A correction refuses a name that no measurement has, and then a range that holds no real number, with the message that a new paving would give.
- A wrong number of bounds is the reason given even if one of them is broken too. A withheld measurement is named if its bound is the first that's broken.

**Floating point**
- The model runs on its caller's thread. Each call begins with just the traps and the rounding direction that the caller had set, even for the SSE unit alone, whatever an earlier call did to them. The caller has its own mode again afterward.
- A call of the model finds the flags as the call before it left them, or else as the caller did. A flag that any call left raised is raised afterward, even if a later call cleared it. A call of the library that isn't a search changes no flag.

**The example's report**
- In the first table, a row has `(regions not asked: N)` whenever its tally has any, whatever the reason.
- A row whose search had a failed call ends with `(failed calls: N; first: REASON)`, after its other notes, even if nothing fits. N is the two counts together.
- The second table, "Speed alone:", notes the speed's open ends where the first would count the regions not asked. It marks the grid's ends with `*` too, and doesn't repeat the footnote. The notes of other unknowns' grids come in the unknowns' order, before the row's other notes.
- It rounds a number's exact binary value, so an upper limit a hair above 1.55 prints as 1.56.
- The "Excluded" line rounds the predicted bounds outward, and the region inward, except that a range too narrow for that is shown unrounded. The bounds get the fewest decimals, one or more and the same for both, with which they still miss the measurement when they're read back as the nearest doubles.
