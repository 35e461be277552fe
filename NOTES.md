# Notes

## Open questions
- SPEC.md doesn't say whether a prediction that only touches a measurement misses it. Here ranges include both ends, so it doesn't, and the region is kept.
- SPEC.md doesn't say what to make of an answer that's only partly broken, such as one NaN among good bounds. Here the whole answer counts as a failure of the model, and excludes nothing.
- SPEC.md doesn't say when the splitting stops. Here it stops at one cell of the caller's grid, or when the caller's allowance of model calls is spent.

## Rules that must always hold
1. A speed that fits the evidence is never left outside the reported limits, as long as my model's bounds are true.
2. A region is excluded only when the bounds that my model gave for that very region miss a named measurement entirely.
3. A region is called consistent only when its predicted bounds lie inside every measurement.
4. Undecided regions always count toward the limits, including those where my model failed or was never asked.
5. The regions cover the starting grid exactly, without overlap.
6. Withholding a piece of evidence never narrows the limits, and that piece then excludes nothing.
7. The limits are no wider than the regions that weren't excluded.
