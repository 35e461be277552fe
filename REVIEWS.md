# Reviews

## 2027-01-07, of b1af18d
**No bug found.** Everything was tried from C++, against a release build.

- 468,000 pavings from random series of searches, sharpenings, withholdings and corrections, with 0 to 3 unknowns and measurements, equal lines, touching and infinite ranges, short allowances, and models that throw or give broken bounds. A separate checker agreed on the coverage, verdicts, limits, flags, settled ends, tallies and failed calls, and found no fitting point left out. 23,000 of them also ran with the caller and header under ASan and UBSan.
- Odd names (NUL, Unicode spaces, not UTF-8, a megabyte long), grids from subnormal to the largest double, and counts of cells up to the largest integer.
- 300 threads on one paving, interleaved fibers, a 32 KB stack, a model that calls the library, a static paving, `-ffast-math`, floating-point traps and flushing to zero.
- Sizes: 500,000 corrections and sharpenings in a row stayed at 2 MB. Ten million grid lines, 1,600 measurements, and 4 million calls on seven unknowns with many ties each took under 6 s.

### For the owner to decide
These follow the rules as written, but could mislead. The worst is first. Cases 2 to 5 have one unknown with lines 0, 1, … 16, "marks" at 4.5 to 10.5 and "camera" at 2.5 to 13.5, and a model that returns the speed's range as both bounds.

1. **Another unknown's grid can set the speed's limit, and the speed isn't flagged.** README.md's own program prints `without drag sled: 12.75 to 24.75 m/s`, without its "or beyond the grid". But only the friction's grid, 0.3 to 1.0, stops it there: with that grid taken to 1.2 it prints 27.25. Likewise, give the example a friction grid of 0.6 to 0.8 in 80 cells. Its "Speed alone" table says 65.25 to 74.50 without the drag sled, settled and with no `*`, where the full grid gives 64.75. Only the first table warns, by a `*` on the friction. Should a speed that's shown alone carry that warning?
2. **A failure can settle an end while `failed_calls()` is empty.** Let the model throw when the range holds 14.5. The search gives 4 to 15, settled, with 5 failed calls, where a sound model gives 4 to 11. Its sharpening, its correction and both rows of its widenings still end at 15, settled, and have no failed calls. Only the tally shows the cell. Sharpening with a mended model makes no call, so a passing failure stays until the search is started again. Should there be a way to ask about failed cells again?
3. **A correction can leave no sign that the model is broken.** Let the camera's bound always be NaN, and allow 10 calls. All 10 fail. Correct "marks", and the new paving has no failed calls and no failure in its tally, just 11 regions not asked and two open ends.
4. **Withholding a measurement doesn't set aside its broken bound.** With that model and 100 calls, withholding "camera" still gives 0 to 16, settled, though the marks alone allow 4 to 11.
5. **Nothing notices a different model.** Search with 6 calls, and sharpen with a model that doubles the speed. That gives 4 to 6, settled, where the second model alone would keep 2.25 to 5.25. Only a comment in the header says to pass the same one.

On the open question in NOTES.md: correcting "marks" to 4.5 to 12.5 and then sharpening gives 4 to 13, as a fresh search does. Keeping every exclusion, as the ticket words it, would leave out speeds that fit.
