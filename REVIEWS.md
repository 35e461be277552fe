# Reviews

## 2027-01-07, of b1af18d
**No bug found.** Everything was tried from C++, against a release build.

- 468,000 pavings from random series of searches, sharpenings, withholdings and corrections, with 0 to 3 unknowns and measurements, equal lines, touching and infinite ranges, short allowances, and models that throw or give broken bounds. A separate checker agreed on the coverage, verdicts, limits, flags, settled ends, tallies and failed calls, and found no fitting point left out. 23,000 of them also ran with the caller and header under ASan and UBSan.
- Odd names (NUL, Unicode spaces, not UTF-8, a megabyte long), grids from subnormal to the largest double, and counts of cells up to the largest integer.
- 300 threads on one paving, interleaved fibers, a 32 KB stack, a model that calls the library, a static paving, `-ffast-math`, floating-point traps and flushing to zero.
- Sizes: 500,000 corrections and sharpenings in a row stayed at 2 MB. Ten million grid lines, 1,600 measurements, and 4 million calls on seven unknowns with many ties each took under 6 s.

### For the owner to decide
These follow the rules as written, but could mislead. The worst is first. Cases 2 to 5 have one unknown with lines 0, 1, … 16, "marks" at 4.5 to 10.5 and "camera" at 2.5 to 13.5, and a model that returns the speed's range as both bounds.

1. **Another unknown's grid can set the speed's limit, and the speed isn't flagged.** README.md's own program prints `without drag sled: 12.75 to 24.75 m/s`, without its "or beyond the grid". But only the friction's grid, 0.3 to 1.0, stops it there: with that grid taken to 1.2 it prints 27.25. Likewise, give the example a friction grid of 0.6 to 0.8 in 80 cells. Its "Speed alone" table says 65.25 to 74.50 without the drag sled, settled and with no `*`, where the full grid gives 64.75. Only the first table warns, by a `*` on the friction. Should a speed that's shown alone carry that warning?
2. **A failure can settle an end while `failed_calls()` is empty.** Let the model throw when the range holds 14.5. The search gives 4 to 15, settled, with 5 failed calls, where a sound model gives 4 to 11. Its sharpening, its correction and both rows of its widenings still end at 15, settled, and have no failed calls. Only the tally shows the cell. Sharpening with a mended model makes no call, so a passing failure stays until the search is started again. Should there be a way to ask about failed cells again?
3. **A correction can leave no sign that the model is broken.** Let the camera's bound always be NaN, and allow 10 calls. All 10 fail. Correct "marks", and the new paving has no failed calls and no failure in its tally, just 11 regions not asked and two open ends.
4. **Withholding a measurement doesn't set aside its broken bound.** With that model and 100 calls, withholding "camera" still gives 0 to 16, settled, though the marks alone allow 4 to 11.
5. **Nothing notices a different model.** Search with 6 calls, and sharpen with a model that doubles the speed. That gives 4 to 6, settled, where the second model alone would keep 2.25 to 5.25. Only a comment in the header says to pass the same one.

On the open question in NOTES.md: correcting "marks" to 4.5 to 12.5 and then sharpening gives 4 to 13, as a fresh search does. Keeping every exclusion, as the ticket words it, would leave out speeds that fit.

## 2027-01-07, a second review, of af47d1a
**No bug found.** This looked where the first review didn't, from C++, against a clone that was built by README.md's own commands.

- 1,000 accidents built from a known answer, half of them exactly on grid lines. Each was inside the limits. Correcting all four measurements and then sharpening gave a fresh search's limits, as did reversing the unknowns and the measurements. Aimed withholding gave a fresh search's speeds.
- The example's physics against 128-bit arithmetic: 10 million bounds held, in all four rounding directions, from subnormal to huge values. Its report was also read with loose and contradictory evidence, and with reaction times from 0.
- Failing each `malloc` in turn, the library's own as well as the header's, in every kind of search, a correction, a refusal and a call from inside the model. There was no leak, no wrong limit, and no change to the earlier paving or the floating-point mode. Really running out of memory threw `std::bad_alloc`.
- The C++ tests and the example from five earlier commits still compile and pass, unchanged. A small caller gave the same output under eight sets of compiler flags, including LTO and static linking, and was clean under Valgrind.
- Signals during a search, forking inside the model, 50,000 short-lived threads, 100,000 pavings at once, and a plugin loaded 2,000 times. A plugin needs `-fPIC` on README.md's two `cc` lines.
- Times. Each search copies every region, so many small searches of a large paving are slow. With seven unknowns, a million calls took 1 s in one sharpening, and 91 s in a thousand. The widenings of 300 measurements on 51,000 regions took 43 s.

### For the owner to decide
These also follow the rules as written. The worst is first. Cases 1 to 3 start from the first review's one unknown, measurements and model.

1. **A model that relies on floating-point traps can lose them, and give a wrong answer with no warning.** Let there be one measurement, 1 to 2, whose bounds are the `fmin` and `fmax` of `sqrt(12 - speed)` at the range's two ends. Speeds of 8 to 11 fit. With `feenableexcept(FE_INVALID)`, calling that model directly on 0 to 16 stops the program. In a search the trap is off, the NaN is dropped, and the result is that nothing fits, with no failed call. `fetestexcept` afterward shows nothing either, if the caller had traps on or was rounding upward. The model is at fault, and it gives 7 to 16 if it tests the flag itself and throws. But only NOTES.md says that traps are off, and nothing says that flags are lost. Should the model keep its caller's traps, or README.md and the header warn of it?
2. **A measurement that's already withheld gets a row that says it makes no difference.** Withhold "marks", and ask for that paving's widenings. The paving and its "marks" row both give 2 to 14, settled, though the marks narrow that to 4 to 11. A C++ `Paving` can't say which measurements are withheld, or what ranges its corrections left. Should it give the evidence that it was judged by?
3. **Nothing finishes a corrected paving.** Correct "marks" to 6.5 to 9.5, and sharpen. The limits are right, but 7–8 and 8–9 stay not asked however many calls are allowed, so no region is consistent, where a fresh search has two. Given that paving, the example's `report::row` says `(the calls ran out)`, though 2 of 100 were used. Should there be a way to ask about all that's left?
4. **The "Excluded" line can round away its own reason.** Give the example skid marks of 18.35 to 31. It prints `Excluded: 30 to 55 km/h at friction 0.65 to 1 leaves 3.5 to 18.4 m of skid marks.` That's true, and so is the exclusion, since the bound is 18.3024. But a court would see 18.4 inside the measurement. Should the line show enough digits to keep the miss?
5. **A search can't be called off safely.** Canceling its thread inside the model aborts the program, as README.md says. Throwing from the example's model after 1,000 calls, to stop it, takes 62,211 more calls, and gives 67.5 to 75.25 km/h, settled, where a finished search gives 68 to 74.5. Those calls are reported as failed, but sharpening can't take the search up again. Should a model be able to say "stop here", and leave the rest not asked?
