# feasible

This library finds the whole range of values that fit some evidence. It's for someone like an accident expert, who has to show a court every speed that fits the skid marks, and not just the likeliest. You call it from C++, and it's written in Stet, whose compiler proves its main rules.

You give it a grid of cells for each unknown, a range for each named measurement, and a **model**. That's your own function, which takes a range for each unknown and returns bounds on what those ranges predict for each measurement.

The library keeps splitting the grid and asking your model about the parts. The result is a **paving**: a set of box-shaped regions that cover the grid without overlap, as paving stones cover a yard. Each region has one of three verdicts.

- It's **excluded** if its bounds miss a measurement entirely.
- It's **consistent** if its bounds lie inside every measurement.
- Otherwise it's **undecided**. Either it's a single cell whose bounds do neither or where the model failed, or the model wasn't asked about it.

A paving gives you each unknown's **limits**, which hold every region that isn't excluded. Its **widenings** are the limits with each measurement withheld in turn, and show how much each one matters.

## Find the speeds that fit
You need Stet, a C compiler, and a C++20 compiler such as g++ 12. First build the library:

```sh
stet release feasible.stet --lib c -o out
cc -O2 -c out/feasible_rt.c -o out/rt.o
cc -O2 -c out/feasible_try.c -o out/try.o
ar rs out/libfeasible.a out/rt.o out/try.o
```

Save this program as out/speed.cpp. It finds a car's speed from its skid marks, and from a drag sled's test of the road's friction.

```cpp
#include <cstdio>

#include "feasible.hpp"

using namespace feasible;

// The skid is longest at the highest speed and the lowest friction. The bounds are widened a
// little, so that rounding can't make them too narrow.
std::vector<Range> predict(std::span<const Range> unknowns) {
  Range speed = unknowns[0], friction = unknowns[1];
  double shortest = speed.low * speed.low / (2 * 9.81 * friction.high);
  double longest = speed.high * speed.high / (2 * 9.81 * friction.low);
  return {{shortest * (1 - 1e-12), longest * (1 + 1e-12)}, friction};
}

void print(const std::string &title, const Limits &limits, const FailedCalls &failed) {
  if (failed.first) {
    std::printf("%s: the model failed: %s\n", title.c_str(), failed.first->reason.c_str());
  }
  if (!limits) {
    std::printf("%s: nothing fits\n", title.c_str());
    return;
  }

  // Any unknown's grid can cut the speed short, and not just its own.
  bool reaches_grid = false;
  for (const Limit &limit : *limits) {
    if (limit.reaches_grid_low || limit.reaches_grid_high) reaches_grid = true;
  }
  const Limit &speed = limits->at(0);
  std::printf("%s: %.17g to %.17g m/s%s\n", title.c_str(), speed.range.low, speed.range.high,
              reaches_grid ? ", or beyond the grid" : "");
}

int main() {
  const std::vector<Unknown> unknowns = {Unknown::evenly("speed", 5, 45, 160),
                                         Unknown::evenly("friction", 0.3, 1.0, 140)};
  const std::vector<Measurement> evidence = {{"skid marks", {28, 31}}, {"drag sled", {0.65, 0.75}}};
  const int max_calls = 100'000;
  const Paving paving(unknowns, evidence, predict, max_calls);

  print("all the evidence", paving.limits(), paving.failed_calls());
  for (const Widening &widening : paving.widenings(predict, max_calls)) {
    print("without " + widening.withheld, widening.limits, widening.failed_calls);
  }
}
```

Compile it and run it:

```sh
c++ -std=c++20 -O2 -Iinclude -Iout out/speed.cpp out/libfeasible.a -pthread -o out/speed
out/speed
```

```text
all the evidence: 18.75 to 21.5 m/s
without skid marks: 5 to 45 m/s, or beyond the grid
without drag sled: 12.75 to 24.75 m/s, or beyond the grid
```

include/feasible.hpp describes every call, and include/feasible/values.hpp describes the results.

### Writing the model
- **The limits are only as true as your model's bounds,** and nothing checks those.
- **Every search of a paving needs the same model.** Earlier answers are used again, and nothing notices a different model, so the limits would mix the two.
- **A model fails by throwing, or by giving broken bounds:** too few, too many, or one that holds no number. One broken bound voids the whole answer. The region is then split, and any cell where the model still fails stays in the limits.
- **A cell where the model failed is never asked about again.** Once you've mended the model, make a new paving from the start.
- **Only `max_calls` cuts a search short.** Throwing doesn't, and canceling the thread inside the model aborts the program.
- **The model runs with your floating-point traps and rounding direction,** but never flushes to zero. So a trap stops the program, as it would in a direct call. A flag that you or the model left raised is still raised afterward, and the library's own work fires no trap and raises no flag.

### Reading the results
- **The limits only speak of your grid.** A speed outside them may still fit, at a friction that your grid leaves out. A `Limit` has flags that say when it reaches an end of its own unknown's grid. Read every unknown's flags, since another's grid can set a limit too. In the last row above, it's the friction's grid that limits the speed.
- **Each end of a limit is settled or open.** It's settled if the model was asked about a region that reaches it and isn't excluded. An open end still holds all that fits, but more calls may move it inward.
- **Settled doesn't mean that the evidence set it.** A cell where the model failed settles an end too, and so does one at the end of the grid. A finer grid or tighter bounds may still give narrower limits.
- **Look for failures in two places, before you allow more calls.** `failed_calls()` counts the calls that failed, and describes the first. But it covers only the search that made this paving or row, and no earlier one. The `model_failed` and `bad_bounds` of `tally()` count the single cells where any search failed, so they may be 0 even though the model failed every time.
- **`max_calls` bounds the time and the memory.** If it runs out, the limits may be wider than they need be, and `tally().not_asked` isn't 0. With the accident example's model, 4 million calls took 2 s, and left 2 million regions of about 220 bytes each.
- **Round outward,** whether it's a limit or a predicted bound, as examples/rounding.hpp does. `paving.region(i)` gives a region's bounds and the measurement that they missed. Show those with enough decimals that they still miss it.

### Withholding a measurement
`paving.without("drag sled", predict, max_calls)` gives the whole paving behind one row of the widenings. It explores again only what that measurement alone excluded, and makes a second set of regions, which is often larger.

- **Withholding doesn't finish a search that was cut short.** What the first search didn't reach stays in every row's limits, so a measurement that matters can seem not to. Check that both ends are settled, in its row and with all the evidence.
- **A measurement that's already withheld still gets a row,** which shows no change however much it matters. `paving.evidence()` lists each measurement's name and present range, in order, and a withheld one runs from minus infinity to infinity.
- **A withheld measurement's broken bound still voids the answer.** So withholding is no way around a model that can't predict that measurement.

## Aim at one unknown
An ordinary search spreads its calls over the whole grid. **Sharpening** spends them on the open ends of one unknown, and gives a new paving that counts only its own calls. You can sharpen any paving, again and again, and for any unknown. Try these lines at the end of `main`:

```c++
Paving sharper = Paving(unknowns, evidence, predict, 0).sharpened("speed", predict, max_calls);
std::vector<Widening> rows = sharper.aimed_widenings("speed", predict, max_calls);
Paving rest = sharper.aimed_without("drag sled", "speed", predict, max_calls);
```

- **An aimed search leaves regions not asked, even when it has finished.** So the other unknowns' limits still hold, but may be wide.
- **Aimed withholding doesn't ask about what the starting paving left unasked,** so an end may stay open with calls left over. Sharpen first, or else sharpen what `aimed_without` returns.

## Correct a measurement
When the lab sends a new figure, a **correction** judges the model's answers again, without calling it. The first paving doesn't change.

```c++
Paving revised = paving.corrected("skid marks", {27, 30}).sharpened("speed", predict, max_calls);
```

- **The limits can widen as well as narrow,** since an excluded region counts again if its bounds no longer miss any measurement.
- **Sharpen a corrected paving before you report it or withhold from it.** A region that a search would now split gives way to its two halves, not asked, so a settled end may move or be open again.
- **It may take a new search to judge everything between the limits.** Sharpening passes by the halves that hold no open end, however many calls you allow.
- **A correction counts no calls and no failed calls,** though a cell where the model failed is still there with its message.
- **Correcting a withheld measurement puts it back in use.** Correcting another leaves it withheld.
- **A correction makes a second set of regions.** With seven unknowns, 670,000 regions took 0.4 s and 150 MB more.

## A whole report
examples/accident.cpp prints an expert's report, from the physics and the evidence in examples/skid.hpp.

```sh
c++ -std=c++20 -O2 -Iinclude -Iout examples/accident.cpp out/libfeasible.a -pthread -o out/accident
out/accident
```

```text
                              speed, km/h          friction       reaction, s
all the evidence           68.00  to 74.50     0.64  to  0.76     1.00  to  1.56
without skid marks         64.75  to 74.50     0.64  to  0.76     0.89  to  1.96
without pickup at rest     68.00  to 74.50     0.64  to  0.76     0.50* to  2.50*
without toolbox at rest    68.00  to 77.25     0.64  to  0.76     0.95  to  1.56
without drag sled          64.75  to 74.50     0.53  to  0.78     1.00  to  1.63
* The grid ends here, so values beyond it may fit too.

Excluded: 30 to 55 km/h at friction 0.65 to 1 leaves 3.5 to 18.4 m of skid marks.

Speed alone:
all the evidence           68.00  to 74.50
without skid marks         64.75  to 74.50
without pickup at rest     68.00  to 74.50   (more may fit beyond the grid of reaction, s)
without toolbox at rest    68.00  to 77.25
without drag sled          64.75  to 74.50   (more may fit beyond the grid of reaction, s)
```

The first table notes `(regions not asked: N)` on any row that has some, which needn't mean that the calls ran out. The second comes from aimed searches. A row there names each other unknown whose limits reach an end of its grid, and **an open end can make that warning a needless one.** That's so without the drag sled, where the first table shows that the reaction time stays inside its grid.

## What's proved
These hold for any grid, any evidence and any model that returns, and for every paving, however it was made. The claims behind them are in proved.stet, feasible.stet and src/.

**The limits**
- Values on the grid that truly fit the evidence, with any corrections, are inside the limits, as long as your model's bounds are true. Likewise each widening holds all that fits the other measurements, however few calls it's allowed.
- The limits hold every region that isn't excluded, and are no wider. They're absent just when every region is excluded.
- A limit is flagged just when a cell at that end of its grid isn't excluded, and an end is called settled just when it is. Nothing is proved of values beyond the grid.

**The regions**
- Each cell of the grid is in exactly one region, and no region has any other cell.
- A region is excluded just when the model's bounds for that very region aren't broken, and miss some of the evidence that the paving gives you. Its verdict names the first measurement that they miss.
- It's consistent only if those bounds lie inside every measurement. Any other region is undecided for the reason given, and is a single cell if it was asked about.
- Each count in a tally is the number of regions with that verdict.

**The calls**
- No search calls the model more than `max_calls` times. `widenings` makes one such search for each measurement, with your aim if you gave one, and no other call.
- A search with no aim leaves none of its new regions unasked, unless its calls run out.
- Each of a search's calls that fails is counted once, under the right kind, and no other call is. A first failure is given just when there was one. It's the earliest, with that call's own ranges and what went wrong: the message, the numbers of bounds returned and wanted, or the first measurement whose bound is broken.

**Making one paving from another**
- Sharpening keeps the grid, the evidence, and each region that had an answer, with that answer. It never widens a limit, and never moves or reopens a settled end. If it has calls left over, both ends of its unknown are settled, or nothing fits.
- After withholding, aimed or not, that measurement excludes nothing, and the limits are no narrower. Each region is still there with its answer, unless only that measurement excluded it. The rows of `widenings` come in order, with the very limits, tallies and failed calls of those pavings.
- A correction changes just that measurement's range, and keeps the grid. It makes no call, and makes up no answer. A region of several cells whose answer now decides nothing gives way to its two halves, not asked, and every other region is still there with any answer that it had.

**What's accepted**
- A measurement's range, new or corrected, is accepted just when it holds some real number. A problem with such ranges is accepted just when each unknown has two or more finite lines in order, and no name is blank or repeats among the unknowns or among the measurements.
- `Unknown::evenly` accepts any finite range, lowest first, with one or more cells, and its lines begin and end exactly there.
- The library doesn't panic on arguments that it accepts, though it can run out of memory. It checks on every call that the measurement or unknown that it's given exists.

## What's only tested
The proofs stop at the edge of the Stet code, so these are only tested:

- The C++ headers carry values across, look up names and ranges, and turn the model's exceptions into failures. They give each search its own copy of its arguments, which the proofs rely on. They check each call for a negative `max_calls`, an empty model, an unknown name and a bad index.
- Your own model gets each call once and unchanged. The proofs speak of `ask`, a one-line function that calls it.
- Several threads can use one paving, which doesn't change, and a lack of memory doesn't abort the program.
- The model and its caller keep their floating-point traps, flags and rounding direction. The code for processors other than x86-64 hasn't been tried on one.
- Regions are cut and asked about in the order that NOTES.md gives, and aimed withholding goes on while it has something to ask about. Searches are compared with plain versions that look at every cell or every region.
- The inner lines of `Unknown::evenly` are in order and evenly spaced, and a refusal or a failure has the right words.
- The example's physics agrees with algebra and simulated accidents. Its notes and warnings are true, and its "Excluded" line holds the model's bounds and misses the measurement. Its rounding needs a `printf` that follows the rounding direction, as glibc's does.
- Both programs on this page print what's shown, and warn of each grid's ends.

## Change it
`stet prove --thorough` checks the proofs, and `stet test --thorough --scripts` runs the tests, including the C++ ones in test/. If you change any Stet code, also build the library as above, and commit what that saves in proofs/found/.
