# feasible

A library for C++ that finds the whole range of values, such as a car's speed, that fit the evidence.

You give it a grid for each unknown, some named measurements, and a model. The model takes a range for each unknown, and returns bounds on what those ranges predict for each measurement. The library keeps splitting the grid, and ends with three kinds of region:

- **Excluded:** the bounds miss a named measurement entirely.
- **Consistent:** the bounds lie inside every measurement.
- **Undecided:** any other. It's a single cell whose bounds do neither or where the model failed, or else the model wasn't asked about it, because the calls ran out or were aimed elsewhere, or a correction has just split it off.

It reports outer limits for each unknown, which hold every region that isn't excluded, and how they widen when each measurement is withheld. Each end of a limit is **settled** or **open**, and you can spend your calls on just the ends of one unknown. If a measurement turns out to be wrong, you can correct it without starting again.

## Build it
You need Stet, a C compiler, and a C++20 compiler such as g++ 12.

```sh
stet release feasible.stet --lib c -o out
cc -O2 -c out/feasible_rt.c -o out/rt.o
cc -O2 -c out/feasible_try.c -o out/try.o
ar rs out/libfeasible.a out/rt.o out/try.o

c++ -std=c++20 -O2 -Iinclude -Iout examples/accident.cpp out/libfeasible.a -pthread -o out/accident
out/accident
```

That's an accident expert's program, whose physics and evidence are in examples/skid.hpp. It prints:

```text
                              speed, km/h          friction       reaction, s
all the evidence           68.00  to 74.50     0.64  to  0.76     1.00  to  1.56
without skid marks         64.75  to 74.50     0.64  to  0.76     0.89  to  1.96
without pickup at rest     68.00  to 74.50     0.64  to  0.76     0.50* to  2.50*
without toolbox at rest    68.00  to 77.25     0.64  to  0.76     0.95  to  1.56
without drag sled          64.75  to 74.50     0.53  to  0.78     1.00  to  1.63
* The grid ends here, so values beyond it may fit too.

Excluded: 30 to 55 km/h at friction 0.65 to 1 leaves 3.5 to 18.4 m of skid marks.

Speed alone:
all the evidence           68.00  to 74.50
without skid marks         64.75  to 74.50
without pickup at rest     68.00  to 74.50   (more may fit beyond the grid of reaction, s)
without toolbox at rest    68.00  to 77.25
without drag sled          64.75  to 74.50   (more may fit beyond the grid of reaction, s)
```

## Use it
Compile this as you did accident.cpp. include/feasible.hpp describes every call.

```cpp
#include <cstdio>

#include "feasible.hpp"

using namespace feasible;

// The skid is longest at the highest speed and the lowest friction. The bounds are widened a
// little, so that rounding can't make them too narrow.
std::vector<Range> predict(std::span<const Range> unknowns) {
  Range speed = unknowns[0], friction = unknowns[1];
  double shortest = speed.low * speed.low / (2 * 9.81 * friction.high);
  double longest = speed.high * speed.high / (2 * 9.81 * friction.low);
  return {{shortest * (1 - 1e-12), longest * (1 + 1e-12)}, friction};
}

void print(const std::string &title, const Limits &limits, const FailedCalls &failed) {
  if (failed.first) {
    std::printf("%s: the model failed: %s\n", title.c_str(), failed.first->reason.c_str());
  }
  if (!limits) {
    std::printf("%s: nothing fits\n", title.c_str());
    return;
  }

  // Any unknown's grid can cut the speed short, and not just its own.
  bool reaches_grid = false;
  for (const Limit &limit : *limits) {
    if (limit.reaches_grid_low || limit.reaches_grid_high) reaches_grid = true;
  }
  const Limit &speed = limits->at(0);
  std::printf("%s: %.17g to %.17g m/s%s\n", title.c_str(), speed.range.low, speed.range.high,
              reaches_grid ? ", or beyond the grid" : "");
}

int main() {
  const int max_calls = 100'000;
  Paving paving({Unknown::evenly("speed", 5, 45, 160), Unknown::evenly("friction", 0.3, 1.0, 140)},
                {{"skid marks", {28, 31}}, {"drag sled", {0.65, 0.75}}}, predict, max_calls);

  print("all the evidence", paving.limits(), paving.failed_calls());
  for (const Widening &widening : paving.widenings(predict, max_calls)) {
    print("without " + widening.withheld, widening.limits, widening.failed_calls);
  }
}
```

- **The limits are only as true as the model's bounds,** and only speak of the grid that you give. A `Limit` says when it reaches an end of its own unknown's grid. Read every unknown's flags, since another unknown's grid can set a limit too. In this program, with the drag sled withheld, it's the friction's grid that limits the speed. If you round a limit, or a predicted bound, round it outward, as the example does with examples/rounding.hpp. Give an excluded region's bounds enough decimals that they still miss the measurement, as its "Excluded" line does.
- **A model fails by throwing, or by giving broken bounds.** The region is split, and any cell where it still fails stays in the limits. A tally counts only those single cells, so it may show none even though the model failed every time.
- **Read `failed_calls()` before you allow more calls.** It has how many calls threw, how many gave broken bounds, and the first that did either, with its kind, the ranges that the model was given and the reason. That's the message that was thrown, or the number of bounds returned and wanted, or the first measurement whose bound is broken. Each row of `widenings` has the same. They speak only of that search's own calls, so withholding starts again from none.
- **Your model runs with your floating-point traps and rounding direction,** but never flushes to zero. So a trap stops the program in a search, as it would in a direct call. A flag that you raised, or that any call of your model left raised, is still raised afterward. The library's own work fires no trap and raises no flag.
- **Only `max_calls` cuts a search short.** Throwing doesn't, and canceling the thread inside the model aborts the program.
- **`max_calls` bounds the time and the memory.** If it runs out, the limits still hold but may be wider than they need be, and `tally().not_asked` isn't 0. With the example's model, 4 million calls took 2 s, and left 2 million regions of about 220 bytes each. Withholding a measurement makes a second set of regions, which is often larger.
- **Withholding doesn't finish a search that was cut short.** What the first search's calls didn't reach stays in every row's limits, so a measurement can then seem to make no difference when it does. Before you say that one doesn't matter, check that both ends of the limit are settled, in its row and with all the evidence.
- **`paving.evidence()` gives what a paving was judged by:** each measurement's name and present range, in order. A withheld one runs from minus infinity to infinity.
- **A measurement that's already withheld still gets a row in `widenings`,** and that row shows no change, however much the measurement matters. Look at `evidence()` before you say that one doesn't.
- **To show the reasons,** `paving.region(i)` has a region's ranges, its verdict, the model's bounds, and the name and range of the measurement that they missed. `paving.without("drag sled", predict, max_calls)` gives the regions with that measurement withheld.

## Aim at one unknown
An ordinary search spreads its calls over the whole grid. If the question is about the speed, spend them on its two ends:

```c++
Paving sharper = Paving(unknowns, evidence, predict, 0).sharpened("speed", predict, max_calls);
std::vector<Widening> rows = sharper.aimed_widenings("speed", predict, max_calls);
Paving rest = sharper.aimed_without("drag sled", "speed", predict, max_calls);
```

- **A `Limit` has `is_low_settled` and `is_high_settled`,** after any search. An end is settled if the model was asked about a region that reaches it and isn't excluded. No sharpening can then move it. An open end still holds all that fits, but more calls may move it inward.
- **Settled doesn't mean that the evidence set it.** A cell where the model failed settles an end too, and so does one at the end of the grid. So read the grid's flags as well, and the tally's `model_failed` and `bad_bounds`. `failed_calls()` won't show a cell that failed in an earlier search. A finer grid or tighter bounds may still give narrower limits.
- **Any paving can be sharpened,** again and again, and for any unknown. Each time gives a new paving, which counts only its own calls and failed calls. With seven unknowns and a trivial model, a million calls took under 1 s and 200 MB.
- **`not_asked` needn't be 0 when an aimed search has finished,** since it passes by whatever doesn't hold an open end. The other unknowns' limits still hold, but may be wide.
- **An open end can warn of the grid needlessly.** A "Speed alone" row says `(more may fit beyond the grid of NAME)` for each other unknown whose limits reach an end of its grid, settled or open. An open end may be there only because the search passed those regions by. That's so in the example's row without the drag sled, where the first table shows that the reaction time stays inside its grid.
- **Aimed withholding doesn't ask about what the starting paving left unasked.** So sharpen first, or else sharpen what `aimed_without` returns.

## Correct a measurement
When the lab sends a new figure, give the paving that measurement's name and its new range. The answers that you've paid for are judged again, and the model isn't called:

```c++
Paving revised = paving.corrected("skid marks", {27, 30});
Paving sharper = revised.sharpened("speed", predict, max_calls);
```

- **An excluded region stays excluded as long as its bounds miss some measurement.** If the new range meets them, and they miss no other, the region counts again, since speeds in it may now fit. So the limits can widen as well as narrow.
- **An end that was settled may move, or be open again.** A region that a search would now split gives way to its two halves, not asked. Sharpen the new paving before you report it or withhold from it, since withholding doesn't ask about those halves.
- **Sharpening settles a corrected paving's limits, but it may take a new search to judge everything between them.** Halves that hold no open end stay not asked, however many calls you allow. The example's first table then notes `(regions not asked: N)`, as it does when the calls run out.
- **It's a paving like any other,** and the first one doesn't change. It counts no calls and no failed calls, though a cell where the model failed is still there with its message.
- **Correcting a withheld measurement puts it back in use.** Correcting another leaves it withheld.
- **It makes a second set of regions.** With seven unknowns, correcting 670,000 regions took 0.4 s and 150 MB more.

## What's proved
These hold for any grid, any evidence and any model that returns, and for every paving, whether it's new, sharpened, corrected or has a measurement withheld. They stop at the library's edge: the C++ header and the example are only tested.

**The limits**
- Values on the grid that truly fit the evidence are inside the limits, as long as your model's bounds are true. After a correction, it's the corrected evidence that counts.
- On the same terms, each row of `widenings` holds all the values that fit the other measurements, however few calls it's allowed.
- The limits hold every region that isn't excluded, including each undecided one, and are no wider than those regions. They're absent just when every region is excluded.
- A limit is flagged as reaching an end of its grid just when a cell at that end isn't excluded. So with no flag, and true bounds, no point of the grid at that end fits.
- An end is called settled just when the model was asked about a region that reaches it and isn't excluded, even if the model failed there.

Nothing is proved of values beyond the grid. A speed outside unflagged limits may still fit, at a friction that your grid leaves out.

**The regions**
- Each cell of the grid is in exactly one region, and no region has any other cell.
- A region is excluded only if the bounds that the model gave for that very region miss a measurement. Its verdict names the first that they miss.
- It's consistent only if those bounds lie inside every measurement.
- Any other region is undecided, with the right reason: its bounds overlap, the model failed, its bounds were broken, or it wasn't asked about. If it was asked about, it's a single cell.
- Each count in a tally is the number of regions with that verdict.
- All of that is true of the very evidence that the paving gives you. So a region is excluded just when the model's bounds for it aren't broken, and miss some of that evidence.

**The calls**
- No search calls the model more than `max_calls` times. `widenings` makes one search for each measurement, gives each your `max_calls` and any aim, and makes no other call.
- A search with no aim leaves none of its new regions unasked, unless its calls run out.
- Each call that throws or gives broken bounds is counted once, under the right kind, and no other call is. A paving counts only the calls that made it, and not those of the paving that it came from.
- A first failure is given just when one of those calls failed. It's the earliest, with that call's own ranges and what went wrong: the message, the numbers of bounds returned and wanted, or the first measurement whose bound is broken.

What's said here of the model's calls and answers is proved of `ask`, a one-line function that calls the model. It's only tested that `ask` is given your own model, passes each call on once and unchanged, and is never bypassed.

**Sharpening**
- It keeps the grid, the evidence and each region that had an answer, with that answer.
- It never widens any unknown's limits, and never moves or reopens a settled end.
- If it has calls left over, both ends of its own unknown are settled, or nothing fits.

**Withholding, aimed or not**
- The withheld measurement excludes nothing, and the limits never narrow.
- Each earlier region is still there, with the answer that it had, unless only the withheld measurement excluded it.
- `widenings` has a row for each measurement, in order, with the very limits, tally and failed calls of the paving that `without` made for that measurement.

**Correcting**
- It changes just that measurement's range, and keeps the grid.
- It makes no call, and each answer in the new paving is the one that the same region had before.
- A region of several cells whose answer now decides nothing gives way to its two halves, not asked. Every other region is still there, with any answer that it had. So one whose bounds still miss a measurement stays excluded.

**What's accepted**
- A measurement's range, new or corrected, is accepted just when it holds some real number.
- A problem with such ranges is accepted just when each unknown has two or more finite lines in order, and no name is blank or repeats among the unknowns or among the measurements.
- `Unknown::evenly` accepts any finite range, lowest first, with one or more cells, and its lines begin and end exactly there.
- The library doesn't panic on arguments that it accepts, though it can run out of memory.

## What's checked as it runs
- The header refuses a negative `max_calls`, an empty model, a name that no measurement or no unknown has, and an index that no region has. The library refuses to withhold or correct a position that has no measurement, or to aim at one that has no unknown.

## What's only tested
- The C++ header, which carries values across, looks up names, a region's ranges and the range that it missed, turns the model's exceptions into failures, and gives each search its own copy of the arguments. The proofs rely on those not changing during a call.
- That a paving that you've corrected is unchanged in C++, even with several threads at work. Inside the library, the compiler only lets a correction read it.
- Where a region is cut, and the order of the search. With calls to spare, the verdicts and limits are compared with a plain version that looks at every cell.
- That an aimed search's calls are just those that the rules allow, with the ends taking turns, and that aimed withholding goes on as long as it has something to ask about. Each call is compared with a plain version that looks at every region, with corrections among the searches.
- The wording of the reason for broken bounds, and the example's notes of failed calls, open ends and regions not asked.
- The spacing and order of the lines between `Unknown::evenly`'s ends, and which fault a refusal names.
- That the model and its caller keep their floating-point traps, flags and rounding direction. The header has separate code for processors other than x86-64, which hasn't been tried on one.
- That a lack of memory doesn't abort the program.
- The example's physics, against algebra and simulated accidents. Nothing checks that your own model's bounds are true.
- That the example and this page's program warn of each grid's ends. The first is tried on drawn grids, and the second on every set of flags for three unknowns.
- That the "Excluded" line's figures hold the model's bounds and miss the measurement, and the example's other rounding, which relies on a `printf` that follows the rounding direction, as glibc's does.

The scripts in test/ build and run the C++ tests and the two whole programs above, and compare the example's output with this page.
