// Prints the speeds that fit the evidence in skid.hpp, and how much each piece of it matters.
#include <cstdio>

#include "feasible.hpp"
#include "rounding.hpp"
#include "skid.hpp"

using namespace feasible;

static void print_row(const std::string &title, const Limits &limits, const Tally &tally) {
  std::printf("%-24s", title.c_str());
  if (!limits) {
    std::puts("  nothing on the grid fits");
    return;
  }

  // Rounding to the nearest could print a narrower range than the one that was found.
  for (const Limit &limit : *limits) {
    std::printf("  %s%c to %s%c", rounded_down("%6.2f", limit.range.low).c_str(),
                limit.reaches_grid_low ? '*' : ' ', rounded_up("%5.2f", limit.range.high).c_str(),
                limit.reaches_grid_high ? '*' : ' ');
  }
  if (tally.model_failed + tally.bad_bounds > 0) std::printf("  (the model failed in places)");
  if (tally.not_asked > 0) std::printf("  (the calls ran out)");
  std::puts("");
}

// The sentence stays true if the region is rounded inward, and what it predicts is rounded outward.
static void print_exclusion(const Region &region) {
  Range speed = region.ranges[0], friction = region.ranges[1], marks = region.predicted[0];
  std::printf("\nExcluded: %s to %s km/h at friction %s to %s leaves %s to %s m of %s.\n",
              rounded_up("%g", speed.low).c_str(), rounded_down("%g", speed.high).c_str(),
              rounded_up("%g", friction.low).c_str(), rounded_down("%g", friction.high).c_str(),
              rounded_down("%.1f", marks.low).c_str(), rounded_up("%.1f", marks.high).c_str(),
              region.excluded_by.c_str());
}

int main() {
  const std::vector<Unknown> unknowns = {
      Unknown::evenly("speed, km/h", 30, 130, 400),
      Unknown::evenly("friction", 0.3, 1.0, 280),
      Unknown::evenly("reaction, s", 0.5, 2.5, 200),
  };
  const std::int64_t max_calls = 1'000'000;
  const Paving paving(unknowns, skid::evidence, skid::predict, max_calls);

  std::printf("%-24s", "");
  for (const Unknown &unknown : unknowns) std::printf("%17s ", unknown.name.c_str());
  std::puts("");
  print_row("all the evidence", paving.limits(), paving.tally());
  for (const Widening &widening : paving.widenings(skid::predict, max_calls)) {
    print_row("without " + widening.withheld, widening.limits, widening.tally);
  }
  std::puts("* The grid ends here, so values beyond it may fit too.");

  for (std::size_t index = 0; index < paving.region_count(); index++) {
    Region region = paving.region(index);
    if (region.excluded_by != skid::evidence[0].name) continue;
    print_exclusion(region);
    break;
  }
}
