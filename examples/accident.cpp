// Prints the speeds that fit the evidence in skid.hpp, and how much each piece of it matters.
#include <cmath>
#include <cstdio>

#include "feasible.hpp"
#include "skid.hpp"

using namespace feasible;

static void print_row(const std::string &title, const Limits &limits, const Tally &tally) {
  std::printf("%-24s", title.c_str());
  if (!limits) {
    std::puts("  nothing on the grid fits");
    return;
  }

  // Rounding to the nearest could print a narrower range than the one that was found.
  for (const Limit &limit : *limits) {
    std::printf("  %6.2f%c to %5.2f%c", std::floor(limit.range.low * 100) / 100,
                limit.reaches_grid_low ? '*' : ' ', std::ceil(limit.range.high * 100) / 100,
                limit.reaches_grid_high ? '*' : ' ');
  }
  if (tally.model_failed + tally.bad_bounds > 0) std::printf("  (the model failed in places)");
  if (tally.not_asked > 0) std::printf("  (the calls ran out)");
  std::puts("");
}

int main() {
  const std::vector<Unknown> unknowns = {
      Unknown::evenly("speed, km/h", 30, 130, 400),
      Unknown::evenly("friction", 0.3, 1.0, 280),
      Unknown::evenly("reaction, s", 0.5, 2.5, 200),
  };
  const std::int64_t max_calls = 1'000'000;
  const Paving paving(unknowns, skid::evidence, skid::predict, max_calls);

  std::printf("%-24s", "");
  for (const Unknown &unknown : unknowns) std::printf("%17s ", unknown.name.c_str());
  std::puts("");
  print_row("all the evidence", paving.limits(), paving.tally());
  for (const Widening &widening : paving.widenings(skid::predict, max_calls)) {
    print_row("without " + widening.withheld, widening.limits, widening.tally);
  }
  std::puts("* The grid ends here, so values beyond it may fit too.");

  for (std::size_t index = 0; index < paving.region_count(); index++) {
    Region region = paving.region(index);
    if (region.excluded_by != skid::evidence[0].name) continue;
    std::printf("\nExcluded: %g to %g km/h at friction %g to %g leaves %.1f to %.1f m of %s.\n",
                region.ranges[0].low, region.ranges[0].high, region.ranges[1].low,
                region.ranges[1].high, region.predicted[0].low, region.predicted[0].high,
                region.excluded_by.c_str());
    break;
  }
}
