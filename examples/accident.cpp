// Prints the speeds that fit the evidence in skid.hpp, and how much each piece of it matters.
#include <cstdio>

#include "feasible.hpp"
#include "report.hpp"
#include "skid.hpp"

using namespace feasible;

static void print_row(const std::string &title, const Limits &limits, const Tally &tally,
                      const FailedCalls &failed) {
  std::printf("%-24s%s\n", title.c_str(), report::row(limits, tally, failed).c_str());
}

int main() {
  const std::vector<Unknown> unknowns = {
      Unknown::evenly("speed, km/h", 30, 130, 400),
      Unknown::evenly("friction", 0.3, 1.0, 280),
      Unknown::evenly("reaction, s", 0.5, 2.5, 200),
  };
  const std::int64_t max_calls = 1'000'000;
  const Paving paving(unknowns, skid::evidence, skid::predict, max_calls);

  std::printf("%-24s", "");
  for (const Unknown &unknown : unknowns) std::printf("%17s ", unknown.name.c_str());
  std::puts("");
  print_row("all the evidence", paving.limits(), paving.tally(), paving.failed_calls());
  for (const Widening &widening : paving.widenings(skid::predict, max_calls)) {
    print_row("without " + widening.withheld, widening.limits, widening.tally,
              widening.failed_calls);
  }
  std::puts("* The grid ends here, so values beyond it may fit too.");

  for (std::size_t index = 0; index < paving.region_count(); index++) {
    Region region = paving.region(index);
    if (region.excluded_by != skid::evidence[0].name) continue;
    std::printf("\n%s\n", report::exclusion(region).c_str());
    break;
  }
}
