// Prints the speeds that fit the evidence in skid.hpp, and how much each piece of it matters.
#include <cstdio>

#include "feasible.hpp"
#include "report.hpp"
#include "skid.hpp"

using namespace feasible;

// Prints a row for the paving and one for each of its widenings, in the words that `row` gives.
static void print_rows(const Paving &paving, const std::vector<Widening> &widenings, auto row) {
  auto print = [](const std::string &title, const std::string &text) {
    std::printf("%-24s%s\n", title.c_str(), text.c_str());
  };
  print("all the evidence", row(paving.limits(), paving.tally(), paving.failed_calls()));
  for (const Widening &widening : widenings) {
    print("without " + widening.withheld,
          row(widening.limits, widening.tally, widening.failed_calls));
  }
}

int main() {
  const std::vector<Unknown> unknowns = {
      Unknown::evenly("speed, km/h", 30, 130, 400),
      Unknown::evenly("friction", 0.3, 1.0, 280),
      Unknown::evenly("reaction, s", 0.5, 2.5, 200),
  };
  const std::int64_t max_calls = 1'000'000;
  const Paving paving(unknowns, skid::evidence, skid::predict, max_calls);

  std::printf("%-24s", "");
  for (const Unknown &unknown : unknowns) std::printf("%17s ", unknown.name.c_str());
  std::puts("");
  print_rows(paving, paving.widenings(skid::predict, max_calls), report::row);
  std::puts("* The grid ends here, so values beyond it may fit too.");

  for (std::size_t index = 0; index < paving.region_count(); index++) {
    Region region = paving.region(index);
    if (region.excluded_by != skid::evidence[0].name) continue;
    std::printf("\n%s\n", report::exclusion(region).c_str());
    break;
  }

  const std::string &speed = unknowns[0].name;
  const Paving unasked(unknowns, skid::evidence, skid::predict, 0);
  const Paving sharper = unasked.sharpened(speed, skid::predict, max_calls);
  std::puts("\nSpeed alone:");
  print_rows(sharper, sharper.aimed_widenings(speed, skid::predict, max_calls), report::speed_row);
}
