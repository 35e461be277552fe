// Tests how the example rounds a number, and the figures of its "Excluded" line.
#include <cmath>
#include <random>

#include "../examples/report.hpp"
#include "../examples/rounding.hpp"
#include "check.hpp"

static void printed_numbers_err_on_the_side_that_was_asked_for() {
  CHECK(rounded_down("%.1f", 18.3024) == "18.3" && rounded_up("%.1f", 18.3024) == "18.4");
  CHECK(rounded_down("%.1f", 3.59) == "3.5" && rounded_up("%.1f", 3.59) == "3.6");
  CHECK(rounded_down("%.1f", -3.51) == "-3.6" && rounded_up("%.1f", -3.59) == "-3.5");
  CHECK(rounded_down("%.2f", 74.5) == "74.50" && rounded_up("%.2f", 74.5) == "74.50");
  CHECK(rounded_down("%g", 0.6543219) == "0.654321" && rounded_up("%g", 0.6543211) == "0.654322");

  // Each of these times 100 rounds to a whole number, though it lies just beside a hundredth.
  CHECK(rounded_down("%.2f", std::nextafter(0.05, 0)) == "0.04");
  CHECK(rounded_up("%.2f", std::nextafter(0.35, 1)) == "0.36");
  CHECK(std::fegetround() == FE_TONEAREST);
}

static void printing_neither_follows_nor_changes_its_callers_rounding() {
  under_every_rounding([] {
    const std::vector<bool> callers = observed_rounding();
    CHECK(rounded_down("%.1f", 3.59) == "3.5" && rounded_up("%.1f", 3.51) == "3.6");
    CHECK(observed_rounding() == callers);
  });
}

// Rounding any of these numbers to the nearest would make the sentence say too much.
static void an_exclusion_says_no_more_than_the_model_did() {
  Region region{};
  region.ranges = {{30.00001, 54.99999}, {0.6500001, 0.9999999}};
  region.predicted = {{3.59, 18.3024}};
  region.excluded_by = "skid marks";
  CHECK(report::exclusion(region) ==
        "Excluded: 30.0001 to 54.9999 km/h at friction 0.650001 to 0.999999 leaves 3.5 to 18.4 m "
        "of skid marks.");
}

static std::string exclusion_of(Range speed, Range friction) {
  Region region{};
  region.ranges = {speed, friction};
  region.predicted = {{35.5, 95}};
  region.excluded_by = "skid marks";
  return report::exclusion(region);
}

static void an_exclusion_shows_a_fixed_unknown_as_it_was_given() {
  CHECK(exclusion_of({80, 130}, {0.7, 0.7}) ==
        "Excluded: 80 to 130 km/h at friction 0.7 to 0.7 leaves 35.5 to 95.0 m of skid marks.");
}

static void an_exclusions_ranges_are_in_order_and_inside_the_region_however_narrow() {
  std::mt19937_64 random(1);
  auto draw = [&](int narrowing) {
    double low = std::uniform_real_distribution(0.01, 200.0)(random);
    return Range{low, low + std::ldexp(low, -narrowing)};
  };
  auto is_inside = [](Range shown, Range exact) {
    return exact.low <= shown.low && shown.low <= shown.high && shown.high <= exact.high;
  };

  for (int round = 0; round < 6000; round++) {
    Range speed = draw(round % 60), friction = draw(round / 100), shown_speed, shown_friction;
    CHECK(std::sscanf(exclusion_of(speed, friction).c_str(),
                      "Excluded: %lf to %lf km/h at friction %lf to %lf", &shown_speed.low,
                      &shown_speed.high, &shown_friction.low, &shown_friction.high) == 4);
    CHECK(is_inside(shown_speed, speed) && is_inside(shown_friction, friction));
  }
}

static bool misses(Range a, Range b) { return a.high < b.low || b.high < a.low; }

static std::string fixed(int direction, int decimals, double value) {
  char text[1500];  // A double has at most 309 digits before the point, and 1074 after it.
  std::fesetround(direction);
  std::snprintf(text, sizeof text, "%.*f", decimals, value);
  std::fesetround(FE_TONEAREST);
  return text;
}

// Has the marks exclude a region with those bounds, and reads its line as a court would.
static void check_exclusion(Range bounds, Range marks) {
  const Model model = [&](std::span<const Range>) { return std::vector<Range>{bounds}; };
  const std::vector<Unknown> unknowns = {{"speed", {30, 55}}, {"friction", {0.5, 1}}};

  // It's the corrected marks that have to be missed.
  const Paving first(unknowns, {{"skid marks", {-INFINITY, INFINITY}}}, model, 1);
  const Region region = first.corrected("skid marks", marks).region(0);
  CHECK(region.verdict == Verdict::excluded);
  const std::string line = report::exclusion(region);

  char low[1500], high[1500];
  CHECK(std::sscanf(line.c_str(), "Excluded: 30 to 55 km/h at friction 0.5 to 1 leaves %s to %s",
                    low, high) == 2);
  const Range shown{std::atof(low), std::atof(high)};
  CHECK(shown.low <= bounds.low && bounds.high <= shown.high);
  CHECK(misses(shown, marks));

  const std::string finite = std::isfinite(bounds.low) ? low : high;
  const int decimals = static_cast<int>(finite.size() - finite.find('.') - 1);
  CHECK(decimals >= 1);
  CHECK(low == fixed(FE_DOWNWARD, decimals, bounds.low));
  CHECK(high == fixed(FE_UPWARD, decimals, bounds.high));
  for (int fewer = 1; fewer < decimals; fewer++) {
    CHECK(!misses({std::atof(fixed(FE_DOWNWARD, fewer, bounds.low).c_str()),
                   std::atof(fixed(FE_UPWARD, fewer, bounds.high).c_str())},
                  marks));
  }
  under_every_rounding([&] { CHECK(report::exclusion(region) == line); });
}

static void an_exclusions_figures_hold_the_bounds_and_miss_the_marks_however_narrowly() {
  auto check_both_sides = [](Range bounds, double least_marks) {
    check_exclusion(bounds, {least_marks, INFINITY});
    check_exclusion({-bounds.high, -bounds.low}, {-INFINITY, -least_marks});
  };
  std::mt19937_64 random(1);
  for (int round = 0; round < 600; round++) {
    // Marks with few decimals are the ones that a rounded figure can just touch.
    const double scale = std::pow(10, round % 5);
    const double marks =
        std::round(std::uniform_real_distribution(-50.0, 50.0)(random) * scale) / scale;
    const double high = std::nextafter(marks - std::ldexp(1, -round / 10), -INFINITY);
    check_both_sides({high - std::uniform_real_distribution(0.0, 20.0)(random), high}, marks);
  }

  const double largest = std::numeric_limits<double>::max();
  for (double marks : {0.0, 5e-324, 1e-300, 0.1, 1e300, largest}) {
    const double high = std::nextafter(marks, -INFINITY);
    for (double low : {high, -largest, -HUGE_VAL}) check_both_sides({low, high}, marks);
  }
}

int main() {
  printed_numbers_err_on_the_side_that_was_asked_for();
  printing_neither_follows_nor_changes_its_callers_rounding();
  an_exclusion_says_no_more_than_the_model_did();
  an_exclusion_shows_a_fixed_unknown_as_it_was_given();
  an_exclusions_ranges_are_in_order_and_inside_the_region_however_narrow();
  an_exclusions_figures_hold_the_bounds_and_miss_the_marks_however_narrowly();
}
