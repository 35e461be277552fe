// Checks the limits for examples/skid.hpp against algebra and plain simulation, at full size.
#include <algorithm>
#include <random>
#include <set>

#include "../examples/report.hpp"
#include "../examples/skid.hpp"
#include "check.hpp"
#include "problems.hpp"

static Paving pave(std::int64_t cells, double least_friction, std::int64_t max_calls) {
  return Paving({Unknown::evenly("speed", 30, 130, cells),
                 Unknown::evenly("friction", least_friction, 1.0, cells),
                 Unknown::evenly("reaction", 0.5, 2.5, cells)},
                skid::evidence, skid::predict, max_calls);
}

static bool has(Range range, double value) { return range.low <= value && value <= range.high; }

// The speeds in km/h that leave such marks, and that throw the toolbox so far.
static double marks_speed(double meters, double friction) {
  return 3.6 * std::sqrt(2 * friction * 9.81 * meters);
}

static double toolbox_speed(double meters) {
  double a = 1 / (2 * 0.55 * 9.81), b = std::sqrt(2 * 1.8 / 9.81);
  return 3.6 * (std::sqrt(b * b + 4 * a * meters) - b) / (2 * a);
}

static void check_speeds(const Limits &limits, double low, double high) {
  Range found = limits.value()[0].range;
  CHECK(low - 0.25 <= found.low && found.low <= low);
  CHECK(high <= found.high && found.high <= high + 0.25);
}

// The grid has a billion cells, and the five searches make over a million regions in all.
static void a_fine_grid_hugs_the_exact_speeds() {
  Paving paving = pave(1000, 0.3, INT64_MAX);
  check_speeds(paving.limits(), marks_speed(28, 0.65), toolbox_speed(52));

  std::vector<Widening> widenings = paving.widenings(skid::predict, INT64_MAX);
  check_speeds(widenings[0].limits, toolbox_speed(41), toolbox_speed(52));
  check_speeds(widenings[2].limits, marks_speed(28, 0.65), marks_speed(31, 0.75));
  check_speeds(widenings[3].limits, toolbox_speed(41), toolbox_speed(52));

  std::int64_t cells = 0;
  for (std::size_t index = 0; index < paving.region_count(); index++) {
    std::int64_t volume = 1;
    for (Span span : paving.region(index).cells) volume *= span.end - span.start;
    cells += volume;
  }
  CHECK(cells == 1'000'000'000);
}

// Says which measurements one exact accident fits, with none of the model's code.
static std::vector<bool> simulate(double kmh, double friction, double reaction) {
  double speed = kmh / 3.6, marks = speed * speed / (2 * friction * 9.81);
  double toolbox = speed * std::sqrt(2 * 1.8 / 9.81) + speed * speed / (2 * 0.55 * 9.81);
  double outcomes[] = {marks, speed * reaction + marks, toolbox, friction};
  std::vector<bool> fits;
  for (int at = 0; at < 4; at++) fits.push_back(has(skid::evidence[at].range, outcomes[at]));
  return fits;
}

// The grid starts at no friction, where the model throws.
static void simulated_accidents_agree_with_the_regions(std::int64_t max_calls) {
  Paving paving = pave(100, 0, max_calls);
  std::vector<Limit> limits = paving.limits().value();
  std::mt19937_64 random(1);
  int fitting = 0;
  for (std::size_t index = 0; index < paving.region_count(); index++) {
    Region region = paving.region(index);
    for (int sample = 0; sample < 20; sample++) {
      std::vector<double> point;
      for (Range range : region.ranges) {
        point.push_back(std::uniform_real_distribution(range.low, range.high)(random));
      }
      std::vector<bool> fits = simulate(point[0], point[1], point[2]);
      for (int at = 0; at < 4; at++) {
        if (region.excluded_by == skid::evidence[at].name) CHECK(!fits[at]);
        if (region.verdict == Verdict::consistent) CHECK(fits[at]);
      }
      if (std::count(fits.begin(), fits.end(), true) < 4) continue;
      fitting++;
      for (int axis = 0; axis < 3; axis++) CHECK(has(limits[axis].range, point[axis]));
    }
  }
  CHECK(fitting > 0 && limits[1].reaches_grid_low);
}

static void a_forgotten_bound_fails_every_call() {
  std::vector<Measurement> evidence = skid::evidence;
  evidence.push_back({"camera", {60, 80}});
  Paving paving({Unknown::evenly("speed", 30, 130, 400), Unknown::evenly("friction", 0.3, 1.0, 280),
                 Unknown::evenly("reaction", 0.5, 2.5, 200)},
                evidence, skid::predict, 1'000'000);
  FailedCalls failed = paving.failed_calls();
  CHECK(failed.threw == 0 && failed.bad_bounds == 1'000'000);

  FailedCall first = failed.first.value();
  CHECK(first.fault == Fault::bad_bounds && first.ranges.size() == 3);
  CHECK(is_range(first.ranges[0], 30, 130) && is_range(first.ranges[1], 0.3, 1.0) &&
        is_range(first.ranges[2], 0.5, 2.5));
  CHECK(first.reason == "the model returned 4 bounds for 5 measurements");
}

static void printed_numbers_err_on_the_side_that_was_asked_for() {
  CHECK(rounded_down("%.1f", 18.3024) == "18.3" && rounded_up("%.1f", 18.3024) == "18.4");
  CHECK(rounded_down("%.1f", 3.59) == "3.5" && rounded_up("%.1f", 3.59) == "3.6");
  CHECK(rounded_down("%.1f", -3.51) == "-3.6" && rounded_up("%.1f", -3.59) == "-3.5");
  CHECK(rounded_down("%.2f", 74.5) == "74.50" && rounded_up("%.2f", 74.5) == "74.50");
  CHECK(rounded_down("%g", 0.6543219) == "0.654321" && rounded_up("%g", 0.6543211) == "0.654322");

  // Each of these times 100 rounds to a whole number, though it lies just beside a hundredth.
  CHECK(rounded_down("%.2f", std::nextafter(0.05, 0)) == "0.04");
  CHECK(rounded_up("%.2f", std::nextafter(0.35, 1)) == "0.36");
  CHECK(std::fegetround() == FE_TONEAREST);
}

static void printing_neither_follows_nor_changes_its_callers_rounding() {
  under_every_rounding([] {
    const std::vector<bool> callers = observed_rounding();
    CHECK(rounded_down("%.1f", 3.59) == "3.5" && rounded_up("%.1f", 3.51) == "3.6");
    CHECK(observed_rounding() == callers);
  });
}

static void a_row_is_rounded_outward_and_shows_any_trouble() {
  Limits limits = std::vector<Limit>{{"speed", {68.129, 74.501}, true, false}};
  const std::string ends = "   68.12* to 74.51 ";
  Tally clean{}, failed{}, broken{}, cut_short{};
  clean.consistent = clean.overlaps = clean.excluded = 1;
  failed.model_failed = broken.bad_bounds = cut_short.not_asked = 1;
  CHECK(report::row(limits, clean, {}) == ends);
  CHECK(report::row(limits, failed, {}) == ends + "  (the model failed in places)");
  CHECK(report::row(limits, broken, {}) == ends + "  (the model failed in places)");
  CHECK(report::row(limits, cut_short, {}) == ends + "  (regions not asked: 1)");
  CHECK(report::row(std::nullopt, clean, {}) == "  nothing on the grid fits");
}

static void a_row_ends_with_its_failed_calls_whatever_else_it_says() {
  Limits limits = std::vector<Limit>{{"speed", {68, 74.5}, false, false}};
  const FailedCalls failed{2, 3, FailedCall{Fault::threw, {{0, 8}}, "100% wrong"}};
  const std::string ends = "   68.00  to 74.50 ", note = "  (failed calls: 5; first: 100% wrong)";
  Tally troubled{};
  troubled.model_failed = troubled.not_asked = 1;
  CHECK(report::row(limits, {}, failed) == ends + note);
  CHECK(report::row(limits, troubled, failed) ==
        ends + "  (the model failed in places)  (regions not asked: 1)" + note);
  CHECK(report::row(std::nullopt, {}, failed) == "  nothing on the grid fits" + note);
}

static std::string row_of(const Paving &paving) {
  return report::row(paving.limits(), paving.tally(), paving.failed_calls());
}

static void a_row_counts_unasked_regions_and_does_not_blame_the_calls() {
  const Paving sharper =
      pave_speed().corrected("marks", {6.5, 9.5}).sharpened("speed", speed_as_both, 100);
  CHECK(sharper.model_calls() == 2);
  CHECK(row_of(sharper) == "    6.00  to 10.00   (regions not asked: 2)");
  CHECK(row_of(pave_speed(speed_as_both, 3)) == "    0.00* to 16.00*  (regions not asked: 4)");
  CHECK(row_of(pave_speed()) == "    4.00  to 11.00 ");
}

static void a_rows_note_is_true_of_its_regions_however_the_paving_was_made() {
  std::mt19937_64 random(1);
  for (int round = 0; round < 500; round++) {
    Paving paving = pave_speed(speed_as_both, random() % 20);
    for (int step = 0; step < 6; step++) {
      int unasked = 0;
      for (std::size_t index = 0; index < paving.region_count(); index++) {
        unasked += paving.region(index).predicted.empty();
      }
      const std::string row = row_of(paving);
      CHECK(row.substr(std::min(row.find('('), row.size())) ==
            (unasked ? "(regions not asked: " + std::to_string(unasked) + ")" : ""));

      const char *name = random() % 2 ? "marks" : "camera";
      const std::int64_t calls = random() % 20;
      const double low = random() % 20 / 2.0;
      switch (random() % 4) {
        case 0: paving = paving.corrected(name, {low, low + random() % 10}); break;
        case 1: paving = paving.sharpened("speed", speed_as_both, calls); break;
        case 2: paving = paving.without(name, speed_as_both, calls); break;
        default: paving = paving.aimed_without(name, "speed", speed_as_both, calls);
      }
    }
  }
}

static void a_speed_row_tells_of_open_ends_and_not_of_unasked_regions() {
  auto limits = [](bool is_low_settled, bool is_high_settled) -> Limits {
    return std::vector<Limit>{
        {"speed", {68.129, 74.501}, true, false, is_low_settled, is_high_settled},
        {"friction", {0.5, 0.75}, false, false, false, false}};
  };
  const std::string ends = "   68.12* to 74.51 ", note = "  (failed calls: 5; first: no data)";
  Tally tally{};
  tally.not_asked = 1;
  CHECK(report::speed_row(limits(true, true), tally, {}) == ends);
  CHECK(report::speed_row(limits(false, true), tally, {}) == ends + "  (low end open)");
  CHECK(report::speed_row(limits(true, false), tally, {}) == ends + "  (high end open)");

  const FailedCalls failed{2, 3, FailedCall{Fault::threw, {{0, 8}}, "no data"}};
  tally.bad_bounds = 1;
  CHECK(report::speed_row(limits(false, false), tally, failed) ==
        ends + "  (the model failed in places)  (both ends open)" + note);
  CHECK(report::speed_row(std::nullopt, {}, failed) == "  nothing on the grid fits" + note);
}

static void a_speed_row_names_the_other_grids_in_order_before_its_other_notes() {
  Limits limits = std::vector<Limit>{{"speed", {68, 74.5}, false, true, false, true},
                                     {"slope", {0, 1}, true, true, true, true},
                                     {"mass", {2, 3}, false, false, true, true},
                                     {"friction", {0.5, 1}, false, true, false, false}};
  Tally tally{};
  tally.model_failed = 1;
  CHECK(report::speed_row(limits, tally, {1, 0, FailedCall{Fault::threw, {{0, 8}}, "no data"}}) ==
        "   68.00  to 74.50*  (more may fit beyond the grid of slope)"
        "  (more may fit beyond the grid of friction)  (the model failed in places)"
        "  (low end open)  (failed calls: 1; first: no data)");
}

// Whether a region that isn't excluded has the first or the last cell of that unknown's grid.
static bool reaches_an_end(const Paving &paving, std::size_t axis, std::int64_t cells) {
  for (std::size_t index = 0; index < paving.region_count(); index++) {
    const Region region = paving.region(index);
    const Span span = region.cells[axis];
    if (region.verdict != Verdict::excluded && (span.start == 0 || span.end == cells)) return true;
  }
  return false;
}

// The grids are drawn so that each end may or may not cut into what fits.
static void a_speed_row_warns_of_just_the_grids_that_its_own_search_reaches() {
  std::mt19937_64 random(1);
  auto draw = [&](double low, double high) {
    return std::uniform_real_distribution(low, high)(random);
  };
  const std::int64_t cells = 64;
  std::set<std::vector<bool>> kinds;
  for (int round = 0; round < 300; round++) {
    const std::vector<Unknown> unknowns = {
        Unknown::evenly("speed", draw(30, 72), draw(72, 130), cells),
        Unknown::evenly("friction", draw(0.3, 0.7), draw(0.7, 1), cells),
        Unknown::evenly("reaction", draw(0.1, 1.2), draw(1.3, 4), cells)};
    const std::int64_t calls = round % 3 ? 10'000 : round;
    const Paving sharper =
        Paving(unknowns, skid::evidence, skid::predict, 0).sharpened("speed", skid::predict, calls);

    for (const Widening &widening : sharper.aimed_widenings("speed", skid::predict, calls)) {
      const Paving rest = sharper.aimed_without(widening.withheld, "speed", skid::predict, calls);
      const std::string row =
          report::speed_row(widening.limits, widening.tally, widening.failed_calls);
      std::vector<bool> warned;
      for (std::size_t axis = 0; axis < unknowns.size(); axis++) {
        const std::string note = "(more may fit beyond the grid of " + unknowns[axis].name + ")";
        warned.push_back(row.find(axis == 0 ? "*" : note) != std::string::npos);
        CHECK(warned[axis] == reaches_an_end(rest, axis, cells));
      }
      kinds.insert(warned);
    }
  }
  CHECK(kinds.size() == 8);
}

// Rounding any of these numbers to the nearest would make the sentence say too much.
static void an_exclusion_says_no_more_than_the_model_did() {
  Region region{};
  region.ranges = {{30.00001, 54.99999}, {0.6500001, 0.9999999}};
  region.predicted = {{3.59, 18.3024}};
  region.excluded_by = "skid marks";
  CHECK(report::exclusion(region) ==
        "Excluded: 30.0001 to 54.9999 km/h at friction 0.650001 to 0.999999 leaves 3.5 to 18.4 m "
        "of skid marks.");
}

static std::string exclusion_of(Range speed, Range friction) {
  Region region{};
  region.ranges = {speed, friction};
  region.predicted = {{35.5, 95}};
  region.excluded_by = "skid marks";
  return report::exclusion(region);
}

static void an_exclusion_shows_a_fixed_unknown_as_it_was_given() {
  CHECK(exclusion_of({80, 130}, {0.7, 0.7}) ==
        "Excluded: 80 to 130 km/h at friction 0.7 to 0.7 leaves 35.5 to 95.0 m of skid marks.");
}

static void an_exclusions_ranges_are_in_order_and_inside_the_region_however_narrow() {
  std::mt19937_64 random(1);
  auto draw = [&](int narrowing) {
    double low = std::uniform_real_distribution(0.01, 200.0)(random);
    return Range{low, low + std::ldexp(low, -narrowing)};
  };
  auto is_inside = [](Range shown, Range exact) {
    return exact.low <= shown.low && shown.low <= shown.high && shown.high <= exact.high;
  };

  for (int round = 0; round < 6000; round++) {
    Range speed = draw(round % 60), friction = draw(round / 100), shown_speed, shown_friction;
    CHECK(std::sscanf(exclusion_of(speed, friction).c_str(),
                      "Excluded: %lf to %lf km/h at friction %lf to %lf", &shown_speed.low,
                      &shown_speed.high, &shown_friction.low, &shown_friction.high) == 4);
    CHECK(is_inside(shown_speed, speed) && is_inside(shown_friction, friction));
  }
}

static bool misses(Range a, Range b) { return a.high < b.low || b.high < a.low; }

static std::string fixed(int direction, int decimals, double value) {
  char text[1500];  // A double has at most 309 digits before the point, and 1074 after it.
  std::fesetround(direction);
  std::snprintf(text, sizeof text, "%.*f", decimals, value);
  std::fesetround(FE_TONEAREST);
  return text;
}

// Has the marks exclude a region with those bounds, and reads its line as a court would.
static void check_exclusion(Range bounds, Range marks) {
  const Model model = [&](std::span<const Range>) { return std::vector<Range>{bounds}; };
  const std::vector<Unknown> unknowns = {{"speed", {30, 55}}, {"friction", {0.5, 1}}};

  // It's the corrected marks that have to be missed.
  const Paving first(unknowns, {{"skid marks", {-INFINITY, INFINITY}}}, model, 1);
  const Region region = first.corrected("skid marks", marks).region(0);
  CHECK(region.verdict == Verdict::excluded);
  const std::string line = report::exclusion(region);

  char low[1500], high[1500];
  CHECK(std::sscanf(line.c_str(), "Excluded: 30 to 55 km/h at friction 0.5 to 1 leaves %s to %s",
                    low, high) == 2);
  const Range shown{std::atof(low), std::atof(high)};
  CHECK(shown.low <= bounds.low && bounds.high <= shown.high);
  CHECK(misses(shown, marks));

  const std::string finite = std::isfinite(bounds.low) ? low : high;
  const int decimals = static_cast<int>(finite.size() - finite.find('.') - 1);
  CHECK(decimals >= 1);
  CHECK(low == fixed(FE_DOWNWARD, decimals, bounds.low));
  CHECK(high == fixed(FE_UPWARD, decimals, bounds.high));
  for (int fewer = 1; fewer < decimals; fewer++) {
    CHECK(!misses({std::atof(fixed(FE_DOWNWARD, fewer, bounds.low).c_str()),
                   std::atof(fixed(FE_UPWARD, fewer, bounds.high).c_str())},
                  marks));
  }
  under_every_rounding([&] { CHECK(report::exclusion(region) == line); });
}

static void an_exclusions_figures_hold_the_bounds_and_miss_the_marks_however_narrowly() {
  auto check_both_sides = [](Range bounds, double least_marks) {
    check_exclusion(bounds, {least_marks, INFINITY});
    check_exclusion({-bounds.high, -bounds.low}, {-INFINITY, -least_marks});
  };
  std::mt19937_64 random(1);
  for (int round = 0; round < 600; round++) {
    // Marks with few decimals are the ones that a rounded figure can just touch.
    const double scale = std::pow(10, round % 5);
    const double marks =
        std::round(std::uniform_real_distribution(-50.0, 50.0)(random) * scale) / scale;
    const double high = std::nextafter(marks - std::ldexp(1, -round / 10), -INFINITY);
    check_both_sides({high - std::uniform_real_distribution(0.0, 20.0)(random), high}, marks);
  }

  const double largest = std::numeric_limits<double>::max();
  for (double marks : {0.0, 5e-324, 1e-300, 0.1, 1e300, largest}) {
    const double high = std::nextafter(marks, -INFINITY);
    for (double low : {high, -largest, -HUGE_VAL}) check_both_sides({low, high}, marks);
  }
}

int main() {
  printed_numbers_err_on_the_side_that_was_asked_for();
  printing_neither_follows_nor_changes_its_callers_rounding();
  a_row_is_rounded_outward_and_shows_any_trouble();
  a_row_ends_with_its_failed_calls_whatever_else_it_says();
  a_rows_note_is_true_of_its_regions_however_the_paving_was_made();
  a_row_counts_unasked_regions_and_does_not_blame_the_calls();
  a_speed_row_tells_of_open_ends_and_not_of_unasked_regions();
  a_speed_row_names_the_other_grids_in_order_before_its_other_notes();
  a_speed_row_warns_of_just_the_grids_that_its_own_search_reaches();
  an_exclusion_says_no_more_than_the_model_did();
  an_exclusion_shows_a_fixed_unknown_as_it_was_given();
  an_exclusions_ranges_are_in_order_and_inside_the_region_however_narrow();
  an_exclusions_figures_hold_the_bounds_and_miss_the_marks_however_narrowly();
  a_fine_grid_hugs_the_exact_speeds();
  simulated_accidents_agree_with_the_regions(2000);
  simulated_accidents_agree_with_the_regions(INT64_MAX);
  a_forgotten_bound_fails_every_call();
}
