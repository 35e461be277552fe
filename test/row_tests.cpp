// Tests the wording of the rows in the example's two tables.
#include <algorithm>
#include <random>
#include <set>

#include "../examples/report.hpp"
#include "../examples/skid.hpp"
#include "check.hpp"
#include "problems.hpp"

static void a_row_is_rounded_outward_and_shows_any_trouble() {
  Limits limits = std::vector<Limit>{{"speed", {68.129, 74.501}, true, false}};
  const std::string ends = "   68.12* to 74.51 ";
  Tally clean{}, failed{}, broken{}, cut_short{};
  clean.consistent = clean.overlaps = clean.excluded = 1;
  failed.model_failed = broken.bad_bounds = cut_short.not_asked = 1;
  CHECK(report::row(limits, clean, {}) == ends);
  CHECK(report::row(limits, failed, {}) == ends + "  (the model failed in places)");
  CHECK(report::row(limits, broken, {}) == ends + "  (the model failed in places)");
  CHECK(report::row(limits, cut_short, {}) == ends + "  (regions not asked: 1)");
  CHECK(report::row(std::nullopt, clean, {}) == "  nothing on the grid fits");
}

static void a_row_ends_with_its_failed_calls_whatever_else_it_says() {
  Limits limits = std::vector<Limit>{{"speed", {68, 74.5}, false, false}};
  const FailedCalls failed{2, 3, FailedCall{Fault::threw, {{0, 8}}, "100% wrong"}};
  const std::string ends = "   68.00  to 74.50 ", note = "  (failed calls: 5; first: 100% wrong)";
  Tally troubled{};
  troubled.model_failed = troubled.not_asked = 1;
  CHECK(report::row(limits, {}, failed) == ends + note);
  CHECK(report::row(limits, troubled, failed) ==
        ends + "  (the model failed in places)  (regions not asked: 1)" + note);
  CHECK(report::row(std::nullopt, {}, failed) == "  nothing on the grid fits" + note);
}

static std::string row_of(const Paving &paving) {
  return report::row(paving.limits(), paving.tally(), paving.failed_calls());
}

static void a_row_counts_unasked_regions_and_does_not_blame_the_calls() {
  const Paving sharper =
      pave_speed().corrected("marks", {6.5, 9.5}).sharpened("speed", speed_as_both, 100);
  CHECK(sharper.model_calls() == 2);
  CHECK(row_of(sharper) == "    6.00  to 10.00   (regions not asked: 2)");
  CHECK(row_of(pave_speed(speed_as_both, 3)) == "    0.00* to 16.00*  (regions not asked: 4)");
  CHECK(row_of(pave_speed()) == "    4.00  to 11.00 ");
}

static void a_rows_note_is_true_of_its_regions_however_the_paving_was_made() {
  std::mt19937_64 random(1);
  for (int round = 0; round < 500; round++) {
    Paving paving = pave_speed(speed_as_both, random() % 20);
    for (int step = 0; step < 6; step++) {
      int unasked = 0;
      for (std::size_t index = 0; index < paving.region_count(); index++) {
        unasked += paving.region(index).predicted.empty();
      }
      const std::string row = row_of(paving);
      CHECK(row.substr(std::min(row.find('('), row.size())) ==
            (unasked ? "(regions not asked: " + std::to_string(unasked) + ")" : ""));

      const char *name = random() % 2 ? "marks" : "camera";
      const std::int64_t calls = random() % 20;
      const double low = random() % 20 / 2.0;
      switch (random() % 4) {
        case 0: paving = paving.corrected(name, {low, low + random() % 10}); break;
        case 1: paving = paving.sharpened("speed", speed_as_both, calls); break;
        case 2: paving = paving.without(name, speed_as_both, calls); break;
        default: paving = paving.aimed_without(name, "speed", speed_as_both, calls);
      }
    }
  }
}

static void a_speed_row_tells_of_open_ends_and_not_of_unasked_regions() {
  auto limits = [](bool is_low_settled, bool is_high_settled) -> Limits {
    return std::vector<Limit>{
        {"speed", {68.129, 74.501}, true, false, is_low_settled, is_high_settled},
        {"friction", {0.5, 0.75}, false, false, false, false}};
  };
  const std::string ends = "   68.12* to 74.51 ", note = "  (failed calls: 5; first: no data)";
  Tally tally{};
  tally.not_asked = 1;
  CHECK(report::speed_row(limits(true, true), tally, {}) == ends);
  CHECK(report::speed_row(limits(false, true), tally, {}) == ends + "  (low end open)");
  CHECK(report::speed_row(limits(true, false), tally, {}) == ends + "  (high end open)");

  const FailedCalls failed{2, 3, FailedCall{Fault::threw, {{0, 8}}, "no data"}};
  tally.bad_bounds = 1;
  CHECK(report::speed_row(limits(false, false), tally, failed) ==
        ends + "  (the model failed in places)  (both ends open)" + note);
  CHECK(report::speed_row(std::nullopt, {}, failed) == "  nothing on the grid fits" + note);
}

static void a_speed_row_names_the_other_grids_in_order_before_its_other_notes() {
  Limits limits = std::vector<Limit>{{"speed", {68, 74.5}, false, true, false, true},
                                     {"slope", {0, 1}, true, true, true, true},
                                     {"mass", {2, 3}, false, false, true, true},
                                     {"friction", {0.5, 1}, false, true, false, false}};
  Tally tally{};
  tally.model_failed = 1;
  CHECK(report::speed_row(limits, tally, {1, 0, FailedCall{Fault::threw, {{0, 8}}, "no data"}}) ==
        "   68.00  to 74.50*  (more may fit beyond the grid of slope)"
        "  (more may fit beyond the grid of friction)  (the model failed in places)"
        "  (low end open)  (failed calls: 1; first: no data)");
}

// Whether a region that isn't excluded has the first or the last cell of that unknown's grid.
static bool reaches_an_end(const Paving &paving, std::size_t axis, std::int64_t cells) {
  for (std::size_t index = 0; index < paving.region_count(); index++) {
    const Region region = paving.region(index);
    const Span span = region.cells[axis];
    if (region.verdict != Verdict::excluded && (span.start == 0 || span.end == cells)) return true;
  }
  return false;
}

// The grids are drawn so that each end may or may not cut into what fits.
static void a_speed_row_warns_of_just_the_grids_that_its_own_search_reaches() {
  std::mt19937_64 random(1);
  auto draw = [&](double low, double high) {
    return std::uniform_real_distribution(low, high)(random);
  };
  const std::int64_t cells = 64;
  std::set<std::vector<bool>> kinds;
  for (int round = 0; round < 300; round++) {
    const std::vector<Unknown> unknowns = {
        Unknown::evenly("speed", draw(30, 72), draw(72, 130), cells),
        Unknown::evenly("friction", draw(0.3, 0.7), draw(0.7, 1), cells),
        Unknown::evenly("reaction", draw(0.1, 1.2), draw(1.3, 4), cells)};
    const std::int64_t calls = round % 3 ? 10'000 : round;
    const Paving sharper =
        Paving(unknowns, skid::evidence, skid::predict, 0).sharpened("speed", skid::predict, calls);

    for (const Widening &widening : sharper.aimed_widenings("speed", skid::predict, calls)) {
      const Paving rest = sharper.aimed_without(widening.withheld, "speed", skid::predict, calls);
      const std::string row =
          report::speed_row(widening.limits, widening.tally, widening.failed_calls);
      std::vector<bool> warned;
      for (std::size_t axis = 0; axis < unknowns.size(); axis++) {
        const std::string note = "(more may fit beyond the grid of " + unknowns[axis].name + ")";
        warned.push_back(row.find(axis == 0 ? "*" : note) != std::string::npos);
        CHECK(warned[axis] == reaches_an_end(rest, axis, cells));
      }
      kinds.insert(warned);
    }
  }
  CHECK(kinds.size() == 8);
}

int main() {
  a_row_is_rounded_outward_and_shows_any_trouble();
  a_row_ends_with_its_failed_calls_whatever_else_it_says();
  a_row_counts_unasked_regions_and_does_not_blame_the_calls();
  a_rows_note_is_true_of_its_regions_however_the_paving_was_made();
  a_speed_row_tells_of_open_ends_and_not_of_unasked_regions();
  a_speed_row_names_the_other_grids_in_order_before_its_other_notes();
  a_speed_row_warns_of_just_the_grids_that_its_own_search_reaches();
}
