// Tests how a problem goes into a new paving, and how its limits and regions come out.
#include <algorithm>
#include <cmath>

#include "check.hpp"
#include "problems.hpp"

static void bad_arguments_are_refused() {
  using Invalid = std::invalid_argument;
  CHECK(thrown_by<Invalid>([] { pave_x({3, 2}); }) ==
        "the range of the measurement \"ruler\" holds no number");
  CHECK(thrown_by<Invalid>([] { Paving({{"x", {}}}, {}, direct_model, 9); }) ==
        "the unknown \"x\" needs two or more finite grid lines, lowest first");
  CHECK(thrown_by<Invalid>([] { Unknown::evenly("x", 0, 8, 0); }) ==
        "the unknown \"x\" needs a finite range, lowest first, and one or more cells");
  CHECK(thrown_by<Invalid>([] { pave_x({2, 3}, direct_model, -1); }) == "max_calls is negative");
  CHECK(thrown_by<Invalid>([] { pave_x({2, 3}, nullptr); }) == "the model is empty");
  CHECK(thrown_by<std::runtime_error>([] { Paving({{"\xff", {0, 1}}}, {}, direct_model, 9); }) !=
        "nothing was thrown");
}

static void limits_have_their_unknowns_names() {
  Paving paving({Unknown::evenly("x", 0, 8, 8), {"y", {1, 10, 100, 1000}}},
                {{"first", {-5, 2.5}}, {"second", {20, INFINITY}}}, direct_model, INT64_MAX);
  std::vector<Limit> limits = paving.limits().value();
  CHECK(limits.size() == 2);
  CHECK(limits[0].name == "x" && is_range(limits[0].range, 0, 3));
  CHECK(limits[0].reaches_grid_low && !limits[0].reaches_grid_high);
  CHECK(limits[1].name == "y" && is_range(limits[1].range, 10, 1000));
  CHECK(!limits[1].reaches_grid_low && limits[1].reaches_grid_high);
  CHECK(!pave_x({20, 30}).limits());
}

static void limits_say_which_ends_are_settled() {
  auto limit_after = [](int calls) {
    return pave_x({2.5, 6.5}, direct_model, calls).limits().value()[0];
  };
  CHECK(!limit_after(0).is_low_settled && !limit_after(0).is_high_settled);
  CHECK(limit_after(8).is_low_settled && !limit_after(8).is_high_settled);
  CHECK(limit_after(100).is_low_settled && limit_after(100).is_high_settled);
}

static void a_limit_can_be_built_from_four_members_and_taken_apart_into_them() {
  Limit limit{"x", {2, 7}, true, false};
  auto &[name, range, low, high] = limit;
  CHECK(name == "x" && is_range(range, 2, 7) && low && !high);
  name = "y";

  const auto [copied_name, copied_range, copied_low, copied_high] = limit;
  CHECK(copied_name == "y" && is_range(copied_range, 2, 7) && copied_low && !copied_high);
}

static void regions_say_why_they_got_their_verdicts() {
  Paving paving = pave_x({25, 45}, [](Ranges ranges) -> std::vector<Range> {
    if (ranges[0].high == 8) throw std::domain_error("too fast");
    if (ranges[0].high == 7) return {{NAN, 0}};
    return {{10 * ranges[0].low, 10 * ranges[0].high}};
  });
  Region slow = region_at(paving, 1);
  CHECK(slow.verdict == Verdict::excluded && slow.excluded_by == "ruler");
  CHECK(is_range(slow.ranges.at(0), 0, 2) && is_range(slow.predicted.at(0), 0, 20));
  CHECK(is_range(slow.missed.value(), 25, 45) && !region_at(paving, 2).missed);
  CHECK(region_at(paving, 2).verdict == Verdict::overlaps);
  CHECK(region_at(paving, 3).verdict == Verdict::consistent);
  CHECK(region_at(paving, 6).verdict == Verdict::bad_bounds);
  CHECK(region_at(paving, 7).verdict == Verdict::model_failed);
  CHECK(region_at(paving, 7).failure == "too fast");
  CHECK(pave_x({2, 3}, direct_model, 0).region(0).verdict == Verdict::not_asked);
  CHECK(thrown_by<std::invalid_argument>([&] { paving.region(paving.region_count()); }) ==
        "there's no region at that index");
}

static void a_region_can_be_built_from_six_members_and_taken_apart_into_them() {
  Region region{{{0, 2}}, {{0, 4}}, Verdict::excluded, {{1, 5}}, "ruler", "none"};
  auto &[cells, ranges, verdict, predicted, excluded_by, failure] = region;
  CHECK(cells[0].end == 2 && is_range(ranges[0], 0, 4) && verdict == Verdict::excluded);
  CHECK(is_range(predicted[0], 1, 5) && excluded_by == "ruler" && failure == "none");
  excluded_by = "tape";

  const auto [_1, _2, _3, _4, copied_name, _6] = region;
  CHECK(copied_name == "tape");
}

static void the_limits_span_two_separate_bands_and_what_is_excluded_between_them() {
  const Model distance_from_8 = [](Ranges ranges) {
    const double past_low = ranges[0].low - 8, short_of_high = 8 - ranges[0].high;
    return std::vector<Range>{
        {std::max({past_low, short_of_high, 0.0}), std::max(-past_low, -short_of_high)}};
  };
  const Paving paving({speed_grid}, {{"marks", {2.5, 4.5}}}, distance_from_8, 100);
  CHECK(paving.model_calls() == 23 && speeds(paving.limits()) == "3 settled to 13 settled");

  auto has_region = [&](int low, int high, Verdict verdict) {
    const Region region = region_at(paving, low);
    return is_range(region.ranges[0], low, high) && region.verdict == verdict;
  };
  CHECK(has_region(6, 8, Verdict::excluded) && has_region(8, 10, Verdict::excluded));
  CHECK(has_region(4, 5, Verdict::consistent) && has_region(11, 12, Verdict::consistent));
  CHECK(paving.tally().overlaps == 4 && paving.tally().excluded == 6);
  CHECK(paving.region_count() == 12);
}

static void with_no_unknowns_one_call_judges_the_one_region() {
  auto limits_with = [](Range bound, Verdict verdict) {
    const Paving paving({}, {{"marks", {0, 3}}}, [&](Ranges ranges) {
      CHECK(ranges.empty());
      return std::vector<Range>{bound};
    }, 100);
    CHECK(paving.model_calls() == 1 && paving.region_count() == 1);
    CHECK(paving.region(0).verdict == verdict);
    return paving.limits();
  };
  CHECK(limits_with({1, 2}, Verdict::consistent).value().empty());
  CHECK(limits_with({2, 4}, Verdict::overlaps).value().empty());
  CHECK(!limits_with({4, 5}, Verdict::excluded));
}

static void with_no_measurements_the_whole_grid_is_consistent() {
  const Model no_bounds = [](Ranges) { return std::vector<Range>(); };
  const Paving paving({speed_grid}, {}, no_bounds, 100);
  CHECK(paving.model_calls() == 1 && paving.region_count() == 1 && paving.tally().consistent == 1);
  CHECK(speeds(paving.limits()) == "0 settled to 16 settled");
  CHECK(paving.limits()->at(0).reaches_grid_low && paving.limits()->at(0).reaches_grid_high);
  CHECK(paving.widenings(no_bounds, 100).empty());
}

static void of_several_bad_arguments_the_same_one_is_always_named() {
  const Paving paving = pave_speed();
  auto check = [&](const Model &model, std::string_view message) {
    auto refusal = [](auto action) { return thrown_by<std::invalid_argument>(action); };
    CHECK(refusal([&] { pave_x({3, 2}, model, -1); }) == message);
    CHECK(refusal([&] { paving.sharpened("sped", model, -1); }) == message);
    CHECK(refusal([&] { paving.without("mark", model, -1); }) == message);
    CHECK(refusal([&] { paving.aimed_without("mark", "speed", model, -1); }) == message);

    const std::string bad_aim = "no unknown is named \"sped\"";
    CHECK(refusal([&] { paving.aimed_without("mark", "sped", model, -1); }) == bad_aim);
    CHECK(refusal([&] { paving.aimed_widenings("sped", model, -1); }) == bad_aim);
  };
  check(nullptr, "the model is empty");
  check(speed_as_both, "max_calls is negative");
}

int main() {
  bad_arguments_are_refused();
  limits_have_their_unknowns_names();
  limits_say_which_ends_are_settled();
  a_limit_can_be_built_from_four_members_and_taken_apart_into_them();
  regions_say_why_they_got_their_verdicts();
  a_region_can_be_built_from_six_members_and_taken_apart_into_them();
  the_limits_span_two_separate_bands_and_what_is_excluded_between_them();
  with_no_unknowns_one_call_judges_the_one_region();
  with_no_measurements_the_whole_grid_is_consistent();
  of_several_bad_arguments_the_same_one_is_always_named();
}
