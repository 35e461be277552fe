// Tests what crosses between C++ and the library.
#include <cmath>
#include <ctime>
#include <thread>
#include <utility>

#include "check.hpp"
#include "problems.hpp"

// Once this many allocations have been made, all others fail. If it's negative, none does.
static thread_local int allocations_left = -1;

// These aren't inlined, since g++ would then warn that `new` is paired with `free`.
[[gnu::noinline]] void *operator new(std::size_t size) {
  void *block = allocations_left == 0 ? nullptr : std::malloc(size);
  if (!block) throw std::bad_alloc();
  if (allocations_left > 0) allocations_left--;
  return block;
}
[[gnu::noinline]] void operator delete(void *block) noexcept { std::free(block); }
[[gnu::noinline]] void operator delete(void *block, std::size_t) noexcept { std::free(block); }

static void limits_have_their_unknowns_names() {
  Paving paving({Unknown::evenly("x", 0, 8, 8), {"y", {1, 10, 100, 1000}}},
                {{"first", {-5, 2.5}}, {"second", {20, INFINITY}}}, direct_model, INT64_MAX);
  std::vector<Limit> limits = paving.limits().value();
  CHECK(limits.size() == 2);
  CHECK(limits[0].name == "x" && is_range(limits[0].range, 0, 3));
  CHECK(limits[0].reaches_grid_low && !limits[0].reaches_grid_high);
  CHECK(limits[1].name == "y" && is_range(limits[1].range, 10, 1000));
  CHECK(!limits[1].reaches_grid_low && limits[1].reaches_grid_high);
  CHECK(!pave_x({20, 30}).limits());
}

static void limits_say_which_ends_are_settled() {
  auto limit_after = [](int calls) {
    return pave_x({2.5, 6.5}, direct_model, calls).limits().value()[0];
  };
  CHECK(!limit_after(0).is_low_settled && !limit_after(0).is_high_settled);
  CHECK(limit_after(8).is_low_settled && !limit_after(8).is_high_settled);
  CHECK(limit_after(100).is_low_settled && limit_after(100).is_high_settled);
}

static void a_limit_can_be_built_from_four_members_and_taken_apart_into_them() {
  Limit limit{"x", {2, 7}, true, false};
  auto &[name, range, low, high] = limit;
  CHECK(name == "x" && is_range(range, 2, 7) && low && !high);
  name = "y";

  const auto [copied_name, copied_range, copied_low, copied_high] = limit;
  CHECK(copied_name == "y" && is_range(copied_range, 2, 7) && copied_low && !copied_high);
}

static void a_region_can_be_built_from_six_members_and_taken_apart_into_them() {
  Region region{{{0, 2}}, {{0, 4}}, Verdict::excluded, {{1, 5}}, "ruler", "none"};
  auto &[cells, ranges, verdict, predicted, excluded_by, failure] = region;
  CHECK(cells[0].end == 2 && is_range(ranges[0], 0, 4) && verdict == Verdict::excluded);
  CHECK(is_range(predicted[0], 1, 5) && excluded_by == "ruler" && failure == "none");
  excluded_by = "tape";

  const auto [_1, _2, _3, _4, copied_name, _6] = region;
  CHECK(copied_name == "tape");
}

static void a_model_that_throws_leaves_its_cells_in_the_limits() {
  Paving paving = pave_x({2.5, 3.5}, [](Ranges ranges) {
    if (ranges[0].high == 8) throw std::domain_error("not UTF-8: \xff");
    if (ranges[0].low == 0) throw 42;
    return direct_model(ranges);
  });
  CHECK(is_range(paving.limits().value()[0].range, 0, 8));
  CHECK(paving.tally().model_failed == 2 && paving.tally().excluded == 3);
}

static void a_model_that_returns_nothing_excludes_nothing() {
  Paving paving = pave_x({20, 30}, [](Ranges) { return std::vector<Range>(); });
  CHECK(paving.tally().bad_bounds == 8 && paving.model_calls() == 15);
}

static void the_model_runs_in_its_callers_rounding_direction() {
  volatile double tiny = 1e-30;
  int upward_calls = 0;
  std::fesetround(FE_UPWARD);
  Paving paving = pave_x({2.5, 6.5}, [&](Ranges ranges) {
    volatile double sum = 1 + tiny;
    upward_calls += sum > 1;
    std::fesetround(FE_DOWNWARD);
    return direct_model(ranges);
  });
  CHECK(upward_calls == 11 && std::fegetround() == FE_UPWARD && 1 + tiny > 1);
  std::fesetround(FE_TONEAREST);
}

#ifdef __x86_64__
// Interval libraries often set the direction of the SSE unit alone, since it does all doubles.
static void a_model_that_relies_on_the_sse_direction_loses_nothing() {
  volatile double large = 1e16;
  _MM_SET_ROUNDING_MODE(_MM_ROUND_UP);
  Paving paving({{"x", {0.25, 0.75}}}, {{"ruler", {0.4, 0.6}}}, [&](Ranges ranges) {
    volatile double minus_low = -ranges[0].low - large, high = ranges[0].high + large;
    return std::vector<Range>{{-(minus_low + large), high - large}};
  }, 9);
  CHECK(paving.limits() && is_range(paving.limits()->at(0).range, 0.25, 0.75));
  std::fesetround(FE_TONEAREST);
}
#endif

static void bad_arguments_are_refused() {
  using Invalid = std::invalid_argument;
  CHECK(thrown_by<Invalid>([] { pave_x({3, 2}); }) ==
        "the range of the measurement \"ruler\" holds no number");
  CHECK(thrown_by<Invalid>([] { Paving({{"x", {}}}, {}, direct_model, 9); }) ==
        "the unknown \"x\" needs two or more finite grid lines, lowest first");
  CHECK(thrown_by<Invalid>([] { Unknown::evenly("x", 0, 8, 0); }) ==
        "the unknown \"x\" needs a finite range, lowest first, and one or more cells");
  CHECK(thrown_by<Invalid>([] { pave_x({2, 3}, direct_model, -1); }) == "max_calls is negative");
  CHECK(thrown_by<Invalid>([] { pave_x({2, 3}, nullptr); }) == "the model is empty");
  CHECK(thrown_by<std::runtime_error>([] { Paving({{"\xff", {0, 1}}}, {}, direct_model, 9); }) !=
        "nothing was thrown");
}

static void a_grid_too_large_for_memory_throws() {
  CHECK(thrown_by<std::bad_alloc>([] { Unknown::evenly("x", 0, 8, INT64_MAX); }) ==
        "std::bad_alloc");
}

static void a_model_may_fail_just_as_memory_runs_out() {
  const std::domain_error error("a message that's too long to fit inside a std::string");
  Paving paving = pave_x({20, 30}, [&](Ranges) -> std::vector<Range> {
    allocations_left = 0;
    throw error;
  });
  allocations_left = -1;
  CHECK(paving.tally().model_failed == 8);
  CHECK(paving.region(0).failure == "there was no memory to keep the model's message");
  CHECK(paving.failed_calls().threw == 15);
  CHECK(paving.failed_calls().first.value().reason == paving.region(0).failure);
}

// Returns the one region that has the cell.
static Region region_at(const Paving &paving, std::int64_t cell) {
  std::vector<Region> found;
  for (std::size_t index = 0; index < paving.region_count(); index++) {
    Region region = paving.region(index);
    if (region.cells[0].start <= cell && cell < region.cells[0].end) found.push_back(region);
  }
  CHECK(found.size() == 1);
  return found[0];
}

static void regions_say_why_they_got_their_verdicts() {
  Paving paving = pave_x({25, 45}, [](Ranges ranges) -> std::vector<Range> {
    if (ranges[0].high == 8) throw std::domain_error("too fast");
    if (ranges[0].high == 7) return {{NAN, 0}};
    return {{10 * ranges[0].low, 10 * ranges[0].high}};
  });
  Region slow = region_at(paving, 1);
  CHECK(slow.verdict == Verdict::excluded && slow.excluded_by == "ruler");
  CHECK(is_range(slow.ranges.at(0), 0, 2) && is_range(slow.predicted.at(0), 0, 20));
  CHECK(is_range(slow.missed.value(), 25, 45) && !region_at(paving, 2).missed);
  CHECK(region_at(paving, 2).verdict == Verdict::overlaps);
  CHECK(region_at(paving, 3).verdict == Verdict::consistent);
  CHECK(region_at(paving, 6).verdict == Verdict::bad_bounds);
  CHECK(region_at(paving, 7).verdict == Verdict::model_failed);
  CHECK(region_at(paving, 7).failure == "too fast");
  CHECK(pave_x({2, 3}, direct_model, 0).region(0).verdict == Verdict::not_asked);
  CHECK(thrown_by<std::invalid_argument>([&] { paving.region(paving.region_count()); }) ==
        "there's no region at that index");
}

static void widenings_name_what_was_withheld() {
  std::vector<Widening> widenings = pave_for_witnesses().widenings(speed_as_both, 100);
  CHECK(widenings.size() == 2);
  CHECK(widenings[0].withheld == "ann" && is_range(widenings[0].limits.value()[0].range, 4, 11));
  CHECK(widenings[1].withheld == "bo" && is_range(widenings[1].limits.value()[0].range, 2, 7));
  CHECK(widenings[0].tally.overlaps == 2 && widenings[0].tally.not_asked == 0);
}

static void each_search_gets_the_allowance_that_was_given() {
  int calls = 0;
  Model counting_model = [&](Ranges ranges) {
    calls++;
    return speed_as_both(ranges);
  };
  Paving cut_short = pave_for_witnesses(counting_model, 3);
  CHECK(std::exchange(calls, 0) == 3 && cut_short.model_calls() == 3);

  Paving paving = pave_for_witnesses();
  CHECK(paving.without("ann", counting_model, 3).model_calls() == 3);
  CHECK(std::exchange(calls, 0) == 3);

  std::vector<Widening> widenings = paving.widenings(counting_model, 1);
  CHECK(calls == 2 && paving.tally().not_asked == 0);
  CHECK(widenings[0].tally.not_asked == 3 && widenings[1].tally.not_asked == 1);

  using Invalid = std::invalid_argument;
  CHECK(thrown_by<Invalid>([&] { paving.widenings(counting_model, -1); }) ==
        "max_calls is negative");
  CHECK(thrown_by<Invalid>([&] { paving.without("bo", counting_model, -1); }) ==
        "max_calls is negative");
}

static void a_widening_shows_a_failure_that_only_its_own_search_met() {
  Model patchy_model = [](Ranges ranges) {
    if (ranges[0].low >= 12) throw std::domain_error("too fast");
    return speed_as_both(ranges);
  };
  Paving paving = pave_for_witnesses(patchy_model);
  std::vector<Widening> widenings = paving.widenings(patchy_model, 100);
  CHECK(paving.tally().model_failed == 0);
  CHECK(widenings[0].tally.model_failed == 4 && widenings[1].tally.model_failed == 0);

  Limit limit = widenings[0].limits.value()[0];
  CHECK(is_range(limit.range, 4, 16) && !limit.reaches_grid_low && limit.reaches_grid_high);
}

static bool has_counts(const FailedCalls &failed, std::int64_t threw, std::int64_t bad_bounds) {
  return failed.threw == threw && failed.bad_bounds == bad_bounds &&
         failed.first.has_value() == (threw + bad_bounds > 0);
}

static bool is_first(const FailedCalls &failed, Fault fault, Range speed, std::string_view reason) {
  const FailedCall &first = failed.first.value();
  return first.fault == fault && first.reason == reason && first.ranges.size() == 1 &&
         is_range(first.ranges[0], speed.low, speed.high);
}

static void a_call_that_threw_has_the_message_that_its_region_would() {
  auto check = [](auto thrown, std::string_view reason) {
    Model model = [&](Ranges) -> std::vector<Range> { throw thrown; };
    FailedCalls failed = pave_short_grid(model, 3).failed_calls();
    CHECK(has_counts(failed, 3, 0) && is_first(failed, Fault::threw, {0, 8}, reason));
    CHECK(pave_short_grid(model).region(0).failure == reason);
    CHECK(has_counts(pave_short_grid(model, 0).failed_calls(), 0, 0));
  };
  for (const char *message : {"no data", "", "not UTF-8: \xff"}) {
    check(std::domain_error(message), message);
  }
  check(42, "the model threw something that isn't a std::exception");
}

static void a_call_with_broken_bounds_says_what_was_wrong_with_them() {
  auto check = [](std::vector<Range> bounds, std::string_view reason) {
    FailedCalls failed = pave_short_grid([&](Ranges ranges) {
      if (is_range(ranges[0], 0, 4)) throw std::domain_error("too slow");
      return is_range(ranges[0], 0, 8) ? bounds : speed_as_both(ranges);
    }).failed_calls();
    CHECK(has_counts(failed, 1, 1) && is_first(failed, Fault::bad_bounds, {0, 8}, reason));
  };
  check({{0, 8}, {8, 0}}, "the model's bound for \"camera\" holds no number");
  check({{NAN, 8}, {8, 0}}, "the model's bound for \"marks\" holds no number");
  check({}, "the model returned 0 bounds for 2 measurements");
  check({{8, 0}}, "the model returned 1 bound for 2 measurements");
  check({{0, 8}, {0, 8}, {0, 8}}, "the model returned 3 bounds for 2 measurements");
}

static void a_row_has_the_failed_calls_of_the_paving_behind_it() {
  Model model = [](Ranges ranges) {
    if (is_range(ranges[0], 7, 8)) throw std::domain_error("off the table");
    return speed_as_both(ranges);
  };
  Paving paving = pave_short_grid(model), rest = paving.without("marks", model, 100);
  std::vector<Widening> widenings = paving.widenings(model, 100);
  for (const FailedCalls &failed : {rest.failed_calls(), widenings[0].failed_calls}) {
    CHECK(has_counts(failed, 1, 0) && is_first(failed, Fault::threw, {7, 8}, "off the table"));
  }
  CHECK(has_counts(widenings[1].failed_calls, 0, 0) && has_counts(paving.failed_calls(), 0, 0));
  CHECK(has_counts(rest.without("camera", model, 100).failed_calls(), 0, 0));
}

static std::string speeds(const Limits &limits) {
  const Limit &speed = limits.value().at(1);
  auto end = [](double value, bool is_settled) {
    return std::to_string(static_cast<int>(value)) + (is_settled ? " settled" : " open");
  };
  return end(speed.range.low, speed.is_low_settled) + " to " +
         end(speed.range.high, speed.is_high_settled);
}

static void sharpening_aims_at_the_unknown_that_was_named() {
  const Paving first = unasked_mass_and_speed();
  const Paving sharper = first.sharpened("speed", ignoring_mass, 100);
  CHECK(speeds(sharper.limits()) == "4 settled to 11 settled" && sharper.model_calls() == 12);
  CHECK(speeds(first.limits()) == "0 open to 16 open" && first.region_count() == 1);
  CHECK(speeds(first.sharpened("speed", ignoring_mass, 4).limits()) == "0 open to 12 open");
  CHECK(first.sharpened("mass", ignoring_mass, 100).model_calls() < 12);

  Paving failing = first.sharpened("speed", [](Ranges ranges) {
    if (ranges[1].low == 0) throw std::domain_error("too slow");
    return ignoring_mass(ranges);
  }, 100);
  CHECK(has_counts(failing.failed_calls(), 5, 0));
  CHECK(failing.failed_calls().first->reason == "too slow");
}

static void withholding_aims_at_the_unknown_that_was_named() {
  const Paving sharper = unasked_mass_and_speed().sharpened("speed", ignoring_mass, 100);
  Paving rest = sharper.aimed_without("marks", "speed", ignoring_mass, 100);
  CHECK(speeds(rest.limits()) == "2 settled to 14 settled" && rest.model_calls() == 6);
  CHECK(sharper.aimed_without("marks", "mass", ignoring_mass, 100).model_calls() == 0);
  CHECK(sharper.aimed_without("marks", "speed", ignoring_mass, 5).model_calls() == 5);
  CHECK(sharper.without("marks", ignoring_mass, 100).model_calls() == 8);

  std::vector<Widening> rows = sharper.aimed_widenings("speed", ignoring_mass, 100);
  CHECK(rows[0].withheld == "marks" && speeds(rows[0].limits) == "2 settled to 14 settled");
  CHECK(rows[1].withheld == "camera" && speeds(rows[1].limits) == "4 settled to 11 settled");
  CHECK(rows[0].tally.not_asked == 5);
  CHECK(speeds(sharper.aimed_widenings("speed", ignoring_mass, 5)[0].limits) ==
        "2 settled to 14 open");
}

static void a_bad_aimed_search_is_refused_before_any_call() {
  const Paving first = unasked_mass_and_speed();
  const Paving sharper = first.sharpened("speed", ignoring_mass, 100);
  const Paving no_evidence({speed_grid}, {}, direct_model, 0);
  int calls = 0;
  const Model counting_model = [&](Ranges ranges) {
    calls++;
    return ignoring_mass(ranges);
  };
  auto check = [&](const char *aim, const Model &model, int max_calls, std::string_view message) {
    auto refusal = [](auto action) { return thrown_by<std::invalid_argument>(action); };
    CHECK(refusal([&] { first.sharpened(aim, model, max_calls); }) == message);
    CHECK(refusal([&] { sharper.aimed_without("marks", aim, model, max_calls); }) == message);
    CHECK(refusal([&] { sharper.aimed_widenings(aim, model, max_calls); }) == message);
    CHECK(refusal([&] { no_evidence.aimed_widenings(aim, model, max_calls); }) == message);
  };
  check("sped", counting_model, 100, "no unknown is named \"sped\"");
  check("marks", counting_model, 100, "no unknown is named \"marks\"");
  check("", counting_model, 100, "no unknown is named \"\"");
  check("speed", counting_model, -1, "max_calls is negative");
  check("speed", nullptr, 100, "the model is empty");
  CHECK(calls == 0);
}

static void a_measurement_is_corrected_by_name_with_no_call() {
  int calls = 0;
  const Model model = [&](Ranges ranges) {
    calls++;
    if (ranges[0].low == 0) throw std::domain_error("too slow");
    return speed_as_both(ranges);
  };
  const Paving first = pave_speed(model);
  const int first_calls = std::exchange(calls, 0);

  Paving revised = first.corrected("camera", {5.5, 13.5});
  CHECK(calls == 0 && revised.model_calls() == 0 && has_counts(revised.failed_calls(), 0, 0));
  Region slow = region_at(revised, 4);
  CHECK(slow.excluded_by == "camera" && is_range(slow.predicted.at(1), 4, 5));
  CHECK(is_range(slow.missed.value(), 5.5, 13.5));
  CHECK(region_at(revised, 0).failure == "too slow");
  CHECK(region_at(first.corrected("marks", {5.5, 10.5}), 4).excluded_by == "marks");

  CHECK(region_at(first, 4).verdict == Verdict::overlaps);
  CHECK(first.model_calls() == first_calls && has_counts(first.failed_calls(), 5, 0));
}

static void a_corrected_paving_outlives_its_original_and_can_be_searched() {
  Paving paving = unasked_mass_and_speed().sharpened("speed", ignoring_mass, 100);
  paving = paving.corrected("marks", {4.5, 12.5});
  CHECK(speeds(paving.limits()) == "4 settled to 16 open");

  paving = paving.sharpened("speed", ignoring_mass, 100);
  CHECK(speeds(paving.limits()) == "4 settled to 13 settled");

  paving = paving.without("marks", ignoring_mass, 100);
  CHECK(speeds(paving.limits()) == "2 settled to 14 settled");
  CHECK(speeds(paving.corrected("marks", {4.5, 10.5}).limits()) == "4 settled to 11 settled");
}

static bool has_evidence(const Paving &paving, Range marks, Range camera) {
  const std::vector<Measurement> evidence = paving.evidence();
  return evidence.size() == 2 && evidence[0].name == "marks" && evidence[1].name == "camera" &&
         is_range(evidence[0].range, marks.low, marks.high) &&
         is_range(evidence[1].range, camera.low, camera.high);
}

static void a_paving_gives_the_evidence_that_it_was_judged_by() {
  const Range withheld{-INFINITY, INFINITY};
  const Paving first = pave_speed();
  CHECK(has_evidence(first, {4.5, 10.5}, {2.5, 13.5}));

  const Paving revised =
      first.without("marks", speed_as_both, 100).corrected("camera", {3.5, 13.5});
  CHECK(has_evidence(revised, withheld, {3.5, 13.5}));
  CHECK(has_evidence(revised.sharpened("speed", speed_as_both, 100), withheld, {3.5, 13.5}));
  CHECK(has_evidence(revised.corrected("marks", {5.5, 10.5}), {5.5, 10.5}, {3.5, 13.5}));
  CHECK(has_evidence(revised.aimed_without("camera", "speed", speed_as_both, 100), withheld,
                     withheld));
  CHECK(has_evidence(first, {4.5, 10.5}, {2.5, 13.5}));
  CHECK(Paving({{"x", {0, 1}}}, {}, direct_model, 0).evidence().empty());
}

static void a_measurement_that_is_already_withheld_gets_a_row_with_no_change() {
  const Paving rest = pave_for_witnesses().without("ann", speed_as_both, 100);
  const Widening row = rest.widenings(speed_as_both, 100).at(0);
  CHECK(row.withheld == "ann" && is_range(row.limits.value()[0].range, 4, 11));
  CHECK(is_range(rest.limits().value()[0].range, 4, 11));
}

static void a_bad_correction_is_refused() {
  using Invalid = std::invalid_argument;
  const Paving first = pave_x({2.5, 6.5});
  for (Range range : {Range{9, 6}, {NAN, 6}, {6, NAN}, {-INFINITY, -INFINITY}}) {
    const std::string refusal = thrown_by<Invalid>([&] { first.corrected("ruler", range); });
    CHECK(refusal == "the range of the measurement \"ruler\" holds no number");
    CHECK(refusal == thrown_by<Invalid>([&] { pave_x(range); }));
  }
  for (std::string name : {"rule", "x", ""}) {
    for (Range range : {Range{6, 9}, {9, 6}}) {
      CHECK(thrown_by<Invalid>([&] { first.corrected(name, range); }) ==
            "no measurement is named \"" + name + "\"");
    }
  }
  CHECK(is_range(first.limits().value()[0].range, 2, 7));
  CHECK(unasked_mass_and_speed().corrected("marks", {5.5, INFINITY}).region_count() == 1);
}

// Each end is held by hundreds of thousands of regions, so no call can afford to look at them all.
static void a_million_calls_on_seven_unknowns_take_only_seconds() {
  std::vector<Unknown> unknowns;
  for (const char *name : {"speed", "a", "b", "c", "d", "e", "f"}) {
    unknowns.push_back(Unknown::evenly(name, 0, 64, 64));
  }
  const Model model = [](Ranges ranges) { return std::vector<Range>{ranges[0]}; };
  const std::clock_t start = std::clock();
  Paving sharper =
      Paving(unknowns, {{"marks", {22.5, 41.5}}}, model, 0).sharpened("speed", model, 1'000'000);
  CHECK(std::clock() - start < 60 * CLOCKS_PER_SEC);

  Limit speed = sharper.limits().value()[0];
  CHECK(sharper.model_calls() == 1'000'000 && is_range(speed.range, 16, 48));
  CHECK(!speed.is_low_settled && !speed.is_high_settled);

  CHECK(is_range(sharper.corrected("marks", {22.5, 50}).limits().value()[0].range, 16, 64));
  CHECK(std::clock() - start < 60 * CLOCKS_PER_SEC);
}

static void every_search_keeps_its_callers_rounding_for_the_model_and_afterward() {
  under_every_rounding([] {
    const std::vector<bool> callers = observed_rounding();
    int calls = 0;
    Model untidy_model = [&](Ranges ranges) {
      CHECK(observed_rounding() == callers);
      std::fesetround(calls % 2 ? FE_UPWARD : FE_DOWNWARD);
      if (++calls % 2 == 0) throw std::domain_error("out of luck");
      return speed_as_both(ranges);
    };
    auto check_search = [&] {
      CHECK(std::exchange(calls, 0) >= 2);
      CHECK(observed_rounding() == callers);
    };

    Paving paving = pave_for_witnesses(untidy_model);
    check_search();
    paving.without("ann", untidy_model, 100);
    check_search();
    paving.widenings(untidy_model, 100);
    check_search();
    paving.aimed_without("ann", "speed", untidy_model, 100);
    check_search();
    paving.aimed_widenings("speed", untidy_model, 100);
    check_search();
    pave_short_grid(speed_as_both, 0).sharpened("speed", untidy_model, 100);
    check_search();
    paving.corrected("ann", {3.5, 6.5});
    CHECK(observed_rounding() == callers);
    CHECK(thrown_by<std::invalid_argument>([&] { pave_x({3, 2}); }) != "nothing was thrown");
    CHECK(observed_rounding() == callers);
  });
}

// Memory runs out at each allocation of the header's or the model's in turn, and stays out.
static void a_lack_of_memory_throws_or_leaves_limits_that_hold() {
  const Paving earlier = pave_for_witnesses();
  const Model patchy_model = [](Ranges ranges) {
    if (ranges[0].high == 16) throw std::domain_error("the formulas don't hold at such a speed");
    return speed_as_both(ranges);
  };
  auto holds = [](const Limits &limits, double low, double high) {
    return limits && limits->at(0).range.low <= low && high <= limits->at(0).range.high;
  };

  for (int allowed = 0, left = 0; left == 0; allowed++) {
    allocations_left = allowed;
    try {
      Paving paving = pave_for_witnesses(patchy_model);
      CHECK(holds(paving.limits(), 4.5, 6.5));
      CHECK(holds(earlier.without("ann", patchy_model, 100).limits(), 4.5, 10.5));
      CHECK(holds(earlier.widenings(patchy_model, 100)[1].limits, 2.5, 6.5));
      CHECK(holds(earlier.aimed_widenings("speed", patchy_model, 100)[0].limits, 4.5, 10.5));
      const Paving unasked = pave_short_grid(patchy_model, 0);
      CHECK(holds(unasked.sharpened("speed", patchy_model, 9).limits(), 3, 3));
      CHECK(holds(earlier.corrected("ann", {2.5, 8.5}).limits(), 4.5, 8.5));
      CHECK(region_at(paving, 15).failure == "the formulas don't hold at such a speed");
      CHECK(paving.failed_calls().first.value().reason == region_at(paving, 15).failure);
    } catch (const std::bad_alloc &) {
      CHECK(allocations_left == 0);
    }
    left = std::exchange(allocations_left, -1);
    CHECK(is_range(earlier.limits().value()[0].range, 4, 7));
  }
}

static void a_measurement_is_withheld_by_name() {
  Paving rest = pave_for_witnesses().without("ann", speed_as_both, 100);
  CHECK(is_range(rest.limits().value()[0].range, 4, 11));
  CHECK(region_at(rest, 0).excluded_by == "bo");
  CHECK(thrown_by<std::invalid_argument>([&] { rest.without("cy", speed_as_both, 9); }) ==
        "no measurement is named \"cy\"");
}

static void a_model_may_call_the_library() {
  Paving outer = pave_x({2.5, 6.5}, [](Ranges ranges) {
    CHECK(is_range(pave_x({0.5, 1.5}).limits().value()[0].range, 0, 2));
    return direct_model(ranges);
  });
  CHECK(is_range(outer.limits().value()[0].range, 2, 7));
}

static void a_model_that_edits_the_callers_grid_loses_nothing() {
  std::vector<Unknown> unknowns = {Unknown::evenly("x", 0, 8, 8)};
  Paving paving(unknowns, {{"ruler", {2.5, 6.5}}}, [&](Ranges ranges) {
    for (double &line : unknowns[0].lines) line += 100;
    return direct_model(ranges);
  }, 100);
  CHECK(paving.limits() && is_range(paving.limits()->at(0).range, 2, 7));
}

static bool are_speed_limits(const Limits &limits, double low, double high) {
  return limits && limits->size() == 1 && limits->at(0).name == "speed" &&
         is_range(limits->at(0).range, low, high);
}

// The model overwrites everything that a call was given, including the paving that it was made on.
static void each_search_answers_for_its_arguments_as_they_were() {
  std::vector<Unknown> unknowns = {speed_grid};
  std::vector<Measurement> evidence = witnesses;
  std::string name;
  Paving paving = pave_for_witnesses();
  const Model meddling_model = [&](Ranges ranges) {
    unknowns[0].name[0] = evidence[0].name[0] = '?';
    for (double &line : unknowns[0].lines) line = NAN;
    evidence[1].range = {20, 30};
    name = "bo";
    paving = Paving({{"y", {50, 60}}}, {{"cy", {0, 1}}, {"di", {0, 1}}}, speed_as_both, 9);
    return speed_as_both(ranges);
  };

  paving = Paving(unknowns, evidence, meddling_model, 100);
  CHECK(are_speed_limits(paving.limits(), 4, 7) && region_at(paving, 8).excluded_by == "ann");

  name = "ann";
  CHECK(are_speed_limits(paving.without(name, meddling_model, 100).limits(), 4, 11));

  paving = pave_for_witnesses();
  std::vector<Widening> widenings = paving.widenings(meddling_model, 100);
  CHECK(widenings[0].withheld == "ann" && are_speed_limits(widenings[0].limits, 4, 11));
  CHECK(widenings[1].withheld == "bo" && are_speed_limits(widenings[1].limits, 2, 7));

  name = "speed";
  paving = pave_for_witnesses().without("ann", speed_as_both, 0);
  CHECK(are_speed_limits(paving.sharpened(name, meddling_model, 100).limits(), 4, 11));

  name = "speed";
  paving = pave_for_witnesses();
  CHECK(are_speed_limits(paving.aimed_widenings(name, meddling_model, 100)[1].limits, 2, 7));
}

static void threads_may_share_a_paving_whose_model_failed() {
  const Model model = [](Ranges ranges) {
    if (ranges[0].low == 7) throw std::domain_error("off the table");
    return is_range(ranges[0], 0, 8) ? std::vector<Range>() : speed_as_both(ranges);
  };
  const Paving paving = pave_short_grid(model);
  std::vector<std::jthread> threads;
  for (int i = 0; i < 4; i++) {
    threads.emplace_back([&] {
      for (int round = 0; round < 200; round++) {
        CHECK(has_counts(paving.widenings(model, 100)[0].failed_calls, 1, 0));
        CHECK(has_counts(paving.failed_calls(), 0, 1));
      }
    });
  }
}

static void a_copy_outlives_its_original() {
  std::optional<Paving> original = pave_x({2.5, 6.5});
  Paving copy = std::move(*original);
  original.reset();
  CHECK(is_range(copy.limits().value()[0].range, 2, 7));
}

static void threads_may_share_a_paving() {
  const Paving paving = pave_for_witnesses();
  std::vector<std::jthread> threads;
  for (int i = 0; i < 4; i++) {
    threads.emplace_back([&] {
      for (int round = 0; round < 200; round++) {
        Paving rest = paving.without("bo", speed_as_both, 100);
        CHECK(is_range(paving.limits().value()[0].range, 4, 7));
        CHECK(is_range(rest.limits().value()[0].range, 2, 7));
      }
    });
  }
}

static void threads_may_sharpen_one_paving() {
  const Paving begun = unasked_mass_and_speed().sharpened("speed", ignoring_mass, 4);
  std::vector<std::jthread> threads;
  for (int i = 0; i < 4; i++) {
    threads.emplace_back([&] {
      for (int round = 0; round < 200; round++) {
        CHECK(begun.sharpened("speed", ignoring_mass, 100).model_calls() == 8);
        CHECK(begun.aimed_without("marks", "speed", ignoring_mass, 100).model_calls() == 3);
        CHECK(speeds(begun.limits()) == "0 open to 12 open");
      }
    });
  }
}

static void threads_may_correct_one_paving() {
  const Paving paving = pave_for_witnesses();
  std::vector<std::jthread> threads;
  for (int high = 7; high <= 10; high++) {
    threads.emplace_back([&, high] {
      for (int round = 0; round < 200; round++) {
        Paving revised = paving.corrected("ann", {2.5, high - 0.5});
        CHECK(are_speed_limits(revised.sharpened("speed", speed_as_both, 9).limits(), 4, high));
        CHECK(are_speed_limits(paving.limits(), 4, 7));
      }
    });
  }
}

int main() {
  limits_have_their_unknowns_names();
  limits_say_which_ends_are_settled();
  a_limit_can_be_built_from_four_members_and_taken_apart_into_them();
  a_region_can_be_built_from_six_members_and_taken_apart_into_them();
  a_model_that_throws_leaves_its_cells_in_the_limits();
  a_model_that_returns_nothing_excludes_nothing();
  the_model_runs_in_its_callers_rounding_direction();
#ifdef __x86_64__
  a_model_that_relies_on_the_sse_direction_loses_nothing();
#endif
  bad_arguments_are_refused();
  a_grid_too_large_for_memory_throws();
  a_model_may_fail_just_as_memory_runs_out();
  regions_say_why_they_got_their_verdicts();
  widenings_name_what_was_withheld();
  each_search_gets_the_allowance_that_was_given();
  a_widening_shows_a_failure_that_only_its_own_search_met();
  a_call_that_threw_has_the_message_that_its_region_would();
  a_call_with_broken_bounds_says_what_was_wrong_with_them();
  a_row_has_the_failed_calls_of_the_paving_behind_it();
  sharpening_aims_at_the_unknown_that_was_named();
  withholding_aims_at_the_unknown_that_was_named();
  a_bad_aimed_search_is_refused_before_any_call();
  a_measurement_is_corrected_by_name_with_no_call();
  a_corrected_paving_outlives_its_original_and_can_be_searched();
  a_paving_gives_the_evidence_that_it_was_judged_by();
  a_measurement_that_is_already_withheld_gets_a_row_with_no_change();
  a_bad_correction_is_refused();
  a_million_calls_on_seven_unknowns_take_only_seconds();
  every_search_keeps_its_callers_rounding_for_the_model_and_afterward();
  a_lack_of_memory_throws_or_leaves_limits_that_hold();
  a_measurement_is_withheld_by_name();
  a_model_may_call_the_library();
  a_model_that_edits_the_callers_grid_loses_nothing();
  each_search_answers_for_its_arguments_as_they_were();
  threads_may_share_a_paving_whose_model_failed();
  a_copy_outlives_its_original();
  threads_may_share_a_paving();
  threads_may_sharpen_one_paving();
  threads_may_correct_one_paving();
}
