// Tests what a caller is told of a model that throws or gives broken bounds.
#include <cmath>

#include "check.hpp"
#include "problems.hpp"

static void a_model_that_throws_leaves_its_cells_in_the_limits() {
  Paving paving = pave_x({2.5, 3.5}, [](Ranges ranges) {
    if (ranges[0].high == 8) throw std::domain_error("not UTF-8: \xff");
    if (ranges[0].low == 0) throw 42;
    return direct_model(ranges);
  });
  CHECK(is_range(paving.limits().value()[0].range, 0, 8));
  CHECK(paving.tally().model_failed == 2 && paving.tally().excluded == 3);
}

static void a_model_that_returns_nothing_excludes_nothing() {
  Paving paving = pave_x({20, 30}, [](Ranges) { return std::vector<Range>(); });
  CHECK(paving.tally().bad_bounds == 8 && paving.model_calls() == 15);
}

static bool is_first(const FailedCalls &failed, Fault fault, Range speed, std::string_view reason) {
  const FailedCall &first = failed.first.value();
  return first.fault == fault && first.reason == reason && first.ranges.size() == 1 &&
         is_range(first.ranges[0], speed.low, speed.high);
}

static void a_call_that_threw_has_the_message_that_its_region_would() {
  auto check = [](auto thrown, std::string_view reason) {
    Model model = [&](Ranges) -> std::vector<Range> { throw thrown; };
    FailedCalls failed = pave_short_grid(model, 3).failed_calls();
    CHECK(has_counts(failed, 3, 0) && is_first(failed, Fault::threw, {0, 8}, reason));
    CHECK(pave_short_grid(model).region(0).failure == reason);
    CHECK(has_counts(pave_short_grid(model, 0).failed_calls(), 0, 0));
  };
  for (const char *message : {"no data", "", "not UTF-8: \xff"}) {
    check(std::domain_error(message), message);
  }
  check(42, "the model threw something that isn't a std::exception");
}

static void a_call_with_broken_bounds_says_what_was_wrong_with_them() {
  auto check = [](std::vector<Range> bounds, std::string_view reason) {
    FailedCalls failed = pave_short_grid([&](Ranges ranges) {
      if (is_range(ranges[0], 0, 4)) throw std::domain_error("too slow");
      return is_range(ranges[0], 0, 8) ? bounds : speed_as_both(ranges);
    }).failed_calls();
    CHECK(has_counts(failed, 1, 1) && is_first(failed, Fault::bad_bounds, {0, 8}, reason));
  };
  check({{0, 8}, {8, 0}}, "the model's bound for \"camera\" holds no number");
  check({{NAN, 8}, {8, 0}}, "the model's bound for \"marks\" holds no number");
  check({}, "the model returned 0 bounds for 2 measurements");
  check({{8, 0}}, "the model returned 1 bound for 2 measurements");
  check({{0, 8}, {0, 8}, {0, 8}}, "the model returned 3 bounds for 2 measurements");
}

static void a_widening_shows_a_failure_that_only_its_own_search_met() {
  Model patchy_model = [](Ranges ranges) {
    if (ranges[0].low >= 12) throw std::domain_error("too fast");
    return speed_as_both(ranges);
  };
  Paving paving = pave_for_witnesses(patchy_model);
  std::vector<Widening> widenings = paving.widenings(patchy_model, 100);
  CHECK(paving.tally().model_failed == 0);
  CHECK(widenings[0].tally.model_failed == 4 && widenings[1].tally.model_failed == 0);

  Limit limit = widenings[0].limits.value()[0];
  CHECK(is_range(limit.range, 4, 16) && !limit.reaches_grid_low && limit.reaches_grid_high);
}

static void a_row_has_the_failed_calls_of_the_paving_behind_it() {
  Model model = [](Ranges ranges) {
    if (is_range(ranges[0], 7, 8)) throw std::domain_error("off the table");
    return speed_as_both(ranges);
  };
  Paving paving = pave_short_grid(model), rest = paving.without("marks", model, 100);
  std::vector<Widening> widenings = paving.widenings(model, 100);
  for (const FailedCalls &failed : {rest.failed_calls(), widenings[0].failed_calls}) {
    CHECK(has_counts(failed, 1, 0) && is_first(failed, Fault::threw, {7, 8}, "off the table"));
  }
  CHECK(has_counts(widenings[1].failed_calls, 0, 0) && has_counts(paving.failed_calls(), 0, 0));
  CHECK(has_counts(rest.without("camera", model, 100).failed_calls(), 0, 0));
}

static void a_cell_where_the_model_failed_is_never_asked_about_again() {
  const Model model = [](Ranges ranges) {
    if (ranges[0].low <= 14.5 && 14.5 <= ranges[0].high) throw std::domain_error("no data");
    return speed_as_both(ranges);
  };
  const Paving paving = pave_speed(model);
  CHECK(paving.model_calls() == 19 && has_counts(paving.failed_calls(), 5, 0));
  CHECK(speeds(paving.limits()) == "4 settled to 15 settled");

  const Paving sharper = paving.sharpened("speed", model, 100);
  CHECK(sharper.model_calls() == 0 && speeds(sharper.limits()) == "4 settled to 15 settled");
  CHECK(has_counts(sharper.failed_calls(), 0, 0) && sharper.tally().model_failed == 1);
}

static void a_withheld_measurements_broken_bound_still_voids_the_answer() {
  const Paving sharper = pave_speed(nan_for_the_camera, 0)
                             .without("camera", nan_for_the_camera, 100)
                             .sharpened("speed", nan_for_the_camera, 100);
  const FailedCalls failed = sharper.failed_calls();
  CHECK(sharper.model_calls() == 9 && has_counts(failed, 0, 9));
  CHECK(failed.first->reason == "the model's bound for \"camera\" holds no number");
  CHECK(speeds(sharper.limits()) == "0 settled to 16 settled");
  CHECK(sharper.tally().bad_bounds == 2 && sharper.tally().not_asked == 6);
}

int main() {
  a_model_that_throws_leaves_its_cells_in_the_limits();
  a_model_that_returns_nothing_excludes_nothing();
  a_call_that_threw_has_the_message_that_its_region_would();
  a_call_with_broken_bounds_says_what_was_wrong_with_them();
  a_widening_shows_a_failure_that_only_its_own_search_met();
  a_row_has_the_failed_calls_of_the_paving_behind_it();
  a_cell_where_the_model_failed_is_never_asked_about_again();
  a_withheld_measurements_broken_bound_still_voids_the_answer();
}
