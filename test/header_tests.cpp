// Tests what crosses between C++ and the library.
#include <cmath>
#include <thread>

#include "check.hpp"

using namespace feasible;
using Ranges = std::span<const Range>;

static std::vector<Range> direct_model(Ranges ranges) { return {ranges.begin(), ranges.end()}; }

// One unknown, whose eight cells run from 0 to 8, and one measurement of it.
static Paving pave_x(Range measured, const Model &model = direct_model, std::int64_t calls = 100) {
  return Paving({Unknown::evenly("x", 0, 8, 8)}, {{"ruler", measured}}, model, calls);
}

static void limits_have_their_unknowns_names() {
  Paving paving({Unknown::evenly("x", 0, 8, 8), {"y", {1, 10, 100, 1000}}},
                {{"first", {-5, 2.5}}, {"second", {20, INFINITY}}}, direct_model, INT64_MAX);
  std::vector<Limit> limits = paving.limits().value();
  CHECK(limits.size() == 2);
  CHECK(limits[0].name == "x" && is_range(limits[0].range, 0, 3));
  CHECK(limits[0].reaches_grid_low && !limits[0].reaches_grid_high);
  CHECK(limits[1].name == "y" && is_range(limits[1].range, 10, 1000));
  CHECK(!limits[1].reaches_grid_low && limits[1].reaches_grid_high);
  CHECK(!pave_x({20, 30}).limits());
}

static void a_model_that_throws_leaves_its_cells_in_the_limits() {
  Paving paving = pave_x({2.5, 3.5}, [](Ranges ranges) {
    if (ranges[0].high == 8) throw std::domain_error("not UTF-8: \xff");
    if (ranges[0].low == 0) throw 42;
    return direct_model(ranges);
  });
  CHECK(is_range(paving.limits().value()[0].range, 0, 8));
  CHECK(paving.tally().model_failed == 2 && paving.tally().excluded == 3);
}

static void a_model_that_returns_nothing_excludes_nothing() {
  Paving paving = pave_x({20, 30}, [](Ranges) { return std::vector<Range>(); });
  CHECK(paving.tally().bad_bounds == 8 && paving.model_calls() == 15);
}

static void the_model_runs_in_its_callers_rounding_direction() {
  volatile double tiny = 1e-30;
  int upward_calls = 0;
  std::fesetround(FE_UPWARD);
  Paving paving = pave_x({2.5, 6.5}, [&](Ranges ranges) {
    volatile double sum = 1 + tiny;
    upward_calls += sum > 1;
    std::fesetround(FE_DOWNWARD);
    return direct_model(ranges);
  });
  CHECK(upward_calls == 11 && std::fegetround() == FE_UPWARD && 1 + tiny > 1);
  std::fesetround(FE_TONEAREST);
}

static void bad_arguments_are_refused() {
  using Invalid = std::invalid_argument;
  CHECK(thrown_by<Invalid>([] { pave_x({3, 2}); }) ==
        "the range of the measurement \"ruler\" holds no number");
  CHECK(thrown_by<Invalid>([] { Paving({{"x", {}}}, {}, direct_model, 9); }) ==
        "the unknown \"x\" needs two or more finite grid lines, lowest first");
  CHECK(thrown_by<Invalid>([] { Unknown::evenly("x", 0, 8, 0); }) ==
        "the unknown \"x\" needs a finite range, lowest first, and one or more cells");
  CHECK(thrown_by<Invalid>([] { pave_x({2, 3}, direct_model, -1); }) == "max_calls is negative");
  CHECK(thrown_by<Invalid>([] { pave_x({2, 3}, nullptr); }) == "the model is empty");
  CHECK(thrown_by<std::runtime_error>([] { Paving({{"\xff", {0, 1}}}, {}, direct_model, 9); }) !=
        "nothing was thrown");
}

static void a_grid_too_large_for_memory_throws() {
  CHECK(thrown_by<std::bad_alloc>([] { Unknown::evenly("x", 0, 8, INT64_MAX); }) == "std::bad_alloc");
}

static void a_model_may_call_the_library() {
  Paving outer = pave_x({2.5, 6.5}, [](Ranges ranges) {
    CHECK(is_range(pave_x({0.5, 1.5}).limits().value()[0].range, 0, 2));
    return direct_model(ranges);
  });
  CHECK(is_range(outer.limits().value()[0].range, 2, 7));
}

static void a_copy_outlives_its_original() {
  std::optional<Paving> original = pave_x({2.5, 6.5});
  Paving copy = std::move(*original);
  original.reset();
  CHECK(is_range(copy.limits().value()[0].range, 2, 7));
}

static void threads_may_share_a_paving() {
  const Paving paving = pave_x({2.5, 6.5});
  std::vector<std::jthread> threads;
  for (int i = 0; i < 4; i++) {
    threads.emplace_back([&] {
      for (int round = 0; round < 200; round++) {
        CHECK(is_range(paving.limits().value()[0].range, 2, 7));
      }
    });
  }
}

int main() {
  limits_have_their_unknowns_names();
  a_model_that_throws_leaves_its_cells_in_the_limits();
  a_model_that_returns_nothing_excludes_nothing();
  the_model_runs_in_its_callers_rounding_direction();
  bad_arguments_are_refused();
  a_grid_too_large_for_memory_throws();
  a_model_may_call_the_library();
  a_copy_outlives_its_original();
  threads_may_share_a_paving();
}
