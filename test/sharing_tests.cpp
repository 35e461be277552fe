// Tests that a paving is safe from its copies, from a model that meddles, and from other threads.
#include <cmath>
#include <thread>
#include <utility>

#include "check.hpp"
#include "problems.hpp"

static void a_copy_outlives_its_original() {
  std::optional<Paving> original = pave_x({2.5, 6.5});
  Paving copy = std::move(*original);
  original.reset();
  CHECK(is_range(copy.limits().value()[0].range, 2, 7));
}

static void a_model_may_call_the_library() {
  Paving outer = pave_x({2.5, 6.5}, [](Ranges ranges) {
    CHECK(is_range(pave_x({0.5, 1.5}).limits().value()[0].range, 0, 2));
    return direct_model(ranges);
  });
  CHECK(is_range(outer.limits().value()[0].range, 2, 7));
}

static void a_model_that_edits_the_callers_grid_loses_nothing() {
  std::vector<Unknown> unknowns = {Unknown::evenly("x", 0, 8, 8)};
  Paving paving(unknowns, {{"ruler", {2.5, 6.5}}}, [&](Ranges ranges) {
    for (double &line : unknowns[0].lines) line += 100;
    return direct_model(ranges);
  }, 100);
  CHECK(paving.limits() && is_range(paving.limits()->at(0).range, 2, 7));
}

// The model overwrites everything that a call was given, including the paving that it was made on.
static void each_search_answers_for_its_arguments_as_they_were() {
  std::vector<Unknown> unknowns = {speed_grid};
  std::vector<Measurement> evidence = witnesses;
  std::string name;
  Paving paving = pave_for_witnesses();
  const Model meddling_model = [&](Ranges ranges) {
    unknowns[0].name[0] = evidence[0].name[0] = '?';
    for (double &line : unknowns[0].lines) line = NAN;
    evidence[1].range = {20, 30};
    name = "bo";
    paving = Paving({{"y", {50, 60}}}, {{"cy", {0, 1}}, {"di", {0, 1}}}, speed_as_both, 9);
    return speed_as_both(ranges);
  };

  paving = Paving(unknowns, evidence, meddling_model, 100);
  CHECK(are_speed_limits(paving.limits(), 4, 7) && region_at(paving, 8).excluded_by == "ann");

  name = "ann";
  CHECK(are_speed_limits(paving.without(name, meddling_model, 100).limits(), 4, 11));

  paving = pave_for_witnesses();
  std::vector<Widening> widenings = paving.widenings(meddling_model, 100);
  CHECK(widenings[0].withheld == "ann" && are_speed_limits(widenings[0].limits, 4, 11));
  CHECK(widenings[1].withheld == "bo" && are_speed_limits(widenings[1].limits, 2, 7));

  name = "speed";
  paving = pave_for_witnesses().without("ann", speed_as_both, 0);
  CHECK(are_speed_limits(paving.sharpened(name, meddling_model, 100).limits(), 4, 11));

  name = "speed";
  paving = pave_for_witnesses();
  CHECK(are_speed_limits(paving.aimed_widenings(name, meddling_model, 100)[1].limits, 2, 7));
}

static void threads_may_share_a_paving() {
  const Paving paving = pave_for_witnesses();
  std::vector<std::jthread> threads;
  for (int i = 0; i < 4; i++) {
    threads.emplace_back([&] {
      for (int round = 0; round < 200; round++) {
        Paving rest = paving.without("bo", speed_as_both, 100);
        CHECK(is_range(paving.limits().value()[0].range, 4, 7));
        CHECK(is_range(rest.limits().value()[0].range, 2, 7));
      }
    });
  }
}

static void threads_may_share_a_paving_whose_model_failed() {
  const Model model = [](Ranges ranges) {
    if (ranges[0].low == 7) throw std::domain_error("off the table");
    return is_range(ranges[0], 0, 8) ? std::vector<Range>() : speed_as_both(ranges);
  };
  const Paving paving = pave_short_grid(model);
  std::vector<std::jthread> threads;
  for (int i = 0; i < 4; i++) {
    threads.emplace_back([&] {
      for (int round = 0; round < 200; round++) {
        CHECK(has_counts(paving.widenings(model, 100)[0].failed_calls, 1, 0));
        CHECK(has_counts(paving.failed_calls(), 0, 1));
      }
    });
  }
}

static void threads_may_sharpen_one_paving() {
  const Paving begun = unasked_mass_and_speed().sharpened("speed", ignoring_mass, 4);
  std::vector<std::jthread> threads;
  for (int i = 0; i < 4; i++) {
    threads.emplace_back([&] {
      for (int round = 0; round < 200; round++) {
        CHECK(begun.sharpened("speed", ignoring_mass, 100).model_calls() == 8);
        CHECK(begun.aimed_without("marks", "speed", ignoring_mass, 100).model_calls() == 3);
        CHECK(speeds(begun.limits()) == "0 open to 12 open");
      }
    });
  }
}

static void threads_may_correct_one_paving() {
  const Paving paving = pave_for_witnesses();
  std::vector<std::jthread> threads;
  for (int high = 7; high <= 10; high++) {
    threads.emplace_back([&, high] {
      for (int round = 0; round < 200; round++) {
        Paving revised = paving.corrected("ann", {2.5, high - 0.5});
        CHECK(are_speed_limits(revised.sharpened("speed", speed_as_both, 9).limits(), 4, high));
        CHECK(are_speed_limits(paving.limits(), 4, 7));
      }
    });
  }
}

int main() {
  a_copy_outlives_its_original();
  a_model_may_call_the_library();
  a_model_that_edits_the_callers_grid_loses_nothing();
  each_search_answers_for_its_arguments_as_they_were();
  threads_may_share_a_paving();
  threads_may_share_a_paving_whose_model_failed();
  threads_may_sharpen_one_paving();
  threads_may_correct_one_paving();
}
