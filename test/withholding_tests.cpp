// Tests withholding one measurement, and each in turn.
#include <utility>

#include "check.hpp"
#include "problems.hpp"

static void a_measurement_is_withheld_by_name() {
  Paving rest = pave_for_witnesses().without("ann", speed_as_both, 100);
  CHECK(is_range(rest.limits().value()[0].range, 4, 11));
  CHECK(region_at(rest, 0).excluded_by == "bo");
  CHECK(thrown_by<std::invalid_argument>([&] { rest.without("cy", speed_as_both, 9); }) ==
        "no measurement is named \"cy\"");
}

static void widenings_name_what_was_withheld() {
  std::vector<Widening> widenings = pave_for_witnesses().widenings(speed_as_both, 100);
  CHECK(widenings.size() == 2);
  CHECK(widenings[0].withheld == "ann" && is_range(widenings[0].limits.value()[0].range, 4, 11));
  CHECK(widenings[1].withheld == "bo" && is_range(widenings[1].limits.value()[0].range, 2, 7));
  CHECK(widenings[0].tally.overlaps == 2 && widenings[0].tally.not_asked == 0);
}

static void a_measurement_that_is_already_withheld_gets_a_row_with_no_change() {
  const Paving rest = pave_for_witnesses().without("ann", speed_as_both, 100);
  const Widening row = rest.widenings(speed_as_both, 100).at(0);
  CHECK(row.withheld == "ann" && is_range(row.limits.value()[0].range, 4, 11));
  CHECK(is_range(rest.limits().value()[0].range, 4, 11));
}

static void each_search_gets_the_allowance_that_was_given() {
  int calls = 0;
  Model counting_model = [&](Ranges ranges) {
    calls++;
    return speed_as_both(ranges);
  };
  Paving cut_short = pave_for_witnesses(counting_model, 3);
  CHECK(std::exchange(calls, 0) == 3 && cut_short.model_calls() == 3);

  Paving paving = pave_for_witnesses();
  CHECK(paving.without("ann", counting_model, 3).model_calls() == 3);
  CHECK(std::exchange(calls, 0) == 3);

  std::vector<Widening> widenings = paving.widenings(counting_model, 1);
  CHECK(calls == 2 && paving.tally().not_asked == 0);
  CHECK(widenings[0].tally.not_asked == 3 && widenings[1].tally.not_asked == 1);

  using Invalid = std::invalid_argument;
  CHECK(thrown_by<Invalid>([&] { paving.widenings(counting_model, -1); }) ==
        "max_calls is negative");
  CHECK(thrown_by<Invalid>([&] { paving.without("bo", counting_model, -1); }) ==
        "max_calls is negative");
}

static void withholding_a_measurement_again_changes_nothing() {
  const Paving once = pave_speed().without("marks", speed_as_both, 100);
  CHECK(once.model_calls() == 8 && speeds(once.limits()) == "2 settled to 14 settled");

  const Paving twice = once.without("marks", speed_as_both, 100);
  CHECK(twice.model_calls() == 0 && once.region_count() == 12 && twice.region_count() == 12);
  for (std::size_t index = 0; index < 12; index++) {
    const Region before = once.region(index), after = twice.region(index);
    CHECK(is_range(after.ranges[0], before.ranges[0].low, before.ranges[0].high));
    CHECK(after.verdict == before.verdict && after.excluded_by == before.excluded_by);
  }
}

int main() {
  a_measurement_is_withheld_by_name();
  widenings_name_what_was_withheld();
  a_measurement_that_is_already_withheld_gets_a_row_with_no_change();
  each_search_gets_the_allowance_that_was_given();
  withholding_a_measurement_again_changes_nothing();
}
