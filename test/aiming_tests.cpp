// Tests the searches that are aimed at one unknown.
#include <ctime>

#include "check.hpp"
#include "problems.hpp"

static void sharpening_aims_at_the_unknown_that_was_named() {
  const Paving first = unasked_mass_and_speed();
  const Paving sharper = first.sharpened("speed", ignoring_mass, 100);
  CHECK(speeds(sharper.limits()) == "4 settled to 11 settled" && sharper.model_calls() == 12);
  CHECK(speeds(first.limits()) == "0 open to 16 open" && first.region_count() == 1);
  CHECK(speeds(first.sharpened("speed", ignoring_mass, 4).limits()) == "0 open to 12 open");
  CHECK(first.sharpened("mass", ignoring_mass, 100).model_calls() < 12);

  Paving failing = first.sharpened("speed", [](Ranges ranges) {
    if (ranges[1].low == 0) throw std::domain_error("too slow");
    return ignoring_mass(ranges);
  }, 100);
  CHECK(has_counts(failing.failed_calls(), 5, 0));
  CHECK(failing.failed_calls().first->reason == "too slow");
}

static void withholding_aims_at_the_unknown_that_was_named() {
  const Paving sharper = unasked_mass_and_speed().sharpened("speed", ignoring_mass, 100);
  Paving rest = sharper.aimed_without("marks", "speed", ignoring_mass, 100);
  CHECK(speeds(rest.limits()) == "2 settled to 14 settled" && rest.model_calls() == 6);
  CHECK(sharper.aimed_without("marks", "mass", ignoring_mass, 100).model_calls() == 0);
  CHECK(sharper.aimed_without("marks", "speed", ignoring_mass, 5).model_calls() == 5);
  CHECK(sharper.without("marks", ignoring_mass, 100).model_calls() == 8);

  std::vector<Widening> rows = sharper.aimed_widenings("speed", ignoring_mass, 100);
  CHECK(rows[0].withheld == "marks" && speeds(rows[0].limits) == "2 settled to 14 settled");
  CHECK(rows[1].withheld == "camera" && speeds(rows[1].limits) == "4 settled to 11 settled");
  CHECK(rows[0].tally.not_asked == 5);
  CHECK(speeds(sharper.aimed_widenings("speed", ignoring_mass, 5)[0].limits) ==
        "2 settled to 14 open");
}

static void a_bad_aimed_search_is_refused_before_any_call() {
  const Paving first = unasked_mass_and_speed();
  const Paving sharper = first.sharpened("speed", ignoring_mass, 100);
  const Paving no_evidence({speed_grid}, {}, direct_model, 0);
  int calls = 0;
  const Model counting_model = [&](Ranges ranges) {
    calls++;
    return ignoring_mass(ranges);
  };
  auto check = [&](const char *aim, const Model &model, int max_calls, std::string_view message) {
    auto refusal = [](auto action) { return thrown_by<std::invalid_argument>(action); };
    CHECK(refusal([&] { first.sharpened(aim, model, max_calls); }) == message);
    CHECK(refusal([&] { sharper.aimed_without("marks", aim, model, max_calls); }) == message);
    CHECK(refusal([&] { sharper.aimed_widenings(aim, model, max_calls); }) == message);
    CHECK(refusal([&] { no_evidence.aimed_widenings(aim, model, max_calls); }) == message);
  };
  check("sped", counting_model, 100, "no unknown is named \"sped\"");
  check("marks", counting_model, 100, "no unknown is named \"marks\"");
  check("", counting_model, 100, "no unknown is named \"\"");
  check("speed", counting_model, -1, "max_calls is negative");
  check("speed", nullptr, 100, "the model is empty");
  CHECK(calls == 0);
}

// Each end is held by hundreds of thousands of regions, so no call can afford to look at them all.
static void a_million_calls_on_seven_unknowns_take_only_seconds() {
  std::vector<Unknown> unknowns;
  for (const char *name : {"speed", "a", "b", "c", "d", "e", "f"}) {
    unknowns.push_back(Unknown::evenly(name, 0, 64, 64));
  }
  const Model model = [](Ranges ranges) { return std::vector<Range>{ranges[0]}; };
  const std::clock_t start = std::clock();
  Paving sharper =
      Paving(unknowns, {{"marks", {22.5, 41.5}}}, model, 0).sharpened("speed", model, 1'000'000);
  CHECK(std::clock() - start < 60 * CLOCKS_PER_SEC);

  Limit speed = sharper.limits().value()[0];
  CHECK(sharper.model_calls() == 1'000'000 && is_range(speed.range, 16, 48));
  CHECK(!speed.is_low_settled && !speed.is_high_settled);

  CHECK(is_range(sharper.corrected("marks", {22.5, 50}).limits().value()[0].range, 16, 64));
  CHECK(std::clock() - start < 60 * CLOCKS_PER_SEC);
}

int main() {
  sharpening_aims_at_the_unknown_that_was_named();
  withholding_aims_at_the_unknown_that_was_named();
  a_bad_aimed_search_is_refused_before_any_call();
  a_million_calls_on_seven_unknowns_take_only_seconds();
}
