// Tests corrections, and the evidence that a paving gives after them.
#include <cmath>
#include <utility>

#include "check.hpp"
#include "problems.hpp"

static void a_measurement_is_corrected_by_name_with_no_call() {
  int calls = 0;
  const Model model = [&](Ranges ranges) {
    calls++;
    if (ranges[0].low == 0) throw std::domain_error("too slow");
    return speed_as_both(ranges);
  };
  const Paving first = pave_speed(model);
  const int first_calls = std::exchange(calls, 0);

  Paving revised = first.corrected("camera", {5.5, 13.5});
  CHECK(calls == 0 && revised.model_calls() == 0 && has_counts(revised.failed_calls(), 0, 0));
  Region slow = region_at(revised, 4);
  CHECK(slow.excluded_by == "camera" && is_range(slow.predicted.at(1), 4, 5));
  CHECK(is_range(slow.missed.value(), 5.5, 13.5));
  CHECK(region_at(revised, 0).failure == "too slow");
  CHECK(region_at(first.corrected("marks", {5.5, 10.5}), 4).excluded_by == "marks");

  CHECK(region_at(first, 4).verdict == Verdict::overlaps);
  CHECK(first.model_calls() == first_calls && has_counts(first.failed_calls(), 5, 0));
}

static void a_corrected_paving_outlives_its_original_and_can_be_searched() {
  Paving paving = unasked_mass_and_speed().sharpened("speed", ignoring_mass, 100);
  paving = paving.corrected("marks", {4.5, 12.5});
  CHECK(speeds(paving.limits()) == "4 settled to 16 open");

  paving = paving.sharpened("speed", ignoring_mass, 100);
  CHECK(speeds(paving.limits()) == "4 settled to 13 settled");

  paving = paving.without("marks", ignoring_mass, 100);
  CHECK(speeds(paving.limits()) == "2 settled to 14 settled");
  CHECK(speeds(paving.corrected("marks", {4.5, 10.5}).limits()) == "4 settled to 11 settled");
}

static void a_bad_correction_is_refused() {
  using Invalid = std::invalid_argument;
  const Paving first = pave_x({2.5, 6.5});
  for (Range range : {Range{9, 6}, {NAN, 6}, {6, NAN}, {-INFINITY, -INFINITY}}) {
    const std::string refusal = thrown_by<Invalid>([&] { first.corrected("ruler", range); });
    CHECK(refusal == "the range of the measurement \"ruler\" holds no number");
    CHECK(refusal == thrown_by<Invalid>([&] { pave_x(range); }));
  }
  for (std::string name : {"rule", "x", ""}) {
    for (Range range : {Range{6, 9}, {9, 6}}) {
      CHECK(thrown_by<Invalid>([&] { first.corrected(name, range); }) ==
            "no measurement is named \"" + name + "\"");
    }
  }
  CHECK(is_range(first.limits().value()[0].range, 2, 7));
  CHECK(unasked_mass_and_speed().corrected("marks", {5.5, INFINITY}).region_count() == 1);
}

static bool has_evidence(const Paving &paving, Range marks, Range camera) {
  const std::vector<Measurement> evidence = paving.evidence();
  return evidence.size() == 2 && evidence[0].name == "marks" && evidence[1].name == "camera" &&
         is_range(evidence[0].range, marks.low, marks.high) &&
         is_range(evidence[1].range, camera.low, camera.high);
}

static void a_paving_gives_the_evidence_that_it_was_judged_by() {
  const Range withheld{-INFINITY, INFINITY};
  const Paving first = pave_speed();
  CHECK(has_evidence(first, {4.5, 10.5}, {2.5, 13.5}));

  const Paving revised =
      first.without("marks", speed_as_both, 100).corrected("camera", {3.5, 13.5});
  CHECK(has_evidence(revised, withheld, {3.5, 13.5}));
  CHECK(has_evidence(revised.sharpened("speed", speed_as_both, 100), withheld, {3.5, 13.5}));
  CHECK(has_evidence(revised.corrected("marks", {5.5, 10.5}), {5.5, 10.5}, {3.5, 13.5}));
  CHECK(has_evidence(revised.aimed_without("camera", "speed", speed_as_both, 100), withheld,
                     withheld));
  CHECK(has_evidence(first, {4.5, 10.5}, {2.5, 13.5}));
  CHECK(Paving({{"x", {0, 1}}}, {}, direct_model, 0).evidence().empty());
}

int main() {
  a_measurement_is_corrected_by_name_with_no_call();
  a_corrected_paving_outlives_its_original_and_can_be_searched();
  a_bad_correction_is_refused();
  a_paving_gives_the_evidence_that_it_was_judged_by();
}
