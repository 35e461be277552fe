// Checks the limits for examples/skid.hpp against algebra and plain simulation, at full size.
#include <algorithm>
#include <random>

#include "../examples/skid.hpp"
#include "check.hpp"

static Paving pave(std::int64_t cells, double least_friction, std::int64_t max_calls) {
  return Paving({Unknown::evenly("speed", 30, 130, cells),
                 Unknown::evenly("friction", least_friction, 1.0, cells),
                 Unknown::evenly("reaction", 0.5, 2.5, cells)},
                skid::evidence, skid::predict, max_calls);
}

static bool has(Range range, double value) { return range.low <= value && value <= range.high; }

// The speeds in km/h that leave such marks, and that throw the toolbox so far.
static double marks_speed(double meters, double friction) {
  return 3.6 * std::sqrt(2 * friction * 9.81 * meters);
}

static double toolbox_speed(double meters) {
  double a = 1 / (2 * 0.55 * 9.81), b = std::sqrt(2 * 1.8 / 9.81);
  return 3.6 * (std::sqrt(b * b + 4 * a * meters) - b) / (2 * a);
}

static void check_speeds(const Limits &limits, double low, double high) {
  Range found = limits.value()[0].range;
  CHECK(low - 0.25 <= found.low && found.low <= low);
  CHECK(high <= found.high && found.high <= high + 0.25);
}

// The grid has a billion cells, and the five searches make over a million regions in all.
static void a_fine_grid_hugs_the_exact_speeds() {
  Paving paving = pave(1000, 0.3, INT64_MAX);
  check_speeds(paving.limits(), marks_speed(28, 0.65), toolbox_speed(52));

  std::vector<Widening> widenings = paving.widenings(skid::predict, INT64_MAX);
  check_speeds(widenings[0].limits, toolbox_speed(41), toolbox_speed(52));
  check_speeds(widenings[2].limits, marks_speed(28, 0.65), marks_speed(31, 0.75));
  check_speeds(widenings[3].limits, toolbox_speed(41), toolbox_speed(52));

  std::int64_t cells = 0;
  for (std::size_t index = 0; index < paving.region_count(); index++) {
    std::int64_t volume = 1;
    for (Span span : paving.region(index).cells) volume *= span.end - span.start;
    cells += volume;
  }
  CHECK(cells == 1'000'000'000);
}

// Says which measurements one exact accident fits, with none of the model's code.
static std::vector<bool> simulate(double kmh, double friction, double reaction) {
  double speed = kmh / 3.6, marks = speed * speed / (2 * friction * 9.81);
  double toolbox = speed * std::sqrt(2 * 1.8 / 9.81) + speed * speed / (2 * 0.55 * 9.81);
  double outcomes[] = {marks, speed * reaction + marks, toolbox, friction};
  std::vector<bool> fits;
  for (int at = 0; at < 4; at++) fits.push_back(has(skid::evidence[at].range, outcomes[at]));
  return fits;
}

// The grid starts at no friction, where the model throws.
static void simulated_accidents_agree_with_the_regions(std::int64_t max_calls) {
  Paving paving = pave(100, 0, max_calls);
  std::vector<Limit> limits = paving.limits().value();
  std::mt19937_64 random(1);
  int fitting = 0;
  for (std::size_t index = 0; index < paving.region_count(); index++) {
    Region region = paving.region(index);
    for (int sample = 0; sample < 20; sample++) {
      std::vector<double> point;
      for (Range range : region.ranges) {
        point.push_back(std::uniform_real_distribution(range.low, range.high)(random));
      }
      std::vector<bool> fits = simulate(point[0], point[1], point[2]);
      for (int at = 0; at < 4; at++) {
        if (region.excluded_by == skid::evidence[at].name) CHECK(!fits[at]);
        if (region.verdict == Verdict::consistent) CHECK(fits[at]);
      }
      if (std::count(fits.begin(), fits.end(), true) < 4) continue;
      fitting++;
      for (int axis = 0; axis < 3; axis++) CHECK(has(limits[axis].range, point[axis]));
    }
  }
  CHECK(fitting > 0 && limits[1].reaches_grid_low);
}

static void a_forgotten_bound_fails_every_call() {
  std::vector<Measurement> evidence = skid::evidence;
  evidence.push_back({"camera", {60, 80}});
  Paving paving({Unknown::evenly("speed", 30, 130, 400), Unknown::evenly("friction", 0.3, 1.0, 280),
                 Unknown::evenly("reaction", 0.5, 2.5, 200)},
                evidence, skid::predict, 1'000'000);
  FailedCalls failed = paving.failed_calls();
  CHECK(failed.threw == 0 && failed.bad_bounds == 1'000'000);

  FailedCall first = failed.first.value();
  CHECK(first.fault == Fault::bad_bounds && first.ranges.size() == 3);
  CHECK(is_range(first.ranges[0], 30, 130) && is_range(first.ranges[1], 0.3, 1.0) &&
        is_range(first.ranges[2], 0.5, 2.5));
  CHECK(first.reason == "the model returned 4 bounds for 5 measurements");
}

int main() {
  a_fine_grid_hugs_the_exact_speeds();
  simulated_accidents_agree_with_the_regions(2000);
  simulated_accidents_agree_with_the_regions(INT64_MAX);
  a_forgotten_bound_fails_every_call();
}
