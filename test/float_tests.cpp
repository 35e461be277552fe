// Tests that the library leaves a caller's floating-point traps and flags to that caller.
#include <sys/wait.h>
#include <unistd.h>

#include <cmath>
#include <csignal>

#include "check.hpp"

using namespace feasible;
using Ranges = std::span<const Range>;

static const std::vector<Unknown> speeds = {Unknown::evenly("speed", 0, 16, 16)};
static const std::vector<Measurement> marks_and_camera = {{"marks", {4.5, 10.5}},
                                                          {"camera", {2.5, 13.5}}};

static volatile std::sig_atomic_t faulty_calls = 0;

// Above a speed of 12 it takes the root of a negative number, and then drops the NaN.
static std::vector<Range> faulty_model(Ranges ranges) {
  faulty_calls = faulty_calls + 1;
  const double at_low = std::sqrt(12 - ranges[0].low), at_high = std::sqrt(12 - ranges[0].high);
  return {{std::fmin(at_low, at_high), std::fmax(at_low, at_high)}};
}

static Paving pave_with_faulty_model(std::int64_t max_calls) {
  return Paving(speeds, {{"root", {1, 2}}}, faulty_model, max_calls);
}

// Runs the action in a process of its own, with the trap for invalid operations on.
template <class Action>
static bool traps_in_the_first_call(Action action) {
  const int trapped = 42;
  const pid_t child = fork();
  CHECK(child >= 0);
  if (child == 0) {
    faulty_calls = 0;
    std::signal(SIGFPE, [](int) { _exit(faulty_calls == 1 ? trapped : 1); });
    std::fesetenv(FE_DFL_ENV);
    feenableexcept(FE_INVALID);
    action();
    _exit(0);
  }
  int status = 0;
  CHECK(waitpid(child, &status, 0) == child);
  return WIFEXITED(status) && WEXITSTATUS(status) == trapped;
}

static void a_faulty_model_traps_in_a_search_as_it_does_when_called_directly() {
  const Model model = faulty_model;
  CHECK(traps_in_the_first_call([&] { model(std::vector<Range>{{0, 16}}); }));
  CHECK(traps_in_the_first_call([&] { pave_with_faulty_model(100); }));
  CHECK(traps_in_the_first_call([&] { pave_with_faulty_model(0).sharpened("speed", model, 100); }));
}

static void a_faulty_models_flag_outlasts_a_search_that_rounds_upward() {
  std::fesetenv(FE_DFL_ENV);
  std::fesetround(FE_UPWARD);
  const std::vector<bool> upward = observed_rounding();
  pave_with_faulty_model(100);
  CHECK(std::fetestexcept(FE_INVALID));
  CHECK(std::fegetround() == FE_UPWARD && observed_rounding() == upward);
  std::fesetenv(FE_DFL_ENV);
}

static void finding_a_nan_among_the_bounds_fires_no_trap() {
  feenableexcept(FE_INVALID);
  const Paving paving(speeds, marks_and_camera, [](Ranges ranges) {
    return std::vector<Range>{ranges[0], {NAN, NAN}};
  }, 100);
  CHECK(paving.failed_calls().bad_bounds == 31 && paving.tally().bad_bounds == 16);
  CHECK(fegetexcept() == FE_INVALID);
  std::fesetenv(FE_DFL_ENV);
}

int main() {
  a_faulty_model_traps_in_a_search_as_it_does_when_called_directly();
  a_faulty_models_flag_outlasts_a_search_that_rounds_upward();
  finding_a_nan_among_the_bounds_fires_no_trap();
}
