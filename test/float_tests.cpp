// Tests that the library leaves a caller's rounding direction, traps and flags to that caller.
#include <sys/wait.h>
#include <unistd.h>

#include <cmath>
#include <csignal>
#include <functional>
#include <utility>

#include "check.hpp"
#include "problems.hpp"

static void the_model_runs_in_its_callers_rounding_direction() {
  volatile double tiny = 1e-30;
  int upward_calls = 0;
  std::fesetround(FE_UPWARD);
  Paving paving = pave_x({2.5, 6.5}, [&](Ranges ranges) {
    volatile double sum = 1 + tiny;
    upward_calls += sum > 1;
    std::fesetround(FE_DOWNWARD);
    return direct_model(ranges);
  });
  CHECK(upward_calls == 11 && std::fegetround() == FE_UPWARD && 1 + tiny > 1);
  std::fesetround(FE_TONEAREST);
}

#ifdef __x86_64__
// Interval libraries often set the direction of the SSE unit alone, since it does all doubles.
static void a_model_that_relies_on_the_sse_direction_loses_nothing() {
  volatile double large = 1e16;
  _MM_SET_ROUNDING_MODE(_MM_ROUND_UP);
  Paving paving({{"x", {0.25, 0.75}}}, {{"ruler", {0.4, 0.6}}}, [&](Ranges ranges) {
    volatile double minus_low = -ranges[0].low - large, high = ranges[0].high + large;
    return std::vector<Range>{{-(minus_low + large), high - large}};
  }, 9);
  CHECK(paving.limits() && is_range(paving.limits()->at(0).range, 0.25, 0.75));
  std::fesetround(FE_TONEAREST);
}
#endif

static void every_search_keeps_its_callers_rounding_for_the_model_and_afterward() {
  under_every_rounding([] {
    const std::vector<bool> callers = observed_rounding();
    int calls = 0;
    Model untidy_model = [&](Ranges ranges) {
      CHECK(observed_rounding() == callers);
      std::fesetround(calls % 2 ? FE_UPWARD : FE_DOWNWARD);
      if (++calls % 2 == 0) throw std::domain_error("out of luck");
      return speed_as_both(ranges);
    };
    auto check_search = [&] {
      CHECK(std::exchange(calls, 0) >= 2);
      CHECK(observed_rounding() == callers);
    };

    Paving paving = pave_for_witnesses(untidy_model);
    check_search();
    paving.without("ann", untidy_model, 100);
    check_search();
    paving.widenings(untidy_model, 100);
    check_search();
    paving.aimed_without("ann", "speed", untidy_model, 100);
    check_search();
    paving.aimed_widenings("speed", untidy_model, 100);
    check_search();
    pave_short_grid(speed_as_both, 0).sharpened("speed", untidy_model, 100);
    check_search();
    paving.corrected("ann", {3.5, 6.5});
    CHECK(observed_rounding() == callers);
    CHECK(thrown_by<std::invalid_argument>([&] { pave_x({3, 2}); }) != "nothing was thrown");
    CHECK(observed_rounding() == callers);
  });
}

static volatile std::sig_atomic_t faulty_calls = 0;

// Above a speed of 12 it takes the root of a negative number, and then drops the NaN.
static std::vector<Range> faulty_model(Ranges ranges) {
  faulty_calls = faulty_calls + 1;
  const double at_low = std::sqrt(12 - ranges[0].low), at_high = std::sqrt(12 - ranges[0].high);
  return {{std::fmin(at_low, at_high), std::fmax(at_low, at_high)}};
}

static Paving pave_with_faulty_model(std::int64_t max_calls) {
  return Paving({speed_grid}, {{"root", {1, 2}}}, faulty_model, max_calls);
}

// Runs the action in a process of its own, with the trap for invalid operations on.
template <class Action>
static bool traps_in_the_first_call(Action action) {
  const int trapped = 42;
  const pid_t child = fork();
  CHECK(child >= 0);
  if (child == 0) {
    faulty_calls = 0;
    std::signal(SIGFPE, [](int) { _exit(faulty_calls == 1 ? trapped : 1); });
    std::fesetenv(FE_DFL_ENV);
    feenableexcept(FE_INVALID);
    action();
    _exit(0);
  }
  int status = 0;
  CHECK(waitpid(child, &status, 0) == child);
  return WIFEXITED(status) && WEXITSTATUS(status) == trapped;
}

static void a_faulty_model_traps_in_a_search_as_it_does_when_called_directly() {
  const Model model = faulty_model;
  CHECK(traps_in_the_first_call([&] { model(std::vector<Range>{{0, 16}}); }));
  CHECK(traps_in_the_first_call([&] { pave_with_faulty_model(100); }));
  CHECK(traps_in_the_first_call([&] { pave_with_faulty_model(0).sharpened("speed", model, 100); }));
}

static void a_faulty_models_flag_outlasts_a_search_that_rounds_upward() {
  std::fesetenv(FE_DFL_ENV);
  std::fesetround(FE_UPWARD);
  const std::vector<bool> upward = observed_rounding();
  pave_with_faulty_model(100);
  CHECK(std::fetestexcept(FE_INVALID));
  CHECK(std::fegetround() == FE_UPWARD && observed_rounding() == upward);
  std::fesetenv(FE_DFL_ENV);
}

static void finding_a_nan_among_the_bounds_fires_no_trap() {
  feenableexcept(FE_INVALID);
  const Paving paving = pave_speed(nan_for_the_camera);
  CHECK(paving.failed_calls().bad_bounds == 31 && paving.tally().bad_bounds == 16);
  CHECK(fegetexcept() == FE_INVALID);
  std::fesetenv(FE_DFL_ENV);
}

static const int each_exception[] = {FE_INVALID, FE_DIVBYZERO, FE_OVERFLOW, FE_UNDERFLOW,
                                     FE_INEXACT};

// The traps, the rounding direction and any flushing, of each unit that has its own.
struct Mode {
  int traps = fegetexcept();
  int direction = std::fegetround();
#ifdef __x86_64__
  static constexpr unsigned flushing = 0x8040;
  unsigned sse = _mm_getcsr() & ~_MM_EXCEPT_MASK & ~flushing;
  bool flushes = _mm_getcsr() & flushing;
#else
  bool flushes = false;
#endif
  bool operator==(const Mode &) const = default;
};

// Runs the action under each set of traps and each rounding, with no flag raised.
template <class Action>
static void under_every_mode(Action action) {
  auto run = [&] {
    std::feclearexcept(FE_ALL_EXCEPT);
    action();
  };
  for (int traps = 0; traps <= FE_ALL_EXCEPT; traps++) {
    if (traps & ~FE_ALL_EXCEPT) continue;
    std::fesetenv(FE_DFL_ENV);
    feenableexcept(traps);
    under_every_rounding(run);
#ifdef __x86_64__
    // A caller may also flush to zero, or have traps in just one of the two units.
    _mm_setcsr(_mm_getcsr() | Mode::flushing);
    run();
    _MM_SET_EXCEPTION_MASK(_MM_MASK_MASK & ~_MM_GET_EXCEPTION_MASK());
    run();
#endif
  }
  std::fesetenv(FE_DFL_ENV);
}

// Raises a flag even if its trap is on. The older unit on x86-64 would keep that one waiting.
static void raise_flag(int flag) {
#ifdef __x86_64__
  if (flag & (fegetexcept() | ~_MM_GET_EXCEPTION_MASK() >> 7)) {
    _MM_SET_EXCEPTION_STATE(_MM_GET_EXCEPTION_STATE() | flag);
    return;
  }
#endif
  fesetexcept(flag);
}

// Each of these makes five or more calls.
static std::vector<std::function<void(const Model &)>> every_kind_of_search() {
  static const Paving unasked = pave_speed(speed_as_both, 0);
  static const Paving paving = pave_speed();
  return {[](const Model &model) { pave_speed(model); },
          [](const Model &model) { unasked.sharpened("speed", model, 100); },
          [](const Model &model) { paving.without("marks", model, 100); },
          [](const Model &model) { paving.widenings(model, 100); },
          [](const Model &model) { paving.aimed_without("marks", "speed", model, 100); },
          [](const Model &model) { paving.aimed_widenings("speed", model, 100); }};
}

// The model leaves the mode in a mess, and its answers give the search a NaN and subnormals.
static void every_search_gives_the_model_its_callers_traps_and_keeps_every_flag() {
  const auto searches = every_kind_of_search();
  under_every_mode([&] {
    const Mode callers;
    Mode wanted = callers;
    wanted.flushes = false;

    for (const auto &search : searches) {
      for (int round = 0; round < 25; round++) {
        const int callers_flag = each_exception[round % 5], models_flag = each_exception[round / 5];
        std::feclearexcept(FE_ALL_EXCEPT);
        raise_flag(callers_flag);

        int calls = 0, left_raised = callers_flag;
        search([&](Ranges ranges) -> std::vector<Range> {
          // A model that tests a flag finds it as it would if it were called directly.
          CHECK(Mode() == wanted && std::fetestexcept(FE_ALL_EXCEPT) == left_raised);
          calls++;
          fedisableexcept(FE_ALL_EXCEPT);
          if (calls == 2) fesetexcept(models_flag);
          if (calls == 4 && round % 2) std::fesetenv(FE_DFL_ENV);
          left_raised = std::fetestexcept(FE_ALL_EXCEPT);
          if (calls == 3) feenableexcept(FE_ALL_EXCEPT & ~left_raised);

          if (calls == 1) return nan_for_the_camera(ranges);
          if (calls == 2) throw std::domain_error("out of luck");
          if (calls == 3) return {{-4e-324, 16}, {4e-324, INFINITY}};
          return speed_as_both(ranges);
        });
        CHECK(calls >= 5 && Mode() == callers);
        CHECK(std::fetestexcept(FE_ALL_EXCEPT) == (callers_flag | models_flag));
      }
    }
  });
}

// A caller may well read the results before it looks at the flags.
static void no_other_call_changes_a_trap_or_a_flag() {
  const Paving paving = pave_speed(nan_for_the_camera);
  const std::function<void()> actions[] = {
      [&] { paving.evidence(); },
      [&] { paving.limits(); },
      [&] { paving.tally(); },
      [&] { paving.model_calls(); },
      [&] { paving.failed_calls(); },
      [&] { paving.region(0); },
      [&] { paving.corrected("marks", {6.5, 9.5}); },
      [&] { paving.corrected("marks", {NAN, 9.5}); },
      [&] { paving.sharpened("sped", speed_as_both, 100); },
      [] { pave_speed(speed_as_both, 0); },
      [] { Paving({{"speed", {0, NAN}}}, {}, speed_as_both, 100); },
      [] { Paving({{"\xff", {0, 1}}}, {}, speed_as_both, 100); },
      [] { Unknown::evenly("speed", -1e308, 1e308, 7); },
      [] { Unknown::evenly("speed", 0, 8, INT64_MAX); }};

  under_every_mode([&] {
    const Mode callers;
    for (const auto &action : actions) {
      for (int flag : each_exception) {
        std::feclearexcept(FE_ALL_EXCEPT);
        raise_flag(flag);
        thrown_by<std::exception>(action);
        CHECK(Mode() == callers && std::fetestexcept(FE_ALL_EXCEPT) == flag);
      }
    }
  });
}

// On x86-64, such a trap waits for the next instruction of the unit that does long doubles.
static void a_flag_that_was_raised_before_its_trap_was_on_fires_nothing() {
  for (const auto &search : every_kind_of_search()) {
    std::feraiseexcept(FE_OVERFLOW);
    feenableexcept(FE_OVERFLOW);
    search(speed_as_both);
    CHECK(std::fetestexcept(FE_OVERFLOW));
    std::fesetenv(FE_DFL_ENV);
  }
}

int main() {
  the_model_runs_in_its_callers_rounding_direction();
#ifdef __x86_64__
  a_model_that_relies_on_the_sse_direction_loses_nothing();
#endif
  every_search_keeps_its_callers_rounding_for_the_model_and_afterward();
  a_faulty_model_traps_in_a_search_as_it_does_when_called_directly();
  a_faulty_models_flag_outlasts_a_search_that_rounds_upward();
  finding_a_nan_among_the_bounds_fires_no_trap();
  every_search_gives_the_model_its_callers_traps_and_keeps_every_flag();
  no_other_call_changes_a_trap_or_a_flag();
  a_flag_that_was_raised_before_its_trap_was_on_fires_nothing();
}
