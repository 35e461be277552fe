// The ways of checking that the C++ tests share.
#ifndef CHECK_HPP
#define CHECK_HPP

#include <cfenv>
#include <cstdio>
#include <cstdlib>
#include <limits>
#include <string>
#include <vector>

#ifdef __x86_64__
#include <xmmintrin.h>
#endif

#include "feasible.hpp"

using namespace feasible;

#define CHECK(...)                                                              \
  do {                                                                          \
    if (!(__VA_ARGS__)) {                                                       \
      std::fprintf(stderr, "%s:%d: failed: %s\n", __FILE__, __LINE__, #__VA_ARGS__); \
      std::exit(1);                                                             \
    }                                                                           \
  } while (0)

inline bool is_range(Range range, double low, double high) {
  return range.low == low && range.high == high;
}

inline bool has_counts(const FailedCalls &failed, std::int64_t threw, std::int64_t bad_bounds) {
  return failed.threw == threw && failed.bad_bounds == bad_bounds &&
         failed.first.has_value() == (threw + bad_bounds > 0);
}

// Returns the one region that has the cell.
inline Region region_at(const Paving &paving, std::int64_t cell) {
  std::vector<Region> found;
  for (std::size_t index = 0; index < paving.region_count(); index++) {
    Region region = paving.region(index);
    if (region.cells[0].start <= cell && cell < region.cells[0].end) found.push_back(region);
  }
  CHECK(found.size() == 1);
  return found[0];
}

// Describes the limits of the speed, which is the last unknown.
inline std::string speeds(const Limits &limits) {
  const Limit &speed = limits.value().back();
  auto end = [](double value, bool is_settled) {
    return std::to_string(static_cast<int>(value)) + (is_settled ? " settled" : " open");
  };
  return end(speed.range.low, speed.is_low_settled) + " to " +
         end(speed.range.high, speed.is_high_settled);
}

inline bool are_speed_limits(const Limits &limits, double low, double high) {
  return limits && limits->size() == 1 && limits->at(0).name == "speed" &&
         is_range(limits->at(0).range, low, high);
}

// How doubles and long doubles round just now, as seen from their arithmetic. A processor may have
// a setting for each.
inline std::vector<bool> observed_rounding() {
  std::vector<bool> seen;
  auto observe = [&](auto one) {
    volatile auto small = std::numeric_limits<decltype(one)>::epsilon() * 0.75;
    for (auto sign : {one, -one}) {
      volatile auto sum = sign + sign * small;
      seen.push_back(sum != sign);
    }
  };
  observe(1.0);
  observe(1.0L);
  return seen;
}

// Runs the action under each way that a caller can have set the rounding.
template <class Action>
void under_every_rounding(Action action) {
  for (int direction : {FE_TONEAREST, FE_UPWARD, FE_DOWNWARD, FE_TOWARDZERO}) {
    std::fesetround(direction);
    action();
#ifdef __x86_64__
    for (unsigned sse : {_MM_ROUND_NEAREST, _MM_ROUND_UP, _MM_ROUND_DOWN, _MM_ROUND_TOWARD_ZERO}) {
      _MM_SET_ROUNDING_MODE(sse);
      action();
    }
#endif
  }
  std::fesetround(FE_TONEAREST);
}

// Returns the message of the Error that the action throws.
template <class Error, class Action>
std::string thrown_by(Action action) {
  try {
    action();
  } catch (const Error &error) {
    return error.what();
  }
  return "nothing was thrown";
}

#endif
