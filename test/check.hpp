// What the C++ tests share.
#ifndef CHECK_HPP
#define CHECK_HPP

#include <cfenv>
#include <cstdio>
#include <cstdlib>
#include <limits>
#include <string>
#include <vector>

#ifdef __x86_64__
#include <xmmintrin.h>
#endif

#include "feasible.hpp"

#define CHECK(...)                                                              \
  do {                                                                          \
    if (!(__VA_ARGS__)) {                                                       \
      std::fprintf(stderr, "%s:%d: failed: %s\n", __FILE__, __LINE__, #__VA_ARGS__); \
      std::exit(1);                                                             \
    }                                                                           \
  } while (0)

inline bool is_range(feasible::Range range, double low, double high) {
  return range.low == low && range.high == high;
}

// How doubles and long doubles round just now, as seen from their arithmetic. A processor may have
// a setting for each.
inline std::vector<bool> observed_rounding() {
  std::vector<bool> seen;
  auto observe = [&](auto one) {
    volatile auto small = std::numeric_limits<decltype(one)>::epsilon() * 0.75;
    for (auto sign : {one, -one}) {
      volatile auto sum = sign + sign * small;
      seen.push_back(sum != sign);
    }
  };
  observe(1.0);
  observe(1.0L);
  return seen;
}

// Runs the action under each way that a caller can have set the rounding.
template <class Action>
void under_every_rounding(Action action) {
  for (int direction : {FE_TONEAREST, FE_UPWARD, FE_DOWNWARD, FE_TOWARDZERO}) {
    std::fesetround(direction);
    action();
#ifdef __x86_64__
    for (unsigned sse : {_MM_ROUND_NEAREST, _MM_ROUND_UP, _MM_ROUND_DOWN, _MM_ROUND_TOWARD_ZERO}) {
      _MM_SET_ROUNDING_MODE(sse);
      action();
    }
#endif
  }
  std::fesetround(FE_TONEAREST);
}

// Returns the message of the Error that the action throws.
template <class Error, class Action>
std::string thrown_by(Action action) {
  try {
    action();
  } catch (const Error &error) {
    return error.what();
  }
  return "nothing was thrown";
}

#endif
