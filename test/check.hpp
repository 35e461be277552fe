// What the C++ tests share.
#ifndef CHECK_HPP
#define CHECK_HPP

#include <cstdio>
#include <cstdlib>
#include <string>

#ifdef __x86_64__
#include <xmmintrin.h>
#endif

#include "feasible.hpp"

#define CHECK(...)                                                              \
  do {                                                                          \
    if (!(__VA_ARGS__)) {                                                       \
      std::fprintf(stderr, "%s:%d: failed: %s\n", __FILE__, __LINE__, #__VA_ARGS__); \
      std::exit(1);                                                             \
    }                                                                           \
  } while (0)

inline bool is_range(feasible::Range range, double low, double high) {
  return range.low == low && range.high == high;
}

// Returns the message of the Error that the action throws.
template <class Error, class Action>
std::string thrown_by(Action action) {
  try {
    action();
  } catch (const Error &error) {
    return error.what();
  }
  return "nothing was thrown";
}

#endif
