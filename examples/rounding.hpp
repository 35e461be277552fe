// Writes a number, or a range, in decimals that err on a chosen side. Each format is printf's, for
// one double.
#ifndef ROUNDING_HPP
#define ROUNDING_HPP

#include <cfenv>
#include <charconv>
#include <cstdio>
#include <cstdlib>
#include <optional>
#include <string>

// printf rounds the number's exact value, in the direction that's set. Scaling it first, as in
// floor(value * 100) / 100, would round twice, and can end up on the wrong side.
inline std::string rounded_toward(int direction, const char *format, double value) {
  char text[1400];  // A double has at most 309 digits before the point, and 1074 after it.
  std::fenv_t before;
  std::fegetenv(&before);
  std::fesetround(direction);
  std::snprintf(text, sizeof text, format, value);
  std::fesetenv(&before);
  return text;
}

inline std::string rounded_down(const char *format, double value) {
  return rounded_toward(FE_DOWNWARD, format, value);
}

inline std::string rounded_up(const char *format, double value) {
  return rounded_toward(FE_UPWARD, format, value);
}

// The shortest decimal that reads back as the very same number.
inline std::string unrounded(double value) {
  char text[32];
  return {text, std::to_chars(text, text + sizeof text, value).ptr};
}

// These are in a namespace with the library's own prefix, so that they can't clash with a caller's
// names. A Range is any type with a `low` and a `high`, such as feasible::Range.
namespace feasible_rounding {

struct Decimals {
  std::string low, high;
};

// The number nearest to a decimal, whatever direction is set.
inline double read_back(const std::string &text) {
  std::fenv_t before;
  std::fegetenv(&before);
  std::fesetenv(FE_DFL_ENV);
  const double value = std::strtod(text.c_str(), nullptr);
  std::fesetenv(&before);
  return value;
}

// Rounds a range inward, unless it's so narrow that its ends would then cross.
template <class Range>
Decimals narrowed(Range range) {
  const Decimals shown{rounded_up("%g", range.low), rounded_down("%g", range.high)};
  if (read_back(shown.low) <= read_back(shown.high)) return shown;
  return {unrounded(range.low), unrounded(range.high)};
}

// Rounds bounds outward, to the fewest decimals that don't hide their missing the measurement. With
// enough decimals they're exact, so the loop ends.
template <class Range>
Decimals widened(Range bounds, std::optional<Range> measured) {
  auto misses = [&](double low, double high) {
    return measured && (high < measured->low || measured->high < low);
  };
  for (int decimals = 1;; decimals++) {
    const std::string format = "%." + std::to_string(decimals) + "f";
    const Decimals shown{rounded_down(format.c_str(), bounds.low),
                         rounded_up(format.c_str(), bounds.high)};
    const bool hides_miss =
        misses(bounds.low, bounds.high) && !misses(read_back(shown.low), read_back(shown.high));
    if (!hides_miss) return shown;
  }
}

}  // namespace feasible_rounding

#endif
