// Writes a number as a decimal that errs on a chosen side. Each format is printf's, for one double.
#ifndef ROUNDING_HPP
#define ROUNDING_HPP

#include <cfenv>
#include <charconv>
#include <cstdio>
#include <string>

// printf rounds the number's exact value, in the direction that's set. Scaling it first, as in
// floor(value * 100) / 100, would round twice, and can end up on the wrong side.
inline std::string rounded_toward(int direction, const char *format, double value) {
  char text[1400];  // A double has at most 309 digits before the point, and 1074 after it.
  std::fenv_t before;
  std::fegetenv(&before);
  std::fesetround(direction);
  std::snprintf(text, sizeof text, format, value);
  std::fesetenv(&before);
  return text;
}

inline std::string rounded_down(const char *format, double value) {
  return rounded_toward(FE_DOWNWARD, format, value);
}

inline std::string rounded_up(const char *format, double value) {
  return rounded_toward(FE_UPWARD, format, value);
}

// The shortest decimal that reads back as the very same number.
inline std::string unrounded(double value) {
  char text[32];
  return {text, std::to_chars(text, text + sizeof text, value).ptr};
}

#endif
