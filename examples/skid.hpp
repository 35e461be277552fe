// The expert's physics. A pickup's driver sees a hazard, reacts, and skids to a stop. As the brakes
// lock, a toolbox flies off the roof, lands, and slides.
#ifndef SKID_HPP
#define SKID_HPP

#include <cmath>

#include "feasible.hpp"

namespace skid {

using feasible::Range;

// Each step rounds outward, so that its bounds hold the exact result and not just the computed one.
inline Range outward(double low, double high) {
  return {std::nextafter(low, -INFINITY), std::nextafter(high, INFINITY)};
}

inline Range about(double constant) { return outward(constant, constant); }

// These are only right for positive ranges, and throw where a range may not be one.
inline Range positive(Range a) {
  if (!(a.low > 0)) throw std::domain_error("the formulas only hold for positive values");
  return a;
}

inline Range sum(Range a, Range b) { return outward(a.low + b.low, a.high + b.high); }
inline Range root(Range a) { return outward(std::sqrt(positive(a).low), std::sqrt(a.high)); }

inline Range product(Range a, Range b) {
  return outward(positive(a).low * positive(b).low, a.high * b.high);
}

inline Range quotient(Range a, Range b) {
  return outward(positive(a).low / b.high, a.high / positive(b).low);
}

constexpr double gravity = 9.81;           // m/s²
constexpr double roof_height = 1.8;        // m
constexpr double toolbox_friction = 0.55;  // of steel on this road

inline Range slide(Range speed, Range friction) {
  return quotient(product(speed, speed), product(friction, about(2 * gravity)));
}

// Takes the speed in km/h, the tires' friction and the reaction time in seconds.
inline std::vector<Range> predict(std::span<const Range> unknowns) {
  Range speed = quotient(unknowns[0], about(3.6));
  Range friction = unknowns[1];
  Range reaction = unknowns[2];

  Range marks = slide(speed, friction);
  Range pickup = sum(product(speed, reaction), marks);
  Range flight = product(speed, root(quotient(about(2 * roof_height), about(gravity))));
  Range toolbox = sum(flight, slide(speed, about(toolbox_friction)));
  return {marks, pickup, toolbox, friction};
}

// What was measured, in the order that `predict` returns it. The distances are in meters.
inline const std::vector<feasible::Measurement> evidence = {
    {"skid marks", {28, 31}},
    {"pickup at rest", {52, 57}},   // from where the hazard came into view
    {"toolbox at rest", {41, 52}},  // from the start of the skid marks
    {"drag sled", {0.65, 0.75}},    // a direct test of the friction
};

}  // namespace skid

#endif
