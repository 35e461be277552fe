// The small problems that the C++ tests share. Their cells are one unit wide, and run from 0.
#ifndef PROBLEMS_HPP
#define PROBLEMS_HPP

#include <cmath>

#include "feasible.hpp"

using namespace feasible;
using Ranges = std::span<const Range>;

// Predicts each unknown itself.
inline std::vector<Range> direct_model(Ranges ranges) { return {ranges.begin(), ranges.end()}; }

// Eight cells, and one measurement.
inline Paving pave_x(Range measured, const Model &model = direct_model, std::int64_t calls = 100) {
  return Paving({Unknown::evenly("x", 0, 8, 8)}, {{"ruler", measured}}, model, calls);
}

// The rest have two measurements of a speed.
inline std::vector<Range> speed_as_both(Ranges ranges) { return {ranges[0], ranges[0]}; }

inline const Unknown speed_grid = Unknown::evenly("speed", 0, 16, 16);

// The marks allow 4 to 11, and the camera 2 to 14.
inline const std::vector<Measurement> marks_and_camera = {{"marks", {4.5, 10.5}},
                                                          {"camera", {2.5, 13.5}}};

inline Paving pave_speed(const Model &model = speed_as_both, std::int64_t calls = 100) {
  return Paving({speed_grid}, marks_and_camera, model, calls);
}

inline std::vector<Range> nan_for_the_camera(Ranges ranges) { return {ranges[0], {NAN, NAN}}; }

// Each witness sets one end. Ann allows 2 to 7, and Bo 4 to 11.
inline const std::vector<Measurement> witnesses = {{"ann", {2.5, 6.5}}, {"bo", {4.5, 10.5}}};

inline Paving pave_for_witnesses(const Model &model = speed_as_both, std::int64_t calls = 100) {
  return Paving({speed_grid}, witnesses, model, calls);
}

// Just eight cells, of which the marks allow 2 to 4, and the camera all.
inline Paving pave_short_grid(const Model &model = speed_as_both, std::int64_t calls = 100) {
  return Paving({Unknown::evenly("speed", 0, 8, 8)},
                {{"marks", {2.5, 3.5}}, {"camera", {0.5, 7.5}}}, model, calls);
}

// As pave_speed with no calls, but the speed comes second, behind a mass that's fixed. So a search
// that's aimed at the speed has to find it by name.
inline std::vector<Range> ignoring_mass(Ranges ranges) { return speed_as_both(ranges.subspan(1)); }

inline Paving unasked_mass_and_speed() {
  return Paving({{"mass", {3, 3}}, speed_grid}, marks_and_camera, ignoring_mass, 0);
}

#endif
