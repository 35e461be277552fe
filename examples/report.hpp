// Words the lines of the expert's report, so that none says more than was found.
#ifndef REPORT_HPP
#define REPORT_HPP

#include <string>
#include <vector>

#include "feasible.hpp"
#include "rounding.hpp"

namespace report {

// Rounding to the nearest could show a narrower range than the one that was found.
inline std::string column(const feasible::Limit &limit) {
  return "  " + rounded_down("%6.2f", limit.range.low) + (limit.reaches_grid_low ? '*' : ' ') +
         " to " + rounded_up("%5.2f", limit.range.high) + (limit.reaches_grid_high ? '*' : ' ');
}

// The speed, which is the first unknown, may have been stopped by any other unknown's grid.
inline std::string other_grids_notes(const std::vector<feasible::Limit> &limits) {
  std::string notes;
  for (std::size_t axis = 1; axis < limits.size(); axis++) {
    if (!limits[axis].reaches_grid_low && !limits[axis].reaches_grid_high) continue;
    notes += "  (more may fit beyond the grid of " + limits[axis].name + ")";
  }
  return notes;
}

inline std::string failed_cells_note(const feasible::Tally &tally) {
  return tally.model_failed + tally.bad_bounds > 0 ? "  (the model failed in places)" : "";
}

inline std::string not_asked_note(const feasible::Tally &tally) {
  if (tally.not_asked == 0) return "";
  return "  (regions not asked: " + std::to_string(tally.not_asked) + ")";
}

inline std::string open_ends_note(const feasible::Limit &limit) {
  if (limit.is_low_settled) return limit.is_high_settled ? "" : "  (high end open)";
  return limit.is_high_settled ? "  (low end open)" : "  (both ends open)";
}

inline std::string failed_calls_note(const feasible::FailedCalls &failed) {
  if (!failed.first) return "";
  return "  (failed calls: " + std::to_string(failed.threw + failed.bad_bounds) +
         "; first: " + failed.first->reason + ")";
}

inline const std::string nothing_fits = "  nothing on the grid fits";

// A row has whatever `findings` says of its limits, or else says that nothing fits. Either way, it
// ends with any failed calls.
inline std::string row_with(const feasible::Limits &limits, const feasible::FailedCalls &failed,
                            auto findings) {
  return (limits ? findings(*limits) : nothing_fits) + failed_calls_note(failed);
}

// A row with a column for every unknown.
inline std::string row(const feasible::Limits &limits, const feasible::Tally &tally,
                       const feasible::FailedCalls &failed) {
  return row_with(limits, failed, [&](const std::vector<feasible::Limit> &found) {
    std::string columns;
    for (const feasible::Limit &limit : found) columns += column(limit);
    return columns + failed_cells_note(tally) + not_asked_note(tally);
  });
}

// A row for a search that was aimed at the speed, which is the first unknown. Such a search leaves
// regions unasked even with calls to spare, so it's the ends that say whether it finished.
inline std::string speed_row(const feasible::Limits &limits, const feasible::Tally &tally,
                             const feasible::FailedCalls &failed) {
  return row_with(limits, failed, [&](const std::vector<feasible::Limit> &found) {
    const feasible::Limit &speed = found.at(0);
    return column(speed) + other_grids_notes(found) + failed_cells_note(tally) +
           open_ends_note(speed);
  });
}

// Describes a region that the skid marks exclude. The sentence stays true if the region is rounded
// inward, and what it predicts is rounded outward.
inline std::string exclusion(const feasible::Region &region) {
  using feasible_rounding::narrowed, feasible_rounding::widened;
  const auto speed = narrowed(region.ranges[0]), friction = narrowed(region.ranges[1]);
  const auto marks = widened(region.predicted[0], region.missed);
  return "Excluded: " + speed.low + " to " + speed.high + " km/h at friction " + friction.low +
         " to " + friction.high + " leaves " + marks.low + " to " + marks.high + " m of " +
         region.excluded_by + ".";
}

}  // namespace report

#endif
