// What the calls in feasible.hpp take and return.
#ifndef FEASIBLE_VALUES_HPP
#define FEASIBLE_VALUES_HPP

#include <cstdint>
#include <functional>
#include <optional>
#include <span>
#include <string>
#include <tuple>
#include <type_traits>
#include <utility>
#include <vector>

// Otherwise the C types are hidden, and g++ warns about every class that holds one.
#ifndef STET_HIDES_NOTHING
#define STET_HIDES_NOTHING
#endif
#include "feasible.h"

namespace feasible {

// { low, high }, including both ends.
using Range = feasible_Range;

// How many regions are { consistent, overlaps, model_failed, bad_bounds, not_asked, excluded }. The
// four in the middle are the undecided ones.
using Tally = feasible_Tally;

// A quantity to find. Cell i of its grid runs from lines[i] to lines[i + 1].
struct Unknown {
  std::string name;
  std::vector<double> lines;

  // Divides low to high into equal cells.
  static Unknown evenly(std::string name, double low, double high, std::int64_t cells);
};

// One piece of evidence. The true value is known to lie in the range, whose ends may be infinite.
struct Measurement {
  std::string name;
  Range range;
};

// Takes a range for each unknown, and returns a range for each measurement, both in order. Those
// have to hold whatever any point in the given ranges predicts. If the model can't say, it throws.
//
// Each call begins with the floating-point traps and rounding direction of the search's caller, but
// never flushes to zero. Afterward that caller's mode is as it was, and its flags are those that it
// had raised or that any call left raised. The library's own work fires no trap and raises no flag.
using Model = std::function<std::vector<Range>(std::span<const Range>)>;

// The outer limits of one unknown. Where they reach an end of its grid, it's the grid that set that
// limit, and values beyond it may fit the evidence too. That can cut any other unknown's limits
// short, so look at every unknown's flags before you show one alone.
struct Limit {
  std::string name;
  Range range;
  bool reaches_grid_low;
  bool reaches_grid_high;

  // An end is settled if the model was asked about a region that reaches it and isn't excluded,
  // even if it failed there. It's then final for this evidence. Otherwise it's open, and more calls
  // may move it in.
  bool is_low_settled = false;
  bool is_high_settled = false;

  // Programs that were written when a Limit had four members take it apart with
  // `auto [name, range, low, high] = limit`. That only compiles if it names every member, so `get`
  // and the specializations below hide the later ones from it.
  template <std::size_t at>
  auto &get() {
    return std::get<at>(std::tie(name, range, reaches_grid_low, reaches_grid_high));
  }
  template <std::size_t at>
  const auto &get() const {
    return std::get<at>(std::tie(name, range, reaches_grid_low, reaches_grid_high));
  }
};

}  // namespace feasible

template <>
struct std::tuple_size<feasible::Limit> : std::integral_constant<std::size_t, 4> {};
template <std::size_t at>
struct std::tuple_element<at, feasible::Limit>
    : std::remove_reference<decltype(std::declval<feasible::Limit &>().get<at>())> {};

namespace feasible {

// A Limit for each unknown, or nothing if no part of the grid fits the evidence.
using Limits = std::optional<std::vector<Limit>>;

// The two ways in which a call of the model can fail.
enum class Fault { threw, bad_bounds };

struct FailedCall {
  Fault fault;
  std::vector<Range> ranges;  // what the model was given
  std::string reason;         // the message of what it threw, or what was wrong with its bounds
};

// How many of one search's own calls failed in each way, and the earliest that failed in either. A
// call counts even if its region was then split, so a Tally may show none of these.
struct FailedCalls {
  std::int64_t threw;
  std::int64_t bad_bounds;
  std::optional<FailedCall> first;
};

// What's left of the limits when one measurement is withheld.
struct Widening {
  std::string withheld;
  Limits limits;
  Tally tally;
  FailedCalls failed_calls;
};

// All but the first two are kinds of undecided region.
enum class Verdict {
  consistent,    // The predicted bounds lie inside every measurement.
  excluded,      // They miss a measurement entirely.
  overlaps,      // They do neither, and the region is a single cell.
  model_failed,  // The model threw.
  bad_bounds,    // It gave the wrong number of bounds, or one with a NaN or swapped ends.
  not_asked,     // The calls ran out, an aimed search passed it by, or a correction made it.
};

// The cells { start, end } of one unknown, not including end.
using Span = feasible_Span;

struct Region {
  std::vector<Span> cells;    // for each unknown
  std::vector<Range> ranges;  // the values of those cells
  Verdict verdict;
  std::vector<Range> predicted;  // what the model returned for those ranges, if it did
  std::string excluded_by;       // the first measurement that was missed, if any was
  std::string failure;           // the message of what the model threw, if it did

  // The range of the measurement that `excluded_by` names.
  std::optional<Range> missed = std::nullopt;

  // As with a Limit, programs take a Region apart into the six members that it first had. So `get`
  // and the specializations below hide the later one.
  template <std::size_t at>
  auto &get() {
    return std::get<at>(std::tie(cells, ranges, verdict, predicted, excluded_by, failure));
  }
  template <std::size_t at>
  const auto &get() const {
    return std::get<at>(std::tie(cells, ranges, verdict, predicted, excluded_by, failure));
  }
};

}  // namespace feasible

template <>
struct std::tuple_size<feasible::Region> : std::integral_constant<std::size_t, 6> {};
template <std::size_t at>
struct std::tuple_element<at, feasible::Region>
    : std::remove_reference<decltype(std::declval<feasible::Region &>().get<at>())> {};

#endif
