// Finds the values of some unknowns that fit the evidence, by asking your model for bounds on what
// each region of a grid predicts. This C++20 header has the calls, and feasible/values.hpp has what
// they take and return. The library behind them, which is written in Stet, makes every decision.
//
// A bad argument throws std::invalid_argument, except that a name that isn't UTF-8 throws
// std::runtime_error. A lack of memory throws std::bad_alloc, except inside the model, where it
// counts as a failure like any other.
#ifndef FEASIBLE_HPP
#define FEASIBLE_HPP

#include <cstdint>
#include <memory>
#include <stdexcept>
#include <string>
#include <string_view>
#include <utility>
#include <vector>

#include "feasible/calls.hpp"
#include "feasible/values.hpp"

namespace feasible {

inline Unknown Unknown::evenly(std::string name, double low, double high, std::int64_t cells) {
  detail::Heap heap;
  auto lines = heap.call<feasible_F64ListOrNone>(feasible_try_even_lines, low, high, cells);
  if (!lines.is_some) {
    throw std::invalid_argument("the unknown \"" + name +
                                "\" needs a finite range, lowest first, and one or more cells");
  }
  return {std::move(name), {lines.value.data, lines.value.data + lines.value.size}};
}

// A grid that has been divided into consistent, excluded and undecided regions. It never changes,
// so copies are cheap, and several threads may use one at once.
class Paving {
 public:
  // Calls the model at most max_calls times, on this thread. What those calls don't reach is left
  // undecided. The vectors are taken by value, so that the model can't change what's being read.
  Paving(std::vector<Unknown> unknowns, std::vector<Measurement> evidence, const Model &model,
         std::int64_t max_calls) {
    std::vector<feasible_Unknown> lent_unknowns;
    for (Unknown &unknown : unknowns) {
      feasible_F64List lines{unknown.lines.data(), unknown.lines.size(), 0};
      lent_unknowns.push_back({.name = detail::lend(unknown.name), .lines = lines});
    }
    std::vector<feasible_Measurement> lent_evidence;
    for (const Measurement &measurement : evidence) {
      lent_evidence.push_back({.name = detail::lend(measurement.name), .range = measurement.range});
    }

    detail::Asker asker(model, max_calls);
    adopt(heap_->call<feasible_PavingOrBadProblem>(
        feasible_try_Paving_new, feasible_UnknownSlice{lent_unknowns.data(), lent_unknowns.size()},
        feasible_MeasurementSlice{lent_evidence.data(), lent_evidence.size()}, max_calls,
        detail::Asker::ask, &asker));
  }

  // Declaring these rules out moves, which would leave a handle whose memory it doesn't own.
  Paving(const Paving &) = default;
  Paving &operator=(const Paving &) = default;

  // The measurements that the regions were judged by, in order, with any corrections. One that's
  // withheld runs from minus infinity to infinity.
  std::vector<Measurement> evidence() const {
    feasible_MeasurementSlice found = feasible_Paving_evidence(&handle_);
    std::vector<Measurement> measurements;
    for (std::size_t at = 0; at < found.size; at++) {
      measurements.push_back({name_at(at), found.data[at].range});
    }
    return measurements;
  }

  // The limits hold every region that isn't excluded.
  Limits limits() const {
    detail::Heap heap;
    return named(heap.call<feasible_LimitListOrNone>(feasible_try_Paving_limits, &handle_));
  }

  Tally tally() const { return feasible_Paving_tally(&handle_); }
  std::int64_t model_calls() const { return feasible_Paving_model_calls(&handle_); }

  // Which of those calls failed. A paving that's made from another starts again from none.
  FailedCalls failed_calls() const {
    detail::Heap heap;
    return detail::to_failed_calls(
        heap.call<feasible_FailedCalls>(feasible_try_Paving_failed_calls, &handle_));
  }

  std::size_t region_count() const { return feasible_Paving_regions(&handle_).size; }

  Region region(std::size_t index) const {
    if (index >= region_count()) throw std::invalid_argument("there's no region at that index");
    const feasible_Region &found = feasible_Paving_regions(&handle_).data[index];
    Region region{};
    region.cells.assign(found.box.data, found.box.data + found.box.size);
    for (std::size_t axis = 0; axis < found.box.size; axis++) {
      const double *lines = feasible_Paving_unknowns(&handle_).data[axis].lines.data;
      region.ranges.push_back({lines[region.cells[axis].start], lines[region.cells[axis].end]});
    }

    region.verdict = detail::to_verdict(found.verdict);
    if (region.verdict == Verdict::excluded) {
      region.excluded_by = name_at(found.verdict.excluded);
      region.missed = feasible_Paving_evidence(&handle_).data[found.verdict.excluded].range;
    }
    if (!found.answer.is_some) return region;

    const feasible_Answer &answer = found.answer.value;
    if (answer.kind == feasible_Answer_bounds) {
      region.predicted.assign(answer.bounds.data, answer.bounds.data + answer.bounds.size);
    } else {
      region.failure.assign(answer.failed.data, answer.failed.data + answer.failed.size);
    }
    return region;
  }

  // Returns a new paving, in which at most max_calls more calls were spent on the open ends of that
  // unknown. With calls left over, both ends are settled or nothing fits, though regions that lie
  // between them may stay not asked. Pass the model that made this paving, here and below, since
  // its earlier answers are used again.
  Paving sharpened(std::string_view unknown, const Model &model, std::int64_t max_calls) const;

  // Withholds each measurement in turn, with at most max_calls more calls for each. One that's
  // already withheld gets a row too, which shows no change however much it matters.
  std::vector<Widening> widenings(const Model &model, std::int64_t max_calls) const {
    return withhold_each(no_aim, model, max_calls);
  }

  // Returns the whole paving behind one of those widenings. The model still predicts the withheld
  // measurement, in its usual place.
  Paving without(std::string_view name, const Model &model, std::int64_t max_calls) const {
    return withhold(name, no_aim, model, max_calls);
  }

  // These two reopen the same regions, but spend the calls on them as `sharpened` does. They don't
  // ask about a region that this paving left unasked, so an end that one holds may stay open. They
  // aren't overloads, which would break a call such as std::async(&Paving::without, ...).
  std::vector<Widening> aimed_widenings(std::string_view unknown, const Model &model,
                                        std::int64_t max_calls) const {
    return withhold_each(aim_at(unknown), model, max_calls);
  }

  Paving aimed_without(std::string_view name, std::string_view unknown, const Model &model,
                       std::int64_t max_calls) const {
    return withhold(name, aim_at(unknown), model, max_calls);
  }

  // Returns a new paving, in which that measurement has this range, even if it was withheld. Each
  // region is judged again by the answer that it has, so an excluded one comes back if its bounds
  // no longer miss any measurement. One that would now be split leaves two halves, not asked, so an
  // end may be open until you sharpen it.
  Paving corrected(std::string_view name, Range range) const {
    Paving revised;
    revised.adopt(revised.heap_->call<feasible_PavingOrBadProblem>(
        feasible_try_Paving_corrected, &handle_, position_of(name), &range));
    return revised;
  }

 private:
  struct Search;
  using Aim = feasible_IntOrNone;
  static constexpr Aim no_aim{};

  Paving() = default;

  // Takes on the paving that was made in this one's heap, or throws the reason that none was.
  void adopt(const feasible_PavingOrBadProblem &made) {
    if (made.kind == feasible_PavingOrBadProblem_failed) {
      auto message = heap_->call<feasible_Text>(feasible_try_BadProblem_message, &made.failed);
      throw std::invalid_argument(detail::to_string(message));
    }
    handle_ = made.ok;
  }

  std::vector<Widening> withhold_each(Aim aim, const Model &model, std::int64_t max_calls) const;
  Paving withhold(std::string_view name, Aim aim, const Model &model, std::int64_t max_calls) const;

  std::int64_t axis_of(std::string_view name) const {
    feasible_UnknownSlice unknowns = feasible_Paving_unknowns(&handle_);
    for (std::size_t at = 0; at < unknowns.size; at++) {
      if (detail::to_string(unknowns.data[at].name) == name) return static_cast<std::int64_t>(at);
    }
    throw std::invalid_argument("no unknown is named \"" + std::string(name) + "\"");
  }

  Aim aim_at(std::string_view unknown) const { return {true, axis_of(unknown)}; }

  std::string name_at(std::size_t position) const {
    return detail::to_string(feasible_Paving_evidence(&handle_).data[position].name);
  }

  std::int64_t position_of(std::string_view name) const {
    for (std::size_t at = 0; at < feasible_Paving_evidence(&handle_).size; at++) {
      if (name_at(at) == name) return static_cast<std::int64_t>(at);
    }
    throw std::invalid_argument("no measurement is named \"" + std::string(name) + "\"");
  }

  Limits named(const feasible_LimitListOrNone &found) const {
    if (!found.is_some) return std::nullopt;
    feasible_UnknownSlice unknowns = feasible_Paving_unknowns(&handle_);
    std::vector<Limit> limits;
    for (std::size_t axis = 0; axis < unknowns.size; axis++) {
      const feasible_Limit &limit = found.value.data[axis];
      limits.push_back({detail::to_string(unknowns.data[axis].name), limit.range,
                        limit.reaches_grid_low, limit.reaches_grid_high, limit.is_low_settled,
                        limit.is_high_settled});
    }
    return limits;
  }

  std::shared_ptr<detail::Heap> heap_ = std::make_shared<detail::Heap>();
  feasible_Paving handle_{};
};

// The set-up of any search that starts from an earlier paving.
struct Paving::Search {
  Search(const Paving &start, const Model &model, std::int64_t max_calls)
      : first(start), asker(model, max_calls) {}

  const Paving first;  // It's a copy, since the model might assign to the original, or destroy it.
  detail::Asker asker;
};

inline Paving Paving::sharpened(std::string_view unknown, const Model &model,
                                std::int64_t max_calls) const {
  Search search(*this, model, max_calls);
  Paving sharper;
  sharper.handle_ = sharper.heap_->call<feasible_Paving>(
      feasible_try_Paving_sharpened, &search.first.handle_, axis_of(unknown), max_calls,
      detail::Asker::ask, &search.asker);
  return sharper;
}

inline Paving Paving::withhold(std::string_view name, Aim aim, const Model &model,
                               std::int64_t max_calls) const {
  Search search(*this, model, max_calls);
  Paving rest;
  rest.handle_ = rest.heap_->call<feasible_Paving>(
      feasible_try_Paving_without, &search.first.handle_, position_of(name), max_calls,
      detail::Asker::ask, &search.asker, aim);
  return rest;
}

inline std::vector<Widening> Paving::withhold_each(Aim aim, const Model &model,
                                                   std::int64_t max_calls) const {
  Search search(*this, model, max_calls);
  detail::Heap heap;
  auto found = heap.call<feasible_WideningList>(
      feasible_try_Paving_widenings, &search.first.handle_, max_calls, detail::Asker::ask,
      &search.asker, aim);

  std::vector<Widening> widenings;
  for (std::size_t at = 0; at < found.size; at++) {
    const feasible_Widening &widening = found.data[at];
    widenings.push_back({search.first.name_at(at), search.first.named(widening.limits),
                         widening.tally, detail::to_failed_calls(widening.failed_calls)});
  }
  return widenings;
}

}  // namespace feasible

#endif
