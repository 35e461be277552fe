// Finds the values of some unknowns that fit the evidence, by asking your model for bounds on what
// each region of a grid predicts. This C++20 header only carries values to and from the library,
// which makes every decision.
//
// A bad argument throws std::invalid_argument, except that a name that isn't UTF-8 throws
// std::runtime_error. A lack of memory throws std::bad_alloc, except inside the model, where it
// counts as a failure like any other.
#ifndef FEASIBLE_HPP
#define FEASIBLE_HPP

#include <cfenv>
#include <cstdint>
#include <functional>
#include <memory>
#include <optional>
#include <span>
#include <stdexcept>
#include <string>
#include <string_view>
#include <tuple>
#include <type_traits>
#include <utility>
#include <vector>

#ifdef __x86_64__
#include <xmmintrin.h>
#endif

// Otherwise the C types are hidden, and g++ warns about every class that holds one.
#ifndef STET_HIDES_NOTHING
#define STET_HIDES_NOTHING
#endif
#include "feasible.h"

namespace feasible {

// { low, high }, including both ends.
using Range = feasible_Range;

// How many regions are { consistent, overlaps, model_failed, bad_bounds, not_asked, excluded }. The
// four in the middle are the undecided ones.
using Tally = feasible_Tally;

// A quantity to find. Cell i of its grid runs from lines[i] to lines[i + 1].
struct Unknown {
  std::string name;
  std::vector<double> lines;

  // Divides low to high into equal cells.
  static Unknown evenly(std::string name, double low, double high, std::int64_t cells);
};

// One piece of evidence. The true value is known to lie in the range, whose ends may be infinite.
struct Measurement {
  std::string name;
  Range range;
};

// Takes a range for each unknown, and returns a range for each measurement, both in order. Those
// have to hold whatever any point in the given ranges predicts. If the model can't say, it throws.
//
// Each call begins with the floating-point traps and rounding direction of the search's caller, but
// never flushes to zero. Afterward that caller's mode is as it was, and its flags are those that it
// had raised or that any call left raised. The library's own work fires no trap and raises no flag.
using Model = std::function<std::vector<Range>(std::span<const Range>)>;

// The outer limits of one unknown. Where they reach an end of its grid, it's the grid that set that
// limit, and values beyond it may fit the evidence too. That can cut any other unknown's limits
// short, so look at every unknown's flags before you show one alone.
struct Limit {
  std::string name;
  Range range;
  bool reaches_grid_low;
  bool reaches_grid_high;

  // An end is settled if the model was asked about a region that reaches it and isn't excluded,
  // even if it failed there. It's then final for this evidence. Otherwise it's open, and more calls
  // may move it in.
  bool is_low_settled = false;
  bool is_high_settled = false;

  // Programs take a Limit apart with `auto [name, range, low, high] = limit`, which binds just
  // the first four members.
  template <std::size_t at>
  auto &get() {
    return std::get<at>(std::tie(name, range, reaches_grid_low, reaches_grid_high));
  }
  template <std::size_t at>
  const auto &get() const {
    return std::get<at>(std::tie(name, range, reaches_grid_low, reaches_grid_high));
  }
};

// A Limit for each unknown, or nothing if no part of the grid fits the evidence.
using Limits = std::optional<std::vector<Limit>>;

// The two ways in which a call of the model can fail.
enum class Fault { threw, bad_bounds };

struct FailedCall {
  Fault fault;
  std::vector<Range> ranges;  // what the model was given
  std::string reason;         // the message of what it threw, or what was wrong with its bounds
};

// How many of one search's own calls failed in each way, and the earliest that failed in either. A
// call counts even if its region was then split, so a Tally may show none of these.
struct FailedCalls {
  std::int64_t threw;
  std::int64_t bad_bounds;
  std::optional<FailedCall> first;
};

// What's left of the limits when one measurement is withheld.
struct Widening {
  std::string withheld;
  Limits limits;
  Tally tally;
  FailedCalls failed_calls;
};

// All but the first two are kinds of undecided region.
enum class Verdict {
  consistent,    // The predicted bounds lie inside every measurement.
  excluded,      // They miss a measurement entirely.
  overlaps,      // They do neither, and the region is a single cell.
  model_failed,  // The model threw.
  bad_bounds,    // It gave the wrong number of bounds, or one with a NaN or swapped ends.
  not_asked,     // The calls ran out, an aimed search passed it by, or a correction made it.
};

// The cells { start, end } of one unknown, not including end.
using Span = feasible_Span;

struct Region {
  std::vector<Span> cells;    // for each unknown
  std::vector<Range> ranges;  // the values of those cells
  Verdict verdict;
  std::vector<Range> predicted;  // what the model returned for those ranges, if it did
  std::string excluded_by;       // the first measurement that was missed, if any was
  std::string failure;           // the message of what the model threw, if it did

  // The range of the measurement that `excluded_by` names.
  std::optional<Range> missed = std::nullopt;

  // As with a Limit, taking a Region apart binds just the first six members.
  template <std::size_t at>
  auto &get() {
    return std::get<at>(std::tie(cells, ranges, verdict, predicted, excluded_by, failure));
  }
  template <std::size_t at>
  const auto &get() const {
    return std::get<at>(std::tie(cells, ranges, verdict, predicted, excluded_by, failure));
  }
};

namespace detail {

// The thread's floating-point mode when this was made: its traps, its rounding direction, and
// whether it flushes to zero. `set` goes back to it with those flags raised, and fires no trap.
#ifdef __x86_64__
// Doubles follow the SSE unit, and long doubles the x87. A caller may have set either one alone.
class FloatMode {
 public:
  static int raised_flags() {
    std::uint16_t x87_status;
    __asm__ volatile("fnstsw %0" : "=m"(x87_status));
    return static_cast<int>((x87_status | _mm_getcsr()) & sse_flags);
  }

  void set(int flags) const {
    // A raised flag fires its trap in the x87, but not in the SSE unit, so they're kept there.
    if (x87_control() != x87_) __asm__ volatile("fnclex\n\tfldcw %0" : : "m"(x87_));
    _mm_setcsr(sse_ | static_cast<unsigned>(flags));
  }

  void set_without_flushing(int flags) const {
    FloatMode exact = *this;
    exact.sse_ &= ~sse_flushing;
    exact.set(flags);
  }

 private:
  static constexpr unsigned sse_flags = _MM_EXCEPT_MASK;
  static constexpr unsigned sse_flushing = 0x8040;  // of results, and of operands

  static std::uint16_t x87_control() {
    std::uint16_t control;
    __asm__ volatile("fnstcw %0" : "=m"(control));
    return control;
  }

  unsigned sse_ = _mm_getcsr() & ~sse_flags;
  std::uint16_t x87_ = x87_control();
};
#else
class FloatMode {
 public:
  FloatMode() { std::fegetenv(&saved_); }

  static int raised_flags() { return std::fetestexcept(FE_ALL_EXCEPT); }

  void set(int flags) const {
    // The flags are raised while no trap is on, and then copied.
    std::fexcept_t raised;
    std::fesetenv(FE_DFL_ENV);
    std::feraiseexcept(flags);
    std::fegetexceptflag(&raised, FE_ALL_EXCEPT);
    std::fesetenv(&saved_);
    std::fesetexceptflag(&raised, FE_ALL_EXCEPT);
  }

  void set_without_flushing(int flags) const {
    set(flags);
#ifdef __aarch64__
    const std::uint64_t flushing = 1 << 24 | 1 << 19 | 1;  // FZ, FZ16 and FIZ
    std::uint64_t control;
    __asm__ volatile("mrs %0, fpcr" : "=r"(control));
    __asm__ volatile("msr fpcr, %0" : : "r"(control & ~flushing));
#endif
  }

 private:
  std::fenv_t saved_;
};
#endif

// Gives a caller back its mode and its flags. The library works in a mode of its own, with no
// traps, and may both clear flags and raise them.
struct CallersFloats {
  const FloatMode mode{};
  int flags = FloatMode::raised_flags();

  ~CallersFloats() { mode.set(flags); }
};

// Owns all that one call of the library makes.
class Heap {
 public:
  Heap() = default;
  Heap(const Heap &) = delete;
  Heap &operator=(const Heap &) = delete;
  ~Heap() { feasible_free_heap(&heap_); }

  // Calls one of the feasible_try_ functions, and returns its result.
  template <class Result, class Function, class... Arguments>
  Result call(Function function, Arguments... arguments) {
    const CallersFloats callers;
    Result result;
    feasible_TryStatus status = function(&heap_, arguments..., &result);
    if (status == feasible_RETURNED) return result;
    if (status == feasible_OUT_OF_MEMORY) throw std::bad_alloc();
    throw std::runtime_error(feasible_stopped());
  }

 private:
  feasible_Heap heap_{};
};

// Lets the library call a Model. It holds the latest answer until the library has copied it.
class Asker {
 public:
  explicit Asker(const Model &model) : model_(model) {
    if (!model) throw std::invalid_argument("the model is empty");
  }

  static feasible_Answer ask(void *context, feasible_RangeSlice ranges) noexcept {
    Asker &self = *static_cast<Asker *>(context);

    // A model may rely on its caller's traps and rounding direction, and on flags that it has
    // cleared staying clear. The caller still gets every flag that any call left raised.
    self.callers_.mode.set_without_flushing(self.latest_flags_);
    const feasible_Answer answer = self.call_model(ranges);
    self.latest_flags_ = FloatMode::raised_flags();
    self.callers_.flags |= self.latest_flags_;
    return answer;
  }

 private:
  feasible_Answer call_model(feasible_RangeSlice ranges) noexcept {
    try {
      bounds_ = model_({ranges.data, ranges.size});
      feasible_Answer answer{};
      answer.kind = feasible_Answer_bounds;
      answer.bounds = {bounds_.data(), bounds_.size(), 0};
      return answer;
    } catch (const std::exception &error) {
      return failed(keep(error.what()));
    } catch (...) {
      return failed("the model threw something that isn't a std::exception");
    }
  }

  static feasible_Answer failed(std::string_view message) noexcept {
    feasible_Answer answer{};
    answer.kind = feasible_Answer_failed;
    auto *bytes = reinterpret_cast<std::uint8_t *>(const_cast<char *>(message.data()));
    answer.failed = {bytes, message.size(), 0};
    return answer;
  }

  // Copies an exception's message, so that it outlives the exception.
  std::string_view keep(const char *message) noexcept {
    try {
      return failure_ = message;
    } catch (const std::bad_alloc &) {
      return "there was no memory to keep the model's message";
    }
  }

  const Model &model_;
  CallersFloats callers_;
  int latest_flags_ = callers_.flags;
  std::vector<Range> bounds_;
  std::string failure_;
};

inline feasible_Text lend(const std::string &text) { return {text.data(), text.size(), 0}; }
inline std::string to_string(feasible_Text text) { return {text.data, text.data + text.size}; }

inline Verdict to_verdict(feasible_Verdict verdict) {
  if (verdict.kind == feasible_Verdict_consistent) return Verdict::consistent;
  if (verdict.kind == feasible_Verdict_excluded) return Verdict::excluded;
  switch (verdict.undecided) {
    case feasible_Doubt_overlaps: return Verdict::overlaps;
    case feasible_Doubt_model_failed: return Verdict::model_failed;
    case feasible_Doubt_bad_bounds: return Verdict::bad_bounds;
    case feasible_Doubt_not_asked: return Verdict::not_asked;
  }
  throw std::logic_error("the library has a verdict that this header lacks");
}

inline FailedCalls to_failed_calls(const feasible_FailedCalls &found) {
  if (!found.first.is_some) return {found.threw, found.bad_bounds, std::nullopt};

  const feasible_FailedCall &call = found.first.value;
  Heap heap;
  auto reason = heap.call<feasible_U8List>(feasible_try_Fault_reason, &call.fault);
  FailedCall first{call.fault.kind == feasible_Fault_threw ? Fault::threw : Fault::bad_bounds,
                   {call.ranges.data, call.ranges.data + call.ranges.size},
                   {reason.data, reason.data + reason.size}};
  return {found.threw, found.bad_bounds, std::move(first)};
}

inline std::int64_t checked_calls(std::int64_t max_calls) {
  if (max_calls < 0) throw std::invalid_argument("max_calls is negative");
  return max_calls;
}

}  // namespace detail

inline Unknown Unknown::evenly(std::string name, double low, double high, std::int64_t cells) {
  detail::Heap heap;
  auto lines = heap.call<feasible_F64ListOrNone>(feasible_try_even_lines, low, high, cells);
  if (!lines.is_some) {
    throw std::invalid_argument("the unknown \"" + name +
                                "\" needs a finite range, lowest first, and one or more cells");
  }
  return {std::move(name), {lines.value.data, lines.value.data + lines.value.size}};
}

// A grid that has been divided into consistent, excluded and undecided regions. It never changes,
// so copies are cheap, and several threads may use one at once.
class Paving {
 public:
  // Calls the model at most max_calls times, on this thread. What those calls don't reach is left
  // undecided. The vectors are taken by value, so that the model can't change what's being read.
  Paving(std::vector<Unknown> unknowns, std::vector<Measurement> evidence, const Model &model,
         std::int64_t max_calls) {
    std::vector<feasible_Unknown> lent_unknowns;
    for (Unknown &unknown : unknowns) {
      feasible_F64List lines{unknown.lines.data(), unknown.lines.size(), 0};
      lent_unknowns.push_back({.name = detail::lend(unknown.name), .lines = lines});
    }
    std::vector<feasible_Measurement> lent_evidence;
    for (const Measurement &measurement : evidence) {
      lent_evidence.push_back({.name = detail::lend(measurement.name), .range = measurement.range});
    }

    detail::Asker asker(model);
    adopt(heap_->call<feasible_PavingOrBadProblem>(
        feasible_try_Paving_new, feasible_UnknownSlice{lent_unknowns.data(), lent_unknowns.size()},
        feasible_MeasurementSlice{lent_evidence.data(), lent_evidence.size()},
        detail::checked_calls(max_calls), detail::Asker::ask, &asker));
  }

  // Declaring these rules out moves, which would leave a handle whose memory it doesn't own.
  Paving(const Paving &) = default;
  Paving &operator=(const Paving &) = default;

  // The measurements that the regions were judged by, in order, with any corrections. One that's
  // withheld runs from minus infinity to infinity.
  std::vector<Measurement> evidence() const {
    feasible_MeasurementSlice found = feasible_Paving_evidence(&handle_);
    std::vector<Measurement> measurements;
    for (std::size_t at = 0; at < found.size; at++) {
      measurements.push_back({name_at(at), found.data[at].range});
    }
    return measurements;
  }

  // The limits hold every region that isn't excluded.
  Limits limits() const {
    detail::Heap heap;
    return named(heap.call<feasible_LimitListOrNone>(feasible_try_Paving_limits, &handle_));
  }

  Tally tally() const { return feasible_Paving_tally(&handle_); }
  std::int64_t model_calls() const { return feasible_Paving_model_calls(&handle_); }

  // Which of those calls failed. A paving that's made from another starts again from none.
  FailedCalls failed_calls() const {
    detail::Heap heap;
    return detail::to_failed_calls(
        heap.call<feasible_FailedCalls>(feasible_try_Paving_failed_calls, &handle_));
  }

  std::size_t region_count() const { return feasible_Paving_regions(&handle_).size; }

  Region region(std::size_t index) const {
    if (index >= region_count()) throw std::invalid_argument("there's no region at that index");
    const feasible_Region &found = feasible_Paving_regions(&handle_).data[index];
    Region region{};
    region.cells.assign(found.box.data, found.box.data + found.box.size);
    for (std::size_t axis = 0; axis < found.box.size; axis++) {
      const double *lines = feasible_Paving_unknowns(&handle_).data[axis].lines.data;
      region.ranges.push_back({lines[region.cells[axis].start], lines[region.cells[axis].end]});
    }

    region.verdict = detail::to_verdict(found.verdict);
    if (region.verdict == Verdict::excluded) {
      region.excluded_by = name_at(found.verdict.excluded);
      region.missed = feasible_Paving_evidence(&handle_).data[found.verdict.excluded].range;
    }
    if (!found.answer.is_some) return region;

    const feasible_Answer &answer = found.answer.value;
    if (answer.kind == feasible_Answer_bounds) {
      region.predicted.assign(answer.bounds.data, answer.bounds.data + answer.bounds.size);
    } else {
      region.failure.assign(answer.failed.data, answer.failed.data + answer.failed.size);
    }
    return region;
  }

  // Returns a new paving, in which at most max_calls more calls were spent on the open ends of that
  // unknown. With calls left over, both ends are settled or nothing fits, though regions that lie
  // between them may stay not asked. Pass the model that made this paving, here and below, since
  // its earlier answers are used again.
  Paving sharpened(std::string_view unknown, const Model &model, std::int64_t max_calls) const {
    const Paving first = *this;  // The model might assign to this paving, or destroy it.
    detail::Asker asker(model);
    Paving sharper;
    sharper.handle_ = sharper.heap_->call<feasible_Paving>(
        feasible_try_Paving_sharpened, &first.handle_, axis_of(unknown),
        detail::checked_calls(max_calls), detail::Asker::ask, &asker);
    return sharper;
  }

  // Withholds each measurement in turn, with at most max_calls more calls for each. One that's
  // already withheld gets a row too, which shows no change however much it matters.
  std::vector<Widening> widenings(const Model &model, std::int64_t max_calls) const {
    return withhold_each(no_aim, model, max_calls);
  }

  // Returns the whole paving behind one of those widenings. The model still predicts the withheld
  // measurement, in its usual place.
  Paving without(std::string_view name, const Model &model, std::int64_t max_calls) const {
    return withhold(name, no_aim, model, max_calls);
  }

  // These two reopen the same regions, but spend the calls on them as `sharpened` does. They don't
  // ask about a region that this paving left unasked, so an end that one holds may stay open. They
  // aren't overloads, which would break a call such as std::async(&Paving::without, ...).
  std::vector<Widening> aimed_widenings(std::string_view unknown, const Model &model,
                                        std::int64_t max_calls) const {
    return withhold_each(aim_at(unknown), model, max_calls);
  }

  Paving aimed_without(std::string_view name, std::string_view unknown, const Model &model,
                       std::int64_t max_calls) const {
    return withhold(name, aim_at(unknown), model, max_calls);
  }

  // Returns a new paving, in which that measurement has this range, even if it was withheld. Each
  // region is judged again by the answer that it has, so an excluded one comes back if its bounds
  // no longer miss any measurement. One that would now be split leaves two halves, not asked, so an
  // end may be open until you sharpen it.
  Paving corrected(std::string_view name, Range range) const {
    Paving revised;
    revised.adopt(revised.heap_->call<feasible_PavingOrBadProblem>(
        feasible_try_Paving_corrected, &handle_, position_of(name), &range));
    return revised;
  }

 private:
  using Aim = feasible_IntOrNone;
  static constexpr Aim no_aim{};

  Paving() = default;

  // Takes on the paving that was made in this one's heap, or throws the reason that none was.
  void adopt(const feasible_PavingOrBadProblem &made) {
    if (made.kind == feasible_PavingOrBadProblem_failed) {
      auto message = heap_->call<feasible_Text>(feasible_try_BadProblem_message, &made.failed);
      throw std::invalid_argument(detail::to_string(message));
    }
    handle_ = made.ok;
  }

  std::vector<Widening> withhold_each(Aim aim, const Model &model, std::int64_t max_calls) const {
    const Paving first = *this;  // as in sharpened
    detail::Heap heap;
    detail::Asker asker(model);
    auto found = heap.call<feasible_WideningList>(feasible_try_Paving_widenings, &first.handle_,
                                                  detail::checked_calls(max_calls),
                                                  detail::Asker::ask, &asker, aim);
    std::vector<Widening> widenings;
    for (std::size_t at = 0; at < found.size; at++) {
      const feasible_Widening &widening = found.data[at];
      widenings.push_back({first.name_at(at), first.named(widening.limits), widening.tally,
                           detail::to_failed_calls(widening.failed_calls)});
    }
    return widenings;
  }

  Paving withhold(std::string_view name, Aim aim, const Model &model,
                  std::int64_t max_calls) const {
    const Paving first = *this;  // as in sharpened
    detail::Asker asker(model);
    Paving rest;
    rest.handle_ = rest.heap_->call<feasible_Paving>(
        feasible_try_Paving_without, &first.handle_, position_of(name),
        detail::checked_calls(max_calls), detail::Asker::ask, &asker, aim);
    return rest;
  }

  std::int64_t axis_of(std::string_view name) const {
    feasible_UnknownSlice unknowns = feasible_Paving_unknowns(&handle_);
    for (std::size_t at = 0; at < unknowns.size; at++) {
      if (detail::to_string(unknowns.data[at].name) == name) return static_cast<std::int64_t>(at);
    }
    throw std::invalid_argument("no unknown is named \"" + std::string(name) + "\"");
  }

  Aim aim_at(std::string_view unknown) const { return {true, axis_of(unknown)}; }

  std::string name_at(std::size_t position) const {
    return detail::to_string(feasible_Paving_evidence(&handle_).data[position].name);
  }

  std::int64_t position_of(std::string_view name) const {
    for (std::size_t at = 0; at < feasible_Paving_evidence(&handle_).size; at++) {
      if (name_at(at) == name) return static_cast<std::int64_t>(at);
    }
    throw std::invalid_argument("no measurement is named \"" + std::string(name) + "\"");
  }

  Limits named(const feasible_LimitListOrNone &found) const {
    if (!found.is_some) return std::nullopt;
    feasible_UnknownSlice unknowns = feasible_Paving_unknowns(&handle_);
    std::vector<Limit> limits;
    for (std::size_t axis = 0; axis < unknowns.size; axis++) {
      const feasible_Limit &limit = found.value.data[axis];
      limits.push_back({detail::to_string(unknowns.data[axis].name), limit.range,
                        limit.reaches_grid_low, limit.reaches_grid_high, limit.is_low_settled,
                        limit.is_high_settled});
    }
    return limits;
  }

  std::shared_ptr<detail::Heap> heap_ = std::make_shared<detail::Heap>();
  feasible_Paving handle_{};
};

}  // namespace feasible

// These go with Limit::get and Region::get.
template <>
struct std::tuple_size<feasible::Limit> : std::integral_constant<std::size_t, 4> {};
template <std::size_t at>
struct std::tuple_element<at, feasible::Limit>
    : std::tuple_element<at, std::tuple<std::string, feasible::Range, bool, bool>> {};

template <>
struct std::tuple_size<feasible::Region> : std::integral_constant<std::size_t, 6> {};
template <std::size_t at>
struct std::tuple_element<at, feasible::Region>
    : std::remove_reference<decltype(std::declval<feasible::Region &>().get<at>())> {};

#endif
