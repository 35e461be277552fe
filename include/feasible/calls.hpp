// Carries calls and values between C++ and the library's C interface. Callers needn't read this.
#ifndef FEASIBLE_CALLS_HPP
#define FEASIBLE_CALLS_HPP

#include <cstdint>
#include <new>
#include <optional>
#include <stdexcept>
#include <string>
#include <string_view>
#include <utility>
#include <vector>

#include "floats.hpp"
#include "values.hpp"

namespace feasible::detail {

// Owns all that one call of the library makes.
class Heap {
 public:
  Heap() = default;
  Heap(const Heap &) = delete;
  Heap &operator=(const Heap &) = delete;
  ~Heap() { feasible_free_heap(&heap_); }

  // Calls one of the feasible_try_ functions, and returns its result.
  template <class Result, class Function, class... Arguments>
  Result call(Function function, Arguments... arguments) {
    // Any call may disturb the mode and the flags, whether or not it's a search. This puts back
    // just what the caller had, so it wipes out a model's flags too. Those are an Asker's to raise.
    const CallersFloats callers;
    Result result;
    feasible_TryStatus status = function(&heap_, arguments..., &result);
    if (status == feasible_RETURNED) return result;
    if (status == feasible_OUT_OF_MEMORY) throw std::bad_alloc();
    throw std::runtime_error(feasible_stopped());
  }

 private:
  feasible_Heap heap_{};
};

// Lets the library call a Model. It holds the latest answer until the library has copied it.
//
// A search has two CallersFloats. The one in Heap::call undoes the library's own work, as it does
// for every call. The one here gives the model its caller's mode, and collects the flags that the
// model raises. So make the Asker before Heap::call, while the mode is still the caller's, and let
// it end afterward. If it ended first, Heap::call would clear the model's flags again.
class Asker {
 public:
  // Refuses a model or an allowance that no search can use. It's the library that counts the calls.
  Asker(const Model &model, std::int64_t max_calls) : model_(model) {
    if (!model) throw std::invalid_argument("the model is empty");
    if (max_calls < 0) throw std::invalid_argument("max_calls is negative");
  }

  static feasible_Answer ask(void *context, feasible_RangeSlice ranges) noexcept {
    Asker &self = *static_cast<Asker *>(context);

    // A model may rely on its caller's traps and rounding direction, and on flags that it has
    // cleared staying clear. The caller still gets every flag that any call left raised.
    self.callers_.mode.set_without_flushing(self.latest_flags_);
    const feasible_Answer answer = self.call_model(ranges);
    self.latest_flags_ = FloatMode::raised_flags();
    self.callers_.flags |= self.latest_flags_;
    return answer;
  }

 private:
  feasible_Answer call_model(feasible_RangeSlice ranges) noexcept {
    try {
      bounds_ = model_({ranges.data, ranges.size});
      feasible_Answer answer{};
      answer.kind = feasible_Answer_bounds;
      answer.bounds = {bounds_.data(), bounds_.size(), 0};
      return answer;
    } catch (const std::exception &error) {
      return failed(keep(error.what()));
    } catch (...) {
      return failed("the model threw something that isn't a std::exception");
    }
  }

  static feasible_Answer failed(std::string_view message) noexcept {
    feasible_Answer answer{};
    answer.kind = feasible_Answer_failed;
    auto *bytes = reinterpret_cast<std::uint8_t *>(const_cast<char *>(message.data()));
    answer.failed = {bytes, message.size(), 0};
    return answer;
  }

  // Copies an exception's message, so that it outlives the exception.
  std::string_view keep(const char *message) noexcept {
    try {
      return failure_ = message;
    } catch (const std::bad_alloc &) {
      return "there was no memory to keep the model's message";
    }
  }

  const Model &model_;
  CallersFloats callers_;
  int latest_flags_ = callers_.flags;
  std::vector<Range> bounds_;
  std::string failure_;
};

inline feasible_Text lend(const std::string &text) { return {text.data(), text.size(), 0}; }
inline std::string to_string(feasible_Text text) { return {text.data, text.data + text.size}; }

inline Verdict to_verdict(feasible_Verdict verdict) {
  if (verdict.kind == feasible_Verdict_consistent) return Verdict::consistent;
  if (verdict.kind == feasible_Verdict_excluded) return Verdict::excluded;
  switch (verdict.undecided) {
    case feasible_Doubt_overlaps: return Verdict::overlaps;
    case feasible_Doubt_model_failed: return Verdict::model_failed;
    case feasible_Doubt_bad_bounds: return Verdict::bad_bounds;
    case feasible_Doubt_not_asked: return Verdict::not_asked;
  }
  throw std::logic_error("the library has a verdict that this header lacks");
}

inline FailedCalls to_failed_calls(const feasible_FailedCalls &found) {
  if (!found.first.is_some) return {found.threw, found.bad_bounds, std::nullopt};

  const feasible_FailedCall &call = found.first.value;
  Heap heap;
  auto reason = heap.call<feasible_U8List>(feasible_try_Fault_reason, &call.fault);
  FailedCall first{call.fault.kind == feasible_Fault_threw ? Fault::threw : Fault::bad_bounds,
                   {call.ranges.data, call.ranges.data + call.ranges.size},
                   {reason.data, reason.data + reason.size}};
  return {found.threw, found.bad_bounds, std::move(first)};
}

}  // namespace feasible::detail

#endif
