// Saves and restores a caller's floating-point mode and flags. Callers needn't read this.
#ifndef FEASIBLE_FLOATS_HPP
#define FEASIBLE_FLOATS_HPP

#include <cfenv>
#include <cstdint>

#ifdef __x86_64__
#include <xmmintrin.h>
#endif

namespace feasible::detail {

// The thread's floating-point mode when this was made: its traps, its rounding direction, and
// whether it flushes to zero. `set` goes back to it with those flags raised, and fires no trap.
#ifdef __x86_64__
// Doubles follow the SSE unit, and long doubles the x87. A caller may have set either one alone.
class FloatMode {
 public:
  static int raised_flags() {
    std::uint16_t x87_status;
    __asm__ volatile("fnstsw %0" : "=m"(x87_status));
    return static_cast<int>((x87_status | _mm_getcsr()) & sse_flags);
  }

  void set(int flags) const {
    // A raised flag fires its trap in the x87, but not in the SSE unit, so they're kept there.
    if (x87_control() != x87_) __asm__ volatile("fnclex\n\tfldcw %0" : : "m"(x87_));
    _mm_setcsr(sse_ | static_cast<unsigned>(flags));
  }

  void set_without_flushing(int flags) const {
    FloatMode exact = *this;
    exact.sse_ &= ~sse_flushing;
    exact.set(flags);
  }

 private:
  static constexpr unsigned sse_flags = _MM_EXCEPT_MASK;
  static constexpr unsigned sse_flushing = 0x8040;  // of results, and of operands

  static std::uint16_t x87_control() {
    std::uint16_t control;
    __asm__ volatile("fnstcw %0" : "=m"(control));
    return control;
  }

  unsigned sse_ = _mm_getcsr() & ~sse_flags;
  std::uint16_t x87_ = x87_control();
};
#else
class FloatMode {
 public:
  FloatMode() { std::fegetenv(&saved_); }

  static int raised_flags() { return std::fetestexcept(FE_ALL_EXCEPT); }

  void set(int flags) const {
    // The flags are raised while no trap is on, and then copied.
    std::fexcept_t raised;
    std::fesetenv(FE_DFL_ENV);
    std::feraiseexcept(flags);
    std::fegetexceptflag(&raised, FE_ALL_EXCEPT);
    std::fesetenv(&saved_);
    std::fesetexceptflag(&raised, FE_ALL_EXCEPT);
  }

  void set_without_flushing(int flags) const {
    set(flags);
#ifdef __aarch64__
    const std::uint64_t flushing = 1 << 24 | 1 << 19 | 1;  // FZ, FZ16 and FIZ
    std::uint64_t control;
    __asm__ volatile("mrs %0, fpcr" : "=r"(control));
    __asm__ volatile("msr fpcr, %0" : : "r"(control & ~flushing));
#endif
  }

 private:
  std::fenv_t saved_;
};
#endif

// Gives a caller back its mode and its flags. The library works in a mode of its own, with no
// traps, and may both clear flags and raise them.
struct CallersFloats {
  const FloatMode mode{};
  int flags = FloatMode::raised_flags();

  ~CallersFloats() { mode.set(flags); }
};

}  // namespace feasible::detail

#endif
