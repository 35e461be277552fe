// Tests what happens when memory runs out.
#include <utility>

#include "check.hpp"
#include "problems.hpp"

// Once this many allocations have been made, all others fail. If it's negative, none does.
static thread_local int allocations_left = -1;

// These aren't inlined, since g++ would then warn that `new` is paired with `free`.
[[gnu::noinline]] void *operator new(std::size_t size) {
  void *block = allocations_left == 0 ? nullptr : std::malloc(size);
  if (!block) throw std::bad_alloc();
  if (allocations_left > 0) allocations_left--;
  return block;
}
[[gnu::noinline]] void operator delete(void *block) noexcept { std::free(block); }
[[gnu::noinline]] void operator delete(void *block, std::size_t) noexcept { std::free(block); }

static void a_grid_too_large_for_memory_throws() {
  CHECK(thrown_by<std::bad_alloc>([] { Unknown::evenly("x", 0, 8, INT64_MAX); }) ==
        "std::bad_alloc");
}

static void a_model_may_fail_just_as_memory_runs_out() {
  const std::domain_error error("a message that's too long to fit inside a std::string");
  Paving paving = pave_x({20, 30}, [&](Ranges) -> std::vector<Range> {
    allocations_left = 0;
    throw error;
  });
  allocations_left = -1;
  CHECK(paving.tally().model_failed == 8);
  CHECK(paving.region(0).failure == "there was no memory to keep the model's message");
  CHECK(paving.failed_calls().threw == 15);
  CHECK(paving.failed_calls().first.value().reason == paving.region(0).failure);
}

// Memory runs out at each allocation of the header's or the model's in turn, and stays out.
static void a_lack_of_memory_throws_or_leaves_limits_that_hold() {
  const Paving earlier = pave_for_witnesses();
  const Model patchy_model = [](Ranges ranges) {
    if (ranges[0].high == 16) throw std::domain_error("the formulas don't hold at such a speed");
    return speed_as_both(ranges);
  };
  auto holds = [](const Limits &limits, double low, double high) {
    return limits && limits->at(0).range.low <= low && high <= limits->at(0).range.high;
  };

  for (int allowed = 0, left = 0; left == 0; allowed++) {
    allocations_left = allowed;
    try {
      Paving paving = pave_for_witnesses(patchy_model);
      CHECK(holds(paving.limits(), 4.5, 6.5));
      CHECK(holds(earlier.without("ann", patchy_model, 100).limits(), 4.5, 10.5));
      CHECK(holds(earlier.widenings(patchy_model, 100)[1].limits, 2.5, 6.5));
      CHECK(holds(earlier.aimed_widenings("speed", patchy_model, 100)[0].limits, 4.5, 10.5));
      const Paving unasked = pave_short_grid(patchy_model, 0);
      CHECK(holds(unasked.sharpened("speed", patchy_model, 9).limits(), 3, 3));
      CHECK(holds(earlier.corrected("ann", {2.5, 8.5}).limits(), 4.5, 8.5));
      CHECK(region_at(paving, 15).failure == "the formulas don't hold at such a speed");
      CHECK(paving.failed_calls().first.value().reason == region_at(paving, 15).failure);
    } catch (const std::bad_alloc &) {
      CHECK(allocations_left == 0);
    }
    left = std::exchange(allocations_left, -1);
    CHECK(is_range(earlier.limits().value()[0].range, 4, 7));
  }
}

int main() {
  a_grid_too_large_for_memory_throws();
  a_model_may_fail_just_as_memory_runs_out();
  a_lack_of_memory_throws_or_leaves_limits_that_hold();
}
