// Splits boxes and asks the model about them, until each is decided or is a single cell.

import ./evidence { Answer, Measurement, is_usable, judge }
import ./failures { Calls, FailedCalls, is_broken, is_fault_of, is_thrown }
import ./grid { Span, Unknown, are_ranges_of, is_on_grid, ranges_of }
import ./range { Range }
import ./regions { Region, boxes_at, is_judged, next_boxes, regions_at }

// The regions that a search ends with, and the calls of the model that it made.
pub data Findings { regions: List<Region>, model_calls: Calls, failed_calls: FailedCalls }

// Every call of the model goes through here, so that claims can name those calls.
pub fn ask(ranges: [Range], model: fn([Range]) -> Answer) -> Answer { model(ranges) }

// Whether the region has an answer that the model gave for that very region's ranges.
pub spec fn has_models_answer(region: Region, unknowns: [Unknown]) -> Bool {
  region.answer is some(answer) and any ask(ranges, _) returned given {
    are_ranges_of(ranges, region.box, unknowns) and identical(answer, given)
  }
}

// Whether each call so far that failed is counted once, under its own kind, and no other call is.
spec fn are_all_counted(failed: FailedCalls, evidence: [Measurement]) -> Bool {
  failed.threw == ask.calls.count(call => is_thrown(call.result))
    and failed.bad_bounds == ask.calls.count(call => is_broken(call.result, evidence))
}

// Whether the first failure describes the failed call that all the others came after.
spec fn is_first_earliest(failed: FailedCalls, evidence: [Measurement]) -> Bool {
  after ask(ranges, _) returned answer {
    later = ask.calls.count(call => is_thrown(call.result) or is_broken(call.result, evidence))
    if (is_thrown(answer) or is_broken(answer, evidence))
        and later == failed.threw + failed.bad_bounds - 1 {
      failed.first is some(first)
        and identical(first.ranges, ranges)
        and is_fault_of(first.fault, answer, evidence)
    }
  }
}

// Whether each call so far gave bounds that can be used.
spec fn has_model_always_worked(evidence: [Measurement]) -> Bool {
  every ask(_, _) returned answer { answer is :bounds(bounds) and is_usable(bounds, evidence) }
}

// Whether that's a true account of the calls so far that failed. A model that needs mending never
// seems sound, and a sound one is never blamed.
pub spec fn is_true_account(failed: FailedCalls, evidence: [Measurement]) -> Bool {
  are_all_counted(failed, evidence)
    and is_first_earliest(failed, evidence)
    and (failed.first is none) == has_model_always_worked(evidence)
}

// Divides the boxes into judged regions. It goes breadth first, so if the calls run out, every
// part of the grid has had about the same attention.
pub fn explore(
  boxes: [List<Span>],
  unknowns: [Unknown],
  evidence: [Measurement],
  max_calls: Calls,
  model: fn([Range]) -> Answer,
) -> Findings {
  proved require every box in boxes { is_on_grid(box, unknowns) }
  claim every cell: List<Int> { regions_at(cell, result.regions) == boxes_at(cell, boxes) }
  claim every region in result.regions { is_judged(region, unknowns, evidence) }
  claim every region in result.regions {
    has_models_answer(region, unknowns)
      or (region.answer is none and result.model_calls == max_calls)
  }

  claim ask.calls.size == result.model_calls and result.model_calls <= max_calls
  claim is_true_account(result.failed_calls, evidence)

  var open = Deque.of(copy boxes), regions = List<Region>(), model_calls: Calls = 0
  var failed_calls = FailedCalls {}
  while open.pop_front() is some(box) {
    decreases (max_calls - model_calls, open.size)
    invariant every cell: List<Int> {
      regions_at(cell, regions) + boxes_at(cell, open.items()) == boxes_at(cell, boxes)
    }

    invariant every waiting in open.items() { is_on_grid(waiting, unknowns) }
    invariant ask.calls.size == model_calls and model_calls <= max_calls
    invariant failed_calls.threw + failed_calls.bad_bounds <= model_calls
    invariant (failed_calls.first is none) == (failed_calls.threw + failed_calls.bad_bounds == 0)

    // The account is right after every call, so it doesn't matter when the calls run out.
    invariant is_true_account(failed_calls, evidence)

    var answer: Answer? = none
    if model_calls < max_calls {
      model_calls += 1
      ranges = ranges_of(box, unknowns)
      given = ask(ranges, model)
      failed_calls.note(ranges, given, evidence)
      answer = given
    }

    verdict = judge(answer, evidence)
    region = Region { box, answer, verdict }
    if next_boxes(region) is some((lower, upper)) {
      open.push_back(lower)
      open.push_back(upper)
    } else {
      regions.push(region)
    }
  }

  Findings { regions, model_calls, failed_calls }
}
