// Spends the model's calls on the two ends of one unknown, and passes by all the other regions.

import ./evidence { Answer, Measurement, judge }
import ./failures { Calls, FailedCalls }
import ./grid { Span, Unknown, ranges_of }
import ./queue { EndQueue }
import ./range { Range }
import ./search { Findings, Region, ask, next_boxes }

pub fn unasked(take box: List<Span>) -> Region {
  Region { box, answer: none, verdict: :undecided(:not_asked) }
}

// Asks about the regions that hold an open end of the unknown, apart from those before
// first_askable, until there are none or the calls run out. A region that's split gives its place
// to its lower half, and its upper half goes last.
pub fn sharpen(
  take regions: List<Region>,
  first_askable: Size,
  axis: Size,
  unknowns: [Unknown],
  evidence: [Measurement],
  max_calls: Calls,
  model: fn([Range]) -> Answer,
) -> Findings {
  var model_calls: Calls = 0, failed_calls = FailedCalls {}

  // The two queues swap places after each turn.
  var current = EndQueue(regions, axis, :low, first_askable)
  var other = EndQueue(regions, axis, :high, first_askable)
  while model_calls < max_calls {
    if current.next(regions) is none { swap(edit current, edit other) }
    at = current.next(regions) else break

    model_calls += 1
    ranges = ranges_of(regions[at].box, unknowns)
    answer = ask(ranges, model)
    failed_calls.note(ranges, answer, evidence)

    verdict = judge(answer, evidence)
    region = Region { box: regions[at].box, answer, verdict }
    if next_boxes(region) is some((lower, upper)) {
      regions[at] = unasked(lower)
      regions.push(unasked(upper))
      last = regions.size - 1
      current.add(regions[last], last)
      other.add(regions[last], last)
    } else {
      regions[at] = region
    }

    current.add(regions[at], at)
    other.add(regions[at], at)
    swap(edit current, edit other)
  }

  Findings { regions, model_calls, failed_calls }
}
