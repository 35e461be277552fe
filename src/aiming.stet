// Spends the model's calls on the two ends of one unknown, and passes by all the other regions.

import ./ends { End, holds_end, is_askable, is_settled }
import ./evidence { Answer, Measurement, judge }
import ./failures { Calls, FailedCalls }
import ./grid { Unknown, has_ordered_lines, is_inside, is_on_grid, ranges_of }
import ./queue { Aim, EndQueue }
import ./range { Range }
import ./regions { Region, is_judged, is_kept, next_boxes, regions_at, unasked }
import ./search { Findings, ask, has_models_answer, is_true_account }
import ./summary { Limit, are_limits_of, keeps_settled_ends }

// Whether each region that counts toward the limits lies inside an earlier one that did.
pub spec fn adds_nothing(regions: [Region], earlier: [Region]) -> Bool {
  every region in regions {
    if is_kept(region) {
      any before in earlier { is_kept(before) and is_inside(region.box, before.box) }
    }
  }
}

// Whether each earlier region that had an answer, or was off limits, is just as it was.
pub spec fn leaves_alone(regions: [Region], earlier: [Region], first_askable: Int) -> Bool {
  regions.size >= earlier.size and every at, before in earlier {
    if before.answer is not none or at < first_askable { identical(regions[at], before) }
  }
}

// Whether each answer is the one that the region had, or one that a call gave for its own ranges.
pub spec fn has_real_answers(regions: [Region], earlier: [Region], unknowns: [Unknown]) -> Bool {
  every at, region in regions {
    if region.answer is not none {
      (at < earlier.size and identical(region, earlier[at])) or has_models_answer(region, unknowns)
    }
  }
}

// The low end's queue and the high end's, which swap places after each turn.
type Turns { current: EndQueue, other: EndQueue }

spec fn Turns.is_up_to_date(self, regions: [Region], axis: Int, first_askable: Int) -> Bool {
  @current.is_up_to_date(regions)
    and @other.is_up_to_date(regions)
    and @current.aim.axis == axis
    and @other.aim.axis == axis
    and @current.aim.first_askable == first_askable
    and @other.aim.first_askable == first_askable
    and @current.aim.end != @other.aim.end
}

pub spec fn has_nothing_to_ask(regions: [Region], axis: Int, first_askable: Int) -> Bool {
  every at in 0..regions.size {
    not is_askable(at, regions, axis, :low, first_askable)
      and not is_askable(at, regions, axis, :high, first_askable)
  }
}

// Returns the position of the region whose turn it is, and passes the turn to the other end.
fn Turns.next(edit self, regions: [Region]) -> Size? {
  spec axis = (old @current).aim.axis
  spec first_askable = (old @current).aim.first_askable
  proved require @is_up_to_date(regions, axis, first_askable)
  claim @is_up_to_date(regions, axis, first_askable)
  claim if result is some(at) { at < regions.size }
  claim if result is some(at) {
    is_askable(at, regions, axis, :low, first_askable)
      or is_askable(at, regions, axis, :high, first_askable)
  } else {
    has_nothing_to_ask(regions, axis, first_askable)
  }

  at = @current.next(regions) else return @other.next(regions)
  swap(edit @current, edit @other)
  at
}

// Puts a region in another's place, or else last.
fn Turns.put(edit self, edit regions: List<Region>, at: Size, take region: Region) {
  spec axis = (old @current).aim.axis
  spec first_askable = (old @current).aim.first_askable
  proved require @is_up_to_date(regions, axis, first_askable)
  proved require at <= regions.size and axis < region.box.size
  claim @is_up_to_date(regions, axis, first_askable)
  claim identical(
    regions,
    if at < (old regions).size {
      (old regions).with_item_at(at, old region)
    } else {
      old regions + [old region]
    },
  )

  @current.add(region, at)
  @other.add(region, at)
  if at < regions.size { regions[at] = region } else { regions.push(region) }
}

// Asks about the regions that hold an open end of the unknown, apart from those before
// first_askable, until there are none or the calls run out.
pub fn sharpen(
  take regions: List<Region>,
  first_askable: Size,
  axis: Size,
  unknowns: [Unknown],
  evidence: [Measurement],
  max_calls: Calls,
  model: fn([Range]) -> Answer,
) -> Findings {
  spec earlier = old regions
  proved require axis < unknowns.size
  proved require every region in regions { is_judged(region, unknowns, evidence) }
  claim every cell: List<Int> {
    regions_at(cell, result.regions) == regions_at(cell, earlier)
  }

  claim every region in result.regions { is_judged(region, unknowns, evidence) }
  claim adds_nothing(result.regions, earlier)
  claim leaves_alone(result.regions, earlier, first_askable)
  claim has_real_answers(result.regions, earlier, unknowns)
  claim result.model_calls == max_calls or has_nothing_to_ask(result.regions, axis, first_askable)

  claim ask.calls.size == result.model_calls and result.model_calls <= max_calls
  claim is_true_account(result.failed_calls, evidence)

  var model_calls: Calls = 0, failed_calls = FailedCalls {}
  var turns = Turns {
    current: EndQueue(regions, Aim { axis, end: :low, first_askable }),
    other: EndQueue(regions, Aim { axis, end: :high, first_askable }),
  }

  while model_calls < max_calls {
    invariant every cell: List<Int> { regions_at(cell, regions) == regions_at(cell, earlier) }
    invariant every region in regions { is_judged(region, unknowns, evidence) }
    invariant adds_nothing(regions, earlier)
    invariant leaves_alone(regions, earlier, first_askable)
    invariant has_real_answers(regions, earlier, unknowns)
    invariant turns.is_up_to_date(regions, axis, first_askable)
    invariant ask.calls.size == model_calls and model_calls <= max_calls
    invariant failed_calls.threw + failed_calls.bad_bounds <= model_calls
    invariant (failed_calls.first is none) == (failed_calls.threw + failed_calls.bad_bounds == 0)
    invariant is_true_account(failed_calls, evidence)

    at = turns.next(regions) else break
    model_calls += 1
    ranges = ranges_of(regions[at].box, unknowns)
    answer = ask(ranges, model)
    failed_calls.note(ranges, answer, evidence)

    verdict = judge(answer, evidence)
    region = Region { box: regions[at].box, answer, verdict }
    if next_boxes(region) is some((lower, upper)) {
      turns.put(edit regions, at, unasked(lower))
      turns.put(edit regions, regions.size, unasked(upper))
    } else {
      turns.put(edit regions, at, region)
    }
  }

  Findings { regions, model_calls, failed_calls }
}

// The region that settled an end is still there, and nothing has come to lie further out.
pub proof fn settled_ends_stay(
  regions: [Region],
  earlier: [Region],
  unknowns: [Unknown],
  limits: List<Limit>?,
  earlier_limits: List<Limit>?,
) {
  require adds_nothing(regions, earlier), leaves_alone(regions, earlier, 0)
  require every unknown in unknowns { has_ordered_lines(unknown) }
  require every region in regions { is_on_grid(region.box, unknowns) }
  require every region in earlier { is_on_grid(region.box, unknowns) }
  require if limits is some(found) {
    are_limits_of(found, regions, unknowns)
  } else {
    every region in regions { not is_kept(region) }
  }

  require if earlier_limits is some(found) { are_limits_of(found, earlier, unknowns) }

  claim keeps_settled_ends(limits, earlier_limits)

  if earlier_limits is some(before) {
    prove every axis in 0..unknowns.size {
      every at, region in earlier {
        (if region.answer is not none and holds_end(region, earlier, axis, :low) {
          identical(regions[at], region) and holds_end(regions[at], regions, axis, :low)
        })
          and (if region.answer is not none and holds_end(region, earlier, axis, :high) {
            identical(regions[at], region) and holds_end(regions[at], regions, axis, :high)
          })
      }
    }

    prove every axis in 0..unknowns.size {
      if before[axis].is_low_settled {
        limits is some(after)
          and after[axis].is_low_settled
          and after[axis].range.low == before[axis].range.low
          and after[axis].reaches_grid_low == before[axis].reaches_grid_low
      }
    }

    prove every axis in 0..unknowns.size {
      if before[axis].is_high_settled {
        limits is some(after)
          and after[axis].is_high_settled
          and after[axis].range.high == before[axis].range.high
          and after[axis].reaches_grid_high == before[axis].reaches_grid_high
      }
    }
  }
}

// If anything fits, some region holds each end. So an end with nothing to ask about is settled.
pub proof fn finished_ends_are_settled(regions: [Region], axis: Size) {
  require every region in regions { axis < region.box.size }

  claim if has_nothing_to_ask(regions, axis, 0) and any region in regions { is_kept(region) } {
    is_settled(regions, axis, :low) and is_settled(regions, axis, :high)
  }

  some_region_holds(regions, axis, :low)
  some_region_holds(regions, axis, :high)
}

proof fn some_region_holds(regions: [Region], axis: Size, end: End) {
  require every region in regions { axis < region.box.size }

  claim if any region in regions { is_kept(region) } {
    any region in regions { holds_end(region, regions, axis, end) }
  }

  if regions.size > 0 { some_region_holds(regions[..regions.size - 1], axis, end) }
}
