// Finds the values of some unknowns that fit the evidence, by asking the caller's model for bounds
// on what each region of a grid predicts.

must not panic

import ./src/aiming { finished_ends_are_settled, has_real_answers, settled_ends_stay, sharpen }
import ./src/evidence {
  Answer, Measurement, has_new_range, is_withheld_from, with_new_range, withhold,
}
import ./src/failures { Calls, FailedCalls }
import ./src/grid { Unknown, halves, has_ordered_lines, is_grid_cell, whole_box }
import ./src/problem { BadProblem, check_measurement, check_problem, is_good_problem }
import ./src/range { Range }
import ./src/regions {
  Region, has_unasked, is_judged, is_kept, is_ruled_out, keeps_answer, keeps_box, regions_at,
  unasked,
}
import ./src/reopening { is_kept_whole, reopen }
import ./src/search { Findings, ask, explore, has_models_answer, is_true_account }
import ./src/summary {
  Limit, Tally, are_limits_of, encloses, is_tally_of, keeps_settled_ends, limits_of, tally_of,
}

// A grid that has been divided into consistent, excluded and undecided regions.
pub type Paving { unknowns: List<Unknown>, evidence: List<Measurement>, findings: Findings }
  claim every unknown in @unknowns { has_ordered_lines(unknown) }
  // Each cell of the grid is in exactly one region, and no region has any other cell.
  claim every cell: List<Int> {
    regions_at(cell, @findings.regions) == if is_grid_cell(cell, @unknowns) { 1 } else { 0 }
  }
  claim every region in @findings.regions { is_judged(region, @unknowns, @evidence) }

// Divides the grid of the unknowns, calling the model at most max_calls times. The model is given
// a range for each unknown, in order.
export fn Paving.new(
  unknowns: [Unknown],
  evidence: [Measurement],
  max_calls: Calls,
  model: fn([Range]) -> Answer,
) -> Paving fails BadProblem {
  claim succeeds == is_good_problem(unknowns, evidence)
  claim if succeeds {
    identical(result.unknowns, unknowns) and identical(result.evidence, evidence)
  }

  claim ask.calls.size <= max_calls
  claim if succeeds { ask.calls.size == result.model_calls() }

  // Every call that fails is accounted for, whatever then becomes of its region.
  claim if succeeds { is_true_account(result.failed_calls(), evidence) }

  // A region's answer is one that the model gave for that region's own ranges, and it only lacks
  // one if the calls ran out.
  claim if succeeds {
    every region in result.regions() {
      has_models_answer(region, unknowns)
        or (region.answer is none and result.model_calls() == max_calls)
    }
  }

  check_problem(unknowns, evidence)
  findings = explore([whole_box(unknowns)], unknowns, evidence, max_calls, model)
  Paving { unknowns, evidence, findings }
}

export fn Paving.unknowns(self) -> [Unknown] { @unknowns }
export fn Paving.evidence(self) -> [Measurement] { @evidence }
export fn Paving.regions(self) -> [Region] { @findings.regions }

// How often the model was called to make this paving.
export fn Paving.model_calls(self) -> Calls { @findings.model_calls }

// Which of those calls failed, including any whose region was then split.
export fn Paving.failed_calls(self) -> FailedCalls { @findings.failed_calls }

export fn Paving.tally(self) -> Tally {
  claim is_tally_of(result, @regions())

  tally_of(@regions())
}

// Returns the outer limits of each unknown, in order, or none if every region is excluded.
export fn Paving.limits(self) -> List<Limit>? {
  claim (result is not none) == any region in @regions() { is_kept(region) }
  claim if result is some(limits) { are_limits_of(limits, @regions(), @unknowns) }

  limits_of(@regions(), @unknowns)
}

// Returns the paving that results when at most max_calls more calls of the model are spent on the
// two ends of the unknown at that position.
export fn Paving.sharpened(
  self,
  axis: Size,
  max_calls: Calls,
  model: fn([Range]) -> Answer,
) -> Paving {
  require axis < @unknowns.size, "there's no unknown at that position"
  claim identical(result.unknowns, @unknowns) and identical(result.evidence, @evidence)
  claim ask.calls.size == result.model_calls() and result.model_calls() <= max_calls

  // The failed calls are only those of this search.
  claim is_true_account(result.failed_calls(), @evidence)

  // No unknown's limits widen, no answer is dropped, and none is made up.
  claim encloses(@limits(), result.limits())
  claim every before in @regions() {
    if before.answer is not none { keeps_answer(result.regions(), before) }
  }

  claim has_real_answers(result.regions(), @regions(), @unknowns)

  // A settled end of any unknown is final.
  claim keeps_settled_ends(result.limits(), @limits())

  // It only stops early if both ends are settled, or nothing fits.
  claim if result.model_calls() < max_calls and result.limits() is some(limits) {
    limits[axis].is_low_settled and limits[axis].is_high_settled
  }

  findings = sharpen(@regions(), 0, axis, @unknowns, @evidence, max_calls, model)
  proof finished_ends_are_settled(findings.regions, axis)
  proof settled_ends_stay(
    findings.regions,
    @regions(),
    @unknowns,
    limits_of(findings.regions, @unknowns),
    @limits(),
  )
  Paving { unknowns: @unknowns, evidence: @evidence, findings }
}

// Returns the paving that results when the measurement at that position is withheld. That
// measurement keeps its place, with a range that allows any value.
//
// Only the regions that nothing else excludes are explored again, with at most max_calls more calls
// of the model. A fresh search could spend its calls elsewhere, and end up with narrower limits.
// With an aim, which is an unknown's position, the calls are spent on those regions as in
// sharpening.
export fn Paving.without(
  self,
  withheld: Size,
  max_calls: Calls,
  model: fn([Range]) -> Answer,
  aim: Size? = none,
) -> Paving {
  require withheld < @evidence.size, "there's no measurement at that position"
  require if aim is some(axis) { axis < @unknowns.size }, "there's no unknown at that position"
  claim identical(result.unknowns, @unknowns)
  claim is_withheld_from(result.evidence, @evidence, withheld)
  claim ask.calls.size == result.model_calls() and result.model_calls() <= max_calls
  claim every region in result.regions() { region.verdict != :excluded(withheld) }

  // The failed calls are only those of this search.
  claim is_true_account(result.failed_calls(), @evidence)

  // No region that counted toward the limits is lost, so they never narrow.
  claim every before in @regions() {
    if is_kept(before) { keeps_box(result.regions(), before.box) }
  }

  claim encloses(result.limits(), @limits())

  // Nothing else that was found is lost either: no failure of the model is forgotten, and what
  // another measurement rules out can't widen the limits and be put down to this one.
  claim every before in @regions() {
    if is_kept(before) or is_ruled_out(before, result.evidence) {
      keeps_answer(result.regions(), before)
    }
  }

  // A region's answer is the one that it had before, or else is as in Paving.new, except that an
  // aimed search may pass it by.
  claim every region in result.regions() {
    keeps_answer(@regions(), region)
      or has_models_answer(region, @unknowns)
      or (region.answer is none and (aim is not none or result.model_calls() == max_calls))
  }

  evidence = withhold(@evidence, withheld)
  prove every before in @regions() {
    if is_kept(before) { is_kept_whole(before, evidence) }
  }

  (unchanged, boxes) = reopen(@regions(), evidence)

  // Both kinds of search rest on this, which the prover is otherwise slow to find.
  prove every region in unchanged { is_judged(region, @unknowns, evidence) }

  findings = if aim is some(axis) {
    first_reopened = unchanged.size
    regions = unchanged + boxes.map(box => unasked(box))
    sharpen(regions, first_reopened, axis, @unknowns, evidence, max_calls, model)
  } else {
    found = explore(boxes, @unknowns, evidence, max_calls, model)
    Findings { ..found, regions: unchanged + found.regions }
  }

  Paving { unknowns: @unknowns, evidence, findings }
}

// Returns the paving that results when the measurement at that position is given a new range. The
// answers that the model has already given are judged again, and it isn't asked for any more.
export fn Paving.corrected(self, position: Size, range: Range) -> Paving fails BadProblem {
  require position < @evidence.size, "there's no measurement at that position"
  claim succeeds == range.is_valid()
  claim if succeeds { identical(result.unknowns, @unknowns) }
  claim if succeeds { has_new_range(result.evidence, @evidence, position, range) }

  claim ask never called
  claim if succeeds {
    result.model_calls() == 0 and result.failed_calls() == FailedCalls {}
  }

  // No answer is made up.
  claim if succeeds {
    every region in result.regions() {
      if region.answer is not none { keeps_answer(@regions(), region) }
    }
  }

  // No work is lost: a region keeps its answer, or its lack of one, unless a search would split it.
  claim if succeeds {
    every before in @regions() {
      if is_kept_whole(before, result.evidence) or is_ruled_out(before, result.evidence) {
        keeps_answer(result.regions(), before)
      } else {
        halves(before.box) is some((lower, upper))
          and has_unasked(result.regions(), lower)
          and has_unasked(result.regions(), upper)
      }
    }
  }

  evidence = with_new_range(@evidence, position, range)
  check_measurement(evidence[position])

  // The excluded regions are judged again too, since the new range may no longer miss their bounds.
  (whole, boxes) = reopen(@regions(), evidence)
  regions = whole + boxes.map(box => unasked(box))
  findings = Findings { regions, model_calls: 0, failed_calls: FailedCalls {} }
  Paving { unknowns: @unknowns, evidence, findings }
}

// What's left of the limits when one measurement is withheld.
pub data Widening { limits: List<Limit>?, tally: Tally, failed_calls: FailedCalls }

// Withholds each measurement in turn, with at most max_calls more calls of the model for each.
export fn Paving.widenings(
  self,
  max_calls: Calls,
  model: fn([Range]) -> Answer,
  aim: Size? = none,
) -> List<Widening> {
  require if aim is some(axis) { axis < @unknowns.size }, "there's no unknown at that position"
  claim result.size == @evidence.size
  claim every widening in result { encloses(widening.limits, @limits()) }

  // There's one search for each measurement, with the caller's allowance and aim, and no other
  // call.
  claim Paving.without.calls.size == @evidence.size
  claim before Paving.without(_, _, allowance, _, target) {
    allowance == max_calls and target == aim
  }

  claim never uses ask except [Paving.without]
  claim if succeeds { ask.calls.size <= @evidence.size * max_calls }

  // Each row has the limits, the tally and the failed calls of this paving without that row's own
  // measurement.
  claim every at, widening in result {
    any Paving.without(first, withheld, _, _, _) returned rest {
      identical(first, self)
        and withheld == at
        and identical(widening.limits, rest.limits())
        and widening.tally == rest.tally()
        and identical(widening.failed_calls, rest.failed_calls())
    }
  }

  List.filled_by(@evidence.size, withheld => {
    paving = @without(withheld, max_calls, model, aim)
    Widening { limits: paving.limits(), tally: paving.tally(), failed_calls: paving.failed_calls() }
  })
}
