// What an expert relies on, stated in real values and not in cells or verdicts.

import ./feasible { Paving, Widening }
import ./src/evidence { Answer, Measurement, is_justified, is_usable, is_withheld_from }
import ./src/failures { Calls }
import ./src/grid { Span, Unknown, holds, is_grid_cell }
import ./src/problem { is_good_problem }
import ./src/range { Range }
import ./src/regions { Region, is_kept, is_ruled_out, keeps_answer }
import ./src/search { ask, has_models_answer }
import ./src/summary { Limit }

spec fn is_in_starting_ranges(point: [F64], unknowns: [Unknown]) -> Bool {
  point.size == unknowns.size and every axis in 0..point.size {
    lines = unknowns[axis].lines
    lines.size >= 2 and lines[0] <= point[axis] <= lines[lines.size - 1]
  }
}

spec fn is_in_box(point: [F64], box: [Span], unknowns: [Unknown]) -> Bool {
  every axis in 0..point.size {
    lines = unknowns[axis].lines
    lines[box[axis].start] <= point[axis] <= lines[box[axis].end]
  }
}

// Whether the region's bounds hold a point's true outcomes, if they're usable and it has the point.
spec fn is_answer_true_at(
  point: [F64],
  outcomes: [F64],
  region: Region,
  unknowns: [Unknown],
  evidence: [Measurement],
) -> Bool {
  if is_in_box(point, region.box, unknowns)
      and region.answer is some(:bounds(bounds))
      and is_usable(bounds, evidence) {
    every at in 0..outcomes.size { bounds[at].has(outcomes[at]) }
  }
}

spec fn is_model_true_at(point: [F64], outcomes: [F64], paving: Paving) -> Bool {
  every region in paving.regions() {
    is_answer_true_at(point, outcomes, region, paving.unknowns(), paving.evidence())
  }
}

spec fn all_have(ranges: [Range], values: [F64]) -> Bool {
  ranges.size == values.size and every at in 0..values.size { ranges[at].has(values[at]) }
}

// Whether each call so far that asked about the point got bounds that hold its true outcomes. The
// model may fail, or give broken bounds, as it likes.
spec fn has_model_been_true_at(point: [F64], outcomes: [F64]) -> Bool {
  every ask(ranges, _) returned answer {
    if all_have(ranges, point)
        and answer is :bounds(bounds)
        and bounds.size == outcomes.size
        and every bound in bounds { bound.is_valid() } {
      all_have(bounds, outcomes)
    }
  }
}

spec fn fits(outcomes: [F64], evidence: [Measurement]) -> Bool {
  outcomes.size == evidence.size
    and every at in 0..outcomes.size { evidence[at].range.has(outcomes[at]) }
}

spec fn fits_all_but(withheld: Int, outcomes: [F64], evidence: [Measurement]) -> Bool {
  outcomes.size == evidence.size and every at in 0..outcomes.size {
    if at == withheld { not outcomes[at].is_nan() } else { evidence[at].range.has(outcomes[at]) }
  }
}

// Whether the point is inside the limits, and they flag each end of the grid that it lies on.
spec fn takes_in(found: List<Limit>?, point: [F64], unknowns: [Unknown]) -> Bool {
  found is some(limits) and limits.size == point.size and every axis in 0..point.size {
    lines = unknowns[axis].lines
    limits[axis].range.has(point[axis])
      and (if point[axis] == lines[0] { limits[axis].reaches_grid_low })
      and (if point[axis] == lines[lines.size - 1] { limits[axis].reaches_grid_high })
  }
}

// Take any values of the unknowns whose true outcomes fit every measurement. They're inside the
// limits, however little the model says and wherever it fails, so long as it doesn't lie. And where
// a flag isn't set, it was the evidence that set the limit: nothing at that end of the grid fits.
pub proof fn what_fits_is_never_left_out(paving: Paving, point: [F64], outcomes: [F64]) {
  require is_in_starting_ranges(point, paving.unknowns())
  require fits(outcomes, paving.evidence()), is_model_true_at(point, outcomes, paving)

  claim takes_in(paving.limits(), point, paving.unknowns())

  // A point on a grid line is in the cells on both sides, and equal lines put it in even more.
  unknowns = paving.unknowns()
  last = range_list(0, point.size).map(axis => cell_at(point[axis], unknowns[axis].lines))
  first = range_list(0, point.size).map(axis => {
    if point[axis] == unknowns[axis].lines[0] { 0 } else { last[axis] }
  })

  a_cell_that_fits_is_kept(paving, point, outcomes, first)
  a_cell_that_fits_is_kept(paving, point, outcomes, last)
}

// The same holds for the whole table that a court sees, from the caller's own problem and with any
// allowances. Each widening takes in whatever fits the measurements other than its own.
pub fn the_table_leaves_out_nothing_that_fits(
  unknowns: [Unknown],
  evidence: [Measurement],
  first_calls: Calls,
  more_calls: Calls,
  model: fn([Range]) -> Answer,
  point: [F64],
  outcomes: [F64],
) -> (List<Limit>?, List<Widening>) {
  claim succeeds == is_good_problem(unknowns, evidence)
  claim if succeeds { result.1.size == evidence.size }
  claim if succeeds
      and is_in_starting_ranges(point, unknowns)
      and has_model_been_true_at(point, outcomes) {
    if fits(outcomes, evidence) { takes_in(result.0, point, unknowns) }
  }

  claim if succeeds
      and is_in_starting_ranges(point, unknowns)
      and has_model_been_true_at(point, outcomes) {
    every withheld, widening in result.1 {
      if fits_all_but(withheld, outcomes, evidence) { takes_in(widening.limits, point, unknowns) }
    }
  }

  spec is_possible = is_in_starting_ranges(point, unknowns) and outcomes.size == evidence.size
  paving = Paving.new(unknowns, evidence, first_calls, model)
  prove if is_possible and has_model_been_true_at(point, outcomes) {
    is_model_true_at(point, outcomes, paving)
  }

  prove if is_possible and has_model_been_true_at(point, outcomes) and fits(outcomes, evidence) {
    takes_in(paving.limits(), point, unknowns)
  } by {
    what_fits_is_never_left_out(paving, point, outcomes)
  }

  (
    paving.limits(),
    widenings_leave_out_nothing_that_fits(paving, more_calls, model, none, point, outcomes),
  )
}

// Whether the point is on the paving's grid, and none of its answers so far is false there.
spec fn is_sound_at(point: [F64], outcomes: [F64], paving: Paving) -> Bool {
  is_in_starting_ranges(point, paving.unknowns())
    and outcomes.size == paving.evidence().size
    and is_model_true_at(point, outcomes, paving)
}

// A sharpened paving is as sound as the one before, so this holds for any series of searches.
pub fn sharpening_leaves_out_nothing_that_fits(
  paving: Paving,
  axis: Size,
  max_calls: Calls,
  model: fn([Range]) -> Answer,
  point: [F64],
  outcomes: [F64],
) -> Paving {
  require axis < paving.unknowns().size
  claim if is_sound_at(point, outcomes, paving) and has_model_been_true_at(point, outcomes) {
    is_sound_at(point, outcomes, result)
      and if fits(outcomes, paving.evidence()) {
        takes_in(result.limits(), point, paving.unknowns())
      }
  }

  sharper = paving.sharpened(axis, max_calls, model)
  prove if is_sound_at(point, outcomes, paving) and has_model_been_true_at(point, outcomes) {
    is_sound_at(point, outcomes, sharper)
  }

  prove if is_sound_at(point, outcomes, sharper) and fits(outcomes, sharper.evidence()) {
    takes_in(sharper.limits(), point, sharper.unknowns())
  } by {
    what_fits_is_never_left_out(sharper, point, outcomes)
  }

  sharper
}

// So is one with a measurement withheld, whether or not that was aimed.
pub fn withholding_leaves_out_nothing_that_fits(
  paving: Paving,
  withheld: Size,
  max_calls: Calls,
  model: fn([Range]) -> Answer,
  aim: Size?,
  point: [F64],
  outcomes: [F64],
) -> Paving {
  require withheld < paving.evidence().size
  require if aim is some(axis) { axis < paving.unknowns().size }
  claim if is_sound_at(point, outcomes, paving) and has_model_been_true_at(point, outcomes) {
    is_sound_at(point, outcomes, result)
      and if fits_all_but(withheld, outcomes, paving.evidence()) {
        takes_in(result.limits(), point, paving.unknowns())
      }
  }

  rest = paving.without(withheld, max_calls, model, aim)
  prove if is_sound_at(point, outcomes, paving) and has_model_been_true_at(point, outcomes) {
    is_sound_at(point, outcomes, rest)
  }

  prove if is_sound_at(point, outcomes, rest) and fits(outcomes, rest.evidence()) {
    takes_in(rest.limits(), point, rest.unknowns())
  } by {
    what_fits_is_never_left_out(rest, point, outcomes)
  }

  rest
}

// So is a corrected one, whatever the new range. A value that didn't fit before, and was excluded
// for that, is inside the limits again if it fits the corrected evidence.
pub fn correcting_leaves_out_nothing_that_fits(
  paving: Paving,
  position: Size,
  range: Range,
  point: [F64],
  outcomes: [F64],
) -> Paving {
  require position < paving.evidence().size
  claim succeeds == range.is_valid()
  claim if succeeds and is_sound_at(point, outcomes, paving) {
    is_sound_at(point, outcomes, result)
      and if range.has(outcomes[position]) and fits_all_but(position, outcomes, paving.evidence()) {
        takes_in(result.limits(), point, paving.unknowns())
      }
  }

  revised = paving.corrected(position, range)

  prove if is_sound_at(point, outcomes, revised) and fits(outcomes, revised.evidence()) {
    takes_in(revised.limits(), point, revised.unknowns())
  } by {
    what_fits_is_never_left_out(revised, point, outcomes)
  }

  revised
}

// Each widening of any sound paving, aimed or not, takes in what fits the other measurements.
pub fn widenings_leave_out_nothing_that_fits(
  paving: Paving,
  max_calls: Calls,
  model: fn([Range]) -> Answer,
  aim: Size?,
  point: [F64],
  outcomes: [F64],
) -> List<Widening> {
  spec unknowns = paving.unknowns()
  spec evidence = paving.evidence()
  spec is_sound = is_sound_at(point, outcomes, paving)
  require if aim is some(axis) { axis < paving.unknowns().size }
  claim result.size == evidence.size
  claim if is_sound and has_model_been_true_at(point, outcomes) {
    every withheld, widening in result {
      if fits_all_but(withheld, outcomes, evidence) { takes_in(widening.limits, point, unknowns) }
    }
  }

  widenings = paving.widenings(max_calls, model, aim)
  prove every Paving.without(_, withheld, _, _, _) returned rest {
    identical(rest.unknowns(), unknowns) and is_withheld_from(rest.evidence(), evidence, withheld)
  }

  prove every Paving.without(_, _, _, _, _) returned rest {
    every region in rest.regions() {
      keeps_answer(paving.regions(), region)
        or has_models_answer(region, unknowns)
        or region.answer is none
    }
  }

  prove every region: Region {
    if is_sound and keeps_answer(paving.regions(), region) {
      is_answer_true_at(point, outcomes, region, unknowns, evidence)
    }
  }

  prove every region: Region {
    if is_sound
        and has_model_been_true_at(point, outcomes)
        and has_models_answer(region, unknowns) {
      is_answer_true_at(point, outcomes, region, unknowns, evidence)
    }
  }

  // Each answer behind a widening came from one search or the other, so it's true as well.
  prove every Paving.without(_, _, _, _, _) returned rest {
    every region in rest.regions() {
      if is_sound and has_model_been_true_at(point, outcomes) {
        is_answer_true_at(point, outcomes, region, unknowns, evidence)
      }
    }
  }

  prove every Paving.without(_, _, _, _, _) returned rest {
    if is_sound and has_model_been_true_at(point, outcomes) {
      is_model_true_at(point, outcomes, rest)
    }
  }

  prove every other: Paving {
    if is_in_starting_ranges(point, other.unknowns())
        and fits(outcomes, other.evidence())
        and is_model_true_at(point, outcomes, other) {
      takes_in(other.limits(), point, other.unknowns())
    }
  } by {
    what_fits_is_never_left_out(other, point, outcomes)
  }

  // With its measurement withheld, each of those pavings has evidence that the outcomes fit.
  prove every Paving.without(_, withheld, _, _, _) returned rest {
    if fits_all_but(withheld, outcomes, evidence) { fits(outcomes, rest.evidence()) }
  }

  prove every Paving.without(_, withheld, _, _, _) returned rest {
    if is_sound
        and has_model_been_true_at(point, outcomes)
        and fits_all_but(withheld, outcomes, evidence) {
      takes_in(rest.limits(), point, unknowns)
    }
  }

  prove every withheld, widening in widenings {
    if is_sound
        and has_model_been_true_at(point, outcomes)
        and fits_all_but(withheld, outcomes, evidence) {
      takes_in(widening.limits, point, unknowns)
    }
  }

  widenings
}

// A tally shows trouble just when a region has some: the model wasn't asked about it, or failed on
// it, or gave it broken bounds. A region that was split is gone, so a failure on it is only among
// the paving's failed calls.
pub proof fn a_tally_hides_no_trouble(paving: Paving) {
  claim (paving.tally().not_asked > 0) == any region in paving.regions() { region.answer is none }
  claim (paving.tally().model_failed > 0)
    == any region in paving.regions() { region.answer is some(:failed(_)) }
  claim (paving.tally().bad_bounds > 0) == any region in paving.regions() {
    region.answer is some(:bounds(bounds)) and not is_usable(bounds, paving.evidence())
  }
}

// Whatever was withheld or corrected on the way, the evidence that a paving gives accounts for each
// of its verdicts. In particular, a region is excluded just when its bounds miss some of it.
pub proof fn a_paving_gives_the_evidence_that_judged_it(paving: Paving) {
  claim every region in paving.regions() {
    is_justified(region.verdict, region.answer, paving.evidence())
  }

  claim every region in paving.regions() {
    (region.verdict is :excluded(_)) == is_ruled_out(region, paving.evidence())
  }
}

proof fn a_cell_that_fits_is_kept(paving: Paving, point: [F64], outcomes: [F64], cell: List<Int>) {
  require is_grid_cell(cell, paving.unknowns()), point.size == cell.size
  require every axis in 0..point.size {
    lines = paving.unknowns()[axis].lines
    lines[cell[axis]] <= point[axis] <= lines[cell[axis] + 1]
  }

  require fits(outcomes, paving.evidence()), is_model_true_at(point, outcomes, paving)

  claim any region in paving.regions() {
    is_kept(region) and holds(region.box, cell) and is_in_box(point, region.box, paving.unknowns())
  }

  // The cell is in some region, whose bounds then meet every measurement, so it's kept.
  prove any region in paving.regions() { holds(region.box, cell) }
}

// Returns the last cell that has the value.
spec fn cell_at(value: F64, lines: [F64]) -> Int {
  claim if lines.size >= 2
      and lines[0] <= value <= lines[lines.size - 1]
      and every line in lines { line.is_finite() } {
    0 <= result < lines.size - 1 and lines[result] <= value <= lines[result + 1]
  }

  claim if lines.size >= 2 and lines[lines.size - 2] <= value { result == lines.size - 2 }

  if lines.size <= 2 { return 0 }
  if lines[lines.size - 2] <= value {
    lines.size - 2
  } else {
    cell_at(value, lines[..lines.size - 1])
  }
}
