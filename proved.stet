// What an expert is promised, beyond the claims on each call in feasible.stet. The first promises
// are that nothing that fits is left out, and speak of real values, in the terms of
// src/points.stet. The last two are that a paving's tally and evidence are true of its regions.

part proofs/lemmas

import ./feasible { Paving, Widening }
import ./src/evidence { Answer, Measurement, is_justified, is_usable, is_withheld_from }
import ./src/failures { Calls }
import ./src/grid { Unknown, holds, is_grid_cell }
import ./src/points {
  fits, fits_all_but, has_model_been_true_at, is_answer_true_at, is_in_box, is_in_starting_ranges,
  is_model_true_at, is_sound_at, takes_in,
}
import ./src/problem { is_good_problem }
import ./src/range { Range }
import ./src/regions { Region, is_kept, is_ruled_out, keeps_answer }
import ./src/search { has_models_answer }
import ./src/summary { Limit }

// Take any values of the unknowns whose true outcomes fit every measurement. They're inside the
// limits, however little the model says and wherever it fails, so long as it doesn't lie. And where
// a flag isn't set, it was the evidence that set the limit: nothing at that end of the grid fits.
pub proof fn what_fits_is_never_left_out(paving: Paving, point: [F64], outcomes: [F64]) {
  claim if is_sound_at(point, outcomes, paving) and fits(outcomes, paving.evidence()) {
    takes_in(paving.limits(), point, paving.unknowns())
  } by {
    the_cells_at_a_point_are_kept(paving, point, outcomes)
  }
}

// A sharpened paving is as sound as the one before, so this holds for any series of searches.
pub fn sharpening_leaves_out_nothing_that_fits(
  paving: Paving,
  axis: Size,
  max_calls: Calls,
  model: fn([Range]) -> Answer,
  point: [F64],
  outcomes: [F64],
) -> Paving {
  require axis < paving.unknowns().size
  claim if is_sound_at(point, outcomes, paving) and has_model_been_true_at(point, outcomes) {
    is_sound_at(point, outcomes, result)
      and if fits(outcomes, paving.evidence()) {
        takes_in(result.limits(), point, paving.unknowns())
      }
  }

  sharper = paving.sharpened(axis, max_calls, model)
  prove if is_sound_at(point, outcomes, paving) and has_model_been_true_at(point, outcomes) {
    is_sound_at(point, outcomes, sharper)
  }

  proof what_fits_is_never_left_out(sharper, point, outcomes)
  sharper
}

// So is one with a measurement withheld, whether or not that was aimed.
pub fn withholding_leaves_out_nothing_that_fits(
  paving: Paving,
  withheld: Size,
  max_calls: Calls,
  model: fn([Range]) -> Answer,
  aim: Size?,
  point: [F64],
  outcomes: [F64],
) -> Paving {
  require withheld < paving.evidence().size
  require if aim is some(axis) { axis < paving.unknowns().size }
  claim if is_sound_at(point, outcomes, paving) and has_model_been_true_at(point, outcomes) {
    is_sound_at(point, outcomes, result)
      and if fits_all_but(withheld, outcomes, paving.evidence()) {
        takes_in(result.limits(), point, paving.unknowns())
      }
  }

  rest = paving.without(withheld, max_calls, model, aim)
  prove if is_sound_at(point, outcomes, paving) and has_model_been_true_at(point, outcomes) {
    is_sound_at(point, outcomes, rest)
  }

  proof what_fits_is_never_left_out(rest, point, outcomes)
  rest
}

// So is a corrected one, whatever the new range. A value that didn't fit before, and was excluded
// for that, is inside the limits again if it fits the corrected evidence.
pub fn correcting_leaves_out_nothing_that_fits(
  paving: Paving,
  position: Size,
  range: Range,
  point: [F64],
  outcomes: [F64],
) -> Paving {
  require position < paving.evidence().size
  claim succeeds == range.is_valid()
  claim if succeeds and is_sound_at(point, outcomes, paving) {
    is_sound_at(point, outcomes, result)
      and if range.has(outcomes[position]) and fits_all_but(position, outcomes, paving.evidence()) {
        takes_in(result.limits(), point, paving.unknowns())
      }
  }

  revised = paving.corrected(position, range)
  proof what_fits_is_never_left_out(revised, point, outcomes)
  revised
}

// Each widening of any sound paving, aimed or not, takes in what fits the other measurements.
pub fn widenings_leave_out_nothing_that_fits(
  paving: Paving,
  max_calls: Calls,
  model: fn([Range]) -> Answer,
  aim: Size?,
  point: [F64],
  outcomes: [F64],
) -> List<Widening> {
  spec unknowns = paving.unknowns()
  spec evidence = paving.evidence()
  spec is_sound = is_sound_at(point, outcomes, paving)
  require if aim is some(axis) { axis < paving.unknowns().size }
  claim result.size == evidence.size
  claim if is_sound and has_model_been_true_at(point, outcomes) {
    every withheld, widening in result {
      if fits_all_but(withheld, outcomes, evidence) { takes_in(widening.limits, point, unknowns) }
    }
  }

  widenings = paving.widenings(max_calls, model, aim)
  spec is_trusted = is_sound and has_model_been_true_at(point, outcomes)

  // Behind each row is a paving on the same grid, with that row's measurement withheld.
  prove every Paving.without(_, withheld, _, _, _) returned rest {
    identical(rest.unknowns(), unknowns) and is_withheld_from(rest.evidence(), evidence, withheld)
  }

  // Any answer in those pavings is either an earlier one or a new one from the model.
  prove every Paving.without(_, _, _, _, _) returned rest {
    every region in rest.regions() {
      keeps_answer(paving.regions(), region)
        or has_models_answer(region, unknowns)
        or region.answer is none
    }
  }

  // Answers of both kinds are true at the point.
  prove every region: Region {
    if is_trusted
        and (keeps_answer(paving.regions(), region) or has_models_answer(region, unknowns)) {
      is_answer_true_at(point, outcomes, region, unknowns, evidence)
    }
  }

  // So each of those pavings is sound.
  prove every Paving.without(_, _, _, _, _) returned rest {
    if is_trusted { is_sound_at(point, outcomes, rest) }
  }

  // With its measurement withheld, each has evidence that the outcomes fit.
  prove every Paving.without(_, withheld, _, _, _) returned rest {
    if fits_all_but(withheld, outcomes, evidence) { fits(outcomes, rest.evidence()) }
  }

  // The first promise is needed for all pavings at once, since those behind the rows have no names.
  prove every other: Paving {
    if is_sound_at(point, outcomes, other) and fits(outcomes, other.evidence()) {
      takes_in(other.limits(), point, other.unknowns())
    }
  } by {
    what_fits_is_never_left_out(other, point, outcomes)
  }

  // So each takes in the point, and its row has its very limits.
  prove every Paving.without(_, withheld, _, _, _) returned rest {
    if is_trusted and fits_all_but(withheld, outcomes, evidence) {
      takes_in(rest.limits(), point, unknowns)
    }
  }

  widenings
}

// So nothing is left out of the whole table that a court sees, from the caller's own problem and
// with any allowances. Each widening takes in whatever fits the measurements other than its own.
pub fn the_table_leaves_out_nothing_that_fits(
  unknowns: [Unknown],
  evidence: [Measurement],
  first_calls: Calls,
  more_calls: Calls,
  model: fn([Range]) -> Answer,
  point: [F64],
  outcomes: [F64],
) -> (List<Limit>?, List<Widening>) {
  claim succeeds == is_good_problem(unknowns, evidence)
  claim if succeeds { result.1.size == evidence.size }
  claim if succeeds
      and is_in_starting_ranges(point, unknowns)
      and has_model_been_true_at(point, outcomes) {
    if fits(outcomes, evidence) { takes_in(result.0, point, unknowns) }
  }

  claim if succeeds
      and is_in_starting_ranges(point, unknowns)
      and has_model_been_true_at(point, outcomes) {
    every withheld, widening in result.1 {
      if fits_all_but(withheld, outcomes, evidence) { takes_in(widening.limits, point, unknowns) }
    }
  }

  paving = Paving.new(unknowns, evidence, first_calls, model)
  prove if is_in_starting_ranges(point, unknowns)
      and outcomes.size == evidence.size
      and has_model_been_true_at(point, outcomes) {
    is_sound_at(point, outcomes, paving)
  }

  proof what_fits_is_never_left_out(paving, point, outcomes)
  (
    paving.limits(),
    widenings_leave_out_nothing_that_fits(paving, more_calls, model, none, point, outcomes),
  )
}

// A tally shows trouble just when a region has some: the model wasn't asked about it, or failed on
// it, or gave it broken bounds. A region that was split is gone, so a failure on it is only among
// the paving's failed calls.
pub proof fn a_tally_hides_no_trouble(paving: Paving) {
  claim (paving.tally().not_asked > 0) == any region in paving.regions() { region.answer is none }
  claim (paving.tally().model_failed > 0)
    == any region in paving.regions() { region.answer is some(:failed(_)) }
  claim (paving.tally().bad_bounds > 0) == any region in paving.regions() {
    region.answer is some(:bounds(bounds)) and not is_usable(bounds, paving.evidence())
  }
}

// Whatever was withheld or corrected on the way, the evidence that a paving gives accounts for each
// of its verdicts. In particular, a region is excluded just when its bounds miss some of it.
pub proof fn a_paving_gives_the_evidence_that_judged_it(paving: Paving) {
  claim every region in paving.regions() {
    is_justified(region.verdict, region.answer, paving.evidence())
  }

  claim every region in paving.regions() {
    (region.verdict is :excluded(_)) == is_ruled_out(region, paving.evidence())
  }
}
