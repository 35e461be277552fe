// What an expert relies on, stated in real values and not in cells or verdicts.

import ./feasible { Paving }
import ./src/evidence { is_usable }
import ./src/grid { Span, Unknown, holds, is_grid_cell }
import ./src/search { is_kept }

spec fn is_in_starting_ranges(point: [F64], unknowns: [Unknown]) -> Bool {
  point.size == unknowns.size and every axis in 0..point.size {
    lines = unknowns[axis].lines
    lines.size >= 2 and lines[0] <= point[axis] <= lines[lines.size - 1]
  }
}

spec fn is_in_box(point: [F64], box: [Span], unknowns: [Unknown]) -> Bool {
  every axis in 0..point.size {
    lines = unknowns[axis].lines
    lines[box[axis].start] <= point[axis] <= lines[box[axis].end]
  }
}

// Whether the usable bounds that the model gave for the regions around a point hold its true
// outcomes.
spec fn is_model_true_at(point: [F64], outcomes: [F64], paving: Paving) -> Bool {
  every region in paving.regions() {
    if is_in_box(point, region.box, paving.unknowns())
        and region.answer is some(:bounds(bounds))
        and is_usable(bounds, paving.evidence()) {
      every at in 0..outcomes.size { bounds[at].has(outcomes[at]) }
    }
  }
}

// Take any values of the unknowns whose true outcomes fit every measurement. They're inside the
// limits, however little the model says and wherever it fails, so long as it doesn't lie.
pub proof fn what_fits_is_never_left_out(paving: Paving, point: [F64], outcomes: [F64]) {
  require is_in_starting_ranges(point, paving.unknowns())
  require outcomes.size == paving.evidence().size
  require every at in 0..outcomes.size { paving.evidence()[at].range.has(outcomes[at]) }
  require is_model_true_at(point, outcomes, paving)

  claim paving.limits() is some(limits)
    and limits.size == point.size
    and every axis in 0..point.size { limits[axis].range.has(point[axis]) }

  // Where a flag isn't set, it was the evidence that set the limit: nothing at that end fits.
  claim paving.limits() is some(limits) and every axis in 0..point.size {
    lines = paving.unknowns()[axis].lines
    (if point[axis] == lines[0] { limits[axis].reaches_grid_low })
      and (if point[axis] == lines[lines.size - 1] { limits[axis].reaches_grid_high })
  }

  // A point on a grid line is in the cells on both sides, and equal lines put it in even more.
  unknowns = paving.unknowns()
  last = range_list(0, point.size).map(axis => cell_at(point[axis], unknowns[axis].lines))
  first = range_list(0, point.size).map(axis => {
    if point[axis] == unknowns[axis].lines[0] { 0 } else { last[axis] }
  })

  a_cell_that_fits_is_kept(paving, point, outcomes, first)
  a_cell_that_fits_is_kept(paving, point, outcomes, last)
}

proof fn a_cell_that_fits_is_kept(paving: Paving, point: [F64], outcomes: [F64], cell: List<Int>) {
  require is_grid_cell(cell, paving.unknowns()), point.size == cell.size
  require every axis in 0..point.size {
    lines = paving.unknowns()[axis].lines
    lines[cell[axis]] <= point[axis] <= lines[cell[axis] + 1]
  }

  require outcomes.size == paving.evidence().size
  require every at in 0..outcomes.size { paving.evidence()[at].range.has(outcomes[at]) }
  require is_model_true_at(point, outcomes, paving)

  claim any region in paving.regions() {
    is_kept(region) and holds(region.box, cell) and is_in_box(point, region.box, paving.unknowns())
  }

  // The cell is in some region, whose bounds then meet every measurement, so it's kept.
  prove any region in paving.regions() { holds(region.box, cell) }
  prove every region in paving.regions() {
    if holds(region.box, cell) { is_in_box(point, region.box, paving.unknowns()) }
  }

  prove every region in paving.regions() {
    if holds(region.box, cell) { region.verdict is not :excluded(_) }
  }
}

// A tally shows trouble just when there is some: a region that the model wasn't asked about, or
// where it failed or gave broken bounds.
pub proof fn a_tally_hides_no_trouble(paving: Paving) {
  claim (paving.tally().not_asked > 0) == any region in paving.regions() { region.answer is none }
  claim (paving.tally().model_failed > 0)
    == any region in paving.regions() { region.answer is some(:failed(_)) }
  claim (paving.tally().bad_bounds > 0) == any region in paving.regions() {
    region.answer is some(:bounds(bounds)) and not is_usable(bounds, paving.evidence())
  }
}

// Returns the last cell that has the value.
spec fn cell_at(value: F64, lines: [F64]) -> Int {
  claim if lines.size >= 2
      and lines[0] <= value <= lines[lines.size - 1]
      and every line in lines { line.is_finite() } {
    0 <= result < lines.size - 1 and lines[result] <= value <= lines[result + 1]
  }

  claim if lines.size >= 2 and lines[lines.size - 2] <= value { result == lines.size - 2 }

  if lines.size <= 2 { return 0 }
  if lines[lines.size - 2] <= value {
    lines.size - 2
  } else {
    cell_at(value, lines[..lines.size - 1])
  }
}
