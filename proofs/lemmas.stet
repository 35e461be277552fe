// The lemmas behind the promises in proved.stet.

part of proved

// The limits hold the point's cells, and their flags see those at the grid's ends.
proof fn the_cells_at_a_point_are_kept(paving: Paving, point: [F64], outcomes: [F64]) {
  require is_sound_at(point, outcomes, paving), fits(outcomes, paving.evidence())

  claim takes_in(paving.limits(), point, paving.unknowns())

  // A point on a grid line is in the cells on both sides, and equal lines put it in even more.
  unknowns = paving.unknowns()
  last = range_list(0, point.size).map(axis => cell_at(point[axis], unknowns[axis].lines))
  first = range_list(0, point.size).map(axis => {
    if point[axis] == unknowns[axis].lines[0] { 0 } else { last[axis] }
  })

  a_cell_that_fits_is_kept(paving, point, outcomes, first)
  a_cell_that_fits_is_kept(paving, point, outcomes, last)
}

proof fn a_cell_that_fits_is_kept(paving: Paving, point: [F64], outcomes: [F64], cell: List<Int>) {
  require is_grid_cell(cell, paving.unknowns()), point.size == cell.size
  require every axis in 0..point.size {
    lines = paving.unknowns()[axis].lines
    lines[cell[axis]] <= point[axis] <= lines[cell[axis] + 1]
  }

  require fits(outcomes, paving.evidence()), is_model_true_at(point, outcomes, paving)

  claim any region in paving.regions() {
    is_kept(region) and holds(region.box, cell) and is_in_box(point, region.box, paving.unknowns())
  }

  // The cell is in some region, whose bounds then meet every measurement, so it's kept.
  prove any region in paving.regions() { holds(region.box, cell) }
}

// Returns the last cell that has the value.
spec fn cell_at(value: F64, lines: [F64]) -> Int {
  claim if lines.size >= 2
      and lines[0] <= value <= lines[lines.size - 1]
      and every line in lines { line.is_finite() } {
    0 <= result < lines.size - 1 and lines[result] <= value <= lines[result + 1]
  }

  claim if lines.size >= 2 and lines[lines.size - 2] <= value { result == lines.size - 2 }

  if lines.size <= 2 { return 0 }
  if lines[lines.size - 2] <= value {
    lines.size - 2
  } else {
    cell_at(value, lines[..lines.size - 1])
  }
}
