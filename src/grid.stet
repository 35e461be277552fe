// The starting grid, and boxes of its cells. A box is held as whole numbers of cells, so that no
// rounding can leave a gap or an overlap when it's split.

import ./range { Range }

// A quantity to find. Cell i of its grid runs from lines[i] to lines[i + 1].
pub data Unknown { name: Text, lines: List<F64> }

// The cells of one unknown from start up to, but not including, end. A box has a Span for each
// unknown, and a cell of the whole grid has a position for each.
pub data Span { start: Size, end: Size } where start < end

// Whether the lines make at least one cell, and are finite and in order. Two lines may be equal,
// which is how a caller fixes an unknown at one value.
pub fn Unknown.is_valid(self) -> Bool {
  claim result == has_ordered_lines(self)

  @lines.size >= 2
    and @lines.all(line => line.is_finite())
    and every at in 1..@lines.size { @lines[at - 1] <= @lines[at] }
}

pub spec fn has_ordered_lines(unknown: Unknown) -> Bool {
  lines = unknown.lines
  lines.size >= 2 and (every line in lines { line.is_finite() }) and every i in 0..lines.size {
    every j in i..lines.size { lines[i] <= lines[j] }
  }
}

// Returns the lines that divide low to high into equal cells, or none if there's no such grid.
export fn even_lines(low: F64, high: F64, cells: Int) -> List<F64>? {
  claim (result is not none)
    == (cells >= 1 and low.is_finite() and high.is_finite() and low <= high)
  claim if result is some(lines) {
    lines.size == cells + 1 and lines[0] == low and lines[cells] == high
  }

  if cells < 1 or not low.is_finite() or not high.is_finite() or low > high { return none }

  // A huge range is scaled down, by a power of two, until no count of cells can overflow it.
  scale = if ((high - low) * F64(cells)).is_finite() { 1.0 } else { 0.5.powi(66) }
  start = low * scale
  width = high * scale - start

  var lines: List<F64> = [low]
  lines.reserve(cells)

  // Rounding could put a line of a very fine grid just past high.
  for at in 1..cells {
    lines.push(min((start + width * F64(at) / F64(cells)) / scale, high))
  }

  lines.push(high)
  lines
}

pub spec fn holds(box: [Span], cell: [Int]) -> Bool {
  cell.size == box.size
    and every axis in 0..box.size { box[axis].start <= cell[axis] < box[axis].end }
}

pub spec fn is_grid_cell(cell: [Int], unknowns: [Unknown]) -> Bool {
  cell.size == unknowns.size
    and every axis in 0..unknowns.size { 0 <= cell[axis] < unknowns[axis].lines.size - 1 }
}

pub spec fn is_on_grid(box: [Span], unknowns: [Unknown]) -> Bool {
  box.size == unknowns.size
    and every axis in 0..box.size { box[axis].end < unknowns[axis].lines.size }
}

pub spec fn is_inside(box: [Span], outer: [Span]) -> Bool {
  box.size == outer.size and every axis in 0..box.size {
    outer[axis].start <= box[axis].start and box[axis].end <= outer[axis].end
  }
}

pub spec fn are_ranges_of(ranges: [Range], box: [Span], unknowns: [Unknown]) -> Bool {
  is_on_grid(box, unknowns) and ranges.size == box.size and every axis in 0..box.size {
    identical(ranges[axis].low, unknowns[axis].lines[box[axis].start])
      and identical(ranges[axis].high, unknowns[axis].lines[box[axis].end])
  }
}

pub fn whole_box(unknowns: [Unknown]) -> List<Span> {
  proved require every unknown in unknowns { unknown.lines.size >= 2 }
  claim is_on_grid(result, unknowns)
  claim every cell: List<Int> { holds(result, cell) == is_grid_cell(cell, unknowns) }

  unknowns.map(unknown => Span { start: 0, end: unknown.lines.size - 1 })
}

// Returns the values that each unknown takes in the box.
pub fn ranges_of(box: [Span], unknowns: [Unknown]) -> List<Range> {
  proved require is_on_grid(box, unknowns)
  claim are_ranges_of(result, box, unknowns)

  List.filled_by(box.size, axis => Range {
    low: unknowns[axis].lines[box[axis].start],
    high: unknowns[axis].lines[box[axis].end],
  })
}

pub spec fn is_one_cell(box: [Span]) -> Bool {
  every span in box { span.end == span.start + 1 }
}

// Cuts a box in two across the unknown that has the most cells. Returns none for a single cell.
pub fn halves(box: [Span]) -> (List<Span>, List<Span>)? {
  claim (result is none) == is_one_cell(box)
  claim if result is some((lower, upper)) {
    every cell: List<Int> {
      holds(box, cell) == (holds(lower, cell) or holds(upper, cell))
        and not (holds(lower, cell) and holds(upper, cell))
    }
  }

  claim if result is some((lower, upper)) { is_inside(lower, box) and is_inside(upper, box) }

  axis = try box.find_max_by(span => span.end - span.start)
  Span { start, end } = box[axis]
  if end - start == 1 { return none }

  middle = start + (end - start) / 2
  var lower = copy box, upper = copy box
  lower[axis] = Span { start, end: middle }
  upper[axis] = Span { start: middle, end }
  (lower, upper)
}
