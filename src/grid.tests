fn box_of(spans: List<(Size, Size)>) -> List<Span> {
  spans.map(((start, end)) => Span { start, end })
}

test "even lines begin and end exactly where they were asked to" {
  expect even_lines(10.0, 12.0, 4) == [10.0, 10.5, 11.0, 11.5, 12.0]
  expect even_lines(0.1, 0.7, 1) == [0.1, 0.7]
  expect even_lines(3.0, 3.0, 1) == [3.0, 3.0]
}

test "there are no even lines for a bad range or count" {
  expect even_lines(0.0, 1.0, each(0, -1)) is none
  expect even_lines(0.0, each(-1.0, F64.nan(), F64.infinity()), 4) is none
}

test "a range of huge numbers has even lines too" {
  most = F64.max_value()
  expect even_lines(0.0, most, 2) == [0.0, most / 2.0, most]
  expect even_lines(-most, most, 2) == [-most, 0.0, most]
}

test "even lines always make a valid grid" (a: F64, b: F64, cells: u8) {
  if even_lines(min(a, b), max(a, b), cells) is some(lines) {
    expect Unknown { name: "x", lines }.is_valid()
  }
}

// Every line here is a float exactly, at the smallest and the largest sizes too.
test "even lines are evenly spaced" (first: i16, step: u8, cells: u8) {
  unit = each(0.5.powi(1000), 1.0, 2.0.powi(1006))
  count = Int(cells) + 1
  lines = List.filled_by(count + 1, at => F64(Int(first) + at * Int(step)) * unit)
  expect even_lines(lines[0], lines[count], count) == lines
}

test "a grid may be finer than its floats" {
  lines = even_lines(1.0, 1.0.nextafter(2.0), 100) else panic("the range is a good one")
  expect Unknown { name: "x", lines }.is_valid()
}

test "lines that are too few, out of order or not finite are invalid" {
  bad: List<List<F64>> = [[], [1.0], [1.0, 3.0, 2.0], [0.0, F64.infinity()], [0.0, F64.nan(), 1.0]]
  for lines in bad { expect not Unknown { name: "x", lines }.is_valid() }
}

test "a box is cut across its longest side" {
  expect halves(box_of([(0, 2), (4, 9)])) == (box_of([(0, 2), (4, 6)]), box_of([(0, 2), (6, 9)]))
  expect halves(box_of([(3, 4), (7, 8)])) is none
}

test "a box's ranges run between its grid lines" {
  unknowns = [Unknown { name: "x", lines: [1.0, 2.0, 4.0, 8.0] }]
  expect ranges_of(whole_box(unknowns), unknowns) == [Range { low: 1.0, high: 8.0 }]
  expect ranges_of(box_of([(1, 2)]), unknowns) == [Range { low: 2.0, high: 4.0 }]
}
