// Compares the library with a plain version that looks at every cell, and never splits anything.

import ../feasible { Paving, Widening }
import ../src/evidence { Answer, Measurement }
import ../src/grid { Unknown }
import ../src/range { Range }
import ../src/summary { Limit }
import ./helpers { measured, unit_grid }

type Cells = Int where 1 <= it <= 9
type Reading = Int where -9 <= it <= 20
type Spread = Int where 0 <= it <= 20
type Allowance = Int where 0 <= it <= 200

// A grid of whole numbers, x by y. The measurements are of x + y, x - y and x * y.
data Case {
  width: Cells,
  height: Cells,
  readings: [(Reading, Spread); 3],
  fails_at: (Cells, Cells)?,
}

fn Case.unknowns(self) -> List<Unknown> { [unit_grid("x", @width), unit_grid("y", @height)] }

fn Case.evidence(self) -> List<Measurement> {
  List.filled_by(3, at => {
    (low, spread) = @readings[at]
    measured("reading {at}", F64(low), F64(low + spread))
  })
}

fn Case.predict(self, ranges: [Range]) -> Answer {
  x = ranges[0]
  y = ranges[1]
  if @fails_at is some((bad_x, bad_y))
      and x.low <= F64(bad_x) <= x.high
      and y.low <= F64(bad_y) <= y.high {
    return :failed([])
  }

  :bounds([
    Range { low: x.low + y.low, high: x.high + y.high },
    Range { low: x.low - y.high, high: x.high - y.low },
    Range { low: x.low * y.low, high: x.high * y.high },
  ])
}

fn Case.pave(self, max_calls: Size) -> Paving {
  Paving.new(@unknowns(), @evidence(), max_calls, ranges => @predict(ranges))
}

type Kind = consistent | excluded | undecided

fn Case.plain_kind(self, x: Int, y: Int, withheld: Int?) -> Kind {
  cell = [Range { low: F64(x), high: F64(x + 1) }, Range { low: F64(y), high: F64(y + 1) }]
  :bounds(bounds) = @predict(cell) else return :undecided
  var kind = Kind.consistent
  for at, (low, spread) in @readings {
    if at == withheld { continue }
    if bounds[at].high < F64(low) or bounds[at].low > F64(low + spread) { return :excluded }
    if bounds[at].low < F64(low) or bounds[at].high > F64(low + spread) { kind = :undecided }
  }

  kind
}

fn Case.plain_limits(self, withheld: Int?) -> List<Limit>? {
  var xs = List<Int>(), ys = List<Int>()
  for x in 0..@width {
    for y in 0..@height {
      if @plain_kind(x, y, withheld) == :excluded { continue }
      xs.push(x)
      ys.push(y)
    }
  }

  [try plain_limit(xs, @width), try plain_limit(ys, @height)]
}

fn plain_limit(kept: [Int], cells: Int) -> Limit? {
  Limit {
    range: Range { low: F64(try kept.min()), high: F64((try kept.max()) + 1) },
    reaches_grid_low: kept.has(0),
    reaches_grid_high: kept.has(cells - 1),
    is_low_settled: true,
    is_high_settled: true,
  }
}

// Returns the kind of each region that has the cell.
fn kinds_at(paving: Paving, x: Int, y: Int) -> List<Kind> {
  around = paving.regions().filter(
    region => region.box[0].start <= x < region.box[0].end
      and region.box[1].start <= y < region.box[1].end
  )
  around.map(region => match region.verdict {
    :consistent => Kind.consistent
    :excluded(_) => Kind.excluded
    :undecided(_) => Kind.undecided
  })
}

test "with calls to spare, every cell has the plain version's verdict" (case: Case) {
  withheld: Int? = each(none, 0, 1, 2)
  var paving = case.pave(1000)
  if withheld is some(at) {
    paving = paving.without(at, 1000, ranges => case.predict(ranges))
  }

  for x in 0..case.width {
    for y in 0..case.height {
      expect kinds_at(paving, x, y) == [case.plain_kind(x, y, withheld)]
    }
  }
}

test "with calls to spare, all the limits are the plain version's" (case: Case) {
  paving = case.pave(1000)
  expect paving.limits() == case.plain_limits(none)

  widenings = paving.widenings(1000, ranges => case.predict(ranges))
  expect widenings.map(widening => widening.limits)
    == List.filled_by(3, at => case.plain_limits(at))
}

test "with few calls, a cell has the plain verdict or is undecided" (case: Case, calls: Spread) {
  paving = case.pave(calls)
  for x in 0..case.width {
    for y in 0..case.height {
      kinds = kinds_at(paving, x, y)
      expect kinds == [case.plain_kind(x, y, none)] or kinds == [Kind.undecided]
    }
  }
}

test "corrections and then sharpening end where starting again would" (
  case: Case,
  first_calls: Allowance,
  readings: [(Reading, Spread); 3],
) {
  var paving = case.pave(each(first_calls, 1000)), revised = case
  for at, reading in readings {
    revised.readings[at] = reading
    paving = paving.corrected(at, revised.evidence()[at].range)
    for x in 0..case.width {
      for y in 0..case.height {
        kinds = kinds_at(paving, x, y)
        expect kinds == [revised.plain_kind(x, y, none)] or kinds == [Kind.undecided]
      }
    }

    for axis in 0..2 {
      paving = paving.sharpened(axis, 1000, ranges => case.predict(ranges))
    }

    expect paving.limits() == revised.plain_limits(none)
  }
}

// The claims count the calls of `ask`, and can't see the model's own. These tests watch those.
data Call { ranges: List<Range>, answer: Answer }

// Each answer differs from all the others, so that it can't be taken for another call's.
fn Case.predict_and_log(self, ranges: [Range], edit log: List<Call>) -> Answer {
  answer: Answer = match @predict(ranges) {
    :bounds(bounds) => :bounds(bounds.map(bound => {
      Range { low: bound.low, high: bound.high + F64(log.size) / 1024.0 }
    }))
    :failed(_) => :failed(copy "call {log.size}".bytes)
  }

  log.push(Call { ranges, answer })
  answer
}

fn has_only_logged_answers(paving: Paving, log: [Call]) -> Bool {
  paving.regions().all(region => {
    answer = region.answer else return true
    ranges = region.box.map(span => Range { low: F64(span.start), high: F64(span.end) })
    log.has(Call { ranges, answer })
  })
}

test "the model itself sees the calls that are counted, and gives the answers that are kept" (
  case: Case,
  first_calls: Allowance,
  more_calls: Allowance,
) {
  var log = List<Call>()
  paving = Paving.new(case.unknowns(), case.evidence(), first_calls, ranges => {
    case.predict_and_log(ranges, edit log)
  })

  expect log.size == paving.model_calls() and log.size <= first_calls
  expect has_only_logged_answers(paving, log)

  rest = paving.without(each(0..3), more_calls, ranges => case.predict_and_log(ranges, edit log))
  expect log.size == paving.model_calls() + rest.model_calls() and rest.model_calls() <= more_calls
  expect has_only_logged_answers(rest, log)
}

test "with any allowances, widenings makes just the calls and the rows that without does" (
  case: Case,
  first_calls: Allowance,
  more_calls: Allowance,
) {
  aim: Size? = each(none, 0, 1)
  paving = case.pave(first_calls)
  var calls = 0
  widenings = paving.widenings(more_calls, ranges => {
    calls += 1
    case.predict(ranges)
  }, aim)

  rests =
    List.filled_by(3, at => paving.without(at, more_calls, ranges => case.predict(ranges), aim))
  expect widenings == rests.map(rest => Widening {
    limits: rest.limits(),
    tally: rest.tally(),
    failed_calls: rest.failed_calls(),
  })

  expect calls == rests.sum(rest => rest.model_calls()) and calls <= 3 * more_calls
}
