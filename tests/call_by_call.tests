// Compares aimed searches with a plain version, which looks at every region before each call. It
// follows "The order of a search" in NOTES.md. Each test runs a drawn series of searches, each on
// the last one's paving, which may be corrected first.

import ../feasible { Paving }
import ../src/evidence { Answer }
import ../src/range { Range }
import ./helpers { measured, unit_grid }

type Cells = Int where 1 <= it <= 9
type Reading = Int where -2 <= it <= 8
type Spread = Int where 0 <= it <= 12
type Allowance = Int where 0 <= it <= 40
type Position = Int where 0 <= it <= 2

// A grid of whole numbers, x by y by z. The measurements are of x + y, x - y and z + x.
data Case { cells: [Cells; 3], readings: [(Reading, Spread); 3], fails_at: Cells? }

data Correction { at: Position, low: Reading, spread: Spread }

// With no measurement to withhold, it's a sharpening. Any correction comes before the search.
data Step { correction: Correction?, withheld: Position?, axis: Position, max_calls: Allowance }

fn Case.predict(self, ranges: [Range]) -> Answer {
  (x, y, z) = (ranges[0], ranges[1], ranges[2])
  if @fails_at is some(bad) and y.low <= F64(bad) <= y.high { return :failed([]) }

  :bounds([
    Range { low: x.low + y.low, high: x.high + y.high },
    Range { low: x.low - y.high, high: x.high - y.low },
    Range { low: z.low + x.low, high: z.high + x.high },
  ])
}

fn Case.pave(self, max_calls: Size) -> Paving {
  unknowns = List.filled_by(3, axis => unit_grid("unknown {axis}", @cells[axis]))
  evidence = List.filled_by(3, at => {
    (low, spread) = @readings[at]
    measured("reading {at}", F64(low), F64(low + spread))
  })

  Paving.new(unknowns, evidence, max_calls, ranges => @predict(ranges))
}

fn Case.sharpen(self, paving: Paving, axis: Size, max_calls: Size) -> Paving {
  paving.sharpened(axis, max_calls, ranges => @predict(ranges))
}

type State = waiting | left_alone | kept | excluded

data Piece { ranges: List<Range>, state: State }

fn pieces_of(paving: Paving) -> List<Piece> {
  paving.regions().map(region => Piece {
    ranges: region.box.map(span => Range { low: F64(span.start), high: F64(span.end) }),
    state: match region.verdict {
      :undecided(:not_asked) => :waiting
      :excluded(_) => :excluded
      else => :kept
    },
  })
}

data Plain { case: Case, pieces: List<Piece>, withheld: List<Int> = [] }

// Judges the ranges, and adds them or their halves to the pieces.
fn Plain.place(edit self, ranges: [Range]) {
  var is_inside = false
  if @case.predict(ranges) is :bounds(bounds) {
    is_inside = true
    for at, (low, spread) in @case.readings {
      if @withheld.has(at) { continue }
      if bounds[at].high < F64(low) or bounds[at].low > F64(low + spread) {
        @pieces.push(Piece { ranges, state: :excluded })
        return
      }

      if bounds[at].low < F64(low) or bounds[at].high > F64(low + spread) { is_inside = false }
    }
  }

  widths = ranges.map(range => range.high - range.low)
  widest = max(widths[0], max(widths[1], widths[2]))
  if is_inside or widest == 1.0 {
    @pieces.push(Piece { ranges, state: :kept })
    return
  }

  axis = widths.find(widest) else panic("one is the widest")
  var lower = copy ranges, upper = copy ranges
  lower[axis].high = ranges[axis].low + (widest / 2.0).floor()
  upper[axis].low = lower[axis].high
  @pieces.push(Piece { ranges: lower, state: :waiting })
  @pieces.push(Piece { ranges: upper, state: :waiting })
}

fn Plain.withhold(edit self, at: Int) {
  @withheld.push(at)
  for piece in replace(edit @pieces, []) {
    if piece.state is :waiting {
      @pieces.push(Piece { ..piece, state: :left_alone })
    } else {
      @place(piece.ranges)
    }
  }
}

fn Plain.correct(edit self, correction: Correction) {
  @case.readings[correction.at] = (correction.low, correction.spread)
  @withheld.retain(at => at != correction.at)
  for piece in replace(edit @pieces, []) {
    if piece.state is :waiting { @pieces.push(piece) } else { @place(piece.ranges) }
  }
}

fn Plain.holders(self, axis: Int, is_low: Bool) -> List<Piece> {
  kept = @pieces.filter(piece => piece.state is not :excluded)
  outermost = kept.min_by(piece => depth(piece.ranges[axis], is_low)) else return []
  kept.filter(piece => depth(piece.ranges[axis], is_low) == depth(outermost.ranges[axis], is_low))
}

fn depth(range: Range, is_low: Bool) -> F64 {
  if is_low { range.low } else { -range.high }
}

fn Plain.is_settled(self, axis: Int, is_low: Bool) -> Bool {
  @holders(axis, is_low).any(piece => piece.state is :kept)
}

fn Plain.choices(self, axis: Int, is_low: Bool) -> List<Piece> {
  if @is_settled(axis, is_low) { return [] }
  @holders(axis, is_low).filter(piece => piece.state is :waiting)
}

fn size_of(ranges: [Range]) -> F64 { ranges.sum(range => range.high - range.low) }

// Expects each call to be one that the rules allow on its turn, and none to be missing.
fn Plain.follow(edit self, calls: [List<Range>], step: Step) {
  var is_low = true
  for ranges in calls {
    if @choices(step.axis, is_low).is_empty() { is_low = not is_low }
    choices = @choices(step.axis, is_low)
    expect choices.any(piece => piece.ranges == ranges)
    expect choices.all(piece => size_of(piece.ranges) >= size_of(ranges))

    @pieces.retain(piece => piece.ranges != ranges)
    @place(ranges)
    is_low = not is_low
  }

  expect calls.size <= step.max_calls
  if calls.size < step.max_calls {
    expect @choices(step.axis, true).is_empty() and @choices(step.axis, false).is_empty()
  }

  for edit piece in @pieces {
    if piece.state is :left_alone { piece.state = :waiting }
  }
}

fn Plain.expect_same(self, paving: Paving) {
  pieces = pieces_of(paving)
  expect pieces.size == @pieces.size and @pieces.all(piece => pieces.has(piece))
  for axis, limit in paving.limits() else [] {
    expect limit.is_low_settled == @is_settled(axis, true)
    expect limit.is_high_settled == @is_settled(axis, false)
  }
}

fn Case.predict_and_log(self, ranges: [Range], edit log: List<List<Range>>) -> Answer {
  log.push(ranges)
  @predict(ranges)
}

test "each call is one that the rules allow, and the regions and their ends follow" (
  case: Case,
  first_calls: Allowance,
  steps: [Step; 4],
) {
  var paving = case.pave(each(0, first_calls))
  var plain = Plain { case, pieces: pieces_of(paving) }
  for step in steps {
    if step.correction is some(correction) {
      Correction { at, low, spread } = correction
      paving = paving.corrected(at, Range { low: F64(low), high: F64(low + spread) })
      plain.correct(correction)
      plain.expect_same(paving)
    }

    var calls = List<List<Range>>()
    if step.withheld is some(at) {
      plain.withhold(at)
      paving = paving.without(
        at,
        step.max_calls,
        ranges => case.predict_and_log(ranges, edit calls),
        step.axis,
      )
    } else {
      paving = paving.sharpened(
        step.axis,
        step.max_calls,
        ranges => case.predict_and_log(ranges, edit calls),
      )
    }

    plain.follow(calls, step)
    expect paving.model_calls() == calls.size
    plain.expect_same(paving)
  }
}

test "with calls to spare, an aimed search ends at the limits of an ordinary one" (
  case: Case,
  first_calls: Allowance,
  axis: Position,
) {
  whole = case.pave(10_000)
  sharper = case.sharpen(case.pave(first_calls), axis, 10_000)
  expect sharper.limits().map(limits => limits[axis]) == whole.limits().map(limits => limits[axis])

  aimed = sharper.widenings(10_000, ranges => case.predict(ranges), axis)
  for at, row in whole.widenings(10_000, ranges => case.predict(ranges)) {
    expect aimed[at].limits.map(limits => limits[axis]) == row.limits.map(limits => limits[axis])
  }
}

test "stopping after an even number of calls, and going on, loses nothing" (
  case: Case,
  axis: Position,
  pairs: Spread,
  more_calls: Allowance,
) {
  begun = case.sharpen(case.pave(0), axis, 2 * pairs)
  at_once = case.sharpen(case.pave(0), axis, 2 * pairs + more_calls)
  expect case.sharpen(begun, axis, more_calls).regions() == at_once.regions()
}
