// Gives the library a model that fails as a drawn script says, and compares the library's account
// with the model's own log. The claims speak of `ask`, and can't see the model's own calls.

import ../feasible { Paving }
import ../src/evidence { Answer, Measurement }
import ../src/failures { BoundCount, FailedCall, FailedCalls, Fault }
import ../src/grid { Unknown }
import ../src/range { Range }
import ../src/summary { Tally }
import ./helpers { between, measured, speed_as_both, unit_grid }

type Position = Int where 0 <= it <= 2
type Allowance = Int where 0 <= it <= 60

// What the model does on one call. It may break a second bound, after the first.
type Move = predict | throw | too_few(Position) | too_many | spoil(Position) | spoil_two(Position)

const unknowns: List<Unknown> = [
  unit_grid("x", 6),
  Unknown { name: "y", lines: [-4.0, -0.5, 0.0, 0.0, 10.0] },
]

const readings: List<Measurement> = [
  measured("ann", 1.5, 2.5),
  measured("bo", -0.25, 20.0),
  measured("cy", 0.5, 4.5),
]

// It makes a move for each call, and predicts well once those run out.
type ScriptedModel { moves: List<Move>, calls: Size = 0, log: List<FailedCall> = [] }

fn ScriptedModel.answer(edit self, ranges: [Range]) -> Answer {
  move = @moves.get(@calls) else Move.predict
  @calls += 1

  var bounds: List<Range> = [ranges[0], ranges[1], ranges[0]]
  fault: Fault = match move {
    :predict => return :bounds(bounds)
    :throw => :threw(copy "call {@calls}".bytes)
    :too_few(size) => {
      bounds.truncate(size)
      :wrong_count(BoundCount { returned: size, wanted: 3 })
    }
    :too_many => {
      bounds.insert(0, Range { low: 1.0, high: 0.0 })
      :wrong_count(BoundCount { returned: 4, wanted: 3 })
    }
    :spoil(at) | :spoil_two(at) => {
      bounds[at].low = F64.nan()
      if move is :spoil_two(_) { bounds[2] = Range { low: 1.0, high: 0.0 } }
      :broken_bound(readings[at].name)
    }
  }

  @log.push(FailedCall { ranges, fault })
  if fault is :threw(message) { :failed(message) } else { :bounds(bounds) }
}

fn ScriptedModel.account(self) -> FailedCalls {
  threw = @log.count(call => call.fault is :threw(_))
  FailedCalls { threw, bad_bounds: @log.size - threw, first: @log.first() }
}

test "each search accounts for just the calls of its own that failed" (
  first_moves: List<Move>,
  first_calls: Allowance,
  more_moves: List<Move>,
  more_calls: Allowance,
) {
  var first = ScriptedModel { moves: first_moves }, second = ScriptedModel { moves: more_moves }
  paving = Paving.new(unknowns, readings, first_calls, ranges => first.answer(ranges))
  expect paving.failed_calls() == first.account()

  aim: Size? = each(none, 0, 1)
  rest = paving.without(each(0..3), more_calls, ranges => second.answer(ranges), aim)
  expect rest.failed_calls() == second.account()

  var third = ScriptedModel { moves: more_moves }
  sharper = rest.sharpened(aim else 0, more_calls, ranges => third.answer(ranges))
  expect sharper.failed_calls() == third.account()
}

// The rest are examples, with one unknown whose eight cells run from 0 to 8.
fn pave_short_grid(model: fn([Range]) -> Answer, max_calls: Size = 100) -> Paving {
  evidence = [measured("marks", 2.5, 3.5), measured("camera", 0.5, 7.5)]
  Paving.new([unit_grid("speed", 8)], evidence, max_calls, model)
}

fn speed_limits(paving: Paving) -> Range? { paving.limits().map(limits => limits[0].range) }
fn throwing(message: Str) -> Answer { :failed(copy message.bytes) }

fn thrown_at(speed: Range, message: Str) -> FailedCall {
  FailedCall { ranges: [speed], fault: :threw(copy message.bytes) }
}

fn model_with_no_data(_ranges: [Range]) -> Answer { throwing("no data") }

test "failed calls are counted even if the calls run out" {
  paving = pave_short_grid(model_with_no_data, 3)
  expect paving.failed_calls()
    == FailedCalls { threw: 3, first: thrown_at(between(0.0, 8.0), "no data") }
  expect paving.tally() == Tally { not_asked: 4 } and speed_limits(paving) == between(0.0, 8.0)
  expect paving.widenings(100, model_with_no_data).map(row => row.failed_calls)
    == [FailedCalls {}, FailedCalls {}]
}

test "it's calls that are counted, and not regions" {
  paving = pave_short_grid(model_with_no_data)
  expect paving.failed_calls().threw == 15 and paving.tally().model_failed == 8
  expect pave_short_grid(model_with_no_data, 0).failed_calls() == FailedCalls {}
}

test "a failed call counts even if its region's parts are all decided" {
  paving = pave_short_grid(ranges => {
    if ranges[0].high - ranges[0].low > 2.0 { throwing("too wide") } else { speed_as_both(ranges) }
  })

  expect paving.model_calls() == 9
  expect paving.failed_calls()
    == FailedCalls { threw: 3, first: thrown_at(between(0.0, 8.0), "too wide") }
  expect paving.tally().model_failed == 0 and speed_limits(paving) == between(2.0, 4.0)
}

test "the two kinds are counted apart, and the first may be of either" {
  paving = pave_short_grid(ranges => {
    if ranges[0] == between(0.0, 8.0) { return :bounds([ranges[0], between(8.0, 0.0)]) }
    if ranges[0] == between(0.0, 4.0) { throwing("too slow") } else { speed_as_both(ranges) }
  })

  first = FailedCall { ranges: [between(0.0, 8.0)], fault: :broken_bound("camera") }
  expect paving.failed_calls() == FailedCalls { threw: 1, bad_bounds: 1, first }
  expect paving.model_calls() == 7 and speed_limits(paving) == between(2.0, 4.0)
}

fn model_with_short_table(ranges: [Range]) -> Answer {
  if ranges[0] == between(7.0, 8.0) { throwing("off the table") } else { speed_as_both(ranges) }
}

test "a failure that only withholding meets belongs to that search and its row" {
  paving = pave_short_grid(model_with_short_table)
  expect paving.model_calls() == 7 and paving.failed_calls() == FailedCalls {}

  once = FailedCalls { threw: 1, first: thrown_at(between(7.0, 8.0), "off the table") }
  without_marks = paving.without(0, 100, model_with_short_table)
  expect without_marks.model_calls() == 6 and without_marks.failed_calls() == once

  without_camera = paving.without(1, 100, model_with_short_table)
  expect without_camera.model_calls() == 0 and without_camera.failed_calls() == FailedCalls {}

  expect paving.widenings(100, model_with_short_table).map(row => row.failed_calls)
    == [once, FailedCalls {}]
  expect paving.failed_calls() == FailedCalls {}
}

test "a failed answer that withholding reuses isn't counted again" {
  without_marks = pave_short_grid(model_with_short_table).without(0, 100, model_with_short_table)
  rest = without_marks.without(1, 100, model_with_short_table)
  expect rest.model_calls() == 0 and rest.failed_calls() == FailedCalls {}
  expect rest.tally().model_failed == 1
}
