// Gives the library a model that fails as a drawn script says, and compares the library's account
// with the model's own log. The claims speak of `ask`, and can't see the model's own calls.

import ../feasible { Paving }
import ../src/evidence { Answer, Measurement }
import ../src/failures { BoundCount, FailedCall, FailedCalls, Fault }
import ../src/grid { Unknown }
import ../src/range { Range }

type Position = Int where 0 <= it <= 2
type Allowance = Int where 0 <= it <= 60

// What the model does on one call. It may break a second bound, after the first.
type Move = predict | throw | too_few(Position) | too_many | spoil(Position) | spoil_two(Position)

const unknowns: List<Unknown> = [
  Unknown { name: "x", lines: List.filled_by(7, at => F64(at)) },
  Unknown { name: "y", lines: [-4.0, -0.5, 0.0, 0.0, 10.0] },
]

const readings: List<Measurement> = [
  Measurement { name: "ann", range: Range { low: 1.5, high: 2.5 } },
  Measurement { name: "bo", range: Range { low: -0.25, high: 20.0 } },
  Measurement { name: "cy", range: Range { low: 0.5, high: 4.5 } },
]

// It makes a move for each call, and predicts well once those run out.
type ScriptedModel { moves: List<Move>, calls: Size = 0, log: List<FailedCall> = [] }

fn ScriptedModel.answer(edit self, ranges: [Range]) -> Answer {
  move = @moves.get(@calls) else Move.predict
  @calls += 1

  var bounds: List<Range> = [ranges[0], ranges[1], ranges[0]]
  fault: Fault = match move {
    :predict => return :bounds(bounds)
    :throw => :threw(copy "call {@calls}".bytes)
    :too_few(size) => {
      bounds.truncate(size)
      :wrong_count(BoundCount { returned: size, wanted: 3 })
    }
    :too_many => {
      bounds.insert(0, Range { low: 1.0, high: 0.0 })
      :wrong_count(BoundCount { returned: 4, wanted: 3 })
    }
    :spoil(at) | :spoil_two(at) => {
      bounds[at].low = F64.nan()
      if move is :spoil_two(_) { bounds[2] = Range { low: 1.0, high: 0.0 } }
      :broken_bound(readings[at].name)
    }
  }

  @log.push(FailedCall { ranges, fault })
  if fault is :threw(message) { :failed(message) } else { :bounds(bounds) }
}

fn ScriptedModel.account(self) -> FailedCalls {
  threw = @log.count(call => call.fault is :threw(_))
  FailedCalls { threw, bad_bounds: @log.size - threw, first: @log.first() }
}

test "each search accounts for just the calls of its own that failed" (
  first_moves: List<Move>,
  first_calls: Allowance,
  more_moves: List<Move>,
  more_calls: Allowance,
) {
  var first = ScriptedModel { moves: first_moves }, second = ScriptedModel { moves: more_moves }
  paving = Paving.new(unknowns, readings, first_calls, ranges => first.answer(ranges))
  expect paving.failed_calls() == first.account()

  rest = paving.without(each(0..3), more_calls, ranges => second.answer(ranges))
  expect rest.failed_calls() == second.account()
}
