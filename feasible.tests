import ./tests/helpers { direct_model, measured, speed_as_both, unit_grid }

fn pave_directly(unknowns: [Unknown], evidence: [Measurement]) -> Paving {
  Paving.new(unknowns, evidence, 10_000, direct_model)
}

test "a grid that fits the evidence everywhere is one region" {
  paving = pave_directly([unit_grid("x", 8)], [measured("x", 0.0, 8.0)])
  expect paving.regions().map(region => region.verdict) == [:consistent]
  expect paving.regions()[0].answer == Answer.bounds([Range { low: 0.0, high: 8.0 }])
}

test "a bad grid or measurement is refused by name" {
  x = unit_grid("x", 8)
  expect pave_directly([x, unit_grid("y", 0)], []) fails :bad_grid("y")
  expect pave_directly([x], [measured("skid", 2.0, each(1.0, F64.nan()))]) fails :bad_measurement(
    "skid"
  )
}

test "a refusal names the one at fault, wherever it is in its list" {
  names: List<Text> = ["a", "b", "c"]
  unknowns = names.map(name => unit_grid(name, 2))
  evidence = names.map(name => measured(name, 1.0, 2.0))
  at = each(0..3)
  name = names[at]

  var bad_unknowns = copy unknowns, bad_evidence = copy evidence
  bad_unknowns[at].lines.reverse()
  bad_evidence[at].range.low = 3.0
  expect pave_directly(bad_unknowns, evidence) fails :bad_grid(name)
  expect pave_directly(unknowns, bad_evidence) fails :bad_measurement(name)
  expect pave_directly(unknowns + [unknowns[at]], evidence) fails :repeated_name(name)
  expect pave_directly(unknowns, evidence + [evidence[at]]) fails :repeated_name(name)
}

test "names have to tell things apart" {
  x = unit_grid("x", 8)
  skid = measured("skid", 1.0, 2.0)
  expect pave_directly([x, x], []) fails :repeated_name("x")
  expect pave_directly([x], [skid, skid]) fails :repeated_name("skid")
  expect pave_directly([unit_grid(" ", 8)], []) fails :blank_name
  expect pave_directly([x], [measured("", 1.0, 2.0)]) fails :blank_name
}

fn ends_of(limits: List<Limit>?) -> List<(F64, F64)>? {
  limits.map(found => found.map(limit => (limit.range.low, limit.range.high)))
}

test "the limits take in the undecided cells around the consistent ones" {
  paving = pave_directly([unit_grid("x", 8)], [measured("x", 2.5, 6.5)])
  expect ends_of(paving.limits()) == [(2.0, 7.0)]
  expect paving.tally() == Tally { consistent: 2, overlaps: 2, excluded: 2 }
  expect paving.model_calls() == 11
}

test "there are no limits when nothing fits" {
  expect pave_directly([unit_grid("x", 8)], [measured("x", 20.0, 30.0)]).limits() is none
}

test "limits say when it's the grid that set them" {
  evidence = [measured("x", -5.0, 2.5), measured("y", 4.5, 50.0)]
  limits = pave_directly([unit_grid("x", 8), unit_grid("y", 8)], evidence).limits()
  expect limits == [
    Limit {
      range: Range { low: 0.0, high: 3.0 },
      reaches_grid_low: true,
      reaches_grid_high: false,
      is_low_settled: true,
      is_high_settled: true,
    },
    Limit {
      range: Range { low: 4.0, high: 8.0 },
      reaches_grid_low: false,
      reaches_grid_high: true,
      is_low_settled: true,
      is_high_settled: true,
    },
  ]
}

test "an unknown that's fixed at one value reaches both ends of its grid" {
  paving = pave_directly([Unknown { name: "x", lines: [3.0, 3.0, 3.0] }], [measured("x", 2.0, 3.0)])
  expect paving.limits() == [
    Limit {
      range: Range { low: 3.0, high: 3.0 },
      reaches_grid_low: true,
      reaches_grid_high: true,
      is_low_settled: true,
      is_high_settled: true,
    },
  ]
}

test "a limit doesn't reach the grid's end if the cell there is excluded, even one of no width" {
  unknown = Unknown { name: "x", lines: [0.0, 0.0, 1.0, 1.0] }
  paving = pave_directly([unknown], [measured("x", 0.25, 0.75)])
  expect paving.limits() == [
    Limit {
      range: Range { low: 0.0, high: 1.0 },
      reaches_grid_low: false,
      reaches_grid_high: false,
      is_low_settled: true,
      is_high_settled: true,
    },
  ]
}

fn settled_ends(paving: Paving) -> List<(Bool, Bool)>? {
  paving.limits().map(found => found.map(limit => (limit.is_low_settled, limit.is_high_settled)))
}

test "an end is settled once the model has been asked about a region that holds it" {
  unknowns = [unit_grid("x", 16)]
  evidence = [measured("x", 4.5, 10.5)]
  pavings = [0, 12, 100].map(calls => Paving.new(unknowns, evidence, calls, direct_model))
  expect pavings.map(paving => ends_of(paving.limits()))
    == [[(0.0, 16.0)], [(4.0, 12.0)], [(4.0, 11.0)]]
  expect pavings.map(settled_ends) == [[(false, false)], [(true, false)], [(true, true)]]
}

test "one failed call settles an end, though another region there wasn't asked about" {
  paving = Paving.new([unit_grid("x", 1), unit_grid("y", 2)], [], 2, _ => :failed([]))
  expect settled_ends(paving) == [(true, true), (true, false)]
}

test "an end is open if an unasked cell is further out, even one of no width" {
  unknown = Unknown { name: "x", lines: [0.0, 1.0, 1.0] }
  paving = Paving.new([unknown], [measured("x", 0.5, 2.0)], 2, direct_model)
  expect ends_of(paving.limits()) == [(0.0, 1.0)] and settled_ends(paving) == [(true, false)]
}

test "cells where the model fails count toward the limits" {
  paving = Paving.new([unit_grid("x", 8)], [measured("x", 2.5, 3.5)], 100, ranges => {
    if ranges[0].high == 8.0 { return :failed([]) }
    if ranges[0].low == 0.0 { :bounds([]) } else { direct_model(ranges) }
  })

  expect ends_of(paving.limits()) == [(0.0, 8.0)]
  expect paving.tally() == Tally { overlaps: 2, model_failed: 1, bad_bounds: 1, excluded: 3 }
}

test "regions that the calls didn't reach count toward the limits" {
  paving = Paving.new([unit_grid("x", 8)], [measured("x", 2.5, 3.5)], 3, direct_model)
  expect ends_of(paving.limits()) == [(0.0, 4.0)]
  expect paving.tally() == Tally { not_asked: 2, excluded: 1 }
}

test "a failure isn't tallied if the calls run out before it's narrowed to one cell" {
  paving = Paving.new([unit_grid("x", 8)], [measured("x", 2.5, 3.5)], 7, _ => :failed([]))
  expect ends_of(paving.limits()) == [(0.0, 8.0)]
  expect paving.tally() == Tally { not_asked: 8 }
}

fn pave_for_witnesses(ann: (F64, F64), bo: (F64, F64), max_calls: Size = 100) -> Paving {
  evidence = [measured("ann", ann.0, ann.1), measured("bo", bo.0, bo.1)]
  Paving.new([unit_grid("speed", 16)], evidence, max_calls, speed_as_both)
}

fn widened_ends(paving: Paving, max_calls: Size) -> List<List<(F64, F64)>?> {
  paving.widenings(max_calls, speed_as_both).map(widening => ends_of(widening.limits))
}

test "withholding a measurement widens the limits to what the other allows" {
  paving = pave_for_witnesses((2.5, 6.5), (4.5, 10.5))
  expect ends_of(paving.limits()) == [(4.0, 7.0)]
  expect widened_ends(paving, 100) == [[(4.0, 11.0)], [(2.0, 7.0)]]
}

test "withholding shows the two sides of a conflict" {
  paving = pave_for_witnesses((2.5, 3.5), (9.5, 10.5))
  expect paving.limits() is none
  expect widened_ends(paving, 100) == [[(9.0, 11.0)], [(2.0, 4.0)]]
}

test "a region that misses both stays excluded, by the other, with no call" {
  paving = pave_for_witnesses((20.0, 30.0), (40.0, 50.0))
  expect paving.regions().map(region => region.verdict) == [:excluded(0)]

  rest = paving.without(0, 100, speed_as_both)
  expect rest.regions().map(region => region.verdict) == [:excluded(1)]
  expect rest.model_calls() == 0
}

test "with no calls to spend, a reopened region counts in full" {
  expect widened_ends(pave_for_witnesses((2.5, 6.5), (4.5, 10.5)), 0)[0] == [(4.0, 16.0)]
}

test "a widening's tally shows that its own calls ran out" {
  paving = pave_for_witnesses((2.5, 6.5), (4.5, 10.5))
  expect paving.tally() == Tally { consistent: 1, overlaps: 2, excluded: 3 }
  expect paving.widenings(1, speed_as_both).map(widening => widening.tally) == [
    Tally { consistent: 3, overlaps: 1, not_asked: 3, excluded: 1 },
    Tally { consistent: 2, overlaps: 1, not_asked: 1, excluded: 3 },
  ]
}

fn patchy_model(ranges: [Range]) -> Answer {
  if ranges[0].low >= 12.0 { :failed([]) } else { speed_as_both(ranges) }
}

test "a widening's tally shows that the model failed where only that search went" {
  evidence = [measured("ann", 2.5, 6.5), measured("bo", -1.0, 10.5)]
  paving = Paving.new([unit_grid("speed", 16)], evidence, 100, patchy_model)
  expect paving.tally().model_failed == 0

  widenings = paving.widenings(100, patchy_model)
  expect widenings.map(widening => Int(widening.tally.model_failed)) == [4, 0]
  expect widenings.map(widening => ends_of(widening.limits)) == [[(0.0, 16.0)], [(2.0, 7.0)]]
}

test "more calls while withholding don't narrow limits that a few calls left wide" {
  paving = pave_for_witnesses((2.5, 3.5), (2.5, 3.5), max_calls: 3)
  expect ends_of(paving.limits()) == [(0.0, 8.0)]
  expect widened_ends(paving, 100) == [[(0.0, 8.0)], [(0.0, 8.0)]]
}

test "after a search that was cut short, a measurement that matters can seem not to" {
  finished = pave_for_witnesses((2.5, 3.5), (2.5, 6.5))
  expect ends_of(finished.limits()) == [(2.0, 4.0)]
  expect widened_ends(finished, 100)[0] == [(2.0, 7.0)]

  cut_short = pave_for_witnesses((2.5, 3.5), (2.5, 6.5), max_calls: 3)
  row = cut_short.widenings(100, speed_as_both)[0]
  expect row.limits == cut_short.limits() and row.tally.not_asked == 2
}

test "with every measurement withheld, the whole grid is consistent" {
  first = pave_for_witnesses((2.5, 6.5), (4.5, 10.5)).without(0, 100, speed_as_both)
  second = first.without(1, 100, speed_as_both)
  expect second.regions().all(region => region.verdict == :consistent)
  expect ends_of(second.limits()) == [(0.0, 16.0)]
}

test "the largest Int is a good allowance of calls" {
  paving = Paving.new([unit_grid("x", 8)], [measured("x", 2.5, 6.5)], Int.max_value(), direct_model)
  expect paving.model_calls() == 11
}
