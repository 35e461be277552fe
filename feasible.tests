// An unknown whose cells are one unit wide, and run from 0.
fn unit_grid(name: Str, cells: Size) -> Unknown {
  Unknown { name, lines: List.filled_by(cells + 1, at => F64(at)) }
}

fn measured(name: Str, low: F64, high: F64) -> Measurement {
  Measurement { name, range: Range { low, high } }
}

// Predicts each unknown itself.
fn direct_model(ranges: [Range]) -> Answer { :bounds(ranges) }

fn pave_directly(unknowns: [Unknown], evidence: [Measurement]) -> Paving {
  Paving.new(unknowns, evidence, 10_000, direct_model)
}

test "a grid that fits the evidence everywhere is one region" {
  paving = pave_directly([unit_grid("x", 8)], [measured("x", 0.0, 8.0)])
  expect paving.regions().map(region => region.verdict) == [:consistent]
  expect paving.regions()[0].answer == Answer.bounds([Range { low: 0.0, high: 8.0 }])
}

test "a bad grid or measurement is refused by name" {
  x = unit_grid("x", 8)
  expect pave_directly([x, unit_grid("y", 0)], []) fails :bad_grid("y")
  expect pave_directly([x], [measured("skid", 2.0, each(1.0, F64.nan()))]) fails :bad_measurement(
    "skid"
  )
}

test "names have to tell things apart" {
  x = unit_grid("x", 8)
  skid = measured("skid", 1.0, 2.0)
  expect pave_directly([x, x], []) fails :repeated_name("x")
  expect pave_directly([x], [skid, skid]) fails :repeated_name("skid")
  expect pave_directly([unit_grid(" ", 8)], []) fails :blank_name
  expect pave_directly([x], [measured("", 1.0, 2.0)]) fails :blank_name
}
