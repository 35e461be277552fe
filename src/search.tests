import ../tests/helpers { direct_model, measured, unit_grid }
import ./evidence { Verdict }
import ./grid { whole_box }

// One unknown, x, whose eight cells run from 0 to 8. It was measured at 2.5 to 6.5.
const unknowns: List<Unknown> = [unit_grid("x", 8)]
const readings: List<Measurement> = [measured("x", 2.5, 6.5)]

// Returns each region's first cell, its end and its verdict, from left to right.
fn outline(max_calls: Size, model: fn([Range]) -> Answer) -> List<(Int, Int, Verdict)> {
  findings = explore([whole_box(unknowns)], unknowns, readings, max_calls, model)
  findings.regions
    .sorted_by(region => region.box[0].start)
    .map(region => (Int(region.box[0].start), Int(region.box[0].end), region.verdict))
}

test "only undecided boxes are split" {
  expect outline(100, direct_model) == [
    (0, 2, :excluded(0)),
    (2, 3, :undecided(:overlaps)),
    (3, 4, :consistent),
    (4, 6, :consistent),
    (6, 7, :undecided(:overlaps)),
    (7, 8, :excluded(0)),
  ]
}

test "what the calls didn't reach is left undecided" {
  expect outline(0, direct_model) == [(0, 8, :undecided(:not_asked))]
  expect outline(4, direct_model) == [
    (0, 2, :excluded(0)),
    (2, 4, :undecided(:not_asked)),
    (4, 6, :undecided(:not_asked)),
    (6, 8, :undecided(:not_asked)),
  ]
}

test "a failure is narrowed down to the cells that cause it" {
  regions =
    outline(100, ranges => if ranges[0].low == 0.0 { :failed([]) } else { direct_model(ranges) })
  expect regions[0] == (0, 1, :undecided(:model_failed))
  expect regions[1] == (1, 2, :excluded(0))
}
