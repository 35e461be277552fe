// Examples of searches that are aimed at the ends of one unknown.

import ../feasible { Paving }
import ../src/failures { FailedCall, FailedCalls }
import ../src/summary { Tally }
import ./helpers {
  between, camera_at, marks_at, measured, pave, sharpen, speed_as_both, speeds, unasked_cells,
  unit_grid, withhold_aimed,
}

test "the ends take turns, and what lies between them is passed by" {
  first = pave(0)
  (sharper, calls) = sharpen(first)
  expect calls == "0-16 8-16 0-8 12-16 0-4 8-12 4-8 10-12 4-6 11-12 4-5 10-11"
  expect sharper.model_calls() == 12 and speeds(sharper.limits()) == "4 settled to 11 settled"
  expect sharper.tally() == Tally { excluded: 3, overlaps: 2, not_asked: 3 }
  expect unasked_cells(sharper) == [(5, 6), (6, 8), (8, 10)]
  expect speeds(first.limits()) == "0 open to 16 open" and unasked_cells(first) == [(0, 16)]
}

test "a sharpening that was cut short can be taken further" {
  (begun, _) = sharpen(pave(0), 4)
  expect speeds(begun.limits()) == "0 open to 12 open"

  (finished, calls) = sharpen(begun)
  expect calls == "0-4 8-12 4-8 10-12 4-6 11-12 4-5 10-11" and finished.model_calls() == 8
  expect finished.regions() == sharpen(pave(0)).0.regions()
  expect sharpen(finished).1 == ""
}

test "an end that an ordinary search settled is passed over" {
  (sharper, calls) = sharpen(pave(12))
  expect calls == "11-12 10-11" and speeds(sharper.limits()) == "4 settled to 11 settled"
  expect unasked_cells(sharper) == [(5, 6)]
}

test "a cell where the model fails settles an end" {
  sharper = pave(0).sharpened(0, 100, ranges => {
    if ranges[0].low == 0.0 { :failed([]) } else { speed_as_both(ranges) }
  })

  first = FailedCall { ranges: [between(0.0, 16.0)], fault: :threw([]) }
  expect sharper.model_calls() == 11 and sharper.failed_calls() == FailedCalls { threw: 5, first }
  expect speeds(sharper.limits()) == "0 settled to 11 settled"
  expect sharper.limits().map(limits => limits[0].reaches_grid_low) == true
  expect sharpen(sharper).0.failed_calls() == FailedCalls {}
}

test "sharpening stops when nothing fits" {
  (sharper, _) = sharpen(pave(0, between(4.5, 6.5), between(8.5, 13.5)))
  expect sharper.model_calls() == 3 and sharper.limits() is none
}

test "with seven unknowns, it dives for a cell that settles each end" {
  unknowns = List.filled_by(7, axis => unit_grid("unknown {axis}", 64))
  evidence = [measured("marks", 16.5, 47.5)]
  sharper = Paving
    .new(unknowns, evidence, 0, _ => :failed([]))
    .sharpened(0, 1_000_000, ranges => :bounds([ranges[0]]))
  expect speeds(sharper.limits()) == "16 settled to 48 settled" and sharper.model_calls() < 1000
}

test "aimed withholding asks only at the ends of what it reopens" {
  (sharper, _) = sharpen(pave(0))
  (rest, calls) = withhold_aimed(sharper, marks_at)
  expect calls == "0-2 14-16 2-4 12-14 2-3 13-14"
  expect speeds(rest.limits()) == "2 settled to 14 settled" and rest.tally().not_asked == 5

  (same, no_calls) = withhold_aimed(sharper, camera_at)
  expect no_calls == "" and speeds(same.limits()) == "4 settled to 11 settled"
  expect sharper.widenings(100, speed_as_both, aim: 0).map(row => speeds(row.limits))
    == ["2 settled to 14 settled", "4 settled to 11 settled"]

  unaimed = sharper.without(marks_at, 100, speed_as_both)
  expect unaimed.model_calls() == 8 and unaimed.tally().not_asked == 3
}

test "an end that the starting paving left unasked stays open until it's sharpened" {
  (rest, calls) = withhold_aimed(sharpen(pave(0), 4).0, marks_at)
  expect calls == "14-16 12-14 13-14" and speeds(rest.limits()) == "0 open to 14 settled"

  (sharper, more_calls) = sharpen(rest)
  expect more_calls == "0-4 0-2 2-4 2-3" and speeds(sharper.limits()) == "2 settled to 14 settled"
}
