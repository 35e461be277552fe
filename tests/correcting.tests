// Examples of corrections.

import ../feasible { Paving }
import ../src/evidence { Answer, Measurement }
import ../src/failures { FailedCalls }
import ../src/regions { Region }
import ../src/summary { Tally }
import ./helpers {
  between, camera_at, marks_at, pave, sharpen, speed_as_both, speeds, unasked_cells, withhold_aimed,
}

fn region_over(paving: Paving, start: Int, end: Int) -> Region? {
  paving.regions().first_where(region => region.box[0].start == start and region.box[0].end == end)
}

test "a correction judges the answers again, and leaves the first paving as it was" {
  first = pave(100)
  fixed = first.corrected(marks_at, between(5.5, 10.5))
  expect region_over(fixed, 4, 5)?.verdict == :excluded(marks_at)
  expect region_over(fixed, 5, 6)?.verdict == :undecided(:overlaps)
  expect speeds(fixed.limits()) == "5 settled to 11 settled" and fixed.model_calls() == 0
  expect fixed.tally() == Tally { consistent: 2, overlaps: 2, excluded: 4 }
  expect fixed.unknowns() == first.unknowns()
  expect fixed.evidence()
    == [Measurement { name: "marks", range: between(5.5, 10.5) }, first.evidence()[camera_at]]

  expect speeds(first.limits()) == "4 settled to 11 settled" and first.model_calls() == 15
  expect first.tally() == Tally { consistent: 3, overlaps: 2, excluded: 3 }
}

test "a region that a search would now split gives way to its halves, which can be sharpened" {
  fixed = pave(100).corrected(marks_at, between(6.5, 9.5))
  expect fixed.tally() == Tally { not_asked: 4, excluded: 6 }
  expect unasked_cells(fixed) == [(6, 7), (7, 8), (8, 9), (9, 10)]
  expect speeds(fixed.limits()) == "6 open to 10 open"

  (sharper, calls) = sharpen(fixed)
  expect calls == "6-7 9-10" and speeds(sharper.limits()) == "6 settled to 10 settled"

  (rest, _) = withhold_aimed(sharper, marks_at)
  expect rest.model_calls() == 6 and speeds(rest.limits()) == "2 settled to 14 settled"
}

test "a correction may change nothing, and another may leave nothing that fits" {
  first = pave(100)
  same = first.corrected(camera_at, between(3.5, 14.5))
  expect same.regions() == first.regions()

  conflict = same.corrected(camera_at, between(11.5, 13.5))
  expect conflict.tally() == Tally { excluded: 8 } and conflict.limits() is none
}

test "a failure of the model stays in its cell, and isn't counted again" {
  problem = pave(0)
  first = Paving.new(problem.unknowns(), problem.evidence(), 100, ranges => {
    if ranges[0].low == 0.0 { :failed(copy "too slow".bytes) } else { speed_as_both(ranges) }
  })

  fixed = first.corrected(marks_at, between(5.5, 10.5))
  expect region_over(fixed, 0, 1)?.verdict == :undecided(:model_failed)
  expect region_over(fixed, 0, 1)?.answer == Answer.failed(copy "too slow".bytes)
  expect speeds(fixed.limits()) == "0 settled to 11 settled"
  expect first.failed_calls().threw == 5 and fixed.failed_calls() == FailedCalls {}
}

test "a withheld measurement is back in use only when it's the one that's corrected" {
  rest = pave(100).without(marks_at, 100, speed_as_both)
  expect speeds(rest.limits()) == "2 settled to 14 settled"
  expect speeds(rest.corrected(camera_at, between(3.5, 13.5)).limits()) == "3 settled to 14 settled"

  restored = rest.corrected(marks_at, between(5.5, 10.5))
  expect speeds(restored.limits()) == "5 settled to 11 settled" and restored.tally().excluded == 8
}

test "a region that wasn't asked about stays as it is" {
  fixed = pave(0).corrected(marks_at, between(6.5, 9.5))
  expect fixed.regions() == pave(0).regions() and unasked_cells(fixed) == [(0, 16)]

  (sharper, _) = sharpen(fixed)
  expect sharper.model_calls() == 13 and speeds(sharper.limits()) == "6 settled to 10 settled"
}

test "a range is refused just if a measurement couldn't have had it from the start" {
  (nan, infinity) = (F64.nan(), F64.infinity())
  (low, high) = each((9.0, 6.0), (nan, 6.0), (6.0, nan), (infinity, infinity))
  expect pave(100).corrected(marks_at, between(low, high)) fails :bad_measurement("marks")
  expect pave(0).corrected(camera_at, between(low, high)) fails :bad_measurement("camera")
  expect pave(0).corrected(marks_at, between(5.5, infinity)).tally() == Tally { not_asked: 1 }
}

test "an excluded region comes back if its bounds no longer miss any measurement" {
  wider = pave(100).corrected(marks_at, between(4.5, 12.5))
  expect region_over(wider, 11, 12)?.verdict == :consistent
  expect region_over(wider, 0, 4)?.verdict == :excluded(marks_at)
  expect unasked_cells(wider) == [(12, 14), (14, 16)]
  expect speeds(wider.limits()) == "4 settled to 16 open"
  expect speeds(sharpen(wider).0.limits()) == "4 settled to 13 settled"
}

test "an excluded region comes back even if the new range only touches its bounds" {
  touching = pave(100).corrected(marks_at, between(4.5, 11.0))
  expect speeds(touching.limits()) == "4 settled to 12 settled"
}

test "a region that stays excluded names the first measurement that it misses now" {
  first = pave(100, camera: between(2.5, 10.5))
  expect region_over(first, 12, 16)?.verdict == :excluded(marks_at)

  wider = first.corrected(marks_at, between(4.5, 12.5))
  expect region_over(wider, 12, 16)?.verdict == :excluded(camera_at)
  expect wider.corrected(marks_at, between(4.5, 10.5)).regions() == first.regions()
}
