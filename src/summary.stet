// Sums up a list of regions as outer limits and counts.

import ./ends { is_settled }
import ./grid { Unknown, has_ordered_lines, is_on_grid }
import ./range { Range }
import ./regions { Region, is_kept }

// The outer limits of one unknown. Where they reach an end of its grid, it's the grid that set that
// limit, and values beyond it may fit the evidence too. An end that's settled is final, and one
// that's open may move inward with more calls.
pub data Limit {
  range: Range,
  reaches_grid_low: Bool,
  reaches_grid_high: Bool,
  is_low_settled: Bool,
  is_high_settled: Bool,
}

// How many regions have each verdict. The four in the middle are the undecided ones.
pub data Tally {
  consistent: Size = 0,
  overlaps: Size = 0,
  model_failed: Size = 0,
  bad_bounds: Size = 0,
  not_asked: Size = 0,
  excluded: Size = 0,
}

// Whether the range holds every region that isn't excluded, and each end is the end of such a one.
pub spec fn is_outer_range(range: Range, regions: [Region], axis: Int, lines: [F64]) -> Bool {
  holds_all = every region in regions {
    if is_kept(region) {
      range.low <= lines[region.box[axis].start] and lines[region.box[axis].end] <= range.high
    }
  }

  holds_all
    and (any region in regions {
      is_kept(region) and range.low == lines[region.box[axis].start]
    })
    and (any region in regions {
      is_kept(region) and range.high == lines[region.box[axis].end]
    })
}

// Whether each flag says just that a region that isn't excluded has the cell at that end of the
// grid.
pub spec fn are_flags_of(limit: Limit, regions: [Region], axis: Int, lines: [F64]) -> Bool {
  has_first = any region in regions { is_kept(region) and region.box[axis].start == 0 }
  has_last = any region in regions { is_kept(region) and region.box[axis].end == lines.size - 1 }
  limit.reaches_grid_low == has_first and limit.reaches_grid_high == has_last
}

pub spec fn are_limits_of(limits: [Limit], regions: [Region], unknowns: [Unknown]) -> Bool {
  limits.size == unknowns.size and every axis in 0..unknowns.size {
    is_outer_range(limits[axis].range, regions, axis, unknowns[axis].lines)
      and are_flags_of(limits[axis], regions, axis, unknowns[axis].lines)
      and limits[axis].is_low_settled == is_settled(regions, axis, :low)
      and limits[axis].is_high_settled == is_settled(regions, axis, :high)
  }
}

pub spec fn is_tally_of(tally: Tally, regions: [Region]) -> Bool {
  tally.consistent == regions.count(region => region.verdict is :consistent)
    and tally.overlaps == regions.count(region => region.verdict is :undecided(:overlaps))
    and tally.model_failed == regions.count(region => region.verdict is :undecided(:model_failed))
    and tally.bad_bounds == regions.count(region => region.verdict is :undecided(:bad_bounds))
    and tally.not_asked == regions.count(region => region.verdict is :undecided(:not_asked))
    and tally.excluded == regions.count(region => region.verdict is :excluded(_))
}

// Whether the outer limits take in the inner ones. Any limits take in none.
pub spec fn encloses(outer: List<Limit>?, inner: List<Limit>?) -> Bool {
  narrow = inner else return true
  wide = outer else return false
  wide.size == narrow.size and every axis in 0..wide.size {
    wide[axis].range.low <= narrow[axis].range.low
      and narrow[axis].range.high <= wide[axis].range.high
  }
}

// Whether each end that was settled is still there, with the same value, and still settled.
pub spec fn keeps_settled_ends(later: List<Limit>?, earlier: List<Limit>?) -> Bool {
  limits = earlier else return true
  every axis, before in limits {
    if before.is_low_settled or before.is_high_settled {
      later is some(after)
        and axis < after.size
        and (if before.is_low_settled {
          after[axis].is_low_settled
            and after[axis].range.low == before.range.low
            and after[axis].reaches_grid_low == before.reaches_grid_low
        })
        and (if before.is_high_settled {
          after[axis].is_high_settled
            and after[axis].range.high == before.range.high
            and after[axis].reaches_grid_high == before.reaches_grid_high
        })
    }
  }
}

// Returns a Limit for each unknown, or none if every region is excluded.
pub fn limits_of(regions: [Region], unknowns: [Unknown]) -> List<Limit>? {
  proved require every unknown in unknowns { has_ordered_lines(unknown) }
  proved require every region in regions { is_on_grid(region.box, unknowns) }
  claim (result is not none) == any region in regions { is_kept(region) }
  claim if result is some(limits) { are_limits_of(limits, regions, unknowns) }

  if regions.all(region => region.verdict is :excluded(_)) { return none }
  List.filled_by(unknowns.size, axis => limit_of(regions, axis, unknowns[axis]))
}

fn limit_of(regions: [Region], axis: Size, unknown: Unknown) -> Limit {
  proved require has_ordered_lines(unknown), any region in regions { is_kept(region) }
  proved require every region in regions {
    axis < region.box.size and region.box[axis].end < unknown.lines.size
  }

  claim is_outer_range(result.range, regions, axis, unknown.lines)
  claim are_flags_of(result, regions, axis, unknown.lines)
  claim result.is_low_settled == is_settled(regions, axis, :low)
  claim result.is_high_settled == is_settled(regions, axis, :high)

  lines = unknown.lines
  last = lines.size - 1
  var start: Int = last, end = 0
  for at, region in regions {
    invariant start == last
      or any seen in regions[..at] { is_kept(seen) and seen.box[axis].start == start }
    invariant end == 0 or any seen in regions[..at] { is_kept(seen) and seen.box[axis].end == end }
    invariant every seen in regions[..at] {
      if is_kept(seen) { start <= seen.box[axis].start and seen.box[axis].end <= end }
    }

    if region.verdict is :excluded(_) { continue }
    start = min(start, region.box[axis].start)
    end = max(end, region.box[axis].end)
  }

  Limit {
    range: Range { low: lines[start], high: lines[end] },
    reaches_grid_low: start == 0,
    reaches_grid_high: end == last,
    is_low_settled: regions.any(
      region => is_asked_and_kept(region) and region.box[axis].start == start
    ),
    is_high_settled: regions.any(
      region => is_asked_and_kept(region) and region.box[axis].end == end
    ),
  }
}

fn is_asked_and_kept(region: Region) -> Bool {
  region.verdict is not :excluded(_) and region.answer is not none
}

pub fn tally_of(regions: [Region]) -> Tally {
  claim is_tally_of(result, regions)

  var tally = Tally {}
  for region in regions {
    match region.verdict {
      :consistent => tally.consistent += 1
      :undecided(:overlaps) => tally.overlaps += 1
      :undecided(:model_failed) => tally.model_failed += 1
      :undecided(:bad_bounds) => tally.bad_bounds += 1
      :undecided(:not_asked) => tally.not_asked += 1
      :excluded(_) => tally.excluded += 1
    }
  }

  tally
}
