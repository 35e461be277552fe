// What it means for an end of an unknown's limits to be settled. It's all in cells, so that equal
// grid lines make no difference.

import ./grid { Span }
import ./regions { Region, is_kept }

pub type End = low | high

// Whether the span has a cell that's further toward that end than any of the other's.
pub spec fn is_further_out(span: Span, other: Span, end: End) -> Bool {
  match end {
    :low => span.start < other.start
    :high => span.end > other.end
  }
}

pub spec fn holds_end(region: Region, regions: [Region], axis: Int, end: End) -> Bool {
  is_kept(region) and every other in regions {
    if is_kept(other) { not is_further_out(other.box[axis], region.box[axis], end) }
  }
}

// Whether the model was asked about any region that holds the end, even if it failed there.
pub spec fn is_settled(regions: [Region], axis: Int, end: End) -> Bool {
  any region in regions {
    region.answer is not none and holds_end(region, regions, axis, end)
  }
}

// Whether an aimed search may ask about the region at that position on that end's turn. The
// regions before first_askable are off limits.
pub spec fn is_askable(
  at: Int,
  regions: [Region],
  axis: Int,
  end: End,
  first_askable: Int,
) -> Bool {
  0 <= first_askable <= at < regions.size
    and regions[at].answer is none
    and holds_end(regions[at], regions, axis, end)
    and not is_settled(regions, axis, end)
}
