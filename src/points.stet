// The terms of the promises in proved.stet. A point is a real value for each unknown, and its
// outcomes are what would truly be measured there, with a value for each measurement.

import ../feasible { Paving }
import ./evidence { Measurement, is_usable }
import ./grid { Span, Unknown }
import ./range { Range }
import ./regions { Region }
import ./search { ask }
import ./summary { Limit }

pub spec fn is_in_starting_ranges(point: [F64], unknowns: [Unknown]) -> Bool {
  point.size == unknowns.size and every axis in 0..point.size {
    lines = unknowns[axis].lines
    lines.size >= 2 and lines[0] <= point[axis] <= lines[lines.size - 1]
  }
}

pub spec fn is_in_box(point: [F64], box: [Span], unknowns: [Unknown]) -> Bool {
  every axis in 0..point.size {
    lines = unknowns[axis].lines
    lines[box[axis].start] <= point[axis] <= lines[box[axis].end]
  }
}

spec fn all_have(ranges: [Range], values: [F64]) -> Bool {
  ranges.size == values.size and every at in 0..values.size { ranges[at].has(values[at]) }
}

pub spec fn fits(outcomes: [F64], evidence: [Measurement]) -> Bool {
  outcomes.size == evidence.size
    and every at in 0..outcomes.size { evidence[at].range.has(outcomes[at]) }
}

// Whether the outcomes fit every measurement but the one at that position.
pub spec fn fits_all_but(withheld: Int, outcomes: [F64], evidence: [Measurement]) -> Bool {
  outcomes.size == evidence.size and every at in 0..outcomes.size {
    if at == withheld { not outcomes[at].is_nan() } else { evidence[at].range.has(outcomes[at]) }
  }
}

// Whether the region's bounds hold a point's true outcomes, if they're usable and it has the point.
pub spec fn is_answer_true_at(
  point: [F64],
  outcomes: [F64],
  region: Region,
  unknowns: [Unknown],
  evidence: [Measurement],
) -> Bool {
  if is_in_box(point, region.box, unknowns)
      and region.answer is some(:bounds(bounds))
      and is_usable(bounds, evidence) {
    every at in 0..outcomes.size { bounds[at].has(outcomes[at]) }
  }
}

pub spec fn is_model_true_at(point: [F64], outcomes: [F64], paving: Paving) -> Bool {
  every region in paving.regions() {
    is_answer_true_at(point, outcomes, region, paving.unknowns(), paving.evidence())
  }
}

// Whether the point is on the paving's grid, and none of its answers so far is false there.
pub spec fn is_sound_at(point: [F64], outcomes: [F64], paving: Paving) -> Bool {
  is_in_starting_ranges(point, paving.unknowns())
    and outcomes.size == paving.evidence().size
    and is_model_true_at(point, outcomes, paving)
}

// Whether each call so far that asked about the point got bounds that hold its true outcomes. The
// model may fail, or give broken bounds, as it likes.
pub spec fn has_model_been_true_at(point: [F64], outcomes: [F64]) -> Bool {
  every ask(ranges, _) returned answer {
    if all_have(ranges, point)
        and answer is :bounds(bounds)
        and bounds.size == outcomes.size
        and every bound in bounds { bound.is_valid() } {
      all_have(bounds, outcomes)
    }
  }
}

// Whether the point is inside the limits, and they flag each end of the grid that it lies on.
pub spec fn takes_in(found: List<Limit>?, point: [F64], unknowns: [Unknown]) -> Bool {
  found is some(limits) and limits.size == point.size and every axis in 0..point.size {
    lines = unknowns[axis].lines
    limits[axis].range.has(point[axis])
      and (if point[axis] == lines[0] { limits[axis].reaches_grid_low })
      and (if point[axis] == lines[lines.size - 1] { limits[axis].reaches_grid_high })
  }
}
