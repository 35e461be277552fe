// Finds the regions that a change to the evidence opens up again, whether a measurement was
// withheld or corrected.

import ./evidence { Measurement, confirms, judge, rules_out }
import ./grid { Span, halves, is_one_cell }
import ./regions { Region, boxes_at, is_ruled_out, keeps_answer, keeps_box, next_boxes, regions_at }

// Whether the evidence gives no reason to exclude the region, and none to split it.
pub spec fn is_kept_whole(region: Region, evidence: [Measurement]) -> Bool {
  (every at in 0..evidence.size { not rules_out(region.answer, evidence, at) })
    and (region.answer is none or is_one_cell(region.box) or confirms(region.answer, evidence))
}

fn judged_again(region: Region, evidence: [Measurement]) -> Region {
  Region { ..region, verdict: judge(region.answer, evidence) }
}

// Judges each region again by the answer that it already has. Returns the regions that stay whole,
// and the halves of the others.
pub fn reopen(regions: [Region], evidence: [Measurement]) -> (List<Region>, List<List<Span>>) {
  claim every cell: List<Int> {
    regions_at(cell, result.0) + boxes_at(cell, result.1) == regions_at(cell, regions)
  }

  // Callers need this to show that no answer is made up, and are slow to find it themselves.
  claim every region in result.0 { keeps_answer(regions, region) }

  claim every before in regions {
    if is_kept_whole(before, evidence) { keeps_box(result.0, before.box) }
  }

  claim every before in regions {
    if is_kept_whole(before, evidence) or is_ruled_out(before, evidence) {
      keeps_answer(result.0, before)
    }
  }

  claim every before in regions {
    if not is_kept_whole(before, evidence) and not is_ruled_out(before, evidence) {
      halves(before.box) is some((lower, upper)) and result.1.has(lower) and result.1.has(upper)
    }
  }

  var whole = List<Region>(), boxes = List<List<Span>>()
  for at, before in regions {
    invariant every cell: List<Int> {
      regions_at(cell, whole) + boxes_at(cell, boxes) == regions_at(cell, regions[..at])
    }

    region = judged_again(before, evidence)
    if next_boxes(region) is some((lower, upper)) {
      boxes.push(lower)
      boxes.push(upper)
    } else {
      whole.push(region)
    }
  }

  (whole, boxes)
}
