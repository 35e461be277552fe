// The regions that a grid is divided into, and the terms in which claims speak of them.

import ./evidence { Answer, Measurement, Verdict, is_justified, rules_out }
import ./grid { Span, Unknown, halves, holds, is_on_grid, is_one_cell }

// A box of the grid, with the model's answer for that very box, if it was asked.
pub data Region { box: List<Span>, answer: Answer?, verdict: Verdict }

pub fn unasked(take box: List<Span>) -> Region {
  Region { box, answer: none, verdict: :undecided(:not_asked) }
}

// Returns the two boxes to ask about in the region's place, or none if it stays as it is.
pub fn next_boxes(region: Region) -> (List<Span>, List<Span>)? {
  // A model that fails on wide ranges often succeeds on narrow ones, so a failure is split too.
  if region.verdict is :undecided(_) and region.answer is not none {
    halves(region.box)
  } else {
    none
  }
}

pub spec fn is_kept(region: Region) -> Bool { region.verdict is not :excluded(_) }

pub spec fn is_ruled_out(region: Region, evidence: [Measurement]) -> Bool {
  any at in 0..evidence.size { rules_out(region.answer, evidence, at) }
}

// Whether the region's verdict is justified, and splitting has nothing more to offer it.
pub spec fn is_judged(region: Region, unknowns: [Unknown], evidence: [Measurement]) -> Bool {
  is_on_grid(region.box, unknowns)
    and is_justified(region.verdict, region.answer, evidence)
    and if region.verdict is :undecided(_) and region.answer is not none { is_one_cell(region.box) }
}

pub spec fn regions_at(cell: [Int], regions: [Region]) -> Int {
  regions.count(region => holds(region.box, cell))
}

pub spec fn boxes_at(cell: [Int], boxes: [List<Span>]) -> Int {
  boxes.count(box => holds(box, cell))
}

pub spec fn has_unasked(regions: [Region], box: [Span]) -> Bool {
  any region in regions { region.box == box and region.answer is none }
}

pub spec fn keeps_box(regions: [Region], box: [Span]) -> Bool {
  any region in regions { is_kept(region) and region.box == box }
}

pub spec fn keeps_answer(regions: [Region], before: Region) -> Bool {
  any region in regions {
    region.box == before.box and identical(region.answer, before.answer)
  }
}
