// Splits boxes and asks the model about them, until each is decided or is a single cell.

import ./evidence { Answer, Measurement, Verdict, is_justified, judge }
import ./grid { Span, Unknown, are_ranges_of, halves, holds, is_on_grid, is_one_cell, ranges_of }
import ./range { Range }

// A box of the grid, with the model's answer for that very box, if it was asked.
pub data Region { box: List<Span>, answer: Answer?, verdict: Verdict }

pub type Calls = Int where it >= 0
pub data Findings { regions: List<Region>, model_calls: Calls }

pub spec fn regions_at(cell: [Int], regions: [Region]) -> Int {
  regions.count(region => holds(region.box, cell))
}

pub spec fn boxes_at(cell: [Int], boxes: [List<Span>]) -> Int {
  boxes.count(box => holds(box, cell))
}

pub spec fn is_kept(region: Region) -> Bool { region.verdict is not :excluded(_) }

// Whether the region's verdict is justified, and splitting has nothing more to offer it.
pub spec fn is_settled(region: Region, unknowns: [Unknown], evidence: [Measurement]) -> Bool {
  is_on_grid(region.box, unknowns)
    and is_justified(region.verdict, region.answer, evidence)
    and if region.verdict is :undecided(_) and region.answer is not none { is_one_cell(region.box) }
}

// Every call of the model goes through here, so that claims can name those calls.
pub fn ask(ranges: [Range], model: fn([Range]) -> Answer) -> Answer { model(ranges) }

// Returns the two boxes to ask about in the region's place, or none if it stays as it is.
pub fn next_boxes(region: Region) -> (List<Span>, List<Span>)? {
  // A model that fails on wide ranges often succeeds on narrow ones, so a failure is split too.
  if region.verdict is :undecided(_) and region.answer is not none {
    halves(region.box)
  } else {
    none
  }
}

// Divides the boxes into settled regions. It goes breadth first, so if the calls run out, every
// part of the grid has had about the same attention.
pub fn explore(
  boxes: [List<Span>],
  unknowns: [Unknown],
  evidence: [Measurement],
  max_calls: Calls,
  model: fn([Range]) -> Answer,
) -> Findings {
  proved require every box in boxes { is_on_grid(box, unknowns) }
  claim every cell: List<Int> { regions_at(cell, result.regions) == boxes_at(cell, boxes) }
  claim every region in result.regions { is_settled(region, unknowns, evidence) }
  claim every region in result.regions {
    if region.answer is some(answer) {
      any ask(ranges, _) returned given {
        are_ranges_of(ranges, region.box, unknowns) and identical(answer, given)
      }
    } else {
      result.model_calls == max_calls
    }
  }

  claim ask.calls.size == result.model_calls and result.model_calls <= max_calls

  var open = Deque.of(copy boxes), regions = List<Region>(), model_calls: Calls = 0
  while open.pop_front() is some(box) {
    decreases (max_calls - model_calls, open.size)
    invariant every cell: List<Int> {
      regions_at(cell, regions) + boxes_at(cell, open.items()) == boxes_at(cell, boxes)
    }

    invariant every waiting in open.items() { is_on_grid(waiting, unknowns) }

    var answer: Answer? = none
    if model_calls < max_calls {
      model_calls += 1
      answer = ask(ranges_of(box, unknowns), model)
    }

    verdict = judge(answer, evidence)
    region = Region { box, answer, verdict }
    if next_boxes(region) is some((lower, upper)) {
      open.push_back(lower)
      open.push_back(upper)
    } else {
      regions.push(region)
    }
  }

  Findings { regions, model_calls }
}
