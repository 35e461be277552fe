// What the tests share: the parts of a problem, and one whole problem to search.

import ../feasible { Paving }
import ../src/evidence { Answer, Measurement }
import ../src/grid { Unknown }
import ../src/range { Range }
import ../src/summary { Limit }

pub fn between(low: F64, high: F64) -> Range { Range { low, high } }

// An unknown whose cells are one unit wide, and run from 0.
pub fn unit_grid(name: Str, cells: Size) -> Unknown {
  Unknown { name, lines: List.filled_by(cells + 1, at => F64(at)) }
}

pub fn measured(name: Str, low: F64, high: F64) -> Measurement {
  Measurement { name, range: between(low, high) }
}

// Predicts each unknown itself.
pub fn direct_model(ranges: [Range]) -> Answer { :bounds(ranges) }

// Predicts the first unknown for each of two measurements.
pub fn speed_as_both(ranges: [Range]) -> Answer { :bounds([ranges[0], ranges[0]]) }

// A speed with sixteen cells, and two measurements of it.
pub fn pave(
  max_calls: Size,
  marks: Range = between(4.5, 10.5),
  camera: Range = between(2.5, 13.5),
) -> Paving {
  evidence = [
    Measurement { name: "marks", range: marks },
    Measurement { name: "camera", range: camera },
  ]
  Paving.new([unit_grid("speed", 16)], evidence, max_calls, speed_as_both)
}

// The positions of those measurements.
pub const marks_at = 0
pub const camera_at = 1

fn logged(ranges: [Range], edit log: List<Text>) -> Answer {
  log.push("{ranges[0].low}-{ranges[0].high}")
  speed_as_both(ranges)
}

// Returns the new paving, and the speeds that the model was asked about.
pub fn sharpen(paving: Paving, max_calls: Size = 100) -> (Paving, Text) {
  var log = List<Text>()
  sharper = paving.sharpened(0, max_calls, ranges => logged(ranges, edit log))
  (sharper, log.join(" "))
}

pub fn withhold_aimed(paving: Paving, withheld: Size) -> (Paving, Text) {
  var log = List<Text>()
  rest = paving.without(withheld, 100, ranges => logged(ranges, edit log), aim: 0)
  (rest, log.join(" "))
}

pub fn speeds(limits: List<Limit>?) -> Text {
  speed = (limits else return "nothing fits")[0]
  low = if speed.is_low_settled { "settled" } else { "open" }
  high = if speed.is_high_settled { "settled" } else { "open" }
  "{speed.range.low} {low} to {speed.range.high} {high}"
}

pub fn unasked_cells(paving: Paving) -> List<(Int, Int)> {
  unasked = paving.regions().filter(region => region.verdict is :undecided(:not_asked))
  unasked.map(region => (Int(region.box[0].start), Int(region.box[0].end))).sorted()
}
