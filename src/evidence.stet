// What was measured, and how it compares with what the model predicts for a region.

import ./range { Range, any_value }

// One piece of evidence. The true value is known to lie in the range.
pub data Measurement { name: Text, range: Range }

// Whether the two lists differ only in the range of the measurement at that position.
pub spec fn has_new_range(
  after: [Measurement],
  before: [Measurement],
  position: Int,
  range: Range,
) -> Bool {
  after.size == before.size and every at in 0..before.size {
    after[at].name == before[at].name
      and identical(after[at].range, if at == position { range } else { before[at].range })
  }
}

pub fn with_new_range(evidence: [Measurement], position: Size, range: Range) -> List<Measurement> {
  proved require position < evidence.size
  claim has_new_range(result, evidence, position, range)

  var revised = copy evidence
  revised[position].range = range
  revised
}

pub spec fn is_withheld_from(after: [Measurement], before: [Measurement], withheld: Int) -> Bool {
  has_new_range(after, before, withheld, any_value)
}

// The withheld measurement stays in the list, so that the model's bounds still line up with it.
pub fn withhold(evidence: [Measurement], withheld: Size) -> List<Measurement> {
  proved require withheld < evidence.size
  claim is_withheld_from(result, evidence, withheld)

  with_new_range(evidence, withheld, any_value)
}

// What the model says of a region.
pub type Answer =
  // A range for each measurement, in order, that holds whatever any point of the region predicts.
  | bounds(List<Range>)
  // The model's own words on why it can't say. They're bytes, since they needn't be UTF-8.
  | failed(List<u8>)

pub type Verdict =
  // Every point of the region fits every measurement.
  | consistent
  // No point of the region fits the measurement at this position.
  | excluded(Size)
  | undecided(Doubt)

// Why a region is undecided.
pub type Doubt =
  // The bounds meet every measurement, but reach outside at least one.
  | overlaps
  // The model said that it failed.
  | model_failed
  // The model gave the wrong number of bounds, or one that holds no real number.
  | bad_bounds
  // The allowance of model calls ran out before this region's turn, or an aimed search passed it
  // by, or it's half of a region that a correction split.
  | not_asked

pub spec fn is_usable(bounds: [Range], evidence: [Measurement]) -> Bool {
  bounds.size == evidence.size and every bound in bounds { bound.is_valid() }
}

// Whether the answer is a usable one whose bounds miss the measurement at that position entirely.
pub spec fn rules_out(answer: Answer?, evidence: [Measurement], at: Int) -> Bool {
  answer is some(:bounds(bounds))
    and is_usable(bounds, evidence)
    and 0 <= at < evidence.size
    and bounds[at].misses(evidence[at].range)
}

// Whether the answer is a usable one whose bounds lie inside every measurement.
pub spec fn confirms(answer: Answer?, evidence: [Measurement]) -> Bool {
  answer is some(:bounds(bounds))
    and is_usable(bounds, evidence)
    and every at in 0..evidence.size { bounds[at].is_within(evidence[at].range) }
}

// Whether that's the reason to give for an answer that decides nothing.
pub spec fn is_doubt_about(doubt: Doubt, answer: Answer?, evidence: [Measurement]) -> Bool {
  match doubt {
    :overlaps => answer is some(:bounds(bounds)) and is_usable(bounds, evidence)
    :model_failed => answer is some(:failed(_))
    :bad_bounds => answer is some(:bounds(bounds)) and not is_usable(bounds, evidence)
    :not_asked => answer is none
  }
}

// Whether the answer supports the verdict, and allows no other.
pub spec fn is_justified(verdict: Verdict, answer: Answer?, evidence: [Measurement]) -> Bool {
  is_spared = every at in 0..evidence.size { not rules_out(answer, evidence, at) }
  match verdict {
    :consistent => is_spared and confirms(answer, evidence)
    :excluded(at) => rules_out(answer, evidence, at)
      and every earlier in 0..at { not rules_out(answer, evidence, earlier) }
    :undecided(doubt) =>
      is_spared and not confirms(answer, evidence) and is_doubt_about(doubt, answer, evidence)
  }
}

// Decides on a region from the model's answer, which is none if the model wasn't asked. If the
// bounds miss several measurements, the verdict names the first.
pub fn judge(answer: Answer?, evidence: [Measurement]) -> Verdict {
  claim is_justified(result, answer, evidence)

  given = answer else return :undecided(:not_asked)
  :bounds(bounds) = given else return :undecided(:model_failed)

  // One broken bound casts doubt on the calculation behind the others, so none of them is used.
  if bounds.size != evidence.size or not bounds.all(bound => bound.is_valid()) {
    return :undecided(:bad_bounds)
  }

  var is_inside_all = true
  for at, measurement in evidence {
    if bounds[at].misses(measurement.range) { return :excluded(at) }
    if not bounds[at].is_within(measurement.range) { is_inside_all = false }
  }

  if is_inside_all { :consistent } else { :undecided(:overlaps) }
}
