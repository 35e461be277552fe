// Keeps account of the model's calls that fail. The regions can't, since one that's split is gone.

import ./evidence { Answer, Measurement, is_usable }
import ./grid { holds }
import ./range { Range }

pub type Calls = Int where it >= 0

// What was wrong with one answer of the model. All but the first case are broken bounds.
pub type Fault =
  // The model said that it failed, in these words.
  | threw(List<u8>)
  | wrong_count(BoundCount)
  // The name of the first measurement whose bound holds no real number.
  | broken_bound(Text)

pub data BoundCount { returned: Size, wanted: Size }

// Says what was wrong. It's bytes, since the model's own words needn't be UTF-8.
export fn Fault.reason(self) -> List<u8> {
  claim if self is :threw(message) { result == message }

  match self {
    :threw(message) => message
    :wrong_count(count) => {
      returned = count.returned.with_noun("bound", "bounds")
      wanted = count.wanted.with_noun("measurement", "measurements")
      "the model returned {returned} for {wanted}".into_bytes()
    }
    :broken_bound(name) => "the model's bound for \"{name}\" holds no number".into_bytes()
  }
}

// A call that threw or gave broken bounds, with the ranges that the model was given.
pub data FailedCall { ranges: List<Range>, fault: Fault }

// How many of one search's calls failed in each way, and the earliest that failed in either.
pub data FailedCalls { threw: Calls = 0, bad_bounds: Calls = 0, first: FailedCall? = none }

pub spec fn is_thrown(answer: Answer?) -> Bool { answer is some(:failed(_)) }

pub spec fn is_broken(answer: Answer?, evidence: [Measurement]) -> Bool {
  answer is some(:bounds(bounds)) and not is_usable(bounds, evidence)
}

// Whether that's the fault to find with the answer.
pub spec fn is_fault_of(fault: Fault, answer: Answer?, evidence: [Measurement]) -> Bool {
  match fault {
    :threw(message) => answer is some(:failed(words)) and message == words
    :wrong_count(count) => answer is some(:bounds(bounds))
      and count.returned == bounds.size
      and count.wanted == evidence.size
      and count.returned != count.wanted
    :broken_bound(name) => answer is some(:bounds(bounds))
      and bounds.size == evidence.size
      and any at in 0..bounds.size {
        name == evidence[at].name
          and not bounds[at].is_valid()
          and every earlier in 0..at { bounds[earlier].is_valid() }
      }
  }
}

// Returns none if the answer can be used.
fn fault_of(answer: Answer, evidence: [Measurement]) -> Fault? {
  claim (result is not none) == (is_thrown(answer) or is_broken(answer, evidence))
  claim if result is some(fault) { is_fault_of(fault, answer, evidence) }

  match answer {
    :failed(message) => :threw(message)
    :bounds(bounds) if bounds.size != evidence.size =>
      :wrong_count(BoundCount { returned: bounds.size, wanted: evidence.size })
    :bounds(bounds) =>
      :broken_bound(evidence[try bounds.find_where(bound => not bound.is_valid())].name)
  }
}

// Takes account of one more call, if it failed.
pub fn FailedCalls.note(edit self, ranges: [Range], answer: Answer, evidence: [Measurement]) {
  proved require @threw + @bad_bounds < Int.max_value()

  fault = fault_of(answer, evidence) else return
  if fault is :threw(_) { @threw += 1 } else { @bad_bounds += 1 }
  if @first is none { @first = FailedCall { ranges, fault } }
}
