// Checks the unknowns and the evidence that a caller gives, before the model is asked anything.

import ./evidence { Measurement }
import ./grid { Unknown, has_ordered_lines, holds }

// Each case that has a Text has the name at fault.
pub type BadProblem = blank_name | repeated_name(Text) | bad_grid(Text) | bad_measurement(Text)

BadProblem is Shown {
  fn text(self) -> Text {
    match self {
      :blank_name => "every unknown and every measurement needs a name"
      :repeated_name(name) => "the name \"{name}\" is used twice"
      :bad_grid(name) => "the unknown \"{name}\" needs two or more finite grid lines, lowest first"
      :bad_measurement(name) => "the range of the measurement \"{name}\" holds no number"
    }
  }
}

export fn BadProblem.message(self) -> Text { "{self}" }

// Whether no name is blank, and no two are the same.
pub spec fn are_good_names(names: [Text]) -> Bool {
  every at in 0..names.size {
    not names[at].is_blank() and every earlier in 0..at { names[earlier] != names[at] }
  }
}

pub spec fn is_good_problem(unknowns: [Unknown], evidence: [Measurement]) -> Bool {
  are_good_names(unknowns.map(unknown => unknown.name))
    and are_good_names(evidence.map(measurement => measurement.name))
    and (every unknown in unknowns { has_ordered_lines(unknown) })
    and every measurement in evidence { measurement.range.is_valid() }
}

pub fn check_problem(unknowns: [Unknown], evidence: [Measurement]) fails BadProblem {
  claim succeeds == is_good_problem(unknowns, evidence)

  // An unknown that was measured directly may share its name with that measurement.
  check_names(unknowns.map(unknown => unknown.name))
  check_names(evidence.map(measurement => measurement.name))

  for unknown in unknowns {
    if not unknown.is_valid() { fail :bad_grid(unknown.name) }
  }

  for measurement in evidence { check_measurement(measurement) }
}

pub fn check_measurement(measurement: Measurement) fails BadProblem {
  // Every prediction would miss a range whose ends were swapped.
  if not measurement.range.is_valid() { fail :bad_measurement(measurement.name) }
}

fn check_names(names: [Text]) fails BadProblem {
  claim succeeds == are_good_names(names)

  var seen = Set<Text>()
  for at, name in names {
    invariant every other: Text { seen.has(other) == names[..at].has(other) }

    if name.is_blank() { fail :blank_name }
    if seen.has(name) { fail :repeated_name(name) }
    seen.add(name)
  }
}
