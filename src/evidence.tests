const infinity = F64.infinity()

const evidence: List<Measurement> = [
  Measurement { name: "skid", range: Range { low: 20.0, high: 30.0 } },
  Measurement { name: "rest", range: Range { low: 50.0, high: infinity } },
]

fn verdict_on(bounds: List<(F64, F64)>) -> Verdict {
  judge(Answer.bounds(bounds.map(((low, high)) => Range { low, high })), evidence)
}

test "bounds inside every measurement are consistent" {
  expect verdict_on([(21.0, 29.0), (60.0, 70.0)]) == :consistent
  expect verdict_on([(20.0, 30.0), (50.0, infinity)]) == :consistent
}

test "the first measurement that's missed is named" {
  expect verdict_on([(31.0, 40.0), (60.0, 70.0)]) == :excluded(0)
  expect verdict_on([(10.0, 25.0), (10.0, 49.0)]) == :excluded(1)
  expect verdict_on([(10.0, 19.0), (10.0, 49.0)]) == :excluded(0)
}

test "bounds that only touch a measurement don't miss it" {
  expect verdict_on([(30.0, 40.0), (60.0, 70.0)]) == :undecided(:overlaps)
  expect verdict_on([(10.0, 20.0), (60.0, 70.0)]) == :undecided(:overlaps)
  expect verdict_on([(30.0.nextafter(40.0), 40.0), (60.0, 70.0)]) == :excluded(0)
}

test "a model may say that it knows nothing of one measurement" {
  expect verdict_on([(-infinity, infinity), (60.0, 70.0)]) == :undecided(:overlaps)
  expect verdict_on([(-infinity, infinity), (10.0, 20.0)]) == :excluded(1)
}

test "an answer with a broken bound excludes nothing" {
  nan = F64.nan()
  broken = each((nan, 9.0), (60.0, nan), (70.0, 60.0), (infinity, infinity), (-infinity, -infinity))
  expect verdict_on([(0.0, 1.0), broken]) == :undecided(:bad_bounds)
}

test "an answer with too few or too many bounds excludes nothing" {
  expect verdict_on(List.filled(each(0, 1, 3), (0.0, 1.0))) == :undecided(:bad_bounds)
}

test "a region with no bounds is undecided" {
  expect judge(Answer.failed([]), evidence) == :undecided(:model_failed)
  expect judge(none, evidence) == :undecided(:not_asked)
}
