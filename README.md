# feasible

A library for C++ that finds the values of some unknowns, such as a car's speed, that fit the evidence. SPEC.md describes it.
