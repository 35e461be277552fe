// Finds the values of some unknowns that fit the evidence, by asking the caller's model for bounds
// on what each region of a grid predicts.
