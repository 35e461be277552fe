// All the numbers from low to high, including both. Either end may be infinite.
pub data Range { low: F64, high: F64 }

pub const any_value = Range { low: -F64.infinity(), high: F64.infinity() }

pub spec fn Range.has(self, value: F64) -> Bool { @low <= value <= @high }

// Whether the range holds any real number. One with a NaN, or with its ends swapped, doesn't.
pub fn Range.is_valid(self) -> Bool {
  claim result == any value: F64 { value.is_finite() and @has(value) }

  @low <= @high and @low < F64.infinity() and @high > -F64.infinity()
}

// Whether the two ranges have no number in common. Ranges that only touch have one.
pub fn Range.misses(self, other: Range) -> Bool {
  claim if result {
    every value: F64 { not (@has(value) and other.has(value)) }
  }

  claim if @is_valid() and other.is_valid() and not result { @has(other.low) or other.has(@low) }

  @high < other.low or other.high < @low
}

pub fn Range.is_within(self, other: Range) -> Bool {
  claim if result {
    every value: F64 {
      if @has(value) { other.has(value) }
    }
  }

  claim if other.has(@low) and other.has(@high) { result }

  other.low <= @low and @high <= other.high
}
