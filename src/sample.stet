// One answer of the caller's formula.

// What the formula gave for the input `x`. The value is NaN where the formula failed.
pub data Sample { x: F64, value: F64 }
