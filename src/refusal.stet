// Checks the numbers that a caller supplies, and says which one is wrong.

// Why an act can't be simulated.
pub data Refusal {
  // The input that's at fault, such as "pulleys[1].efficiency".
  field: Text,
  // What it has to be, such as "above 0 and at most 1".
  must_be: Text,
}

pub Refusal is Shown {
  fn text(self) -> Text { "{@field} must be {@must_be}" }
}

pub fn check(is_met: Bool, field: Str, must_be: Str) fails Refusal {
  if not is_met { fail Refusal { field, must_be } }
}

pub fn check_positive(value: F64, field: Str) fails Refusal {
  check(value.is_finite() and value > 0.0, field, "a finite number above 0")
}

pub fn check_not_negative(value: F64, field: Str) fails Refusal {
  check(value.is_finite() and value >= 0.0, field, "a finite number, 0 or more")
}

pub spec fn is_positive(value: F64) -> Bool { 0.0 < value < F64.infinity() }

pub spec fn is_not_negative(value: F64) -> Bool { 0.0 <= value < F64.infinity() }
