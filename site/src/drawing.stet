// What the charts share.

// A length for a style, which is rounded down to a hundredth of a percent.
pub fn percent(part: Int, whole: Int) -> F64 {
  if whole == 0 { 0.0 } else { F64(part * 10_000 / whole) / 100.0 }
}
