// What the proof of the odds takes for granted about floats.

// A float holds every whole number up to this, which is 2^53.
pub const most_exact = 9_007_199_254_740_992

// The count that a float holds, or -1 if it isn't a whole number from 0 to `most_exact`.
pub spec fn whole(count: F64) -> Int {
  opaque

  number = count.to_int() else return -1
  if 0 <= number <= most_exact and F64(number) == count { number } else { -1 }
}

pub spec fn is_exact_for(a: F64, b: F64) -> Bool {
  if whole(a) >= 0 and whole(b) >= 0 {
    (whole(a) + whole(b) > most_exact or whole(a + b) == whole(a) + whole(b))
      and (whole(a) * whole(b) > most_exact or whole(a * b) == whole(a) * whole(b))
  }
}

// Floats add and multiply such counts without rounding. IEEE 754 promises that, but the prover
// doesn't know it, so the claims of odds.stet have it as a condition, and it's only tested.
pub spec fn floats_are_exact() -> Bool {
  opaque

  every a: F64 {
    every b: F64 { is_exact_for(a, b) }
  }
}

// Few generated floats are large whole numbers, so this also tries sums and products at the limit.
pub proof fn floats_do_count_exactly(a: F64, b: F64, large: Size, small: u32) {
  tested claim is_exact_for(a, b)
  tested claim is_exact_for(F64(large % most_exact), F64(most_exact - large % most_exact))
  tested claim is_exact_for(F64(most_exact / max(1, small)), F64(small))
}
