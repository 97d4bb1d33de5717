// The two kinds of floating-point number that the simplex method can work in, and helpers for F64s.

// Differences below this are taken to be floating-point noise.
pub const noise = 1e-12

// These are one instruction each, since unlike min and max they needn't deal with a NaN.
pub inline fn lesser(a: F64, b: F64) -> F64 {
  if a < b { a } else { b }
}

pub inline fn greater(a: F64, b: F64) -> F64 {
  if a > b { a } else { b }
}

pub trait Real: Plain {
  // Dividing by less than this would magnify the noise too much.
  const least_pivot: F64

  // Well above the noise in a number of about 1, and well below `least_pivot`.
  const leeway: F64

  from_float(float: F64) -> Self
  nearest_float(self) -> F64
  is_below(self, other: Self) -> Bool
  plus(self, float: F64) -> Self
  minus(self, other: Self) -> Self
  times(self, other: Self) -> Self
  over(self, other: Self) -> Self

  // Multiplies by 0 or 1.
  masked(self, mask: F64) -> Self
}

pub F64 is Real {
  least_pivot = 1e-9
  leeway = 1e-14

  fn from_float(float: F64) -> F64 { float }
  fn nearest_float(self) -> F64 { self }
  fn is_below(self, other: F64) -> Bool { self < other }
  fn plus(self, float: F64) -> F64 { self + float }
  fn minus(self, other: F64) -> F64 { self - other }
  fn times(self, other: F64) -> F64 { self * other }
  fn over(self, other: F64) -> F64 { self / other }
  fn masked(self, mask: F64) -> F64 { self * mask }
}

// A "double-double", which has about 32 digits: the nearest F64, and what that leaves over.
pub type Wide { high: F64, low: F64 }

pub Wide is Real {
  least_pivot = 1e-15
  leeway = 1e-20

  fn from_float(float: F64) -> Wide { Wide { high: float, low: 0.0 } }
  fn nearest_float(self) -> F64 { @high }
  fn is_below(self, other: Wide) -> Bool { (@high, @low) < (other.high, other.low) }

  inline fn plus(self, float: F64) -> Wide { exact_sum(@high, float).corrected(@low) }

  inline fn minus(self, other: Wide) -> Wide {
    exact_sum(@high, -other.high).corrected(@low - other.low)
  }

  inline fn times(self, other: Wide) -> Wide {
    exact_product(@high, other.high).corrected(@high * other.low + @low * other.high)
  }

  inline fn over(self, other: Wide) -> Wide {
    rough = Wide { high: @high / other.high, low: 0.0 }
    rough.corrected(@minus(rough.times(other)).high / other.high)
  }

  fn masked(self, mask: F64) -> Wide { Wide { high: @high * mask, low: @low * mask } }
}

inline fn exact_sum(a: F64, b: F64) -> Wide {
  high = a + b
  from_b = high - a
  Wide { high, low: (a - (high - from_b)) + (b - from_b) }
}

inline fn exact_product(a: F64, b: F64) -> Wide {
  high = a * b
  Wide { high, low: a.mul_add(b, -high) }
}

// Adds an amount that's about as small as the low part.
inline fn Wide.corrected(self, amount: F64) -> Wide {
  rest = @low + amount
  high = @high + rest
  Wide { high, low: rest - (high - @high) }
}
