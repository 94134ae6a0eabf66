// Complex numbers, with just the operations that the fit needs.

pub data Complex { re: F64 = 0.0, im: F64 = 0.0 }

pub fn Complex.plus(self, other: Complex) -> Complex {
  Complex { re: @re + other.re, im: @im + other.im }
}

pub fn Complex.minus(self, other: Complex) -> Complex {
  Complex { re: @re - other.re, im: @im - other.im }
}

pub fn Complex.times(self, other: Complex) -> Complex {
  Complex { re: @re * other.re - @im * other.im, im: @re * other.im + @im * other.re }
}

pub fn Complex.scaled(self, factor: F64) -> Complex {
  Complex { re: @re * factor, im: @im * factor }
}

pub fn Complex.conjugate(self) -> Complex { Complex { re: @re, im: -@im } }

// Returns the square of the magnitude.
pub fn Complex.power(self) -> F64 { @re * @re + @im * @im }

pub fn Complex.size(self) -> F64 { @power().sqrt() }

pub fn Complex.angle(self) -> F64 { @im.atan2(@re) }

pub fn Complex.exp(self) -> Complex { Complex { re: @im.cos(), im: @im.sin() }.scaled(@re.exp()) }
