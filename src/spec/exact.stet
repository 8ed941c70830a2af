// Fractions as claims see them, by the schoolbook rules. They're never reduced, and none of this
// runs.

pub spec data Fraction { top: Int, bottom: Int = 1 }

pub spec fn Fraction.equals(self, other: Fraction) -> Bool {
  @bottom != 0 and other.bottom != 0 and @top * other.bottom == other.top * @bottom
}

pub spec fn Fraction.plus(self, other: Fraction) -> Fraction {
  Fraction { top: @top * other.bottom + other.top * @bottom, bottom: @bottom * other.bottom }
}

pub spec fn Fraction.times(self, other: Fraction) -> Fraction {
  Fraction { top: @top * other.top, bottom: @bottom * other.bottom }
}

pub spec fn Fraction.over(self, divisor: Fraction) -> Fraction {
  Fraction { top: @top * divisor.bottom, bottom: @bottom * divisor.top }
}

// The square, with the number's own sign. No two numbers share one.
pub spec fn Fraction.signed_square(self) -> Fraction {
  Fraction { top: @top * @top.abs(), bottom: @bottom * @bottom.abs() }
}
