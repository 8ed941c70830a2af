// Helpers that several modules' tests share.
import big { Integer }
import ./ratio { Ratio }

pub fn fraction(top: Int, bottom: Int) -> Ratio {
  Ratio(Integer.from_int(top), Integer.from_int(bottom))
}
