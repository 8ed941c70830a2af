// The fraction of an inch that the user picks for the answers.
import ./ratio { Parts }

pub data Precision { per_inch: Parts }

pub Precision is Shown, FromText {
  misfit = "must be a fraction such as 1/8 or 1/32, or 1 for whole inches"

  fn text(self) -> Text { "1/{@per_inch}" }

  // A bare 2 is refused, since it could mean half an inch or two inches.
  fn read(text: Str) -> Precision? {
    claim if result is some(precision) and text != "1" {
      text.starts_with("1/") and precision.per_inch == value_of_digits(text.bytes[2..], 10)
    }

    claim if text == "1" { result == Precision { per_inch: 1 } }

    if text == "1" { return Precision { per_inch: 1 } }
    digits = try text.strip_prefix("1/")
    Precision { per_inch: try Parts.of(try digits.parse_digits(10)) }
  }
}
