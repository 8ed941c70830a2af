import ./helpers { fraction }

fn length(marks: Int, per_inch: Parts) -> Text { length_text(Integer.from_int(marks), per_inch) }

test length {
  0, 16     => `0"`
  8, 16     => `1/2"`
  56, 16    => `3-1/2"`
  191, 16   => `11-15/16"`
  192, 16   => `1' 0"`
  193, 16   => `1' 0-1/16"`
  1592, 16  => `8' 3-1/2"`
  -1592, 16 => `-8' 3-1/2"`
  -1, 16    => `-1/16"`
  13, 1     => `1' 1"`
  14, 10    => `1-2/5"`
}

fn number(top: Int, bottom: Int) -> Text { number_text(:rational(fraction(top, bottom))) }

test number {
  0, 1  => "0"
  26, 2 => "13"
  6, 8  => "3/4"
  8, 3  => "2-2/3"
  -8, 3 => "-2-2/3"
}
