// The lemmas behind quotient.stet's claims.
part of quotient

// If a * x + b * y isn't negative at the four corners of a box, it isn't anywhere inside it.
proof fn linear_in_box(
  a: Int,
  b: Int,
  x_low: Int,
  x_high: Int,
  y_low: Int,
  y_high: Int,
  point: Candidate,
) {
  require point.unit > 0
  require x_low * point.unit <= point.top <= x_high * point.unit
  require y_low * point.unit <= point.bottom <= y_high * point.unit
  require a * x_low + b * y_low >= 0, a * x_low + b * y_high >= 0
  require a * x_high + b * y_low >= 0, a * x_high + b * y_high >= 0
  claim a * point.top + b * point.bottom >= 0

  x = if a >= 0 { x_low } else { x_high }
  y = if b >= 0 { y_low } else { y_high }
  scaling_keeps_order(x * point.unit, point.top, a.abs())
  scaling_keeps_order(y * point.unit, point.bottom, b.abs())
}

proof fn corners_settle(
  count: Int,
  parts: Int,
  top_low: Int,
  top_high: Int,
  low: Int,
  high: Int,
  point: Candidate,
) {
  require point.unit > 0, low > 0 or high < 0
  require top_low * point.unit <= point.top <= top_high * point.unit
  require low * point.unit <= point.bottom <= high * point.unit
  require is_nearest(count, parts, top_low, low), is_nearest(count, parts, top_low, high)
  require is_nearest(count, parts, top_high, low), is_nearest(count, parts, top_high, high)
  claim is_nearest(count, parts, point.top, point.bottom)

  side = if low > 0 { 1 } else { -1 }
  linear_in_box(2 * parts, side - 2 * count, top_low, top_high, low, high, point)
  linear_in_box(-2 * parts, side + 2 * count, top_low, top_high, low, high, point)
}
