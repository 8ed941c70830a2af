// The lemmas behind roof.stet's claims.
part of roof

proof fn Function.scales_with_run(
  self,
  pitch: Ratio,
  run: Fraction,
  per_inch: Fraction,
  side: Fraction,
) {
  require per_inch.equals(@square(pitch, Fraction { top: 1 })), side.equals(run.times(per_inch))
  claim side.equals(@square(pitch, run))

  unit = @square(pitch, Fraction { top: 1 })
  equal_product(side, run, per_inch, run, unit)
}
