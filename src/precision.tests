test "any fraction with 1 on top can be picked" (per_inch: Parts) {
  expect Precision.read("1/{per_inch}") == Precision { per_inch }
}
