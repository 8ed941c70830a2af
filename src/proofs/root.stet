// The lemmas behind root.stet's claims.
part of root

proof fn at_most_root(number: Int, top: Int, bottom: Int) {
  require bottom > 0, signed_square_of(number) * bottom <= top
  claim number <= signed_root_of(top.floor_div(bottom))

  prove signed_square_of(number) <= top.floor_div(bottom)
}
