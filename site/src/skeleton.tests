import ./helpers { square_design }

test "nothing can be tied to an anchor that the design doesn't have" {
  var web = Web(1000, 4)
  for anchor in -1..=4 {
    expect (tie_at(edit web, square_design(), :twig(anchor)) is none) == (anchor is -1 | 4)
  }
}
