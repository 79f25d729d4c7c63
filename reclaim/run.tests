import ./samples { from_one_cart, small_carousel }

test "a run with nobody in it ends at once" {
  expect run(small_carousel(), from_one_cart([], [])).ended == 0
}
