// What a Run keeps true between its steps. The rules in history.stet follow from these.

part of run

spec fn has_no_repeats(items: [Size]) -> Bool { items.all_distinct(item => item) }

spec fn chute_of(traffic: Traffic, bag: Int) -> Int {
  if traffic.bags.get(bag) is some(piece) and traffic.carts.get(piece.cart) is some(cart) {
    cart.chute
  } else {
    -1
  }
}
