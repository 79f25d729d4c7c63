import ./samples { bag, cart, family }

test "a flight's bags stay with their own families when the others are left out" {
  traffic = Traffic {
    families: [family(10, flight: 2), family(20), family(30, flight: 2), family(40)],
    carts: [cart(0), cart(5)],
    bags: [bag(3, length: 63, on_cart: 1), bag(0), bag(1, length: 61), bag(2)],
  }

  expect only(traffic, 1) == Traffic {
    families: [family(20), family(40)],
    carts: traffic.carts,
    bags: [bag(1, length: 63, on_cart: 1), bag(0, length: 61)],
  }
}
