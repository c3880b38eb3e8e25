import ./fixtures { random_order, small_order, small_trip, small_wishlist }
import ./wishlist { Wishlist }

test "both orders are read back exactly as they were saved" (seed: u32, other_seed: u32?) {
  var current = random_order(seed, 6)
  current.pack_for(current.waiting().reversed()[..current.waiting().size / 2])
  var shelf = Shelf { current, kept: other_seed.map(it => random_order(it, 6)) }
  for _ in 0..2 {
    text = json.encode(shelf)
    expect json.try_decode<Shelf>(text) == shelf
    expect json.encode(json.decode<Shelf>(text)) == text
    shelf.swap()
  }
}

const first_release: Str = embed "first_release.json"

test "an order that was saved alone is read with none kept, and an earlier release reads a shelf" {
  var shelf = json.decode<Shelf>(first_release)
  expect shelf == Shelf { current: json.decode<Order>(first_release), kept: none }
  shelf.kept = small_order()
  expect json.decode<Order>(json.encode(shelf)) == shelf.current
}

test "an order that has parts but no cars takes the kept one's place, and a blank one doesn't" {
  var list = small_wishlist()
  for car in list.cars.keys() { list.remove_car(car) }
  (parts_only, blank) = (Order(small_trip, list), Order(small_trip, Wishlist()))
  var shelf = Shelf { current: parts_only, kept: small_order() }
  for _ in 0..2 {
    shelf.replace(blank, false, small_order())
    expect shelf == Shelf { current: blank, kept: parts_only }
  }
}
