import ./fixtures {
  chevy_tune_up, ford, ford_overhaul, ford_tune_up, plugs, pump, repair_of, small_order,
  small_wishlist,
}

test "a pack goes to the most urgent repair that it can finish" {
  var order = small_order()
  order.add_pack(plugs)
  expect order.complete == [ford_tune_up]
  expect order.spare_pieces(plugs) == 2
  order.add_pack(pump)
  expect order.complete == [ford_tune_up, ford_overhaul]
  expect order.waiting() == [chevy_tune_up]
}

test "a promise holds against a more urgent repair until someone hands it over" {
  var order = small_order()
  order.pack_for([chevy_tune_up])
  order.add_pack(pump)
  expect order.complete == [chevy_tune_up, ford_overhaul]
  order.put_first(ford_tune_up)
  expect order.complete == [ford_tune_up, ford_overhaul]
}

test "packing for a repair uses spare pieces before it buys a pack, and twice is as once" {
  var order = small_order()
  order.pack_for([chevy_tune_up])
  order.pack_for([ford_overhaul, ford_overhaul])
  order.pack_for([chevy_tune_up])
  expect (order.packs_of(plugs), order.packs_of(pump)) == (1, 1)
  expect order.complete == [chevy_tune_up, ford_overhaul]
}

test "packs stay between none and all that are wanted" {
  var order = small_order()
  order.remove_pack(plugs)
  for _ in 0..3 { order.add_pack(plugs) }
  expect order.packs_of(plugs) == 2
}

test "when a pack comes out, the least urgent repair loses its pieces" {
  var order = small_order()
  order.pack_for([chevy_tune_up, ford_tune_up, ford_overhaul])
  order.remove_pack(plugs)
  expect order.waiting() == [chevy_tune_up]
}

test "taking out a repair leaves the pack that it shared" {
  var order = small_order()
  order.pack_for([chevy_tune_up, ford_overhaul])
  order.take_out(ford_overhaul)
  expect (order.packs_of(plugs), order.packs_of(pump)) == (1, 0)
  expect order.complete == [chevy_tune_up]
}

test "a pack that finishes nothing can be taken out" {
  var order = small_order()
  order.add_pack(pump)
  order.take_out_unused()
  expect order.packs_of(pump) == 0
  order.pack_for([ford_overhaul])
  order.take_out_unused()
  expect order.complete == [ford_overhaul, ford_tune_up]
}

test "editing a repair to need more doesn't take another car's pieces" {
  var order = small_order(), list = small_wishlist()
  order.pack_for([ford_overhaul, chevy_tune_up])
  list.put_repair(ford_overhaul, repair_of(ford, :off_road, [(plugs, 5), (pump, 1)]))
  order.revise(list)
  expect order.complete == [chevy_tune_up]
}

test "removing a car takes out the packs that only it wanted" {
  var order = small_order(), list = small_wishlist()
  order.pack_for([chevy_tune_up, ford_tune_up, ford_overhaul])
  list.remove_car(ford)
  order.revise(list)
  expect (order.packs_of(plugs), order.packs_of(pump)) == (1, 0)
  expect order.complete == [chevy_tune_up]
}

test "saved text that promises the same plugs twice isn't read" {
  var order = small_order()
  order.pack_for([chevy_tune_up])
  text = json.encode(order)
  expect json.try_decode<Order>(text) == order
  expect json.try_decode<Order>(text.replace(`"complete":[1]`, `"complete":[1,2]`)) is none
}
