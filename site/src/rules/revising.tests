import ./fixtures {
  chevy, chevy_tune_up, ford, ford_overhaul, ford_tune_up, plugs, pump, repair_of, small_order,
  small_trip, small_wishlist,
}
import ./wishlist { Part }

test "editing a repair to need more doesn't take another car's pieces" {
  var order = small_order(), list = small_wishlist()
  order.pack_for([ford_overhaul, chevy_tune_up])
  list.put_repair(ford_overhaul, repair_of(ford, :off_road, [(plugs, 5), (pump, 1)]))
  order.revise(list)
  expect order.complete == [chevy_tune_up]
}

test "removing a car takes out the packs that only it wanted" {
  var order = small_order(), list = small_wishlist()
  order.pack_for([chevy_tune_up, ford_tune_up, ford_overhaul])
  list.remove_car(ford)
  order.revise(list)
  expect (order.packs_of(plugs), order.packs_of(pump)) == (1, 0)
  expect order.complete == [chevy_tune_up]
}

test "a removed repair's pieces go to a waiting one that they finish, before anything comes out" {
  var order = small_order(), list = small_wishlist()
  order.pack_for([chevy_tune_up])
  list.remove_repair(chevy_tune_up)
  order.revise(list)
  expect order.packs_of(plugs) == 1 and order.complete == [ford_tune_up]
}

test "of a removed repair's part, only the packs that finished nothing before are left" {
  var list = small_wishlist()
  list.remove_repair(ford_tune_up)
  list.put_repair(ford_overhaul, repair_of(ford, :off_road, [(plugs, 30), (pump, 1)]))
  var order = Order(small_trip, list)
  order.pack_for([chevy_tune_up])
  order.add_pack(plugs)
  list.remove_repair(chevy_tune_up)
  order.revise(list)
  expect order.packs_of(plugs) == 1 and order.complete == []
}

test "a repair that an edit makes incomplete keeps its packs, even one that it takes less of" {
  var order = small_order(), list = small_wishlist()
  list.remove_repair(chevy_tune_up)
  list.remove_repair(ford_tune_up)
  order.revise(list)
  order.pack_for([ford_overhaul])
  list.put_repair(ford_overhaul, repair_of(ford, :off_road, [(plugs, 1), (pump, 2)]))
  order.revise(list)
  expect (order.packs_of(plugs), order.packs_of(pump)) == (1, 1) and order.complete == []
}

test "a repair that an edit makes incomplete keeps its packs, though the edit removes another" {
  var list = small_wishlist()
  list.put_repair(chevy_tune_up, repair_of(chevy, :can_wait, [(plugs, 10)]))
  list.put_repair(ford_tune_up, repair_of(ford, :soon, [(plugs, 10)]))
  list.put_repair(ford_overhaul, repair_of(ford, :off_road, [(plugs, 30), (pump, 1)]))
  var order = Order(small_trip, list)
  order.pack_for([chevy_tune_up, ford_tune_up])
  list.remove_repair(chevy_tune_up)
  list.put_repair(ford_tune_up, repair_of(ford, :soon, [(plugs, 10), (pump, 1)]))
  order.revise(list)
  expect order.packs_of(plugs) == 1 and order.complete == []
}

test "a pack that a change of size makes unused stays, though the edit removes a repair" {
  var list = small_wishlist()
  list.put_repair(chevy_tune_up, repair_of(chevy, :can_wait, [(plugs, 20)]))
  list.put_repair(ford_tune_up, repair_of(ford, :soon, [(plugs, 20)]))
  list.put_repair(ford_overhaul, repair_of(ford, :off_road, [(plugs, 90), (pump, 1)]))
  var order = Order(small_trip, list)
  order.pack_for([chevy_tune_up, ford_tune_up])
  list.remove_repair(chevy_tune_up)
  list.put_part(plugs, Part { ..list.parts[plugs], pack_size: 20 })
  order.revise(list)

  // Of the four packs, the new size makes two unused, and the removal frees a third.
  expect order.packs_of(plugs) == 3 and order.complete == [ford_tune_up]
}
