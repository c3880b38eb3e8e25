import ./fixtures {
  car_owned_by, chevy, chevy_tune_up, ford, ford_overhaul, ford_tune_up, plugs, pump, repair_of,
  small_wishlist,
}

test "repairs are put in order of urgency, and then of listing" {
  var list = small_wishlist()
  list.put_repair(RepairId(0), repair_of(chevy, :soon, [(pump, 1)]))
  expect list.by_urgency() == [ford_overhaul, ford_tune_up, RepairId(0), chevy_tune_up]
}

test "sixteen plugs take two packs of ten" { expect small_wishlist().packs_wanted(plugs) == 2 }

test "a member's second car is theirs, however their name is typed" {
  var list = small_wishlist()
  list.put_car(CarId(3), car_owned_by("RAUL"))
  expect list.members() == ["Ana", "Raúl"]
}

test "correcting a name's spelling on one car corrects it on the member's others" {
  var list = small_wishlist()
  list.put_car(CarId(3), car_owned_by("Ana"))
  list.put_car(chevy, car_owned_by("Aná"))
  expect list.members() == ["Aná", "Raúl"]
}

test "a car takes its repairs with it, which frees their parts to be removed" {
  var list = small_wishlist()
  expect list.remove_part(pump) fails Refusal.part_in_use
  list.remove_car(ford)
  expect list.repairs.keys() == [chevy_tune_up]
  list.remove_part(pump)
  expect list.parts.keys() == [plugs]
}

test "a repair needs a known car and at least one known part" {
  var list = small_wishlist()
  id = RepairId(9)
  expect list.put_repair(id, repair_of(CarId(9), :soon, [(pump, 1)])) fails Refusal.unknown_car
  expect list.put_repair(id, repair_of(ford, :soon, [])) fails Refusal.no_parts
  expect list.put_repair(id, repair_of(ford, :soon, [(PartId(9), 1)])) fails Refusal.unknown_part
  expect list == small_wishlist()
}
