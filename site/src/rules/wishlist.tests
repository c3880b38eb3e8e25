import ./fixtures {
  car_owned_by, chevy, chevy_tune_up, ford, ford_overhaul, ford_tune_up, plugs, pump, repair_of,
  small_wishlist,
}

test "repairs are put in order of urgency, and then of listing" {
  var list = small_wishlist()
  list.put_repair(RepairId(0), repair_of(chevy, :soon, [(pump, 1)]))
  expect list.by_urgency() == [ford_overhaul, ford_tune_up, RepairId(0), chevy_tune_up]
}

test "sixteen plugs take two packs of ten" { expect small_wishlist().packs_wanted(plugs) == 2 }

test "a member's second car is theirs, however their name is typed" {
  var list = small_wishlist()
  list.put_car(CarId(3), car_owned_by("RAUL"))
  expect list.members() == ["Ana", "Raúl"]
}

test "correcting a name's spelling on one car corrects it on the member's others" {
  var list = small_wishlist()
  list.put_car(CarId(3), car_owned_by("Ana"))
  list.put_car(chevy, car_owned_by("Aná"))
  expect list.members() == ["Aná", "Raúl"]
}

test "a car takes its repairs with it, which frees their parts to be removed" {
  var list = small_wishlist()
  expect list.remove_part(pump) fails Refusal.part_in_use
  list.remove_car(ford)
  expect list.repairs.keys() == [chevy_tune_up]
  list.remove_part(pump)
  expect list.parts.keys() == [plugs]
}

test "a repair needs a known car and at least one known part" {
  var list = small_wishlist()
  id = RepairId(9)
  expect list.put_repair(id, repair_of(CarId(9), :soon, [(pump, 1)])) fails Refusal.unknown_car
  expect list.put_repair(id, repair_of(ford, :soon, [])) fails Refusal.no_parts
  expect list.put_repair(id, repair_of(ford, :soon, [(PartId(9), 1)])) fails Refusal.unknown_part
  expect list == small_wishlist()
}

test "a part can't take another's name, but can respell its own" {
  var list = small_wishlist()
  expect list.put_part(pump, Part { ..list.parts[pump], name: " PLÚGS" }) fails Refusal.name_taken
  list.put_part(pump, Part { ..list.parts[pump], name: "PUMP" })
  expect list.parts.values().map(part => part.name) == ["Plugs", "PUMP"]
}

fn read_edited(from: Str, to: Str) -> Wishlist? {
  json.try_decode<Wishlist>(json.encode(small_wishlist()).replace(from, to))
}

test "saved text that spells a member two ways is read with the first spelling" {
  expect read_edited("Raúl", each("ana", "ANA", " Aná ", "A\u{200b}na"))?.members() == ["Ana"]
  expect read_edited("Raúl", "Anna")?.members() == ["Ana", "Anna"]
}

test "saved text with two parts of one name is read with the second one numbered" {
  var expected = small_wishlist()
  expected.put_part(pump, Part { ..expected.parts[pump], name: "plugs (2)" })
  expect read_edited("Pump", "plugs") == expected
}

test "saved text with a repair for an unknown car isn't read" {
  expect read_edited(`"car":1`, `"car":9`) is none
}

test "the ids that things have in other copies are saved, and an older list has none" {
  var list = small_wishlist()
  before = json.encode(list)
  expect not before.contains("aliases") and json.try_decode<Wishlist>(before) == list
  list.aliases = Aliases {
    cars: Map.of_pairs([(CarId(7), ford)]),
    parts: Map.of_pairs([(PartId(8), pump)]),
    repairs: Map.of_pairs([(RepairId(9), ford_tune_up)]),
  }

  expect json.decode<Wishlist>(json.encode(list)).aliases == list.aliases
}

const spellings: List<Text> = ["Ana", "ana", "Aná (2)", "ANA (3)", "Eva", "Ana  (2)"]
type Spelling = Int where 0 <= it < 6

test "mending names changes nothing else, and a mended list reads back the same" (
  picks: List<Spelling>,
) {
  var saved = SavedWishlist { cars: Map(), parts: Map(), repairs: Map() }
  for id, pick in picks {
    saved.cars[CarId(id)] = car_owned_by(spellings[pick])
    saved.parts[PartId(id)] = Part { name: spellings[pick], pack_size: 1, cents: id, grams: 1 }
    saved.repairs[RepairId(id)] = repair_of(CarId(id), :soon, [(PartId(id), 1)])
  }

  list = Wishlist.from_stand_in(saved) else panic("names never make a list unreadable")
  expect list.repairs == saved.repairs
  for id, car in saved.cars {
    expect member_key(list.cars[id].owner) == member_key(car.owner)
  }

  for id, part in saved.parts {
    expect list.parts[id].name.starts_with(part.name) and list.part_named(list.parts[id].name) == id
    expect Part { ..list.parts[id], name: part.name } == part
  }

  expect json.try_decode<Wishlist>(json.encode(list)) == list
}
