import ./fixtures {
  car_owned_by, chevy, chevy_tune_up, ford, ford_overhaul, ford_tune_up, plugs, pump, repair_of,
  small_trip, small_wishlist,
}
import ./merge { Ticks }
import ./order { Order }
import ./wishlist { Aliases }

// The small club as someone else would have typed it in, with ids that are higher by `offset`.
fn retyped(offset: Int) -> Wishlist {
  original = small_wishlist()
  var list = Wishlist()
  for id, car in original.cars { list.put_car(CarId(Int(id) + offset), car) }
  for id, part in original.parts { list.put_part(PartId(Int(id) + offset), part) }
  for id, repair in original.repairs {
    needs = repair.needs.map((part, pieces) => (PartId(Int(part) + offset), pieces))
    car = CarId(Int(repair.car) + offset)
    list.put_repair(RepairId(Int(id) + offset), repair_of(car, repair.urgency, needs))
  }

  list
}

fn renamed(take list: Wishlist) -> Wishlist {
  for id, car in copy list.cars { list.put_car(id, Car { ..car, model: "Lada" }) }
  for id, part in copy list.parts { list.put_part(id, Part { ..part, name: "New {part.name}" }) }
  for id, repair in copy list.repairs { list.put_repair(id, Repair { ..repair, title: "Job" }) }
  list
}

fn is_all_matched(mine: Wishlist, theirs: Wishlist) -> Bool {
  aligned = align(mine, theirs)
  aligned.cars.keys() == mine.cars.keys()
    and aligned.parts.keys() == mine.parts.keys()
    and aligned.repairs.keys() == mine.repairs.keys()
}

// My list after a merge in which nothing is ticked, so that it only remembers what it matched.
fn after_merging(mine: Wishlist, theirs: Wishlist) -> Wishlist {
  merge.merged(Order(small_trip, mine), align(mine, theirs), Ticks()).wishlist
}

test "what came from one order is the same though it's renamed, and needs no alias" {
  expect is_all_matched(small_wishlist(), renamed(small_wishlist()))
  expect after_merging(small_wishlist(), renamed(small_wishlist())).aliases == Aliases {}
}

test "the rest match by name, and twins pair off in listed order" {
  (mine, aligned) = (small_wishlist(), align(small_wishlist(), retyped(10)))
  expect (aligned.cars, aligned.parts, aligned.repairs) == (mine.cars, mine.parts, mine.repairs)
  expect after_merging(mine, retyped(10)).aliases.repairs.values()
    == [chevy_tune_up, ford_tune_up, ford_overhaul]
  expect after_merging(mine, renamed(retyped(10))).aliases == Aliases {}
}

test "a twin beyond mine is new, and so is a repair of that title on another car" {
  var theirs = retyped(10)
  theirs.put_car(CarId(13), car_owned_by("Raúl"))
  theirs.remove_repair(RepairId(12))
  theirs.put_repair(RepairId(14), repair_of(CarId(13), :soon, [(PartId(11), 1)]))
  aligned = align(small_wishlist(), theirs)
  expect aligned.cars.keys() == [chevy, ford, CarId(13)]
  expect aligned.repairs.keys() == [chevy_tune_up, ford_tune_up, RepairId(14)]
}

test "ñ tells members apart but not models or titles, and a member keeps my spelling" {
  (owner, is_same) = each((" PEÑA", true), ("Pena", false))
  var mine = small_wishlist(), theirs = retyped(10)
  mine.put_car(chevy, Car { ..car_owned_by("Peña"), model: "Cuña" })
  mine.put_repair(chevy_tune_up, Repair { ..mine.repairs[chevy_tune_up], title: "Cigüeñal" })
  theirs.put_car(CarId(11), Car { ..car_owned_by(owner), model: "cuna " })
  theirs.put_repair(RepairId(11), Repair { ..theirs.repairs[RepairId(11)], title: "CIGUENAL" })
  expect is_all_matched(mine, theirs) == is_same
  expect align(mine, theirs).cars.values()[0].owner == if is_same { "Peña" } else { "Pena" }
}

test "a part that takes the old name of a renamed one is new" {
  var theirs = renamed(small_wishlist())
  theirs.put_part(PartId(3), small_wishlist().parts[plugs])
  expect align(small_wishlist(), theirs).parts.keys() == [plugs, pump, PartId(3)]
}

test "what a merge has matched stays the same though it's renamed, whoever merged" {
  (mine, theirs, third) = (small_wishlist(), retyped(10), retyped(20))
  expect not is_all_matched(mine, renamed(theirs))
  expect is_all_matched(after_merging(mine, theirs), renamed(theirs))
  expect is_all_matched(renamed(after_merging(mine, theirs)), theirs)
  expect is_all_matched(mine, renamed(after_merging(theirs, mine)))
  expect is_all_matched(after_merging(mine, third), renamed(after_merging(theirs, third)))
  expect is_all_matched(after_merging(mine, after_merging(theirs, third)), renamed(third))
}

test "an alias gives way when the copy has the thing that it leads to as well" {
  mine = after_merging(small_wishlist(), retyped(10))
  var theirs = small_wishlist()
  theirs.put_part(PartId(11), Part { ..theirs.parts[plugs], name: "Glow plugs" })
  expect align(mine, theirs).parts == theirs.parts
}
