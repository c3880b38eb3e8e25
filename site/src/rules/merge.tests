import ./fixtures {
  car_owned_by, chevy, chevy_tune_up, ford, ford_overhaul, ford_tune_up, plugs, pump, repair_of,
  small_order, small_wishlist,
}
import ./matching { align }

const dodge = CarId(3)
const belts = PartId(3)
const relay = PartId(4)
const new_belt = RepairId(4)
const horn = RepairId(5)

fn part_called(name: Text) -> Part { Part { name, pack_size: 2, cents: 100, grams: 10 } }

fn merge_of(mine: Order, theirs: Wishlist, ticks: [Subject]) -> Order {
  merged(mine, align(mine.wishlist, theirs), Set.of(ticks))
}

fn part_names(order: Order) -> List<Text> { order.wishlist.parts.map((_, part) => part.name) }

// The small club, and a Dodge with two repairs that each take a new part.
fn longer_list() -> Wishlist {
  var list = small_wishlist()
  list.put_car(dodge, car_owned_by("Eva"))
  list.put_part(belts, part_called("Belts"))
  list.put_part(relay, part_called("Relay"))
  list.put_repair(new_belt, repair_of(dodge, :soon, [(belts, 1)]))
  list.put_repair(horn, repair_of(dodge, :soon, [(relay, 1), (plugs, 3)]))
  list
}

test "a repair brings its car and its parts and no others, and my parts keep their figures" {
  var theirs = longer_list()
  theirs.put_part(plugs, part_called("Bujías"))
  after = merge_of(small_order(), theirs, [:repair(horn), :part(belts)])
  expect after.wishlist.cars.keys() == [chevy, ford, dodge]
  expect part_names(after) == ["Plugs", "Pump", "Relay"]
  expect after.wishlist.parts[plugs] == small_wishlist().parts[plugs]
  expect after.wishlist.repairs[horn] == theirs.repairs[horn]
  expect merge_of(small_order(), theirs, [:car(dodge)]).wishlist.repairs.size == 3
}

test "new things are listed after mine in the copy's order, whatever the order of the ticks" {
  var theirs = longer_list()
  theirs.remove_repair(chevy_tune_up)
  theirs.put_repair(chevy_tune_up, repair_of(chevy, :soon, [(plugs, 1)]))
  after =
    merge_of(small_order(), theirs, [:repair(horn), :repair(chevy_tune_up), :repair(new_belt)])
  expect after.wishlist.repairs.keys()
    == [chevy_tune_up, ford_tune_up, ford_overhaul, new_belt, horn]
  expect part_names(after) == ["Plugs", "Pump", "Belts", "Relay"]
}

test "a removed car takes its repairs, apart from a ticked one that has moved, and no parts" {
  var theirs = small_wishlist()
  theirs.put_repair(ford_tune_up, Repair { ..theirs.repairs[ford_tune_up], car: chevy })
  theirs.remove_car(ford)
  theirs.remove_part(pump)
  after = merge_of(small_order(), theirs, [:car(ford), :part(pump)])
  expect after.wishlist.repairs.keys() == [chevy_tune_up] and part_names(after).size == 2
  expect merge_of(small_order(), theirs, [:car(ford), :repair(ford_tune_up)]).wishlist.repairs
    == theirs.repairs
}

test "a member keeps my spelling, even as their only car changes hands" {
  var theirs = small_wishlist()
  theirs.put_car(ford, car_owned_by("Eva"))
  theirs.put_car(dodge, car_owned_by("RAUL"))
  after = merge_of(small_order(), theirs, [:car(ford), :car(dodge)])
  expect after.wishlist.members() == ["Ana", "Eva", "Raúl"]
}

test "a name that would clash is numbered, and two ticked parts can swap names" {
  var theirs = small_wishlist()
  theirs.put_part(pump, part_called("Spare"))
  theirs.put_part(plugs, part_called("pump"))
  theirs.put_part(pump, part_called("Plugs"))
  expect part_names(merge_of(small_order(), theirs, [:part(plugs)])) == ["pump (2)", "Pump"]
  expect part_names(merge_of(small_order(), theirs, [:part(pump)])) == ["Plugs", "Plugs (2)"]
  expect part_names(merge_of(small_order(), theirs, [:part(plugs), :part(pump)]))
    == ["pump", "Plugs"]
}

test "a number doesn't take a name that comes in the same merge" {
  var theirs = longer_list()
  theirs.put_part(plugs, part_called("Bujías"))
  theirs.put_part(belts, part_called("Plugs"))
  theirs.put_part(relay, part_called("Plugs (2)"))
  expect part_names(merge_of(small_order(), theirs, [:repair(new_belt), :repair(horn)]))
    == ["Plugs", "Pump", "Plugs (3)", "Plugs (2)"]
}

test "freed pieces finish a repair that the same merge brings, but a promise stands" {
  var mine = small_order(), theirs = small_wishlist()
  theirs.remove_repair(ford_tune_up)
  mine.revise(theirs)
  mine.pack_for([ford_overhaul])
  theirs.remove_repair(ford_overhaul)
  theirs.put_repair(horn, repair_of(chevy, :off_road, [(pump, 1)]))
  expect merge_of(mine, theirs, [:repair(horn)]).complete == [ford_overhaul, chevy_tune_up]
  after = merge_of(mine, theirs, [:repair(horn), :repair(ford_overhaul)])
  expect after.complete == [chevy_tune_up, horn] and after.packs == mine.packs
}
