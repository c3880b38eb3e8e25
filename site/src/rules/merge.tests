import json
import random
import ./differences { Comparison, compare }
import ./fixtures {
  car_owned_by, chevy, chevy_tune_up, ford, ford_overhaul, ford_tune_up, plugs, pump, repair_of,
  small_order, small_trip, small_wishlist,
}
import ./matching { align }
import ./merge_fixtures { all_lines, drawn_merge, follows }
import ./plain_merge { plain_aligned, plain_merged }
import ./wishlist { Car }

const dodge = CarId(3)
const belts = PartId(3)
const relay = PartId(4)
const new_belt = RepairId(4)
const horn = RepairId(5)

fn part_called(name: Text) -> Part { Part { name, pack_size: 2, cents: 100, grams: 10 } }

fn merge_of(mine: Order, theirs: Wishlist, ticks: [Subject]) -> Order {
  merged(mine, align(mine.wishlist, theirs), Set.of(ticks))
}

fn part_names(order: Order) -> List<Text> { order.wishlist.parts.map((_, part) => part.name) }

// The small club, and a Dodge with two repairs that each take a new part.
fn longer_list() -> Wishlist {
  var list = small_wishlist()
  list.put_car(dodge, car_owned_by("Eva"))
  list.put_part(belts, part_called("Belts"))
  list.put_part(relay, part_called("Relay"))
  list.put_repair(new_belt, repair_of(dodge, :soon, [(belts, 1)]))
  list.put_repair(horn, repair_of(dodge, :soon, [(relay, 1), (plugs, 3)]))
  list
}

test "a repair brings its car and its parts and no others, and my parts keep their figures" {
  var theirs = longer_list()
  theirs.put_part(plugs, part_called("Bujías"))
  after = merge_of(small_order(), theirs, [:repair(horn), :part(belts)])
  expect after.wishlist.cars.keys() == [chevy, ford, dodge]
  expect part_names(after) == ["Plugs", "Pump", "Relay"]
  expect after.wishlist.parts[plugs] == small_wishlist().parts[plugs]
  expect after.wishlist.repairs[horn] == theirs.repairs[horn]
  expect merge_of(small_order(), theirs, [:car(dodge)]).wishlist.repairs.size == 3
}

test "new things are listed after mine in the copy's order, whatever the order of the ticks" {
  var theirs = longer_list()
  theirs.remove_repair(chevy_tune_up)
  theirs.put_repair(chevy_tune_up, repair_of(chevy, :soon, [(plugs, 1)]))
  after =
    merge_of(small_order(), theirs, [:repair(horn), :repair(chevy_tune_up), :repair(new_belt)])
  expect after.wishlist.repairs.keys()
    == [chevy_tune_up, ford_tune_up, ford_overhaul, new_belt, horn]
  expect part_names(after) == ["Plugs", "Pump", "Belts", "Relay"]
}

test "a removed car takes its repairs, apart from a ticked one that has moved, and no parts" {
  var theirs = small_wishlist()
  theirs.put_repair(ford_tune_up, Repair { ..theirs.repairs[ford_tune_up], car: chevy })
  theirs.remove_car(ford)
  theirs.remove_part(pump)
  after = merge_of(small_order(), theirs, [:car(ford), :part(pump)])
  expect after.wishlist.repairs.keys() == [chevy_tune_up] and part_names(after).size == 2
  expect merge_of(small_order(), theirs, [:car(ford), :repair(ford_tune_up)]).wishlist.repairs
    == theirs.repairs
}

test "a member keeps my spelling, even as their only car changes hands" {
  var theirs = small_wishlist()
  theirs.put_car(ford, car_owned_by("Eva"))
  theirs.put_car(dodge, car_owned_by("RAUL"))
  after = merge_of(small_order(), theirs, [:car(ford), :car(dodge)])
  expect after.wishlist.members() == ["Ana", "Eva", "Raúl"]
}

test "a name that would clash is numbered, and two ticked parts can swap names" {
  var theirs = small_wishlist()
  theirs.put_part(pump, part_called("Spare"))
  theirs.put_part(plugs, part_called("pump"))
  theirs.put_part(pump, part_called("Plugs"))
  expect part_names(merge_of(small_order(), theirs, [:part(plugs)])) == ["pump (2)", "Pump"]
  expect part_names(merge_of(small_order(), theirs, [:part(pump)])) == ["Plugs", "Plugs (2)"]
  expect part_names(merge_of(small_order(), theirs, [:part(plugs), :part(pump)]))
    == ["pump", "Plugs"]
}

test "a number doesn't take a name that comes in the same merge" {
  var theirs = longer_list()
  theirs.put_part(plugs, part_called("Bujías"))
  theirs.put_part(belts, part_called("Plugs"))
  theirs.put_part(relay, part_called("Plugs (2)"))
  expect part_names(merge_of(small_order(), theirs, [:repair(new_belt), :repair(horn)]))
    == ["Plugs", "Pump", "Plugs (3)", "Plugs (2)"]
}

test "freed pieces finish a repair that the same merge brings, but a promise stands" {
  var mine = small_order(), theirs = small_wishlist()
  theirs.remove_repair(ford_tune_up)
  mine.revise(theirs)
  mine.pack_for([ford_overhaul])
  theirs.remove_repair(ford_overhaul)
  theirs.put_repair(horn, repair_of(chevy, :off_road, [(pump, 1)]))
  expect merge_of(mine, theirs, [:repair(horn)]).complete == [ford_overhaul, chevy_tune_up]
  after = merge_of(mine, theirs, [:repair(horn), :repair(ford_overhaul)])
  expect after.complete == [chevy_tune_up, horn] and after.packs == mine.packs
}

test "a merge lists what a plain version does, in the same order" (seed: u32) {
  (mine, theirs, ticks) = drawn_merge(seed)
  after = merged(mine, compare(mine.wishlist, theirs).theirs, ticks).wishlist
  plain = plain_merged(mine.wishlist, plain_aligned(mine.wishlist, theirs), ticks)
  expect after.cars == plain.cars and after.cars.keys() == plain.cars.keys()
  expect after.repairs == plain.repairs and after.repairs.keys() == plain.repairs.keys()
  expect after.parts.keys() == plain.parts.keys()
  for id, part in plain.parts {
    name = after.parts[id].name
    is_clash = (ticks.has(:part(id)) or not mine.wishlist.parts.has(id))
      and plain.parts.count((_, it) => it.name.lower_ascii() == part.name.lower_ascii()) > 1
    expect after.parts[id] == Part { ..part, name }
    expect if is_clash { name.starts_with("{part.name} (") } else { name == part.name }
  }
}

fn is_addition(comparison: Comparison, line: Subject) -> Bool {
  match line {
    :car(id) => not comparison.mine.cars.has(id)
    :repair(id) => not comparison.mine.repairs.has(id)
    :part(_) => false
  }
}

// Whether the merge showed that my part differs from the copy's, and no tick said that they're one.
fn is_left_open(comparison: Comparison, ticks: Ticks, part: PartId) -> Bool {
  comparison.part_lines().has(:part(part))
    and not ticks.has(:part(part))
    and not comparison.theirs.repairs.any((id, it) => ticks.has(:repair(id)) and it.needs.has(part))
}

fn with_parts_renamed(take list: Wishlist) -> Wishlist {
  for id, part in copy list.parts { list.put_part(id, Part { ..part, name: "New {Int(id)}" }) }
  list
}

test "merging a copy again offers only what was left, even once all of mine is renamed" (
  seed: u32,
) {
  (mine, theirs, ticks) = drawn_merge(seed)
  first = compare(mine.wishlist, theirs)
  var list = json.decode<Order>(json.encode(merged(mine, first.theirs, ticks))).wishlist
  second = compare(list, theirs)

  // A repair that the copy has moved may go with its old car. Then the copy's is one of the rest,
  // so it's either new, or matches another of mine by its title.
  gone = first.theirs.repairs.keys().filter(id => follows(first, :repair(id), ticks))
  rematched = second.theirs.repairs.keys().filter(id => not first.theirs.repairs.has(id))
  expect rematched.size == gone.count(id => not second.theirs.repairs.has(id))
  left =
    Set.of(all_lines(first).filter(line => not ticks.has(line) and not follows(first, line, ticks)))
  for line in all_lines(first) + all_lines(second) {
    if line is :part(_) or (line is :repair(id) and (gone.has(id) or rematched.has(id))) {
      continue
    }

    expect all_lines(second).has(line) == left.has(line)
  }

  for id, car in copy list.cars { list.put_car(id, Car { ..car, owner: "Zoe", model: "Lada" }) }
  for id, repair in copy list.repairs { list.put_repair(id, Repair { ..repair, title: "Job" }) }
  third = compare(with_parts_renamed(list), theirs)

  // A part whose match was left open goes by the copy's own id again.
  var ids = Map<PartId, PartId>()
  for at, id in first.theirs.parts.keys() {
    ids[id] = if is_left_open(first, ticks, id) { theirs.parts.keys()[at] } else { id }
  }

  expect third.theirs.parts == Map.of_pairs(first.theirs.parts.map((id, part) => (ids[id], part)))
  expect third.theirs.repairs == Map.of_pairs(first.theirs.repairs.map((id, repair) => {
    needs = Map.of_pairs(repair.needs.map((part, pieces) => (ids[part], pieces)))
    (id, Repair { ..repair, needs })
  }))

  for line in all_lines(third).filter(it => is_addition(third, it)) {
    expect (left.has(line) and is_addition(first, line)) or (line is :repair(id) and gone.has(id))
  }
}

// The parts of mine that would be taken for the copy's, whatever they were called.
fn known_parts(mine: Wishlist, theirs: Wishlist) -> List<PartId> {
  compare(with_parts_renamed(mine), theirs).theirs.parts.keys().filter(id => mine.parts.has(id))
}

// A club whose parts have the same names as the others', but no id in common.
fn own_club(edit rng: random.Rng, first_id: Int) -> Order {
  var list = Wishlist()
  list.put_car(CarId(first_id), car_owned_by("Member {first_id}"))
  for at in 0..4 {
    part = PartId(first_id + at)
    list.put_part(part, Part { name: "Part {at}", pack_size: 1, cents: rng.below(3), grams: 1 })
    list.put_repair(RepairId(first_id + at), repair_of(CarId(first_id), :soon, [(part, 1)]))
  }

  Order(small_trip, list)
}

test "however three members merge each other's copies, parts become one only as they agree" (
  seed: u32,
) {
  var rng = random.new(seed), orders = List<Order>()
  for first_id in [100, 200, 300] { orders.push(own_club(edit rng, first_id)) }
  for _ in 0..6 {
    at = rng.below(3)
    (mine, theirs) = (copy orders[at].wishlist, copy orders[(at + 1 + rng.below(2)) % 3].wishlist)
    comparison = compare(mine, theirs)
    ticks = Set.of(all_lines(comparison).filter(_ => rng.below(4) == 0))
    orders[at] = merged(orders[at], comparison.theirs, ticks)
    after = orders[at].wishlist
    for part, _ in mine.parts {
      if known_parts(mine, theirs).has(part) or not is_left_open(comparison, ticks, part) {
        expect known_parts(after, theirs).has(part)
        continue
      }

      // Nor is it taken for a third member's part, through what this copy knows of that.
      for other in orders {
        expect known_parts(after, other.wishlist).has(part)
          == known_parts(mine, other.wishlist).has(part)
      }
    }
  }
}
