import json
import random
import ./fixtures {
  car_owned_by, chevy, chevy_tune_up, ford, ford_overhaul, ford_tune_up, plugs, pump, random_order,
  repair_of, small_wishlist,
}
import ./order { Order }
import ./wishlist { Car, Part, Repair, SavedWishlist }

const dodge = CarId(3)
const relay = PartId(3)
const horn = RepairId(4)

// The small club without the Ford, with dearer plugs, and with a second car for Ana.
fn their_list() -> Wishlist {
  var list = small_wishlist()
  list.remove_car(ford)
  list.put_car(dodge, car_owned_by("Ana"))
  list.put_part(plugs, Part { ..list.parts[plugs], cents: 3100 })
  list.put_part(relay, Part { name: "Relay", pack_size: 1, cents: 100, grams: 10 })
  list.put_repair(horn, repair_of(dodge, :soon, [(relay, 1), (pump, 1)]))
  list.put_repair(chevy_tune_up, repair_of(chevy, :soon, [(plugs, 6)]))
  list
}

test "each car or repair that's added, changed or lacking has a line, and each part that differs" {
  comparison = compare(small_wishlist(), their_list())
  expect comparison.groups() == [
    Group { member: "Ana", lines: [:repair(chevy_tune_up), :car(dodge), :repair(horn)] },
    Group { member: "Raúl", lines: [:car(ford), :repair(ford_tune_up), :repair(ford_overhaul)] },
  ]
  expect comparison.part_lines() == [:part(plugs)]
}

test "a member's spelling, the order of a repair's parts and a part that's unused aren't lines" {
  var theirs = small_wishlist()
  theirs.put_car(ford, car_owned_by("RAUL"))
  theirs.put_repair(ford_overhaul, repair_of(ford, :off_road, [(pump, 1), (plugs, 2)]))
  theirs.put_part(relay, their_list().parts[relay])
  for comparison in [compare(small_wishlist(), theirs), compare(theirs, small_wishlist())] {
    expect comparison.groups() == [] and comparison.part_lines() == []
  }
}

test "a car that changed hands goes under the copy's owner, with its repairs" {
  var theirs = small_wishlist()
  theirs.put_car(ford, car_owned_by("Eva"))
  theirs.remove_repair(ford_overhaul)
  expect compare(small_wishlist(), theirs).groups()
    == [Group { member: "Eva", lines: [:car(ford), :repair(ford_overhaul)] }]
}

// Whether other ticks bring this car or remove this repair.
fn Comparison.follows(self, line: Subject, ticks: Ticks) -> Bool {
  @state_of(line, ticks) is not :ticked | :unticked
}

test "a new car follows its ticked repair, and a repair follows its removed car" {
  comparison = compare(small_wishlist(), their_list())
  lines = comparison.groups().flat_map(group => group.lines)
  for ticked in lines {
    expect lines.filter(line => comparison.follows(line, Set.of([ticked]))) == match ticked {
      :repair(id) if id == horn => [:car(dodge)]
      :car(id) if id == ford => [:repair(ford_tune_up), :repair(ford_overhaul)]
      else => []
    }
  }
}

// The lines that lose their ticks, if all were ticked before another tab made this change.
fn unticked_by(make_change: fn(edit Wishlist)) -> List<Subject> {
  var mine = small_wishlist()
  mine.remove_repair(ford_overhaul)
  seen = compare(mine, their_list())
  lines = seen.groups().flat_map(group => group.lines) + seen.part_lines()
  make_change(edit mine)
  standing = compare(mine, their_list()).still_ticked(seen, Set.of(lines))
  lines.filter(line => not standing.has(line))
}

test "a tick is dropped just when it would undo what another tab has done" {
  job = repair_of(ford, :soon, [(plugs, 1)])
  expect unticked_by(it => it.put_car(CarId(9), car_owned_by("Eva"))) == []
  expect unticked_by(it => it.put_part(PartId(9), their_list().parts[relay]) catch _ {}) == []
  expect unticked_by(it => it.put_part(plugs, Part { ..it.parts[plugs], grams: 1 }) catch _ {})
    == [:part(plugs)]
  expect unticked_by(it => it.put_car(ford, car_owned_by("Eva"))) == [:car(ford)]
  expect unticked_by(it => it.put_repair(RepairId(9), job) catch _ {}) == [:car(ford)]
  expect unticked_by(it => it.put_repair(ford_tune_up, job) catch _ {})
    == [:car(ford), :repair(ford_tune_up)]
  expect unticked_by(it => it.remove_repair(chevy_tune_up)) == [:repair(chevy_tune_up)]
  expect unticked_by(it => it.remove_part(pump) catch _ {}) == [:repair(horn)]
}

test "a tick to change a repair doesn't become one to remove it when their cars stop matching" {
  var mine = small_wishlist(), theirs = Wishlist()
  theirs.put_car(dodge, car_owned_by("Ana"))
  theirs.put_part(plugs, mine.parts[plugs])
  theirs.put_repair(horn, repair_of(dodge, :soon, [(plugs, 1)]))
  (seen, ticks) = (compare(mine, theirs), Set.of([Subject.repair(chevy_tune_up)]))
  expect seen.still_ticked(seen, ticks) == ticks
  mine.put_car(chevy, Car { ..mine.cars[chevy], model: "Lada" })
  expect compare(mine, theirs).still_ticked(seen, ticks).is_empty()
}

// With so few names and ids, twins, clashes and swaps are common.
const names: List<Text> = ["Part 0", "PART 0", "Part 1", "Part 0 (2)", "Car", "CAR", "Repair"]
const owners: List<Text> = ["Member 0", "MEMBER 0", "Member 1", "Eva", "EVA"]

// The list after some edits. What they add has ids from `first_id` up.
fn scrambled(take list: Wishlist, edit rng: random.Rng, first_id: Int) -> Wishlist {
  for _ in 0..rng.below(16) {
    id = rng.below(4) + if rng.below(2) == 0 { first_id } else { 0 }
    name = names[rng.below(names.size)]
    (cars, parts) = (list.cars.keys(), list.parts.keys())
    match rng.below(10) {
      0 | 1 => {
        list.put_car(CarId(id), Car { ..car_owned_by(owners[rng.below(owners.size)]), model: name })
      }
      2 | 3 | 4 => {
        part = Part { name, pack_size: 1 + rng.below(8), cents: rng.below(2), grams: 1 }
        list.put_part(PartId(id), part) catch _ {}
      }
      5 => list.remove_car(CarId(id))
      6 => list.remove_repair(RepairId(id))
      else => if not cars.is_empty() {
        needs: List<(PartId, wishlist.Pieces)> = [(parts[rng.below(parts.size)], 1 + rng.below(2))]
        repair = repair_of(cars[rng.below(cars.size)], :soon, needs)
        list.put_repair(RepairId(id), Repair { ..repair, title: name })
      }
    }
  }

  list
}

// My order and a copy, which have grown apart from one order, and some of the lines between them.
fn drawn_merge(seed: u32) -> (Order, Wishlist, Ticks) {
  var rng = random.new(seed), mine = random_order(seed, 4, part_count: 3)
  theirs = scrambled(mine.wishlist, edit rng, 100)
  mine.revise(scrambled(mine.wishlist, edit rng, 200))
  mine.pack_for(mine.waiting().filter(_ => rng.below(2) == 0))
  (mine, theirs, Set.of(all_lines(compare(mine.wishlist, theirs)).filter(_ => rng.below(2) == 0)))
}

fn all_lines(comparison: Comparison) -> List<Subject> {
  comparison.groups().flat_map(group => group.lines) + comparison.part_lines()
}

// The ticket's rule for a first merge. Of those that the two lists don't share, the nth that has
// a name in the copy is the nth that has it in mine.
fn plain_twin<Id: Key + Copy>(id: Id, mine: List<(Id, Text)>, theirs: List<(Id, Text)>) -> Id {
  name = (theirs.first_where(it => it.0 == id) else panic("it's theirs")).1.lower_ascii()
  my_rest = mine.filter(it => it.1.lower_ascii() == name and theirs.all(other => other.0 != it.0))
  their_rest =
    theirs.filter(it => it.1.lower_ascii() == name and mine.all(other => other.0 != it.0))
  at = their_rest.find_where(it => it.0 == id) else return id
  my_rest.get(at).map(it => it.0) else id
}

fn plain_aligned(mine: Wishlist, theirs: Wishlist) -> SavedWishlist {
  var plain = SavedWishlist { cars: Map(), parts: Map(), repairs: Map() }
  var cars = Map<CarId, CarId>(), parts = Map<PartId, PartId>()
  for id, car in theirs.cars {
    cars[id] = plain_twin(
      id,
      mine.cars.map((key, it) => (key, "{it.owner}/{it.model}")),
      theirs.cars.map((key, it) => (key, "{it.owner}/{it.model}")),
    )
    known = mine.cars.values().first_where(it => it.owner.lower_ascii() == car.owner.lower_ascii())
    plain.cars[cars[id]] = Car { ..car, owner: known?.owner else car.owner }
  }

  for id, part in theirs.parts {
    parts[id] = plain_twin(
      id,
      mine.parts.map((key, it) => (key, it.name)),
      theirs.parts.map((key, it) => (key, it.name)),
    )
    plain.parts[parts[id]] = part
  }

  for id, repair in theirs.repairs {
    twin = plain_twin(
      id,
      mine.repairs.map((key, it) => (key, "{Int(it.car)}/{it.title}")),
      theirs.repairs.map((key, it) => (key, "{Int(cars[it.car])}/{it.title}")),
    )
    needs = Map.of_pairs(repair.needs.map((part, pieces) => (parts[part], pieces)))
    plain.repairs[twin] = Repair { ..repair, car: cars[repair.car], needs }
  }

  plain
}

// The ticket's rules for the ticks, with every part under the name that it asks for.
fn plain_merged(mine: Wishlist, theirs: SavedWishlist, ticks: Ticks) -> SavedWishlist {
  var plain = SavedWishlist { cars: Map(), parts: Map(), repairs: Map() }
  taken = theirs.repairs.filter((id, _) => ticks.has(:repair(id))).values()
  for id in mine.cars.keys() + theirs.cars.keys() {
    is_theirs = ticks.has(:car(id)) or (not mine.cars.has(id) and taken.any(it => it.car == id))
    plain.cars[id] = (if is_theirs { theirs.cars.get(id) } else { mine.cars.get(id) }) else continue
  }

  for id in mine.parts.keys() + theirs.parts.keys() {
    is_theirs =
      ticks.has(:part(id)) or (not mine.parts.has(id) and taken.any(it => it.needs.has(id)))
    plain.parts[id] =
      (if is_theirs { theirs.parts.get(id) } else { mine.parts.get(id) }) else continue
  }

  for id in mine.repairs.keys() + theirs.repairs.keys() {
    is_theirs = ticks.has(:repair(id))
    repair = (if is_theirs { theirs.repairs.get(id) } else { mine.repairs.get(id) }) else continue
    if plain.cars.has(repair.car) { plain.repairs[id] = repair }
  }

  plain
}

test "a merge lists what a plain version does, in the same order" (seed: u32) {
  (mine, theirs, ticks) = drawn_merge(seed)
  after = merge.merged(mine, compare(mine.wishlist, theirs).theirs, ticks).wishlist
  plain = plain_merged(mine.wishlist, plain_aligned(mine.wishlist, theirs), ticks)
  expect after.cars == plain.cars and after.cars.keys() == plain.cars.keys()
  expect after.repairs == plain.repairs and after.repairs.keys() == plain.repairs.keys()
  expect after.parts.keys() == plain.parts.keys()
  for id, part in plain.parts {
    name = after.parts[id].name
    is_clash = (ticks.has(:part(id)) or not mine.wishlist.parts.has(id))
      and plain.parts.count((_, it) => it.name.lower_ascii() == part.name.lower_ascii()) > 1
    expect after.parts[id] == Part { ..part, name }
    expect if is_clash { name.starts_with("{part.name} (") } else { name == part.name }
  }
}

test "every difference has one line, under the owner of its car" (seed: u32) {
  (order, received, _) = drawn_merge(seed)
  (mine, theirs) = (order.wishlist, plain_aligned(order.wishlist, received))
  var owners_by_car = Map<CarId, Text>(), expected = Map<Subject, Text>()
  for cars in [mine.cars, theirs.cars] {
    for id, car in cars {
      owners_by_car[id] = car.owner
      if mine.cars.get(id) != theirs.cars.get(id) { expected[:car(id)] = car.owner }
    }
  }

  for repairs in [mine.repairs, theirs.repairs] {
    for id, repair in repairs {
      if mine.repairs.get(id) != theirs.repairs.get(id) {
        expected[:repair(id)] = owners_by_car[repair.car]
      }
    }
  }

  comparison = compare(mine, received)
  found = comparison.groups().flat_map(group => group.lines.map(line => (line, group.member)))
  expect found.size == expected.size and Map.of_pairs(found) == expected
  changed = mine.parts.filter((id, part) => (theirs.parts.get(id) else part) != part)
  expect comparison.part_lines() == changed.map((id, _) => Subject.part(id))
}

fn is_addition(comparison: Comparison, line: Subject) -> Bool {
  match line {
    :car(id) => not comparison.mine.cars.has(id)
    :repair(id) => not comparison.mine.repairs.has(id)
    :part(_) => false
  }
}

// Whether the merge showed that my part differs from the copy's, and no tick said that they're one.
fn is_left_open(comparison: Comparison, ticks: Ticks, part: PartId) -> Bool {
  comparison.part_lines().has(:part(part))
    and not ticks.has(:part(part))
    and not comparison.theirs.repairs.any((id, it) => ticks.has(:repair(id)) and it.needs.has(part))
}

fn with_parts_renamed(take list: Wishlist) -> Wishlist {
  for id, part in copy list.parts { list.put_part(id, Part { ..part, name: "New {Int(id)}" }) }
  list
}

test "merging a copy again offers only what was left, even once all of mine is renamed" (
  seed: u32,
) {
  (mine, theirs, ticks) = drawn_merge(seed)
  first = compare(mine.wishlist, theirs)
  var list = json.decode<Order>(json.encode(merge.merged(mine, first.theirs, ticks))).wishlist
  second = compare(list, theirs)

  // A repair that the copy has moved may go with its old car. Then the copy's is one of the rest,
  // so it's either new, or matches another of mine by its title.
  gone = first.theirs.repairs.keys().filter(id => first.follows(:repair(id), ticks))
  rematched = second.theirs.repairs.keys().filter(id => not first.theirs.repairs.has(id))
  expect rematched.size == gone.count(id => not second.theirs.repairs.has(id))
  left =
    Set.of(all_lines(first).filter(line => not ticks.has(line) and not first.follows(line, ticks)))
  for line in all_lines(first) + all_lines(second) {
    if line is :part(_) or (line is :repair(id) and (gone.has(id) or rematched.has(id))) {
      continue
    }

    expect all_lines(second).has(line) == left.has(line)
  }

  for id, car in copy list.cars { list.put_car(id, Car { ..car, owner: "Zoe", model: "Lada" }) }
  for id, repair in copy list.repairs { list.put_repair(id, Repair { ..repair, title: "Job" }) }
  third = compare(with_parts_renamed(list), theirs)

  // A part whose match was left open goes by the copy's own id again.
  var ids = Map<PartId, PartId>()
  for at, id in first.theirs.parts.keys() {
    ids[id] = if is_left_open(first, ticks, id) { theirs.parts.keys()[at] } else { id }
  }

  expect third.theirs.parts == Map.of_pairs(first.theirs.parts.map((id, part) => (ids[id], part)))
  expect third.theirs.repairs == Map.of_pairs(first.theirs.repairs.map((id, repair) => {
    needs = Map.of_pairs(repair.needs.map((part, pieces) => (ids[part], pieces)))
    (id, Repair { ..repair, needs })
  }))

  for line in all_lines(third).filter(it => is_addition(third, it)) {
    expect (left.has(line) and is_addition(first, line)) or (line is :repair(id) and gone.has(id))
  }
}

// The parts of mine that would be taken for the copy's, whatever they were called.
fn known_parts(mine: Wishlist, theirs: Wishlist) -> List<PartId> {
  compare(with_parts_renamed(mine), theirs).theirs.parts.keys().filter(id => mine.parts.has(id))
}

// A club whose parts have the same names as the others', but no id in common.
fn own_club(edit rng: random.Rng, first_id: Int) -> Order {
  var list = Wishlist()
  list.put_car(CarId(first_id), car_owned_by("Member {first_id}"))
  for at in 0..4 {
    part = PartId(first_id + at)
    list.put_part(part, Part { name: "Part {at}", pack_size: 1, cents: rng.below(3), grams: 1 })
    list.put_repair(RepairId(first_id + at), repair_of(CarId(first_id), :soon, [(part, 1)]))
  }

  Order(fixtures.small_trip, list)
}

test "however three members merge each other's copies, parts become one only as they agree" (
  seed: u32,
) {
  var rng = random.new(seed), orders = List<Order>()
  for first_id in [100, 200, 300] { orders.push(own_club(edit rng, first_id)) }
  for _ in 0..6 {
    at = rng.below(3)
    (mine, theirs) = (copy orders[at].wishlist, copy orders[(at + 1 + rng.below(2)) % 3].wishlist)
    comparison = compare(mine, theirs)
    ticks = Set.of(all_lines(comparison).filter(_ => rng.below(4) == 0))
    orders[at] = merge.merged(orders[at], comparison.theirs, ticks)
    after = orders[at].wishlist
    for part, _ in mine.parts {
      if known_parts(mine, theirs).has(part) or not is_left_open(comparison, ticks, part) {
        expect known_parts(after, theirs).has(part)
        continue
      }

      // Nor is it taken for a third member's part, through what this copy knows of that.
      for other in orders {
        expect known_parts(after, other.wishlist).has(part)
          == known_parts(mine, other.wishlist).has(part)
      }
    }
  }
}
