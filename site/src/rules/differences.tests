import ./fixtures {
  car_owned_by, chevy, chevy_tune_up, ford, ford_overhaul, ford_tune_up, plugs, pump, repair_of,
  small_wishlist,
}
import ./merge_fixtures { all_lines, drawn_merge, follows }
import ./plain_merge { plain_aligned }
import ./wishlist { Car, Part }

const dodge = CarId(3)
const relay = PartId(3)
const horn = RepairId(4)

// The small club without the Ford, with dearer plugs, and with a second car for Ana.
fn their_list() -> Wishlist {
  var list = small_wishlist()
  list.remove_car(ford)
  list.put_car(dodge, car_owned_by("Ana"))
  list.put_part(plugs, Part { ..list.parts[plugs], cents: 3100 })
  list.put_part(relay, Part { name: "Relay", pack_size: 1, cents: 100, grams: 10 })
  list.put_repair(horn, repair_of(dodge, :soon, [(relay, 1), (pump, 1)]))
  list.put_repair(chevy_tune_up, repair_of(chevy, :soon, [(plugs, 6)]))
  list
}

test "each car or repair that's added, changed or lacking has a line, and each part that differs" {
  comparison = compare(small_wishlist(), their_list())
  expect comparison.groups() == [
    Group { member: "Ana", lines: [:repair(chevy_tune_up), :car(dodge), :repair(horn)] },
    Group { member: "Raúl", lines: [:car(ford), :repair(ford_tune_up), :repair(ford_overhaul)] },
  ]
  expect comparison.part_lines() == [:part(plugs)]
}

test "a member's spelling, the order of a repair's parts and a part that's unused aren't lines" {
  var theirs = small_wishlist()
  theirs.put_car(ford, car_owned_by("RAUL"))
  theirs.put_repair(ford_overhaul, repair_of(ford, :off_road, [(pump, 1), (plugs, 2)]))
  theirs.put_part(relay, their_list().parts[relay])
  for comparison in [compare(small_wishlist(), theirs), compare(theirs, small_wishlist())] {
    expect comparison.groups() == [] and comparison.part_lines() == []
  }
}

test "a car that changed hands goes under the copy's owner, with its repairs" {
  var theirs = small_wishlist()
  theirs.put_car(ford, car_owned_by("Eva"))
  theirs.remove_repair(ford_overhaul)
  expect compare(small_wishlist(), theirs).groups()
    == [Group { member: "Eva", lines: [:car(ford), :repair(ford_overhaul)] }]
}

test "a new car follows its ticked repair, and a repair follows its removed car" {
  comparison = compare(small_wishlist(), their_list())
  lines = comparison.groups().flat_map(group => group.lines)
  for ticked in lines {
    expect lines.filter(line => follows(comparison, line, Set.of([ticked]))) == match ticked {
      :repair(id) if id == horn => [:car(dodge)]
      :car(id) if id == ford => [:repair(ford_tune_up), :repair(ford_overhaul)]
      else => []
    }
  }
}

// The lines that lose their ticks, if all were ticked before another tab made this change.
fn unticked_by(make_change: fn(edit Wishlist)) -> List<Subject> {
  var mine = small_wishlist()
  mine.remove_repair(ford_overhaul)
  seen = compare(mine, their_list())
  lines = all_lines(seen)
  make_change(edit mine)
  standing = compare(mine, their_list()).still_ticked(seen, Set.of(lines))
  lines.filter(line => not standing.has(line))
}

test "a tick is dropped just when it would undo what another tab has done" {
  job = repair_of(ford, :soon, [(plugs, 1)])
  expect unticked_by(it => it.put_car(CarId(9), car_owned_by("Eva"))) == []
  expect unticked_by(it => it.put_part(PartId(9), their_list().parts[relay]) catch _ {}) == []
  expect unticked_by(it => it.put_part(plugs, Part { ..it.parts[plugs], grams: 1 }) catch _ {})
    == [:part(plugs)]
  expect unticked_by(it => it.put_car(ford, car_owned_by("Eva"))) == [:car(ford)]
  expect unticked_by(it => it.put_repair(RepairId(9), job) catch _ {}) == [:car(ford)]
  expect unticked_by(it => it.put_repair(ford_tune_up, job) catch _ {})
    == [:car(ford), :repair(ford_tune_up)]
  expect unticked_by(it => it.remove_repair(chevy_tune_up)) == [:repair(chevy_tune_up)]
  expect unticked_by(it => it.remove_part(pump) catch _ {}) == [:repair(horn)]
}

test "a tick to change a repair doesn't become one to remove it when their cars stop matching" {
  var mine = small_wishlist(), theirs = Wishlist()
  theirs.put_car(dodge, car_owned_by("Ana"))
  theirs.put_part(plugs, mine.parts[plugs])
  theirs.put_repair(horn, repair_of(dodge, :soon, [(plugs, 1)]))
  (seen, ticks) = (compare(mine, theirs), Set.of([Subject.repair(chevy_tune_up)]))
  expect seen.still_ticked(seen, ticks) == ticks
  mine.put_car(chevy, Car { ..mine.cars[chevy], model: "Lada" })
  expect compare(mine, theirs).still_ticked(seen, ticks).is_empty()
}

test "every difference has one line, under the owner of its car" (seed: u32) {
  (order, received, _) = drawn_merge(seed)
  (mine, theirs) = (order.wishlist, plain_aligned(order.wishlist, received))
  var owners_by_car = Map<CarId, Text>(), expected = Map<Subject, Text>()
  for cars in [mine.cars, theirs.cars] {
    for id, car in cars {
      owners_by_car[id] = car.owner
      if mine.cars.get(id) != theirs.cars.get(id) { expected[:car(id)] = car.owner }
    }
  }

  for repairs in [mine.repairs, theirs.repairs] {
    for id, repair in repairs {
      if mine.repairs.get(id) != theirs.repairs.get(id) {
        expected[:repair(id)] = owners_by_car[repair.car]
      }
    }
  }

  comparison = compare(mine, received)
  found = comparison.groups().flat_map(group => group.lines.map(line => (line, group.member)))
  expect found.size == expected.size and Map.of_pairs(found) == expected
  changed = mine.parts.filter((id, part) => (theirs.parts.get(id) else part) != part)
  expect comparison.part_lines() == changed.map((id, _) => Subject.part(id))
}
