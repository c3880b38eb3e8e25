// Works out which of the cars, repairs and parts in a member's copy are the same as mine. Which of
// those matches are remembered depends on the ticks, and is for merge.stet to decide.
import ./names { member_key, name_key }
import ./wishlist { Car, CarId, Part, PartId, Repair, RepairId, Wishlist }

// A copy in my terms. What we both have goes by my id, and a member whom I have, by my spelling.
pub type Aligned {
  pub readonly cars: Map<CarId, Car>,
  pub readonly parts: Map<PartId, Part>,
  pub readonly repairs: Map<RepairId, Repair>,
  pub readonly car_pairs: Pairing<CarId>,
  pub readonly part_pairs: Pairing<PartId>,
  pub readonly repair_pairs: Pairing<RepairId>,
}
  claim every _, repair in @repairs { @cars.has(repair.car) }

// How the copy's cars, parts or repairs were paired with mine.
pub data Pairing<Id: Key> {
  // For each of their things, the id of the same thing of mine, or else its own id.
  ids: Map<Id, Id>,
  // The things of mine that were paired by nothing but their names.
  by_name: Set<Id>,
  // What the copy remembers from its own merges.
  their_aliases: Map<Id, Id>,
}

pub fn align(mine: Wishlist, theirs: Wishlist) -> Aligned {
  // What I lack goes by the id that it has in the copy. So once it has come in, it's never new
  // again.
  claim every id, car in result.cars {
    mine.cars.has(id) or theirs.cars.get(id)?.model == car.model
  }

  claim every id, part in result.parts { mine.parts.has(id) or theirs.parts.get(id) == part }
  claim every id, repair in result.repairs {
    mine.repairs.has(id) or theirs.repairs.get(id)?.title == repair.title
  }

  // What we both got from one order is the same, whatever it's called now.
  claim every id, car in theirs.cars {
    not mine.cars.has(id) or result.cars.get(id)?.model == car.model
  }

  claim every id, part in theirs.parts { not mine.parts.has(id) or result.parts.get(id) == part }
  claim every id, repair in theirs.repairs {
    not mine.repairs.has(id) or result.repairs.get(id)?.title == repair.title
  }

  (known, told) = (mine.aliases, theirs.aliases)
  car_pairs = pair_off(car_names(mine), car_names(theirs), known.cars, told.cars)
  part_pairs = pair_off(part_names(mine), part_names(theirs), known.parts, told.parts)
  prove is_pairing(mine.cars, theirs.cars, car_pairs.ids)
  prove is_pairing(mine.parts, theirs.parts, part_pairs.ids)
  repairs = with_my_ids(theirs.repairs, car_pairs.ids, part_pairs.ids)
  repair_pairs =
    pair_off(repair_names(mine.repairs), repair_names(repairs), known.repairs, told.repairs)
  prove is_pairing(mine.repairs, repairs, repair_pairs.ids)
  cars = renumbered(mine.cars, with_my_spelling(theirs.cars, mine), car_pairs.ids)
  prove every id, _ in theirs.cars { cars.has(car_pairs.ids[id]) }
  prove every _, repair in repairs { cars.has(repair.car) }
  Aligned {
    cars,
    parts: renumbered(mine.parts, theirs.parts, part_pairs.ids),
    repairs: renumbered(mine.repairs, repairs, repair_pairs.ids),
    car_pairs,
    part_pairs,
    repair_pairs,
  }
}

fn with_my_spelling(cars: Map<CarId, Car>, mine: Wishlist) -> Map<CarId, Car> {
  claim every id: CarId { result.get(id)?.model == cars.get(id)?.model }

  map_values(cars, car => Car { ..car, owner: mine.spelling_of(car.owner) })
}

fn with_my_ids(
  repairs: Map<RepairId, Repair>,
  cars: Map<CarId, CarId>,
  parts: Map<PartId, PartId>,
) -> Map<RepairId, Repair> {
  claim every id: RepairId { result.get(id)?.title == repairs.get(id)?.title }
  claim every id, repair in result { repairs.has(id) and cars.get(repairs[id].car) == repair.car }

  map_values(repairs, repair => Repair {
    ..repair,
    car: cars[repair.car],
    needs: Map.of(repair.needs.keys(), part => (parts[part], repair.needs[part])),
  })
}

fn repair_names(repairs: Map<RepairId, Repair>) -> Map<RepairId, (CarId, Text)> {
  claim every id: RepairId { result.has(id) == repairs.has(id) }

  map_values(repairs, repair => (repair.car, name_key(repair.title)))
}

fn car_names(list: Wishlist) -> Map<CarId, (Text, Text)> {
  claim every id: CarId { result.has(id) == list.cars.has(id) }

  map_values(list.cars, car => (member_key(car.owner), name_key(car.model)))
}

fn part_names(list: Wishlist) -> Map<PartId, Text> {
  claim every id: PartId { result.has(id) == list.parts.has(id) }

  map_values(list.parts, part => name_key(part.name))
}

// Pairs the things that share an id, then those that a merge has matched, and the rest by name.
fn pair_off<Id: Key + Copy, Name: Equal>(
  mine: Map<Id, Name>,
  theirs: Map<Id, Name>,
  my_aliases: Map<Id, Id>,
  their_aliases: Map<Id, Id>,
) -> Pairing<Id> {
  claim is_pairing(mine, theirs, result.ids)

  var pairs = Map.of(theirs.keys().filter(id => mine.has(id)), id => (id, id))
  var unpaired = mine.keys().filter(id => not theirs.has(id))
  for (their_id, my_id) in earlier_pairs(my_aliases, their_aliases) {
    invariant are_pairs(mine, theirs, pairs, unpaired)

    if theirs.has(their_id) and not pairs.has(their_id) and unpaired.has(my_id) {
      pairs[their_id] = my_id
      unpaired.retain(id => id != my_id)
    }
  }

  var by_name = Set<Id>()
  for their_id, name in theirs {
    invariant are_pairs(mine, theirs, pairs, unpaired)
    invariant every id, _ in theirs { _rest.has(id) or pairs.has(id) }

    if pairs.has(their_id) { continue }
    my_id = unpaired.first_where(id => mine[id] == name) else their_id
    pairs[their_id] = my_id
    unpaired.retain(id => id != my_id)
    if my_id != their_id { by_name.add(my_id) }
  }

  Pairing { ids: pairs, by_name, their_aliases }
}

// An earlier merge may have been mine or theirs, or each of us may have merged a third copy.
fn earlier_pairs<Id: Key + Copy>(
  my_aliases: Map<Id, Id>,
  their_aliases: Map<Id, Id>,
) -> List<(Id, Id)> {
  my_aliases.map((their_id, my_id) => (their_id, my_id))
    + their_aliases.map((my_id, their_id) => (their_id, my_id))
    + their_aliases.filter_map((third, their_id) => (their_id, try my_aliases.get(third)))
}

spec fn is_pairing<Id: Key + Copy, T>(
  mine: Map<Id, T>,
  theirs: Map<Id, T>,
  ids: Map<Id, Id>,
) -> Bool {
  are_pairs(mine, theirs, ids, []) and every id, _ in theirs { ids.has(id) }
}

// Whether what we share is paired with itself, and nothing of mine is paired twice.
spec fn are_pairs<Id: Key + Copy, Name>(
  mine: Map<Id, Name>,
  theirs: Map<Id, Name>,
  pairs: Map<Id, Id>,
  unpaired: [Id],
) -> Bool {
  is_one_to_one(pairs)
    and (every id, _ in theirs { not mine.has(id) or pairs.get(id) == id })
    and (every id in unpaired { mine.has(id) and not theirs.has(id) })
    and every id, paired in pairs {
      theirs.has(id)
        and not unpaired.has(paired)
        and (paired == id or (mine.has(paired) and not theirs.has(paired)))
    }
}

spec fn is_one_to_one<Id: Key + Copy>(ids: Map<Id, Id>) -> Bool {
  every a, to_a in ids {
    every b, to_b in ids { a == b or to_a != to_b }
  }
}

// Their things, under the ids that they've been paired with.
fn renumbered<Id: Key + Copy, T: Copy>(
  mine: Map<Id, T>,
  theirs: Map<Id, T>,
  ids: Map<Id, Id>,
) -> Map<Id, T> {
  proved require is_pairing(mine, theirs, ids)
  claim every id, thing in theirs { identical(result.get(ids[id]), some(thing)) }
  claim every id, thing in theirs { not mine.has(id) or identical(result.get(id), some(thing)) }
  claim every id, thing in result { mine.has(id) or identical(theirs.get(id), some(thing)) }
  claim every _, thing in result {
    any _, was in theirs { identical(thing, was) }
  }

  Map.of(theirs.keys(), id => (ids[id], theirs[id]))
}

fn map_values<Id: Key + Copy, T, U>(things: Map<Id, T>, f: fn(T) -> U) -> Map<Id, U> {
  Map.of(things.keys(), id => (id, f(things[id])))
}
