// Works out which of the cars, repairs and parts in a member's copy are the same as mine.
import ./wishlist {
  Aliases, Car, CarId, Part, PartId, Repair, RepairId, Wishlist, member_key, name_key,
}

// A copy in my terms. What we both have goes by my id, and a member whom I have, by my spelling.
pub type Aligned {
  pub readonly cars: Map<CarId, Car>,
  pub readonly parts: Map<PartId, Part>,
  pub readonly repairs: Map<RepairId, Repair>,
  // My aliases, and those that a merge of this copy adds.
  pub readonly aliases: Aliases,
}

pub fn align(mine: Wishlist, theirs: Wishlist) -> Aligned {
  // What I lack goes by the id that it has in the copy. So once it has come in, it's never new
  // again.
  claim every id, car in result.cars {
    mine.cars.has(id) or theirs.cars.get(id)?.model == car.model
  }

  claim every id, part in result.parts { mine.parts.has(id) or theirs.parts.get(id) == part }
  claim every id, repair in result.repairs {
    mine.repairs.has(id) or theirs.repairs.get(id)?.title == repair.title
  }

  // What we both got from one order is the same, whatever it's called now.
  claim every id, car in theirs.cars {
    not mine.cars.has(id) or result.cars.get(id)?.model == car.model
  }

  claim every id, part in theirs.parts { not mine.parts.has(id) or result.parts.get(id) == part }
  claim every id, repair in theirs.repairs {
    not mine.repairs.has(id) or result.repairs.get(id)?.title == repair.title
  }

  (known, told) = (mine.aliases, theirs.aliases)
  car_ids = pair_off(car_names(mine), car_names(theirs), known.cars, told.cars)
  part_ids = pair_off(part_names(mine), part_names(theirs), known.parts, told.parts)
  repair_ids = pair_off(
    map_values(mine.repairs, repair => (repair.car, name_key(repair.title))),
    map_values(theirs.repairs, repair => (car_ids[repair.car], name_key(repair.title))),
    known.repairs,
    told.repairs,
  )

  cars = map_values(theirs.cars, car => Car { ..car, owner: mine.spelling_of(car.owner) })
  repairs = map_values(theirs.repairs, repair => Repair {
    ..repair,
    car: car_ids[repair.car],
    needs: renumbered(repair.needs, part_ids),
  })

  Aligned {
    cars: renumbered(cars, car_ids),
    parts: renumbered(theirs.parts, part_ids),
    repairs: renumbered(repairs, repair_ids),
    aliases: Aliases {
      cars: remembered(known.cars, told.cars, car_ids),
      parts: remembered(known.parts, told.parts, part_ids),
      repairs: remembered(known.repairs, told.repairs, repair_ids),
    },
  }
}

fn car_names(list: Wishlist) -> Map<CarId, (Text, Text)> {
  map_values(list.cars, car => (member_key(car.owner), name_key(car.model)))
}

fn part_names(list: Wishlist) -> Map<PartId, Text> {
  map_values(list.parts, part => name_key(part.name))
}

// For each of their things, the id of the same thing of mine, or else its own id.
fn pair_off<Id: Key + Copy, Name: Equal>(
  mine: Map<Id, Name>,
  theirs: Map<Id, Name>,
  my_aliases: Map<Id, Id>,
  their_aliases: Map<Id, Id>,
) -> Map<Id, Id> {
  claim every id: Id { result.has(id) == theirs.has(id) }
  claim every id, paired in result { paired == id or (mine.has(paired) and not mine.has(id)) }
  claim is_one_to_one(result)

  var pairs = Map.of(theirs.keys().filter(id => mine.has(id)), id => (id, id))
  var unpaired = mine.keys().filter(id => not theirs.has(id))

  // An earlier merge may have been mine or theirs, or each of us may have merged a third copy.
  earlier = my_aliases.map((their_id, my_id) => (their_id, my_id))
    + their_aliases.map((my_id, their_id) => (their_id, my_id))
    + their_aliases.filter_map((third, their_id) => (their_id, try my_aliases.get(third)))
  for (their_id, my_id) in earlier {
    if theirs.has(their_id) and not pairs.has(their_id) and unpaired.has(my_id) {
      pairs[their_id] = my_id
      unpaired.retain(id => id != my_id)
    }
  }

  for their_id, name in theirs {
    if pairs.has(their_id) { continue }
    my_id = unpaired.first_where(id => mine[id] == name) else their_id
    pairs[their_id] = my_id
    unpaired.retain(id => id != my_id)
  }

  pairs
}

spec fn is_one_to_one<Id: Key + Copy>(ids: Map<Id, Id>) -> Bool {
  every a, to_a in ids {
    every b, to_b in ids { a == b or to_a != to_b }
  }
}

// Adds the new pairs to my aliases, and then what the copy has learned from its own merges.
fn remembered<Id: Key + Copy>(
  take aliases: Map<Id, Id>,
  their_aliases: Map<Id, Id>,
  pairs: Map<Id, Id>,
) -> Map<Id, Id> {
  for their_id, my_id in pairs {
    if their_id != my_id { aliases[their_id] = my_id }
  }

  for third, their_id in their_aliases {
    my_id = pairs.get(their_id) else continue
    if third != my_id and not aliases.has(third) { aliases[third] = my_id }
  }

  aliases
}

fn renumbered<Id: Key + Copy, T: Copy>(things: Map<Id, T>, ids: Map<Id, Id>) -> Map<Id, T> {
  Map.of(things.keys(), id => (ids[id], things[id]))
}

fn map_values<Id: Key + Copy, T, U>(things: Map<Id, T>, f: fn(T) -> U) -> Map<Id, U> {
  Map.of(things.keys(), id => (id, f(things[id])))
}
