// Takes what's been ticked from a member's copy into my order.
import ./matching { Aligned, Pairing }
import ./order { Order }
import ./wishlist { Aliases, CarId, Part, PartId, Repair, RepairId, Wishlist, is_same_car }

// What a line is about. Ticking it makes that thing agree with the copy.
pub type Subject = car(CarId) | repair(RepairId) | part(PartId)
pub type Ticks = Set<Subject>

// The whole merge is one edit, so the pieces that it frees can finish a repair that it brings.
pub fn merged(mine: Order, theirs: Aligned, ticks: Ticks) -> Order {
  claim follows_ticks(mine.wishlist, theirs, ticks, result.wishlist)

  // The trip and the suitcase stay mine: no pack goes in.
  claim result.trip == mine.trip
  claim every part: PartId { result.packs_of(part) <= mine.packs_of(part) }

  claim every id in mine.complete {
    result.complete.has(id) or is_hurt_by_tick(mine.wishlist, theirs, ticks, id)
  }

  var after = copy mine
  after.revise(merged_list(mine.wishlist, theirs, ticks))
  after
}

fn merged_list(mine: Wishlist, theirs: Aligned, ticks: Ticks) -> Wishlist {
  claim follows_ticks(mine, theirs, ticks, result)

  repairs = theirs.repairs.filter((id, _) => ticks.has(:repair(id)))
  cars = theirs.cars.filter((id, _) => {
    ticks.has(:car(id)) or (not mine.cars.has(id) and repairs.any((_, it) => it.car == id))
  })

  parts = theirs.parts.filter((id, _) => {
    if mine.parts.has(id) { ticks.has(:part(id)) } else { repairs.any((_, it) => it.needs.has(id)) }
  })

  prove every id: CarId {
    cars.has(id) == (theirs.cars.has(id) and is_car_taken(mine, theirs, ticks, id))
  }

  prove every id: PartId {
    parts.has(id) == (theirs.parts.has(id) and is_part_taken(mine, theirs, ticks, id))
  }

  var list = copy mine
  list.aliases = aliases_after(mine, theirs, ticks)
  list.put_cars_keeping_spelling(cars)
  list.put_parts_numbering_clashes(parts)
  put_repairs(edit list, repairs)

  // This goes last, so that a repair which has moved to another car doesn't go with its old one.
  list.remove_all(
    mine.cars.keys().filter(id => ticks.has(:car(id)) and not theirs.cars.has(id)),
    mine.repairs.keys().filter(id => ticks.has(:repair(id)) and not theirs.repairs.has(id)),
  )

  prove cars_follow(mine, theirs, ticks, list)
  prove parts_follow(mine, theirs, ticks, list)
  prove repairs_follow(mine, theirs, ticks, list)
  list
}

// A merge remembers what it matched, ticked or not, apart from the parts that are in doubt.
fn aliases_after(mine: Wishlist, theirs: Aligned, ticks: Ticks) -> Aliases {
  in_doubt = parts_in_doubt(mine, theirs, ticks)
  Aliases {
    cars: remembered(mine.aliases.cars, theirs.car_pairs, except: Set()),
    parts: remembered(mine.aliases.parts, theirs.part_pairs, except: in_doubt),
    repairs: remembered(mine.aliases.repairs, theirs.repair_pairs, except: Set()),
  }
}

// Two parts that match only by name, and differ, may not be the same until a tick treats them so.
fn parts_in_doubt(mine: Wishlist, theirs: Aligned, ticks: Ticks) -> Set<PartId> {
  ticked = theirs.repairs.filter((id, _) => ticks.has(:repair(id)))
  theirs.part_pairs.by_name.filter(part => {
    mine.parts[part] != theirs.parts[part]
      and not ticks.has(:part(part))
      and not ticked.any((_, repair) => repair.needs.has(part))
  })
}

// Adds the new pairs to my aliases, and then what the copy has learned from its own merges. Nothing
// is added that leads to a thing of mine in `except`.
fn remembered<Id: Key + Copy>(
  take aliases: Map<Id, Id>,
  pairs: Pairing<Id>,
  except: Set<Id>,
) -> Map<Id, Id> {
  for their_id, my_id in pairs.ids {
    if their_id != my_id and not except.has(my_id) { aliases[their_id] = my_id }
  }

  for third, their_id in pairs.their_aliases {
    my_id = pairs.ids.get(their_id) else continue
    is_matched = aliases.has(third) or (pairs.ids.get(third) else third) != third
    if third != my_id and not is_matched and not except.has(my_id) { aliases[third] = my_id }
  }

  aliases
}

fn put_repairs(edit list: Wishlist, repairs: Map<RepairId, Repair>) {
  claim identical(list.cars, old list.cars) and identical(list.parts, old list.parts)
  claim every id: RepairId {
    identical(
      list.repairs.get(id),
      if repairs.has(id) { repairs.get(id) } else { (old list).repairs.get(id) },
    )
  }

  for id, repair in repairs {
    invariant every it: RepairId {
      is_done = repairs.has(it) and not _rest.has(it)
      identical(
        list.repairs.get(it),
        if is_done { repairs.get(it) } else { (old list).repairs.get(it) },
      )
    }

    list.put_repair(id, repair) catch _ { panic("a repair's car and parts have come before it") }
  }
}

// Whether each car, part and repair is the copy's if it's ticked or brought, and else is as it was.
pub spec fn follows_ticks(mine: Wishlist, theirs: Aligned, ticks: Ticks, after: Wishlist) -> Bool {
  cars_follow(mine, theirs, ticks, after)
    and parts_follow(mine, theirs, ticks, after)
    and repairs_follow(mine, theirs, ticks, after)
}

spec fn cars_follow(mine: Wishlist, theirs: Aligned, ticks: Ticks, after: Wishlist) -> Bool {
  every id: CarId {
    if is_car_taken(mine, theirs, ticks, id) {
      is_same_car(after.cars.get(id), theirs.cars.get(id))
    } else {
      after.cars.get(id) == mine.cars.get(id)
    }
  }
}

spec fn is_car_taken(mine: Wishlist, theirs: Aligned, ticks: Ticks, id: CarId) -> Bool {
  ticks.has(:car(id))
    or (not mine.cars.has(id)
      and any other, repair in theirs.repairs { ticks.has(:repair(other)) and repair.car == id })
}

// A part that's taken may have been numbered.
spec fn parts_follow(mine: Wishlist, theirs: Aligned, ticks: Ticks, after: Wishlist) -> Bool {
  every id: PartId {
    if theirs.parts.get(id) is some(part) and is_part_taken(mine, theirs, ticks, id) {
      after.parts.has(id) and Part { ..after.parts[id], name: part.name } == part
    } else {
      after.parts.get(id) == mine.parts.get(id)
    }
  }
}

spec fn is_part_taken(mine: Wishlist, theirs: Aligned, ticks: Ticks, id: PartId) -> Bool {
  if mine.parts.has(id) { return ticks.has(:part(id)) }
  any other, repair in theirs.repairs { ticks.has(:repair(other)) and repair.needs.has(id) }
}

spec fn repairs_follow(mine: Wishlist, theirs: Aligned, ticks: Ticks, after: Wishlist) -> Bool {
  every id: RepairId {
    if ticks.has(:repair(id)) {
      identical(after.repairs.get(id), theirs.repairs.get(id))
    } else if is_on_removed_car(mine, theirs, ticks, id) {
      not after.repairs.has(id)
    } else {
      identical(after.repairs.get(id), mine.repairs.get(id))
    }
  }
}

spec fn is_on_removed_car(mine: Wishlist, theirs: Aligned, ticks: Ticks, id: RepairId) -> Bool {
  mine.repairs.get(id) is some(repair)
    and ticks.has(:car(repair.car))
    and not theirs.cars.has(repair.car)
}

// Whether a ticked line removes the repair, makes it need more, or shrinks one of its parts' packs.
spec fn is_hurt_by_tick(mine: Wishlist, theirs: Aligned, ticks: Ticks, id: RepairId) -> Bool {
  is_ticked = ticks.has(:repair(id))
  repair = (if is_ticked { theirs.repairs.get(id) } else { mine.repairs.get(id) }) else return true
  (not is_ticked and is_on_removed_car(mine, theirs, ticks, id))
    or any part, pieces in repair.needs {
      pieces > mine.need(id, part)
        or (ticks.has(:part(part))
          and mine.parts.get(part) is some(was)
          and theirs.parts.get(part) is some(now)
          and now.pack_size < was.pack_size)
    }
}
