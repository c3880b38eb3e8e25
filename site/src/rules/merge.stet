// Takes what's been ticked from a member's copy into my order.
import ./matching { Aligned }
import ./order { Order }
import ./wishlist { CarId, PartId, RepairId, Wishlist }

// What a line is about. Ticking it makes that thing agree with the copy.
pub type Subject = car(CarId) | repair(RepairId) | part(PartId)
pub type Ticks = Set<Subject>

// The whole merge is one edit, so the pieces that it frees can finish a repair that it brings.
pub fn merged(mine: Order, theirs: Aligned, ticks: Ticks) -> Order {
  var after = copy mine
  after.revise(merged_list(mine.wishlist, theirs, ticks))
  after
}

fn merged_list(mine: Wishlist, theirs: Aligned, ticks: Ticks) -> Wishlist {
  repairs = theirs.repairs.filter((id, _) => ticks.has(:repair(id)))
  var list = copy mine
  list.aliases = theirs.aliases
  for id, car in theirs.cars {
    is_brought = not mine.cars.has(id) and repairs.any((_, repair) => repair.car == id)
    if is_brought or ticks.has(:car(id)) { list.take_car(id, car) }
  }

  list.take_parts(theirs.parts.filter((id, _) => {
    if mine.parts.has(id) { ticks.has(:part(id)) } else { repairs.any((_, it) => it.needs.has(id)) }
  }))

  for id, repair in repairs {
    list.put_repair(id, repair) catch _ { panic("a repair's car and parts have come before it") }
  }

  // These go last, so that a repair which has moved to another car doesn't go with its old one.
  for id, _ in mine.repairs {
    if ticks.has(:repair(id)) and not theirs.repairs.has(id) { list.remove_repair(id) }
  }

  for id, _ in mine.cars {
    if ticks.has(:car(id)) and not theirs.cars.has(id) { list.remove_car(id) }
  }

  list
}
