// Where a repair stands, and what would happen if someone acted on it.
import ./bill { Portion }
import ./order { Order }
import ./totals
import ./wishlist { CarId, PartId, RepairId }

// What a repair has of one part. If it's `short`, the `holders` are the members whose repairs were
// promised the packed pieces.
pub type Supply = promised | available | short(pieces: Int, holders: List<Text>)

pub fn supply(order: Order, repair: RepairId, part: PartId) -> Supply {
  if order.complete.has(repair) { return :promised }
  missing = order.wishlist.need(repair, part) - order.spare_pieces(part)
  if missing <= 0 { return :available }
  owners = users(order, part).map(user => order.wishlist.car_of(user).owner)
  :short(missing, Set.of(owners).into_list())
}

// The complete repairs that take this part.
pub fn users(order: Order, part: PartId) -> List<RepairId> {
  order.complete.filter(repair => order.wishlist.need(repair, part) > 0)
}

// The parts that have a pack which finishes nothing.
pub fn unused_parts(order: Order) -> List<PartId> {
  claim every part: PartId { result.has(part) == (order.unused(part) > 0) }

  order.wishlist.parts.keys().filter(part => order.unused_packs(part) > 0)
}

// What packing for a repair would add to the totals. The first pack brings the baggage fee.
pub data Quote { cents: Int, has_fee: Bool, grams: Int, is_too_heavy: Bool, is_too_dear: Bool }

pub fn quote(order: Order, repair: RepairId) -> Quote {
  var after = copy order
  after.pack_for([repair])
  Quote {
    cents: totals.spent(after) - totals.spent(order),
    has_fee: totals.fee(after) > totals.fee(order),
    grams: totals.grams(after) - totals.grams(order),
    is_too_heavy: totals.grams(after) > order.trip.max_grams,
    is_too_dear: totals.spent(after) > order.trip.budget,
  }
}

// Whether a waiting repair's pieces are all packed, so that only promises to others hold it up.
pub fn can_go_first(order: Order, repair: RepairId) -> Bool {
  order.wishlist.repairs[repair].needs.all((part, pieces) => pieces <= order.packed_pieces(part))
}

// Whether a complete repair has a pack that the others could do without.
pub fn can_take_out(order: Order, repair: RepairId) -> Bool {
  list = order.wishlist
  others = order.complete.filter(it => it != repair)
  list.repairs[repair].needs.any(
    (part, _) => list.packs_for(others, part) < list.packs_for(order.complete, part)
  )
}

pub fn stays_off_road(order: Order, car: CarId) -> Bool {
  order.wishlist.repairs.any((id, repair) => {
    repair.car == car and repair.urgency == :off_road and not order.complete.has(id)
  })
}

// The repairs that are complete in `after` but not in `before`, most urgent first.
pub fn gained(before: Order, after: Order) -> List<RepairId> {
  claim every repair: RepairId {
    result.has(repair) == (after.complete.has(repair) and not before.complete.has(repair))
  }

  listed = after.wishlist.by_urgency()
  prove every repair in after.complete { listed.has(repair) }
  listed.filter(repair => after.complete.has(repair) and not before.complete.has(repair))
}

pub data PortionChange { key member: Text, from: Int, to: Int }

// Each member who pays more or less on the second bill. One who has no slip pays nothing.
pub fn portion_changes(before: [Portion], after: [Portion]) -> List<PortionChange> {
  claim every change in result {
    change.from == due(before, change.member)
      and change.to == due(after, change.member)
      and change.from != change.to
  }

  claim every portion in before + after {
    due(before, portion.member) == due(after, portion.member)
      or any change in result { change.member == portion.member }
  }

  members = Set.of(before.map(portion => portion.member) + after.map(portion => portion.member))
  members
    .map(member => PortionChange { member, from: owed(before, member), to: owed(after, member) })
    .filter(change => change.from != change.to)
}

spec fn due(portions: [Portion], member: Text) -> Int {
  portions.sum(it => if it.member == member {
    it.charges.sum(charge => charge.cents) + it.tax + it.fee
  } else {
    0
  })
}

fn owed(portions: [Portion], member: Text) -> Int {
  claim result == due(portions, member)

  portions.sum(portion => if portion.member == member { portion.total() } else { 0 })
}

// How many cars draw on this part's multipacks. A part that's sold singly isn't shared.
pub fn cars_sharing(order: Order, part: PartId) -> Int {
  if order.wishlist.parts[part].pack_size == 1 { return 0 }
  Set.of(users(order, part).map(repair => order.wishlist.repairs[repair].car)).size
}
