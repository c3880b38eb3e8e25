// The club's order: what it wants, what's in the suitcase, and which repairs that completes.
import json { Json }
import ./promises { Packs, can_keep, goes_round, hand_out, is_covered, leads, left_over }
import ./wishlist { Cents, Grams, PartId, RepairId, Wishlist, fewer_need_less }

// `max_grams` includes the empty case, and `budget` includes the baggage fee.
pub data Trip {
  club: Text,
  traveler: Text,
  max_grams: Grams,
  case_grams: CaseGrams,
  budget: Cents,
  fee: Cents,
}

pub type CaseGrams = Int where 0 <= it <= 1_000_000

pub type Order {
  pub trip: Trip,
  pub readonly wishlist: Wishlist,
  pub readonly packs: Packs,
  // The repairs that have been promised all their pieces, oldest promise first.
  pub readonly complete: List<RepairId>,
}
  // The complete repairs have all their parts packed, and no piece is promised twice.
  claim can_keep(@wishlist, @packs, @complete)
  // No repair is left waiting when the spare pieces would complete it.
  claim every repair, _ in @wishlist.repairs {
    @complete.has(repair) or not is_covered(@wishlist, @packs, @complete, repair)
  }
  // Every pack is wanted by some repair, so there's always someone to pay for it.
  claim every part, count in @packs { count == 0 or @wishlist.wants(count, part) }

pub data SavedOrder { trip: Trip, wishlist: Wishlist, packs: Packs, complete: List<RepairId> }

pub Order is Json

// An order may come from a link or a file that anyone could have edited, so its promises are made
// again as it's read, and it's refused unless they come out the same.
pub Order is StandIn {
  fn stand_in(self) -> SavedOrder {
    SavedOrder { trip: @trip, wishlist: @wishlist, packs: @packs, complete: @complete }
  }

  fn from_stand_in(take saved: SavedOrder) -> Order? {
    order = rebuild(saved.trip, saved.wishlist, saved.packs, saved.complete)
    if order.complete == saved.complete { order } else { none }
  }
}

pub fn Order.new(take trip: Trip, take list: Wishlist) -> Order { rebuild(trip, list, Packs(), []) }

// Keeps those of the packs that are wanted, and offers their pieces first to the repairs in
// `queue`.
fn rebuild(take trip: Trip, take list: Wishlist, offered: Packs, queue: [RepairId]) -> Order {
  claim result.trip == trip and identical(result.wishlist, list)

  var packs = Packs()
  for part, _ in list.parts {
    invariant every id, count in packs { count == 0 or list.wants(count, id) }

    packs[part] = min(offered.get(part) else 0, list.packs_wanted(part))
  }

  complete = hand_out(list, packs, [], queue)
  Order { trip, wishlist: list, packs, complete }
}

pub fn Order.packs_of(self, part: PartId) -> Int { @packs.get(part) else 0 }

pub fn Order.packed_pieces(self, part: PartId) -> Int {
  @packs_of(part) * @wishlist.parts[part].pack_size
}

pub fn Order.spare_pieces(self, part: PartId) -> Int {
  promises.spare_pieces(@wishlist, @packs, @complete, part)
}

// Whether the suitcase has a pack of this part that no complete repair draws on.
spec fn Order.has_unopened_pack(self, part: PartId) -> Bool {
  @wishlist.parts.get(part) is some(sold)
    and left_over(@wishlist, @packs, @complete, part) >= sold.pack_size
}

// The repairs that aren't complete, most urgent first.
pub fn Order.waiting(self) -> List<RepairId> {
  claim every repair: RepairId {
    result.has(repair) == (@wishlist.repairs.has(repair) and not @complete.has(repair))
  }

  @wishlist.by_urgency().filter(repair => not @complete.has(repair))
}

fn Order.complete_by_urgency(self) -> List<RepairId> {
  @complete.sorted_by(repair => Int(@wishlist.repairs[repair].urgency))
}

// Does nothing if every repair already has enough of the part.
pub fn Order.add_pack(edit self, part: PartId) {
  claim every repair in old @complete { @complete.has(repair) }

  if @packs_of(part) >= @wishlist.packs_wanted(part) { return }
  @packs[part] = @packs_of(part) + 1
  @complete = hand_out(@wishlist, @packs, @complete, [])
}

// If the pieces no longer go round, the more urgent repairs keep theirs.
pub fn Order.remove_pack(edit self, part: PartId) {
  if @packs_of(part) == 0 { return }
  queue = @complete_by_urgency()
  @packs[part] = @packs_of(part) - 1
  @complete = hand_out(@wishlist, @packs, [], queue)
}

// Adds the fewest packs that complete these repairs, using up spare pieces first.
pub fn Order.pack_for(edit self, repairs: [RepairId]) {
  claim every repair in old @complete { @complete.has(repair) }
  claim @trip == old @trip and identical(@wishlist, old @wishlist)
  claim every repair in repairs { @complete.has(repair) == @wishlist.repairs.has(repair) }

  // No pack comes out, and none goes in that the complete repairs could do without.
  claim every part: PartId { @packs_of(part) >= old @packs_of(part) }
  claim every part, _ in @wishlist.parts {
    @packs_of(part) == old @packs_of(part) or not @has_unopened_pack(part)
  }

  listed = repairs.filter(it => @wishlist.repairs.has(it))
  served = @wishlist.repairs.keys().filter(it => @complete.has(it) or repairs.has(it))
  prove every repair in @complete { @wishlist.repairs.keys().has(repair) }
  prove every repair in @complete { served.has(repair) }
  prove every repair in listed { @wishlist.repairs.keys().has(repair) }
  prove every repair in listed { served.has(repair) }
  prove every repair in listed { leads(served, @complete, listed, repair) }
  packs = @topped_up(served)
  prove every repair in listed { goes_round(@wishlist, packs, served, repair) }
  complete = hand_out(@wishlist, packs, @complete, listed)
  prove every repair in served { complete.has(repair) }
  prove every part, _ in @wishlist.parts {
    left_over(@wishlist, packs, complete, part) <= left_over(@wishlist, packs, served, part)
  } by {
    fewer_need_less(@wishlist, served, complete, part)
  }

  (@packs, @complete) = (packs, complete)
}

// The packs in the suitcase, with just enough more for these repairs.
fn Order.topped_up(self, repairs: [RepairId]) -> Packs {
  proved require repairs.all_distinct(it => it)
    and every it in repairs { @wishlist.repairs.has(it) }
  claim every part: PartId { (result.get(part) else 0) >= @packs_of(part) }
  claim every part, count in result { count == 0 or @wishlist.wants(count, part) }
  claim every part, sold in @wishlist.parts {
    left_over(@wishlist, result, repairs, part) >= 0
      and ((result.get(part) else 0) == @packs_of(part)
        or left_over(@wishlist, result, repairs, part) < sold.pack_size)
  }

  var packs = copy @packs
  for part, _ in @wishlist.parts {
    invariant every id: PartId { (packs.get(id) else 0) >= @packs_of(id) }
    invariant every id, count in packs { count == 0 or @wishlist.wants(count, id) }
    invariant every id, sold in @wishlist.parts {
      _rest.has(id)
        or (left_over(@wishlist, packs, repairs, id) >= 0
          and ((packs.get(id) else 0) == @packs_of(id)
            or left_over(@wishlist, packs, repairs, id) < sold.pack_size))
    }

    proof fewer_need_less(@wishlist, repairs, @wishlist.repairs.keys(), part)
    packs[part] = max(@packs_of(part), @wishlist.packs_for(repairs, part))
  }

  packs
}

// Takes out the packs of this repair's parts that no other complete repair needs.
pub fn Order.take_out(edit self, repair: RepairId) {
  others = @complete.filter(it => it != repair)
  var packs = copy @packs
  for part, edit count in packs {
    if @wishlist.need(repair, part) > 0 { count = @wishlist.packs_for(others, part) }
  }

  self = rebuild(@trip, @wishlist, packs, others)
}

// Takes out every pack that no complete repair needs.
pub fn Order.take_out_unused(edit self) {
  var packs = copy @packs
  for part, edit count in packs { count = @wishlist.packs_for(@complete, part) }
  self = rebuild(@trip, @wishlist, packs, @complete)
}

// Gives this repair first call on the packed pieces, even those that were promised to others.
pub fn Order.put_first(edit self, repair: RepairId) {
  @complete = hand_out(@wishlist, @packs, [], [repair] + @complete_by_urgency())
}

// Changes the wishlist, and takes out the packs that nobody wants any longer. A complete repair
// that now needs more waits behind the other complete ones, so an edit can't take their pieces.
pub fn Order.revise(edit self, take list: Wishlist) {
  queue = @complete_by_urgency().sorted_by(repair => {
    list.parts.any((part, _) => list.need(repair, part) > @wishlist.need(repair, part))
  })

  self = rebuild(@trip, list, @packs, queue)
}

// The rule as a member would put it, without the helpers that the code uses: once every other
// complete repair has taken its pieces out of the suitcase, mine are all still there.
pub proof fn my_pieces_are_there(order: Order, at: Size, part: PartId) {
  require at < order.complete.size

  spec repairs = order.wishlist.repairs
  spec taken = order.complete.without(at).sum(other => repairs.get(other)?.needs.get(part) else 0)
  claim if repairs[order.complete[at]].needs.get(part) is some(mine) {
    taken + mine <= (order.packs.get(part) else 0) * order.wishlist.parts[part].pack_size
  }

  sum_without(order.complete, at, other => order.wishlist.need(other, part))
}
