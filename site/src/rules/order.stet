// The club's order: what it wants, what's in the suitcase, and which repairs that completes.
// A packed piece that's promised to no repair is "spare". A pack that finishes nothing is "unused".
import json { Json }
import ./promises { Packs, can_keep, goes_round, hand_out, is_covered, leads, spare }
import ./tax { TaxRate }
import ./wishlist { Cents, Grams, PartId, RepairId, Wishlist, fewer_need_less }

part revising

// `max_grams` includes the empty case, and `budget` includes the baggage fee and the sales tax.
pub data Trip {
  club: Text,
  traveler: Text,
  max_grams: Grams,
  case_grams: CaseGrams,
  budget: Cents,
  fee: Cents,
  tax_rate: TaxRate = 0,
}

// A trip with no tax is saved just as it was before there was a rate.
pub Trip is Json { omits_defaults = true }

pub type CaseGrams = Int where 0 <= it <= 1_000_000

pub type Order {
  pub trip: Trip,
  pub readonly wishlist: Wishlist,
  pub readonly packs: Packs,
  // The repairs that have been promised all their pieces, oldest promise first.
  pub readonly complete: List<RepairId>,
}
  // The complete repairs have all their parts packed, and no piece is promised twice.
  claim can_keep(@wishlist, @packs, @complete)
  // No repair is left waiting when the spare pieces would complete it.
  claim every repair, _ in @wishlist.repairs {
    @complete.has(repair) or not is_covered(@wishlist, @packs, @complete, repair)
  }
  // Every pack is wanted by some repair, so there's always someone to pay for it.
  claim every part, count in @packs { count == 0 or @wishlist.wants(count, part) }

pub data SavedOrder { trip: Trip, wishlist: Wishlist, packs: Packs, complete: List<RepairId> }

pub Order is Json

// An order may come from a link or a file that anyone could have edited, so its promises are made
// again as it's read, and it's refused unless they come out the same.
pub Order is StandIn {
  fn stand_in(self) -> SavedOrder {
    SavedOrder { trip: @trip, wishlist: @wishlist, packs: @packs, complete: @complete }
  }

  fn from_stand_in(take saved: SavedOrder) -> Order? {
    order = rebuild(saved.trip, saved.wishlist, saved.packs, saved.complete)
    if order.complete == saved.complete { order } else { none }
  }
}

pub fn Order.new(take trip: Trip, take list: Wishlist) -> Order { rebuild(trip, list, Packs(), []) }

// Keeps those of the packs that are wanted, and offers their pieces first to the repairs in
// `queue`.
fn rebuild(take trip: Trip, take list: Wishlist, offered: Packs, queue: [RepairId]) -> Order {
  claim result.trip == trip and identical(result.wishlist, list)
  claim every part: PartId { is_trimmed(list, offered, result.packs, part) }
  claim every group: [RepairId] {
    every repair in queue {
      if group.all_distinct(it => it)
          and leads(group, [], queue, repair)
          and goes_round(list, offered, group, repair) {
        result.complete.has(repair)
      }
    }
  }

  var packs = Packs()
  for part, _ in list.parts {
    invariant every id, count in packs { count == 0 or list.wants(count, id) }
    invariant every id: PartId { _rest.has(id) or is_trimmed(list, offered, packs, id) }

    packs[part] = min(offered.get(part) else 0, list.packs_wanted(part))
  }

  prove every part: PartId { is_trimmed(list, offered, packs, part) }
  prove every group: [RepairId] {
    every repair in queue {
      if group.all_distinct(it => it) and goes_round(list, offered, group, repair) {
        goes_round(list, packs, group, repair)
      }
    }
  } by {
    trimming_leaves_enough(list, offered, packs, group, repair)
  }

  complete = hand_out(list, packs, [], queue)
  Order { trip, wishlist: list, packs, complete }
}

// Whether no pack of this part has gone in, and none has come out that a listed repair could use.
spec fn is_trimmed(list: Wishlist, before: Packs, after: Packs, part: PartId) -> Bool {
  (had, has) = (before.get(part) else 0, after.get(part) else 0)
  has == had or (has < had and spare(list, after, list.repairs.keys(), part) >= 0)
}

proof fn trimming_leaves_enough(
  list: Wishlist,
  before: Packs,
  after: Packs,
  group: [RepairId],
  repair: RepairId,
) {
  require every part: PartId { is_trimmed(list, before, after, part) }
  require group.all_distinct(it => it) and goes_round(list, before, group, repair)
  claim goes_round(list, after, group, repair)

  prove every part, _ in list.repairs[repair].needs { spare(list, after, group, part) >= 0 } by {
    fewer_need_less(list, group, list.repairs.keys(), part)
  }
}

pub fn Order.packs_of(self, part: PartId) -> Int { @packs.get(part) else 0 }

pub fn Order.packed_pieces(self, part: PartId) -> Int {
  @packs_of(part) * @wishlist.parts[part].pack_size
}

pub fn Order.spare_pieces(self, part: PartId) -> Int {
  promises.spare_pieces(@wishlist, @packs, @complete, part)
}

// How many packs of this part finish nothing.
pub fn Order.unused_packs(self, part: PartId) -> Int {
  claim result == @unused(part) and result >= 0

  @packs_of(part) - @wishlist.packs_for(@complete, part)
}

// Whether the suitcase has a pack of this part that no complete repair draws on.
spec fn Order.has_unused_pack(self, part: PartId) -> Bool {
  @wishlist.parts.get(part) is some(sold)
    and spare(@wishlist, @packs, @complete, part) >= sold.pack_size
}

// The claims' own count of a part's unused packs: all but those that the complete repairs need.
pub spec fn Order.unused(self, part: PartId) -> Int {
  sold = @wishlist.parts.get(part) else return 0
  pieces = @complete.sum(repair => @wishlist.need(repair, part))
  (@packs.get(part) else 0) - pieces.ceil_div(sold.pack_size)
}

// The repairs that aren't complete, most urgent first.
pub fn Order.waiting(self) -> List<RepairId> {
  claim every repair: RepairId {
    result.has(repair) == (@wishlist.repairs.has(repair) and not @complete.has(repair))
  }

  claim is_permutation(result, @wishlist.repairs.keys().filter(repair => not @complete.has(repair)))

  @wishlist.by_urgency().filter(repair => not @complete.has(repair))
}

fn Order.complete_by_urgency(self) -> List<RepairId> {
  claim is_permutation(result, @complete) and result.all_distinct(it => it)
  claim every later in 0..result.size {
    every earlier in 0..later { @rank(result[earlier]) <= @rank(result[later]) }
  }

  @complete.sorted_by(repair => Int(@wishlist.repairs[repair].urgency))
}

// The most urgent repairs have the lowest rank.
spec fn Order.rank(self, repair: RepairId) -> Int {
  if @wishlist.repairs.get(repair) is some(listed) { Int(listed.urgency) } else { 0 }
}

// The complete repairs that are at least as urgent as this one.
spec fn Order.as_urgent_as(self, repair: RepairId) -> [RepairId] {
  @complete.filter(other => @rank(other) <= @rank(repair))
}

// Does nothing if every repair already has enough of the part.
pub fn Order.add_pack(edit self, part: PartId) {
  claim every repair in old @complete { @complete.has(repair) }
  claim @trip == old @trip and identical(@wishlist, old @wishlist)
  claim @packs_of(part)
    == old @packs_of(part) + if @wishlist.wants(old @packs_of(part) + 1, part) { 1 } else { 0 }
  claim every other: PartId { other == part or @packs_of(other) == old @packs_of(other) }

  if @packs_of(part) >= @wishlist.packs_wanted(part) { return }
  @packs[part] = @packs_of(part) + 1
  @complete = hand_out(@wishlist, @packs, @complete, [])
}

// If the pieces no longer go round, the more urgent repairs keep theirs.
pub fn Order.remove_pack(edit self, part: PartId) {
  claim @trip == old @trip and identical(@wishlist, old @wishlist)
  claim @packs_of(part) == max(0, old @packs_of(part) - 1)
  claim every other: PartId { other == part or @packs_of(other) == old @packs_of(other) }

  // A repair is lost only if it takes this part, and too few are left for those that are as urgent.
  claim every repair in old @complete {
    @complete.has(repair)
      or (@wishlist.need(repair, part) > 0
        and spare(@wishlist, @packs, old @as_urgent_as(repair), part) < 0)
  }

  if @packs_of(part) == 0 { return }
  queue = @complete_by_urgency()
  prove every repair in @complete {
    queue.has(repair)
      and leads(@as_urgent_as(repair), [], queue, repair)
      and goes_round(@wishlist, @packs, @as_urgent_as(repair), repair)
  } by {
    the_urgent_lead(self, queue, repair)
  }

  @packs[part] = @packs_of(part) - 1
  prove every repair in old @complete {
    spec group = old @as_urgent_as(repair)
    if @wishlist.need(repair, part) == 0 or spare(@wishlist, @packs, group, part) >= 0 {
      goes_round(@wishlist, @packs, group, repair)
    }
  }

  @complete = hand_out(@wishlist, @packs, [], queue)
}

// Adds the fewest packs that complete these repairs, using up spare pieces first.
pub fn Order.pack_for(edit self, repairs: [RepairId]) {
  claim every repair in old @complete { @complete.has(repair) }
  claim @trip == old @trip and identical(@wishlist, old @wishlist)
  claim every repair in repairs { @complete.has(repair) == @wishlist.repairs.has(repair) }

  // No pack comes out, and none goes in that the complete repairs could do without.
  claim every part: PartId { @packs_of(part) >= old @packs_of(part) }
  claim every part, _ in @wishlist.parts {
    @packs_of(part) == old @packs_of(part) or not @has_unused_pack(part)
  }

  listed = repairs.filter(it => @wishlist.repairs.has(it))
  served = @wishlist.repairs.keys().filter(it => @complete.has(it) or repairs.has(it))
  prove every repair in @complete { @wishlist.repairs.keys().has(repair) }
  prove every repair in @complete { served.has(repair) }
  prove every repair in listed { @wishlist.repairs.keys().has(repair) }
  prove every repair in listed { served.has(repair) }
  prove every repair in listed { leads(served, @complete, listed, repair) }
  packs = @topped_up(served)
  prove every repair in listed { goes_round(@wishlist, packs, served, repair) }
  complete = hand_out(@wishlist, packs, @complete, listed)
  prove every repair in served { complete.has(repair) }
  prove every part, _ in @wishlist.parts {
    spare(@wishlist, packs, complete, part) <= spare(@wishlist, packs, served, part)
  } by {
    fewer_need_less(@wishlist, served, complete, part)
  }

  (@packs, @complete) = (packs, complete)
}

// The packs in the suitcase, with just enough more for these repairs.
fn Order.topped_up(self, repairs: [RepairId]) -> Packs {
  proved require repairs.all_distinct(it => it)
    and every it in repairs { @wishlist.repairs.has(it) }
  claim every part: PartId { (result.get(part) else 0) >= @packs_of(part) }
  claim every part, count in result { count == 0 or @wishlist.wants(count, part) }
  claim every part, sold in @wishlist.parts {
    spare(@wishlist, result, repairs, part) >= 0
      and ((result.get(part) else 0) == @packs_of(part)
        or spare(@wishlist, result, repairs, part) < sold.pack_size)
  }

  var packs = copy @packs
  for part, _ in @wishlist.parts {
    invariant every id: PartId { (packs.get(id) else 0) >= @packs_of(id) }
    invariant every id, count in packs { count == 0 or @wishlist.wants(count, id) }
    invariant every id, sold in @wishlist.parts {
      _rest.has(id)
        or (spare(@wishlist, packs, repairs, id) >= 0
          and ((packs.get(id) else 0) == @packs_of(id)
            or spare(@wishlist, packs, repairs, id) < sold.pack_size))
    }

    proof fewer_need_less(@wishlist, repairs, @wishlist.repairs.keys(), part)
    packs[part] = max(@packs_of(part), @wishlist.packs_for(repairs, part))
  }

  packs
}

// Takes out the packs of this repair's parts that no other complete repair needs.
pub fn Order.take_out(edit self, repair: RepairId) {
  claim @trip == old @trip and identical(@wishlist, old @wishlist)
  claim every other in old @complete { other == repair or @complete.has(other) }
  claim every part: PartId { @packs_of(part) <= old @packs_of(part) }
  claim every part, sold in @wishlist.parts {
    if @wishlist.need(repair, part) > 0 {
      spare(@wishlist, @packs, (old @complete).filter(it => it != repair), part) < sold.pack_size
    } else {
      @packs_of(part) == old @packs_of(part)
    }
  }

  parts = @wishlist.parts.keys().filter(part => @wishlist.need(repair, part) > 0)
  @cut_down(parts, to: @complete.filter(it => it != repair))
}

// Takes out every pack that no complete repair needs.
pub fn Order.take_out_unused(edit self) {
  claim @trip == old @trip and identical(@wishlist, old @wishlist)
  claim every repair in old @complete { @complete.has(repair) }
  claim every part: PartId { @packs_of(part) <= old @packs_of(part) }
  claim every part, _ in @wishlist.parts { not @has_unused_pack(part) } by {
    fewer_need_less(@wishlist, old @complete, @complete, part)
  }

  @cut_down(@wishlist.parts.keys(), to: copy @complete)
}

// Leaves only as many packs of these parts as the repairs in `to` need.
fn Order.cut_down(edit self, parts: [PartId], to: [RepairId]) {
  proved require to.all_distinct(it => it) and every it in to { @complete.has(it) }
  claim @trip == old @trip and identical(@wishlist, old @wishlist)
  claim every repair in to { @complete.has(repair) }
  claim every part: PartId { @packs_of(part) <= old @packs_of(part) }
  claim every part, sold in @wishlist.parts {
    if parts.has(part) {
      spare(@wishlist, @packs, to, part) < sold.pack_size
    } else {
      @packs_of(part) == old @packs_of(part)
    }
  }

  prove every part, _ in @wishlist.parts { spare(@wishlist, @packs, to, part) >= 0 } by {
    fewer_need_less(@wishlist, to, @complete, part)
  }

  var packs = copy @packs
  for at, part in parts {
    invariant every id: PartId { (packs.get(id) else 0) <= @packs_of(id) }
    invariant every id, _ in @wishlist.parts { spare(@wishlist, packs, to, id) >= 0 }
    invariant every id, sold in @wishlist.parts {
      if parts[..at].has(id) {
        spare(@wishlist, packs, to, id) < sold.pack_size
      } else {
        packs.get(id) == @packs.get(id)
      }
    }

    packs[part] = @wishlist.packs_for(to, part)
  }

  prove every repair in to {
    leads(to, [], to, repair) and goes_round(@wishlist, packs, to, repair)
  }

  self = rebuild(@trip, @wishlist, packs, to)
}

// Gives this repair first call on the packed pieces, even those that were promised to others.
pub fn Order.put_first(edit self, repair: RepairId) {
  claim @trip == old @trip and identical(@wishlist, old @wishlist) and @packs == old @packs
  claim if goes_round(@wishlist, @packs, [repair], repair) { @complete.has(repair) }

  // Another repair is lost only if a part won't go round this one and those that are as urgent.
  claim every other in old @complete {
    @complete.has(other)
      or not goes_round(@wishlist, @packs, [repair] + old @as_urgent_as(other), other)
  }

  others = @complete_by_urgency()
  queue = [repair] + others[..]
  prove every other in @complete {
    queue.has(other) and leads([repair] + @as_urgent_as(other), [], queue, other)
  } by {
    the_urgent_lead(self, others, other)
  }

  @complete = hand_out(@wishlist, @packs, [], queue)
}

proof fn the_urgent_lead(order: Order, queue: [RepairId], repair: RepairId) {
  require order.complete.has(repair) and is_permutation(queue, order.complete)
  require every later in 0..queue.size {
    every earlier in 0..later { order.rank(queue[earlier]) <= order.rank(queue[later]) }
  }

  spec group = order.as_urgent_as(repair)
  claim queue.has(repair) and leads(group, [], queue, repair)
  claim goes_round(order.wishlist, order.packs, group, repair)

  prove every part, _ in order.wishlist.parts {
    spare(order.wishlist, order.packs, group, part) >= 0
  }
}

// The rule as a member would put it, without the helpers that the code uses: once every other
// complete repair has taken its pieces out of the suitcase, mine are all still there.
pub proof fn my_pieces_are_there(order: Order, at: Size, part: PartId) {
  require at < order.complete.size

  spec repairs = order.wishlist.repairs
  spec taken = order.complete.without(at).sum(other => repairs.get(other)?.needs.get(part) else 0)
  claim if repairs[order.complete[at]].needs.get(part) is some(mine) {
    taken + mine <= (order.packs.get(part) else 0) * order.wishlist.parts[part].pack_size
  }

  sum_without(order.complete, at, other => order.wishlist.need(other, part))
}
