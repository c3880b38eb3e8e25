// What an edit of the wishlist leaves in the suitcase.
part of order

// Changes the wishlist, and takes out the packs that nobody wants any longer, and those that a
// complete repair has freed. A complete repair that now needs more waits behind the other
// complete ones, so an edit can't take their pieces.
pub fn Order.revise(edit self, take list: Wishlist) {
  claim @trip == old @trip and identical(@wishlist, list)
  claim every repair in old @complete {
    @complete.has(repair) or not asks_no_more(old @wishlist, list, repair)
  }

  // A pack that's still wanted comes out only if a repair has freed it, so those that were chosen
  // stay.
  claim every part: PartId {
    is_trimmed(list, old @packs, @packs, part)
      or (@packs_of(part) < old @packs_of(part)
        and @unused(part) >= old @unused(part)
        and (@unused(part) == old @unused(part)
          or is_resized(old self, self, part)
          or is_stranded(old self, self, part))
        and any repair in old @complete {
          list.need(repair, part) < (old @wishlist).need(repair, part)
            and @complete.has(repair) == list.repairs.has(repair)
        })
  }

  // Nor do the pieces of a repair that the edit has made incomplete.
  claim every part: PartId {
    is_trimmed(list, old @packs, @packs, part)
      or spare(list, @packs, @complete, part) >= stranded_pieces(old self, self, part)
  }

  // No pack comes out that would have finished a waiting repair.
  claim every repair, _ in list.repairs {
    @complete.has(repair) or not is_covered(list, old @packs, @complete, repair)
  }

  // Nobody is left to pay for another's unused packs, unless a repair that's still listed has
  // become incomplete, or the part now comes in packs of another size.
  claim every part, _ in list.parts {
    @unused(part) <= old @unused(part)
      or is_resized(old self, self, part)
      or makes_any_incomplete(old self, self)
  }

  // So removing repairs, alone or with their car, hurts nobody else.
  claim if list.is_cut_from(old @wishlist) {
    (every repair in old @complete { @complete.has(repair) == list.repairs.has(repair) })
      and every part: PartId { @unused(part) <= old @unused(part) }
  }

  by_urgency = @complete_by_urgency()
  steady = by_urgency.filter(repair => not needs_more(@wishlist, list, repair))
  queue = steady[..] + by_urgency.filter(repair => needs_more(@wishlist, list, repair))
  prove steady.all_distinct(it => it) and every repair in steady { @complete.has(repair) }
  prove every repair in @complete {
    if asks_no_more(@wishlist, list, repair) { steady.has(repair) }
  }

  prove every repair in steady { queue.has(repair) and leads(steady, [], queue, repair) }
  prove every repair in steady {
    if asks_no_more(@wishlist, list, repair) { goes_round(list, @packs, steady, repair) }
  } by {
    the_steady_have_enough(self, list, steady, repair)
  }

  // With this step, the claim about removals is proved without a long search.
  prove every repair, _ in list.repairs {
    if list.is_cut_from(@wishlist) { asks_no_more(@wishlist, list, repair) }
  }

  var revised = rebuild(@trip, list, @packs, queue)
  prove every repair, _ in revised.wishlist.repairs {
    revised.complete.has(repair)
      or not is_covered(revised.wishlist, @packs, revised.complete, repair)
  } by {
    trimming_finishes_nothing(revised, @packs, repair)
  }

  prove every part, _ in revised.wishlist.parts {
    is_freed(self, revised, part)
      or is_resized(self, revised, part)
      or makes_any_incomplete(self, revised)
      or revised.unused(part) <= @unused(part)
  } by {
    only_freeing_leaves_more(self, revised, part)
  }

  revised.take_out_freed(self)
  self = revised
}

// Of each part that a repair has freed, takes out the packs that are unused because of that.
fn Order.take_out_freed(edit self, before: Order) {
  claim @trip == old @trip and identical(@wishlist, old @wishlist) and @complete == old @complete
  claim every part: PartId {
    spec allowed = staying(before, old self, part)
    if is_freed(before, self, part) and old @unused(part) > allowed {
      @packs_of(part) < old @packs_of(part) and @unused(part) == allowed
    } else {
      @packs_of(part) == old @packs_of(part) and @unused(part) == old @unused(part)
    }
  }

  claim every part: PartId {
    @packs_of(part) == old @packs_of(part)
      or spare(@wishlist, @packs, @complete, part) >= stranded_pieces(before, self, part)
  }

  var packs = copy @packs
  for part, _ in @wishlist.parts {
    invariant every id: PartId {
      if @wishlist.parts.has(id) and not _rest.has(id) and is_freed(before, self, id) {
        packs.get(id) == @packs_of(id) - max(0, @unused(id) - staying(before, self, id))
      } else {
        packs.get(id) == @packs.get(id)
      }
    }

    if is_freed(before, self, part) {
      freed = max(0, @unused_packs(part) - staying_packs(before, self, part))
      packs[part] = @packs_of(part) - freed
    }
  }

  // Without this step, the claim about stranded pieces takes a long search.
  prove every part, _ in @wishlist.parts {
    (packs.get(part) else 0) == @packs_of(part)
      or spare(@wishlist, packs, @complete, part) >= stranded_pieces(before, self, part)
  } by {
    enough_packs_stay(before, self, packs, part)
  }

  @packs = packs
}

// How many unused packs stay: those that were unused already or that a change of size has made
// so, and those of the repairs that the edit has made incomplete.
fn staying_packs(before: Order, after: Order, part: PartId) -> Int {
  proved require after.wishlist.parts.has(part)
  claim result == staying(before, after, part)

  size = after.wishlist.parts[part].pack_size
  held = after.wishlist.total_need(after.complete, part)
  lost = before.complete.sum(repair => {
    is_lost = after.wishlist.repairs.has(repair) and not after.complete.has(repair)
    if is_lost { before.wishlist.need(repair, part) } else { 0 }
  })

  prove lost == stranded_pieces(before, after, part)
  held_before = before.wishlist.total_need(before.complete, part)
  resized = before.packs_of(part) - packs_holding(held_before, size)
  max(before.unused_packs(part), resized)
    + packs_holding(held + lost, size)
    - packs_holding(held, size)
}

// This is here for its claim, which lets the prover match each division above with its twin in
// `staying`. With ceil_div called directly, that proof needs the longest search, of some 40 s.
fn packs_holding(pieces: Int, pack_size: wishlist.Pieces) -> Int {
  claim result == pieces.ceil_div(pack_size)

  pieces.ceil_div(pack_size)
}

spec fn staying(before: Order, after: Order, part: PartId) -> Int {
  claim result >= before.unused(part)
  claim result == before.unused(part)
    or is_resized(before, after, part)
    or is_stranded(before, after, part)

  sold = after.wishlist.parts.get(part) else return before.unused(part)
  held = after.complete.sum(repair => after.wishlist.need(repair, part))
  held_before = before.complete.sum(repair => before.wishlist.need(repair, part))
  max(before.unused(part), before.packs_of(part) - held_before.ceil_div(sold.pack_size))
    + (held + stranded_pieces(before, after, part)).ceil_div(sold.pack_size)
    - held.ceil_div(sold.pack_size)
}

// The pieces that were promised to the repairs which are still listed, but no longer complete.
spec fn stranded_pieces(before: Order, after: Order, part: PartId) -> Int {
  before.complete.sum(repair => {
    is_lost = after.wishlist.repairs.has(repair) and not after.complete.has(repair)
    if is_lost { before.wishlist.need(repair, part) } else { 0 }
  })
}

// Whether the edit has made a repair that took this part incomplete.
spec fn is_stranded(before: Order, after: Order, part: PartId) -> Bool {
  any repair in before.complete {
    before.wishlist.need(repair, part) > 0
      and after.wishlist.repairs.has(repair)
      and not after.complete.has(repair)
  }
}

// Whether the edit has made any repair incomplete, whatever its parts.
spec fn makes_any_incomplete(before: Order, after: Order) -> Bool {
  any repair in before.complete {
    after.wishlist.repairs.has(repair) and not after.complete.has(repair)
  }
}

spec fn is_resized(before: Order, after: Order, part: PartId) -> Bool {
  before.wishlist.parts.get(part)?.pack_size != after.wishlist.parts.get(part)?.pack_size
}

// Whether a complete repair that took this part was removed, or takes less and is still complete.
fn is_freed(before: Order, after: Order, part: PartId) -> Bool {
  before.complete.any(repair => {
    after.wishlist.need(repair, part) < before.wishlist.need(repair, part)
      and (after.complete.has(repair) or not after.wishlist.repairs.has(repair))
  })
}

fn needs_more(before: Wishlist, after: Wishlist, repair: RepairId) -> Bool {
  after.parts.any((part, _) => after.need(repair, part) > before.need(repair, part))
}

// Whether the repair is still listed, takes no more of any part, and none of its packs has shrunk.
spec fn asks_no_more(before: Wishlist, after: Wishlist, repair: RepairId) -> Bool {
  after.repairs.has(repair) and every part, pieces in after.repairs[repair].needs {
    pieces <= before.need(repair, part)
      and (after.parts.get(part)?.pack_size else 0) >= (before.parts.get(part)?.pack_size else 0)
  }
}

proof fn the_steady_have_enough(
  order: Order,
  list: Wishlist,
  steady: [RepairId],
  repair: RepairId,
) {
  require steady.all_distinct(it => it) and asks_no_more(order.wishlist, list, repair)
  require every it in steady {
    order.complete.has(it) and not needs_more(order.wishlist, list, it)
  }

  claim goes_round(list, order.packs, steady, repair)

  prove every part, _ in list.repairs[repair].needs {
    spare(list, order.packs, steady, part) >= 0
  } by {
    sum_le(steady, it => list.need(it, part), it => order.wishlist.need(it, part))
    fewer_need_less(order.wishlist, steady, order.complete, part)
    prove order.wishlist.parts.has(part)
    prove spare(order.wishlist, order.packs, order.complete, part) >= 0
  }
}

proof fn trimming_finishes_nothing(order: Order, offered: Packs, repair: RepairId) {
  spec list = order.wishlist

  require every part: PartId { is_trimmed(list, offered, order.packs, part) }

  claim order.complete.has(repair) or not is_covered(list, offered, order.complete, repair)

  if not order.complete.has(repair) and is_covered(list, offered, order.complete, repair) {
    trimming_leaves_enough(list, offered, order.packs, order.complete + [repair], repair)
  }
}

proof fn enough_packs_stay(before: Order, after: Order, packs: Packs, part: PartId) {
  require after.wishlist.parts.has(part)

  spec opened = after.packs_of(part) - after.unused(part)
  claim if (packs.get(part) else 0) == opened + staying(before, after, part) {
    spare(after.wishlist, packs, after.complete, part) >= stranded_pieces(before, after, part)
  }

  prove before.unused(part) >= 0
}

proof fn only_freeing_leaves_more(before: Order, after: Order, part: PartId) {
  require after.packs_of(part) <= before.packs_of(part)
  claim is_freed(before, after, part)
    or is_resized(before, after, part)
    or makes_any_incomplete(before, after)
    or after.unused(part) <= before.unused(part)

  if not makes_any_incomplete(before, after) and not is_freed(before, after, part) {
    sum_le(
      before.complete,
      it => before.wishlist.need(it, part),
      it => after.wishlist.need(it, part),
    )
    fewer_need_less(after.wishlist, before.complete, after.complete, part)
  }
}
