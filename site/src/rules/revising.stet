// What an edit of the wishlist leaves in the suitcase.
part of order

// Changes the wishlist, and takes out the packs that nobody wants any longer, and those that a
// complete repair has left over. A complete repair that now needs more waits behind the other
// complete ones, so an edit can't take their pieces.
pub fn Order.revise(edit self, take list: Wishlist) {
  claim @trip == old @trip and identical(@wishlist, list)
  claim every repair in old @complete {
    @complete.has(repair) or not asks_no_more(old @wishlist, list, repair)
  }

  // A pack that's still wanted comes out only as a leftover, so those that were chosen stay.
  claim every part: PartId {
    is_trimmed(list, old @packs, @packs, part)
      or (@packs_of(part) < old @packs_of(part)
        and @unopened(part) >= old @unopened(part)
        and (@unopened(part) == old @unopened(part) or is_shaken(old self, self, part))
        and any repair in old @complete {
          list.need(repair, part) < (old @wishlist).need(repair, part)
            and @complete.has(repair) == list.repairs.has(repair)
        })
  }

  // Nor do the pieces of a repair that the edit has made incomplete.
  claim every part: PartId {
    is_trimmed(list, old @packs, @packs, part)
      or left_over(list, @packs, @complete, part) >= stranded_pieces(old self, self, part)
  }

  // No pack comes out that would have finished a waiting repair.
  claim every repair, _ in list.repairs {
    @complete.has(repair) or not is_covered(list, old @packs, @complete, repair)
  }

  // Nobody is left to pay for another's leftovers, unless a repair that's still listed has become
  // incomplete, or the part now comes in packs of another size.
  claim every part, _ in list.parts {
    if is_undisturbed(old self, self, part) { @unopened(part) <= old @unopened(part) }
  }

  // So removing repairs, alone or with their car, hurts nobody else.
  claim if list.is_cut_from(old @wishlist) {
    (every repair in old @complete { @complete.has(repair) == list.repairs.has(repair) })
      and every part: PartId { @unopened(part) <= old @unopened(part) }
  }

  by_urgency = @complete_by_urgency()
  steady = by_urgency.filter(repair => not needs_more(@wishlist, list, repair))
  queue = steady[..] + by_urgency.filter(repair => needs_more(@wishlist, list, repair))
  prove steady.all_distinct(it => it) and every repair in steady { @complete.has(repair) }
  prove every repair in @complete {
    if asks_no_more(@wishlist, list, repair) { steady.has(repair) }
  }

  prove every repair in steady { queue.has(repair) and leads(steady, [], queue, repair) }
  prove every repair in steady {
    if asks_no_more(@wishlist, list, repair) { goes_round(list, @packs, steady, repair) }
  } by {
    the_steady_have_enough(self, list, steady, repair)
  }

  // With this step, the claim about removals is proved without a long search.
  prove every repair, _ in list.repairs {
    if list.is_cut_from(@wishlist) { asks_no_more(@wishlist, list, repair) }
  }

  var revised = rebuild(@trip, list, @packs, queue)
  prove every repair, _ in revised.wishlist.repairs {
    revised.complete.has(repair)
      or not is_covered(revised.wishlist, @packs, revised.complete, repair)
  } by {
    trimming_finishes_nothing(revised, @packs, repair)
  }

  prove every part, _ in revised.wishlist.parts {
    is_freed(self, revised, part)
      or not is_undisturbed(self, revised, part)
      or revised.unopened(part) <= @unopened(part)
  } by {
    only_freeing_leaves_more(self, revised, part)
  }

  revised.take_out_leftovers(self)
  self = revised
}

// Of each part that a repair has freed, takes out the packs that finish nothing because of that.
fn Order.take_out_leftovers(edit self, before: Order) {
  claim @trip == old @trip and identical(@wishlist, old @wishlist) and @complete == old @complete
  claim every part: PartId {
    spec allowed = staying(before, old self, part)
    if is_freed(before, self, part) and old @unopened(part) > allowed {
      @packs_of(part) < old @packs_of(part) and @unopened(part) == allowed
    } else {
      @packs_of(part) == old @packs_of(part) and @unopened(part) == old @unopened(part)
    }
  }

  claim every part: PartId {
    @packs_of(part) == old @packs_of(part)
      or left_over(@wishlist, @packs, @complete, part) >= stranded_pieces(before, self, part)
  }

  var packs = copy @packs
  for part, _ in @wishlist.parts {
    invariant every id: PartId {
      if @wishlist.parts.has(id) and not _rest.has(id) and is_freed(before, self, id) {
        packs.get(id) == @packs_of(id) - max(0, @unopened(id) - staying(before, self, id))
      } else {
        packs.get(id) == @packs.get(id)
      }
    }

    if is_freed(before, self, part) {
      leftovers = max(0, @unused_packs(part) - packs_that_stay(before, self, part))
      packs[part] = @packs_of(part) - leftovers
    }
  }

  // Without this step, the claim about stranded pieces takes a long search.
  prove every part, _ in @wishlist.parts {
    (packs.get(part) else 0) == @packs_of(part)
      or left_over(@wishlist, packs, @complete, part) >= stranded_pieces(before, self, part)
  } by {
    enough_packs_stay(before, self, packs, part)
  }

  @packs = packs
}

// How many packs may be left finishing nothing: those that already did or that a change of size
// leaves over, and those of the repairs that the edit has made incomplete.
fn packs_that_stay(before: Order, after: Order, part: PartId) -> Int {
  proved require after.wishlist.parts.has(part)
  claim result == staying(before, after, part)

  size = after.wishlist.parts[part].pack_size
  held = after.wishlist.total_need(after.complete, part)
  lost = before.complete.sum(repair => {
    is_lost = after.wishlist.repairs.has(repair) and not after.complete.has(repair)
    if is_lost { before.wishlist.need(repair, part) } else { 0 }
  })

  prove lost == stranded_pieces(before, after, part)
  held_before = before.wishlist.total_need(before.complete, part)
  resized = before.packs_of(part) - packs_holding(held_before, size)
  max(before.unused_packs(part), resized)
    + packs_holding(held + lost, size)
    - packs_holding(held, size)
}

fn packs_holding(pieces: Int, pack_size: wishlist.Pieces) -> Int {
  claim result == pieces.ceil_div(pack_size)

  pieces.ceil_div(pack_size)
}

spec fn staying(before: Order, after: Order, part: PartId) -> Int {
  claim result >= before.unopened(part)
  claim is_shaken(before, after, part) or result == before.unopened(part)

  sold = after.wishlist.parts.get(part) else return before.unopened(part)
  held = after.complete.sum(repair => after.wishlist.need(repair, part))
  held_before = before.complete.sum(repair => before.wishlist.need(repair, part))
  max(before.unopened(part), before.packs_of(part) - held_before.ceil_div(sold.pack_size))
    + (held + stranded_pieces(before, after, part)).ceil_div(sold.pack_size)
    - held.ceil_div(sold.pack_size)
}

// The pieces that were promised to the repairs which are still listed, but no longer complete.
spec fn stranded_pieces(before: Order, after: Order, part: PartId) -> Int {
  before.complete.sum(repair => {
    is_lost = after.wishlist.repairs.has(repair) and not after.complete.has(repair)
    if is_lost { before.wishlist.need(repair, part) } else { 0 }
  })
}

// Whether the part's packs have changed size, or a listed repair that took it has become
// incomplete.
spec fn is_shaken(before: Order, after: Order, part: PartId) -> Bool {
  before.wishlist.parts.get(part)?.pack_size != after.wishlist.parts.get(part)?.pack_size
    or any repair in before.complete {
      before.wishlist.need(repair, part) > 0
        and after.wishlist.repairs.has(repair)
        and not after.complete.has(repair)
    }
}

// Whether a complete repair that took this part was removed, or takes less and is still complete.
fn is_freed(before: Order, after: Order, part: PartId) -> Bool {
  before.complete.any(repair => {
    after.wishlist.need(repair, part) < before.wishlist.need(repair, part)
      and (after.complete.has(repair) or not after.wishlist.repairs.has(repair))
  })
}

// Whether the part's packs are the size that they were, and no listed repair has become incomplete.
spec fn is_undisturbed(before: Order, after: Order, part: PartId) -> Bool {
  before.wishlist.parts.get(part)?.pack_size == after.wishlist.parts.get(part)?.pack_size
    and every repair in before.complete {
      after.complete.has(repair) or not after.wishlist.repairs.has(repair)
    }
}

fn needs_more(before: Wishlist, after: Wishlist, repair: RepairId) -> Bool {
  after.parts.any((part, _) => after.need(repair, part) > before.need(repair, part))
}

// Whether the repair is still listed, takes no more of any part, and none of its packs has shrunk.
spec fn asks_no_more(before: Wishlist, after: Wishlist, repair: RepairId) -> Bool {
  after.repairs.has(repair) and every part, pieces in after.repairs[repair].needs {
    pieces <= before.need(repair, part)
      and (after.parts.get(part)?.pack_size else 0) >= (before.parts.get(part)?.pack_size else 0)
  }
}

proof fn the_steady_have_enough(
  order: Order,
  list: Wishlist,
  steady: [RepairId],
  repair: RepairId,
) {
  require steady.all_distinct(it => it) and asks_no_more(order.wishlist, list, repair)
  require every it in steady {
    order.complete.has(it) and not needs_more(order.wishlist, list, it)
  }

  claim goes_round(list, order.packs, steady, repair)

  prove every part, _ in list.repairs[repair].needs {
    left_over(list, order.packs, steady, part) >= 0
  } by {
    sum_le(steady, it => list.need(it, part), it => order.wishlist.need(it, part))
    fewer_need_less(order.wishlist, steady, order.complete, part)
    prove order.wishlist.parts.has(part)
    prove left_over(order.wishlist, order.packs, order.complete, part) >= 0
  }
}

proof fn trimming_finishes_nothing(order: Order, offered: Packs, repair: RepairId) {
  spec list = order.wishlist

  require every part: PartId { is_trimmed(list, offered, order.packs, part) }

  claim order.complete.has(repair) or not is_covered(list, offered, order.complete, repair)

  if not order.complete.has(repair) and is_covered(list, offered, order.complete, repair) {
    trimming_leaves_enough(list, offered, order.packs, order.complete + [repair], repair)
  }
}

proof fn enough_packs_stay(before: Order, after: Order, packs: Packs, part: PartId) {
  require after.wishlist.parts.has(part)

  spec opened = after.packs_of(part) - after.unopened(part)
  claim if (packs.get(part) else 0) == opened + staying(before, after, part) {
    left_over(after.wishlist, packs, after.complete, part) >= stranded_pieces(before, after, part)
  }

  prove before.unopened(part) >= 0
}

proof fn only_freeing_leaves_more(before: Order, after: Order, part: PartId) {
  require after.packs_of(part) <= before.packs_of(part)
  claim is_freed(before, after, part)
    or not is_undisturbed(before, after, part)
    or after.unopened(part) <= before.unopened(part)

  if is_undisturbed(before, after, part) and not is_freed(before, after, part) {
    sum_le(
      before.complete,
      it => before.wishlist.need(it, part),
      it => after.wishlist.need(it, part),
    )
    fewer_need_less(after.wishlist, before.complete, after.complete, part)
  }
}
