// Decides which repairs get the pieces in the suitcase. A repair is promised all that it needs or
// nothing, so a half-packed repair never holds up one that could be finished.
import ./wishlist { PartId, RepairId, Wishlist }

// How many packs of each part are in the suitcase.
pub type Packs = Map<PartId, Size>

// The packed pieces that aren't promised to any repair.
pub fn spare_pieces(list: Wishlist, packs: Packs, promised: [RepairId], part: PartId) -> Int {
  claim result == spare(list, packs, promised, part)

  (packs.get(part) else 0) * list.parts[part].pack_size - list.total_need(promised, part)
}

fn can_promise(list: Wishlist, packs: Packs, promised: [RepairId], repair: RepairId) -> Bool {
  claim result == is_covered(list, packs, promised, repair)

  listed = list.repairs.get(repair) else return false
  listed.needs.all((part, pieces) => pieces <= spare_pieces(list, packs, promised, part))
}

// Keeps the promises in `kept`, and then offers the spare pieces to the repairs in `first`, and
// after them to every other repair by urgency.
pub fn hand_out(
  list: Wishlist,
  packs: Packs,
  kept: [RepairId],
  first: [RepairId],
) -> List<RepairId> {
  proved require can_keep(list, packs, kept)
  claim can_keep(list, packs, result)
  claim every repair in kept { result.has(repair) }
  claim every repair, _ in list.repairs {
    result.has(repair) or not is_covered(list, packs, result, repair)
  }

  // A repair in `first` can only lose its pieces to those that are ahead of it.
  claim every group: [RepairId] {
    every repair in first {
      if leads(group, kept, first, repair) and goes_round(list, packs, group, repair) {
        result.has(repair)
      }
    }
  }

  var promised = List<RepairId>()
  promised.extend(kept)
  queue = first + list.by_urgency()
  for at, repair in queue {
    // Spare pieces only dwindle, so a repair that was passed over needs no second look.
    invariant every earlier in queue[..at] {
      promised.has(earlier) or not is_covered(list, packs, promised, earlier)
    }

    invariant can_keep(list, packs, promised)
    invariant every it in promised { kept.has(it) or queue[..at].has(it) }
    invariant every group: [RepairId] {
      every earlier in queue[..at] {
        if leads(group, kept, first, earlier) and goes_round(list, packs, group, earlier) {
          promised.has(earlier)
        }
      }
    }

    prove every group: [RepairId] {
      if not queue[..at].has(repair)
          and not promised.has(repair)
          and leads(group, kept, first, repair)
          and goes_round(list, packs, group, repair) {
        is_covered(list, packs, promised, repair)
      }
    } by {
      its_turn_comes(list, packs, promised, group, repair)
    }

    if not promised.has(repair) and can_promise(list, packs, promised, repair) {
      proof one_more_promise(list, packs, promised, repair)
      promised.push(repair)
    }
  }

  promised
}

// How many pieces of the part are spare once each of these repairs has taken its own.
pub spec fn spare(list: Wishlist, packs: Packs, promised: [RepairId], part: PartId) -> Int {
  packed = (packs.get(part) else 0) * (list.parts.get(part)?.pack_size else 0)
  packed - promised.sum(repair => list.need(repair, part))
}

// Whether the spare pieces are enough for this repair.
pub spec fn is_covered(
  list: Wishlist,
  packs: Packs,
  promised: [RepairId],
  repair: RepairId,
) -> Bool {
  list.repairs.has(repair) and every part, pieces in list.repairs[repair].needs {
    pieces <= spare(list, packs, promised, part)
  }
}

// Whether these are listed repairs, each named once, that can all have their own pieces.
pub spec fn can_keep(list: Wishlist, packs: Packs, promised: [RepairId]) -> Bool {
  promised.all_distinct(repair => repair)
    and (every repair in promised { list.repairs.has(repair) })
    and (every part, _ in list.parts { spare(list, packs, promised, part) >= 0 })
}

// Whether each of this repair's parts is packed in numbers enough for the whole group.
pub spec fn goes_round(list: Wishlist, packs: Packs, group: [RepairId], repair: RepairId) -> Bool {
  list.repairs.has(repair)
    and every part, _ in list.repairs[repair].needs { spare(list, packs, group, part) >= 0 }
}

// Whether the group has all of `kept`, and all of `queue` as far as this repair.
pub spec fn leads(
  group: [RepairId],
  kept: [RepairId],
  queue: [RepairId],
  repair: RepairId,
) -> Bool {
  (every it in kept { group.has(it) }) and any at in 0..queue.size {
    queue[at] == repair and every ahead in 0..=at { group.has(queue[ahead]) }
  }
}

proof fn its_turn_comes(
  list: Wishlist,
  packs: Packs,
  promised: [RepairId],
  group: [RepairId],
  repair: RepairId,
) {
  require promised.all_distinct(it => it) and not promised.has(repair)
  require group.has(repair) and every it in promised { group.has(it) }
  require goes_round(list, packs, group, repair)
  claim is_covered(list, packs, promised, repair)

  prove every part, pieces in list.repairs[repair].needs {
    pieces <= spare(list, packs, promised, part)
  } by {
    wishlist.fewer_need_less(list, promised + [repair], group, part)
  }
}

proof fn one_more_promise(list: Wishlist, packs: Packs, promised: [RepairId], repair: RepairId) {
  require can_keep(list, packs, promised) and not promised.has(repair)
  require is_covered(list, packs, promised, repair)
  claim can_keep(list, packs, promised + [repair])
  claim every other: RepairId {
    is_covered(list, packs, promised, other)
      or not is_covered(list, packs, promised + [repair], other)
  }
}
