// Decides which repairs get the pieces in the suitcase. A repair is promised all that it needs or
// nothing, so a half-packed repair never holds up one that could be finished.
import ./wishlist { PartId, RepairId, Wishlist }

// How many packs of each part are in the suitcase.
pub type Packs = Map<PartId, Size>

// The packed pieces that aren't promised to any repair.
pub fn spare_pieces(list: Wishlist, packs: Packs, promised: [RepairId], part: PartId) -> Int {
  claim result == left_over(list, packs, promised, part)

  (packs.get(part) else 0) * list.parts[part].pack_size - list.total_need(promised, part)
}

fn can_promise(list: Wishlist, packs: Packs, promised: [RepairId], repair: RepairId) -> Bool {
  claim result == is_covered(list, packs, promised, repair)

  listed = list.repairs.get(repair) else return false
  listed.needs.all((part, pieces) => pieces <= spare_pieces(list, packs, promised, part))
}

// Keeps the promises in `kept`, and then offers the spare pieces to the repairs in `first`, and
// after them to every other repair by urgency.
pub fn hand_out(
  list: Wishlist,
  packs: Packs,
  kept: [RepairId],
  first: [RepairId],
) -> List<RepairId> {
  proved require can_keep(list, packs, kept)
  claim can_keep(list, packs, result)
  claim every repair in kept { result.has(repair) }
  claim every repair, _ in list.repairs {
    result.has(repair) or not is_covered(list, packs, result, repair)
  }

  var promised = List<RepairId>()
  promised.extend(kept)
  queue = first + list.by_urgency()
  for at, repair in queue {
    // Spare pieces only dwindle, so a repair that was passed over needs no second look.
    invariant every earlier in queue[..at] {
      promised.has(earlier) or not is_covered(list, packs, promised, earlier)
    }

    if not promised.has(repair) and can_promise(list, packs, promised, repair) {
      proof one_more_promise(list, packs, promised, repair)
      promised.push(repair)
    }
  }

  promised
}

// How many pieces of the part are left once each of these repairs has taken its own.
pub spec fn left_over(list: Wishlist, packs: Packs, promised: [RepairId], part: PartId) -> Int {
  packed = (packs.get(part) else 0) * (list.parts.get(part)?.pack_size else 0)
  packed - promised.sum(repair => list.need(repair, part))
}

// Whether what's left over is enough for this repair.
pub spec fn is_covered(
  list: Wishlist,
  packs: Packs,
  promised: [RepairId],
  repair: RepairId,
) -> Bool {
  list.repairs.has(repair) and every part, pieces in list.repairs[repair].needs {
    pieces <= left_over(list, packs, promised, part)
  }
}

// Whether these are listed repairs, each named once, that can all have their own pieces.
pub spec fn can_keep(list: Wishlist, packs: Packs, promised: [RepairId]) -> Bool {
  promised.all_distinct(repair => repair)
    and (every repair in promised { list.repairs.has(repair) })
    and (every part, _ in list.parts { left_over(list, packs, promised, part) >= 0 })
}

proof fn one_more_promise(list: Wishlist, packs: Packs, promised: [RepairId], repair: RepairId) {
  require can_keep(list, packs, promised) and not promised.has(repair)
  require is_covered(list, packs, promised, repair)
  claim can_keep(list, packs, promised + [repair])
  claim every other: RepairId {
    is_covered(list, packs, promised, other)
      or not is_covered(list, packs, promised + [repair], other)
  }
}
