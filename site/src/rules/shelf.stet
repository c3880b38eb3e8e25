// What a browser holds: the order on the page, and the last one that was replaced.
import format { Flat }
import json { Json }
import ./order { Order, SavedOrder }

// The two are saved as one value, so that a power cut can't stop a swap halfway.
pub data Shelf { current: Order, kept: Order? = none }

// The current order's fields are written inline, so an order that was saved alone reads as a shelf.
pub data SavedShelf { current: Flat<SavedOrder>, kept: Order? = none }

pub Shelf is Json

pub Shelf is StandIn {
  fn stand_in(self) -> SavedShelf {
    SavedShelf { current: Flat(@current.stand_in()), kept: @kept }
  }

  fn from_stand_in(take saved: SavedShelf) -> Shelf? {
    Shelf { current: try Order.from_stand_in(saved.current.value), kept: saved.kept }
  }
}

fn is_blank(it: Order) -> Bool { it.wishlist.cars.is_empty() and it.wishlist.parts.is_empty() }

// The kept order, if a replacement would lose it. `fresh` is none if it hasn't been entered yet.
pub fn Shelf.lost_to(self, fresh: Order?) -> Order? {
  if is_blank(@current) or @kept == @current or @kept == fresh { none } else { @kept }
}

pub data Unwarned {}

// `is_example` says that the current order is just the example, which nobody has saved.
// `warned_of` is the order that the user was told would be lost.
pub fn Shelf.replace(edit self, take fresh: Order, is_example: Bool, warned_of: Order?) {
  spec list = old @current.wishlist
  spec has_work = list.cars.size + list.parts.size > 0
  spec lost = (old self).lost_to(old fresh)
  claim fails == (lost is not none and lost != warned_of)
  claim if fails { identical(self, old self) } else { identical(@current, fresh) }
  claim if succeeds and not is_example and (has_work or old @kept is none) {
    identical(@kept, some(old @current))
  } else {
    identical(@kept, old @kept)
  }

  // No kept order is lost without a warning, and none that would stay is called lost.
  spec was_kept = old @kept
  claim was_kept is none or was_kept == @kept or was_kept == @current or was_kept == warned_of
  claim if succeeds and not is_example {
    lost == if was_kept == @kept or was_kept == @current { none } else { was_kept }
  }

  dropped = @lost_to(fresh)
  if dropped is not none and dropped != warned_of { fail Unwarned {} }
  replaced = replace(edit @current, fresh)
  if is_example or (is_blank(replaced) and @kept is not none) { return }
  @kept = replaced
}

pub fn Shelf.swap(edit self) {
  claim if old @kept is some(kept) {
    identical(@current, kept) and identical(@kept, some(old @current))
  } else {
    identical(self, old self)
  }

  kept = @kept.take() else return
  @kept = replace(edit @current, kept)
}
