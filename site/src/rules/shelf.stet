// What a browser holds: the order on the page, and the last one that was replaced.
import format { Flat }
import json { Json }
import ./order { Order, SavedOrder }

// The two are saved as one value, so that a power cut can't stop a swap halfway.
pub data Shelf { current: Order, kept: Order? = none }

// The current order's fields are written inline, so an order that was saved alone reads as a shelf.
pub data SavedShelf { current: Flat<SavedOrder>, kept: Order? = none }

pub Shelf is Json

pub Shelf is StandIn {
  fn stand_in(self) -> SavedShelf {
    SavedShelf { current: Flat(@current.stand_in()), kept: @kept }
  }

  fn from_stand_in(take saved: SavedShelf) -> Shelf? {
    Shelf { current: try Order.from_stand_in(saved.current.value), kept: saved.kept }
  }
}

// `is_example` says that the current order is just the example, which nobody has saved.
pub fn Shelf.replace(edit self, take fresh: Order, is_example: Bool) {
  spec list = old @current.wishlist
  spec has_work = list.cars.size + list.parts.size > 0
  claim identical(@current, fresh)
  claim if not is_example and (has_work or old @kept is none) {
    identical(@kept, some(old @current))
  } else {
    identical(@kept, old @kept)
  }

  replaced = replace(edit @current, fresh)
  is_blank = replaced.wishlist.cars.is_empty() and replaced.wishlist.parts.is_empty()
  if is_example or (is_blank and @kept is not none) { return }
  @kept = replaced
}

pub fn Shelf.swap(edit self) {
  claim if old @kept is some(kept) {
    identical(@current, kept) and identical(@kept, some(old @current))
  } else {
    identical(self, old self)
  }

  kept = @kept.take() else return
  @kept = replace(edit @current, kept)
}
