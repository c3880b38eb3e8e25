// The order that's on the page. It's saved in the browser, and each change to it can be undone.
import storage
import extra/undo
import widgets/toasts
import ./example
import ./rules/edits { Edit }
import ./rules/order { Order, Trip }
import ./rules/outlook
import ./rules/shelf { Shelf }
import ./words
import ./rules/suggest { Suggestion }
import ./rules/wishlist { Car, CarId, Part, PartId, Repair, RepairId, Wishlist }

// A step has the kept order too, or undoing a swap would lose one of the two.
var history = undo.History<Shelf>.new(max_steps: 100)

// Earlier releases saved the order here. It's only read, and stands in until the first change.
live earlier = storage.slot("order", example.example_order())

// The area :unsent outlasts a power cut, which :local may not. Once another tab has changed the
// order, an undo here would erase its work.
live saved = storage.slot(
  "order",
  Shelf { current: @earlier.value },
  area: :unsent,
  on.outside_change: @history.clear(),
)

pub live current = @saved.value.current
pub live kept = @saved.value.kept
pub live list = @current.wishlist
pub live is_unreadable = @saved.is_unreadable or (@saved.found is none and @earlier.is_unreadable)
pub live can_undo = @history.can_undo()
pub live can_redo = @history.can_redo()

// This looks again, since a tab that was frozen has missed what the others saved.
pub fn has_saved() -> Bool {
  @earlier.read_again()
  @saved.read_again()
  @saved.found is not none or @earlier.found is not none
}

// Returns the order that was changed, which may be newer than the one that this tab was showing.
fn change_shelf<E>(make_change: pure fn(edit Shelf) fails E) -> ignorable Order fails E {
  offer_undo.stop()
  before = @saved.change(it => {
    was = copy it
    make_change(edit it)
    was
  })

  if before != @saved.value { @history.record(before) }
  before.current
}

fn change<E>(make_change: pure fn(edit Order) fails E) -> ignorable Order fails E {
  change_shelf(it => make_change(edit it.current))
}

// For a change whose effect on the repairs may be out of sight, or may fall on someone else.
fn tell_effects(before: Order) {
  tell("Now complete", outlook.gained(before, @current))
  tell("No longer complete", outlook.gained(@current, before))
}

fn tell(news: Str, repairs: [RepairId]) {
  if not repairs.is_empty() { toasts.show("{news}: {words.repairs(@list, repairs)}.") }
}

fn change_list<E>(make_change: pure fn(edit Wishlist) fails E) -> ignorable Order fails E {
  change(it => {
    var revised = copy it.wishlist
    make_change(edit revised)
    it.revise(revised)
  })
}

// Whatever changes the order next stops this, since its Undo would then reverse the wrong thing.
action offer_undo(news: Text) {
  restart if running

  if await toasts.show_with_button(news, "Undo") { step(:back) }
}

pub fn undo_change() {
  offer_undo.stop()
  step(:back)
}

pub fn redo_change() { step(:forward) }

type Direction = back | forward

fn step(direction: Direction) {
  @saved.read_again()
  var restored = copy @saved.value
  has_moved = match direction {
    :back => @history.undo(edit restored)
    :forward => @history.redo(edit restored)
  }

  if has_moved { @saved.set(restored) }
}

pub fn edit_trip(typed: Edit<Trip>) { change(it => it.trip = edits.trip(typed, it.trip)) }
pub fn add_pack(part: PartId) { tell_effects(change(it => it.add_pack(part))) }
pub fn remove_pack(part: PartId) { tell_effects(change(it => it.remove_pack(part))) }
pub fn take_out_unused() { change(it => it.take_out_unused()) }
pub fn empty_suitcase() { change(it => it = Order(it.trip, it.wishlist)) }
pub fn pack_for(repair: RepairId) { change(it => it.pack_for([repair])) }
pub fn take_out(repair: RepairId) { change(it => it.take_out(repair)) }
pub fn put_first(repair: RepairId) { tell_effects(change(it => it.put_first(repair))) }

// A suggestion or a merge is only good for the order that it was shown on. If another tab has
// changed that, this changes nothing and returns false.
fn change_if_as_seen(seen: Order, after: Order) -> Bool {
  change(it => if it == seen { it = after }) == seen
}

pub fn accept(suggestion: Suggestion) { _ = change_if_as_seen(copy @current, suggestion.after) }

// Returns whether it was merged.
pub fn merge(seen: Order, after: Order) -> Bool {
  if not change_if_as_seen(seen, after) { return false }

  // If nothing changed, the toast's Undo would reverse the change before this.
  if after != seen { offer_undo("The copy was merged.") }
  true
}

// Ids are random, so that two tabs don't give the same one to different things.
pub fn new_id() -> Int { Random.below(1 << 40) }

pub fn put_car(id: CarId, typed: Edit<Car>) {
  change_list(it => it.put_car(id, edits.car(typed, it.cars.get(id) else typed.was)))
}

pub fn remove_car(id: CarId) {
  change_list(it => it.remove_car(id))
  offer_undo("The car and its repairs were removed.")
}

pub fn put_part(id: PartId, typed: Edit<Part>) {
  before = change_list(it => it.put_part(id, edits.part(typed, it.parts.get(id) else typed.was)))
  tell_effects(before)
}

pub fn remove_part(id: PartId) {
  change_list(it => it.remove_part(id)) catch _ {
    return toasts.show("A repair still takes that part.", kind: :error)
  }

  offer_undo("The part was removed.")
}

pub fn put_repair(id: RepairId, typed: Edit<Repair>, new_parts: Map<PartId, Part>) {
  before = change_list(it => {
    for part_id, part in new_parts { it.put_part(part_id, part) }
    it.put_repair(id, edits.repair(typed, it.repairs.get(id) else typed.was))
  })

  tell_effects(before)
}

pub fn remove_repair(id: RepairId) {
  change_list(it => it.remove_repair(id))
  offer_undo("The repair was removed.")
}

pub fn lost_to(fresh: Order?) -> Order? { @saved.value.lost_to(fresh) }

// If another tab has changed which order would be lost, this replaces nothing and returns false.
pub fn start_over(fresh: Order, warned_of: Order?, news: Str) -> Bool {
  is_example = not has_saved()
  change_shelf(it => it.replace(fresh, is_example, warned_of)) catch _ {
    toasts.show("Another tab has changed the order, so nothing was replaced.", kind: :error)
    return false
  }

  offer_undo(news)
  true
}

pub fn bring_back() {
  change_shelf(it => it.swap())
  offer_undo("Brought back the order from {@current.trip.club}.")
}
