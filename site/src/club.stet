// The order that's on the page. It's saved in the browser, and each change to it can be undone.
import storage
import extra/undo
import ./example
import ./rules/order { Order, Trip }
import ./rules/suggest { Suggestion }
import ./rules/wishlist { PartId, RepairId }

var history = undo.History<Order>.new(max_steps: 100)

// Once another tab has changed the order, an undo here would erase its work.
live saved = storage.slot("order", example.example_order(), on.outside_change: @history.clear())

pub live current = @saved.value
pub live list = @current.wishlist
pub live can_undo = @history.can_undo()
pub live can_redo = @history.can_redo()

fn change(make_change: pure fn(edit Order)) {
  before = @saved.change(it => {
    was = copy it
    make_change(edit it)
    was
  })

  if before != @current { @history.record(before) }
}

pub fn undo_change() {
  @saved.read_again()
  var restored = copy @current
  if @history.undo(edit restored) { @saved.set(restored) }
}

pub fn redo_change() {
  @saved.read_again()
  var restored = copy @current
  if @history.redo(edit restored) { @saved.set(restored) }
}

pub fn set_trip(trip: Trip) { change(it => it.trip = trip) }
pub fn add_pack(part: PartId) { change(it => it.add_pack(part)) }
pub fn remove_pack(part: PartId) { change(it => it.remove_pack(part)) }
pub fn take_out_unused() { change(it => it.take_out_unused()) }
pub fn pack_for(repair: RepairId) { change(it => it.pack_for([repair])) }
pub fn take_out(repair: RepairId) { change(it => it.take_out(repair)) }
pub fn put_first(repair: RepairId) { change(it => it.put_first(repair)) }

// A suggestion is only good for the order that it was made for, which another tab may have changed.
pub fn accept(suggestion: Suggestion) {
  seen = copy @current
  change(it => if it == seen { it = suggestion.after })
}
