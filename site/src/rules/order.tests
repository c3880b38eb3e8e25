import ./fixtures {
  chevy, chevy_tune_up, ford, ford_overhaul, ford_tune_up, plugs, pump, random_order, repair_of,
  small_order, small_trip, small_wishlist,
}
import ./wishlist { Part, Urgency }

test "a pack goes to the most urgent repair that it can finish" {
  var order = small_order()
  order.add_pack(plugs)
  expect order.complete == [ford_tune_up]
  expect order.spare_pieces(plugs) == 2
  order.add_pack(pump)
  expect order.complete == [ford_tune_up, ford_overhaul]
  expect order.waiting() == [chevy_tune_up]
}

test "a promise holds against a more urgent repair until someone hands it over" {
  var order = small_order()
  order.pack_for([chevy_tune_up])
  order.add_pack(pump)
  expect order.complete == [chevy_tune_up, ford_overhaul]
  order.put_first(ford_tune_up)
  expect order.complete == [ford_tune_up, ford_overhaul]
}

test "packing for a repair uses spare pieces before it buys a pack, and twice is as once" {
  var order = small_order()
  order.pack_for([chevy_tune_up])
  order.pack_for([ford_overhaul, ford_overhaul])
  order.pack_for([chevy_tune_up])
  expect (order.packs_of(plugs), order.packs_of(pump)) == (1, 1)
  expect order.complete == [chevy_tune_up, ford_overhaul]
}

test "packs stay between none and all that are wanted" {
  var order = small_order()
  order.remove_pack(plugs)
  for _ in 0..3 { order.add_pack(plugs) }
  expect order.packs_of(plugs) == 2
}

test "when a pack comes out, the least urgent repair loses its pieces" {
  var order = small_order()
  order.pack_for([chevy_tune_up, ford_tune_up, ford_overhaul])
  order.remove_pack(plugs)
  expect order.waiting() == [chevy_tune_up]
}

test "taking out a repair leaves the pack that it shared" {
  var order = small_order()
  order.pack_for([chevy_tune_up, ford_overhaul])
  order.take_out(ford_overhaul)
  expect (order.packs_of(plugs), order.packs_of(pump)) == (1, 0)
  expect order.complete == [chevy_tune_up]
}

test "a pack that finishes nothing can be taken out" {
  var order = small_order()
  order.add_pack(pump)
  order.take_out_unused()
  expect order.packs_of(pump) == 0
  order.pack_for([ford_overhaul])
  order.take_out_unused()
  expect order.complete == [ford_overhaul, ford_tune_up]
}

test "saved text that promises the same plugs twice isn't read" {
  var order = small_order()
  order.pack_for([chevy_tune_up])
  text = json.encode(order)
  expect json.try_decode<Order>(text) == order
  expect json.try_decode<Order>(text.replace(`"complete":[1]`, `"complete":[1,2]`)) is none
}

// The suitcase as README.md describes it, with none of the helpers that an Order uses.
data Plain { list: Wishlist, packs: Map<PartId, Int>, complete: List<RepairId> }

fn Plain.spare(self, part: PartId, takers: [RepairId]) -> Int {
  taken = takers.sum(id => @list.repairs[id].needs.get(part) else 0)
  @packs[part] * @list.parts[part].pack_size - taken
}

fn Plain.by_urgency(self, ids: [RepairId]) -> List<RepairId> {
  Urgency.all.flat_map(urgency => ids.filter(id => @list.repairs[id].urgency == urgency))
}

fn Plain.offer(edit self, ids: [RepairId]) {
  for id in ids {
    is_there = @list.repairs[id].needs.all((part, pieces) => pieces <= @spare(part, @complete))
    if is_there and not @complete.has(id) { @complete.push(id) }
  }
}

fn Plain.promise_again(edit self, take ids: List<RepairId>) {
  @complete.clear()
  @offer(ids)
}

fn Plain.keep_for(edit self, part: PartId, take takers: List<RepairId>) {
  while @spare(part, takers) >= @list.parts[part].pack_size { @packs[part] -= 1 }
}

fn Plain.revise(edit self, list: Wishlist) {
  queue = @by_urgency(@complete.filter(id => list.repairs.has(id))).sorted_by(id => {
    list.repairs[id].needs.any(
      (part, pieces) => pieces > (@list.repairs[id].needs.get(part) else 0)
    )
  })

  @list = list
  for part, _ in list.parts { @keep_for(part, list.repairs.keys()) }
  @promise_again(queue)
}

fn Plain.unused(self, part: PartId) -> Int { @spare(part, @complete) / @list.parts[part].pack_size }

// Removes or edits repairs. Unless that makes one incomplete, the waiting repairs get the freed
// pieces, and then the packs that it has left finishing nothing come out.
fn Plain.change_repairs(edit self, list: Wishlist) {
  before = copy self
  @revise(list)
  @offer(@by_urgency(list.repairs.keys()))
  if before.complete.any(id => list.repairs.has(id) and not @complete.has(id)) { return }
  for part, _ in list.parts {
    while @unused(part) > before.unused(part) { @packs[part] -= 1 }
  }
}

// Removes a repair in an edit that does more besides, as a merge may. Of the parts that it took,
// the packs come out that neither the complete repairs nor those that have just lost out had a
// claim on, short of as many as would have finished nothing with no change but their size.
fn Plain.remove_among_changes(edit self, list: Wishlist) {
  before = copy self
  @revise(list)
  @offer(@by_urgency(list.repairs.keys()))
  lost = before.complete.filter(id => list.repairs.has(id) and not @complete.has(id))
  for part, sold in list.parts {
    had = Map.of(before.complete, id => (id, before.list.repairs[id].needs.get(part) else 0))
    is_freed = had.any((id, pieces) => {
      not lost.has(id) and (list.repairs.get(id)?.needs.get(part) else 0) < pieces
    })

    resized = (before.packs[part] * sold.pack_size - had.values().sum()) / sold.pack_size
    while is_freed
        and (@spare(part, @complete) - lost.sum(id => had[id])) / sold.pack_size
          > max(before.unused(part), resized) {
      @packs[part] -= 1
    }
  }
}

type Pick = Int where 0 <= it < 6

type Move =
  | add
  | remove
  | pack
  | take_out
  | put_first
  | tidy
  | resize
  | change_need
  | swap_part
  | remove_repair
  | remove_car
  | remove_and_resize
  | remove_and_change

data Step { move: Move, repair: Pick, part: Pick, pieces: Pick }

fn take_step(edit order: Order, edit plain: Plain, step: Step) {
  var list = copy order.wishlist
  if list.repairs.is_empty() { return }
  id = list.repairs.keys()[step.repair % list.repairs.size]
  part = PartId(step.part % list.parts.size)
  match step.move {
    :add => {
      order.add_pack(part)
      if plain.spare(part, list.repairs.keys()) < 0 { plain.packs[part] += 1 }
    }
    :remove => {
      order.remove_pack(part)
      if plain.packs[part] == 0 { return }
      plain.packs[part] -= 1
      plain.promise_again(plain.by_urgency(plain.complete))
    }
    :pack => {
      order.pack_for([id])
      if plain.complete.has(id) { return }
      for needed, pieces in list.repairs[id].needs {
        while plain.spare(needed, plain.complete) < pieces { plain.packs[needed] += 1 }
      }

      plain.complete.push(id)
    }
    :take_out => {
      order.take_out(id)
      plain.complete.retain(other => other != id)
      for needed, _ in list.repairs[id].needs { plain.keep_for(needed, plain.complete) }
    }
    :put_first => {
      order.put_first(id)
      plain.promise_again([id] + plain.by_urgency(plain.complete))
    }
    :tidy => {
      order.take_out_unused()
      for listed, _ in list.parts { plain.keep_for(listed, plain.complete) }
    }
    :resize => {
      list.put_part(part, Part { ..list.parts[part], pack_size: step.pieces + 1 })
      order.revise(list)
      plain.revise(list)
    }
    :change_need | :swap_part => {
      var repair = copy list.repairs[id]
      if step.move == :swap_part { _ = repair.needs.swap_remove(repair.needs.keys()[0]) }
      repair.needs[part] = step.pieces + 1
      list.put_repair(id, repair)
      order.revise(list)
      plain.change_repairs(list)
    }
    :remove_repair => {
      list.remove_repair(id)
      order.revise(list)
      plain.change_repairs(list)
    }
    :remove_and_resize | :remove_and_change => {
      other = list.repairs.keys()[step.pieces % list.repairs.size]
      if step.move == :remove_and_resize {
        list.put_part(part, Part { ..list.parts[part], pack_size: step.pieces + 1 })
      } else {
        var repair = copy list.repairs[other]
        repair.needs[part] = step.repair + 1
        list.put_repair(other, repair)
      }

      list.remove_repair(id)
      order.revise(list)
      plain.remove_among_changes(list)
    }
    :remove_car => {
      list.remove_car(list.repairs[id].car)
      order.revise(list)
      plain.change_repairs(list)
    }
  }

  plain.offer(plain.by_urgency(list.repairs.keys()))
}

// With only three parts, most pieces are contested.
test "after any steps, the same repairs are complete as in a plain suitcase" (
  seed: u32,
  steps: List<Step>,
) {
  var order = random_order(seed, 6, part_count: 3)
  packs = Map.of(order.wishlist.parts.keys(), part => (part, order.packs_of(part)))
  var plain = Plain { list: order.wishlist, packs, complete: order.complete }
  for step in steps {
    take_step(edit order, edit plain, step)
    expect order.complete == plain.complete
    expect plain.packs.all((part, count) => order.packs_of(part) == count)
  }
}

const first_release: Str = embed "first_release.json"

test "an order is read and written just as the first release saved it" {
  var order = small_order()
  order.pack_for([chevy_tune_up])
  expect json.try_decode<Order>(first_release) == order
  expect json.encode(order) == first_release.trim()
}

test "a rate is saved with the trip, and one that's out of range isn't read" {
  var order = small_order()
  order.trip.tax_rate = 8875
  text = json.encode(order)
  expect json.try_decode<Order>(text) == order
  expect json.try_decode<Order>(text.replace("8875", each("-1", "25001", "8.875"))) is none
}
