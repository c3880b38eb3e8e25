import ./fixtures {
  chevy_tune_up, ford_overhaul, ford_tune_up, long_order, plugs, pump, random_order, small_order,
}
import ./wishlist { Urgency }

fn suggested(order: Order, goal: Goal) -> List<RepairId> {
  additions(order, goal)?.after.complete else []
}

test "a suggestion may reach a limit exactly, but not pass it by a cent or a gram" {
  var order = small_order()
  (order.trip.budget, order.trip.max_grams) = (13_000, 4000)
  expect suggested(order, :most_repairs).size == 3
  (order.trip.budget, order.trip.max_grams) = (12_999, 4000)
  expect suggested(order, :most_repairs).size == 2
  (order.trip.budget, order.trip.max_grams) = (13_000, 3999)
  expect suggested(order, :most_repairs).size == 2
}

test "two repairs fit by sharing a pack, though they wouldn't with one each" {
  var order = small_order()
  order.trip.budget = 10_000
  expect Set.of(suggested(order, :most_repairs)) == Set.of([ford_overhaul, ford_tune_up])
}

test "nothing is suggested if the fee would take the first pack over the budget" {
  var order = small_order()
  order.trip.budget = 4999
  expect additions(order, :most_repairs) is none
}

test "a fresh start is offered only if it does better, or the suitcase is over a limit" {
  var order = small_order()
  order.trip.budget = 8000
  order.add_pack(pump)
  expect additions(order, :most_repairs) is none
  :offer(better) = fresh_start(order, :most_repairs) else panic("two tune-ups fit")
  order = better.after
  expect Set.of(order.complete) == Set.of([ford_tune_up, chevy_tune_up])
  expect fresh_start(order, :most_repairs) is :no_better
  order.trip.budget = 5000
  expect fresh_start(order, :most_repairs) is :offer(smaller) and smaller.after.packs_of(plugs) == 1
}

// What a goal cares about, in order: the counts of repairs, and then the least money and weight.
fn merit(order: Order, goal: Goal) -> List<Int> {
  counts: List<Int> = Urgency.all.map(urgency => {
    order.complete.count(repair => order.wishlist.repairs[repair].urgency == urgency)
  })

  first: List<Int> = if goal == :most_repairs { [order.complete.size] } else { [] }
  first + counts + [-totals.spent(order), -totals.grams(order)]
}

test "no other set of repairs beats the suggestion" (seed: u32, goal: Goal) {
  order = random_order(seed, 7)
  waiting = order.waiting()
  var best = merit(order, goal)
  for subset in 0..(1 << waiting.size) {
    var tried = copy order
    tried.pack_for(waiting.filter(repair => (subset >> (waiting.find(repair) else 0)) % 2 == 1))
    if totals.fits(tried) and merit(tried, goal) > best { best = merit(tried, goal) }
  }

  found = additions(order, goal)
  expect merit(found?.after else order, goal) == best
  expect found?.is_best != false
}

test "a very long list gets a suggestion that leaves no room, and isn't called the best" {
  found = additions(long_order(1), :most_repairs) else panic("something fits")
  expect not found.is_best
  expect additions(found.after, :most_repairs) is none
}
