import random
import ./fixtures {
  car_owned_by, chevy, chevy_tune_up, ford_overhaul, ford_tune_up, long_order, plugs, pump,
  random_order, repair_of, small_order, small_trip,
}
import ./order { Trip }
import ./tax { TaxRate }
import ./wishlist { Part, Urgency }

fn suggested(order: Order, goal: Goal) -> List<RepairId> {
  additions(order, goal)?.after.complete else []
}

test "a suggestion may reach a limit exactly, but not pass it by a cent or a gram" {
  var order = small_order()
  (order.trip.budget, order.trip.max_grams) = (13_000, 4000)
  expect suggested(order, :most_repairs).size == 3
  (order.trip.budget, order.trip.max_grams) = (12_999, 4000)
  expect suggested(order, :most_repairs).size == 2
  (order.trip.budget, order.trip.max_grams) = (13_000, 3999)
  expect suggested(order, :most_repairs).size == 2
}

test "a suggestion leaves room for the tax, as it's rounded at the till" {
  // The three repairs' parts cost $110, so these taxes are $7.15, $7.1544 and $7.1555.
  (rate, total) = each((6500, 13_715), (6504, 13_715), (6505, 13_716))
  var order = small_order()
  if each(false, true) { order.pack_for([ford_overhaul]) }
  (order.trip.tax_rate, order.trip.budget) = (rate, total)
  expect suggested(order, :most_repairs).size == 3
  order.trip.budget = total - 1
  expect suggested(order, :most_repairs).size < 3
}

test "two repairs fit by sharing a pack, though they wouldn't with one each" {
  var order = small_order()
  order.trip.budget = 10_000
  expect Set.of(suggested(order, :most_repairs)) == Set.of([ford_overhaul, ford_tune_up])
}

test "nothing is suggested if the fee would take the first pack over the budget" {
  var order = small_order()
  order.trip.budget = 4999
  expect additions(order, :most_repairs) is none
}

test "a fresh start is offered only if it does better, or the suitcase is over a limit" {
  var order = small_order()
  order.trip.budget = 8000
  order.add_pack(pump)
  expect additions(order, :most_repairs) is none
  :offer(better) = fresh_start(order, :most_repairs) else panic("two tune-ups fit")
  order = better.after
  expect Set.of(order.complete) == Set.of([ford_tune_up, chevy_tune_up])
  expect fresh_start(order, :most_repairs) is :no_better
  order.trip.budget = 5000
  expect fresh_start(order, :most_repairs) is :offer(smaller) and smaller.after.packs_of(plugs) == 1
}

// What a goal cares about, in order: the counts of repairs, and then the least money and weight.
fn merit(order: Order, goal: Goal) -> List<Int> {
  counts: List<Int> = Urgency.all.map(urgency => {
    order.complete.count(repair => order.wishlist.repairs[repair].urgency == urgency)
  })

  first: List<Int> = if goal == :most_repairs { [order.complete.size] } else { [] }
  first + counts + [-totals.spent(order), -totals.grams(order)]
}

test "no other set of repairs beats the suggestion" (seed: u32, goal: Goal, rate: TaxRate) {
  var order = random_order(seed, 7)
  order.trip.tax_rate = each(0, rate)
  waiting = order.waiting()
  var best = merit(order, goal)
  for subset in 0..(1 << waiting.size) {
    var tried = copy order
    tried.pack_for(waiting.filter(repair => (subset >> (waiting.find(repair) else 0)) % 2 == 1))
    if totals.fits(tried) and merit(tried, goal) > best { best = merit(tried, goal) }
  }

  found = additions(order, goal)
  expect merit(found?.after else order, goal) == best
  expect found?.is_best != false
}

test "a repacking is offered just when it beats the suitcase, or that's over a limit" (
  seed: u32,
  packed: u8,
  goal: Goal,
  rate: TaxRate,
) {
  var order = random_order(seed, 7)
  order.trip.tax_rate = each(0, rate)
  order.pack_for(order.waiting().filter(repair => (Int(packed) >> Int(repair)) % 2 == 1))
  fresh = additions(Order(order.trip, order.wishlist), goal)

  // Spending less isn't worth unpacking for.
  counts = if goal == :most_repairs { 4 } else { 3 }
  is_better = fresh is some(found)
    and (merit(found.after, goal)[..counts] > merit(order, goal)[..counts]
      or not totals.fits(order))
  expect (fresh_start(order, goal) is :offer(_)) == is_better
}

test "a very long list gets a suggestion that leaves no room, and isn't called the best" {
  found = additions(long_order(1), :most_repairs) else panic("something fits")
  expect not found.is_best
  expect additions(found.after, :most_repairs) is none
}

// These are the counts that the search reaches today, which a better one may raise.
test "on long lists of mixed urgency, the search does no worse than it has" {
  (seed, goal, counts) = each(
    (1, Goal.most_repairs, [41, 16, 15]),
    (2, Goal.most_repairs, [36, 17, 14]),
    (3, Goal.most_repairs, [37, 15, 7]),
    (1, Goal.most_urgent, [25, 5, 3]),
    (2, Goal.most_urgent, [23, 4, 0]),
    (3, Goal.most_urgent, [23, 1, 2]),
  )
  found = additions(long_order(u32(seed)), goal) else panic("something fits")
  expect merit(found.after, goal)[..3] >= counts[..]
}

type Limit = weight | money

// An order, and the most repairs that can fit. Each repair takes one piece of one part, and only
// one limit is in reach, so the answer can be worked out a part at a time, however long the list
// is.
fn solved_order(seed: u32, limit: Limit, part_count: Int) -> (Order, Int) {
  var rng = random.new(seed), list = Wishlist()
  list.put_car(chevy, car_owned_by("Ana"))
  var least: List<Int> = [0]  // The least load that completes each number of repairs.
  for id in 0..part_count {
    (load, users, pack_size) = (100 + rng.below(2000), 1 + rng.below(4), 1 + rng.below(4))
    other = 1 + rng.below(2000)
    (grams, cents) = if limit == :weight { (load, other) } else { (other, load) }
    list.put_part(PartId(id), Part { name: "Part {id}", pack_size, grams, cents })
    for _ in 0..users {
      list.put_repair(RepairId(list.repairs.size), repair_of(chevy, :soon, [(PartId(id), 1)]))
    }

    var next = List.filled(least.size + users, Int.max_value())
    for done, so_far in least {
      for more in 0..=users {
        next[done + more] = min(next[done + more], so_far + more.ceil_div(pack_size) * load)
      }
    }

    least = next
  }

  allowed = 300 * part_count
  (max_grams, budget) = if limit == :weight { (allowed, 10_000_000) } else { (1_000_000, allowed) }
  trip = Trip { ..small_trip, max_grams, budget, case_grams: 0, fee: 0 }
  (Order(trip, list), least[1..].count(load => load <= allowed))
}

// Only these twenty are held to the very best, since about one such club in a hundred is one short.
test "a search that's cut short still finds the most repairs in twenty clubs that share packs" {
  set_time_limit(2m)
  for seed in 0..20 {
    (order, most) = solved_order(u32(seed), Limit.all[seed % 2], part_count: 50)
    found = additions(order, :most_repairs) else panic("something fits")
    expect not found.is_best and found.after.complete.size == most
  }
}

// A pack in these clubs does for four repairs at most.
test "a search that's cut short is less than one full pack from the most repairs" (
  seed: u32,
  limit: Limit,
  goal: Goal,
) {
  set_time_limit(2m)
  (order, most) = solved_order(seed, limit, part_count: 20 + Int(seed % 40))
  expect most - (additions(order, goal)?.after.complete.size else 0) < 4
}

// At about thirty repairs, some searches finish and some don't.
test "a suggestion that's called the best has the most repairs" (
  seed: u32,
  limit: Limit,
  goal: Goal,
) {
  set_time_limit(2m)
  (order, most) = solved_order(seed, limit, part_count: 10 + Int(seed % 4))
  found = additions(order, goal)
  if found?.is_best != false { expect (found?.after.complete.size else 0) == most }
}
