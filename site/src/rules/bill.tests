import json
import ./fixtures {
  chevy_tune_up, ford_overhaul, ford_tune_up, plugs, random_order, small_order, small_trip,
  small_wishlist,
}
import ./tax { TaxRate }
import ./wishlist { CarId, Part }

fn parts_and_fees(order: Order) -> List<(Int, Int)> {
  portions(order).map(portion => (portion.parts_cents(), portion.fee))
}

expect split(100, [1, 0, 1, 1]) == [34, 0, 33, 33]

test "nobody pays for an empty suitcase" {
  expect parts_and_fees(small_order()) == [(0, 0), (0, 0)]
  expect parts_and_fees(Order(small_trip, Wishlist())) == []
}

test "a shared pack is divided by pieces, and the fee by weight" {
  var order = small_order()
  order.pack_for([chevy_tune_up, ford_overhaul])

  // Ana takes 6 of the 8 plugs that are used, which is 375 g of the 2,500 g packed.
  expect parts_and_fees(order) == [(2250, 300), (750 + 5000, 1700)]
  expect (totals.spent(order), totals.grams(order)) == (10_000, 3500)
}

test "a member who's still waiting pays nothing for a pack that went to another car" {
  var order = small_order()
  order.add_pack(plugs)
  expect order.complete == [ford_tune_up]
  expect parts_and_fees(order) == [(0, 0), (3000, 2000)]
}

test "an odd cent goes to whoever lost the most in rounding, and in a tie to the first listed" {
  (cents, expected) = each((1001, [751, 250]), (1002, [752, 250]), (1003, [752, 251]))
  var list = small_wishlist()
  list.put_part(plugs, Part { ..list.parts[plugs], cents })
  var order = Order(small_trip, list)
  order.pack_for([chevy_tune_up, ford_overhaul])

  // Ana takes three quarters of the plugs that are used.
  expect portions(order).map(portion => portion.charges[0].cents) == expected
}

test "the fee is still paid if the only pack is free, and has fewer grams than members" {
  var list = small_wishlist()
  list.put_part(plugs, Part { name: "Plugs", pack_size: 9999, cents: 0, grams: 1 })
  var order = Order(small_trip, list)
  order.add_pack(plugs)
  expect parts_and_fees(order) == [(0, 0), (0, 2000)]
}

test "the slips' taxes add up to the order's, though rounding each alone wouldn't" {
  (rate, expected) = each(
    (6000, [135, 345]),  // These are exact.
    (6200, [140, 356]),  // 139.5 and 356.5 would both go up, but the whole is 496.
    (6060, [136, 349]),  // 136.35 and 348.45 would both go down, but the whole is 484.8.
  )
  var order = small_order()
  order.trip.tax_rate = rate
  order.pack_for([chevy_tune_up, ford_overhaul])
  expect portions(order).map(portion => portion.tax) == expected
  expect totals.spent(order) == 10_000 + expected.sum()
}

// Each price's own tax to the nearest cent. While those don't add up, the one that's nearest to
// half a cent is rounded the other way.
fn plain_taxes(prices: [Int], rate: TaxRate) -> List<Int> {
  var taxes = prices.map(cents => (2 * cents * rate + 100_000) / 200_000)
  loop {
    missing = (2 * prices.sum() * rate + 100_000) / 200_000 - taxes.sum()
    if missing == 0 { return taxes }
    queue =
      List.filled_by(prices.size, i => i).sorted_by(i => taxes[i] * 100_000 - prices[i] * rate)
    if missing > 0 { taxes[queue[0]] += 1 } else { taxes[queue[queue.size - 1]] -= 1 }
  }
}

// A round rate makes ties common.
test "any number of members are taxed as in the plain version" (prices: List<u16>, drawn: TaxRate) {
  (cents, rate) = (prices.map(it => Int(it)), each(drawn, 10_000, 25_000))
  expect tax.shares(cents, rate) == plain_taxes(cents, rate)
}

// Rounds each share down, and then gives one odd unit at a time to whoever is furthest behind.
fn plain_split(amount: Int, weights: [Int]) -> List<Int> {
  if amount == 0 { return weights.map(_ => 0) }
  whole = weights.sum()
  var shares = weights.map(weight => amount * weight / whole)
  while shares.sum() < amount {
    lost = List.filled_by(weights.size, i => amount * weights[i] - shares[i] * whole)
    shares[lost.find_where(it => it == lost.max()) else panic("someone lost the most")] += 1
  }

  shares
}

// The bill as README.md describes it, with none of the helpers that `portions` uses.
fn plain_bill(order: Order) -> List<Portion> {
  list = order.wishlist
  var bill = List<Portion>()
  for _, car in list.cars {
    if not bill.any(slip => slip.member == car.owner) { bill.push(Portion { member: car.owner }) }
  }

  for part, sold in list.parts {
    var unpaid: Int = order.packs.get(part) else 0
    for is_promised in [true, false] {
      var pieces = bill.map(_ => 0)
      for id, repair in list.repairs {
        for i, slip in bill {
          if list.cars[repair.car].owner == slip.member and order.complete.has(id) == is_promised {
            pieces[i] += repair.needs.get(part) else 0
          }
        }
      }

      packs = if is_promised { pieces.sum().ceil_div(sold.pack_size) } else { unpaid }
      unpaid -= packs
      cents = plain_split(packs * sold.cents, pieces)
      grams = plain_split(packs * sold.grams, pieces)
      for i, mine in pieces {
        if packs == 0 or mine == 0 { continue }
        charge = Charge { part, pieces: mine, is_promised, cents: cents[i], grams: grams[i] }
        bill[i].charges.push(charge)
      }
    }
  }

  fee = if order.packs.any((_, count) => count > 0) { order.trip.fee } else { 0 }
  weights = bill.map(slip => slip.charges.sum(charge => charge.grams))
  for i, share in plain_split(fee, weights) { bill[i].fee = share }
  prices = bill.map(slip => slip.charges.sum(charge => charge.cents))
  for i, share in plain_taxes(prices, order.trip.tax_rate) { bill[i].tax = share }
  bill
}

type Pick = Int where 0 <= it < 6

type Step =
  | add(Pick)
  | remove(Pick)
  | pack(Pick)
  | take_out(Pick)
  | put_first(Pick)
  | scrap(Pick)
  | tidy

test "after any steps, the bill is the plain one and adds up, and the order can be saved" (
  seed: u32,
  steps: List<Step>,
  rate: TaxRate,
) {
  var order = random_order(seed, 6)
  order.trip.tax_rate = each(0, rate)
  for step in steps {
    match step {
      :add(n) => order.add_pack(PartId(n))
      :remove(n) => order.remove_pack(PartId(n))
      :pack(n) => order.pack_for([RepairId(n)])
      :take_out(n) => order.take_out(RepairId(n))
      :put_first(n) => order.put_first(RepairId(n))
      :tidy => order.take_out_unused()
      :scrap(n) => {
        var list = order.wishlist
        list.remove_car(CarId(n))
        order.revise(list)
      }
    }

    if step is :pack(n) { expect not order.waiting().has(RepairId(n)) }
    bill = portions(order)
    expect bill.sum(portion => portion.total()) == totals.spent(order)
    expect bill.all(portion => portion.total() == 0 or not portion.charges.is_empty())
    expect bill == plain_bill(order)
  }

  expect json.try_decode<Order>(json.encode(order)) == order
}
