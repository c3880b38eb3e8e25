import json
import ./fixtures {
  chevy_tune_up, ford_overhaul, ford_tune_up, plugs, random_order, small_order, small_trip,
}
import ./wishlist { CarId }

fn parts_and_fees(order: Order) -> List<(Int, Int)> {
  portions(order).map(portion => (portion.parts_cents(), portion.fee))
}

expect split(100, [1, 0, 1, 1]) == [34, 0, 33, 33]

test "nobody pays for an empty suitcase" {
  expect parts_and_fees(small_order()) == [(0, 0), (0, 0)]
  expect parts_and_fees(Order(small_trip, Wishlist())) == []
}

test "a shared pack is divided by pieces, and the fee by weight" {
  var order = small_order()
  order.pack_for([chevy_tune_up, ford_overhaul])

  // Ana takes 6 of the 8 plugs that are used, which is 375 g of the 2,500 g packed.
  expect parts_and_fees(order) == [(2250, 300), (750 + 5000, 1700)]
  expect (totals.spent(order), totals.grams(order)) == (10_000, 3500)
}

test "a member who's still waiting pays nothing for a pack that went to another car" {
  var order = small_order()
  order.add_pack(plugs)
  expect order.complete == [ford_tune_up]
  expect parts_and_fees(order) == [(0, 0), (3000, 2000)]
}

type Pick = Int where 0 <= it < 6

type Step =
  | add(Pick)
  | remove(Pick)
  | pack(Pick)
  | take_out(Pick)
  | put_first(Pick)
  | scrap(Pick)
  | tidy

test "after any steps, there's a bill that adds up and an order that can be saved" (
  seed: u32,
  steps: List<Step>,
) {
  var order = random_order(seed, 6)
  for step in steps {
    match step {
      :add(n) => order.add_pack(PartId(n))
      :remove(n) => order.remove_pack(PartId(n))
      :pack(n) => order.pack_for([RepairId(n)])
      :take_out(n) => order.take_out(RepairId(n))
      :put_first(n) => order.put_first(RepairId(n))
      :tidy => order.take_out_unused()
      :scrap(n) => {
        var list = order.wishlist
        list.remove_car(CarId(n))
        order.revise(list)
      }
    }

    if step is :pack(n) { expect not order.waiting().has(RepairId(n)) }
    bill = portions(order)
    expect bill.sum(portion => portion.total()) == totals.spent(order)
    expect bill.all(portion => portion.total() == 0 or not portion.charges.is_empty())
  }

  expect json.try_decode<Order>(json.encode(order)) == order
}
