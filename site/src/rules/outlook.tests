import ./bill
import ./fixtures { random_order }
import ./wishlist { Cents }

test "a quote is what the totals rise by" (seed: u32, is_empty: Bool, fee: Cents) {
  var before = random_order(seed, 6)
  before.trip.fee = fee
  if is_empty { before = Order(before.trip, before.wishlist) }
  for repair in before.waiting() {
    var after = copy before
    after.pack_for([repair])
    quoted = quote(before, repair)
    expect quoted.cents == billed(after) - billed(before)
    expect quoted.has_fee == (fee > 0 and before.packs.all((_, count) => count == 0))
    expect quoted.grams == totals.grams(after) - totals.grams(before)
  }
}

fn billed(order: Order) -> Int { bill.portions(order).sum(portion => portion.total()) }
