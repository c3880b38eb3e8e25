import ./bill
import ./fixtures { random_order }
import ./tax { TaxRate }
import ./wishlist { Cents }

test "a quote is what the totals rise by" (seed: u32, is_empty: Bool, fee: Cents, rate: TaxRate) {
  var before = random_order(seed, 6)
  (before.trip.fee, before.trip.tax_rate) = (fee, each(0, rate))
  if is_empty { before = Order(before.trip, before.wishlist) }
  for repair in before.waiting() {
    var after = copy before
    after.pack_for([repair])
    quoted = quote(before, repair)
    expect quoted.cents == billed(after) - billed(before)
    expect quoted.has_fee == (fee > 0 and before.packs.all((_, count) => count == 0))
    expect quoted.grams == totals.grams(after) - totals.grams(before)
  }
}

fn billed(order: Order) -> Int { bill.portions(order).sum(portion => portion.total()) }
