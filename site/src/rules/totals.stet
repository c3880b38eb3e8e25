// What the suitcase weighs and costs.
import ./order { Order }
import ./tax

pub fn parts_grams(order: Order) -> Int {
  claim result == weight_packed(order)

  order.wishlist.parts.keys().sum(part => order.packs_of(part) * order.wishlist.parts[part].grams)
}

pub fn parts_cents(order: Order) -> Int {
  order.wishlist.parts.keys().sum(part => order.packs_of(part) * order.wishlist.parts[part].cents)
}

pub fn is_empty(order: Order) -> Bool { parts_grams(order) == 0 }

// An empty suitcase stays at home, so there's no fee for it.
pub fn fee(order: Order) -> Int {
  if is_empty(order) { 0 } else { order.trip.fee }
}

pub fn sales_tax(order: Order) -> Int {
  claim result == tax.due(price_packed(order), order.trip.tax_rate)

  tax.on_price(parts_cents(order), order.trip.tax_rate)
}

// What the airline's scale will show.
pub fn grams(order: Order) -> Int {
  claim result == order.trip.case_grams + weight_packed(order)

  order.trip.case_grams + parts_grams(order)
}

pub fn spent(order: Order) -> Int {
  claim result == money_spent(order)

  price = parts_cents(order)
  price + tax.on_price(price, order.trip.tax_rate) + fee(order)
}

pub fn fits(order: Order) -> Bool {
  claim result == is_within_limits(order)

  grams(order) <= order.trip.max_grams and spent(order) <= order.trip.budget
}

// The claims use these four in place of the functions above, so that a slip in one is caught.
pub spec fn weight_packed(order: Order) -> Int {
  parts = order.wishlist.parts
  parts.keys().sum(part => (order.packs.get(part) else 0) * parts[part].grams)
}

pub spec fn price_packed(order: Order) -> Int {
  parts = order.wishlist.parts
  parts.keys().sum(part => (order.packs.get(part) else 0) * parts[part].cents)
}

pub spec fn money_spent(order: Order) -> Int {
  bought = price_packed(order) + tax.due(price_packed(order), order.trip.tax_rate)
  if weight_packed(order) == 0 { bought } else { bought + order.trip.fee }
}

pub spec fn is_within_limits(order: Order) -> Bool {
  order.trip.case_grams + weight_packed(order) <= order.trip.max_grams
    and money_spent(order) <= order.trip.budget
}
