// Divides what's spent among the members.
import ./order { Order }
import ./tax { TaxRate }
import ./totals
import ./wishlist { PartId, RepairId, Wishlist }

// A member's share of some packs. `pieces` is how many their repairs take, and `is_promised` says
// whether those repairs are complete.
pub type Charge {
  pub readonly part: PartId,
  pub readonly pieces: Int,
  pub readonly is_promised: Bool,
  pub readonly cents: Int,
  pub readonly grams: Int,
}
  // Nobody is charged for a part that they take none of, and nobody is paid to take one.
  claim @pieces > 0 and @cents >= 0 and @grams >= 0

pub data Portion { member: Text, charges: List<Charge> = [], tax: Int = 0, fee: Int = 0 }

pub fn Portion.parts_cents(self) -> Int { @charges.sum(charge => charge.cents) }
pub fn Portion.grams(self) -> Int { @charges.sum(charge => charge.grams) }

pub fn Portion.total(self) -> Int {
  claim result == @charges.sum(charge => charge.cents) + @tax + @fee

  @parts_cents() + @tax + @fee
}

// The packs that complete repairs draw on are divided by the pieces that each member takes, spares
// and all. Any further packs are divided among those who are still waiting for that part. The
// baggage fee is divided by weight, and each member pays the tax on their own parts.
pub fn portions(order: Order) -> List<Portion> {
  claim charged(result) + result.sum(portion => portion.tax) + result.sum(portion => portion.fee)
    == totals.money_spent(order)

  // Each member has one slip.
  claim order.wishlist.are_members(names(result))

  // Packs go by pieces.
  claim are_by_pieces(order, result)

  // The fee goes by weight.
  claim every portion in result {
    if totals.weight_packed(order) == 0 {
      portion.fee == 0
    } else {
      is_share(
        portion.fee,
        order.trip.fee,
        portion.charges.sum(charge => charge.grams),
        totals.weight_packed(order),
      )
    }
  }

  // The slips' taxes add up to what the till adds, and each is that on the member's own parts.
  claim result.sum(portion => portion.tax)
    == tax.due(totals.price_packed(order), order.trip.tax_rate)
  claim are_taxed_on_own_parts(result, order.trip.tax_rate)

  // Nobody pays tax where there is none, or on parts that cost them nothing, and nobody gets any
  // back.
  claim every portion in result {
    portion.tax >= 0 and (portion.tax == 0 or (order.trip.tax_rate > 0 and price_of(portion) > 0))
  }

  // Nobody is paid by the club, and nobody pays a fee who has nothing in the suitcase.
  claim every portion in result {
    portion.fee >= 0 and (portion.fee == 0 or not portion.charges.is_empty())
  }

  list = order.wishlist
  waiting = order.waiting()
  parts = list.parts.keys()
  var bill = list.members().map(member => Portion { member })
  for at, part in parts {
    invariant charged(bill)
      == parts[..at].sum(done => order.packs_of(done) * list.parts[done].cents)
    invariant carried(bill)
      == parts[..at].sum(done => order.packs_of(done) * list.parts[done].grams)
    invariant list.are_members(names(bill))
    invariant are_by_pieces(order, bill)

    proof everyone_is_complete_or_waiting(order, waiting, part)
    opened = list.packs_for(order.complete, part)
    prove opened == 0 or order.complete.sum(repair => list.need(repair, part)) > 0
    prove order.packs_of(part) == 0 or list.wants(order.packs_of(part), part)
    prove order.packs_of(part) <= opened or waiting.sum(repair => list.need(repair, part)) > 0
    charge_packs(edit bill, order, part, opened, order.complete, true)
    charge_packs(edit bill, order, part, order.packs_of(part) - opened, waiting, false)
  }

  prove carried(bill) == totals.weight_packed(order)
  charge_fee(edit bill, totals.fee(order))
  charge_tax(edit bill, order.trip.tax_rate)
  bill
}

spec fn charged(bill: [Portion]) -> Int {
  bill.sum(portion => portion.charges.sum(charge => charge.cents))
}

spec fn carried(bill: [Portion]) -> Int {
  bill.sum(portion => portion.charges.sum(charge => charge.grams))
}

spec fn names(bill: [Portion]) -> [Text] { bill.map(portion => portion.member) }

spec fn price_of(portion: Portion) -> Int { portion.charges.sum(charge => charge.cents) }

// Each tax is less than a cent from the exact one, and is the nearest cent if all those add up.
spec fn are_taxed_on_own_parts(bill: [Portion], rate: Int) -> Bool {
  adds_up = bill.sum(portion => tax.due(price_of(portion), rate)) == tax.due(charged(bill), rate)
  every portion in bill {
    tax.is_near(portion.tax, price_of(portion), rate)
      and (portion.tax == tax.due(price_of(portion), rate) or not adds_up)
  }
}

spec fn are_by_pieces(order: Order, bill: [Portion]) -> Bool {
  every portion in bill {
    every charge in portion.charges { is_by_pieces(order, portion.member, charge) }
  }
}

// Whether the charge counts this member's own pieces, and has their share of the price and weight.
spec fn is_by_pieces(order: Order, member: Text, charge: Charge) -> Bool {
  sold = order.wishlist.parts.get(charge.part) else return false
  repairs = sharers(order, charge.is_promised)
  packs = shared_packs(order, charge.part, charge.is_promised)
  all_pieces = repairs.sum(repair => order.wishlist.need(repair, charge.part))
  charge.pieces == taken_by(order.wishlist, member, repairs, charge.part)
    and is_share(charge.cents, packs * sold.cents, charge.pieces, all_pieces)
    and is_share(charge.grams, packs * sold.grams, charge.pieces, all_pieces)
}

// The complete repairs share the packs that they draw on, and the waiting ones share the rest.
spec fn sharers(order: Order, is_promised: Bool) -> [RepairId] {
  if is_promised {
    order.complete
  } else {
    order.wishlist.repairs.keys().filter(repair => not order.complete.has(repair))
  }
}

spec fn shared_packs(order: Order, part: PartId, is_promised: Bool) -> Int {
  sold = order.wishlist.parts.get(part) else return 0
  opened = order.complete.sum(repair => order.wishlist.need(repair, part)).ceil_div(sold.pack_size)
  if is_promised { opened } else { (order.packs.get(part) else 0) - opened }
}

// Whether `share` is `amount * mine / whole`, rounded either up or down.
spec fn is_share(share: Int, amount: Int, mine: Int, whole: Int) -> Bool {
  (share - 1) * whole < amount * mine < (share + 1) * whole
}

// Divides some packs among the owners of these repairs.
fn charge_packs(
  edit bill: List<Portion>,
  order: Order,
  part: PartId,
  packs: Size,
  repairs: [RepairId],
  is_promised: Bool,
) {
  proved require order.wishlist.parts.has(part) and order.wishlist.are_members(names(bill))
  proved require every repair in repairs { order.wishlist.repairs.has(repair) }
  proved require packs == 0 or repairs.sum(repair => order.wishlist.need(repair, part)) > 0
  proved require is_permutation(repairs, sharers(order, is_promised))
  proved require packs == shared_packs(order, part, is_promised) and are_by_pieces(order, bill)
  claim are_by_pieces(order, bill)
  claim names(bill) == names(old bill)
  claim carried(bill) == carried(old bill) + packs * order.wishlist.parts[part].grams
  claim charged(bill) == charged(old bill) + packs * order.wishlist.parts[part].cents

  if packs == 0 { return }
  list = order.wishlist
  pieces = bill.map(portion => pieces_for(list, portion.member, repairs, part))
  proof every_piece_has_an_owner(list, names(bill), repairs, part)
  prove pieces == names(bill).map(name => taken_by(list, name, repairs, part))
  prove pieces.sum() == repairs.sum(repair => list.need(repair, part))
  proof permutation_sum(repairs, sharers(order, is_promised), repair => list.need(repair, part))
  prove every i in 0..pieces.size {
    pieces[i] == taken_by(list, bill[i].member, sharers(order, is_promised), part)
  } by {
    permutation_sum(
      repairs,
      sharers(order, is_promised),
      id => if is_owner(list, bill[i].member, id) { list.need(id, part) } else { 0 },
    )
  }

  cents = split(packs * list.parts[part].cents, pieces)
  grams = split(packs * list.parts[part].grams, pieces)
  for i in 0..pieces.size {
    invariant bill.size == pieces.size and charged(bill) == charged(old bill) + cents[..i].sum()
    invariant carried(bill) == carried(old bill) + grams[..i].sum()
    invariant every j in 0..bill.size { bill[j].member == (old bill)[j].member }
    invariant are_by_pieces(order, bill)

    if pieces[i] == 0 { continue }
    bill[i].charges.push(Charge {
      part,
      pieces: pieces[i],
      is_promised,
      cents: cents[i],
      grams: grams[i],
    })
  }
}

fn pieces_for(list: Wishlist, member: Text, repairs: [RepairId], part: PartId) -> Int {
  proved require every repair in repairs { list.repairs.has(repair) }
  claim result >= 0 and result == taken_by(list, member, repairs, part)

  repairs.sum(repair => if list.car_of(repair).owner == member {
    list.need(repair, part)
  } else {
    0
  })
}

// How many pieces of the part this member's cars take, in these repairs.
spec fn taken_by(list: Wishlist, member: Text, repairs: [RepairId], part: PartId) -> Int {
  repairs.sum(id => if is_owner(list, member, id) { list.need(id, part) } else { 0 })
}

spec fn is_owner(list: Wishlist, member: Text, id: RepairId) -> Bool {
  list.repairs.get(id) is some(repair)
    and list.cars.get(repair.car) is some(car)
    and car.owner == member
}

fn charge_fee(edit bill: List<Portion>, fee: Size) {
  proved require fee == 0 or carried(bill) > 0
  claim names(bill) == names(old bill)
  claim charged(bill) == charged(old bill)
  claim bill.sum(portion => portion.fee) == fee
  claim bill.size == (old bill).size and every i, portion in bill {
    portion.member == (old bill)[i].member and portion.charges == (old bill)[i].charges
  }

  claim every portion in bill { 0 <= portion.fee <= fee }
  claim every portion in bill {
    carried(old bill) == 0
      or is_share(portion.fee, fee, portion.charges.sum(charge => charge.grams), carried(old bill))
  }

  shares = split(fee, bill.map(portion => portion.grams()))
  for i, share in shares { bill[i].fee = share }
}

fn charge_tax(edit bill: List<Portion>, rate: TaxRate) {
  claim names(bill) == names(old bill) and charged(bill) == charged(old bill)
  claim bill.sum(portion => portion.fee) == (old bill).sum(portion => portion.fee)
  claim bill.size == (old bill).size
    and every i, portion in bill { portion == Portion { ..(old bill)[i], tax: portion.tax } }

  claim bill.sum(portion => portion.tax) == tax.due(charged(bill), rate)
  claim are_taxed_on_own_parts(bill, rate)

  prices = bill.map(portion => portion.parts_cents())
  shares = tax.shares(prices, rate)
  for i, share in shares { bill[i].tax = share }
  prove prices == bill.map(portion => price_of(portion))
  prove shares == bill.map(portion => portion.tax)
  prove prices.sum() == charged(bill)
}

type Whole = Decimal(0)

// Divides a whole number in proportion to the weights. The odd units go to the shares that lost the
// most by being rounded down.
fn split(amount: Size, weights: [Int]) -> List<Int> {
  proved require weights.all(weight => weight >= 0) and (amount == 0 or weights.sum() > 0)
  claim never panics
  claim result.size == weights.size and result.sum() == amount
  claim every i in 0..weights.size { result[i] >= 0 and (weights[i] > 0 or result[i] == 0) }
  claim every i in 0..weights.size {
    weights.sum() == 0 or is_share(result[i], amount, weights[i], weights.sum())
  }

  if amount == 0 { return List.filled(weights.size, 0) }
  shares = Whole.units(amount).split_by_weights(weights) else panic("someone wants every pack")
  shares.map(share => share.units)
}

proof fn every_piece_has_an_owner(
  list: Wishlist,
  members: [Text],
  repairs: [RepairId],
  part: PartId,
) {
  require list.are_members(members) and every repair in repairs { list.repairs.has(repair) }
  claim members.sum(member => taken_by(list, member, repairs, part))
    == repairs.sum(repair => list.need(repair, part))

  sum_by_rows_or_columns(
    members,
    repairs,
    (member, id) => if is_owner(list, member, id) { list.need(id, part) } else { 0 },
    member => taken_by(list, member, repairs, part),
    id => list.need(id, part),
  )
}

proof fn everyone_is_complete_or_waiting(order: Order, waiting: [RepairId], part: PartId) {
  spec list = order.wishlist

  require every id, _ in list.repairs { order.complete.has(id) or waiting.has(id) }

  claim list.repairs.keys().sum(id => list.need(id, part))
    <= order.complete.sum(id => list.need(id, part)) + waiting.sum(id => list.need(id, part))

  wishlist.fewer_need_less(list, list.repairs.keys(), order.complete + waiting, part)
}
