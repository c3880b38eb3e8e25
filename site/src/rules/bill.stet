// Divides what's spent among the members.
import ./order { Order }
import ./totals
import ./wishlist { PartId, RepairId, Wishlist }

// A member's share of some packs. `pieces` is how many their repairs take, and `is_promised` says
// whether those repairs are complete.
pub type Charge {
  pub readonly part: PartId,
  pub readonly pieces: Int,
  pub readonly is_promised: Bool,
  pub readonly cents: Int,
  pub readonly grams: Int,
}
  // Nobody is charged for a part that they take none of, and nobody is paid to take one.
  claim @pieces > 0 and @cents >= 0 and @grams >= 0

pub data Portion { member: Text, charges: List<Charge> = [], fee: Int = 0 }

pub fn Portion.parts_cents(self) -> Int { @charges.sum(charge => charge.cents) }
pub fn Portion.grams(self) -> Int { @charges.sum(charge => charge.grams) }

pub fn Portion.total(self) -> Int {
  claim result == @charges.sum(charge => charge.cents) + @fee

  @parts_cents() + @fee
}

// The packs that complete repairs draw on are divided by the pieces that each member takes, spares
// and all. Any further packs are divided among those who are still waiting for that part. The
// baggage fee is divided by weight.
pub fn portions(order: Order) -> List<Portion> {
  claim charged(result) + result.sum(portion => portion.fee) == totals.money_spent(order)

  // Each member has one slip.
  claim order.wishlist.are_members(names(result))

  list = order.wishlist
  waiting = order.waiting()
  parts = list.parts.keys()
  var bill = list.members().map(member => Portion { member })
  for at, part in parts {
    invariant charged(bill)
      == parts[..at].sum(done => order.packs_of(done) * list.parts[done].cents)
    invariant carried(bill)
      == parts[..at].sum(done => order.packs_of(done) * list.parts[done].grams)
    invariant list.are_members(names(bill))

    proof everyone_is_complete_or_waiting(order, waiting, part)
    opened = list.packs_for(order.complete, part)
    charge_packs(edit bill, list, part, opened, order.complete, true)
    charge_packs(edit bill, list, part, order.packs_of(part) - opened, waiting, false)
  }

  charge_fee(edit bill, totals.fee(order))
  bill
}

spec fn charged(bill: [Portion]) -> Int {
  bill.sum(portion => portion.charges.sum(charge => charge.cents))
}

spec fn carried(bill: [Portion]) -> Int {
  bill.sum(portion => portion.charges.sum(charge => charge.grams))
}

spec fn names(bill: [Portion]) -> [Text] { bill.map(portion => portion.member) }

// Divides some packs among the owners of these repairs.
fn charge_packs(
  edit bill: List<Portion>,
  list: Wishlist,
  part: PartId,
  packs: Size,
  repairs: [RepairId],
  is_promised: Bool,
) {
  proved require list.parts.has(part) and list.are_members(names(bill))
  proved require every repair in repairs { list.repairs.has(repair) }
  proved require packs == 0 or repairs.sum(repair => list.need(repair, part)) > 0
  claim names(bill) == names(old bill)
  claim carried(bill) == carried(old bill) + packs * list.parts[part].grams
  claim charged(bill) == charged(old bill) + packs * list.parts[part].cents

  if packs == 0 { return }
  pieces = bill.map(portion => pieces_for(list, portion.member, repairs, part))
  proof every_piece_has_an_owner(list, names(bill), repairs, part)
  prove pieces == names(bill).map(name => taken_by(list, name, repairs, part))
  prove pieces.sum() == repairs.sum(repair => list.need(repair, part))
  cents = split(packs * list.parts[part].cents, pieces)
  grams = split(packs * list.parts[part].grams, pieces)
  for i in 0..pieces.size {
    invariant bill.size == pieces.size and charged(bill) == charged(old bill) + cents[..i].sum()
    invariant carried(bill) == carried(old bill) + grams[..i].sum()
    invariant names(bill) == names(old bill)

    if pieces[i] == 0 { continue }
    bill[i].charges.push(Charge {
      part,
      pieces: pieces[i],
      is_promised,
      cents: cents[i],
      grams: grams[i],
    })
  }
}

fn pieces_for(list: Wishlist, member: Text, repairs: [RepairId], part: PartId) -> Int {
  proved require every repair in repairs { list.repairs.has(repair) }
  claim result >= 0 and result == taken_by(list, member, repairs, part)

  repairs.sum(repair => if list.car_of(repair).owner == member {
    list.need(repair, part)
  } else {
    0
  })
}

// How many pieces of the part this member's cars take, in these repairs.
spec fn taken_by(list: Wishlist, member: Text, repairs: [RepairId], part: PartId) -> Int {
  repairs.sum(id => if is_owner(list, member, id) { list.need(id, part) } else { 0 })
}

spec fn is_owner(list: Wishlist, member: Text, id: RepairId) -> Bool {
  list.repairs.get(id) is some(repair)
    and list.cars.get(repair.car) is some(car)
    and car.owner == member
}

fn charge_fee(edit bill: List<Portion>, fee: Size) {
  proved require fee == 0 or carried(bill) > 0
  claim names(bill) == names(old bill)
  claim charged(bill) == charged(old bill)
  claim bill.sum(portion => portion.fee) == (old bill).sum(portion => portion.fee) + fee

  shares = split(fee, bill.map(portion => portion.grams()))
  for i, share in shares { bill[i].fee += share }
}

type Whole = Decimal(0)

// Divides a whole number in proportion to the weights. The odd units go to the shares that lost the
// most by being rounded down.
fn split(amount: Size, weights: [Int]) -> List<Int> {
  proved require weights.all(weight => weight >= 0) and (amount == 0 or weights.sum() > 0)
  claim never panics
  claim result.size == weights.size and result.sum() == amount
  claim every i in 0..weights.size { result[i] >= 0 and (weights[i] > 0 or result[i] == 0) }

  if amount == 0 { return List.filled(weights.size, 0) }
  shares = Whole.units(amount).split_by_weights(weights) else panic("someone wants every pack")
  shares.map(share => share.units)
}

proof fn every_piece_has_an_owner(
  list: Wishlist,
  members: [Text],
  repairs: [RepairId],
  part: PartId,
) {
  require list.are_members(members) and every repair in repairs { list.repairs.has(repair) }
  claim members.sum(member => taken_by(list, member, repairs, part))
    == repairs.sum(repair => list.need(repair, part))

  prove every id in repairs {
    list.need(id, part)
      == members.sum(member => if is_owner(list, member, id) { list.need(id, part) } else { 0 })
  } by {
    prove members.has(list.cars[list.repairs[id].car].owner)
    one_owner(list, members, id, list.need(id, part))
  }

  sum_by_rows_or_columns(
    members,
    repairs,
    (member, id) => if is_owner(list, member, id) { list.need(id, part) } else { 0 },
    member => taken_by(list, member, repairs, part),
    id => list.need(id, part),
  )
}

proof fn one_owner(list: Wishlist, members: [Text], id: RepairId, pieces: Int) {
  require members.all_distinct(name => name) and list.repairs.has(id)
  claim members.sum(member => if is_owner(list, member, id) { pieces } else { 0 })
    == if members.has(list.cars[list.repairs[id].car].owner) { pieces } else { 0 }

  if members.size > 0 { one_owner(list, members[..members.size - 1], id, pieces) }
}

proof fn everyone_is_complete_or_waiting(order: Order, waiting: [RepairId], part: PartId) {
  spec list = order.wishlist

  require every id, _ in list.repairs { order.complete.has(id) or waiting.has(id) }

  claim list.repairs.keys().sum(id => list.need(id, part))
    <= order.complete.sum(id => list.need(id, part)) + waiting.sum(id => list.need(id, part))

  wishlist.fewer_need_less(list, list.repairs.keys(), order.complete + waiting, part)
}
