// Divides what's spent among the members.
import ./order { Order }
import ./totals
import ./wishlist { PartId, RepairId, Wishlist }

// A member's share of some packs. `pieces` is how many their repairs take, and `is_promised` says
// whether those repairs are complete.
pub type Charge {
  pub readonly part: PartId,
  pub readonly pieces: Int,
  pub readonly is_promised: Bool,
  pub readonly cents: Int,
  pub readonly grams: Int,
}
  // Nobody is charged for a part that they take none of, and nobody is paid to take one.
  claim @pieces > 0 and @cents >= 0

pub data Portion { member: Text, charges: List<Charge> = [], fee: Int = 0 }

pub fn Portion.parts_cents(self) -> Int { @charges.sum(charge => charge.cents) }
pub fn Portion.grams(self) -> Int { @charges.sum(charge => charge.grams) }

pub fn Portion.total(self) -> Int {
  claim result == @charges.sum(charge => charge.cents) + @fee

  @parts_cents() + @fee
}

// The packs that complete repairs draw on are divided by the pieces that each member takes, spares
// and all. Any further packs are divided among those who are still waiting for that part. The
// baggage fee is divided by weight.
pub fn portions(order: Order) -> List<Portion> {
  claim charged(result) + result.sum(portion => portion.fee) == totals.money_spent(order)

  list = order.wishlist
  waiting = order.waiting()
  parts = list.parts.keys()
  var bill = list.members().map(member => Portion { member })
  for at, part in parts {
    invariant charged(bill)
      == parts[..at].sum(done => order.packs_of(done) * list.parts[done].cents)

    opened = list.packs_for(order.complete, part)
    charge_packs(edit bill, list, part, opened, order.complete, true)
    charge_packs(edit bill, list, part, order.packs_of(part) - opened, waiting, false)
  }

  charge_fee(edit bill, totals.fee(order))
  bill
}

spec fn charged(bill: [Portion]) -> Int {
  bill.sum(portion => portion.charges.sum(charge => charge.cents))
}

// Divides some packs among the owners of these repairs.
fn charge_packs(
  edit bill: List<Portion>,
  list: Wishlist,
  part: PartId,
  packs: Size,
  repairs: [RepairId],
  is_promised: Bool,
) {
  proved require list.parts.has(part)
  claim charged(bill) == charged(old bill) + packs * list.parts[part].cents

  if packs == 0 { return }
  pieces = bill.map(portion => {
    list.total_need(repairs.filter(repair => list.car_of(repair).owner == portion.member), part)
  })

  cents = split(packs * list.parts[part].cents, pieces)
  grams = split(packs * list.parts[part].grams, pieces)
  for i in 0..pieces.size {
    invariant bill.size == pieces.size and charged(bill) == charged(old bill) + cents[..i].sum()

    if pieces[i] == 0 { continue }
    bill[i].charges.push(Charge {
      part,
      pieces: pieces[i],
      is_promised,
      cents: cents[i],
      grams: grams[i],
    })
  }
}

fn charge_fee(edit bill: List<Portion>, fee: Size) {
  claim charged(bill) == charged(old bill)
  claim bill.sum(portion => portion.fee) == (old bill).sum(portion => portion.fee) + fee

  shares = split(fee, bill.map(portion => portion.grams()))
  for i, share in shares { bill[i].fee += share }
}

type Whole = Decimal(0)

// Divides a whole number in proportion to the weights. The odd units go to the shares that lost the
// most by being rounded down.
fn split(amount: Size, weights: [Int]) -> List<Int> {
  claim result.size == weights.size and result.sum() == amount
  claim every i in 0..weights.size { result[i] >= 0 and (weights[i] > 0 or result[i] == 0) }

  if amount == 0 { return List.filled(weights.size, 0) }
  shares = Whole.units(amount).split_by_weights(weights) else panic("someone wants every pack")
  shares.map(share => share.units)
}
