// Suggests what to pack next. The search proposes repairs, and the order's own totals decide
// whether they fit.
import ./order { Order }
import ./search { Job, Load, Need, Stock }
import ./tax
import ./totals
import ./wishlist { PartId, RepairId, Wishlist }

// This keeps the page quick, and is enough to finish the search for some twenty waiting repairs.
const max_steps = 30_000

pub table Goal | label: Str {
  most_repairs | "Most repairs"
  most_urgent  | "Urgent first"
}

// `after` is the order once the suggestion is taken.
pub type Suggestion { pub readonly after: Order, pub readonly is_best: Bool }
  claim totals.is_within_limits(@after)

// The packs to add to what's already in the suitcase, or none if no waiting repair fits.
pub fn additions(order: Order, goal: Goal) -> Suggestion? {
  claim if result is some(found) {
    found.after.trip == order.trip
      and identical(found.after.wishlist, order.wishlist)
      and every repair in order.complete { found.after.complete.has(repair) }
  }

  // It completes at least one more repair, and takes no pack out.
  claim if result is some(found) {
    any repair in found.after.complete { not order.complete.has(repair) }
  }

  claim if result is some(found) {
    every part: PartId { found.after.packs_of(part) >= order.packs_of(part) }
  }

  waiting = order.waiting()
  jobs = waiting.map(repair => job_for(order.wishlist, repair, goal))
  found = search.best_choice(stocks(order), jobs, room(order), max_steps)
  if found.choice.jobs.is_empty() { return none }

  var after = copy order
  chosen = found.choice.jobs.map(job => waiting[job])
  after.pack_for(chosen)
  prove waiting.has(chosen[0]) and after.complete.has(chosen[0])
  if not totals.fits(after) { panic("the search keeps within the room that it's given") }
  Suggestion { after, is_best: found.is_best }
}

// It's `unsure` if the search found nothing better, but was cut short.
pub type Repacking = offer(Suggestion) | no_better | unsure

// Offers a way to pack from empty, if that beats `order` or if `order` is over a limit.
pub fn fresh_start(order: Order, goal: Goal) -> Repacking {
  claim if result is :offer(found) {
    found.after.trip == order.trip and identical(found.after.wishlist, order.wishlist)
  }

  fresh = additions(Order(order.trip, order.wishlist), goal) else return :no_better
  if score(fresh.after, goal) > score(order, goal) or not totals.fits(order) {
    return :offer(fresh)
  }

  if fresh.is_best or order.waiting().is_empty() { :no_better } else { :unsure }
}

fn score(order: Order, goal: Goal) -> Int {
  order.complete.sum(repair => value(order.wishlist, repair, goal))
}

// Each rank is worth more than all the repairs of the ranks below it could add up to.
fn value(list: Wishlist, repair: RepairId, goal: Goal) -> Int {
  rank = list.repairs.size + 1
  match (goal, list.repairs[repair].urgency) {
    (:most_repairs, :off_road) => rank * rank + rank
    (:most_repairs, :soon) => rank * rank + 1
    (:most_repairs, :can_wait) => rank * rank
    (:most_urgent, :off_road) => rank * rank
    (:most_urgent, :soon) => rank
    (:most_urgent, :can_wait) => 1
  }
}

// The fee is set aside even if the suitcase is empty, since the first pack will bring it. So is the
// tax, which is rounded once for the whole suitcase, so the search works in shelf prices.
fn room(order: Order) -> Load {
  for_parts = tax.price_within(order.trip.budget - order.trip.fee, order.trip.tax_rate)
  Load {
    grams: order.trip.max_grams - totals.grams(order),
    cents: for_parts - totals.parts_cents(order),
  }
}

fn stocks(order: Order) -> List<Stock> {
  order.wishlist.parts.map((id, part) => Stock {
    pack_size: part.pack_size,
    pack: Load { grams: part.grams, cents: part.cents },
    spare: order.spare_pieces(id),
  })
}

fn job_for(list: Wishlist, repair: RepairId, goal: Goal) -> Job {
  needs = list.repairs[repair].needs.map((part, pieces) => {
    Need { part: list.parts.position(part) else panic("a repair's parts are listed"), pieces }
  })

  Job { value: value(list, repair, goal), needs }
}
