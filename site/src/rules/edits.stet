// Lays what someone changed in a form over the latest order, which another tab may have changed
// since the form opened. Where both changed the same thing, the form's entry stands.
import ./order { Trip }
import ./wishlist { Car, Part, PartId, Pieces, Repair }

// What a form showed when it opened, and what it holds as it's saved.
pub data Edit<T> { was: T, now: T }

fn newest<T: Equal + Copy>(was: T, now: T, latest: T) -> T {
  if now == was { latest } else { now }
}

// An untouched form changes nothing, and with no other tab at work, all of a form is saved.
spec fn loses_nothing<T: Equal>(typed: Edit<T>, latest: T, saved: T) -> Bool {
  (typed.now != typed.was or saved == latest) and (latest != typed.was or saved == typed.now)
}

pub fn trip(typed: Edit<Trip>, latest: Trip) -> Trip {
  claim loses_nothing(typed, latest, result)

  Edit { was, now } = typed
  Trip {
    club: newest(was.club, now.club, latest.club),
    traveler: newest(was.traveler, now.traveler, latest.traveler),
    max_grams: newest(was.max_grams, now.max_grams, latest.max_grams),
    case_grams: newest(was.case_grams, now.case_grams, latest.case_grams),
    budget: newest(was.budget, now.budget, latest.budget),
    fee: newest(was.fee, now.fee, latest.fee),
    tax_rate: newest(was.tax_rate, now.tax_rate, latest.tax_rate),
  }
}

pub fn car(typed: Edit<Car>, latest: Car) -> Car {
  claim loses_nothing(typed, latest, result)

  Edit { was, now } = typed
  Car {
    owner: newest(was.owner, now.owner, latest.owner),
    model: newest(was.model, now.model, latest.model),
    paint: newest(was.paint, now.paint, latest.paint),
    body: newest(was.body, now.body, latest.body),
  }
}

pub fn part(typed: Edit<Part>, latest: Part) -> Part {
  claim loses_nothing(typed, latest, result)

  Edit { was, now } = typed
  Part {
    name: newest(was.name, now.name, latest.name),
    pack_size: newest(was.pack_size, now.pack_size, latest.pack_size),
    cents: newest(was.cents, now.cents, latest.cents),
    grams: newest(was.grams, now.grams, latest.grams),
    shop: newest(was.shop, now.shop, latest.shop),
  }
}

pub fn repair(typed: Edit<Repair>, latest: Repair) -> Repair {
  claim loses_nothing(typed, latest, result)

  Edit { was, now } = typed
  Repair {
    car: newest(was.car, now.car, latest.car),
    title: newest(was.title, now.title, latest.title),
    urgency: newest(was.urgency, now.urgency, latest.urgency),
    needs: needs(was.needs, now.needs, latest.needs),
  }
}

type Needs = Map<PartId, Pieces>

fn needs(was: Needs, now: Needs, latest: Needs) -> Needs {
  claim every id: PartId {
    result.get(id) == if now.get(id) == was.get(id) { latest.get(id) } else { now.get(id) }
  }

  var merged = Needs()
  parts = now.keys() + latest.keys()
  for at, id in parts {
    invariant every it: PartId {
      merged.get(it)
        == if parts[..at].has(it) { newest(was.get(it), now.get(it), latest.get(it)) } else { none }
    }

    if newest(was.get(id), now.get(id), latest.get(id)) is some(pieces) { merged[id] = pieces }
  }

  merged
}
