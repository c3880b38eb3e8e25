// Slow, plain versions of matching and merging. They check matching.stet and merge.stet, so they
// must share no logic with those.
import ./merge { Ticks }
import ./wishlist { Car, CarId, PartId, Repair, SavedWishlist, Wishlist }

// Of the things that the two lists don't share, the nth that has a name in the copy is the nth
// that has it in mine.
fn plain_twin<Id: Key + Copy>(id: Id, mine: List<(Id, Text)>, theirs: List<(Id, Text)>) -> Id {
  name = (theirs.first_where(it => it.0 == id) else panic("it's theirs")).1.lower_ascii()
  my_rest = mine.filter(it => it.1.lower_ascii() == name and theirs.all(other => other.0 != it.0))
  their_rest =
    theirs.filter(it => it.1.lower_ascii() == name and mine.all(other => other.0 != it.0))
  at = their_rest.find_where(it => it.0 == id) else return id
  my_rest.get(at).map(it => it.0) else id
}

// "Merging a copy again never adds anything twice" in README.md, for a first merge.
pub fn plain_aligned(mine: Wishlist, theirs: Wishlist) -> SavedWishlist {
  var plain = SavedWishlist { cars: Map(), parts: Map(), repairs: Map() }
  var cars = Map<CarId, CarId>(), parts = Map<PartId, PartId>()
  for id, car in theirs.cars {
    cars[id] = plain_twin(
      id,
      mine.cars.map((key, it) => (key, "{it.owner}/{it.model}")),
      theirs.cars.map((key, it) => (key, "{it.owner}/{it.model}")),
    )
    known = mine.cars.values().first_where(it => it.owner.lower_ascii() == car.owner.lower_ascii())
    plain.cars[cars[id]] = Car { ..car, owner: known?.owner else car.owner }
  }

  for id, part in theirs.parts {
    parts[id] = plain_twin(
      id,
      mine.parts.map((key, it) => (key, it.name)),
      theirs.parts.map((key, it) => (key, it.name)),
    )
    plain.parts[parts[id]] = part
  }

  for id, repair in theirs.repairs {
    twin = plain_twin(
      id,
      mine.repairs.map((key, it) => (key, "{Int(it.car)}/{it.title}")),
      theirs.repairs.map((key, it) => (key, "{Int(cars[it.car])}/{it.title}")),
    )
    needs = Map.of_pairs(repair.needs.map((part, pieces) => (parts[part], pieces)))
    plain.repairs[twin] = Repair { ..repair, car: cars[repair.car], needs }
  }

  plain
}

// "A merge takes only what's ticked" in README.md, with each part under the name that it asks for.
pub fn plain_merged(mine: Wishlist, theirs: SavedWishlist, ticks: Ticks) -> SavedWishlist {
  var plain = SavedWishlist { cars: Map(), parts: Map(), repairs: Map() }
  taken = theirs.repairs.filter((id, _) => ticks.has(:repair(id))).values()
  for id in mine.cars.keys() + theirs.cars.keys() {
    is_theirs = ticks.has(:car(id)) or (not mine.cars.has(id) and taken.any(it => it.car == id))
    plain.cars[id] = (if is_theirs { theirs.cars.get(id) } else { mine.cars.get(id) }) else continue
  }

  for id in mine.parts.keys() + theirs.parts.keys() {
    is_theirs =
      ticks.has(:part(id)) or (not mine.parts.has(id) and taken.any(it => it.needs.has(id)))
    plain.parts[id] =
      (if is_theirs { theirs.parts.get(id) } else { mine.parts.get(id) }) else continue
  }

  for id in mine.repairs.keys() + theirs.repairs.keys() {
    is_theirs = ticks.has(:repair(id))
    repair = (if is_theirs { theirs.repairs.get(id) } else { mine.repairs.get(id) }) else continue
    if plain.cars.has(repair.car) { plain.repairs[id] = repair }
  }

  plain
}
