// The lines that a merge offers to tick: one for each thing in which a copy differs from my order.
import ./matching { Aligned }
import ./merge { Subject, Ticks }
import ./wishlist { CarId, RepairId, Wishlist }

pub data Comparison { mine: Wishlist, theirs: Aligned }

pub fn compare(mine: Wishlist, theirs: Wishlist) -> Comparison {
  Comparison { mine, theirs: matching.align(mine, theirs) }
}

// A part that only one of us has gets no line, since parts come with repairs and are never removed.
fn Comparison.differs(self, subject: Subject) -> Bool {
  match subject {
    :car(id) => @mine.cars.get(id) != @theirs.cars.get(id)
    :repair(id) => @mine.repairs.get(id) != @theirs.repairs.get(id)
    :part(id) =>
      @mine.parts.has(id) and @theirs.parts.has(id) and @mine.parts[id] != @theirs.parts[id]
  }
}

pub data Group { key member: Text, lines: List<Subject> }

// The lines for cars and repairs, by member. A car's line comes before those of its repairs.
pub fn Comparison.groups(self) -> List<Group> {
  repairs = Set.of(@mine.repairs.keys() + @theirs.repairs.keys()).into_list()
  var by_member = Map<Text, List<Subject>>()
  for car in Set.of(@mine.cars.keys() + @theirs.cars.keys()) {
    subjects =
      [Subject.car(car)] + repairs.filter(id => @car_of(id) == car).map(id => Subject.repair(id))
    lines = subjects.filter(subject => @differs(subject))
    if not lines.is_empty() { by_member.get_or_insert(@owner_of(car), []).append(lines) }
  }

  by_member.map((member, lines) => Group { member, lines })
}

pub fn Comparison.part_lines(self) -> List<Subject> {
  @mine.parts.map((id, _) => Subject.part(id)).filter(subject => @differs(subject))
}

// A car that has changed hands goes under the copy's owner, and a repair under the copy's car.
fn Comparison.owner_of(self, car: CarId) -> Text {
  (@theirs.cars.get(car) else @mine.cars[car]).owner
}

fn Comparison.car_of(self, repair: RepairId) -> CarId {
  (@theirs.repairs.get(repair) else @mine.repairs[repair]).car
}

// The car and the parts that the copy's repair takes, and that I lack.
pub fn Comparison.brought_by(self, id: RepairId) -> List<Subject> {
  repair = @theirs.repairs.get(id) else return []
  var brought = List<Subject>()
  if not @mine.cars.has(repair.car) { brought.push(:car(repair.car)) }
  for part, _ in repair.needs {
    if not @mine.parts.has(part) { brought.push(:part(part)) }
  }

  brought
}

// Whether another tick decides this: a car comes with its repair, and a repair goes with its car.
pub fn Comparison.follows(self, subject: Subject, ticks: Ticks) -> Bool {
  match subject {
    :car(id) => not @mine.cars.has(id)
      and @theirs.repairs.any((other, repair) => repair.car == id and ticks.has(:repair(other)))
    :repair(id) => {
      car = (@mine.repairs.get(id) else return false).car
      has_moved = @theirs.repairs.has(id) and ticks.has(subject)
      ticks.has(:car(car)) and not @theirs.cars.has(car) and not has_moved
    }
    :part(_) => false
  }
}

// Of the ticks that were made on `seen`, those that would undo nothing which has been done since.
pub fn Comparison.still_ticked(self, seen: Comparison, ticks: Ticks) -> Ticks {
  ticks.filter(subject => @differs(subject) and @is_as_seen(seen, subject))
}

fn Comparison.is_as_seen(self, seen: Comparison, subject: Subject) -> Bool {
  match subject {
    :car(id) => @mine.cars.get(id) == seen.mine.cars.get(id)
      and @theirs.cars.has(id) == seen.theirs.cars.has(id)
      and (@theirs.cars.has(id)
        or @mine.repairs.all((other, it) => it.car != id or seen.mine.repairs.get(other) == it))
    :repair(id) => @mine.repairs.get(id) == seen.mine.repairs.get(id)
      and @theirs.repairs.has(id) == seen.theirs.repairs.has(id)
      and @brought_by(id).all(thing => seen.brought_by(id).has(thing))
    :part(id) => @mine.parts.get(id) == seen.mine.parts.get(id)
  }
}
