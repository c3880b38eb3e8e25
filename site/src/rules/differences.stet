// The lines that a merge offers to tick: one for each thing in which a copy differs from my order.
import ./matching { Aligned }
import ./merge { Subject, Ticks }
import ./wishlist { CarId, PartId, RepairId, Wishlist }

pub data Comparison { mine: Wishlist, theirs: Aligned }

pub fn compare(mine: Wishlist, theirs: Wishlist) -> Comparison {
  Comparison { mine, theirs: matching.align(mine, theirs) }
}

// A part that only one of us has gets no line, since parts come with repairs and are never removed.
fn Comparison.differs(self, subject: Subject) -> Bool {
  match subject {
    :car(id) => @mine.cars.get(id) != @theirs.cars.get(id)
    :repair(id) => @mine.repairs.get(id) != @theirs.repairs.get(id)
    :part(id) =>
      @mine.parts.has(id) and @theirs.parts.has(id) and @mine.parts[id] != @theirs.parts[id]
  }
}

pub data Group { key member: Text, lines: List<Subject> }

// The lines for cars and repairs, by member. A car's line comes before those of its repairs.
pub fn Comparison.groups(self) -> List<Group> {
  repairs = Set.of(@mine.repairs.keys() + @theirs.repairs.keys()).into_list()
  var by_member = Map<Text, List<Subject>>()
  for car in Set.of(@mine.cars.keys() + @theirs.cars.keys()) {
    subjects =
      [Subject.car(car)] + repairs.filter(id => @car_of(id) == car).map(id => Subject.repair(id))
    lines = subjects.filter(subject => @differs(subject))
    if not lines.is_empty() { by_member.get_or_insert(@owner_of(car), []).append(lines) }
  }

  by_member.map((member, lines) => Group { member, lines })
}

pub fn Comparison.part_lines(self) -> List<Subject> {
  @mine.parts.map((id, _) => Subject.part(id)).filter(subject => @differs(subject))
}

// A car that has changed hands goes under the copy's owner, and a repair under the copy's car.
fn Comparison.owner_of(self, car: CarId) -> Text {
  (@theirs.cars.get(car) else @mine.cars[car]).owner
}

fn Comparison.car_of(self, repair: RepairId) -> CarId {
  (@theirs.repairs.get(repair) else @mine.repairs[repair]).car
}

// The car and the parts that the copy's repair takes, and that I lack.
pub fn Comparison.brought_by(self, id: RepairId) -> List<Subject> {
  claim every car: CarId {
    result.has(:car(car)) == (not @mine.cars.has(car) and @theirs.repairs.get(id)?.car == car)
  }

  claim every part: PartId {
    result.has(:part(part))
      == (not @mine.parts.has(part)
        and @theirs.repairs.has(id)
        and @theirs.repairs[id].needs.has(part))
  }

  repair = @theirs.repairs.get(id) else return []
  var brought =
    repair.needs.keys().filter(part => not @mine.parts.has(part)).map(part => Subject.part(part))
  if not @mine.cars.has(repair.car) { brought.push(:car(repair.car)) }
  brought
}

// Where a line stands, given all the ticks. One that's forced is decided by another line's tick.
pub table LineState  | is_ticked: Bool | is_forced: Bool {
  unticked           | false           | false
  ticked             | true            | false
  comes_with_repair  | true            | true
  goes_with_car      | true            | true
  // The copy has this repair on another car, so ticking it saves it by moving it.
  goes_unless_ticked | false           | false
}

pub fn Comparison.state_of(self, line: Subject, ticks: Ticks) -> LineState {
  match line {
    :car(id) if @is_brought(id, ticks) => :comes_with_repair
    :repair(id) if @loses_its_car(id, ticks) and not @theirs.repairs.has(id) => :goes_with_car
    :repair(id) if @loses_its_car(id, ticks) and not ticks.has(line) => :goes_unless_ticked
    else => if ticks.has(line) { :ticked } else { :unticked }
  }
}

fn Comparison.is_brought(self, car: CarId, ticks: Ticks) -> Bool {
  not @mine.cars.has(car)
    and @theirs.repairs.any((id, repair) => repair.car == car and ticks.has(:repair(id)))
}

fn Comparison.loses_its_car(self, repair: RepairId, ticks: Ticks) -> Bool {
  car = (@mine.repairs.get(repair) else return false).car
  ticks.has(:car(car)) and not @theirs.cars.has(car)
}

// Of the ticks that were made on `seen`, those that would undo nothing which has been done since.
pub fn Comparison.still_ticked(self, seen: Comparison, ticks: Ticks) -> Ticks {
  claim every subject in result { ticks.has(subject) }
  claim every id: CarId {
    not result.has(:car(id)) or @mine.cars.get(id) == seen.mine.cars.get(id)
  }

  claim every id: RepairId {
    not result.has(:repair(id)) or @mine.repairs.get(id) == seen.mine.repairs.get(id)
  }

  claim every id, repair in @mine.repairs {
    not result.has(:car(repair.car))
      or @theirs.cars.has(repair.car)
      or some(repair) == seen.mine.repairs.get(id)
  }

  // Nothing that has been removed since comes back with a repair.
  claim every id, repair in @theirs.repairs {
    not result.has(:repair(id)) or @mine.cars.has(repair.car) or not seen.mine.cars.has(repair.car)
  }

  claim every id, repair in @theirs.repairs {
    every part, _ in repair.needs {
      not result.has(:repair(id)) or @mine.parts.has(part) or not seen.mine.parts.has(part)
    }
  }

  ticks.filter(subject => @differs(subject) and @is_as_seen(seen, subject))
}

fn Comparison.is_as_seen(self, seen: Comparison, subject: Subject) -> Bool {
  match subject {
    :car(id) => @mine.cars.get(id) == seen.mine.cars.get(id)
      and @theirs.cars.has(id) == seen.theirs.cars.has(id)
      and (@theirs.cars.has(id)
        or @mine.repairs.all(
          (other, it) => it.car != id or some(it) == seen.mine.repairs.get(other)
        ))
    :repair(id) => @mine.repairs.get(id) == seen.mine.repairs.get(id)
      and @theirs.repairs.has(id) == seen.theirs.repairs.has(id)
      and @brought_by(id).all(thing => seen.brought_by(id).has(thing))
    :part(id) => @mine.parts.get(id) == seen.mine.parts.get(id)
  }
}

// What another tab has added, changed or removed since the ticks were made stays so in the merge.
pub proof fn other_work_is_kept(now: Comparison, seen: Comparison, ticks: Ticks, after: Wishlist) {
  require merge.follows_ticks(now.mine, now.theirs, now.still_ticked(seen, ticks), after)
  claim every id, car in now.mine.cars {
    seen.mine.cars.get(id) == car or after.cars.get(id) == car
  }

  claim every id, part in now.mine.parts {
    seen.mine.parts.get(id) == part or after.parts.get(id) == part
  }

  claim every id, _ in seen.mine.cars { now.mine.cars.has(id) or not after.cars.has(id) }
  claim every id, _ in seen.mine.parts { now.mine.parts.has(id) or not after.parts.has(id) }
  claim every id: RepairId {
    now.mine.repairs.get(id) == seen.mine.repairs.get(id)
      or identical(after.repairs.get(id), now.mine.repairs.get(id))
  }
}
