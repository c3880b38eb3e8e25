// What the club is asking for: its cars, their repairs, and the parts that those take.
import json { Json }
import ./names { is_same_name, member_key, name_key }

pub type CarId = distinct Int
pub type PartId = distinct Int
pub type RepairId = distinct Int

// These limits are far beyond any suitcase, and keep every total well inside an Int.
pub type Cents = Int where 0 <= it <= 10_000_000
pub type Grams = Int where 1 <= it <= 1_000_000, "Enter from 1 to 1,000,000 grams."
pub type Pieces = Int where 1 <= it <= 9999, "Enter a whole number from 1 to 9,999."

pub type Paint = turquoise | cherry | mango | flamingo | cobalt | palm | orchid | coffee
pub type Body = sedan | convertible | pickup

// The most urgent comes first.
pub table Urgency | label: Str {
  off_road        | "Off the road"
  soon            | "Needed soon"
  can_wait        | "Can wait"
}

// A member is whoever owns a car, and is known by their name.
pub data Car { owner: Text, model: Text, paint: Paint, body: Body }

// A part is sold by the pack, and `cents` and `grams` are those of a whole pack.
pub data Part { name: Text, pack_size: Pieces, cents: Cents, grams: Grams, shop: Text = "" }

pub data Repair { car: CarId, title: Text, urgency: Urgency, needs: Map<PartId, Pieces> }

// Two members who each list the same thing give it different ids. These lead from the id that it
// has in another copy to the one that it has here, once a merge has matched the two.
pub data Aliases {
  cars: Map<CarId, CarId> = Map(),
  parts: Map<PartId, PartId> = Map(),
  repairs: Map<RepairId, RepairId> = Map(),
}

pub type Refusal = unknown_car | unknown_part | no_parts | part_in_use | name_taken

pub type Wishlist {
  pub readonly cars: Map<CarId, Car>,
  pub readonly parts: Map<PartId, Part>,
  pub readonly repairs: Map<RepairId, Repair>,
  pub aliases: Aliases = Aliases {},
}
  claim every _, repair in @repairs { @cars.has(repair.car) }
  // A repair with no parts would count as complete in an empty suitcase.
  claim every _, repair in @repairs { not repair.needs.is_empty() }
  claim every _, repair in @repairs {
    every part, _ in repair.needs { @parts.has(part) }
  }
  // A member's cars all have one spelling of their name, so that the member gets one slip.
  claim have_one_spelling(@cars)
  claim have_own_names(@parts)

spec fn have_one_spelling(cars: Map<CarId, Car>) -> Bool {
  every _, a in cars {
    every _, b in cars {
      a.owner == b.owner or member_key(a.owner) != member_key(b.owner)
    }
  }
}

spec fn have_own_names(parts: Map<PartId, Part>) -> Bool {
  every i, a in parts {
    every j, b in parts { i == j or name_key(a.name) != name_key(b.name) }
  }
}

pub data SavedWishlist {
  cars: Map<CarId, Car>,
  parts: Map<PartId, Part>,
  repairs: Map<RepairId, Repair>,
  // An order that has none is saved just as it was before there were merges.
  aliases: Aliases? = none,
}

pub Wishlist is Json

// Names that clash are mended as a list is read, since refusing it would lose the club's order.
pub Wishlist is StandIn {
  fn stand_in(self) -> SavedWishlist {
    aliases = if @aliases == (Aliases {}) { none } else { some(@aliases) }
    SavedWishlist { cars: @cars, parts: @parts, repairs: @repairs, aliases }
  }

  fn from_stand_in(take saved: SavedWishlist) -> Wishlist? {
    parts = told_apart(Map(), Set(), saved.parts, saved.parts.keys())
    var list = Wishlist { cars: Map(), parts, repairs: Map() }
    if saved.aliases is some(aliases) { list.aliases = aliases }
    for id, car in saved.cars { list.put_car(id, car) }
    for id, repair in saved.repairs {
      list.put_repair(id, repair) catch _ { return none }
    }

    list
  }
}

// Adds the queued parts to those that are `named`, whose names' keys are `in_use`. Two parts of one
// name may differ in price or size, so the later one is numbered and not merged.
fn told_apart(
  take named: Map<PartId, Part>,
  take in_use: Set<Text>,
  parts: Map<PartId, Part>,
  queue: [PartId],
) -> Map<PartId, Part> {
  proved require have_own_names(named) and every _, it in named { in_use.has(name_key(it.name)) }
  proved require every id in queue { parts.has(id) }
  claim have_own_names(result)
  claim every id: PartId {
    if queue.has(id) {
      result.has(id) and Part { ..result[id], name: parts[id].name } == parts[id]
    } else {
      result.get(id) == (old named).get(id)
    }
  }

  for at, id in queue {
    invariant have_own_names(named) and every _, it in named { in_use.has(name_key(it.name)) }
    invariant every it: PartId {
      if queue[..at].has(it) {
        named.has(it) and Part { ..named[it], name: parts[it].name } == parts[it]
      } else {
        named.get(it) == (old named).get(it)
      }
    }

    name = names.numbered(parts[id].name, in_use)
    in_use.add(name_key(name))
    named[id] = Part { ..parts[id], name }
  }

  named
}

pub fn Wishlist.new() -> Wishlist { Wishlist { cars: Map(), parts: Map(), repairs: Map() } }

// Each owner once, in the order that their cars were added.
pub fn Wishlist.members(self) -> List<Text> {
  claim @are_members(result)

  Set.of(@cars.map((_, car) => car.owner)).into_list()
}

// Whether these are the cars' owners, each named once.
pub spec fn Wishlist.are_members(self, names: [Text]) -> Bool {
  names.all_distinct(name => name)
    and (every _, car in @cars { names.has(car.owner) })
    and (every name in names {
      any _, car in @cars { car.owner == name }
    })
}

pub fn Wishlist.car_of(self, repair: RepairId) -> read Car { @cars[@repairs[repair].car] }

// The cars of the member who has this name, however it's typed.
pub fn Wishlist.cars_of(self, name: Str) -> List<CarId> {
  key = member_key(name)
  @cars.keys().filter(id => member_key(@cars[id].owner) == key)
}

// How this list spells a member's name. A name that's new to it stays as it is.
pub fn Wishlist.spelling_of(self, name: Text) -> Text {
  claim member_key(result) == member_key(name)
  claim every _, car in @cars {
    car.owner == result or member_key(car.owner) != member_key(name)
  }

  key = member_key(name)
  @members().first_where(member => member_key(member) == key) else name
}

pub fn Wishlist.part_named(self, name: Str) -> PartId? {
  @parts.keys().first_where(id => is_same_name(@parts[id].name, name))
}

// How many pieces of the part the repair takes.
pub fn Wishlist.need(self, repair: RepairId, part: PartId) -> Int {
  listed = @repairs.get(repair) else return 0
  listed.needs.get(part) else 0
}

// How many pieces of the part these repairs take between them.
pub fn Wishlist.total_need(self, repairs: [RepairId], part: PartId) -> Int {
  claim result >= 0

  repairs.sum(repair => @need(repair, part))
}

// The fewest packs of the part that are enough for these repairs.
pub fn Wishlist.packs_for(self, repairs: [RepairId], part: PartId) -> Int {
  spec pieces = repairs.sum(repair => @need(repair, part))
  claim result >= 0
  claim if @parts.get(part) is some(sold) {
    (result - 1) * sold.pack_size < pieces <= result * sold.pack_size
  } else {
    result == 0
  }

  listed = @parts.get(part) else return 0
  @total_need(repairs, part).ceil_div(listed.pack_size)
}

pub fn Wishlist.packs_wanted(self, part: PartId) -> Int { @packs_for(@repairs.keys(), part) }

// Whether some repair would have a use for the last of this many packs.
pub spec fn Wishlist.wants(self, packs: Int, part: PartId) -> Bool {
  @parts.has(part)
    and (packs - 1) * @parts[part].pack_size < @repairs.keys().sum(repair => @need(repair, part))
}

// Every repair, with the most urgent first. Of two that tie, the one listed earlier comes first.
pub fn Wishlist.by_urgency(self) -> List<RepairId> {
  claim is_permutation(result, @repairs.keys())

  @repairs.keys().sorted_by(id => Int(@repairs[id].urgency))
}

pub fn Wishlist.repairs_of(self, car: CarId) -> List<RepairId> {
  @by_urgency().filter(repair => @repairs[repair].car == car)
}

// Adds the car, or replaces the one that has this id. A member's cars all keep one spelling of
// their name, so that the member gets one bill.
pub fn Wishlist.put_car(edit self, id: CarId, take car: Car) {
  key = member_key(car.owner)
  if @cars.get(id) is some(before) and member_key(before.owner) == key {
    for _, edit other in @cars {
      invariant every it, now in @cars {
        (old @cars).has(it)
          and now.owner
            == if not _rest.has(it) and member_key((old @cars)[it].owner) == key {
              car.owner
            } else {
              (old @cars)[it].owner
            }
      }

      if member_key(other.owner) == key { other.owner = car.owner }
    }
  } else if @cars.values().first_where(other => member_key(other.owner) == key) is some(other) {
    car.owner = other.owner
  }

  prove member_key(car.owner) == key
  prove every _, other in @cars { other.owner == car.owner or member_key(other.owner) != key }
  prove have_one_spelling(@cars)
  @cars[id] = car
}

// Adds or replaces these cars. Unlike put_car, it never respells a member who's listed.
pub fn Wishlist.put_cars_keeping_spelling(edit self, cars: Map<CarId, Car>) {
  claim identical(self, Wishlist { ..old self, cars: @cars })
  claim every id: CarId {
    if cars.has(id) {
      is_same_car(@cars.get(id), cars.get(id))
    } else {
      @cars.get(id) == (old @cars).get(id)
    }
  }

  for id, car in cars {
    invariant every it: CarId {
      if cars.has(it) and not _rest.has(it) {
        is_same_car(@cars.get(it), cars.get(it))
      } else {
        @cars.get(it) == (old @cars).get(it)
      }
    }

    @cars[id] = Car { ..car, owner: @spelling_of(car.owner) }
  }
}

// The two may spell the owner's name differently.
pub spec fn is_same_car(a: Car?, b: Car?) -> Bool {
  (some(car), some(other)) = (a, b) else return a == b
  Car { ..car, owner: other.owner } == other and member_key(car.owner) == member_key(other.owner)
}

pub fn Wishlist.put_part(edit self, id: PartId, take part: Part) {
  claim fails == any other, listed in old @parts {
    other != id and name_key(listed.name) == name_key(part.name)
  }

  claim if fails { identical(self, old self) } else { @parts.get(id) == part }

  key = name_key(part.name)
  if @parts.any((other, listed) => other != id and name_key(listed.name) == key) {
    fail Refusal.name_taken
  }

  @parts[id] = part
}

// Adds or replaces these parts all at once, so that two can swap names. Where put_part would refuse
// a name, this numbers it.
pub fn Wishlist.put_parts_numbering_clashes(edit self, parts: Map<PartId, Part>) {
  claim identical(self, Wishlist { ..old self, parts: @parts })
  claim every id: PartId {
    if parts.get(id) is some(part) {
      @parts.has(id) and Part { ..@parts[id], name: part.name } == part
    } else {
      @parts.get(id) == (old @parts).get(id)
    }
  }

  others = @parts.filter((id, _) => not parts.has(id))
  in_use = Set.of(others.map((_, part) => name_key(part.name)))

  // Those that clash go last, so that a number never takes a name that another of them wants.
  queue = parts.keys().sorted_by(id => in_use.has(name_key(parts[id].name)))
  named = told_apart(others, in_use, parts, queue)
  @parts = Map.of(@parts.keys() + parts.keys(), id => (id, named[id]))
}

pub fn Wishlist.put_repair(edit self, id: RepairId, take repair: Repair) {
  if not @cars.has(repair.car) { fail Refusal.unknown_car }
  if repair.needs.is_empty() { fail Refusal.no_parts }
  if repair.needs.any((part, _) => not @parts.has(part)) { fail Refusal.unknown_part }
  @repairs[id] = repair
}

pub fn Wishlist.remove_part(edit self, id: PartId) {
  if @repairs.any((_, repair) => repair.needs.has(id)) { fail Refusal.part_in_use }
  @parts.retain((other, _) => other != id)
}

// The car's repairs go with it.
pub fn Wishlist.remove_car(edit self, id: CarId) {
  claim @is_cut_from(old self)

  @remove_all(cars: [id], repairs: [])
}

pub fn Wishlist.remove_repair(edit self, id: RepairId) {
  claim @is_cut_from(old self)

  @remove_all(cars: [], repairs: [id])
}

// Removes these cars with their repairs, and these repairs besides.
pub fn Wishlist.remove_all(edit self, cars: [CarId], repairs: [RepairId]) {
  claim identical(@parts, old @parts)
  claim every id: CarId {
    @cars.get(id) == if cars.has(id) { none } else { (old @cars).get(id) }
  }

  claim every id: RepairId {
    if (old @repairs).get(id) is some(repair) and not repairs.has(id) and not cars.has(repair.car) {
      identical(@repairs.get(id), some(repair))
    } else {
      not @repairs.has(id)
    }
  }

  @repairs.retain((id, repair) => not repairs.has(id) and not cars.has(repair.car))
  @cars.retain((id, _) => not cars.has(id))
}

// Whether this list has the other's parts, and some of its repairs, just as they are there.
pub spec fn Wishlist.is_cut_from(self, whole: Wishlist) -> Bool {
  identical(@parts, whole.parts) and every id, repair in @repairs {
    whole.repairs.has(id) and identical(whole.repairs[id], repair)
  }
}

// Most claims count pieces by `need`, as the code does, so this ties it to what members listed.
pub proof fn need_is_as_listed(list: Wishlist, id: RepairId, part: PartId) {
  claim if list.repairs.has(id) and list.repairs[id].needs.has(part) {
    list.need(id, part) == list.repairs[id].needs[part]
  } else {
    list.need(id, part) == 0
  }
}

pub proof fn fewer_need_less(list: Wishlist, few: [RepairId], many: [RepairId], part: PartId) {
  require few.all_distinct(it => it)
    and every it in few { many.has(it) or list.need(it, part) == 0 }
  claim few.sum(it => list.need(it, part)) <= many.sum(it => list.need(it, part))

  if few.last() is some(last) {
    if many.find(last) is some(at) {
      fewer_need_less(list, few[..few.size - 1], many.without(at), part)
    } else {
      fewer_need_less(list, few[..few.size - 1], many, part)
    }
  }
}
