// Generated pairs of orders, and helpers that the tests of a merge and of its lines share.
import random
import ./differences { Comparison, compare }
import ./fixtures { car_owned_by, random_order, repair_of }
import ./merge { Subject, Ticks }
import ./order { Order }
import ./wishlist { Car, CarId, Part, PartId, Repair, RepairId, Wishlist }

// With so few names and ids, twins, clashes and swaps are common.
const names: List<Text> = ["Part 0", "PART 0", "Part 1", "Part 0 (2)", "Car", "CAR", "Repair"]
const owners: List<Text> = ["Member 0", "MEMBER 0", "Member 1", "Eva", "EVA"]

// The list after some edits. What they add has ids from `first_id` up.
fn scrambled(take list: Wishlist, edit rng: random.Rng, first_id: Int) -> Wishlist {
  for _ in 0..rng.below(16) {
    id = rng.below(4) + if rng.below(2) == 0 { first_id } else { 0 }
    name = names[rng.below(names.size)]
    (cars, parts) = (list.cars.keys(), list.parts.keys())
    match rng.below(10) {
      0 | 1 => {
        list.put_car(CarId(id), Car { ..car_owned_by(owners[rng.below(owners.size)]), model: name })
      }
      2 | 3 | 4 => {
        part = Part { name, pack_size: 1 + rng.below(8), cents: rng.below(2), grams: 1 }
        list.put_part(PartId(id), part) catch _ {}
      }
      5 => list.remove_car(CarId(id))
      6 => list.remove_repair(RepairId(id))
      else => if not cars.is_empty() {
        needs: List<(PartId, wishlist.Pieces)> = [(parts[rng.below(parts.size)], 1 + rng.below(2))]
        repair = repair_of(cars[rng.below(cars.size)], :soon, needs)
        list.put_repair(RepairId(id), Repair { ..repair, title: name })
      }
    }
  }

  list
}

// My order and a copy, which have grown apart from one order, and some of the lines between them.
pub fn drawn_merge(seed: u32) -> (Order, Wishlist, Ticks) {
  var rng = random.new(seed), mine = random_order(seed, 4, part_count: 3)
  theirs = scrambled(mine.wishlist, edit rng, 100)
  mine.revise(scrambled(mine.wishlist, edit rng, 200))
  mine.pack_for(mine.waiting().filter(_ => rng.below(2) == 0))
  (mine, theirs, Set.of(all_lines(compare(mine.wishlist, theirs)).filter(_ => rng.below(2) == 0)))
}

pub fn all_lines(comparison: Comparison) -> List<Subject> {
  comparison.groups().flat_map(group => group.lines) + comparison.part_lines()
}

// Whether other ticks bring this car or remove this repair.
pub fn follows(comparison: Comparison, line: Subject, ticks: Ticks) -> Bool {
  comparison.state_of(line, ticks) is not :ticked | :unticked
}
