// One difference between my order and a copy, with its tick.
import ../rules/differences { Comparison }
import ../rules/merge { Subject, Ticks }
import ../rules/wishlist { Car, CarId, Part, PartId, Repair, RepairId }
import ../words { money, weight }

data Wording { action: Text, notes: List<Text> = [], fields: List<Field> = [] }
data Field { label: Text, mine: Text, theirs: Text }

pub view MergeLine(comparison: Comparison, line: Subject, ticks: Ticks, on.tick: Bool) {
  live state = comparison.state_of(line, ticks)
  live wording = match line {
    :car(id) => car_wording(comparison, id)
    :repair(id) => repair_wording(comparison, id)
    :part(id) => part_wording(comparison.mine.parts[id], comparison.theirs.parts[id])
  }

  <div class="difference">
    <label>
      <input
        type="checkbox"
        checked={@state.is_ticked}
        disabled={@state.is_forced}
        on.change={on.tick(checked)}
      />
      {@wording.action}
    </label>
    for i, note in @wording.notes key i { <small class="muted">{note}</small> }
    for i, field in @wording.fields.filter(it => it.mine != it.theirs) key i {
      <small>
        "{field.label}: "<b>{field.mine}</b>" in mine, "<b>{field.theirs}</b>" in the copy"
      </small>
    }
    match @state {
      :unticked | :ticked => {}
      :comes_with_repair => <small class="follows">"It comes with its ticked repair."</small>
      :goes_with_car | :goes_unless_ticked => <small class="follows">
        "It's removed with its car."
      </small>
    }
  </div>
}

fn car_wording(comparison: Comparison, id: CarId) -> Wording {
  theirs = comparison.theirs.cars.get(id) else return Wording {
    action: "Remove the {comparison.mine.cars[id].model}",
    notes: ["The copy lacks this car."],
  }

  mine = comparison.mine.cars.get(id) else return Wording {
    action: "Add the {theirs.model}",
    notes: ["{theirs.paint.name} {theirs.body.name}"],
  }

  Wording {
    action: "Change the {mine.model}",
    fields: [
      Field { label: "Member", mine: mine.owner, theirs: theirs.owner },
      Field { label: "Year and model", mine: mine.model, theirs: theirs.model },
      Field { label: "Body", mine: mine.body.name, theirs: theirs.body.name },
      Field { label: "Paint", mine: mine.paint.name, theirs: theirs.paint.name },
    ],
  }
}

fn repair_wording(comparison: Comparison, id: RepairId) -> Wording {
  theirs = comparison.theirs.repairs.get(id) else {
    lacking = comparison.mine.repairs[id]
    return Wording {
      action: "Remove “{lacking.title}”",
      notes: ["The copy lacks this repair of the {car_for(comparison, lacking).model}."],
    }
  }

  car = car_for(comparison, theirs)
  new_parts = comparison.brought_by(id).filter_map(thing => {
    if thing is :part(part) { some(new_part_note(comparison.theirs.parts[part])) } else { none }
  })

  mine = comparison.mine.repairs.get(id) else {
    needs = theirs.needs.map((part, pieces) => "{pieces} × {part_name(comparison, part)}")
    summary = "{car.model} · {theirs.urgency.label} · {needs.join(", ")}"
    return Wording { action: "Add “{theirs.title}”", notes: [summary] + new_parts[..] }
  }

  var fields: List<Field> = [
    Field { label: "Title", mine: mine.title, theirs: theirs.title },
    Field { label: "Urgency", mine: mine.urgency.label, theirs: theirs.urgency.label },
  ]
  my_car = car_for(comparison, mine)
  if mine.car != theirs.car {
    fields.push(Field {
      label: "Car",
      mine: "{my_car.owner}'s {my_car.model}",
      theirs: "another car, {car.owner}'s {car.model},",
    })
  }

  for part in Set.of(mine.needs.keys() + theirs.needs.keys()) {
    label = part_name(comparison, part)
    fields.push(Field { label, mine: pieces_of(mine, part), theirs: pieces_of(theirs, part) })
  }

  Wording { action: "Change “{mine.title}”", notes: [my_car.model] + new_parts[..], fields }
}

fn part_wording(mine: Part, theirs: Part) -> Wording {
  Wording {
    action: "Change {mine.name}",
    fields: [
      Field { label: "Name", mine: mine.name, theirs: theirs.name },
      Field { label: "Pack price", mine: money(mine.cents), theirs: money(theirs.cents) },
      Field { label: "Pack weight", mine: weight(mine.grams), theirs: weight(theirs.grams) },
      Field { label: "Pieces in a pack", mine: "{mine.pack_size}", theirs: "{theirs.pack_size}" },
      Field { label: "Shop", mine: shop_of(mine), theirs: shop_of(theirs) },
    ],
  }
}

// What I have goes by my name for it.
fn car_for(comparison: Comparison, repair: Repair) -> Car {
  comparison.mine.cars.get(repair.car) else comparison.theirs.cars[repair.car]
}

fn part_name(comparison: Comparison, id: PartId) -> Text {
  (comparison.mine.parts.get(id) else comparison.theirs.parts[id]).name
}

fn new_part_note(part: Part) -> Text {
  "{part.name} is a new part, at {money(part.cents)} and {weight(part.grams)} for {words.packs(1, part.pack_size)}."
}

fn pieces_of(repair: Repair, part: PartId) -> Text {
  repair.needs.get(part).map(pieces => "{pieces}") else "none"
}

fn shop_of(part: Part) -> Text {
  if part.shop.is_empty() { "none" } else { "“{part.shop}”" }
}
