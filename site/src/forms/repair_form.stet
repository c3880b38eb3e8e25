// Lists a repair and the parts that it takes. Choosing a part that another car has listed is what
// lets the two share a pack.
import icons { Icon }
import text_search
import widgets/combobox { Combobox }
import ../club
import ../rules/edits { Edit }
import ../rules/wishlist { CarId, Part, PartId, Pieces, Repair, RepairId, Urgency, is_same_name }
import ../words { money, weight }
import ./frame { FormDialog, NameField }
import ./part_form { PartDraft, PartFields }

data Line { key id: Int, part: PartDraft = PartDraft {}, pieces: Pieces? = 1 }
data Problem { message: Text }

pub view RepairForm(car: CarId, id: RepairId? = none, on.close) {
  var was = if id is some(known) { club.list.repairs[known] } else { blank_repair(car) }
  var title = @was.title
  var urgency = @was.urgency
  var lines_were = first_lines(@was)
  var lines = @lines_were
  var problem: Text? = none

  fn save() {
    save_repair(
      id,
      @was,
      Repair { car, title: @title.trim(), urgency: @urgency, needs: Map() },
      @lines,
    ) catch e {
      @problem = e.message
      return
    }

    on.close()
  }

  fn add_line() {
    line = Line { id: club.new_id() }
    Window.focus("part-{line.id}")
    @lines.push(line)
  }

  <FormDialog
    title="A repair for the {club.list.cars[car].model}"
    remove_label={id.map(_ => "Remove repair")}
    is_changed={@lines != @lines_were}
    on.save={save()}
    on.remove={if id is some(known) { club.remove_repair(known) }}
    on.close={on.close()}
  >
    <NameField label="What needs doing" text={edit @title}/>
    <fieldset class="choices">
      <legend>"How urgent is it?"</legend>
      for choice in Urgency.all {
        <label>
          <input
            type="radio"
            name="urgency"
            checked={@urgency == choice}
            on.change={@urgency = choice}
          />
          {choice.label}
        </label>
      }
    </fieldset>
    for i, line in @lines {
      // allow(old-index): the number is only shown, and a line is removed by its id.
      <LineFields
        line={edit @lines[i]}
        number={i + 1}
        on.remove={@lines.retain(it => it.id != line.id)}
      />
    }
    <button type="button" class="another" on.click={add_line()}>
      <Icon name={icons.plus}/>"Add a part"
    </button>
    if @problem is some(message) { <p class="alert danger" role="alert">{message}</p> }
  </FormDialog>
}

view LineFields(edit line: Line, number: Int, on.remove) {
  live known = club.list.part_named(@line.part.name).map(id => club.list.parts[id])
  live options = club.list.parts
    .map((_, part) => part.name)
    .filter(name => text_search.contains(name, @line.part.name))
    .sorted()

  <div class="line" role="group" aria-label="Line {number}">
    <div class="choice">
      <label>
        "Part {number}"
        <Combobox
          id="part-{@line.id}"
          aria-label="Part {number}"
          maxlength="60"
          placeholder="Pick one, or name a new one"
          text={@line.part.name}
          options={@options}
          no_options=""
          on.input={@line.part.name = value}
          on.pick={@line.part.name = value}
        >
          view row(name) { {name} }
        </Combobox>
      </label>
      <label>
        "Pieces"
        <input
          required
          inputmode="numeric"
          aria-label="Pieces of part {number}"
          value={edit @line.pieces}
        />
      </label>
      <button
        type="button"
        class="ghost icon"
        aria-label="Remove part {number}"
        on.click={on.remove()}
      >
        <Icon name={icons.x}/>
      </button>
    </div>
    if @known is some(part) {
      <small class="muted">
        "Already listed at {money(part.cents)} and {weight(part.grams)} for {words.packs(1, part.pack_size)}."
      </small>
    } else if not @line.part.name.is_blank() {
      <PartFields draft={edit @line.part}/>
    }
  </div>
}

fn blank_repair(car: CarId) -> Repair { Repair { car, title: "", urgency: :soon, needs: Map() } }

fn first_lines(repair: Repair) -> List<Line> {
  if repair.needs.is_empty() { return [Line { id: 0 }] }
  repair.needs.map((part, pieces) => Line {
    id: Int(part),
    part: PartDraft { name: club.list.parts[part].name },
    pieces,
  })
}

// Saves the repair with the needs that the lines give, and lists any parts that are new.
fn save_repair(id: RepairId?, was: Repair, take repair: Repair, lines: [Line]) {
  filled = lines.filter(line => not line.part.name.is_blank())
  if filled.is_empty() { fail Problem { message: "List at least one part." } }

  var new_parts = Map<PartId, Part>()
  for line in filled {
    name = line.part.name.trim()
    if filled.count(other => is_same_name(other.part.name, name)) > 1 {
      fail Problem { message: "“{name}” is listed twice." }
    }

    unfinished = Problem { message: "Fill in the numbers for “{name}”." }
    known = club.list.part_named(name)
    part = known else PartId(club.new_id())
    if known is none { new_parts[part] = line.part.finished() else fail unfinished }
    repair.needs[part] = line.pieces else fail unfinished
  }

  club.put_repair(
    id else RepairId(club.new_id()),
    Edit { was, now: repair },
    new_parts,
  ) catch refusal {
    if refusal == :name_taken {
      fail Problem {
        message: "Another tab has just listed one of these parts. Check it, and save again.",
      }
    }

    fail Problem { message: "Another tab has removed this car, or one of these parts." }
  }
}
