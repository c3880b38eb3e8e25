// Lists a repair and the parts that it takes. Choosing a part that another car has listed is what
// lets the two share a pack.
import icons { Icon }
import text_search
import widgets/combobox { Combobox }
import ../club
import ../rules/edits { Edit }
import ../rules/wishlist { CarId, Part, PartId, Pieces, Repair, RepairId, Urgency, is_same_name }
import ../words { money, weight }
import ./frame { FormDialog, NameField }
import ./part_form { PartDraft, PartFields }

// `listed` is the part that the line opened with, or that was last picked or named in it. Another
// tab may rename that part, and even give its name to another.
data Line {
  key id: Int,
  listed: PartId? = none,
  part: PartDraft = PartDraft {},
  pieces: Pieces? = 1,
}

data Problem { message: Text }

// A name that was new as it was typed may have been listed by another tab since.
fn part_of(line: Line) -> PartId? {
  if line.listed is none { club.list.part_named(line.part.name) } else { line.listed }
}

// The name as it was typed, unless the part now has another.
fn name_of(line: Line) -> Text {
  typed = line.part.name
  part = club.list.parts.get(line.listed else return typed) else return typed
  if is_same_name(part.name, typed) { typed } else { part.name }
}

pub view RepairForm(car: CarId, id: RepairId? = none, on.close) {
  var was = if id is some(known) { club.list.repairs[known] } else { blank_repair(car) }
  var title = @was.title
  var urgency = @was.urgency
  var lines_were = first_lines(@was)
  var lines = @lines_were
  var problem: Text? = none

  fn save() {
    save_repair(
      id,
      @was,
      Repair { car, title: @title.trim(), urgency: @urgency, needs: Map() },
      @lines,
    ) catch e {
      @problem = e.message
      return
    }

    on.close()
  }

  fn add_line() {
    line = Line { id: club.new_id() }
    Window.focus("part-{line.id}")
    @lines.push(line)
  }

  <FormDialog
    title="A repair for the {club.list.cars[car].model}"
    remove_label={id.map(_ => "Remove repair")}
    is_changed={@lines != @lines_were}
    on.save={save()}
    on.remove={if id is some(known) { club.remove_repair(known) }}
    on.close={on.close()}
  >
    <NameField label="What needs doing" text={edit @title}/>
    <fieldset class="choices">
      <legend>"How urgent is it?"</legend>
      for choice in Urgency.all {
        <label>
          <input
            type="radio"
            name="urgency"
            checked={@urgency == choice}
            on.change={@urgency = choice}
          />
          {choice.label}
        </label>
      }
    </fieldset>
    for i, line in @lines {
      // allow(old-index): the number is only shown, and a line is removed by its id.
      <LineFields
        line={edit @lines[i]}
        number={i + 1}
        on.remove={@lines.retain(it => it.id != line.id)}
      />
    }
    <button type="button" class="another" on.click={add_line()}>
      <Icon name={icons.plus}/>"Add a part"
    </button>
    if @problem is some(message) { <p class="alert danger" role="alert">{message}</p> }
  </FormDialog>
}

view LineFields(edit line: Line, number: Int, on.remove) {
  live text = name_of(@line)
  live known = part_of(@line)
  live options = club.list.parts
    .map((_, part) => part.name)
    .filter(name => text_search.contains(name, @text))
    .sorted()

  fn choose(name: Text) {
    @line.listed = club.list.part_named(name)
    @line.part.name = name
  }

  <div class="line" role="group" aria-label="Line {number}">
    <div class="choice">
      <label>
        "Part {number}"
        <Combobox
          id="part-{@line.id}"
          aria-label="Part {number}"
          maxlength="60"
          placeholder="Pick one, or name a new one"
          text={@text}
          options={@options}
          no_options=""
          on.input={choose(value)}
          on.pick={choose(value)}
        >
          view row(name) { {name} }
        </Combobox>
      </label>
      <label>
        "Pieces"
        <input
          required
          inputmode="numeric"
          aria-label="Pieces of part {number}"
          value={edit @line.pieces}
        />
      </label>
      <button
        type="button"
        class="ghost icon"
        aria-label="Remove part {number}"
        on.click={on.remove()}
      >
        <Icon name={icons.x}/>
      </button>
    </div>
    if @known is some(id) {
      <small class="muted">
        if club.list.parts.get(id) is some(part) {
          "Already listed at {money(part.cents)} and {weight(part.grams)} for {words.packs(1, part.pack_size)}."
        } else {
          "Another tab has removed this part. To list it again, retype its name."
        }
      </small>
    } else if not @line.part.name.is_blank() {
      <PartFields draft={edit @line.part}/>
    }
  </div>
}

fn blank_repair(car: CarId) -> Repair { Repair { car, title: "", urgency: :soon, needs: Map() } }

fn first_lines(repair: Repair) -> List<Line> {
  if repair.needs.is_empty() { return [Line { id: 0 }] }
  repair.needs.map((part, pieces) => Line {
    id: Int(part),
    listed: part,
    part: PartDraft { name: club.list.parts[part].name },
    pieces,
  })
}

// Saves the repair with the needs that the lines give, and lists any parts that are new.
fn save_repair(id: RepairId?, was: Repair, take repair: Repair, lines: [Line]) {
  filled = lines.filter(line => line.listed is not none or not line.part.name.is_blank())
  if filled.is_empty() { fail Problem { message: "List at least one part." } }

  var new_parts = Map<PartId, Part>()
  for line in filled {
    (name, known) = (Text(name_of(line).trim()), part_of(line))
    if filled.count(other => is_same_name(name_of(other), name) and part_of(other) == known) > 1 {
      fail Problem { message: "“{name}” is listed twice." }
    }

    unfinished = Problem { message: "Fill in the numbers for “{name}”." }
    part = known else PartId(club.new_id())
    if known is none { new_parts[part] = line.part.finished() else fail unfinished }
    repair.needs[part] = line.pieces else fail unfinished
  }

  club.put_repair(
    id else RepairId(club.new_id()),
    Edit { was, now: repair },
    new_parts,
  ) catch refusal {
    if refusal == :name_taken {
      fail Problem {
        message: "Another tab has just listed one of these parts. Check it, and save again.",
      }
    }

    fail Problem { message: "Another tab has removed this car, or one of these parts." }
  }
}
