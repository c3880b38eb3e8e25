// Lists a repair and the parts that it takes. Choosing a part that another car has listed is what
// lets the two share a pack.
import icons { Icon }
import text_search
import widgets/combobox { Combobox }
import ../club
import ../rules/edits { Edit }
import ../rules/wishlist { CarId, Refusal, Repair, RepairId, Urgency }
import ../words { money, weight }
import ./frame { FormDialog, NameField }
import ./part_form { PartFields }
import ./repair_lines { Choice, Line, Mistake, Wanted, lines_of, wanted_by }

pub view RepairForm(car: CarId, id: RepairId? = none, on.close) {
  var was = if id is some(known) { club.list.repairs[known] } else { blank_repair(car) }
  var title = @was.title
  var urgency = @was.urgency
  var lines_were = lines_of(@was, club.list)
  var lines = @lines_were
  var lines_made = @lines_were.size
  var problem: Text? = none

  fn save() {
    Wanted { needs, new_parts } = wanted_by(@lines, club.list) catch mistake {
      @problem = mistake_message(mistake)
      return
    }

    now = Repair { car, title: @title.trim(), urgency: @urgency, needs }
    club.put_repair(
      id else RepairId(club.new_id()),
      Edit { was: @was, now },
      new_parts,
    ) catch refusal {
      @problem = refusal_message(refusal)
      return
    }

    on.close()
  }

  fn add_line() {
    Window.focus("part-{@lines_made}")
    @lines.push(Line { serial: @lines_made })
    @lines_made += 1
  }

  <FormDialog
    title="A repair for the {club.list.cars[car].model}"
    remove_label={id.map(_ => "Remove repair")}
    is_changed={@lines != @lines_were}
    on.save={save()}
    on.remove={if id is some(known) { club.remove_repair(known) }}
    on.close={on.close()}
  >
    <NameField label="What needs doing" text={edit @title}/>
    <fieldset class="choices">
      <legend>"How urgent is it?"</legend>
      for choice in Urgency.all {
        <label>
          <input
            type="radio"
            name="urgency"
            checked={@urgency == choice}
            on.change={@urgency = choice}
          />
          {choice.label}
        </label>
      }
    </fieldset>
    for i, line in @lines {
      // allow(old-index): the number is only shown, and a line is removed by its serial.
      <LineFields
        line={edit @lines[i]}
        number={i + 1}
        on.remove={@lines.retain(it => it.serial != line.serial)}
      />
    }
    <button type="button" class="another" on.click={add_line()}>
      <Icon name={icons.plus}/>"Add a part"
    </button>
    if @problem is some(message) { <p class="alert danger" role="alert">{message}</p> }
  </FormDialog>
}

view LineFields(edit line: Line, number: Int, on.remove) {
  live choice = @line.choice.up_to_date(club.list)
  live text = @choice.text()
  live options = club.list.parts
    .map((_, part) => part.name)
    .filter(name => text_search.contains(name, @text))
    .sorted()

  fn choose(name: Text) { @line.choice = Choice.named(name, club.list) }

  <div class="line" role="group" aria-label="Line {number}">
    <div class="choice">
      <label>
        "Part {number}"
        <Combobox
          id="part-{@line.serial}"
          aria-label="Part {number}"
          maxlength="60"
          placeholder="Pick one, or name a new one"
          text={@text}
          options={@options}
          no_options=""
          on.input={choose(value)}
          on.pick={choose(value)}
        >
          view row(name) { {name} }
        </Combobox>
      </label>
      <label>
        "Pieces"
        <input
          required
          inputmode="numeric"
          aria-label="Pieces of part {number}"
          value={edit @line.pieces}
        />
      </label>
      <button
        type="button"
        class="ghost icon"
        aria-label="Remove part {number}"
        on.click={on.remove()}
      >
        <Icon name={icons.x}/>
      </button>
    </div>
    if @choice is :listed(id, _) {
      <small class="muted">
        if club.list.parts.get(id) is some(part) {
          "Already listed at {money(part.cents)} and {weight(part.grams)} for {words.packs(1, part.pack_size)}."
        } else {
          "Another tab has removed this part. To list it again, retype its name."
        }
      </small>
    } else if not @text.is_blank() {
      <PartFields figures={edit @line.figures}/>
    }
  </div>
}

fn blank_repair(car: CarId) -> Repair { Repair { car, title: "", urgency: :soon, needs: Map() } }

table mistake_message(mistake: Mistake) -> Text {
  :no_parts           => "List at least one part."
  :listed_twice(name) => "“{name}” is listed twice."
  :unfinished(name)   => "Fill in the numbers for “{name}”."
}

// The lines have passed their checks, so only another tab's change can get a save refused.
table refusal_message(refusal: Refusal) -> Text {
  :name_taken => "Another tab has just listed one of these parts. Check it, and save again."
  else        => "Another tab has removed this car, or one of these parts."
}
