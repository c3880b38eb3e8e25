// Adds a member's car, or changes one.
import text_search
import widgets/combobox { Combobox }
import ../club
import ../rules/edits { Edit }
import ../rules/wishlist { Body, Car, CarId, Paint }
import ../views/car_picture { CarPicture }
import ../words { listed }
import ./frame { FormDialog, NameField }

pub view CarForm(id: CarId? = none, on.close) {
  var was = if id is some(known) { club.list.cars[known] } else { blank_car() }
  var car = @was
  live members = club.list.members().filter(member => text_search.contains(member, @car.owner))
  live other_cars =
    club.list.cars_of(@car.owner).filter(other => other != id).map(other => club.list.cars[other])

  fn save() {
    now = Car { ..@car, owner: @car.owner.trim(), model: @car.model.trim() }
    club.put_car(id else CarId(club.new_id()), Edit { was: @was, now })
    on.close()
  }

  <FormDialog
    title={if id is none { "Add a car" } else { "Edit the car" }}
    remove_label={id.map(_ => "Remove car")}
    is_changed={@car != @was}
    on.save={save()}
    on.remove={if id is some(known) { club.remove_car(known) }}
    on.close={on.close()}
  >
    <div class="preview"><CarPicture paint={@car.paint} body={@car.body}/></div>
    // This is above the field, where the list of members can't cover it.
    <small class="slip-note" class.muted={@other_cars.is_empty()} role="status">
      if @other_cars.first() is some(first) {
        <b>"This car will go on {first.owner}'s slip,"</b>
        " with {listed(@other_cars.map(other => "the {other.model}"))}."
        " If it's someone else's, give them a different name."
      } else {
        "Cars that have the same member's name go on one bill."
      }
    </small>
    <div class="fields">
      <label>
        "Member"
        <Combobox
          aria-label="Member"
          required
          pattern=".*\\S.*"
          maxlength="60"
          text={@car.owner}
          options={@members}
          no_options=""
          on.input={@car.owner = value}
          on.pick={@car.owner = value}
        >
          view row(member) { {member} }
        </Combobox>
      </label>
      <NameField label="Year and model" text={edit @car.model}/>
    </div>
    <fieldset class="choices">
      <legend>"Body"</legend>
      for body in Body.all {
        <label>
          <input type="radio" name="body" checked={@car.body == body} on.change={@car.body = body}/>
          {body.name}
        </label>
      }
    </fieldset>
    <fieldset class="choices">
      <legend>"Paint"</legend>
      for paint in Paint.all {
        <input
          type="radio"
          name="paint"
          class="swatch paint-{paint.name}"
          aria-label={paint.name}
          checked={@car.paint == paint}
          on.change={@car.paint = paint}
        />
      }
    </fieldset>
  </FormDialog>
}

// A new car starts in the least used color, which makes its parts easy to spot in the suitcase.
fn blank_car() -> Car {
  paint = Paint.all.min_by(choice => club.list.cars.count((_, car) => car.paint == choice))
  Car { owner: "", model: "", paint: paint else :turquoise, body: :sedan }
}
