// Changes a part's name, price or weight, for every repair that takes it.
import ../club
import ../rules/edits { Edit }
import ../rules/wishlist { Grams, Part, PartId, Pieces }
import ../words { Dollars }
import ./frame { FormDialog, NameField, Price, PriceField }

// All of a part but its name, as it's being typed.
pub data PartFigures {
  price: Price? = none,
  grams: Grams? = none,
  pack_size: Pieces? = 1,
  shop: Text = "",
}

pub fn PartFigures.of(part: Part) -> PartFigures {
  PartFigures {
    price: Dollars.units(part.cents),
    grams: part.grams,
    pack_size: part.pack_size,
    shop: part.shop,
  }
}

pub fn PartFigures.part_called(self, name: Str) -> Part? {
  Part {
    name: name.trim(),
    cents: (try @price).units,
    grams: try @grams,
    pack_size: try @pack_size,
    shop: @shop.trim(),
  }
}

pub view PartFields(edit figures: PartFigures) {
  <div class="fields">
    <label>
      "Pieces in a pack" <input required inputmode="numeric" value={edit @figures.pack_size}/>
    </label>
    <PriceField label="Pack price ($)" price={edit @figures.price}/>
    <label>
      "Pack weight (g)" <input required inputmode="numeric" value={edit @figures.grams}/>
    </label>
    <label>"Shop (optional)" <input maxlength="60" value={edit @figures.shop}/></label>
  </div>
  <small class="muted">
    "Leave the sales tax out of the price, since the trip's rate is added to it. Delivery may go in, so that the members share it."
  </small>
}

pub view PartForm(id: PartId, on.close) {
  var was = club.list.parts[id]
  var name = @was.name
  var figures = PartFigures.of(@was)

  // A name that hasn't been changed isn't saved, so another tab may have given it to another part.
  live is_name_taken =
    @name.trim() != @was.name and club.list.part_named(@name) is some(other) and other != id

  fn save() {
    if @is_name_taken { return }
    now = @figures.part_called(@name) else return

    // If another tab has just taken the name, the form stays open and says so.
    club.put_part(id, Edit { was: @was, now }) catch _ { return }
    on.close()
  }

  fn remove() {
    on.close()
    club.remove_part(id)
  }

  <FormDialog
    title="Edit the part"
    remove_label={if club.list.packs_wanted(id) == 0 { "Remove part" } else { none }}
    on.save={save()}
    on.remove={remove()}
    on.close={on.close()}
  >
    <NameField label="Name" text={edit @name}/>
    if @is_name_taken {
      <p class="alert danger" role="alert">"Another part has that name."</p>
    }
    <PartFields figures={edit @figures}/>
  </FormDialog>
}
