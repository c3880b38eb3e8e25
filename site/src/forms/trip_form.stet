// Who's flying, and the limits on weight and money.
import ../rules/edits { Edit }
import ../rules/order { Trip }
import ./frame { Dollars, FormDialog, NameField, Price, PriceField }

type Kilos = Decimal(3)
type Weight = Kilos where 0 <= it <= 1000, "Enter from 0 to 1,000 kg."

pub view TripForm(title: Str, trip: Trip, on.save: Edit<Trip>, on.close) {
  var was = trip
  var name = trip.club
  var traveler = trip.traveler
  var max_weight: Weight? = Kilos.units(trip.max_grams)
  var case_weight: Weight? = Kilos.units(trip.case_grams)
  var budget: Price? = Dollars.units(trip.budget)
  var fee: Price? = Dollars.units(trip.fee)
  var problem: Text? = none

  fn save() {
    (some(most), some(empty), some(money), some(charge)) =
      (@max_weight, @case_weight, @budget, @fee) else return
    if empty >= most {
      @problem = "The weight limit has to be more than the empty case weighs."
    } else if charge > money {
      @problem = "The budget has to cover the baggage fee."
    } else {
      now = Trip {
        club: @name.trim(),
        traveler: @traveler.trim(),
        max_grams: most.units,
        case_grams: empty.units,
        budget: money.units,
        fee: charge.units,
      }

      on.save(Edit { was: @was, now })
      on.close()
    }
  }

  <FormDialog title={title} on.save={save()} on.close={on.close()}>
    <div class="fields">
      <NameField label="Club" text={edit @name}/>
      <NameField label="Who's flying" text={edit @traveler}/>
    </div>
    <div class="fields">
      <label>
        "Weight limit (kg)" <input required inputmode="decimal" value={edit @max_weight}/>
      </label>
      <label>
        "Empty case (kg)" <input required inputmode="decimal" value={edit @case_weight}/>
      </label>
    </div>
    <div class="fields">
      <PriceField label="Budget ($)" price={edit @budget}/>
      <PriceField label="Baggage fee ($)" price={edit @fee}/>
    </div>
    <small class="muted">
      "The case counts toward the weight limit, and the fee toward the budget."
    </small>
    if @problem is some(message) { <p class="alert danger" role="alert">{message}</p> }
  </FormDialog>
}
