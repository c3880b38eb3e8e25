// Who's flying, and the limits on weight and money, and the rate of sales tax.
import ../rules/edits { Edit }
import ../rules/order { Trip }
import ../rules/tax { TaxRate }
import ../words { Dollars, Kilos, Percent }
import ./frame { FormDialog, NameField, Price, PriceField }

type Weight = Kilos where 0 <= it <= 1000, "Enter from 0 to 1,000 kg."

// The field is tied to text. Tied to a number, it would refuse "six" without giving the range, and
// a Spanish browser would refuse 8.875, which could be thousands there. No rate is in thousands.
fn read_rate(typed: Str) -> TaxRate? {
  percent = try Percent.read(typed.trim().replace(",", "."))
  TaxRate.of(percent.units)
}

// A save may be refused, so it's for `on.save` to close the form.
pub view TripForm(title: Str, trip: Trip, on.save: Edit<Trip>, on.close, children: view()) {
  var was = trip
  var name = trip.club
  var traveler = trip.traveler
  var max_weight: Weight? = Kilos.units(trip.max_grams)
  var case_weight: Weight? = Kilos.units(trip.case_grams)
  var budget: Price? = Dollars.units(trip.budget)
  var fee: Price? = Dollars.units(trip.fee)
  var rate = words.percent(trip.tax_rate)
  var problem: Text? = none

  fn save() {
    (some(most), some(empty), some(money), some(charge)) =
      (@max_weight, @case_weight, @budget, @fee) else return
    tax_rate = read_rate(@rate) else {
      @problem = "Enter a sales tax from 0 to 25%, with up to three decimals."
      return
    }

    if empty >= most {
      @problem = "The weight limit has to be more than the empty case weighs."
    } else if charge > money {
      @problem = "The budget has to cover the baggage fee."
    } else {
      now = Trip {
        club: @name.trim(),
        traveler: @traveler.trim(),
        max_grams: most.units,
        case_grams: empty.units,
        budget: money.units,
        fee: charge.units,
        tax_rate,
      }

      @problem = none
      on.save(Edit { was: @was, now })
    }
  }

  <FormDialog title={title} on.save={save()} on.close={on.close()}>
    // This comes first, so that a phone shows it without scrolling.
    children()
    <div class="fields">
      <NameField label="Club" text={edit @name}/>
      <NameField label="Who's flying" text={edit @traveler}/>
    </div>
    <div class="fields">
      <label>
        "Weight limit (kg)" <input required inputmode="decimal" value={edit @max_weight}/>
      </label>
      <label>
        "Empty case (kg)" <input required inputmode="decimal" value={edit @case_weight}/>
      </label>
    </div>
    <div class="fields">
      <PriceField label="Budget ($)" price={edit @budget}/>
      <PriceField label="Baggage fee ($)" price={edit @fee}/>
      <label>"Sales tax (%)" <input inputmode="decimal" value={edit @rate}/></label>
    </div>
    <small class="muted">
      "The sales tax rate is added to every price, so correct any price that already includes tax. "
      "The case counts toward the weight limit, and the fee and the tax toward the budget."
    </small>
    if @problem is some(message) { <p class="alert danger" role="alert">{message}</p> }
  </FormDialog>
}
