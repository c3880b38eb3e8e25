// What the ticks would do to the order.
import ../rules/bill
import ../rules/matching { Aligned }
import ../rules/merge { Ticks }
import ../rules/order { Order }
import ../rules/outlook
import ../rules/totals
import ../words { money, weight }

pub view MergeResult(before: Order, after: Order, theirs: Aligned, ticks: Ticks) {
  live grams = totals.grams(after)
  live spent = totals.spent(after)
  live gained = outlook.gained(before, after)
  live lost = outlook.gained(after, before)
  live bill_before = bill.portions(before)
  live changes = outlook.portion_changes(@bill_before, bill.portions(after))
  live numbered = theirs.parts.filter((id, part) => {
    is_taken = ticks.has(:part(id)) or not before.wishlist.parts.has(id)
    is_taken and after.wishlist.parts.get(id) is some(listed) and listed.name != part.name
  })

  <div class="result" role="status">
    <h3>"After the merge"</h3>
    <p>
      <b>
        "{after.complete.size} of {after.wishlist.repairs.size.with_noun("repair", "repairs")} complete, "
        <span class="figures">"{weight(@grams)}, {money(@spent)}"</span>
      </b>
    </p>
    if not @gained.is_empty() {
      <p>"Would be complete: {words.repairs(after.wishlist, @gained)}."</p>
    }
    if not @lost.is_empty() {
      <p class="danger">"Would stop being complete: {words.repairs(before.wishlist, @lost)}."</p>
    }
    if @grams > after.trip.max_grams {
      <p class="alert danger">
        "That's {weight(@grams - after.trip.max_grams)} over the weight limit of {weight(after.trip.max_grams)}."
      </p>
    }
    if @spent > after.trip.budget {
      <p class="alert danger">
        "That's {money(@spent - after.trip.budget)} over the budget of {money(after.trip.budget)}."
      </p>
    }
    for id, part in @numbered key id {
      <p>
        "The copy's {part.name} would be listed as {after.wishlist.parts[id].name}, since another part has that name."
      </p>
    }
    if @changes.is_empty() {
      <p>"No portion would change."</p>
    } else {
      <ul aria-label="Portions that change">
        for change in @changes {
          <li>
            <span>"{change.member} "</span>
            <span>"from {money(change.from)} to "<b>{money(change.to)}</b></span>
          </li>
        }
      </ul>
    }
  </div>
}
