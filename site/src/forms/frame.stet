// The dialog and the fields that every form shares.
import router
import widgets/dialog

pub type Dollars = Decimal(2)
pub type Price = Dollars where 0 <= it <= 100_000, "Enter from $0 to $100,000."

// A click outside doesn't close it, and a reload asks first, so that a slip of the hand can't lose
// a half-filled form.
pub view FormDialog(
  title: Str,
  remove_label: Str? = none,
  on.save,
  on.remove,
  on.close,
  children: view(),
) {
  var is_begun = false

  task keep_entries {
    run while @is_begun

    await router.ask_before_leaving("Leave without saving this form?")
  }

  <dialog.AlertDialog class="editor" aria-label={title} on.close={on.close()}>
    <form on.input={@is_begun = true} on.submit={on.save()}>
      <h2>{title}</h2>
      children()
      <footer>
        if remove_label is some(label) {
          <button type="button" class="ghost danger remove" on.click={on.remove()}>{label}</button>
        }
        <button type="button" on.click={on.close()}>"Cancel"</button>
        <button class="primary">"Save"</button>
      </footer>
    </form>
  </dialog.AlertDialog>
}

pub view NameField(label: Str, edit text: Text, ...input) {
  <label>
    {label} <input
      required
      pattern=".*\\S.*"
      maxlength="60"
      autocomplete="off"
      value={edit @text}
      ...
    />
  </label>
}

pub view PriceField(label: Str, edit price: Price?) {
  <label>{label} <input required inputmode="decimal" value={edit @price}/></label>
}
