// The dialog and the fields that every form shares.
import router
import widgets/dialog
import ../words { Dollars }

pub type Price = Dollars where 0 <= it <= 100_000, "Enter from $0 to $100,000."

// A click outside doesn't close it, and Escape and a reload ask first, so that a slip of the hand
// can't lose a half-filled form. It hears typing by itself. A form that can also be changed in
// other ways, such as by a pick from a list, has to pass `is_changed`.
pub view FormDialog(
  title: Str,
  remove_label: Str? = none,
  is_changed: Bool = false,
  save_label: Str = "Save",
  can_save: Bool = true,
  on.save,
  on.remove,
  on.close,
  children: view(),
) {
  var has_input = false
  var is_asking = false
  live is_begun = @has_input or is_changed

  task keep_entries {
    run while @is_begun

    await router.ask_before_leaving("Leave without saving this form?")
  }

  <dialog.AlertDialog
    class="editor"
    aria-label={title}
    on.close={if @is_begun { @is_asking = true } else { on.close() }}
  >
    <form on.input={@has_input = true} on.submit={on.save()}>
      <h2>{title}</h2>
      children()
      <footer>
        if remove_label is some(label) {
          <button type="button" class="ghost danger remove" on.click={on.remove()}>{label}</button>
        }
        <button type="button" on.click={on.close()}>"Cancel"</button>
        <button class="primary" disabled={not can_save}>{save_label}</button>
      </footer>
    </form>
  </dialog.AlertDialog>
  if @is_asking {
    <AskToDiscard on.discard={on.close()} on.keep={@is_asking = false}/>
  }
}

// This isn't dialog.confirm, for two reasons. Chromium passes an Escape that isn't prevented to
// both dialogs, which asks again. And a click's handler would clear a field that isn't a number
// yet, which a submit doesn't.
view AskToDiscard(on.discard, on.keep) {
  <dialog.AlertDialog
    aria-label="Discard what you've entered?"
    on.keydown.escape.prevent={on.keep()}
    on.close={on.keep()}
  >
    <form on.submit={on.keep()}>
      <h2>"Discard what you've entered?"</h2>
      <footer>
        <button autofocus>"Keep editing"</button>
        <button type="button" class="danger" on.click={on.discard()}>"Discard"</button>
      </footer>
    </form>
  </dialog.AlertDialog>
}

pub view NameField(label: Str, edit text: Text, ...input) {
  <label>
    {label} <input
      required
      pattern=".*\\S.*"
      maxlength="60"
      autocomplete="off"
      value={edit @text}
      ...
    />
  </label>
}

pub view PriceField(label: Str, edit price: Price?) {
  <label>{label} <input required inputmode="decimal" value={edit @price}/></label>
}
