// Parts that several forms share.
import widgets/dialog
import ./layout { Field }

// A dialog that holds one form, whose last child should be a `FormButtons`.
pub view FormDialog(title: Str, on.close, children: view()) {
  <dialog.Dialog aria-label={title} class="form-dialog" on.close={on.close()}>
    <h2>{title}</h2>
    children()
  </dialog.Dialog>
}

pub view FormButtons(submit: Str, on.cancel) {
  <footer>
    <button type="button" on.click={on.cancel()}>"Cancel"</button>
    <button class="primary">{submit}</button>
  </footer>
}

pub view NumberField(label: Str, ...input) {
  <div><label>{label} <input inputmode="numeric" autocomplete="off" required .../></label></div>
}

pub view WhyField() {
  <div><label>"Why" <textarea name="why" required></textarea></label></div>
}

// The date starts empty, since a wrong one that's later than the line's other tests hides them.
pub view TestFields() {
  <div class="field-row">
    <NumberField label="Seeds sown" name="sown"/>
    <NumberField label="Seeds sprouted" name="sprouted"/>
    <Field label="Tested on" name="tested_on" type="date" required/>
  </div>
}
