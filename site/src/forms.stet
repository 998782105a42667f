// The parts that forms are made of.
import text_search
import widgets/combobox
import widgets/dialog
import ../../src/nurseries

// An input and its label. If what's typed is refused, Stet puts the reason after the label, inside
// the div.
pub view Field(label: Str, hint: Str = "", ...input) {
  <div>
    <label>{label} <input .../></label>
    if not hint.is_empty() { <small class="muted">{hint}</small> }
  </div>
}

// A dialog with a heading, for a form.
pub view FormDialog(title: Str, on.close, children: view()) {
  <dialog.Dialog aria-label={title} class="form-dialog" on.close={on.close()}>
    <h2>{title}</h2>
    children()
  </dialog.Dialog>
}

pub view FormButtons(submit: Str, on.cancel) {
  <footer>
    <button type="button" on.click={on.cancel()}>"Cancel"</button>
    <button class="primary">{submit}</button>
  </footer>
}

// A field named nursery_id, in which staff pick a nursery by typing part of its name. It doesn't
// offer those whose ids are in `except`.
pub view NurseryPicker(label: Str, except: List<Text> = []) {
  live nurseries = Server.nurseries.list()
  var typed = ""
  live options = @nurseries.map(all => {
    all
      .filter(it => not except.has(it.id) and text_search.contains(it.details.name, @typed))
      .map(it => combobox.Option { value: it.id, label: it.details.name })
  })

  <div>
    <label>
      {label}
      <combobox.SearchableSelect
        name="nursery_id"
        placeholder="Type part of its name"
        options={@options}
        mode={:auto_highlight}
        no_options="No such nursery. Add it under Nurseries first."
        on.search={@typed = value}
        required
      />
    </label>
  </div>
}
