// The parts that forms are made of.
import text_search
import widgets/combobox
import widgets/dialog
import ../../share/spelling { as_read }
import ../../src/nurseries { NurserySummary }

// An input and its label. If what's typed is refused, Stet puts the reason after the label, inside
// the div.
pub view Field(label: Str, hint: Str = "", ...input) {
  <div>
    <label>{label} <input .../></label>
    if not hint.is_empty() { <small class="muted">{hint}</small> }
  </div>
}

// A dialog with a heading, for a form.
pub view FormDialog(title: Str, on.close, children: view()) {
  <dialog.Dialog aria-label={title} class="form-dialog" on.close={on.close()}>
    <h2>{title}</h2>
    children()
  </dialog.Dialog>
}

pub view FormButtons(submit: Str, on.cancel) {
  <footer>
    <button type="button" on.click={on.cancel()}>"Cancel"</button>
    <button class="primary">{submit}</button>
  </footer>
}

// A field named nursery_id, in which staff pick a nursery by typing part of its name. It doesn't
// offer those whose ids are in `served`, which already have the batch that's being recorded.
pub view NurseryPicker(label: Str, served: List<Text> = []) {
  live nurseries = Server.nurseries.list()
  var typed = ""
  live wanted = as_read(@typed)
  live matches = @nurseries.map(all => {
    all.filter(it => text_search.contains(as_read(it.details.name), @wanted))
  })

  live options = @matches.map(found => {
    found
      .filter(it => not served.has(it.id))
      .map(it => combobox.Option { value: it.id, label: it.details.name })
  })

  <div>
    <label>
      {label}
      <combobox.SearchableSelect
        name="nursery_id"
        placeholder="Type part of its name"
        options={@options}
        mode={:auto_highlight}
        no_options={why_none_is_offered(@matches else [])}
        on.search={@typed = value}
        required
      />
    </label>
  </div>
}

fn why_none_is_offered(matches: [NurserySummary]) -> Text {
  match matches {
    [] => "No such nursery. Add it under Nurseries first."
    [only] => "{only.details.name} already has a delivery of this batch."
    else => "All the nurseries that match already have a delivery of this batch."
  }
}
