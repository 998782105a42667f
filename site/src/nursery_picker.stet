// A form's field named nursery_id, in which staff pick a nursery by typing part of its name.
import text_search
import widgets/combobox
import ../../share/spelling { as_read }
import ../../src/nurseries { NurserySummary }

pub const no_such_nursery = "No such nursery. Add it under Nurseries first."

// This offers every nursery that matches.
pub view NurseryPicker(label: Str) {
  live nurseries = Server.nurseries.list()
  var typed = ""
  live matches = @nurseries.map(all => matching(all, @typed))

  <NurseryField
    label={label}
    offered={@matches}
    if_none={no_such_nursery}
    on.search={@typed = value}
  />
}

// The field alone, for a form that decides what to offer. `offered` is none until that's known.
pub view NurseryField(label: Str, offered: List<NurserySummary>?, if_none: Str, on.search: Text) {
  live options =
    offered.map(all => all.map(it => combobox.Option { value: it.id, label: it.details.name }))

  <div>
    <label>
      {label}
      <combobox.SearchableSelect
        name="nursery_id"
        placeholder="Type part of its name"
        options={@options}
        mode={:auto_highlight}
        no_options={if_none}
        on.search={on.search(value)}
        required
      />
    </label>
  </div>
}

pub fn matching(nurseries: [NurserySummary], typed: Str) -> List<NurserySummary> {
  wanted = as_read(typed)
  nurseries.filter(it => text_search.contains(as_read(it.details.name), wanted))
}
