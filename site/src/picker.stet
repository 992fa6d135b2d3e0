// A field for choosing several teams or people, by typing part of a name.
import text_search
import widgets/combobox { MultiSelect, Option }

const max_suggestions = 50

// `chosen` and `on.change` have the options' values. There may be more than a limit allows, so put
// them in a draft one at a time. Its form then gives the limit when it's sent.
//
// Give it the draft's list as its `form-part`. Words that are typed but not picked then stop the
// form, since saving would drop them.
pub view Picker(
  label: Str,
  options: [Option],
  chosen: [Text],
  on.change: List<Text>,
  ...MultiSelect,
) {
  var search = ""

  <div class="picker">
    <span aria-hidden="true">{label}</span>
    <MultiSelect
      aria-label={label}
      placeholder="Type to search"
      form-problem={if not @search.is_blank() { "Pick from the list, or clear this field." }}
      options={suggestions(options, @search)}
      chosen={chosen.map(id => option_for(id, options))}
      on.search={@search = value}
      on.change={on.change(value.map(option => option.value))}
      ...
    />
  </div>
}

fn suggestions(options: [Option], search: Str) -> List<Option> {
  var matching = options.filter(option => text_search.contains(option.label, search))
  matching.truncate(max_suggestions)
  matching
}

// A choice is kept even if its option hasn't loaded, or has gone.
fn option_for(id: Str, options: [Option]) -> Option {
  options.first_where(option => option.value == id) else Option { value: id, label: "…" }
}
