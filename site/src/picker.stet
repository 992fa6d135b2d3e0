// A field for choosing several teams or people, by typing part of a name.
import editing { Draft }
import text_search
import widgets/combobox { MultiSelect, Option }

const max_suggestions = 50

// It edits a list of ids in a form's draft. A view can't take drafts of two types, so `chosen` and
// `on.change` have that list's items, which go back in with `refill`.
//
// Give it the list itself as its `form-part`. Words that are typed but not picked then stop the
// form, since saving would drop them.
pub view Picker(
  label: Str,
  options: [Option],
  chosen: [Draft<Text>],
  on.change: List<Draft<Text>>,
  ...MultiSelect,
) {
  var search = ""

  <div class="picker">
    <span aria-hidden="true">{label}</span>
    <MultiSelect
      aria-label={label}
      placeholder="Type to search"
      form-problem={if not @search.is_blank() { "Pick from the list, or clear this field." }}
      options={suggestions(options, @search)}
      chosen={chosen.map(id => option_for(id.text(), options))}
      on.search={@search = value}
      on.change={on.change(value.map(option => Draft.of(option.value)))}
      ...
    />
  </div>
}

// A list's draft has a List's methods, and so gets this one. Unlike `set`, it takes more items than
// a limit allows, and the form then gives the limit when it's sent.
pub trait Refill<T> { refill(edit self, take items: List<T>) }

pub List<T> is Refill<T> {
  fn refill(edit self, take items: List<T>) { self = items }
}

fn suggestions(options: [Option], search: Str) -> List<Option> {
  var matching = options.filter(option => text_search.contains(option.label, search))
  matching.truncate(max_suggestions)
  matching
}

// A choice is kept even if its option hasn't loaded, or has gone.
fn option_for(id: Str, options: [Option]) -> Option {
  options.first_where(option => option.value == id) else Option { value: id, label: "…" }
}
