// Boxes that search, inside a form. Enter in one only picks the highlighted match.
import text_search
import widgets/combobox { Option }

// A browser would send the form, even with Shift held, which `on.keydown.enter` doesn't hear.
pub fn keep_form_unsent(event: KeyEvent) {
  if event.key == "Enter" { event.prevent_default() }
}

// Chooses several of `options`.
pub view Picker(
  id: HtmlName,
  placeholder: Str,
  chosen: List<Option>,
  options: List<Option>,
  no_options: Str,
  on.change: List<Option>,
) {
  var search = ""

  // An open list always highlights someone, whom Enter would pick. So erasing a search shuts it,
  // until a click or an arrow opens it again.
  var is_erased = false

  <combobox.MultiSelect
    id={id}
    placeholder={placeholder}
    chosen={chosen}
    options={options.filter(it => not @is_erased and text_search.contains(it.label, @search))}
    no_options={no_options}
    on.search={
      @is_erased = value.is_empty() and not @search.is_empty()
      @search = value
    }
    on.keydown={
      keep_form_unsent(event)
      if event.key is "ArrowDown" | "ArrowUp" { @is_erased = false }
    }
    on.click={@is_erased = false}
    on.change={on.change(value)}
  />
}
