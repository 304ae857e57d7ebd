// The fields of someone's record, for adding them or editing it.
import editing { Draft }
import icons { Icon }
import text_search
import widgets/combobox { Option }
import widgets/dialog
import ../../share/roster { Kind }
import ../../src/households { ListedHousehold }
import ../../src/people { Details, Listed }
import ./layout { Field }
import ./searching
import ./words

// `kinds` are those that may be chosen. `on.new_household` asks the screen for its dialog, which
// can't be inside this form.
pub view PersonFields(
  edit draft: Draft<Details>,
  kinds: List<Kind>,
  households: List<ListedHousehold>,
  everyone: List<Listed>,
  on.new_household,
) {
  if kinds.size > 1 {
    <fieldset class="row">
      <legend>"Role"</legend>
      for kind in kinds key kind {
        <label><input type="radio" value={kind} checked={edit @draft.kind}/> {kind.label}</label>
      }
    </fieldset>
  }
  <div class="with-button">
    <HouseholdField id={edit @draft.household_id} households={households}/>
    <button type="button" on.click={on.new_household()}>
      <Icon name={icons.plus}/>"New household"
    </button>
  </div>
  if @draft.kind.value() is some(:player) {
    <GuardiansField draft={edit @draft} everyone={everyone}/>
  } else {
    <Field label="Background check expires" type="date" value={edit @draft.check_expires}/>
    <p class="muted">"Leave the date blank if they have no check."</p>
  }
}

view HouseholdField(edit id: Draft<Text?>, households: List<ListedHousehold>) {
  var search = ""
  live options = households.map(it => Option { value: it.id, label: it.name })

  <div class="field">
    <label for="household">"Household"</label>
    <combobox.SelectField
      id="household"
      required
      value={edit @id}
      saved={@options.first_where(it => it.value == @id.text())}
      options={@options.filter(it => text_search.contains(it.label, @search))}
      no_options="No household has that name."
      on.search={@search = value}
      on.keydown={searching.keep_form_unsent(event)}
    />
  </div>
}

view GuardiansField(edit draft: Draft<Details>, everyone: List<Listed>) {
  live chosen_ids = @draft.guardian_ids.value() else []
  live household_id = @draft.household_id.text()

  // Those who live with the player are the likeliest, so they come first.
  live adults = everyone
    .filter(it => it.details.kind is not :player)
    .sorted_by(it => it.details.household_id != @household_id)

  <div class="field">
    <label for="guardians">"Guardians"</label>
    <searching.Picker
      id="guardians"
      placeholder="Search the adults"
      chosen={@chosen_ids.filter_map(id => @adults.first_where(it => it.id == id).map(option_for))}
      options={@adults.map(option_for)}
      no_options="No such adult. Add them to the roster first."
      on.change={@draft.guardian_ids.set(value.map(it => it.value))}
    />
    <small>
      "They can read every conversation that this player is in, and are mailed if this list changes."
    </small>
  </div>
}

pub fn option_for(person: Listed) -> Option {
  Option { value: person.id, label: words.with_household(person.details.name, person.household) }
}

// `on.add` is given the new household's id.
pub view NewHouseholdDialog(on.add: Text, on.close) {
  <dialog.Dialog aria-label="Add a household" on.close={on.close()}>
    <form
      on.submit={
        id = await Server.households.add(form)
        await on.add(id)
      }
    >
      <h2>"Add a household"</h2>
      <Field
        label="Household name"
        name="name"
        placeholder="Such as Okafor"
        required
        autofocus
        autocomplete="off"
      />
      <footer>
        <button type="button" on.click={on.close()}>"Cancel"</button>
        <button class="primary">"Add household"</button>
      </footer>
    </form>
  </dialog.Dialog>
}
