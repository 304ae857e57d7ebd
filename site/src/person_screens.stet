// Adding someone to the roster, and editing their record.
import editing { Draft }
import locale
import router
import widgets/toasts
import ../../share/roster { Kind }
import ../../src/households
import ../../src/people { Details, Listed }
import ./layout { Field, Shell }
import ./login_controls { LoginControls }
import ./person_fields { NewHouseholdDialog, PersonFields }

view NewPerson(household: Text? = none) at "/people/new" in Shell {
  live everyone = await Server.people.list()
  live households = await Server.households.list()
  var draft = Draft<Details>.blank().preset((edit new) => new.household_id.set(household))
  var is_adding_household = false

  <title>"Add a person"</title>
  <main class="flow narrow">
    <hgroup>
      <h1>"Add a person"</h1>
      <p>"We'll email them a link to choose a password. Add a player's guardians first."</p>
    </hgroup>
    <form
      class="card"
      edits={edit @draft}
      key={1}
      on.submit={
        _ = await Server.people.invite(form)
        toasts.show("{@draft.name.text()} has been invited.", kind: :success)
        router.push("/people")
      }
    >
      <Field label="Name" value={edit @draft.name} required autocomplete="off"/>
      <Field label="Email" name="email" type="email" required autocomplete="off"/>
      <PersonFields
        draft={edit @draft}
        kinds={Kind.all}
        households={@households}
        everyone={@everyone}
        on.new_household={@is_adding_household = true}
      />
      <footer>
        <button type="button" on.click={router.push("/people")}>"Cancel"</button>
        <button class="primary">"Add and invite"</button>
      </footer>
    </form>
    <NewHouseholdPrompt draft={edit @draft} is_open={edit @is_adding_household}/>
  </main>
}

view PersonScreen(id: Text) at "/people/{id}" in Shell {
  live everyone = await Server.people.list()
  live households = await Server.households.list()

  <main class="flow narrow">
    if @everyone.first_where(it => it.id == id) is some(person) {
      <title>{person.details.name}</title>
      <hgroup>
        <h1>{person.details.name}</h1><p>"{person.details.kind.label} · {person.email}"</p>
      </hgroup>
      <RecordForm person={person} households={@households} everyone={@everyone}/>
      if not person.is_me { <LoginControls person={person}/> }
    } else {
      <h1>"They aren't on the roster."</h1>
    }
  </main>
}

view RecordForm(
  person: Listed,
  households: List<households.ListedHousehold>,
  everyone: List<Listed>,
) {
  var draft = Draft.of(person.details)
  var is_adding_household = false
  live kinds = Kind.all.filter(kind => (kind is :player) == (person.details.kind is :player))
  live kept_ids = @draft.guardian_ids.value() else []
  live removed_names = everyone
    .filter(it => person.details.guardian_ids.has(it.id) and not @kept_ids.has(it.id))
    .map(it => Text(it.details.name))

  <form
    class="card"
    edits={edit @draft}
    key={person.id}
    on.submit={
      await Server.people.update(person.id, form)
      toasts.show("Saved.", kind: :success)
    }
  >
    <Field label="Name" value={edit @draft.name} required autocomplete="off"/>
    if person.is_me {
      <p class="alert">
        "Another registrar has to record your role, your household and your check."
      </p>
    } else {
      <PersonFields
        draft={edit @draft}
        kinds={@kinds}
        households={households}
        everyone={everyone}
        on.new_household={@is_adding_household = true}
      />
    }
    if not @removed_names.is_empty() {
      <p class="alert warning" role="alert">
        "Saving takes {locale.list(@removed_names)} out of each conversation with {person.details.name} that they're in or have left, unless they're the guardian of another player in it. They'll be barred from it until a registrar allows them back, and it may pause. With a current check, they can still be added to {person.details.name}'s other conversations, unless their account is disabled."
      </p>
    }
    <footer><button class="primary">"Save"</button></footer>
  </form>
  <NewHouseholdPrompt draft={edit @draft} is_open={edit @is_adding_household}/>
}

// While it's open, this asks for a new household, which it then chooses in the draft.
view NewHouseholdPrompt(edit draft: Draft<Details>, edit is_open: Bool) {
  if @is_open {
    <NewHouseholdDialog
      on.add={
        @draft.household_id.set(value)
        @is_open = false
      }
      on.close={@is_open = false}
    />
  }
}
