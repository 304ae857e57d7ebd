// Adding a team, and editing one.
import editing { Draft }
import locale
import router
import widgets/toasts
import ../../src/people { Listed }
import ../../src/teams { Lineup, ListedTeam }
import ./layout { Field, Shell }
import ./person_fields { option_for }
import ./searching

view NewTeam() at "/teams/new" in Shell {
  live everyone = await Server.people.list()
  var draft = Draft<Lineup>.blank()

  <title>"Add a team"</title>
  <main class="flow narrow">
    <h1>"Add a team"</h1>
    <form
      class="card"
      edits={edit @draft}
      key={1}
      on.submit={
        _ = await Server.teams.add(form)
        router.push("/teams")
      }
    >
      <TeamFields draft={edit @draft} everyone={@everyone}/>
      <footer>
        <button type="button" on.click={router.push("/teams")}>"Cancel"</button>
        <button class="primary">"Add team"</button>
      </footer>
    </form>
  </main>
}

view EditTeam(id: Text) at "/teams/{id}" in Shell {
  live teams = await Server.teams.list()
  live everyone = await Server.people.list()

  <main class="flow narrow">
    if @teams.first_where(it => it.id == id) is some(team) {
      <title>{team.lineup.name}</title>
      <h1>{team.lineup.name}</h1>
      <TeamForm team={team} everyone={@everyone}/>
    } else {
      <h1>"There's no such team."</h1>
    }
  </main>
}

view TeamForm(team: ListedTeam, everyone: List<Listed>) {
  var draft = Draft.of(team.lineup)
  live losers = Server.teams.would_take_out(
    team.id,
    @draft.coach_ids.value() else [],
    @draft.player_ids.value() else [],
  )

  fn remove() {
    await Server.teams.remove(team.id)
    router.push("/teams")
  }

  <form
    class="card"
    edits={edit @draft}
    key={team.id}
    on.submit={
      await Server.teams.update(team.id, form)
      toasts.show("Saved.", kind: :success)
    }
  >
    <TeamFields draft={edit @draft} everyone={everyone}/>
    if @losers is some(names) and not names.is_empty() {
      <p class="alert warning" role="alert">
        "Saving takes {locale.list(names)} out of each conversation in which they'd no longer coach a player or be a player's guardian, even a hand-picked one. They'll be barred from it until a registrar allows them back, and it may pause."
      </p>
    }
    <footer>
      if team.lineup.coach_ids.is_empty() and team.lineup.player_ids.is_empty() {
        <button class="ghost" type="button" on.click={await remove()}>"Remove the team"</button>
      }
      // It waits for the warning, if there's to be one.
      <button class="primary" disabled={@losers is none}>"Save"</button>
    </footer>
  </form>
}

view TeamFields(edit draft: Draft<Lineup>, everyone: List<Listed>) {
  <Field label="Name" value={edit @draft.name} required autocomplete="off"/>
  <PeopleField
    id="coaches"
    label="Coaches"
    ids={edit @draft.coach_ids}
    people={everyone.filter(it => it.details.kind is :coach)}
    hint="A new coach isn't put in the team's conversations, but can be added."
  />
  <PeopleField
    id="players"
    label="Players"
    ids={edit @draft.player_ids}
    people={everyone.filter(it => it.details.kind is :player)}
    hint="A new player and their guardians can read all that's been said in the team's conversations."
  />
}

view PeopleField(
  id: HtmlName,
  label: Str,
  edit ids: Draft<List<Text>>,
  people: List<Listed>,
  hint: Str,
) {
  live options = people.map(option_for)
  live chosen = (@ids.value() else []).filter_map(id => @options.first_where(it => it.value == id))

  <div class="field {id}">
    <label for={id}>{label}</label>
    <searching.Picker
      id={id}
      placeholder="Search"
      chosen={@chosen}
      options={@options}
      no_options="Nobody has that name. Add them to the roster first."
      on.change={@ids.set(value.map(it => it.value))}
    />
    <small>{hint}</small>
  </div>
}
