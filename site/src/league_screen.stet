// The league's settings, for registrars.
import editing { Draft }
import locale
import text_search
import widgets/combobox { Option }
import widgets/toasts
import ../../src/league
import ./layout { Field, Shell }
import ./searching

view LeagueScreen() at "/league" in Shell {
  live settings = await Server.league.settings()
  live time_zones = await Server.league.time_zones()
  live today = await Server.league.today()
  var search = ""
  var draft = Draft.of(@settings)

  <title>"League"</title>
  <main class="flow narrow">
    <h1>"League"</h1>
    <form
      class="card"
      edits={edit @draft}
      key={1}
      on.submit={
        await Server.league.update(form)
        toasts.show("Saved.", kind: :success)
      }
    >
      <Field label="League name" value={edit @draft.name} required/>
      <div class="field">
        <label for="time-zone">"Time zone"</label>
        <combobox.SelectField
          id="time-zone"
          required
          value={edit @draft.time_zone}
          saved={@settings.time_zone.map(option_for)}
          options={@time_zones.map(option_for)
            .filter(it => text_search.contains(it.label, @search))}
          no_options="Try the nearest large city."
          on.search={@search = value}
          on.keydown={searching.keep_form_unsent(event)}
        />
      </div>
      <p class="muted">
        "A background check counts until midnight on its last day, in this time zone. "
        <span>"Today is {locale.date(@today)} there."</span>
      </p>
      <footer><button class="primary">"Save"</button></footer>
    </form>
  </main>
}

fn option_for(zone: Text) -> Option { Option { value: zone, label: zone.replace("_", " ") } }
