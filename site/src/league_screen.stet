// The league's settings, for registrars.
import editing { Draft }
import locale
import widgets/toasts
import ../../src/league
import ./layout { Field, Shell }

view LeagueScreen() at "/league" in Shell {
  live settings = await Server.league.settings()
  live time_zones = await Server.league.time_zones()
  live today = await Server.league.today()
  var draft = Draft.of(@settings)

  <title>"League"</title>
  <main class="flow narrow">
    <h1>"League"</h1>
    <form
      class="card"
      edits={edit @draft}
      key={1}
      on.submit={
        await Server.league.update(form)
        toasts.show("Saved.", kind: :success)
      }
    >
      <Field label="League name" value={edit @draft.name} required/>
      <label>
        "Time zone"
        <select value={edit @draft.time_zone}>
          for zone in @time_zones { <option value={zone}>{zone}</option> }
        </select>
      </label>
      <p class="muted">
        "A background check counts until midnight on its last day, in this time zone. "
        <span>"Today is {locale.date(@today)} there."</span>
      </p>
      <footer><button class="primary">"Save"</button></footer>
    </form>
  </main>
}
