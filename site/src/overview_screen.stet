// What needs a registrar's attention.
import time { Date }
import ../../share/roster
import ../../src/league
import ../../src/oversight
import ../../src/people { Details, Listed }
import ../../src/teams { ListedTeam }
import ./check_badge { CheckBadge }
import ./layout { Shell }
import ./oversight_table { OversightTable }

// Most parents never have a check, so only a coach's is missed.
fn needs_check(details: Details, today: Date) -> Bool {
  if details.check_expires is some(day) {
    roster.is_soon(day, today)
  } else {
    details.kind is :coach
  }
}

view OverviewScreen() at "/overview" in Shell {
  live conversations = await Server.oversight.list()
  live everyone = await Server.people.list()
  live teams = await Server.teams.list()
  live settings = await Server.league.settings()
  live today = await Server.league.today()
  live enabled = @everyone.filter(it => it.standing is not :disabled)
  live paused_count = @conversations.count(it => it.status is :paused(_))

  <title>"Overview"</title>
  <main class="flow">
    <header>
      <hgroup>
        <h1>"Overview"</h1>
        <p>"You see who is in each conversation, but not what's said."</p>
      </hgroup>
      <a class="button primary" href="/people/new">"Add a person"</a>
    </header>
    if @settings.time_zone == "UTC" {
      <p class="alert warning">
        <span>
          "Checks expire at midnight UTC until you "
          <a href="/league">"choose the league's time zone"</a> "."
        </span>
      </p>
    }
    <dl class="stats">
      <div><dt>"Open conversations"</dt><dd>"{@conversations.size - @paused_count}"</dd></div>
      <div><dt>"Paused"</dt><dd class.danger={@paused_count > 0}>"{@paused_count}"</dd></div>
      <div>
        <dt>"Current checks"</dt>
        <dd>"{@enabled.count(it => roster.is_current(it.details.check_expires, @today))}"</dd>
      </div>
      <div>
        <dt>"Invitations waiting"</dt><dd>"{@everyone.count(it => it.standing is :invited)}"</dd>
      </div>
    </dl>
    <div class="columns">
      <ChecksToChase people={@enabled} today={@today}/>
      <MissingGuardians people={@enabled}/>
      <MissingTeams people={@enabled} teams={@teams}/>
    </div>
    <section>
      <h2>"Conversations"</h2>
      <OversightTable conversations={@conversations}/>
    </section>
  </main>
}

view ChecksToChase(people: List<Listed>, today: Date) {
  live due = people
    .filter(it => needs_check(it.details, today))
    .sorted_by(it => Int(it.details.check_expires?.day_number() else 0))

  <section class="checks">
    <h2>"Checks to chase"</h2>
    if @due.is_empty() {
      <p class="muted">"Every coach has a check, and none expires within 30 days."</p>
    }
    <ul class="list">
      for person in @due {
        <PersonRow person={person} detail={person.details.kind.label}>
          <CheckBadge expires={person.details.check_expires} today={today}/>
        </PersonRow>
      }
    </ul>
  </section>
}

// A guardian who can't sign in reads nothing, and gets no mail.
view MissingGuardians(people: List<Listed>) {
  live ids = Set.of(people.filter(it => it.standing.can_sign_in()).map(it => it.id))
  live players = people.filter(
    it => it.details.kind is :player and not it.details.guardian_ids.any(id => @ids.has(id))
  )

  <section class="unguarded">
    <h2>"Players with no guardian who can sign in"</h2>
    if @players.is_empty() {
      <p class="muted">"Every player has a guardian who can sign in."</p>
    }
    <ul class="list">
      for player in @players {
        <PersonRow person={player} detail={player.household}/>
      }
    </ul>
  </section>
}

view MissingTeams(people: List<Listed>, teams: List<ListedTeam>) {
  live placed_ids = Set.of(teams.flat_map(it => it.lineup.coach_ids + it.lineup.player_ids))
  live unplaced = people.filter(it => it.details.kind is not :adult and not @placed_ids.has(it.id))

  <section class="teamless">
    <h2>"Players and coaches with no team"</h2>
    if @unplaced.is_empty() { <p class="muted">"Every player and coach has a team."</p> }
    <ul class="list">
      for person in @unplaced {
        <PersonRow person={person} detail={person.details.kind.label}/>
      }
    </ul>
  </section>
}

view PersonRow(person: Listed, detail: Str, children: view()) {
  <li>
    <div><a href="/people/{person.id}">{person.details.name}</a><small>{detail}</small></div>
    children()
  </li>
}
