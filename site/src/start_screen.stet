// A coach chooses the players, is shown who could be the second adult, and starts the conversation.
import avatar { Avatar }
import calls
import icons { Icon }
import router
import text_search
import widgets/combobox { Option }
import ../../share/writing { Subject }
import ../../src/candidates { Candidate }
import ../../src/starting { OwnTeam, Plan }
import ./inbox_screen { Inbox }
import ./layout { Field }
import ./searching
import ./words

view StartScreen() at "/conversations/new" in Inbox {
  live everyone = await Server.starting.players()
  live teams = await Server.starting.own_teams()
  live options =
    @everyone.map(it => Option { value: it.id, label: words.with_household(it.name, it.household) })
  var players: List<Option> = []
  var ticked_team_id: Text? = none
  var ticked_ids: List<Text> = []

  // A team that was ticked drops out if the coach is taken off it.
  live team_id = @teams.first_where(it => it.id == @ticked_team_id)?.id
  live player_ids = if @team_id is none { @players.map(it => it.value) } else { List<Text>() }
  live latest = Server.starting.second_adults(@player_ids, @team_id)
  live answer = calls.keep_previous(@latest)
  live candidates = @answer.value else []

  // A guardian who was ticked drops out if their child is taken off the list.
  live adult_ids =
    @candidates.filter(it => it.may_be_added and @ticked_ids.has(it.id)).map(it => it.id)
  live is_acceptable = Server.starting.is_acceptable(@adult_ids)

  fn start(subject: Subject) {
    plan = Plan { subject, player_ids: @player_ids, adult_ids: @adult_ids, team_id: @team_id }
    id = await Server.starting.start(plan)
    router.push("/conversations/{id}")
  }

  <title>"New conversation"</title>

  // allow(unchecked-edit): it adds a conversation, and shows nothing that it replaces.
  <form class="start" key={1} on.submit={await start(form)}>
    <h2>"New conversation"</h2>
    <Field label="Subject" name="subject" required autocomplete="off"/>
    if not @teams.is_empty() {
      <TeamChoices teams={@teams} team_id={@team_id} on.choose={@ticked_team_id = value}/>
    }
    if @team_id is none {
      <div class="field">
        <label for="players">"Players"</label>
        <searching.Picker
          id="players"
          placeholder="Search the players"
          chosen={@players}
          options={@options}
          no_options="No such player. The registrar keeps the roster and the teams."
          on.change={@players = value}
        />
      </div>
    }
    if @team_id is none and @players.is_empty() {
      <p class="empty">"Choose a player to see who could be the second adult."</p>
    } else {
      <AdultChoices candidates={@candidates} ticked_ids={edit @ticked_ids}/>
    }
    <footer>
      if @is_acceptable == true {
        <p class="verdict success" role="status">
          <Icon name={icons.shield_check}/>"This has a second adult."
        </p>
      } else {
        <p class="verdict muted" role="status">"This still needs a second adult."</p>
      }
      <button type="button" on.click={router.push("/")}>"Cancel"</button>
      <button class="primary">"Start conversation"</button>
    </footer>
  </form>
}

view TeamChoices(teams: List<OwnTeam>, team_id: Text?, on.choose: Text?) {
  <fieldset class="teams">
    <legend>"Who it's with"</legend>
    for team in teams {
      <label class="choice">
        <input
          type="radio"
          name="audience"
          aria-label={team.name}
          disabled={team.player_count == 0}
          checked={team_id == team.id}
          on.change={on.choose(team.id)}
        />
        <span class="person">{team.name}</span>
        <span class="badge">"Whole team, {team.player_count.with_noun("player", "players")}"</span>
      </label>
    }
    <label class="choice">
      <input type="radio" name="audience" checked={team_id is none} on.change={on.choose(none)}/>
      <span class="person">"Players that I pick"</span>
    </label>
  </fieldset>
}

// This many fit without scrolling.
const max_unsearched = 4

view AdultChoices(candidates: List<Candidate>, edit ticked_ids: List<Text>) {
  var search = ""
  live guardians = candidates.filter(it => not it.guardian_of.is_empty())
  live others = candidates.filter(it => it.guardian_of.is_empty())

  <fieldset class="guardians">
    <legend>"Guardians"</legend>
    <p class="muted">
      if @guardians.is_empty() {
        "None are recorded."
      } else if @guardians.any(it => not it.may_be_added) {
        "Those who can sign in can read it whether or not you add them."
      } else {
        "They can read it whether or not you add them."
      }
    </p>
    for adult in @guardians {
      <AdultChoice adult={adult} ticked_ids={edit @ticked_ids}/>
    }
  </fieldset>
  <fieldset class="others">
    <legend>"Other checked adults"</legend>
    if @others.is_empty() {
      <p class="muted">"Nobody else qualifies. The registrar can record more checks."</p>
    }
    if @others.size > max_unsearched or not @search.is_empty() {
      <input
        type="search"
        aria-label="Search checked adults"
        placeholder="Search"
        value={edit @search}
        on.keydown={searching.keep_form_unsent(event)}
      />
    }
    <div class="scrolls">
      for adult in @others
          if @ticked_ids.has(adult.id) or text_search.contains(adult.name, @search) {
        <AdultChoice adult={adult} ticked_ids={edit @ticked_ids}/>
      }
    </div>
  </fieldset>
}

view AdultChoice(adult: Candidate, edit ticked_ids: List<Text>) {
  fn set_ticked(is_ticked: Bool) {
    @ticked_ids.retain(id => id != adult.id)
    if is_ticked { @ticked_ids.push(adult.id) }
  }

  <label class="choice">
    <input
      type="checkbox"
      aria-label={adult.name}
      disabled={not adult.may_be_added}
      checked={@ticked_ids.has(adult.id)}
      on.change={set_ticked(checked)}
    />
    <span class="person">
      <Avatar name={adult.name}/>
      <span>
        <span class="name">{adult.name}</span> <small>{words.candidate_role(adult)}</small>
      </span>
    </span>
    if adult.would_open {
      <span class="badge success">"Qualifies"</span>
    } else if adult.shortfall is some(shortfall) {
      <span class="badge">{words.shortfall_text(shortfall)}</span>
    } else {
      <span class="badge">"Needs a second adult too"</span>
    }
  </label>
}
