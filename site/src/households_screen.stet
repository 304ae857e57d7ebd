// Each household and who lives in it, for registrars.
import editing { Draft }
import icons { Icon }
import text_search
import time { Date }
import ../../src/households { ListedHousehold }
import ../../src/people { Listed }
import ./check_badge { CheckBadge }
import ./layout { Shell }
import ./person_fields { NewHouseholdDialog }
import ../../src/league

view HouseholdsScreen(edit search: Text = "") at "/households" in Shell {
  live households = await Server.households.list()
  live everyone = await Server.people.list()
  live today = await Server.league.today()
  live shown = @households.filter(it => text_search.contains(it.name, @search))
  var is_adding = false

  <title>"Households"</title>
  <main class="flow">
    <header>
      <hgroup>
        <h1>"Households"</h1>
        <p>"Nobody who lives with a coach can be that coach's second adult."</p>
      </hgroup>
      <button class="primary" on.click={@is_adding = true}>
        <Icon name={icons.plus}/>
        "Add a household"
      </button>
    </header>
    <input type="search" aria-label="Search households" placeholder="Search" value={edit @search}/>
    if @shown.is_empty() { <p class="empty">"No household has that name."</p> }
    <div class="households">
      for household in @shown {
        <HouseholdCard
          household={household}
          residents={@everyone.filter(it => it.details.household_id == household.id)}
          today={@today}
        />
      }
    </div>
    if @is_adding {
      <NewHouseholdDialog on.add={@is_adding = false} on.close={@is_adding = false}/>
    }
  </main>
}

view HouseholdCard(household: ListedHousehold, residents: List<Listed>, today: Date) {
  var is_renaming = false

  <section class="card household" aria-label={household.name}>
    if @is_renaming {
      <RenameForm household={household} on.close={@is_renaming = false}/>
    } else {
      <header>
        <h2>{household.name}</h2>
        <button
          class="ghost icon small"
          aria-label="Rename {household.name}"
          on.click={@is_renaming = true}
        >
          <Icon name={icons.pencil}/>
        </button>
      </header>
    }
    <ul class="list">
      for person in residents {
        <li>
          <div>
            <a href="/people/{person.id}">{person.details.name}</a>
            <small>{person.details.kind.label}</small>
          </div>
          if person.details.kind is not :player {
            <CheckBadge expires={person.details.check_expires} today={today}/>
          }
        </li>
      }
    </ul>
    <footer class="row">
      <a
        class="button small"
        href="/people/new?household={household.id}"
        aria-label="Add a person to {household.name}"
      >
        "Add a person"
      </a>
      if residents.is_empty() {
        <button
          class="ghost small"
          aria-label="Remove {household.name}"
          on.click={await Server.households.remove(household.id)}
        >
          "Remove"
        </button>
      }
    </footer>
  </section>
}

view RenameForm(household: ListedHousehold, on.close) {
  var draft = Draft.of(household.name)

  <form
    class="row"
    edits={edit @draft}
    key={household.id}
    on.submit={
      await Server.households.rename(household.id, form)
      on.close()
    }
  >
    <div><input aria-label="New name" value={edit @draft} required autofocus/></div>
    <button class="primary small">"Save"</button>
    <button class="small" type="button" on.click={on.close()}>"Cancel"</button>
  </form>
}
