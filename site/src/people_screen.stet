// The roster, for registrars. For anyone else the query is refused, and they get the error page.
import avatar { Avatar }
import fields
import icons { Icon }
import time { Date }
import extra/data_table { DataTable }
import ../../share/roster { Standing }
import ../../src/league
import ../../src/people { Listed }
import ./check_badge { CheckBadge }
import ./layout { Shell }

data Row {
  id: Text,
  name: Text,
  email: Text,
  kind: Text,
  household: Text,
  check_expires: Date?,
  guardians: Text,
  account: Text,
  is_player: Bool,
}

Row is fields.Fields

fn Row.new(person: Listed, names: Map<Text, Text>) -> Row {
  details = person.details
  Row {
    id: person.id,
    name: details.name,
    email: person.email,
    kind: details.kind.label,
    household: person.household,
    check_expires: details.check_expires,
    guardians: details.guardian_ids.filter_map(id => names.get(id)).join(", "),
    account: account_label(person.standing, person.is_registrar),
    is_player: details.kind is :player,
  }
}

table account_label(standing: Standing, is_registrar: Bool) -> Str {
  :invited  | _     => "Invited"
  :disabled | _     => "Disabled"
  :active   | true  => "Registrar"
  :active   | false => "Active"
}

view PeopleScreen() at "/people" in Shell {
  live everyone = await Server.people.list()
  live today = await Server.league.today()
  live names = Map.of(@everyone, it => (it.id, Text(it.details.name)))
  live rows = @everyone.map(person => Row(person, @names))
  live columns = [
    data_table.column("name", "Name", also_shows: ["email"]),
    data_table.column("kind", "Role", filter: true),
    data_table.column("household", "Household"),
    data_table.column("check_expires", "Background check"),
    data_table.column("guardians", "Guardians", cell_class: "wrap"),
    data_table.column("account", "Account", filter: true),
  ]
  live table = data_table.table(@rows, row => row.id, @columns)

  <title>"People"</title>
  <main class="flow">
    <header>
      <hgroup>
        <h1>"People"</h1>
        <p>"Households and checks decide who can be a second adult."</p>
      </hgroup>
      <a class="button primary" href="/people/new"><Icon name={icons.user_plus}/>"Add a person"</a>
    </header>
    <DataTable table={@table} label="People">
      view cell(row, field) {
        match field {
          "name" => <NameCell row={row}/>
          "check_expires" => if not row.is_player {
            <CheckBadge expires={row.check_expires} today={@today}/>
          }
          "guardians" if row.is_player and row.guardians.is_empty() => <span class="badge warning">
            "None recorded"
          </span>
          else => "{@table.cell_text(row, field)}"
        }
      }
    </DataTable>
  </main>
}

view NameCell(row: Row) {
  <div class="person">
    <Avatar name={row.name}/>
    <div><a class="row-link" href="/people/{row.id}">{row.name}</a> <small>{row.email}</small></div>
  </div>
}
