// The league's teams, for registrars.
import fields
import icons { Icon }
import extra/data_table { DataTable }
import ../../src/people
import ../../src/teams { ListedTeam }
import ./layout { Shell }

data Row { id: Text, name: Text, coaches: Text, players: Text }

Row is fields.Fields

fn Row.new(team: ListedTeam, names: Map<Text, Text>) -> Row {
  Row {
    id: team.id,
    name: team.lineup.name,
    coaches: team.lineup.coach_ids.filter_map(id => names.get(id)).join(", "),
    players: team.lineup.player_ids.filter_map(id => names.get(id)).join(", "),
  }
}

view TeamListScreen() at "/teams" in Shell {
  live teams = await Server.teams.list()
  live everyone = await Server.people.list()
  live names = Map.of(@everyone, it => (it.id, Text(it.details.name)))
  live rows = @teams.map(team => Row(team, @names))
  live columns = [
    data_table.column("name", "Name"),
    data_table.column("coaches", "Coaches", cell_class: "wrap"),
    data_table.column("players", "Players", cell_class: "wrap"),
  ]
  live table = data_table.table(@rows, row => row.id, @columns)

  <title>"Teams"</title>
  <main class="flow">
    <header>
      <hgroup>
        <h1>"Teams"</h1>
        <p>"Once there's a team, coaches can only start conversations with their own players."</p>
      </hgroup>
      <a class="button primary" href="/teams/new"><Icon name={icons.plus}/>"Add a team"</a>
    </header>
    <DataTable table={@table} label="Teams" empty="There are no teams yet.">
      view cell(row, field) {
        match field {
          "name" => <a class="row-link" href="/teams/{row.id}">{row.name}</a>
          else => "{@table.cell_text(row, field)}"
        }
      }
    </DataTable>
  </main>
}
