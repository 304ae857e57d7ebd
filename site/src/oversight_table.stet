// Every conversation in the league, as registrars see it.
import avatar { Avatar }
import fields
import locale
import extra/data_table { DataTable }
import widgets/dialog
import ../../share/roster { Kind }
import ../../src/conversations { Member }
import ../../src/oversight { Overseen, Status }
import ./members_panel { MemberBadge }
import ./words

data Row {
  id: Text,
  team: Text,
  players: Text,
  coaches: Text,
  others: Text,
  barred: Text,
  status: Text,
  detail: Text,
}

Row is fields.Fields

fn Row.new(conversation: Overseen) -> Row {
  (status, detail) = describe(conversation.status)
  Row {
    id: conversation.id,
    team: conversation.team else "",
    players: names_of(conversation, :player),
    coaches: names_of(conversation, :coach),
    others: names_of(conversation, :adult),
    barred: conversation.barred.map(it => it.name).join(", "),
    status,
    detail,
  }
}

fn names_of(conversation: Overseen, kind: Kind) -> Text {
  conversation.members.filter(it => it.kind == kind).map(it => it.name).join(", ")
}

fn describe(status: Status) -> (Text, Text) {
  match status {
    :open => ("Open", "")
    :pauses_after(day) => ("Pauses soon", "After {locale.date(day)}")
    :paused(lone_coaches) => ("Paused", words.pause_reason(lone_coaches))
  }
}

table urgency(status: Status) -> Int {
  :paused(_)       => 0
  :pauses_after(_) => 1
  :open            => 2
}

pub view OversightTable(conversations: List<Overseen>) {
  var open_id: Text? = none
  live rows = conversations.sorted_by(it => urgency(it.status)).map(it => Row(it))
  live columns = [
    data_table.column("players", "Players", cell_class: "wrap", also_shows: ["team"]),
    data_table.column("coaches", "Coaches", cell_class: "wrap"),
    data_table.column("others", "Other adults", cell_class: "wrap"),
    data_table.column("barred", "Barred", cell_class: "wrap barred"),
    data_table.column("status", "Status", filter: true, cell_class: "wrap"),
    data_table.actions_column("Members", width: 110),
  ]
  live table = data_table.table(@rows, row => row.id, @columns)

  <DataTable table={@table} label="Conversations" empty="No coach has started a conversation yet.">
    view cell(row, field) {
      match field {
        "players" if not row.team.is_empty() => <TeamCell row={row}/>
        "status" => <StatusCell row={row}/>
        "actions" => <button
          class="small"
          aria-label="Adults with {if row.team.is_empty() { row.players } else { row.team }}"
          on.click={@open_id = row.id}
        >
          "Adults"
        </button>
        else => "{@table.cell_text(row, field)}"
      }
    }
  </DataTable>
  if conversations.first_where(it => it.id == @open_id) is some(conversation) {
    <AdultsDialog conversation={conversation} on.close={@open_id = none}/>
  }
}

view TeamCell(row: Row) {
  <strong class="team">{row.team}</strong>
  <small class="detail muted">{row.players}</small>
}

view StatusCell(row: Row) {
  <span
    class="status"
    class.success={row.status == "Open"}
    class.warning={row.status == "Pauses soon"}
    class.danger={row.status == "Paused"}
  >
    {row.status}
  </span>
  if not row.detail.is_empty() { <small class="detail muted">{row.detail}</small> }
}

view AdultsDialog(conversation: Overseen, on.close) {
  live adults = conversation.members.filter(it => it.kind is not :player)

  fn take_out(adult: Member) {
    detail = "The members will see that you did. They'll be barred from it until a registrar allows them back, though a guardian can still read it."
    if await dialog.confirm(
      "Take {adult.name} out?",
      detail,
      accept: "Take out",
      is_destructive: true,
    ) {
      await Server.oversight.take_out(conversation.id, adult.id)
    }
  }

  fn allow_back(adult: Member) {
    detail = "The members will see that you did. It doesn't put them in, but they can then be added, or join if they're a guardian."
    if await dialog.confirm("Allow {adult.name} back?", detail, accept: "Allow back") {
      await Server.oversight.allow_back(conversation.id, adult.id)
    }
  }

  <dialog.Dialog aria-label="Adults" on.close={on.close()}>
    <div class="stack">
      <h2>"Adults with {conversation.team else names_of(conversation, :player)}"</h2>
      if @adults.is_empty() { <p class="empty">"Every adult has gone."</p> }
      <ul class="list">
        for adult in @adults {
          <AdultRow adult={adult} role={words.member_role(adult)}>
            <TakeOutButton name={adult.name} on.click={await take_out(adult)}/>
          </AdultRow>
        }
        for adult in conversation.former {
          <AdultRow adult={adult} role="Left, and may come back">
            <TakeOutButton name={adult.name} on.click={await take_out(adult)}/>
          </AdultRow>
        }
        for adult in conversation.barred {
          <AdultRow adult={adult} role="Barred">
            <button
              class="small"
              aria-label="Allow {adult.name} back"
              on.click={await allow_back(adult)}
            >
              "Allow back"
            </button>
          </AdultRow>
        }
      </ul>
      <button class="end" on.click={on.close()}>"Close"</button>
    </div>
  </dialog.Dialog>
}

view AdultRow(adult: Member, role: Str, children: view()) {
  <li class="adult">
    <div class="person">
      <Avatar name={adult.name}/>
      <div>
        <a href="/people/{adult.id}">{adult.name}</a>
        <small>{role}</small>
        <MemberBadge member={adult}/>
      </div>
    </div>
    children()
  </li>
}

view TakeOutButton(name: Str, ...button) {
  <button class="small" aria-label="Take {name} out" ...>"Take out"</button>
}
