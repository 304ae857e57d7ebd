// The roster, which registrars keep.
//
// Nothing here sets a password or an address, since whoever can do that can sign in as anyone, and
// read what's private to them. People choose their own passwords, by a link that's mailed to them.
import calls
import server/backend { After, Staff, Tx }
import server/members
import server/password_reset
import ../share/roster { Kind, Name, Standing }
import ./account_mail
import ./roles { Role }
import ./state { database, Person, State }

// If the role went to whoever came first, a stranger could take over a new server. If no registrar
// can sign in, a new ADMIN_EMAIL adds another, who can then disable the old ones.
pub fn add_first_registrar() {
  members.add_admin_from_env_with(
    "ADMIN_EMAIL",
    "ADMIN_PASSWORD",
    database,
    Role.registrar.rank(),
    (draft, registrar) => {
      person = Person { name: "Registrar", kind: :adult, standing: :active }
      draft.state.people.insert(registrar.id, person)
    },
  )
}

pub data Details { name: Name, kind: Kind }

pub data Listed { id: Text, name: Text, email: Text, kind: Kind, standing: Standing }

export query list(_: Staff) -> List<Listed> {
  db = database.state()
  database.members().list().items.map(member => {
    Person { name, kind, standing } = db.person(member.id)
    Listed { id: member.id, name, email: member.name, kind, standing }
  })
}

// Adds someone, mails them a link, and returns their id. Checking the mail settings needs a port,
// which a transaction can't use. So this returns `After`, and Invitation's `save` is the
// transaction.
export mutation invite(_: Staff, email: Text, details: Details) -> After<Invitation, Text> {
  account_mail.check_can_send()
  After(Invitation { email, details })
}

data Invitation { email: Text, details: Details }

Invitation is backend.Change {
  fn save(self, staff: Staff, edit db: State, edit tx: Tx) -> Text {
    if tx.members.by_name(@email) is not none {
      fail calls.invalid("Someone on the roster already has that address.", field: "email")
    }

    member = password_reset.invite(edit tx, @email, members.as_staff(staff), database)
    Details { name, kind } = @details
    db.people.insert(member.id, Person { name, kind, standing: :invited })
    member.id
  }
}
