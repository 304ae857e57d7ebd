// The roster, which registrars keep.
//
// Nothing here sets a password or an address, since whoever can do that can sign in as anyone, and
// read what's private to them. People choose their own passwords, by a link that's mailed to them.
import calls { Edit }
import time
import extra/text_order
import server/backend { After, Staff, Tx }
import server/members
import server/password_reset
import ../share/roster { Kind, Name, Standing }
import ./account_mail
import ./blanks
import ./guardian_mail
import ./households
import ./lists { without_repeats }
import ./removals
import ./roles
import ./roles { Role }
import ./state { database, Person, State }

// If the role went to whoever came first, a stranger could take over a new server. If no registrar
// can sign in, a new ADMIN_EMAIL adds another, who can then disable the old ones.
pub fn add_first_registrar() {
  members.add_admin_from_env_with(
    "ADMIN_EMAIL",
    "ADMIN_PASSWORD",
    database,
    Role.registrar.rank(),
    (draft, registrar) => {
      if not roles.is_registrar(draft.tx.role) { panic("this change is the new registrar's own") }
      household_id = households.find_or_add(edit draft.state, edit draft.tx, "League office")
      person = Person { name: "Registrar", kind: :adult, standing: :active, household_id }
      draft.state.people.insert(registrar.id, person)
    },
  )
}

// What a registrar enters. A player has no check, and an adult no guardians.
pub data Details {
  name: Name,
  kind: Kind = :player,
  household_id: Text?,
  check_expires: time.Date? = none,
  guardian_ids: List<Text> = [],
}

fn Details.new(person: Person) -> Details {
  Person { name, kind, household_id, check_expires, guardian_ids, .. } = person
  Details { name, kind, household_id, check_expires, guardian_ids }
}

pub data Listed {
  key id: Text,
  email: Text,
  details: Details,
  household: Text,
  standing: Standing,
  is_registrar: Bool,
  is_me: Bool,
}

export query list(staff: Staff) -> List<Listed> {
  db = database.state()
  var everyone = database.members().list().items.filter_map(member => {
    person = try db.people.get(member.id)  // They may have been added since `db` was read.
    Listed {
      id: member.id,
      email: member.name,
      details: Details(person),
      household: db.household_of(person).name,
      standing: person.standing,
      is_registrar: roles.is_registrar(member.role),
      is_me: member.id == staff.id,
    }
  })

  text_order.sort_by(edit everyone, it => it.details.name)
  everyone
}

// Adds someone, mails them a link, and returns their id. Checking the mail settings needs a port,
// which a transaction can't use. So this returns `After`, and Invitation's `save` is the
// transaction.
export mutation invite(_: Staff, email: Text, details: Details) -> After<Invitation, Text> {
  account_mail.check_can_send()
  After(Invitation { email, details })
}

data Invitation { email: Text, details: Details }

Invitation is backend.Change {
  fn save(self, staff: Staff, edit db: State, edit tx: Tx) -> Text {
    blanks.check_name(@details.name)
    if tx.members.by_name(@email) is not none {
      fail calls.invalid("Someone on the roster already has that address.", field: "email")
    }

    member = password_reset.invite(edit tx, @email, members.as_staff(staff), database)
    if member.id == tx.user_id { panic("a new account isn't the caller's") }

    person = checked_record(db, tx, @details, :invited)
    check_not_new_guardian(tx.user_id, [], person.guardian_ids)
    db.people.insert(member.id, person)
    member.id
  }
}

export mutation update(
  _: Staff,
  edit db: State,
  edit tx: Tx,
  id: Text,
  change: Edit<Details>,
) -> Details {
  saved = db.people.get(id) else fail calls.not_found("They're no longer on the roster.")
  edited = checked_record(db, tx, change.over(Details(saved)), saved.standing)
  blanks.check_name(edited.name, saved: saved.name)
  if (edited.kind is :player) != (saved.kind is :player) {
    fail calls.invalid("A player can't become an adult, or an adult a player.", field: "kind")
  }

  if edited.kind != saved.kind and db.is_on_a_team(id) {
    fail calls.invalid("They coach a team. Take them off it first.", field: "kind")
  }

  if id == tx.user_id and edited != Person { ..saved, name: edited.name } {
    fail calls.forbidden("You can change only your own name. Ask another registrar for the rest.")
  }

  check_not_new_guardian(tx.user_id, saved.guardian_ids, edited.guardian_ids)
  removals.save_record(edit db, tx, id, edited)
  guardian_mail.queue(db, edit tx, saved, edited)
  Details(edited)
}

// A slip in the year would otherwise let someone qualify for life.
const max_check_years = 10

fn checked_record(db: State, tx: Tx, details: Details, standing: Standing) -> Person {
  Details { name, kind, check_expires, .. } = details
  household_id = details.household_id else ""
  if not db.households.has(household_id) {
    fail calls.invalid("Choose their household.", field: "household_id")
  }

  if kind is :player {
    guardian_ids = checked_guardians(db, details.guardian_ids)
    return Person { name, kind, standing, household_id, guardian_ids }
  }

  if check_expires is some(day) and day.year > time.date(tx.now).year + max_check_years {
    fail calls.invalid(
      "That's over {max_check_years} years away. Check the year.",
      field: "check_expires",
    )
  }

  Person { name, kind, standing, household_id, check_expires }
}

fn checked_guardians(db: State, ids: [Text]) -> List<Text> {
  if not ids.all(id => db.is_adult(id)) {
    fail calls.invalid("A guardian has to be an adult on the roster.")
  }

  without_repeats(ids)
}

fn check_not_new_guardian(user_id: Str, old_ids: [Text], new_ids: [Text]) {
  if new_ids.has(user_id) and not old_ids.has(user_id) {
    fail calls.forbidden("Another registrar has to record you as a guardian.")
  }
}
