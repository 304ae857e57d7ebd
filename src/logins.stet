// What registrars do to other people's accounts. They can also demote or disable each other, but
// not themselves, so one is always left.
import calls
import server/backend { After, Staff, Tx }
import server/members
import server/password_reset
import ../share/roster { Standing }
import ./account_mail
import ./roles { Role }
import ./state { database, Person, State }

export mutation set_role(staff: Staff, edit db: State, edit tx: Tx, id: Text, role: Role) {
  if role is :registrar and not (db.is_adult(id) and db.can_sign_in(id)) {
    fail calls.invalid("Only an adult who can sign in can be a registrar.")
  }

  members.set_role(edit tx, id, role.rank(), members.as_staff(staff), database)
}

// Someone who is disabled is signed out, can't sign in, and no longer counts as a second adult.
export mutation set_disabled(
  staff: Staff,
  edit db: State,
  edit tx: Tx,
  id: Text,
  is_disabled: Bool,
) {
  person = db.people.get(id) else fail calls.not_found("They're no longer on the roster.")
  if is_disabled {
    members.disable(edit tx, id, members.as_staff(staff), database)
  } else {
    members.enable(edit tx, id, members.as_staff(staff), database)
  }

  standing = standing_of(is_disabled, is_invited: tx.members.get(id)?.invited else true)
  db.people.put(id, Person { ..person, standing })
}

table standing_of(is_disabled: Bool, is_invited: Bool) -> Standing {
  true  | _     => :disabled
  false | true  => :invited
  false | false => :active
}

// Ends their old link, and mails them a new one.
export mutation invite_again(_: Staff, id: Text) -> After<Reminder, ()> {
  account_mail.check_can_send()
  After(Reminder { id })
}

data Reminder { id: Text }

Reminder is backend.Change {
  fn save(self, staff: Staff, edit _db: State, edit tx: Tx) {
    member = tx.members.get(@id) else fail calls.not_found("They're no longer on the roster.")
    if not member.invited or member.disabled { fail no_invitation() }
    _ = password_reset.invite(edit tx, member.name, members.as_staff(staff), database)
  }
}

// Removes someone who hasn't accepted, which ends their link and frees their address.
export mutation withdraw(staff: Staff, edit db: State, edit tx: Tx, id: Text) {
  person = db.people.get(id) else fail calls.not_found("They're no longer on the roster.")
  if person.standing is not :invited { fail no_invitation() }
  if db.people.count_by(it => it.guardian, id) > 0 {
    fail calls.invalid("They're a player's guardian. Take them off that player's record first.")
  }

  if db.is_on_a_team(id) {
    fail calls.invalid("They're on a team. Take them off it first.")
  }

  if db.conversations.count_by(it => it.person, id) > 0 {
    fail calls.invalid("They've already been in a conversation. Disable their account instead.")
  }

  members.withdraw_invitation(edit tx, id, members.as_staff(staff), database)
  db.people.remove(id)
}

fn no_invitation() -> calls.CallError {
  calls.invalid("They have no open invitation. It has been accepted, or they've been disabled.")
}
