// The rules that run after every change, whichever mutation or job made it. If one is broken,
// nothing is saved. Each `proved require` has `stet prove` show that no change can break that rule.
part of state

pub State is saved_state.Stored {
  keeps_members = true
  keeps_jobs = true
  staff_role = Role.registrar.rank()

  fn rules(before: State, after: State, edit tx: saved_state.Tx) {
    // A new table won't compile until it's listed here.
    State { people } = after

    is_by_registrar = roles.is_registrar(tx.role)
      or people.all_changes(before.people, (id, old_person, new_person) => {
        id == tx.user_id and is_first_sign_in(old_person, new_person)
      })

    tx.guard_rule("only a registrar keeps the roster", is_by_registrar)
  }
}

fn is_first_sign_in(old_person: Person?, new_person: Person?) -> Bool {
  previous = old_person else return false
  previous.standing is :invited and new_person == Person { ..previous, standing: :active }
}
