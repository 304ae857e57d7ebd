// Households, which registrars keep. Two adults in the same one can't cover for each other.
import calls { Edit }
import unicode
import extra/text_order
import server/backend { Staff, Tx }
import ../share/roster { Name }
import ./blanks
import ./state { Household, State }

pub data ListedHousehold { key id: Text, name: Name }

export query list(_: Staff, db: State) -> List<ListedHousehold> {
  var all =
    db.households.all().map(row => ListedHousehold { id: row.key(), name: row.value().name })
  text_order.sort_by(edit all, it => it.name)
  all
}

// Returns the new household's id.
export mutation add(_: Staff, edit db: State, edit tx: Tx, name: Name) -> Text {
  blanks.check_name(name)
  if id_named(db, name) is not none { fail name_taken() }
  find_or_add(edit db, edit tx, name)
}

export mutation rename(_: Staff, edit db: State, id: Text, change: Edit<Name>) -> Name {
  saved = db.households.get(id) else fail calls.not_found("That household has been removed.")
  name = change.over(saved.name)
  blanks.check_name(name, saved: saved.name, field: none)
  if id_named(db, name) is some(other_id) and other_id != id { fail name_taken() }
  db.households.put(id, Household { name })
  name
}

export mutation remove(_: Staff, edit db: State, id: Text) {
  if db.people.count_by(it => it.household, id) > 0 {
    fail calls.invalid("Someone lives in that household. Move them out first.")
  }

  db.households.remove(id)
}

pub fn find_or_add(edit db: State, edit tx: Tx, name: Name) -> Text {
  if id_named(db, name) is some(id) { return id }
  id = tx.new_id()
  db.households.insert(id, Household { name })
  id
}

fn id_named(db: State, name: Str) -> Text? {
  db.households.find(it => it.name, unicode.name_key(name))?.0
}

fn name_taken() -> calls.CallError {
  calls.invalid("A household already has that name. If this is a different one, add its street.")
}
