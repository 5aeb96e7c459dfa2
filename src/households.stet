// The treasurer's list of households. A household is what pledges, however many people it has.
import calls
import fields
import unicode
import server/backend { Staff, Tx }
import ./state { Household, State }

pub type Name = state.Name

pub data Listed { key id: Text, name: Name, has_left: Bool }
pub Listed is fields.Fields

export query list(_: Staff, db: State) -> List<Listed> {
  db.households.all().map(row => {
    Listed { id: row.key(), name: row.value().name, has_left: row.value().has_left }
  })
}

export mutation add(_: Staff, edit db: State, edit tx: Tx, name: Name) -> Text {
  if find_by_name(db, name) is not none { fail name_taken(name) }
  id = tx.new_id()
  db.households.insert(id, Household { name })
  id
}

fn find_by_name(db: State, name: Str) -> Text? {
  wanted = unicode.name_key(name)
  for row in db.households.all() {
    if unicode.name_key(row.value().name) == wanted { return row.key() }
  }

  none
}

// With two of the same name, someone could be put in the wrong one and see its figures.
fn name_taken(name: Str) -> calls.CallError {
  calls.invalid(
    "There's already a household called {name}. Add a first name to tell them apart.",
    field: "name",
  )
}
