// The treasurer's list of households. A household is what pledges, however many people it has.
import calls { Edit }
import fields
import unicode
import server/backend { Staff, Tx }
import ./account
import ./state { Household, Name, State }

pub data Listed { key id: Text, name: Name, people: Text, has_left: Bool }
pub Listed is fields.Fields

export query list(_: Staff, db: State) -> List<Listed> {
  db.households.all().map(row => Listed {
    id: row.key(),
    name: row.value().name,
    people: db.people_in(row.key()).map(id => account.name_of(db, id)).join(", "),
    has_left: row.value().has_left,
  })
}

export mutation add(_: Staff, edit db: State, edit tx: Tx, name: Name) -> Text {
  insert(edit db, edit tx, name)
}

pub fn insert(edit db: State, edit tx: Tx, name: Name) -> Text {
  if find_by_name(db, name) is not none { fail name_taken(name) }
  id = tx.new_id()
  db.households.insert(id, Household { name })
  id
}

export mutation rename(_: Staff, edit db: State, id: Text, change: Edit<Name>) -> Name {
  household = with_id(db, id)
  name = change.over(household.name)
  if find_by_name(db, name) is some(other) and other != id { fail name_taken(name) }
  db.households.put(id, Household { ..household, name })
  name
}

// A household that has left isn't carried into the next round, and its people see nothing more. If
// it comes back, so does its last pledge.
export mutation set_left(staff: Staff, edit db: State, edit tx: Tx, id: Text, has_left: Bool) {
  household = with_id(db, id)
  if has_left and db.has_open_pledge(staff, id) {
    fail calls.invalid(
      "{household.name} has a pledge in the open round. Wait until that has closed."
    )
  }

  db.households.put(id, Household { ..household, has_left })
  if not has_left
      and db.open_round() is some(open)
      and db.rounds.get(open)?.takes_answers(tx.now) == true {
    db.carry_pledges_into(open)
  }
}

pub fn with_id(db: State, id: Str) -> Household {
  db.households.get(id) else fail calls.not_found("There's no such household.")
}

fn find_by_name(db: State, name: Str) -> Text? {
  wanted = name_key(name)
  for row in db.households.all() {
    if name_key(row.value().name) == wanted { return row.key() }
  }

  none
}

// Names that have the same key are the same name. A page shows any run of spaces as one, and pasted
// Hebrew often has direction marks, which it doesn't show at all.
pub fn name_key(name: Str) -> Text {
  visible = unicode.split_where(name, unicode.is_default_ignorable).join("")
  unicode.name_key(unicode.words(visible).join(" "))
}

// With two of the same name, someone could be put in the wrong one and see its figures.
fn name_taken(name: Str) -> calls.CallError {
  calls.invalid(
    "There's already a household called {name.trim()}. Add a first name to tell them apart."
  )
}
