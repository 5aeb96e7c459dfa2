// Inviting a whole congregation at once, from rows that are pasted out of a spreadsheet.
import calls
import csv
import email { Email }
import unicode
import server/backend { After, Staff, Tx }
import server/members
import ./account_mail
import ./households
import ./people { Profile }
import ./state { Name, State }

// Other changes wait while a list is saved, so a longer one has to come in parts.
const max_rows = 500

// A row whose address is blank has no invitee, and only adds its household.
data Row { line: Int, household: Name, invitee: Invitee? }
data Invitee { name: Name, address: Text }

pub data Added {
  households: Int,
  empty_households: Int,  // those of `households` that have nobody in them
  people: Int,
  already_here: Int,      // rows whose address has an account
  known_households: Int,  // rows with no address, whose household was already here
}

// One bad row refuses the whole list. A row that invites nobody, since its address is blank or has
// an account, is skipped if its household is here without it. So it's safe to paste a list again.
export mutation invite_all(_: Staff, rows: Text) -> After<Roster, Added> {
  parsed = parse(rows)
  if parsed.any(row => row.invitee is not none) { account_mail.check_can_send() }
  After(Roster { rows: parsed })
}

data Roster { rows: List<Row> }

// What becomes of a row.
type Outcome = invited(Invitee) | added | skipped(Skip) | refused
type Skip = address_in_use | household_was_here

// A row never joins a household that was already here. If it only had the same surname, a stranger
// would see that household's figures.
fn outcome_of(row: Row, was_here: Bool, accounts: members.Members) -> Outcome {
  match row.invitee {
    none if was_here => :skipped(:household_was_here)
    none => :added
    some(invitee) if accounts.by_name(invitee.address) is not none => :skipped(:address_in_use)
    some(_) if was_here => :refused
    some(invitee) => :invited(invitee)
  }
}

Roster is backend.Change {
  fn save(self, staff: Staff, edit db: State, edit tx: Tx) -> Added {
    var homes = Homes.before_list(db), outcomes = List<Outcome>()
    for row in @rows {
      // A list only adds households, which the proofs of the rules need to know.
      invariant every id: Text {
        identical(db.households.row(id), (old db).households.row(id))
          or ((old db).households.row(id) is none and db.households.row(id)?.has_left == false)
      }

      outcome = outcome_of(row, homes.was_here(row.household), tx.members)
      match outcome {
        :invited(invitee) => {
          household_id = homes.add_once(edit db, edit tx, row.household)
          profile = Profile { name: invitee.name, household_id }
          people.add_invitee(staff, edit db, edit tx, profile, invitee.address)
        }
        :added => _ = homes.add_once(edit db, edit tx, row.household)
        :skipped(_) => {}
        :refused => fail already_a_household(row)
      }

      outcomes.push(outcome)
    }

    // A skipped row is refused after all if its household is missing. That's only known now, since
    // a later row may add it.
    if @rows.first_where(it => not homes.is_here(it.household)) is some(row) {
      fail would_be_left_out(row)
    }

    Added {
      households: homes.new_ids.size,
      empty_households: homes.new_ids.count((_, id) => db.people_in(id).is_empty()),
      people: outcomes.count(it => it is :invited(_)),
      already_here: outcomes.count(it => it is :skipped(:address_in_use)),
      known_households: outcomes.count(it => it is :skipped(:household_was_here)),
    }
  }
}

// The households that are here, by `households.name_key`: those from before the list, even if they
// have left, and the ids of those that it has added.
data Homes { earlier: Set<Text>, new_ids: Map<Text, Text> = Map() }

fn Homes.before_list(db: State) -> Homes {
  Homes { earlier: Set.of(db.households.all().map(it => households.name_key(it.value().name))) }
}

fn Homes.was_here(self, name: Str) -> Bool { @earlier.has(households.name_key(name)) }

fn Homes.is_here(self, name: Str) -> Bool {
  key = households.name_key(name)
  @earlier.has(key) or @new_ids.has(key)
}

// Adds a household unless an earlier row has, and returns its id.
fn Homes.add_once(edit self, edit db: State, edit tx: Tx, name: Name) -> Text {
  key = households.name_key(name)
  if @new_ids.get(key) is some(id) { return id }
  id = households.insert(edit db, edit tx, name)
  @new_ids[key] = id
  id
}

fn already_a_household(row: Row) -> calls.CallError {
  refusal(
    row.line,
    "{row.household} is already a household. Invite this person from its menu, or use another name.",
  )
}

fn would_be_left_out(row: Row) -> calls.CallError {
  refusal(
    row.line,
    "that address is already in use, so {row.household} would be left out. Leave the address blank, or use another.",
  )
}

fn parse(text: Str) -> List<Row> {
  var rows = List<Row>()
  for index, line in text.lines() {
    if not line.is_blank() { rows.push(parse_row(index + 1, line)) }
  }

  if rows.is_empty() or rows.size > max_rows {
    fail calls.invalid("Paste from 1 to {max_rows} rows at a time.", field: "rows")
  }

  rows
}

// A spreadsheet copies a name such as Samuel "Sam" Katz with its quotation marks as they are.
const leniency = csv.Leniency { quotes: :allow_stray, trim_around_quotes: true }

// Cells that are copied from a spreadsheet have tabs between them, and typed ones have commas.
fn parse_row(number: Int, line: Str) -> Row {
  separator: csv.Separator = if line.has('\t') { '\t' } else { ',' }
  parsed = csv.rows(csv.repair(line, separator, leniency), separator) catch _ {
    fail refusal(number, "a quotation mark is out of place.")
  }

  [[household, name, email_cell]] =
    parsed else fail refusal(number, "give a household, a name and an email address.")
  address = unicode.trim(email_cell)
  if address.is_empty() {
    return Row { line: number, household: name_in(number, household), invitee: none }
  }

  if Email.read(address) is none { fail refusal(number, "“{address}” isn't an email address.") }
  invitee = Invitee { name: name_in(number, name), address }
  Row { line: number, household: name_in(number, household), invitee }
}

fn name_in(number: Int, cell: Str) -> Name {
  Name.of(unicode.trim(cell)) else fail refusal(number, "a name is blank, or over 100 characters.")
}

fn refusal(line: Int, problem: Str) -> calls.CallError {
  calls.invalid("Line {line}: {problem}", field: "rows")
}
