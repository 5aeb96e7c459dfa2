// Inviting a whole congregation at once, from rows that are pasted out of a spreadsheet.
import calls
import csv
import email { Email }
import unicode
import server/backend { After, Staff, Tx }
import ./account_mail
import ./households
import ./people { Profile }
import ./state { Name, State }

// Other changes wait while a list is saved, so a longer one has to come in parts.
const max_rows = 500

// A row whose address is blank has no invitee, and only adds its household.
data Row { line: Int, household: Name, invitee: Invitee? }
data Invitee { name: Name, address: Text }

pub data Added {
  households: Int,
  empty_households: Int,  // those of `households` that have nobody in them
  people: Int,
  already_here: Int,      // rows whose address has an account
  known_households: Int,  // rows with no address, whose household was already here
}

// One bad row refuses the whole list. A row that invites nobody, since its address is blank or has
// an account, is skipped if its household is here without it. So it's safe to paste a list again.
export mutation invite_all(_: Staff, rows: Text) -> After<Roster, Added> {
  parsed = parse(rows)
  if parsed.any(row => row.invitee is not none) { account_mail.check_can_send() }
  After(Roster { rows: parsed })
}

data Roster { rows: List<Row> }

// A row never joins a household that was already here. If it only had the same surname, a stranger
// would see that household's figures.
Roster is backend.Change {
  fn save(self, staff: Staff, edit db: State, edit tx: Tx) -> Added {
    var new_ids = Map<Text, Text>(), invited = 0, skipped = List<Row>(), known_households = 0
    for row in @rows {
      // A list only adds households, which the proofs of the rules need to know.
      invariant every id: Text {
        identical(db.households.row(id), (old db).households.row(id))
          or ((old db).households.row(id) is none and db.households.row(id)?.has_left == false)
      }

      name_key = households.name_key(row.household)
      if row.invitee is some(invitee) {
        if tx.members.by_name(invitee.address) is not none {
          skipped.push(row)
          continue
        }

        if not new_ids.has(name_key) { new_ids[name_key] = add_household(edit db, edit tx, row) }
        profile = Profile { name: invitee.name, household_id: new_ids.get(name_key) }
        people.add_invitee(staff, edit db, edit tx, profile, invitee.address)
        invited += 1
      } else if not new_ids.has(name_key) {
        new_ids[name_key] = households.insert(edit db, edit tx, row.household) catch _ {
          known_households += 1  // It only fails if the name is taken.
          continue
        }
      }
    }

    check_none_left_out(db, skipped)
    Added {
      households: new_ids.size,
      empty_households: new_ids.count((_, id) => db.people_in(id).is_empty()),
      people: invited,
      already_here: skipped.size,
      known_households,
    }
  }
}

// This comes last, since a later row may add a skipped row's household.
fn check_none_left_out(db: State, skipped: [Row]) {
  here = Set.of(db.households.all().map(it => households.name_key(it.value().name)))
  row = skipped.first_where(it => not here.has(households.name_key(it.household))) else return
  fail refusal(
    row.line,
    "that address is already in use, so {row.household} would be left out. Leave the address blank, or use another.",
  )
}

fn add_household(edit db: State, edit tx: Tx, row: Row) -> Text {
  households.insert(edit db, edit tx, row.household) catch _ {
    fail refusal(
      row.line,
      "{row.household} is already a household. Invite this person from its menu, or use another name.",
    )
  }
}

fn parse(text: Str) -> List<Row> {
  var rows = List<Row>()
  for index, line in text.lines() {
    if not line.is_blank() { rows.push(parse_row(index + 1, line)) }
  }

  if rows.is_empty() or rows.size > max_rows {
    fail calls.invalid("Paste from 1 to {max_rows} rows at a time.", field: "rows")
  }

  rows
}

// A spreadsheet copies a name such as Samuel "Sam" Katz with its quotation marks as they are.
const leniency = csv.Leniency { quotes: :allow_stray, trim_around_quotes: true }

// Cells that are copied from a spreadsheet have tabs between them, and typed ones have commas.
fn parse_row(number: Int, line: Str) -> Row {
  separator: csv.Separator = if line.has('\t') { '\t' } else { ',' }
  parsed = csv.rows(csv.repair(line, separator, leniency), separator) catch _ {
    fail refusal(number, "a quotation mark is out of place.")
  }

  [[household, name, email_cell]] =
    parsed else fail refusal(number, "give a household, a name and an email address.")
  address = unicode.trim(email_cell)
  if address.is_empty() {
    return Row { line: number, household: name_in(number, household), invitee: none }
  }

  if Email.read(address) is none { fail refusal(number, "“{address}” isn't an email address.") }
  invitee = Invitee { name: name_in(number, name), address }
  Row { line: number, household: name_in(number, household), invitee }
}

fn name_in(number: Int, cell: Str) -> Name {
  Name.of(unicode.trim(cell)) else fail refusal(number, "a name is blank, or over 100 characters.")
}

fn refusal(line: Int, problem: Str) -> calls.CallError {
  calls.invalid("Line {line}: {problem}", field: "rows")
}
