// What the line under the list of pledges says. It's worked out from the rows that the treasurer
// was sent, so the server still has no total for an open round.
import ../../src/ledger { Entry }

pub data Sums { households: Size, amount: Int? = none, change: Int? = none, suggested: Int? = none }

// `rows` are all those that match, and `fields` are those of the columns that are showing.
pub fn add_up(rows: [Entry], fields: [Text], is_open: Bool) -> Sums? {
  claim (result is none) == rows.is_empty()
  claim if result is some(line) { line.households == rows.size }

  // A column has a sum just if it's showing and has a cell that isn't blank.
  claim (result?.amount is not none)
    == (not is_open and fields.has("amount") and any row in rows { row.amount is not none })
  claim (result?.change is not none)
    == (not is_open and fields.has("change") and any row in rows { (row.change else 0) != 0 })
  claim (result?.suggested is not none)
    == (fields.has("suggested") and any row in rows { row.suggested is not none })

  claim if result?.amount is some(sum) { sum == rows.sum(row => row.amount else 0) }
  claim if result?.change is some(sum) { sum == rows.sum(row => row.change else 0) }
  claim if result?.suggested is some(sum) { sum == rows.sum(row => row.suggested else 0) }

  if rows.is_empty() { return none }

  var sums = Sums { households: rows.size }
  if fields.has("suggested") { sums.suggested = sum_of(rows.map(it => it.suggested)) }

  // Nobody sees an open round's total. The sums under a few filters would add up to it, and so
  // would the changes and the last round's total. Suggestions come from the last closed round.
  if is_open { return sums }
  if fields.has("amount") { sums.amount = sum_of(rows.map(it => it.amount)) }
  if fields.has("change") { sums.change = sum_of(rows.map(change_shown)) }
  sums
}

// Whatever is pledged in an open round, the line says the same.
pub proof fn open_round_gives_nothing_away(rows: [Entry], others: [Entry], fields: [Text]) {
  require rows.map(it => it.suggested) == others.map(it => it.suggested)
  claim add_up(rows, fields, true) == add_up(others, fields, true)
}

// The cell is blank if the pledge stayed the same.
pub fn change_shown(entry: Entry) -> Int? {
  if entry.change == 0 { none } else { entry.change }
}

fn sum_of(cells: [Int?]) -> Int? {
  if cells.all(it => it is none) { none } else { cells.sum(it => it else 0) }
}
