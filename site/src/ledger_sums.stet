// What the line under the list of pledges says. It's worked out from the rows that the treasurer
// was sent, so the server still has no total for an open round.
import ../../src/ledger { Entry }

pub data Sums { households: Size, amount: Int? = none, change: Int? = none, suggested: Int? = none }

// `rows` are all those that match, and `fields` are those of the columns that are showing.
pub fn add_up(rows: [Entry], fields: [Text], is_open: Bool) -> Sums? {
  if rows.is_empty() { return none }

  var sums = Sums { households: rows.size }
  if fields.has("suggested") { sums.suggested = sum_of(rows.map(it => it.suggested)) }

  // Nobody sees an open round's total. The sums under a few filters would add up to it, and so
  // would the changes and the last round's total. Suggestions come from the last closed round.
  if is_open { return sums }
  if fields.has("amount") { sums.amount = sum_of(rows.map(it => it.amount)) }
  if fields.has("change") { sums.change = sum_of(rows.map(change_shown)) }
  sums
}

// The cell is blank if the pledge stayed the same.
pub fn change_shown(entry: Entry) -> Int? {
  if entry.change == 0 { none } else { entry.change }
}

fn sum_of(cells: [Int?]) -> Int? {
  if cells.all(it => it is none) { none } else { cells.sum(it => it else 0) }
}
