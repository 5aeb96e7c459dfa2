// Amounts and budgets, which the page checks as they're typed and the server checks again.

// The limit is far above any synagogue's budget. It keeps a gap times a pledge inside an Int.
pub const max_dollars = 1_000_000_000

pub type Dollars = Int where 0 <= it <= max_dollars, "Enter whole dollars, from 0 to 1,000,000,000."

pub type Label = Text
  where not it.is_blank() and it.char_count() <= 100, "Enter up to 100 characters."

pub data Line { key id: Int, label: Label, amount: Dollars }

// `name` is what the congregation calls the year, such as "5788".
pub data Budget { name: Label, lines: List<Line> }
  where 1 <= lines.sum(line => line.amount) <= max_dollars,
    "The budget has to come to between $1 and $1,000,000,000."

pub fn Budget.total(self) -> Dollars { @lines.sum(line => line.amount) }
