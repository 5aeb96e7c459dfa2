// Every household's figures, which only the treasurer sees. Even here, an open round has no total.
import csv
import error
import fields
import server/backend { Request, Router, Staff, User }
import server/sheets
import server/verbs { Verbs }
import ./pledges
import ./pledges { AnsweredBy }
import ./shares { Stretch }
import ./state { database, RoundId, State }

pub type Status = answered | recorded | kept | no_pledge

pub data Entry {
  key id: Text,
  household: Text,
  has_left: Bool,  // now, whichever round this is
  status: Status,
  recorded_by: AnsweredBy?,  // of a kept pledge too
  amount: Int?,
  change: Int?,  // since the round before
  stretch: Stretch?,
  suggested: Int?,
  note: Text,
}

pub Entry is fields.Fields

pub data Ledger {
  year: Int,
  year_name: Text,
  round: Int,
  round_count: Int,
  total: Int?,
  entries: List<Entry>,
}

// This is the current year's newest round unless another is named, and none if there's no such
// round.
export query of_round(staff: Staff, db: State, year: Int?, round: Size?) -> Ledger? {
  claim if succeeds and result is some(shown) {
    every row in shown.entries {
      if pledges.has_said_no(db, row.id) { row.suggested is none }
    }
  }

  claim if succeeds and result is some(shown) {
    every id: RoundId {
      if id.year == shown.year and id.number == shown.round {
        shown.total == db.rounds.row(id)?.outcome?.totals.pledged
          and every row in shown.entries { entry(db, User.of_staff(staff), id, row.id) == row }
      }
    }
  }

  chosen_year = year else db.current_year()
  number = round else db.round_ids(chosen_year).size
  ledger(db, User.of_staff(staff), RoundId { year: chosen_year, number })
}

fn ledger(db: State, user: User, id: RoundId) -> Ledger? {
  // An open round has no outcome, and so no total.
  claim if result is some(shown) { shown.total == db.rounds.row(id)?.outcome?.totals.pledged }

  round = try db.rounds.get(id)
  Ledger {
    year: id.year,
    year_name: (try db.years.get(id.year)).budget.name,
    round: id.number,
    round_count: db.round_ids(id.year).size,
    total: round.outcome?.totals.pledged,
    entries: db.households.all()
      .keys()
      .filter_map(household_id => entry(db, user, id, household_id)),
  }
}

// Only the newest round has suggestions, and lists the households that have yet to pledge.
fn entry(db: State, user: User, id: RoundId, household_id: Str) -> Entry? {
  claim if result is some(row) {
    row.id == household_id and row.amount == db.visible_figures(user, id, household_id)?.amount
  }

  claim if id.year == db.current_year() and db.is_newest(id) and db.still_belongs(household_id) {
    result?.suggested == pledges.suggestion(db, user, household_id)?.amount
  }

  claim if result is some(row) { db.households.row(household_id)?.has_left == row.has_left }
  claim if pledges.has_said_no(db, household_id) { result?.suggested is none }
  claim if result is some(row)
      and row.amount is not none
      and db.saved_pledge(id, household_id)?.recorded is some(answer) {
    row.status is not :answered and row.recorded_by?.at == answer.at
  }

  is_live = db.newest_round(db.current_year()) == id and db.still_belongs(household_id)
  pledge = pledges.in_round(db, user, id, household_id)
  if pledge is none and not is_live { return none }
  household = try db.households.get(household_id)
  Entry {
    id: household_id,
    household: household.name,
    has_left: household.has_left,
    status: if pledge is none {
      :no_pledge
    } else if pledge?.answered_by is none {
      :kept
    } else if pledge?.recorded_by is none {
      :answered
    } else {
      :recorded
    },
    recorded_by: pledge?.recorded_by,
    amount: pledge?.figures.amount,
    change: change_in(db, user, id, household_id),
    stretch: pledge?.figures.stretch,
    suggested: if is_live { pledges.suggestion(db, user, household_id)?.amount } else { none },
    note: pledge?.figures.note else "",
  }
}

fn change_in(db: State, user: User, id: RoundId, household_id: Str) -> Int? {
  earlier = try pledges.in_round(db, user, try id.previous(), household_id)
  later = try pledges.in_round(db, user, id, household_id)
  Int(later.figures.amount) - earlier.figures.amount
}

// What the next round would ask: of how many households, and how much more in percent.
pub data Outlook { households: Int, percent_more: Int }

export query outlook(staff: Staff, db: State) -> Outlook? {
  year = db.current_year()
  totals = (try db.last_outcome(year)).1.totals
  gap = shares.gap((try db.years.get(year)).budget.total(), totals.pledged)
  Outlook {
    households: db.households.all().keys().count(id => {
      db.still_belongs(id) and pledges.suggestion(db, User.of_staff(staff), id) is not none
    }),
    percent_more: if totals.stretchable > 0 { (gap * 100).ceil_div(totals.stretchable) } else { 0 },
  }
}

// The households that have left but still count in the year's last round, and what they pledged in
// it. The total keeps them, since a change in it would tell everyone that amount.
pub data Leavers { round: Int, households: Int, pledged: Int }

// This is none if there aren't any, or while a round is open.
export query leavers(staff: Staff, db: State) -> Leavers? {
  claim if succeeds {
    (result is not none)
      == (db.open_round() is none and any id: RoundId, household_id: Text {
        id.year == db.current_year()
          and db.is_last_closed(id)
          and db.households.row(household_id)?.has_left == true
          and db.visible_figures(User.of_staff(staff), id, household_id) is not none
      })
  }

  if db.open_round() is not none { return none }
  (id, _) = try db.last_outcome(db.current_year())
  gone = db.households.all().keys().filter(it => not db.still_belongs(it))
  amounts = gone.filter_map(it => db.pledge(User.of_staff(staff), id, it)?.figures.amount)
  if amounts.is_empty() { return none }
  Leavers { round: id.number, households: amounts.size, pledged: amounts.sum(it => Int(it)) }
}

// A closed round's pledges, for billing. It leaves out the notes and who could stretch, since a
// file gets passed around.
pub fn add_download(edit router: Router) {
  router.read(
    "GET /downloads/:year/:round",
    (staff: Staff, request: Request, year: Int, round: Size) => {
      database.read(request, db => {
        closed = ledger(db, User.of_staff(staff), RoundId { year, number: round })
          else fail error.not_found()
        if closed.total is none { fail error.conflict(code: "round_is_open") }
        sheets.download("pledges-round-{round}.csv", sheet_of(closed))
      })
    },
  )
}

fn sheet_of(closed: Ledger) -> csv.Writer {
  var sheet = csv.Writer.for_people(',')
  sheet.write_row(["Household", "Year", "Pledge", "Status"])
  for row in closed.entries.sorted_by(it => it.household.lower_ascii()) {
    if row.amount is some(amount) {
      sheet.write_row([
        row.household,
        closed.year_name,
        "{amount}",
        if row.has_left { "Left" } else { "" },
      ])
    }
  }

  sheet
}
