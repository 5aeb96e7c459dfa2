import calls { ExportCall }
import server/scenarios { TestClient, wait }
import ./account { treasurer }
import ./budget { budget_of }
import ./ledger { Entry }
import ./main { play }
import ./people { invited }
import ./pledges { ours_of, pledge }
import ./recording
import ./rounds { close_round, current_round, open_round, overall, start_year }
import ./shares { at_limit, stretching }
import ../share/money { Dollars }
import ./progress

with scenarios

// The budget is $10,000, and the first round is open. Adler and Baum can sign in, and Cohen and
// Dorf have nobody.
pub fn four_households() -> (TestClient, TestClient) {
  (adler, baum) = (invited("adler").0, invited("baum").0)
  for name in ["dorf", "cohen"] { _ = treasurer().send(Server.households.add(name)) }
  start_year(10_000)
  open_round()
  (adler, baum)
}

// The same, once all four have answered. That comes to $8,500.
pub fn four_answers() -> (TestClient, TestClient) {
  (adler, baum) = four_households()
  pledge(adler, stretching(1_000))
  pledge(baum, at_limit(4_000))
  record_for("cohen", stretching(3_000))
  record_for("dorf", at_limit(500))
  (adler, baum)
}

pub fn id_of(household: Str) -> Text {
  listed = treasurer().send(Server.households.list())
  copy (listed.first_where(it => it.name == household)?.id else panic("there's no such household"))
}

pub fn entry_of(household: Str) -> Entry {
  entries = treasurer().send(Server.ledger.of_round(none, none))?.entries else []
  copy (entries.first_where(it => it.household == household) else panic("it isn't listed"))
}

// The call that the treasurer's form would send to the open round.
pub fn recording_for(household: Str, figures: Figures) -> ExportCall<Figures?> {
  (round, entry) = (current_round(), entry_of(household))
  Server.recording.record(
    entry.id,
    round.year,
    round.number,
    Edit.of(figures_in(entry), some(figures)),
  )
}

fn figures_in(entry: Entry) -> Figures? {
  Figures { amount: try Dollars.of(try entry.amount), stretch: try entry.stretch, note: entry.note }
}

pub fn record_for(household: Str, figures: Figures) {
  _ = treasurer().send(recording_for(household, figures))
}

fn answered_itself(household: Str) -> Text {
  "{household} has answered for itself this year, so only its own people can change its pledge."
}

test "a recorded answer counts in the turnout, the total, the suggestions and the billing file" {
  play(() => {
    ((adler, _), (rabbi, _)) = (four_answers(), invited("rabbi", :rabbi))
    seen = rabbi.send(Server.progress.current()) else panic("there's a budget")
    expect (seen.answered, seen.households) == (4, 4)
    close_round()
    expect (overall().pledged, overall().gap) == (8_500, 1_500)
    expect ours_of(adler).suggestion?.amount == 1_375
    expect entry_of("cohen").suggested == 4_125 and entry_of("dorf").suggested is none
    expect treasurer().get("/downloads/1/1").body.lines()[1..]
      == ["adler,5788,1000", "baum,5788,4000", "cohen,5788,3000", "dorf,5788,500"]

    open_round()
    close_round()
    expect overall().closed.map(it => (it.pledged, it.answered)) == [(8_500, 4), (8_500, 0)]
  })
}

test "nothing is recorded for a household that has answered for itself, until the next year" {
  play(() => {
    (adler, _) = four_households()
    record_for("adler", stretching(900))
    correction = recording_for("adler", stretching(950))
    own = stretching(each(1_200, 900))
    pledge(adler, own)
    expect treasurer().send(correction) fails e and e.message == answered_itself("adler")

    close_round()
    open_round()
    expect record_for("adler", stretching(950)) fails e and e.message == answered_itself("adler")
    expect ours_of(adler).latest?.figures == own

    close_round()
    treasurer().send(Server.budget.start_year(2, budget_of(5_000, name: "5789")))
    open_round()
    record_for("adler", stretching(950))
    expect ours_of(adler).latest?.figures == stretching(950)
  })
}

test "a correction doesn't undo another that it hasn't seen" {
  play(() => {
    _ = four_answers()
    stale = recording_for("cohen", stretching(1))
    record_for("cohen", at_limit(3_100))
    expect treasurer().send(stale) fails e and e.code == "changed_elsewhere"
    expect figures_in(entry_of("cohen")) == at_limit(3_100) and overall().answered == 4
  })
}

test "nothing is recorded late, or for a household that has left" {
  play(() => {
    _ = four_households()
    (for_cohen, for_dorf) =
      (recording_for("cohen", stretching(700)), recording_for("dorf", stretching(700)))
    treasurer().send(Server.households.set_left(id_of("cohen"), true))
    expect treasurer().send(for_cohen) fails e
      and e.message == "cohen has left, so nothing can be recorded for it."
    if each(true, false) { close_round() } else { wait(169h) }
    if each(true, false) { open_round(closes_at: rounds.day(14)) }
    expect treasurer().send(for_dorf) fails e
      and e.message == "Round 1 has closed, so this change wasn't saved."
    expect entry_of("dorf").amount is none
  })
}

test "only the treasurer records an answer" {
  play(() => {
    ((adler, _), (rabbi, _)) = (four_households(), invited("rabbi", :rabbi))
    call = recording_for(each("adler", "cohen"), stretching(1))
    for other in [adler, rabbi] { expect other.send(call) fails e and e.kind is :forbidden }
  })
}
