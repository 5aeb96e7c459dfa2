import calls { Edit }
import server/scenarios { anonymous, kill, start, wait }
import ./budget
import ./helpers {
  add_household, budget_of, close_round, current_round, day, invited, next_round, open_round,
  overall, start_year, treasurer,
}
import ./main { play }
import ./progress { Progress }
import ./rounds

with scenarios

fn open_first_round() {
  _ = add_household("Adler")
  start_year(900)
  open_round(closes_at: day(1))
}

test "a round closes at its deadline, even if the server was down then" {
  play(() => {
    open_first_round()
    wait(23h)
    expect overall().stage is :open(_) and overall().closed.is_empty()
    is_down = each(false, true)
    if is_down { kill() }
    wait(2h)
    if is_down { start([]) }
    wait(5s)
    expect overall().closed.map(it => (it.number, it.closed_at, it.gap)) == [(1, day(1), 900)]
    expect next_round().number == 2
  })
}

test "a deadline can be moved until it passes, but not into the past" {
  play(() => {
    open_first_round()
    expect treasurer().send(Server.rounds.move_deadline(Seen.of(current_round()), day(0))) fails e
      and e.message == "That time has already passed. Choose a later one."
    treasurer().send(Server.rounds.move_deadline(Seen.of(current_round()), day(2)))
    wait(25h)
    extended = current_round()
    wait(24h)
    expect treasurer().send(Server.rounds.move_deadline(Seen.of(extended), day(9))) fails e
      and e.message == "Round 1 has already closed."
  })
}

test "a round needs households, and a deadline that's still to come" {
  play(() => {
    start_year(900)
    expect open_round() fails e and e.message == "Add some households before you open a round."
    _ = add_household("Adler")
    expect open_round(closes_at: day(0)) fails e and e.field == "closes_at"
  })
}

test "a screen that's out of date can't open or close a round" {
  play(() => {
    open_first_round()
    (office, first) = (treasurer(), current_round())
    office.send(Server.rounds.move_deadline(Seen.of(first), day(2)))
    expect office.send(Server.rounds.close_now(Seen.of(first))) fails e
      and e.code == "changed_elsewhere"
    close_round()

    before_revision = next_round()
    _ = office.send(Server.budget.revise(1, Edit.of(budget_of(900), budget_of(800))))
    expect office.send(Server.rounds.open(Seen.of(before_revision), day(3))) fails e
      and e.code == "changed_elsewhere"

    second = next_round()
    open_round()
    expect office.send(Server.rounds.open(Seen.of(second), day(3))) fails e
      and e.message == "Round 2 is already open."
    expect office.send(Server.rounds.close_now(Seen.of(first))) fails e
      and e.message == "Round 1 has already closed."
  })
}

test "the budget can't be revised, or a year started, while a round is open" {
  play(() => {
    open_first_round()
    refusal = "The budget can't change while a round is open."
    expect treasurer().send(Server.budget.revise(1, Edit.of(budget_of(900), budget_of(1)))) fails e
      and e.message == refusal
    expect treasurer().send(Server.budget.start_year(2, budget_of(1))) fails e
      and e.message == refusal
  })
}

test "only the treasurer runs rounds, and a stranger can't see the progress" {
  play(() => {
    (other, _) = invited("ann", each(:member, :rabbi))
    open_first_round()
    seen = Seen.of(current_round())
    expect other.send(Server.rounds.close_now(seen)) fails e and e.kind is :forbidden
    expect other.send(Server.rounds.move_deadline(seen, day(3))) fails e and e.kind is :forbidden
    close_round()
    expect other.send(Server.rounds.open(Seen.of(next_round()), day(3))) fails e
      and e.kind is :forbidden
    expect anonymous().send(Server.progress.current()) fails e and e.kind is :signed_out
  })
}
