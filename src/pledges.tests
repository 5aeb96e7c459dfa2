import calls { ExportCall, Seen }
import server/scenarios { TestClient, wait }
import ./account { treasurer }
import ./budget { budget_of }
import ./main { play }
import ./people { invited }
import ./pledges
import ./rounds { close_round, current_round, day, open_round, overall, start_year }
import ./shares { at_limit, stretching }
import ./progress

with scenarios

pub fn ours_of(member: TestClient) -> OurPledges {
  member.send(Server.pledges.ours()) else panic("they have no household")
}

// The call that the member's form would send to the open round.
pub fn answering(member: TestClient, figures: Figures) -> ExportCall<Figures?> {
  round = current_round()
  Server.pledges.answer(
    round.year,
    round.number,
    Edit.of(ours_of(member).latest?.figures, some(figures)),
  )
}

pub fn pledge(member: TestClient, figures: Figures) { _ = member.send(answering(member, figures)) }

// The budget is $10,000, and the first round is open. Ann has pledged $1,000 and Cy $3,000, and
// they can stretch. Bo has pledged $4,000, and can't.
pub fn three_pledges() -> (TestClient, TestClient, TestClient) {
  (ann, bo, cy) = (invited("ann").0, invited("bo").0, invited("cy").0)
  start_year(10_000)
  open_round()
  pledge(ann, stretching(1_000))
  pledge(bo, at_limit(4_000))
  pledge(cy, stretching(3_000))
  (ann, bo, cy)
}

test "rounds repeat until the pledges cover the budget" {
  play(() => {
    (ann, bo, cy) = three_pledges()
    expect (overall().pledged, overall().answered) == (0, 3) and ours_of(ann).suggestion is none
    close_round()
    expect (overall().pledged, overall().gap) == (8_000, 2_000)
    expect [copy ann, copy bo, copy cy].map(it => ours_of(it).suggestion)
      == [some(1_500), none, some(4_500)]

    // Cy doesn't answer, and keeps $3,000. That's also all that is left to stretch.
    open_round()
    pledge(ann, at_limit(1_400))
    close_round()
    expect overall().closed.map(it => (it.pledged, it.gap, it.answered))
      == [(8_000, 2_000, 3), (8_400, 1_600, 1)]
    expect [copy ann, copy bo, copy cy].map(it => ours_of(it).suggestion)
      == [none, none, some(4_600)]

    open_round()
    pledge(cy, stretching(4_600))
    close_round()
    expect overall().stage is :covered and ours_of(cy).suggestion is none
    fourth = progress.NextRound { year: 1, number: 4, budget: 10_000 }
    expect treasurer().send(Server.rounds.open(Seen.of(fourth), day(7))) fails e
      and e.message == "The budget is covered, so there's no need for another round."
  })
}

test "a suggestion goes as soon as a household says that it can't stretch" {
  play(() => {
    (ann, bo, cy) = three_pledges()
    close_round()
    open_round()
    pledge(ann, at_limit(900))
    pledge(bo, stretching(4_000))
    expect [copy ann, copy bo, copy cy].map(it => ours_of(it).suggestion)
      == [none, none, some(4_500)]
    close_round()
    expect [ann, bo, cy].map(it => ours_of(it).suggestion) == [none, some(5_200), some(3_900)]
  })
}

test "the gap and the suggestions follow a revised budget, and a closed round doesn't" {
  play(() => {
    (ann, _, _) = three_pledges()
    close_round()
    _ = treasurer().send(Server.budget.revise(1, Edit.of(budget_of(10_000), budget_of(8_400))))
    expect (overall().gap, overall().closed[0].gap) == (400, 2_000)
      and ours_of(ann).suggestion == 1_100
    _ = treasurer().send(Server.budget.revise(1, Edit.of(budget_of(8_400), budget_of(8_000))))
    expect overall().stage is :covered and ours_of(ann).suggestion is none
  })
}

test "a late answer is refused, and doesn't land in the next round" {
  play(() => {
    (ann, _, _) = three_pledges()
    late = answering(ann, stretching(9_000))
    if each(true, false) { close_round() } else { wait(169h) }
    if each(true, false) { open_round(closes_at: day(14)) }
    expect ann.send(late) fails e
      and e.message == "Round 1 has closed, so this change wasn't saved."
    expect ours_of(ann).latest?.figures == stretching(1_000) and overall().pledged == 8_000
  })
}

test "the rabbi can't pledge, and nor can a treasurer who has no household" {
  play(() => {
    _ = three_pledges()
    (other, _) = invited("di", each(:rabbi, :treasurer))
    expect other.send(Server.pledges.ours()) is none
    expect other.send(Server.pledges.answer(1, 1, Edit.of(none, some(stretching(1))))) fails e
      and e.kind is :forbidden
  })
}

test "a new year starts afresh" {
  play(() => {
    (_, bo, _) = three_pledges()
    close_round()
    treasurer().send(Server.budget.start_year(2, budget_of(5_000, name: "5789")))
    open_round()
    expect ours_of(bo).latest is none and ours_of(bo).last_year == 4_000
    close_round()
    expect (overall().pledged, overall().gap) == (0, 5_000)
  })
}
