// Plays random years against the real server, and compares what each household is told with a
// plain model of the brief. The model shares no code with the server.
import server/scenarios
import server/scenarios { TestClient }
import ./main { play }
import ./people { invited }
import ./pledges { ours_of, pledge }
import ./rounds { close_round, open_round, overall, start_year }
import ./shares { at_limit, stretching }

type Amount = Int where 0 <= it <= 600
data Said { amount: Amount, can_stretch: Bool }

// What each of three households says in a round, if it answers.
type Answers = [Said?; 3]

const budget = 1_000

fn total(standing: [Said?]) -> Int { standing.sum(said => Int(said?.amount else 0)) }

// Counts up a dollar at a time, until the household's share is its proportion of the gap.
fn expected_suggestion(standing: [Said?], ours: Said?) -> Int? {
  said = try ours
  gap = budget - total(standing)
  if not said.can_stretch or said.amount == 0 or gap <= 0 { return none }
  flexible = total(standing.filter(it => it?.can_stretch == true))
  var extra = 0
  while extra * flexible < gap * said.amount { extra += 1 }
  said.amount + extra
}

test "totals and suggestions match a plain model" (year: [Answers; 3]) with scenarios {
  set_time_limit(3m)
  play(() => {
    members = ["ann", "bo", "cy"].map(name => invited(name).0)
    start_year(budget)
    var standing: Answers = [none; 3]
    for answers in year {
      if total(standing) >= budget { break }
      open_round()
      for i, answer in answers {
        said = answer else continue
        pledge(
          members[i],
          if said.can_stretch { stretching(said.amount) } else { at_limit(said.amount) },
        )
        standing[i] = said
      }

      close_round()
      compare(members, standing)
    }
  })
}

fn compare(members: [TestClient], standing: [Said?]) {
  shown = overall()
  expect (shown.pledged, shown.gap) == (total(standing), max(0, budget - total(standing)))
  expect (shown.stage is :covered) == (total(standing) >= budget)
  for i, member in members {
    ours = ours_of(member)
    expect (ours.latest?.figures.amount else -1) == (standing[i]?.amount else -1)
    expect ours.suggestion?.amount == expected_suggestion(standing, standing[i])
  }
}
