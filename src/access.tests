import calls { Edit, Seen }
import server/access_test { Customer }
import server/scenarios { TestClient, anonymous, wait }
import server/two_worlds
import ./budget
import ./helpers {
  answering, at_limit, budget_of, close_round, day, id_of_household, invited, invited_as, listed,
  mark_left, open_round, ours_of, overall, pledge, recording_for, signed_in, start_year, stretching,
  treasurer,
}
import ./households
import ./main { play }
import ./people { Profile }
import ./pledges
import ./progress { NextRound }
import ./recording { Recorded }
import ./roster
import ./rounds
import ./scenes { three_pledges }

with scenarios

// This fails if someone can see or change what's another household's, or use what's only for the
// treasurer. It finds each export by itself, so it covers those that are added later.
test "each route keeps households apart" {
  set_time_limit(5m)
  access_test.run(play_with_open_round, set_up_household, [
    :shared("/_calls/reset/*"),
    :shared_reply("/_calls/progress/* /_calls/budget/current"),
  ])
}

// Everyone is invited before the scene, so that the test has them all at hand to try each call that
// the set-up makes.
fn play_with_open_round(scene: fn()) {
  play(() => {
    _ = three_pledges()
    close_round()
    open_round()
    for name in access_test.names {
      _ = (invited(name), invited("old-{name}"), invited("rabbi-{name}", :rabbi))
      _ = invited("gone-{name}")
      mark_left("gone-{name}", true)
      home = id_of_household(name)
      _ = invited_as(Profile { name: "left-{name}", role: :treasurer, household_id: home })
    }

    scene()
  })
}

// Every other route has to refuse all but the treasurer. One that's added here and reads the State
// needs a proof in privacy.stet.
const for_anyone = "/_calls/account/* /_calls/reset/* /_calls/session /_calls/sign_out"

const for_the_rabbi =
  "/_calls/progress/current /_calls/progress/past_years /_calls/budget/current /_calls/pledges/ours"

// This is called for each of two households, on one server.
fn set_up_household(name: Str) -> Customer {
  (office, member, rabbi) = (treasurer(), signed_in(name), signed_in("rabbi-{name}"))
  (signed_out, leaver, departed) =
    (signed_in("old-{name}"), signed_in("left-{name}"), signed_in("gone-{name}"))
  expect signed_out.post("/_calls/sign_out", "").status() == 204
  leaver_id = listed("left-{name}").id
  office.send(Server.people.set_disabled(leaver_id, false))  // An invitee can't be enabled.
  newcomer = Profile {
    name: "new-{name}",
    household_id: office.send(Server.households.add("new-{name}")),
  }

  office.send(Server.people.invite(newcomer, "new-{name}@example.com"))
  pledge(member, Figures { amount: 1_800, stretch: :can_stretch, note: "A note from {name}" })
  Customer {
    people: [member],
    staff: [copy office],
    staff_only: [
      "/_calls/* /downloads/* except {for_anyone} {for_the_rabbi} /_calls/pledges/answer",
    ],
    refused: [
      (signed_out, "/_calls/* /downloads/* except /_calls/account/sign_in /_calls/reset/*"),
      (rabbi, "/_calls/* /downloads/* except {for_anyone} {for_the_rabbi}"),
      (departed, "/_calls/* /downloads/* except {for_anyone}"),
    ],
    leavers: [(leaver, office.new_call(Server.people.set_disabled(leaver_id, true)))],
  }
}

// The tests below play a scene twice, changing only a secret. Then the outsiders try every route,
// and the test fails if any of them is sent anything different.

test "while a round is open, no other household or the rabbi can tell what's been pledged" {
  set_time_limit(5m)
  is_second_round = each(true, false)
  two_worlds.run(play, worlds => {
    ((ann, bo, cy), (rabbi, _)) = (three_pledges(), invited("di", :rabbi))
    if is_second_round {
      close_round()
      open_round()
    }

    (little, plenty) = (answering(ann, at_limit(5)), answering(ann, stretching(50_000)))
    _ = worlds.secretly_either(
      owner: ann,
      outsiders: [copy bo, copy cy, copy rabbi, anonymous()],
      () => ann.post_call(little),
      () => ann.post_call(plenty),
    )
    try_writes([bo, cy, rabbi])
  })
}

test "once a round has closed, they can tell the total but not who gave what" {
  set_time_limit(5m)
  two_worlds.run(play, worlds => {
    ((ann, bo, cy), (rabbi, _)) = (three_pledges(), invited("di", :rabbi))
    both_pledge = [
      (answering(ann, stretching(1_000)), answering(bo, at_limit(4_000))),
      (answering(ann, at_limit(4_000)), answering(bo, stretching(1_000))),
    ]
    _ = worlds.secretly_either(
      owner: ann,
      outsiders: [copy cy, copy rabbi, anonymous()],
      () => {
        _ = bo.send(both_pledge[0].1)
        ann.post_call(both_pledge[0].0)
      },
      () => {
        _ = bo.send(both_pledge[1].1)
        ann.post_call(both_pledge[1].0)
      },
    )
    close_round()
    try_writes([cy, rabbi])
  })
}

test "they can tell how many households have answered, but not which, or when" {
  set_time_limit(5m)
  is_closed = each(false, true)
  two_worlds.run(play, worlds => {
    (ann, bo, cy, rabbi) =
      (invited("ann").0, invited("bo").0, invited("cy").0, invited("di", :rabbi).0)
    start_year(10_000)
    open_round()
    (from_ann, from_bo) = (answering(ann, stretching(1_000)), answering(bo, stretching(1_000)))
    _ = worlds.secretly_either(
      owner: ann,
      outsiders: [copy cy, copy rabbi, anonymous()],
      () => {
        wait(2m)
        ann.post_call(from_ann)
      },
      () => bo.post_call(from_bo),
    )
    if is_closed { close_round() }
    try_writes([cy, rabbi])
  })
}

test "they can't tell a recorded answer from a household's own" {
  set_time_limit(5m)
  is_kept = each(false, true)
  two_worlds.run(play, worlds => {
    (office, ann, bo, rabbi) =
      (treasurer(), invited("ann").0, invited("bo").0, invited("di", :rabbi).0)
    start_year(10_000)
    open_round()
    (own, recorded) = (answering(ann, stretching(1_000)), recording_for("ann", stretching(1_000)))
    _ = worlds.secretly_either(
      owner: ann,
      outsiders: [copy bo, copy rabbi, anonymous()],
      () => ann.post_call(own),
      () => office.post_call(recorded),
    )
    if is_kept {
      close_round()
      open_round()
    }

    try_writes([bo, rabbi])
  })
}

test "someone who gets no suggestion can't tell whether other households can stretch" {
  set_time_limit(5m)
  two_worlds.run(play, worlds => {
    ((ann, bo, _), (silent, _), (rabbi, _)) =
      (three_pledges(), invited("di"), invited("ed", :rabbi))
    (willing, unable) = (answering(ann, stretching(1_001)), answering(ann, at_limit(1_001)))
    _ = worlds.secretly_either(
      owner: ann,
      outsiders: [copy bo, copy silent, copy rabbi, anonymous()],
      () => ann.post_call(willing),
      () => ann.post_call(unable),
    )
    close_round()
    try_writes([bo, silent, rabbi])
  })
}

// This is a limit of privacy that follows from the brief, and that the owner has accepted.
test "a suggestion does tell a household what those who can stretch pledged together" {
  play(() => {
    (ann, _, cy) = three_pledges()
    (cy_says, together) = each((stretching(3_000), 4_000), (at_limit(3_000), 1_000))
    pledge(cy, cy_says)
    close_round()
    share = ours_of(ann).suggestion?.share else panic("Ann can stretch")
    expect overall().gap * 1_000 / share == together
  })
}

test "only the treasurer can tell what someone's email address is" {
  set_time_limit(5m)
  two_worlds.run(play, worlds => {
    (office, (bo, _, _)) = (treasurer(), three_pledges())
    rabbi = Profile { name: "Rabbi", role: :rabbi }
    _ = worlds.secretly_either(
      owner: office,
      outsiders: [copy bo, anonymous()],
      () => office.post_call(Server.people.invite(rabbi, "abe@example.com")),
      () => office.post_call(Server.people.invite(rabbi, "amy@example.com")),
    )
    try_writes([bo])
  })
}

// `two_worlds` can't make up these calls by itself, but compares the replies if a scene sends them.
fn try_writes(outsiders: [TestClient]) {
  for outsider in outsiders {
    _ = outsider.post_call(Server.budget.revise(1, Edit.of(budget_of(10_000), budget_of(1))))
    _ = outsider.post_call(Server.roster.invite_all("Levi, Abe, abe@example.com"))
    year = budget.Year { number: 1, budget: budget_of(10_000), has_rounds: false, is_locked: false }
    _ = outsider.post_call(Server.budget.discard_year(Seen.of(year)))
    next = NextRound { year: 1, number: 2, budget: 10_000 }
    _ = outsider.post_call(Server.rounds.open(Seen.of(next), day(9)))
    for household in treasurer().send(Server.households.list()) {
      for round in 1..=2 {
        guess = Edit.of(some(at_limit(5)), some(stretching(1)))
        _ = outsider.post_call(Server.pledges.answer(household.id, 1, round, guess))
        _ = outsider.post_call(Server.recording.start(household.id, 1, round))
        _ = outsider.post_call(Server.recording.record(household.id, 1, round, guess))
        recorded = Recorded { household_id: household.id, year: 1, round, amount: 5, at: day(0) }
        _ = outsider.post_call(Server.recording.take_back(Seen.of(recorded)))
      }
    }

    if outsider.send(Server.pledges.ours()) is some(ours) and ours.latest is some(latest) {
      change = Edit.of(some(latest.figures), some(stretching(1)))
      _ = outsider.post_call(Server.pledges.answer(ours.household_id, 1, latest.round, change))
    }
  }
}
