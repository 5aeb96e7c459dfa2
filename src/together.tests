// What happens between people: stale screens, races, lost replies and crashes.
import calls { Edit, Seen }
import sim { FaultKind }
import tasks
import test_tabs { css }
import server/scenarios
import server/scenarios { kill, set_peer, start, wait }
import ./budget
import ./helpers {
  add_household, answering, at_limit, budget_of, change_profile, close_round, comes_to_show,
  current_round, day, entry_of, id_of_household, invited, invited_as, next_round, open_round,
  ours_of, overall, pledge, record_for, recording_for, start_year, stretching, taking_back,
  treasurer,
}
import ./households
import ./ledger
import ./main { play }
import ./people { Profile }
import ./pledges
import ./progress { NextRound, OpenRound }
import ./rounds
import ./scenes { three_pledges }

with scenarios

test "partners share one pledge, and neither overwrites the other unawares" with test_tabs {
  play(() => {
    (ann, _, _) = three_pledges()
    tab = invited_as(Profile { name: "al", household_id: id_of_household("ann") }).open_tab("/")
    expect tab.is_visible("Private to ann, al, and the treasurer")
    tab.click("Change our pledge")
    tab.type("Our pledge for the year", "1200")
    stale = answering(ann, stretching(5))
    pledge(ann, stretching(1_100))
    expect ann.send(stale) fails e and e.code == "changed_elsewhere"

    tab.click("Send our pledge")
    expect ours_of(ann).latest?.figures == stretching(1_100)
    tab.click("Keep mine")
    tab.click("Send our pledge")
    expect ours_of(ann).latest?.answered_by?.name == "al"
    close_round()
    expect (overall().pledged, overall().closed[0].answered) == (8_200, 3)
  })
}

test "an answer that arrives after the close is refused, and the page says so" with test_tabs {
  play(() => {
    tab = three_pledges().0.open_tab("/")
    tab.click("Change our pledge")
    tab.type("Our pledge for the year", "3000")
    tab.set_network(:late_request(5s), only: "/_calls/pledges/answer")
    tab.click("Send our pledge")
    close_round()
    expect comes_to_show(tab, "Round 1 has closed, so this change wasn't saved.")
    wait(10s)
    expect tab.texts(css(".figure")) == ["$8,000", "$1,000"]
  })
}

test "when answers race the close, the total has just those that were accepted" {
  play(() => {
    members = ["ann", "bo", "cy", "di"].map(name => invited(name).0)
    start_year(10_000)
    open_round()
    office = treasurer()
    closing = Server.rounds.close_now(Seen.of(current_round()))
    sends = members.map(member => member.new_call(answering(member, stretching(100))))
    early = each(0..=sends.size)
    racing = sends[..early] + [office.new_call(closing)] + sends[early..]
    replies = simulate(only: [], () => tasks.map_index(racing.size, i => racing[i].send()))
    accepted = replies.count(reply => reply.status() == 200) - 1
    expect replies.count(reply => reply.contains("Round 1 has closed")) == 4 - accepted
    expect overall().pledged == accepted * 100
    expect members.count(member => ours_of(member).latest is not none) == accepted
  })
}

// Nobody is invited here, which keeps each run short, and so gets it more orders.
test "when one household's answers race each other and the close, at most one counts" {
  play(() => {
    office = treasurer()
    me = office.send(Server.people.list())[0]
    home = office.send(Server.households.add("Tova's"))
    at_home = Profile { ..me.profile, household_id: home }
    _ = office.send(Server.people.update(me.id, Edit.of(me.profile, at_home)))
    office.send(Server.budget.start_year(1, budget_of(900)))
    office.send(Server.rounds.open(Seen.of(NextRound { year: 1, number: 1, budget: 900 }), day(1)))
    racing = [
      office.new_call(Server.pledges.answer(home, 1, 1, Edit.of(none, some(stretching(100))))),
      office.new_call(Server.pledges.answer(home, 1, 1, Edit.of(none, some(stretching(200))))),
      office.new_call(Server.rounds.close_now(Seen.of(OpenRound {
        year: 1,
        number: 1,
        closes_at: day(1),
      }))),
    ]
    is_accepted =
      simulate(only: [], () => tasks.map_index(3, i => racing[i].send().status() == 200))
    expect is_accepted[2] and not (is_accepted[0] and is_accepted[1])
    saved = if is_accepted[0] { 100 } else if is_accepted[1] { 200 } else { 0 }
    expect office.send(Server.progress.current())?.pledged == saved
    expect (ours_of(office).latest?.figures.amount else 0) == saved
  })
}

test "when a household's answer races a correction and a taking back, just one of them counts" {
  set_time_limit(3m)
  play(() => {
    ((ann, _), office) = (invited("ann"), treasurer())
    start_year(10_000)
    open_round()
    record_for("ann", stretching(900))
    racing = [
      ann.new_call(answering(ann, stretching(1_200))),
      office.new_call(recording_for("ann", stretching(950))),
      office.new_call(taking_back("ann")),
    ]
    first = each(0..3)
    is_accepted = simulate(
      only: [],
      () => tasks.map_index(3, i => racing[(first + i) % 3].send().status() == 200),
    )
    expect is_accepted.count(it => it) == 1
    winner = (first + (is_accepted.find(true) else panic("one was"))) % 3
    outcomes: [(ledger.Status, Int?)] = [(:answered, 1_200), (:recorded, 950), (:no_pledge, none)]
    expect (entry_of("ann").status, entry_of("ann").amount) == outcomes[winner]
  })
}

test "a pledge is saved whatever the network does" with test_tabs {
  play(() => {
    (ann, _, _) = three_pledges()
    tab = ann.open_tab("/")
    tab.click("Change our pledge")
    tab.type("Our pledge for the year", "1250")
    tab.set_network(each(:lost_request(1), :lost_reply(1), :repeat(5s)))
    tab.click("Send our pledge")
    wait(45s)
    expect tab.texts(css(".figure")) == ["$10,000", "$1,250"] and tab.count(css("form")) == 0
    expect ours_of(ann).latest?.figures == stretching(1_250)
  })
}

// A simulation only gets so many runs, which are too few for all of a scene's faults. So this deals
// the kinds into groups, and the last group has any that the others don't.
fn simulate_every_fault(work: fn()) {
  named: List<FaultKind> = [:crash, :power_loss, :error, :slow]
  if named.get(each(0..=named.size)) is some(kind) {
    simulate(only: [kind], work)
  } else {
    simulate(except: named, work)
  }
}

test "a round opens once and keeps every pledge, even if the server crashes or its disk fails" {
  set_time_limit(10m)
  play(() => {
    (_, bo, _) = three_pledges()
    close_round()
    same_call = treasurer().with_header("idempotency-key", "second-round")
    opening = Server.rounds.open(Seen.of(next_round()), day(7))
    simulate_every_fault(() => { _ = same_call.post_call(opening) })
    same_call.send(opening)
    kill()
    start([])
    expect current_round().number == 2 and ours_of(bo).latest?.figures == at_limit(4_000)
    close_round()
    expect overall().closed.map(it => it.pledged) == [8_000, 8_000]
  })
}

test "a round closes at its deadline with the right total, whatever fails just then" {
  set_time_limit(10m)
  play(() => {
    (ann, _, _) = three_pledges()
    deadline = Clock.now() + 1m
    treasurer().send(Server.rounds.move_deadline(Seen.of(current_round()), deadline))
    wait(59s)
    set_peer("smtp", :down)  // so that the faults fall on the close, and not on its mail
    simulate_every_fault(() => wait(2s))
    wait(2m)
    expect overall().closed.map(it => (it.closed_at, it.pledged)) == [(deadline, 8_000)]
    expect ours_of(ann).suggestion?.amount == 1_500
  })
}

test "someone who moves to another household, or becomes the rabbi, stops seeing their old figures" {
  play(() => {
    (ann, _, _) = three_pledges()
    new_home = add_household("On her own")
    moved =
      each(Profile { name: "ann", household_id: new_home }, Profile { name: "ann", role: :rabbi })
    change_profile("ann", moved)
    expect ann.send(Server.pledges.ours())?.latest is none
    close_round()
    expect overall().pledged == 8_000
  })
}

test "what someone typed for one household isn't saved for the one that they're moved to"
    with test_tabs {
  play(() => {
    ((ann, _), (bo, _)) = (invited("ann"), invited("bo"))
    start_year(10_000)
    open_round()
    tab = ann.open_tab("/")
    tab.type("Our pledge for the year", "100")
    tab.click("No, this is our limit")
    tab.type("A note for the treasurer (optional)", "Al has lost his job.")
    is_on_its_way = each(true, false)
    if is_on_its_way {
      tab.set_network(:late_request(5s), only: "/_calls/pledges/answer")
      tab.click("Send our pledge")
    }

    change_profile("ann", Profile { name: "ann", household_id: id_of_household("bo") })
    wait(20s)
    expect ours_of(bo).latest is none
    expect tab.is_visible("Private to ann, bo, and the treasurer")
    expect tab.value("A note for the treasurer (optional)") == ""
    if is_on_its_way { expect tab.has_text(css("body"), "so this wasn't saved.") }
  })
}

test "a treasurer who joins a household pledges like anyone else" with test_tabs {
  play(() => {
    _ = three_pledges()
    home = add_household("Tova's")
    change_profile("treasurer", Profile { name: "Tova", role: :treasurer, household_id: home })
    tab = treasurer().open_tab("/")
    tab.type("Our pledge for the year", "2000")
    tab.click("No, this is our limit")
    tab.click("Send our pledge")
    tab.click("Close now")
    tab.click("Close the round")
    expect tab.is_visible("These are your dues for 5788. Thank you.")
  })
}
