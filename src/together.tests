// What happens between people: stale screens, races, lost replies and crashes.
import calls { Edit, Seen }
import tasks
import test_tabs { css }
import server/scenarios
import server/scenarios { kill, start, wait }
import ./account { treasurer }
import ./households { household_id }
import ./main { play }
import ./people { Profile, invited, invited_as, listed }
import ./pledges { answering, ours_of, pledge, three_pledges }
import ./progress { comes_to_show }
import ./rounds { close_round, current_round, open_round, overall, start_year }
import ./shares { at_limit, stretching }

with scenarios

test "partners share one pledge, and neither overwrites the other unawares" with test_tabs {
  play(() => {
    (ann, _, _) = three_pledges()
    tab = invited_as(Profile { name: "al", household_id: household_id("ann") }).open_tab("/")
    expect tab.is_visible("Private to ann, al, and the treasurer")
    tab.click("Change our pledge")
    tab.type("Our pledge for the year", "1200")
    stale = answering(ann, stretching(5))
    pledge(ann, stretching(1_100))
    expect ann.send(stale) fails e and e.code == "changed_elsewhere"

    tab.click("Send our pledge")
    expect ours_of(ann).latest?.figures == stretching(1_100)
    tab.click("Keep mine")
    tab.click("Send our pledge")
    expect ours_of(ann).latest?.answered_by?.name == "al"
    close_round()
    expect (overall().pledged, overall().closed[0].answered) == (8_200, 3)
  })
}

test "an answer that arrives after the close is refused, and the page says so" with test_tabs {
  play(() => {
    tab = three_pledges().0.open_tab("/")
    tab.click("Change our pledge")
    tab.type("Our pledge for the year", "3000")
    tab.set_network(:late_request(5s), only: "/_calls/pledges/answer")
    tab.click("Send our pledge")
    close_round()
    expect comes_to_show(tab, "Round 1 has closed, so this change wasn't saved.")
    wait(10s)
    expect tab.texts(css(".figure")) == ["$8,000", "$1,000"]
  })
}

test "when answers race the close, the total has just those that were accepted" {
  play(() => {
    simulate(only: [], () => {
      members = ["ann", "bo", "cy", "di"].map(name => invited(name).0)
      start_year(10_000)
      open_round()
      office = treasurer()
      closing = Server.rounds.close_now(Seen.of(current_round()))
      answer = answering(members[0], stretching(100))
      sends = members.map(member => member.new_call(answer))
      racing = sends[..2] + [office.new_call(closing)] + sends[2..]
      replies = tasks.map_index(racing.size, i => racing[i].send())
      accepted = replies.count(reply => reply.status() == 200) - 1
      expect replies.count(reply => reply.contains("Round 1 has closed")) == 4 - accepted
      expect overall().pledged == accepted * 100
      expect members.count(member => ours_of(member).latest is not none) == accepted
    })
  })
}

test "a pledge is saved whatever the network does" with test_tabs {
  play(() => {
    (ann, _, _) = three_pledges()
    tab = ann.open_tab("/")
    tab.click("Change our pledge")
    tab.type("Our pledge for the year", "1250")
    tab.set_network(each(:lost_request(1), :lost_reply(1), :repeat(5s)))
    tab.click("Send our pledge")
    wait(45s)
    expect tab.texts(css(".figure")) == ["$10,000", "$1,250"] and tab.count(css("form")) == 0
    expect ours_of(ann).latest?.figures == stretching(1_250)
  })
}

test "a round opens once and keeps every pledge, even if the server crashes or its disk fails" {
  set_time_limit(3m)
  play(() => {
    (_, bo, _) = three_pledges()
    close_round()
    same_call = treasurer().with_header("idempotency-key", "second-round")
    opening = Server.rounds.open(Seen.of(rounds.next_round()), rounds.day(7))
    _ = simulate(() => same_call.post_call(opening))
    same_call.send(opening)
    kill()
    start([])
    expect current_round().number == 2 and ours_of(bo).latest?.figures == at_limit(4_000)
    close_round()
    expect overall().closed.map(it => it.pledged) == [8_000, 8_000]
  })
}

test "someone who moves to another household, or becomes the rabbi, stops seeing their old figures" {
  play(() => {
    (ann, _, _) = three_pledges()
    new_home = treasurer().send(Server.households.add("On her own"))
    moved =
      each(Profile { name: "ann", household_id: new_home }, Profile { name: "ann", role: :rabbi })
    _ = treasurer()
      .send(Server.people.update(listed("ann").id, Edit.of(listed("ann").profile, moved)))
    expect ann.send(Server.pledges.ours())?.latest is none
    close_round()
    expect overall().pledged == 8_000
  })
}

test "a treasurer who joins a household pledges like anyone else" with test_tabs {
  play(() => {
    _ = three_pledges()
    (office, me) = (treasurer(), listed("treasurer"))
    at_home = Profile {
      name: "Tova",
      role: :treasurer,
      household_id: office.send(Server.households.add("Tova's")),
    }

    _ = office.send(Server.people.update(me.id, Edit.of(me.profile, at_home)))
    tab = office.open_tab("/")
    tab.type("Our pledge for the year", "2000")
    tab.click("No, this is our limit")
    tab.click("Send our pledge")
    tab.click("Close now")
    tab.click("Close the round")
    expect tab.is_visible("These are your dues for 5788. Thank you.")
  })
}
