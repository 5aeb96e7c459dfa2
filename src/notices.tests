import calls { Edit }
import test_tabs { css }
import server/scenarios { Checkpoint, checkpoint, last_as_reply, set_peer, wait }
import ./helpers {
  add_household, at_limit, change_profile, close_round, day, id_of_household, invited, invited_as,
  open_round, pledge, record_for, set_disabled, start_year, stretching, take_back_for, treasurer,
}
import ./main { play }
import ./notices
import ./people { Profile }
import ./scenes { three_pledges, whole_congregation }

with scenarios

// Who has had a mail since then.
fn mailed(since: Checkpoint) -> List<Text> {
  wait(1m)
  everyone: List<Text> = ["ann", "bo", "cy", "di", "rabbi", "treasurer"]
  everyone.filter(name => not since.outgoing_calls("MAIL {name}@example.com").is_empty())
}

fn last_mail(since: Checkpoint, name: Str) -> Text {
  copy last_as_reply(since.outgoing_calls("MAIL {name}@example.com")).body
}

test "everyone hears that a round has closed, and each household that the next is open" {
  play(() => {
    _ = (three_pledges(), invited("di"), invited("rabbi", :rabbi))
    wait(1m)
    closing = checkpoint()
    close_round()
    expect mailed(closing) == ["ann", "bo", "cy", "di", "rabbi", "treasurer"]
    expect last_mail(closing, "rabbi").lines()[0]
      == "Sign in to see the total, and whether it covers the budget."

    opening = checkpoint()
    open_round()
    expect mailed(opening) == ["ann", "bo", "cy", "di"]
    expect last_mail(opening, "bo").lines()[0]
      == "Your last pledge stands unless you change it. The round closes in 6 days."
    expect last_mail(opening, "di").starts_with("Your household can now privately pledge")
  })
}

test "a reminder skips those who have answered or can't stretch, and goes once a day"
    with test_tabs {
  play(() => {
    ((ann, _, _), _) = (three_pledges(), invited("di"))
    close_round()
    open_round()
    pledge(ann, stretching(1_500))
    wait(1m)
    expect ann.send(Server.notices.remind()) fails e and e.kind is :forbidden

    (tab, since) = (treasurer().open_tab("/"), checkpoint())
    tab.click("Send a reminder")
    expect tab.has_text(css("body"), "A reminder is on its way to 2 households.")
    expect mailed(since) == ["cy", "di"]
    expect treasurer().send(Server.notices.remind()) fails e
      and e.message == "A reminder has already gone out in the last 24 hours."
    wait(24h)
    expect treasurer().send(Server.notices.remind()) == 2
  })
}

test "a household whose people can't sign in isn't counted as reminded" {
  play(() => {
    _ = (three_pledges(), add_household("Nobody yet"), invited("di"))
    set_disabled("di", true)
    expect treasurer().send(Server.notices.remind()) == 0
  })
}

test "a reminder that's held up isn't sent to a household that has since said it can't stretch" {
  play(() => {
    (ann, _, _) = three_pledges()
    close_round()
    open_round()
    wait(1m)
    set_peer("smtp", :down)
    expect treasurer().send(Server.notices.remind()) == 2
    pledge(ann, at_limit(1_000))
    wait(1m)
    since = checkpoint()
    set_peer("smtp", :ok)
    wait(15m)
    expect mailed(since) == ["cy"]
  })
}

test "a reminder that's held up doesn't follow someone into a household that can't stretch" {
  play(() => {
    _ = three_pledges()
    close_round()
    open_round()
    wait(1m)
    set_peer("smtp", :down)
    expect treasurer().send(Server.notices.remind()) == 2
    change_profile("ann", Profile { name: "ann", household_id: id_of_household("bo") })
    wait(1m)
    since = checkpoint()
    set_peer("smtp", :ok)
    wait(15m)
    expect mailed(since) == ["cy"]
  })
}

test "a household's people hear when an answer is recorded, corrected or taken back" {
  play(() => {
    _ = (invited("ann"), invited("bo"), invited("rabbi", :rabbi))
    for name in ["cy", "di"] {
      _ = invited_as(Profile { name, household_id: id_of_household("ann") })
    }

    set_disabled("di", true)
    start_year(10_000)
    open_round()
    wait(1m)
    for verb in ["recorded", "corrected", "taken back"] {
      since = checkpoint()
      if verb == "taken back" { take_back_for("ann") } else { record_for("ann", stretching(900)) }
      expect mailed(since) == ["ann", "cy"] and since.outgoing_calls("MAIL").size == 2
      expect last_mail(since, "ann").lines()[0]
        == "The treasurer has {verb} an answer for your household. Sign in to check where your pledge stands."
    }
  })
}

test "mail about a recorded answer goes after the close too, but not to someone who has moved" {
  play(() => {
    _ = (invited("ann"), invited("bo"))
    _ = invited_as(Profile { name: "cy", household_id: id_of_household("ann") })
    start_year(10_000)
    open_round()
    wait(1m)
    set_peer("smtp", :down)
    record_for("ann", stretching(900))
    change_profile("cy", Profile { name: "cy", household_id: id_of_household("bo") })
    close_round()
    wait(1m)
    since = checkpoint()
    set_peer("smtp", :ok)
    wait(15m)
    told = ["ann", "bo", "cy"].map(name => {
      since.outgoing_calls("MAIL {name}@example.com").count(it => it.contains("has recorded"))
    })

    expect told == [1, 0, 0]
  })
}

test "a recorded answer stops a reminder, until it's taken back" {
  play(() => {
    _ = (invited("ann"), invited("bo"))
    start_year(10_000)
    open_round()
    record_for("ann", stretching(900))
    record_for("bo", at_limit(900))
    expect treasurer().send(Server.notices.remind()) == 0
    close_round()
    open_round()
    record_for("ann", stretching(1_000))
    expect treasurer().send(Server.notices.remind()) == 0
    take_back_for("ann")
    wait(1m)
    since = checkpoint()
    expect treasurer().send(Server.notices.remind()) == 1 and mailed(since) == ["ann"]
  })
}

// Every mail that a step sends, as its reader and its subject.
fn mail_from(step: fn()) -> List<Text> {
  wait(1m)
  since = checkpoint()
  step()
  wait(1m)
  everyone = treasurer().send(Server.people.list()).map(it => Text(it.profile.name.lower_ascii()))
  mails = everyone.sorted().flat_map(name => {
    since.outgoing_calls("MAIL {name}@").map(it => Text("{name}: {it.header("subject")}"))
  })

  expect mails.size == since.outgoing_calls("MAIL").size
  mails
}

fn to_each(names: [Text], subject: Str) -> List<Text> { names.map(it => "{it}: {subject}") }

fn send_reminder() { _ = treasurer().send(Server.notices.remind()) }

test "a reminder that goes to nobody doesn't use up the day's" with test_tabs {
  play(() => {
    (adler, _, eisen) = whole_congregation()
    open_round()
    pledge(adler, stretching(1_375))
    pledge(eisen, stretching(100))
    tab = treasurer().open_tab("/")
    expect tab.has_text(css("main"), "3 households have yet to answer.")
    expect mail_from(() => {
      tab.click("Send a reminder")
      expect tab.has_text(css("body"), "No reminder was sent")
    }) == []

    _ = invited("fried")
    expect mail_from(() => send_reminder()) == ["fried: Round 2 of the dues for 5788 is still open"]
    expect Clock.now() < day(0) + 1h
  })
}

test "each mail about a round has its own readers and subject, and each round its own reminder" {
  play(() => {
    _ = whole_congregation()
    expect mail_from(() => open_round())
      == to_each(["adler", "baum", "eisen"], "Round 2 of the dues for 5788 is open")
    expect mail_from(() => send_reminder())
      == to_each(["adler", "eisen"], "Round 2 of the dues for 5788 is still open")
    everyone: List<Text> = ["adler", "baum", "eisen", "rabbi", "treasurer"]
    expect mail_from(() => close_round())
      == to_each(everyone, "Round 2 of the dues for 5788 has closed")

    open_round()
    expect mail_from(() => send_reminder())
      == to_each(["adler", "eisen"], "Round 3 of the dues for 5788 is still open")
    expect Clock.now() < day(0) + 1h
  })
}

test "no mail has a figure in it" {
  play(() => {
    since = checkpoint()
    _ = three_pledges()
    close_round()
    open_round()
    expect treasurer().send(Server.notices.remind()) == 2
    _ = invited("di")
    record_for("di", stretching(900))
    record_for("di", stretching(800))
    take_back_for("di")
    wait(1m)
    mails = since.outgoing_calls("MAIL").filter(mail => not mail.contains("/reset#"))
    texts = mails.map(mail => "{mail.header("subject")} {mail.body}")
    for ending in [
      "is open", "is still open", "has closed", "recorded", "corrected", "taken back",
    ] {
      expect texts.any(text => text.contains(ending))
    }

    // The budget, the total, the gap, and every pledge and suggestion end in "00".
    expect texts.filter(text => text.contains("00") or text.contains("$")) == []
  })
}

test "who gets each kind of mail" {
  kinds: List<(Text, Topic)> = [
    ("opened", :opened),
    ("reminder", :reminder),
    ("closed", :closed),
    ("ours", :recording("adler", :recorded)),
    ("theirs", :recording("baum", :recorded)),
  ]
  (role, standing, in_time, late) = each<(Role, Standing?, Str, Str)>(
    (:member, some(:no_pledge), "opened reminder closed ours", "closed ours"),
    (:member, some(:kept(:can_stretch)), "opened reminder closed ours", "closed ours"),
    (:member, some(:kept(:cannot_stretch)), "opened closed ours", "closed ours"),
    (:member, some(:answered), "closed ours", "closed ours"),
    (:member, none, "", ""),  // Their household has left.
    (:rabbi, none, "closed", "closed"),
    (:treasurer, none, "closed", "closed"),
    (:treasurer, some(:no_pledge), "opened reminder closed ours", "closed ours"),
  )
  reader = Reader { role, household_id: standing.map(_ => Text("adler")), standing }
  for (is_in_time, expected) in [(true, in_time), (false, late)] {
    received = kinds.filter(((_, topic)) => may_get(reader, topic, is_in_time))
    expect received.map(it => copy it.0).join(" ") == expected
  }
}

expect [119m, 2h, 47h, 71h].map(time_left) == ["under two hours", "2 hours", "47 hours", "2 days"]
