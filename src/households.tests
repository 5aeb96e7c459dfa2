import test_tabs { css, role }
import server/scenarios
import ./helpers {
  add_household, at_limit, choose, close_round, id_of_household, invited, listed, mark_left,
  open_round, ours_of, overall, stretching, treasurer,
}
import ./ledger
import ./main { play }
import ./notices
import ./people
import ./pledges
import ./scenes { three_pledges }

with scenarios

test "the treasurer adds a household, invites its first person, and renames it" with test_tabs {
  play(() => {
    _ = add_household("Levi")
    tab = treasurer().open_tab("/households")
    tab.click("Add a household")
    tab.type("Household name", " levi ")
    tab.click("Add")
    expect tab.has_text(css("form"), "There's already a household called levi.")
    tab.type("Household name", "Adler")
    tab.click("Add")
    tab.type("Email", "ann@example.com")
    tab.type("Name", "Ann")
    tab.click("Send invitation")
    expect tab.texts(css("tbody td")) == ["Adler", "Ann", "", "Levi", "Nobody invited yet", ""]

    choose(tab, "Adler", "Rename")
    tab.type("Household name", "Levi")
    tab.click("Save")
    expect tab.has_text(css("form"), "There's already a household called Levi.")
    tab.type("Household name", "Adler-Baum")
    tab.click("Save")
    expect listed("ann").household == "Adler-Baum"
  })
}

table Gap  | text: Str {
  space    | " "
  no_break | "\u{a0}"
  tab      | "\t"
  thin     | "\u{2009}"
}

table Mark      | text: Str {
  right_to_left | "\u{200f}"
  left_to_right | "\u{200e}"
  zero_width    | "\u{200b}"
  soft_hyphen   | "\u{ad}"
}

// One place between words: a gap, and then any more gaps and invisible marks.
data Spacing { gap: Gap, extra: [(Mark?, Gap?); 2] }

fn Spacing.text(self) -> Text {
  @gap.text + @extra.map(((mark, gap)) => "{mark?.text else ""}{gap?.text else ""}").join("")
}

test "a name is taken if it would look the same, however it's spaced" (
  spacing: [Spacing; 3],
  inside: Mark?,
) {
  (first, between, last) = (spacing[0].text(), spacing[1].text(), spacing[2].text())
  typed = "{first}Co{inside?.text else ""}hen{between}FAMILY{last}"
  expect name_key(typed) == name_key("Cohen family") and name_key(typed) != name_key("Cohenfamily")
}

test "a household that leaves stays in the closed rounds, and isn't in the next" with test_tabs {
  play(() => {
    (_, _, cy) = three_pledges()
    expect mark_left("cy", true) fails e
      and e.message == "cy has a pledge in the open round. Wait until that has closed."
    close_round()
    tab = treasurer().open_tab("/households")
    choose(tab, "cy", "Mark as left")
    tab.click("Yes, it has left")
    open_round()
    expect cy.open_tab("/")
      .is_visible("Your household is listed as having left. Please speak to the treasurer.")
    expect cy.send(
      Server.pledges.answer(id_of_household("cy"), 1, 2, Edit.of(none, some(stretching(1))))
    ) fails e and e.kind is :forbidden

    close_round()
    expect overall().closed.map(it => (it.pledged, it.households)) == [(8_000, 3), (5_000, 2)]
    for (round, count) in [(Size(1), 3), (Size(2), 2)] {
      expect treasurer().send(Server.ledger.of_round(1, round))?.entries.size == count
    }
  })
}

test "a household that's marked as left by mistake loses nothing if it's back before the next round" {
  play(() => {
    (_, _, cy) = three_pledges()
    close_round()
    for has_left in [true, false] { mark_left("cy", has_left) }
    open_round()
    expect ours_of(cy).latest?.figures == stretching(3_000)
  })
}

test "a household that's back during a round keeps its last pledge, and isn't asked for more"
    with test_tabs {
  play(() => {
    (_, bo, _) = three_pledges()
    close_round()
    mark_left("bo", true)
    open_round()
    mark_left("bo", false)
    expect ours_of(bo).latest?.figures == at_limit(4_000)
    expect bo.open_tab("/").count(css(".suggestion, form")) == 0
    expect treasurer().send(Server.notices.remind()) == 2
    close_round()
    expect overall().closed.map(it => (it.pledged, it.answered)) == [(8_000, 3), (8_000, 0)]
  })
}

test "a household that missed a round is told that its last pledge stands in the next"
    with test_tabs {
  play(() => {
    (_, bo, _) = three_pledges()
    close_round()
    mark_left("bo", true)
    open_round()
    close_round()
    mark_left("bo", false)
    tab = bo.open_tab("/")
    expect tab.is_visible(
      "Your household was away for round 2, so its last pledge of $4,000 wasn't counted."
    )
    expect tab.has_text(css("main"), "Your pledge stays as it is unless you change it in round 3")
    open_round()
    close_round()
    expect overall().closed.map(it => it.pledged) == [8_000, 4_000, 8_000]
  })
}

test "nobody else can list households or change one" {
  play(() => {
    ((other, _), _) = (invited("ann", each(:member, :rabbi)), invited("bo"))
    id = id_of_household("bo")
    expect other.send(Server.households.list()) fails e and e.kind is :forbidden
    expect other.send(Server.people.list()) fails e and e.kind is :forbidden
    expect other.send(Server.households.add("Levi")) fails e and e.kind is :forbidden
    expect other.send(Server.households.rename(id, Edit.of("bo", "Levi"))) fails e
      and e.kind is :forbidden
    expect other.send(Server.households.set_left(id, true)) fails e and e.kind is :forbidden
  })
}
