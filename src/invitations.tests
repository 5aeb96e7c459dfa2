// What becomes of an invitation, above all when the treasurer who sent it goes.
import calls { Edit }
import tasks
import test_tabs { BrowserTab, css }
import server/members
import server/saved_state
import server/scenarios
import server/scenarios {
  Checkpoint, TestClient, anonymous, checkpoint, kill, last_as_reply, set_peer, start, wait,
}
import ./account
import ./helpers {
  change_profile, choose, id_of_household, invite, invited, listed, mailed_code, set_disabled,
  signed_in, treasurer,
}
import ./main
import ./main { play, usual_settings }
import ./people { Profile }
import ./reset
import ./roles { Role }
import ./roster
import ./scenes { five_households, whole_congregation }
import ./state
import ./state { database, Name }

with scenarios

// Returns the code that's mailed.
fn new_link_for(name: Str) -> Text {
  since = checkpoint()
  treasurer().send(Server.people.invite_again(listed(name).id))
  mailed_code(name, since)
}

// Opens the link and chooses a password, which accepts the invitation if it still works.
fn gets_in(code: Str) -> Bool {
  anonymous().send(Server.reset.set_password(code, "a-password")) catch e {
    expect e.code == "bad-link"
    return false
  }

  true
}

fn forgot_password_mails(name: Str) -> Bool {
  wait(11m)
  since = checkpoint()
  anonymous().send(Server.reset.send_link("{name}@example.com"))
  wait(1m)
  not since.outgoing_calls("MAIL {name}@").is_empty()
}

// Tess, a second treasurer, invites t2 as a treasurer and t3 into Adler. Returns their codes.
fn tess_invites_two() -> (Text, Text) {
  (_, (tess, _)) = (five_households(), invited("tess", :treasurer))
  (
    invite(tess, Profile { name: "t2", role: :treasurer }),
    invite(tess, Profile { name: "t3", household_id: id_of_household("adler") }),
  )
}

test "disabling a treasurer stops their invitations for good, and nobody else's" {
  play(() => {
    (t2, t3) = tess_invites_two()
    fay = invite(treasurer(), Profile { name: "fay", household_id: id_of_household("eisen") })
    set_disabled("tess", true)
    expect not gets_in(t2) and not gets_in(t3)
    kill()
    start([])
    expect not gets_in(t2) and not gets_in(t3)
    set_disabled("tess", false)
    expect not gets_in(t2) and not gets_in(t3)
    expect not forgot_password_mails("t2") and not forgot_password_mails("t3")
    expect gets_in(fay)

    (new_t2, new_t3) = (new_link_for("t2"), new_link_for("t3"))
    expect not gets_in(t2) and not gets_in(t3)
    expect gets_in(new_t2) and gets_in(new_t3)
    expect signed_in("t2").send(Server.account.me()).role is :treasurer
  })
}

test "making a treasurer a member stops the invitations that they were the last to send" {
  play(() => {
    (t2, _) = tess_invites_two()
    t3 = new_link_for("t3")
    change_profile("tess", Profile { name: "tess", household_id: id_of_household("eisen") })
    expect not gets_in(t2)
    expect gets_in(t3)
  })
}

fn needing_invitations(tab: BrowserTab) -> List<Text> {
  rows = tab.texts(css("tbody td")).chunks(6)
  rows.filter(row => row[4] == "Needs a new invitation").map(row => copy row[0])
}

test "the treasurer is told how many have stopped, and can invite them again or withdraw them"
    with test_tabs {
  play(() => {
    _ = tess_invites_two()
    _ = invite(treasurer(), Profile { name: "fay", household_id: id_of_household("eisen") })
    var tab = treasurer().open_tab("/people")
    expect tab.count(css("main .alert")) == 0
    if each(true, false) {
      choose(tab, "tess", "Disable account")
    } else {
      choose(tab, "tess", "Edit")
      tab.type(css("dialog select"), "rabbi")
      tab.click("Save")
    }

    expect tab.is_visible("2 invitations have stopped.")
    expect needing_invitations(tab) == ["t2", "t3"]
    tab.close()
    wait(200h)  // That's longer than an invitation lasts.
    tab = treasurer().open_tab("/people")
    expect tab.has_text(css("main .alert"), "2 people need a new invitation")

    ((kept, withdrawn), since) = (each(("t2", "t3"), ("t3", "t2")), checkpoint())
    choose(tab, kept, "Invite again")
    expect tab.has_text(css("main .alert"), "1 person needs a new invitation")
    choose(tab, withdrawn, "Withdraw invitation")
    expect tab.count(css("main .alert")) == 0 and not tab.is_visible(withdrawn)
    expect gets_in(mailed_code(kept, since))
  })
}

test "an invitation that was accepted stays, and so do the ones that its treasurer has sent" {
  play(() => {
    (t2, t3) = tess_invites_two()
    expect gets_in(t2) and gets_in(t3)
    fay = invite(signed_in("t2"), Profile { name: "fay", role: :rabbi })
    set_disabled("tess", true)
    expect ["t2", "t3"].all(it => listed(it).status is :active) and gets_in(fay)
  })
}

test "a stopped invitation's address can't be invited as someone else" {
  play(() => {
    _ = tess_invites_two()
    set_disabled("tess", true)
    other = Profile { name: "Someone else", role: :rabbi }
    expect treasurer().send(Server.people.invite(other, "t3@example.com")) fails e
      and e.message == "That address's invitation has stopped. Press “Invite again” under People."
    expect treasurer().send(Server.roster.invite_all("adler, Someone, t3@example.com")).people == 0
    expect listed("t3").status is :needs_invitation
  })
}

test "only a waiting invitation is sent again, and a withdrawn one frees its address"
    with test_tabs {
  play(() => {
    (_, office) = (whole_congregation(), treasurer())
    first_link = invite(office, Profile { name: "fay", household_id: id_of_household("eisen") })
    fay = listed("fay").id
    expect set_disabled("fay", false) fails e
      and e.message == "They haven't accepted an invitation. Invite them again instead."
    expect office.send(Server.people.invite_again(listed("adler").id)) fails e
      and e.message == "They've already accepted their invitation."
    office.send(Server.people.withdraw(fay))
    expect office.send(Server.people.invite_again(fay)) fails e
      and e.message == "That invitation has been withdrawn."

    new_link = invite(office, Profile { name: "fay", household_id: id_of_household("dorf") })
    expect not gets_in(first_link) and gets_in(new_link)
    expect signed_in("fay").open_tab("/").texts(css("[aria-label='Your pledge'] h2")) == ["dorf"]
  })
}

test "with a mail setting missing, nobody can be invited, but a household can be pasted" {
  play(() => {
    _ = whole_congregation()
    start(["SITE_URL="])
    (office, refusal) = (treasurer(), "This site can't send email yet.")
    expect office.send(
      Server.people.invite(Profile { name: "Abe", role: :rabbi }, "abe@example.com")
    ) fails e and e.message == refusal
    expect office.send(Server.roster.invite_all("Gold,,\nKatz,Ruth,ruth@example.com")) fails e
      and e.message == refusal
    expect office.send(Server.roster.invite_all("Gold,,")).households == 1
  })
}

// Makes the saved people as an earlier version left them. Only a treasurer may change them, so this
// does it while it adds one.
fn forget_senders() {
  with saved_state.Store = database.open(state.store_options) {
    rank = Role.treasurer.rank()
    members.add_admin_from_env_with(
      "OLD_EMAIL",
      "TREASURER_PASSWORD",
      database,
      rank,
      (draft, _) => {
        for id in draft.state.people.all().keys() {
          _ = draft.state.people.update(id, person => { person.invited_by = none })
        }
      },
    )
  }
}

fn main_on_old_data() -> u8 {
  if Env.get("OLD_EMAIL") is not none {
    forget_senders() catch _ { return 1 }
  }

  main.main()
}

test "an invitation whose sender isn't known stops, since they may have gone already" {
  scenarios.run(main_on_old_data, settings: usual_settings().map(it => it[..]), () => {
    (t2, t3) = tess_invites_two()
    expect gets_in(t3)
    start(["OLD_EMAIL=old@example.com"])
    expect not gets_in(t2) and not forgot_password_mails("t2")
    expect listed("t2").status is :needs_invitation and listed("t3").status is :active
    expect gets_in(new_link_for("t2"))
  })
}

// Tries every link that they've been mailed.
fn gets_in_by_any(name: Str, since: Checkpoint) -> Bool {
  mails = since.outgoing_calls("MAIL {name}@")
  for i in 0..mails.size {
    first_line = copy (last_as_reply(mails[..i + 1]).body.lines().first() else "")
    if first_line.cut('#').1 is some(code) and gets_in(code) { return true }
  }

  false
}

test "an invitation that races its sender's removal is refused or stopped" {
  play(() => {
    ((tess, id), office, since) = (invited("tess", :treasurer), treasurer(), checkpoint())
    demotion = Edit.of(listed("tess").profile, Profile { name: "tess", role: :rabbi })
    removal = if each(true, false) {
      office.new_call(Server.people.set_disabled(id, true))
    } else {
      office.new_call(Server.people.update(id, demotion))
    }

    racing = [
      tess.new_call(
        Server.people.invite(Profile { name: "t2", role: :treasurer }, "t2@example.com")
      ),
      removal,
      tess.new_call(Server.roster.invite_all("Levi, t3, t3@example.com")),
    ]
    replies = simulate(only: [], () => tasks.map_index(racing.size, i => racing[i].send()))
    expect replies[1].status() < 300
    wait(1m)
    expect not gets_in_by_any("t2", since) and not gets_in_by_any("t3", since)
  })
}

// ## Steps in any order, against a plain model

type Sender = tess | uri
type Guest = gil | hal | ida

// The ways to be invited.
type Way = as_treasurer | as_rabbi | in_a_list

type Step =
  | invite_again(Sender, Guest)
  | disable(Sender)
  | demote(Sender)
  | restore(Sender)
  | change_role(Guest)
  | enable(Guest)
  | forget_password(Guest)
  | restart

test "an invitation works just if its last sender has been a treasurer ever since" (
  first: [(Sender, Way); 3],
  steps: [Step; 6],
  is_mail_held: Bool,
) {
  set_time_limit(3m)
  play(() => {
    for sender in Sender.all { _ = invited(sender.name, :treasurer) }
    if is_mail_held { set_peer("smtp", :down) }
    since = checkpoint()
    var serving = Set.of(Sender.all), working = Map<Guest, Sender>()
    for guest in Guest.all {
      (sender, way) = first[Int(guest)]
      send_invitation(signed_in(sender.name), guest.name, way)
      working[guest] = sender
    }

    for step in steps {
      wait(1s)
      match step {
        :invite_again(sender, guest) => if serving.has(sender) {
          signed_in(sender.name).send(Server.people.invite_again(listed(guest.name).id))
          working[guest] = sender
        }
        :disable(sender) => {
          set_disabled(sender.name, true)
          _ = serving.swap_remove(sender)
        }
        :demote(sender) => {
          change_profile(sender.name, Profile { name: sender.name, role: :rabbi })
          _ = serving.swap_remove(sender)
        }
        :restore(sender) => {
          set_disabled(sender.name, false)
          change_profile(sender.name, Profile { name: sender.name, role: :treasurer })
          serving.add(sender)
        }
        :change_role(guest) =>
          change_profile(guest.name, Profile { name: guest.name, role: :rabbi })
        :enable(guest) =>
          _ = treasurer().post_call(Server.people.set_disabled(listed(guest.name).id, false))
        :forget_password(guest) => _ = forgot_password_mails(guest.name)
        :restart => {
          kill()
          start([])
        }
      }

      working.retain((_, sender) => serving.has(sender))
    }

    set_peer("smtp", :ok, optional: true)
    wait(61m)
    for guest in Guest.all {
      _ = forgot_password_mails(guest.name)
      expect gets_in_by_any(guest.name, since) == working.has(guest)
    }
  })
}

fn send_invitation(sender: TestClient, name: Name, way: Way) {
  if way is :in_a_list {
    _ = sender.send(Server.roster.invite_all("{name}, {name}, {name}@example.com"))
  } else {
    role: Role = if way is :as_treasurer { :treasurer } else { :rabbi }
    sender.send(Server.people.invite(Profile { name, role }, "{name}@example.com"))
  }
}
