// What becomes of a waiting invitation when the treasurer who sent it goes.
import calls { Edit }
import server/scenarios { TestClient, anonymous, checkpoint, kill, set_peer, start, wait }
import ./account { mailed_code, signed_in, treasurer }
import ./households { household_id }
import ./ledger { five_households }
import ./main { play }
import ./people { Profile, invited, listed }
import ./reset

with scenarios

// These two return the code that's mailed.
fn invite(sender: TestClient, profile: Profile) -> Text {
  since = checkpoint()
  sender.send(Server.people.invite(profile, "{profile.name}@example.com"))
  mailed_code(profile.name, since)
}

fn invite_again(name: Str) -> Text {
  since = checkpoint()
  treasurer().send(Server.people.invite_again(listed(name).id))
  mailed_code(name, since)
}

// Opens the link and chooses a password, which accepts the invitation if it still works.
fn gets_in(code: Str) -> Bool {
  anonymous().send(Server.reset.set_password(code, "a-password")) catch e {
    expect e.code == "bad-link"
    return false
  }

  true
}

fn forgot_password_mails(name: Str) -> Bool {
  wait(11m)
  since = checkpoint()
  anonymous().send(Server.reset.send_link("{name}@example.com"))
  wait(1m)
  not since.outgoing_calls("MAIL {name}@").is_empty()
}

fn set_disabled(name: Str, is_disabled: Bool) {
  treasurer().send(Server.people.set_disabled(listed(name).id, is_disabled))
}

fn change_to(profile: Profile) {
  person = listed(profile.name)
  _ = treasurer().send(Server.people.update(person.id, Edit.of(person.profile, profile)))
}

// Tess, a second treasurer, invites t2 as a treasurer and t3 into Adler. Returns their codes.
fn tess_invites_two() -> (Text, Text) {
  (_, (tess, _)) = (five_households(), invited("tess", :treasurer))
  (
    invite(tess, Profile { name: "t2", role: :treasurer }),
    invite(tess, Profile { name: "t3", household_id: household_id("adler") }),
  )
}

test "disabling a treasurer stops their invitations for good, and nobody else's" {
  play(() => {
    (t2, t3) = tess_invites_two()
    fay = invite(treasurer(), Profile { name: "fay", household_id: household_id("eisen") })
    set_disabled("tess", true)
    expect not gets_in(t2) and not gets_in(t3)
    kill()
    start([])
    expect not gets_in(t2) and not gets_in(t3)
    set_disabled("tess", false)
    expect not gets_in(t2) and not gets_in(t3)
    expect not forgot_password_mails("t2") and not forgot_password_mails("t3")
    expect gets_in(fay)

    (new_t2, new_t3) = (invite_again("t2"), invite_again("t3"))
    expect not gets_in(t2) and not gets_in(t3)
    expect gets_in(new_t2) and gets_in(new_t3)
    expect signed_in("t2").send(Server.account.me()).role is :treasurer
  })
}

test "making a treasurer a member stops the invitations that they were the last to send" {
  play(() => {
    (t2, _) = tess_invites_two()
    t3 = invite_again("t3")
    change_to(Profile { name: "tess", household_id: household_id("eisen") })
    expect not gets_in(t2)
    expect gets_in(t3)
  })
}
