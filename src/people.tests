import test_tabs { css }
import server/scenarios { TestClient, anonymous, checkpoint }
import ./account
import ./helpers { add_household, choose, invited, listed, mailed_code, signed_in, treasurer }
import ./households
import ./main { play }
import ./people
import ./reset

with scenarios

test "the treasurer invites someone to a household, changes their role, and disables them"
    with test_tabs {
  play(() => {
    _ = add_household("Adler")
    (office, since) = (treasurer().open_tab("/people"), checkpoint())
    office.click("Invite someone")
    office.type(css("dialog [type=email]"), "ann@example.com")
    office.type(test_tabs.role(:field, "Name"), "Ann")
    office.click("Send invitation")
    expect office.is_visible("Choose the household that they belong to.")
    office.type(css("dialog [role=combobox]"), "adl")
    office.click(test_tabs.role(:option, "Adler"))
    office.click("Send invitation")
    expect office.texts(css("tbody td"))[..5]
      == ["Ann", "ann@example.com", "Adler", "Member", "Invited"]

    anonymous().send(Server.reset.set_password(mailed_code("ann", since), "a-password"))
    ann = signed_in("ann")
    office.reload()
    choose(office, "Ann", "Edit")
    office.type(css("dialog select"), "rabbi")
    office.click("Save")
    expect office.texts(css("tbody td"))[2..5] == ["", "Rabbi", "Active"]
    expect ann.send(Server.account.me()).role is :rabbi

    choose(office, "Ann", "Disable account")
    expect ann.send(Server.account.me()) fails e and e.kind is :signed_out
  })
}

test "a new invitation ends the old link, and so does withdrawing it" {
  play(() => {
    (office, start) = (treasurer(), checkpoint())
    office.send(Server.people.invite(Profile { name: "Ann", role: :rabbi }, "ann@example.com"))
    first_code = mailed_code("ann", start)
    since = checkpoint()
    office.send(Server.people.invite_again(listed("ann").id))
    second_code = mailed_code("ann", since)
    expect anonymous().send(Server.reset.set_password(first_code, "a-password")) fails _
    office.send(Server.people.withdraw(listed("ann").id))
    expect anonymous().send(Server.reset.set_password(second_code, "a-password")) fails _
  })
}

test "inviting an address again doesn't replace the person who was invited at it" {
  play(() => {
    office = treasurer()
    ann = Profile { name: "Ann", household_id: office.send(Server.households.add("Adler")) }
    bo = Profile { name: "Bo", household_id: office.send(Server.households.add("Baum")) }
    since = checkpoint()
    office.send(Server.people.invite(ann, "ann@example.com"))
    code = mailed_code("ann", since)
    expect office.send(Server.people.invite(bo, each("ann@example.com", "ANN@example.com"))) fails e
      and e.message
        == "That address has already been invited. You can edit that person under People."
    expect listed("ann").profile == ann
    anonymous().send(Server.reset.set_password(code, "a-password"))
  })
}

test "a member needs a real household, and the rabbi can't have one" {
  play(() => {
    office = treasurer()
    adler = office.send(Server.households.add("Adler"))
    profile = each(
      Profile { name: "Ann" },
      Profile { name: "Ann", household_id: "nowhere" },
      Profile { name: "Ann", role: :rabbi, household_id: adler },
    )
    expect office.send(Server.people.invite(profile, "ann@example.com")) fails e
      and e.kind is :invalid
    expect office.send(Server.people.list()).size == 1
  })
}

test "nobody else can invite someone, give a role or disable an account" {
  play(() => {
    ((ann, ann_id), (_, bo_id)) = (invited("ann", each(:member, :rabbi)), invited("bo"))
    promoted = Profile { name: "ann", role: :treasurer }
    expect ann.send(Server.people.invite(promoted, "cy@example.com")) fails e
      and e.kind is :forbidden
    expect ann.send(Server.people.update(ann_id, Edit.of(listed("ann").profile, promoted))) fails e
      and e.kind is :forbidden
    expect ann.send(Server.people.set_disabled(bo_id, true)) fails e and e.kind is :forbidden
  })
}

test "a treasurer can disable another, even the first, but can't disable or demote themselves" {
  play(() => {
    ((ann, ann_id), first) = (invited("ann", :treasurer), treasurer())
    demotion = Edit.of(listed("ann").profile, Profile { name: "ann", role: :rabbi })
    ann.send(Server.people.set_disabled(listed("treasurer").id, true))
    expect first.send(Server.people.list()) fails e and e.kind is :signed_out
    expect ann.send(Server.people.set_disabled(ann_id, true)) fails e and e.kind is :forbidden
    expect ann.send(Server.people.update(ann_id, demotion)) fails e and e.kind is :forbidden
  })
}
