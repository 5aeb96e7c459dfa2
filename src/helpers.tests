// The steps that tests share. They go through the real exports, as the treasurer unless they're
// given someone else. A person is named by what comes before the @ in their address.
import calls { Edit, ExportCall, Seen }
import test_tabs { BrowserTab, css }
import time
import server/scenarios {
  Checkpoint, TestClient, anonymous, as_user, becomes_true, checkpoint, last_as_reply,
}
import ../share/money { Budget, Dollars, Label, Line }
import ./account
import ./budget
import ./households
import ./ledger { Entry }
import ./people { Listed, Profile }
import ./pledges { OurPledges }
import ./progress { NextRound, OpenRound, Progress }
import ./recording { Recorded }
import ./reset
import ./roles { Role }
import ./rounds
import ./shares { Figures }
import ./state { Name }

// ## People

// The settings in `play` add this account.
pub fn treasurer() -> TestClient { signed_in("treasurer") }

pub fn signed_in(name: Str) -> TestClient {
  signing_in = Server.account.sign_in("{name}@example.com", "a-password")
  as_user(name).with_login(anonymous().post_call(signing_in))
}

// Returns someone whom the treasurer has invited, and their account's id. A member gets a household
// of their own, which has their name.
pub fn invited(name: Name, role: Role = :member) -> (TestClient, Text) {
  household_id: Text? = if role is :member { add_household(name) } else { none }
  (invited_as(Profile { name, role, household_id }), listed(name).id)
}

// Returns someone who has accepted the treasurer's invitation, and has signed in.
pub fn invited_as(profile: Profile) -> TestClient {
  anonymous().send(Server.reset.set_password(invite(treasurer(), profile), "a-password"))
  signed_in(profile.name)
}

// Returns the code that's mailed.
pub fn invite(sender: TestClient, profile: Profile) -> Text {
  since = checkpoint()
  sender.send(Server.people.invite(profile, "{profile.name.lower_ascii()}@example.com"))
  mailed_code(profile.name, since)
}

// Returns the code in the newest mail to them, which starts with a link that ends in it.
pub fn mailed_code(name: Str, since: Checkpoint) -> Text {
  to_them: Text = "MAIL {name.lower_ascii()}@example.com"
  expect becomes_true(20s, () => not since.outgoing_calls(to_them).is_empty())
  line = copy last_as_reply(since.outgoing_calls(to_them)).body.lines()[0]
  Text(line.cut('#').1 else line)
}

// What the treasurer's list says of someone.
pub fn listed(name: Str) -> Listed {
  everyone = treasurer().send(Server.people.list())
  copy (everyone.first_where(it => it.email == "{name}@example.com") else panic("not listed"))
}

pub fn set_disabled(name: Str, is_disabled: Bool) {
  treasurer().send(Server.people.set_disabled(listed(name).id, is_disabled))
}

pub fn change_profile(name: Str, profile: Profile) {
  person = listed(name)
  _ = treasurer().send(Server.people.update(person.id, Edit.of(person.profile, profile)))
}

// ## Households

// Returns its id.
pub fn add_household(name: Name) -> Text { treasurer().send(Server.households.add(name)) }

pub fn id_of_household(name: Str) -> Text {
  all = treasurer().send(Server.households.list())
  copy (all.first_where(it => it.name == name)?.id else panic("there's no such household"))
}

pub fn mark_left(household: Str, has_left: Bool) {
  treasurer().send(Server.households.set_left(id_of_household(household), has_left))
}

// ## Budgets and rounds

pub fn budget_of(amount: Dollars, name: Label = "5788") -> Budget {
  Budget { name, lines: [Line { id: 0, label: "Everything", amount }] }
}

pub fn start_year(amount: Dollars) {
  treasurer().send(Server.budget.start_year(1, budget_of(amount)))
}

pub fn start_next_year(amount: Dollars) {
  treasurer().send(Server.budget.start_year(2, budget_of(amount, name: "5789")))
}

// A scene starts on Monday 2027-03-01, just after 09:00 UTC. This gives 09:00 on a later day.
pub fn day(number: Int) -> Moment {
  (time.parse("2027-03-01T09:00:00Z") else panic("that's a time")) + 24h * number
}

pub fn overall() -> Progress {
  treasurer().send(Server.progress.current()) else panic("there's no budget")
}

pub fn next_round() -> NextRound {
  :awaiting(next) = overall().stage else panic("no round can be opened")
  next
}

pub fn current_round() -> OpenRound {
  :open(round) = overall().stage else panic("no round is open")
  round
}

pub fn open_round(closes_at: Moment = day(7)) {
  treasurer().send(Server.rounds.open(Seen.of(next_round()), closes_at))
}

pub fn close_round() {
  treasurer().send(Server.rounds.close_now(Seen.of(current_round())))
}

// ## Answers

pub fn stretching(amount: Dollars) -> Figures { Figures { amount, stretch: :can_stretch } }
pub fn at_limit(amount: Dollars) -> Figures { Figures { amount, stretch: :cannot_stretch } }

pub fn ours_of(member: TestClient) -> OurPledges {
  member.send(Server.pledges.ours()) else panic("they have no household")
}

// The call that the member's form would send to the open round.
pub fn answering(member: TestClient, figures: Figures) -> ExportCall<Figures?> {
  (round, ours) = (current_round(), ours_of(member))
  change = Edit.of(ours.latest?.figures, some(figures))
  Server.pledges.answer(ours.household_id, round.year, round.number, change)
}

pub fn pledge(member: TestClient, figures: Figures) { _ = member.send(answering(member, figures)) }

pub fn entry_of(household: Str) -> Entry {
  entries = treasurer().send(Server.ledger.of_round(none, none))?.entries else []
  copy (entries.first_where(it => it.household == household) else panic("it isn't listed"))
}

pub fn figures_in(entry: Entry) -> Figures? {
  Figures { amount: try Dollars.of(try entry.amount), stretch: try entry.stretch, note: entry.note }
}

// The call that the treasurer's form would send to the open round.
pub fn recording_for(household: Str, figures: Figures) -> ExportCall<Figures?> {
  (round, entry) = (current_round(), entry_of(household))
  Server.recording.record(
    entry.id,
    round.year,
    round.number,
    Edit.of(figures_in(entry), some(figures)),
  )
}

pub fn record_for(household: Str, figures: Figures) {
  _ = treasurer().send(recording_for(household, figures))
}

// The call that would take back the answer which the list shows for the open round.
pub fn taking_back(household: Str) -> ExportCall<()> {
  (round, entry) = (current_round(), entry_of(household))
  Server.recording.take_back(Seen.of(Recorded {
    household_id: entry.id,
    year: round.year,
    round: round.number,
    amount: entry.amount else 0,
    at: entry.recorded_by?.at else Moment.epoch(),
  }))
}

pub fn take_back_for(household: Str) { treasurer().send(taking_back(household)) }

// ## The page

pub fn sign_in_by_form(tab: BrowserTab, name: Str, password: Str) {
  tab.type("Email", "{name}@example.com")
  tab.type("Password", password)
  tab.click("Sign in")
}

// Picks an item from the menu in someone's row, or a household's.
pub fn choose(tab: BrowserTab, name: Str, item: Str) {
  tab.click("Actions for {name}")
  tab.click(item)
}

// Waits for the page to catch up with someone else's change.
pub fn comes_to_show(tab: BrowserTab, text: Str) -> Bool {
  becomes_true(15s, () => tab.has_text(css("body"), text))
}
