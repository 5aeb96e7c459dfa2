// The mail about rounds. It never has a figure in it, since mail gets forwarded and read over
// shoulders.
import calls
import json { Json }
import smtp
import server/backend { Staff, Tx, User }
import server/jobs
import server/mail
import ../share/asking
import ./access
import ./account
import ./mail_settings { Mailer }
import ./pledges
import ./roles
import ./roles { Role }
import ./state { database, Round, RoundId, Standing, State }

// What the treasurer did to a household's answer.
pub table Deed | verb: Str {
  recorded     | "recorded"
  corrected    | "corrected"
  taken_back   | "taken back"
}

pub type Topic = opened | reminder | closed | recording(household_id: Text, deed: Deed)

data Notice { topic: Topic, year: Int, round: Size, person_id: Text }
Notice is Json { is_saved = true }

data Notices {}

Notices is jobs.Queue {
  name = "notices"
  Value = Notice
}

// Queues a mail for each of these people, in the change that it's about.
pub fn queue(edit tx: Tx, topic: Topic, id: RoundId, person_ids: [Text]) {
  for person_id in person_ids {
    Notices {}.add(edit tx, "rounds", Notice { topic, year: id.year, round: id.number, person_id })
  }
}

// Nudges the households that have something to answer, and returns how many there are.
export mutation remind(staff: Staff, edit db: State, edit tx: Tx) -> Int {
  id = db.open_round() else fail calls.invalid("No round is open.")
  round = db.rounds.get(id) else panic("it's open")
  if not round.takes_answers(tx.now) { fail calls.invalid("No round is open.") }
  if round.reminded_at is some(last) and tx.now < last + 24h {
    fail calls.invalid("A reminder has already gone out in the last 24 hours.")
  }

  waiting = db.households.all().keys().filter(household_id => {
    db.still_belongs(household_id)
      and account.anyone_can_sign_in(db, tx.members, household_id)
      and is_asked(db, User.of_staff(staff), id, household_id)
  })

  for household_id in waiting { queue(edit tx, :reminder, id, db.people_in(household_id)) }
  if not waiting.is_empty() { db.rounds.put(id, Round { ..round, reminded_at: tx.now }) }
  waiting.size
}

fn is_asked(db: State, user: User, id: RoundId, household_id: Str) -> Bool {
  claim if db.saved_pledge(id, household_id) is none { result }
  claim if db.visible_figures(user, id, household_id) is not none
      and pledges.has_said_no(db, household_id) {
    not result
  }

  pledge = db.pledge(user, id, household_id)
  asking.has_something_to_answer(
    has_pledge: pledge is not none,
    has_answered: pledge?.answer is not none,
    has_suggestion: () => pledges.suggestion(db, user, household_id) is not none,
  )
}

// Runs until the server stops. `account_mail.send_links` logs what's wrong with the settings.
pub fn send_queued() {
  (mailer, site_url) = (mail_settings.mailer(), mail_settings.site_url()) catch _ { return }
  Notices {}.run_calls(database, :one_peer, job => send(mailer, site_url, job.value))
}

fn send(mailer: Mailer, site_url: Href, notice: Notice) {
  member = database.members().get(notice.person_id) else return

  // Every notice leads to the sign-in form, so it's no use to anyone else.
  if not account.can_sign_in(member) { return }
  (subject, body) = mail_for(database.state(), notice, member.role, Clock.now()) else return
  address = smtp.Address.parse_international(member.name) else return
  message = smtp.Mail {
    sender: smtp.Mailbox { name: "", address: mailer.sender },
    to: [smtp.Mailbox { name: "", address }],
    subject,
    text: "{body}\n\n{site_url}\n",
  }

  with mail.Transport = mailer.relay { jobs.require_sent(mail.try_send("", message)) }
}

// Returns the subject and the text, or none if the notice isn't for this person. That's decided as
// it's sent, since a mail that was held up may no longer be true.
fn mail_for(db: State, notice: Notice, rank: Int, now: Moment) -> (Text, Text)? {
  // Whoever it was queued for, a reminder never reaches a household that can't stretch.
  claim every household: Text {
    if notice.topic is :reminder
        and result is not none
        and access.answers_for(db, notice.person_id, rank, household) {
      db.saved_figures(RoundId { year: notice.year, number: notice.round }, household)?.stretch
        != :cannot_stretch
    }
  }

  // Only a household's own people hear what the treasurer has done to its answer.
  claim if notice.topic is :recording(household, _) and result is not none {
    access.answers_for(db, notice.person_id, rank, household)
  }

  id = RoundId { year: notice.year, number: notice.round }
  round = try db.rounds.get(id)
  title = "Round {id.number} of the dues for {(try db.years.get(id.year)).budget.name}"
  household_id = access.household_of(db, notice.person_id, rank)
  standing = household_id.map(it => db.standing(id, it))
  reader = Reader { role: roles.with_rank(rank), household_id, standing }
  if not may_get(reader, notice.topic, round.takes_answers(now)) { return none }
  wording(notice.topic, title, has_pledge: standing != :no_pledge, left: round.closes_at - now)
}

// ## Who gets which mail

// Someone as they are when a mail is sent. If they answer for a household, `standing` is how that
// stands in the mail's round.
data Reader { role: Role, household_id: Text?, standing: Standing? }

fn may_get(reader: Reader, topic: Topic, is_in_time: Bool) -> Bool {
  match topic {
    :opened => is_in_time and reader.has_yet_to_answer()
    :reminder => is_in_time and reader.has_yet_to_answer() and not reader.is_spared()
    :closed => reader.role is not :member or reader.household_id is not none

    // This stays true after the round has closed, but isn't for someone who has moved since.
    :recording(household_id, _) => reader.household_id == household_id
  }
}

fn Reader.has_yet_to_answer(self) -> Bool { @standing is some(:no_pledge | :kept(_)) }

// A household that can't stretch hears that a round is open, but is never nudged. No reminder is
// queued for one, but a reader's household, or its pledge, may have changed while the mail waited.
fn Reader.is_spared(self) -> Bool { @standing == :kept(:cannot_stretch) }

// ## What it says

// Returns the subject and the text.
fn wording(topic: Topic, title: Str, has_pledge: Bool, left: Duration) -> (Text, Text) {
  match topic {
    :opened => ("{title} is open", call_to_answer(has_pledge, left))
    :reminder => ("{title} is still open", call_to_answer(has_pledge, left))
    :closed => ("{title} has closed", "Sign in to see the total, and whether it covers the budget.")
    :recording(_, deed) => (
      "{title}: an answer was {deed.verb} for you",
      "The treasurer has {deed.verb} an answer for your household. Sign in to check where your pledge stands.",
    )
  }
}

fn call_to_answer(has_pledge: Bool, left: Duration) -> Text {
  opening = if has_pledge {
    "Your last pledge stands unless you change it."
  } else {
    "Your household can now privately pledge what it's able to give."
  }

  "{opening} The round closes in {time_left(left)}."
}

// The server doesn't know its readers' time zone, so it says how long is left. That's rounded down,
// so that nobody who goes by it is late.
fn time_left(left: Duration) -> Text {
  hours = left.ms() / 3_600_000
  if hours >= 48 { return "{hours / 24} days" }
  if hours >= 2 { "{hours} hours" } else { "under two hours" }
}
