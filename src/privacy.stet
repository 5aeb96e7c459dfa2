// Proves that what a member or the rabbi is sent doesn't depend on any other household's pledge,
// and nor does a letter. Nothing calls this code. Each proof takes two congregations that look
// alike, and compares a reply in one with the same reply in the other. Add one for each new export
// that doesn't take `Staff`.
import calls { Edit }
import server/backend { Staff, Tx, User }
import ./access
import ./account
import ./budget
import ./letters
import ./pledges
import ./progress
import ./shares { Figures, Totals }
import ./state { Outcome, Round, RoundId, State }

// They can differ in any pledge at all: its figures, who gave it and when, and whether it exists.
// They agree on how many households answered each round, and on each closed round's total.
spec fn look_alike(one: State, other: State) -> Bool {
  identical(one.people, other.people)
    and identical(one.households, other.households)
    and identical(one.years, other.years)
    and identical(one.rounds.all().keys(), other.rounds.all().keys())
    and every id: RoundId {
      identical(public_part(one.rounds.row(id)), public_part(other.rounds.row(id)))
    }
    and every id: RoundId { one.answers_in(id) == other.answers_in(id) }
}

// All of a round but what those who can stretch pledged together.
spec fn public_part(saved: Round?) -> Round? {
  round = try saved
  outcome = round.outcome else return round
  Round {
    ..round,
    outcome: Outcome { ..outcome, totals: Totals { ..outcome.totals, stretchable: 0 } },
  }
}

// They also agree on one household. If that could stretch in a round, its suggestion reveals what
// all who could stretch pledged together, so they have to agree on that too.
spec fn agree_on(one: State, other: State, household: Str) -> Bool {
  every id: RoundId {
    identical(one.saved_pledge(id, household), other.saved_pledge(id, household))
      and (one.saved_figures(id, household)?.stretch != :can_stretch
        or identical(one.rounds.row(id), other.rounds.row(id)))
  }
}

spec fn look_alike_at_home(one: State, other: State, user: User) -> Bool {
  every household: Text {
    if access.answers_for(one, user.id, user.role, household) { agree_on(one, other, household) }
  }
}

// A refusal could give something away too.
type Reply<T, E> = sent(T) | refused(E)

fn reply<T, E>(export_call: fn() -> T fails E) -> Reply<T, E> {
  :sent(export_call() catch refusal { return :refused(refusal) })
}

pub fn overview_hides_pledges(one: State, other: State, user: User) -> ProofOnly<Bool>
    fails nothing {
  proved require look_alike(one, other)
  claim result

  proof same_progress(one, other, one.current_year())
  (a, b) = (reply(() => progress.current(user, one)), reply(() => progress.current(user, other)))
  proof_only(identical(a, b))
}

pub fn past_years_hide_pledges(one: State, other: State, user: User) -> ProofOnly<Bool>
    fails nothing {
  proved require look_alike(one, other)
  claim result

  prove every year: Int {
    if progress.of_year(one, year) returns a and progress.of_year(other, year) returns b {
      identical(a, b)
    }
  } by {
    same_progress(one, other, year)
  }

  prove identical(progress.earlier_years(one), progress.earlier_years(other))
  (a, b) =
    (reply(() => progress.past_years(user, one)), reply(() => progress.past_years(user, other)))
  proof_only(identical(a, b))
}

pub fn budget_hides_pledges(one: State, other: State, user: User) -> ProofOnly<Bool> fails nothing {
  proved require look_alike(one, other)
  claim result

  (a, b) = (reply(() => budget.current(user, one)), reply(() => budget.current(user, other)))
  proof_only(identical(a, b))
}

pub fn account_hides_pledges(one: State, other: State, user: User) -> ProofOnly<Bool>
    fails nothing {
  proved require look_alike(one, other)
  claim result

  (a, b) = (reply(() => account.me(user, one)), reply(() => account.me(user, other)))
  proof_only(identical(a, b))
}

pub fn our_card_hides_other_pledges(one: State, other: State, user: User) -> ProofOnly<Bool>
    fails nothing {
  proved require look_alike(one, other) and look_alike_at_home(one, other, user)
  claim result

  proof {
    if access.household_of(one, user.id, user.role) is some(household) {
      same_history(one, other, user, one.current_year(), household)
      if one.current_year() > Int.min_value() {
        same_history(one, other, user, one.current_year() - 1, household)
      }
    }
  }

  (a, b) = (reply(() => pledges.ours(user, one)), reply(() => pledges.ours(user, other)))
  proof_only(identical(a, b))
}

pub fn answering_hides_other_pledges(
  edit one: State,
  edit other: State,
  user: User,
  edit tx: Tx,
  household_id: Text,
  id: RoundId,
  change: Edit<Figures?>,
) -> ProofOnly<Bool> fails nothing {
  proved require look_alike(one, other) and look_alike_at_home(one, other, user)
  proved require tx.user_id == user.id and tx.role == user.role
  claim result

  a = reply(() => pledges.answer(user, edit one, edit tx, household_id, id.year, id.number, change))
  b = reply(
    () => pledges.answer(user, edit other, edit tx, household_id, id.year, id.number, change)
  )
  proof_only(identical(a, b))
}

// The rest of a letter is the overview, which `same_progress` covers.
pub fn letter_hides_other_pledges(
  one: State,
  other: State,
  staff: Staff,
  household: Text,
  now: Moment,
) -> ProofOnly<Bool> fails nothing {
  proved require look_alike(one, other) and agree_on(one, other, household)
  proved require one.current_year() > 0  // Years count from 1.
  claim result

  user = User.of_staff(staff)
  proof {
    same_rounds(one, other, one.current_year())
    same_history(one, other, user, one.current_year(), household)
    same_history(one, other, user, one.current_year() - 1, household)
  }

  prove identical(
    pledges.last_year(one, user, household),
    pledges.last_year(other, user, household),
  )
  (a, b) =
    (letters.letter(one, staff, household, now), letters.letter(other, staff, household, now))
  prove (a is none) == (b is none)
  prove identical(a?.household, b?.household)
  prove identical(a?.suggestion, b?.suggestion)
  prove identical(a?.last_year, b?.last_year)
  prove a?.has_slip == b?.has_slip
    and a?.needs_sign_in == b?.needs_sign_in
    and a?.was_away == b?.was_away
  prove identical(a?.pledge, b?.pledge)
  proof_only(identical(a, b))
}

// ## Lemmas

proof fn same_rounds(one: State, other: State, year: Int) {
  require look_alike(one, other)
  claim one.current_year() == other.current_year()
  claim identical(one.round_ids(year), other.round_ids(year))
  claim one.newest_round(year) == other.newest_round(year)
  claim one.last_outcome(year)?.0 == other.last_outcome(year)?.0
  claim one.last_outcome(year)?.1.totals.pledged == other.last_outcome(year)?.1.totals.pledged
  claim one.open_round() == other.open_round()
  claim one.household_count() == other.household_count()
}

proof fn same_progress(one: State, other: State, year: Int) {
  require look_alike(one, other)
  claim if progress.of_year(one, year) returns a and progress.of_year(other, year) returns b {
    identical(a, b)
  }

  same_rounds(one, other, year)
  same_closed_rounds(one, other, year)
}

proof fn same_closed_rounds(one: State, other: State, year: Int) {
  require look_alike(one, other)
  claim identical(progress.closed_rounds(one, year), progress.closed_rounds(other, year))

  prove every id: RoundId {
    identical(progress.closed_round(one, id), progress.closed_round(other, id))
  }
}

proof fn same_history(one: State, other: State, user: User, year: Int, household: Str) {
  require look_alike(one, other) and agree_on(one, other, household)
  claim identical(
    pledges.history(one, user, year, household),
    pledges.history(other, user, year, household),
  )
  claim identical(
    pledges.newest_in_year(one, user, year, household),
    pledges.newest_in_year(other, user, year, household),
  )
  claim identical(
    pledges.suggestion(one, user, household),
    pledges.suggestion(other, user, household),
  )
  claim identical(
    letters.pledge_from_any_round(one, user, household),
    letters.pledge_from_any_round(other, user, household),
  )

  same_rounds(one, other, year)
  same_rounds(one, other, one.current_year())
  prove every id: RoundId {
    identical(
      pledges.in_round(one, user, id, household),
      pledges.in_round(other, user, id, household),
    )
  }
}
