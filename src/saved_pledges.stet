// The only ways to the table of pledges. `Private` hides a pledge's figures, but not who answered
// or when, and in a first round the keys alone say which households have. So the table is private
// too, and keep handlers out of this module.
part of state

// What's saved, for claims in other modules. Code can't call these.
pub spec fn State.saved_pledge(self, id: RoundId, household_id: Str) -> Pledge? {
  @pledges.row((id, household_id))
}

pub spec fn State.saved_figures(self, id: RoundId, household_id: Str) -> Figures? {
  (try @saved_pledge(id, household_id)).inside()
}

// A pledge's owner is the household that it's saved under, by `pledges_are_their_own`.
pub spec fn State.visible_figures(self, user: User, id: RoundId, household_id: Str) -> Figures? {
  pledge = try @saved_pledge(id, household_id)
  if access.may_see(self, user, pledge.figures.owner) { pledge.inside() } else { none }
}

pub spec fn Pledge.inside(self) -> Figures? { @figures.read(private_rows.read_as(@figures.owner)) }

// What a household said in a round. `answer` is none if that was kept from the round before.
pub data Said { figures: Figures, answer: Answer?, recorded: Answer? }

// Returns none if there's no such pledge, or if it isn't for this person to see.
pub fn State.pledge(self, user: User, id: RoundId, household_id: Str) -> Said? {
  claim result?.figures == @visible_figures(user, id, household_id)
  claim if result is some(said) {
    @saved_pledge(id, household_id)?.answer == said.answer
      and @saved_pledge(id, household_id)?.recorded == said.recorded
  }

  pledge = try @pledges.get((id, household_id))
  Said {
    figures: try access.figures(self, user, pledge),
    answer: pledge.answer,
    recorded: pledge.recorded,
  }
}

// Everyone may know this, and privacy.stet takes it as public, so it has to be only a count.
pub fn State.answers_in(self, id: RoundId) -> Int {
  claim result == min(@pledges.rows_with(it => it.answered, id).size(), 1 << 50)

  @pledges.count_by(it => it.answered, id)
}

pub proof fn index_has_just_the_answers(db: State, id: RoundId, key: (RoundId, Text)) {
  claim (db.pledges.rows_with(it => it.answered, id).get(key) is not none)
    == (key.0 == id and db.pledges.row(key)?.answer is not none)
}

pub fn State.has_open_pledge(self, _: Staff, household_id: Str) -> Bool {
  @rounds.all().keys().any(id => @is_open(id) and @pledges.has((id, household_id)))
}

// Whether the household has answered for itself in any round of that year.
pub fn State.has_own_answer(self, _: Staff, year: Int, household_id: Str) -> Bool {
  claim result == any id: RoundId {
    id.year == year
      and @rounds.row(id) is not none
      and @saved_pledge(id, household_id) is some(pledge)
      and pledge.answer is not none
      and pledge.recorded is none
  }

  @round_ids(year).any(id => {
    @pledges.get((id, household_id)) is some(pledge)
      and pledge.answer is not none
      and pledge.recorded is none
  })
}

pub type Standing = no_pledge | kept(Stretch) | answered

// This is only for the mail to a household's own people (see main.stet).
pub fn State.standing(self, id: RoundId, household_id: Str) -> Standing {
  pledge = @pledges.get((id, household_id)) else return :no_pledge
  if pledge.answer is none { :kept(look_inside(pledge).stretch) } else { :answered }
}

// This is only for closing a round (see main.stet).
pub fn State.add_up_pledges(self, id: RoundId) -> Totals {
  claim result.pledged == @pledges.all().under(id).values().sum(pledged_in)
  claim result.stretchable == @pledges.all().under(id).values().sum(stretchable_in)

  shares.add_up(@pledges.all().under(id).values().map(look_inside))
}

fn look_inside(pledge: Pledge) -> Figures {
  copy (pledge.figures.read(private_rows.read_as(pledge.figures.owner))
    else panic("that's its owner"))
}

pub fn State.save_answer(edit self, tx: Tx, id: RoundId, household_id: Str, figures: Figures) {
  @pledges.put((id, household_id), Pledge {
    figures: Private(household_id, figures),
    answer: Answer { person_id: tx.user_id, at: tx.now },
    recorded: none,
  })
}

pub fn State.record_answer(edit self, tx: Tx, id: RoundId, household_id: Str, figures: Figures) {
  answer = Answer { person_id: tx.user_id, at: tx.now }
  @pledges.put((id, household_id), Pledge {
    figures: Private(household_id, figures),
    answer,
    recorded: answer,
  })
}

// Leaves the household as the round found it, with its last pledge of the year or with none.
pub fn State.take_back_answer(edit self, id: RoundId, household_id: Str) {
  if @last_pledge(id, household_id) is some(last) {
    @pledges.put((id, household_id), last)
  } else {
    @pledges.remove((id, household_id))
  }
}

// Gives each household that has no pledge in this round a copy of its last, which stands unless
// they answer.
pub fn State.carry_pledges_into(edit self, id: RoundId) {
  claim every household_id: Text {
    if @still_belongs(household_id) and @pledges.row((id, household_id)) is none {
      pledged_before(old self, id, household_id).is_empty()
    }
  }

  household_ids = @households.all().keys()
  copies = household_ids.map(it => @pledge_to_carry(id, it))
  for done, household_id in household_ids {
    invariant every i in 0..done {
      if copies[i] is not none { @pledges.row((id, household_ids[i])) is not none }
    }

    invariant every key: (RoundId, Text) {
      identical(@pledges.row(key), (old self).pledges.row(key))
        or (key.0 == id
          and @pledges.row(key) is not none
          and identical(@pledges.row(key), (old self).pledge_to_carry(id, key.1)))
    }

    if copies[done] is some(pledge) { @pledges.put((id, household_id), pledge) }
  }
}

fn State.pledge_to_carry(self, id: RoundId, household_id: Str) -> Pledge? {
  spec is_missing = @still_belongs(household_id) and @pledges.row((id, household_id)) is none
  claim if result is some(pledge) {
    is_missing and pledge.answer is none and is_copy_of_last(self, id, household_id, pledge)
  } else {
    not is_missing or pledged_before(self, id, household_id).is_empty()
  }

  if not @still_belongs(household_id) or @pledges.has((id, household_id)) { return none }
  @last_pledge(id, household_id)
}

// A copy of the household's last pledge before this round. That's usually in the round before, but
// the household may have been away for that.
fn State.last_pledge(self, id: RoundId, household_id: Str) -> Pledge? {
  claim if result is some(pledge) {
    pledge.answer is none and is_copy_of_last(self, id, household_id, pledge)
  } else {
    pledged_before(self, id, household_id).is_empty()
  }

  last = try @round_ids(id.year)
    .last_where(it => it.number < id.number and @pledges.has((it, household_id)))
  prove pledged_before(self, id, household_id).has(last)
  prove every other in pledged_before(self, id, household_id) { other.number <= last.number }
  Pledge { ..(try @pledges.get((last, household_id))), answer: none }
}
