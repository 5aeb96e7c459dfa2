// The arithmetic of a round: adding up the pledges, and sharing out the gap.
import ../share/money { Dollars }

pub type Stretch = can_stretch | cannot_stretch

pub type Note = Text where it.char_count() <= 500, "Keep the note to 500 characters."

// What a household says in a round. Only its own people and the treasurer may see this.
pub data Figures { amount: Dollars, stretch: Stretch, note: Note = "" }

// `stretchable` is the part of `pledged` that comes from households who said they could stretch.
pub data Totals { pledged: Size, stretchable: Size }

pub fn add_up(pledges: [Figures]) -> Totals {
  claim result.pledged == pledges.sum(it => it.amount)
  claim result.stretchable
    == pledges.sum(it => if it.stretch is :can_stretch { it.amount } else { 0 })

  Totals { pledged: pledges.sum(it => it.amount), stretchable: pledges.sum(weight) }
}

fn weight(pledge: Figures) -> Dollars {
  if pledge.stretch is :can_stretch { pledge.amount } else { 0 }
}

// How far the pledges fall short of the budget.
pub fn gap(budget: Dollars, pledged: Size) -> Dollars {
  claim if pledged >= budget { result == 0 } else { pledged + result == budget }

  max(0, budget - pledged)
}

// How much more a household is asked for. Each share is rounded up to the dollar, so that equal
// pledges get equal suggestions and the gap is still closed.
pub fn share(pledge: Figures, shortfall: Dollars, stretchable: Size) -> Int {
  // Nobody is asked for more if they said they can't stretch, or if the budget is covered.
  claim if pledge.stretch is :cannot_stretch or shortfall == 0 or stretchable == 0 { result == 0 }

  // The others get the first whole dollar at or above their exact proportion.
  claim if pledge.stretch is :can_stretch and stretchable > 0 {
    (result - 1) * stretchable < shortfall * pledge.amount <= result * stretchable
  }

  // Nobody is told to give less, or to give more than the whole gap.
  claim result >= 0
  claim if pledge.amount <= stretchable { result <= shortfall }

  if stretchable == 0 { 0 } else { (shortfall * weight(pledge)).ceil_div(stretchable) }
}

// `amount` is a new pledge, which is the old one plus `share`.
pub data Suggestion { amount: Int, share: Int }

// The new figure to suggest to a household, if it's to be asked for more. `counted` is its pledge
// in the round that gave `totals`, and `stretch_now` is what it said last, which may have been
// since.
pub fn suggestion(
  counted: Figures,
  stretch_now: Stretch,
  budget: Dollars,
  totals: Totals,
) -> Suggestion? {
  claim (result is not none)
    == (counted.stretch is :can_stretch
      and stretch_now is :can_stretch
      and counted.amount > 0
      and totals.stretchable > 0
      and totals.pledged < budget)
  claim if result is some(it) {
    it.amount == counted.amount + it.share
      and it.share == share(counted, gap(budget, totals.pledged), totals.stretchable)
  }

  extra = share(counted, gap(budget, totals.pledged), totals.stretchable)
  if extra > 0 and stretch_now is :can_stretch {
    Suggestion { amount: counted.amount + extra, share: extra }
  } else {
    none
  }
}

// If every household takes its suggestion, the gap is closed, with under a dollar a household over.
pub proof fn shares_close_the_gap(pledges: [Figures], shortfall: Dollars, stretchable: Size) {
  require stretchable == pledges.sum(weight) and stretchable > 0
  claim shortfall <= pledges.sum(it => share(it, shortfall, stretchable)) < shortfall + pledges.size

  shares_are_proportional(pledges, shortfall, stretchable)
}

proof fn shares_are_proportional(pledges: [Figures], shortfall: Dollars, stretchable: Size) {
  require stretchable > 0

  spec asked = pledges.sum(it => share(it, shortfall, stretchable))
  claim 0
    <= asked * stretchable - shortfall * pledges.sum(weight)
    <= pledges.size * (stretchable - 1)

  if pledges.size > 0 {
    shares_are_proportional(pledges[..pledges.size - 1], shortfall, stretchable)
  }
}

// A household is never asked for more than one that pledged at least as much and can stretch.
pub proof fn smaller_pledge_gets_no_larger_share(
  smaller: Figures,
  larger: Figures,
  shortfall: Dollars,
  stretchable: Size,
) {
  require smaller.amount <= larger.amount and larger.stretch is :can_stretch
  claim share(smaller, shortfall, stretchable) <= share(larger, shortfall, stretchable)
}
