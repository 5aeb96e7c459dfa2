# Notes

## Open questions
The brief is silent on these. Each line gives the answer that the app goes by today.

- **May the treasurer see figures while a round is open?** Yes, one by one, so that a slipped digit can be caught in time. The app shows the treasurer no total until the round closes, but can't stop them from adding the figures up.
- **Is "23 of 40 households have answered" a total?** It isn't treated as one. Everyone sees that count during a round, and nothing about money.
- **What if nobody can stretch?** Nobody is asked for more. The treasurer can trim the budget, or open another round in case anyone's circumstances have changed.
- **Is there a limit on a suggestion?** No. If few can stretch, their shares are large. The treasurer sees how large before opening the next round, and the household is told that it's only a suggestion.
- **Does "can't stretch" last forever?** It lasts until the household itself says otherwise, or the year ends. Each year starts afresh.
- **Can a total give a figure away?** In a very small group it can: with two households, each can subtract its own. The brief asks for totals, so they're shown anyway.

## Rules that must always hold
Who may see and do what:

- **A member** sees the budget, the overall progress and their own household's figures. They answer for their household, and for no other.
- **The rabbi** sees the budget and the overall progress, and nothing about any one household. The rabbi doesn't pledge.
- **The treasurer** enters the budget, opens and closes rounds, keeps the lists of households and people, and sees every household's figures. The treasurer may belong to a household, and answers for that one alone.
- **Anyone else** sees nothing. People get in only by the treasurer's invitation.

The rounds:

1. Only the treasurer sees another household's figures.
2. Nobody sees a round's total until it has closed. Then everyone sees the total and the gap.
3. A late change is refused, whether the deadline has passed or the treasurer has closed the round.
4. A closed round never changes.
5. Only a household's own people can change its pledge.
6. A household that doesn't answer keeps its last pledge, and what it last said about stretching. A suggestion never becomes a pledge by itself.
7. A household that said it can't stretch is never asked for more.
8. If money is short, the gap is shared among the households that said they could stretch, in proportion to their pledges.
9. A round's total is the sum of its pledges, with each household counted once.
10. One round is open at a time, and the budget doesn't change while it is.
11. Rounds repeat until the pledges cover the budget, and then stop.
