# Notes

## Open questions
The brief is silent on these. Each line gives the answer that the app goes by today.

- **May the treasurer see figures while a round is open?** Yes, one by one, so that a slipped digit can be caught in time. The app shows the treasurer no total until the round closes, but can't stop them from adding the figures up.
- **Is "23 of 40 households have answered" a total?** It isn't treated as one. Everyone sees that count during a round, and nothing about money.
- **What if nobody can stretch?** Nobody is asked for more. The treasurer can trim the budget, or open another round in case anyone's circumstances have changed.
- **Is there a limit on a suggestion?** No. If few can stretch, their shares are large. The treasurer sees how large before opening the next round, and the household is told that it's only a suggestion.
- **Does "can't stretch" last forever?** It lasts until the household itself says otherwise, or the year ends. Each year starts afresh.
- **What if a covered budget turns out not to be,** because a pledge was mistyped or a household then leaves? A closed round is final, and no round opens while its total covers the budget. The treasurer can raise the budget above that total, open a round, and put the budget back once it has closed. Starting the year again as a new one works too, but then every pledge and every "can't stretch" is forgotten, and those households are asked afresh.
- **Does a household that leaves still owe its pledge?** The last closed round still counts it, and so do the gap, the suggestions and the billing file. If another round opens, the pledge is dropped, so the shares that were offered may not close the gap. Dropping it at once would show everyone its figure.
- **Does a household that comes back in the same year keep its pledge?** Yes, since the brief says that one that doesn't answer keeps its last pledge. It can change that like anyone else. The alternative is to have it pledge afresh, and remember only that it can't stretch.
- **Can the treasurer enter a pledge for a household that phones it in?** No. Households name their own dues, so each needs someone who can sign in.
- **Can a total give a figure away?** In a very small group it can: with two households, each can subtract its own. And if only one household answers a round, the change in the total is that household's, though nobody is told which it was. If a household leaves and nobody answers the next round, the total falls by just its pledge, and people may well know who left. The brief asks for totals, so they're shown anyway.
- **Should a household be told when the treasurer joins it?** It isn't. A treasurer can join any household, take one of its people's names, change its pledge and go again, and its card then shows that name. The alternatives are to mail a household when its people change, or to have a second treasurer move the first.
- **Should households be mailed when a deadline is brought forward?** They aren't, so a mail that said "6 days" may no longer be true. The page always shows the deadline as it is.
- **May a suggestion tell a household something about the others?** It does, since the brief shares the gap in proportion. With a $1,000 pledge and a $500 share of a $2,000 gap, a household can work out that those who can stretch pledged about $4,000 together. If it's the only one, it learns that no other household with a pledge above $0 can stretch. If there's just one other, it learns about what that one pledged, though not who it is. Someone who gets no suggestion learns none of this. Rounding suggestions more coarsely would blur it, but they would no longer be in proportion.

## Rules that must always hold
Who may see and do what:

- **A member** sees the budget, the overall progress and their own household's figures. They answer for their household, and for no other.
- **The rabbi** sees the budget and the overall progress, and nothing about any one household. The rabbi doesn't pledge.
- **The treasurer** enters the budget, opens and closes rounds, keeps the lists of households and people, and sees every household's figures. The treasurer may belong to a household, and answers for that one alone.
- **Anyone else** sees nothing. People get in only by the treasurer's invitation.

The rounds:

1. Only the treasurer sees another household's figures.
2. Nobody sees a round's total until it has closed. Then everyone sees the total and the gap.
3. A late change is refused, whether the deadline has passed or the treasurer has closed the round.
4. A closed round never changes.
5. Only a household's own people can change its pledge.
6. A household that doesn't answer keeps its last pledge, and what it last said about stretching. A suggestion never becomes a pledge by itself.
7. A household that said it can't stretch is never asked for more.
8. If money is short, the gap is shared among the households that said they could stretch, in proportion to their pledges.
9. A round's total is the sum of its pledges, with each household counted once.
10. One round is open at a time, and the budget doesn't change while it is.
11. Rounds repeat until the pledges cover the budget, and then stop.

## Other rules that people will notice
- Amounts are whole US dollars. A pledge may be $0, and may go down as well as up.
- A household can change its answer until the round closes. If two of its people change it at once, the second is asked which to keep.
- A household that has never pledged counts as $0 and gets no suggestion. Nor does one that pledged $0, since its proportion is nothing.
- A suggestion comes from the last closed round. It goes as soon as the household says that it can't stretch. One that newly says it can is included after the next close. Until then the others' shares stay as they are, even if a household has left.
- Before its first pledge, a household is shown the budget divided evenly, and what it pledged last year.
- Every round has a deadline, and closes by itself then. Until that, the treasurer can move it or close the round early. The page warns of a Friday or a Saturday.
- The budget can be revised between rounds. The gap and the suggestions follow it, so trimming it can end the rounds and raising it can restart them. Closed rounds keep the budget that they had.
- A new year can be started between rounds, once the current one has had a round. A year that has had none can be discarded, and an earlier year's budget can't be revised.
- A household can be marked as left, unless it has a pledge in the open round. It stays in closed rounds, isn't carried into the next, and its members see nothing more. If it comes back, its last pledge of the year counts again from the open round, or else from the next.
- No two households have the same name, whatever its case, spacing or invisible marks. Someone who is moved to another household sees its figures, past ones included, and no longer sees the old one's. An answer that they had typed for the old one isn't saved.
- Each person needs an address of their own. One whose invitation is still waiting can't be invited as someone else.
- A pasted list has up to 500 rows, and one bad row refuses it all. It skips addresses that have an account, and never adds anyone to a household that was already there.
- Households are emailed when a round opens, and everyone when it closes. No mail has a figure in it, and only people who can sign in get any.
- The treasurer can send a reminder once in 24 hours. It goes to households that have no pledge, or haven't answered a suggestion, and so never to one that can't stretch, even if it's held up and someone has moved there since.
- A closed round can be downloaded for billing. The file has names and amounts, and no notes.
