# Notes

## Open questions
- **When do invitations from before senders were saved stop?** The ticket could mean when someone is next disabled or demoted. The app stops them as this version first starts, since their sender may have gone already, and nothing saved shows who used to be a treasurer. Waiting would break the rule below on invitations. The cost is an "Invite again" for each one that's waiting at the upgrade.

## Rules that must always hold
Who may see and do what:

- **A member** sees the budget, the overall progress and their own household's figures. They answer for their household, and for no other.
- **The rabbi** sees the budget and the overall progress, and nothing about any one household. The rabbi doesn't pledge.
- **The treasurer** enters the budget, opens and closes rounds, keeps the lists of households and people, and sees every household's figures. The treasurer may belong to a household, and answers as that one alone. Only the treasurer records an answer, takes one back or opens the letters.
- **Anyone else** sees nothing. People get in only by the treasurer's invitation, and never by a waiting one from someone who has since been disabled or stopped being a treasurer.

The rounds:

1. Only the treasurer sees another household's figures.
2. Nobody sees a round's total until it has closed. Then everyone sees the total and the gap.
3. A late change is refused, whether the deadline has passed or the treasurer has closed the round.
4. A closed round never changes.
5. Only a household's own people can change its pledge, except that the treasurer can record an answer for one that hasn't left, and hasn't answered for itself in any round of this year.
6. A household that doesn't answer keeps its last pledge, and what it last said about stretching. A suggestion never becomes a pledge by itself.
7. A household that said it can't stretch is never asked for more.
8. If money is short, the gap is shared among the households that said they could stretch, in proportion to their pledges.
9. A round's total is the sum of its pledges, with each household counted once.
10. One round is open at a time, and the budget doesn't change while it is.
11. Rounds repeat until the pledges cover the budget, and then stop.
12. Once a household has answered for itself in a year, nothing that the treasurer records or takes back changes its pledge that year.
13. A recorded answer is never shown as the household's own, even when it's kept into a later round. Other households and the rabbi can't tell that it was recorded.
14. A letter has no other household's figures, and never asks more of one that can't stretch.
15. A sum under the list of pledges is exactly that of the rows that match, however the list is sorted or paged. Only a treasurer sees these sums.
16. Only a treasurer sees the "Left" marks, or the notice of what those households pledged. Leaving changes no closed round's total, and no gap or other household's suggestion that comes from it.
17. When a letter is printed with a slip, the treasurer can record that household's answer.

## Other rules that people will notice
- Amounts are whole US dollars. A pledge may be $0, and may go down as well as up.
- A household can change its answer until the round closes. If two of its people change it at once, the second is asked which to keep.
- During a round, everyone sees how many households have answered, and nothing about money. The treasurer sees each figure, but no sum of the pledges or of their changes.
- "Can't stretch" lasts until the household's next answer says otherwise, or the year ends. If nobody can stretch, nobody is asked for more, and the treasurer can trim the budget or open another round.
- A household that has never pledged counts as $0 and gets no suggestion. Nor does one that pledged $0, since its proportion is nothing.
- A suggestion comes from the last closed round. It goes as soon as the household says that it can't stretch. One that newly says it can is included after the next close. Until then the others' shares stay as they are, even if a household has left.
- A suggestion has no upper limit. The treasurer sees how large they are before opening the next round.
- Totals and suggestions are exact, even where that gives a figure away. With two households, each can subtract its own. If only one answers a round, or one leaves and nobody answers, the change in the total is that household's. A suggestion reveals about what those who can stretch pledged together.
- Before its first pledge, a household is shown the budget divided evenly, and what it pledged last year.
- Every round has a deadline, and closes by itself then. Until that, the treasurer can move it or close the round early. Nobody is mailed when it moves. The page warns of a Friday or a Saturday.
- The budget can be revised between rounds. The gap and the suggestions follow it, so trimming it can end the rounds and raising it can restart them. Closed rounds keep the budget that they had. To mend a covered year, raise the budget, hold a round, and put the budget back.
- A new year can be started between rounds, once the current one has had a round, and forgets every pledge and every "can't stretch". A year that has had none can be discarded, and an earlier year's budget can't be revised.
- A household can be marked as left, unless it has a pledge in the open round. It stays in closed rounds, and so in the gap, the suggestions and the billing file. It isn't carried into the next, and its members see nothing more. If it comes back, its last pledge of the year counts again from the open round, or else from the next.
- No two households have the same name, whatever its case, spacing or invisible marks. Someone who is moved to another household sees its figures, past ones included, and no longer sees the old one's. An answer that they had typed for the old one isn't saved. A household isn't told when its people change, even if the treasurer joins it.
- Each person needs an address of their own. One whose invitation is still waiting can't be invited as someone else.
- When someone is disabled or stops being a treasurer, each waiting invitation that they were the last to send stops, even if its mail hasn't gone. Restoring them doesn't revive it, and nor does "Forgot your password?". Editing an invitee doesn't count as sending.
- Someone whose invitation has stopped stays under People, marked as needing a new one, and can be invited again or withdrawn. That screen says how many there are.
- A pasted list has up to 500 rows, and one bad row refuses it all. It skips addresses that have an account, and never adds anyone to a household that was already there.
- If a pasted row's address is in use, and its household isn't here already or added by another row, the whole list is refused. The refusal names the first such line and its household. A household that has left counts as here.
- A pasted row may leave its address blank, with or without a name, but still has three cells. It adds its household and no person, or is skipped if that household was already there. Rows with the same household make one. The summary says how many households were added with nobody in them.
- Households are emailed when a round opens, and everyone when it closes. No mail has a figure in it, and only people who can sign in get any.
- The treasurer can send a reminder once in 24 hours. It goes to households that have no pledge, or haven't answered a suggestion, and so never to one that can't stretch, even if it's held up and someone has moved there since.
- A closed round can be downloaded for billing. The file has names, amounts and a last column, "Status", which is "Left" for a household that has now left. Its amount stays, since whether to collect is up to the treasurer. There are no notes.
- While no round is open, the treasurer's overview says how many households that have left are counted in this year's last round, if any are, and what they pledged in it together. One that pledged $0 is among them, and one with no pledge isn't.

The list of pledges:

- In any round of any year, the row of a household that has now left is marked "Left".
- A line under it says how many households match the search and the filters, on any page, with labeled sums of Pledge, Change and Suggested. It follows the list, in any round of any year, and there's no line when no row matches.
- Blank cells add nothing. A column has no sum if it's hidden, or blank in every matching row. A pledge of $0 isn't blank, and a change of $0 is.
- An open round has no sum of Pledge or Change, however it's filtered, since those would give its total.
- Change has its sign, and changes that cancel out come to $0. A first pledge has no change, and a household that has left has no row in later rounds, so that sum may not be the difference between two rounds' totals.
- "Can stretch" can be filtered to Yes or No, together with the search and "Answer". A household with no pledge is neither.

Recorded answers:

- The treasurer records an answer in the open round from the list of pledges. The form begins with the standing pledge, never the suggestion. If recording isn't allowed, or stops being allowed while the form is open, the treasurer is told why.
- A recorded answer counts as any other does. The treasurer can correct it, and the household's people can replace it with their own. If it has changed since a form began, the sender is asked which to keep.
- The treasurer can take back an answer that was recorded in the open round. The household then has its last pledge of the year, or none. The number who have answered goes down, so anyone who is watching can tell that one was taken back, though not whose.
- If a household answers for itself and then has nobody who can sign in, it gets a letter, but nothing can be recorded for it that year. The treasurer has to enable or invite one of its people.
- Recording, correcting and taking back are all refused after the deadline or the close, whenever the slip was posted.
- The list of pledges, and the household's card, history and letter, say who recorded a pledge and on what day. Its people can read the note. Answers from before recording was possible are the households' own.
- Those of its people who can sign in are mailed when an answer is recorded, corrected or taken back. A mail that's held up still goes after the close, but not to someone who has since moved.

Letters:

- Once the year's first round has opened, there's a letter for each household that hasn't left and has nobody who can sign in, which someone who is disabled or only invited can't. They're in order of name, each begins a new sheet, and the menus don't print.
- A letter gives the household's name, the year, the budget, any last closed round's total, the gap to the budget as it is now, and any open round's deadline, in the treasurer's time zone.
- It gives the pledge and the suggestion as the card would, or before a first pledge, the even share and last year's pledge. Once the budget is covered, it gives the dues. It never has a note.
- It doesn't repeat a suggestion that has been answered with less. Nor does the card, until someone goes to change the pledge.
- Until an open round's deadline, it asks for a reply just if the household has no pledge, or has a suggestion and hasn't answered. It does so by a slip, which has its name, the round, and room for an amount and whether it can stretch.
- A household that has answered for itself this year gets no slip. Just where it would have had one, its letter says that one of its people has to sign in to change the pledge, and that the treasurer can arrange that.
