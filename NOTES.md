# Notes

## Rules that must always hold
Who may see and do what:

1. **A member** sees the budget, the overall progress and their own household's figures. They answer for their household, and for no other.
2. **The rabbi** sees the budget and the overall progress, and nothing about any one household. The rabbi doesn't pledge.
3. **The treasurer** enters the budget, opens and closes rounds, and keeps the lists of households and people. The treasurer may belong to a household, and answers as that one alone.
4. **Only the treasurer** sees another household's figures, the letters, the sums under the list of pledges, the "Left" marks and the notice of what those households pledged.
5. **Anyone else** sees nothing. People get in only by the treasurer's invitation, and never by a waiting one from someone who has since been disabled or stopped being a treasurer.

Rounds:

6. One round is open at a time, and the budget doesn't change while it is. Rounds repeat until the pledges cover the budget, and then stop.
7. Nobody sees a round's total until it has closed. Then everyone sees the total and the gap.
8. A round's total is the sum of its pledges, with each household counted once. A sum under the list of pledges is exactly that of the rows that match, however the list is sorted or paged.
9. Once the deadline has passed or the treasurer has closed the round, nothing is answered, recorded, corrected or taken back in it.
10. A closed round never changes. A household's leaving doesn't change its total, or the gap and the other households' suggestions that come from it.

Pledges:

11. Only a household's own people can change its pledge, except that the treasurer can record an answer, or take a recorded one back, for a household that hasn't left and hasn't answered for itself in any round of this year.
12. A household that doesn't answer keeps its last pledge, and what it last said about stretching. A suggestion never becomes a pledge by itself.
13. If money is short, the gap is shared among the households that said they could stretch, in proportion to their pledges.
14. A household that said it can't stretch is never asked for more, whether on its card, by a reminder or in a letter.
15. A recorded answer is never shown as the household's own, even when it's kept into a later round. Other households and the rabbi can't tell that it was recorded.
16. A letter has no other household's figures. When it's printed with a slip, the treasurer can record that household's answer.

## Other rules that people will notice
These are the ones that neither SPEC.md nor README.md gives.

Answering:

- Amounts are whole US dollars. A pledge may be $0, and may go down as well as up.
- An answer can be changed until the round closes. If it has changed since a form began, the sender is asked which to keep, whether they're in the household or are the treasurer.
- During a round, everyone sees how many households have answered, and nothing about its money. The treasurer sees each figure.
- "Can't stretch" lasts until the household's next answer says otherwise, or the year ends. If nobody can stretch, the treasurer can trim the budget or open another round.
- Before its first pledge, a household counts as $0, and is shown the budget divided evenly and what it pledged last year.
- A suggestion comes from the last closed round. So when a household changes its mind about stretching, the others' shares stay as they are until the next close.
- A suggestion has no upper limit. The treasurer sees how large they are before opening the next round.
- A household has something to answer just if it has no pledge, or has a suggestion and hasn't answered the open round. Only then does its card open the form, a reminder go to it, or its letter ask for a reply.
- During a round, neither a letter nor the card repeats a suggestion that has been answered with less, though the card does once someone goes to change the pledge.

Rounds and years:

- Until a round's deadline, the treasurer can move it or close the round early. Nobody is mailed when it moves. The page warns of a Friday or a Saturday.
- The budget can be revised between rounds. The gap and the suggestions follow it, so trimming it can end the rounds and raising it can restart them. Closed rounds keep the budget that they had. To mend a covered year, raise the budget, hold a round, and put the budget back.
- A new year can be started between rounds, once the current one has had a round, and forgets every pledge and every "can't stretch". A year that has had none can be discarded, and an earlier year's budget can't be revised.

Households and people:

- No two households have the same name, whatever its case, spacing or invisible marks.
- A household can be marked as left, unless it has a pledge in the open round. It isn't carried into the next, and its members see nothing more. If it comes back, its last pledge of the year counts again from the open round, or else from the next.
- The notice on the treasurer's overview says how many households that have left are counted in this year's last round, and what they pledged in it together. One that pledged $0 is among them, and one with no pledge isn't.
- Someone who is moved to another household sees its figures, past ones included, and no longer sees the old one's. An answer that they had typed for the old one isn't saved. A household isn't told when its people change, even if the treasurer joins it.
- Each person needs an address of their own. One whose invitation is waiting or has stopped can't be invited as someone else.
- When someone is disabled or stops being a treasurer, each waiting invitation that they were the last to send stops, even if its mail hasn't gone. Editing an invitee doesn't count as sending. An invitation whose sender isn't known stops as the server starts.
- A stopped invitation isn't revived by restoring its sender, or by "Forgot your password?". The invitee stays under People, marked as needing a new one, and can be invited again or withdrawn. That screen says how many there are.
- A pasted list has up to 500 rows of three cells, and rows with the same household make one. A household that has left counts as already here. Each row is one of these, and one refused row refuses the whole list:
  - **Invited,** if its address is free and its household is new.
  - **Added** with no person, if its address is blank, with or without a name, and its household is new. The summary says how many households were added with nobody in them.
  - **Skipped,** if its address is blank and its household was already here, or if its address is in use and its household is here or is added by another row.
  - **Refused** otherwise, since it can't be read, would put someone in a household that was already here, or would leave its household out. The refusal names the first such line, trying those reasons in that order, and for the last two, its household.

Mail:

- Households are mailed when a round opens, and everyone when it closes. Only people who can sign in get mail about a round.
- The treasurer can send a reminder once in 24 hours for each round. One that goes to nobody doesn't count. If it's held up, it doesn't reach someone who has since moved to a household that can't stretch.
- A household's people are mailed when an answer is recorded, corrected or taken back. If that's held up, it still goes after the close, but not to someone who has since moved.

The list of pledges:

- In any round of any year, a line under the list says how many households match the search and the filters, with labeled sums of Pledge, Change and Suggested. There's no line when no row matches.
- Blank cells add nothing. A column has no sum if it's hidden, or blank in every matching row. A pledge of $0 isn't blank, and a change of $0 is.
- Change has its sign, and changes that cancel out come to $0. A first pledge has no change, and a household that has left has no row in later rounds, so that sum may not be the difference between two rounds' totals.
- "Can stretch" can be filtered to Yes or No, together with the search and "Answer". A household with no pledge is neither.
- A closed round can be downloaded for billing. The file has names, amounts and no notes. A household that has now left is in it, with "Left" in the last column, "Status", since whether to collect is up to the treasurer.

Recorded answers:

- The treasurer's form begins with the standing pledge, never the suggestion. If recording isn't allowed, or stops being allowed while the form is open, the treasurer is told why.
- A recorded answer counts as the household's answer. The treasurer can correct it or take it back in the same round, and the household's people can replace it with their own. Taking it back leaves the household's last pledge of the year, or none.
- If a household answers for itself and then has nobody who can sign in, the treasurer has to enable or invite one of its people before its pledge can change that year.
- The list of pledges, and the household's card, history and letter, say who recorded a pledge and on what day. Its people can read the note.

Letters:

- Once the year's first round has opened, there's a letter for each household that hasn't left and has nobody who can sign in, which someone who is disabled or only invited can't. They're in order of name.
- A letter gives the household's name, the year, the budget, any last closed round's total, the gap to the budget as it is now, and any open round's deadline, in the treasurer's time zone.
- Before a first pledge, it gives the even share and last year's pledge. Once the budget is covered, it gives the dues.
- It asks for a reply only until the open round's deadline. It does so by a slip, which has the household's name, the round, and room for an amount and whether it can stretch. A household that has answered for itself this year is told instead that one of its people has to sign in, and that the treasurer can arrange that.
