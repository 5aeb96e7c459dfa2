# Reviews

## 2027-01-09, of 64c8871: no bug found

### What was tried
All of it was on the built server, with the page in Chromium.
- **The line of sums:** searches, filters, hidden columns, pages, another round, rows that change while it's open, and a phone. With 3,000 households and ten rounds, the sums matched ones worked out separately, and no call took a second.
- **Strangers:** a visitor, a member and the rabbi asked for the list, the letters, the billing file and another household's answer. All were refused.
- **Two at once, and restarts:** eight households answered through a close, a deadline, and a kill that lasted past the deadline. Each total had just the accepted answers. Two treasurers disabled each other, and one was always left. Data and waiting mail from before recording survived the upgrade.
- **Screens that are out of date:** partners editing together, an answer taken back under an open form, a question left open while the rounds or the rows changed, and a half-typed invitation after a reload.
- **Odd input:** amounts such as 1.800 and 18,00 in three languages, deadlines in 9999 and at a change of the clocks, and pasted lists with Hebrew, quotation marks and repeats.
- **Mail and paper:** a relay that refused 12 of 120 addresses, which didn't hold up the rest, and letters printed from dark mode.

### For the owner to decide
README.md or NOTES.md allows each of these, but each could hurt someone. Unless it says otherwise, each begins after round 1 of a $10,000 budget: Adler pledged $1,000 and Cohen $3,000, who can stretch, and Baum $4,000 and Dorf $500, who can't. Cohen's and Dorf's were recorded, and Eisen said nothing.

1. **A household that has left still counts, and is billed.** Eisen pledges $1,500 in round 2, which covers the budget, and then Baum leaves. Everyone is still told that it's covered, another round is refused, and Baum's $4,000 is in the billing file. If Baum leaves after round 1 instead, the suggestions are for a $1,500 gap, and round 2 is $4,000 short though both were taken in full. The list of pledges doesn't mark Baum's row, and the sums include it.
2. **A typing slip can end the rounds.** Dorf's $500 is recorded as $50,000 in round 2, with no warning, and at the close the budget is covered. The open round's line has no sum that would show it (see the question in NOTES.md). To mend it, the treasurer has to show everyone a false budget of over $58,000, and Adler is then asked to stretch toward that.
3. **A pasted list can join strangers, or leave a household out.** Dan Katz and Ruth Katz, both listed under "Katz", become one household, so each would see the other's figures. The dialog does warn of that. A row for Mrs Gold with Ruth's address adds no household, so she gets no letter and no row. The summary only counts one skipped row, and doesn't say which.
4. **A letter can carry a slip that can't be recorded.** Adler's only person is disabled, and round 2 opens. Adler's letter has a reply slip, and recording the reply is refused.
5. **A deadline can be brought forward with no notice.** It was moved from three days away to ten minutes, and no mail went. Those who go by the earlier mail or their letter are refused.
6. **A figure can be worked out in a small group.** Adler's suggestion tells it that the others who can stretch pledged $3,000 to $3,010, and that's Cohen alone. If only Baum answers round 2, with $2,500, everyone sees that one household answered and that the total fell by $1,500.
7. **A treasurer can answer in a household's name.** One joined Baum under the name "Baum", pledged $6,000 with "can stretch", and left again. Baum got no mail, and its card says "You said that you could stretch", above "Treasurer answered round 2".
8. **A suggestion has no limit.** In round 2, Adler pledges $18 and can stretch, and Cohen no longer can. Adler is asked for $2,500.

### Small things that no rule covers
- Searching the list for "$1,000", as it's shown, finds nothing, though "1,000" works. Searching for "Recorded" misses kept pledges that say "Recorded by…".
- A household that pledged $1,000, was away for round 2 and pledges $1,500 in round 3 has a blank Change, so the sum leaves out its $500.
- When a household replaces a recorded answer, its form begins with the treasurer's note. If that's left there, the card then calls it "Your note".

### What's called proved
In a scratch copy, these four slips together still passed `stet prove`, so README.md now says that those parts are only tested. The program has none of them.
- A letter gives the open round's running total.
- A new query tells any member which households have pledged.
- The list's Change has the wrong sign, and its "Can stretch" is always Yes.
- The list has wrong suggestions in an earlier round.

## 2027-01-09, of d0b548b: one bug

### The bug
**"Overview" in the menu doesn't work, for anyone.**
- **Input:** sign in as a member, press "Budget", and then press "Overview". The rabbi and the treasurer get the same, from each of the menu's other screens, and so does a phone, where it's the first button in the bottom bar. This shows it too: `echo 'tab = signed_in("treasurer").open_tab("/budget"); tab.click("Overview")' | stet eval src/main.stet`.
- **Right answer:** the overview opens. It's the only screen where a household pledges, the rabbi follows the progress, and the treasurer opens or closes a round.
- **What it did:** the screen stays as it was, with no message, and the page panics with "this link has data that doesn't fit in its address, such as an empty part of its path". The keyboard can't focus the item at all. The logo still leads to the overview. No test presses "Overview".

### What was tried
This looked where the review above didn't. All of it was on the built server, with the page in Chromium.
- **Getting around:** the menu and the screens' links, Back, odd addresses, and a phone. Only "Overview" failed.
- **Accounts:** changing and resetting a password, a role that changes while its invitation waits, and restarts with TREASURER_EMAIL set to a member's, an invitee's and a new address. Signing out cleared another tab, and Back showed nothing private.
- **Forms:** adding and removing budget lines, two treasurers revising at once, a year discarded or a round opened under a budget form, two people moving the deadline, and choosing among Katz, Katzman and Ben Katz. An answer sent during a restart was saved, and one held offline past the close was refused with the reason.
- **Mail:** odd addresses, years named with Hebrew or a tab, 500 invitations of the longest names, and a relay that kept deferring 30 of 120 addresses, which didn't hold up the rest.
- **Saved data:** a damaged log, one cut in half, a missing folder with DATA_THERE and a second server were all refused. A folder reached through a link worked, and so did 3,000 pledges with the longest notes. Backups weren't tried, since out/backup can't be made here.
- **Paper:** 500 letters came to 500 sheets, on Letter and on A4. A notice that quoted one household's figures didn't print on the letters.

### For the owner to decide
1. **A disabled treasurer can come back by an invitation that they sent.** Tess, a treasurer, invites a second address as a treasurer, and is then disabled. The link still works, and that account reads every pledge and note. It's the same if she invites it into Adler's household. Disabling her gives no warning, and People doesn't say who sent an invitation. README.md trusts a treasurer, but this outlasts the trust.
2. **Mail is said to be on its way when none can be sent.** After a restart without SITE_URL, a new invitation is refused, as it should be. But "Invite again" ends the link that worked and says "A new invitation is on its way", and a reminder is accepted too. Neither went until the setting was put back.

### Small things
- The limit of one reminder in 24 hours is for each round, which NOTES.md doesn't say. Adler was reminded of rounds 2 and 3 within seconds.
- Baum pledged $4,000, was marked as left for the year's last round, and came back. The next year, it isn't shown what it pledged last year.
- An amount of "$2,000" or "1000.00" is refused with "Enter a whole number."
