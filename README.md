# Dues We Choose Ourselves

A synagogue's households name their own dues in private rounds, until together they cover the year's budget. The treasurer enters the budget and opens a round. When it closes, everyone sees the total and the gap, and each household that could stretch is offered its share of that gap. For households that don't sign in, the treasurer prints letters and records the answers that come back, both from the Pledges screen. A line under its list adds up the rows that match the search and the filters. NOTES.md has the rules and the open questions.

## Starting it
It's written in Stet, and needs Node 22.15 or later for `stet run --watch` and the tests.

    TREASURER_EMAIL=you@example.com TREASURER_PASSWORD='choose a long one' stet run --watch

Sign in at http://127.0.0.1:8081. Enter a budget, add households or paste a list of them, and open a round. Invitations are printed in the terminal until mail is set up. The server also starts with no settings, but then nobody can sign in.

Pasting a list again adds nothing. But a list is refused if a row's address is in use and its household would be left out, so **an old list may be refused after a household is renamed.** Put the new name in that row, or remove the row.

    stet prove              # proves the claims
    stet test --scripts     # runs the tests, and then the built server
    stet accept             # records the saved types, after they change

Start reading at src/state.stet and src/rules.stet for the data, src/shares.stet for the arithmetic, and src/access.stet and src/saved_pledges.stet for who sees what. The page is in site/src/.

## What's proved, and what's only tested
Here a *card* is what a household sees of its own pledge, and *the list* is the treasurer's list of pledges.

**Proved of every change to the saved data** (src/rules.stet), and checked as each is made:
- No pledge changes after its round's deadline or close, and a closed round never changes.
- Only a household's own people change its pledge, unless the treasurer records an answer or takes a recorded one back. The rabbi never does, and the pledge of a household that has left never changes. An answer names the person who sent it, and when.
- Once a household has answered for itself in a year, nothing is recorded or taken back for it that year.
- An answer from outside the household is marked as recorded, and so is every copy of it in later rounds. Taking one back leaves an exact copy of the household's last pledge of the year, or none if it had none.
- A new round begins with an exact copy of each household's last pledge of the year, unless it has left. One that comes back before the open round's deadline gets that copy then.
- A round closes with a total that's the sum of its pledges, one for each household.
- A round opens only in the newest year, when none is open and the last one fell short. The budget doesn't change while one is open, and an earlier year's never does.
- A year that has had a round is never removed, and nor is a household that has pledged. A household can't leave while it has a pledge in the open round.
- Only the treasurer changes budgets, households, who is in them, or rounds, except that a round closes itself at its deadline.

These rules say what can't happen. That the treasurer can open a round, revise a budget and so on is only tested, as is that a round does close at its deadline. They say nothing of data that was saved before a rule was added.

**Proved of answering:** a household's answer is accepted just if it comes from one of its people, it's in time, the household hasn't left, and the pledge hasn't changed since their form began. It's saved as it was sent, as the household's own, and no other pledge is touched.

**Proved of recording:** an answer is accepted just if it's in time, the household hasn't left or answered for itself this year, and the pledge hasn't changed since the form began. It's saved as it was sent, and marked as recorded. Taking back has the same limits on time and household, and removes only the answer that the treasurer was looking at. Neither touches another pledge. That an answer can be taken back at all is only tested.
- If a pledge was recorded, the list is told when, and never gets it as "Answered". A card is told the same of its newest pledge.
- Mail about a recording is written only for that household's people.

**Proved of letters,** as the server sends them:
- None is for a household that has left, and none has a note.
- If the household has a pledge in the newest round, its letter has the same pledge as its card. It has the same suggestion too, unless the household has answered the open round.
- Such a letter asks for a reply just if it has a suggestion and a round is open, before its deadline. A letter with no pledge asks just while one is.
- A letter that asks has a slip just if the treasurer could record that household's answer at that moment, and otherwise says to sign in. A slip can still come back too late, or after the household has left or answered for itself.
- A household whose last word this year is that it can't stretch gets no suggestion, and isn't asked for a reply.
- The household's own part of a letter doesn't depend on any other household's pledge, apart from the three things that get out (below).

The part that's the same in every letter is only tested: the budget, total, gap, deadline and even share, and that none of them gives away an open round's total. So is which households get a letter.

**Proved of suggestions,** as the server sends them to a card, and to the list for the newest round:
- A household whose last word this year is that it can't stretch gets no suggestion. No reminder is written for one whose pledge in that round says so.
- Nobody gets one before a round has closed, or once the budget is covered.
- Otherwise each household that pledged over $0 and can stretch, both at the last close and now, gets one. Its share is its exact proportion of the gap, rounded up to the dollar.
- If there are any such shares, together they cover the gap, with under a dollar a household over. That no longer holds if one of those households has since left, or said that it can't stretch.

That the list has no suggestions in earlier rounds, or for a household that has left, is only tested.

**Proved of households that have left:** a row of the list is sent as "Left" just if its household has now left. The treasurer is sent a notice just if no round is open and such a household has a pledge in this year's last round. The notice's number and sum are only tested, as is the billing file's "Status".

**Proved of the overview:** it lists every closed round of the year and no open one. Its total is the one saved at the last close, and its gap is what that leaves of the budget. It calls the budget covered just when no round is open and that total reaches it.

**Proved of the line under the list of pledges** (site/src/ledger_sums.stet), given the rows that match, the columns that are showing and whether the round is open:
- There's a line just if a row matches. It counts those rows, and each of its sums is exactly that of their figures.
- A column has a sum just if it's showing and isn't blank in every row, except that Pledge and Change have none in an open round. There, the line depends only on how many rows match and on their suggestions.

So the adding is proved, and most of what goes into it is only tested: that the list has every household, each row's Change and "Can stretch", which rows match on every page, which columns are showing, and whether the round is open. How the sums are written is only tested too.

**Proved of people:** an invitation never renames or moves anyone who is already here. The People screen is sent everyone whose account and name the server has read, and an invitation that arrives meanwhile can't crash it.

**Proved of privacy:**
- A pledge's figures can be read only for the treasurer, or for its household's own people unless it has left. The compiler checks that nothing else looks at them but closing a round, choosing a household's own mail, and the rules on saved data.
- What a member or the rabbi gets from the overview, earlier years, the budget, their account, their own card or an answer doesn't depend on any other household's pledge: not its figures, who gave or recorded it or when, or whether there is one. That includes refusals.
- The list is sent no total for an open round.
- Three things do get out: how many households answered each round, each closed round's total, and, to a household that could stretch, **what all who could stretch pledged together,** which it can work out from its suggestion. In a small group these can give a figure away (NOTES.md).

Who has answered, and when, is proved private only in those six replies and a letter's own part (src/privacy.stet). Anywhere else, including code that's added later, it's only tested. Timing isn't private: an open page sees the count go up as someone answers, and down as an answer is taken back.

Apart from the one on the People screen, no proof says anything of a call that crashes. All of them trust sign-in to say who is asking, and take Stet's own libraries at their word.

**Also only tested:**
- That only a treasurer gets the list, its sums and marks, the notice of households that have left, the letters and the rest of the treasurer's screens, and that they get every household's figures there.
- That no reply at all gives a secret away, by comparing each in two congregations that differ only in that secret.
- Signing in, giving roles, invitations, pasted lists, that households' names differ, and the billing file.
- The notes in the list, a card's earlier rounds and last year's pledge, and the name that's shown for whoever answered or recorded.
- How many households a closed round had, and when it closed.
- Who is mailed, and that no mail has a figure in it.
- That a former treasurer's waiting invitations stop, against a plain model, with restarts, held-up mail and races.
- Whole years of steps in any order, against a plain model.
- Races, in a sample of orders, the People screen while invitations come and go on the built server, and each single crash or disk fault as a round opens or reaches its deadline.
- Everything else on the page, including that it shows what it was sent, words a recorded pledge as one, and prints no menus. That each letter begins a new sheet was only checked by hand, in Chromium.

The treasurer is trusted. They choose who is in each household, so could join one and answer for it, under any name, and that would count as its own answer. Any treasurer can demote or disable another, which stops the waiting invitations that they sent. **Invitations that were already accepted stay,** so when a treasurer goes, look through People for anyone who shouldn't be there. Whoever runs the server can read its files.

## Stet's parts
The page uses the starter's look, data_table, dialog, toasts, tabs, menus, combobox and icons. It leaves out sortable, since budget lines are shown largest first, and tooltips, since every hint is written out for people on phones. The bars are plain CSS, as there's no part for charts.

## Putting it online
Stet's pages are experimental.

For a hosting service, run `stet release --verify --target x86_64-linux-gnu` and then `stet deploy docker`, which adds a Dockerfile and out/backup. Ship everything in out/, and give it these settings. `stet doc DEPLOY BACKUPS` has the rest. An earlier version may refuse the data that this one has saved, so take a backup before upgrading. Invitations that are waiting from a version that didn't save their sender stop as this one starts, so look under People afterward.
- HOST=0.0.0.0 serves other machines, and PORT is 8080 by default. HOSTS lists the names that people call it by, separated by commas, such as notes.example.com or a router's nas.lan or nas.fritz.box. The server refuses any other, apart from an address or a local name such as localhost.
- STET_BEHIND_PROXY=https says that a proxy in front of it handles TLS. With no proxy, as on a local network, set it to `none`. Passwords and cookies then travel unencrypted.
- DATA is the folder that it saves in, which has to be on a disk that lasts. After the first start, set DATA_THERE=1, so that it won't start empty if that disk is missing. Back it up with `out/backup --from FOLDER --to NEW_FOLDER`, and never with cp.
- TREASURER_EMAIL and TREASURER_PASSWORD add a treasurer. Use an address that's yours, since its mail can reset the password. If no treasurer can sign in, a new address adds another.
- SMTP is the mail relay's HOST:PORT, and SMTP_LOGIN is user:password@HOST if it needs a login. MAIL_FROM is the sender's address, and SITE_URL is where a mail's links lead. Nobody can be invited without them. To try a built server, set SMTP=log, and it prints the mail.
