# Dues We Choose Ourselves

A synagogue's households name their own dues in private rounds, until together they cover the year's budget. The treasurer enters the budget and opens a round. When it closes, everyone sees the total and the gap, and each household that could stretch is offered its share of that gap. For households that don't sign in, the treasurer prints letters and records the answers that come back, both from the Pledges screen. A line under its list adds up the rows that match the search and the filters. NOTES.md has the rules and the open questions.

## Starting it
It's written in Stet, and needs Node 22.15 or later for `stet run --watch` and the tests.

    TREASURER_EMAIL=you@example.com TREASURER_PASSWORD='choose a long one' stet run --watch

Sign in at http://127.0.0.1:8081. Enter a budget, add households or paste a list of them, and open a round. Invitations are printed in the terminal until mail is set up. The server also starts with no settings, but then nobody can sign in.

    stet prove              # proves the claims
    stet test --scripts     # runs the tests, and then the built server
    stet accept             # records the saved types, after they change

Start reading at src/state.stet and src/rules.stet for the data, src/shares.stet for the arithmetic, and src/access.stet and src/saved_pledges.stet for who sees what. The page is in site/src/.

## What's proved, and what's only tested
**Proved of every change to the saved data** (src/rules.stet), and checked as each is made:
- No pledge changes after its round's deadline or close, and a closed round never changes.
- Only a household's own people change its pledge, unless the treasurer records an answer or takes a recorded one back. The rabbi never does, and the pledge of a household that has left never changes. An answer names the person who sent it, and when.
- Once a household has answered for itself in a year, nothing is recorded or taken back for it that year.
- An answer from outside the household is marked as recorded, and so is every copy of it in later rounds. Taking one back leaves an exact copy of the household's last pledge of the year, or none if it had none.
- A new round begins with an exact copy of each household's last pledge of the year, unless it has left. One that comes back before the open round's deadline gets that copy then.
- A round closes with a total that's the sum of its pledges, one for each household.
- A round opens only in the newest year, when none is open and the last one fell short. The budget doesn't change while one is open, and an earlier year's never does.
- A year that has had a round is never removed, and nor is a household that has pledged. A household can't leave while it has a pledge in the open round.
- Only the treasurer changes budgets, households, who is in them, or rounds, except that a round closes itself at its deadline.

These rules read the tables without the code's helpers, and share only the roles' ranks with it. They're about changes, so say nothing of rows that were saved before a rule was added. Most would hold if every request were refused: that the treasurer can open a round, revise a budget and so on is only tested, as is that the deadline's job runs.

**Proved of answering:** an answer from someone in the household that it names is accepted and saved as it was sent, if it's in time and the pledge hasn't changed since their form began. It's saved as their own. No other answer is accepted, and no other pledge is touched.

**Proved of recording:** an answer is accepted just if it's in time, the household hasn't left or answered for itself this year, and the pledge hasn't changed since the form began. It's saved as it was sent, and marked as recorded. Taking back has the same limits on time and household, and only removes an answer that was given at the time that the treasurer was shown. Neither touches another pledge. That an answer can be taken back at all is only tested.
- The standing pledge that's sent to a card, and each pledge that's sent to the ledger, says when it was recorded if it was. The ledger never calls such a one "Answered".
- The function that words each mail tells only that household's people of a recording.

**Proved of letters,** as the server sends them:
- None is for a household that has left, and none has a note.
- If the household has a pledge in the newest round, its letter has the card's pledge. It has the card's suggestion too, unless it has answered the open round, and a slip just if a round is open and it has that suggestion. A letter with no pledge has a slip just while a round is open.
- A household whose last word this year is that it can't stretch gets its pledge, and no suggestion or slip.
- A letter doesn't depend on any other household's pledge, apart from the three things that get out (below).

**Proved of suggestions,** from the saved rows to the replies that fill a household's card and the ledger:
- A household whose last word this year is that it can't stretch gets no suggestion. The function that words each mail gives no reminder for one whose pledge in that round says so.
- Nobody gets one before a round has closed, or once the budget is covered.
- Otherwise each household that pledged over $0 and can stretch, both at the last close and now, gets one. Its share is its exact proportion of the gap, rounded up to the dollar.
- The shares of all who could stretch at the close cover the gap, with under a dollar a household over. That no longer holds if one of them has since left, or said that it can't stretch.

**Proved of the overview:** it lists every closed round of the year and no open one. Its total is the one saved at the last close, and its gap is what that leaves of the budget. It calls the budget covered just when no round is open and that total reaches it.

**Proved of the line under the list of pledges** (site/src/ledger_sums.stet), given the rows that match, the columns that are showing and whether the round is open:
- There's a line just if a row matches. It counts those rows, and each of its sums is exactly that of their figures.
- A column has a sum just if it's showing and isn't blank in every row, except that Pledge and Change have none in an open round. There, the line depends only on how many rows match and on their suggestions.

Finding the rows that match, on every page and in any order, is only tested. So are that the page passes on which columns are showing and whether the round is open, how it writes the sums, and that only a treasurer gets the list.

**Proved of people:** an invitation never renames or moves anyone who is already here. Once the accounts and the people have been read, making the treasurer's list of them can't panic, and it has each account that has a person.

**Proved of privacy:**
- A saved pledge is given to the treasurer and to its household's own people, unless that has left, and to nobody else. The compiler checks that the only other ways to learn from the pledges are the rules, closing a round, counting a round's answers, the treasurer's tests before a household leaves or an answer is recorded, taking one back, and choosing a household's own mail.
- What a member or the rabbi gets from the overview, earlier years, the budget, their account, their own card or an answer doesn't depend on any other household's pledge: not its figures, who gave or recorded it or when, or whether there is one. That includes refusals. The ledger has no total for an open round.
- Three things do get out: how many households answered each round, each closed round's total, and, to a household that could stretch, **what all who could stretch pledged together,** which it can work out from its suggestion. In a small group these can give a figure away (NOTES.md).

The second of those (src/privacy.stet) covers just the calls that it names, and trusts sign-in to say who is asking. It says nothing of timing: an open page sees the count go up as someone answers, and down as an answer is taken back.

No other proof covers a call that panics, and all take Stet's own libraries at their word.

**Only tested:**
- That every other route refuses all but the treasurer, and that no route at all gives a secret away, by comparing each in two worlds that differ only in that secret.
- Signing in, invitations, pasted lists, that households' names differ, and the download.
- That the ledger lists every household, its other columns, and a household's earlier rounds and last year's pledge.
- That the ledger, recording and the letters read as the treasurer, and the name that's shown for whoever answered or recorded.
- Which households get a letter, and its budget, total, gap, deadline and even share.
- How many households a closed round had, and when it closed.
- Who is mailed, and that no mail has a figure in it.
- Whole years of steps in any order, against a plain model.
- Races, in a sample of orders, the list of people while invitations come and go on the built server, and each single crash or disk fault as a round opens or reaches its deadline.
- Everything on the page, including that it shows what it was sent, words a recorded pledge as one, and prints no menus. That each letter begins a new sheet was only checked by hand, in Chromium.

The treasurer is trusted. They choose who is in each household, so could join one and answer for it, under any name, and that would count as its own answer. Any treasurer can demote or disable another. Whoever runs the server can read its files.

## Stet's parts
The page uses the starter's look, data_table, dialog, toasts, tabs, menus, combobox and icons. It leaves out sortable, since budget lines are shown largest first, and tooltips, since every hint is written out for people on phones. The bars are plain CSS, as there's no part for charts.

## Putting it online
Stet's pages are experimental.

For a hosting service, run `stet release --verify --target x86_64-linux-gnu` and then `stet deploy docker`, which adds a Dockerfile and out/backup. Ship everything in out/, and give it these settings. `stet doc DEPLOY BACKUPS` has the rest. Once this version has saved a pledge, one from before recording may refuse the data, so take a backup before upgrading.
- HOST=0.0.0.0 serves other machines, and PORT is 8080 by default. HOSTS lists the names that people call it by, separated by commas, such as notes.example.com or a router's nas.lan or nas.fritz.box. The server refuses any other, apart from an address or a local name such as localhost.
- STET_BEHIND_PROXY=https says that a proxy in front of it handles TLS. With no proxy, as on a local network, set it to `none`. Passwords and cookies then travel unencrypted.
- DATA is the folder that it saves in, which has to be on a disk that lasts. After the first start, set DATA_THERE=1, so that it won't start empty if that disk is missing. Back it up with `out/backup --from FOLDER --to NEW_FOLDER`, and never with cp.
- TREASURER_EMAIL and TREASURER_PASSWORD add a treasurer. Use an address that's yours, since its mail can reset the password. If no treasurer can sign in, a new address adds another.
- SMTP is the mail relay's HOST:PORT, and SMTP_LOGIN is user:password@HOST if it needs a login. MAIL_FROM is the sender's address, and SITE_URL is where a mail's links lead. Nobody can be invited without them. To try a built server, set SMTP=log, and it prints the mail.
