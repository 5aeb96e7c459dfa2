# Dues We Choose Ourselves

A synagogue's households name their own dues in private rounds, until together they cover the year's budget. The treasurer enters the budget and opens a round. When it closes, everyone sees the total and the gap, and each household that could stretch is offered its share of that gap. NOTES.md has the rules and the open questions.

## Starting it
It's written in Stet, and needs Node 22.15 or later for `stet run --watch` and the tests.

    TREASURER_EMAIL=you@example.com TREASURER_PASSWORD='choose a long one' stet run --watch

Sign in at http://127.0.0.1:8081. Enter a budget, add households or paste a list of them, and open a round. Invitations are printed in the terminal until mail is set up. The server also starts with no settings, but then nobody can sign in.

    stet prove              # proves the claims
    stet test --scripts     # runs the tests, and then the built server
    stet accept             # records the saved types, after they change

Start reading at src/state.stet and src/rules.stet for the data, src/shares.stet for the arithmetic, and src/access.stet for who sees what. The page is in site/src/.

## What's proved, and what's only tested
**Proved of every change to the saved data:**
- No pledge changes after its round's deadline or close, and a closed round never changes.
- Only a household's own people change its pledge, and the rabbi never does.
- A new round begins with an exact copy of each last pledge, unless the household has left.
- A round opens only when none is open and the last one fell short. The budget doesn't change while one is open.
- Only the treasurer changes budgets, households, who is in them, or rounds, except that a round closes itself at its deadline.

Those rules share a few helpers with the code, which find the open round, the round before it and the current year, add up a budget, and say whether a household has left. The helpers are only tested, and so is that a proper answer is saved as it was typed.

**Proved of the arithmetic:**
- A household that can't stretch gets no suggestion, and nobody gets one once the budget is covered.
- Each share is the household's exact proportion of the gap, rounded up to the dollar. If all are taken the gap is closed, with under a dollar a household over.

Passing that arithmetic the right pledges and totals is only tested, against a plain model.

**Proved of privacy:** the one function that gives out a saved pledge's figures gives them only to the treasurer or to someone in that household. The compiler checks that the only other code that can look inside one is the code that closes a round, and the rules.

**Checked at every close:** a round's total is the sum of its pledges.

**Only tested:** that no reply gives away a figure or an open round's total (each route is compared in two worlds that differ only in the secret), what each role is refused, races, crashes, mail, and everything on the page.

The treasurer is trusted. They choose who is in each household, so could join one and answer for it, though its people would see who had. Any treasurer can demote or disable another. Whoever runs the server can read its files.

## Stet's parts
The page uses the starter's look, data_table, dialog, toasts, tabs, menus, combobox and icons. It leaves out sortable, since budget lines are shown largest first, and tooltips, since every hint is written out for people on phones. The bars are plain CSS, as there's no part for charts.

## Putting it online
Stet's pages are experimental.

For a hosting service, run `stet release --verify --target x86_64-linux-gnu` and then `stet deploy docker`, which adds a Dockerfile and out/backup. Ship everything in out/, and give it these settings. `stet doc DEPLOY BACKUPS` has the rest.
- HOST=0.0.0.0 serves other machines, and PORT is 8080 by default. HOSTS lists the names that people call it by, separated by commas, such as notes.example.com or a router's nas.lan or nas.fritz.box. The server refuses any other, apart from an address or a local name such as localhost.
- STET_BEHIND_PROXY=https says that a proxy in front of it handles TLS. With no proxy, as on a local network, set it to `none`. Passwords and cookies then travel unencrypted.
- DATA is the folder that it saves in, which has to be on a disk that lasts. After the first start, set DATA_THERE=1, so that it won't start empty if that disk is missing. Back it up with `out/backup --from FOLDER --to NEW_FOLDER`, and never with cp.
- TREASURER_EMAIL and TREASURER_PASSWORD add a treasurer. Use an address that's yours, since its mail can reset the password. If no treasurer can sign in, a new address adds another.
- SMTP is the mail relay's HOST:PORT, and SMTP_LOGIN is user:password@HOST if it needs a login. MAIL_FROM is the sender's address, and SITE_URL is where a mail's links lead. Nobody can be invited without them. To try a built server, set SMTP=log, and it prints the mail.
