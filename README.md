# Dues We Choose Ourselves

This web app lets a synagogue's households name their own dues. The treasurer enters the year's budget and opens a round, and each household privately pledges what it can, and says whether it could stretch further. When the round closes, everyone sees the total and the gap. If money is short, each household that could stretch is offered its share of the gap, and another round follows, until the pledges cover the budget.

Only the treasurer sees other households' figures, and the rabbi sees only the overall progress. For a household that doesn't sign in, the treasurer prints a letter and records the answer that comes back. [NOTES.md](NOTES.md) has the rules that this page doesn't give.

## Try a first round
You need Stet, the language that the app is written in, and Node 22.15 or later. In this folder, start the server:

    TREASURER_EMAIL=treasurer@example.com TREASURER_PASSWORD='choose a long one' stet run

It saves in the folder data/, and the example assumes that there's nothing there yet. No mail is set up, so each one is printed in the terminal. The server also starts without those two settings, but then nobody can sign in.

1. **Sign in** at http://127.0.0.1:8080, with that address and password.
2. **Enter the budget.** Press "Enter the budget". Type `5788` as the year, and `Building` and `10000` in the first line. Press "Start the year".
3. **Add the households.** Under Households, press "Paste a list", paste these rows, and press "Send invitations". Miriam will sign in for the Adlers, and the others will answer on paper.

   ```
   Adler, Miriam Adler, miriam@example.com
   Baum,,
   Cohen,,
   Dorf,,
   ```

4. **Open the round.** Under Overview, leave the deadline as it is, and press "Open round 1".
5. **Pledge as Miriam.** Find the link in her invitation in the terminal, and open it in a private window. Choose a long password, and sign in with it as `miriam@example.com`. Type `1000`, choose "Yes, suggest a new figure", and press "Send our pledge".
6. **Record the other answers.** Back in the treasurer's window, go to Pledges, and choose "Record an answer" from the menu at the end of each row. Record `4000` and "No" for Baum, `3000` and "Yes" for Cohen, and `500` and "No" for Dorf.
7. **Close the round.** Under Overview, press "Close now", and then "Close the round".

Everyone's overview now shows **$8,500** pledged, and a gap of **$1,500**. Miriam is asked "Could you stretch to $1,375?", and the treasurer sees these figures under Pledges:

| Household | Pledge | Suggested | Can stretch |
|-|-|-|-|
| Adler | $1,000 | $1,375 | Yes |
| Baum | $4,000 | | No |
| Cohen | $3,000 | $4,125 | Yes |
| Dorf | $500 | | No |

Cohen pledged three times what Adler did, so its share of the gap is three times as large. Baum and Dorf aren't asked for more. From here you would open round 2, and press "Letters to print" under Pledges for the households that don't sign in. Once a round has closed, that screen also has "Download for billing".

## Limits to know about
- **Nothing warns of a mistyped pledge, however large.** If $500 is entered as $50,000, it can cover the budget and end the rounds, so look through Pledges before a round closes.
- **Mail can be promised when none can go.** With a mail setting missing, "Invite again" ends the old link, and a reminder is accepted, though neither mail goes until the setting is back.
- **In a small group, a figure can be worked out,** since totals and suggestions are exact. With two households, each can subtract its own. If only one answers a round, or one leaves and nobody answers, the change in the total is that household's. A household's suggestion also tells it about what all who could stretch pledged together.
- **Timing isn't private.** An open page sees the number who have answered go up as someone answers, and down as an answer is taken back, though it doesn't see whose.
- **The treasurer is trusted.** They choose who is in each household, so they could join one and answer for it, under any name, and that would count as its own answer. Whoever runs the server can read its files.
- **Accepted invitations outlast the treasurer who sent them.** Any treasurer can demote or disable another, which stops only their waiting invitations. So when a treasurer goes, look through People for anyone who shouldn't be there.
- **A slip can come back when it can no longer be recorded,** because it's late, or because the household has since left or answered for itself.
- **An old list may be refused after a household is renamed.** Put the new name in that row, or remove the row. Otherwise, pasting a list again adds nothing.

## What's proved, and what's only tested
What's *proved* has been shown by the compiler to hold in every case. What's *only tested* has been tried on examples, many of them generated.

In short, the rules that guard saved pledges, the arithmetic of totals and suggestions, and who can read a household's figures are proved. Signing in, invitations, pasted lists, the billing file and nearly all of the page are only tested.

Every proof trusts sign-in to say who is asking, and takes Stet's own libraries at their word. Apart from one about the People screen, none says anything of a call that crashes. Below, a *card* is what a household sees of its own pledge, and *the list* is the treasurer's list of pledges.

### Rounds and saved pledges
These are proved of every change to the saved data, and src/rules.stet has a few more. They say nothing of data that was saved before a rule was added.
- No pledge changes after its round's deadline or close, and a closed round never changes.
- Only a household's own people change its pledge, unless the treasurer records an answer or takes one back. That's ruled out once the household has answered for itself that year, and a recorded pledge stays marked as one.
- A new round begins with each household's last pledge of the year, unless it has left, and closes with a total that's the sum of its pledges.
- A round opens only when none is open and any last one fell short, and the budget doesn't change while it's open.
- Only the treasurer changes budgets, households, who is in them, or rounds, except that a round can close itself at its deadline.

It's also proved that an answer, whether a household's own or a recorded one, is accepted just when it's allowed, is saved as it was sent, and touches no other pledge. The overview is sent the total that was saved at the last close, and the gap that it leaves.

**Only tested:** The treasurer can open a round, revise a budget and take an answer back, and a round does close at its deadline. A closed round shows the right date and number of households.

### Suggestions
These are proved of what the server sends to a card, and to the list for the newest round.
- A household whose last word this year is that it can't stretch gets no suggestion. Nor does anyone before a round has closed, or once the budget is covered.
- Otherwise, each household that pledged over $0 and can stretch, both at the last close and now, is offered its exact proportion of the gap, rounded up to the dollar.
- If there are any such shares, together they cover the gap, with under a dollar a household over. That no longer holds if one of those households has since left, or said that it can't stretch.

**Only tested:** The list has no suggestions in earlier rounds, or for a household that has left.

### Privacy
These are proved.
- A pledge's figures can be read only for the treasurer, or for its household's own people unless it has left. Nothing else looks at them but closing a round, choosing a household's own mail, and the rules on saved data.
- What a member or the rabbi gets from the overview, earlier years, the budget, their account, their own card or an answer doesn't depend on any other household's pledge. Nor does a household's own part of a letter. Three things do get out: how many households answered each round, each closed round's total, and what a suggestion reveals (see the limits above).
- The list is sent no total for an open round.

**Only tested:** No other reply gives away who has answered or when, and code that's added later has no such proof either. Only a treasurer gets the list, the letters and the rest of the treasurer's screens, and gets every household's figures there.

### Letters and mail
These are proved of what the server sends.
- No letter has a note, or is for a household that has left. If a household has a pledge in the newest round, its letter has the same one as its card, and the same suggestion unless it has answered the open round.
- A letter has a slip only if the treasurer could record that household's answer at that moment.
- A household whose last word this year is that it can't stretch isn't asked for a reply. No reminder is written for one whose pledge in that round says so.
- Mail about a recorded answer is written only for that household's people.

**Only tested:** The right households get a letter, and the right people get each mail. No mail has a figure in it. The part that's the same in every letter has the right budget, total, gap, deadline and even share, and doesn't give away an open round's total. That each letter begins a new sheet was only checked by hand, in Chromium.

### The treasurer's screens
These are proved.
- Each sum under the list is exactly that of the rows that it's given, and an open round has no sum of Pledge or Change.
- A row of the list is sent as "Left" just if its household has now left, and a recorded pledge is never sent as "Answered". The treasurer is sent a notice just if no round is open and a household that has left is counted in this year's last round.
- An invitation never renames or moves anyone who is already here, and one that arrives while the People screen is being read can't crash it.

**Only tested:** Most of what goes into a sum isn't proved: that the list has every household, each row's Change and "Can stretch", which rows and columns are showing, and whether the round is open. Nor are the notice's number and sum, or the billing file.

### Everything else is only tested
- That includes signing in, roles, invitations and their stopping, pasted lists, and that households' names differ.
- It includes the notes in the list, a card's earlier rounds and last year's pledge, and the name that's shown for whoever answered or recorded.
- It includes the rest of the page: that it shows what it was sent, words a recorded pledge as one, and prints no menus.

The tests compare whole years of random steps with a plain model, and compare every reply in two congregations that differ only in a secret. They try races in a sample of orders, and each single crash or disk fault as a round opens or reaches its deadline.

## Putting it online
Stet's pages are experimental.

For a hosting service, run `stet release --verify --target x86_64-linux-gnu` and then `stet deploy docker`, which adds a Dockerfile and out/backup. Ship everything in out/, and give it these settings. `stet doc DEPLOY BACKUPS` has the rest. An earlier version may refuse the data that this one has saved, so take a backup before upgrading. Invitations that are waiting from a version that didn't save their sender stop as this one starts, so look under People afterward.
- HOST=0.0.0.0 serves other machines, and PORT is 8080 by default. HOSTS lists the names that people call it by, separated by commas, such as notes.example.com or a router's nas.lan or nas.fritz.box. The server refuses any other, apart from an address or a local name such as localhost.
- STET_BEHIND_PROXY=https says that a proxy in front of it handles TLS. With no proxy, as on a local network, set it to `none`. Passwords and cookies then travel unencrypted.
- DATA is the folder that it saves in, which has to be on a disk that lasts. After the first start, set DATA_THERE=1, so that it won't start empty if that disk is missing. Back it up with `out/backup --from FOLDER --to NEW_FOLDER`, and never with cp.
- TREASURER_EMAIL and TREASURER_PASSWORD add a treasurer. Use an address that's yours, since its mail can reset the password. If no treasurer can sign in, a new address adds another.
- SMTP is the mail relay's HOST:PORT, and SMTP_LOGIN is user:password@HOST if it needs a login. MAIL_FROM is the sender's address, and SITE_URL is where a mail's links lead. Nobody can be invited without them. To try a built server, set SMTP=log, and it prints the mail.

## Changing it
[AGENTS.md](AGENTS.md) says what to watch for. Start reading at src/state.stet and src/rules.stet for the data, src/shares.stet for the arithmetic, and src/access.stet and src/saved_pledges.stet for who sees what. The page is in site/src/.

    stet run --watch        # serves it at http://127.0.0.1:8081, and follows your edits
    stet prove              # proves the claims
    stet test --scripts     # runs the tests, and then the built server
    stet accept             # records the saved types, after they change

The page uses the starter's look, data_table, dialog, toasts, tabs, menus, combobox and icons. It leaves out sortable, since budget lines are shown largest first, and tooltips, since every hint is written out for people on phones. The bars are plain CSS, as there's no part for charts.
