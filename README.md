# Bring the Table Back

This is a web app for the staff of a Buenos Aires steakhouse. It follows each apology to a disappointed guest as far as their return, and keeps two managers from compensating the same evening.

A **host** records a guest who left unhappy. A **manager** calls them and promises one gesture, such as a dessert, from the monthly budget that an **owner** sets. When the guest returns, whoever is at the front desk looks up the promise and marks it honored. The results then show which gestures were followed by a visit at full price, and at what cost.

## Trying it
You need Stet, and Node 22.15 or later. Start the server from this folder:

    ADMIN_EMAIL=you@example.com ADMIN_PASSWORD='a long password' stet run --watch

An owner can do everything that a host or a manager can, so you can follow one guest by yourself.

1. Open http://127.0.0.1:8081, and sign in with that address and password.
2. Under **Budget**, press **Set the budget**, type `100000` and press **Save**. Then press **Add a gesture**, type `Wine` and `30000`, and press **Add**.
3. Under **Front desk**, press **Record a bad evening**. Type the phone number `11 4321-5678` and the name `Marta Pérez`, choose **Steak not as ordered**, write what happened, and press **Put it in the book**.
4. On the page that opens, press **Take this call**, choose **Wine** and press **Promise it**. Budget now shows $ 70.000 left.
5. Under **Front desk**, search for `Marta`, press **Honor it** and then **Mark it honored**. Her card moves to "Had their gesture, not back since".

Marta is won back when she pays in full on a later day than her gesture, so a visit today is refused. From tomorrow, you can press **Record a full-price visit** on her card. It then says "Won back", and **Results** credits the Wine.

Invite your colleagues under **Staff**. With no mail settings, the server prints their invitations. NOTES.md has the rest of the rules, such as how a promise is held, lapses and is renewed.

## What's proved and what's only tested
`stet prove` runs the proofs. `stet test --scripts` runs the tests, and then tries the built server with 2,000 evenings and in Chromium.

The proofs are about what the server saves and sends. They assume that Stet's store works as documented and that signing in found the right person, and they say nothing of a call that panics, which saves nothing. **Whether two spellings are one name or one number is only tested.** If the app takes them for two, one evening may get two gestures.

**These are proved of every change that the server can save.** All but the last two are also checked as it's saved.
- An entry has at most one promise, which is honored at most once. After that, only the day on which it was honored can change.
- Only the manager who has the call makes a promise, at the menu's cost. Only renewing it replaces its cost, month or last day.
- Each month's total is the sum of its promises, and is never over its budget. Only an owner changes a budget, the menu or how long promises last.
- No evening, gesture or visit is recorded for a day that hasn't come, or in someone else's name. No gesture is honored for a day before its promise or latest renewal, or after its last day.
- No guest, entry or line of history is removed, and each step of an entry, its call, its promise or its reminder writes its line.
- While an entry is closed as another's party, that other entry stays in the results.
- No gesture is promised when a similar entry has one, or honored after a similar entry's, unless a manager has confirmed that they were different occasions.
- Without that confirmation, no gesture is honored after another of the same party, even if their entries have been reopened.
- No correction makes two entries stop being similar.

src/rules/ has these in full, and others about who may take each step. Those proofs don't cover what an earlier release saved. A new release checks only each month's total, that no gesture was honored after its last day or before its renewal, that each evening has a guest, and that each entry that's named as a party is in the results.

**These are proved of today's actions and queries.** What's said of a query holds whenever it answers, and one that's added later needs claims of its own.
- Recording an evening or a visit, closing a call, ending a reminder, correcting a gesture's day, and making, freeing, renewing, honoring or taking back a promise are accepted exactly when their rules allow. So a held promise is never honored.
- Days and months turn at 5 a.m., three hours behind UTC, and a budget carries on until it's changed.
- An evening is lapsed or won back exactly when the rules say. Its page is sent just the similar entries, and Calls just the held promises and the reminders that are due.
- Budget's figures for what's owed are right. So are Results' counts of evenings, promises, lapses, gestures honored and evenings won back, the money given away, and "Billed since".
- The budgets and the menu make no difference to what a host can read in the book. On an evening's page and a guest's, a host is sent nothing in the places for the number, the cost and a story's old text.

**The store checks these as it saves, but they aren't proved.** A guest has at most one entry for each date, and an invitation keeps its sender. No two guests have one number, though the store takes a foreign one with another prefix for another number.

**Everything else is only tested.**
- That includes the screens, searching, and that the desk, the book and the pages for an evening and a guest are sent the right evenings, by today's date in Buenos Aires.
- So are the other figures under Budget and Results, the day on which a period begins, the count beside Calls, the order of the reminders, and that "No answer" and "Reached" take one off the list.
- So is which queries each role can use, and that a cost, a number or an old story reaches a host in no other way.
- It's only tested that other valid steps are accepted, that no line of history is written without its step, and that a form is refused if its day was corrected and then put back.
- Tests also cover invitations, roles, people acting at once, lost replies, restarts, and the books of two earlier releases. Long random shifts are compared with a plain model of the book.

## Limits
These limits are about the staff and privacy:
- Disabling or demoting someone ends their unused invitations, but not those that an earlier release saved, since it kept no sender. Delete any that you don't want under Staff, which doesn't show who sent them.
- Everyone whom ADMIN_EMAIL adds is called "Owner", and no screen can rename someone who has joined, so the history can't tell two of them apart.
- A host who guesses a whole number may learn whose it is, since hosts take the numbers down anyway. With the last four digits, a Buenos Aires number takes at most 10,000 tries, and nothing slows a script that makes them.
- A correction hides a story's old text from hosts, but a note can't be corrected, and nor can a story once its gesture is honored. So hosts can read whatever is typed in those, even a number.

These are about second gestures:
- The app can't know that two entries with different names and numbers were one party, if their tables differ or were left blank, until a manager says so. Each can then get a gesture, and the form doesn't require a table. It also takes a manager's word that two similar entries weren't one party.
- A name that's typed with a number that's already in the book is thrown away. The desk can't find that name, and a second entry under it, with another number, isn't similar by name.
- A promise that a manager set apart in the first release is held after upgrading, though its history shows the confirmation. A manager has to free it.

These are about the book and the results:
- An entry that's closed as a mistake still takes up its guest's date. If they do have a bad evening on that date, the host is refused, and a note on that entry doesn't bring it back to Calls or the results. A manager has to reopen it.
- A guest is one number, and two guests aren't merged. Someone with two numbers is won back only by a visit that's recorded under the one that had the gesture, even if their other entry is closed as the same party.
- A gesture's day can't be corrected to before its latest renewal. So if one is served in time but not marked, and is then renewed and honored, a paid visit from before the renewal never wins the guest back, and the renewal's month bears the cost.
- The search under Results ignores only case and accents, so it misses "Pérez, Marta" or "dangelo", which the desk and the book find.

## Putting it online
Stet's pages are experimental, and `stet doc KNOWN.pages` lists their known bugs.

For a hosting service, run `stet release --verify --target x86_64-linux-gnu` and then `stet deploy docker`, which adds a Dockerfile and out/backup. Ship everything in out/, and give it these settings. `stet doc DEPLOY BACKUPS` has the rest.
- HOST=0.0.0.0 serves other machines, and PORT is 8080 by default. HOSTS lists the names that people call it by, separated by commas, such as notes.example.com or a router's nas.lan or nas.fritz.box. The server refuses any other, apart from an address or a local name such as localhost.
- STET_BEHIND_PROXY=https says that a proxy in front of it handles TLS. With no proxy, as on a local network, set it to `none`. Passwords and cookies then travel unencrypted.
- DATA is the folder that it saves in, which has to be on a disk that lasts. After the first start, set DATA_THERE=1, so that it won't start empty if that disk is missing. Back it up with `out/backup --from FOLDER --to NEW_FOLDER`, and never with cp.
- ADMIN_EMAIL and ADMIN_PASSWORD add the first owner. Use an address that's yours, since its mail can reset the password. A new address adds another, even while the first can still sign in. The server starts without them, but nobody can sign in until there's an owner.
- SMTP is the mail relay's HOST:PORT, and SMTP_LOGIN is user:password@HOST if it needs a login. MAIL_FROM is the sender's address, and SITE_URL is where a mail's links lead.

## Reading the code
The server is in src/, the page in site/, and what both use in share/. Start with src/rows.stet (the data), src/rules/, src/similarity.stet and src/access.stet. AGENTS.md says what to keep in mind when you change it.

Of Stet's own parts, the page uses the starter's look, data_table, dialog, toasts, avatar and icons. It leaves these:
- combobox, since the desk's search shows cards with their own buttons, and not options to pick, and the entries that a closing can name are few enough for a plain select.
- tabs, since the results' periods filter one screen.
- menus, since no row has more than four buttons, and they're quicker to reach in the open.
- relative_time, since waits are counted in the restaurant's days, which end at 5 a.m.
- data_table for the menu, the staff and a guest's visits, which are short lists with no columns to sort.
