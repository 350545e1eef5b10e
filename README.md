# Bring the Table Back

A Buenos Aires steakhouse's book of disappointed guests. It follows each apology to a return visit, and keeps two managers from compensating the same evening.

1. A **host** records a guest who left unhappy.
2. A **manager** takes the call, so that no other does, and promises one gesture from the month's budget. The promise has a last day, and Calls lists the guest to remind two weeks before it.
3. When the guest returns, whoever is at the **front desk** looks up the promise, by their name or a companion's, and marks it honored. They, or a manager, can correct the day later. If a similar entry turns out to have a gesture too, one of them is held until a manager frees it. A promise that isn't used in time lapses, and a manager can renew it.
4. If they come again and pay in full, they're won back. **Results** shows which gestures did that, and at what cost.

The **owner** sets the budget, the menu of gestures and how long promises last, and sees what's still owed. NOTES.md has the rules.

It has these limits.

Staff and privacy:
- Disabling or demoting someone ends their unused invitations, but not those that an earlier release saved, since it kept no sender. Delete any that you don't want under Staff, which doesn't show who sent them.
- Everyone whom ADMIN_EMAIL adds is called "Owner", and no screen can rename someone who has joined, so the history can't tell two of them apart.
- A host who guesses a whole number may learn whose it is, since hosts take the numbers down anyway. With the last four digits, a Buenos Aires number takes at most 10,000 tries, and nothing slows a script that makes them.
- A correction hides a story's old text from hosts, but a note can't be corrected, and nor can a story once its gesture is honored. So hosts can read whatever is typed in those, even a number.

Second gestures:
- It can't know that two entries with different names and numbers were one party, if their tables differ or were left blank, until a manager says so. Each can then get a gesture, and the form doesn't require a table. It also takes a manager's word that two similar entries weren't one party.
- A name that's typed with a number that's already in the book is thrown away. The desk can't find that name, and a second entry under it, with another number, isn't similar by name.
- A promise that a manager set apart in the first release is held after upgrading, though its history shows the confirmation. A manager has to free it.

The book and the results:
- An entry that's closed as a mistake still takes up its guest's date. If they do have a bad evening on that date, the host is refused, and a note on that entry doesn't bring it back to Calls or the results. A manager has to reopen it.
- A guest is one number, and two guests aren't merged. Someone with two numbers is won back only by a visit that's recorded under the one that had the gesture, even if their other entry is closed as the same party.
- A gesture's day can't be corrected to before its latest renewal. So if one is served in time but not marked, and is then renewed and honored, a paid visit from before the renewal never wins the guest back, and the renewal's month bears the cost.
- The search under Results ignores only case and accents, so it misses "Pérez, Marta" or "dangelo", which the desk and the book find.

## Starting it
It's written in Stet, and needs Node 22.15 or later to build.

    ADMIN_EMAIL=you@example.com ADMIN_PASSWORD='a long password' stet run --watch

Open http://127.0.0.1:8081 and sign in as the owner. Set the budget and the menu under Budget, and invite people under Staff. With no mail settings, their invitations are printed. The server also starts with no settings at all, but nobody can sign in until there's an owner. Any owner can demote or disable another.

    stet test --scripts    # the tests, and then the built server with 2,000 evenings and in Chromium
    stet prove             # the proofs

The server is in src/, the page in site/, and what both use in share/. Start reading at src/rows.stet (the data), src/rules.stet, src/similarity.stet and src/access.stet.

## What's proved and what's tested
The proofs take it that Stet's store works as documented, and that signing in found the right person. They say nothing of a call that panics, which saves nothing. Two gaps apply to everything below:
- **The screens are only tested.** The proofs are about what the server saves and sends.
- **Whether two spellings are one name, or one phone number, is only tested.** If the app takes them for two, it may not notice that an evening has been recorded twice, and both entries can get a gesture.

NOTES.md says which entries count as similar. To *set two apart* is to confirm that they were different occasions.

**Proved of every change that the server can save,** and checked again as it's saved. No change can skip these proofs.
- An entry has at most one promise, which keeps its gesture, its maker and the time that it was made. It's honored at most once. Until then its manager or an owner can take it back, and afterward nobody can.
- Once a gesture is honored, only its day can change, so it keeps its cost, its month and who honored it. Only that person or a manager corrects the day, and never to one before the promise. Each correction writes a line of history in their name, with the old day and the new.
- Only the manager who has the call makes a promise, at the menu's cost, and against the month in which it's made. Its last day is as many days away as the setting says, and only an owner changes that.
- No gesture is honored for a day after its last day, or before its latest renewal, even by a correction. Only a manager honors a lapsed one.
- A promise's cost, month or last day is replaced only when a manager renews it, once it has lapsed and while its gesture is offered. It then has the menu's cost, this month and a last day counted from today, and the same confirmations. One that has no last day gets its first only from the manager who has its reminder.
- Only a manager takes a reminder, in their own name, and only whoever has it ends it, unless a renewal starts it afresh.
- To make a promise, the manager has to set it apart from every similar entry that has a gesture.
- No gesture is honored once a similar entry's has been, unless a manager has set the two apart. The history always says who set entries apart.
- No gesture is honored once another entry of its party has had one, unless a manager has set the two apart. A party is an entry and all those that have ever been closed as the same party as it, even if they've been reopened.
- Closing an entry as the same party names another, less than a week away. While it's closed, the named entry stays in the results.
- No correction makes two entries stop being similar, since an entry keeps every date and table that it has had, and a guest every name and number. Only reopening an entry that was closed as the same party can do that.
- A promise counts against one month, however often it's renewed. Each month's total is the sum of its promises, and is never over its budget.
- Only an owner changes the menu or a budget, and never a past month's.
- An entry that has a gesture can't be changed. Its guest's name and number still can, and only a manager corrects those.
- No guest, entry or line of history is removed.
- Recording or correcting an entry, each step of its call, its promise or its reminder, and correcting its guest all write their line of history. An entry's correction saves what it said before in that line. That no line is written without its step is only tested.
- No evening, honoring or visit is dated after today, or recorded in someone else's name.

Those proofs don't cover what an earlier release saved. As a new release starts, it checks just four things: that each month's total adds up, that no gesture was honored after its last day or before its renewal, that each evening has a guest, and that each entry that's named as the same party is in the results.

**Proved of the calendar and the budget,** which those rules depend on:
- Days and months turn at 5 a.m., three hours behind UTC, from 1970 to 9999. That this is Buenos Aires's time is tested against the time zone database.
- A month with no budget of its own has the latest earlier one, or else nothing.

**Proved of what people can do today.** An action that's added later needs claims of its own.
- These are accepted exactly when their rules allow it: recording an evening or a visit, closing a call, putting back or ending a reminder, and making, freeing, renewing, honoring or taking back a promise. So a held promise is never honored.
- One of those rules is that any menu, promise, cost or last day that's sent with the step is up to date. So a last day that's saved is the one that was sent as shown.
- A manager can always take a call that's waiting, or a listed reminder that nobody has. That valid steps of any other kind are accepted, such as setting a budget, is only tested.
- Correcting a gesture's day is accepted exactly when its rules allow it and the form is up to date, and saves the day that was sent. It changes no other promise, no month's budget or total and no paid visit, and saving the same day changes nothing at all. A form that started from another day than the saved one is refused. That it's also refused if the day was corrected and then put back, and what the refusal says, are only tested.
- Making, freeing, renewing, honoring or taking back a promise, or a step of its reminder, changes no other promise. Changing how long promises last changes none, and renewing changes no hold.
- A promise is set apart only from the entries that a manager confirmed.

**Proved of what the server works out for the screens,** whenever it answers. That it doesn't refuse someone who may ask is only tested.
- On any given day, an evening is lapsed exactly when its promise is unhonored and its last day is over.
- An evening is won back exactly when its guest has a paid visit on a later day than its gesture, on which none of their gestures was honored. It's won back on the first such day.
- An evening's page is sent just the entries that are similar, and Calls just the promises that are held.
- Calls is sent just the reminders that are due, and aren't held, reached or put off for the day. Their order, that "No answer" and "Reached" mark them so, and the count beside Calls are only tested.
- Under Budget, what's owed is the count and cost of the promises that are neither honored nor lapsed. That the month's figures and its list of promises match what's saved is only tested.
- Results counts the evenings, promises, lapsed promises, gestures honored, evenings won back and money given away correctly, in all and for each gesture. "Billed since" has each visit that followed a gesture once, and no other. "What followed each gesture" uses the names on today's menu. The rest of Results is only tested, including the guests won back, the percentages, the cost per return and the day on which a period begins.

It's only tested that the desk, the book and the pages for an evening and a guest go by today's date, and are sent the right evenings, with the right stage, hold, guest, gesture and days.

**Proved of what a host is sent:**
- The budgets and the menu make no difference to anything that a host can read in the book today, or to how they're refused. src/privacy.stet lists those queries.
- On an evening's page and a guest's page, the place for the phone number is empty for a host. So are the cost and the terms for renewing, and the history has no story from a correction.
- Only those two pages, and a manager's correction, can take a number from a guest's row. A query that lists the numbers through their index doesn't compile outside src/phone_book.stet, and test/planted_leak.py tries one.

That a promise's cost, a number or a story's old text reaches a host in no other way, even elsewhere on those two pages, is only tested. A scene is played twice with different costs, numbers, former numbers or former stories, and a host tries every export in both. The test of current numbers leaves out recording an evening, since that may confirm a guess.

**Checked by the store on every save, and tested:** a guest is in the book once for each date, a number belongs to one guest at a time (though the store takes a foreign one with another prefix for another number), only a manager sets a colleague's name, and an invitation's sender is saved under their own id and kept as long as the account.

**Only tested:** searching (such as showing a party's entry under a companion's name), which exports each role can use (such as that a host can't open Calls, Budget or Results), inviting people and giving roles, ending a disabled or demoted sender's invitations, people acting at once, lost replies, restarts, and opening the data of two earlier releases. src/model.tests also plays long random shifts against a plain model of the book, and src/invitations.tests does the same for the staff.

## Stet's parts
It uses the starter's look, data_table, dialog, toasts, avatar and icons. It leaves these:
- combobox, since the desk's search shows cards with their own buttons, and not options to pick, and the entries that a closing can name are few enough for a plain select.
- tabs, since the results' periods filter one screen.
- menus, since no row has more than four buttons, and they're quicker to reach in the open.
- relative_time, since waits are counted in the restaurant's days, which end at 5 a.m.
- data_table for the menu, the staff and a guest's visits, which are short lists with no columns to sort.

## Putting it online
Stet's pages are experimental, and `stet doc KNOWN.pages` lists their known bugs.

For a hosting service, run `stet release --verify --target x86_64-linux-gnu` and then `stet deploy docker`, which adds a Dockerfile and out/backup. Ship everything in out/, and give it these settings. `stet doc DEPLOY BACKUPS` has the rest.
- HOST=0.0.0.0 serves other machines, and PORT is 8080 by default. HOSTS lists the names that people call it by, separated by commas, such as notes.example.com or a router's nas.lan or nas.fritz.box. The server refuses any other, apart from an address or a local name such as localhost.
- STET_BEHIND_PROXY=https says that a proxy in front of it handles TLS. With no proxy, as on a local network, set it to `none`. Passwords and cookies then travel unencrypted.
- DATA is the folder that it saves in, which has to be on a disk that lasts. After the first start, set DATA_THERE=1, so that it won't start empty if that disk is missing. Back it up with `out/backup --from FOLDER --to NEW_FOLDER`, and never with cp.
- ADMIN_EMAIL and ADMIN_PASSWORD add the first owner. Use an address that's yours, since its mail can reset the password. A new address adds another, even while the first can still sign in.
- SMTP is the mail relay's HOST:PORT, and SMTP_LOGIN is user:password@HOST if it needs a login. MAIL_FROM is the sender's address, and SITE_URL is where a mail's links lead.
