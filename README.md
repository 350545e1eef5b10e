# Bring the Table Back

A Buenos Aires steakhouse's book of disappointed guests. It follows each apology to a return visit, and keeps two managers from compensating the same evening.

1. A **host** records a guest who left unhappy.
2. A **manager** takes the call, so that no other does, and promises one gesture from the month's budget.
3. When the guest returns, whoever is at the **front desk** looks up the promise and marks it honored.
4. If they come again and pay in full, they're won back. **Results** shows which gestures did that, and at what cost.

The **owner** sets the budget and the menu of gestures. NOTES.md has the rules, and the questions that the brief left open.

## Starting it
It's written in Stet, and needs Node 22.15 or later to build.

    ADMIN_EMAIL=you@example.com ADMIN_PASSWORD='a long password' stet run --watch

Open http://127.0.0.1:8081 and sign in as the owner. Set the budget and the menu under Budget, and invite people under Staff. With no mail settings, their invitations are printed. The server also starts with no settings at all, but nobody can sign in until there's an owner. Any owner can demote or disable another.

    stet test --scripts    # the tests, and then the built server with 2,000 evenings and in Chromium
    stet prove             # the proofs

The server is in src/, the page in site/, and what both use in share/. Start reading at src/rows.stet (the data), src/rules.stet and src/access.stet.

## What's proved and what's tested
Proved of every change that the server can save, given that Stet's store works as documented:
- An entry has at most one promise. It's never replaced, is honored at most once, and is never removed or changed after that. Until then, only its manager or an owner can take it back.
- Only the manager who has the call makes a promise, at the menu's cost, and against the month in which it's made. Which month a moment falls in is only tested.
- Each month's total is the sum of its promises, and is never over its budget.
- Only an owner changes the menu or a budget. Carrying a budget on to the next month is only tested.
- An entry that has a gesture can't be changed, and no entry or line of history is removed. That each step writes its line is only tested.

Proved of the function that decides:
- A guest is won back exactly when they have a paid visit on a later day than the gesture, on which they had no other gesture. Gathering a guest's days for it, and adding up the results, are only tested.
- The budget refuses a promise only if it doesn't fit.
- One function reads saved phone numbers, and it gives a host none. That no reply to a host has a whole number in it is only tested.

Checked by the store on every save, and tested: a guest is in the book once for each date, and a number belongs to one guest.

Only tested: recognizing a number however it's written, spotting entries that may be the same evening, what each role can read, hiding costs from hosts, people acting at once, lost replies, restarts, and everything on the screens.

The app can't know that two entries with different names, numbers and tables were one party, and it takes a manager's word that two similar ones weren't.

## Stet's parts
It uses the starter's look, data_table, dialog, toasts, avatar and icons. It leaves these:
- combobox, since the desk's search shows cards with their own buttons, and not options to pick.
- tabs, since the results' periods filter one screen.
- menus, since no row has more than four buttons, and they're quicker to reach in the open.
- relative_time, since waits are counted in the restaurant's days, which end at 5 a.m.
- data_table for the menu, the staff and a guest's visits, which are short lists with no columns to sort.

## Putting it online
Stet's pages are experimental, and `stet doc KNOWN.pages` lists their known bugs.

For a hosting service, run `stet release --verify --target x86_64-linux-gnu` and then `stet deploy docker`, which adds a Dockerfile and out/backup. Ship everything in out/, and give it these settings. `stet doc DEPLOY BACKUPS` has the rest.
- HOST=0.0.0.0 serves other machines, and PORT is 8080 by default. HOSTS lists the names that people call it by, separated by commas, such as notes.example.com or a router's nas.lan or nas.fritz.box. The server refuses any other, apart from an address or a local name such as localhost.
- STET_BEHIND_PROXY=https says that a proxy in front of it handles TLS. With no proxy, as on a local network, set it to `none`. Passwords and cookies then travel unencrypted.
- DATA is the folder that it saves in, which has to be on a disk that lasts. After the first start, set DATA_THERE=1, so that it won't start empty if that disk is missing. Back it up with `out/backup --from FOLDER --to NEW_FOLDER`, and never with cp.
- ADMIN_EMAIL and ADMIN_PASSWORD add the first owner. Use an address that's yours, since its mail can reset the password. If no owner can sign in, a new address adds another.
- SMTP is the mail relay's HOST:PORT, and SMTP_LOGIN is user:password@HOST if it needs a login. MAIL_FROM is the sender's address, and SITE_URL is where a mail's links lead.
