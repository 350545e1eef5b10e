# Reviews

## 9 January 2027, at 0068854
Three bugs, all in how typed text is read. I found none in the money, the roles or correcting a gesture's day.

### What I tried
- **The built server:** a stranger, a host, a disabled manager, a repeated request, and 40 rounds each of people recording, promising, honoring and demoting each other at once. It lost nothing when it was killed, and refused to start on a data file that was cut short. With 10,000 evenings and 5,000 unhonored promises, the slowest replies took 1.5 s: the held promises, and the count beside Calls.
- **The page, in scenes:** correcting a day offline, with a lost or late reply, and after a reload. Forms that someone else's change had made stale, a dialog opened for one guest and then another, a device in another zone and in Spanish, amounts such as 90.000, odd addresses, and odd or longest text.
- **Many spellings** of names, and of Argentine and foreign numbers.

### Bugs
In 1 and 2, both entries have the same date and no table. A manager takes each call and promises the Wine, at 30,000, and a host honors both.

1. **A Mexican number with a 0 after the country's code is another guest, so one evening gets two gestures.**
   - Input: record "Ana Ruiz" at `+52 55 1234 5678`, and "Sra. Ruiz" at `+52 (0)55 1234 5678`.
   - Right: the second is refused. NOTES.md says that an evening is in the book once however its number is written, and that "a 0 after the country's code makes no difference, except in Italy". It is refused for `+598 99 123 456` and `+598 (0)99 123 456`.
   - Seen: both are saved, neither is similar to the other, and the results count 60,000 given away. The same happens with `+52 01 55 1234 5678` (Mexico's former prefix), and with a `(0)` after `+7` or `+1`.
2. **Some marks in a name hide a similar entry, so one evening gets two gestures with nobody confirming.**
   - Input: record `Alberto «Tito» Pérez` at 11 4321-5678, and `Alberto Tito Pérez` at 11 5555-0002.
   - Right: the second promise needs confirming. NOTES.md says that the same date and name are similar, whatever the marks between the words. It does need confirming for `Alberto "Tito" Pérez`.
   - Seen: no warning and no hold, and the results count 60,000 given away. The same happens with `Alberto ¿Tito? Pérez`, `Alberto Tito… Pérez` and `Alberto Tito·Pérez`. A desk search for `«Tito» Pérez` also misses a guest who was recorded as `Tito Pérez`.
3. **The search under Results misses names that the desk and the book find.** This one is small.
   - Input: honor Marta Pérez's gesture, and search "What followed each gesture" for `Pérez, Marta`.
   - Right: her row. NOTES.md says that a search reads a name without regard to order, apostrophes or commas, and makes no exception for this screen.
   - Seen: no rows. `dangelo` and `d´angelo` miss Luz D'Angelo there too.

### For the owner to decide
README.md or NOTES.md names each of these gaps, or the rule that it follows from. I saw each one happen.
- **Renewing can lose a guest who was won back, for good.** Marta has her Wine on 28 April, nobody marks it, and it lapses. She pays 90,000 on 2 May. On 3 May a manager renews it, and a host marks it honored. Correcting the day to 28 April is refused, so Results says that she wasn't won back, and May bears March's 30,000. This is the open question in NOTES.md.
- **A host can learn a guest's whole number.** From its last four digits, a script tried all 10,000 Buenos Aires numbers in 1.3 s on the server's own machine, and nothing slowed it. A number that's typed in a note is also shown to hosts, and can't be taken out.
- **Closing an entry as the same party doesn't tell the desk or Results.** If Juan's entry is closed as Marta's party, a search for Juan says "Nothing owed" while their table is owed the Wine. If the closed entry is Marta's own, under a second number, a paid visit that's recorded there doesn't win her back.
- **Two guests from one party each get a gesture if the table is left blank,** since their names and numbers differ. The form doesn't require a table.

## 9 January 2027, again, at 491bb52
One small bug, in upgrading from the first release. The code hasn't changed since the review above, so its three bugs still stand.

### What I tried
I looked where that review didn't.
- **Upgrades:** books that were written by the servers built at 1b35fbd, e250abd and 8a6e67c, and then opened by this one. Their results, histories, sessions and unused invitations came through.
- **Accounts:** inviting again, inviting an address that's taken or outranks the inviter, withdrawing, expired links and those of disabled people, changing a password, and restarting with other values of ADMIN_EMAIL.
- **The data folder:** a second server on it, a link to it, DATA_THERE with no data, and running out of room. All 143 evenings that were accepted before the room ran out were kept.
- **A shared tablet:** a host signing in after a manager, with a second tab, Back, a half-typed note or an expired session. A manager who's demoted or disabled with screens open. The host saw no whole number or cost.
- **The page:** sorting and filtering the tables, forms that are left open across 5 a.m. or the month's end, a two-minute outage while honoring, widths from 320 to 1,024, and 18 runs of random clicks as a host, a manager and an owner.

I couldn't try out/backup or the Dockerfile, since `stet deploy docker` needs a tool that wasn't installed.

### Bug
1. **A promise that a manager set apart in the first release is held after upgrading.** This one is small, since it gives nothing away.
   - Input: with the server built at 1b35fbd, record Marta at 4000-0001 and Juan at 4000-0002, with the same date and table 4. Promise Marta the Wine. Promise Juan the Wine, confirming that his was another occasion. Honor Marta's. Start today's server on that data, and have a host honor Juan's.
   - Right: it's honored. NOTES.md holds a promise only if "no manager has set them apart", and makes no exception for an earlier release's. It is honored if the data is from e250abd or 8a6e67c.
   - Seen: "“Wine” is on hold, since this evening may have another gesture. Ask a manager." His entry's history still has the line that says who confirmed it.

### For the owner to decide
I saw each one happen. Each follows from a rule in NOTES.md, or from something that it leaves open.
- **Disabling an owner doesn't end the invitations that they sent.** Ann, an owner, invites a second address of hers as an owner. Another owner disables her. She then uses the link, and disables them. Staff did list the invitation, but not who sent it.
- **One party can get two gestures even after a manager has said that it's one.** Marta, Juan and Ana are recorded for one date, with no table. Juan's and Ana's entries are closed as Marta's party, and Marta can't be reached. Juan's is reopened and promised the Wine. Ana's is then reopened, and its warning names only Marta's entry, which has no gesture. Another manager promises her the Wine with nothing to confirm, and the results count 60,000 given away.
- **A name that's typed with a known number is thrown away.** Juan Gómez gives his wife's number, which is in the book as Marta Pérez's, so his evening goes under her name, as the form warns. Once he's promised the Wine, a desk search for "Juan" doesn't find it. A second entry for Juan Gómez, with that date, his own number and no table, isn't similar, and gets a second Wine.
- **An entry that's closed as a mistake still takes up its guest's date.** If that guest then does have a bad evening on that date, the host is refused, and told to add a note to that entry. The note doesn't bring it back to Calls or the results, so no manager hears of it.
- **A number that's typed in a story stays in front of hosts once the gesture is honored.** Not even an owner can correct the story then. README.md gives this limit only for notes.
- **Everyone whom ADMIN_EMAIL adds is called "Owner", and no screen can rename someone who has joined.** A new address adds one even while another owner can sign in, and the history then can't tell the two apart.
