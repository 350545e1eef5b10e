# Reviews

## 9 January 2027, at 0068854
Three bugs, all in how typed text is read. I found none in the money, the roles or correcting a gesture's day.

### What I tried
- **The built server:** a stranger, a host, a disabled manager, a repeated request, and 40 rounds each of people recording, promising, honoring and demoting each other at once. It lost nothing when it was killed, and refused to start on a data file that was cut short. With 10,000 evenings and 5,000 unhonored promises, the slowest replies took 1.5 s: the held promises, and the count beside Calls.
- **The page, in scenes:** correcting a day offline, with a lost or late reply, and after a reload. Forms that someone else's change had made stale, a dialog opened for one guest and then another, a device in another zone and in Spanish, amounts such as 90.000, odd addresses, and odd or longest text.
- **Many spellings** of names, and of Argentine and foreign numbers.

### Bugs
In 1 and 2, both entries have the same date and no table. A manager takes each call and promises the Wine, at 30,000, and a host honors both.

1. **A Mexican number with a 0 after the country's code is another guest, so one evening gets two gestures.**
   - Input: record "Ana Ruiz" at `+52 55 1234 5678`, and "Sra. Ruiz" at `+52 (0)55 1234 5678`.
   - Right: the second is refused. NOTES.md says that an evening is in the book once however its number is written, and that "a 0 after the country's code makes no difference, except in Italy". It is refused for `+598 99 123 456` and `+598 (0)99 123 456`.
   - Seen: both are saved, neither is similar to the other, and the results count 60,000 given away. The same happens with `+52 01 55 1234 5678` (Mexico's former prefix), and with a `(0)` after `+7` or `+1`.
2. **Some marks in a name hide a similar entry, so one evening gets two gestures with nobody confirming.**
   - Input: record `Alberto «Tito» Pérez` at 11 4321-5678, and `Alberto Tito Pérez` at 11 5555-0002.
   - Right: the second promise needs confirming. NOTES.md says that the same date and name are similar, whatever the marks between the words. It does need confirming for `Alberto "Tito" Pérez`.
   - Seen: no warning and no hold, and the results count 60,000 given away. The same happens with `Alberto ¿Tito? Pérez`, `Alberto Tito… Pérez` and `Alberto Tito·Pérez`. A desk search for `«Tito» Pérez` also misses a guest who was recorded as `Tito Pérez`.
3. **The search under Results misses names that the desk and the book find.** This one is small.
   - Input: honor Marta Pérez's gesture, and search "What followed each gesture" for `Pérez, Marta`.
   - Right: her row. NOTES.md says that a search reads a name without regard to order, apostrophes or commas, and makes no exception for this screen.
   - Seen: no rows. `dangelo` and `d´angelo` miss Luz D'Angelo there too.

### For the owner to decide
README.md or NOTES.md names each of these gaps, or the rule that it follows from. I saw each one happen.
- **Renewing can lose a guest who was won back, for good.** Marta has her Wine on 28 April, nobody marks it, and it lapses. She pays 90,000 on 2 May. On 3 May a manager renews it, and a host marks it honored. Correcting the day to 28 April is refused, so Results says that she wasn't won back, and May bears March's 30,000. This is the open question in NOTES.md.
- **A host can learn a guest's whole number.** From its last four digits, a script tried all 10,000 Buenos Aires numbers in 1.3 s on the server's own machine, and nothing slowed it. A number that's typed in a note is also shown to hosts, and can't be taken out.
- **Closing an entry as the same party doesn't tell the desk or Results.** If Juan's entry is closed as Marta's party, a search for Juan says "Nothing owed" while their table is owed the Wine. If the closed entry is Marta's own, under a second number, a paid visit that's recorded there doesn't win her back.
- **Two guests from one party each get a gesture if the table is left blank,** since their names and numbers differ. The form doesn't require a table.
