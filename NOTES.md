# Notes

## Open questions
The brief leaves these open. Each says what the app does until the owner decides otherwise.

- **May a host find out a guest's whole number?** No screen shows it, but a host can look up whose a number is, as often as they like. They see the last four digits, so a Buenos Aires number takes at most 10,000 tries, which a script makes in about a second. Recording an evening under a guess confirms it too, even for a number that has been corrected. The alternatives are to limit each host's look-ups, or to let hosts see numbers.
- **What if two entries only look alike once both have a gesture?** That happens when a manager corrects a mistyped name. Nobody is warned, and both can be honored. The alternative is to hold the later one until a manager confirms it or takes it back.
- **Should "same party as another entry" name that entry?** It doesn't. So a later entry for that guest shows how theirs was closed, but needs no confirming. Nor does the closed entry, if it's reopened and isn't similar to the one with the gesture. The alternative is to link the two, and treat them as one evening from then on.
- **Should a correction keep what an entry said?** It doesn't. The history says who corrected it, but the old date, table and story are gone. So whoever recorded an entry can clear its warning by changing its table or date. The alternative is to keep those and compare by them, as for a guest's name.
- **Should two guests be merged, if they're one person with two numbers?** The app has no way to, and refuses to give one the other's number. A paid visit then counts only for the one that it's recorded under, and even if the other had a gesture that day.
- **What makes two entries the same evening?** The same phone number and the same date. Two people from one table can give two numbers, and a table can also seat two parties in a night. A number or a date can be mistyped too. So if an entry with a gesture has the same date and table, the same date and name, or the same guest or number less than a week apart, the manager has to confirm that it was another occasion before promising anything.
- **Whose is a number that has been corrected?** Nobody's, since a mistyped number may be another guest's. So an evening that's recorded under it gets in the book, as a new guest's, but it counts as similar to the first guest's evenings that are less than a week away. An old name counts in the same way, on the same date.
- **Can a promise be taken back?** Yes, to mend a slip, until it's honored. Its cost returns to the month that it was made in, and the evening's history keeps both steps.
- **Do promises expire?** No. One that's never used still counts against its month.
- **Does a full-price visit count if the guest left unhappy again?** Yes, for the earlier gesture. The new bad evening is followed separately.
- **Must a guest be erased if they ask?** The app has no way to. A manager can overwrite their name and number, and no screen then shows the old ones. But those stay saved, to recognize a second entry, and so does what was written about their evenings.
- **Should the screens be in Spanish?** They're in English, as the brief is. Amounts are in whole pesos.

## Rules that always hold
Who may do what:
- Nobody sees anything without an invitation.
- A **host** records bad evenings, reads the book, adds notes, honors promises and records full-price visits. A host is never shown a cost, the budget, the results, or more than the last four digits of a saved phone number.
- A **manager** can also call guests, promise gestures, correct a guest's name or number, see the money and the results, and invite or disable hosts.
- An **owner** can also set the budget, edit the menu of gestures and give out roles. Any owner can demote or disable another.

The book:
- A guest's evening is in the book only once, however their phone number is written, as long as a foreign one has its +.
- Each bad evening gets one gesture. Nobody can replace it or add a second.
- An evening that's similar to one with a gesture gets its own only if the manager confirms, for each entry that's similar at that time, that it was another occasion. Its history then says who did.
- Only the manager who has taken the call can promise a gesture for that evening.
- A gesture is honored only once, whoever is on duty, and that's never undone.
- A promise counts against the budget of the month in which it's made, at that day's cost, whenever it's honored.
- A month's promises never add up to more than its budget.
- A guest is won back only by a full-price visit on a later day than the one with the gesture. A day on which any gesture was honored for them is never a full-price visit.
- Once an evening has a gesture, its entry can't be changed, so it can't be moved aside to make room for another. Nor does correcting its guest's name or number hide it: it's still compared by every name and number that they've had.
- Nothing is recorded for a day that hasn't come, or in someone else's name.
- Each step of an entry, its call or its promise is written in its history, and so is a correction of its guest.
- No guest, no bad evening, and no line of its history, is ever removed.

## Other rules
- A day runs until 5 in the morning in Buenos Aires, so a table that leaves at 1 a.m. belongs to the night before. Months turn at that hour too.
- The form for a bad evening suggests the day on which the host begins to fill it in, by their device's clock.
- A bad evening can be recorded up to a year late. An older date is taken for a slip.
- A guest is known by their phone number. One with no area code is taken to be from Buenos Aires, and a foreign one needs its +. A 0 after the country's code makes no difference, except in Italy, and nor does Mexico's 1. Two guests that an earlier release saved with and without it stay two, and their entries count as similar. An evening recorded under a number that's in the book goes to that guest, under the name that the book has.
- Two names are the same if they have the same words, whatever their order, case, accents and apostrophes, and any marks between them, such as commas or hyphens. A search reads a name in the same way, and also finds part of a word.
- A search is never put in the address or stored on the device, since it may be a number. The book keeps its own until the page is reloaded or its user signs out.
- A budget carries on from month to month until it's changed, but unspent money doesn't. The owner can set this month's and next month's, and never to less than has been promised.
- Changing or retiring a gesture on the menu doesn't change promises that were already made. The results list a renamed gesture under its new name.
- A manager can take over another's call. No answer puts the call back in the queue.
- A call can be closed with no gesture, and reopened. Entries closed as a duplicate or a mistake are left out of the results.
- A promise can be taken back by the manager who made it, or by an owner.
- A gesture can be marked as honored on any day from its promise until today.
- An entry can be corrected, and a full-price visit removed, by whoever recorded it or by a manager.
- A guest has at most one full-price visit a day, and it's refused unless it's later than their first bad evening. If a gesture is then honored for the same day, the visit stays on their page but doesn't count.
- The results group evenings by the date of the bad evening, and count each bill once, even if it follows two gestures.
