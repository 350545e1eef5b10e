# Notes

## Open questions
Each says what the app does until the owner decides otherwise.

- **Which dates have to be less than a week apart, to close an entry as the same party?** The two that the entries have now. So one whose date was corrected far away is still similar to the other, but can't name it until the date is corrected back. The alternative is to accept any dates that they've had.
- **Should reopening free a promise?** It does, with nobody confirming, if the promise was held only through the entry that's reopened. The two are then no longer similar.
- **Should a story's old text be hidden from hosts?** It isn't, since the history shows every old value. So a correction can't remove a phone number that someone typed in a story.

## Rules that always hold
Who may do what:
- Nobody sees anything without an invitation.
- A **host** records bad evenings, reads the book, adds notes, honors promises and records full-price visits. A host is never shown a cost, the budget, the results, or more than the last four digits of a saved phone number. One who guesses a whole number may learn whose it is, even a number that has been corrected, and their tries aren't limited.
- A **manager** can also call guests, promise gestures, correct a guest's name or number, see the money and the results, and invite or disable hosts.
- An **owner** can also set the budget, edit the menu of gestures and give out roles. Any owner can demote or disable another.

The book:
- A guest's evening is in the book only once, however their phone number is written, as long as a foreign one has its +.
- Each bad evening gets one gesture. Nobody can replace it or add a second.
- An evening that's similar to one with a gesture gets its own only if the manager confirms, for each entry that's similar at that time, that it was another occasion. Its history then says who did.
- No gesture is honored once a similar entry's has been, unless a manager has confirmed that they were different occasions.
- No correction makes two entries stop being similar.
- A party never drops out of the results because its entries were closed as one another.
- Only the manager who has taken the call can promise a gesture for that evening.
- A gesture is honored only once, whoever is on duty, and that's never undone.
- A promise counts against the budget of the month in which it's made, at that day's cost, whenever it's honored.
- A month's promises never add up to more than its budget.
- A guest is won back only by a full-price visit on a later day than the one with the gesture. A day on which any gesture was honored for them is never a full-price visit.
- Once an evening has a gesture, its entry can't be changed, so it can't be moved aside to make room for another.
- Nothing is recorded for a day that hasn't come, or in someone else's name.
- Each step of an entry, its call or its promise is written in its history, and so is a correction of its guest.
- No guest, no bad evening, and no line of its history, is ever removed.

## Other rules
Similar entries:
- The book refuses a second entry for the same guest and date, going by each entry's current date alone.
- Two entries are similar if they have the same date and table, the same date and name, or the same guest or number less than a week apart.
- An entry is compared by every date that it has had, each with the tables that it had on that date, and by every name and number that its guest has had.
- The line of history for an entry's correction shows the old value of whatever changed. An earlier release's corrections kept none.
- Closing an entry as the same party names another, dated less than a week away, that isn't closed as the same party or a mistake. Each page links to the other.
- While it's closed, whatever is similar to it is also similar to the named entry, which can't be closed in either of those two ways. After reopening, the two stay similar to each other for good.
- An entry that an earlier release closed as the same party names none, and stays as it is.

Held promises:
- When two entries with gestures are similar, and no manager has set them apart, the later promise is held, however long ago they were saved. If that one has been honored, the other is held instead. Of two that were made at the very same time, the later entry's is the later.
- A held promise can't be honored, and still counts against its month. The desk says to ask a manager, Calls lists it, and its page names the entries that hold it. Its stage is still Promised, and the count beside Calls leaves it out.
- Any manager frees it by confirming, for all the entries that hold it at once, that each was another occasion. Its history says who did. Taking back the other promise frees it too.
- A confirmation is kept with the promise that it was given for, and goes if that's taken back.
- No correction or closing is refused for causing a hold.

The rest:
- The screens are in English, and amounts are in whole pesos.
- A day runs until 5 in the morning in Buenos Aires, so a table that leaves at 1 a.m. belongs to the night before. Months turn at that hour too.
- The form for a bad evening suggests the day on which the host begins to fill it in, by their device's clock.
- A bad evening can be recorded up to a year late. An older date is taken for a slip.
- A guest is known by their phone number. One with no area code is taken to be from Buenos Aires, and a foreign one needs its +. A 0 after the country's code makes no difference, except in Italy, and nor does Mexico's 1. Two guests that an earlier release saved with and without it stay two, and their entries count as similar. An evening recorded under a number that's in the book goes to that guest, under the name that the book has.
- A guest is one number, and two guests are never merged. One can't be given the other's number. A paid visit counts only for the guest that it's recorded under, even if the other had a gesture that day.
- A number that has been corrected is nobody's, so an evening that's recorded under it is a new guest's.
- A guest can't be erased. A manager can overwrite their name and number, and no screen then shows the old ones, but those stay saved.
- Two names are the same if they have the same words, whatever their order, case, accents and apostrophes, and any marks between them, such as commas or hyphens. A search reads a name in the same way, and also finds part of a word.
- A search is never put in the address or stored on the device, since it may be a number. The book keeps its own until the page is reloaded or its user signs out.
- A budget carries on from month to month until it's changed, but unspent money doesn't. The owner can set this month's and next month's, and never to less than has been promised.
- Changing or retiring a gesture on the menu doesn't change promises that were already made. The results list a renamed gesture under its new name.
- A manager can take over another's call. No answer puts the call back in the queue.
- A call can be closed with no gesture, and reopened. Entries closed as a duplicate or a mistake are left out of the results.
- Until it's honored, a promise can be taken back by the manager who made it, or by an owner, whether or not it's held. Its cost returns to the month that it was made in, and the history keeps both steps.
- Promises don't expire. One that's never used still counts against its month.
- A gesture can be marked as honored on any day from its promise until today.
- An entry can be corrected, and a full-price visit removed, by whoever recorded it or by a manager.
- A guest has at most one full-price visit a day, and it's refused unless it's later than their first bad evening. If a gesture is then honored for the same day, the visit stays on their page but doesn't count.
- A full-price visit counts for an earlier gesture even if the guest left unhappy again. The new bad evening is followed separately.
- The results group evenings by the date of the bad evening, and count each bill once, even if it follows two gestures.
