# Notes

## Rules that always hold
Who may do what:
- Nobody sees anything without an invitation.
- Nobody joins by an invitation whose sender has since been disabled or demoted, unless it was last sent under an earlier release, which saved no sender.
- A **host** records bad evenings, reads the book, adds notes, honors promises that haven't lapsed, corrects the day of those that they honored, and records full-price visits. A host is never sent a cost, the budget, the results, a story's old text, or more than the last four digits of a saved phone number. One who guesses a whole number may learn whose it is, even a number that has been corrected, and their tries aren't limited. A number that's typed in a note, or in a story as it now stands, is sent like any other text.
- A **manager** can also call and remind guests, promise gestures, renew or honor lapsed ones, correct the day of any honored gesture, correct a guest's name or number, see the money and the results, and invite or disable hosts.
- An **owner** can also set the budget and how long promises last, edit the menu of gestures and give out roles. Any owner can demote or disable another.

The book:
- A guest's evening is in the book only once, however their phone number is written, as long as a foreign one has its +.
- Each bad evening gets one gesture. Nobody can replace it or add a second, and lapsing, reminding and renewing never do. Entries that aren't similar count as different evenings.
- An evening that's similar to one with a gesture gets its own only if the manager confirms, for each entry that's similar at that time, that it was another occasion. Its history then says who did.
- No gesture is honored once a similar entry's has been, unless a manager has confirmed that they were different occasions.
- Two entries that were closed as one party never both have a gesture honored, unless a manager has confirmed that they were different occasions, or an earlier release honored both.
- No correction makes two entries stop being similar.
- A party never drops out of the results because its entries were closed as one another.
- Only the manager who has taken the call can promise a gesture for that evening.
- A gesture is honored only once, whoever is on duty, and that's never undone.
- Finding a promise under a companion's name never lets it be honored twice, or while it's held.
- No gesture is honored for a day after its last day, or for a day before its latest renewal.
- Correcting the day on which a gesture was honored never lets it be honored again or taken back, and moves no money.
- Every correction of that day is in the history, in the name of whoever made it.
- A promise counts against exactly one month: the one in which it was made or last renewed, at that day's cost, whenever it's honored and even if it lapses.
- A month's promises never add up to more than its budget.
- A guest is won back only by a full-price visit on a later day than the one with the gesture. A day on which any gesture was honored for them is never a full-price visit.
- Once an evening has a gesture, its entry can't be changed, so it can't be moved aside to make room for another.
- Nothing is recorded for a day that hasn't come, or in someone else's name.
- Each step of an entry, its call, its promise or its reminder is written in its history, and so is a correction of its guest.
- No guest, no bad evening, and no line of its history, is ever removed.

## Other rules
Staff and invitations:
- Disabling or demoting someone ends, for good, every unused invitation that they were the last to send, whatever its role. Promoting them ends none, and those who have joined stay.
- Everyone whom ADMIN_EMAIL adds is called "Owner", and no screen renames someone who has joined.
- An invitation that has ended leaves Staff. Its address can't get in, even by asking for a new password, until it's invited again.

Similar entries:
- The book refuses a second entry for the same guest and date, going by each entry's current date alone, even if the first is closed as a mistake.
- Two entries are similar if they have the same date and table, the same date and name, or the same guest or number less than a week apart.
- An entry is compared by every date that it has had, each with the tables that it had on that date, and by every name and number that its guest has had.
- The line of history for an entry's correction shows the old value of whatever changed, except that a host sees only that the story was changed. An earlier release's corrections kept none.
- Closing an entry as the same party names another, less than a week away by the dates that the two have now, that isn't closed as the same party or a mistake. Each page links to the other.
- While it's closed, whatever is similar to it is also similar to the named entry, which can't be closed in either of those two ways. After reopening, the two stay similar to each other for good.
- Any two entries that have ever been closed as the same party as one entry are similar to each other for good, whatever the order of closing and reopening. It reaches no further, except by the rule above while one of them is closed.
- When a desk search finds an entry that's closed as the same party, it shows the named entry in its place, once, just as a search for that one would. The card names the other guests who were found. The book's search shows the closed entry itself.
- An entry that an earlier release closed as the same party names none, and stays as it is, at the desk too.

Held promises:
- When two entries with gestures are similar, and no manager has set them apart, the later promise is held, however long ago they were saved. If that one has been honored, the other is held instead. Of two that were made at the very same time, the later entry's is the later.
- A held promise can't be honored, and still counts against its month. The desk says to ask a manager, Calls lists it, and its page names the entries that hold it. A hold doesn't change its stage, or stop it from lapsing or being renewed. One that has lapsed stays under Calls, and in the count there.
- Any manager frees it by confirming, for all the entries that hold it at once, that each was another occasion. Its history says who did. Taking back the other promise frees it too, and so does reopening an entry that it was held only through, with nobody confirming.
- A confirmation is kept with the promise that it was given for, and goes if that's taken back. The first release kept its confirmations only in the history, so those don't stop a hold.
- No correction or closing is refused for causing a hold.

Last days:
- Promises last from 21 to 365 days, and 60 until an owner changes that. A promise's last day is that many days after it's made, and a later change of the setting doesn't move it.
- A manager is shown a last day before giving it, whether by promising, renewing or reminding. If the day that would be saved is another, the step is refused. The desk and the evening's page show it to everyone.
- A promise that an earlier release saved has no last day, and doesn't lapse, until its guest is reached with a reminder. It then gets one, counted from that day.
- Once its last day is over, an unhonored promise is Lapsed, which writes no line of history. The desk shows it only in a search, and says to ask a manager. It's still its evening's one gesture.
- Budget shows the count and cost of the promises that are neither honored nor lapsed, from every month, held or not. Results shows how many are lapsed, in all and for each gesture.

Reminders:
- Calls lists a promise under "To remind" from 14 days before its last day, soonest first, unless it's honored, held or lapsed. Those with no last day come after, oldest first, from 30 days after they were made.
- A manager takes a listed reminder on the evening's page, or takes it over. Only whoever has it can put it back or end it, and only while it's listed. If its promise is held during the call and then freed, the reminder is still theirs.
- "No answer" hides it until tomorrow. "Reached" ends the reminders for that last day. A promise that's given a new last day is reminded of again.
- The count beside Calls adds up the calls that are waiting, the held promises, and the listed reminders that nobody has taken.

Renewing:
- Any manager can renew a lapsed promise, and no other, at the menu's cost today and with a last day counted from today. The history says who did, and until when. It keeps the name that the guest was promised, even if the gesture has been renamed.
- Its old cost returns to the month that bore it before the new cost is counted against this month. It's refused, changing nothing, if the gesture is retired, if this month would go over its budget, or if what was shown has changed.
- Lapsing and renewing change no hold or confirmation, nor which promise is the later, nor who may take it back.
- A renewed promise counts once in the results, at its new cost. Its new month's list has it under the day of the renewal and the manager who renewed it.

Correcting the day of a gesture:
- On the evening's page, whoever marked a gesture honored, or any manager, can correct its day, as often as they need to and even once its last day is over. It takes the days that the gesture could be marked as honored for, so never one after its last day or before its latest renewal.
- The gesture's card shows everyone the day on which it was honored. The button stands beside that, and apart from the day on which they were won back.
- Only the day changes. The gesture stays honored by the same person, at the same cost and against the same month.
- The history keeps the honoring's line, and adds who corrected the day, from what and to what. Hosts see that too. Saving the same day adds nothing.
- If the day has been corrected since the form was opened, the save is refused and says what the day is now. That's so even if it has been corrected back, or to the day that's being saved.
- Every screen goes by the corrected day at once. No paid visit is added or removed, and each counts, or doesn't, as if the gesture had been marked for that day in the first place.

The rest:
- The screens are in English, and amounts are in whole pesos.
- A day runs until 5 in the morning in Buenos Aires, so a table that leaves at 1 a.m. belongs to the night before. Months turn at that hour too.
- The form for a bad evening suggests the day on which the host begins to fill it in, by their device's clock.
- A bad evening can be recorded up to a year late. An older date is taken for a slip.
- A guest is known by their phone number. One with no area code is taken to be from Buenos Aires, and a foreign one needs its +. A 0 after the country's code makes no difference, except in Italy, and nor does Mexico's 1. An evening recorded under a number that's in the book goes to that guest, under the name that the book has. The name that was typed isn't kept.
- Guests whom an earlier release saved with and without such a prefix stay two, and are compared as one number. A search for it finds both. A new evening goes to the one whose prefix it's typed with, and is only similar to the other's of that date. With neither's prefix, it goes to the first, and is refused if either has that date.
- A guest is one number, and two guests are never merged. One can't be given the other's number. A paid visit counts only for the guest that it's recorded under, even if the other had a gesture that day, or their entries are closed as one party.
- A number that has been corrected is nobody's, so an evening that's recorded under it is a new guest's.
- A guest can't be erased. A manager can overwrite their name and number, and no screen then shows the old ones, but those stay saved.
- Two names are the same if they have the same words, in any order and case. Accents, apostrophes, soft hyphens and marks for a text's direction are ignored, and anything else that isn't a letter or a digit, of any alphabet, only separates words. A vowel sign, as in Hindi or Thai, is part of its letter.
- The searches at the desk and in the book read a name in the same way, and also find part of a word. The one under Results ignores only case and accents.
- A search is never put in the address or stored on the device, since it may be a number. The book keeps its own until the page is reloaded or its user signs out.
- A budget carries on from month to month until it's changed, but unspent money doesn't. The owner can set this month's and next month's, and never to less than has been promised.
- Changing or retiring a gesture on the menu doesn't change promises that were already made. The results list a renamed gesture under its new name.
- A manager can take over another's call. No answer puts the call back in the queue.
- A call can be closed with no gesture, and reopened. Entries closed as a duplicate or a mistake are left out of the results.
- Until it's honored, a promise can be taken back by the manager who made it, or by an owner, even if it's held or lapsed. Its cost returns to the month that it counts against, and the history keeps both steps.
- A gesture can be marked as honored for any day from its promise, or its latest renewal, until today or its last day, whichever comes first.
- An entry can be corrected, and a full-price visit removed, by whoever recorded it or by a manager.
- A guest has at most one full-price visit a day, and it's refused unless it's later than their first bad evening. If a gesture is then honored for the same day, the visit stays on their page but doesn't count.
- A full-price visit counts for an earlier gesture even if the guest left unhappy again. The new bad evening is followed separately.
- The results group evenings by the date of the bad evening, and count each bill once, even if it follows two gestures.
