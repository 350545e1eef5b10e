# Notes

## Rules that always hold
Who may do what:
- Nobody sees anything without an invitation. Nobody joins by one whose sender has since been disabled or demoted, unless it was last sent under an earlier release, which saved no sender.
- A **host** records bad evenings, reads the book, adds notes, honors promises that haven't lapsed, corrects the day of those that they honored, and records full-price visits. A host is never sent a cost, the budget, the results, a story's old text, or more than the last four digits of a saved phone number. README.md's limits say how one can still learn a number.
- A **manager** can also call and remind guests, promise gestures, renew or honor lapsed ones, correct the day of any honored gesture, correct a guest's name or number, see the money and the results, and invite or disable hosts.
- An **owner** can also set the budget and how long promises last, edit the menu of gestures and give out roles. Any owner can demote or disable another.

The book:
- A guest's evening is in the book only once, however their phone number is written, as long as a foreign one has its +.
- Each bad evening gets one gesture, from the manager who has taken its call. Nobody can replace it or add a second, and its entry can't then be changed.
- Of two similar entries, which include any two of one party, neither is promised a gesture while the other has one, nor has its gesture honored once the other's has been, unless a manager has confirmed that they were different occasions. The history then says who did. Entries that aren't similar count as different evenings.
- No correction makes two entries stop being similar.
- A party never drops out of the results because its entries were closed as one another.
- A gesture is honored only once, whoever is on duty and under whatever name it's found, and never while it's held. That's never undone, and afterward only its day can change.
- A gesture is honored only for a day from its promise, or its latest renewal, until today or its last day, whichever comes first. A corrected day has to be one of those too.
- A promise counts against exactly one month: the one in which it was made or last renewed, at that day's cost, whenever it's honored and even if it lapses. A month's promises never add up to more than its budget.
- A guest is won back only by a full-price visit on a later day than the one with the gesture. A day on which any gesture was honored for them is never a full-price visit.
- Nothing is recorded for a day that hasn't come, or in someone else's name.
- Each step of an entry, its call, its promise or its reminder is written in its history, and so is each correction of its guest or of its gesture's day.
- No guest, no bad evening, and no line of its history, is ever removed.

## Other rules
Everywhere:
- The screens are in English, and amounts are in whole pesos. A day runs until 5 in the morning in Buenos Aires, so a table that leaves at 1 a.m. belongs to the night before.

Invitations:
- Disabling or demoting someone ends, for good, every unused invitation that they were the last to send, whatever its role. Those who have joined stay.
- An invitation that has ended leaves Staff. Its address can't get in, even by asking for a new password, until it's invited again.

Guests, and finding them:
- A guest is known by their phone number. One with no area code is taken to be from Buenos Aires. A 0 after the country's code makes no difference, except in Italy, and nor does Mexico's 1. An evening recorded under a number that's in the book goes to that guest.
- Guests whom an earlier release saved with and without such a prefix stay two, and are compared as one number. A search for it finds both. A new evening goes to the one whose prefix it's typed with, and is only similar to the other's of that date. With neither's prefix, it goes to the first, and is refused if either has that date.
- A manager can overwrite a guest's name and number, but not with another guest's number. No screen then shows the old ones, though they stay saved. The old number is nobody's, so an evening that's recorded under it is a new guest's.
- Two names are the same if they have the same words, in any order and case. Accents, apostrophes, soft hyphens and marks for a text's direction are ignored. Anything else that isn't a letter or a digit, of any alphabet, only separates words. A vowel sign, as in Hindi or Thai, is part of its letter.
- The searches at the desk and in the book read a name in the same way, and also find part of a word.
- A search is never put in the address or stored on the device, since it may be a number. The book keeps its own until the page is reloaded or its user signs out.

Evenings and calls:
- The form for a bad evening suggests the day on which the host begins to fill it in, by their device's clock. A date that's over a year ago is refused as a slip.
- A second entry for the same guest and date is refused by each entry's current date alone.
- Whoever recorded an entry, or a manager, can correct it. That line of history shows the old value of whatever changed, except that a host sees only that the story was changed. An earlier release's corrections kept none.
- A manager can take over another's call. No answer puts the call back in the queue.
- A call can be closed with no gesture, and reopened. Entries that are closed as the same party or a mistake are left out of the results.
- The count beside Calls adds up the calls that are waiting, the held promises, and the listed reminders that nobody has taken.

Similar entries and parties:
- Two entries are similar if they have the same date and table, the same date and name, or the same guest or number less than a week apart. An entry is compared by every date that it has had, each with the tables that it had on that date, and by every name and number that its guest has had.
- Closing an entry as the same party names another, less than a week away by the dates that the two have now, that isn't closed as the same party or a mistake. Each page links to the other. An earlier release's closings name none.
- While it's closed, whatever is similar to it is also similar to the named entry, which can't be closed in either of those two ways.
- A party is an entry and all those that have ever been closed as the same party as it. They stay similar to each other for good, even once they're reopened, and that reaches no further, except by the rule above while one is closed.
- When a desk search finds an entry that's closed as another's party, it shows the named entry in its place, once, just as a search for that one would. The card names the other guests who were found. The book's search shows the closed entry itself.

Promises and holds:
- Until it's honored, a promise can be taken back by the manager who first made it, or by an owner, even if it's held or lapsed. Its cost returns to the month that it counts against.
- A confirmation is kept with the promise that it was given for. It outlasts a lapse or a renewal, and goes if that promise is taken back.
- When two entries with gestures are similar, and no manager has confirmed that they were different occasions, the later promise is held, however long ago they were made. Renewing doesn't make a promise the later. If that one has been honored, the other is held instead. Of two that were made at the very same time, the later entry's is the later. A correction or a closing that causes a hold is still accepted.
- The desk says to ask a manager about a held promise, Calls lists it, and its page names the entries that hold it. It keeps its stage, and can lapse and be renewed while it stays held, listed and counted under Calls.
- Any manager frees it by confirming, for all the entries that hold it at once, that each was another occasion. Taking back the other promise frees it too, and so does reopening an entry that it was held only through.

Last days and renewing:
- Promises last from 21 to 365 days, and 60 until an owner changes that. A promise's last day is that many days after it's made or renewed, and a later change of the setting doesn't move it.
- A manager is shown a last day before giving it, whether by promising, renewing or reminding. If the day that would be saved is another, the step is refused. The desk and the evening's page show it to everyone.
- A promise that an earlier release saved has no last day, and doesn't lapse, until its guest is reached with a reminder. It then gets one, counted from that day.
- Once its last day is over, an unhonored promise is Lapsed, which writes no line of history. The desk shows it only in a search, and says to ask a manager.
- Any manager can renew a lapsed promise, and no other, at the menu's cost today. The history says until when. It keeps the name that the guest was promised, even if the gesture has been renamed.
- A renewal's old cost returns to the month that bore it before the new cost is counted against this month. It's refused if the gesture is retired, if this month would go over its budget, or if what was shown has changed.

Reminders:
- Calls lists a promise under "To remind" from 14 days before its last day, soonest first, unless it's honored, held or lapsed. Those with no last day come after, oldest first, from 30 days after they were made.
- A manager takes a listed reminder on the evening's page, or takes it over. Only whoever has it can put it back or end it, and only while it's listed. If its promise is held during the call and then freed, the reminder is still theirs.
- "No answer" hides it until tomorrow. "Reached" ends the reminders for that last day. A promise that's given a new last day is reminded of again.

Correcting the day of a gesture:
- The gesture's card shows everyone the day on which it was honored. The button to correct it stands beside that, and apart from the day on which the guest was won back. It can be used any number of times, even once the last day is over.
- The history keeps the honoring's line, and adds who corrected the day, from what and to what. Hosts see that too. Saving the same day adds nothing.
- If the day has been corrected since the form was opened, the save is refused and says what the day is now. That's so even if it has been corrected back, or to the day that's being saved.
- Every screen goes by the corrected day at once. Each paid visit counts, or doesn't, as if the gesture had been marked for that day in the first place.

Full-price visits:
- A guest has at most one a day, and it's refused unless it's later than their first bad evening. If a gesture is then honored for the same day, the visit stays on their page but doesn't count. Whoever recorded it, or a manager, can remove it.
- A visit counts only for the guest that it's recorded under, whatever gestures the rest of their party has had. It counts for an earlier gesture even if the guest left unhappy again, and the new bad evening is followed separately.

The budget and the results:
- Unspent money doesn't carry on to the next month. The owner can set this month's budget and next month's, and never to less than has been promised.
- Budget shows the count and cost of the promises that are neither honored nor lapsed, from every month, held or not. A month's list has a renewed promise under the day of the renewal and the manager who renewed it.
- Changing or retiring a gesture on the menu doesn't change promises that were already made, but the results list a renamed gesture under its new name.
- The results group evenings by the date of the bad evening, and show how many promises are lapsed, in all and for each gesture. They count a renewed promise once, at its new cost, and each bill once, even if it follows two gestures.
