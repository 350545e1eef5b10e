// The rules that every change has to follow, by subject. Each file in rules/ begins with the names
// of its rules, and has their tests beside it. The mutations check first, so that they can say
// what's wrong in their own words.
part rules/staff, rules/guests, rules/evenings, rules/parties, rules/promises, rules/honoring
part rules/second_gestures, rules/last_days, rules/reminders, rules/money, rules/visits
part rules/history

import time
import server/saved_state { Checks, Tx }
import ../share/calendar
import ./candidates
import ./comparing
import ./confirming
import ./numbers
import ./parties
import ./roles { Role }
import ./rows { Call, Evening, Event, Promise, Stamp }
import ./similarity { are_similar }
import ./state { State }

fn is_manager(tx: Tx) -> Bool { tx.role >= Role.manager.rank() }

fn is_owner(tx: Tx) -> Bool { tx.role >= Role.owner.rank() }

fn is_own(stamp: Stamp, tx: Tx) -> Bool { stamp.by == tx.user_id and stamp.at == tx.now }
