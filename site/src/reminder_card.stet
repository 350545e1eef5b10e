// A reminder that's due: taking it, ringing the guest, and writing down how that went.
import calls
import icons { Icon }
import ../../src/reminders { ListedReminder }
import ./dates { last_day_text }
import ./ringing_parts { DialHeading, PutBackButtons, TakeOverButton }

pub view ReminderCard(reminder: ListedReminder, phone: Text) {
  live decision = calls.deciding_on(reminder)

  <article class="card stack" id="reminder">
    if reminder.is_mine {
      <OwnReminder reminder={reminder} phone={phone}/>
    } else if reminder.caller is some(caller) {
      <h2>"{caller} has this reminder"</h2>
      <TakeOverButton
        caller={caller}
        warning="They may already have rung the guest."
        on.confirm={await Server.reminders.take_reminder(@decision.seen)}
      />
    } else {
      <h2>"To remind"</h2>
      <p>"The guest hasn't come for this yet."</p>
      <div>
        <button on.click={await Server.reminders.take_reminder(@decision.seen)}>
          <Icon name={icons.phone}/>"Take this reminder"
        </button>
      </div>
    }
  </article>
}

view OwnReminder(reminder: ListedReminder, phone: Text) {
  live id = reminder.summary.id
  live told = calls.deciding_on(reminder.last_day)

  <DialHeading title="Your reminder" phone={phone}/>
  if reminder.summary.gesture?.last_day is none {
    <p>"They were never told a last day. If you reach them, the promise gets this one."</p>
  }
  <p><b>{last_day_text(reminder.last_day)}</b>". Tell the guest."</p>
  <div class="row">
    <button class="primary" on.click={await Server.reminders.reach(@id, @told.seen)}>
      "Reached"
    </button>
    <PutBackButtons on.put_back={await Server.reminders.put_back(@id, value)}/>
  </div>
}
