// A reminder that's due: taking it, ringing the guest, and writing down how that went.
import calls
import icons { Icon }
import widgets/dialog
import ../../share/phones
import ../../src/reminders { ListedReminder }
import ./dates { last_day_text }

pub view ReminderCard(reminder: ListedReminder, phone: Text) {
  live decision = calls.deciding_on(reminder)

  <article class="card stack" id="reminder">
    if reminder.is_mine {
      <OwnReminder reminder={reminder} phone={phone}/>
    } else if reminder.caller is some(caller) {
      <h2>"{caller} has this reminder"</h2>
      <div>
        <button
          on.click={
            if await dialog.confirm(
              "Take over from {caller}?",
              detail: "Check with {caller} first. They may already have rung the guest.",
              accept: "Take it over",
            ) {
              await Server.reminders.take_reminder(@decision.seen)
            }
          }
        >
          "Take over"
        </button>
      </div>
    } else {
      <h2>"To remind"</h2>
      <p>"The guest hasn't come for this yet."</p>
      <div>
        <button on.click={await Server.reminders.take_reminder(@decision.seen)}>
          <Icon name={icons.phone}/>"Take this reminder"
        </button>
      </div>
    }
  </article>
}

view OwnReminder(reminder: ListedReminder, phone: Text) {
  live id = reminder.summary.id
  live told = calls.deciding_on(reminder.last_day)

  <div class="row">
    <h2>"Your reminder"</h2>
    <a class="button end" id="dial" href={phones.dial_link(phone)}>
      <Icon name={icons.phone}/>{phone}
    </a>
  </div>
  if reminder.summary.gesture?.last_day is none {
    <p>"They were never told a last day. If you reach them, the promise gets this one."</p>
  }
  <p><b>{last_day_text(reminder.last_day)}</b>". Tell the guest."</p>
  <div class="row">
    <button class="primary" on.click={await Server.reminders.reach(@id, @told.seen)}>
      "Reached"
    </button>
    <button on.click={await Server.reminders.put_back(@id, true)}>"No answer"</button>
    <button class="ghost" on.click={await Server.reminders.put_back(@id, false)}>
      "Put it back"
    </button>
  </div>
}
