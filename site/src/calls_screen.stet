// The managers' queue of guests to call.
import ../../share/money { pesos }
import ../../src/budget
import ../../src/calling { QueuedCall }
import ../../src/reminders { ListedReminder }
import ../../src/summaries { Summary }
import ./dates { last_day_text, short_day }
import ./layout { Shell }

view CallsScreen() at "/calls" in Shell {
  live queue = await Server.calling.queue()
  live held = await Server.calling.held()
  live due = await Server.reminders.list()
  live balance = await Server.budget.balance(none)
  live mine = @queue.filter(call => call.is_mine)
  live waiting = @queue.filter(call => call.summary.stage is :to_call)
  live others = @queue.filter(call => call.summary.stage is :calling and not call.is_mine)

  <title>"Calls"</title>
  <header>
    <hgroup>
      <h1>"Calls"</h1>
      <p>"{pesos(@balance.left)} of this month's {pesos(@balance.budget)} is left to promise."</p>
    </hgroup>
  </header>
  <HeldPromises held={@held}/>
  <CallGroup id="mine" title="Yours to finish" calls={@mine}/>
  <CallGroup
    id="waiting"
    title="Waiting for a call"
    calls={@waiting}
    empty="Nobody is waiting for a call."
  />
  <CallGroup id="others" title="With other managers" calls={@others}/>
  <Reminders due={@due}/>
}

// A shelf that has no tickets is left out, unless it has words for that.
view Shelf(title: Str, count: Int, children: view(), empty: Str? = none, ...div) {
  if count == 0 and empty is none { return }

  <div class="stack shelf" ...>
    <h2>{title}</h2>
    if count == 0 and empty is some(words) { <p class="muted">{words}</p> }
    <ul class="tickets">children()</ul>
  </div>
}

view Reminders(due: [ListedReminder]) {
  <Shelf id="reminders" title="To remind" count={due.size} empty="There's nobody to remind.">
    for reminder in due key reminder.summary.id {
      gesture = reminder.summary.gesture else continue
      <PromiseTicket summary={reminder.summary} gesture={gesture.name}>
        <p class="last-day">{last_day_text(gesture.last_day)}</p>
        <small class="muted">
          "Promised by {gesture.promised_by} on {short_day(gesture.promised_on)}"
          if reminder.is_mine {
            " · "<b>"You have it"</b>
          } else if reminder.caller is some(caller) {
            " · {caller} has it"
          }
        </small>
      </PromiseTicket>
    }
  </Shelf>
}

view HeldPromises(held: [Summary]) {
  <Shelf id="held" title="Promises on hold" count={held.size}>
    for summary in held {
      gesture = summary.gesture else continue
      <PromiseTicket summary={summary} gesture={gesture.name}>
        <p>"A similar entry has a gesture too."</p>
        <small class="muted">
          "{short_day(summary.complaint.day)} · Promised by {gesture.promised_by}"
        </small>
      </PromiseTicket>
    }
  </Shelf>
}

view PromiseTicket(summary: Summary, gesture: Text, children: view()) {
  <li class="card ticket voucher">
    <h3><a class="cover" href="/evenings/{summary.id}">{summary.guest.name}</a></h3>
    <p class="gesture">{gesture}</p>
    children()
  </li>
}

view CallGroup(id: Literal, title: Str, calls: [QueuedCall], empty: Str? = none) {
  <Shelf id={id} title={title} count={calls.size} empty={empty}>
    for call in calls key call.summary.id { <CallTicket call={call}/> }
  </Shelf>
}

view CallTicket(call: QueuedCall) {
  live summary = call.summary

  <li class="card ticket">
    <div class="row">
      <h3><a class="cover" href="/evenings/{@summary.id}">{@summary.guest.name}</a></h3>
      <span class="badge end" class.danger={call.days_waiting >= 3}>{age(call.days_waiting)}</span>
    </div>
    <p><b>{@summary.complaint.problem.label}</b></p>
    <p class="excerpt">{@summary.complaint.story}</p>
    <small class="muted">
      {short_day(@summary.complaint.day)}
      if @summary.complaint.table_number is some(number) { " · Table {number}" }
      if call.unanswered > 0 { " · {call.unanswered.with_noun("call", "calls")} unanswered" }
      if @summary.caller is some(caller) and not call.is_mine { " · {caller} has it" }
    </small>
  </li>
}

fn age(days: Int) -> Text {
  match days {
    0 => "Today"
    1 => "Yesterday"
    else => "{days} days ago"
  }
}
