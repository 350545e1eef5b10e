// Who has done what about an evening.
import locale
import ../../src/evenings { HistoryLine, OldValue }
import ../../src/rows { Event }
import ./dates { house_time, short_day }

pub view HistorySection(evening_id: Text, lines: [HistoryLine]) {
  <aside class="stack">
    <h2>"History"</h2>
    <ol class="history">
      for line in lines {
        <li>
          <p><b>{line.by}</b>" {describe(line.event)}"</p>
          if line.event is :noted(note) { <blockquote class="story">{note}</blockquote> }
          <OldValues values={line.old_values}/>
          <small class="muted">{house_time(line.at)}</small>
        </li>
      }
    </ol>
    <form
      on.submit={
        await Server.evenings.add_note(evening_id, form)
        form.reset()
      }
    >
      <div>
        <textarea
          name="note"
          aria-label="Note"
          placeholder="A note for the whole team"
          required
        ></textarea>
      </div>
      <footer><button class="small">"Add note"</button></footer>
    </form>
  </aside>
}

view OldValues(values: [OldValue]) {
  if values.is_empty() { return }

  <blockquote>
    for i, value in values key i {
      match value {
        :day(day) => <div>"The date was {locale.date(day)}."</div>
        :table_number(some(number)) => <div>"The table was {number}."</div>
        :table_number(none) => <div>"It had no table."</div>
        :problem(problem) => <div>"The problem was “{problem.label}”."</div>
        :story(story) => <div class="story">"It said: {story}"</div>
        :hidden_story => <div>"The story was changed."</div>
      }
    }
  </blockquote>
}

fn describe(event: Event) -> Text {
  match event {
    :recorded => "recorded the evening"
    :corrected | :corrected_from(_, _) => "corrected the entry"
    :guest_corrected => "corrected the guest's details"
    :noted(_) => "added a note"
    :call_taken => "took the call"
    :call_put_back => "put the call back"
    :no_answer => "called, and got no answer"
    :closed(closing) => "closed it: {closing.label}"
    :reopened => "reopened it"
    :set_apart => "confirmed that a similar entry was another occasion"
    :promised(gesture) => "promised “{gesture}”"
    :taken_back(gesture) => "took back “{gesture}”"
    :reminder_taken => "took the reminder"
    :reminder_put_back => "put the reminder back"
    :reminder_unanswered => "called to remind them, and got no answer"
    :reminded(last_day) => "reminded them that the last day is {locale.date(last_day)}"
    :renewed(last_day) => "renewed it until {locale.date(last_day)}"
    :honored(day) => "marked it honored on {short_day(day)}"
    :day_corrected(was, now) => "corrected the day from {locale.date(was)} to {locale.date(now)}"
  }
}
