// The four steps from a bad evening to a table that's won back.
import icons { Icon }
import time { Date }
import ../../src/summaries { Summary }
import ./dates { short_day }

pub view Track(summary: Summary) {
  <ol class="track" aria-label="Progress">
    <Step label="Bad evening" day={summary.complaint.day}><Icon name={icons.notebook_pen}/></Step>
    <Step label="Promised" day={summary.gesture?.promised_on}><Icon name={icons.phone}/></Step>
    <Step label="Honored" day={summary.gesture?.honored_on}><Icon name={icons.gift}/></Step>
    <Step label="Won back" day={summary.gesture?.won_back_on}><Icon name={icons.utensils}/></Step>
  </ol>
}

view Step(label: Str, day: Date?, children: view()) {
  <li class.done={day is not none}>
    <span class="mark">children()</span>
    <b>{label}</b>
    <small>
      if day is some(reached) { {short_day(reached)} } else { "—" }
    </small>
  </li>
}
