// Small views that several screens use.
import widgets/dialog
import ../../share/stages { Stage }
import ../../src/summaries { Summary }
import ./dates { short_day }

pub view StageBadge(stage: Stage) { <span class="badge {stage.tone}">{stage.label}</span> }

pub view EntryLink(summary: Summary) {
  <a href="/evenings/{summary.id}">"{summary.guest.name}, {short_day(summary.complaint.day)}"</a>
}

// A dialog for one short form.
pub view FormDialog(title: Str, on.close, children: view()) {
  <dialog.Dialog aria-label={title} on.close={on.close()}>
    <div class="stack"><h2>{title}</h2>children()</div>
  </dialog.Dialog>
}

pub view FormButtons(submit: Str, on.cancel) {
  <footer>
    <button class="primary">{submit}</button>
    <button type="button" on.click={on.cancel()}>"Cancel"</button>
  </footer>
}

// An input and its label. If what's typed is refused, Stet puts the reason after the label, inside
// the div.
pub view Field(label: Str, ...input) {<div><label>{label} <input .../></label></div>}

pub view PesosField(label: Str, ...input) {
  <div>
    <label>
      {label}
      <span class="input">
        <span aria-hidden="true">"$"</span>
        <input inputmode="numeric" placeholder="Digits only" autocomplete="off" .../>
      </span>
    </label>
  </div>
}

// A bar that's filled to `part` out of `whole`. The figures are always written beside it.
pub view Bar(part: Int, whole: Int) {
  <div class="bar" aria-hidden="true"><span style.width="{percent(part, whole)}%"></span></div>
}

// Rounds to the nearest whole number.
pub fn percent(part: Int, whole: Int) -> Int {
  if whole <= 0 { 0 } else { (part * 200 + whole) / (whole * 2) }
}

expect percent(2, 3) == 67 and percent(1, 3) == 33 and percent(0, 0) == 0
