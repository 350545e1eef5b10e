// Warns, before anyone dials, that another entry may be the same evening.
import icons { Icon }
import ../../src/comparing { Likeness }
import ../../src/lookalikes { Lookalike }
import ./dates { short_day }
import ./parts { EntryLink }

pub view LookalikeNotice(lookalikes: [Lookalike]) {
  if lookalikes.is_empty() { return }

  <div class="alert warning" id="lookalikes">
    <Icon name={icons.triangle_alert}/>
    <div>
      <b>"This may be the same evening as another entry"</b>
      for other in lookalikes key other.summary.id {
        <p>
          <EntryLink summary={other.summary}/>
          " {reason(other.likeness)}. {outcome(other)}"
        </p>
      }
    </div>
  </div>
}

table reason(likeness: Likeness) -> Str {
  :same_table        => "was at the same table"
  :same_name         => "has had the same name, with another number"
  :same_number       => "has had the same number, within a week"
  :same_week         => "is the same guest, within a week"
  :before_correction => "was similar before a date or a table was corrected"
  :same_party        => "was marked as the same party as this one"
  :named_the_same    => "was marked as part of one party with this one"
  :through_party     => "is similar through an entry that's closed as the same party"
}

fn outcome(other: Lookalike) -> Text {
  if other.summary.gesture is some(gesture) {
    return "{gesture.promised_by} promised “{gesture.name}”."
  }

  if other.summary.closing is some(closing) { return "It was closed: {closing.label}." }
  if other.summary.caller is some(caller) {
    "{caller} has that call."
  } else {
    "It has no gesture."
  }
}

// A box to tick for each of them that has a gesture. The server refuses a promise without those.
pub view SetApartBoxes(lookalikes: [Lookalike]) {
  for other in lookalikes key other.summary.id {
    if other.summary.gesture is none { continue }
    <label>
      <input type="checkbox" name="set_apart" value={other.summary.id}/>
      "This isn't the same occasion as {other.summary.guest.name}'s on {short_day(other.summary.complaint.day)}"
    </label>
  }
}
