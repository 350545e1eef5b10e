// Marks a gesture as honored.
import calls { Seen }
import icons { Icon }
import widgets/toasts
import ../../share/calendar
import ../../src/promises
import ../../src/summaries { Summary }
import ./dates { short_day }
import ./parts { Field, FormButtons, FormDialog }

pub view HonorButton(summary: Summary, ...button) {
  <button aria-label="Honor {summary.guest.name}'s gesture" ...>
    <Icon name={icons.gift}/>"Honor it"
  </button>
}

// Pass the evening as it was when the host chose it, and keep drawing this if it changes. If a
// colleague honors it first, the host is then told so, where a dialog that vanished would look like
// a success.
pub view HonorDialog(summary: Summary, on.close) {
  var today = calendar.day_of(Clock.now())
  gesture = summary.gesture else return

  <FormDialog title="Honor {summary.guest.name}'s gesture" on.close={on.close()}>
    <form
      on.submit={
        // allow(unchecked-edit): No refresh changes `summary`, and the day only suggests today.
        await Server.promises.honor(Seen.of(summary), form)
        toasts.show("“{gesture.name}” is honored.", kind: :success)
        on.close()
      }
    >
      // The focus starts here, so that a phone doesn't open its date picker.
      <p class="gesture" tabindex="-1" autofocus>{gesture.name}</p>
      <p>
        if summary.stage is :lapsed and gesture.last_day is some(last) {
          "It has lapsed, so mark it only if it was served by {short_day(last)}."
        } else {
          "Mark it before you serve it."
        }
        " A gesture is honored only once, and this can't be undone."
      </p>
      <Field
        label="Day of the visit"
        name="day"
        type="date"
        value={if summary.stage is :lapsed { none } else { @today }}
        required
      />
      <FormButtons submit="Mark it honored" on.cancel={on.close()}/>
    </form>
  </FormDialog>
}
