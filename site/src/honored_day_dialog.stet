// Corrects the day on which a gesture was honored.
import calls { Seen }
import ../../src/honored_days { HonoredDay }
import ./parts { Field, FormButtons, FormDialog }

// Pass the day as it was when the dialog was opened, so that a later correction refuses this one.
pub view HonoredDayDialog(opened: HonoredDay, on.close) {
  <FormDialog title="Correct the gesture's day" on.close={on.close()}>
    <form
      on.submit={
        // allow(unchecked-edit): No refresh changes `opened`, and the server checks it.
        await Server.honored_days.correct(Seen.of(opened), form)
        on.close()
      }
    >
      // The focus starts here, so that a phone doesn't open its date picker.
      <p tabindex="-1" autofocus>
        "The gesture stays honored. Only a paid visit on a later day than this wins them back."
      </p>
      <Field label="The gesture's day" name="day" type="date" value={opened.day} required/>
      <FormButtons submit="Save" on.cancel={on.close()}/>
    </form>
  </FormDialog>
}
