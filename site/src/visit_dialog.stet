// Records a visit at which a guest paid in full.
import icons { Icon }
import widgets/toasts
import ../../share/calendar
import ../../src/summaries { GuestName }
import ../../src/visits
import ./parts { Field, FormButtons, FormDialog, PesosField }

pub view VisitButton(guest: GuestName, ...button) {
  <button aria-label="Record a full-price visit by {guest.name}" ...>
    <Icon name={icons.receipt}/>"Record a full-price visit"
  </button>
}

pub view VisitDialog(guest: GuestName, on.close) {
  var today = calendar.day_of(Clock.now())

  <FormDialog title="{guest.name} came back and paid in full" on.close={on.close()}>
    <form
      on.submit={
        // allow(unchecked-edit): This only adds a visit, and suggests today for it.
        await Server.visits.record(guest.id, form)
        toasts.show("The visit is in the book.", kind: :success)
        on.close()
      }
    >
      <p>"This wins them back if it's on a later day than their gesture."</p>
      <Field label="Day of the visit" name="day" type="date" value={@today} required/>
      <PesosField label="Bill (if known)" name="bill" autofocus/>
      <FormButtons submit="Record the visit" on.cancel={on.close()}/>
    </form>
  </FormDialog>
}
