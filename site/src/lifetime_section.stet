// How long promises last, on the budget's screen.
import editing { Draft }
import icons { Icon }
import ../../share/lifetimes { Lifetime }
import ../../src/last_days
import ./parts { Field, FormButtons, FormDialog }

pub view LifetimeSection(lifetime: Lifetime, may_edit: Bool) {
  var is_editing = false

  <section id="lifetime">
    <header>
      <h2>"How long promises last"</h2>
      if may_edit {
        <button aria-label="Change how long promises last" on.click={@is_editing = true}>
          <Icon name={icons.pencil}/>"Change"
        </button>
      }
    </header>
    <p>"A promise's last day is "<b>"{lifetime} days"</b>" after it's made."</p>
    if @is_editing {
      <LifetimeDialog lifetime={lifetime} on.close={@is_editing = false}/>
    }
  </section>
}

view LifetimeDialog(lifetime: Lifetime, on.close) {
  var draft = Draft.of(lifetime)

  <FormDialog title="How long promises last" on.close={on.close()}>
    <form
      edits={edit @draft}
      key="lifetime"
      on.submit={
        await Server.last_days.set(form)
        on.close()
      }
    >
      <Field label="Days" inputmode="numeric" value={edit @draft} required autofocus/>
      <p class="muted">"Promises that were already made keep their last days."</p>
      <FormButtons submit="Save" on.cancel={on.close()}/>
    </form>
  </FormDialog>
}
