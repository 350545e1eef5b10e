// The menu of gestures, on the budget's screen.
import editing { Draft }
import icons { Icon }
import ../../share/money { pesos }
import ../../src/menu { MenuItem }
import ./parts { Field, FormButtons, FormDialog, PesosField }

pub view MenuSection(items: [MenuItem], may_edit: Bool) {
  var is_adding = false

  <section id="menu">
    <header>
      <h2>"Menu of gestures"</h2>
      if may_edit {
        <button on.click={@is_adding = true}><Icon name={icons.plus}/>"Add a gesture"</button>
      }
    </header>
    if items.is_empty() {
      <p class="empty">
        "The menu is empty. Managers can promise only what the owner puts here, such as a dessert or a dinner for two."
      </p>
    }
    <ul class="list">
      for item in items { <MenuRow item={item} may_edit={may_edit}/> }
    </ul>
    if @is_adding { <NewGestureDialog on.close={@is_adding = false}/> }
  </section>
}

view MenuRow(item: MenuItem, may_edit: Bool) {
  var is_editing = false

  <li class.muted={not item.terms.is_offered}>
    <div>
      {item.terms.name}
      if not item.terms.is_offered { <small>"No longer offered"</small> }
    </div>
    <span class="number">{pesos(item.terms.cost)}</span>
    if may_edit {
      <button class="ghost icon" aria-label="Edit {item.terms.name}" on.click={@is_editing = true}>
        <Icon name={icons.pencil}/>
      </button>
    }
    if @is_editing {
      <GestureDialog item={item} on.close={@is_editing = false}/>
    }
  </li>
}

view NewGestureDialog(on.close) {
  <FormDialog title="New gesture" on.close={on.close()}>
    <form
      on.submit={
        await Server.menu.add(form)
        on.close()
      }
    >
      <Field label="Name" name="name" placeholder="Dessert for the table" required autofocus/>
      <PesosField label="Cost to the house" name="cost" required/>
      <FormButtons submit="Add" on.cancel={on.close()}/>
    </form>
  </FormDialog>
}

view GestureDialog(item: MenuItem, on.close) {
  var draft = Draft.of(item.terms)

  <FormDialog title="Edit a gesture" on.close={on.close()}>
    <form
      edits={edit @draft}
      key={item.id}
      on.submit={
        await Server.menu.update(item.id, form)
        on.close()
      }
    >
      <Field label="Name" value={edit @draft.name} required/>
      <PesosField label="Cost to the house" value={edit @draft.cost} required/>
      <label>
        <input type="checkbox" role="switch" checked={edit @draft.is_offered}/>
        "Managers can offer it"
      </label>
      <p class="muted">"Promises that were already made keep their name and their cost."</p>
      <FormButtons submit="Save" on.cancel={on.close()}/>
    </form>
  </FormDialog>
}
