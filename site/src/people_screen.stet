// The staff's list of accounts. For anyone else the query is refused, and they get the error page.
import avatar { Avatar }
import widgets/dialog
import ../../src/account
import ../../src/people { Person }
import ../../src/roles { Role }
import ./layout { Shell }
import ./parts { Field }

view PeopleScreen() at "/people" in Shell {
  live everyone = await Server.people.list()
  live me = await Server.account.me()
  live is_owner = @me.may.has(:give_roles)

  <title>"Staff"</title>
  <header>
    <hgroup>
      <h1>"Staff"</h1>
      <p>"Hosts record and honor. Managers also call and promise. Owners also set the budget."</p>
    </hgroup>
  </header>
  <ul class="list">
    for person in @everyone { <PersonRow person={person} is_owner={@is_owner}/> }
  </ul>
  <h2>"Invite someone"</h2>
  <form
    class="card form-card"
    on.submit={
      await Server.people.invite(form)
      form.reset()
    }
  >
    <Field label="Their name" name="name" required autocomplete="off"/>
    <Field label="Their email" name="email" type="email" required autocomplete="off"/>
    <label>
      "Their role"
      <select name="role">
        for role in Role.all.filter(it => @is_owner or it is :host) key role {
          <option value={role}>{role.name}</option>
        }
      </select>
    </label>
    if @is_owner {
      <p class="muted">"An owner can demote or disable any other owner, including you."</p>
    }
    <button class="primary">"Invite"</button>
  </form>
}

view PersonRow(person: Person, is_owner: Bool) {
  <li tabindex="-1">
    <Avatar name={person.name}/>
    <div>
      "{person.name} "
      <span class="badge role">{person.role.name}</span>
      <small>
        {person.email}
        if person.is_invited { " · invited" }
        if person.is_disabled { " · disabled" }
      </small>
    </div>
    if person.may_change { <PersonButtons person={person} is_owner={is_owner}/> }
  </li>
}

view PersonButtons(person: Person, is_owner: Bool) {
  <div class="row person-buttons">
    for role in Role.all.filter(it => is_owner and it != person.role) key role {
      <button
        class="small"
        aria-label="Make {person.email} {role.name}"
        on.click={await give_role(person, role)}
      >
        "Make {role.name}"
      </button>
    }
    verb = if person.is_disabled { "Enable" } else { "Disable" }
    <button
      class="small"
      aria-label="{verb} {person.email}"
      on.click={await Server.people.set_disabled(person.id, not person.is_disabled)}
    >
      {verb}
    </button>
    if person.is_invited {
      <button
        class="small"
        aria-label="Delete {person.email}"
        on.click={await Server.people.withdraw(person.id)}
      >
        "Delete"
      </button>
    }
  </div>
}

fn give_role(person: Person, role: Role) {
  if role is :owner {
    detail = "They'll be able to set the budget, and to demote or disable you."
    if not await dialog.confirm(
      "Make {person.name} an owner?",
      detail: detail,
      accept: "Make owner",
    ) {
      return
    }
  }

  await Server.people.set_role(person.id, role)
}
