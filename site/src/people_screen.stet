// The dispatchers' list of accounts. For anyone else the query is refused, and they get the error
// page.
import avatar { Avatar }
import widgets/dialog
import widgets/toasts
import ../../src/account
import ../../src/people { Person }
import ../../src/roles { Role }
import ./layout { Field, Shell }

view PeopleScreen() at "/people" in Shell {
  live everyone = await Server.people.list()
  live is_admin = await Server.account.is_admin()
  var removing: Person? = none

  <title>"People"</title>
  <h1>"People"</h1>
  <div class="people">
    <ul class="list">
      for person in @everyone {
        <PersonRow person={person} is_admin={@is_admin} on.remove={@removing = person}/>
      }
    </ul>
    <InviteForm is_admin={@is_admin}/>
  </div>
  if @removing is some(person) { <Removal person={person} on.close={@removing = none}/> }
}

view InviteForm(is_admin: Bool) {
  <form
    class="card"
    on.submit={
      await Server.people.invite(form)
      form.reset()
      toasts.show("An invitation is on its way.", kind: :success)
    }
  >
    <h2>"Invite someone"</h2>
    <Field label="Their name" name="name" required autocomplete="off"/>
    <Field label="Their email" name="email" type="email" required autocomplete="off"/>
    <label>
      "Their role"
      <select name="role">
        for role in Role.all.filter(it => is_admin or it is :courier) key role {
          <option value={role}>{role.name}</option>
        }
      </select>
    </label>
    if is_admin {
      <p class="muted">"An admin can demote or disable any other admin, including you."</p>
    }
    <button class="primary">"Invite"</button>
  </form>
}

view PersonRow(person: Person, is_admin: Bool, on.remove) {
  <li tabindex="-1">
    <Avatar name={person.name}/>
    <div>
      <span>
        "{person.name} "
        <span class="badge">{person.role.name}</span>
        if person.is_invited { " " <span class="badge warning">"invited"</span> }
        if person.is_disabled { " " <span class="badge danger">"disabled"</span> }
      </span>
      <small>{person.email}</small>
    </div>
    if person.may_change {
      <PersonButtons person={person} is_admin={is_admin} on.remove={on.remove()}/>
    }
  </li>
}

view PersonButtons(person: Person, is_admin: Bool, on.remove) {
  <span class="row">
    for role in Role.all.filter(it => is_admin and it != person.role) key role {
      <button
        class="ghost small"
        aria-label="Make {person.email} {role.name}"
        on.click={await Server.people.set_role(person.id, role)}
      >
        "Make {role.name}"
      </button>
    }
    verb = if person.is_disabled { "Enable" } else { "Disable" }
    <button
      class="ghost small"
      aria-label="{verb} {person.email}"
      on.click={await Server.people.set_disabled(person.id, not person.is_disabled)}
    >
      {verb}
    </button>
    if is_admin and person.is_disabled {
      <button
        class="ghost small danger"
        aria-label="Remove {person.email} for good"
        on.click={on.remove()}
      >
        "Remove for good"
      </button>
    }
    if person.is_invited {
      <button
        class="ghost small"
        aria-label="Delete {person.email}"
        on.click={await Server.people.withdraw(person.id)}
      >
        "Delete"
      </button>
    }
  </span>
}

// `dialog.confirm` would vanish with its button if someone enabled the person meanwhile. This
// stays, and the admin is told why it's refused.
view Removal(person: Person, on.close) {
  <dialog.AlertDialog aria-label="Remove {person.name} for good?" on.close={on.close()}>
    <form
      on.submit={
        await Server.people.remove(person.id)
        toasts.show(
          "{person.name} has been removed. The times may take a while to follow.",
          kind: :success,
        )
        on.close()
      }
    >
      <h2>"Remove {person.name} for good?"</h2>
      <p>
        "This can't be undone. All their trips will be deleted, good and bad, and the change in the times may show what they reported."
      </p>
      <p>"Any landmarks and paths that they drew will stay."</p>
      <footer>
        <button type="button" autofocus on.click={on.close()}>"Cancel"</button>
        <button class="danger">"Remove for good"</button>
      </footer>
    </form>
  </dialog.AlertDialog>
}
