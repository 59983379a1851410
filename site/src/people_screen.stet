// The staff's table of accounts. For a dealer the query is refused, and they get the error page.
import avatar { Avatar }
import icons { Icon }
import locale
import extra/data_table
import extra/data_table { DataTable }
import widgets/dialog
import widgets/menus
import widgets/toasts
import ../../src/account
import ../../src/people { Invitation, Person }
import ../../src/roles { Role }
import ./layout { Field, Shell }

view PeopleScreen() at "/people" in Shell {
  live everyone = await Server.people.list()
  live me = await Server.account.me()
  live gives_roles = @me.may.has(:give_roles)
  live columns = [
    data_table.column("name", "Name"),
    data_table.column("email", "Email"),
    data_table.column("role", "Role", filter: true),
    data_table.actions_column("Manage"),
  ]
  live table = data_table.table(@everyone, person => person.id, @columns, default_sort: "name")
  var is_inviting = false

  <title>"People"</title>
  <header>
    <hgroup>
      <h1>"People"</h1>
      <p>"Dealers request visits, farm hands record moves, and keepers decide the rest."</p>
    </hgroup>
    <button class="primary" on.click={@is_inviting = true}>"Invite someone"</button>
  </header>
  <DataTable table={@table} label="People">
    view cell(person, field) {
      match field {
        "name" => <PersonName person={person}/>
        "role" => "{person.role.label}"
        "actions" => if person.may_change {
          <PersonMenu person={person} gives_roles={@gives_roles}/>
        }
        else => "{@table.cell_text(person, field)}"
      }
    }
  </DataTable>
  if @is_inviting {
    <InviteDialog gives_roles={@gives_roles} on.close={@is_inviting = false}/>
  }
}

view PersonName(person: Person) {
  <span class="row">
    <Avatar name={person.name}/>
    {person.name}
    if person.is_invited { <span class="badge">"Invited"</span> }
    if person.is_disabled { <span class="badge danger">"Disabled"</span> }
  </span>
}

view PersonMenu(person: Person, gives_roles: Bool) {
  action give(role: Role) {
    skip if running

    if await dialog.confirm(
      "Make {person.name} a {role.label.lower_ascii()}?",
      detail: powers(role),
      accept: "Change role",
    ) {
      announce(await Server.people.set_role(person.id, role))
    }
  }

  <menus.Menu class="ghost icon small" aria-label="Manage {person.email}">
    view label() { <Icon name={icons.ellipsis}/> }
    for role in Role.all.filter(it => gives_roles and it != person.role) key role {
      <menus.MenuItem on.click={give(role)}>"Make a {role.label.lower_ascii()}"</menus.MenuItem>
    }
    <menus.MenuItem
      on.click={announce(await Server.people.set_disabled(person.id, not person.is_disabled))}
    >
      if person.is_disabled { "Enable" } else { "Disable" }
    </menus.MenuItem>
    if person.is_invited {
      <menus.MenuItem on.click={Server.people.withdraw(person.id)}>
        "Withdraw the invitation"
      </menus.MenuItem>
    }
  </menus.Menu>
}

// Their rows have gone, so this has all that she needs to send them again, until it's dismissed.
fn announce(withdrawn: [Invitation]) {
  if withdrawn.is_empty() { return }
  whose = withdrawn.map(it => "{it.name} ({it.email}) as a {it.role.label.lower_ascii()}")
  toasts.show(
    "These invitations are withdrawn: {locale.list(whose)}.",
    kind: :warning,
    duration: 0s,
  )
}

table powers(role: Role) -> Str {
  :dealer => "They'll see only their own visits, and which ponds are open."
  :hand   => "They'll see every visit and quarantine, and can record fish moves."
  :keeper => "They can set and lift quarantines, and demote or disable any keeper, including you."
}

view InviteDialog(gives_roles: Bool, on.close) {
  var role = Role.dealer

  <dialog.Dialog aria-label="Invite someone" on.close={on.close()}>
    <form
      on.submit={
        await Server.people.invite(form)
        toasts.show("The invitation is on its way.", kind: :success)
        form.reset()
        await on.close()
      }
    >
      <h2>"Invite someone"</h2>
      <Field label="Their name" name="name" required autocomplete="off"/>
      <Field label="Their email" name="email" type="email" required autocomplete="off"/>
      <label>
        "Their role"
        <select name="role" value={edit @role}>
          for choice in Role.all.filter(it => gives_roles or it is :dealer) key choice {
            <option value={choice.name}>{choice.label}</option>
          }
        </select>
      </label>
      <p class="muted">{powers(@role)}</p>
      <footer>
        <button type="button" on.click={on.close()}>"Cancel"</button>
        <button class="primary">"Invite"</button>
      </footer>
    </form>
  </dialog.Dialog>
}
