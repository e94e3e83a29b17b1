// The company's accounts. For a dancer the query is refused, and they get the error page.
import avatar { Avatar }
import icons { Icon }
import extra/data_table { DataTable }
import widgets/dialog { Dialog }
import widgets/menus { Menu, MenuItem }
import widgets/toasts
import ../../src/account
import ../../src/people { Person }
import ../../src/roles { Role }
import ./layout { Field, Shell }

view PeopleScreen() at "/people" in Shell {
  live everyone = await Server.people.list()
  live me = await Server.account.me()
  live columns = [
    data_table.column("name", "Name"),
    data_table.column("email", "Email"),
    data_table.column("role", "Role", filter: true),
    data_table.actions_column("Change"),
  ]
  live table = data_table.table(@everyone, person => person.id, @columns, default_sort: "name")
  var is_inviting = false

  <title>"People"</title>
  <header>
    <hgroup><h1>"People"</h1><p>"You can cast someone as soon as they're invited"</p></hgroup>
    <button class="primary" on.click={@is_inviting = true}>
      <Icon name={icons.user_plus}/>"Invite someone"
    </button>
  </header>
  <DataTable table={@table} label="The company">
    view cell(person, field) {
      match field {
        "name" => <span class="row"><Avatar name={person.name}/>{person.name}</span>
        "role" => <Standing person={person}/>
        "actions" => if person.may_change { <PersonMenu person={person}/> }
        else => "{person.email}"
      }
    }
  </DataTable>
  if @is_inviting {
    <InviteDialog is_director={@me.is_director} on.close={@is_inviting = false}/>
  }
}

view Standing(person: Person) {
  <span class="row">
    {person.role.name}
    if person.is_invited { <span class="badge">"Invited"</span> }
    if person.is_disabled { <span class="badge warning">"Disabled"</span> }
  </span>
}

view PersonMenu(person: Person) {
  action disable() {
    skip if running

    detail = "They can't sign in or be called, and any rehearsals that they lead are canceled."
    if await dialog.confirm(
      "Disable {person.name}?",
      detail,
      accept: "Disable them",
      is_destructive: true,
    ) {
      await Server.people.set_disabled(person.id, true)
    }
  }

  <Menu aria-label="Change {person.email}" class="ghost icon small">
    view label() { <Icon name={icons.ellipsis}/> }
    for role in Role.all.filter(it => it != person.role) key role {
      <MenuItem on.click={await Server.people.set_role(person.id, role)}>
        "Make {role.name}"
      </MenuItem>
    }
    if person.is_invited {
      <MenuItem on.click={await Server.people.withdraw(person.id)}>"Withdraw invitation"</MenuItem>
    } else if person.is_disabled {
      <MenuItem on.click={await Server.people.set_disabled(person.id, false)}>"Enable"</MenuItem>
    } else {
      <MenuItem on.click={disable()}>"Disable"</MenuItem>
    }
  </Menu>
}

view InviteDialog(is_director: Bool, on.close) {
  <Dialog aria-label="New invitation" on.close={on.close()}>
    <form
      on.submit={
        await Server.people.invite(form)
        toasts.show("The invitation is on its way.", kind: :success)
        on.close()
      }
    >
      <h2>"Invite someone"</h2>
      <Field label="Their name" name="name" required autocomplete="off"/>
      <Field label="Their email" name="email" type="email" required autocomplete="off"/>
      <label>
        "Their role"
        <select name="role">
          for role in Role.all.filter(it => is_director or it is :dancer) key role {
            <option value={role}>{role.name}</option>
          }
        </select>
      </label>
      if is_director {
        <p class="muted">"A director can demote or disable any other, including you."</p>
      }
      <footer>
        <button type="button" on.click={on.close()}>"Cancel"</button>
        <button class="primary">"Invite"</button>
      </footer>
    </form>
  </Dialog>
}
