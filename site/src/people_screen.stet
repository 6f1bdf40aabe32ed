// The admins' list of accounts. For anyone else the query is refused, and they get the error page.
import icons { Icon }
import extra/data_table
import widgets/menus
import widgets/toasts
import ../../src/people { Person }
import ../../src/roles { Role }
import ./layout { Field, Layout }

view PeopleScreen() at "/people" in Layout {
  live everyone = await Server.people.list()
  live columns = [
    data_table.column("name", "Name"),
    data_table.column("email", "Email"),
    data_table.column("role", "Role", filter: true),
    data_table.actions_column("Change"),
  ]
  live table = data_table.table(@everyone, person => person.id, @columns, default_sort: "name")

  <title>"People"</title>
  <hgroup>
    <h1>"People"</h1>
    <p>"Anyone can join as a reader. You choose who translates and who edits."</p>
  </hgroup>
  <div class="with-aside">
    <div class="stack">
      <data_table.Toolbar table={@table}/>
      <data_table.Table table={@table} label="People">
        view cell(person, field) {
          match field {
            "name" | "email" => "{@table.cell_text(person, field)}"
            "role" => <RoleCell person={person}/>
            else => if person.may_change { <PersonMenu person={person}/> }
          }
        }
      </data_table.Table>
      <data_table.Footer table={@table}/>
    </div>
    <InviteForm/>
  </div>
}

view RoleCell(person: Person) {
  <span class="chips">
    {person.role.name}
    if person.is_invited { <span class="badge">"Invited"</span> }
    if person.is_disabled { <span class="badge danger">"Disabled"</span> }
  </span>
}

view PersonMenu(person: Person) {
  <menus.Menu class="ghost icon small" aria-label="Change {person.email}">
    view label() { <Icon name={icons.ellipsis}/> }
    for role in Role.all.filter(it => it != person.role) key role {
      <menus.MenuItem on.click={Server.people.set_role(person.id, role)}>
        "Make {role.name}"
      </menus.MenuItem>
    }
    <menus.MenuItem on.click={Server.people.set_disabled(person.id, not person.is_disabled)}>
      if person.is_disabled { "Enable" } else { "Disable" }
    </menus.MenuItem>
    if person.is_invited {
      <menus.MenuItem on.click={Server.people.withdraw(person.id)}>
        "Cancel invitation"
      </menus.MenuItem>
    }
  </menus.Menu>
}

view InviteForm() {
  <form
    class="card"
    on.submit={
      await Server.people.invite(form)
      form.reset()
      toasts.show("The invitation is on its way.", kind: :success)
    }
  >
    <h2>"Invite someone"</h2>
    <Field label="Their name" name="name" required autocomplete="off"/>
    <Field label="Their email" name="email" type="email" required autocomplete="off"/>
    <label>
      "Their role"
      <select name="role" value="translator">
        for role in Role.all key role {
          <option value={role}>{role.name}</option>
        }
      </select>
    </label>
    <small class="muted">"An admin can demote or disable any other admin, including you."</small>
    <button class="primary">"Invite"</button>
  </form>
}
