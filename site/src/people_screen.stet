// The supervisors' list of accounts. For anyone else the query is refused.
import icons { Icon }
import extra/data_table
import widgets/menus
import widgets/toasts
import ../../src/people { Person }
import ../../src/roles { Role }
import ./layout { Field, Shell }

view PeopleScreen() at "/people" in Shell {
  live everyone = await Server.people.list()
  live columns = [
    data_table.column("name", "Name"),
    data_table.column("email", "Email"),
    data_table.column("role", "Role"),
    data_table.actions_column("Actions"),
  ]
  live table = data_table.table(@everyone, person => person.id, @columns, default_sort: "name")

  <title>"People"</title>
  <header>
    <hgroup>
      <h1>"People"</h1>
      <p>"Operators work shifts, engineers give orders, and supervisors may do both."</p>
    </hgroup>
  </header>
  <div class="with-aside">
    <div class="stack">
      <data_table.Table table={@table} label="People">
        view cell(person, field) { <PersonCell person={person} field={field}/> }
      </data_table.Table>
      <data_table.Footer table={@table}/>
    </div>
    <InviteForm/>
  </div>
}

view PersonCell(person: Person, field: Str) {
  match field {
    "name" => {
      "{person.name} "
      if person.is_invited { <span class="badge">"Invited"</span> }
      if person.is_disabled { <span class="badge danger">"Disabled"</span> }
    }
    "email" => "{person.email}"
    "role" => "{person.role.name}"
    else => {
      if person.may_change { <PersonMenu person={person}/> }
    }
  }
}

view PersonMenu(person: Person) {
  <menus.Menu aria-label="Change {person.email}" class="ghost icon">
    view label() { <Icon name={icons.ellipsis}/> }
    for role in Role.all if role != person.role {
      <menus.MenuItem on.click={Server.people.set_role(person.id, role)}>
        "Make {role.name}"
      </menus.MenuItem>
    }
    <menus.MenuItem on.click={Server.people.set_disabled(person.id, not person.is_disabled)}>
      if person.is_disabled { "Enable" } else { "Disable" }
    </menus.MenuItem>
    if person.is_invited {
      <menus.MenuItem on.click={Server.people.withdraw(person.id)}>
        "Withdraw the invitation"
      </menus.MenuItem>
    }
  </menus.Menu>
}

view InviteForm() {
  <form
    class="card"
    on.submit={
      await Server.people.invite(form)
      form.reset()
      toasts.show("The invitation is on its way.", kind: :success)
    }
  >
    <h2>"Invite someone"</h2>
    <Field label="Their name" name="name" required autocomplete="off"/>
    <Field label="Their email" name="email" type="email" required autocomplete="off"/>
    <label>
      "Their role"
      <select name="role">
        for role in Role.all { <option value={role}>{role.name}</option> }
      </select>
    </label>
    <small class="muted">"A supervisor can demote or disable any other, including you."</small>
    <button class="primary">"Invite"</button>
  </form>
}
