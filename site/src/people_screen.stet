// The managers' list of accounts. For anyone else the query is refused, and they get the error
// page.
import avatar { Avatar }
import icons { Icon }
import extra/data_table { DataTable }
import widgets/dialog
import widgets/menus { Menu, MenuItem }
import ../../src/people { Person }
import ./layout { Field, Shell }

view PeopleScreen() at "/people" in Shell {
  live everyone = await Server.people.list()
  live newcomers = @everyone.filter(person => person.role is :waiting and not person.is_disabled)
  var is_inviting = false

  <title>"People"</title>
  <header>
    <hgroup>
      <h1>"People"</h1>
      <p>"Anyone can create an account, but they see nothing until you let them in."</p>
    </hgroup>
    <button class="primary" on.click={@is_inviting = true}>"Invite someone"</button>
  </header>
  if not @newcomers.is_empty() {
    <div class="card stack">
      <h2>"Waiting to be let in"</h2>
      <ul class="list">
        for person in @newcomers { <Newcomer person={person}/> }
      </ul>
    </div>
  }
  <PeopleTable everyone={@everyone}/>
  if @is_inviting { <InviteDialog on.close={@is_inviting = false}/> }
}

view Newcomer(person: Person) {
  <li>
    <Avatar name={person.name}/>
    <div>{person.name}<small>{person.email}</small></div>
    <button
      class="ghost"
      aria-label="Turn away {person.email}"
      on.click={await Server.people.turn_away(person.id)}
    >
      "Turn away"
    </button>
    <button aria-label="Let in {person.email}" on.click={await Server.people.let_in(person.id)}>
      "Let in"
    </button>
  </li>
}

view PeopleTable(everyone: List<Person>) {
  live columns = [
    data_table.column("name", "Name"),
    data_table.column("email", "Email"),
    data_table.column("role", "Role", filter: true),
    data_table.actions_column("Actions"),
  ]
  live table = data_table.table(everyone, person => person.id, @columns, default_sort: "name")

  <DataTable table={@table} label="People">
    view cell(person, field) {
      match field {
        "role" => {
          "{@table.cell_text(person, field)} "
          if person.is_invited { <span class="badge">"Invited"</span> }
          if person.is_disabled { <span class="badge danger">"Disabled"</span> }
        }
        "actions" => if not person.is_me { <PersonMenu person={person}/> }
        else => "{@table.cell_text(person, field)}"
      }
    }
  </DataTable>
}

view PersonMenu(person: Person) {
  <Menu class="ghost icon small" aria-label="Change {person.email}">
    view label() { <Icon name={icons.ellipsis}/> }
    if person.role is not :member {
      <MenuItem on.click={Server.people.set_role(person.id, :member)}>"Make member"</MenuItem>
    }
    if person.role is not :manager {
      <MenuItem on.click={Server.people.set_role(person.id, :manager)}>"Make manager"</MenuItem>
    }
    <MenuItem on.click={Server.people.set_disabled(person.id, not person.is_disabled)}>
      if person.is_disabled { "Enable" } else { "Disable" }
    </MenuItem>
    if person.is_invited {
      <MenuItem on.click={Server.people.withdraw(person.id)}>"Withdraw invitation"</MenuItem>
    }
  </Menu>
}

view InviteDialog(on.close) {
  <dialog.Dialog aria-label="Invitation" on.close={on.close()}>
    <h2>"Invite someone"</h2>
    <form
      on.submit={
        await Server.people.invite(form)
        on.close()
      }
    >
      <Field label="Their name" name="name" required autocomplete="off"/>
      <Field label="Their email" name="email" type="email" required autocomplete="off"/>
      <label>
        "Their role"
        <select name="role">
          <option value="member">"Member"</option>
          <option value="manager">"Manager"</option>
        </select>
      </label>
      <p class="muted">"A manager can demote or disable any other manager, including you."</p>
      <footer>
        <button type="button" on.click={on.close()}>"Cancel"</button>
        <button class="primary">"Invite"</button>
      </footer>
    </form>
  </dialog.Dialog>
}
