// The chief's list of accounts. For anyone else the query is refused, and they get the error page.
import icons { Icon }
import extra/data_table { DataTable }
import widgets/menus { Menu, MenuItem }
import ../../src/people { Person }
import ../../src/roles { Role }
import ./layout { Shell }
import ./people_forms { InviteForm, NameForm }

view PeopleScreen() at "/people" in Shell {
  live everyone = await Server.people.list()
  live mechanics = @everyone.count(it => it.role is :mechanic and not it.is_disabled)
  live columns = [
    data_table.column("name", "Name"),
    data_table.column("role", "Role", filter: true),
    data_table.column("email", "Email"),
    data_table.column("account", "Account", has_data: false),
    data_table.actions_column("Changes"),
  ]
  live table = data_table.table(@everyone, person => person.id, @columns, default_sort: "name")
  var is_inviting = false

  <title>"People"</title>
  <header>
    <hgroup>
      <h1>"People"</h1>
      <p>"Everyone can report a defect. Only mechanics repair sets and sign them in."</p>
    </hgroup>
    <button class="primary" on.click={@is_inviting = true}>"Invite someone"</button>
  </header>
  if @mechanics < 2 {
    <p class="alert warning">
      "The workshop needs two mechanics, since nobody signs off their own repair."
    </p>
  }
  <DataTable table={@table} label="People">
    view cell(person, field) {
      match field {
        "account" => <AccountState person={person}/>
        "actions" => <PersonMenu person={person}/>
        else => "{@table.cell_text(person, field)}"
      }
    }
  </DataTable>
  if @is_inviting { <InviteForm on.close={@is_inviting = false}/> }
}

view AccountState(person: Person) {
  if person.is_disabled {
    <span class="status danger">"Disabled"</span>
  } else if person.is_invited {
    <span class="status warning">"Invited"</span>
  } else {
    <span class="status success">"Active"</span>
  }
}

view PersonMenu(person: Person) {
  var is_renaming = false

  <Menu class="ghost icon small" aria-label="Change {person.email}">
    view label() { <Icon name={icons.ellipsis}/> }
    <MenuItem on.click={@is_renaming = true}>"Correct the name"</MenuItem>
    if person.may_change {
      for role in Role.all if role != person.role {
        <MenuItem on.click={await Server.people.set_role(person.id, role)}>
          "Make {role.name}"
        </MenuItem>
      }
      <MenuItem on.click={await Server.people.set_disabled(person.id, not person.is_disabled)}>
        if person.is_disabled { "Enable" } else { "Disable" }
      </MenuItem>
      if person.is_invited {
        <MenuItem on.click={await Server.people.withdraw(person.id)}>
          "Withdraw the invitation"
        </MenuItem>
      }
    }
  </Menu>
  if @is_renaming {
    <NameForm person={person} on.close={@is_renaming = false}/>
  }
}
