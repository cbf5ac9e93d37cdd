// The office's list of accounts. For anyone else the query is refused, and they get the error page.
import icons { Icon }
import extra/data_table { column }
import widgets/menus
import ../../src/account
import ../../src/people { Person }
import ../../src/roles { Role }
import ./layout { Shell }
import ./pieces { Badge }
import ./people_forms { InviteDialog, RenameDialog, role_label }

view PeopleScreen() at "/people" in Shell {
  live everyone = await Server.people.list()
  live my_role = await Server.account.my_role()
  live columns = [
    column("name", "Name"),
    column("role", "Role", width: 110),
    column("is_disabled", "Account", sortable: false, width: 100),
    data_table.actions_column("Actions"),
  ]
  live table = data_table.table(
    @everyone,
    person => person.id,
    @columns,
    default_sort: "name",
    is_paged: false,
  )
  var is_inviting = false
  var renaming: Text? = none

  <title>"People"</title>
  <header>
    <hgroup>
      <h1>"People"</h1>
      <p>"Technicians record tests, and the office records gauge checks. An admin can do both."</p>
    </hgroup>
    <button class="primary" on.click={@is_inviting = true}>
      <Icon name={icons.user_plus}/>"Invite someone"
    </button>
  </header>
  <data_table.Table table={@table} label="People">
    view cell(person, field) {
      match field {
        "name" => <div class="two-lines">
          <span>{person.name}</span><small>{person.email}</small>
        </div>
        "role" => "{role_label(person.role)}"
        "is_disabled" => <AccountBadge person={person}/>
        else => <PersonMenu
          person={person}
          is_admin={@my_role is :admin}
          on.rename={@renaming = person.id}
        />
      }
    }
  </data_table.Table>
  if @is_inviting {
    <InviteDialog is_admin={@my_role is :admin} on.close={@is_inviting = false}/>
  }
  if @everyone.first_where(it => @renaming == it.id) is some(person) {
    <RenameDialog person={person} on.close={@renaming = none}/>
  }
}

view AccountBadge(person: Person) {
  if person.is_disabled {
    <Badge label="Disabled" tone="muted"/>
  } else if person.is_invited {
    <Badge label="Invited" tone="primary"/>
  } else {
    <Badge label="Active" tone="success"/>
  }
}

view PersonMenu(person: Person, is_admin: Bool, on.rename) {
  if not person.may_rename { return }
  <menus.Menu class="ghost icon" aria-label="Change {person.email}">
    view label() { <Icon name={icons.ellipsis}/> }
    <menus.MenuItem on.click={on.rename()}>"Rename"</menus.MenuItem>
    if person.may_change {
      for role in Role.all.filter(it => is_admin and it != person.role) key role {
        <menus.MenuItem on.click={await Server.people.set_role(person.id, role)}>
          "Change role to {role_label(role)}"
        </menus.MenuItem>
      }
      <menus.MenuItem
        on.click={await Server.people.set_disabled(person.id, not person.is_disabled)}
      >
        if person.is_disabled { "Enable" } else { "Disable" }
      </menus.MenuItem>
      if person.is_invited {
        <menus.MenuItem on.click={await Server.people.withdraw(person.id)}>
          "Withdraw the invitation"
        </menus.MenuItem>
      }
    }
  </menus.Menu>
}
