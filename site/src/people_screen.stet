// The staff's list of accounts. For anyone else the query is refused, and they get the error page.
import fields
import icons { Icon }
import extra/data_table { DataTable, column }
import widgets/dialog
import widgets/menus { Menu, MenuItem }
import ../../src/account
import ../../src/people { Person }
import ../../src/roles { Role }
import ./layout { Shell }
import ./people_forms { InviteDialog, MoveBuyerDialog, role_label }

data PersonRow { person: Person, role: Text, workplace: Text }

PersonRow is fields.Fields

fn PersonRow.new(person: Person) -> PersonRow {
  PersonRow {
    person,
    role: role_label(person.role),
    workplace: person.nursery else "The seed garden",
  }
}

view PeopleScreen() at "/people" in Shell {
  live everyone = await Server.people.list()
  live me = await Server.account.me()
  live is_manager = @me.role is :manager
  live columns = [
    column("person.name", "Name"),
    column("person.email", "Email"),
    column("role", "Role", filter: true),
    column("workplace", "Works at"),
    data_table.actions_column("Actions"),
  ]
  live table = data_table.table(
    @everyone.map(it => PersonRow(it)),
    row => row.person.id,
    @columns,
    default_sort: "person.name",
  )
  var is_inviting = false
  var moving: Person? = none

  <title>"People"</title>
  <header>
    <hgroup><h1>"People"</h1><p>"Everyone who can sign in."</p></hgroup>
    if @is_manager {
      <button class="primary" on.click={@is_inviting = true}>"Invite someone"</button>
    }
  </header>
  <DataTable table={@table} label="People">
    view cell(row, field) {
      match field {
        "person.name" => <span>"{row.person.name} "<AccountBadge person={row.person}/></span>
        "actions" => <PersonMenu
          person={row.person}
          is_manager={@is_manager}
          on.move={@moving = row.person}
        />
        else => "{@table.cell_text(row, field)}"
      }
    }
  </DataTable>
  if @is_inviting {
    <InviteDialog on.close={@is_inviting = false}/>
  }
  if @moving is some(buyer) {
    <MoveBuyerDialog buyer={buyer} on.close={@moving = none}/>
  }
}

pub view AccountBadge(person: Person) {
  if person.is_disabled {
    <span class="badge danger">"Disabled"</span>
  } else if person.is_invited {
    <span class="badge">"Invited"</span>
  }
}

view PersonMenu(person: Person, is_manager: Bool, on.move) {
  has_choices = is_manager or not person.is_disabled or person.is_invited

  if not (person.may_change and has_choices) { return }
  <Menu aria-label="Change {person.email}" class="ghost icon small">
    view label() { <Icon name={icons.ellipsis}/> }
    if is_manager and person.role is :buyer {
      <MenuItem on.click={on.move()}>"Move to another nursery"</MenuItem>
    } else if is_manager {
      other: Role = if person.role is :clerk { :manager } else { :clerk }
      <MenuItem
        on.click={
          if await is_agreed(person, "Make {person.name} a clerk?", "Make them a clerk") {
            await Server.people.set_role(person.id, other)
          }
        }
      >
        "Make {other.name}"
      </MenuItem>
    }
    if not person.is_disabled {
      <MenuItem
        on.click={
          if await is_agreed(person, "Disable {person.name}?", "Disable them") {
            await Server.people.set_disabled(person.id, true)
          }
        }
      >
        "Disable"
      </MenuItem>
    } else if is_manager {
      <MenuItem on.click={await Server.people.set_disabled(person.id, false)}>"Enable"</MenuItem>
    }
    if person.is_invited {
      <MenuItem on.click={await Server.people.withdraw(person.id)}>
        "Withdraw the invitation"
      </MenuItem>
    }
  </Menu>
}

// Asks first if they're a manager, whose invitations would end with their job.
fn is_agreed(person: Person, question: Str, accept: Str) -> Bool {
  if person.role is not :manager { return true }
  await dialog.confirm(
    question,
    detail: "This withdraws every unaccepted invitation that they were the last to send. Restoring them won't bring those back.",
    accept: accept,
    is_destructive: true,
  )
}
