// The desk's list of who can sign in, and with which role.
import icons { Icon }
import extra/data_table
import widgets/dialog
import widgets/menus
import ../../src/account
import ../../src/people { Person }
import ../../src/roles { Role }
import ./layout { Shell }
import ./parts { Field, FormButtons, RowMenu }
import ./searched_table { SearchedTable }

table title_of(role: Role) -> Str {
  :member => "Member"
  :staff  => "Clerk"
  :admin  => "Manager"
}

// These follow the role in its cell.
table Badge | title: Str | is_warning: Bool {
  invited   | "Invited"  | false
  disabled  | "Disabled" | true
}

fn badges_of(person: Person) -> List<Badge> {
  Badge.all.filter(badge => match badge {
    :invited => person.is_invited
    :disabled => person.is_disabled
  })
}

view PeopleScreen() at "/people" in Shell {
  live everyone = await Server.people.list()
  live me = await Server.account.me()
  live columns = [
    data_table.column("name", "Name"),
    data_table.column("email", "Email"),
    data_table.column("role", "Role"),
    data_table.actions_column("Actions"),
  ]
  var is_inviting = false

  <title>"Accounts and roles"</title>
  <header>
    <hgroup>
      <h1>"Accounts and roles"</h1>
      <p>
        "Clerks and managers work the desk. A member sees parcels only if their address is in the directory."
      </p>
      <p>
        "Disabling an account withdraws the neighbors who are named for its resident's waiting parcels, and ends their choice of a standing neighbor. Enabling it doesn't bring them back."
      </p>
    </hgroup>
    <button class="primary" on.click={@is_inviting = true}>
      <Icon name={icons.plus}/>"Invite someone"
    </button>
  </header>
  <SearchedTable
    rows={@everyone}
    id_of={person => person.id}
    columns={@columns}
    text_of={text_of}
    label="Accounts"
    default_sort="-role"
  >
    view cell(person, field) {
      match field {
        "name" => <span class="who">{person.name}</span>
        "role" => <RoleCell person={person}/>
        "actions" => if person.may_change { <PersonMenu person={person} is_admin={@me.is_admin}/> }
        else => "{text_of(person, field)}"
      }
    }
  </SearchedTable>
  if @is_inviting {
    <InviteForm is_admin={@me.is_admin} on.close={@is_inviting = false}/>
  }
}

fn text_of(person: Person, field: Str) -> Text {
  match field {
    "name" => person.name
    "email" => person.email
    "role" => "{title_of(person.role)} {badges_of(person).map(badge => badge.title).join(" ")}"
    else => ""
  }
}

view RoleCell(person: Person) {
  <span class="row">
    {title_of(person.role)}
    for badge in badges_of(person) key badge {
      <span class="badge" class.warning={badge.is_warning}>{badge.title}</span>
    }
  </span>
}

view PersonMenu(person: Person, is_admin: Bool) {
  <RowMenu about={person.email}>
    for role in Role.all.filter(it => is_admin and it != person.role) key role {
      <menus.MenuItem on.click={Server.people.set_role(person.id, role)}>
        "Make them a {title_of(role).lower_ascii()}"
      </menus.MenuItem>
    }
    <menus.MenuItem on.click={Server.people.set_disabled(person.id, not person.is_disabled)}>
      if person.is_disabled { "Enable" } else { "Disable" }
    </menus.MenuItem>
    if person.is_invited {
      <menus.MenuItem on.click={Server.people.withdraw(person.id)}>
        "Withdraw the invitation"
      </menus.MenuItem>
    }
  </RowMenu>
}

view InviteForm(is_admin: Bool, on.close) {
  <dialog.Dialog aria-label="Invitation" on.close={on.close()}>
    <form
      on.submit={
        await Server.people.invite(form)
        on.close()
      }
    >
      <h2>"Send an invitation"</h2>
      <Field label="Their name" name="name" required autocomplete="off" autofocus/>
      <Field label="Their email" name="email" type="email" required autocomplete="off"/>
      <label>
        "Their role"
        <select name="role">
          for role in Role.all.filter(it => is_admin or it is :member) key role {
            <option value={role}>{title_of(role)}</option>
          }
        </select>
      </label>
      if is_admin {
        <p class="muted">"A manager can demote or disable any other manager, including you."</p>
      }
      <FormButtons accept="Invite" on.cancel={on.close()}/>
    </form>
  </dialog.Dialog>
}
