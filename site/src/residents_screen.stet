// The directory of residents.
import icons { Icon }
import extra/data_table
import widgets/dialog
import widgets/menus
import ../../src/residents { Listing, Status }
import ./layout { Shell }
import ./parts { Empty, RowMenu }
import ./resident_forms { AddResident, EditResident, PasteResidents }
import ./searched_table { SearchedTable }

view ResidentsScreen() at "/residents" in Shell {
  live listings = await Server.residents.list()
  live columns = [
    data_table.column("details.surname", "Name"),
    data_table.column("details.unit", "Unit"),
    data_table.column("details.email", "Email"),
    data_table.column("status", "Status"),
    data_table.actions_column("Actions"),
  ]
  var is_adding = false
  var is_pasting = false
  var editing_id: Text? = none

  <title>"Residents"</title>
  <header>
    <h1>"Residents"</h1>
    <button on.click={@is_pasting = true}>"Paste a list"</button>
    <button class="primary" on.click={@is_adding = true}>
      <Icon name={icons.plus}/>"Add a resident"
    </button>
  </header>
  if @listings.is_empty() {
    <Empty icon={icons.users} title="Nobody is listed yet">
      "Add the people who live here, so that you can log parcels for them."
    </Empty>
  } else {
    <SearchedTable
      rows={@listings}
      id_of={listing => listing.id}
      columns={@columns}
      text_of={text_of}
      label="Residents"
    >
      view cell(listing, field) {
        match field {
          "details.surname" => <span class="who">{listing.name}</span>
          "status" => <StatusDot status={listing.status}/>
          "actions" => <ResidentMenu listing={listing} on.change={@editing_id = listing.id}/>
          else => "{text_of(listing, field)}"
        }
      }
    </SearchedTable>
  }
  if @is_adding { <AddResident on.close={@is_adding = false}/> }
  if @is_pasting { <PasteResidents on.close={@is_pasting = false}/> }
  if @listings.first_where(listing => listing.id == @editing_id) is some(listing) {
    <EditResident listing={listing} on.close={@editing_id = none}/>
  }
}

fn text_of(listing: Listing, field: Str) -> Text {
  match field {
    "details.surname" => listing.name
    "details.unit" => listing.details.unit
    "details.email" => listing.details.email.map(address => "{address}") else ""
    "status" => look_of(listing.status).0
    else => ""
  }
}

// Gives its words and its class.
table look_of(status: Status) -> (Text, Literal) {
  :has_account => ("Has an account", "success")
  :invited     => ("Invited", "primary")
  :disabled    => ("Disabled", "danger")
  :no_account  => ("No account", "muted")
  :moved_out   => ("Moved out", "warning")
}

view StatusDot(status: Status) {
  (words, tone) = look_of(status)

  <span class="status {tone}">{words}</span>
}

view ResidentMenu(listing: Listing, on.change) {
  action move_out() {
    skip if running

    detail = "They can't get parcels after that, and are withdrawn wherever a neighbor has named them. Any choice of a standing neighbor, by them or of them, ends. Moving back in doesn't bring those back."
    if await dialog.confirm(
      "Has {listing.name} moved out?",
      detail: detail,
      accept: "Yes, moved out",
    ) {
      await Server.residents.move_out(listing.id)
    }
  }

  <RowMenu about="{listing.name}, {listing.details.unit}">
    <menus.MenuItem on.click={on.change()}>"Edit"</menus.MenuItem>
    if listing.status is :moved_out {
      <menus.MenuItem on.click={Server.residents.move_back_in(listing.id)}>
        "Move back in"
      </menus.MenuItem>
    } else {
      <menus.MenuItem on.click={move_out()}>"Move out"</menus.MenuItem>
    }
  </RowMenu>
}
