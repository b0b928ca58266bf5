// The directory of residents.
import icons { Icon }
import extra/data_table { DataTable }
import widgets/dialog
import widgets/menus
import ../../src/residents { Listing, Status }
import ./layout { Shell }
import ./parts { Empty, RowMenu }
import ./resident_forms { AddResident, EditResident, PasteResidents }

view ResidentsScreen() at "/residents" in Shell {
  live listings = await Server.residents.list()
  live columns = [
    data_table.column("details.surname", "Name", also_shows: ["name"]),
    data_table.column("details.unit", "Unit"),
    data_table.column("details.email", "Email"),
    data_table.column("status", "Status"),
    data_table.actions_column("Actions"),
  ]
  live table = data_table.table(@listings, listing => listing.id, @columns)
  var is_adding = false
  var is_pasting = false
  var editing_id: Text? = none

  <title>"Residents"</title>
  <header>
    <h1>"Residents"</h1>
    <button on.click={@is_pasting = true}>"Paste a list"</button>
    <button class="primary" on.click={@is_adding = true}>
      <Icon name={icons.plus}/>"Add a resident"
    </button>
  </header>
  if @listings.is_empty() {
    <Empty icon={icons.users} title="Nobody is listed yet">
      "Add the people who live here, so that you can log parcels for them."
    </Empty>
  } else {
    <DataTable table={@table} label="Residents">
      view cell(listing, field) {
        match field {
          "details.surname" => <span class="who">{listing.name}</span>
          "status" => <StatusDot status={listing.status}/>
          "actions" => <ResidentMenu listing={listing} on.change={@editing_id = listing.id}/>
          else => "{@table.cell_text(listing, field)}"
        }
      }
    </DataTable>
  }
  if @is_adding { <AddResident on.close={@is_adding = false}/> }
  if @is_pasting { <PasteResidents on.close={@is_pasting = false}/> }
  if @listings.first_where(listing => listing.id == @editing_id) is some(listing) {
    <EditResident listing={listing} on.close={@editing_id = none}/>
  }
}

view StatusDot(status: Status) {
  match status {
    :has_account => <span class="status success">"Has an account"</span>
    :invited => <span class="status primary">"Invited"</span>
    :disabled => <span class="status danger">"Disabled"</span>
    :no_account => <span class="status muted">"No account"</span>
    :moved_out => <span class="status warning">"Moved out"</span>
  }
}

view ResidentMenu(listing: Listing, on.change) {
  action move_out() {
    skip if running

    detail = "They can't get parcels after that, and are withdrawn wherever a neighbor has named them. Any choice of a standing neighbor, by them or of them, ends. Moving back in doesn't bring those back."
    if await dialog.confirm(
      "Has {listing.name} moved out?",
      detail: detail,
      accept: "Yes, moved out",
    ) {
      await Server.residents.move_out(listing.id)
    }
  }

  <RowMenu about="{listing.name}, {listing.details.unit}">
    <menus.MenuItem on.click={on.change()}>"Edit"</menus.MenuItem>
    if listing.status is :moved_out {
      <menus.MenuItem on.click={Server.residents.move_back_in(listing.id)}>
        "Move back in"
      </menus.MenuItem>
    } else {
      <menus.MenuItem on.click={move_out()}>"Move out"</menus.MenuItem>
    }
  </RowMenu>
}
