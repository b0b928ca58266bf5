// The directory of residents.
import icons { Icon }
import extra/data_table { DataTable }
import widgets/menus
import ../../src/residents { Listing }
import ./layout { Shell }
import ./parts { Empty, RowMenu }
import ./resident_forms { AddResident, EditResident }

view ResidentsScreen() at "/residents" in Shell {
  live listings = await Server.residents.list()
  live columns = [
    data_table.column("details.surname", "Name", also_shows: ["name"]),
    data_table.column("details.unit", "Unit"),
    data_table.column("details.email", "Email"),
    data_table.column("has_account", "Account"),
    data_table.actions_column("Actions"),
  ]
  live table = data_table.table(@listings, listing => listing.id, @columns)
  var is_adding = false
  var editing_id: Text? = none

  <title>"Residents"</title>
  <header>
    <h1>"Residents"</h1>
    <button class="primary" on.click={@is_adding = true}>
      <Icon name={icons.plus}/>"Add a resident"
    </button>
  </header>
  if @listings.is_empty() {
    <Empty icon={icons.users} title="Nobody is listed yet">
      "Add the people who live here, so that you can log parcels for them."
    </Empty>
  } else {
    <DataTable table={@table} label="Residents">
      view cell(listing, field) {
        match field {
          "details.surname" => <span class="who">{listing.name}</span>
          "has_account" => if listing.has_account {
            <span class="status success">"Has an account"</span>
          }
          "actions" => <ResidentMenu listing={listing} on.change={@editing_id = listing.id}/>
          else => "{@table.cell_text(listing, field)}"
        }
      }
    </DataTable>
  }
  if @is_adding { <AddResident on.close={@is_adding = false}/> }
  if @listings.first_where(listing => listing.id == @editing_id) is some(listing) {
    <EditResident listing={listing} on.close={@editing_id = none}/>
  }
}

view ResidentMenu(listing: Listing, on.change) {
  <RowMenu about="{listing.name}, {listing.details.unit}">
    <menus.MenuItem on.click={on.change()}>"Edit"</menus.MenuItem>
  </RowMenu>
}
