// The desk's table of waiting parcels, and what can be done from each row.
import extra/data_table
import widgets/dialog
import widgets/menus
import widgets/relative_time { RelativeTime }
import ../../src/desk { DeskParcel }
import ./move_form { MoveParcel }
import ./parcel_text { ParcelCell, StandingMark, whose }
import ./parts { PlaceTag, RowMenu }
import ./searched_table { SearchedTable }

pub view WaitingTable(parcels: List<DeskParcel>, on.correct: DeskParcel) {
  live columns = [
    data_table.column("owner.name", "Resident"),
    data_table.column("owner.unit", "Unit"),
    data_table.column("place", "Cubby", cell_class: "card-top"),
    data_table.column("description.carrier", "Parcel", cell_class: "wrap"),
    data_table.column("arrived_at", "Arrived"),
    data_table.column("neighbor.name", "Named neighbor", cell_class: "wrap"),
    data_table.actions_column("Actions"),
  ]
  var moving_id: Text? = none

  <SearchedTable
    rows={parcels}
    id_of={parcel => parcel.id}
    columns={@columns}
    text_of={text_of}
    label="Waiting parcels"
  >
    view cell(parcel, field) {
      match field {
        "owner.name" => <a class="who" href="/desk/pickup/{parcel.owner.id}">{parcel.owner.name}</a>
        "place" => <PlaceTag place={parcel.place}/>
        "description.carrier" => <ParcelCell description={parcel.description}/>
        "arrived_at" => <span class={if parcel.is_overdue { "badge warning" }}>
          <RelativeTime at={parcel.arrived_at} is_past={true}/>
        </span>
        "neighbor.name" => if parcel.neighbor is some(neighbor) {
          {neighbor.name} <StandingMark neighbor={neighbor}/>
        }
        "actions" => <ParcelMenu
          parcel={parcel}
          on.move={@moving_id = parcel.id}
          on.correct={on.correct(parcel)}
        />
        else => "{text_of(parcel, field)}"
      }
    }
  </SearchedTable>
  if parcels.first_where(parcel => parcel.id == @moving_id) is some(parcel) {
    <MoveParcel parcel={parcel} on.close={@moving_id = none}/>
  }
}

fn text_of(parcel: DeskParcel, field: Str) -> Text {
  match field {
    "owner.name" => parcel.owner.name
    "owner.unit" => parcel.owner.unit
    "place" => parts.place_name(parcel.place)
    "description.carrier" => parcel.description.cell_text()
    "neighbor.name" => parcel.neighbor.map(it => "{it.name} {parcel_text.mark_of(it)}") else ""
    else => ""
  }
}

view ParcelMenu(parcel: DeskParcel, on.move, on.correct) {
  live about = "{parcel.owner.name}'s {parcel.description.title()}"

  fn is_sure(verb: Str) -> Bool {
    detail = "It can't be collected after that. It stays in the history."
    await dialog.confirm(
      "{verb} {whose(parcel)}?",
      detail: detail,
      accept: verb,
      is_destructive: true,
    )
  }

  action send_back() {
    skip if running

    if await is_sure("Send back") { await Server.desk.send_back(parcel.id) }
  }

  action strike_out() {
    skip if running

    if await is_sure("Strike out") { await Server.desk.strike_out(parcel.id) }
  }

  <RowMenu about={@about}>
    <menus.MenuItem on.click={on.move()}>"Move to another cubby"</menus.MenuItem>
    <menus.MenuItem on.click={on.correct()}>"Wrong resident"</menus.MenuItem>
    <menus.MenuItem on.click={send_back()}>"Send back to the carrier"</menus.MenuItem>
    <menus.MenuItem on.click={strike_out()}>"Logged by mistake"</menus.MenuItem>
  </RowMenu>
}
