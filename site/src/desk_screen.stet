// The desk's first screen, with everything that's waiting.
import icons { Icon }
import router
import widgets/dialog
import ../../src/desk { DeskParcel, Room }
import ../../src/residents
import ../../src/sample
import ./correction_form { CorrectParcel }
import ./layout { Shell }
import ./parts { Empty }
import ./resident_picker { ResidentPicker }
import ./waiting_table { WaitingTable }

view DeskScreen() at "/desk" in Shell {
  live room = await Server.desk.room()
  live parcels = await Server.desk.waiting()
  live everyone = await Server.residents.names()
  live overdue_count = @parcels.count(parcel => parcel.is_overdue)

  // This is kept whole, so that if it drops off the list, the form stays and can say why.
  var correcting: DeskParcel? = none

  <title>"Front desk"</title>
  <header>
    <h1>"Front desk"</h1>
    <a class="button primary" href="/delivery"><Icon name={icons.package_plus}/>"Log a delivery"</a>
  </header>
  if @room.cubby_count == 0 or @room.resident_count == 0 { <GettingStarted room={@room}/> }
  if not @everyone.is_empty() {
    <div class="counter">
      <Icon name={icons.concierge_bell}/>
      <ResidentPicker
        label="Who is picking up?"
        among={@everyone}
        on.choose={router.push("/desk/pickup/{value.id}")}
      />
    </div>
  }
  <dl class="stats">
    <div><dt>"Parcels waiting"</dt><dd>{@parcels.size}</dd></div>
    <div><dt>"Free places in cubbies"</dt><dd>{@room.free_places}</dd></div>
    <div><dt>"Behind the desk"</dt><dd>{@parcels.count(parcel => parcel.place is none)}</dd></div>
    <div>
      <dt>"Here for over a week"</dt><dd class.warning={@overdue_count > 0}>{@overdue_count}</dd>
    </div>
  </dl>
  if @parcels.is_empty() {
    <Empty icon={icons.package_open} title="The room is empty">
      "Each parcel that you log is listed here until it's collected."
    </Empty>
  } else {
    <WaitingTable parcels={@parcels} on.correct={@correcting = value}/>
  }
  if @correcting is some(opened) {
    <CorrectParcel
      parcel={@parcels.first_where(parcel => parcel.id == opened.id) else opened}
      everyone={@everyone}
      on.close={@correcting = none}
    />
  }
}

view GettingStarted(room: Room) {
  fn load_sample() {
    detail =
      "Its made-up residents and parcels stay in the log for good, so use it only for a trial."
    if await dialog.confirm("Load a sample building?", detail: detail, accept: "Load the sample") {
      await Server.sample.load()
    }
  }

  <div class="card stack">
    <h2>"Set up your package room"</h2>
    <p class="muted">
      "Once the cubbies and the residents are listed, you'll be told where each parcel goes."
    </p>
    <div class="row">
      if room.cubby_count == 0 { <a class="button" href="/cubbies">"List the cubbies"</a> }
      if room.resident_count == 0 { <a class="button" href="/residents">"List the residents"</a> }
      if room.may_load_sample {
        <button class="link" on.click={await load_sample()}>"Or try a sample building"</button>
      }
    </div>
  </div>
}
