// Where a clerk logs what has arrived, one parcel after another.
import widgets/toasts
import ../../share/descriptions { Description }
import ../../share/name_tags { NameTag }
import ../../share/parcel_kinds { Carrier, Shape }
import ../../src/cubbies
import ../../src/deliveries
import ../../src/desk
import ../../src/residents
import ./layout { Shell }
import ./look_alike_warning { LookAlikeWarning }
import ./parts { Field, PlaceTag }
import ./place_picker { Destination, PlacePicker, reason_for }
import ./resident_picker { ResidentPicker }

// `place` is a cubby's label, or none for behind the desk.
data Logged { id: Text, owner: NameTag, place: Text? }

view DeliveryScreen() at "/delivery" in Shell {
  live everyone = await Server.residents.names()
  live wall = await Server.cubbies.wall()
  var owner: NameTag? = none
  var destination: Destination? = none
  var last_carrier = Carrier.amazon
  var last_logged: Logged? = none

  live answer = Server.deliveries.plan(@owner?.id)
  live plan = if @owner is not none { @answer } else { none }
  live cubby_id = @destination?.cubby_id()
  live place = place_picker.label_on(@wall, @cubby_id)

  fn set_owner(resident: NameTag?) { (@owner, @destination) = (resident, none) }

  fn log(description: Description) {
    (resident, where_to) = (copy (@owner else return), copy @place)
    id = await Server.deliveries.log(resident.id, @cubby_id, description)
    @last_logged = Logged { id, owner: resident, place: where_to }
    @last_carrier = description.carrier
    set_owner(none)
  }

  <title>"Log a delivery"</title>
  <h1>"Log a delivery"</h1>
  <div class="workbench">
    // allow(unchecked-edit): This only adds a parcel, and the last carrier is just a default.
    <form
      class="card"
      on.submit={
        await log(form)
        form.reset()
        Window.focus("owner")
      }
    >
      <ResidentPicker
        id="owner"
        label="Who is it for?"
        among={@everyone}
        chosen={@owner}
        autofocus
        on.choose={set_owner(value)}
        on.clear={set_owner(none)}
      />
      <LookAlikeWarning look_alikes={@plan?.look_alikes else []}/>
      <LabelFields carrier={@last_carrier}/>
      if @plan is some(plan) and @destination is not none {
        <div class="destination" role="status">
          <PlaceTag place={@place} class="large"/>
          <p>{reason_for(plan, @cubby_id)}</p>
        </div>
      }
      <button class="primary" disabled={@destination is none}>"Log the parcel"</button>
    </form>
    <div class="stack">
      if @last_logged is some(logged) {
        <JustLogged logged={logged} key={logged.id} on.undone={@last_logged = none}/>
      }
      <PlacePicker cubbies={@wall} plan={@plan} destination={edit @destination}/>
    </div>
  </div>
}

// A driver usually brings several parcels, so each starts with the last one's carrier.
view LabelFields(carrier: Carrier) {
  <div class="field-row">
    <label>
      "Carrier"
      <select name="carrier" value={carrier.name}>
        for option in Carrier.all { <option value={option.name}>{option.title}</option> }
      </select>
    </label>
    <label>
      "Shape"
      <select name="shape" value="box">
        for option in Shape.all { <option value={option.name}>{option.title}</option> }
      </select>
    </label>
  </div>
  <div class="field-row">
    <Field label="Tracking number" name="tracking" placeholder="Optional" autocomplete="off"/>
    <Field label="Note to the resident" name="note" placeholder="Optional" autocomplete="off"/>
  </div>
}

view JustLogged(logged: Logged, on.undone) {
  fn undo() {
    await Server.desk.strike_out(logged.id)
    toasts.show("That parcel has been struck out.")
    await on.undone()
  }

  <div class="alert success just-logged" role="status">
    <PlaceTag place={logged.place}/>
    <b>"Logged for {logged.owner.with_unit()}"</b>
    <button class="small end" on.click={await undo()}>"Undo"</button>
  </div>
}
