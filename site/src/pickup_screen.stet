// A clerk's walk along the wall, to fetch what one resident has come for.
import icons
import router
import widgets/toasts
import ../../share/name_tags { NameTag }
import ../../src/cubbies { WallCubby }
import ../../src/desk { DeskParcel }
import ../../src/pickups { Pickup, Stop }
import ./layout { Shell }
import ./parcel_text { ParcelText, StandingMark, whose }
import ./parts { Empty, PlaceTag }
import ./wall { CubbyFace, Occupants, Wall }

view PickupScreen(collector_id: Text) at "/desk/pickup/{collector_id}" in Shell {
  live pickup = await Server.pickups.prepare(collector_id)
  live all_cubbies = await Server.cubbies.wall()

  <title>"Pickup"</title>
  <header>
    <hgroup>
      <h1>"Pickup for {@pickup.collector.with_unit()}"</h1>
      <p>"Check who they are, and tick each parcel as you fetch it."</p>
    </hgroup>
    <a class="button" href="/desk">"Back to the desk"</a>
  </header>
  <div class="workbench pickup">
    <Checklist pickup={@pickup}/>
    if not @all_cubbies.is_empty() { <RouteMap cubbies={@all_cubbies} stops={@pickup.stops}/> }
  </div>
}

view Checklist(pickup: Pickup) {
  // These are kept whole, since one may drop off the list while it's in the clerk's hands.
  var ticked: List<DeskParcel> = []
  var sent_ids: List<Text> = []  // Those that this screen has asked the server to release.

  live offered_ids = pickup.stops.flat_map(stop => stop.parcels.map(parcel => parcel.id))
  live ready_ids = @ticked.map(parcel => parcel.id).filter(id => @offered_ids.has(id))
  live dropped = @ticked.filter(parcel => not hand_over.running and not @offered_ids.has(parcel.id))

  fn set_ticked(parcel: DeskParcel, is_ticked: Bool) {
    @ticked.retain(other => other.id != parcel.id)
    if is_ticked { @ticked.push(parcel) }
  }

  action hand_over() {
    skip if running

    (ids, is_everything) = (copy @ready_ids, @ready_ids.size == @offered_ids.size)
    @sent_ids.extend(ids)
    await Server.pickups.hand_over(pickup.collector.id, ids)
    @ticked.retain(parcel => not ids.has(parcel.id))
    toasts.show(
      "Handed {ids.size.with_noun("parcel", "parcels")} to {pickup.collector.name}.",
      kind: :success,
    )
    if is_everything { router.push("/desk") }
  }

  <form class="card" on.submit={hand_over()}>
    for parcel in @dropped {
      if @sent_ids.has(parcel.id) {
        <CheckWithLog
          parcel={parcel}
          collector={pickup.collector}
          on.dismiss={set_ticked(parcel, false)}
        />
      } else {
        <KeepBack parcel={parcel} on.dismiss={set_ticked(parcel, false)}/>
      }
    }
    for stop in pickup.stops key (stop.place else "") {
      <div class="stop">
        <PlaceTag place={stop.place} class="large"/>
        <div>
          for parcel in stop.parcels {
            <ParcelTick
              parcel={parcel}
              is_own={parcel.owner.id == pickup.collector.id}
              checked={@ready_ids.has(parcel.id)}
              on.change={set_ticked(parcel, checked)}
            />
          }
        </div>
      </div>
    }
    if @offered_ids.is_empty() {
      <Empty icon={icons.package_open} title="Nothing to collect">
        "No parcel is waiting for them, and no neighbor has named them for one."
      </Empty>
    } else {
      <button class="primary" disabled={@ready_ids.is_empty() or not @dropped.is_empty()}>
        "Hand over {@ready_ids.size} of {@offered_ids.size}"
      </button>
    }
  </form>
}

view ParcelTick(parcel: DeskParcel, is_own: Bool, ...input) {
  <label class="tick">
    <input type="checkbox" .../>
    <span>
      <ParcelText description={parcel.description} arrived_at={parcel.arrived_at}/>
      if not is_own {
        <span class="badge primary">"On behalf of {parcel.owner.with_unit()}"</span>
        <StandingMark neighbor={parcel.neighbor}/>
      }
    </span>
  </label>
}

view KeepBack(parcel: DeskParcel, on.dismiss) {
  <div class="alert danger dropped" role="alert">
    <b>"Don't hand over {whose(parcel)}."</b>
    <p>
      "Since you ticked it, it has been signed out, or this resident can no longer collect it. It came from {parcel.place else "behind the desk"}."
    </p>
    <button type="button" class="small" on.click={on.dismiss()}>"I've kept it back"</button>
  </div>
}

// For a parcel that may have dropped off the list by the clerk's own press, whose reply never came.
view CheckWithLog(parcel: DeskParcel, collector: NameTag, on.dismiss) {
  live was_handed_over = Server.pickups.was_handed_over(collector.id, parcel.id)

  match @was_handed_over {
    none => <p class="alert warning" role="alert">"Hold on to {whose(parcel)} for a moment."</p>
    some(false) => <KeepBack parcel={parcel} on.dismiss={on.dismiss()}/>
    some(true) => <div class="alert success dropped" role="alert">
      <b>"Hand over {whose(parcel)}."</b>
      <p>"It did get signed out to {collector.name}."</p>
      <button type="button" class="small" on.click={on.dismiss()}>"I've handed it over"</button>
    </div>
  }
}

view RouteMap(cubbies: [WallCubby], stops: [Stop]) {
  <Wall cubbies={cubbies} class="compact">
    view tile(cubby) {
      <div class="cubby" class.visit={stops.any(stop => stop.place == cubby.label)}>
        <CubbyFace cubby={cubby}><Occupants cubby={cubby}/></CubbyFace>
      </div>
    }
  </Wall>
}
