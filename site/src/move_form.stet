// The form that moves a waiting parcel to another place.
import calls
import widgets/dialog
import widgets/toasts
import ../../src/cubbies
import ../../src/deliveries
import ../../src/desk { DeskParcel }
import ./parts { FormButtons }
import ./place_picker { Destination, PlacePicker }

pub view MoveParcel(parcel: DeskParcel, on.close) {
  live wall = Server.cubbies.wall()
  live plan = Server.deliveries.plan(parcel.owner.id)
  live about = "{parcel.description.title()} for {parcel.owner.with_unit()}"
  var destination: Destination? = none

  fn move() {
    cubby_id = (@destination else return).cubby_id()
    place = place_picker.label_on(@wall else [], cubby_id)
    if place == parcel.place {
      fail calls.invalid("It's there already. Choose another place.")
    }

    await Server.desk.move(parcel.id, cubby_id)
    toasts.show("Moved to {place else "behind the desk"}.", kind: :success)
    await on.close()
  }

  <dialog.Dialog class="roomy" aria-label="Move a parcel" on.close={on.close()}>
    if @wall is some(wall) and @plan is some(plan) {
      <form on.submit={await move()}>
        <hgroup>
          <h2>"Where is it going?"</h2>
          <p>"{@about}, from {parcel.place else "behind the desk"}"</p>
        </hgroup>
        <PlacePicker cubbies={wall} plan={plan} destination={edit @destination}/>
        <FormButtons accept="Move" on.cancel={on.close()}/>
      </form>
    }
  </dialog.Dialog>
}
