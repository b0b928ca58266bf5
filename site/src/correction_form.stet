// The form that corrects a waiting parcel to the resident it's really for.
import calls
import widgets/dialog
import widgets/toasts
import ../../share/name_tags { NameTag }
import ../../src/deliveries
import ../../src/desk { DeskParcel }
import ./look_alike_warning { LookAlikeWarning }
import ./parcel_text { ParcelText }
import ./parts { FormButtons, PlaceTag }
import ./resident_picker { ResidentPicker }

pub view CorrectParcel(parcel: DeskParcel, everyone: [NameTag], on.close) {
  var chosen: NameTag? = none
  live plan = Server.deliveries.plan(@chosen?.id)

  fn correct() {
    owner = copy (@chosen else fail calls.invalid("Choose the right resident from the list."))
    _ = await Server.desk.correct(parcel.id, owner.id)
    toasts.show("It's now waiting for {owner.with_unit()}.", kind: :success)
    await on.close()
  }

  <dialog.Dialog aria-label="Wrong resident" on.close={on.close()}>
    <form on.submit={await correct()}>
      <hgroup>
        <h2>"Whose parcel is this?"</h2>
        <p>"It's logged for {parcel.owner.with_unit()}."</p>
      </hgroup>
      <div class="stop">
        <PlaceTag place={parcel.place}/>
        <ParcelText description={parcel.description} arrived_at={parcel.arrived_at}/>
      </div>
      <ResidentPicker
        label="Who is it really for?"
        among={everyone}
        chosen={@chosen}
        autofocus
        on.choose={@chosen = value}
        on.clear={@chosen = none}
      />
      <LookAlikeWarning look_alikes={@plan?.look_alikes else []}/>
      <p class="muted">"It stays where it is, and keeps its label and its time of arrival."</p>

      // The button waits for the plan, so that a quick clerk doesn't miss the warning.
      <FormButtons accept="Correct it" is_ready={@plan is not none} on.cancel={on.close()}/>
    </form>
  </dialog.Dialog>
}
