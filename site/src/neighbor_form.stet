// The form in which a resident names a neighbor to collect some of their parcels.
import calls
import widgets/dialog
import ../../share/name_tags { NameTag }
import ../../src/my_parcels
import ./parts { FormButtons }
import ./resident_picker { ResidentPicker }

pub view NameNeighbor(parcel_ids: List<Text>, on.close) {
  live neighbors = Server.my_parcels.neighbors()
  var chosen: NameTag? = none

  <dialog.Dialog aria-label="Name a neighbor" on.close={on.close()}>
    <form
      on.submit={
        neighbor_id = @chosen?.id else fail calls.invalid("Choose a neighbor from the list.")
        await Server.my_parcels.name_neighbor(parcel_ids, neighbor_id)
        on.close()
      }
    >
      <h2>
        if parcel_ids.size == 1 {
          "Who can collect this parcel?"
        } else {
          "Who can collect these {parcel_ids.size} parcels?"
        }
      </h2>
      <ResidentPicker
        label="Neighbor"
        among={@neighbors else []}
        chosen={@chosen}
        autofocus
        on.choose={@chosen = value}
        on.clear={@chosen = none}
      />
      <p class="muted">
        "They take the place of any standing neighbor. You can still come yourself, or change your mind at any time before the pickup."
      </p>
      <FormButtons accept="Let them collect" on.cancel={on.close()}/>
    </form>
  </dialog.Dialog>
}
