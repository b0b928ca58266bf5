// The forms that change the wall.
import editing { Draft }
import widgets/dialog
import ../../share/labels
import ../../src/cubbies { Capacity, CubbyLabel, RowLength, Settings, WallCubby }
import ./parts { Field, FormButtons }

data NewRow { label: CubbyLabel, count: RowLength = 1, capacity: Capacity = 4 }

pub view AddCubbies(on.close) {
  var draft = Draft<NewRow>.blank()

  action add(row: NewRow) {
    skip if running

    await Server.cubbies.add(row.label, row.count, row.capacity)
    await on.close()
  }

  <dialog.Dialog aria-label="New cubbies" on.close={on.close()}>
    <form edits={edit @draft} key={1} on.submit={add(form)}>
      <h2>"New cubbies"</h2>
      <div class="field-row">
        <Field label="First label" value={edit @draft.label} placeholder="A1" required autofocus/>
        <Field label="How many" value={edit @draft.count} type="number" required/>
        <Field label="Parcels in each" value={edit @draft.capacity} type="number" required/>
      </div>
      <p class="muted" role="status">
        if @draft.value() is some(row) {
          {preview(row)}
        } else {
          "The labels count up from the first."
        }
      </p>
      <FormButtons accept="Add" on.cancel={on.close()}/>
    </form>
  </dialog.Dialog>
}

fn preview(row: NewRow) -> Text {
  all = labels.counting_from(row.label.trim(), row.count)
  range = if all.size == 1 { "{all[0]}" } else { "{all[0]} to {all[all.size - 1]}" }
  "This adds {range}, with room for {(row.count * row.capacity).with_noun("parcel", "parcels")}."
}

pub view EditCubby(cubby: WallCubby, on.close) {
  var draft = Draft.of(Settings { label: cubby.label, capacity: cubby.capacity })

  <dialog.Dialog aria-label="Edit cubby" on.close={on.close()}>
    <form
      edits={edit @draft}
      key={cubby.id}
      on.submit={
        await Server.cubbies.update(cubby.id, form)
        on.close()
      }
    >
      <div class="row">
        <h2>"Cubby {cubby.label}"</h2>
        if cubby.count == 0 {
          <button
            type="button"
            class="ghost danger small end"
            on.click={await Server.cubbies.remove(cubby.id)}
          >
            "Remove"
          </button>
        }
      </div>
      <div class="field-row">
        <Field label="Label" value={edit @draft.label} required autofocus/>
        <Field label="Parcels it holds" value={edit @draft.capacity} type="number" required/>
      </div>
      <FormButtons accept="Save" on.cancel={on.close()}/>
    </form>
  </dialog.Dialog>
}
