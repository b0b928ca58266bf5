// The forms that add residents and edit them.
import editing { Draft }
import widgets/dialog
import widgets/toasts
import ../../src/residents { Details, Listing }
import ./parts { Field, FormButtons }

pub view AddResident(on.close) {
  var draft = Draft<Details>.blank()

  <dialog.Dialog aria-label="New resident" on.close={on.close()}>
    <form
      edits={edit @draft}
      key={1}
      on.submit={
        _ = await Server.residents.add(form)
        on.close()
      }
    >
      <h2>"New resident"</h2>
      <ResidentFields details={edit @draft}/>
      <FormButtons accept="Add" on.cancel={on.close()}/>
    </form>
  </dialog.Dialog>
}

pub view PasteResidents(on.close) {
  <dialog.Dialog class="roomy" aria-label="List of residents" on.close={on.close()}>
    <form
      on.submit={
        count = await Server.residents.add_list(form)
        toasts.show("Added {count.with_noun("resident", "residents")}.", kind: :success)
        on.close()
      }
    >
      <h2>"Add a list of residents"</h2>
      <p class="muted">
        "Paste rows from a spreadsheet without their headings, or type them with commas. Anyone who is listed already is skipped."
      </p>
      <label>
        "Given name, surname, unit and email"
        <textarea
          class="tall"
          name="text"
          placeholder="Maya, Okafor, 4B, maya@example.com"
          required
          autofocus
        ></textarea>
      </label>
      <FormButtons accept="Add" on.cancel={on.close()}/>
    </form>
  </dialog.Dialog>
}

pub view EditResident(listing: Listing, on.close) {
  var draft = Draft.of(listing.details)

  <dialog.Dialog aria-label="Edit resident" on.close={on.close()}>
    <form
      edits={edit @draft}
      key={listing.id}
      on.submit={
        await Server.residents.update(listing.id, form)
        on.close()
      }
    >
      <h2>"Edit {listing.name}"</h2>
      <ResidentFields details={edit @draft}/>
      if listing.details.email is not none
          and @draft.value() is some(typed)
          and typed.email != listing.details.email {
        <p class="alert warning">
          "Changing the address withdraws any neighbors that they've named, and ends their choice of a standing neighbor. Putting it back doesn't undo that. The old address is sent an email to say that it was taken off."
        </p>
      }
      <FormButtons accept="Save" on.cancel={on.close()}/>
    </form>
  </dialog.Dialog>
}

view ResidentFields(edit details: Draft<Details>) {
  <div class="field-row">
    <Field label="Given name" value={edit @details.given_name} autocomplete="off" autofocus/>
    <Field label="Surname" value={edit @details.surname} autocomplete="off" required/>
    <Field label="Unit" value={edit @details.unit} autocomplete="off" required/>
  </div>
  <Field label="Email" value={edit @details.email} type="email" autocomplete="off"/>
  <p class="muted">
    "An email address is optional. Whoever signs in with it sees this resident's parcels, and can name a neighbor to collect them."
  </p>
}
