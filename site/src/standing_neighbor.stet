// A resident's standing neighbor, the form for choosing one, and who has chosen them.
import calls
import locale
import widgets/dialog
import ../../share/name_tags { NameTag }
import ../../src/my_parcels { Arrangement, OwnParcel }
import ../../src/standing
import ./parts { Field, FormButtons }
import ./resident_picker { ResidentPicker }

pub view StandingNeighbor(current: Arrangement?, waiting: [OwnParcel]) {
  var is_choosing = false

  <section>
    <h2>"Your standing neighbor"</h2>
    <ul class="list own-choice">
      <li>
        if current is some(choice) {
          <div>
            <b>{choice.other.with_unit()}</b><small>{days_text(choice)}</small>
          </div>
          <button
            class="small end"
            aria-label="Change your standing neighbor"
            on.click={@is_choosing = true}
          >
            "Change"
          </button>
          <button
            class="small"
            aria-label="End your choice of {choice.other.name}"
            on.click={await Server.standing.end()}
          >
            "End"
          </button>
        } else {
          <div>"Nobody"<small>"One choice covers later parcels too."</small></div>
          <button class="small end" on.click={@is_choosing = true}>
            "Choose a standing neighbor"
          </button>
        }
      </li>
    </ul>
  </section>
  if @is_choosing {
    <ChooseStanding
      current={current}
      uncovered_count={waiting.count(parcel => not parcel.follows_standing)}
      on.close={@is_choosing = false}
    />
  }
}

view ChooseStanding(current: Arrangement?, uncovered_count: Int, on.close) {
  live neighbors = Server.my_parcels.neighbors()
  var chosen: NameTag? = current?.other
  var initial: Arrangement? = current  // So that the days don't turn blank if it ends meanwhile.

  <dialog.Dialog aria-label="Standing neighbor" on.close={on.close()}>
    // The days show when a home is empty, so they aren't left on a device that others may use.
    // allow(unchecked-edit): Each choice replaces the last whole, and only its owner can make one.
    <form
      data-never-store=""
      on.submit={
        neighbor_id = @chosen?.id else fail calls.invalid("Choose a neighbor from the list.")
        await Server.standing.choose(neighbor_id, form)
        on.close()
      }
    >
      <h2>"Who can collect your parcels?"</h2>
      <ResidentPicker
        label="Neighbor"
        among={@neighbors else []}
        chosen={@chosen}
        autofocus
        on.choose={@chosen = value}
        on.clear={@chosen = none}
      />
      <div class="field-row">
        <Field label="First day" name="first_day" type="date" value={@initial?.first_day}/>
        <Field label="Last day" name="last_day" type="date" value={@initial?.last_day}/>
      </div>
      <p class="muted">
        "Either day can be left blank. Both are included, by the front desk's clock. Only you, this neighbor and the desk can see them."
      </p>
      if uncovered_count > 0 {
        <p class="alert warning">
          "This won't cover {uncovered_count.with_noun("waiting parcel", "waiting parcels")}. It leaves out any that's on “Only me”, or has a neighbor named for it."
        </p>
      } else {
        <p class="alert">"This covers all that's waiting, and whatever arrives later."</p>
      }
      <FormButtons accept="Let them collect" on.cancel={on.close()}/>
    </form>
  </dialog.Dialog>
}

pub view ChosenBy(choices: [Arrangement]) {
  <section>
    <h2>"You're the standing neighbor for"</h2>
    <ul class="list chosen-by">
      for choice in choices key choice.other.id {
        <li><div><b>{choice.other.with_unit()}</b><small>{days_text(choice)}</small></div></li>
      }
    </ul>
  </section>
}

fn days_text(choice: Arrangement) -> Text {
  match (choice.first_day, choice.last_day) {
    (none, none) => "With no last day"
    (some(first), none) => "From {locale.date(first)}, with no last day"
    (none, some(last)) => "Through {locale.date(last)}"
    (some(first), some(last)) if first == last => "On {locale.date(first)}"
    (some(first), some(last)) => "From {locale.date(first)} through {locale.date(last)}"
  }
}
