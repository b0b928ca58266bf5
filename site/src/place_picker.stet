// Choosing where a parcel goes, on a picture of the wall.
import ../../src/cubbies { WallCubby }
import ../../src/deliveries { Fit, Plan }
import ./wall { CubbyFace, Occupants, Wall }

pub type Destination = cubby(Text) | behind_desk

pub fn Destination.cubby_id(self) -> Text? {
  match self {
    :cubby(id) => id
    :behind_desk => none
  }
}

pub fn label_on(cubbies: [WallCubby], cubby_id: Text?) -> Text? {
  // Every screen shows none as "behind the desk".
  claim (result is none) == (cubby_id is none)

  id = try cubby_id
  found = cubbies.first_where(cubby => cubby.id == id) else return "?"  // It may have been removed.
  found.label
}

// Nothing can be chosen until there's a plan.
pub view PlacePicker(cubbies: [WallCubby], plan: Plan?, edit destination: Destination?) {
  // The destination doesn't follow later suggestions, since the parcel may be on the shelf by then.
  task start_from_suggestion {
    run while plan is not none and @destination is none

    @destination = if plan?.suggested_id is some(id) {
      Destination.cubby(id)
    } else {
      Destination.behind_desk
    }
  }

  <Wall cubbies={cubbies} class="compact">
    view tile(cubby) {
      fit = plan?.fits.get(cubby.id)
      <button
        type="button"
        class="plain cubby"
        class.ruled-out={fit is some(:full | :namesake)}
        disabled={fit is none | some(:full | :namesake)}
        aria-pressed={@destination == Destination.cubby(cubby.id)}
        on.click={@destination = :cubby(cubby.id)}
      >
        <CubbyFace cubby={cubby}>
          <Occupants cubby={cubby}/>
          match fit {
            some(:namesake) => <b class="danger">"Same surname"</b>
            some(:look_alike) => <b class="warning">"Similar name"</b>
            some(:full) => <b>"Full"</b>
            else => if plan?.suggested_id == cubby.id { <b>"Suggested"</b> }
          }
        </CubbyFace>
      </button>
    }
    <button
      type="button"
      class="plain cubby floor"
      disabled={plan is none}
      aria-pressed={@destination == Destination.behind_desk}
      on.click={@destination = :behind_desk}
    >
      <b>"Behind the desk"</b><span>"For anything that's too big for a cubby"</span>
    </button>
  </Wall>
}

pub fn reason_for(plan: Plan, cubby_id: Text?) -> Text {
  if cubby_id is some(id) {
    return plan.fits.get(id).map(fit => Text(explain(fit)))
      else "That cubby has been removed. Choose another."
  }

  if plan.suggested_id is none {
    "No cubby both has room and is free of this surname."
  } else {
    "It won't take up a cubby."
  }
}

table explain(fit: Fit) -> Str {
  :together   => "It joins their other parcels."
  :empty      => "This cubby is empty."
  :shared     => "There's room, and nobody with a similar name."
  :look_alike => "There's room, but take care: a similar name is in there."
  :full       => "This cubby is now full. Choose another."
  :namesake   => "The same surname is now in there. Choose another."
}
