// Handing parcels over to the resident who has come for them.
import calls
import extra/text_order
import server/backend { Now, Staff, Tx }
import ./access
import ./desk { DeskParcel }
import ./parcel_mail
import ./residents { name_tag, NameTag }
import ./state { State }

// Somewhere that the clerk has to go. `place` is a cubby's label, or none for behind the desk.
pub data Stop { place: Text?, parcels: List<DeskParcel> }

pub data Pickup { collector: NameTag, stops: List<Stop> }

// Gives all that this resident may collect, in the order of the wall, and last what's behind the
// desk.
export query prepare(staff: Staff, db: State, now: Now, collector_id: Text) -> Pickup {
  _ = access.resident(db, staff, collector_id)
  var by_place = Map<Text?, List<DeskParcel>>()
  for (id, parcel) in access.collectable(db, staff, collector_id) {
    shown = desk.shown(db, staff, now, id, parcel)
    by_place.get_or_insert(shown.place, []).push(shown)
  }

  var stops = by_place.map((place, parcels) => Stop { place, parcels })
  stops.sort_by(stop => (stop.place is none, text_order.sort_key(stop.place else "")))
  Pickup { collector: name_tag(db, collector_id), stops }
}

// Releases all of these parcels, or none if any of them may not go.
export mutation hand_over(
  staff: Staff,
  edit db: State,
  edit tx: Tx,
  collector_id: Text,
  parcel_ids: List<Text>,
) {
  if parcel_ids.is_empty() {
    fail calls.invalid("Tick the parcels that you're handing over.")
  }

  spec before = db
  for id in parcel_ids {
    // A parcel that's still waiting is untouched, so its neighbor is the one named at the start.
    invariant every other: Text {
      if db.parcels.row(other)?.is_waiting() == true {
        identical(db.parcels.row(other), before.parcels.row(other))
      }
    }

    parcel = access.parcel_to_release(db, staff, id, collector_id)
    db.parcels.put(id, desk.departed(parcel, tx, :released(collector_id)))
    if collector_id != parcel.owner_id {
      parcel_mail.tell_of_departure(edit tx, parcel.owner_id, id)
    }
  }
}
