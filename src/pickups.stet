// Handing parcels over to the resident who has come for them.
import calls
import extra/text_order
import server/backend { Now, Staff, Tx }
import ../share/name_tags { NameTag }
import ./access
import ./desk { DeskParcel }
import ./parcel_mail
import ./residents { name_tag }
import ./rows { Departure, Parcel }
import ./state { State }

// Somewhere that the clerk has to go. `place` is a cubby's label, or none for behind the desk.
pub data Stop { place: Text?, parcels: List<DeskParcel> }

pub data Pickup { collector: NameTag, stops: List<Stop> }

// Gives all that this resident may collect, in the order of the wall, and last what's behind the
// desk.
export query prepare(staff: Staff, db: State, now: Now, collector_id: Text) -> Pickup {
  claim succeeds == (db.residents.row(collector_id) is not none)
  claim if succeeds { result.collector.id == collector_id }

  // It lists all that they may take, and nothing else. Each parcel is under its own cubby.
  claim if succeeds {
    every id: Text {
      if access.may_collect(db, collector_id, id, now) {
        any stop in result.stops {
          any it in stop.parcels { it.id == id }
        }
      }
    }
  }

  claim if succeeds {
    every stop in result.stops {
      every it in stop.parcels {
        access.may_collect(db, collector_id, it.id, now) and is_kept_at(db, it.id, stop.place)
      }
    }
  }

  // The clerk is never sent anywhere for nothing, or twice.
  claim if succeeds {
    every stop in result.stops { not stop.parcels.is_empty() }
  }

  claim if succeeds { result.stops.all_distinct(stop => stop.place) }

  _ = access.resident(db, staff, collector_id)
  parcels = access.collectable(db, staff, collector_id, now)
    .map(((id, parcel)) => desk.shown(db, staff, now, id, parcel))
  Pickup { collector: name_tag(db, collector_id), stops: stops_for(parcels) }
}

fn stops_for(parcels: [DeskParcel]) -> List<Stop> {
  claim every parcel in parcels {
    any stop in result { stop.parcels.has(parcel) }
  }

  claim every stop in result {
    not stop.parcels.is_empty()
      and every it in stop.parcels { parcels.has(it) and it.place == stop.place }
  }

  claim result.all_distinct(stop => stop.place)

  var by_place = Map<Text?, List<DeskParcel>>()
  for done, parcel in parcels {
    invariant every it in parcels[..done] {
      by_place.get(it.place) is some(group) and group.has(it)
    }

    invariant every place, group in by_place {
      not group.is_empty() and every it in group { parcels.has(it) and it.place == place }
    }

    by_place.get_or_insert(parcel.place, []).push(parcel)
  }

  var stops = by_place.map((place, group) => Stop { place, parcels: group })
  stops.sort_by(stop => (stop.place is none, text_order.sort_key(stop.place else "")))
  stops
}

spec fn is_kept_at(db: State, parcel_id: Str, place: Text?) -> Bool {
  cubby_id = db.parcels.row(parcel_id)?.cubby_id else return place is none
  if db.cubbies.row(cubby_id) is some(cubby) { place == cubby.label }
}

// Releases all of these parcels, or none if any of them may not go.
export mutation hand_over(
  staff: Staff,
  edit db: State,
  edit tx: Tx,
  collector_id: Text,
  parcel_ids: List<Text>,
) {
  // It's refused only if nothing is ticked, or a parcel is ticked twice or may not go.
  claim succeeds
    == (not parcel_ids.is_empty() and every i in 0..parcel_ids.size {
      access.may_collect(old db, collector_id, parcel_ids[i], old tx.now)
        and not parcel_ids[..i].has(parcel_ids[i])
    })

  // The rules would let it record the owner when the neighbor came, or release more than was
  // ticked.
  claim if succeeds {
    are_released(old db, db, parcel_ids, collector_id, old tx.now, old tx.user_id)
  }

  if parcel_ids.is_empty() {
    fail calls.invalid("Tick the parcels that you're handing over.")
  }

  spec before = db
  for done, id in parcel_ids {
    invariant are_released(before, db, parcel_ids[..done], collector_id, tx.now, tx.user_id)

    parcel = access.parcel_to_release(db, staff, id, collector_id, tx.now)
    db.parcels.put(id, desk.departed(parcel, tx, :released(collector_id)))
    if collector_id != parcel.owner_id {
      parcel_mail.tell_of_departure(edit tx, parcel.owner_id, id)
    }
  }
}

// These parcels now say who took them, when, and from which clerk. No parcel differs in any other
// way.
spec fn are_released(
  before: State,
  after: State,
  ids: [Text],
  collector_id: Text,
  at: Moment,
  clerk_id: Text,
) -> Bool {
  every id: Text {
    if ids.has(id) {
      before.parcels.row(id) is some(was)
        and after.parcels.row(id) == Parcel {
          ..was,
          departure: Departure { outcome: :released(collector_id), at, clerk_id },
        }
    } else {
      identical(after.parcels.row(id), before.parcels.row(id))
    }
  }
}

// Whether this clerk released the parcel to this resident, for a page that never got the reply.
export query was_handed_over(staff: Staff, db: State, collector_id: Text, parcel_id: Text) -> Bool {
  access.any_parcel(db, staff, parcel_id).departure is some(departure)
    and departure.outcome == :released(collector_id)
    and departure.clerk_id == staff.id
}
