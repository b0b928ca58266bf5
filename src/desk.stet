// The desk's list of what's waiting, and what it can do with a parcel short of handing it over.
import calls
import fields
import server/backend { Now, Staff, Tx }
import server/private_rows { Private }
import ../share/descriptions { Description }
import ../share/name_tags { NameTag }
import ./access
import ./deliveries
import ./parcel_mail
import ./parcel_neighbor { ParcelNeighbor }
import ./residents { name_tag }
import ./rows { Departure, Outcome, Parcel }
import ./sample
import ./shelving
import ./state { State }
import ./suggesting

const a_week = 168h

// `place` is its cubby's label, or none if it's behind the desk.
pub data DeskParcel {
  key id: Text,
  owner: NameTag,
  description: Description,
  place: Text?,
  arrived_at: Moment,
  neighbor: ParcelNeighbor?,
  is_overdue: Bool,
}

pub DeskParcel is fields.Fields

pub fn shown(db: State, staff: Staff, now: Moment, id: Str, parcel: Parcel) -> DeskParcel {
  DeskParcel {
    id,
    owner: name_tag(db, parcel.owner_id),
    description: access.label(db, staff, id).description(),
    place: parcel.cubby_id.map(cubby_id => shelving.label_of(db, cubby_id)),
    arrived_at: parcel.arrived_at,
    neighbor: parcel_neighbor.shown(db, parcel, now),
    is_overdue: now - parcel.arrived_at > a_week,
  }
}

// Gives the newest first.
export query waiting(staff: Staff, db: State, now: Now) -> List<DeskParcel> {
  var parcels = access.waiting(db, staff).map(((id, parcel)) => shown(db, staff, now, id, parcel))
  parcels.sort_by(parcel => (parcel.arrived_at, parcel.id[..]))
  parcels.reversed()
}

pub data Room { cubby_count: Int, resident_count: Int, free_places: Int, may_load_sample: Bool }

export query room(staff: Staff, db: State) -> Room {
  Room {
    cubby_count: db.cubbies.size(),
    resident_count: db.residents.size(),
    free_places: db.cubbies.all().keys().sum(id => shelving.room_in(db, id)),
    may_load_sample: access.may_load_sample(staff) and sample.is_blank(db),
  }
}

export mutation move(staff: Staff, edit db: State, id: Text, cubby_id: Text?) {
  claim succeeds
    == ((old db).parcels.row(id) is some(was)
      and was.departure is none
      and (cubby_id == was.cubby_id
        or cubby_id is not some(chosen)
        or suggesting.will_do(old db, chosen, was.owner_id)))
  claim if succeeds {
    (old db).parcels.row(id) is some(was) and db.parcels.row(id) == Parcel { ..was, cubby_id }
  }

  claim db.parcels.differs_only_at((old db).parcels, id)

  parcel = access.waiting_parcel(db, staff, id)
  if cubby_id == parcel.cubby_id { return }
  if cubby_id is some(chosen) { deliveries.check_suits(db, chosen, parcel.owner_id) }
  db.parcels.put(id, Parcel { ..parcel, cubby_id })
}

export mutation send_back(staff: Staff, edit db: State, edit tx: Tx, id: Text) {
  parcel = access.waiting_parcel(db, staff, id)
  db.parcels.put(id, departed(parcel, tx, :sent_back))
  parcel_mail.tell_of_departure(edit tx, parcel.owner_id, id)
}

export mutation strike_out(staff: Staff, edit db: State, edit tx: Tx, id: Text) {
  db.parcels.put(id, departed(access.waiting_parcel(db, staff, id), tx, :logged_by_mistake))
}

// A parcel never changes owner, so this strikes out the wrong entry and adds one for the right
// resident, whose id it returns. Any screen that still has the old id is then refused.
export mutation correct(
  staff: Staff,
  edit db: State,
  edit tx: Tx,
  id: Text,
  resident_id: Text,
) -> Text {
  claim succeeds
    == ((old db).parcels.row(id) is some(was)
      and was.departure is none
      and resident_id != was.owner_id
      and (old db).residents.row(resident_id)?.has_moved_out == false
      and (was.cubby_id is not some(cubby_id)
        or has_no_other_namesake(old db, cubby_id, id, resident_id)))

  // One entry stops waiting and one starts, and no other changes.
  claim if succeeds {
    (old db).parcels.row(id) is some(was)
      and db.parcels.row(id) == Parcel {
        ..was,
        departure: Departure {
          outcome: :corrected(result),
          at: old tx.now,
          clerk_id: old tx.user_id,
        },
      }
      and (old db).parcels.row(result) is none
      and db.parcels.row(result)
        == Parcel { owner_id: resident_id, cubby_id: was.cubby_id, arrived_at: was.arrived_at }
      and every other: Text {
        other == id
          or other == result
          or identical(db.parcels.row(other), (old db).parcels.row(other))
      }
  }

  claim if succeeds {
    db.labels.row(result) == Private(resident_id, access.label(old db, staff, id))
  }

  // Neither entry can then go to anyone but the right resident, or the neighbor whom they chose.
  claim if succeeds {
    every collector_id: Text {
      every at: Moment {
        if access.may_collect(db, collector_id, id, at)
            or access.may_collect(db, collector_id, result, at) {
          collector_id == resident_id
            or (old db).choices.row(resident_id)?.neighbor_id == collector_id
        }
      }
    }
  }

  wrong = access.waiting_parcel(db, staff, id)
  owner = access.resident(db, staff, resident_id)
  if resident_id == wrong.owner_id {
    fail calls.invalid("It's already logged for {owner.name()}. Choose someone else, or cancel.")
  }

  if owner.has_moved_out {
    fail calls.invalid(
      "{owner.name()} has moved out. If they live here again, move them back in first. Otherwise choose someone else, or strike it out as logged by mistake."
    )
  }

  // The proofs can't take this from the invariants, and need it to know that a full cubby will do.
  if wrong.cubby_id is some(cubby_id) and shelving.room_in(db, cubby_id) < 0 {
    panic("a cubby is never overfull")
  }

  // The wrong entry goes first, so that it doesn't count against the cubby.
  new_id = tx.new_id()
  db.parcels.put(id, departed(wrong, tx, :corrected(new_id)))
  if wrong.cubby_id is some(cubby_id) and shelving.has_namesake(db, cubby_id, resident_id) {
    label = shelving.label_of(db, cubby_id)
    fail calls.invalid(
      "{label} also has a parcel for someone else with {owner.name()}'s surname. Move this one to an empty cubby or behind the desk, and then correct it."
    )
  }

  description = access.label(db, staff, id).description()
  deliveries.add_parcel(edit db, new_id, resident_id, wrong.cubby_id, description, wrong.arrived_at)
  parcel_mail.tell_of_arrival(edit tx, db, resident_id)
  new_id
}

// Apart from this parcel, nothing in the cubby is for a namesake of this resident.
spec fn has_no_other_namesake(db: State, cubby_id: Str, parcel_id: Str, resident_id: Str) -> Bool {
  every id: Text {
    if id != parcel_id
        and db.parcels.row(id) is some(other)
        and other.occupied_cubby() == cubby_id {
      not shelving.are_namesakes(db, other.owner_id, resident_id)
    }
  }
}

pub fn departed(parcel: Parcel, tx: Tx, outcome: Outcome) -> Parcel {
  Parcel { ..parcel, departure: Departure { outcome, at: tx.now, clerk_id: tx.user_id } }
}
