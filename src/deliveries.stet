// Logging a parcel that has arrived, and choosing where it goes.
import calls
import server/backend { Staff, Tx }
import server/private_rows { Private }
import ../share/descriptions { Description }
import ../share/name_tags { NameTag }
import ./access
import ./parcel_mail
import ./residents
import ./rows { Label, Parcel }
import ./shelving
import ./state { State }
import ./suggesting

pub type Fit = suggesting.Fit

// `fits` is by cubby id. `look_alikes` are the residents for whom this one could be mistaken.
pub data Plan { suggested_id: Text?, fits: Map<Text, Fit>, look_alikes: List<NameTag> }

// The plan is empty until the clerk has said whose parcel it is.
export query plan(staff: Staff, db: State, owner_id: Text?) -> Plan {
  claim succeeds == (owner_id is not some(id) or db.residents.row(id) is not none)
  claim if succeeds and owner_id is none { result.suggested_id is none }
  claim if succeeds and owner_id is some(id) {
    suggesting.is_as_briefed(db, id, result.suggested_id)
  }

  claim if succeeds and owner_id is some(id) and result.suggested_id is some(cubby_id) {
    not suggesting.has_same_spelling(db, cubby_id, id)
  }

  // The cubbies that the screen rules out are just those that won't do.
  claim if succeeds and owner_id is some(id) {
    suggesting.offers_just_what_will_do(db, id, result.fits)
  }

  resident_id = owner_id else return Plan { suggested_id: none, fits: Map(), look_alikes: [] }
  _ = access.resident(db, staff, resident_id)
  Plan {
    suggested_id: suggesting.suggest(db, resident_id),
    fits: suggesting.fits(db, resident_id),
    look_alikes: residents.name_tags(access.current_residents(db, staff)).filter(
      other => other.id != resident_id and suggesting.look_alike(db, other.id, resident_id)
    ),
  }
}

// The clerk says which cubby, since they're the one who puts the parcel there. If it no longer
// suits, this refuses, and doesn't quietly choose another.
export mutation log(
  staff: Staff,
  edit db: State,
  edit tx: Tx,
  resident_id: Text,
  cubby_id: Text?,
  description: Description,
) -> Text {
  claim succeeds
    == ((old db).residents.row(resident_id)?.has_moved_out == false
      and (cubby_id is not some(chosen) or suggesting.will_do(old db, chosen, resident_id)))
  claim if succeeds {
    (old db).parcels.row(result) is none
      and db.parcels.row(result)
        == Parcel { owner_id: resident_id, cubby_id, arrived_at: old tx.now }
      and db.parcels.differs_only_at((old db).parcels, result)
      and db.labels.row(result)?.owner == resident_id
  }

  owner = access.resident(db, staff, resident_id)
  if owner.has_moved_out { fail calls.invalid("{owner.name()} has moved out.") }

  id = tx.new_id()
  add_parcel(edit db, id, resident_id, cubby_id, description, tx.now)
  parcel_mail.tell_of_arrival(edit tx, db, resident_id)
  id
}

pub fn add_parcel(
  edit db: State,
  id: Str,
  owner_id: Str,
  cubby_id: Text?,
  description: Description,
  arrived_at: Moment,
) {
  require db.residents.has(owner_id)
  claim if succeeds and shelving.everything_fits(old db) { shelving.everything_fits(db) }

  if cubby_id is some(chosen) { check_suits(db, chosen, owner_id) }
  spec before = db
  db.parcels.insert(id, Parcel { owner_id, cubby_id, arrived_at })
  prove every other: Text {
    if not shelving.is_overfull(before, other) { not shelving.is_overfull(db, other) }
  }

  Description { carrier, shape, tracking, note } = description
  db.labels.insert(id, Private(owner_id, Label { carrier, shape, tracking, note }))
}

pub fn check_suits(db: State, cubby_id: Str, resident_id: Str) {
  claim succeeds == suggesting.will_do(db, cubby_id, resident_id)

  cubby =
    db.cubbies.get(cubby_id) else fail calls.invalid("That cubby has been removed. Choose another.")
  if shelving.has_namesake(db, cubby_id, resident_id) {
    fail calls.invalid(
      "{cubby.label} now has a parcel for someone with the same surname. Use another cubby."
    )
  }

  if shelving.room_in(db, cubby_id) <= 0 {
    fail calls.invalid("{cubby.label} is now full. Use another cubby.")
  }
}
