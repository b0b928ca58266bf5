// What ties a resident to waiting parcels and standing choices, for `State.rules`. These use the
// same indexes as the mutations that the rules judge, so each has a claim that says what it means
// in terms of the rows.
import ./state { State }

// No waiting parcel is theirs, or has them as its neighbor.
pub fn can_collect_nothing(db: State, resident_id: Str) -> Bool {
  claim result == every id: Text {
    if db.parcels.row(id) is some(parcel) and parcel.departure is none {
      parcel.owner_id != resident_id and parcel.neighbor_id != resident_id
    }
  }

  db.parcels.all_with_key(it => it.owner, resident_id).keys().is_empty()
    and db.parcels.all_with_key(it => it.neighbor, resident_id).keys().is_empty()
}

pub fn has_named_nobody(db: State, resident_id: Str) -> Bool {
  claim result == every id: Text {
    if db.parcels.row(id) is some(parcel)
        and parcel.departure is none
        and parcel.owner_id == resident_id {
      parcel.neighbor_id is none
    }
  }

  ids = db.parcels.all_with_key(it => it.owner, resident_id).keys()
  ids.all(id => db.parcels.get(id)?.neighbor_id is none)
}

// They have no standing neighbor, and are nobody's.
pub fn is_in_no_choice(db: State, resident_id: Str) -> Bool {
  claim result == every owner_id: Text {
    if db.choices.row(owner_id) is some(choice) {
      owner_id != resident_id and choice.neighbor_id != resident_id
    }
  }

  not db.choices.has(resident_id)
    and db.choices.all_with_key(it => it.neighbor, resident_id).keys().is_empty()
}
