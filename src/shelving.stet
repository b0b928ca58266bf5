// What's in each cubby. The rules and the exports both call these, so a slip here could fool both.
// That's why each search has a claim that says what it means in terms of the saved rows.
import ./rows { Parcel }
import ./state { State }
import ./surnames

pub fn parcels_in(db: State, cubby_id: Str) -> List<Parcel> {
  db.parcels.all_with_key(it => it.cubby, cubby_id).values()
}

// How many more parcels a cubby holds. One that doesn't exist holds none.
pub fn room_in(db: State, cubby_id: Str) -> Int {
  capacity: Int = db.cubbies.get(cubby_id)?.capacity else 0
  capacity - db.parcels.count_by(it => it.cubby, cubby_id)
}

pub fn has_parcel_for(db: State, cubby_id: Str, resident_id: Str) -> Bool {
  claim result == any id: Text {
    db.parcels.row(id) is some(parcel)
      and parcel.departure is none
      and parcel.cubby_id == cubby_id
      and parcel.owner_id == resident_id
  }

  ids = db.parcels.all_with_key(it => it.cubby, cubby_id).keys()
  ids.any(id => db.parcels.get(id) is some(parcel) and parcel.owner_id == resident_id)
}

// Namesakes are different residents who have the same surname.
pub fn are_namesakes(db: State, one_id: Str, other_id: Str) -> Bool {
  claim result
    == (one_id != other_id
      and db.residents.row(one_id) is some(one)
      and db.residents.row(other_id) is some(other)
      and surnames.key(one.surname) == surnames.key(other.surname))

  one_id != other_id
    and db.residents.get(one_id) is some(one)
    and db.residents.get(other_id) is some(other)
    and surnames.key(one.surname) == surnames.key(other.surname)
}

pub fn has_namesake(db: State, cubby_id: Str, resident_id: Str) -> Bool {
  claim result == any id: Text {
    db.parcels.row(id) is some(parcel)
      and parcel.departure is none
      and parcel.cubby_id == cubby_id
      and are_namesakes(db, parcel.owner_id, resident_id)
  }

  ids = db.parcels.all_with_key(it => it.cubby, cubby_id).keys()
  ids.any(
    id => db.parcels.get(id) is some(parcel) and are_namesakes(db, parcel.owner_id, resident_id)
  )
}

// Returns the id of a cubby that has parcels for both this resident and a namesake, if there is
// one.
pub fn cubby_shared_with_namesake(db: State, resident_id: Str) -> Text? {
  claim if result is none {
    every id: Text {
      if db.parcels.row(id) is some(parcel)
          and parcel.owner_id == resident_id
          and parcel.occupied_cubby() is some(cubby_id) {
        not has_namesake(db, cubby_id, resident_id)
      }
    }
  }

  for id in db.parcels.all_with_key(it => it.owner, resident_id).keys() {
    cubby_id = db.parcels.get(id)?.cubby_id else continue
    if has_namesake(db, cubby_id, resident_id) { return cubby_id }
  }

  none
}

pub spec fn everything_fits(db: State) -> Bool {
  every id: Text { not is_overfull(db, id) }
}

pub spec fn is_overfull(db: State, id: Text) -> Bool {
  count = db.parcels.rows_with(it => it.cubby, id).size()
  if db.cubbies.row(id) is some(cubby) { count > cubby.capacity } else { count > 0 }
}

// No two waiting parcels in any cubby belong to namesakes.
pub spec fn namesakes_are_apart(db: State) -> Bool {
  every one_id: Text {
    every other_id: Text {
      if db.parcels.row(one_id) is some(one)
          and db.parcels.row(other_id) is some(other)
          and one.occupied_cubby() is some(cubby_id)
          and other.occupied_cubby() == cubby_id {
        not are_namesakes(db, one.owner_id, other.owner_id)
      }
    }
  }
}

// Don't ask this about a parcel that has left, since its cubby may be gone.
pub fn label_of(db: State, cubby_id: Str) -> Text {
  db.cubbies.get(cubby_id)?.label else panic("a cubby that's in use is never removed")
}
