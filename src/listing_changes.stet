// How a resident's listing may change, for `State.rules`. `was` is none for one that's being added.
import unicode
import ./rows { Resident }
import ./state { State }

// Parcels go with the listing, so two of the three things that say who it is have to stay.
pub fn is_same_person(was: Resident?, now: Resident?) -> Bool {
  (some(earlier), some(later)) = (was, now) else return true
  same_given_name = earlier.given_name == later.given_name
  same_surname = earlier.surname == later.surname
  same_address = earlier.email == later.email
  (same_given_name and same_surname) or (same_address and (same_given_name or same_surname))
}

// A pair that an older release saved can stay, so this asks only about a listing that has become
// current, or has a new name or unit.
pub fn makes_no_new_pair(after: State, id: Str, was: Resident?, now: Resident?) -> Bool {
  later = now else return true
  later.has_moved_out
    or (was is some(earlier)
      and not earlier.has_moved_out
      and earlier.identity() == later.identity())
    or double_of(after, id, later) is none
}

// Returns the id of another current resident who has this one's name and unit, if there is one.
pub fn double_of(db: State, id: Str, resident: Resident) -> Text? {
  // The rules and the exports both call this, so only these claims would notice a mistake in it.
  claim if result is some(other_id) { other_id != id and is_listed_as(db, other_id, resident) }
  claim if result is none {
    every other_id: Text { other_id == id or not is_listed_as(db, other_id, resident) }
  }

  ids = db.residents.all_with_key(it => it.identity, resident.identity()).keys()
  copy try ids.first_where(other_id => other_id != id)
}

pub spec fn is_listed_as(db: State, id: Str, resident: Resident) -> Bool {
  db.residents.row(id) is some(listed)
    and not listed.has_moved_out
    and unicode.name_key(listed.given_name) == unicode.name_key(resident.given_name)
    and unicode.name_key(listed.surname) == unicode.name_key(resident.surname)
    and unicode.name_key(listed.unit) == unicode.name_key(resident.unit)
}
