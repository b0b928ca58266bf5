// How a resident's listing may change, for `State.rules`. `was` is none for one that's being added.
import ./rows { Resident }

// Parcels go with the listing, so two of the three things that say who it is have to stay.
pub fn is_same_person(was: Resident?, now: Resident?) -> Bool {
  (some(earlier), some(later)) = (was, now) else return true
  same_given_name = earlier.given_name == later.given_name
  same_surname = earlier.surname == later.surname
  same_address = earlier.email == later.email
  (same_given_name and same_surname) or (same_address and (same_given_name or same_surname))
}
