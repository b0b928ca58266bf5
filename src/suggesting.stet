// Choosing a cubby for a resident's next parcel.
import extra/text_order
import ./shelving
import ./state { State }
import ./surnames

// How well a cubby suits a resident, from best to worst.
pub type Fit =
  | together  // It already has a parcel of theirs.
  | empty
  | shared      // It has only other people's parcels.
  | look_alike  // One of those is for a surname that could be mistaken for theirs.
  | full
  | namesake  // It has a parcel for another resident with their surname.

pub fn fit(db: State, cubby_id: Str, resident_id: Str) -> Fit {
  claim (result is not (:full | :namesake)) == will_do(db, cubby_id, resident_id)
  claim if has_same_spelling(db, cubby_id, resident_id) { result is :namesake }

  if shelving.has_namesake(db, cubby_id, resident_id) { return :namesake }
  if shelving.room_in(db, cubby_id) <= 0 { return :full }
  if shelving.has_parcel_for(db, cubby_id, resident_id) { return :together }

  others = shelving.parcels_in(db, cubby_id)
  if others.is_empty() { return :empty }
  if others.any(parcel => look_alike(db, parcel.owner_id, resident_id)) {
    :look_alike
  } else {
    :shared
  }
}

// How well each cubby suits them, by its id.
pub fn fits(db: State, resident_id: Str) -> Map<Text, Fit> {
  claim offers_just_what_will_do(db, resident_id, result)

  ids = db.cubbies.all().keys()
  var found = Map<Text, Fit>()
  for done, id in ids {
    invariant every other: Text {
      is_offered(found, other) == (ids[..done].has(other) and will_do(db, other, resident_id))
    }

    found[id] = fit(db, id, resident_id)
  }

  found
}

pub fn look_alike(db: State, one_id: Str, other_id: Str) -> Bool {
  db.residents.get(one_id) is some(one)
    and db.residents.get(other_id) is some(other)
    and surnames.look_alike(one.surname, other.surname)
}

// Returns the id of the cubby that fits best. Of those that fit equally well, it takes the one with
// the fewest parcels, and then the first along the wall.
pub fn suggest(db: State, resident_id: Str) -> Text? {
  claim if result is some(id) { will_do(db, id, resident_id) }
  claim if result is none {
    every id: Text { not will_do(db, id, resident_id) }
  }

  claim every id: Text {
    if will_do(db, id, resident_id) and shelving.has_parcel_for(db, id, resident_id) {
      result is some(chosen) and shelving.has_parcel_for(db, chosen, resident_id)
    }
  }

  claim if result is some(id) { not has_same_spelling(db, id, resident_id) }

  allowed =
    db.cubbies.all().keys().filter(id => fit(db, id, resident_id) is not (:full | :namesake))
  theirs = allowed.filter(id => shelving.has_parcel_for(db, id, resident_id))
  candidates = if theirs.is_empty() { allowed } else { theirs }
  candidates.min_by(id => preference(db, id, resident_id))
}

fn preference(db: State, cubby_id: Str, resident_id: Str) -> (Int, Int, Text) {
  (
    Int(fit(db, cubby_id, resident_id)),
    db.parcels.count_by(it => it.cubby, cubby_id),
    text_order.sort_key(shelving.label_of(db, cubby_id)),
  )
}

// What the brief asks of a suggested cubby.
pub spec fn will_do(db: State, cubby_id: Str, resident_id: Str) -> Bool {
  db.cubbies.row(cubby_id) is some(cubby)
    and db.parcels.count_by(it => it.cubby, cubby_id) < cubby.capacity
    and not shelving.has_namesake(db, cubby_id, resident_id)
}

// The suggestion will do, and there's one if any cubby will. It has the resident's parcels if any
// such cubby does.
pub spec fn is_as_briefed(db: State, resident_id: Str, suggested_id: Text?) -> Bool {
  chosen = suggested_id else return every id: Text { not will_do(db, id, resident_id) }
  will_do(db, chosen, resident_id) and every id: Text {
    if will_do(db, id, resident_id) and shelving.has_parcel_for(db, id, resident_id) {
      shelving.has_parcel_for(db, chosen, resident_id)
    }
  }
}

// The harm, in words that share no helper or index with the code: the cubby has a parcel for
// someone else whose surname is spelled the same.
pub spec fn has_same_spelling(db: State, cubby_id: Str, resident_id: Str) -> Bool {
  any id: Text {
    db.parcels.row(id) is some(parcel)
      and parcel.departure is none
      and parcel.cubby_id == cubby_id
      and parcel.owner_id != resident_id
      and db.residents.row(parcel.owner_id) is some(other)
      and db.residents.row(resident_id)?.surname == other.surname
  }
}

pub spec fn offers_just_what_will_do(
  db: State,
  resident_id: Str,
  by_cubby: Map<Text, Fit>,
) -> Bool {
  every id: Text { is_offered(by_cubby, id) == will_do(db, id, resident_id) }
}

spec fn is_offered(by_cubby: Map<Text, Fit>, cubby_id: Str) -> Bool {
  by_cubby.get(cubby_id) is not (none | some(:full | :namesake))
}
