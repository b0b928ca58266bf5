// How a parcel may change, for `State.rules`. `was` is none for a parcel that's being added, and
// `now` is none for one that's being removed. `by` is the resident who is making the change, if
// any.
import ./rows { Parcel }
import ./state { State }

pub fn keeps_owner(was: Parcel?, now: Parcel?) -> Bool {
  was is none or was?.owner_id == now?.owner_id
}

// It's the neighbor in `was` who counts, since that's who is named at the moment of the release.
pub fn is_in_right_hands(was: Parcel?, now: Parcel?) -> Bool {
  some(:released(collector_id)) = now?.departure?.outcome else return true
  was is some(parcel) and (parcel.owner_id == collector_id or parcel.neighbor_id == collector_id)
}

pub fn is_named_by_owner(was: Parcel?, now: Parcel?, by: Text?) -> Bool {
  parcel = now else return true
  parcel.neighbor_id is none or parcel.neighbor_id == was?.neighbor_id or by == parcel.owner_id
}

pub fn only_changes_own_neighbor(was: Parcel?, now: Parcel?, by: Text?) -> Bool {
  was is some(parcel)
    and by == parcel.owner_id
    and now == Parcel { ..parcel, neighbor_id: now?.neighbor_id }
}

// A loop that names or withdraws neighbors states this, so that a proof knows that nothing moved.
pub spec fn only_neighbors_differ(before: State, after: State) -> Bool {
  every id: Text {
    if after.parcels.row(id) is some(now) {
      before.parcels.row(id) is some(was)
        and identical(now, Parcel { ..was, neighbor_id: now.neighbor_id })
    } else {
      before.parcels.row(id) is none
    }
  }
}
