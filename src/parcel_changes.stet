// How a parcel may change, for `State.rules`. `was` is none for a parcel that's being added, and
// `now` is none for one that's being removed. `by` is the resident who is making the change, if
// any.
import server/members { Members }
import ./rows { Parcel }
import ./state { State }

pub fn keeps_owner(was: Parcel?, now: Parcel?) -> Bool {
  was is none or was?.owner_id == now?.owner_id
}

// An entry is only marked as corrected if the same change adds the one that takes its place.
pub fn is_corrected_whole(was: Parcel?, now: Parcel?, before: State, after: State) -> Bool {
  some(:corrected(new_id)) = now?.departure?.outcome else return true
  wrong = was else return false
  not before.parcels.has(new_id)
    and after.parcels.get(new_id) is some(right)
    and right.is_waiting()
    and right.owner_id != wrong.owner_id
    and right.cubby_id == wrong.cubby_id
    and right.arrived_at == wrong.arrived_at
}

// It's `was` and `before` that count, since they say who may collect at the moment of the release.
pub fn is_in_right_hands(was: Parcel?, now: Parcel?, before: State, at: Moment) -> Bool {
  some(:released(collector_id)) = now?.departure?.outcome else return true
  parcel = was else return false
  parcel.owner_id == collector_id or match parcel.setting() {
    :named(neighbor_id) => neighbor_id == collector_id
    :follows_standing => before.choices.get(parcel.owner_id) is some(choice)
      and choice.neighbor_id == collector_id
      and choice.days.include(at)
    :only_me => false
  }
}

pub fn is_named_by_owner(was: Parcel?, now: Parcel?, by: Text?) -> Bool {
  parcel = now else return true
  parcel.neighbor_id is none or parcel.neighbor_id == was?.neighbor_id or by == parcel.owner_id
}

// Otherwise the desk could open a parcel to the standing neighbor, or close one that follows them.
pub fn is_switched_by_owner(was: Parcel?, now: Parcel?, by: Text?) -> Bool {
  parcel = now else return true
  earlier = was else return parcel.setting() is :follows_standing
  by == parcel.owner_id
    or parcel.setting() == earlier.setting()
    or (earlier.setting() is :named(_) and parcel.setting() is :only_me)
}

pub fn is_withdrawn_with_cause(
  was: Parcel?,
  now: Parcel?,
  by: Text?,
  before: State,
  after: State,
  members: Members,
) -> Bool {
  parcel = was else return true
  neighbor_id = parcel.neighbor_id else return true
  now?.neighbor_id == neighbor_id
    or by == parcel.owner_id
    or has_cause_to_withdraw(parcel.owner_id, neighbor_id, before, after, members)
}

// The desk can only withdraw a neighbor by changing the owner's address, disabling the owner's
// account, or moving the neighbor out.
pub fn has_cause_to_withdraw(
  owner_id: Str,
  neighbor_id: Str,
  before: State,
  after: State,
  members: Members,
) -> Bool {
  before.residents.get(owner_id)?.email != after.residents.get(owner_id)?.email
    or after.residents.get(neighbor_id)?.has_moved_out == true
    or has_disabled_account(before, members, owner_id)
}

fn has_disabled_account(db: State, members: Members, resident_id: Str) -> Bool {
  address = db.residents.get(resident_id)?.email else return false
  account_ids = db.accounts.all_with_key(it => it.email, "{address}").keys()
  account_ids.any(id => members.get(id)?.disabled == true)
}

pub fn only_changes_own_setting(was: Parcel?, now: Parcel?, by: Text?) -> Bool {
  (some(earlier), some(later)) = (was, now) else return false
  by == earlier.owner_id
    and later
      == Parcel { ..earlier, neighbor_id: later.neighbor_id, is_owner_only: later.is_owner_only }
}
