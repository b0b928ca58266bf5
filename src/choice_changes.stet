// How a resident's choice of a standing neighbor may change, for `State.rules`. `was` is none if
// they had made none, and `now` is none if it's being ended. `by` is the resident who is making the
// change, if any.
import server/members { Members }
import server/saved_state { Tx }
import ./access
import ./days { Days }
import ./parcel_changes
import ./rows { Choice, Parcel }
import ./state { State }

pub fn is_made_by_owner(owner_id: Str, was: Choice?, now: Choice?, by: Text?, tx: Tx) -> Bool {
  choice = now else return true
  by == owner_id
    or (was is some(earlier)
      and earlier.neighbor_id == choice.neighbor_id
      and (earlier.days == choice.days or is_change_of_zone(earlier.days, choice.days, tx)))
}

// The server does this as it starts, so there's no caller. It can't bring back days that are over.
fn is_change_of_zone(was: Days, now: Days, tx: Tx) -> Bool {
  tx.user_id == ""
    and was.first == now.first
    and was.last == now.last
    and not was.have_ended(tx.now)
}

pub fn is_ended_with_cause(
  owner_id: Str,
  was: Choice?,
  now: Choice?,
  by: Text?,
  before: State,
  after: State,
  members: Members,
) -> Bool {
  choice = was else return true
  now is not none
    or by == owner_id
    or after.residents.get(owner_id)?.has_moved_out == true
    or parcel_changes.has_cause_to_withdraw(owner_id, choice.neighbor_id, before, after, members)
}

// The harm that the rules are there to prevent. If a change that they allow isn't the owner's, then
// whoever may collect the parcel after it, at any time, could have without it. A new parcel goes by
// the choice that its owner had already made.
pub proof fn only_the_owner_adds_a_collector(
  before: State,
  after: State,
  tx: Tx,
  by: Text?,
  was: Parcel?,
  parcel: Parcel,
  collector_id: Text,
  at: Moment,
) {
  require tx.user_id != "" and by != parcel.owner_id
  require parcel_changes.keeps_owner(was, parcel)
  require parcel_changes.is_switched_by_owner(was, parcel, by)
  require is_made_by_owner(
    parcel.owner_id,
    before.choices.row(parcel.owner_id),
    after.choices.row(parcel.owner_id),
    by,
    tx,
  )
  claim if access.is_neighbor_for(after, collector_id, parcel, at) {
    access.is_neighbor_for(before, collector_id, was else parcel, at)
      and (was is not none or parcel.neighbor_id is none)
  }
}
