// What a resident sees of the package room, and naming a neighbor to collect for them.
import time { Date }
import server/backend { Now, Tx, User }
import ../share/descriptions { Description }
import ../share/name_tags { NameTag }
import ./access { Viewer }
import ./history { Exit }
import ./residents { name_tag }
import ./days { Days }
import ./rows { Parcel, Setting }
import ./state { State }
import ./parcel_mail
import ./parcel_neighbor { ParcelNeighbor }

pub data OwnParcel {
  key id: Text,
  description: Description,
  arrived_at: Moment,
  neighbor: ParcelNeighbor?,
  follows_standing: Bool,
}

// Someone else's parcel, which this resident may collect now.
pub data Errand { key id: Text, owner: NameTag, arrived_at: Moment }

pub data EarlierParcel { key id: Text, description: Description, exit: Exit }

// A choice of a standing neighbor, as one of its two residents sees it. `other` is the other one.
pub data Arrangement { other: NameTag, first_day: Date?, last_day: Date? }

pub data Overview {
  me: NameTag,
  standing: Arrangement?,
  chosen_by: List<Arrangement>,
  waiting: List<OwnParcel>,
  errands: List<Errand>,
  earlier: List<EarlierParcel>,
}

// This is none for someone who isn't in the directory.
export query overview(user: User, db: State, now: Now) -> Overview? {
  claim succeeds and result?.me.id == db.resident_id_of(user.id)
  claim if succeeds and result is some(seen) {
    every id: Text {
      seen.waiting.any(it => it.id == id) == is_waiting_for(db, id, seen.me.id)
    }
  }

  claim if succeeds and result is some(seen) {
    every id: Text {
      seen.errands.any(it => it.id == id) == access.is_errand_for(db, id, seen.me.id, now)
    }
  }

  claim if succeeds and result is some(seen) {
    every it in seen.earlier { access.was_for(db, it.id, seen.me.id) }
  }

  // The only days that they're sent are of their own choice, or of one that chooses them.
  claim if succeeds and result is some(seen) {
    if seen.standing is some(it) { is_chosen(db, seen.me.id, it.other.id, it, now) }
  }

  claim if succeeds and result is some(seen) {
    every it in seen.chosen_by { is_chosen(db, it.other.id, seen.me.id, it, now) }
  }

  claim if succeeds and result is some(seen) {
    every it in seen.waiting { has_only_days_of(db, seen.me.id, it) }
  }

  viewer = try access.find_viewer(db, user)
  Overview {
    me: name_tag(db, viewer.id),
    standing: access.own_choice(db, viewer, now)
      .map(choice => arrangement(db, choice.neighbor_id, choice.days)),
    chosen_by: access.choices_of(db, viewer, now)
      .map(((owner_id, choice)) => arrangement(db, owner_id, choice.days)),
    waiting: access.own_waiting(db, viewer)
      .map(((id, parcel)) => shown(db, viewer, now, id, parcel)),
    errands: access.errands(db, viewer, now).map(((id, parcel)) => Errand {
      id,
      owner: name_tag(db, parcel.owner_id),
      arrived_at: parcel.arrived_at,
    }),
    earlier: access.own_departed(db, viewer).map(((id, parcel)) => EarlierParcel {
      id,
      description: describe(db, viewer, id),
      exit: history.exit_of(db, parcel),
    }),
  }
}

fn arrangement(db: State, other_id: Str, chosen: Days) -> Arrangement {
  Arrangement { other: name_tag(db, other_id), first_day: chosen.first, last_day: chosen.last }
}

fn shown(db: State, viewer: Viewer, now: Moment, id: Str, parcel: Parcel) -> OwnParcel {
  claim result.id == id and has_only_days_of(db, parcel.owner_id, result)

  OwnParcel {
    id,
    description: describe(db, viewer, id),
    arrived_at: parcel.arrived_at,
    neighbor: parcel_neighbor.shown(db, parcel, now),
    follows_standing: parcel.setting() is :follows_standing,
  }
}

fn describe(db: State, viewer: Viewer, id: Str) -> Description {
  label = access.own_label(db, viewer, id) else panic("a label belongs to its parcel's owner")
  label.description()
}

export query neighbors(user: User, db: State) -> List<NameTag> {
  claim succeeds == (db.resident_id_of(user.id) is not none)

  residents.name_tags(access.neighbors(db, access.viewer(db, user)))
}

// The neighbor takes the place of any who was named before.
export mutation name_neighbor(
  user: User,
  edit db: State,
  edit tx: Tx,
  parcel_ids: List<Text>,
  neighbor_id: Text,
) {
  claim succeeds
    == ((old db).resident_id_of(user.id) is some(me)
      and neighbor_id != me
      and (old db).residents.row(neighbor_id)?.has_moved_out == false
      and every id in parcel_ids { is_waiting_for(old db, id, me) })
  claim if succeeds { are_set(old db, db, parcel_ids, :named(neighbor_id)) }

  viewer = access.viewer(db, user)
  access.check_is_neighbor(db, viewer, neighbor_id)

  spec before = db
  for done, id in parcel_ids {
    invariant are_set(before, db, parcel_ids[..done], :named(neighbor_id))

    switch(edit db, edit tx, viewer, id, :named(neighbor_id))
  }
}

// Puts the parcel on "Only me", whichever neighbor it had.
export mutation withdraw_neighbor(user: User, edit db: State, edit tx: Tx, id: Text) {
  claim succeeds
    == ((old db).resident_id_of(user.id) is some(me) and is_waiting_for(old db, id, me))
  claim if succeeds { are_set(old db, db, [id], :only_me) }

  switch(edit db, edit tx, access.viewer(db, user), id, :only_me)
}

export mutation follow_standing(user: User, edit db: State, edit tx: Tx, id: Text) {
  claim succeeds
    == ((old db).resident_id_of(user.id) is some(me) and is_waiting_for(old db, id, me))
  claim if succeeds { are_set(old db, db, [id], :follows_standing) }

  switch(edit db, edit tx, access.viewer(db, user), id, :follows_standing)
}

fn switch(edit db: State, edit tx: Tx, viewer: Viewer, id: Str, setting: Setting) {
  parcel = access.own_waiting_parcel(db, viewer, id)
  switched = parcel.set_to(setting)
  db.parcels.put(id, switched)
  parcel_mail.tell_of_switch(edit tx, db, parcel, switched)
}

// These parcels now have this setting. No parcel differs in any other way.
spec fn are_set(before: State, after: State, ids: [Text], setting: Setting) -> Bool {
  every id: Text {
    if ids.has(id) {
      before.parcels.row(id) is some(was)
        and after.parcels.row(id) is some(now)
        and now.setting() == setting
        and now == Parcel { ..was, neighbor_id: now.neighbor_id, is_owner_only: now.is_owner_only }
    } else {
      identical(after.parcels.row(id), before.parcels.row(id))
    }
  }
}

spec fn is_waiting_for(db: State, parcel_id: Str, owner_id: Str) -> Bool {
  db.parcels.row(parcel_id) is some(parcel)
    and parcel.departure is none
    and parcel.owner_id == owner_id
}

// The owner has chosen this neighbor for the days that are shown, and that hasn't ended.
spec fn is_chosen(
  db: State,
  owner_id: Str,
  neighbor_id: Str,
  seen: Arrangement,
  now: Moment,
) -> Bool {
  db.choices.row(owner_id) is some(choice)
    and choice.neighbor_id == neighbor_id
    and choice.days.first == seen.first_day
    and choice.days.last == seen.last_day
    and (choice.days.ends_at is not some(end) or now < end)
}

spec fn has_only_days_of(db: State, owner_id: Str, seen: OwnParcel) -> Bool {
  seen.neighbor?.last_day is not some(day) or db.choices.row(owner_id)?.days.last == day
}
