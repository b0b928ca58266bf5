// Who may see and do what. Exports get residents and parcels from these functions, and don't test
// the user themselves. Only the server can make a `Staff`, so a function that takes one is only for
// the desk.
import calls
import server/backend { Staff, User }
import server/private_rows { Private }
import ./roles { Role }
import ./rows { Choice, Label, Parcel, Resident }
import ./state { State }

// ## The desk

pub fn resident(db: State, _: Staff, id: Str) -> Resident {
  db.residents.get(id) else fail calls.not_found("That resident isn't in the directory.")
}

pub fn residents(db: State, _: Staff) -> List<(Text, Resident)> { db.residents.all().to_list() }

pub fn current_residents(db: State, staff: Staff) -> List<(Text, Resident)> {
  residents(db, staff).filter(((_, it)) => not it.has_moved_out)
}

pub fn waiting(db: State, _: Staff) -> List<(Text, Parcel)> {
  db.parcels.all_by(it => it.owner).to_list()
}

// Gives the latest first.
pub fn departed_ids(db: State, _: Staff) -> List<Text> {
  db.parcels.all_by(it => it.departed).reversed().keys()
}

pub fn any_parcel(db: State, _: Staff, id: Str) -> Parcel {
  db.parcels.get(id) else fail calls.not_found(no_such_parcel)
}

pub fn waiting_parcel(db: State, staff: Staff, id: Str) -> Parcel {
  parcel = any_parcel(db, staff, id)
  check_is_waiting(db, parcel)
  parcel
}

// What the brief says that a resident may take from the desk.
pub spec fn may_collect(db: State, collector_id: Str, parcel_id: Str, now: Moment) -> Bool {
  db.parcels.row(parcel_id) is some(saved)
    and saved.departure is none
    and (saved.owner_id == collector_id or is_neighbor_for(db, collector_id, saved, now))
}

// They're named for it, or else it follows the standing neighbor, who is them on a chosen day.
pub spec fn is_neighbor_for(db: State, resident_id: Str, parcel: Parcel, now: Moment) -> Bool {
  parcel.neighbor_id == resident_id
    or (parcel.neighbor_id is none
      and not parcel.is_owner_only
      and db.choices.row(parcel.owner_id) is some(choice)
      and choice.neighbor_id == resident_id
      and (choice.days.starts_at is not some(start) or start <= now)
      and (choice.days.ends_at is not some(end) or now < end))
}

// A resident's own waiting parcels, and those that they may collect for their neighbors now.
pub fn collectable(db: State, _: Staff, collector_id: Str, now: Moment) -> List<(Text, Parcel)> {
  claim every it in result {
    may_collect(db, collector_id, it.0, now) and db.parcels.row(it.0) == it.1
  }

  claim every id: Text {
    if may_collect(db, collector_id, id, now) {
      any it in result { it.0 == id }
    }
  }

  collector = Viewer { id: collector_id }
  own_waiting(db, collector) + errands(db, collector, now)
}

pub fn parcel_to_release(
  db: State,
  staff: Staff,
  id: Str,
  collector_id: Str,
  now: Moment,
) -> Parcel {
  // The rules would all hold if every pickup were refused, so this says exactly when one isn't.
  claim succeeds == may_collect(db, collector_id, id, now)

  parcel = any_parcel(db, staff, id)
  aside = label(db, staff, id).description().aside()
  check_is_waiting(db, parcel, aside: aside)
  if parcel.owner_id == collector_id or db.neighbor_for(parcel, now) == collector_id {
    return parcel
  }

  (collector, owner) =
    (resident(db, staff, collector_id).name(), db.resident(parcel.owner_id).name())
  fail calls.invalid(
    "Nothing was handed over. {collector} isn't named to collect that parcel{aside} for {owner}."
  )
}

// The desk may read every label.
pub fn label(db: State, _: Staff, parcel_id: Str) -> Label {
  claim db.labels.row(parcel_id) is some(saved) and saved == Private(saved.owner, result)

  stored = db.labels.get(parcel_id) else panic("a label is saved with each parcel")
  copy (stored.read(private_rows.read_as(stored.owner)) else never)
}

pub fn may_load_sample(staff: Staff) -> Bool { staff.role >= Role.admin.rank() }

// ## A resident

// A caller who lives in the building. Only this file can make one, so an export can't skip the
// check or ask as someone else. `id` is the resident's, and not their account's.
pub check Viewer { pub readonly id: Text }

pub fn find_viewer(db: State, user: User) -> Viewer? {
  Viewer { id: try db.resident_id_of(user.id) }
}

pub fn viewer(db: State, user: User) -> Viewer {
  find_viewer(db, user)
    else fail calls.forbidden("Only someone in the directory of residents can do that.")
}

pub fn neighbors(db: State, me: Viewer) -> List<(Text, Resident)> {
  db.residents.all().to_list().filter(((id, it)) => id != me.id and not it.has_moved_out)
}

pub fn check_is_neighbor(db: State, me: Viewer, id: Str) {
  if id == me.id or db.residents.get(id)?.has_moved_out != false {
    fail calls.invalid("Choose someone else who lives in the building.")
  }
}

// Their choice of a standing neighbor, unless it has ended.
pub fn own_choice(db: State, me: Viewer, now: Moment) -> Choice? {
  choice = try db.choices.get(me.id)
  if choice.days.have_ended(now) { none } else { choice }
}

// The choices that make them a standing neighbor and haven't ended, each with its owner's id.
pub fn choices_of(db: State, me: Viewer, now: Moment) -> List<(Text, Choice)> {
  claim every it in result {
    db.choices.row(it.0) == it.1 and it.1.neighbor_id == me.id and not it.1.days.have_ended(now)
  }

  claim every id: Text {
    if db.choices.row(id) is some(choice)
        and choice.neighbor_id == me.id
        and not choice.days.have_ended(now) {
      result.has((id, choice))
    }
  }

  choices = db.choices.all_with_key(it => it.neighbor, me.id).to_list()
  choices.filter(((_, choice)) => not choice.days.have_ended(now))
}

pub fn own_waiting(db: State, me: Viewer) -> List<(Text, Parcel)> {
  db.parcels.all_with_key(it => it.owner, me.id).to_list()
}

// The last 20 of their parcels to have left, latest first.
pub fn own_departed(db: State, me: Viewer) -> List<(Text, Parcel)> {
  claim if succeeds {
    every it in result { was_for(db, it.0, me.id) }
  }

  db.parcels.all_by(it => it.departed_by_owner).under(me.id).reversed().limit(20).to_list()
}

pub spec fn was_for(db: State, parcel_id: Str, owner_id: Str) -> Bool {
  db.parcels.row(parcel_id) is some(parcel)
    and parcel.departure?.outcome is some(:released(_) | :sent_back)
    and parcel.owner_id == owner_id
}

// The parcels that they may collect now for others, as a named neighbor or a standing one.
pub fn errands(db: State, me: Viewer, now: Moment) -> List<(Text, Parcel)> {
  claim every it in result {
    db.parcels.row(it.0) == it.1 and is_errand_for(db, it.0, me.id, now)
  }

  claim every id: Text {
    if is_errand_for(db, id, me.id, now) {
      any it in result { it.0 == id }
    }
  }

  var found = db.parcels.all_with_key(it => it.neighbor, me.id).to_list()
  choices = choices_of(db, me, now)
  for done, (owner_id, choice) in choices {
    invariant every it in found {
      db.parcels.row(it.0) == it.1 and is_errand_for(db, it.0, me.id, now)
    }

    invariant every id: Text {
      if is_errand_for(db, id, me.id, now)
          and db.parcels.row(id) is some(parcel)
          and (parcel.neighbor_id == me.id or choices[..done].any(it => it.0 == parcel.owner_id)) {
        found.has((id, parcel))
      }
    }

    if choice.days.have_begun(now) { found.append(following(db, owner_id)) }
  }

  found
}

pub spec fn is_errand_for(db: State, parcel_id: Str, neighbor_id: Str, now: Moment) -> Bool {
  db.parcels.row(parcel_id) is some(parcel)
    and parcel.departure is none
    and is_neighbor_for(db, neighbor_id, parcel, now)
}

fn following(db: State, owner_id: Str) -> List<(Text, Parcel)> {
  claim every it in result {
    db.parcels.row(it.0) == it.1 and is_following(it.1, owner_id)
  }

  claim every id: Text {
    if db.parcels.row(id) is some(parcel) and is_following(parcel, owner_id) {
      result.has((id, parcel))
    }
  }

  waiting = db.parcels.all_with_key(it => it.owner, owner_id).to_list()
  waiting.filter(((_, parcel)) => parcel.setting() is :follows_standing)
}

spec fn is_following(parcel: Parcel, owner_id: Str) -> Bool {
  parcel.departure is none and parcel.owner_id == owner_id and parcel.setting() is :follows_standing
}

// Someone else's parcel gets the same answer as one that doesn't exist, even if it was once logged
// for them.
pub fn own_waiting_parcel(db: State, me: Viewer, id: Str) -> Parcel {
  parcel = db.parcels.get(id) else fail calls.not_found(no_such_parcel)
  if parcel.owner_id != me.id or parcel.departure?.outcome is some(:corrected(_)) {
    fail calls.not_found(no_such_parcel)
  }

  check_is_waiting(db, parcel)
  parcel
}

// Returns none if the parcel is someone else's.
pub fn own_label(db: State, me: Viewer, id: Str) -> Label? {
  claim (result is not none) == (db.labels.row(id)?.owner == me.id)

  stored = try db.labels.get(id)
  copy try stored.read(private_rows.read_as(me.id))
}

// ## Both

const no_such_parcel = "That parcel can't be found."

// `aside` says which parcel, for a call that's about several.
fn check_is_waiting(db: State, parcel: Parcel, aside: Str = "") {
  departure = parcel.departure else return
  fail calls.invalid(match departure.outcome {
    :released(id) => "{db.resident(id).name()} has already collected that parcel{aside}."
    :sent_back => "That parcel{aside} has been sent back."
    :logged_by_mistake => "That parcel{aside} was logged by mistake, and has been struck out."
    :corrected(_) => "That parcel{aside} has already been corrected to another resident. Look for it again on the desk's list."
  })
}
