// The directory of who lives in the building, which the desk keeps. A resident needs no account.
import calls { Edit }
import email { Email }
import fields
import extra/text_order
import server/backend { Staff, Tx }
import server/members { Members }
import ../share/name_tags { NameTag }
import ./access
import ./listing_changes
import ./removal_mail
import ./resident_list
import ./rows { GivenName, Parcel, Resident, Surname, Unit }
import ./shelving
import ./state { database, State }

pub data Details { given_name: GivenName, surname: Surname, unit: Unit, email: Email? = none }

pub type Status = has_account | invited | disabled | no_account | moved_out

pub data Listing { key id: Text, name: Text, details: Details, status: Status }

pub Details is fields.Fields
pub Listing is fields.Fields

fn Details.new(resident: Resident) -> Details {
  Resident { given_name, surname, unit, email: address, .. } = resident
  Details { given_name, surname, unit, email: address }
}

fn Details.to_resident(self) -> Resident {
  Resident { given_name: @given_name, surname: @surname, unit: @unit, email: @email }
}

pub fn name_tag(db: State, id: Str) -> NameTag {
  resident = db.resident(id)
  NameTag { id, name: resident.name(), unit: resident.unit }
}

pub fn name_tags(residents: [(Text, Resident)]) -> List<NameTag> {
  var tags = residents.map(((id, it)) => NameTag { id, name: it.name(), unit: it.unit })
  text_order.sort_by(edit tags, tag => tag.name)
  tags
}

export query names(staff: Staff, db: State) -> List<NameTag> {
  name_tags(access.current_residents(db, staff))
}

// Gives everyone in the order of their surnames.
export query list(staff: Staff) -> List<Listing> {
  (db, members) = (database.state(), database.members())
  var listings = access.residents(db, staff).map(((id, resident)) => Listing {
    id,
    name: resident.name(),
    details: Details(resident),
    status: status_of(db, members, resident),
  })

  text_order.sort_by(edit listings, it => "{it.details.surname} {it.details.given_name}")
  listings
}

fn status_of(db: State, members: Members, resident: Resident) -> Status {
  if resident.has_moved_out { return :moved_out }
  address = resident.email else return :no_account
  account_ids = db.accounts.all_with_key(it => it.email, "{address}").keys()
  [member, ..] = account_ids.filter_map(id => members.get(id)) else return :no_account
  if member.disabled { :disabled } else if member.invited { :invited } else { :has_account }
}

export mutation add(_: Staff, edit db: State, edit tx: Tx, details: Details) -> Text {
  id = tx.new_id()
  insert(edit db, id, details.to_resident())
  id
}

// Returns how many were added. It skips anyone whose name and unit are listed already, so that a
// list can be pasted again once it has grown.
export mutation add_list(staff: Staff, edit db: State, edit tx: Tx, text: Text) -> Int {
  var listed = Set.of(access.residents(db, staff).map(((_, it)) => it.identity()))
  count_before = listed.size
  spec before = db
  for details in resident_list.parse(text) {
    invariant only_adds_newcomers(before, db)

    resident = details.to_resident()
    if listed.add(resident.identity()) { insert(edit db, tx.new_id(), resident) }
  }

  listed.size - count_before
}

// Every earlier listing is as it was, and each new one is current and has no double.
pub spec fn only_adds_newcomers(before: State, after: State) -> Bool {
  every id: Text {
    if before.residents.row(id) is not none {
      identical(after.residents.row(id), before.residents.row(id))
    } else if after.residents.row(id) is some(added) {
      not added.has_moved_out and every other_id: Text {
        other_id == id or not listing_changes.is_listed_as(after, other_id, added)
      }
    }
  }
}

pub fn insert(edit db: State, id: Str, resident: Resident) {
  check_is_no_repeat(db, id, resident)
  db.residents.insert(id, resident)
}

export mutation update(
  staff: Staff,
  edit db: State,
  edit tx: Tx,
  id: Text,
  change: Edit<Details>,
) -> Details {
  saved = access.resident(db, staff, id)
  details = change.over(Details(saved))
  check_is_one_correction(saved, details)
  Details { given_name, surname, unit, email: address } = details
  edited = Resident { ..saved, given_name, surname, unit, email: address }
  check_is_no_repeat(db, id, edited)

  // The old address may have been a stranger's, so whoever was named from it can't be trusted.
  if details.email != saved.email {
    withdraw_named_and_standing(edit db, id)
    if saved.email is some(removed) { removal_mail.tell(edit tx, removed) }
  }

  db.residents.put(id, edited)
  if shelving.cubby_shared_with_namesake(db, id) is some(cubby_id) {
    label = shelving.label_of(db, cubby_id)
    fail calls.invalid(
      "They share {label} with someone who has that surname. Move their parcels first."
    )
  }

  details
}

// They stay in the directory for the history's sake, but get no parcels and collect none.
export mutation move_out(staff: Staff, edit db: State, id: Text) {
  saved = access.resident(db, staff, id)
  if db.parcels.count_by(it => it.owner, id) > 0 {
    fail calls.invalid("Hand over or send back what's waiting for {saved.name()} first.")
  }

  withdraw_named(edit db, db.parcels.all_with_key(it => it.neighbor, id).keys())
  end_choices_with(edit db, id)
  db.residents.put(id, Resident { ..saved, has_moved_out: true })
}

export mutation move_back_in(staff: Staff, edit db: State, id: Text) {
  returned = Resident { ..access.resident(db, staff, id), has_moved_out: false }
  check_is_no_repeat(db, id, returned)
  db.residents.put(id, returned)
}

fn end_choices_with(edit db: State, resident_id: Str) {
  db.choices.remove(resident_id)
  owner_ids = db.choices.all_with_key(it => it.neighbor, resident_id).keys()
  spec before = db
  for done, owner_id in owner_ids {
    invariant every id: Text {
      if owner_ids[..done].has(id) {
        db.choices.row(id) is none
      } else {
        identical(db.choices.row(id), before.choices.row(id))
      }
    }

    db.choices.remove(owner_id)
  }
}

pub fn withdraw_named_and_standing(edit db: State, owner_id: Str) {
  db.choices.remove(owner_id)
  withdraw_named(edit db, db.parcels.all_with_key(it => it.owner, owner_id).keys())
}

fn withdraw_named(edit db: State, parcel_ids: [Text]) {
  proved require every id in parcel_ids { db.parcels.row(id) is not none }
  claim are_withdrawn(old db, db, parcel_ids)

  spec before = db
  for done, id in parcel_ids {
    invariant are_withdrawn(before, db, parcel_ids[..done])

    parcel = db.parcels.get(id) else never
    if parcel.setting() is :named(_) { db.parcels.put(id, parcel.set_to(:only_me)) }
  }
}

// Those of these parcels that named a neighbor are now on "Only me". No parcel differs in any other
// way.
spec fn are_withdrawn(before: State, after: State, ids: [Text]) -> Bool {
  every id: Text {
    if ids.has(id) and before.parcels.row(id) is some(was) and was.neighbor_id is not none {
      after.parcels.row(id) == Parcel { ..was, neighbor_id: none, is_owner_only: true }
    } else {
      identical(after.parcels.row(id), before.parcels.row(id))
    }
  }
}

fn check_is_one_correction(saved: Resident, details: Details) {
  differences = [
    details.given_name != saved.given_name,
    details.surname != saved.surname,
    details.email != saved.email,
  ]
  if differences.count(it => it) > 1 {
    fail calls.invalid(
      "An edit can change only one of the given name, the surname and the email address. If this is someone else, move the old resident out and add the new one. Otherwise, save each correction on its own."
    )
  }
}

// Call this before saving `resident` under `id`. Only current residents can clash.
fn check_is_no_repeat(db: State, id: Str, resident: Resident) {
  if resident.has_moved_out { return }
  check_email_is_free(db, id, resident)

  // An older release may have saved a pair, and either of them can still be edited.
  if db.residents.get(id) is some(saved)
      and not saved.has_moved_out
      and saved.identity() == resident.identity() {
    return
  }

  other = db.resident(listing_changes.double_of(db, id, resident) else return)
  fail calls.invalid(
    "{other.name()} is already listed in {other.unit}. If these are two people, change a name to tell them apart, as with \"Jr.\""
  )
}

fn check_email_is_free(db: State, id: Str, resident: Resident) {
  address = resident.email else return
  if db.residents.find(it => it.email, "{address}") is some((other_id, other)) and other_id != id {
    fail calls.invalid("{other.name()} in {other.unit} already has {address}.", field: "email")
  }
}
