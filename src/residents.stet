// The directory of who lives in the building, which the desk keeps. A resident needs no account.
import calls { Edit }
import email { Email }
import fields
import unicode
import extra/text_order
import server/backend { Staff, Tx }
import ./access
import ./parcel_changes
import ./parcel_mail
import ./resident_list
import ./rows { GivenName, Resident, Surname, Unit }
import ./shelving
import ./state { State }

pub data Details { given_name: GivenName, surname: Surname, unit: Unit, email: Email? = none }

pub type Status = has_account | no_account | moved_out

pub data Listing { key id: Text, name: Text, details: Details, status: Status }

pub Details is fields.Fields
pub Listing is fields.Fields

fn Details.new(resident: Resident) -> Details {
  Resident { given_name, surname, unit, email: address, .. } = resident
  Details { given_name, surname, unit, email: address }
}

// All that's shown of a resident beside a parcel or in a picker.
pub data NameTag { key id: Text, name: Text, unit: Text }

pub NameTag is fields.Fields

pub fn name_tag(db: State, id: Str) -> NameTag {
  resident = db.resident(id)
  NameTag { id, name: resident.name(), unit: resident.unit }
}

pub fn name_tags(residents: [(Text, Resident)]) -> List<NameTag> {
  var tags = residents.map(((id, it)) => NameTag { id, name: it.name(), unit: it.unit })
  text_order.sort_by(edit tags, tag => tag.name)
  tags
}

export query names(staff: Staff, db: State) -> List<NameTag> {
  name_tags(access.current_residents(db, staff))
}

// Gives everyone in the order of their surnames.
export query list(staff: Staff, db: State) -> List<Listing> {
  var listings = access.residents(db, staff).map(((id, resident)) => Listing {
    id,
    name: resident.name(),
    details: Details(resident),
    status: status_of(db, resident),
  })

  text_order.sort_by(edit listings, it => "{it.details.surname} {it.details.given_name}")
  listings
}

fn status_of(db: State, resident: Resident) -> Status {
  if resident.has_moved_out { return :moved_out }
  address = resident.email else return :no_account
  if db.accounts.count_by(it => it.email, "{address}") > 0 { :has_account } else { :no_account }
}

export mutation add(_: Staff, edit db: State, edit tx: Tx, details: Details) -> Text {
  id = tx.new_id()
  insert(edit db, id, details)
  id
}

// Returns how many were added. It skips anyone whose name and unit are listed already, so that a
// list can be pasted again once it has grown.
export mutation add_list(staff: Staff, edit db: State, edit tx: Tx, text: Text) -> Int {
  var listed = Set.of(access.residents(db, staff).map(((_, it)) => Details(it).identity()))
  count_before = listed.size
  for details in resident_list.parse(text) {
    if listed.add(details.identity()) { insert(edit db, tx.new_id(), details) }
  }

  listed.size - count_before
}

fn Details.identity(self) -> (Text, Text, Text) {
  (unicode.name_key(@given_name), unicode.name_key(@surname), unicode.name_key(@unit))
}

fn insert(edit db: State, id: Str, details: Details) {
  check_email_is_free(db, id, details)
  Details { given_name, surname, unit, email: address } = details
  db.residents.insert(id, Resident { given_name, surname, unit, email: address })
}

export mutation update(
  staff: Staff,
  edit db: State,
  edit tx: Tx,
  id: Text,
  change: Edit<Details>,
) -> Details {
  saved = access.resident(db, staff, id)
  details = change.over(Details(saved))
  check_is_one_correction(saved, details)
  if not saved.has_moved_out { check_email_is_free(db, id, details) }

  // The old address may have been a stranger's, so whoever was named from it can't be trusted.
  if details.email != saved.email {
    withdraw_named_by(edit db, id)
    if saved.email is some(removed) { parcel_mail.tell_of_removal(edit tx, removed) }
  }

  Details { given_name, surname, unit, email: address } = details
  db.residents.put(id, Resident { ..saved, given_name, surname, unit, email: address })
  if shelving.cubby_shared_with_namesake(db, id) is some(cubby_id) {
    label = shelving.label_of(db, cubby_id)
    fail calls.invalid(
      "They share {label} with someone who has that surname. Move their parcels first."
    )
  }

  details
}

// They stay in the directory for the history's sake, but get no parcels and collect none.
export mutation move_out(staff: Staff, edit db: State, id: Text) {
  saved = access.resident(db, staff, id)
  if db.parcels.count_by(it => it.owner, id) > 0 {
    fail calls.invalid("Hand over or send back what's waiting for {saved.name()} first.")
  }

  withdraw_neighbors(edit db, db.parcels.all_with_key(it => it.neighbor, id).keys())
  db.residents.put(id, Resident { ..saved, has_moved_out: true })
}

export mutation move_back_in(staff: Staff, edit db: State, id: Text) {
  saved = access.resident(db, staff, id)
  check_email_is_free(db, id, Details(saved))
  db.residents.put(id, Resident { ..saved, has_moved_out: false })
}

pub fn withdraw_named_by(edit db: State, owner_id: Str) {
  withdraw_neighbors(edit db, db.parcels.all_with_key(it => it.owner, owner_id).keys())
}

fn withdraw_neighbors(edit db: State, parcel_ids: [Text]) {
  proved require every id in parcel_ids { db.parcels.row(id) is not none }
  claim parcel_changes.are_named(old db, db, parcel_ids, none)

  spec before = db
  for done, id in parcel_ids {
    invariant parcel_changes.are_named(before, db, parcel_ids[..done], none)

    _ = db.parcels.update(id, parcel => { parcel.neighbor_id = none })
  }
}

fn check_is_one_correction(saved: Resident, details: Details) {
  differences = [
    details.given_name != saved.given_name,
    details.surname != saved.surname,
    details.email != saved.email,
  ]
  if differences.count(it => it) > 1 {
    fail calls.invalid(
      "An edit can change only one of the given name, the surname and the email address. If this is someone else, move the old resident out and add the new one. Otherwise, save each correction on its own."
    )
  }
}

fn check_email_is_free(db: State, id: Str, details: Details) {
  address = details.email else return
  if db.residents.find(it => it.email, "{address}") is some((other_id, other)) and other_id != id {
    fail calls.invalid("{other.name()} in {other.unit} already has {address}.", field: "email")
  }
}
