// The desk's record of the parcels that have left.
import fields
import text_search
import extra/data_table { Query, ServerPage }
import server/backend { Staff }
import ./access
import ./account
import ./deliveries { Description }
import ./residents { name_tag, NameTag }
import ./rows { Departure, Parcel }
import ./state { State }

pub type Ending = collected | collected_by(NameTag) | sent_back | logged_by_mistake

// How and when a parcel left.
pub data Exit { ending: Ending, at: Moment }

pub data Entry {
  key id: Text,
  owner: NameTag,
  description: Description,
  arrived_at: Moment,
  exit: Exit,
  clerk: Text,
}

pub Exit is fields.Fields
pub Entry is fields.Fields

pub fn exit_of(db: State, parcel: Parcel) -> Exit {
  Departure { outcome, at, .. } = departure_of(parcel)
  ending: Ending = match outcome {
    :released(id) if id == parcel.owner_id => :collected
    :released(id) => :collected_by(name_tag(db, id))
    :sent_back => :sent_back
    :logged_by_mistake | :corrected(_) => :logged_by_mistake
  }

  Exit { ending, at }
}

fn departure_of(parcel: Parcel) -> Departure {
  parcel.departure else panic("the history has only parcels that have left")
}

// Gives the latest first. Unless there's a search, only one page of the parcels is read.
export query list(staff: Staff, db: State, query: Query) -> ServerPage<Entry> {
  var ids = access.departed_ids(db, staff)
  words = query.search_words()
  if not words.is_empty() { ids.retain(id => has_words(entry(db, staff, id), words)) }

  page = query.page_of(ids)
  ServerPage {
    rows: page.rows.map(id => entry(db, staff, id)),
    total: page.total,
    query: page.query,
  }
}

fn entry(db: State, staff: Staff, id: Str) -> Entry {
  parcel = access.any_parcel(db, staff, id)
  Entry {
    id,
    owner: name_tag(db, parcel.owner_id),
    description: Description(access.label(db, staff, id)),
    arrived_at: parcel.arrived_at,
    exit: exit_of(db, parcel),
    clerk: account.name_of(db, departure_of(parcel).clerk_id),
  }
}

fn has_words(found: Entry, words: [Text]) -> Bool {
  Description { carrier, shape, tracking, note } = found.description
  var people = "{found.owner.name} {found.owner.unit}"
  if found.exit.ending is :collected_by(neighbor) { people += " {neighbor.name}" }
  text = text_search.fold("{people} {carrier.title} {shape.title} {tracking} {note}")
  words.all(word => text.contains(word))
}
