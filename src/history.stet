// The desk's record of the parcels that have left.
import fields
import extra/data_table { Query, ServerPage }
import server/backend { Staff }
import ../share/descriptions { Description }
import ../share/history_columns { HistoryColumn }
import ../share/name_tags { NameTag }
import ../share/row_search { RowText }
import ./access
import ./account
import ./residents { name_tag }
import ./rows { Departure, Parcel }
import ./state { State }

pub type Ending = collected | collected_by(NameTag) | sent_back | logged_by_mistake

// How and when a parcel left. The server words the ending, since it has to search those words.
pub data Exit { ending: Ending, words: Text, at: Moment }

pub data Entry {
  key id: Text,
  owner: NameTag,
  description: Description,
  arrived_at: Moment,
  exit: Exit,
  clerk: Text,
}

pub Exit is fields.Fields
pub Entry is fields.Fields

pub fn exit_of(db: State, parcel: Parcel) -> Exit {
  Departure { outcome, at, .. } = departure_of(parcel)
  ending: Ending = match outcome {
    :released(id) if id == parcel.owner_id => :collected
    :released(id) => :collected_by(name_tag(db, id))
    :sent_back => :sent_back
    :logged_by_mistake | :corrected(_) => :logged_by_mistake
  }

  Exit { words: words_for(ending), ending, at }
}

fn words_for(ending: Ending) -> Text {
  match ending {
    :collected => "Collected in person"
    :collected_by(neighbor) => "Collected by {neighbor.with_unit()}"
    :sent_back => "Sent back"
    :logged_by_mistake => "Logged by mistake"
  }
}

fn departure_of(parcel: Parcel) -> Departure {
  parcel.departure else panic("the history has only parcels that have left")
}

// Gives the latest first. Unless there's a search, only one page of the parcels is read. The
// search leaves out the columns that are `hidden`.
export query list(
  staff: Staff,
  db: State,
  query: Query,
  hidden: List<Text> = [],
) -> ServerPage<Entry> {
  var ids = access.departed_ids(db, staff)
  words = row_search.words_of(query.search)
  shown = HistoryColumn.all.filter(column => not hidden.has(column.name))
  if not words.is_empty() {
    ids.retain(id => {
      row = entry(db, staff, id)
      RowText(shown.filter_map(column => text_of(row, column))).has_all(words)
    })
  }

  page = query.page_of(ids)
  ServerPage {
    rows: page.rows.map(id => entry(db, staff, id)),
    total: page.total,
    query: page.query,
  }
}

fn entry(db: State, staff: Staff, id: Str) -> Entry {
  parcel = access.any_parcel(db, staff, id)
  Entry {
    id,
    owner: name_tag(db, parcel.owner_id),
    description: access.label(db, staff, id).description(),
    arrived_at: parcel.arrived_at,
    exit: exit_of(db, parcel),
    clerk: account.name_of(db, departure_of(parcel).clerk_id),
  }
}

// Returns none for a date, since those aren't searched.
fn text_of(row: Entry, column: HistoryColumn) -> Text? {
  match column {
    :owner => row.owner.with_unit()
    :parcel => row.description.cell_text()
    :arrived | :left => none
    :ending => row.exit.words
    :clerk => row.clerk
  }
}
