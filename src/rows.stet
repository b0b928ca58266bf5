// The rows that the server saves, and the indexes that find them.
import email { Email }
import unicode
import server/store
import ../share/descriptions { Description, Note, Tracking }
import ../share/parcel_kinds { Carrier, Shape }
import ./days { Days }

// A form shows the message that follows each `where`.
pub type UserName = Text
  where not it.is_blank() and it.char_count() <= 100, "Enter a name of up to 100 characters."

// Someone who can sign in. Nobody gets an account without reading a mail that's sent to its
// address.
pub data Account { name: UserName, email: Email? }

pub data AccountIndexes { email: store.Index<Text> }

pub AccountIndexes is store.Indexes<Text, Account> {
  fn add_keys(edit self, _id: Text, account: Account) {
    if account.email is some(address) { @email.add("{address}") }
  }
}

// This may be blank, since some people have only one name.
pub type GivenName = Text where it.char_count() <= 50, "Keep the name to 50 characters."

pub type Surname = Text
  where not it.is_blank() and it.char_count() <= 50, "Enter a surname of up to 50 characters."

pub type Unit = Text
  where not it.is_blank() and it.char_count() <= 12, "Enter a unit of up to 12 characters."

pub data Resident {
  given_name: GivenName,
  surname: Surname,
  unit: Unit,
  email: Email? = none,
  has_moved_out: Bool = false,
}

pub fn Resident.name(self) -> Text { Text("{@given_name.trim()} {@surname.trim()}".trim()) }

// Two listings have the same name and unit if this is equal.
pub fn Resident.identity(self) -> (Text, Text, Text) {
  (unicode.name_key(@given_name), unicode.name_key(@surname), unicode.name_key(@unit))
}

// These have only current residents. An identity isn't unique, since older releases saved pairs.
pub data ResidentIndexes { email: store.Index<Text>, identity: store.Index<(Text, Text, Text)> }

pub ResidentIndexes is store.Indexes<Text, Resident> {
  fn add_keys(edit self, _id: Text, resident: Resident) {
    if resident.has_moved_out { return }
    @identity.add(resident.identity())
    if resident.email is some(address) { @email.add_unique("{address}") }
  }
}

pub type CubbyLabel = Text
  where not it.is_blank() and it.char_count() <= 12, "Enter a label of up to 12 characters."

pub type Capacity = Int where 1 <= it <= 99, "A cubby holds from 1 to 99 parcels."

pub data Cubby { label: CubbyLabel, capacity: Capacity }

pub data CubbyIndexes { label: store.Index<Text> }

pub CubbyIndexes is store.Indexes<Text, Cubby> {
  fn add_keys(edit self, _id: Text, cubby: Cubby) {
    @label.add_unique(unicode.name_key(cubby.label))
  }
}

// Why a parcel is no longer waiting. `released` has the id of the resident who took it.
// `corrected` is a mistake too, and has the id of the entry that took its place.
pub type Outcome = released(Text) | sent_back | logged_by_mistake | corrected(Text)

pub data Departure { outcome: Outcome, at: Moment, clerk_id: Text }

// Who besides its owner may collect a parcel. `named` has that neighbor's id.
pub type Setting = follows_standing | named(Text) | only_me

// Once a parcel has left, it keeps the cubby and the setting that it last had, for the log. The
// setting is two fields, so that one which an older release saved with nobody named now follows.
pub data Parcel {
  owner_id: Text,
  cubby_id: Text?,  // This is none for one that's kept behind the desk.
  arrived_at: Moment,
  neighbor_id: Text? = none,
  is_owner_only: Bool = false,
  departure: Departure? = none,
} where neighbor_id is none or not is_owner_only

pub fn Parcel.setting(self) -> Setting {
  if @neighbor_id is some(id) { return :named(id) }
  if @is_owner_only { :only_me } else { :follows_standing }
}

pub fn Parcel.set_to(self, setting: Setting) -> Parcel {
  match setting {
    :follows_standing => Parcel { ..self, neighbor_id: none, is_owner_only: false }
    :named(id) => Parcel { ..self, neighbor_id: id, is_owner_only: false }
    :only_me => Parcel { ..self, neighbor_id: none, is_owner_only: true }
  }
}

pub fn Parcel.is_waiting(self) -> Bool { @departure is none }

// The cubby in which it takes up room now.
pub fn Parcel.occupied_cubby(self) -> Text? {
  if @is_waiting() { @cubby_id } else { none }
}

pub data ParcelIndexes {
  // These three have only the parcels that are waiting.
  cubby: store.Index<Text>,
  owner: store.Index<Text>,
  neighbor: store.Index<Text>,

  // These two have those that have left, by when they did.
  departed: store.Index<Moment>,
  departed_by_owner: store.Index<(Text, Moment)>,
}

pub ParcelIndexes is store.Indexes<Text, Parcel> {
  fn add_keys(edit self, _id: Text, parcel: Parcel) {
    if parcel.departure is some(departure) {
      @departed.add(departure.at)

      // One that was logged by mistake may really be someone else's.
      if departure.outcome is not (:logged_by_mistake | :corrected(_)) {
        @departed_by_owner.add((parcel.owner_id, departure.at))
      }

      return
    }

    @owner.add(parcel.owner_id)
    if parcel.cubby_id is some(id) { @cubby.add(id) }
    if parcel.neighbor_id is some(id) { @neighbor.add(id) }
  }
}

// A resident's choice of a standing neighbor. It's removed when it's ended early, but stays after
// its last day, so always ask its days. `awaits_first_day` is only for the mail, and is true until
// a job has seen that day begin.
pub data Choice { neighbor_id: Text, days: Days, awaits_first_day: Bool = false }

pub data ChoiceIndexes { neighbor: store.Index<Text>, first_day: store.Due }

pub ChoiceIndexes is store.Indexes<Text, Choice> {
  fn add_keys(edit self, _owner_id: Text, choice: Choice) {
    @neighbor.add(choice.neighbor_id)
    if choice.awaits_first_day { @first_day.add(choice.days.starts_at) }
  }
}

// What the clerk copied from a parcel. It can say a lot about its owner, so it's saved apart.
pub data Label { carrier: Carrier, shape: Shape, tracking: Tracking = "", note: Note = "" }

pub fn Label.description(self) -> Description {
  Label { carrier, shape, tracking, note } = self
  Description { carrier, shape, tracking, note }
}
