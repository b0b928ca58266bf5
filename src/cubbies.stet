// The wall of cubbies, which the desk keeps.
import calls
import unicode
import extra/text_order
import server/backend { Staff, Tx }
import ../share/labels
import ./residents { name_tag, NameTag }
import ./rows { Cubby }
import ./shelving
import ./state { State }

pub type CubbyLabel = rows.CubbyLabel
pub type Capacity = rows.Capacity
pub type RowLength = Int where 1 <= it <= 50, "Add from 1 to 50 cubbies at a time."

pub data Occupant { resident: NameTag, count: Int }

pub data WallCubby {
  key id: Text,
  label: Text,
  capacity: Int,
  count: Int,
  occupants: List<Occupant>,
}

export query wall(_: Staff, db: State) -> List<WallCubby> {
  var cubbies = db.cubbies.all().to_list().map(((id, cubby)) => on_wall(db, id, cubby))
  text_order.sort_by(edit cubbies, cubby => cubby.label)
  cubbies
}

fn on_wall(db: State, id: Str, cubby: Cubby) -> WallCubby {
  parcels = shelving.parcels_in(db, id)
  var counts = Map<Text, Int>()
  for parcel in parcels { counts.get_or_insert(parcel.owner_id, 0) += 1 }
  occupants = counts.map((owner_id, count) => Occupant { resident: name_tag(db, owner_id), count })
  WallCubby { id, label: cubby.label, capacity: cubby.capacity, count: parcels.size, occupants }
}

// Adds `count` cubbies, whose labels count up from `label`.
export mutation add(
  _: Staff,
  edit db: State,
  edit tx: Tx,
  label: CubbyLabel,
  count: RowLength,
  capacity: Capacity,
) {
  for next in labels.counting_from(unicode.trim(label), count) {
    id = tx.new_id()
    db.cubbies.insert(id, Cubby { label: free_label(db, id, next), capacity })
  }
}

// Returns the label as it's saved, unless another cubby has it.
fn free_label(db: State, id: Str, typed: Str) -> CubbyLabel {
  label = CubbyLabel.of(Text(unicode.trim(typed)))
    else fail calls.invalid("A label needs from 1 to 12 characters.", field: "label")
  if db.cubbies.find(it => it.label, unicode.name_key(label)) is some((other_id, other))
      and other_id != id {
    fail calls.invalid("There's already a cubby called {other.label}.", field: "label")
  }

  label
}
