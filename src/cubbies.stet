// The wall of cubbies, which the desk keeps.
import calls { Edit }
import unicode
import extra/text_order
import server/backend { Staff, Tx }
import ../share/labels
import ../share/name_tags { NameTag }
import ./residents { name_tag }
import ./rows { Cubby }
import ./shelving
import ./state { State }

pub type CubbyLabel = rows.CubbyLabel
pub type Capacity = rows.Capacity
pub type RowLength = Int where 1 <= it <= 50, "Add from 1 to 50 cubbies at a time."

pub data Settings { label: CubbyLabel, capacity: Capacity }
pub data Occupant { resident: NameTag, count: Int }

pub data WallCubby {
  key id: Text,
  label: CubbyLabel,
  capacity: Capacity,
  count: Int,
  occupants: List<Occupant>,
}

export query wall(_: Staff, db: State) -> List<WallCubby> {
  var cubbies = db.cubbies.all().to_list().map(((id, cubby)) => on_wall(db, id, cubby))
  text_order.sort_by(edit cubbies, cubby => cubby.label)
  cubbies
}

fn on_wall(db: State, id: Str, cubby: Cubby) -> WallCubby {
  parcels = shelving.parcels_in(db, id)
  var counts = Map<Text, Int>()
  for parcel in parcels { counts.get_or_insert(parcel.owner_id, 0) += 1 }
  occupants = counts.map((owner_id, count) => Occupant { resident: name_tag(db, owner_id), count })
  WallCubby { id, label: cubby.label, capacity: cubby.capacity, count: parcels.size, occupants }
}

// Adds `count` cubbies, whose labels count up from `label`.
export mutation add(
  _: Staff,
  edit db: State,
  edit tx: Tx,
  label: CubbyLabel,
  count: RowLength,
  capacity: Capacity,
) {
  for next in labels.counting_from(unicode.trim(label), count) {
    id = tx.new_id()
    db.cubbies.insert(id, Cubby { label: free_label(db, id, next), capacity })
  }
}

export mutation update(_: Staff, edit db: State, id: Text, change: Edit<Settings>) -> Settings {
  saved = db.cubbies.get(id) else fail calls.not_found("That cubby has been removed.")
  Settings { label: typed, capacity } =
    change.over(Settings { label: saved.label, capacity: saved.capacity })
  count = db.parcels.count_by(it => it.cubby, id)
  if capacity < count {
    fail calls.invalid("It has {count} parcels in it. Move some first.", field: "capacity")
  }

  label = free_label(db, id, typed)
  db.cubbies.put(id, Cubby { label, capacity })
  Settings { label, capacity }
}

export mutation remove(_: Staff, edit db: State, id: Text) {
  if db.parcels.count_by(it => it.cubby, id) > 0 {
    fail calls.invalid("That cubby isn't empty. Move what's in it first.")
  }

  db.cubbies.remove(id)
}

// Returns the label as it's saved, unless another cubby has it.
fn free_label(db: State, id: Str, typed: Str) -> CubbyLabel {
  label = CubbyLabel.of(Text(unicode.trim(typed)))
    else fail calls.invalid("A label needs from 1 to 12 characters.", field: "label")
  if db.cubbies.find(it => it.label, unicode.name_key(label)) is some((other_id, other))
      and other_id != id {
    fail calls.invalid("There's already a cubby called {other.label}.", field: "label")
  }

  label
}
