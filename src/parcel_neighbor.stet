// A parcel's one neighbor, named or standing, as its owner and the desk are shown them.
import fields
import time { Date }
import ./rows { Parcel }
import ./state { State }

// The neighbor who may collect a parcel now. Only a standing one can have a last day.
pub data ParcelNeighbor { name: Text, unit: Text, is_standing: Bool, last_day: Date? }

pub ParcelNeighbor is fields.Fields

// This gives away the last day, so it's only for the parcel's owner and the desk.
pub fn shown(db: State, parcel: Parcel, now: Moment) -> ParcelNeighbor? {
  neighbor = db.resident(try db.neighbor_for(parcel, now))
  is_standing = parcel.setting() is :follows_standing
  last_day = if is_standing { db.choices.get(parcel.owner_id)?.days.last } else { none }
  ParcelNeighbor { name: neighbor.name(), unit: neighbor.unit, is_standing, last_day }
}
