// Choosing a standing neighbor, who may collect a resident's later parcels too.
import calls
import time { Date }
import server/backend { ServerZone, Tx, User }
import ./access
import ./days { Days }
import ./rows { Choice }
import ./state { State }

// This takes the place of any earlier choice.
export mutation choose(
  user: User,
  edit db: State,
  edit tx: Tx,
  local: ServerZone,
  neighbor_id: Text,
  first_day: Date?,
  last_day: Date?,
) {
  viewer = access.viewer(db, user)
  access.check_is_neighbor(db, viewer, neighbor_id)
  chosen_days = Days(first_day, last_day, local)
  if chosen_days.have_ended(tx.now) {
    fail calls.invalid("That last day has passed.", field: "last_day")
  }

  if first_day is some(first) and last_day is some(last) and last < first {
    fail calls.invalid("The last day can't come before the first.", field: "last_day")
  }

  db.choices.put(viewer.id, Choice { neighbor_id, days: chosen_days })
}

export mutation end(user: User, edit db: State) { db.choices.remove(access.viewer(db, user).id) }
