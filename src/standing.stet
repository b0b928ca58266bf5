// Choosing a standing neighbor, who may collect a resident's later parcels too.
import calls
import time { Date }
import server/backend { ServerZone, Tx, User }
import server/jobs
import ./access
import ./days { Days }
import ./parcel_mail
import ./rows { Choice }
import ./state { database, State }

// This takes the place of any earlier choice.
export mutation choose(
  user: User,
  edit db: State,
  edit tx: Tx,
  local: ServerZone,
  neighbor_id: Text,
  first_day: Date?,
  last_day: Date?,
) {
  claim succeeds
    == ((old db).resident_id_of(user.id) is some(me)
      and neighbor_id != me
      and (old db).residents.row(neighbor_id)?.has_moved_out == false
      and not Days(first_day, last_day, local).have_ended(old tx.now)
      and (first_day is not some(first) or last_day is not some(last) or first <= last))
  claim if succeeds {
    (old db).resident_id_of(user.id) is some(me)
      and db.choices.row(me)?.neighbor_id == neighbor_id
      and db.choices.row(me)?.days == Days(first_day, last_day, local)
      and db.choices.differs_only_at((old db).choices, me)
  }

  claim identical(db.parcels, (old db).parcels)

  viewer = access.viewer(db, user)
  access.check_is_neighbor(db, viewer, neighbor_id)
  chosen_days = Days(first_day, last_day, local)
  if chosen_days.have_ended(tx.now) {
    fail calls.invalid("That last day has passed.", field: "last_day")
  }

  if first_day is some(first) and last_day is some(last) and last < first {
    fail calls.invalid("The last day can't come before the first.", field: "last_day")
  }

  awaits_first_day = not chosen_days.have_begun(tx.now)
  save(edit db, edit tx, viewer.id, Choice { neighbor_id, days: chosen_days, awaits_first_day })
}

export mutation end(user: User, edit db: State) {
  claim succeeds == ((old db).resident_id_of(user.id) is not none)
  claim if (old db).resident_id_of(user.id) is some(me) {
    db.choices.row(me) is none and db.choices.differs_only_at((old db).choices, me)
  }

  db.choices.remove(access.viewer(db, user).id)
}

// The server may have been in another zone when a choice was made. Each keeps its dates.
pub fn follow_zone(edit db: State, now: Moment, local: ServerZone) {
  for owner_id in db.choices.all().keys() {
    choice = db.choices.get(owner_id) else never
    moved = Days(choice.days.first, choice.days.last, local)
    if moved == choice.days or choice.days.have_ended(now) { continue }

    awaits_first_day = choice.awaits_first_day or not moved.have_begun(now)
    db.choices.put(owner_id, Choice { ..choice, days: moved, awaits_first_day })
  }
}

// Only the mail waits for this. Who may collect is judged by the clock.
pub fn watch_first_days() {
  jobs.when_due(database, db => db.choices.times(it => it.first_day), begin_first_day)
}

fn begin_first_day(edit db: State, edit tx: Tx, owner_id: Str) {
  choice = db.choices.get(owner_id) else panic("a row that's due is there")
  save(edit db, edit tx, owner_id, Choice { ..choice, awaits_first_day: false })
}

fn save(edit db: State, edit tx: Tx, owner_id: Str, choice: Choice) {
  replaced = db.choices.get(owner_id)
  db.choices.put(owner_id, choice)
  parcel_mail.tell_of_choice(edit tx, db, owner_id, replaced, choice)
}
