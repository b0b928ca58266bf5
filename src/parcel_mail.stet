// Tells residents by email what has happened to their parcels, and what they may collect for
// others. Such a job holds only ids, and its letter is written when it's sent, so it goes to their
// current address and is still true.
//
// A change makes one call of a `tell_of_` function, which works out who needs a mail.
import email { Email }
import json { Json }
import server/backend { Tx }
import server/jobs
import ./mail_settings
import ./outbox
import ./rows { Choice, Parcel, Setting }
import ./state { database, State }

// A clerk has this long to undo a mistake, or to log more for the same resident.
const quiet_time = 2m

// Each job has a resident's id.
data Arrivals {}
Arrivals is jobs.Queue { name = "arrivals" }

// Each job has a parcel's id.
data Departures {}
Departures is jobs.Queue { name = "departures" }

data OwnerAndNeighbor { owner_id: Text, neighbor_id: Text }
OwnerAndNeighbor is Json { is_saved = true }

// Each job tells a neighbor what they may collect for one owner. Saved jobs go by the queue's
// `name`, so that has to stay.
data NeighborNotices {}

NeighborNotices is jobs.Queue {
  name = "errands"
  Value = OwnerAndNeighbor
}

data Letter { to: Email, subject: Text, body: Text }

// For a parcel that's new to this owner, by a delivery or a correction. A new parcel always follows
// their standing neighbor, who is told too.
pub fn tell_of_arrival(edit tx: Tx, db: State, owner_id: Str) {
  Arrivals {}.remove_for(edit tx, owner_id)
  Arrivals {}.add(edit tx, owner_id, Text(owner_id))
  tell_if_new(edit tx, owner_id, none, standing_to_tell(db.choices.get(owner_id), tx.now))
}

pub fn tell_of_departure(edit tx: Tx, owner_id: Str, parcel_id: Str) {
  Departures {}.add(edit tx, owner_id, Text(parcel_id))
}

// For a parcel whose owner has changed who may collect it.
pub fn tell_of_switch(edit tx: Tx, db: State, earlier: Parcel, later: Parcel) {
  standing_id = standing_to_tell(db.choices.get(later.owner_id), tx.now)
  tell_if_new(
    edit tx,
    later.owner_id,
    neighbor_under(earlier.setting(), standing_id),
    neighbor_under(later.setting(), standing_id),
  )
}

// For a choice of a standing neighbor that has been made or replaced, or has reached its first day.
pub fn tell_of_choice(edit tx: Tx, db: State, owner_id: Str, earlier: Choice?, later: Choice) {
  waiting = db.parcels.all_with_key(it => it.owner, owner_id).values()
  if waiting.any(parcel => parcel.setting() is :follows_standing) {
    tell_if_new(
      edit tx,
      owner_id,
      standing_to_tell(earlier, tx.now),
      standing_to_tell(later, tx.now),
    )
  }
}

// A first day only counts once its job has run. So a change that comes just ahead of that job
// doesn't take the neighbor to have been told.
fn standing_to_tell(choice: Choice?, now: Moment) -> Text? {
  Choice { neighbor_id, days, awaits_first_day } = try choice
  if days.include(now) and not awaits_first_day { neighbor_id } else { none }
}

fn neighbor_under(setting: Setting, standing_id: Text?) -> Text? {
  match setting {
    :follows_standing => standing_id
    :named(id) => id
    :only_me => none
  }
}

// The ids are of the neighbor who could collect before the change, and the one who can after it.
fn tell_if_new(edit tx: Tx, owner_id: Str, earlier_id: Text?, later_id: Text?) {
  neighbor_id = later_id else return
  if neighbor_id == earlier_id { return }

  pair_key = "{owner_id} {neighbor_id}"
  NeighborNotices {}.remove_for(edit tx, pair_key)
  NeighborNotices {}.add(edit tx, pair_key, OwnerAndNeighbor { owner_id, neighbor_id })
}

pub fn add_senders(edit router: backend.Router) {
  router.background(() => send_letters(Arrivals {}, quiet_time, arrival_letter))
  router.background(() => send_letters(Departures {}, 0s, (db, id, _) => departure_letter(db, id)))
  router.background(() => send_letters(NeighborNotices {}, quiet_time, neighbor_letter))
}

// Until the server stops, this writes and sends each job's letter once the job is `delay` old.
fn send_letters<Q: jobs.Queue>(
  queue: Q,
  delay: Duration,
  write: concurrent fn(State, Q.Value, Moment) -> Letter?,
) {
  queue.run_calls(database, :one_peer, job => {
    now = Clock.now()
    check_is_due(job.added_at, delay, now)
    send(write(database.state(), job.value, now))
  }, options: outbox.outlasts_any_outage)
}

// Each event replaces the job before it, so a job only has to wait from its own time. If that's
// well in the future, the clock has been put back since, and it's no guide.
fn check_is_due(added_at: Moment, delay: Duration, now: Moment) {
  left = added_at + delay - now
  if 0s < left <= delay * 2 { fail jobs.again_in(left) }
}

fn arrival_letter(db: State, owner_id: Str, now: Moment) -> Letter? {
  waiting = db.parcels.all_with_key(it => it.owner, owner_id).values()
  if waiting.is_empty() { return none }

  Letter {
    to: try db.resident(owner_id).email,
    subject: "You have {waiting.size.with_noun("parcel", "parcels")} at the front desk",
    body: who_can_come(db, owner_id, waiting, now),
  }
}

fn who_can_come(db: State, owner_id: Str, waiting: [Parcel], now: Moment) -> Text {
  if db.choices.get(owner_id) is some(choice) and not choice.days.have_ended(now) {
    count = waiting.count(parcel => db.neighbor_for(parcel, now) == choice.neighbor_id)
    neighbor = db.resident(choice.neighbor_id)
    which = if waiting.size == 1 { Text("it") } else { "{count} of them" }
    if count > 0 {
      return "You can come yourself, or your standing neighbor, {neighbor.name()} in {neighbor.unit}, can collect {which}."
    }
  }

  "You can come yourself, or name a neighbor to collect for you."
}

fn neighbor_letter(db: State, pair: OwnerAndNeighbor, now: Moment) -> Letter? {
  waiting = db.parcels.all_with_key(it => it.owner, pair.owner_id).values()
  count = waiting.count(parcel => db.neighbor_for(parcel, now) == pair.neighbor_id)
  if count == 0 { return none }

  owner = db.resident(pair.owner_id)
  Letter {
    to: try db.resident(pair.neighbor_id).email,
    subject: "You can collect {count.with_noun("parcel", "parcels")} for a neighbor",
    body: "{owner.name()} in {owner.unit} has chosen you to collect from the front desk.",
  }
}

fn departure_letter(db: State, parcel_id: Str) -> Letter? {
  parcel = try db.parcels.get(parcel_id)
  to = try db.resident(parcel.owner_id).email
  match try parcel.departure?.outcome {
    :released(id) => Letter {
      to,
      subject: "A neighbor has collected a parcel for you",
      body: "{db.resident(id).name()} in {db.resident(id).unit} has it.",
    }
    :sent_back => Letter {
      to,
      subject: "A parcel of yours has been sent back",
      body: "The front desk has returned it to the carrier.",
    }
    :logged_by_mistake | :corrected(_) => none
  }
}

fn send(written: Letter?) {
  letter = written else return
  text = "{letter.subject}. {letter.body}\n\n{invitation}\n{mail_settings.site_url()}\n"
  verdict = outbox.try_send("{letter.to}", letter.subject, text)

  // Otherwise the mail to a dead address would pile up, and be tried forever.
  if verdict is :give_up(refusal, _) { fail jobs.give_up(refusal) }
  jobs.require_sent(verdict)
}

const invitation = "To see your parcels, sign in or create an account with this email address:"
