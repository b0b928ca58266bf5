// Runs generated days at the desk on the real server and on a plain model of NOTES.md. The proofs
// take one call at a time, so this checks what they leave out: that the calls add up, that a
// refused one saves nothing, and that it all survives a restart.
import calls { Edit }
import email { Email }
import time { Date }
import server/scenarios { Checkpoint, Reply, TestClient, checkpoint, kill, move_clock, start, wait }
import ./account { joined, signed_in }
import ./building { Tenant, a_box, building }
import ./days { march }
import ./deliveries
import ./desk
import ./main { play }
import ./my_parcels
import ./people { id_of }
import ./pickups
import ./residents { Details }
import ./standing

// These are in the order that the building lists them, which is also that of `chosen_by`.
type Who = ann | cy | lou
type DaysFromToday = Int where -1 <= it <= 2

// A number picks one of the parcels that have been logged, whether or not it's still waiting.
type Step =
  | deliver(Who)
  | name(parcel: u8, neighbor: Who)
  | withdraw(parcel: u8, by: Who)
  | follow_standing(parcel: u8)
  | choose(owner: Who, neighbor: Who, first: DaysFromToday?, last: DaysFromToday?)
  | end_choice(Who)
  | next_day
  | collect(parcel: u8, another: u8?, by: Who)
  | send_back(parcel: u8)
  | correct(parcel: u8, to: Who)
  | move_out_or_in(Who)
  | swap_address(Who)
  | disable_or_enable(Who)
  | crash

type Steps = List<Step> where it.size <= 25

type Setting = follows | named(Who) | only_me

data ModelParcel {
  id: Text,
  owner: Who,
  cubby_id: Text?,
  setting: Setting = :follows,
  is_waiting: Bool = true,
  is_mistake: Bool = false,
}

// Days are counted from March 1.
data ModelChoice { neighbor: Who, first: Int?, last: Int? }

// While `is_readdressed`, the directory has an address for them that isn't their account's.
data ModelResident {
  id: Text,
  client: TestClient,
  has_left: Bool = false,
  is_readdressed: Bool = false,
  is_disabled: Bool = false,
  choice: ModelChoice? = none,
}

data Model {
  desk: TestClient,
  residents: List<ModelResident>,
  parcels: List<ModelParcel> = [],
  today: Int = 0,
}

test "who may collect what agrees with a plain model" (steps: Steps) with scenarios {
  set_time_limit(5m)
  play(() => {
    b = building()
    tenants = [b.ann, b.cy, Tenant { ..b.lou, client: joined("lou") }]
    residents = tenants.map(it => ModelResident { id: it.id, client: it.client })

    var model = Model { desk: b.desk, residents }
    opening: List<Step> = [:deliver(:ann), :deliver(:lou), :name(0, :cy), :choose(:lou, :ann, 1, 2)]
    for step in opening + steps {
      (earlier, since) = (copy model, checkpoint())
      model.follow(step)
      for who in Who.all { model.compare_for(who) }
      model.compare_mail(earlier, since)
    }
  })
}

fn Model.is_recognized(self, who: Who) -> Bool {
  ModelResident { has_left, is_readdressed, is_disabled, .. } = @residents[Int(who)]
  not has_left and not is_readdressed and not is_disabled
}

fn Model.neighbor_of(self, parcel: ModelParcel) -> Who? {
  match parcel.setting {
    :named(who) => who
    :only_me => none
    :follows => {
      choice = try @residents[Int(parcel.owner)].choice
      if (choice.first else @today) <= @today { choice.neighbor } else { none }
    }
  }
}

fn Model.may_go_to(self, parcel: ModelParcel, who: Who) -> Bool {
  parcel.is_waiting and (parcel.owner == who or @neighbor_of(parcel) == who)
}

fn date_of(day: Int?) -> Date? { march(1).plus_days(try day) }

fn Model.follow(edit self, step: Step) {
  count = @parcels.size
  match step {
    :deliver(who) => @deliver(who)
    :name(parcel, neighbor) => @name(Int(parcel) % count, neighbor)
    :withdraw(parcel, who) => @withdraw(Int(parcel) % count, who)
    :follow_standing(parcel) => @follow_standing(Int(parcel) % count)
    :choose(owner, neighbor, first, last) => @choose(owner, ModelChoice {
      neighbor,
      first: first.map(it => @today + it),
      last: last.map(it => @today + it),
    })
    :end_choice(who) => @end_choice(who)
    :next_day => @next_day()
    :collect(parcel, none, who) => @collect([Int(parcel) % count], who)
    :collect(parcel, some(another), who) =>
      @collect([Int(parcel) % count, Int(another) % count], who)
    :send_back(parcel) => @send_back(Int(parcel) % count)
    :correct(parcel, who) => @correct(Int(parcel) % count, who)
    :move_out_or_in(who) => @move_out_or_in(who)
    :swap_address(who) => @swap_address(who)
    :disable_or_enable(who) => @disable_or_enable(who)
    :crash => {
      kill()
      start([])
    }
  }
}

// A 500 would mean that only a rule on the saved data stopped the call.
fn expect_outcome(reply: Reply, is_allowed: Bool) {
  expect if is_allowed { reply.status() == 200 } else { 400 <= reply.status() < 500 }
}

fn Model.deliver(edit self, owner: Who) {
  cubby_id = @desk.send(Server.deliveries.plan(@residents[Int(owner)].id)).suggested_id
  logging = Server.deliveries.log(@residents[Int(owner)].id, cubby_id, a_box)
  if @residents[Int(owner)].has_left { return expect_outcome(@desk.post_call(logging), false) }
  @parcels.push(ModelParcel { id: @desk.send(logging), owner, cubby_id })
}

fn Model.name(edit self, at: Int, neighbor: Who) {
  ModelParcel { id, owner, is_waiting, .. } = @parcels[at]
  is_allowed = is_waiting
    and @is_recognized(owner)
    and neighbor != owner
    and not @residents[Int(neighbor)].has_left
  naming = Server.my_parcels.name_neighbor([id], @residents[Int(neighbor)].id)
  expect_outcome(@residents[Int(owner)].client.post_call(naming), is_allowed)
  if is_allowed { @parcels[at].setting = :named(neighbor) }
}

fn Model.withdraw(edit self, at: Int, who: Who) {
  is_allowed = @parcels[at].is_waiting and @parcels[at].owner == who and @is_recognized(who)
  withdrawing = Server.my_parcels.withdraw_neighbor(@parcels[at].id)
  expect_outcome(@residents[Int(who)].client.post_call(withdrawing), is_allowed)
  if is_allowed { @parcels[at].setting = :only_me }
}

fn Model.follow_standing(edit self, at: Int) {
  ModelParcel { id, owner, is_waiting, .. } = @parcels[at]
  is_allowed = is_waiting and @is_recognized(owner)
  following = Server.my_parcels.follow_standing(id)
  expect_outcome(@residents[Int(owner)].client.post_call(following), is_allowed)
  if is_allowed { @parcels[at].setting = :follows }
}

fn Model.choose(edit self, owner: Who, choice: ModelChoice) {
  ModelChoice { neighbor, first, last } = choice
  is_allowed = @is_recognized(owner)
    and neighbor != owner
    and not @residents[Int(neighbor)].has_left
    and (last is not some(day) or (day >= @today and day >= (first else day)))
  choosing = Server.standing.choose(@residents[Int(neighbor)].id, date_of(first), date_of(last))
  expect_outcome(@residents[Int(owner)].client.post_call(choosing), is_allowed)
  if is_allowed { @residents[Int(owner)].choice = choice }
}

fn Model.end_choice(edit self, who: Who) {
  expect_outcome(@residents[Int(who)].client.post_call(Server.standing.end()), @is_recognized(who))
  if @is_recognized(who) { @residents[Int(who)].choice = none }
}

fn Model.next_day(edit self) {
  move_clock(24h)
  @today += 1
  for edit resident in @residents {
    if resident.choice?.last is some(last) and last < @today { resident.choice = none }
  }
}

fn Model.withdraw_all_of(edit self, owner: Who) {
  @residents[Int(owner)].choice = none
  for edit parcel in @parcels {
    if parcel.owner == owner and parcel.setting is :named(_) { parcel.setting = :only_me }
  }
}

fn Model.collect(edit self, ticked: [Int], who: Who) {
  is_allowed =
    Set.of(ticked).size == ticked.size and ticked.all(at => @may_go_to(@parcels[at], who))
  handing = Server.pickups.hand_over(@residents[Int(who)].id, ticked.map(at => @parcels[at].id))
  expect_outcome(@desk.post_call(handing), is_allowed)
  if not is_allowed { return }
  for at in ticked { @parcels[at].is_waiting = false }
}

fn Model.send_back(edit self, at: Int) {
  expect_outcome(@desk.post_call(Server.desk.send_back(@parcels[at].id)), @parcels[at].is_waiting)
  @parcels[at].is_waiting = false
}

fn Model.correct(edit self, at: Int, to: Who) {
  ModelParcel { id, owner, cubby_id, is_waiting, .. } = copy @parcels[at]

  // Ann and Lou are both called Lee.
  meets_namesake = cubby_id is not none and @parcels.any(other => {
    other.is_waiting
      and other.id != id
      and other.cubby_id == cubby_id
      and (other.owner, to) is (:ann, :lou) | (:lou, :ann)
  })

  correcting = Server.desk.correct(id, @residents[Int(to)].id)
  if not is_waiting or to == owner or @residents[Int(to)].has_left or meets_namesake {
    return expect_outcome(@desk.post_call(correcting), false)
  }

  @parcels[at].is_waiting = false
  @parcels[at].is_mistake = true
  @parcels.push(ModelParcel { id: @desk.send(correcting), owner: to, cubby_id })
}

fn Model.move_out_or_in(edit self, who: Who) {
  edit resident = @residents[Int(who)]
  if resident.has_left {
    @desk.send(Server.residents.move_back_in(resident.id))
    resident.has_left = false
    return
  }

  resident.has_left = not @parcels.any(parcel => parcel.is_waiting and parcel.owner == who)
  expect_outcome(@desk.post_call(Server.residents.move_out(resident.id)), resident.has_left)
  if not resident.has_left { return }

  resident.choice = none
  for edit other in @residents {
    if other.choice?.neighbor == who { other.choice = none }
  }

  for edit parcel in @parcels {
    if parcel.setting == :named(who) { parcel.setting = :only_me }
  }
}

fn Model.swap_address(edit self, who: Who) {
  edit resident = @residents[Int(who)]
  resident.is_readdressed = not resident.is_readdressed
  domain = if resident.is_readdressed { "example.org" } else { "example.com" }
  listings = @desk.send(Server.residents.list())
  saved = (listings.first_where(it => it.id == resident.id) else panic("not listed")).details
  changed = Details { ..saved, email: Email.read("{who.name}@{domain}") }
  _ = @desk.send(Server.residents.update(resident.id, Edit.of(saved, changed)))
  @withdraw_all_of(who)
}

fn Model.disable_or_enable(edit self, who: Who) {
  edit resident = @residents[Int(who)]
  resident.is_disabled = not resident.is_disabled
  @desk.send(Server.people.set_disabled(id_of(@desk, who.name), resident.is_disabled))
  if not resident.is_disabled {
    resident.client = signed_in(who.name)
    return
  }

  if not resident.is_readdressed { @withdraw_all_of(who) }
}

fn Model.compare_for(self, who: Who) {
  resident = @residents[Int(who)]
  expected = @parcels.filter(parcel => @may_go_to(parcel, who)).map(parcel => parcel.id).sorted()
  stops = @desk.send(Server.pickups.prepare(resident.id)).stops
  expect stops.flat_map(stop => stop.parcels.map(parcel => parcel.id)).sorted() == expected

  if resident.is_disabled {
    return expect_outcome(resident.client.post_call(Server.my_parcels.overview()), false)
  }

  overview = resident.client.send(Server.my_parcels.overview())
  expect (overview is not none) == @is_recognized(who)
  seen = overview else return
  expect (seen.waiting.map(it => it.id) + seen.errands.map(it => it.id)).sorted() == expected
  expect seen.earlier.size == @parcels.count(
    parcel => parcel.owner == who and not parcel.is_waiting and not parcel.is_mistake
  )
  expect seen.waiting.map(it => (it.follows_standing, it.neighbor?.name))
    == @parcels
      .filter(parcel => parcel.owner == who and parcel.is_waiting)
      .map(parcel => (parcel.setting is :follows, @neighbor_of(parcel).map(it => name_of(it))))

  expect seen.standing.map(it => (it.other.name, it.first_day, it.last_day))
    == resident.choice.map(it => (name_of(it.neighbor), date_of(it.first), date_of(it.last)))
  expect seen.chosen_by.map(it => (it.other.name, it.first_day, it.last_day))
    == Who.all.filter_map(owner => {
      choice = try @residents[Int(owner)].choice
      if choice.neighbor != who { return none }
      some((name_of(owner), date_of(choice.first), date_of(choice.last)))
    })
}

table name_of(who: Who) -> Text {
  :ann => "Ann Lee"
  :cy  => "Cy Diaz"
  :lou => "Lou Lee"
}

// A resident gets one mail if the step gave them a parcel of their own, and one for each other
// owner of whose parcels it gave them any.
fn Model.compare_mail(self, earlier: Model, since: Checkpoint) {
  wait(3s)
  move_clock(2m)
  wait(3s)
  for reader in Who.all {
    domain = if @residents[Int(reader)].is_readdressed { "example.org" } else { "example.com" }
    bodies = since.outgoing_calls("MAIL {reader.name}@{domain}")
      .map(call => scenarios.last_as_reply([call]).body)
    for owner in Who.all {
      ids = @collectable_ids(owner, reader)
      has_gained = ids.any(id => not earlier.collectable_ids(owner, reader).has(id))
      (opening, mark) = if owner == reader {
        ("You have", Text("at the front desk."))
      } else {
        ("You can collect", "for a neighbor. {name_of(owner)} in")
      }

      mails = bodies.filter(it => it.contains(mark))
      expect mails.size == if has_gained { 1 } else { 0 }
      expect mails.all(it => it.starts_with("{opening} {ids.size} parcel"))
    }
  }
}

fn Model.collectable_ids(self, owner: Who, reader: Who) -> List<Text> {
  @parcels.filter(it => it.owner == owner and @may_go_to(it, reader)).map(it => it.id)
}
