// Runs generated days at the desk on the real server and on a plain model of NOTES.md. The proofs
// take one call at a time, so this checks what they leave out: that the calls add up, that a
// refused one saves nothing, and that it all survives a restart.
import calls { Edit }
import email { Email }
import server/scenarios { Reply, TestClient, kill, start }
import ./account { joined, signed_in }
import ./building { Building, a_box, building }
import ./deliveries
import ./desk
import ./main { play }
import ./my_parcels
import ./people { id_of }
import ./pickups
import ./residents { Details }

type Who = ann | bo | cy

// A number picks one of the parcels that have been logged, whether or not it's still waiting.
type Step =
  | deliver(Who)
  | name(parcel: u8, neighbor: Who)
  | withdraw(parcel: u8, by: Who)
  | collect(parcel: u8, another: u8?, by: Who)
  | send_back(parcel: u8)
  | move_out_or_in(Who)
  | swap_address(Who)
  | disable_or_enable(Who)
  | crash

type Steps = List<Step> where it.size <= 25

data ModelParcel { id: Text, owner: Who, neighbor: Who? = none, is_waiting: Bool = true }

// While `is_readdressed`, the directory has an address for them that isn't their account's.
data ModelResident {
  id: Text,
  client: TestClient,
  has_left: Bool = false,
  is_readdressed: Bool = false,
  is_disabled: Bool = false,
}

data Model { desk: TestClient, residents: List<ModelResident>, parcels: List<ModelParcel> = [] }

test "who may collect what agrees with a plain model" (steps: Steps) with scenarios {
  set_time_limit(5m)
  play(() => {
    b = building()
    residents = [(b.ann, "ann"), (b.bo, "bo"), (b.cy, "cy")].map(((id, name)) => ModelResident {
      id,
      client: joined(name),
    })

    var model = Model { desk: b.desk, residents }
    opening: List<Step> = [:deliver(:ann), :deliver(:bo), :name(0, :cy)]
    for step in opening + steps {
      model.follow(step)
      for who in Who.all { model.compare_for(who) }
    }
  })
}

fn Model.is_recognized(self, who: Who) -> Bool {
  ModelResident { has_left, is_readdressed, is_disabled, .. } = @residents[Int(who)]
  not has_left and not is_readdressed and not is_disabled
}

fn ModelParcel.may_go_to(self, who: Who) -> Bool {
  @is_waiting and (@owner == who or @neighbor == who)
}

fn Model.follow(edit self, step: Step) {
  count = @parcels.size
  match step {
    :deliver(who) => @deliver(who)
    :name(parcel, neighbor) => @name(Int(parcel) % count, neighbor)
    :withdraw(parcel, who) => @withdraw(Int(parcel) % count, who)
    :collect(parcel, none, who) => @collect([Int(parcel) % count], who)
    :collect(parcel, some(another), who) =>
      @collect([Int(parcel) % count, Int(another) % count], who)
    :send_back(parcel) => @send_back(Int(parcel) % count)
    :move_out_or_in(who) => @move_out_or_in(who)
    :swap_address(who) => @swap_address(who)
    :disable_or_enable(who) => @disable_or_enable(who)
    :crash => {
      kill()
      start([])
    }
  }
}

// A 500 would mean that only a rule on the saved data stopped the call.
fn expect_outcome(reply: Reply, is_allowed: Bool) {
  expect if is_allowed { reply.status() == 200 } else { 400 <= reply.status() < 500 }
}

fn Model.deliver(edit self, owner: Who) {
  logging = Server.deliveries.log(@residents[Int(owner)].id, none, a_box)
  if @residents[Int(owner)].has_left { return expect_outcome(@desk.post_call(logging), false) }
  @parcels.push(ModelParcel { id: @desk.send(logging), owner })
}

fn Model.name(edit self, at: Int, neighbor: Who) {
  ModelParcel { id, owner, is_waiting, .. } = @parcels[at]
  is_allowed = is_waiting
    and @is_recognized(owner)
    and neighbor != owner
    and not @residents[Int(neighbor)].has_left
  naming = Server.my_parcels.name_neighbor([id], @residents[Int(neighbor)].id)
  expect_outcome(@residents[Int(owner)].client.post_call(naming), is_allowed)
  if is_allowed { @parcels[at].neighbor = neighbor }
}

fn Model.withdraw(edit self, at: Int, who: Who) {
  is_allowed = @parcels[at].is_waiting and @parcels[at].owner == who and @is_recognized(who)
  withdrawing = Server.my_parcels.withdraw_neighbor(@parcels[at].id)
  expect_outcome(@residents[Int(who)].client.post_call(withdrawing), is_allowed)
  if is_allowed { @parcels[at].neighbor = none }
}

fn Model.collect(edit self, ticked: [Int], who: Who) {
  is_allowed = Set.of(ticked).size == ticked.size and ticked.all(at => @parcels[at].may_go_to(who))
  handing = Server.pickups.hand_over(@residents[Int(who)].id, ticked.map(at => @parcels[at].id))
  expect_outcome(@desk.post_call(handing), is_allowed)
  if not is_allowed { return }
  for at in ticked { @parcels[at].is_waiting = false }
}

fn Model.send_back(edit self, at: Int) {
  expect_outcome(@desk.post_call(Server.desk.send_back(@parcels[at].id)), @parcels[at].is_waiting)
  @parcels[at].is_waiting = false
}

fn Model.move_out_or_in(edit self, who: Who) {
  edit resident = @residents[Int(who)]
  if resident.has_left {
    @desk.send(Server.residents.move_back_in(resident.id))
    resident.has_left = false
    return
  }

  resident.has_left = not @parcels.any(parcel => parcel.is_waiting and parcel.owner == who)
  expect_outcome(@desk.post_call(Server.residents.move_out(resident.id)), resident.has_left)
  for edit parcel in @parcels {
    if resident.has_left and parcel.neighbor == who { parcel.neighbor = none }
  }
}

fn Model.swap_address(edit self, who: Who) {
  edit resident = @residents[Int(who)]
  resident.is_readdressed = not resident.is_readdressed
  domain = if resident.is_readdressed { "example.org" } else { "example.com" }
  saved = @desk.send(Server.residents.list())[Int(who)].details
  changed = Details { ..saved, email: Email.read("{who.name}@{domain}") }
  _ = @desk.send(Server.residents.update(resident.id, Edit.of(saved, changed)))
  for edit parcel in @parcels {
    if parcel.owner == who { parcel.neighbor = none }
  }
}

fn Model.disable_or_enable(edit self, who: Who) {
  edit resident = @residents[Int(who)]
  resident.is_disabled = not resident.is_disabled
  @desk.send(Server.people.set_disabled(id_of(@desk, who.name), resident.is_disabled))
  if not resident.is_disabled {
    resident.client = signed_in(who.name)
    return
  }

  for edit parcel in @parcels {
    if parcel.owner == who and not resident.is_readdressed { parcel.neighbor = none }
  }
}

fn Model.compare_for(self, who: Who) {
  resident = @residents[Int(who)]
  expected = @parcels.filter(parcel => parcel.may_go_to(who)).map(parcel => parcel.id).sorted()
  stops = @desk.send(Server.pickups.prepare(resident.id)).stops
  expect stops.flat_map(stop => stop.parcels.map(parcel => parcel.id)).sorted() == expected

  if resident.is_disabled {
    return expect_outcome(resident.client.post_call(Server.my_parcels.overview()), false)
  }

  overview = resident.client.send(Server.my_parcels.overview())
  expect (overview is not none) == @is_recognized(who)
  seen = overview else return
  expect (seen.waiting.map(it => it.id) + seen.errands.map(it => it.id)).sorted() == expected
  expect seen.earlier.size
    == @parcels.count(parcel => parcel.owner == who and not parcel.is_waiting)
}
