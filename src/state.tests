// These tests break each rule on purpose. The mutations never do, so nothing else would notice if
// one were weakened.
import email { Email }
import zone { Zone }
import ./days { march, utc, Days }
import ./rows { Departure, Outcome, Setting }

// Ann Lee, Lou Lee and Cy Diaz have accounts with the same ids. Cubbies a1 to a3 hold two parcels.
pub fn empty_room() -> State {
  var db = State {}
  for (id, surname) in [("ann", "Lee"), ("lou", "LEE"), ("cy", "Diaz")] {
    move_in(edit db, id, surname)
  }

  for id in ["a1", "a2", "a3"] { db.cubbies.put(id, Cubby { label: id, capacity: 2 }) }
  db
}

pub fn move_in(edit db: State, id: Str, surname: Str) {
  address = Email.read("{id}@example.com")
  db.accounts.put(id, Account { name: id, email: address })
  db.residents.put(id, Resident { given_name: id, surname, unit: "1", email: address })
}

pub fn shelve(edit db: State, id: Str, owner_id: Str, cubby_id: Text?) {
  db.parcels.put(id, Parcel { owner_id, cubby_id, arrived_at: Moment.epoch() })
}

pub fn depart(edit db: State, id: Str, outcome: Outcome) {
  departure = Departure { outcome, at: Moment.epoch(), clerk_id: "clerk" }
  _ = db.parcels.update(id, parcel => { parcel.departure = departure })
}

fn switch(edit db: State, id: Str, setting: Setting) {
  _ = db.parcels.update(id, parcel => { parcel = parcel.set_to(setting) })
}

fn name(edit db: State, id: Str, neighbor_id: Text?) {
  switch(edit db, id, if neighbor_id is some(named) { :named(named) } else { :only_me })
}

fn move(edit db: State, id: Str, cubby_id: Text?) {
  _ = db.parcels.update(id, parcel => { parcel.cubby_id = cubby_id })
}

fn move_out(edit db: State, id: Str) {
  _ = db.residents.update(id, resident => { resident.has_moved_out = true })
}

fn readdress(edit db: State, id: Str, address: Str) {
  _ = db.residents.update(id, resident => { resident.email = Email.read(address) })
}

fn choose(edit db: State, owner_id: Str, neighbor_id: Str, last_day: Int = 4) {
  chosen = Days(march(3), march(last_day), Zone.new_utc())
  db.choices.put(owner_id, Choice { neighbor_id, days: chosen })
}

const di = Resident { given_name: "Di", surname: "Wu", unit: "4d" }

// Returns the name of the rule that this edit breaks, or "". Ann's "box" and Cy's "tube" fill a1,
// and she has named Cy for the box. Lou's "bag" is in a2, Ann has collected "gone", Ex has moved
// out, and an older release listed Di twice. Fay has chosen Gus as her standing neighbor for March
// 3 and 4. Her parcel "follows" follows him, and "hers" is on "Only me". The same change disables
// the account at `disabled_address`, if there is one, and queues a mail of removal to everyone but
// `untold`.
fn broken_by(
  user_id: Str,
  make_edit: fn(edit State),
  disabled_address: Str = "",
  untold: Str = "",
  at: Str = "03-01T09:00:00",
) -> Text {
  var before = empty_room()
  shelve(edit before, "box", "ann", "a1")
  name(edit before, "box", "cy")
  shelve(edit before, "tube", "cy", "a1")
  shelve(edit before, "bag", "lou", "a2")
  before.labels.put("bag", Private("lou", Label { carrier: :dhl, shape: :bag }))
  shelve(edit before, "gone", "ann", "a3")
  name(edit before, "gone", "cy")
  depart(edit before, "gone", :released("ann"))
  move_in(edit before, "ex", "Gray")
  move_out(edit before, "ex")
  for id in ["di", "di again"] { before.residents.put(id, di) }
  move_in(edit before, "fay", "Cole")
  move_in(edit before, "gus", "Dunn")
  choose(edit before, "fay", "gus")
  for id in ["follows", "hers"] { shelve(edit before, id, "fay", none) }
  switch(edit before, "hers", :only_me)

  role = if user_id == "clerk" { Role.staff } else { Role.member }
  var tx = saved_state.fake_tx(user_id, utc(at), role.rank())
  if not disabled_address.is_empty() {
    member = members.add_account(edit tx, disabled_address, members.no_password(), database)
    members.disable(edit tx, member.id, members.allowed_by_app(), database)
    before.accounts.put(member.id, Account { name: "Any", email: Email.read(disabled_address) })
  }

  for id, resident in before.residents.all().to_map() {
    if id != untold and resident.email is some(address) { removal_mail.tell(edit tx, address) }
  }

  var after = copy before
  make_edit(edit after)
  saved_state.run_rules(before, after, edit tx)
  if tx.broken_rule is some(rule) { "{rule.text()}" } else { "" }
}

test "a parcel that has left never changes" {
  rule = "a parcel that has left never changes"
  expect broken_by("clerk", db => depart(edit db, "gone", :released("cy"))) == rule
  expect broken_by("clerk", db => shelve(edit db, "gone", "ann", "a3")) == rule
}

test "a parcel never changes owner, and is never erased" {
  rule = "a parcel never changes owner, and is never erased"
  expect broken_by("clerk", db => shelve(edit db, "bag", "cy", "a2")) == rule
  expect broken_by("clerk", db => db.parcels.remove("bag")) == rule
}

// The clerk corrects Lou's bag to the entry "new", and then makes this edit in the same change.
fn broken_by_correcting_with(make_edit: fn(edit State)) -> Text {
  broken_by("clerk", db => {
    depart(edit db, "bag", :corrected("new"))
    shelve(edit db, "new", "ann", "a2")
    make_edit(edit db)
  })
}

test "a corrected parcel goes on waiting where it was" {
  rule = "a corrected parcel goes on waiting where it was"
  expect broken_by_correcting_with(_ => {}) == ""
  expect broken_by_correcting_with(db => db.parcels.remove("new")) == rule
  expect broken_by_correcting_with(db => depart(edit db, "new", :sent_back)) == rule
  expect broken_by_correcting_with(db => shelve(edit db, "new", "lou", "a2")) == rule
  expect broken_by_correcting_with(db => move(edit db, "new", "a3")) == rule
  expect broken_by_correcting_with(db => {
    _ = db.parcels.update("new", parcel => { parcel.arrived_at = utc("03-01T09:00:00") })
  }) == rule

  expect broken_by("clerk", db => depart(edit db, "tube", :corrected("box"))) == rule
}

test "a parcel goes only to its owner, or to its named or standing neighbor" {
  rule = "a parcel goes only to its owner, or to its named or standing neighbor"
  expect broken_by("clerk", db => depart(edit db, "box", :released(each("ann", "cy")))) == ""
  expect broken_by("clerk", db => depart(edit db, "box", :released("lou"))) == rule
  expect broken_by("clerk", db => depart(edit db, "tube", :released("ann"))) == rule
}

test "a parcel goes to a standing neighbor only on the chosen days, and only if it follows them" {
  rule = "a parcel goes only to its owner, or to its named or standing neighbor"
  (id, collector) = (each("follows", "hers", "bag"), each("gus", "cy"))
  at = each("03-02T23:59:59.999", "03-03T00:00:00", "03-04T23:59:59.999", "03-05T00:00:00")
  is_chosen_day = at.starts_with("03-03") or at.starts_with("03-04")
  expect broken_by("clerk", db => depart(edit db, id, :released(collector)), at: at)
    == if id == "follows" and collector == "gus" and is_chosen_day { "" } else { rule }
}

test "only a parcel's owner can name a neighbor" {
  rule = "only a parcel's owner can name a neighbor"
  expect broken_by("ann", db => name(edit db, "box", "lou")) == ""
  expect broken_by(each("lou", "cy", "clerk", ""), db => name(edit db, "box", "lou")) == rule
}

test "only its owner switches a parcel to or from following" {
  rule = "only its owner switches a parcel to or from following"
  (id, setting) = each(("hers", Setting.follows_standing), ("follows", Setting.only_me))
  expect broken_by("fay", db => switch(edit db, id, setting)) == ""
  expect broken_by("clerk", db => switch(edit db, id, setting)) == rule
  expect broken_by("clerk", db => {
    readdress(edit db, "ann", "new@example.com")
    switch(edit db, "box", :follows_standing)
  }) == rule

  expect broken_by("clerk", db => {
    shelve(edit db, "new", "fay", none)
    switch(edit db, "new", :only_me)
  }) == rule
}

// The clerk makes this edit, and withdraws Cy from Ann's box in the same change.
fn broken_by_withdrawing_with(make_edit: fn(edit State)) -> Text {
  broken_by("clerk", db => {
    make_edit(edit db)
    name(edit db, "box", none)
  })
}

test "only the owner, a new address, a disabled account or a move out withdraws a neighbor" {
  rule = "only the owner, a new address, a disabled account or a move out withdraws a neighbor"
  expect broken_by("ann", db => name(edit db, "box", none)) == ""
  expect broken_by_withdrawing_with(db => readdress(edit db, "ann", "new@example.com")) == ""
  expect broken_by("clerk", db => name(edit db, "box", none)) == rule
  expect broken_by_withdrawing_with(db => move(edit db, "box", "a3")) == rule
  expect broken_by_withdrawing_with(db => depart(edit db, "box", :released("cy"))) == rule
  expect broken_by_withdrawing_with(db => move_in(edit db, "ann", "Wu")) == rule
  expect broken_by_withdrawing_with(db => readdress(edit db, "cy", "new@example.com")) == rule

  address = each("ann@example.com", "cy@example.com", "stranger@example.com")
  expect broken_by("clerk", db => name(edit db, "box", none), disabled_address: address)
    == if address == "ann@example.com" { "" } else { rule }
}

test "nobody chooses a standing neighbor for another" {
  rule = "nobody chooses a standing neighbor for another"
  other = each("gus", "lou", "clerk", "")
  expect broken_by("fay", db => choose(edit db, "fay", "lou")) == ""
  expect broken_by(other, db => choose(edit db, "fay", "lou")) == rule
  expect broken_by(other, db => choose(edit db, "fay", "gus", last_day: 5)) == rule
  expect broken_by(other, db => choose(edit db, "ann", "gus")) == rule
}

test "only a change with no caller moves a choice to another zone, and not once it's over" {
  moved = Days(march(3), march(4), zone.parse_posix("EST5") else panic("that's a zone"))
  (user_id, at) = (each("", "gus", "clerk"), each("03-04T23:00:00", "03-05T01:00:00"))
  expect broken_by(
    user_id,
    db => db.choices.put("fay", Choice { neighbor_id: "gus", days: moved }),
    at: at,
  )
    == if user_id == "" and at.starts_with("03-04") {
      ""
    } else {
      "nobody chooses a standing neighbor for another"
    }
}

// The clerk makes this edit, and ends Fay's choice in the same change.
fn broken_by_ending_with(make_edit: fn(edit State)) -> Text {
  broken_by("clerk", db => {
    make_edit(edit db)
    db.choices.remove("fay")
  })
}

test "only the owner, a new address, a disabled account or a move out ends a standing choice" {
  rule = "only the owner, a new address, a disabled account or a move out ends a standing choice"
  expect broken_by("fay", db => db.choices.remove("fay")) == ""
  expect broken_by(each("gus", "clerk", ""), db => db.choices.remove("fay")) == rule
  expect broken_by_ending_with(db => readdress(edit db, "fay", "new@example.com")) == ""
  expect broken_by_ending_with(db => readdress(edit db, "gus", "new@example.com")) == rule
  expect broken_by_ending_with(db => move_in(edit db, "fay", "Wu")) == rule
  expect broken_by_ending_with(db => move_out(edit db, "gus")) == ""

  address = each("fay@example.com", "gus@example.com")
  expect broken_by("clerk", db => db.choices.remove("fay"), disabled_address: address)
    == if address == "fay@example.com" { "" } else { rule }
}

test "a standing choice is between two current residents" {
  rule = "a standing choice is between two current residents"
  expect broken_by("fay", db => choose(edit db, "fay", each("fay", "ex", "nobody"))) == rule
  expect broken_by("clerk", db => {
    for id in ["follows", "hers"] { depart(edit db, id, :sent_back) }
    move_out(edit db, each("fay", "gus"))
  }) == rule
}

test "a resident's new address withdraws their neighbors" {
  rule = "a resident's new address withdraws their neighbors"
  address = each("new@example.com", "")
  expect broken_by("clerk", db => readdress(edit db, "ann", address)) == rule
  expect broken_by("clerk", db => readdress(edit db, "cy", address)) == ""
  expect broken_by("clerk", db => readdress(edit db, "fay", address)) == rule
  expect broken_by("clerk", db => readdress(edit db, "gus", address)) == ""
}

test "an address that comes off a listing is mailed" {
  rule = "an address that comes off a listing is mailed"
  (id, address) = (each("lou", "ex"), each("new@example.com", ""))
  expect broken_by("clerk", db => readdress(edit db, id, address), untold: id) == rule
  expect broken_by("clerk", db => readdress(edit db, id, address), untold: "cy") == ""
}

test "nothing waits for someone who has moved out" {
  rule = "nothing waits for someone who has moved out"
  (has_collected, is_withdrawn, gets_another) =
    (each(false, true), each(false, true), each(false, true))
  broken = broken_by("clerk", db => {
    if has_collected { depart(edit db, "tube", :released("cy")) }
    if is_withdrawn { name(edit db, "box", none) }
    move_out(edit db, "cy")
    if gets_another { shelve(edit db, "new", "cy", none) }
  })

  expect broken == if has_collected and is_withdrawn and not gets_another { "" } else { rule }
  expect broken_by("clerk", db => shelve(edit db, "new", "ex", none)) == rule
}

test "a named neighbor is another current resident" {
  expect broken_by("ann", db => name(edit db, "box", Text(each("ann", "ex", "nobody"))))
    == "a named neighbor is another current resident"
}

test "only the desk logs, moves, corrects and releases parcels" {
  rule = "only the desk logs, moves, corrects and releases parcels"
  expect broken_by("lou", db => shelve(edit db, each("new", "bag"), "lou", "a3")) == rule
  expect broken_by("lou", db => depart(edit db, "bag", :released("lou"))) == rule
  expect broken_by("lou", db => {
    depart(edit db, "bag", :corrected("new"))
    shelve(edit db, "new", "ann", "a2")
  }) == rule

  expect broken_by("lou", db => name(edit db, "box", none)) == rule
}

test "no cubby has more parcels than it holds" {
  rule = "no cubby has more parcels than it holds"
  expect broken_by("clerk", db => shelve(edit db, "new", "cy", "a2")) == ""
  expect broken_by("clerk", db => db.cubbies.remove("a3")) == ""
  expect broken_by("clerk", db => shelve(edit db, "new", "cy", each("a1", "z9"))) == rule
  expect broken_by("clerk", db => db.cubbies.put("a1", Cubby { label: "a1", capacity: 1 })) == rule
  expect broken_by("clerk", db => db.cubbies.remove("a2")) == rule
}

test "namesakes never share a cubby" {
  rule = "namesakes never share a cubby"
  expect broken_by("clerk", db => shelve(edit db, "new", "lou", each("a2", "a3"))) == ""
  expect broken_by("clerk", db => shelve(edit db, "new", "ann", "a2")) == rule
  expect broken_by("clerk", db => move(edit db, "box", "a2")) == rule
  expect broken_by("clerk", db => move_in(edit db, "cy", "Lée")) == rule
}

test "only the desk keeps the cubbies and the directory" {
  rule = "only the desk keeps the cubbies and the directory"
  expect broken_by("clerk", db => move_in(edit db, "flo", "Wu")) == ""
  expect broken_by("ann", db => move_in(edit db, "ann", "Wu")) == rule
  expect broken_by("ann", db => db.cubbies.remove("a3")) == rule
}

test "a listing is never edited into someone else" {
  (given_name, surname, unit) = (each("lou", "Di"), each("LEE", "Wu"), each("1", "2"))
  address = each("lou@example.com", "di@example.com", "")
  broken = broken_by("clerk", db => {
    db.residents.put("lou", Resident { given_name, surname, unit, email: Email.read(address) })
  })

  kept = [given_name == "lou", surname == "LEE", address == "lou@example.com"].count(it => it)
  expect broken == if kept >= 2 { "" } else { "a listing is never edited into someone else" }
}

test "nobody comes to be listed twice, but a pair that's saved can stay" {
  rule = "nobody comes to be listed twice"
  as_cy = Resident { given_name: " CY", surname: "diaz", unit: "1" }
  expect broken_by("clerk", db => db.residents.put("new", each(as_cy, di))) == rule
  expect broken_by("clerk", db => db.residents.put("new", Resident { ..as_cy, unit: "2" })) == ""
  expect broken_by("clerk", db => db.residents.put("new", Resident { ..di, has_moved_out: true }))
    == ""
  expect broken_by("clerk", db => db.residents.put("di", Resident { ..di, unit: "4D" })) == ""
  expect broken_by("clerk", db => readdress(edit db, "di", "di@example.com")) == ""
  expect broken_by("clerk", db => move_out(edit db, "di")) == ""
  expect broken_by("clerk", db => {
    for id in ["di", "di again"] { db.residents.put(id, Resident { ..di, unit: "5e" }) }
  }) == rule

  expect broken_by("clerk", db => {
    move_in(edit db, "ex", "Gray")
    db.residents.put("new", Resident { given_name: "Ex", surname: "Gray", unit: "1" })
  }) == rule
}

test "only the desk can change someone else's account" {
  rule = "only the desk can change someone else's account"
  account = Account { name: "Annie", email: Email.read("ann@example.com") }
  expect broken_by(each("ann", "clerk"), db => db.accounts.put("ann", account)) == ""
  expect broken_by("lou", db => db.accounts.put("ann", account)) == rule
}

test "a parcel's owner is in the directory, and stays" {
  rule = "a parcel's owner is in the directory, and stays"
  expect broken_by("clerk", db => shelve(edit db, "new", "nobody", "a3")) == rule
  expect broken_by("clerk", db => db.residents.remove("lou")) == rule
}

test "a label belongs to its parcel's owner, and never changes" {
  rule = "a label belongs to its parcel's owner, and never changes"
  label = Label { carrier: :ups, shape: :box }
  expect broken_by("clerk", db => db.labels.put("box", Private("ann", label))) == ""
  expect broken_by("clerk", db => db.labels.put(each("box", "bag"), Private("lou", label))) == rule
}

test "an account's address never changes" {
  account = Account { name: "Lou", email: Email.read("ann@example.com") }
  expect broken_by(each("lou", "clerk"), db => db.accounts.put("lou", account))
    == "an account's address never changes"
}
