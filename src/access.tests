import calls { Edit }
import email { Email }
import server/access_test { Customer }
import server/scenarios { TestClient, anonymous, checkpoint, wait }
import server/two_worlds
import ../share/descriptions { Description }
import ./account { joined, mailed_code, signed_in }
import ./building { a_box, building, details, let_mail_go, medicine_box }
import ./days { march }
import ./deliveries
import ./main { play }
import ./my_parcels
import ./pickups
import ./residents { Details }
import ./sample
import ./people { invited }
import ./reset
import ./standing
import ./desk

// This fails if a user can see or change what's another's, or use what's only for staff. It finds
// each export by itself.
test "each route keeps users apart" with scenarios {
  set_time_limit(5m)
  access_test.run(play, set_up_users, [
    :shared("/_calls/account/join"),
    :shared("/_calls/reset/*"),
    :shared_reply("/_calls/my_parcels/neighbors"),
    :shared_input("/_calls/my_parcels/name_neighbor", "neighbor_id"),
    :shared_input("/_calls/standing/choose", "neighbor_id"),
  ])
}

// The test above lets a `:shared` route send anything. This one plays a scene twice, changing only
// a secret, and fails if any route then sends an outsider something different.
test "only staff can tell what a member's email address is" with scenarios {
  set_time_limit(5m)
  two_worlds.run(play, worlds => {
    (admin, (bo, _)) = (signed_in("admin"), invited("bo"))
    _ = worlds.secretly_either(
      owner: admin,
      outsiders: [bo, anonymous()],
      () => admin.post_call(Server.people.invite("Ann", "ann@example.com", :member)),
      () => admin.post_call(Server.people.invite("Ann", "amy@example.com", :member)),
    )
    try_other_calls([bo, anonymous()])
  })
}

test "a resident can't tell what a neighbor's email address is" with scenarios {
  set_time_limit(5m)
  two_worlds.run(play, worlds => {
    (b, di) = (building(), details("Di", "Wu", "4D"))
    _ = worlds.secretly_either(
      owner: b.desk,
      outsiders: [b.bo.client],
      () => b.desk.post_call(Server.residents.add(di)),
      () => b.desk.post_call(Server.residents.add(Details {
        ..di,
        email: Email.read("wu@example.com"),
      })),
    )
    try_other_calls([b.bo.client])
  })
}

test "neither a neighbor nor a stranger can tell that a resident has a parcel" with scenarios {
  set_time_limit(5m)
  two_worlds.run(play, worlds => {
    b = building()
    outsiders = [b.bo.client, joined("mal"), anonymous()]
    b.bo.client.send(Server.my_parcels.name_neighbor([b.deliver(b.bo)], b.cy.id))
    logging = Server.deliveries.log(b.ann.id, b.a2, a_box)
    _ = worlds.secretly(owner: b.ann.client, outsiders: outsiders, () => b.desk.post_call(logging))
    try_other_calls(outsiders)
    for outsider in outsiders {
      _ = outsider.post_call(Server.account.me())
      _ = outsider.post_call(Server.my_parcels.overview())
      _ = outsider.post_call(Server.my_parcels.neighbors())
    }

    // Until Ann's mail has gone, its job can give the two worlds different random session tokens.
    wait(5m)
  })
}

test "a named neighbor can't tell what's on the parcel's label" with scenarios {
  set_time_limit(5m)
  two_worlds.run(play, worlds => {
    b = building()
    pills = Description { carrier: :dhl, shape: :bag, tracking: "77", note: "From the pharmacy" }
    _ = worlds.secretly_either(
      owner: b.ann.client,
      outsiders: [b.cy.client],
      () => b.desk.post_call(Server.deliveries.log(b.ann.id, b.a1, a_box)),
      () => b.desk.post_call(Server.deliveries.log(b.ann.id, b.a1, pills)),
    )
    waiting = b.ann.client.send(Server.my_parcels.overview())?.waiting else []
    b.ann.client.send(Server.my_parcels.name_neighbor([waiting[0].id], b.cy.id))
    try_other_calls([b.cy.client])
  })
}

// Cy is named for one of Ann's parcels, and is the standing neighbor of her own standing neighbor.
test "no other resident can tell for which days a standing neighbor is chosen" with scenarios {
  set_time_limit(5m)
  two_worlds.run(play, worlds => {
    b = building()
    medicine = b.deliver_behind_desk(b.ann, description: medicine_box)
    let_mail_go()

    b.ann.client.send(Server.my_parcels.name_neighbor([medicine], b.cy.id))
    b.bo.choose(b.cy)
    outsiders = [b.cy.client, anonymous()]
    _ = worlds.secretly_either(
      owner: b.ann.client,
      outsiders: outsiders,
      () => b.ann.client.post_call(Server.standing.choose(b.bo.id, march(1), march(4))),
      () => b.ann.client.post_call(Server.standing.choose(b.bo.id, march(3), march(9))),
    )
    try_other_calls(outsiders)
  })
}

// It's either before Bo's first day, or he may collect but the parcel is kept from him.
test "a standing neighbor can't tell what becomes of a parcel that they may not collect"
    with scenarios {
  set_time_limit(5m)
  has_begun = each(false, true)
  two_worlds.run(play, worlds => {
    b = building()
    medicine = b.deliver_behind_desk(b.ann, description: medicine_box)
    let_mail_go()

    b.ann.choose(b.bo, first: march(if has_begun { 1 } else { 3 }))
    if has_begun {
      b.ann.client.send(Server.my_parcels.withdraw_neighbor(medicine))
    }

    collecting = Server.pickups.hand_over(b.ann.id, [medicine])
    _ = worlds.secretly(
      owner: b.ann.client,
      outsiders: [b.bo.client],
      () => b.desk.post_call(collecting),
    )
    expect b.bo.client.send(Server.my_parcels.name_neighbor([medicine], b.cy.id)) fails e
      and e.kind is :not_found
    try_other_calls([b.bo.client])
  })
}

// Their account stays signed in, and their address stays in the directory.
test "someone who has moved out can't tell who has moved in" with scenarios {
  set_time_limit(5m)
  two_worlds.run(play, worlds => {
    b = building()
    b.ann.client.send(Server.my_parcels.name_neighbor([b.deliver(b.ann)], b.cy.id))
    b.desk.send(Server.residents.move_out(b.cy.id))
    adding = Server.residents.add(details("Di", "Wu", "5A"))
    _ = worlds.secretly(
      owner: b.ann.client,
      outsiders: [b.cy.client],
      () => b.desk.post_call(adding),
    )
    try_other_calls([b.cy.client])
  })
}

test "someone who has moved out can't tell what became of a parcel that they were named for"
    with scenarios {
  set_time_limit(5m)
  two_worlds.run(play, worlds => {
    b = building()
    box = b.deliver(b.ann)
    b.ann.client.send(Server.my_parcels.name_neighbor([box], b.cy.id))
    b.desk.send(Server.residents.move_out(b.cy.id))
    collecting = Server.pickups.hand_over(b.ann.id, [box])
    _ = worlds.secretly(
      owner: b.ann.client,
      outsiders: [b.cy.client],
      () => b.desk.post_call(collecting),
    )
    try_other_calls([b.cy.client])
  })
}

test "someone whose address was replaced can't tell what became of that resident's parcel"
    with scenarios {
  set_time_limit(5m)
  two_worlds.run(play, worlds => {
    (b, saved) = (building(), details("Ann", "Lee", "4A"))
    stranger = b.ann.client
    box = b.deliver(b.ann)
    stranger.send(Server.my_parcels.name_neighbor([box], b.cy.id))
    corrected = Details { ..saved, email: Email.read("annie@example.com") }
    _ = b.desk.send(Server.residents.update(b.ann.id, Edit.of(saved, corrected)))

    collecting = Server.pickups.hand_over(b.ann.id, [box])
    _ = worlds.secretly(
      owner: joined("annie"),
      outsiders: [stranger],
      () => b.desk.post_call(collecting),
    )
    expect stranger.send(Server.my_parcels.name_neighbor([box], b.cy.id)) fails e
      and e.kind is :forbidden
    try_other_calls([stranger])
  })
}

test "the wrong resident and their neighbor can't tell what became of a corrected parcel"
    with scenarios {
  set_time_limit(5m)
  two_worlds.run(play, worlds => {
    b = building()
    medicine = b.deliver_behind_desk(b.ann, description: medicine_box)
    b.ann.client.send(Server.my_parcels.name_neighbor([medicine], b.cy.id))
    id = b.desk.send(Server.desk.correct(medicine, b.bo.id))
    wait(5m)

    (outsiders, collecting) = ([b.ann.client, b.cy.client], Server.pickups.hand_over(b.bo.id, [id]))
    _ = worlds.secretly(
      owner: b.bo.client,
      outsiders: outsiders,
      () => b.desk.post_call(collecting),
    )
    expect b.ann.client.send(Server.my_parcels.name_neighbor([medicine], b.cy.id)) fails e
      and e.kind is :not_found
    try_other_calls(outsiders)

    // Until the server is idle, the two worlds can draw different random session tokens.
    wait(1m)
  })
}

// `two_worlds` can't make up these calls by itself.
fn try_other_calls(outsiders: [TestClient]) {
  (admin, ann) = (signed_in("admin"), details("Ann", "Lee", "1A"))
  for i, outsider in outsiders {
    expect outsider.send(Server.residents.update("ann", Edit.of(ann, ann))) fails _
    expect outsider.send(Server.residents.add_list("Di, Wu, 4D, wu@example.com")) fails _
    expect outsider.send(Server.sample.load()) fails _
    expect outsider.send(Server.reset.set_password("a-guess", "a-password")) fails _

    // Only a code that was really mailed gets any further.
    since = checkpoint()
    admin.send(Server.people.invite("Guest", "guest{i}@example.com", :member))
    outsider.send(Server.reset.set_password(mailed_code("guest{i}", since), "a-password"))
  }
}

// List what a lower role may use after `except`, so that a route that's added later is refused too.
const only_for_admins = """
  /_calls/people/* except /_calls/people/list /_calls/people/invite /_calls/people/withdraw
  /_calls/people/set_disabled
  """

// This is called for each of two users, on one server. If the test can't make an export work, it
// prints a line to add here, and a release waits for that.
fn set_up_users(name: Str) -> Customer {
  (user, signed_out, admin) = (joined(name), joined("old-{name}"), signed_in("admin"))
  expect signed_out.post("/_calls/sign_out", "").status() == 204
  ((clerk, _), (leaver, leaver_id)) =
    (invited("clerk-{name}", :staff), invited("left-{name}", :staff))

  resident_id = admin.send(Server.residents.add(details(name, name, "1A")))
  neighbor_id = admin.send(Server.residents.add(details("next-{name}", "Next", "1B")))
  description = Description { ..a_box, note: "A present for {name}" }
  parcel_id = admin.send(Server.deliveries.log(resident_id, none, description))
  user.send(Server.my_parcels.name_neighbor([parcel_id], neighbor_id))
  user.send(Server.standing.choose(neighbor_id, none, none))
  collected =
    List.filled_by(2, _ => admin.send(Server.deliveries.log(resident_id, none, description)))
  admin.send(Server.pickups.hand_over(resident_id, collected))

  // The leaver lives here too, and has been asked to collect a parcel.
  errand_id = admin.send(Server.deliveries.log(resident_id, none, description))
  leaver_home = admin.send(Server.residents.add(details("left-{name}", "Left", "1C")))
  user.send(Server.my_parcels.name_neighbor([errand_id], leaver_home))
  _ = leaver.send(Server.pickups.prepare(resident_id))

  Customer {
    people: [user],
    staff: [copy admin, copy clerk],  // They may see every user's data.
    staff_only: [
      "/_calls/cubbies/*", "/_calls/deliveries/*", "/_calls/desk/*", "/_calls/history/*",
      "/_calls/people/*", "/_calls/pickups/*", "/_calls/residents/*", "/_calls/sample/*",
    ],
    refused: [(signed_out, "/_calls/account/me"), (clerk, only_for_admins)],
    leavers: [(leaver, admin.new_call(Server.people.set_disabled(leaver_id, true)))],
  }
}
