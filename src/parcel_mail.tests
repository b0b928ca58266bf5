import calls { Edit }
import server/scenarios { Checkpoint, checkpoint, day, kill, last_as_reply, set_peer, start, wait }
import ./account { signed_in }
import ./building { Building, a_box, building, details, let_mail_go, medicine_box, skip_to }
import ./days { march, utc }
import ./deliveries
import ./desk
import ./main { play }
import ./my_parcels
import ./pickups
import ./residents { Details }
import ./standing

with scenarios

// Returns the first line of the only mail to them.
pub fn only_mail(since: Checkpoint, name: Str) -> Text {
  sent = since.outgoing_calls("MAIL {name}@example.com")
  expect sent.size == 1
  Text(last_as_reply(sent).body.lines()[0])
}

test "parcels that arrive together make one mail, even across a crash, and an undone one makes none" {
  play(() => {
    (b, since) = (building(), checkpoint())
    ids = [b.ann, b.lou, b.ann].map(owner => b.deliver(owner))
    wait(1m)
    b.desk.send(Server.desk.strike_out(ids[1]))
    kill()
    start([])
    wait(5m)
    expect only_mail(since, "ann").starts_with("You have 2 parcels at the front desk.")
    expect since.outgoing_calls("MAIL lou@example.com").is_empty()
  })
}

test "an owner is told if a neighbor collects or a parcel is sent back, but not of their own pickup" {
  play(() => {
    b = building()
    ids = [b.ann, b.lou, b.cy].map(owner => b.deliver(owner))
    b.ann.client.send(Server.my_parcels.name_neighbor([ids[0]], b.cy.id))
    wait(5m)

    since = checkpoint()
    b.desk.send(Server.pickups.hand_over(b.cy.id, [ids[0], ids[2]]))
    b.desk.send(Server.desk.send_back(ids[1]))
    wait(1m)
    expect only_mail(since, "ann").ends_with("Cy Diaz in 5A has it.")
    expect only_mail(since, "lou").starts_with("A parcel of yours has been sent back.")
    expect since.outgoing_calls("MAIL cy@example.com").is_empty()
  })
}

test "a mail that's still to be sent doesn't go to an address that has been replaced" {
  play(() => {
    (b, since, saved) = (building(), checkpoint(), details("Ann", "Lee", "4A"))
    _ = b.deliver(b.ann)
    corrected = Details { ..saved, email: Email.read("annie@example.com") }
    _ = b.desk.send(Server.residents.update(b.ann.id, Edit.of(saved, corrected)))
    wait(5m)
    expect only_mail(since, "annie").starts_with("You have 1 parcel at the front desk.")
    expect only_mail(since, "ann").starts_with("The front desk has taken this address off")
  })
}

fn neighbor_mail(count: Str, owner: Str = "Ann Lee in 4A") -> Text {
  "You can collect {count} for a neighbor. {owner} has chosen you to collect from the front desk."
}

test "a standing neighbor gets one mail two minutes after the last event, unless the choice has ended" {
  play(() => {
    b = building()
    _ = b.deliver_behind_desk(b.ann, description: medicine_box)
    let_mail_go()

    (since, is_ended) = (checkpoint(), each(false, true))
    b.ann.choose(b.bo)
    wait(1m)
    _ = b.deliver_behind_desk(b.ann)
    wait(1m)
    if is_ended { b.ann.client.send(Server.standing.end()) }
    wait(55s)
    expect since.outgoing_calls("MAIL").is_empty()

    wait(10s)
    if is_ended {
      expect only_mail(since, "ann").ends_with("or name a neighbor to collect for you.")
    } else {
      expect only_mail(since, "bo") == neighbor_mail("2 parcels")
      expect only_mail(since, "ann").ends_with("neighbor, Bo Park in 4B, can collect 2 of them.")
    }

    wait(5m)
    expect since.outgoing_calls("MAIL").size == if is_ended { 1 } else { 2 }
    expect since.places_reached("Medicine").is_empty()
  })
}

test "a first day mails the neighbor at about 00:02, even after a restart" {
  play(() => {
    b = building()
    _ = b.deliver_behind_desk(b.ann, description: medicine_box)
    let_mail_go()

    since = checkpoint()
    b.ann.choose(b.bo, first: march(3))
    _ = b.deliver_behind_desk(b.ann)
    wait(3m)
    expect not only_mail(since, "ann").contains("Bo")
    skip_to(utc("03-02T12:00:00"))
    kill()
    start([])
    skip_to(utc("03-02T23:59:00"))
    wait(170s)
    expect since.outgoing_calls("MAIL bo@example.com").is_empty()
    wait(20s)
    expect only_mail(since, "bo") == neighbor_mail("2 parcels")
    wait(day * 2)
    expect since.outgoing_calls("MAIL").size == 2
  })
}

test "a first day that begins while the server is down is mailed, unless the days are over" {
  play(() => {
    b = building()
    _ = b.deliver_behind_desk(b.ann, description: medicine_box)
    let_mail_go()

    (since, is_over) = (checkpoint(), each(false, true))
    b.ann.choose(b.bo, first: march(3), last: march(3))
    kill()
    skip_to(utc(if is_over { "03-04T08:00:00" } else { "03-03T08:00:00" }))
    start([])
    wait(3m)
    expect since.outgoing_calls("MAIL bo@example.com").size == if is_over { 0 } else { 1 }
  })
}

test "a change that races the start of the first day doesn't lose its mail" {
  play(() => {
    b = building()
    medicine = b.deliver_behind_desk(b.ann, description: medicine_box)
    let_mail_go()

    since = checkpoint()
    b.ann.choose(b.bo, first: march(3))
    scenarios.move_clock(48h)
    if each(false, true) {
      b.ann.choose(b.bo)
    } else {
      b.ann.client.send(Server.my_parcels.name_neighbor([medicine], b.bo.id))
    }

    wait(3m)
    expect only_mail(since, "bo") == neighbor_mail("1 parcel")
  })
}

test "a named neighbor gets a mail for each owner, which counts only what they may collect" {
  play(() => {
    b = building()
    medicine = b.deliver_behind_desk(b.ann, description: medicine_box)
    let_mail_go()

    since = checkpoint()
    ids = [b.deliver_behind_desk(b.bo), b.deliver_behind_desk(b.bo), b.deliver_behind_desk(b.ann)]
    b.ann.client.send(Server.my_parcels.name_neighbor([medicine], b.cy.id))
    b.ann.client.send(Server.my_parcels.name_neighbor([ids[2]], b.ed.id))
    wait(1m)
    b.bo.client.send(Server.my_parcels.name_neighbor(ids[..2], b.cy.id))
    wait(65s)
    expect only_mail(since, "cy") == neighbor_mail("1 parcel")

    later = checkpoint()
    wait(5m)
    expect only_mail(later, "cy") == neighbor_mail("2 parcels", owner: "Bo Park in 4B")
  })
}

test "an owner and two neighbors each get one mail, which counts what they may collect by then" {
  play(() => {
    b = building()
    _ = b.deliver(b.ann)
    b.ann.choose(b.bo)
    let_mail_go()

    (since, second, third) = (checkpoint(), b.deliver(b.ann), b.deliver(b.ann))
    b.ann.client.send(Server.my_parcels.name_neighbor([second], b.cy.id))
    b.ann.client.send(Server.my_parcels.withdraw_neighbor(third))
    wait(10m)
    expect only_mail(since, "ann")
      == "You have 3 parcels at the front desk. You can come yourself, or your standing neighbor, Bo Park in 4B, can collect 1 of them."
    for name in ["bo", "cy"] { expect only_mail(since, name) == neighbor_mail("1 parcel") }
    expect since.outgoing_calls("MAIL").size == 3
  })
}

test "a neighbor is mailed again only when they gain a parcel" {
  play(() => {
    b = building()
    medicine = b.deliver_behind_desk(b.ann, description: medicine_box)
    let_mail_go()

    b.ann.choose(b.bo)
    second = b.deliver_behind_desk(b.ann)
    b.ann.client.send(Server.my_parcels.withdraw_neighbor(second))
    wait(3m)

    since = checkpoint()
    b.ann.choose(b.bo, last: march(9))
    b.ann.client.send(Server.my_parcels.name_neighbor([medicine], b.bo.id))
    b.ann.choose(b.bo, first: march(2))
    skip_to(utc("03-02T00:00:00"))
    wait(3m)
    expect since.outgoing_calls("MAIL").is_empty()

    b.ann.client.send(Server.my_parcels.follow_standing(second))
    wait(3m)
    expect only_mail(since, "bo") == neighbor_mail("2 parcels")
  })
}

test "the mail about an arrival names a standing neighbor only if they may collect something" {
  play(() => {
    b = building()
    _ = b.deliver_behind_desk(b.ann, description: medicine_box)
    let_mail_go()

    (since, follows) = (checkpoint(), each(false, true))
    b.bo.choose(b.cy)
    box = b.deliver_behind_desk(b.bo)
    if not follows {
      b.bo.client.send(Server.my_parcels.name_neighbor([box], b.ed.id))
    }

    wait(3m)
    expect only_mail(since, "bo").contains("Cy Diaz in 5A, can collect it.") == follows
    expect since.outgoing_calls("MAIL").size == if follows { 2 } else { 1 }
  })
}

test "the right resident is mailed two minutes after the last correction, and nobody else is" {
  play(() => {
    b = building()
    medicine = b.deliver(b.ann, description: medicine_box)
    is_corrected_again = each(false, true)
    wait(3m)
    skip_to(utc("03-09T10:00:00"))
    (clerk, since) = (signed_in("admin"), checkpoint())
    id = clerk.send(Server.desk.correct(medicine, b.bo.id))
    if is_corrected_again {
      wait(1m)
      _ = clerk.send(Server.desk.correct(id, b.cy.id))
    }

    wait(118s)
    expect since.outgoing_calls("MAIL").is_empty()
    wait(7s)
    expect only_mail(since, if is_corrected_again { "cy" } else { "bo" })
      .starts_with("You have 1 parcel at the front desk.")
    wait(10m)
    expect since.outgoing_calls("MAIL").size == 1
  })
}

test "after a quick correction, the wrong resident and their neighbor hear only of other parcels" {
  play(() => {
    b = building()
    medicine = b.deliver(b.ann, description: medicine_box)
    (since, has_another) = (checkpoint(), each(false, true))
    b.ann.choose(b.cy)
    if has_another { _ = b.deliver_behind_desk(b.ann) }
    wait(1m)
    _ = b.desk.send(Server.desk.correct(medicine, b.bo.id))
    wait(10m)
    expect only_mail(since, "bo").starts_with("You have 1 parcel at the front desk.")
    expect since.outgoing_calls("MAIL").size == if has_another { 3 } else { 1 }
    if has_another {
      expect only_mail(since, "ann").starts_with("You have 1 parcel at the front desk.")
      expect only_mail(since, "cy") == neighbor_mail("1 parcel")
    }
  })
}

test "the right resident's standing neighbor may collect a corrected parcel, and is mailed" {
  play(() => {
    b = building()
    medicine = b.deliver(b.ann, description: medicine_box)
    b.bo.choose(b.cy)
    wait(5m)
    since = checkpoint()
    id = b.desk.send(Server.desk.correct(medicine, b.bo.id))
    listed = b.desk.send(Server.pickups.prepare(b.cy.id)).stops.flat_map(stop => stop.parcels)
    expect listed.map(it => (it.id, it.neighbor?.is_standing)) == [(id, some(true))]

    wait(118s)
    expect since.outgoing_calls("MAIL").is_empty()
    wait(7s)
    expect only_mail(since, "cy") == neighbor_mail("1 parcel", owner: "Bo Park in 4B")
    expect only_mail(since, "bo").ends_with("neighbor, Cy Diaz in 5A, can collect it.")
    expect since.outgoing_calls("MAIL").size == 2 and since.places_reached("Medicine").is_empty()
  })
}

test "the right resident's standing neighbor is mailed, though it's the wrong one or their neighbor" {
  play(() => {
    b = building()
    medicine = b.deliver(b.ann, description: medicine_box)
    (name, neighbor) = each(("ann", b.ann), ("cy", b.cy))
    b.ann.choose(b.cy)
    b.bo.choose(neighbor)
    wait(5m)
    since = checkpoint()
    _ = b.desk.send(Server.desk.correct(medicine, b.bo.id))
    wait(5m)
    expect only_mail(since, name) == neighbor_mail("1 parcel", owner: "Bo Park in 4B")
    expect since.outgoing_calls("MAIL").size == 2
  })
}

test "a parcel that was logged while the clock was ahead doesn't hold up the mail about the next" {
  play(() => {
    b = building()
    medicine = b.deliver_behind_desk(b.ann, description: medicine_box)
    let_mail_go()

    scenarios.move_clock(24h)
    _ = b.deliver_behind_desk(b.ann)
    b.desk.send(Server.pickups.hand_over(b.ann.id, [medicine]))
    wait(3m)
    kill()
    scenarios.move_clock(-24h)
    start([])

    since = checkpoint()
    _ = b.deliver_behind_desk(b.ann)
    wait(3m)
    expect only_mail(since, "ann").starts_with("You have 2 parcels at the front desk.")
    wait(day * 2)
    expect since.outgoing_calls("MAIL").size == 1
  })
}

test "after the relay has been down for 100 hours, residents are told what's true by then" {
  set_time_limit(2m)
  play(() => {
    b = building()
    medicine = b.deliver_behind_desk(b.ann, description: medicine_box)
    let_mail_go()

    b.ann.client.send(Server.my_parcels.name_neighbor([medicine], b.bo.id))
    wait(3m)
    set_peer("smtp", :down)
    b.desk.send(Server.pickups.hand_over(b.bo.id, [medicine]))
    (_, for_bo) = (b.deliver_behind_desk(b.cy), b.deliver_behind_desk(b.bo))
    wait(1h)
    b.desk.send(Server.pickups.hand_over(b.bo.id, [for_bo]))
    wait(99h)

    since = checkpoint()
    set_peer("smtp", :ok)
    wait(1h)
    expect only_mail(since, "cy").starts_with("You have 1 parcel at the front desk.")
    expect only_mail(since, "ann").ends_with("Bo Park in 4B has it.")
    expect since.outgoing_calls("MAIL").size == 2
  })
}

// Each cause of a mail about parcels, who gets it, and how it begins. Ann already has one waiting.
table Event    | reader: Str | opening: Str {
  delivery     | "ann"       | "You have 2 parcels"
  correction   | "bo"        | "You have 1 parcel"
  naming       | "cy"        | "You can collect 1 parcel"
  choosing     | "cy"        | "You can collect 1 parcel"
  collection   | "ann"       | "A neighbor has collected"
  sending_back | "ann"       | "A parcel of yours has been sent back"
}

fn Event.happen(self, b: Building, medicine: Text) {
  (desk, ann) = (signed_in("admin"), signed_in("ann"))
  match self {
    :delivery => _ = desk.send(Server.deliveries.log(b.ann.id, none, a_box))
    :correction => _ = desk.send(Server.desk.correct(medicine, b.bo.id))
    :naming => ann.send(Server.my_parcels.name_neighbor([medicine], b.cy.id))
    :choosing => ann.send(Server.standing.choose(b.cy.id, none, none))
    :collection => {
      ann.send(Server.my_parcels.name_neighbor([medicine], b.ed.id))
      desk.send(Server.pickups.hand_over(b.ed.id, [medicine]))
    }
    :sending_back => desk.send(Server.desk.send_back(medicine))
  }
}

fn Event.expect_one_mail(self, since: Checkpoint) {
  expect only_mail(since, @reader).starts_with(@opening)
  expect since.outgoing_calls("MAIL").size == 1
}

test "each mail comes within minutes, whenever a clock that was ahead is put right" {
  set_time_limit(2m)
  play(() => {
    (event, ahead) = (each(Event.all), each(1m, 3m, 10m, 24h, day * 400))
    (is_put_right_first, is_restarted) = (each(true, false), each(true, false))
    scenarios.move_clock(ahead)
    b = building()
    medicine = b.deliver_behind_desk(b.ann, description: medicine_box)
    let_mail_go()

    since = checkpoint()
    if not is_put_right_first {
      event.happen(b, medicine)
      wait(5s)
    }

    scenarios.move_clock(-ahead)
    if is_restarted { start([]) }
    if is_put_right_first { event.happen(b, medicine) }
    wait(if is_put_right_first { 130s } else { 5m })
    event.expect_one_mail(since)
    wait(ahead + 1h, jumps: 10)
    event.expect_one_mail(since)
  })
}

test "each mail outlasts a relay that's down, in any way and for any time" {
  set_time_limit(2m)
  play(() => {
    b = building()
    medicine = b.deliver_behind_desk(b.ann, description: medicine_box)
    let_mail_go()

    event = each(Event.all)
    set_peer("smtp", each(:down, :drop, :status(421)))
    event.happen(b, medicine)
    outage = each(74h, day * 1000)
    for _ in 0..2 {
      wait(outage / 2, jumps: 20)
      start([])
    }

    since = checkpoint()
    set_peer("smtp", :ok)
    wait(1h)
    event.expect_one_mail(since)
  })
}

test "a mail about parcels that the relay refuses isn't tried forever" {
  play(() => {
    b = building()
    medicine = b.deliver_behind_desk(b.ann, description: medicine_box)
    let_mail_go()

    event = each(Event.all)
    set_peer("smtp", :status(550))
    event.happen(b, medicine)
    wait(5m)

    since = checkpoint()
    set_peer("smtp", :ok)
    wait(1h)
    expect since.outgoing_calls("MAIL").is_empty()
  })
}
