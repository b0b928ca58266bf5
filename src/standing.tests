import calls { Edit }
import email { Email }
import tasks
import extra/data_table { Query }
import server/scenarios { checkpoint, kill, start, wait }
import ./account { signed_in }
import ./building {
  Building, building, details, let_mail_go, medicine_box, restart_in_new_york, skip_to,
}
import ./days { march, utc }
import ./history
import ./main { play }
import ./my_parcels
import ./people { id_of }
import ./pickups
import ./residents { Details }

with scenarios

test "a refused choice leaves the old one, and a first day may have passed" {
  play(() => {
    b = building()
    medicine = b.deliver_behind_desk(b.ann, description: medicine_box)
    february = Date.of(2027, 2, 28)
    b.ann.choose(b.bo)
    b.desk.send(Server.residents.move_out(b.ed.id))
    for id in [b.ann.id, b.ed.id, Text("nobody")] {
      expect b.ann.client.send(Server.standing.choose(id, none, none)) fails e
        and e.message == "Choose someone else who lives in the building."
    }

    expect b.ann.choose(b.cy, last: february) fails e and e.message == "That last day has passed."
    expect b.ann.choose(b.cy, first: march(5), last: march(4)) fails e
      and e.message == "The last day can't come before the first."
    expect b.ann.overview().standing?.other.name == "Bo Park"

    b.ann.choose(b.cy, first: Date.of(2027, 2, 20), last: march(1))
    expect b.ann.overview().standing?.other.name == "Cy Diaz"
    expect b.bo.overview().chosen_by.is_empty()
    expect b.pickup(b.cy) == [medicine] and b.pickup(b.bo).is_empty()
  })
}

test "both residents see a choice until its last day is over, or its owner ends it" {
  play(() => {
    b = building()
    b.bo.choose(b.cy, first: march(3), last: march(4))
    b.cy.client.send(Server.standing.end())
    kill()
    start([])
    skip_to(utc("03-04T23:59:00"))
    expect b.cy.overview().chosen_by.map(it => (it.other.id, it.first_day, it.last_day))
      == [(b.bo.id, some(march(3)), some(march(4)))]
    expect b.bo.overview().standing?.last_day == march(4)

    if each(false, true) {
      skip_to(utc("03-05T00:00:00"))
    } else {
      b.bo.client.send(Server.standing.end())
    }

    expect b.bo.overview().standing is none and b.cy.overview().chosen_by.is_empty()
  })
}

test "the desk can't choose for anyone" {
  play(() => {
    b = building()
    expect b.desk.send(Server.standing.choose(b.bo.id, none, none)) fails e and e.kind is :forbidden
    expect b.desk.send(Server.standing.end()) fails e and e.kind is :forbidden
  })
}

type Upset = readdressed | disabled | neighbor_left | owner_left | renamed | neighbor_disabled

// Does this to Ann or Bo, and then undoes it. It leaves a parcel waiting for Ann.
fn upset(edit b: Building, kind: Upset) {
  ann = details("Ann", "Lee", "4A")
  match kind {
    :readdressed | :renamed => {
      changed = if kind is :renamed {
        Details { ..ann, surname: "Leigh" }
      } else {
        Details { ..ann, email: Email.read("annie@example.com") }
      }

      _ = b.desk.send(Server.residents.update(b.ann.id, Edit.of(ann, changed)))
      _ = b.desk.send(Server.residents.update(b.ann.id, Edit.of(changed, ann)))
    }
    :disabled | :neighbor_disabled => {
      account_id = id_of(b.desk, if kind is :disabled { "ann" } else { "bo" })
      for is_on in [true, false] { b.desk.send(Server.people.set_disabled(account_id, is_on)) }
      b.ann.client = signed_in("ann")
      b.bo.client = signed_in("bo")
    }
    :neighbor_left => {
      b.desk.send(Server.residents.move_out(b.bo.id))
      b.desk.send(Server.residents.move_back_in(b.bo.id))
    }
    :owner_left => {
      b.desk.send(Server.pickups.hand_over(b.ann.id, b.pickup(b.ann)))
      b.desk.send(Server.residents.move_out(b.ann.id))
      b.desk.send(Server.residents.move_back_in(b.ann.id))
      _ = b.deliver_behind_desk(b.ann)
    }
  }
}

test "a new address, a disabled account or a move out ends a choice for good, and nothing else does" {
  play(() => {
    var b = building()
    _ = b.deliver_behind_desk(b.ann, description: medicine_box)
    let_mail_go()

    b.ann.choose(b.bo, first: march(3))
    b.cy.choose(b.ed)
    kind = each(Upset.all)
    upset(edit b, kind)
    stands = kind is :renamed | :neighbor_disabled
    expect (b.ann.overview().standing is not none) == stands
    expect b.bo.overview().chosen_by.size == if stands { 1 } else { 0 }
    expect b.cy.overview().standing?.other.id == b.ed.id

    since = checkpoint()
    skip_to(utc("03-03T00:00:00"))
    wait(3m)
    expect b.pickup(b.bo).size == if stands { 1 } else { 0 }
    expect since.outgoing_calls("MAIL bo@example.com").size == if stands { 1 } else { 0 }
  })
}

// Says for each of Ann's parcels whether it follows her standing neighbor, and who may collect it.
fn settings(b: Building) -> List<(Bool, Text)> {
  b.ann.overview().waiting.map(it => (it.follows_standing, it.neighbor?.name else ""))
}

test "a parcel follows at first, and only its owner can switch it, from any setting to any other" {
  play(() => {
    b = building()
    medicine = b.deliver_behind_desk(b.ann, description: medicine_box)
    expect settings(b) == [(true, "")]
    switches = [
      (Server.my_parcels.follow_standing(medicine), (true, Text(""))),
      (Server.my_parcels.name_neighbor([medicine], b.ed.id), (false, Text("Ed Gray"))),
      (Server.my_parcels.withdraw_neighbor(medicine), (false, Text(""))),
    ]
    for at in [0, 1, 1, 2, 2, 0, 2, 1, 0] {
      (call, expected) = switches[at]
      expect b.bo.client.send(call) fails e and e.kind is :not_found
      expect b.desk.send(call) fails e and e.kind is :forbidden
      b.ann.client.send(call)
      expect settings(b) == [expected]
    }
  })
}

test "a parcel whose neighbor is withdrawn is left on Only me, and one that follows stays so" {
  play(() => {
    var b = building()
    _ = b.deliver_behind_desk(b.ann, description: medicine_box)
    b.ann.client.send(Server.my_parcels.name_neighbor([b.deliver_behind_desk(b.ann)], b.bo.id))
    upset(edit b, each(Upset.readdressed, Upset.disabled, Upset.neighbor_left))
    expect settings(b) == [(true, ""), (false, "")]
  })
}

test "a standing neighbor collects earlier and later parcels once, and their own neighbor gets none" {
  play(() => {
    b = building()
    medicine = b.deliver_behind_desk(b.ann, description: medicine_box)
    let_mail_go()

    b.ann.choose(b.bo)
    b.bo.choose(b.cy)
    ids = [medicine, b.deliver_behind_desk(b.ann)]
    expect b.pickup(b.bo) == ids and b.pickup(b.cy).is_empty()
    expect b.desk.send(Server.pickups.hand_over(b.cy.id, ids)) fails e and e.kind is :invalid

    since = checkpoint()
    b.desk.send(Server.pickups.hand_over(b.bo.id, ids))
    endings = b.desk.send(Server.history.list(Query {})).rows.map(entry => entry.exit.ending)
    expect endings.count(it => it is :collected_by(who) and who.name == "Bo Park") == 2
    wait(5s)
    mails = since.outgoing_calls("MAIL ann@example.com")
    expect mails.size == 2 and scenarios.last_as_reply(mails).contains("Bo Park in 4B has it.")
    for (id, which) in [(ids[0], "that parcel (1Z77 · Medicine)"), (ids[1], "that parcel")] {
      expect b.desk.send(Server.pickups.hand_over(b.bo.id, [id])) fails e
        and e.message == "Bo Park has already collected {which}."
    }
  })
}

test "a standing neighbor can collect only on the chosen days, and the owner always can" {
  play(() => {
    b = building()
    medicine = b.deliver_behind_desk(b.ann, description: medicine_box)
    b.ann.choose(b.bo, first: march(3), last: march(4))
    at = each("03-02T23:59:00", "03-03T00:00:00", "03-04T23:59:00", "03-05T00:00:00")
    skip_to(utc(at))
    is_chosen_day = at.starts_with("03-03") or at.starts_with("03-04")
    expect b.pickup(b.bo).has(medicine) == is_chosen_day
    expect b.bo.overview().errands.any(it => it.id == medicine) == is_chosen_day
    expect b.pickup(b.ann) == [medicine]

    collector_id = each(b.ann.id, b.bo.id)
    expect b.desk.post_call(Server.pickups.hand_over(collector_id, [medicine])).status()
      == if is_chosen_day or collector_id == b.ann.id { 200 } else { 400 }
  })
}

test "a standing neighbor gets only the parcels that follow them" {
  play(() => {
    b = building()
    medicine = b.deliver_behind_desk(b.ann, description: medicine_box)
    b.ann.choose(b.bo)
    (first, second, third) = (medicine, b.deliver_behind_desk(b.ann), b.deliver_behind_desk(b.ann))
    b.ann.client.send(Server.my_parcels.name_neighbor([second], b.ed.id))
    b.ann.client.send(Server.my_parcels.withdraw_neighbor(third))
    expect b.pickup(b.bo) == [first] and b.bo.overview().errands.map(it => it.id) == [first]
    expect b.pickup(b.ed) == [second] and b.pickup(b.ann) == [first, second, third]
    for id in [second, third] {
      expect b.desk.send(Server.pickups.hand_over(b.bo.id, [id])) fails e and e.kind is :invalid
    }

    b.desk.send(Server.residents.move_out(b.ed.id))
    expect settings(b) == [(true, "Bo Park"), (false, ""), (false, "")]
    expect b.pickup(b.bo) == [first]
    b.ann.client.send(Server.my_parcels.follow_standing(second))
    expect b.pickup(b.bo) == [first, second]
    b.ann.choose(b.cy)
    expect b.pickup(b.cy) == [first, second] and b.pickup(b.bo).is_empty()
  })
}

test "if a new choice races two pickups, at most one of the neighbors gets the parcel" {
  play(() => {
    b = building()
    medicine = b.deliver_behind_desk(b.ann, description: medicine_box)
    let_mail_go()

    b.ann.choose(b.bo)
    simulate(only: [], () => {
      statuses = tasks.map_index(3, i => match i {
        0 => b.ann.client.post_call(Server.standing.choose(b.cy.id, none, none)).status()
        1 => b.desk.post_call(Server.pickups.hand_over(b.bo.id, [medicine])).status()
        else => b.desk.post_call(Server.pickups.hand_over(b.cy.id, [medicine])).status()
      })

      expect statuses[0] == 200 and statuses.all(status => status < 500)
      expect statuses[1..].count(status => status == 200) + b.pickup(b.cy).size == 1
      expect b.pickup(b.bo).is_empty()
    })
  })
}

test "if a choice races the disabling of its owner or its neighbor's move, no choice is left" {
  play(() => {
    b = building()
    _ = b.deliver_behind_desk(b.ann, description: medicine_box)
    let_mail_go()

    (account_id, is_disabling) = (id_of(b.desk, "ann"), each(false, true))
    simulate(only: [], () => {
      statuses = tasks.map_index(2, i => match i {
        0 if is_disabling => b.desk.post_call(Server.people.set_disabled(account_id, true)).status()
        0 => b.desk.post_call(Server.residents.move_out(b.bo.id)).status()
        else => b.ann.client.post_call(Server.standing.choose(b.bo.id, none, none)).status()
      })

      expect statuses[0] == 200 and statuses[1] < 500 and b.pickup(b.bo).is_empty()
    })
  })
}

test "days are in the server's zone, even if that was set after the choice was made" {
  play(() => {
    b = building()
    medicine = b.deliver_behind_desk(b.ann, description: medicine_box)
    let_mail_go()

    is_set_first = each(true, false)
    if is_set_first { restart_in_new_york() }
    b.ann.choose(b.bo, first: march(14), last: march(14))
    if not is_set_first { restart_in_new_york() }

    since = checkpoint()
    skip_to(utc("03-14T04:59:50"))
    expect b.pickup(b.bo).is_empty()
    skip_to(utc("03-14T05:00:00"))
    expect b.pickup(b.bo) == [medicine] and since.outgoing_calls("MAIL").is_empty()
    wait(2m)
    expect since.outgoing_calls("MAIL bo@example.com").size == 1

    // By UTC, her last day has passed.
    skip_to(utc("03-15T03:59:50"))
    expect b.pickup(b.bo) == [medicine]
    expect b.cy.choose(b.bo, last: march(14)) succeeds
    skip_to(utc("03-15T04:00:00"))
    expect b.pickup(b.bo).is_empty()
    expect b.cy.choose(b.bo, last: march(14)) fails e and e.kind is :invalid
  })
}

test "a change of zone doesn't bring back a choice that has ended" {
  play(() => {
    b = building()
    _ = b.deliver_behind_desk(b.ann, description: medicine_box)
    b.ann.choose(b.bo, last: march(1))
    skip_to(utc("03-02T01:00:00"))
    restart_in_new_york()
    expect b.pickup(b.bo).is_empty() and b.ann.overview().standing is none
  })
}
