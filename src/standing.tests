import calls { Edit }
import email { Email }
import tasks
import extra/data_table { Query }
import server/scenarios { checkpoint, kill, start, wait }
import ./account { signed_in }
import ./building { Floors, details, floors, restart_in_new_york, skip_to }
import ./days { march, utc }
import ./history
import ./main { play }
import ./my_parcels
import ./people { id_of }
import ./pickups
import ./residents { Details }

with scenarios

test "a refused choice leaves the old one, and a first day may have passed" {
  play(() => {
    (f, february) = (floors(), Date.of(2027, 2, 28))
    f.ann.choose(f.bo.id)
    f.desk.send(Server.residents.move_out(f.ed))
    for id in [f.ann.id, f.ed, Text("nobody")] {
      expect f.ann.choose(id) fails e
        and e.message == "Choose someone else who lives in the building."
    }

    expect f.ann.choose(f.cy.id, last: february) fails e
      and e.message == "That last day has passed."
    expect f.ann.choose(f.cy.id, first: march(5), last: march(4)) fails e
      and e.message == "The last day can't come before the first."
    expect f.ann.overview().standing?.other.name == "Bo Park"

    f.ann.choose(f.cy.id, first: Date.of(2027, 2, 20), last: march(1))
    expect f.ann.overview().standing?.other.name == "Cy Diaz"
    expect f.bo.overview().chosen_by.is_empty()
    expect f.pickup(f.cy.id) == [f.medicine] and f.pickup(f.bo.id).is_empty()
  })
}

test "both residents see a choice until its last day is over, or its owner ends it" {
  play(() => {
    f = floors()
    f.bo.choose(f.cy.id, first: march(3), last: march(4))
    f.cy.client.send(Server.standing.end())
    kill()
    start([])
    skip_to(utc("03-04T23:59:00"))
    expect f.cy.overview().chosen_by.map(it => (it.other.id, it.first_day, it.last_day))
      == [(f.bo.id, some(march(3)), some(march(4)))]
    expect f.bo.overview().standing?.last_day == march(4)

    if each(false, true) {
      skip_to(utc("03-05T00:00:00"))
    } else {
      f.bo.client.send(Server.standing.end())
    }

    expect f.bo.overview().standing is none and f.cy.overview().chosen_by.is_empty()
  })
}

test "the desk can't choose for anyone" {
  play(() => {
    f = floors()
    expect f.desk.send(Server.standing.choose(f.bo.id, none, none)) fails e and e.kind is :forbidden
    expect f.desk.send(Server.standing.end()) fails e and e.kind is :forbidden
  })
}

type Upset = readdressed | disabled | neighbor_left | owner_left | renamed | neighbor_disabled

// Does this to Ann or Bo, and then undoes it. It leaves a parcel waiting for Ann.
fn upset(edit f: Floors, kind: Upset) {
  ann = details("Ann", "Lee", "4A")
  match kind {
    :readdressed | :renamed => {
      changed = if kind is :renamed {
        Details { ..ann, surname: "Leigh" }
      } else {
        Details { ..ann, email: Email.read("annie@example.com") }
      }

      _ = f.desk.send(Server.residents.update(f.ann.id, Edit.of(ann, changed)))
      _ = f.desk.send(Server.residents.update(f.ann.id, Edit.of(changed, ann)))
    }
    :disabled | :neighbor_disabled => {
      account_id = id_of(f.desk, if kind is :disabled { "ann" } else { "bo" })
      for is_on in [true, false] { f.desk.send(Server.people.set_disabled(account_id, is_on)) }
      f.ann.client = signed_in("ann")
      f.bo.client = signed_in("bo")
    }
    :neighbor_left => {
      f.desk.send(Server.residents.move_out(f.bo.id))
      f.desk.send(Server.residents.move_back_in(f.bo.id))
    }
    :owner_left => {
      f.desk.send(Server.pickups.hand_over(f.ann.id, [f.medicine]))
      f.desk.send(Server.residents.move_out(f.ann.id))
      f.desk.send(Server.residents.move_back_in(f.ann.id))
      _ = f.deliver(f.ann.id)
    }
  }
}

test "a new address, a disabled account or a move out ends a choice for good, and nothing else does" {
  play(() => {
    var f = floors()
    f.ann.choose(f.bo.id, first: march(3))
    f.cy.choose(f.ed)
    kind = each(Upset.all)
    upset(edit f, kind)
    stands = kind is :renamed | :neighbor_disabled
    expect (f.ann.overview().standing is not none) == stands
    expect f.bo.overview().chosen_by.size == if stands { 1 } else { 0 }
    expect f.cy.overview().standing?.other.id == f.ed

    since = checkpoint()
    skip_to(utc("03-03T00:00:00"))
    wait(3m)
    expect f.pickup(f.bo.id).size == if stands { 1 } else { 0 }
    expect since.outgoing_calls("MAIL bo@example.com").size == if stands { 1 } else { 0 }
  })
}

// Says for each of Ann's parcels whether it follows her standing neighbor, and who may collect it.
fn settings(f: Floors) -> List<(Bool, Text)> {
  f.ann.overview().waiting.map(it => (it.follows_standing, it.neighbor?.name else ""))
}

test "a parcel follows at first, and only its owner can switch it, from any setting to any other" {
  play(() => {
    f = floors()
    expect settings(f) == [(true, "")]
    switches = [
      (Server.my_parcels.follow_standing(f.medicine), (true, Text(""))),
      (Server.my_parcels.name_neighbor([f.medicine], f.ed), (false, Text("Ed Gray"))),
      (Server.my_parcels.withdraw_neighbor(f.medicine), (false, Text(""))),
    ]
    for at in [0, 1, 1, 2, 2, 0, 2, 1, 0] {
      (call, expected) = switches[at]
      expect f.bo.client.send(call) fails e and e.kind is :not_found
      expect f.desk.send(call) fails e and e.kind is :forbidden
      f.ann.client.send(call)
      expect settings(f) == [expected]
    }
  })
}

test "a parcel whose neighbor is withdrawn is left on Only me, and one that follows stays so" {
  play(() => {
    var f = floors()
    f.ann.client.send(Server.my_parcels.name_neighbor([f.deliver(f.ann.id)], f.bo.id))
    upset(edit f, each(Upset.readdressed, Upset.disabled, Upset.neighbor_left))
    expect settings(f) == [(true, ""), (false, "")]
  })
}

test "a standing neighbor collects earlier and later parcels once, and their own neighbor gets none" {
  play(() => {
    f = floors()
    f.ann.choose(f.bo.id)
    f.bo.choose(f.cy.id)
    ids = [f.medicine, f.deliver(f.ann.id)]
    expect f.pickup(f.bo.id) == ids and f.pickup(f.cy.id).is_empty()
    expect f.desk.send(Server.pickups.hand_over(f.cy.id, ids)) fails e and e.kind is :invalid

    since = checkpoint()
    f.desk.send(Server.pickups.hand_over(f.bo.id, ids))
    endings = f.desk.send(Server.history.list(Query {})).rows.map(entry => entry.exit.ending)
    expect endings.count(it => it is :collected_by(who) and who.name == "Bo Park") == 2
    wait(5s)
    mails = since.outgoing_calls("MAIL ann@example.com")
    expect mails.size == 2 and scenarios.last_as_reply(mails).contains("Bo Park in 4B has it.")
    for (id, which) in [(ids[0], "that parcel (Medicine)"), (ids[1], "that parcel")] {
      expect f.desk.send(Server.pickups.hand_over(f.bo.id, [id])) fails e
        and e.message == "Bo Park has already collected {which}."
    }
  })
}

test "a standing neighbor can collect only on the chosen days, and the owner always can" {
  play(() => {
    f = floors()
    f.ann.choose(f.bo.id, first: march(3), last: march(4))
    at = each("03-02T23:59:00", "03-03T00:00:00", "03-04T23:59:00", "03-05T00:00:00")
    skip_to(utc(at))
    is_chosen_day = at.starts_with("03-03") or at.starts_with("03-04")
    expect f.pickup(f.bo.id).has(f.medicine) == is_chosen_day
    expect f.bo.overview().errands.any(it => it.id == f.medicine) == is_chosen_day
    expect f.pickup(f.ann.id) == [f.medicine]

    collector_id = each(f.ann.id, f.bo.id)
    expect f.desk.post_call(Server.pickups.hand_over(collector_id, [f.medicine])).status()
      == if is_chosen_day or collector_id == f.ann.id { 200 } else { 400 }
  })
}

test "a standing neighbor gets only the parcels that follow them" {
  play(() => {
    f = floors()
    f.ann.choose(f.bo.id)
    (first, second, third) = (f.medicine, f.deliver(f.ann.id), f.deliver(f.ann.id))
    f.ann.client.send(Server.my_parcels.name_neighbor([second], f.ed))
    f.ann.client.send(Server.my_parcels.withdraw_neighbor(third))
    expect f.pickup(f.bo.id) == [first] and f.bo.overview().errands.map(it => it.id) == [first]
    expect f.pickup(f.ed) == [second] and f.pickup(f.ann.id) == [first, second, third]
    for id in [second, third] {
      expect f.desk.send(Server.pickups.hand_over(f.bo.id, [id])) fails e and e.kind is :invalid
    }

    f.desk.send(Server.residents.move_out(f.ed))
    expect settings(f) == [(true, "Bo Park"), (false, ""), (false, "")]
    expect f.pickup(f.bo.id) == [first]
    f.ann.client.send(Server.my_parcels.follow_standing(second))
    expect f.pickup(f.bo.id) == [first, second]
    f.ann.choose(f.cy.id)
    expect f.pickup(f.cy.id) == [first, second] and f.pickup(f.bo.id).is_empty()
  })
}

test "if a new choice races two pickups, at most one of the neighbors gets the parcel" {
  play(() => {
    f = floors()
    f.ann.choose(f.bo.id)
    simulate(only: [], () => {
      statuses = tasks.map_index(3, i => match i {
        0 => f.ann.client.post_call(Server.standing.choose(f.cy.id, none, none)).status()
        1 => f.desk.post_call(Server.pickups.hand_over(f.bo.id, [f.medicine])).status()
        else => f.desk.post_call(Server.pickups.hand_over(f.cy.id, [f.medicine])).status()
      })

      expect statuses[0] == 200 and statuses.all(status => status < 500)
      expect statuses[1..].count(status => status == 200) + f.pickup(f.cy.id).size == 1
      expect f.pickup(f.bo.id).is_empty()
    })
  })
}

test "if a choice races the disabling of its owner or its neighbor's move, no choice is left" {
  play(() => {
    f = floors()
    (account_id, is_disabling) = (id_of(f.desk, "ann"), each(false, true))
    simulate(only: [], () => {
      statuses = tasks.map_index(2, i => match i {
        0 if is_disabling => f.desk.post_call(Server.people.set_disabled(account_id, true)).status()
        0 => f.desk.post_call(Server.residents.move_out(f.bo.id)).status()
        else => f.ann.client.post_call(Server.standing.choose(f.bo.id, none, none)).status()
      })

      expect statuses[0] == 200 and statuses[1] < 500 and f.pickup(f.bo.id).is_empty()
    })
  })
}

test "days are in the server's zone, even if that was set after the choice was made" {
  play(() => {
    (f, is_set_first) = (floors(), each(true, false))
    if is_set_first { restart_in_new_york() }
    f.ann.choose(f.bo.id, first: march(14), last: march(14))
    if not is_set_first { restart_in_new_york() }

    since = checkpoint()
    skip_to(utc("03-14T04:59:50"))
    expect f.pickup(f.bo.id).is_empty()
    skip_to(utc("03-14T05:00:00"))
    expect f.pickup(f.bo.id) == [f.medicine] and since.outgoing_calls("MAIL").is_empty()
    wait(2m)
    expect since.outgoing_calls("MAIL bo@example.com").size == 1

    // By UTC, her last day has passed.
    skip_to(utc("03-15T03:59:50"))
    expect f.pickup(f.bo.id) == [f.medicine]
    expect f.cy.choose(f.bo.id, last: march(14)) succeeds
    skip_to(utc("03-15T04:00:00"))
    expect f.pickup(f.bo.id).is_empty()
    expect f.cy.choose(f.bo.id, last: march(14)) fails e and e.kind is :invalid
  })
}

test "a change of zone doesn't bring back a choice that has ended" {
  play(() => {
    f = floors()
    f.ann.choose(f.bo.id, last: march(1))
    skip_to(utc("03-02T01:00:00"))
    restart_in_new_york()
    expect f.pickup(f.bo.id).is_empty() and f.ann.overview().standing is none
  })
}
