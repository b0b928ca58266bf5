import calls { Edit }
import email { Email }
import server/scenarios { kill, start }
import ./account { signed_in }
import ./building { Floors, details, floors, skip_to }
import ./days { march, utc }
import ./main { play }
import ./my_parcels
import ./people { id_of }
import ./pickups
import ./residents { Details }

with scenarios

test "a refused choice leaves the old one, and a first day may have passed" {
  play(() => {
    (f, february) = (floors(), Date.of(2027, 2, 28))
    f.ann.choose(f.bo.id)
    f.desk.send(Server.residents.move_out(f.ed))
    for id in [f.ann.id, f.ed, Text("nobody")] {
      expect f.ann.choose(id) fails e
        and e.message == "Choose someone else who lives in the building."
    }

    expect f.ann.choose(f.cy.id, last: february) fails e
      and e.message == "That last day has passed."
    expect f.ann.choose(f.cy.id, first: march(5), last: march(4)) fails e
      and e.message == "The last day can't come before the first."
    expect f.ann.overview().standing?.other.name == "Bo Park"

    f.ann.choose(f.cy.id, first: Date.of(2027, 2, 20), last: march(1))
    expect f.ann.overview().standing?.other.name == "Cy Diaz"
    expect f.bo.overview().chosen_by.is_empty()
  })
}

test "both residents see a choice until its last day is over, or its owner ends it" {
  play(() => {
    f = floors()
    f.bo.choose(f.cy.id, first: march(3), last: march(4))
    f.cy.client.send(Server.standing.end())
    kill()
    start([])
    skip_to(utc("03-04T23:59:00"))
    expect f.cy.overview().chosen_by.map(it => (it.other.id, it.first_day, it.last_day))
      == [(f.bo.id, some(march(3)), some(march(4)))]
    expect f.bo.overview().standing?.last_day == march(4)

    if each(false, true) {
      skip_to(utc("03-05T00:00:00"))
    } else {
      f.bo.client.send(Server.standing.end())
    }

    expect f.bo.overview().standing is none and f.cy.overview().chosen_by.is_empty()
  })
}

test "the desk can't choose for anyone" {
  play(() => {
    f = floors()
    expect f.desk.send(Server.standing.choose(f.bo.id, none, none)) fails e and e.kind is :forbidden
    expect f.desk.send(Server.standing.end()) fails e and e.kind is :forbidden
  })
}

type Upset = readdressed | disabled | neighbor_left | owner_left | renamed | neighbor_disabled

// Does this to Ann or Bo, and then undoes it. It leaves a parcel waiting for Ann.
fn upset(edit f: Floors, kind: Upset) {
  ann = details("Ann", "Lee", "4A")
  match kind {
    :readdressed | :renamed => {
      changed = if kind is :renamed {
        Details { ..ann, surname: "Leigh" }
      } else {
        Details { ..ann, email: Email.read("annie@example.com") }
      }

      _ = f.desk.send(Server.residents.update(f.ann.id, Edit.of(ann, changed)))
      _ = f.desk.send(Server.residents.update(f.ann.id, Edit.of(changed, ann)))
    }
    :disabled | :neighbor_disabled => {
      account_id = id_of(f.desk, if kind is :disabled { "ann" } else { "bo" })
      for is_on in [true, false] { f.desk.send(Server.people.set_disabled(account_id, is_on)) }
      f.ann.client = signed_in("ann")
      f.bo.client = signed_in("bo")
    }
    :neighbor_left => {
      f.desk.send(Server.residents.move_out(f.bo.id))
      f.desk.send(Server.residents.move_back_in(f.bo.id))
    }
    :owner_left => {
      f.desk.send(Server.pickups.hand_over(f.ann.id, [f.medicine]))
      f.desk.send(Server.residents.move_out(f.ann.id))
      f.desk.send(Server.residents.move_back_in(f.ann.id))
      _ = f.deliver(f.ann.id)
    }
  }
}

test "a new address, a disabled account or a move out ends a choice for good, and nothing else does" {
  play(() => {
    var f = floors()
    f.ann.choose(f.bo.id, first: march(3))
    f.cy.choose(f.ed)
    kind = each(Upset.all)
    upset(edit f, kind)
    stands = kind is :renamed | :neighbor_disabled
    expect (f.ann.overview().standing is not none) == stands
    expect f.bo.overview().chosen_by.size == if stands { 1 } else { 0 }
    expect f.cy.overview().standing?.other.id == f.ed
  })
}

// Says for each of Ann's parcels whether it follows her standing neighbor, and who may collect it.
fn settings(f: Floors) -> List<(Bool, Text)> {
  f.ann.overview().waiting.map(it => (it.follows_standing, it.neighbor?.name else ""))
}

test "a parcel follows at first, and only its owner can switch it, from any setting to any other" {
  play(() => {
    f = floors()
    expect settings(f) == [(true, "")]
    switches = [
      (Server.my_parcels.follow_standing(f.medicine), (true, Text(""))),
      (Server.my_parcels.name_neighbor([f.medicine], f.ed), (false, Text("Ed Gray"))),
      (Server.my_parcels.withdraw_neighbor(f.medicine), (false, Text(""))),
    ]
    for at in [0, 1, 1, 2, 2, 0, 2, 1, 0] {
      (call, expected) = switches[at]
      expect f.bo.client.send(call) fails e and e.kind is :not_found
      expect f.desk.send(call) fails e and e.kind is :forbidden
      f.ann.client.send(call)
      expect settings(f) == [expected]
    }
  })
}

test "a parcel whose neighbor is withdrawn is left on Only me, and one that follows stays so" {
  play(() => {
    var f = floors()
    f.ann.client.send(Server.my_parcels.name_neighbor([f.deliver(f.ann.id)], f.bo.id))
    upset(edit f, each(Upset.readdressed, Upset.disabled, Upset.neighbor_left))
    expect settings(f) == [(true, ""), (false, "")]
  })
}
