import test_tabs { BrowserTab, css }
import extra/data_table { Query }
import server/scenarios { becomes_true, kill, start, wait }
import ../share/descriptions { Description }
import ./account { signed_in }
import ./building {
  a_box, a_letter, add_tenant, building, details, medicine_box, pick, race, skip_to,
}
import ./cubbies
import ./days { march, utc }
import ./deliveries
import ./history
import ./main { play }
import ./my_parcels
import ./people { invited }

with scenarios

fn tick(tab: BrowserTab, title: Str) { tab.click(css(".tick b", text: title)) }

test "the clerk sees every cubby to visit, and only what's ticked is released" with test_tabs {
  play(() => {
    b = building()
    _ = b.desk.send(Server.deliveries.log(b.cy.id, none, Description {
      carrier: :dhl,
      shape: :tube,
    }))

    _ = b.desk.send(Server.deliveries.log(b.cy.id, b.a3, a_box))
    (letter, _, _) = (b.deliver(b.ann, description: a_letter), b.deliver(b.ann), b.deliver(b.lou))
    b.ann.client.send(Server.my_parcels.name_neighbor([letter], b.cy.id))

    tab = b.desk.open_tab("/")
    pick(tab, "Who is picking up?", "cy")
    expect tab.texts(css(".stop .place")) == ["A1", "A3", "Behind the desk"]
    expect tab.texts(css(".visit .cubby-label")) == ["A1", "A3"]
    expect tab.texts(css(".tick b")) == ["USPS envelope", "UPS box", "DHL tube"]
    expect tab.texts(css(".tick .badge")) == ["On behalf of Ann Lee, 4A"]
    expect tab.is_disabled("Hand over 0 of 3")

    for title in ["USPS envelope", "UPS box", "DHL tube", "UPS box"] { tick(tab, title) }
    tab.click("Hand over 2 of 3")
    expect tab.is_visible("Handed 2 parcels to Cy Diaz.")
    expect b.shelves() == ["A1: Ann Lee 1", "A2: Lou Lee 1", "A3: Cy Diaz 1"]

    tick(tab, "UPS box")
    tab.click("Hand over 1 of 1")
    expect tab.address() == "/desk"
  })
}

test "a neighbor who takes one of two parcels in a cubby is the one on record" with test_tabs {
  play(() => {
    b = building()
    ids = [b.deliver(b.ann), b.deliver(b.ann, description: a_letter)]
    b.ann.client.send(Server.my_parcels.name_neighbor(ids, b.cy.id))
    for _ in 0..2 { _ = b.deliver(b.lou) }
    wait(2h)

    tab = b.desk.open_tab("/")
    pick(tab, "Who is picking up?", "cy")
    expect tab.texts(css("h1")) == ["Pickup for Cy Diaz, 5A"]
    expect tab.texts(css(".stop .place")) == ["A1"]
    expect tab.texts(css(".visit .cubby-label")) == ["A1"]
    expect tab.texts(css(".tick small")) == ["Arrived 2 hours ago", "Arrived 2 hours ago · 9400"]
    tick(tab, "USPS envelope")
    tab.click("Hand over 1 of 2")
    expect tab.texts(css(".tick b")) == ["UPS box"]

    tab.click("History")
    expect tab.texts(css("tbody .status")) == ["Collected by Cy Diaz, 5A"]
    expect tab.texts(css("tbody small")) == ["9400 · Signed for"]
  })
}

test "the stops are in the order of the wall, whatever was added or logged first" with test_tabs {
  play(() => {
    desk = signed_in("admin")
    ann = add_tenant(desk, details("Ann", "Lee", "4A"))
    labels = ["B1", "A10", "A2"]
    for label in labels { desk.send(Server.cubbies.add(label, 1, 2)) }
    wall = desk.send(Server.cubbies.wall())
    _ = desk.send(Server.deliveries.log(ann.id, none, a_box))
    for label in labels {
      cubby = wall.first_where(it => it.label == label) else panic("it was added")
      _ = desk.send(Server.deliveries.log(ann.id, cubby.id, a_box))
    }

    expect desk.open_tab("/desk/pickup/{ann.id}").texts(css(".stop .place"))
      == ["A2", "A10", "B1", "Behind the desk"]
  })
}

test "a namesake is offered nothing" with test_tabs {
  play(() => {
    b = building()
    for _ in 0..2 { _ = b.deliver(b.ann) }
    tab = b.desk.open_tab("/desk/pickup/{b.lou.id}")
    expect tab.is_visible("Nothing to collect")
    expect tab.count(css(".tick")) == 0 and tab.count(css(".visit")) == 0
  })
}

test "the clerk is stopped if the neighbor is withdrawn after a parcel is ticked" with test_tabs {
  play(() => {
    b = building()
    (letter, _) = (b.deliver(b.ann, description: a_letter), b.deliver(b.cy))
    b.ann.client.send(Server.my_parcels.name_neighbor([letter], b.cy.id))
    tab = b.desk.open_tab("/desk/pickup/{b.cy.id}")
    for title in ["USPS envelope", "UPS box"] { tick(tab, title) }

    // The withdrawal comes before the clerk's press, or overtakes it.
    if each(false, true) {
      tab.set_network(:late_request(2s))
      tab.click("Hand over 2 of 2")
    }

    b.ann.client.send(Server.my_parcels.withdraw_neighbor(letter))
    expect becomes_true(
      15s,
      () => tab.is_visible("Don't hand over Ann Lee's USPS envelope (9400 · Signed for)."),
    )
    expect tab.has_text(css(".dropped"), "It came from A1.")
    expect tab.is_disabled("Hand over 1 of 1") and b.shelves().size == 2
    tab.click("I've kept it back")
    tab.click("Hand over 1 of 1")
    wait(5s)
    expect b.shelves() == ["A1: Ann Lee 1"]
  })
}

test "a hand-over whose reply is lost still counts, and raises no alarm" with test_tabs {
  play(() => {
    b = building()
    _ = (b.deliver(b.ann), b.deliver(b.ann, description: a_letter))
    tab = b.desk.open_tab("/desk/pickup/{b.ann.id}")
    tick(tab, "UPS box")
    tab.set_network(:lost_reply(1))
    tab.click("Hand over 1 of 2")
    expect becomes_true(45s, () => {
      expect tab.count(css(".dropped")) == 0
      tab.is_visible("Handed 1 parcel to Ann Lee.")
    })

    expect tab.count(css(".dropped")) == 0 and b.shelves() == ["A1: Ann Lee 1"]
  })
}

test "a clerk isn't told to keep back a parcel that they signed out during an outage"
    with test_tabs {
  play(() => {
    b = building()
    _ = b.deliver(b.ann)
    tab = b.desk.open_tab("/desk/pickup/{b.ann.id}")
    tick(tab, "UPS box")
    tab.set_network(:lost_reply(100))
    tab.click("Hand over 1 of 1")
    wait(2m)
    expect b.shelves().is_empty() and not tab.is_visible("I've kept it back")
    expect tab.is_visible("Hand over Ann Lee's UPS box.")
    tab.click("I've handed it over")
    expect tab.count(css(".dropped")) == 0
  })
}

test "a ticked parcel is kept back if the same account signs it out from another screen"
    with test_tabs {
  play(() => {
    b = building()
    box = b.deliver(b.ann)
    tab = b.desk.open_tab("/desk/pickup/{b.ann.id}")
    tick(tab, "UPS box")
    b.desk.send(Server.pickups.hand_over(b.ann.id, [box]))
    expect becomes_true(15s, () => tab.is_visible("Don't hand over Ann Lee's UPS box."))
  })
}

// What becomes of Ann's box after it's ticked for Cy, and before the clerk's press arrives.
type Meanwhile = nothing | withdrawn | sent_back | given_to_owner | given_by_colleague

test "whatever is lost, the clerk is told to give out a parcel just if the log says that they did"
    with test_tabs {
  set_time_limit(5m)
  play(() => {
    b = building()
    box = b.deliver(b.ann)
    b.ann.client.send(Server.my_parcels.name_neighbor([box], b.cy.id))
    tab = b.desk.open_tab("/desk/pickup/{b.cy.id}")
    tick(tab, "UPS box")

    tab.set_network(:lost_request(100))
    tab.click("Hand over 1 of 1")
    match each(Meanwhile.all) {
      :nothing => {}
      :withdrawn => b.ann.client.send(Server.my_parcels.withdraw_neighbor(box))
      :sent_back => b.desk.send(Server.desk.send_back(box))
      :given_to_owner => b.desk.send(Server.pickups.hand_over(b.ann.id, [box]))
      :given_by_colleague => invited("dee", :staff).0.send(Server.pickups.hand_over(b.cy.id, [box]))
    }

    tab.set_network(each(:ok, :lost_reply(100), :lost_request(100)))
    var is_told_to_give = false
    for _ in 0..60 {
      wait(2s)  // A toast doesn't stay for long.
      is_told_to_give = is_told_to_give
        or tab.is_visible("Handed 1 parcel to Cy Diaz.")
        or tab.is_visible("Hand over Ann Lee's UPS box.")
    }

    is_logged = b.desk.send(Server.history.list(Query {})).rows
      .any(entry => entry.exit.ending is :collected_by(_) and entry.clerk == "Manager")
    is_offered = not b.desk.send(Server.pickups.prepare(b.cy.id)).stops.is_empty()
    expect is_told_to_give == is_logged
    expect tab.is_visible("I've kept it back") == (not is_logged and not is_offered)
  })
}

test "a parcel goes only to the neighbor who is named now, and only once, even after a restart" {
  play(() => {
    b = building()
    box = b.deliver(b.ann)
    refusal = "Nothing was handed over. Lou Lee isn't named to collect that parcel for Ann Lee."
    expect b.desk.send(Server.pickups.hand_over(b.lou.id, [box])) fails e and e.message == refusal
    for neighbor in [b.lou.id, b.cy.id] {
      b.ann.client.send(Server.my_parcels.name_neighbor([box], neighbor))
    }

    expect b.desk.send(Server.pickups.hand_over(b.lou.id, [box])) fails e and e.message == refusal

    b.desk.send(Server.pickups.hand_over(b.cy.id, [box]))
    kill()
    start([])
    too_late = "Cy Diaz has already collected that parcel."
    expect b.desk.send(Server.pickups.hand_over(each(b.ann.id, b.cy.id), [box])) fails e
      and e.message == too_late
    expect b.ann.client.send(Server.my_parcels.withdraw_neighbor(box)) fails e
      and e.message == too_late
  })
}

// The proof says that these are refused. That a refusal undoes the earlier ticks is up to the
// store.
test "nothing is released if one tick is for someone else's parcel, for none, or is a repeat" {
  play(() => {
    b = building()
    (own, other) = (b.deliver(b.ann), b.deliver(b.lou))
    expect b.desk.send(Server.pickups.hand_over(b.ann.id, [
      own,
      each(other, Text("nothing"), own),
    ])) fails _
    expect b.shelves() == ["A1: Ann Lee 1", "A2: Lou Lee 1"]
  })
}

test "if the owner and the neighbor are served at the same moment, just one gets the parcel" {
  play(() => {
    b = building()
    box = b.deliver(b.ann)
    b.ann.client.send(Server.my_parcels.name_neighbor([box], b.cy.id))
    collectors = [b.ann, b.cy, b.ann, b.cy]
    statuses = race(collectors.map(it => b.desk.new_call(Server.pickups.hand_over(it.id, [box]))))
    expect statuses.count(status => status == 200) == 1
  })
}

test "if a withdrawal races a pickup, just one of them succeeds" {
  play(() => {
    b = building()
    box = b.deliver(b.ann)
    b.ann.client.send(Server.my_parcels.name_neighbor([box], b.cy.id))
    statuses = race([
      b.ann.client.new_call(Server.my_parcels.withdraw_neighbor(box)),
      b.desk.new_call(Server.pickups.hand_over(b.cy.id, [box])),
    ])
    won = statuses.map(status => status == 200)
    expect won[0] != won[1] and won[1] == b.shelves().is_empty()
  })
}

test "a resident can't release their own parcel, or see the desk's list" {
  play(() => {
    b = building()
    expect b.ann.client.send(Server.pickups.hand_over(b.ann.id, [b.deliver(b.ann)])) fails e
      and e.kind is :forbidden
    expect b.ann.client.send(Server.pickups.prepare(b.ann.id)) fails e and e.kind is :forbidden
  })
}

test "the desk's list and the pickup mark a standing neighbor, with any last day" with test_tabs {
  play(() => {
    b = building()
    _ = b.deliver_behind_desk(b.ann, description: medicine_box)
    b.ann.choose(b.bo)
    b.cy.choose(b.bo, last: march(4))
    b.bo.choose(b.ann, first: march(2))
    ids = [b.ann, b.cy, b.cy, b.bo].map(owner => b.deliver_behind_desk(owner))
    b.cy.client.send(Server.my_parcels.name_neighbor([ids[2]], b.bo.id))

    tab = b.desk.open_tab("/desk")
    expect tab.texts(css("tbody td:nth-child(6)")) == [
      "",
      "Bo Park",
      "Bo Park standing through Mar 4, 2027",
      "Bo Park standing",
      "Bo Park standing",
    ]

    tab.visit("/desk/pickup/{b.bo.id}")
    expect tab.count(css(".tick")) == 5
    expect tab.texts(css(".tick .badge")) == [
      "On behalf of Cy Diaz, 5A",
      "On behalf of Ann Lee, 4A", "standing",
      "On behalf of Ann Lee, 4A", "standing",
      "On behalf of Cy Diaz, 5A", "standing through Mar 4, 2027",
    ]
  })
}

test "a parcel that's ticked on a standing neighbor's last day isn't released after midnight"
    with test_tabs {
  play(() => {
    b = building()
    medicine = b.deliver_behind_desk(b.ann, description: medicine_box)
    b.ann.choose(b.bo, first: march(3), last: march(4))
    skip_to(utc("03-04T23:59:00"))
    tab = b.desk.open_tab("/desk/pickup/{b.bo.id}")
    tick(tab, "UPS box")

    // The screen follows the clock, unless it's cut off until the press.
    is_cut_off = each(false, true)
    if is_cut_off { tab.set_network(:offline) }
    wait(2m)
    if is_cut_off {
      tab.click("Hand over 1 of 1")
      tab.set_network(:ok)
    }

    expect becomes_true(
      45s,
      () => tab.is_visible("Don't hand over Ann Lee's UPS box (1Z77 · Medicine)."),
    )
    expect tab.has_text(css(".dropped"), "or this resident can no longer collect it.")
    expect b.pickup(b.ann) == [medicine]
  })
}

test "the warning says which of two boxes in a cubby to keep back" with test_tabs {
  play(() => {
    b = building()
    medicine = b.deliver(b.ann, description: medicine_box)
    shoes = Description { ..a_box, tracking: "1Z88", note: "Shoes" }
    _ = b.deliver(b.ann, description: shoes)
    b.ann.choose(b.bo)
    tab = b.desk.open_tab("/desk/pickup/{b.bo.id}")
    for note in ["Medicine", "Shoes"] { tab.click(css(".parcel-text span", text: note)) }
    b.ann.client.send(Server.my_parcels.withdraw_neighbor(medicine))
    expect becomes_true(15s, () => tab.count(css(".dropped")) == 1)
    for shown in ["1Z77", "Medicine", "A1"] { expect tab.has_text(css(".dropped"), shown) }
    for other in ["1Z88", "Shoes"] { expect not tab.has_text(css(".dropped"), other) }

    tab.visit("/desk")
    tab.click(css("tbody tr:first-child button"))
    tab.click(each("Send back to the carrier", "Logged by mistake"))
    for shown in ["1Z88", "Shoes"] { expect tab.has_text(css("dialog"), shown) }
    for other in ["1Z77", "Medicine"] { expect not tab.has_text(css("dialog"), other) }
  })
}
