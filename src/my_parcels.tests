import test_tabs { BrowserTab, css, open_tab }
import server/scenarios { becomes_true, wait }
import ./account { join_by_form, joined }
import ./building { a_letter, building, details, medicine_box, pick, restart_in_new_york, skip_to }
import ./days { march, utc }
import ./main { play }
import ./pickups

with scenarios

test "a resident joins, and sees just their own parcels" with test_tabs {
  play(() => {
    b = building()
    _ = (b.deliver(b.lou, description: a_letter), b.deliver(b.ann))
    wait(3h)
    _ = b.deliver(b.lou)
    tab = open_tab("/")
    join_by_form(tab, "lou")
    expect tab.texts(css("hgroup > *")) == ["2 parcels are waiting", "Lou Lee, 2B"]
    expect tab.count(css("nav")) == 0
    expect tab.texts(css(".parcel-text b")) == ["USPS envelope", "UPS box"]
    expect tab.is_visible("Arrived 3 hours ago · 9400") and tab.is_visible("Signed for")
  })
}

test "someone who isn't in the directory sees nothing, until the desk lists them" with test_tabs {
  play(() => {
    (b, di) = (building(), joined("di"))
    tab = di.open_tab("/")
    expect tab.is_visible("You aren't in the directory yet")
    expect di.send(Server.my_parcels.neighbors()) fails e and e.kind is :forbidden
    _ = b.desk.send(Server.residents.add(details("Di", "Wu", "4D")))
    expect becomes_true(15s, () => tab.is_visible("Nothing is waiting"))
  })
}

test "a resident names a neighbor for everything, and then withdraws them from one parcel"
    with test_tabs {
  play(() => {
    b = building()
    _ = (b.deliver(b.ann), b.deliver(b.ann, description: a_letter))
    (ann, cy) = (b.ann.client.open_tab("/"), b.cy.client.open_tab("/"))
    ann.click("Name a neighbor for all")
    expect ann.is_visible("Who can collect these 2 parcels?")
    ann.click("Let them collect")
    expect ann.is_visible("Choose a neighbor from the list.")
    pick(ann, "Neighbor", "5a")
    ann.click("Let them collect")
    expect becomes_true(15s, () => cy.count(css(".errands li")) == 2)

    ann.click("Withdraw Cy Diaz from UPS box")
    expect ann.texts(css(".parcel-card .status"))
      == ["Only you can collect it", "You or Cy Diaz in 5A can collect it"]
    expect becomes_true(15s, () => cy.texts(css(".errands b")) == ["A parcel for Ann Lee, 4A"])
  })
}

test "a neighbor who is named for one parcel isn't named for the rest" with test_tabs {
  play(() => {
    b = building()
    _ = (b.deliver(b.ann), b.deliver(b.ann, description: a_letter))
    tab = b.ann.client.open_tab("/")
    tab.click("Name a neighbor for UPS box")
    pick(tab, "Neighbor", "lee")
    tab.click("Let them collect")
    expect tab.texts(css(".parcel-card .status"))
      == ["You or Lou Lee in 2B can collect it", "Only you can collect it"]
  })
}

test "naming is for the parcel that was pressed, and the neighbor who is in the field"
    with test_tabs {
  play(() => {
    b = building()
    _ = b.deliver(b.ann)
    wait(1h)
    _ = (b.deliver(b.ann, description: a_letter), b.deliver(b.cy))
    wait(2h)
    ann = b.ann.client.open_tab("/")
    ann.click("Name a neighbor for USPS envelope")
    pick(ann, "Neighbor", "lou")
    ann.type("Neighbor", "nobody")
    ann.click("Let them collect")
    expect ann.is_visible("Choose a neighbor from the list.")
    pick(ann, "Neighbor", "cy")
    ann.click("Let them collect")
    expect ann.texts(css(".parcel-card .status"))
      == ["Only you can collect it", "You or Cy Diaz in 5A can collect it"]

    cy = b.cy.client.open_tab("/")
    expect cy.texts(css("h1")) == ["1 parcel is waiting"]
    expect cy.texts(css(".errands small")) == ["Arrived 2 hours ago"]
  })
}

test "a neighbor who is named for all replaces any other, and is shown once they've collected"
    with test_tabs {
  play(() => {
    b = building()
    ids = [b.deliver(b.ann), b.deliver(b.ann)]
    b.ann.client.send(Server.my_parcels.name_neighbor([ids[0]], b.lou.id))
    tab = b.ann.client.open_tab("/")
    tab.click("Name a neighbor for all")
    pick(tab, "Neighbor", "cy")
    tab.click("Let them collect")
    b.desk.send(Server.pickups.hand_over(b.cy.id, ids))
    expect becomes_true(15s, () => tab.is_visible("Nothing is waiting"))
    expect tab.texts(css(".earlier .status"))
      == ["Collected by Cy Diaz, 5A", "Collected by Cy Diaz, 5A"]
  })
}

test "a resident is offered everyone else who lives here now" {
  play(() => {
    b = building()
    b.desk.send(Server.residents.move_out(b.lou.id))
    expect b.ann.client.send(Server.my_parcels.neighbors()) == [
      NameTag { id: b.bo.id, name: "Bo Park", unit: "4B" },
      NameTag { id: b.cy.id, name: "Cy Diaz", unit: "5A" },
      NameTag { id: b.ed.id, name: "Ed Gray", unit: "5B" },
    ]
  })
}

test "nobody but the owner can name or withdraw a neighbor, not even the one who is named" {
  play(() => {
    b = building()
    box = b.deliver(b.ann)
    b.ann.client.send(Server.my_parcels.name_neighbor([box], b.cy.id))
    naming = Server.my_parcels.name_neighbor([box], b.lou.id)
    expect b.cy.client.send(naming) fails e and e.kind is :not_found
    expect b.cy.client.send(Server.my_parcels.withdraw_neighbor(box)) fails e
      and e.kind is :not_found
    expect b.desk.send(naming) fails e and e.kind is :forbidden
  })
}

test "a neighbor has to be another resident" {
  play(() => {
    b = building()
    naming = Server.my_parcels.name_neighbor([b.deliver(b.ann)], each(b.ann.id, Text("nobody")))
    expect b.ann.client.send(naming) fails e
      and e.message == "Choose someone else who lives in the building."
  })
}

test "a resident with nothing waiting chooses a standing neighbor, changes the days and ends it"
    with test_tabs {
  play(() => {
    b = building()
    _ = b.deliver_behind_desk(b.ann, description: medicine_box)
    tab = b.bo.client.open_tab("/")
    tab.click("Choose a standing neighbor")
    tab.click("Let them collect")
    expect tab.is_visible("Choose a neighbor from the list.")
    pick(tab, "Neighbor", "ed")
    tab.type("Last day", "2027-02-28")
    tab.click("Let them collect")
    expect tab.is_visible("That last day has passed.")
    tab.type("Last day", "2027-03-04")
    tab.click("Let them collect")
    expect tab.texts(css(".own-choice div > *")) == ["Ed Gray, 5B", "Through Mar 4, 2027"]

    for (first, last, shown) in [
      ("2027-03-02", "2027-03-04", "From Mar 2, 2027 through Mar 4, 2027"),
      ("2027-03-02", "", "From Mar 2, 2027, with no last day"),
      ("", "", "With no last day"),
    ] {
      tab.click("Change your standing neighbor")
      expect tab.value("Neighbor") == "Ed Gray, 5B"
      expect (tab.value("Last day") == "2027-03-04") == (first != "")
      tab.type("First day", first)
      tab.type("Last day", last)
      tab.click("Let them collect")
      expect tab.texts(css(".own-choice small")) == [shown]
    }

    tab.click("End your choice of Ed Gray")
    expect tab.is_visible("Choose a standing neighbor") and b.bo.overview().standing is none
  })
}

test "each parcel says who may collect it, and the form counts those that it won't cover"
    with test_tabs {
  play(() => {
    b = building()
    _ = b.deliver_behind_desk(b.ann, description: medicine_box)
    b.ann.choose(b.bo)
    _ = b.deliver_behind_desk(b.ann, description: a_letter)
    _ = b.deliver_behind_desk(b.ann, description: Description { carrier: :dhl, shape: :tube })
    tab = b.ann.client.open_tab("/")
    tab.click("Change your standing neighbor")
    expect tab.has_text(css("dialog .alert"), "This covers all that's waiting")
    tab.click("Cancel")

    tab.click("Name a neighbor for USPS envelope")
    pick(tab, "Neighbor", "ed")
    tab.click("Let them collect")
    tab.click("Only me for DHL tube")
    expect tab.texts(css(".parcel-card .status")) == [
      "You or Bo Park in 4B can collect it",
      "You or Ed Gray in 5B can collect it",
      "Only you can collect it",
    ]
    expect tab.texts(css(".setting"))
      == ["Follows your standing neighbor", "Named for this parcel", "Set to “Only me”"]
    tab.click("Change your standing neighbor")
    expect tab.has_text(css("dialog .alert"), "This won't cover 2 waiting parcels.")
    tab.click("Cancel")

    b.desk.send(Server.residents.move_out(b.ed.id))
    expect becomes_true(15s, () => tab.texts(css(".setting"))[1] == "Set to “Only me”")
    wait(1s)  // A click is dropped if the screen has only just changed.
    tab.click("Follow my standing neighbor for USPS envelope")
    tab.click("Change your standing neighbor")
    expect tab.has_text(css("dialog .alert"), "This won't cover 1 waiting parcel.")
    pick(tab, "Neighbor", "cy")
    tab.click("Let them collect")
    with_cy = "You or Cy Diaz in 5A can collect it"
    expect tab.texts(css(".parcel-card .status")) == [with_cy, with_cy, "Only you can collect it"]
  })
}

test "a standing neighbor's page has the days until they're over, and the parcel only on them"
    with test_tabs {
  play(() => {
    b = building()
    _ = b.deliver_behind_desk(b.ann, description: medicine_box)
    b.ann.choose(b.bo, first: march(3), last: march(4))
    (ann, bo, cy) =
      (b.ann.client.open_tab("/"), b.bo.client.open_tab("/"), b.cy.client.open_tab("/"))
    expect bo.texts(css(".chosen-by div > *"))
      == ["Ann Lee, 4A", "From Mar 3, 2027 through Mar 4, 2027"]
    expect bo.count(css(".errands li")) == 0 and ann.is_visible("Only you can collect it")
    expect not cy.screen().contains("Ann") and not cy.received_text().contains("2027-03-04")

    skip_to(utc("03-03T00:00:00"))
    expect becomes_true(15s, () => bo.texts(css(".errands b")) == ["A parcel for Ann Lee, 4A"])
    expect ann.is_visible("You or Bo Park in 4B can collect it")
    expect bo.received_text().contains("2027-03-04") and not bo.received_text().contains("Medicine")

    skip_to(utc("03-05T00:01:00"))
    expect becomes_true(15s, () => not bo.screen().contains("Ann"))
    expect ann.is_visible("Only you can collect it")
      and ann.is_visible("Choose a standing neighbor")
  })
}

test "a parcel that follows says whether there's a standing neighbor, and from which day"
    with test_tabs {
  play(() => {
    b = building()
    _ = b.deliver_behind_desk(b.ann, description: medicine_box)
    b.ann.client.send(Server.my_parcels.withdraw_neighbor(b.deliver_behind_desk(b.ann)))
    tab = b.ann.client.open_tab("/")
    expect_lines(tab, "Only you can collect it", "No standing neighbor chosen")
    b.ann.choose(b.bo, first: march(3), last: march(4))
    expect_lines(tab, "Only you can collect it", "Bo Park can collect it from Mar 3, 2027")
    skip_to(utc("03-03T00:00:00"))
    expect_lines(tab, "You or Bo Park in 4B can collect it", "Follows your standing neighbor")
    skip_to(utc("03-05T00:00:00"))
    expect_lines(tab, "Only you can collect it", "No standing neighbor chosen")
  })
}

// These are the first parcel's lines. The second is on "Only me", so its own never change.
fn expect_lines(tab: BrowserTab, who: Str, why: Str) {
  wait(15s)
  expect tab.texts(css(".parcel-card .status")) == [who, "Only you can collect it"]
  expect tab.texts(css(".setting")) == [why, "Set to “Only me”"]
}

test "the days that are typed are the server's, whatever zone the browser is in" with test_tabs {
  play(() => {
    b = building()
    _ = b.deliver_behind_desk(b.ann, description: medicine_box)
    restart_in_new_york()
    b.ann.client.open_tab("/", browser: "laptop").close()  // This leaves her signed in there.
    tab = test_tabs.open_blank_tab(browser: "laptop")
    tab.set_time_zone(each("Asia/Tokyo", "Pacific/Honolulu"))
    tab.visit("/")
    tab.click("Choose a standing neighbor")
    pick(tab, "Neighbor", "bo")
    for field in ["First day", "Last day"] { tab.type(field, "2027-03-14") }
    tab.click("Let them collect")
    expect tab.texts(css(".own-choice small")) == ["On Mar 14, 2027"]
    for (at, count) in [
      ("03-14T04:59:50", 0), ("03-14T05:00:00", 1), ("03-15T03:59:50", 1), ("03-15T04:00:00", 0),
    ] {
      skip_to(utc(at))
      expect b.pickup(b.bo).size == count
    }
  })
}
