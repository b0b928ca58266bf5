import test_tabs { css, open_tab }
import server/scenarios { becomes_true, wait }
import ./account { join_by_form, joined }
import ./building { a_letter, building, details, pick }
import ./main { play }
import ./pickups

with scenarios

test "a resident joins, and sees just their own parcels" with test_tabs {
  play(() => {
    b = building()
    _ = (b.deliver(b.ann, description: a_letter), b.deliver(b.bo))
    wait(3h)
    _ = b.deliver(b.ann)
    tab = open_tab("/")
    join_by_form(tab, "ann")
    expect tab.texts(css("hgroup > *")) == ["2 parcels are waiting", "Ann Lee, 1A"]
    expect tab.count(css("nav")) == 0
    expect tab.texts(css(".parcel-text b")) == ["USPS envelope", "UPS box"]
    expect tab.is_visible("Arrived 3 hours ago · 9400") and tab.is_visible("Signed for")
  })
}

test "someone who isn't in the directory sees nothing, until the desk lists them" with test_tabs {
  play(() => {
    (b, di) = (building(), joined("di"))
    tab = di.open_tab("/")
    expect tab.is_visible("You aren't in the directory yet")
    expect di.send(Server.my_parcels.neighbors()) fails e and e.kind is :forbidden
    _ = b.desk.send(Server.residents.add(details("Di", "Wu", "4D")))
    expect becomes_true(15s, () => tab.is_visible("Nothing is waiting"))
  })
}

test "a resident names a neighbor for everything, and then withdraws them from one parcel"
    with test_tabs {
  play(() => {
    b = building()
    _ = (b.deliver(b.ann), b.deliver(b.ann, description: a_letter))
    (ann, cy) = (joined("ann").open_tab("/"), joined("cy").open_tab("/"))
    ann.click("Name a neighbor for all")
    expect ann.is_visible("Who can collect these 2 parcels?")
    ann.click("Let them collect")
    expect ann.is_visible("Choose a neighbor from the list.")
    pick(ann, "Neighbor", "3c")
    ann.click("Let them collect")
    expect becomes_true(15s, () => cy.count(css(".errands li")) == 2)

    ann.click("Withdraw Cy Park from UPS box")
    expect ann.texts(css(".parcel-card .status"))
      == ["Only you can collect it", "You or Cy Park in 3C can collect it"]
    expect becomes_true(15s, () => cy.texts(css(".errands b")) == ["A parcel for Ann Lee, 1A"])
  })
}

test "a neighbor who is named for one parcel isn't named for the rest" with test_tabs {
  play(() => {
    b = building()
    _ = (b.deliver(b.ann), b.deliver(b.ann, description: a_letter))
    tab = joined("ann").open_tab("/")
    tab.click("Name a neighbor for UPS box")
    pick(tab, "Neighbor", "lee")
    tab.click("Let them collect")
    expect tab.texts(css(".parcel-card .status"))
      == ["You or Bo Lee in 2B can collect it", "Only you can collect it"]
  })
}

test "naming is for the parcel that was pressed, and the neighbor who is in the field"
    with test_tabs {
  play(() => {
    b = building()
    _ = b.deliver(b.ann)
    wait(1h)
    _ = (b.deliver(b.ann, description: a_letter), b.deliver(b.cy))
    wait(2h)
    ann = joined("ann").open_tab("/")
    ann.click("Name a neighbor for USPS envelope")
    pick(ann, "Neighbor", "bo")
    ann.type("Neighbor", "nobody")
    ann.click("Let them collect")
    expect ann.is_visible("Choose a neighbor from the list.")
    pick(ann, "Neighbor", "cy")
    ann.click("Let them collect")
    expect ann.texts(css(".parcel-card .status"))
      == ["Only you can collect it", "You or Cy Park in 3C can collect it"]

    cy = joined("cy").open_tab("/")
    expect cy.texts(css("h1")) == ["1 parcel is waiting"]
    expect cy.texts(css(".errands small")) == ["Arrived 2 hours ago"]
  })
}

test "a neighbor who is named for all replaces any other, and is shown once they've collected"
    with test_tabs {
  play(() => {
    (b, ann) = (building(), joined("ann"))
    ids = [b.deliver(b.ann), b.deliver(b.ann)]
    ann.send(Server.my_parcels.name_neighbor([ids[0]], b.bo))
    tab = ann.open_tab("/")
    tab.click("Name a neighbor for all")
    pick(tab, "Neighbor", "cy")
    tab.click("Let them collect")
    b.desk.send(Server.pickups.hand_over(b.cy, ids))
    expect becomes_true(15s, () => tab.is_visible("Nothing is waiting"))
    expect tab.texts(css(".earlier .status"))
      == ["Collected by Cy Park, 3C", "Collected by Cy Park, 3C"]
  })
}

test "a resident is offered everyone else who lives here now" {
  play(() => {
    (b, ann) = (building(), joined("ann"))
    b.desk.send(Server.residents.move_out(b.bo))
    expect ann.send(Server.my_parcels.neighbors())
      == [NameTag { id: b.cy, name: "Cy Park", unit: "3C" }]
  })
}

test "nobody but the owner can name or withdraw a neighbor, not even the one who is named" {
  play(() => {
    (b, ann, cy) = (building(), joined("ann"), joined("cy"))
    box = b.deliver(b.ann)
    ann.send(Server.my_parcels.name_neighbor([box], b.cy))
    naming = Server.my_parcels.name_neighbor([box], b.bo)
    expect cy.send(naming) fails e and e.kind is :not_found
    expect cy.send(Server.my_parcels.withdraw_neighbor(box)) fails e and e.kind is :not_found
    expect b.desk.send(naming) fails e and e.kind is :forbidden
  })
}

test "a neighbor has to be another resident" {
  play(() => {
    b = building()
    naming = Server.my_parcels.name_neighbor([b.deliver(b.ann)], each(b.ann, Text("nobody")))
    expect joined("ann").send(naming) fails e
      and e.message == "Choose someone else who lives in the building."
  })
}
