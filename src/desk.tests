import test_tabs { css }
import server/scenarios { wait }
import ./account { signed_in }
import ./building { a_box, building, pick }
import ./main { play }
import ./my_parcels
import ./people { invited }
import ./cubbies

with scenarios

test "the desk sees what's waiting, how much room is left, and what's over a week old"
    with test_tabs {
  play(() => {
    b = building()
    _ = b.deliver(b.ann)
    wait(2h)
    _ = (
      b.deliver(b.lou),
      b.desk.send(Server.deliveries.log(b.cy.id, none, Description { ..a_box, tracking: "1Z77" })),
    )
    b.desk.send(Server.desk.send_back(b.deliver(b.cy)))
    wait(167h)

    tab = signed_in("admin").open_tab("/")
    expect tab.texts(css(".stats dd")) == ["3", "4", "1", "1"]
    expect tab.texts(css("tbody .who")) == ["Cy Diaz", "Lou Lee", "Ann Lee"]
    expect tab.texts(css("tbody .place")) == ["Behind the desk", "A2", "A1"]
    expect tab.count(css("tbody .warning")) == 1
    expect tab.count(css("tbody tr:last-child .warning")) == 1
    tab.type("Search", "1z77")
    wait(1s)
    expect tab.texts(css("tbody .who")) == ["Cy Diaz"]
  })
}

test "a clerk moves a parcel, and later sends it back" with test_tabs {
  play(() => {
    b = building()
    _ = b.deliver(b.ann)
    tab = b.desk.open_tab("/")
    tab.click("Actions for Ann Lee's UPS box")
    tab.click("Move to another cubby")
    tab.click("Move")
    expect tab.has_text(css("dialog"), "It's there already. Choose another place.")
    tab.click(css(".cubby-label", text: "A3"))
    tab.click("Move")
    expect b.shelves() == ["A3: Ann Lee 1"] and tab.is_visible("Moved to A3.")

    tab.click("Actions for Ann Lee's UPS box")
    tab.click("Send back to the carrier")
    tab.click("Send back")
    expect b.shelves().is_empty() and tab.is_visible("The room is empty")
    tab.click("History")
    expect tab.texts(css("tbody .status")) == ["Sent back"]
  })
}

test "a row's move and its link are for that parcel's owner, and not for the neighbor"
    with test_tabs {
  play(() => {
    b = building()
    b.ann.client.send(Server.my_parcels.name_neighbor([b.deliver(b.ann)], b.cy.id))
    _ = b.deliver(b.lou)
    tab = b.desk.open_tab("/")
    tab.click("Actions for Ann Lee's UPS box")
    tab.click("Move to another cubby")
    expect tab.is_visible("UPS box for Ann Lee, 4A, from A1")
    expect tab.texts(css(".cubby[disabled] .cubby-label")) == ["A2"]
    tab.click(css(".floor"))
    tab.click("Move")
    expect b.shelves() == ["A2: Lou Lee 1"] and tab.is_visible("Moved to behind the desk.")

    tab.click("Actions for Ann Lee's UPS box")
    tab.click("Move to another cubby")
    tab.click(css(".floor"))
    tab.click("Move")
    expect tab.has_text(css("dialog"), "It's there already.")
    tab.click("Cancel")

    tab.click("Ann Lee")
    expect tab.texts(css("h1")) == ["Pickup for Ann Lee, 4A"]
    expect tab.count(css(".tick")) == 1 and tab.count(css(".tick .badge")) == 0
  })
}

test "a parcel stays if the clerk thinks better of removing it" with test_tabs {
  play(() => {
    b = building()
    _ = b.deliver(b.ann)
    tab = b.desk.open_tab("/")
    tab.click("Actions for Ann Lee's UPS box")
    tab.click(each("Send back to the carrier", "Logged by mistake"))
    expect tab.has_text(css("dialog"), "Ann Lee's UPS box?")
    tab.click("Cancel")
    expect b.shelves() == ["A1: Ann Lee 1"]
  })
}

test "a clerk sees who is named for a parcel, and strikes it out" with test_tabs {
  play(() => {
    b = building()
    b.ann.client.send(Server.my_parcels.name_neighbor([b.deliver(b.ann)], b.cy.id))
    wait(2h)
    tab = b.desk.open_tab("/")
    expect tab.texts(css("tbody td"))[..6]
      == ["Ann Lee", "4A", "A1", "UPS box", "2 hours ago", "Cy Diaz"]

    tab.click("Actions for Ann Lee's UPS box")
    tab.click("Logged by mistake")
    tab.click("Strike out")
    tab.click("History")
    expect tab.texts(css("tbody .status")) == ["Logged by mistake"]
  })
}

test "a clerk undoes a delivery that they've just logged for the wrong Lee" with test_tabs {
  play(() => {
    b = building()
    tab = b.desk.open_tab("/delivery")
    pick(tab, "Who is it for?", "lee")
    tab.click("Log the parcel")
    tab.click("Undo")
    expect b.shelves().is_empty() and not tab.is_visible("Undo")
    expect tab.value("Who is it for?") == ""
    tab.click("History")
    expect tab.texts(css("tbody .status")) == ["Logged by mistake"]
  })
}

test "a parcel can't be moved in with a namesake or to a full cubby, but can stay in one" {
  play(() => {
    b = building()
    ids = [b.cy, b.cy, b.lou, b.ann].map(owner => b.deliver(owner))
    expect b.desk.send(Server.desk.move(ids[3], b.a1)) fails e and e.message.contains("full")
    expect b.desk.send(Server.desk.move(ids[3], b.a2)) fails e
      and e.message.contains("same surname")
    b.desk.send(Server.desk.move(ids[0], b.a1))
  })
}

test "nothing more can be done with a parcel that has been sent back" {
  play(() => {
    b = building()
    box = b.deliver(b.ann)
    b.desk.send(Server.desk.send_back(box))
    message = "That parcel has been sent back."
    expect b.desk.send(each(Server.desk.move(box, b.a2), Server.desk.strike_out(box))) fails e
      and e.message == message
    expect b.ann.client.send(Server.my_parcels.name_neighbor([box], b.cy.id)) fails e
      and e.message == message
  })
}

test "a resident can't do the desk's work, even on their own parcel" {
  play(() => {
    b = building()
    box = b.deliver(b.ann)
    expect b.ann.client.send(Server.desk.waiting()) fails e and e.kind is :forbidden
    for call in [
      Server.desk.move(box, b.a2),
      Server.desk.send_back(box),
      Server.desk.strike_out(box),
    ] {
      expect b.ann.client.send(call) fails e and e.kind is :forbidden
    }
  })
}

test "an empty app says how to begin, and offers the sample only to a manager" with test_tabs {
  play(() => {
    clerk = invited("clerk", :staff).0.open_tab("/")
    expect clerk.is_visible("List the cubbies") and not clerk.is_visible("Or try a sample building")
    manager = signed_in("admin").open_tab("/")
    manager.click("Or try a sample building")
    manager.click("Cancel")
    expect manager.texts(css(".stats dd")) == ["0", "0", "0", "0"]
    manager.click("Or try a sample building")
    manager.click("Load the sample")
    expect manager.texts(css(".stats dd")) == ["22", "38", "0", "2"]
    expect not manager.is_visible("List the cubbies")
    manager.visit("/")
    expect manager.address() == "/desk"
  })
}

test "a room with cubbies and no residents says what's left to do" with test_tabs {
  play(() => {
    desk = signed_in("admin")
    desk.send(Server.cubbies.add("A1", 1, 2))
    expect desk.open_tab("/").texts(css(".card .row > *")) == ["List the residents"]
  })
}
