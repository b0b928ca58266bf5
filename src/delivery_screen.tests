import test_tabs { BrowserTab, css }
import server/scenarios { becomes_true, wait }
import ../share/descriptions { Description }
import ./account { signed_in }
import ./building { a_box, a_letter, add_tenant, building, details, pick }
import ./deliveries
import ./desk
import ./main { play }
import ./residents
import ./cubbies

with scenarios, test_tabs

fn advice(tab: BrowserTab) -> Text { tab.texts(css(".destination > *")).join(": ") }

test "a clerk logs a van's parcels, and is told where each one goes and why" {
  play(() => {
    b = building()
    tab = b.desk.open_tab("/delivery")
    expect tab.is_disabled("Log the parcel")
    tab.type("Carrier", "DHL")
    for (typed, expected) in [
      ("ann", "A1: This cubby is empty."),
      ("2b", "A2: This cubby is empty."),
      ("lee ann", "A1: It joins their other parcels."),
      ("diaz", "A3: This cubby is empty."),
      ("ann", "A3: There's room, and nobody with a similar name."),
      ("ann", "Behind the desk: No cubby both has room and is free of this surname."),
    ] {
      pick(tab, "Who is it for?", typed)
      expect advice(tab) == expected
      tab.click("Log the parcel")
      expect tab.texts(css(".just-logged .place"))[0] == expected.cut(':').0
      expect tab.value("Who is it for?") == "" and tab.is_focused("Who is it for?")
    }

    expect tab.value("Carrier") == "dhl"
    expect b.shelves() == ["A1: Ann Lee 2", "A2: Lou Lee 1", "A3: Cy Diaz 1, Ann Lee 1"]
  })
}

test "a label is saved as it's typed, and only its carrier carries over to the next" {
  play(() => {
    b = building()
    tab = b.desk.open_tab("/delivery")
    tab.type("Carrier", "USPS")
    tab.type("Shape", "Envelope")
    tab.type("Tracking number", "9400")
    tab.type("Note to the resident", "Signed for")
    for typed in ["ann", "cy"] {
      pick(tab, "Who is it for?", typed)
      tab.click("Log the parcel")
    }

    saved = b.desk.send(Server.desk.waiting()).map(parcel => parcel.description)
    expect saved == [Description { carrier: :usps, shape: :box }, a_letter]
  })
}

test "a clerk is warned of similar names, and can choose any cubby but a namesake's" {
  play(() => {
    b = building()
    _ = b.deliver(b.lou)
    _ = b.deliver(add_tenant(b.desk, details("Di", "Le", "4D")))
    tab = b.desk.open_tab("/delivery")
    pick(tab, "Who is it for?", "ann")
    expect tab.is_visible("Check the label. It's easy to mix up with Di Le in 4D or Lou Lee in 2B.")
    expect tab.texts(css(".cubby-text b")) == ["Same surname", "Similar name", "Suggested"]
    expect tab.texts(css(".cubby[disabled] .cubby-label")) == ["A1"]

    tab.click(css(".cubby-label", text: "A2"))
    expect tab.texts(css(".cubby[aria-pressed=true] .cubby-label")) == ["A2"]
    tab.click("Log the parcel")
    expect b.shelves() == ["A1: Lou Lee 1", "A2: Di Le 1, Ann Lee 1"]

    pick(tab, "Who is it for?", "le")
    expect tab.value("Who is it for?") == "Di Le, 4D" and advice(tab) == "A3: This cubby is empty."
  })
}

test "if another clerk gets to the cubby first, this one is told and given a new suggestion" {
  play(() => {
    b = building()
    tab = b.desk.open_tab("/delivery")
    pick(tab, "Who is it for?", "ann")
    tab.set_network(:late_request(2s))
    tab.click("Log the parcel")
    _ = b.desk.send(Server.deliveries.log(b.lou.id, b.a1, a_box))
    wait(25s)
    expect tab.has_text(css("body"), "A1 now has a parcel for someone with the same surname.")
    expect b.shelves() == ["A1: Lou Lee 1"]
    expect advice(tab) == "A1: The same surname is now in there. Choose another."
    expect tab.texts(css(".cubby-text b")) == ["Same surname", "Suggested"]

    tab.click(css(".cubby-text b", text: "Suggested"))
    expect advice(tab) == "A2: This cubby is empty."
    tab.click("Log the parcel")
    expect b.shelves() == ["A1: Lou Lee 1", "A2: Ann Lee 1"]
  })
}

test "a parcel is logged where the clerk was told to put it, though a better cubby turns up" {
  play(() => {
    b = building()
    tab = b.desk.open_tab("/delivery")
    pick(tab, "Who is it for?", "ann")
    expect advice(tab) == "A1: This cubby is empty."
    _ = b.deliver(b.cy)
    wait(20s)
    tab.click("Log the parcel")
    expect b.shelves() == ["A1: Cy Diaz 1, Ann Lee 1"]
  })
}

test "a cubby that the clerk chose is never swapped for another when it stops suiting" {
  play(() => {
    b = building()
    tab = b.desk.open_tab("/delivery")
    pick(tab, "Who is it for?", "ann")
    tab.click(css(".cubby-label", text: "A3"))
    (owner, warning) = each(
      (b.lou.id, "A3: The same surname is now in there. Choose another."),
      (b.cy.id, "A3: This cubby is now full. Choose another."),
    )
    for _ in 0..2 { _ = b.desk.send(Server.deliveries.log(owner, b.a3, a_box)) }
    expect becomes_true(20s, () => advice(tab) == warning)
    tab.click("Log the parcel")
    expect tab.has_text(css("body"), "Use another cubby.")
    expect b.desk.send(Server.desk.waiting()).size == 2
  })
}

test "the clerk is told if the cubby that they chose is removed" {
  play(() => {
    b = building()
    tab = b.desk.open_tab("/delivery")
    pick(tab, "Who is it for?", "ann")
    tab.click(css(".cubby-label", text: "A3"))
    b.desk.send(Server.cubbies.remove(b.a3))
    wait(20s)
    expect advice(tab) == "?: That cubby has been removed. Choose another."
  })
}

test "a full cubby can't be chosen, and one with a similar name comes with a warning" {
  play(() => {
    b = building()
    di = add_tenant(b.desk, details("Di", "Parks", "4D"))
    for owner in [b.ann, b.ann, di] { _ = b.deliver(owner) }
    tab = b.desk.open_tab("/delivery")
    pick(tab, "Who is it for?", "bo")
    expect tab.is_visible("Check the label. It's easy to mix up with Di Parks in 4D.")
    expect tab.texts(css(".cubby-text b")) == ["Full", "Similar name", "Suggested"]
    expect tab.texts(css(".cubby[disabled] .cubby-label")) == ["A1"]
    tab.click(css(".cubby-label", text: "A2"))
    expect advice(tab) == "A2: There's room, but take care: a similar name is in there."
  })
}

test "a bulky parcel goes behind the desk, though a cubby is suggested" {
  play(() => {
    b = building()
    tab = b.desk.open_tab("/delivery")
    pick(tab, "Who is it for?", "ann")
    tab.click(css(".floor"))
    expect advice(tab) == "Behind the desk: It won't take up a cubby."
    tab.click("Log the parcel")
    expect b.desk.send(Server.desk.waiting()).map(parcel => parcel.place) == [none]
  })
}

test "the wall points behind the desk if no cubby will do" {
  play(() => {
    b = building()
    for cubby in [b.a1, b.a2, b.a3] {
      _ = b.desk.send(Server.deliveries.log(b.lou.id, cubby, a_box))
    }

    tab = b.desk.open_tab("/delivery")
    pick(tab, "Who is it for?", "ann")
    expect tab.texts(css(".cubby[aria-pressed=true] b")) == ["Behind the desk"]
  })
}

test "typing over a name forgets who was chosen, and half a match finds nobody" {
  play(() => {
    tab = building().desk.open_tab("/delivery")
    pick(tab, "Who is it for?", "ann")
    tab.type("Who is it for?", "ann park")
    expect tab.is_disabled("Log the parcel") and advice(tab) == ""
    expect tab.has_text(css("body"), "Nobody in the directory matches.")
  })
}

test "a parcel is logged once, whatever the network does" {
  play(() => {
    b = building()
    tab = b.desk.open_tab("/delivery")
    pick(tab, "Who is it for?", "ann")
    tab.set_network(each(:lost_request(1), :lost_reply(1), :repeat(5s)))
    tab.click("Log the parcel")
    wait(45s)
    expect b.shelves() == ["A1: Ann Lee 1"] and tab.is_visible("Logged for Ann Lee, 4A")
  })
}

test "swapped letters get a warning and another cubby, but two single characters don't" {
  play(() => {
    (al, di, is_warned, cubby) = each(
      ("Reid", "Ried", true, "A2"),
      ("王", "李", false, "A1"),
      ("Li", "Lu", true, "A2"),
      ("王", "王", true, "A2"),
    )
    desk = signed_in("admin")
    desk.send(Server.cubbies.add("A1", 2, 3))
    wall = desk.send(Server.cubbies.wall())
    ids = [("Al", al), ("Bo", "Park"), ("Di", di)].map(
      it => desk.send(Server.residents.add(details(it.0, it.1, "1A")))
    )
    for at in [0, 1, 1] {
      _ = desk.send(Server.deliveries.log(ids[at], wall[at].id, a_box))
    }

    tab = desk.open_tab("/delivery")
    pick(tab, "Who is it for?", "di")
    expect tab.is_visible("Check the label. It's easy to mix up with Al {al} in 1A.") == is_warned
    expect tab.texts(css(".destination .place")) == [cubby]
    expect desk.post_call(Server.deliveries.log(ids[2], wall[0].id, a_box)).status()
      == if al == di { 400 } else { 200 }
  })
}
