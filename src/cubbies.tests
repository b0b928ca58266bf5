import test_tabs { css }
import server/scenarios
import ./account { signed_in }
import ./building { a_box, building }
import ./main { play }
import ./deliveries

with scenarios

test "rows of cubbies are added, and listed in the order of the wall" with test_tabs {
  play(() => {
    tab = signed_in("admin").open_tab("/cubbies")
    expect tab.is_visible("No cubbies yet")
    for (label, range) in [("B", "B1 to B2"), ("A9", "A9 to A10")] {
      tab.click("Add cubbies")
      tab.type("First label", label)
      tab.type("How many", "2")
      expect tab.is_visible("This adds {range}, with room for 8 parcels.")
      tab.click("Add")
    }

    expect tab.texts(css(".cubby-label")) == ["A9", "A10", "B1", "B2"]
    expect tab.count(css(".wall-row")) == 2

    tab.click("Add cubbies")
    tab.type("First label", "b2")
    tab.click("Add")
    expect tab.is_visible("There's already a cubby called B2.")
  })
}

test "a cubby holds as many as the clerk typed, and offers no Remove while it's in use"
    with test_tabs {
  play(() => {
    b = building()
    _ = b.deliver(b.ann)
    tab = b.desk.open_tab("/cubbies")
    tab.click("Add cubbies")
    tab.type("First label", "Fridge")
    tab.type("Parcels in each", "7")
    tab.click("Add")
    expect tab.has_text(css("hgroup"), "1 of 13 places taken")
    expect tab.count(css(".slots .taken")) == 1
    tab.click(css(".cubby-label", text: "A1"))
    expect tab.is_visible("Cubby A1") and not tab.is_visible("Remove")
  })
}

test "a row that repeats a label is refused whole" {
  play(() => {
    desk = signed_in("admin")
    desk.send(Server.cubbies.add("A3", 1, 4))
    expect desk.send(Server.cubbies.add("a1", 5, 4)) fails e
      and e.message == "There's already a cubby called A3."
    expect desk.send(Server.cubbies.wall()).size == 1
  })
}

test "the wall shows how full each cubby is, and whose parcels it has" with test_tabs {
  play(() => {
    b = building()
    for owner in [b.ann, b.lou, b.ann] { _ = b.deliver(owner) }
    _ = b.desk.send(Server.deliveries.log(b.cy.id, none, a_box))
    tab = b.desk.open_tab("/cubbies")
    expect tab.has_text(css("hgroup"), "3 of 6 places taken")
    expect tab.texts(css(".cubby-count")) == ["2 of 2", "1 of 2", "0 of 2"]
    expect tab.texts(css(".occupant")) == ["Ann Lee ×2", "Lou Lee"]
    expect tab.count(css(".slots i")) == 6 and tab.count(css(".slots .taken")) == 3
  })
}

test "a cubby can be relabeled and resized, but not below what's in it" with test_tabs {
  play(() => {
    b = building()
    for _ in 0..2 { _ = b.deliver(b.ann) }
    tab = b.desk.open_tab("/cubbies")
    tab.click(css(".cubby-label", text: "A1"))
    tab.type("Label", "B1")
    tab.type("Parcels it holds", "1")
    tab.click("Save")
    expect tab.is_visible("It has 2 parcels in it. Move some first.")
    tab.type("Parcels it holds", "5")
    tab.click("Save")
    expect tab.texts(css(".cubby-label")) == ["A2", "A3", "B1"]
    expect tab.texts(css(".cubby-count")) == ["0 of 2", "0 of 2", "2 of 5"]
  })
}

test "only an empty cubby can be removed" with test_tabs {
  play(() => {
    b = building()
    _ = b.deliver(b.ann)
    expect b.desk.send(Server.cubbies.remove(b.a1)) fails e and e.message.contains("isn't empty")
    tab = b.desk.open_tab("/cubbies")
    tab.click(css(".cubby-label", text: "A2"))
    tab.click("Remove")
    expect tab.texts(css(".cubby-label")) == ["A1", "A3"]
  })
}

test "only the desk can see or change the cubbies" {
  play(() => {
    b = building()
    expect b.ann.client.send(Server.cubbies.wall()) fails e and e.kind is :forbidden
    expect b.ann.client.send(Server.cubbies.add("B1", 1, 4)) fails e and e.kind is :forbidden
    expect b.ann.client.send(Server.cubbies.remove(b.a1)) fails e and e.kind is :forbidden
  })
}
