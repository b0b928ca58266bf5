import test_tabs { css }
import server/scenarios
import ./account { joined, signed_in }
import ./main { play }

with scenarios

test "rows of cubbies are added, and listed in the order of the wall" with test_tabs {
  play(() => {
    tab = signed_in("admin").open_tab("/cubbies")
    expect tab.is_visible("No cubbies yet")
    for (label, count) in [("B", "2"), ("A9", "2")] {
      tab.click("Add cubbies")
      tab.type("First label", label)
      tab.type("How many", count)
      tab.click("Add")
    }

    expect tab.texts(css(".cubby-label")) == ["A9", "A10", "B1", "B2"]
  })
}

test "a row that repeats a label is refused whole" {
  play(() => {
    desk = signed_in("admin")
    desk.send(Server.cubbies.add("A3", 1, 4))
    expect desk.send(Server.cubbies.add("a1", 5, 4)) fails e
      and e.message == "There's already a cubby called A3."
    expect desk.send(Server.cubbies.wall()).size == 1
  })
}

test "only the desk can see or add cubbies" {
  play(() => {
    ann = joined("ann")
    expect ann.send(Server.cubbies.wall()) fails e and e.kind is :forbidden
    expect ann.send(Server.cubbies.add("A1", 1, 4)) fails e and e.kind is :forbidden
  })
}
