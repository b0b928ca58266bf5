import test_tabs { css }
import server/scenarios
import ./account { signed_in }
import ./building { building, pick }
import ./cubbies
import ./main { play }
import ./people { invited }

with scenarios

test "the manager loads the sample, and is then one of its residents" {
  play(() => {
    manager = signed_in("admin")
    manager.send(Server.sample.load())
    wall = manager.send(Server.cubbies.wall())
    expect wall.size == 18 and wall.sum(cubby => cubby.count) == 22
    expect manager.send(Server.account.me()).is_resident
  })
}

test "the sample can't be loaded by a clerk, or into a building that's in use" {
  play(() => {
    expect invited("clerk", :staff).0.send(Server.sample.load()) fails e and e.kind is :forbidden
    expect building().desk.send(Server.sample.load()) fails e
      and e.message.contains("only be loaded")
  })
}

// README.md has these steps, so keep the two alike.
test "in the sample, a delivery for Grace Kim is logged and then handed over" with test_tabs {
  play(() => {
    tab = signed_in("admin").open_tab("/")
    for step in ["Or try a sample building", "Load the sample", "Log a delivery"] {
      tab.click(step)
    }

    pick(tab, "Who is it for?", "grace")
    expect tab.texts(css(".destination > *")) == ["B1", "It joins their other parcels."]
    expect tab.is_visible(
      "Check the label. It's easy to mix up with Daniel Kim in 2A or Soo-jin Kim in 7A."
    )
    tab.click("Log the parcel")

    tab.click("Desk")
    pick(tab, "Who is picking up?", "grace")
    expect tab.texts(css(".stop .place")) == ["B1"]
    expect tab.texts(css(".tick b")) == ["FedEx envelope", "Amazon box"]
    for title in ["FedEx envelope", "Amazon box"] { tab.click(css(".tick b", text: title)) }
    tab.click("Hand over 2 of 2")
    expect tab.is_visible("Handed 2 parcels to Grace Kim.")

    pick(tab, "Who is picking up?", "daniel")
    expect tab.texts(css(".stop .place")) == ["A3", "C2"]
    expect tab.count(css(".stop:first-child .tick")) == 4 and tab.count(css(".tick")) == 5

    tab.click("History")
    expect tab.texts(css("tbody .who")) == ["Grace Kim, 5C", "Grace Kim, 5C"]
    expect tab.texts(css("tbody .status")) == ["Collected in person", "Collected in person"]
  })
}
