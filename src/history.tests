import test_tabs { css }
import server/scenarios { wait }
import ./building { Building, a_letter, building }
import ./desk
import ./main { play }
import ./my_parcels
import ./people { invited }
import ./pickups

with scenarios

// A day after they arrive, four of Ann's parcels leave, each in its own way and not in the order
// that they came. So does one of Bo's, and one of hers stays.
fn a_busy_day(b: Building) {
  ids = [b.ann, b.ann, b.ann, b.lou, b.ann].map(owner => b.deliver(owner))
  letter = b.deliver(b.ann, description: a_letter)
  b.ann.client.send(Server.my_parcels.name_neighbor([letter, ids[0]], b.cy.id))
  (clerk, _) = invited("dee", :staff)
  wait(24h)
  for call in [
    Server.pickups.hand_over(b.cy.id, [letter]),
    Server.desk.send_back(ids[1]),
    Server.desk.strike_out(ids[2]),
    Server.pickups.hand_over(b.ann.id, [ids[0]]),
    Server.pickups.hand_over(b.lou.id, [ids[3]]),
  ] {
    clerk.send(call)
    wait(1m)
  }
}

test "the history is empty until a parcel leaves" with test_tabs {
  play(() => {
    b = building()
    _ = b.deliver(b.ann)
    expect b.desk.open_tab("/history").is_visible("No parcel has left the room yet.")
  })
}

test "the history says who took each parcel, and can be searched" with test_tabs {
  play(() => {
    b = building()
    a_busy_day(b)
    tab = b.desk.open_tab("/history")
    expect tab.texts(css("tbody .status")) == [
      "Collected in person",
      "Collected in person",
      "Logged by mistake",
      "Sent back",
      "Collected by Cy Diaz, 5A",
    ]

    tab.type("Search", each("9400", "diaz"))
    wait(1s)
    cells = tab.texts(css("tbody td"))
    expect cells.size == 6 and cells[0] == "Ann Lee, 4A" and cells[5] == "dee"
    expect tab.texts(css("tbody small")) == ["9400 · Signed for"]
    expect cells[2] == "Mar 1, 2027" and cells[3].starts_with("Mar 2, 2027")
  })
}

test "a resident sees what became of their own parcels, but not one that was never theirs"
    with test_tabs {
  play(() => {
    b = building()
    a_busy_day(b)
    tab = b.ann.client.open_tab("/")
    expect tab.texts(css(".earlier small")).count(date => date.starts_with("Mar 2, 2027")) == 3
    expect tab.texts(css(".earlier .status"))
      == ["Collected in person", "Sent back", "Collected by Cy Diaz, 5A"]
    expect b.ann.client.send(Server.history.list(Query {})) fails e and e.kind is :forbidden
  })
}

test "the second page starts where the first one ends" {
  play(() => {
    b = building()
    a_busy_day(b)
    page = b.desk.send(Server.history.list(Query { page: 2, page_size: 3 }))
    expect page.total == 5
    expect page.rows.map(row => row.exit.ending) is [:sent_back, :collected_by(_)]
  })
}

test "of 26 parcels, their owner sees the last 20, and the desk pages through them all"
    with test_tabs {
  play(() => {
    b = building()
    for number in 1..=26 {
      id = b.deliver(b.ann, description: Description { ..a_letter, tracking: "{number}", note: "" })
      b.desk.send(Server.pickups.hand_over(b.ann.id, [id]))
    }

    b.desk.send(Server.desk.strike_out(b.deliver(b.ann)))
    earlier = b.ann.client.send(Server.my_parcels.overview())?.earlier else []
    expect earlier.map(it => it.description.tracking.to_int())
      == List.filled_by(20, i => some(26 - i))

    tab = b.desk.open_tab("/history")
    expect tab.count(css("tbody tr")) == 25
    tab.click("Next page")
    expect tab.texts(css("tbody small")) == ["2", "1"]
  })
}
