// Correcting a parcel that was logged for the wrong resident.
import test_tabs { BrowserTab, css }
import extra/data_table { Query }
import server/scenarios { TestClient, becomes_true, kill, start, stored_rows, wait }
import ./building { a_box, building, details, medicine_box, pick, race, skip_to }
import ./days { utc }
import ./desk
import ./history { Entry }
import ./main { play }
import ./my_parcels
import ./people { invited }
import ./pickups
import ./deliveries
import ./residents

with scenarios

fn entries(clerk: TestClient) -> List<Entry> { clerk.send(Server.history.list(Query {})).rows }

// Describes each waiting parcel, newest first, as in "Bo Park: A1".
fn waiting(clerk: TestClient) -> List<Text> {
  clerk.send(Server.desk.waiting()).map(it => "{it.owner.name}: {it.place else "behind the desk"}")
}

fn saved_parcels() -> List<scenarios.StoredRow> { stored_rows("parcels") + stored_rows("labels") }

test "a corrected parcel waits for the right resident, with its label, place and time of arrival" {
  play(() => {
    b = building()
    medicine = b.deliver(b.ann, description: medicine_box)
    arrived_at = b.ann.overview().waiting[0].arrived_at
    skip_to(utc("03-09T10:00:00"))
    (dee, _) = invited("dee", :staff)
    id = dee.send(Server.desk.correct(medicine, b.bo.id))

    listed = dee.send(Server.desk.waiting())
    expect waiting(dee) == ["Bo Park: A1"] and listed[0].is_overdue
    expect listed[0].description == medicine_box and listed[0].arrived_at == arrived_at
    expect b.bo.overview().waiting.map(it => (it.description, it.arrived_at))
      == [(medicine_box, arrived_at)]
    expect b.pickup(b.bo) == [id] and b.pickup(b.ann).is_empty()
    expect b.ann.overview().waiting.is_empty() and b.ann.overview().earlier.is_empty()

    [mistake] = entries(dee) else panic("there should be one entry")
    expect mistake.owner.id == b.ann.id and mistake.clerk == "dee"
    expect mistake.exit.ending is :logged_by_mistake
    expect "{mistake.exit.at}".starts_with("2027-03-09T10:00")

    dee.send(Server.pickups.hand_over(b.bo.id, [id]))
    expect entries(dee).map(it => (it.owner.name, it.exit.ending is :collected, it.arrived_at))
      == [("Bo Park", true, arrived_at), ("Ann Lee", false, arrived_at)]
  })
}

test "a corrected parcel stays in a full cubby or behind the desk, even after a restart" {
  play(() => {
    b = building()
    medicine = b.deliver(b.ann)
    _ = b.desk.send(Server.deliveries.log(b.cy.id, b.a1, a_box))
    other = b.deliver_behind_desk(b.ann)
    _ = b.desk.send(Server.desk.correct(medicine, b.bo.id))
    _ = b.desk.send(Server.desk.correct(other, b.ed.id))
    if each(false, true) {
      kill()
      start([])
    }

    expect b.shelves() == ["A1: Cy Diaz 1, Bo Park 1"]
    expect waiting(b.desk) == ["Ed Gray: behind the desk", "Cy Diaz: A1", "Bo Park: A1"]
    expect entries(b.desk).size == 2
  })
}

test "a correction is refused for the same resident, one who has gone, or a parcel that has" {
  play(() => {
    b = building()
    medicine = b.deliver(b.ann, description: medicine_box)
    b.desk.send(Server.residents.move_out(b.ed.id))
    before = saved_parcels()
    expect before.size == 2
    expect b.desk.send(Server.desk.correct(medicine, b.ann.id)) fails e
      and e.message == "It's already logged for Ann Lee. Choose someone else, or cancel."
    expect b.desk.send(Server.desk.correct(medicine, b.ed.id)) fails e
      and e.message.starts_with("Ed Gray has moved out. If they live here again, move them back in")
    expect b.desk.send(Server.desk.correct(medicine, "nobody")) fails e and e.kind is :not_found
    to_bo = Server.desk.correct(medicine, b.bo.id)
    expect b.bo.client.send(to_bo) fails e and e.kind is :forbidden
    expect saved_parcels() == before

    b.desk.send(Server.pickups.hand_over(b.ann.id, [medicine]))
    expect b.desk.send(to_bo) fails e and e.message == "Ann Lee has already collected that parcel."
    expect waiting(b.desk).is_empty() and entries(b.desk).size == 1
  })
}

test "a parcel can go to a namesake, unless that would leave the two of them in one cubby" {
  play(() => {
    b = building()
    ids = [b.deliver(b.ann), b.deliver(b.ann)]
    before = saved_parcels()
    expect b.desk.send(Server.desk.correct(ids[0], b.lou.id)) fails e
      and e.message
        == "A1 also has a parcel for someone else with Lou Lee's surname. Move this one to an empty cubby or behind the desk, and then correct it."
    expect saved_parcels() == before

    b.desk.send(Server.desk.move(ids[0], b.a2))
    _ = b.desk.send(Server.desk.correct(ids[0], b.lou.id))
    expect b.shelves() == ["A1: Ann Lee 1", "A2: Lou Lee 1"]
  })
}

test "a parcel can't be corrected to the namesake of a third resident in its cubby" {
  play(() => {
    b = building()
    ids = [b.cy.id, b.ann.id].map(owner => b.desk.send(Server.deliveries.log(owner, b.a1, a_box)))
    expect b.desk.send(Server.desk.correct(ids[0], b.lou.id)) fails e
      and e.message.starts_with("A1 also has a parcel")
    _ = b.desk.send(Server.desk.correct(ids[0], b.ann.id))
    expect b.shelves() == ["A1: Ann Lee 2"]
  })
}

test "what the wrong resident chose stays behind, even if the parcel is corrected back" {
  play(() => {
    b = building()
    medicine = b.deliver(b.ann, description: medicine_box)
    b.ann.client.send(
      each(
        Server.my_parcels.name_neighbor([medicine], b.cy.id),
        Server.my_parcels.withdraw_neighbor(medicine),
      )
    )
    id = b.desk.send(Server.desk.correct(medicine, b.bo.id))
    expect b.bo.overview().waiting[0].follows_standing and b.pickup(b.cy).is_empty()
    for entry in [medicine, id] {
      expect b.ann.client.send(Server.my_parcels.name_neighbor([entry], b.cy.id)) fails e
        and e.message == "That parcel can't be found."
      expect b.desk.send(Server.pickups.hand_over(b.ann.id, [entry])) fails _
      expect b.desk.send(Server.pickups.hand_over(b.cy.id, [entry])) fails _
    }

    _ = b.desk.send(Server.desk.correct(id, b.ann.id))
    expect b.ann.overview().waiting.map(it => it.follows_standing) == [true]
    expect waiting(b.desk) == ["Ann Lee: A1"] and b.bo.overview().earlier.is_empty()
  })
}

test "if two corrections race a pickup, just one of the three succeeds" {
  play(() => {
    b = building()
    medicine = b.deliver(b.ann, description: medicine_box)
    statuses = race([
      b.desk.new_call(Server.desk.correct(medicine, b.bo.id)),
      b.desk.new_call(Server.desk.correct(medicine, b.cy.id)),
      b.desk.new_call(Server.pickups.hand_over(b.ann.id, [medicine])),
    ])
    expect statuses.sorted() == [200, 400, 400]
    left: List<List<Text>> = [["Bo Park: A1"], ["Cy Diaz: A1"], []]
    expect waiting(b.desk) == left[statuses.find(200) else panic("one of them won")]
    expect entries(b.desk).size == 1
  })
}

test "a correction happens whole or not at all, and once, even if the server crashes" {
  set_time_limit(5m)
  play(() => {
    b = building()
    medicine = b.deliver(b.ann, description: medicine_box)
    same_call = b.desk.with_header("idempotency-key", "first-correction")
    _ = simulate(() => same_call.post_call(Server.desk.correct(medicine, b.bo.id)))
    expect waiting(b.desk)
      == if entries(b.desk).is_empty() { ["Ann Lee: A1"] } else { ["Bo Park: A1"] }

    _ = same_call.send(Server.desk.correct(medicine, b.bo.id))
    expect waiting(b.desk) == ["Bo Park: A1"] and entries(b.desk).size == 1
  })
}

const field = "Who is it really for?"

fn open_form(clerk: TestClient, owner: Str = "Ann Lee") -> BrowserTab {
  tab = clerk.open_tab("/desk")
  tab.click("Actions for {owner}'s UPS box")
  tab.click("Wrong resident")
  tab
}

test "a clerk corrects a parcel from its row, and each screen shows it" with test_tabs {
  play(() => {
    b = building()
    _ = b.deliver(b.ann, description: medicine_box)
    skip_to(utc("03-09T10:00:00"))
    (ann, bo) = (b.ann.client.open_tab("/"), b.bo.client.open_tab("/"))
    tab = open_form(invited("dee", :staff).0)
    for shown in ["It's logged for Ann Lee, 4A.", "A1", "UPS box", "Medicine", "1Z77"] {
      expect tab.has_text(css("dialog"), shown)
    }

    tab.click("Correct it")
    expect tab.is_visible("Choose the right resident from the list.")
    pick(tab, field, "ann")
    tab.click("Correct it")
    expect tab.has_text(css("dialog"), "It's already logged for Ann Lee.")
    pick(tab, field, "bo")
    expect tab.count(css("dialog .warning")) == 0
    tab.click("Correct it")
    expect tab.is_visible("It's now waiting for Bo Park, 4B.") and tab.count(css("dialog")) == 0
    expect tab.texts(css("tbody td"))[..3] == ["Bo Park", "4B", "A1"]
    expect tab.texts(css("tbody small")) == ["1Z77 · Medicine"]
    expect tab.texts(css(".stats dd")) == ["1", "5", "0", "1"]

    expect becomes_true(
      15s,
      () => bo.is_visible("Medicine") and ann.is_visible("Nothing is waiting"),
    )
    expect not ann.screen().contains("UPS")
    tab.click("History")
    expect tab.texts(css("tbody td"))[2..]
      == ["Mar 1, 2027", "Mar 9, 2027, 10:00 AM", "Logged by mistake", "dee"]
    expect tab.texts(css("tbody .who")) == ["Ann Lee, 4A"]
  })
}

test "the form warns of a look-alike before it can be sent, and cancelling changes nothing"
    with test_tabs {
  play(() => {
    b = building()
    _ = b.deliver(b.ann, description: medicine_box)
    _ = b.desk.send(Server.residents.add(details("Al", "Parks", "6A")))
    tab = open_form(b.desk)
    tab.set_network(:late_request(5s), only: "deliveries/plan")
    pick(tab, field, "bo")
    expect tab.is_disabled("Correct it")
    tab.press_in(field, "enter")
    tab.set_network(:ok)
    wait(10s)
    expect tab.is_visible("Check the label. It's easy to mix up with Al Parks in 6A.")
    expect not tab.is_disabled("Correct it")
    tab.click("Cancel")
    expect tab.count(css("dialog")) == 0
    expect waiting(b.desk) == ["Ann Lee: A1"] and entries(b.desk).is_empty()
  })
}

test "an open form follows a move, and stays to say that the last parcel has been collected"
    with test_tabs {
  play(() => {
    b = building()
    medicine = b.deliver(b.ann, description: medicine_box)
    tab = open_form(b.desk)
    pick(tab, field, "bo")
    b.desk.send(Server.desk.move(medicine, none))
    expect becomes_true(15s, () => tab.texts(css("dialog .place")) == ["Behind the desk"])

    b.desk.send(Server.pickups.hand_over(b.ann.id, [medicine]))
    wait(15s)
    tab.click("Correct it")
    expect tab.has_text(css("dialog"), "Ann Lee has already collected that parcel.")
    expect waiting(b.desk).is_empty() and entries(b.desk).size == 1
  })
}

test "once one clerk has corrected a parcel, another's form and a third's pickup are refused"
    with test_tabs {
  play(() => {
    b = building()
    _ = b.deliver(b.ann, description: medicine_box)
    hears_in_time = each(false, true)
    pickup = b.desk.open_tab("/desk/pickup/{b.ann.id}")
    pickup.click(css(".tick input"))
    (first, second) = (open_form(invited("dee", :staff).0), open_form(invited("flo", :staff).0))
    pick(first, field, "bo")
    pick(second, field, "cy")
    if not hears_in_time {
      for tab in [pickup, second] { tab.set_network(:late_request(5s)) }
      pickup.click("Hand over 1 of 1")
      second.click("Correct it")
    }

    first.click("Correct it")
    wait(20s)
    if hears_in_time { second.click("Correct it") }
    expect second.has_text(
      css("dialog"),
      "That parcel has already been corrected to another resident.",
    )
    expect pickup.is_visible("Don't hand over Ann Lee's UPS box (1Z77 · Medicine).")
    expect waiting(b.desk) == ["Bo Park: A1"] and entries(b.desk).size == 1
  })
}
