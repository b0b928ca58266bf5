// Each message that points a clerk to one parcel, with each kind of label. Ann always has another
// UPS box, whose label mustn't show.
import test_tabs { BrowserTab, css }
import server/scenarios { becomes_true, checkpoint, wait }
import ./building { Floors, a_box, floors }
import ./deliveries { Description }
import ./desk
import ./main { play }
import ./my_parcels
import ./pickups

with scenarios, test_tabs

// `aside` is what a message says after naming the parcel.
table Written | tracking: Str | note: Str | aside: Str {
  both        | "1Z88"        | "Shoes"   | " (1Z88 · Shoes)"
  only_number | "1Z88"        | " "       | " (1Z88)"
  only_note   | ""            | "Shoes"   | " (Shoes)"
  neither     | " "           | ""        | ""
}

// Logs it behind the desk, where Bo may collect it, and returns its id.
fn Written.deliver(self, f: Floors) -> Text {
  id = f.deliver(f.ann.id, description: Description { ..a_box, tracking: @tracking, note: @note })
  f.ann.client.send(Server.my_parcels.name_neighbor([id], f.bo.id))
  id
}

fn ticked_for_bo(f: Floors) -> BrowserTab {
  tab = f.desk.open_tab("/desk/pickup/{f.bo.id}")
  tab.click(css(".tick input"))
  tab
}

test "a pickup says which parcel to hold on to, and then to keep back" {
  play(() => {
    (f, label) = (floors(), each(Written.all))
    (id, tab) = (label.deliver(f), ticked_for_bo(f))
    tab.set_network(:late_request(2s))
    tab.click("Hand over 1 of 1")
    f.ann.client.send(Server.my_parcels.withdraw_neighbor(id))
    tab.set_network(:late_request(5s), only: "was_handed_over")
    waiting: Text = "Hold on to Ann Lee's UPS box{label.aside} for a moment."
    expect becomes_true(20s, () => tab.is_visible(waiting))
    wait(20s)
    expect tab.is_visible("Don't hand over Ann Lee's UPS box{label.aside}.")
  })
}

test "a pickup says which parcel to hand over after a lost reply" {
  play(() => {
    (f, label) = (floors(), each(Written.all))
    (_, tab) = (label.deliver(f), ticked_for_bo(f))
    tab.set_network(:lost_reply(100))
    tab.click("Hand over 1 of 1")
    wait(2m)
    expect tab.is_visible("Hand over Ann Lee's UPS box{label.aside}.")
  })
}

test "a refused hand-over says which parcel may not go, and the log doesn't" {
  play(() => {
    (f, label, since) = (floors(), each(Written.all), checkpoint())
    f.ann.choose(f.bo.id)
    ids = List.filled_by(5, _ => label.deliver(f))
    f.ann.client.send(Server.my_parcels.withdraw_neighbor(ids[0]))
    f.desk.send(Server.pickups.hand_over(f.ann.id, [ids[1]]))
    f.desk.send(Server.desk.send_back(ids[2]))
    f.desk.send(Server.desk.strike_out(ids[3]))
    _ = f.desk.send(Server.desk.correct(ids[4], f.cy.id))
    for id in ids {
      expect f.desk.send(Server.pickups.hand_over(f.bo.id, [f.medicine, id])) fails e
        and e.message.contains("hat parcel{label.aside}")
        and e.message.contains("(") == (label is not :neither)
        and not e.message.contains("Medicine")
    }

    expect ["1Z88", "Shoes"].all(secret => since.places_reached(secret).is_empty())
  })
}

test "the questions before sending back and striking out say which parcel" {
  play(() => {
    (f, label) = (floors(), each(Written.all))
    (_, tab) = (label.deliver(f), f.desk.open_tab("/desk"))
    for (item, verb) in [
      ("Send back to the carrier", "Send back"),
      ("Logged by mistake", "Strike out"),
    ] {
      tab.click(css("tbody tr:first-child button"))
      tab.click(item)
      expect tab.is_visible("{verb} Ann Lee's UPS box{label.aside}?")
      tab.click("Cancel")
    }
  })
}
