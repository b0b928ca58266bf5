// Each message that points a clerk to one parcel, with each kind of label. Ann always has another
// UPS box, whose label mustn't show.
import test_tabs { BrowserTab, css }
import server/scenarios { becomes_true, checkpoint, wait }
import ../share/descriptions { Description }
import ./building { Building, a_box, building, let_mail_go, medicine_box }
import ./desk
import ./main { play }
import ./my_parcels
import ./pickups

with scenarios, test_tabs

// `aside` is what a message says after naming the parcel.
table Written | tracking: Str | note: Str | aside: Str {
  both        | "1Z88"        | "Shoes"   | " (1Z88 · Shoes)"
  only_number | "1Z88"        | " "       | " (1Z88)"
  only_note   | ""            | "Shoes"   | " (Shoes)"
  neither     | " "           | ""        | ""
}

// Logs it behind the desk, where Bo may collect it, and returns its id.
fn Written.deliver(self, b: Building) -> Text {
  id = b.deliver_behind_desk(b.ann, description: Description {
    ..a_box,
    tracking: @tracking,
    note: @note,
  })

  b.ann.client.send(Server.my_parcels.name_neighbor([id], b.bo.id))
  id
}

fn ticked_for_bo(b: Building) -> BrowserTab {
  tab = b.desk.open_tab("/desk/pickup/{b.bo.id}")
  tab.click(css(".tick input"))
  tab
}

test "a pickup says which parcel to hold on to, and then to keep back" {
  play(() => {
    b = building()
    _ = b.deliver_behind_desk(b.ann, description: medicine_box)
    label = each(Written.all)
    (id, tab) = (label.deliver(b), ticked_for_bo(b))
    tab.set_network(:late_request(2s))
    tab.click("Hand over 1 of 1")
    b.ann.client.send(Server.my_parcels.withdraw_neighbor(id))
    tab.set_network(:late_request(5s), only: "was_handed_over")
    waiting: Text = "Hold on to Ann Lee's UPS box{label.aside} for a moment."
    expect becomes_true(20s, () => tab.is_visible(waiting))
    wait(20s)
    expect tab.is_visible("Don't hand over Ann Lee's UPS box{label.aside}.")
  })
}

test "a pickup says which parcel to hand over after a lost reply" {
  play(() => {
    b = building()
    _ = b.deliver_behind_desk(b.ann, description: medicine_box)
    label = each(Written.all)
    (_, tab) = (label.deliver(b), ticked_for_bo(b))
    tab.set_network(:lost_reply(100))
    tab.click("Hand over 1 of 1")
    wait(2m)
    expect tab.is_visible("Hand over Ann Lee's UPS box{label.aside}.")
  })
}

test "a refused hand-over says which parcel may not go, and the log doesn't" {
  play(() => {
    b = building()
    medicine = b.deliver_behind_desk(b.ann, description: medicine_box)
    let_mail_go()

    (label, since) = (each(Written.all), checkpoint())
    b.ann.choose(b.bo)
    ids = List.filled_by(5, _ => label.deliver(b))
    b.ann.client.send(Server.my_parcels.withdraw_neighbor(ids[0]))
    b.desk.send(Server.pickups.hand_over(b.ann.id, [ids[1]]))
    b.desk.send(Server.desk.send_back(ids[2]))
    b.desk.send(Server.desk.strike_out(ids[3]))
    _ = b.desk.send(Server.desk.correct(ids[4], b.cy.id))
    for id in ids {
      expect b.desk.send(Server.pickups.hand_over(b.bo.id, [medicine, id])) fails e
        and e.message.contains("hat parcel{label.aside}")
        and e.message.contains("(") == (label is not :neither)
        and not e.message.contains("Medicine")
    }

    expect ["1Z88", "Shoes"].all(secret => since.places_reached(secret).is_empty())
  })
}

test "the questions before sending back and striking out say which parcel" {
  play(() => {
    b = building()
    _ = b.deliver_behind_desk(b.ann, description: medicine_box)
    label = each(Written.all)
    (_, tab) = (label.deliver(b), b.desk.open_tab("/desk"))
    for (item, verb) in [
      ("Send back to the carrier", "Send back"),
      ("Logged by mistake", "Strike out"),
    ] {
      tab.click(css("tbody tr:first-child button"))
      tab.click(item)
      expect tab.is_visible("{verb} Ann Lee's UPS box{label.aside}?")
      tab.click("Cancel")
    }
  })
}
