// The server is proved to save the place that it's sent. This checks the step before that: a clerk
// reads a place and walks off to put the parcel there, so that's the one that the page has to send.
import test_tabs { BrowserTab, css }
import server/scenarios { wait }
import ./building { Building, a_box, building, pick }
import ./cubbies
import ./deliveries
import ./desk
import ./main { play }

with scenarios, test_tabs

table Screen | button: Str {
  delivery   | "Log the parcel"
  move       | "Move"
}

type Cubby = a1 | a2 | a3

// What a colleague does. Lou is Ann's namesake, and Cy isn't.
type Step = log_for_lou(Cubby) | log_for_cy(Cubby) | empty(Cubby) | remove(Cubby)
type Steps = List<Step> where it.size <= 4

test "a parcel is saved in the place that the clerk was shown, or refused if that no longer suits" (
  screen: Screen,
  earlier: Steps,
  meanwhile: Steps,
) {
  set_time_limit(5m)
  play(() => {
    b = building()
    follow(b, earlier)
    tab = start_on_a_parcel_for_ann(b, screen)
    shown = tab.texts(css(".cubby[aria-pressed=true] .cubby-label")).first()

    follow(b, meanwhile)
    wait(5s)
    expected: List<Text> = if shown is some(label) and suits_ann(b, label) { [label] } else { [] }
    tab.click(screen.button)
    hers = b.desk.send(Server.desk.waiting()).filter(parcel => parcel.owner.id == b.ann.id)
    expect hers.filter_map(parcel => parcel.place) == expected
  })
}

fn start_on_a_parcel_for_ann(b: Building, screen: Screen) -> BrowserTab {
  match screen {
    :delivery => {
      tab = b.desk.open_tab("/delivery")
      pick(tab, "Who is it for?", "ann")
      tab
    }
    :move => {
      _ = b.desk.send(Server.deliveries.log(b.ann.id, none, a_box))
      tab = b.desk.open_tab("/desk")
      tab.click("Actions for Ann Lee's UPS box")
      tab.click("Move to another cubby")
      tab
    }
  }
}

// A step may be refused, as when its cubby is full.
fn follow(b: Building, steps: [Step]) {
  ids = [b.a1, b.a2, b.a3]
  for step in steps {
    match step {
      :log_for_lou(it) => _ = b.desk.post_call(Server.deliveries.log(b.lou.id, ids[Int(it)], a_box))
      :log_for_cy(it) => _ = b.desk.post_call(Server.deliveries.log(b.cy.id, ids[Int(it)], a_box))
      :remove(it) => _ = b.desk.post_call(Server.cubbies.remove(ids[Int(it)]))
      :empty(it) => {
        for parcel in b.desk.send(Server.desk.waiting()) {
          if parcel.place == it.name.upper_ascii() { b.desk.send(Server.desk.send_back(parcel.id)) }
        }
      }
    }
  }
}

fn suits_ann(b: Building, label: Str) -> Bool {
  cubby = b.desk.send(Server.cubbies.wall()).first_where(it => it.label == label) else return false
  cubby.count < cubby.capacity and cubby.occupants.all(it => it.resident.id != b.lou.id)
}
