// The search box of each table.
import test_tabs { BrowserTab, css }
import time { Date }
import server/scenarios { wait }
import ./account { signed_in }
import ./building { a_box, details, floors }
import ./cubbies
import ./deliveries
import ./desk
import ./main { play }
import ./people { invited }
import ./pickups
import ./residents
import ./standing

with scenarios, test_tabs

fn search(tab: BrowserTab, typed: Str) {
  tab.type("Search", typed)
  wait(1s)
}

// Gives the first cell of each row that's found.
fn found(tab: BrowserTab, typed: Str) -> List<Text> {
  search(tab, typed)
  tab.texts(css("tbody .who"))
}

test "the desk's list is searched by unit, place and mark, and not by date" {
  play(() => {
    desk = signed_in("admin")
    desk.send(Server.cubbies.add("A1", 2, 2))
    wall = desk.send(Server.cubbies.wall())
    ids = [("Ann", "Lee", "101"), ("Bo", "Park", "202"), ("Cy", "Diaz", "303")].map(
      it => desk.send(Server.residents.add(details(it.0, it.1, it.2)))
    )
    for i, id in ids {
      _ = desk.send(Server.deliveries.log(id, wall.get(i)?.id, a_box))
    }

    account.joined("ann").send(Server.standing.choose(ids[2], none, Date.parse("2027-12-31")))

    tab = desk.open_tab("/desk")
    expect found(tab, "202") == ["Bo Park"] and found(tab, "27").is_empty()
    for typed in ["behind", "Behind the desk"] { expect found(tab, typed) == ["Cy Diaz"] }
    for typed in ["standing", "Ann Lee, 101"] { expect found(tab, typed) == ["Ann Lee"] }
  })
}

test "the residents are searched by status, and the accounts by role" {
  play(() => {
    f = floors()
    _ = (invited("dee", :staff), invited("flo", :admin))
    tab = f.desk.open_tab("/residents")
    expect found(tab, "Has an account") == ["Cy Diaz", "Ann Lee", "Bo Park"]
    expect found(tab, "No account") == ["Ed Gray"]

    tab.visit("/people")
    expect found(tab, "Clerk") == ["dee"] and found(tab, "Manager") == ["Manager", "flo"]
    expect found(tab, "staff").is_empty()
  })
}

test "the history is searched by what happened and by the clerk, and not by date" {
  play(() => {
    f = floors()
    f.desk.send(Server.pickups.hand_over(f.ann.id, [f.deliver(f.ann.id)]))
    _ = invited("dee", :staff).0.send(Server.desk.correct(f.deliver(f.bo.id), f.ed))
    tab = f.desk.open_tab("/history")
    for typed in ["Ann Lee, 4A", "in person"] { expect found(tab, typed) == ["Ann Lee, 4A"] }
    for typed in ["mistake", "dee"] { expect found(tab, typed) == ["Bo Park, 4B"] }
    expect found(tab, "2027").is_empty()
  })
}
