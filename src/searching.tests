// The search box of each table.
import test_tabs { BrowserTab, css }
import text_search
import time { Date }
import server/scenarios { TestClient, wait }
import ../share/descriptions { Description }
import ./account { signed_in }
import ./building { a_box, a_letter, add_tenant, building, details, medicine_box }
import ./cubbies
import ./deliveries
import ./desk
import ./main { play }
import ./my_parcels
import ./people { invited }
import ./pickups
import ./residents
import ./standing

with scenarios, test_tabs

fn search(tab: BrowserTab, typed: Str) {
  tab.type("Search", typed)
  wait(1s)
}

// Gives the first cell of each row that's found.
fn found(tab: BrowserTab, typed: Str) -> List<Text> {
  search(tab, typed)
  tab.texts(css("tbody .who"))
}

test "the desk's list is searched by unit, place and mark, and not by date" {
  play(() => {
    desk = signed_in("admin")
    desk.send(Server.cubbies.add("A1", 2, 2))
    wall = desk.send(Server.cubbies.wall())
    ids = [("Ann", "Lee", "101"), ("Bo", "Park", "202"), ("Cy", "Diaz", "303")].map(
      it => desk.send(Server.residents.add(details(it.0, it.1, it.2)))
    )
    for i, id in ids {
      _ = desk.send(Server.deliveries.log(id, wall.get(i)?.id, a_box))
    }

    account.joined("ann").send(Server.standing.choose(ids[2], none, Date.parse("2027-12-31")))

    tab = desk.open_tab("/desk")
    expect found(tab, "202") == ["Bo Park"] and found(tab, "27").is_empty()
    for typed in ["behind", "Behind the desk"] { expect found(tab, typed) == ["Cy Diaz"] }
    for typed in ["standing", "Ann Lee, 101"] { expect found(tab, typed) == ["Ann Lee"] }
  })
}

test "a standing neighbor who is also named has the mark on one parcel, and keeps the other" {
  play(() => {
    b = building()
    b.ann.choose(b.bo)
    (_, letter) = (b.deliver(b.ann), b.deliver(b.ann, description: a_letter))
    b.ann.client.send(Server.my_parcels.name_neighbor([letter], b.bo.id))
    (ann, desk) = (b.ann.client.open_tab("/"), b.desk.open_tab("/desk"))
    expect ann.texts(css(".setting")) == ["Follows your standing neighbor", "Named for this parcel"]
    expect found(desk, "bo park").size == 2
    expect found(desk, "standing").size == 1 and desk.is_visible("UPS box")

    ann.click("End your choice of Bo Park")
    expect b.pickup(b.bo) == [letter]
    expect ann.texts(css(".setting")) == ["No standing neighbor chosen", "Named for this parcel"]
  })
}

test "an account is found by its role and by each of its badges, as words of their own" {
  play(() => {
    desk = signed_in("admin")
    for name in ["Dee", "Flo"] {
      desk.send(Server.people.invite(name, "{name}@example.com", :staff))
    }

    desk.send(Server.people.set_disabled(people.id_of(desk, "dee"), true))
    tab = desk.open_tab("/people")
    expect found(tab, "invited") == ["Dee", "Flo"]
    expect found(tab, "clerk invited disabled") == ["Dee"]
    expect tab.texts(css("tbody .row")) == ["Clerk Invited Disabled"]
    expect tab.texts(css("tbody .badge.warning")) == ["Disabled"]
    expect found(tab, "inviteddisabled").is_empty()
  })
}

test "the residents are searched by status, and the accounts by role" {
  play(() => {
    b = building()
    _ = (invited("dee", :staff), invited("flo", :admin))
    tab = b.desk.open_tab("/residents")
    expect found(tab, "Has an account") == ["Cy Diaz", "Ann Lee", "Bo Park"]
    expect found(tab, "No account") == ["Ed Gray", "Lou Lee"]

    tab.visit("/people")
    expect found(tab, "Clerk") == ["dee"] and found(tab, "Manager") == ["Manager", "flo"]
    expect found(tab, "staff").is_empty()
  })
}

test "the history is searched by what happened and by the clerk, and not by date" {
  play(() => {
    b = building()
    _ = b.deliver_behind_desk(b.ann, description: medicine_box)
    b.desk.send(Server.pickups.hand_over(b.ann.id, [b.deliver_behind_desk(b.ann)]))
    _ = invited("dee", :staff).0.send(Server.desk.correct(b.deliver_behind_desk(b.bo), b.ed.id))
    tab = b.desk.open_tab("/history")
    for typed in ["Ann Lee, 4A", "in person"] { expect found(tab, typed) == ["Ann Lee, 4A"] }
    for typed in ["mistake", "dee"] { expect found(tab, typed) == ["Bo Park, 4B"] }
    expect found(tab, "2027").is_empty()
  })
}

test "the history is searched by the name and unit that a collector has now" {
  play(() => {
    b = building()
    box = b.deliver(b.ann)
    b.ann.client.send(Server.my_parcels.name_neighbor([box], b.bo.id))
    b.desk.send(Server.pickups.hand_over(b.bo.id, [box]))
    b.edit_listing(b.bo, details("Bo", "Stone", "7C"))
    tab = b.desk.open_tab("/history")
    expect tab.texts(css("tbody .status")) == ["Collected by Bo Stone, 7C"]
    expect found(tab, "Bo Stone, 7C") == ["Ann Lee, 4A"]
    for typed in ["park", "4B"] { expect found(tab, typed).is_empty() }
  })
}

// Every kind of cell is in each table here, with commas and accents.
fn busy_desk() -> TestClient {
  b = building()
  _ = b.deliver(b.ann, description: medicine_box)
  jose = add_tenant(b.desk, details("Jose", "Núñez, Jr.", "202"))
  gone = b.desk.send(Server.residents.add(details("Gil", "Oak", "6B")))
  b.desk.send(Server.residents.move_out(gone))
  b.desk.send(Server.people.invite("José", "jose@example.com", :member))
  (dee, _) = invited("dee", :staff)
  b.ann.choose(b.bo, last: Date.parse("2027-12-31"))
  b.bo.choose(b.cy)

  tube = Description { carrier: :other, shape: :tube, note: "1,000 crêpes" }
  ids = [b.ann, b.bo, b.cy, b.ed, b.bo, b.cy].map(owner => b.deliver_behind_desk(owner))
  _ = (
    b.deliver_behind_desk(jose, description: tube),
    b.desk.send(Server.desk.correct(ids[3], b.cy.id)),
  )
  b.cy.client.send(Server.my_parcels.name_neighbor([ids[5]], b.ed.id))
  dee.send(Server.pickups.hand_over(b.bo.id, ids[..2]))
  b.desk.send(Server.desk.send_back(b.deliver_behind_desk(jose, description: tube)))
  b.desk.send(Server.pickups.hand_over(b.cy.id, [
    ids[2],
    b.deliver_behind_desk(b.cy, description: a_letter),
  ]))
  b.desk.send(Server.people.set_disabled(people.id_of(b.desk, "cy"), true))
  b.desk
}

// Reads each row's text from the screen, leaving out its dates and times. Its button has no text.
fn shown_rows(tab: BrowserTab) -> List<Text> {
  headings = tab.texts(css("thead th"))
  List.filled_by(tab.count(css("tbody .who")), i => {
    row: Text = "tbody tr:nth-child({i + 1})"
    var text = ""
    for column, cell in tab.texts(css("{row} td")) {
      if headings[column] is not ("Arrived" | "Left") { text.add("{cell} ") }
    }

    // The small print is on a line of its own.
    for small in tab.texts(css("{row} small")) {
      if not small.is_empty() { text = text.replace(small, " {small}") }
    }

    text.replace("Dec 31, 2027", "")
  })
}

// These are saved or sent but not shown, or are in a date, a time, a heading or a button.
const unshown = "other staff admin has_account no_account moved_out logged_by true 2027 03-01 mar dec 31 09 now ago actions unit 0668"

// The plain reading of the rule.
fn shows(row: Str, typed: Str) -> Bool {
  typed.replace(",", " ")
    .split(' ')
    .list()
    .all(word => text_search.contains(row.replace(",", ""), word))
}

fn expect_finds_what_shows(tab: BrowserTab, rows: [Text], typed: Str) {
  search(tab, typed)
  expect (typed, shown_rows(tab)) == (typed, rows.filter(row => shows(row, typed)))
}

fn words_in(rows: [Text]) -> Set<Text> { Set.of(rows.join(" ").words().map(word => Text(word))) }

test "each table finds just the rows that show each word, whatever the word" {
  set_time_limit(5m)
  play(() => {
    tab = busy_desk().open_tab(each("/desk", "/residents", "/people", "/history"))
    rows = shown_rows(tab)
    expect rows.size >= 5
    for word in words_in(rows + [Text(unshown)]) { expect_finds_what_shows(tab, rows, word) }
    for typed in [
      "NUNEZ JR",
      "lée,ann",
      "1000",
      "00 cre",
      "box1z",
      "leeann",
      "lee park",
      ",",
      "an\u{a0}le",
      "a b c d e f g h i j k l m n o p q r s t u",
      "{"e ".repeat(25)}zzz",
    ] {
      search(tab, typed)
      expect shown_rows(tab) == rows.filter(row => shows(row, typed.replace("\u{a0}", " ")))
    }

    for row in rows { expect_finds_what_shows(tab, rows, row) }
  })
}

test "a column that's hidden isn't searched, until it's shown again" {
  set_time_limit(2m)
  play(() => {
    tab = busy_desk().open_tab(each("/desk", "/residents", "/people", "/history"))
    all_shown = shown_rows(tab)
    for heading in tab.texts(css("thead th"))[1..].filter(it => it != "Actions") {
      toggle_column(tab, heading)
      rows = shown_rows(tab)
      lost = words_in(all_shown).keys().filter(word => not words_in(rows).has(word))
      for word in lost[..min(lost.size, 3)] { expect_finds_what_shows(tab, rows, word) }

      toggle_column(tab, heading)
      wait(1s)
      expect shown_rows(tab) == all_shown.filter(row => shows(row, tab.value("Search")))
      search(tab, "")
    }
  })
}

fn toggle_column(tab: BrowserTab, heading: Str) {
  tab.click("Columns")
  tab.click(css("label", text: heading))
  tab.press("escape")
}

test "a search starts at its first page, keeps the order, and can be cleared" {
  play(() => {
    desk = signed_in("admin")
    lines = List.filled_by(60, i => "Jo, {if i % 2 == 0 { "Even" } else { "Odd" }}, {100 + i}")
    _ = desk.send(Server.residents.add_list(lines.join("\n")))
    tab = desk.open_tab("/residents")
    for step in ["Unit", "Unit", "Next page"] { tab.click(step) }
    search(tab, "odd")
    expect tab.is_visible("1–25 of 30") and tab.texts(css("tbody td"))[..2] == ["Jo Odd", "159"]

    search(tab, each("nobody,", "odd even"))
    expect tab.is_visible("No results")
    tab.click(each("Reset", "Clear filters"))
    expect tab.value("Search") == "" and tab.is_visible("1–25 of 60")
  })
}
