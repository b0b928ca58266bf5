// Each field that finds a resident. site/src/resident_ranking.tests tries generated names.
import calls { Edit }
import test_tabs { BrowserTab, css }
import server/scenarios { TestClient }
import ./account { joined, signed_in }
import ./building { a_box, details, pick }
import ./deliveries
import ./main { play }
import ./residents { Details }

with scenarios, test_tabs

fn listed(desk: TestClient, given_name: Str, surname: Str, unit: Str) -> Text {
  desk.send(Server.residents.add(Details { given_name, surname, unit }))
}

// Bo lives here too, and has a parcel waiting.
fn desk_of_similar_names() -> TestClient {
  desk = signed_in("admin")
  for (given_name, surname, unit) in [
    ("Mary Ann", "Lee", "1A"),
    ("Mary", "Lee", "2A"),
    ("Kim", "Young", "3A"),
    ("Young", "Kim", "4A"),
    ("Pat", "O'Brien", "5A"),
    ("Jo", "Smith-Jones", "6A"),
  ] {
    _ = listed(desk, given_name, surname, unit)
  }

  bo = desk.send(Server.residents.add(details("Bo", "Park", "7A")))
  _ = desk.send(Server.deliveries.log(bo, none, a_box))
  desk
}

fn offered(tab: BrowserTab, field: Str, typed: Str) -> List<Text> {
  tab.type(field, typed)
  tab.texts(css("[role=option]"))
}

type Form = delivery | pickup | correction | named_neighbor | standing_neighbor

// Returns the tab, and the label of its field.
fn Form.open(self, desk: TestClient) -> (BrowserTab, Text) {
  tab = match self {
    :delivery => desk.open_tab("/delivery")
    :pickup | :correction => desk.open_tab("/desk")
    :named_neighbor | :standing_neighbor => joined("bo").open_tab("/")
  }

  match self {
    :delivery => (tab, "Who is it for?")
    :pickup => (tab, "Who is picking up?")
    :correction => {
      for step in ["Actions for Bo Park's UPS box", "Wrong resident"] { tab.click(step) }
      (tab, "Who is it really for?")
    }
    :named_neighbor => {
      tab.click(css("button", text: "Name a neighbor"))
      (tab, "Neighbor")
    }
    :standing_neighbor => {
      tab.click("Choose a standing neighbor")
      (tab, "Neighbor")
    }
  }
}

test "every field offers a whole name first, and finds one without its apostrophe or hyphen" {
  play(() => {
    (tab, field) = each(Form.all).open(desk_of_similar_names())
    expect offered(tab, field, "young kim") == ["Young Kim, 4A", "Kim Young, 3A"]
    expect offered(tab, field, "Kim Young") == ["Kim Young, 3A", "Young Kim, 4A"]
    expect offered(tab, field, "mary lee") == ["Mary Lee, 2A", "Mary Ann Lee, 1A"]
    for typed in ["obrien", "o brien", "O'Brien"] {
      expect offered(tab, field, typed) == ["Pat O'Brien, 5A"]
    }

    for typed in ["smithjones", "smith jones"] {
      expect offered(tab, field, typed) == ["Jo Smith-Jones, 6A"]
    }
  })
}

test "Enter picks the resident whose name was typed, or the first of two who share it" {
  play(() => {
    desk = desk_of_similar_names()
    _ = listed(desk, "Mary", "Lee", "9A")
    tab = desk.open_tab("/delivery")
    for (typed, picked) in [
      ("young kim", "Young Kim, 4A"),
      ("Kim Young", "Kim Young, 3A"),
      ("Mary Lee", "Mary Lee, 2A"),
      ("Mary Lee 9a", "Mary Lee, 9A"),
    ] {
      pick(tab, "Who is it for?", typed)
      expect tab.value("Who is it for?") == picked
    }
  })
}

test "a whole name and unit come before a longer name in that unit" {
  play(() => {
    desk = desk_of_similar_names()
    mary_ann = desk.send(Server.residents.list()).first_where(it => it.name == "Mary Ann Lee")
      else panic("she's listed")
    moved = Details { ..mary_ann.details, unit: "2A" }
    _ = desk.send(Server.residents.update(mary_ann.id, Edit.of(mary_ann.details, moved)))
    expect offered(desk.open_tab("/delivery"), "Who is it for?", "Mary Lee, 2A")
      == ["Mary Lee, 2A", "Mary Ann Lee, 2A"]
  })
}

test "a resident with only one name comes before those who have it as a part of theirs" {
  play(() => {
    desk = signed_in("admin")
    for (given_name, surname, unit) in [
      ("Cher", "Cherry", "2A"), ("Al", "Cher", "1A"), ("", "Cher", "9B"),
    ] {
      _ = listed(desk, given_name, surname, unit)
    }

    (tab, field) = Form.pickup.open(desk)
    expect offered(tab, field, "cher") == ["Cher, 9B", "Al Cher, 1A", "Cher Cherry, 2A"]
    tab.press_in(field, "enter")
    expect tab.texts(css("h1")) == ["Pickup for Cher, 9B"]
  })
}
