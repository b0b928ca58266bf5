import test_tabs { css }
import server/scenarios
import ./account { joined, signed_in }
import ./building { building, details }
import ./main { play }

with scenarios

test "the desk adds a resident, and corrects their unit" with test_tabs {
  play(() => {
    tab = signed_in("admin").open_tab("/residents")
    expect tab.is_visible("Nobody is listed yet")
    tab.click("Add a resident")
    tab.type("Given name", "Ann")
    tab.type("Surname", "Lee")
    tab.type("Unit", "1A")
    tab.click("Add")
    expect tab.texts(css("tbody .who")) == ["Ann Lee"]

    tab.click("Actions for Ann Lee, 1A")
    tab.click("Edit")
    tab.type("Unit", "7F")
    tab.click("Save")
    expect tab.is_visible("7F") and not tab.is_visible("1A")
  })
}

test "an account belongs to the resident who has its address" {
  play(() => {
    (b, ann, stranger) = (building(), joined("ann"), joined("mal"))
    expect ann.send(Server.account.me()).is_resident
    expect not stranger.send(Server.account.me()).is_resident
    expect b.desk.send(Server.residents.list()).map(it => it.has_account) == [true, false, false]
  })
}

test "two residents can't share an address, however it's typed" {
  play(() => {
    expect building().desk.send(Server.residents.add(details("ANN", "Wu", "9Z"))) fails e
      and e.message == "Ann Lee in 1A already has that address."
  })
}

test "a resident can't read or change the directory" {
  play(() => {
    (b, ann) = (building(), joined("ann"))
    change = Edit.of(details("Bo", "Lee", "2B"), details("Mal", "Lee", "2B"))
    expect ann.send(Server.residents.list()) fails e and e.kind is :forbidden
    expect ann.send(Server.residents.update(b.bo, change)) fails e and e.kind is :forbidden
  })
}
