import tasks
import test_tabs { BrowserTab, css }
import server/scenarios { anonymous, becomes_true, checkpoint, wait }
import ./account { joined, mailed_code, signed_in }
import ./building { a_box, add_tenant, building, details, let_mail_go, race }
import ./main { play }
import ./my_parcels
import ./people { id_of }
import ./pickups
import ./deliveries
import ./reset

with scenarios

test "the desk adds a resident, and corrects their unit" with test_tabs {
  play(() => {
    tab = signed_in("admin").open_tab("/residents")
    expect tab.is_visible("Nobody is listed yet")
    tab.click("Add a resident")
    tab.type("Given name", "Ann")
    tab.type("Surname", "Lee")
    tab.type("Unit", "1A")
    tab.click("Add")
    expect tab.texts(css("tbody .who")) == ["Ann Lee"]

    tab.click("Actions for Ann Lee, 1A")
    tab.click("Edit")
    tab.type("Unit", "7F")
    tab.click("Save")
    expect tab.is_visible("7F") and not tab.is_visible("1A")
  })
}

test "the desk is warned before it replaces an address, and then the new one counts"
    with test_tabs {
  play(() => {
    (b, _) = (building(), joined("louis"))
    (tab, warning) = (
      b.desk.open_tab("/residents"),
      "Changing the address withdraws any neighbors that they've named, and ends their choice of a standing neighbor. Putting it back doesn't undo that. The old address is sent an email to say that it was taken off.",
    )
    tab.click("Actions for Lou Lee, 2B")
    tab.click("Edit")
    expect not tab.is_visible(warning)
    tab.type(css("dialog input[type=email]"), "")
    expect tab.is_visible(warning)
    tab.type(css("dialog input[type=email]"), "louis@example.com")
    expect tab.is_visible(warning)
    tab.click("Save")
    expect tab.texts(css("tbody .status"))
      == ["Has an account", "No account", "Has an account", "Has an account", "Has an account"]
  })
}

test "a pasted list is added whole or not at all, and repeats are skipped" with test_tabs {
  play(() => {
    (tab, field) = (building().desk.open_tab("/residents"), "Given name, surname, unit and email")
    tab.click("Paste a list")
    tab.type(field, "Di, Wu, 4D\nEd, Abe, 5E, lou@example.com")
    tab.click("Add")
    expect tab.has_text(css("body"), "Lou Lee in 2B already has lou@example.com.")

    tab.type(field, "Di, Wu, 4D\nEd, Abe, 5E\nann, lee, 4a\nDi, Wu, 4D")
    tab.click("Add")
    expect tab.is_visible("Added 2 residents.")
    expect tab.texts(css("tbody .who"))
      == ["Ed Abe", "Cy Diaz", "Ed Gray", "Ann Lee", "Lou Lee", "Bo Park", "Di Wu"]
  })
}

test "an account belongs to the resident who has its address" {
  play(() => {
    (b, stranger) = (building(), joined("mal"))
    expect b.ann.client.send(Server.account.me()).is_resident
    expect not stranger.send(Server.account.me()).is_resident
    expect b.desk.send(Server.residents.list()).map(it => it.status)
      == [:has_account, :no_account, :has_account, :no_account, :has_account]
  })
}

test "two residents can't share an address, however it's typed" {
  play(() => {
    expect building().desk.send(Server.residents.add(details("ANN", "Wu", "9Z"))) fails e
      and e.message == "Ann Lee in 4A already has ann@example.com."
  })
}

fn move_out_by_menu(tab: BrowserTab, who: Str) {
  tab.click("Actions for {who}")
  tab.click("Move out")
  tab.click("Yes, moved out")
}

test "someone can move out once nothing is waiting for them, and can move back in" with test_tabs {
  play(() => {
    b = building()
    _ = b.deliver(b.ann)
    tab = b.desk.open_tab("/residents")
    move_out_by_menu(tab, "Ann Lee, 4A")
    expect tab.has_text(css("body"), "Hand over or send back what's waiting for Ann Lee first.")
    for step in ["Actions for Lou Lee, 2B", "Move out", "Cancel"] { tab.click(step) }
    move_out_by_menu(tab, "Cy Diaz, 5A")
    expect tab.texts(css("tbody .status"))
      == ["Moved out", "No account", "Has an account", "No account", "Has an account"]
    tab.click("Actions for Cy Diaz, 5A")
    tab.click("Move back in")
    expect not tab.is_visible("Moved out")
  })
}

test "someone who has moved out can't get parcels, collect them, be named or see the building" {
  play(() => {
    b = building()
    box = b.deliver(b.ann)
    b.ann.client.send(Server.my_parcels.name_neighbor([box], b.cy.id))
    b.desk.send(Server.residents.move_out(b.cy.id))

    expect b.deliver(b.cy) fails e and e.message == "Cy Diaz has moved out."
    expect b.desk.send(Server.pickups.hand_over(b.cy.id, [box])) fails e
      and e.message.contains("isn't named")
    expect b.ann.client.send(Server.my_parcels.name_neighbor([box], b.cy.id)) fails e
      and e.kind is :invalid
    expect b.cy.client.send(Server.my_parcels.neighbors()) fails e and e.kind is :forbidden
    expect b.desk.send(Server.residents.names()).map(it => it.name)
      == ["Ann Lee", "Bo Park", "Ed Gray", "Lou Lee"]
  })
}

test "if moving out races a delivery and a naming, nothing is left for someone who has gone" {
  play(() => {
    b = building()
    box = b.deliver(b.ann)
    statuses = race([
      b.desk.new_call(Server.residents.move_out(b.cy.id)),
      b.desk.new_call(Server.deliveries.log(b.cy.id, none, a_box)),
      b.ann.client.new_call(Server.my_parcels.name_neighbor([box], b.cy.id)),
    ])
    has_left = statuses[0] == 200
    expect statuses.all(status => status < 500) and has_left != (statuses[1] == 200)
    expect b.desk.send(Server.pickups.prepare(b.cy.id)).stops.size == if has_left { 0 } else { 2 }
  })
}

test "nobody moves back in while another resident has their address" {
  play(() => {
    b = building()
    b.desk.send(Server.residents.move_out(b.cy.id))
    _ = b.desk.send(Server.residents.add(details("Cy", "Young", "5E")))
    expect b.desk.send(Server.residents.move_back_in(b.cy.id)) fails e
      and e.message == "Cy Young in 5E already has cy@example.com."
  })
}

test "a former resident's listing can be corrected after their address has gone to another" {
  play(() => {
    (b, saved) = (building(), details("Cy", "Diaz", "5A"))
    b.desk.send(Server.residents.move_out(b.cy.id))
    _ = b.desk.send(Server.residents.add(details("Cy", "Young", "5E")))
    corrected = Details { ..saved, unit: "5D" }
    expect b.desk.send(Server.residents.update(b.cy.id, Edit.of(saved, corrected))) == corrected
  })
}

type Change = add | paste | update | move_back_in

test "a change to the directory is refused just if two current residents would share an address" {
  play(() => {
    (b, saved) = (building(), details("Cy", "Diaz", "5A"))
    as_ann = Details { ..saved, email: Email.read("ann@example.com") }
    readdressing = Server.residents.update(b.cy.id, Edit.of(saved, as_ann))
    (change, ann_is_here, cy_is_here) = (each(Change.all), each(true, false), each(true, false))
    if not ann_is_here { b.desk.send(Server.residents.move_out(b.ann.id)) }
    if not cy_is_here { b.desk.send(Server.residents.move_out(b.cy.id)) }

    (reply, would_share) = match change {
      :add =>
        (b.desk.post_call(Server.residents.add(Details { ..as_ann, unit: "4D" })), ann_is_here)
      :paste =>
        (b.desk.post_call(Server.residents.add_list("Di, Wu, 4D, ann@example.com")), ann_is_here)
      :update => (b.desk.post_call(readdressing), ann_is_here and cy_is_here)
      :move_back_in => {
        has_her_address = b.desk.post_call(readdressing).status() == 200
        (b.desk.post_call(Server.residents.move_back_in(b.cy.id)), ann_is_here and has_her_address)
      }
    }

    expect reply.status() == if would_share { 400 } else { 200 }
  })
}

test "correcting an address withdraws whoever was named from it, but correcting a unit doesn't" {
  play(() => {
    (b, saved) = (building(), details("Ann", "Lee", "4A"))
    b.ann.client.send(Server.my_parcels.name_neighbor([b.deliver(b.ann)], b.cy.id))
    upstairs = Details { ..saved, unit: "9A" }
    _ = b.desk.send(Server.residents.update(b.ann.id, Edit.of(saved, upstairs)))
    expect b.desk.send(Server.pickups.prepare(b.cy.id)).stops.size == 1

    corrected = Details { ..upstairs, email: Email.read("ann.lee@example.com") }
    _ = b.desk.send(Server.residents.update(b.ann.id, Edit.of(upstairs, corrected)))
    expect b.desk.send(Server.pickups.prepare(b.cy.id)).stops.is_empty()
    expect b.ann.client.send(Server.my_parcels.overview()) is none
  })
}

test "a resident can't read or change the directory" {
  play(() => {
    b = building()
    change = Edit.of(details("Lou", "Lee", "2B"), details("Mal", "Lee", "2B"))
    expect b.ann.client.send(Server.residents.move_out(b.lou.id)) fails e and e.kind is :forbidden
    expect b.ann.client.send(Server.residents.list()) fails e and e.kind is :forbidden
    expect b.ann.client.send(Server.residents.update(b.lou.id, change)) fails e
      and e.kind is :forbidden
  })
}

test "a new tenant can't be typed over an old listing, but a surname and a unit can be corrected" {
  play(() => {
    b = building()
    (for_ann, for_bo) = (b.deliver_behind_desk(b.ann), b.deliver_behind_desk(b.bo))
    b.ann.client.send(Server.my_parcels.name_neighbor([for_ann], b.ed.id))
    b.bo.client.send(Server.my_parcels.name_neighbor([for_bo], b.ann.id))
    let_mail_go()

    (since, ann, di) = (checkpoint(), b.listing(b.ann), details("Di", "Wu", "4A"))
    for typed in [di, Details { ..di, email: ann.email }, Details { ..di, given_name: "Ann" }] {
      expect b.edit_listing(b.ann, typed) fails e
        and e.message.contains("move the old resident out and add the new one")
        and e.message.contains("save each correction on its own")
    }

    wait(5m)
    expect b.listing(b.ann) == ann and b.pickup(b.ed) == [for_ann]
    expect since.outgoing_calls("MAIL").is_empty()

    b.edit_listing(b.ann, details("Ann", "Wu", "6C"))
    expect b.listing(b.ann) == details("Ann", "Wu", "6C")
    expect b.pickup(b.ed) == [for_ann] and b.pickup(b.ann) == [for_ann, for_bo]
  })
}

test "an edit is refused just if it changes more than one of the given name, surname and address" {
  play(() => {
    b = building()
    (has_address, has_moved_out) = (each(false, true), each(false, true))
    if has_address { b.edit_listing(b.ed, details("Ed", "Gray", "5B")) }
    if has_moved_out { b.desk.send(Server.residents.move_out(b.ed.id)) }

    saved = b.listing(b.ed)
    typed = Details {
      given_name: each("Ed", "Edwin", "ED"),
      surname: each("Gray", "Grey"),
      unit: each("5B", "6C"),
      email: Email.read(each("ed@example.com", "edwin@example.com", "")),
    }

    differences = [typed.given_name != "Ed", typed.surname != "Gray", typed.email != saved.email]
    is_allowed = differences.count(it => it) <= 1
    reply = b.desk.post_call(Server.residents.update(b.ed.id, Edit.of(saved, typed)))
    expect reply.status() == if is_allowed { 200 } else { 400 }
    expect b.listing(b.ed) == if is_allowed { typed } else { saved }
  })
}

test "one person can't be listed twice, by an add, an edit or a move back in" {
  play(() => {
    (b, advice) = (building(), `tell them apart, as with "Jr."`)
    expect b.desk.send(Server.residents.add(Details {
      given_name: "ed",
      surname: "GRAY",
      unit: "5b",
    })) fails e
      and e.message.contains("Ed Gray is already listed in 5B")
      and e.message.contains(advice)

    next_door = Details { given_name: "Ed", surname: "Gray", unit: "5C" }
    second = add_tenant(b.desk, next_door)
    expect b.edit_listing(second, Details { ..next_door, unit: "5B" }) fails e
      and e.message.contains(advice)

    b.desk.send(Server.residents.move_out(b.ed.id))
    b.edit_listing(second, Details { ..next_door, unit: "5B" })
    expect b.desk.send(Server.residents.move_back_in(b.ed.id)) fails e
      and e.message.contains(advice)
  })
}

test "if several clerks list the same person at once, only one of them does" {
  play(() => {
    b = building()
    (ed, next_door) = (b.listing(b.ed), Details { ..b.listing(b.ed), unit: "5C" })
    second = add_tenant(b.desk, next_door)
    b.desk.send(Server.residents.move_out(b.ed.id))
    simulate(only: [], () => {
      statuses = tasks.map_index(3, i => match i {
        0 => b.desk.post_call(Server.residents.add(ed)).status()
        1 => b.desk.post_call(Server.residents.update(second.id, Edit.of(next_door, ed))).status()
        else => b.desk.post_call(Server.residents.move_back_in(b.ed.id)).status()
      })

      expect statuses.sorted() == [200, 400, 400]
      expect b.desk.send(Server.residents.names()).count(it => it.unit == "5B") == 1
    })
  })
}

test "one of a pair that an older release saved can be changed in any way that makes no new pair" {
  ed = Resident { given_name: "Ed", surname: "Gray", unit: "5B" }
  var db = State {}
  for id in ["ed", "ed again"] { db.residents.put(id, ed) }
  db.residents.put("next door", Resident { ..ed, unit: "5C" })

  check_is_no_repeat(
    db,
    "ed",
    each(
      ed,
      Resident { ..ed, email: Email.read("ed@example.com") },
      Resident { ..ed, surname: "GRAY" },
      Resident { ..ed, surname: "Gray Jr." },
      Resident { ..ed, unit: "5C", has_moved_out: true },
    ),
  )
  expect check_is_no_repeat(db, "ed", Resident { ..ed, unit: "5c" }) fails _
  expect check_is_no_repeat(db, "next door", ed) fails _
  expect check_is_no_repeat(db, "new", ed) fails _
}

test "a pasted list skips someone who has moved out, but the desk can add them afresh" {
  play(() => {
    b = building()
    b.desk.send(Server.residents.move_out(b.ed.id))
    expect b.desk.send(Server.residents.add_list("Ed, Gray, 5B")) == 0
    expect b.desk.send(Server.residents.add(b.listing(b.ed))) != b.ed.id
  })
}

test "a pasted list's quotation marks are read as a spreadsheet means them" {
  play(() => {
    b = building()
    lines = [
      `"Gus","Ito","7A","gus@example.com"`,
      `Jo, "King, Jr.", 5`,
      `"Al ""Red""",Moss,8`,
      `Al "Red",Moss,9`,
    ]
    expect b.desk.send(Server.residents.add_list(lines.join("\n"))) == 4
    earlier = [b.ann, b.bo, b.cy, b.lou, b.ed].map(tenant => tenant.id)
    added = b.desk.send(Server.residents.list()).filter(it => not earlier.has(it.id))
    expect added.map(it => it.details) == [
      details("Gus", "Ito", "7A"),
      Details { given_name: "Jo", surname: "King, Jr.", unit: "5" },
      Details { given_name: `Al "Red"`, surname: "Moss", unit: "8" },
      Details { given_name: `Al "Red"`, surname: "Moss", unit: "9" },
    ]
    expect b.desk.send(Server.residents.add_list(lines.join("\n"))) == 0
  })
}

test "a pasted list is refused if a quoted cell isn't closed, or has more after it" {
  play(() => {
    (b, line) = (building(), each(`"Hal,Ives,9`, `"Hal"x,Ives,9`))
    expect b.desk.send(Server.residents.add_list("Kim,Ng,2\n{line}")) fails e
      and e.message.starts_with("Nobody was added. Line 2 ")
    expect b.desk.send(Server.residents.list()).size == 5
  })
}

// The directory is in the order Cy Diaz, Ed Gray, Ann Lee, Lou Lee, Bo Park.
fn expect_statuses(tab: BrowserTab, of_ed: Str, of_ann: Str) {
  expect becomes_true(
    10s,
    () => tab.texts(css("tbody .status"))
      == ["Has an account", of_ed, of_ann, "No account", "Has an account"],
  )
}

test "the directory says who is only invited, and whose account is disabled" with test_tabs {
  play(() => {
    b = building()
    (tab, since) = (b.desk.open_tab("/residents"), checkpoint())
    b.edit_listing(b.ed, details("Ed", "Gray", "5B"))
    expect_statuses(tab, "No account", "Has an account")
    b.desk.send(Server.people.invite("Ed", "ed@example.com", :member))
    expect_statuses(tab, "Invited", "Has an account")
    anonymous().send(Server.reset.set_password(mailed_code("ed", since), "a-password"))
    expect_statuses(tab, "Has an account", "Has an account")

    b.desk.send(Server.people.set_disabled(id_of(b.desk, "ann"), true))
    expect_statuses(tab, "Has an account", "Disabled")
    b.desk.send(Server.people.set_disabled(id_of(b.desk, "ann"), false))
    expect_statuses(tab, "Has an account", "Has an account")
  })
}

type Signup = nothing | invited | withdrawn | accepted | joined

test "the directory says that someone has an account just if they can sign in" with test_tabs {
  play(() => {
    (desk, since, signup) = (signed_in("admin"), checkpoint(), each(Signup.all))
    id = desk.send(Server.residents.add(details("Ed", "Gray", "5B")))
    if signup is not (:nothing | :joined) {
      // `mailed_code` only finds an address that's in lower case.
      typed = if signup is :accepted { "ed@example.com" } else { "Ed@Example.com" }
      desk.send(Server.people.invite("Ed", typed, :member))
    }

    match signup {
      :nothing | :invited => {}
      :withdrawn => desk.send(Server.people.withdraw(id_of(desk, "ed")))
      :accepted =>
        anonymous().send(Server.reset.set_password(mailed_code("ed", since), "a-password"))
      :joined => _ = joined("ed")
    }

    is_disabled = signup is not (:nothing | :withdrawn) and each(false, true)
    if is_disabled {
      desk.send(Server.people.set_disabled(id_of(desk, "ed"), true))
    }

    has_moved_out = each(false, true)
    if has_moved_out { desk.send(Server.residents.move_out(id)) }

    signing_in = anonymous().post_call(Server.account.sign_in("ed@example.com", "a-password"))
    expected = if has_moved_out {
      "Moved out"
    } else if signing_in.status() == 200 {
      "Has an account"
    } else if is_disabled {
      "Disabled"
    } else if signup is :invited {
      "Invited"
    } else {
      "No account"
    }

    expect desk.open_tab("/residents").texts(css("tbody .status")) == [expected]
  })
}

test "the desk is shown why an edit or a move back in is refused" with test_tabs {
  play(() => {
    b = building()
    b.desk.send(Server.residents.move_out(b.ed.id))
    _ = b.desk.send(Server.residents.add(Details { ..b.listing(b.ed), given_name: "ED " }))
    tab = b.desk.open_tab("/residents")
    for step in ["Actions for Ed Gray, 5B", "Move back in"] { tab.click(step) }
    expect tab.has_text(css("body"), "ED Gray is already listed in 5B.")

    for step in ["Actions for ED Gray, 5B", "Edit"] { tab.click(step) }
    tab.type("Surname", "Gray Jr.")
    tab.type(css("dialog input[type=email]"), "ed@example.com")
    tab.click("Save")
    expect tab.has_text(css("dialog"), "save each correction on its own")

    // The space after the given name was never touched, so it isn't a second change.
    tab.type(css("dialog input[type=email]"), "")
    tab.click("Save")
    expect tab.is_visible("ED Gray Jr.")
  })
}

test "the desk is warned that disabling or a move out ends a standing choice" with test_tabs {
  play(() => {
    tab = building().desk.open_tab("/people")
    expect tab.has_text(css("hgroup"), "and ends their choice of a standing neighbor.")
    tab.visit("/residents")
    tab.click("Actions for Cy Diaz, 5A")
    tab.click("Move out")
    expect tab.screen().contains("Any choice of a standing neighbor, by them or of them, ends.")
  })
}
