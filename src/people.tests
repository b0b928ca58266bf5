import tasks
import test_tabs { css, open_tab }
import server/scenarios { TestClient, anonymous, becomes_true, checkpoint }
import ./account { mailed_code, signed_in }
import ./building { building, let_mail_go }
import ./main { play }
import ./my_parcels
import ./people
import ./pickups
import ./reset
import ./roles { Role }

// Returns someone whom the admin has invited, and their account's id.
pub fn invited(name: Str, role: Role = :member) -> (TestClient, Text) {
  (admin, since) = (signed_in("admin"), checkpoint())
  admin.send(Server.people.invite(name, "{name}@example.com", role))
  anonymous().send(Server.reset.set_password(mailed_code(name, since), "a-password"))
  (signed_in(name), id_of(admin, name))
}

pub fn id_of(staff: TestClient, name: Str) -> Text {
  everyone = staff.send(Server.people.list())
  copy (everyone.first_where(it => it.email.lower_ascii() == "{name}@example.com")
    else panic("not listed")).id
}

test "an admin invites someone as staff, demotes them, and disables them"
    with scenarios, test_tabs {
  play(() => {
    (office, since) = (signed_in("admin").open_tab("/people"), checkpoint())
    office.click("Invite someone")
    office.type("Their name", "ann")
    office.type("Their email", "ann@example.com")
    office.type("Their role", "Clerk")
    office.click("Invite")
    anonymous().send(Server.reset.set_password(mailed_code("ann", since), "a-password"))

    ann = signed_in("ann")
    expect ann.send(Server.people.list()).size == 2
    office.click("Actions for ann@example.com")
    office.click("Make them a member")
    expect ann.send(Server.people.list()) fails e and e.kind is :forbidden
    office.click("Actions for ann@example.com")
    office.click("Disable")
    expect ann.send(Server.people.list()) fails e and e.kind is :signed_out
  })
}

test "an admin sees each role, enables an account again, and withdraws an invitation"
    with scenarios, test_tabs {
  play(() => {
    ((_, ann_id), admin) = (invited("ann", :staff), signed_in("admin"))
    admin.send(Server.people.set_disabled(ann_id, true))
    admin.send(Server.people.invite("bo", "bo@example.com", :member))
    office = admin.open_tab("/people")
    expect office.texts(css("tbody .row")) == ["Manager", "Clerk Disabled", "Member Invited"]
    expect not office.is_visible("Actions for admin@example.com")

    office.click("Actions for ann@example.com")
    office.click("Enable")
    office.click("Actions for bo@example.com")
    office.click("Withdraw the invitation")
    expect office.texts(css("tbody .row")) == ["Manager", "Clerk"]
  })
}

test "a resident's screen is hidden once they sign out or are disabled" with scenarios, test_tabs {
  play(() => {
    (b, (lou, lou_id)) = (building(), invited("lou"))
    _ = b.deliver(b.lou)
    tab = lou.open_tab("/")
    expect tab.is_visible("UPS box")
    if each(false, true) {
      tab.click("Account menu")
      tab.click("Sign out")
      expect tab.is_visible("Create an account") and not tab.is_visible("UPS box")
    } else {
      b.desk.send(Server.people.set_disabled(lou_id, true))
      expect becomes_true(2m, () => tab.is_visible("Your session has ended."))
      expect tab.count(css(".signed-out")) == 1
    }
  })
}

test "staff can't give a role, or change their equals or an admin" with scenarios {
  play(() => {
    ((ann, _), _) = (invited("ann", :staff), invited("bo", :staff))
    inviting = Server.people.invite("cy", "cy@example.com", :staff)
    expect ann.send(inviting) fails e and e.kind is :forbidden
    for person in ann.send(Server.people.list()) {
      expect ann.send(Server.people.set_disabled(person.id, true)) fails e and e.kind is :forbidden
    }
  })
}

test "an admin can disable another, even the first, but not themselves" with scenarios {
  play(() => {
    ((ann, ann_id), first) = (invited("ann", :admin), signed_in("admin"))
    ann.send(Server.people.set_disabled(id_of(ann, "admin"), true))
    expect first.send(Server.people.list()) fails e and e.kind is :signed_out
    expect ann.send(Server.people.set_disabled(ann_id, true)) fails e and e.kind is :forbidden
  })
}

test "disabling an account withdraws the neighbor that it named, and enabling it brings nobody back"
    with scenarios, test_tabs {
  play(() => {
    b = building()
    (for_ann, for_bo) = (b.deliver_behind_desk(b.ann), b.deliver_behind_desk(b.bo))
    b.ann.client.send(Server.my_parcels.name_neighbor([for_ann], b.ed.id))
    b.bo.client.send(Server.my_parcels.name_neighbor([for_bo], b.ann.id))
    (office, counter) = (b.desk.open_tab("/people"), b.desk.open_tab("/desk/pickup/{b.ed.id}"))
    counter.click(css(".tick input"))
    expect office.has_text(css("hgroup"), "Disabling an account withdraws the neighbors")
    office.click("Actions for ann@example.com")
    office.click("Disable")
    expect b.pickup(b.ed).is_empty()
    expect b.desk.send(Server.pickups.hand_over(b.ed.id, [for_ann])) fails e
      and e.message.contains("Ed Gray isn't named")
    expect becomes_true(10s, () => counter.is_visible("Don't hand over Ann Lee's UPS box."))
    expect b.pickup(b.ann) == [for_ann, for_bo]

    office.click("Actions for ann@example.com")
    office.click("Enable")
    expect b.pickup(b.ed).is_empty()
    signed_in("ann").send(Server.my_parcels.name_neighbor([for_ann], b.ed.id))
    expect b.pickup(b.ed) == [for_ann]
  })
}

test "if disabling races a naming and a pickup, nobody is left named" with scenarios {
  play(() => {
    b = building()
    (for_ann, for_bo) = (b.deliver_behind_desk(b.ann), b.deliver_behind_desk(b.bo))
    b.ann.client.send(Server.my_parcels.name_neighbor([for_ann], b.ed.id))
    b.bo.client.send(Server.my_parcels.name_neighbor([for_bo], b.ann.id))
    let_mail_go()

    account_id = id_of(b.desk, "ann")
    simulate(only: [], () => {
      statuses = tasks.map_index(3, i => match i {
        0 => b.desk.post_call(Server.people.set_disabled(account_id, true)).status()
        1 => b.ann.client.post_call(Server.my_parcels.name_neighbor([for_ann], b.bo.id)).status()
        else => b.desk.post_call(Server.pickups.hand_over(b.ed.id, [for_ann])).status()
      })

      expect statuses[0] == 200 and statuses.all(status => status < 500)
      expect b.pickup(b.ed).is_empty() and b.pickup(b.bo) == [for_bo]
      expect b.pickup(b.ann).has(for_ann) == (statuses[2] != 200)
    })
  })
}
