import test_tabs { open_tab }
import server/scenarios { anonymous, checkpoint }
import ./account { joined, mailed_code, sign_in_by_form }
import ./building { building, let_mail_go, medicine_box }
import ./main { play }
import ./my_parcels

test "a mailed link replaces a forgotten password, and works once" with scenarios, test_tabs {
  play(() => {
    (old_session, tab, since) = (joined("ann"), open_tab("/"), checkpoint())
    tab.click("Forgot your password?")
    tab.type("Email", "ann@example.com")
    tab.click("Send a link")
    code = mailed_code("ann", since)

    tab.visit("/reset#{code}")
    tab.type("Password", "another-password")
    tab.click("Set password")
    tab.click("Sign in with it")
    sign_in_by_form(tab, "ann", "another-password")
    expect tab.is_visible("Account menu")
    expect old_session.send(Server.account.me()) fails e and e.kind is :signed_out
    expect anonymous().send(Server.reset.set_password(code, "a-third-password")) fails _
  })
}

test "a reset withdraws no neighbor, named or standing" with scenarios {
  play(() => {
    b = building()
    medicine = b.deliver_behind_desk(b.ann, description: medicine_box)
    later = b.deliver_behind_desk(b.ann)
    b.ann.client.send(Server.my_parcels.name_neighbor([medicine], b.ed.id))
    b.ann.choose(b.bo)
    let_mail_go()

    since = checkpoint()
    anonymous().send(Server.reset.send_link("ann@example.com"))
    anonymous().send(Server.reset.set_password(mailed_code("ann", since), "another-password"))
    expect b.pickup(b.ed) == [medicine] and b.pickup(b.bo) == [later]
  })
}
