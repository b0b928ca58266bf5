import calls { Edit }
import server/scenarios
import ./building { a_box, building, details, race }
import ./main { play }

with scenarios

test "arrivals keep one person's parcels together, and the two Lees apart" {
  play(() => {
    b = building()
    for owner in [b.ann, b.lou, b.cy, b.ann, b.ann] { _ = b.deliver(owner) }
    expect b.shelves() == ["A1: Ann Lee 2", "A2: Lou Lee 1", "A3: Cy Diaz 1, Ann Lee 1"]
    expect b.desk.send(Server.deliveries.plan(b.ann.id)).suggested_id is none
  })
}

test "a clerk can't choose a cubby that's full, has a namesake or doesn't exist" {
  play(() => {
    b = building()
    for owner in [b.cy, b.cy, b.lou] { _ = b.deliver(owner) }
    (cubby_id, message) = each(
      (b.a1, "A1 is now full. Use another cubby."),
      (b.a2, "A2 now has a parcel for someone with the same surname. Use another cubby."),
      (Text("z9"), "That cubby has been removed. Choose another."),
    )
    expect b.desk.send(Server.deliveries.log(b.ann.id, cubby_id, a_box)) fails e
      and e.message == message
  })
}

test "when six deliveries race for one cubby, it ends up with two for the same Lee" {
  play(() => {
    b = building()
    owners = [b.ann, b.lou, b.ann, b.lou, b.ann, b.lou]
    statuses = race(owners.map(it => b.desk.new_call(Server.deliveries.log(it.id, b.a1, a_box))))
    expect statuses.count(status => status == 200) == 2
    expect b.shelves()[0] is "A1: Ann Lee 2" | "A1: Lou Lee 2"
  })
}

test "a delivery is logged once, even if the server crashes and it's sent again" {
  set_time_limit(5m)
  play(() => {
    b = building()
    same_call = b.desk.with_header("idempotency-key", "first-delivery")
    _ = simulate(() => same_call.post_call(Server.deliveries.log(b.ann.id, b.a1, a_box)))
    _ = same_call.send(Server.deliveries.log(b.ann.id, b.a1, a_box))
    expect b.shelves() == ["A1: Ann Lee 1"]
  })
}

test "a resident can't take the surname of someone whose cubby they share" {
  play(() => {
    b = building()
    for owner in [b.ann.id, b.cy.id] { _ = b.desk.send(Server.deliveries.log(owner, b.a1, a_box)) }
    renaming = Edit.of(details("Cy", "Diaz", "5A"), details("Cy", "lee", "5A"))
    expect b.desk.send(Server.residents.update(b.cy.id, renaming)) fails e
      and e.message == "They share A1 with someone who has that surname. Move their parcels first."
  })
}

test "a resident can't log a delivery, or ask where one would go" {
  play(() => {
    b = building()
    expect b.ann.client.send(Server.deliveries.plan(b.ann.id)) fails e and e.kind is :forbidden
    expect b.ann.client.send(Server.deliveries.log(b.ann.id, b.a1, a_box)) fails e
      and e.kind is :forbidden
  })
}
