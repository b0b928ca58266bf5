import server/scenarios { checkpoint, send_sigterm, start_build, wait, write_file }
import ./account { signed_in }
import ./building { Floors, Tenant }
import ./main { play }
import ./residents
import ./standing

// The last release without standing neighbors saved this in a scene. It's the building of
// `building.floors`, and a second parcel for Ann with Ed named. All its mail had gone by 09:06.
const old_store = embed "old_store/"

// The journal ended in zeros up to this size, which are left out of the copy.
const journal_size = 77_824

fn deploy_on_old_store() -> Floors {
  wait(10m)
  send_sigterm()
  for (name, saved) in old_store {
    padding = List.filled(if name == "state.0" { journal_size - saved.size } else { 0 }, u8(0))
    write_file("data/{name}", concat([saved, padding]))
  }

  start_build(1, [])
  desk = signed_in("admin")
  ids = desk.send(Server.residents.names()).map(tag => tag.id)
  tenants = ["ann", "bo", "cy"].map(name => signed_in(name))
  ann = Tenant { id: ids[0], client: tenants[0] }
  Floors {
    desk,
    medicine: ann.overview().waiting[0].id,
    ann,
    bo: Tenant { id: ids[1], client: tenants[1] },
    cy: Tenant { id: ids[2], client: tenants[2] },
    ed: ids[3],
  }
}

test "an older release's parcels keep their neighbors or else follow, and no new mail is sent"
    with scenarios {
  play(() => {
    (since, f) = (checkpoint(), deploy_on_old_store())
    wait(10m)
    expect since.outgoing_calls("MAIL").is_empty()
    waiting = copy f.ann.overview().waiting
    expect waiting.map(it => (it.description.note, it.neighbor?.name else ""))
      == [("Medicine", ""), ("", "Ed Gray")]
    expect f.pickup(f.ed) == [waiting[1].id] and f.pickup(f.bo.id).is_empty()

    // Scenes count their keys from the same start, so the old store has seen this one's next.
    ann = f.ann.client.with_header("idempotency-key", "chosen-after-the-upgrade")
    ann.send(Server.standing.choose(f.bo.id, none, none))
    expect f.pickup(f.bo.id) == [f.medicine] and f.pickup(f.ed) == [waiting[1].id]
  })
}
