import server/scenarios { TestClient, checkpoint, send_sigterm, start_build, wait, write_file }
import ./account { signed_in }
import ./main { play }
import ./my_parcels
import ./pickups
import ./residents
import ./standing

// The last release without standing neighbors saved this in a scene. Ann Lee, Bo Park and Cy Diaz
// have accounts, and Ed Gray has no address. Two parcels wait for Ann, and she has named Ed for the
// second. All its mail had gone by 09:06.
const old_store = embed "old_store/"

// The journal ended in zeros up to this size, which are left out of the copy.
const journal_size = 77_824

fn deploy_on_old_store() {
  wait(10m)
  send_sigterm()
  for (name, saved) in old_store {
    padding = List.filled(if name == "state.0" { journal_size - saved.size } else { 0 }, u8(0))
    write_file("data/{name}", concat([saved, padding]))
  }

  start_build(1, [])
}

fn offered_to(desk: TestClient, collector_id: Str) -> List<Text> {
  stops = desk.send(Server.pickups.prepare(collector_id)).stops
  stops.flat_map(stop => stop.parcels.map(parcel => parcel.id))
}

test "an older release's parcels keep their neighbors or else follow, and no new mail is sent"
    with scenarios {
  play(() => {
    since = checkpoint()
    deploy_on_old_store()
    (desk, ann, _, _) = (signed_in("admin"), signed_in("ann"), signed_in("bo"), signed_in("cy"))
    [_, bo, _, ed] = desk.send(Server.residents.names()) else panic("four residents are listed")
    wait(10m)
    expect since.outgoing_calls("MAIL").is_empty()
    waiting = ann.send(Server.my_parcels.overview())?.waiting else []
    expect waiting.map(it => (it.description.note, it.neighbor?.name else ""))
      == [("Medicine", ""), ("", "Ed Gray")]
    expect offered_to(desk, ed.id) == [waiting[1].id] and offered_to(desk, bo.id).is_empty()

    // Scenes count their keys from the same start, so the old store has seen this one's next.
    ann.with_header("idempotency-key", "chosen-after-the-upgrade")
      .send(Server.standing.choose(bo.id, none, none))
    expect offered_to(desk, bo.id) == [waiting[0].id] and offered_to(desk, ed.id) == [waiting[1].id]
  })
}
