import server/scenarios {
  TestClient, checkpoint, last_as_reply, send_sigterm, start_build, wait, write_file,
}
import ./account { signed_in }
import ./main { play }
import ./my_parcels
import ./pickups
import ./residents
import ./standing

// The last release without standing neighbors saved this in a scene. Ann Lee, Bo Park and Cy Diaz
// have accounts, and Ed Gray has no address. Two parcels wait for Ann, and she has named Ed for the
// second. All its mail had gone by 09:06.
const old_store = embed "old_store/"

// The release at commit 701a05e saved this in a scene, with the relay down. In the test
// building, two parcels were logged for Ann. She named Bo for the first, the second was sent back,
// and Cy's address was cleared. The server was stopped five seconds later.
const store_with_queued_mail = embed "store_with_queued_mail/"

// The file `journal` ended in zeros up to `journal_size`, which are left out of each copy.
fn deploy_on(store: [(Str, [u8])], journal: Str, journal_size: Int) {
  send_sigterm()
  for (name, saved) in store {
    padding = List.filled(if name == journal { journal_size - saved.size } else { 0 }, u8(0))
    write_file("data/{name}", concat([saved, padding]))
  }

  start_build(1, [])
}

fn offered_to(desk: TestClient, collector_id: Str) -> List<Text> {
  stops = desk.send(Server.pickups.prepare(collector_id)).stops
  stops.flat_map(stop => stop.parcels.map(parcel => parcel.id))
}

test "an older release's parcels keep their neighbors or else follow, and no new mail is sent"
    with scenarios {
  play(() => {
    since = checkpoint()
    wait(10m)
    deploy_on(old_store, "state.0", 77_824)
    (desk, ann, _, _) = (signed_in("admin"), signed_in("ann"), signed_in("bo"), signed_in("cy"))
    [_, bo, _, ed] = desk.send(Server.residents.names()) else panic("four residents are listed")
    wait(10m)
    expect since.outgoing_calls("MAIL").is_empty()
    waiting = ann.send(Server.my_parcels.overview())?.waiting else []
    expect waiting.map(it => (it.description.note, it.neighbor?.name else ""))
      == [("Medicine", ""), ("", "Ed Gray")]
    expect offered_to(desk, ed.id) == [waiting[1].id] and offered_to(desk, bo.id).is_empty()

    // Scenes count their keys from the same start, so the old store has seen this one's next.
    ann.with_header("idempotency-key", "chosen-after-the-upgrade")
      .send(Server.standing.choose(bo.id, none, none))
    expect offered_to(desk, bo.id) == [waiting[0].id] and offered_to(desk, ed.id) == [waiting[1].id]
  })
}

test "each kind of mail that an older release queued is sent, and once" with scenarios {
  play(() => {
    since = checkpoint()
    wait(15s)
    deploy_on(store_with_queued_mail, "state.1", 73_728)
    wait(3m)
    subjects = ["ann", "bo", "cy"].map(name => {
      sent = since.outgoing_calls("MAIL {name}@example.com")
      sent.map(mail => last_as_reply([mail]).header("subject")).sorted()
    })

    expect subjects[0]
      == ["A parcel of yours has been sent back", "You have 1 parcel at the front desk"]
    expect subjects[1] == ["You can collect 1 parcel for a neighbor"]
    expect subjects[2] == ["Your email address was taken off a listing"]
    wait(1h)
    expect since.outgoing_calls("MAIL").size == 4
  })
}
