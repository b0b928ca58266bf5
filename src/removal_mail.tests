import calls { Edit }
import server/scenarios { checkpoint, kill, last_as_reply, set_peer, start, wait }
import ./building { building, details, let_mail_go }
import ./main { play }
import ./my_parcels
import ./parcel_mail { only_mail }
import ./residents { Details }

with scenarios

test "an address is told that it came off a listing, even if it's put straight back" {
  play(() => {
    b = building()
    b.ann.client.send(Server.my_parcels.name_neighbor([b.deliver(b.ann)], b.ed.id))
    let_mail_go()

    (since, ann) = (checkpoint(), b.listing(b.ann))
    b.edit_listing(b.ann, Details { ..ann, email: Email.read("clerk@example.com") })
    b.edit_listing(b.ann, ann)
    wait(5s)
    expect since.outgoing_calls("MAIL").size == 2
    for name in ["ann", "clerk"] {
      expect only_mail(since, name).contains("has taken this address off a resident's listing")
      mail = last_as_reply(since.outgoing_calls("MAIL {name}@example.com"))
      expect mail.body.contains("ask the building's manager") and mail.header("subject") != ""
      for secret in ["ann", "lee", "4a", "@", "parcel"] {
        expect not "{mail.header("subject")} {mail.body}".lower_ascii().contains(secret)
      }
    }
  })
}

test "a first address sends no mail, and clearing it sends one" {
  play(() => {
    (b, since) = (building(), checkpoint())
    saved = b.listing(b.ed)
    b.edit_listing(b.ed, details("Ed", "Gray", "5B"))
    wait(5m)
    expect since.outgoing_calls("MAIL").is_empty()

    b.edit_listing(b.ed, saved)
    wait(5s)
    expect only_mail(since, "ed").contains("has taken this address off a resident's listing")
  })
}

type Address = no_address | first | second
type Readdressing = give(Address) | give_with_new_name(Address) | move_out | crash
type Readdressings = List<Readdressing> where it.size <= 12

// The relay is down for all the edits, so each mail has to outlast the ones that follow.
test "an address gets one mail for each time that it came off a listing" (steps: Readdressings) {
  set_time_limit(5m)
  play(() => {
    b = building()
    set_peer("smtp", :down, optional: true)
    var listed = Address.no_address, removed = List<Address>()
    opening: List<Readdressing> = [:give(:first), :give(:second)]
    for step in opening + steps {
      saved = b.listing(b.ed)
      match step {
        :give(address) => {
          b.edit_listing(b.ed, Details { ..saved, email: address.email() })
          if listed is not :no_address and listed != address { removed.push(listed) }
          listed = address
        }
        :give_with_new_name(address) => {
          renamed = Details { ..saved, surname: "{saved.surname}s", email: address.email() }
          reply = b.desk.post_call(Server.residents.update(b.ed.id, Edit.of(saved, renamed)))
          expect reply.status() == if address == listed { 200 } else { 400 }
        }
        :move_out => b.desk.send(Server.residents.move_out(b.ed.id))
        :crash => {
          kill()
          start([])
        }
      }
    }

    since = checkpoint()
    set_peer("smtp", :ok)
    wait(15m)
    for address in [Address.first, Address.second] {
      expect since.outgoing_calls("MAIL {address.name}@example.com").size
        == removed.count(it => it == address)
    }

    expect since.outgoing_calls("MAIL").size == removed.size
  })
}

fn Address.email(self) -> Email? {
  if self is :no_address { none } else { Email.read("{@name}@example.com") }
}

test "the mail about an address outlasts a relay that refuses it, or is down for days" {
  set_time_limit(2m)
  play(() => {
    b = building()
    set_peer("smtp", each(:down, :status(550)))
    b.edit_listing(b.ann, Details { ..b.listing(b.ann), email: none })
    wait(100h)

    since = checkpoint()
    set_peer("smtp", :ok)
    wait(15m)
    expect only_mail(since, "ann").starts_with("The front desk has taken this address off")
  })
}
