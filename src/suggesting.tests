import ./rows { Cubby }
import ./state { depart, empty_room, move_in, shelve }

// Each pair is a parcel's owner and its cubby.
fn room_with(parcels: [(Str, Str)]) -> State {
  var db = empty_room()
  move_in(edit db, "di", "Le")
  for i, (owner_id, cubby_id) in parcels { shelve(edit db, "{i}", owner_id, Text(cubby_id)) }
  db
}

test "a resident's parcels are kept together until their cubby is full" {
  expect suggest(room_with([]), "ann") == "a1"
  expect suggest(room_with([("ann", "a3")]), "ann") == "a3"
  expect suggest(room_with([("ann", "a1"), ("ann", "a1")]), "ann") == "a2"
}

test "an empty cubby is better than a shared one, which is better than one with a look-alike" {
  expect suggest(room_with([("di", "a1"), ("cy", "a2")]), "ann") == "a3"
  expect suggest(room_with([("di", "a1"), ("cy", "a2"), ("lou", "a3")]), "ann") == "a2"
  expect suggest(room_with([("lou", "a1"), ("di", "a2"), ("lou", "a3")]), "ann") == "a2"
}

test "nothing is suggested if every cubby is full or has a namesake, until a parcel leaves" {
  var db = room_with([("lou", "a1"), ("cy", "a2"), ("cy", "a2"), ("lou", "a3")])
  expect suggest(db, "ann") is none
  depart(edit db, "3", :released("lou"))
  expect suggest(db, "ann") == "a3"
}

test "a tie goes to the first cubby along the wall, and not to the first that was added" {
  var db = room_with([("cy", "a1")])
  db.cubbies.put("a0", Cubby { label: "a10", capacity: 2 })
  expect suggest(db, "ann") == "a2"
  expect suggest(State {}, "ann") is none
}

type Who = ann | lou | cy | di
type Step = arrive(Who) | collect(Who)

// The model is a plain list of what's on the shelves, and shares no code with the rules.
test "following the suggestions never overfills a cubby or mixes the two Lees" (steps: List<Step>) {
  var db = room_with([]), shelved = List<(Text, Who, Text)>()
  for i, step in steps {
    match step {
      :arrive(who) => {
        cubby_id = suggest(db, who.name) else continue
        shelve(edit db, "{i}", who.name, cubby_id)
        shelved.push(("{i}", who, cubby_id))
        owners = shelved.filter(it => it.2 == cubby_id).map(it => it.1)
        expect owners.size <= 2 and not (owners.has(:ann) and owners.has(:lou))
      }
      :collect(who) => {
        for (id, owner, _) in shelved {
          if owner == who { depart(edit db, id, :released(who.name)) }
        }

        shelved.retain(it => it.1 != who)
      }
    }
  }
}
