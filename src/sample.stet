// A made-up building, for trying the app.
import calls
import server/backend { Staff, Tx }
import ../share/descriptions { Description }
import ../share/parcel_kinds { Carrier, Shape }
import ./access
import ./deliveries
import ./residents
import ./rows { Cubby, Resident }
import ./shelving
import ./state { State }
import ./suggesting

// Each row has a letter, and six cubbies that hold this many parcels.
const cubby_rows: [(Str, Int)] = [("A", 4), ("B", 4), ("C", 2)]

// Several of these have the same surname, or ones that look alike.
const people: [(Str, Str, Str)] = [
  ("Maya", "Okafor", "4B"), ("Daniel", "Kim", "2A"), ("Grace", "Kim", "5C"),
  ("Soo-jin", "Kim", "7A"), ("Lucía", "García", "3D"), ("Marco", "Garcia", "6B"),
  ("Wei", "Chen", "1C"), ("Alice", "Cheng", "4D"), ("Priya", "Patel", "2C"),
  ("Rohan", "Patel", "2C"), ("Tom", "Smith", "1A"), ("Eleanor", "Smyth", "8B"),
  ("Linh", "Nguyễn", "5A"), ("Kevin", "Nguyen", "3B"), ("Siobhan", "O'Brien", "6D"),
  ("Yusuf", "Demir", "7C"), ("Hannah", "Goldberg", "8A"), ("Andre", "Baptiste", "1B"),
  ("Ingrid", "Larsen", "5D"), ("Omar", "Haddad", "3A"), ("Rosa", "Marchetti", "6A"),
  ("Jamal", "Whitfield", "7D"), ("Noor", "Rahman", "4A"), ("Felix", "Wagner", "2D"),
]

// `owner` is a position in `people`.
data Arrival { owner: Int, age: Duration, carrier: Carrier, shape: Shape = :box, note: Str = "" }

const arrivals: [Arrival] = [
  Arrival { owner: 10, age: 390h, carrier: :usps },
  Arrival { owner: 4, age: 220h, carrier: :dhl, shape: :tube },
  Arrival { owner: 1, age: 125h, carrier: :amazon },
  Arrival { owner: 14, age: 100h, carrier: :ups },
  Arrival { owner: 0, age: 75h, carrier: :ups, note: "From Harbor Books" },
  Arrival { owner: 8, age: 74h, carrier: :amazon, shape: :bag },
  Arrival { owner: 2, age: 73h, carrier: :fedex, shape: :envelope },
  Arrival { owner: 6, age: 52h, carrier: :amazon },
  Arrival { owner: 1, age: 52h, carrier: :amazon, shape: :bag },
  Arrival { owner: 12, age: 50h, carrier: :usps, shape: :envelope },
  Arrival { owner: 16, age: 49h, carrier: :fedex, note: "Fragile" },
  Arrival { owner: 1, age: 28h, carrier: :ups },
  Arrival { owner: 9, age: 28h, carrier: :ups },
  Arrival { owner: 17, age: 27h, carrier: :amazon },
  Arrival { owner: 8, age: 27h, carrier: :amazon },
  Arrival { owner: 1, age: 26h, carrier: :usps, shape: :envelope },
  Arrival { owner: 7, age: 5h, carrier: :dhl, note: "Corner was dented on arrival" },
  Arrival { owner: 0, age: 3h, carrier: :amazon, shape: :bag },
  Arrival { owner: 1, age: 3h, carrier: :amazon },
  Arrival { owner: 8, age: 3h, carrier: :amazon },
  Arrival { owner: 19, age: 1h, carrier: :other, note: "Groceries" },
  Arrival { owner: 12, age: 20m, carrier: :fedex },
]

pub fn is_blank(db: State) -> Bool {
  db.cubbies.size() == 0 and db.residents.size() == 0 and db.parcels.size() == 0
}

// The first resident gets the manager's email address, so that they can try a resident's side too.
// The rest have none, so no mail goes to a stranger.
export mutation load(staff: Staff, edit db: State, edit tx: Tx) {
  if not access.may_load_sample(staff) { fail calls.forbidden("Only a manager can do that.") }
  if not is_blank(db) {
    fail calls.invalid("The sample can only be loaded before any cubbies or residents are added.")
  }

  add_cubbies(edit db, edit tx)
  resident_ids = add_residents(edit db, edit tx)
  for i, arrival in arrivals {
    invariant shelving.namesakes_are_apart(db)
    invariant shelving.everything_fits(db)

    Arrival { owner, age, carrier, shape, note } = arrival
    description = Description {
      carrier,
      shape,
      tracking: "{940_011_204_518 + i * 7_340_917}",
      note,
    }

    cubby_id = suggesting.suggest(db, resident_ids[owner])
    deliveries.add_parcel(
      edit db,
      tx.new_id(),
      resident_ids[owner],
      cubby_id,
      description,
      tx.now - age,
    )
  }
}

fn add_cubbies(edit db: State, edit tx: Tx) {
  for (letter, capacity) in cubby_rows {
    for number in 1..=6 {
      db.cubbies.insert(tx.new_id(), Cubby { label: "{letter}{number}", capacity })
    }
  }
}

fn add_residents(edit db: State, edit tx: Tx) -> List<Text> {
  proved require every other: Text { db.residents.row(other) is none }

  var ids = List<Text>()
  spec before = db
  for (given_name, surname, unit) in people {
    invariant residents.only_adds_newcomers(before, db)

    address = if ids.is_empty() { db.accounts.get(tx.user_id)?.email } else { none }
    id = tx.new_id()
    residents.insert(edit db, id, Resident { given_name, surname, unit, email: address })
    ids.push(id)
  }

  ids
}
