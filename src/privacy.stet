// Proves that what's hidden from someone makes no difference to what they're sent. Nothing calls
// this code.
import server/backend { Now, User }
import server/private_rows { Private }
import ./account
import ./my_parcels
import ./rows { Label }
import ./state { State }

type Outcome<T, E> = replied(T) | refused(E)

fn outcome<T, E>(query: fn() -> T fails E) -> Outcome<T, E> {
  :replied(query() catch refusal { return :refused(refusal) })
}

// This asks each query that doesn't take `Staff`, so add any new one here.
fn look_the_same(user: User, now: Now, one: State, other: State) -> ProofOnly<Bool> fails nothing {
  (me, other_me) = (outcome(() => account.me(user, one)), outcome(() => account.me(user, other)))
  (parcels, other_parcels) = (
    outcome(() => my_parcels.overview(user, one, now)),
    outcome(() => my_parcels.overview(user, other, now)),
  )
  (names, other_names) = (
    outcome(() => my_parcels.neighbors(user, one)),
    outcome(() => my_parcels.neighbors(user, other)),
  )
  proof_only(
    identical(me, other_me) and identical(parcels, other_parcels) and identical(names, other_names)
  )
}

// Only its owner can tell what's on a label. The user may be the neighbor who is named for it.
pub fn label_is_hidden(
  user: User,
  now: Now,
  db: State,
  parcel_id: Str,
  other_label: Label,
) -> ProofOnly<Bool> fails nothing {
  claim result

  stored = db.labels.get(parcel_id) else return proof_only(true)
  if db.resident_id_of(user.id) == stored.owner { return proof_only(true) }

  var relabeled = copy db

  // allow(lost-edit): The copy is only compared with the original.
  relabeled.labels.put(parcel_id, Private(stored.owner, other_label))
  look_the_same(user, now, db, relabeled)
}

// Someone who isn't a current resident can't tell the building from an empty one.
pub fn building_is_hidden(user: User, now: Now, db: State) -> ProofOnly<Bool> fails nothing {
  claim result

  if db.resident_id_of(user.id) is not none { return proof_only(true) }

  look_the_same(user, now, db, State { accounts: copy db.accounts })
}
