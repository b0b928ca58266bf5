// Who may see and do what. Exports get residents and parcels from these functions, and don't test
// the user themselves. Only the server can make a `Staff`, so a function that takes one is only for
// the desk.
import calls
import server/backend { Staff, User }
import ./rows { Resident }
import ./state { State }

// ## The desk

pub fn resident(db: State, _: Staff, id: Str) -> Resident {
  db.residents.get(id) else fail calls.not_found("That resident isn't in the directory.")
}

pub fn residents(db: State, _: Staff) -> List<(Text, Resident)> { db.residents.all().to_list() }
