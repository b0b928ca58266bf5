// What the server saves, and the rules that it follows. Rows are held in memory, and each change is
// synced to a log on disk before the reply is sent.
import server/members
import server/saved_state
import server/store
import ./roles { Role }
import ./rows { Account, AccountIndexes, Cubby, CubbyIndexes, Resident, ResidentIndexes }

pub type State {
  pub accounts: store.Table<Text, Account, store.InMemory, AccountIndexes> = store.Table(),
  pub residents: store.Table<Text, Resident, store.InMemory, ResidentIndexes> = store.Table(),
  pub cubbies: store.Table<Text, Cubby, store.InMemory, CubbyIndexes> = store.Table(),
}

pub State is store.Tables

// Returns the id of the resident whose account this is. That's the one who has its email address.
pub fn State.resident_id_of(self, user_id: Str) -> Text? {
  address = try @accounts.get(user_id)?.email
  (try @residents.find(it => it.email, "{address}")).0
}

pub const database = saved_state.Database<State>.new()

// Users sign in with an email address that they've shown is theirs. Their session is in a cookie.
pub const store_options: saved_state.Options = saved_state.Options {
  members: members.Options {
    token_transport: :cookie,
    names: :confirmed_emails,
    // So that an admin who leaves can be removed by another. Any admin can then demote or disable
    // the rest, so say that in your README.
    top_role: Role.admin.rank(),
  },
}

pub State is saved_state.Stored {
  keeps_members = true
  keeps_jobs = true
  staff_role = Role.staff.rank()  // The lowest rank for an export that takes `Staff`.

  // This runs after every change, whichever mutation, job or sign-up made it. If a rule is broken,
  // nothing is saved. To add a rule, copy one of these, and test it in state.tests.
  fn rules(before: State, after: State, edit tx: saved_state.Tx) {
    // A new table won't compile until it's listed here. Give it a rule, or write `name: _`.
    State { accounts, residents, cubbies } = after
    is_desk = tx.role >= Role.staff.rank()

    only_own_account = accounts.all_changes(before.accounts, (id, _, _) => id == tx.user_id)
    tx.guard_rule("only the desk can change someone else's account", is_desk or only_own_account)

    same_building = cubbies.all_changes(before.cubbies, (_, _, _) => false)
      and residents.all_changes(before.residents, (_, _, _) => false)
    tx.guard_rule("only the desk keeps the cubbies and the directory", is_desk or same_building)
  }
}
