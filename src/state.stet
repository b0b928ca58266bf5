// What the server saves, and the rules that it follows. Rows are held in memory, and each change is
// synced to a log on disk before the reply is sent.
import server/members
import server/private_rows { Private }
import server/saved_state { Tx }
import server/store
import ./choice_changes
import ./involvement
import ./listing_changes
import ./parcel_changes
import ./removal_mail
import ./roles { Role }
import ./rows {
  Account, AccountIndexes, Choice, ChoiceIndexes, Cubby, CubbyIndexes, Label, Parcel, ParcelIndexes,
  Resident, ResidentIndexes,
}
import ./shelving

pub type State {
  pub accounts: store.Table<Text, Account, store.InMemory, AccountIndexes> = store.Table(),
  pub residents: store.Table<Text, Resident, store.InMemory, ResidentIndexes> = store.Table(),
  pub cubbies: store.Table<Text, Cubby, store.InMemory, CubbyIndexes> = store.Table(),
  pub parcels: store.Table<Text, Parcel, store.InMemory, ParcelIndexes> = store.Table(),
  pub labels: store.Table<Text, Private<Label>> = store.Table(),  // by parcel id

  // These are by the id of the resident who chose.
  pub choices: store.Table<Text, Choice, store.InMemory, ChoiceIndexes> = store.Table(),
}

pub State is store.Tables

// For an id that's in a saved row.
pub fn State.resident(self, id: Str) -> Resident {
  @residents.get(id) else panic("residents are never removed")
}

// Returns the id of the one neighbor who may collect this waiting parcel at that moment, if any.
pub fn State.neighbor_for(self, parcel: Parcel, now: Moment) -> Text? {
  if parcel.setting() is not :follows_standing { return parcel.neighbor_id }
  choice = try @choices.get(parcel.owner_id)
  if choice.days.include(now) { choice.neighbor_id } else { none }
}

// Returns the id of the resident whose account this is. That's the one who has its email address.
pub fn State.resident_id_of(self, user_id: Str) -> Text? {
  // The rules and the exports both call this, so only these claims would notice a mistake in it.
  claim if result is some(id) {
    @residents.row(id) is some(resident)
      and not resident.has_moved_out
      and resident.email is some(listed)
      and @accounts.row(user_id)?.email is some(own)
      and "{listed}" == "{own}"
  }

  claim if result is none and @accounts.row(user_id)?.email is some(own) {
    every id: Text {
      if @residents.row(id) is some(resident) and resident.email is some(listed) {
        resident.has_moved_out or "{listed}" != "{own}"
      }
    }
  }

  address = try @accounts.get(user_id)?.email
  (try @residents.find(it => it.email, "{address}")).0
}

pub const database = saved_state.Database<State>.new()

// Users sign in with an email address that they've shown is theirs. Their session is in a cookie.
pub const store_options: saved_state.Options = saved_state.Options {
  members: members.Options {
    token_transport: :cookie,
    names: :confirmed_emails,
    // So that an admin who leaves can be removed by another.
    top_role: Role.admin.rank(),
  },
}

pub State is saved_state.Stored {
  keeps_members = true
  keeps_jobs = true
  staff_role = Role.staff.rank()  // The lowest rank for an export that takes `Staff`.

  // These run after every change, and one that breaks a rule isn't saved. Those that say
  // `keeps_rule` are also proved for every mutation, including any that's added later. The log
  // names the first that's broken.
  fn rules(before: State, after: State, edit tx: Tx) {
    // A new table won't compile until it's listed here, so that nobody forgets its rules.
    State { accounts: _, residents, cubbies, parcels: _, labels: _, choices: _ } = after

    // Keep one proved rule here. Without a `proved require` of its own, this function would have to
    // prove the groups' rules for any two states, and couldn't leave them to each mutation.
    same_building = cubbies.all_changes(before.cubbies, (_, _, _) => false)
      and residents.all_changes(before.residents, (_, _, _) => false)
    kept_building = tx.keeps_rule(
      "only the desk keeps the cubbies and the directory",
      is_desk(tx) or same_building,
    )
    proved require kept_building

    acting_resident = before.resident_id_of(tx.user_id)
    account_rules(before, after, edit tx)
    listing_rules(before, after, edit tx)
    parcel_record_rules(before, after, edit tx)
    parcel_permission_rules(before, after, edit tx, acting_resident)
    standing_choice_rules(before, after, edit tx, acting_resident)
  }

  // These are proved too, and a new release tests them on the rows that it starts with.
  fn invariants(before: State, after: State, edit checks: saved_state.Checks) {
    State { residents, cubbies, parcels, choices, .. } = after

    all_listed = parcels.all_new_values(before.parcels, it => it.owner_id, id => residents.has(id))
      and residents.all_changes(before.residents, (_, _, now) => now is not none)
    kept_listed = checks.keeps_rule("a parcel's owner is in the directory, and stays", all_listed)
    proved require kept_listed

    // A parcel can be logged for someone who has gone, or they can go while it's waiting.
    for_current_residents = parcels.all_new_values(
      before.parcels,
      parcel => (parcel.is_waiting(), parcel.owner_id),
      ((is_waiting, id)) => not is_waiting or residents.get(id)?.has_moved_out == false,
    )
    nothing_left_behind = residents.all_changes(before.residents, (id, was, now) => {
      was?.has_moved_out == true
        or now?.has_moved_out != true
        or involvement.can_collect_nothing(after, id)
    })

    kept_current = checks.keeps_rule(
      "nothing waits for someone who has moved out",
      for_current_residents and nothing_left_behind,
    )
    proved require kept_current

    real_neighbors = parcels.all_new_values(
      before.parcels,
      parcel => (parcel.is_waiting(), parcel.owner_id, parcel.neighbor_id),
      ((is_waiting, owner_id, neighbor_id)) => {
        not is_waiting
          or neighbor_id is not some(id)
          or (id != owner_id and residents.get(id)?.has_moved_out == false)
      },
    )

    kept_neighbors =
      checks.keeps_rule("a named neighbor is another current resident", real_neighbors)
    proved require kept_neighbors

    // A choice can be saved with someone who has gone, or either of them can go while it stands.
    between_residents = choices.all_changes(before.choices, (id, was, now) => {
      now is not some(choice)
        or was?.neighbor_id == choice.neighbor_id
        or (choice.neighbor_id != id
          and residents.get(id)?.has_moved_out == false
          and residents.get(choice.neighbor_id)?.has_moved_out == false)
    })

    none_left_standing = residents.all_changes(before.residents, (id, was, now) => {
      was?.has_moved_out == true
        or now?.has_moved_out != true
        or involvement.is_in_no_choice(after, id)
    })

    kept_standing = checks.keeps_rule(
      "a standing choice is between two current residents",
      between_residents and none_left_standing,
    )
    proved require kept_standing

    // A cubby can be overfilled by a parcel that's put in it, or by being shrunk or removed.
    placed_with_room = parcels.all_new_values(
      before.parcels,
      parcel => parcel.occupied_cubby(),
      cubby => cubby is not some(id) or shelving.room_in(after, id) >= 0,
    )
    still_fit = cubbies.all_changes(before.cubbies, (id, was, _) => {
      was is none or shelving.room_in(after, id) >= 0
    })

    kept_room =
      checks.keeps_rule("no cubby has more parcels than it holds", placed_with_room and still_fit)
    proved require kept_room

    // Namesakes can meet because a parcel is put in a cubby, or because a resident is renamed.
    placed_apart = parcels.all_new_values(
      before.parcels,
      parcel => (parcel.occupied_cubby(), parcel.owner_id),
      ((cubby, owner)) => cubby is not some(id) or not shelving.has_namesake(after, id, owner),
    )
    still_apart = residents.all_changes(before.residents, (id, was, now) => {
      was is none
        or was?.surname == now?.surname
        or shelving.cubby_shared_with_namesake(after, id) is none
    })

    kept_apart = checks.keeps_rule("namesakes never share a cubby", placed_apart and still_apart)
    proved require kept_apart
  }
}

fn is_desk(tx: Tx) -> Bool { tx.role >= Role.staff.rank() }

fn account_rules(before: State, after: State, edit tx: Tx) {
  State { accounts, .. } = after

  only_own_account = accounts.all_changes(before.accounts, (id, _, _) => id == tx.user_id)
  tx.guard_rule("only the desk can change someone else's account", is_desk(tx) or only_own_account)

  // The address is what makes an account a resident's.
  same_addresses = accounts.all_changes(before.accounts, (_, was, now) => {
    was is none or now is none or was?.email == now?.email
  })

  tx.guard_rule("an account's address never changes", same_addresses)
}

fn listing_rules(before: State, after: State, edit tx: Tx) {
  State { residents, choices, .. } = after

  same_people = residents.all_changes(before.residents, (_, was, now) => {
    listing_changes.is_same_person(was, now)
  })

  kept_people = tx.keeps_rule("a listing is never edited into someone else", same_people)
  proved require kept_people

  no_new_pairs = residents.all_changes(before.residents, (id, was, now) => {
    listing_changes.makes_no_new_pair(after, id, was, now)
  })

  kept_single = tx.keeps_rule("nobody comes to be listed twice", no_new_pairs)
  proved require kept_single

  none_left_named = residents.all_changes(before.residents, (id, was, now) => {
    was is none
      or was?.email == now?.email
      or (involvement.has_named_nobody(after, id) and not choices.has(id))
  })

  kept_address =
    tx.keeps_rule("a resident's new address withdraws their neighbors", none_left_named)
  proved require kept_address

  all_told = residents.all_changes(before.residents, (_, was, now) => {
    was?.email is not some(address) or now?.email == address or removal_mail.is_queued(tx, address)
  })

  tx.guard_rule("an address that comes off a listing is mailed", all_told)
}

// These say what may become of a parcel and its label, whoever makes the change.
fn parcel_record_rules(before: State, after: State, edit tx: Tx) {
  State { parcels, labels, .. } = after

  were_waiting = parcels.all_old_rows(before.parcels, parcel => parcel.departure is none)
  kept_once = tx.keeps_rule("a parcel that has left never changes", were_waiting)
  proved require kept_once

  same_owners =
    parcels.all_changes(before.parcels, (_, was, now) => parcel_changes.keeps_owner(was, now))
  kept_owners = tx.keeps_rule("a parcel never changes owner, and is never erased", same_owners)
  proved require kept_owners

  corrected_whole = parcels.all_changes(before.parcels, (_, was, now) => {
    parcel_changes.is_corrected_whole(was, now, before, after)
  })

  kept_whole = tx.keeps_rule("a corrected parcel goes on waiting where it was", corrected_whole)
  proved require kept_whole

  in_right_hands = parcels.all_changes(before.parcels, (_, was, now) => {
    parcel_changes.is_in_right_hands(was, now, before, tx.now)
  })

  kept_hands = tx.keeps_rule(
    "a parcel goes only to its owner, or to its named or standing neighbor",
    in_right_hands,
  )
  proved require kept_hands

  labels_match = labels.all_changes(before.labels, (id, was, now) => {
    was is none and now?.owner == parcels.get(id)?.owner_id
  })

  tx.guard_rule("a label belongs to its parcel's owner, and never changes", labels_match)
}

// These say who may make each change to a parcel.
fn parcel_permission_rules(before: State, after: State, edit tx: Tx, acting_resident: Text?) {
  State { parcels, .. } = after

  named_by_owner = parcels.all_changes(before.parcels, (_, was, now) => {
    parcel_changes.is_named_by_owner(was, now, acting_resident)
  })

  kept_naming = tx.keeps_rule("only a parcel's owner can name a neighbor", named_by_owner)
  proved require kept_naming

  only_own_setting = parcels.all_changes(before.parcels, (_, was, now) => {
    parcel_changes.only_changes_own_setting(was, now, acting_resident)
  })

  kept_desk = tx.keeps_rule(
    "only the desk logs, moves, corrects and releases parcels",
    is_desk(tx) or only_own_setting,
  )
  proved require kept_desk

  switched_by_owner = parcels.all_changes(before.parcels, (_, was, now) => {
    parcel_changes.is_switched_by_owner(was, now, acting_resident)
  })

  kept_switching =
    tx.keeps_rule("only its owner switches a parcel to or from following", switched_by_owner)
  proved require kept_switching

  withdrawn_with_cause = parcels.all_changes(before.parcels, (_, was, now) => {
    parcel_changes.is_withdrawn_with_cause(was, now, acting_resident, before, after, tx.members)
  })

  kept_withdrawal = tx.keeps_rule(
    "only the owner, a new address, a disabled account or a move out withdraws a neighbor",
    withdrawn_with_cause,
  )
  proved require kept_withdrawal
}

fn standing_choice_rules(before: State, after: State, edit tx: Tx, acting_resident: Text?) {
  State { choices, .. } = after

  chosen_by_owner = choices.all_changes(before.choices, (id, was, now) => {
    choice_changes.is_made_by_owner(id, was, now, acting_resident, tx)
  })

  kept_choosing = tx.keeps_rule("nobody chooses a standing neighbor for another", chosen_by_owner)
  proved require kept_choosing

  ended_with_cause = choices.all_changes(before.choices, (id, was, now) => {
    choice_changes.is_ended_with_cause(id, was, now, acting_resident, before, after, tx.members)
  })

  kept_ending = tx.keeps_rule(
    "only the owner, a new address, a disabled account or a move out ends a standing choice",
    ended_with_cause,
  )
  proved require kept_ending
}
