// What staff and admins do to other people's accounts. Each can change those of a lower rank, and
// admins can also demote or disable each other. Nobody can change their own, so an admin is always
// left.
//
// Nothing here sets a password or an address, since whoever can do that can sign in as anyone, and
// read what's private to them. People choose their own passwords, by a link that's mailed to them.
import email { Email }
import fields
import server/backend { After, Staff, Tx }
import server/members
import server/password_reset
import ./account
import ./account { UserName }
import ./account_mail
import ./residents
import ./roles
import ./roles { Role }
import ./rows { Account, Parcel }
import ./state { database, State }

// If the role went to whoever joined first, a stranger could take over a new server. If no admin
// can sign in, a new ADMIN_EMAIL adds another, who can then disable the old ones.
pub fn add_first_admin() {
  members.add_admin_from_env_with(
    "ADMIN_EMAIL",
    "ADMIN_PASSWORD",
    database,
    Role.admin.rank(),
    (draft, admin) => {
      draft.state.accounts.insert(admin.id, Account {
        name: "Manager",
        email: Email.read(admin.name),
      })
    },
  )
}

pub data Person {
  key id: Text,
  name: Text,
  email: Text,
  role: Role,
  is_invited: Bool,
  is_disabled: Bool,
  may_change: Bool,
}

pub Person is fields.Fields

export query list(staff: Staff) -> List<Person> {
  database.members().list().items.map(member => Person {
    id: member.id,
    name: account.name_of(database.state(), member.id),
    email: member.name,
    role: roles.with_rank(member.role),
    is_invited: member.invited,
    is_disabled: member.disabled,
    may_change: member.role < staff.role
      or (member.role == staff.role and staff.role >= Role.admin.rank() and member.id != staff.id),
  })
}

// Adds a member, and mails them a link. Until they've used it, inviting them again sends a new one.
// Checking the mail settings needs a port, which a transaction can't use. So this returns `After`,
// and Invitation's `save` is the transaction.
export mutation invite(_: Staff, name: UserName, email: Text, role: Role) -> After<Invitation, ()> {
  account_mail.check_can_send()
  After(Invitation { name, email, role })
}

data Invitation { name: UserName, email: Text, role: Role }

Invitation is backend.Change {
  fn save(self, staff: Staff, edit db: State, edit tx: Tx) {
    if @role is not :member { roles.check_at_least(staff.role, :admin) }
    member = password_reset.invite(edit tx, @email, members.as_staff(staff), database)
    members.set_role(edit tx, member.id, @role.rank(), members.as_staff(staff), database)
    db.accounts.put(member.id, Account { name: @name, email: Email.read(member.name) })
  }
}

// Removes someone who hasn't accepted, which ends their link and frees their address.
export mutation withdraw(staff: Staff, edit db: State, edit tx: Tx, id: Text) {
  members.withdraw_invitation(edit tx, id, members.as_staff(staff), database)
  db.accounts.remove(id)
}

export mutation set_role(staff: Staff, edit _db: State, edit tx: Tx, id: Text, role: Role) {
  roles.check_at_least(staff.role, :admin)
  members.set_role(edit tx, id, role.rank(), members.as_staff(staff), database)
}

// For someone who has left, or whose account was stolen. They're signed out and can't sign in. A
// thief may have chosen their neighbors, so those are withdrawn.
export mutation set_disabled(
  staff: Staff,
  edit db: State,
  edit tx: Tx,
  id: Text,
  is_disabled: Bool,
) {
  // Disabling withdraws the neighbors on its resident's waiting parcels. No other parcel changes.
  claim if succeeds {
    every parcel_id: Text {
      if is_disabled
          and (old db).parcels.row(parcel_id) is some(was)
          and was.departure is none
          and was.neighbor_id is not none
          and (old db).resident_id_of(id) == was.owner_id {
        db.parcels.row(parcel_id) == Parcel { ..was, neighbor_id: none, is_owner_only: true }
      } else {
        identical(db.parcels.row(parcel_id), (old db).parcels.row(parcel_id))
      }
    }
  }

  // It also ends their choice of a standing neighbor, and nobody else's.
  claim if succeeds {
    every owner_id: Text {
      if is_disabled and (old db).resident_id_of(id) == owner_id {
        db.choices.row(owner_id) is none
      } else {
        identical(db.choices.row(owner_id), (old db).choices.row(owner_id))
      }
    }
  }

  if is_disabled {
    members.disable(edit tx, id, members.as_staff(staff), database)

    // The library doesn't claim this, and the proof that a withdrawal has a cause needs it.
    if tx.members.get(id)?.disabled != true { panic("the account has just been disabled") }
    if db.resident_id_of(id) is some(resident_id) {
      residents.withdraw_named_and_standing(edit db, resident_id)
    }
  } else {
    members.enable(edit tx, id, members.as_staff(staff), database)
  }
}
