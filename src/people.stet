// What the farm's staff do to other people's accounts. Each can change those of a lower rank, and
// keepers can also demote or disable each other. Nobody can change their own, so a keeper is always
// left. Only a keeper lets a disabled account back in.
//
// Nothing here sets a password or an address, since whoever can do that can sign in as anyone, and
// read what's private to them. People choose their own passwords, by a link that's mailed to them.
import fields
import server/backend { After, Staff, Tx }
import server/members
import server/password_reset
import ./access
import ./account
import ./account { UserName }
import ./account_mail
import ./roles
import ./roles { Role }
import ./state { database, State }

// If the role went to whoever joined first, a stranger could take over a new server. If no keeper
// can sign in, a new ADMIN_EMAIL adds another, who can then disable the old ones.
pub fn add_first_keeper() {
  members.add_admin_from_env_with(
    "ADMIN_EMAIL",
    "ADMIN_PASSWORD",
    database,
    Role.keeper.rank(),
    (draft, keeper) => { draft.state.names.insert(keeper.id, "Keeper") },
  )
}

pub data Person {
  key id: Text,
  name: Text,
  email: Text,
  role: Role,
  is_invited: Bool,
  is_disabled: Bool,
  may_change: Bool,
}

pub Person is fields.Fields

export query list(staff: Staff) -> List<Person> {
  may_readmit = access.allowed(staff.role).has(:readmit)
  database.members().list().items.map(member => Person {
    id: member.id,
    name: account.name_of(database.state(), member.id),
    email: member.name,
    role: roles.with_rank(member.role),
    is_invited: member.invited,
    is_disabled: member.disabled,
    may_change: has_charge_of(staff, member) and (may_readmit or not member.disabled),
  })
}

fn has_charge_of(staff: Staff, member: members.Member) -> Bool {
  member.role < staff.role
    or (member.role == staff.role and staff.role >= Role.keeper.rank() and member.id != staff.id)
}

// Adds a member, and mails them a link. Until they've used it, inviting them again sends a new one.
// Checking the mail settings needs a port, which a transaction can't use. So this returns `After`,
// and Invitation's `save` is the transaction.
export mutation invite(_: Staff, name: UserName, email: Text, role: Role) -> After<Invitation, ()> {
  account_mail.check_can_send()
  After(Invitation { name, email, role })
}

pub data Invitation { name: UserName, email: Text, role: Role }

Invitation is backend.Change {
  fn save(self, staff: Staff, edit db: State, edit tx: Tx) {
    if @role is not :dealer { access.permit(staff.role, :give_roles) }
    member = password_reset.invite(edit tx, @email, members.as_staff(staff), database)
    members.set_role(edit tx, member.id, @role.rank(), members.as_staff(staff), database)
    db.names.put(member.id, @name)
  }
}

// Removes someone who hasn't accepted, which ends their link and frees their address.
export mutation withdraw(staff: Staff, edit db: State, edit tx: Tx, id: Text) {
  claim if succeeds and (old tx).members.get(id)?.disabled == true {
    staff.role >= Role.keeper.rank()
  }

  // Once the address is free, a new invitation would let them in.
  if tx.members.get(id)?.disabled == true { access.permit(staff.role, :readmit) }
  members.withdraw_invitation(edit tx, id, members.as_staff(staff), database)
  db.names.remove(id)
}

// Returns the invitations that this withdraws.
export mutation set_role(
  staff: Staff,
  edit db: State,
  edit tx: Tx,
  id: Text,
  role: Role,
) -> List<Invitation> {
  access.permit(staff.role, :give_roles)
  removes_keeper = role is not :keeper and tx.members.get(id) is some(it) and is_joined_keeper(it)
  members.set_role(edit tx, id, role.rank(), members.as_staff(staff), database)
  if removes_keeper { withdraw_staff_invitations(staff, edit db, edit tx) } else { [] }
}

// For someone who has left. They're signed out and can't sign in, and their rows stay. Returns the
// invitations that this withdraws.
export mutation set_disabled(
  staff: Staff,
  edit db: State,
  edit tx: Tx,
  id: Text,
  is_disabled: Bool,
) -> List<Invitation> {
  claim before members.enable(_, _, _, _) { staff.role >= Role.keeper.rank() }

  if not is_disabled {
    access.permit(staff.role, :readmit)
    members.enable(edit tx, id, members.as_staff(staff), database)
    return []
  }

  removes_keeper = tx.members.get(id) is some(it) and is_joined_keeper(it) and not it.disabled
  members.disable(edit tx, id, members.as_staff(staff), database)
  if removes_keeper { withdraw_staff_invitations(staff, edit db, edit tx) } else { [] }
}

fn is_joined_keeper(member: members.Member) -> Bool {
  member.role >= Role.keeper.rank() and not member.invited
}

// A keeper who has been removed could come back by an invitation, whoever first sent it. One that's
// disabled stays, since only a keeper can enable it.
fn withdraw_staff_invitations(staff: Staff, edit db: State, edit tx: Tx) -> List<Invitation> {
  waiting = tx.members.list().items.filter(it => {
    it.invited and not it.disabled and it.role >= Role.hand.rank()
  })

  var withdrawn = List<Invitation>()
  for member in waiting {
    name = db.names.get(member.id) else panic("everyone is invited by name")
    withdrawn.push(Invitation { name, email: member.name, role: roles.with_rank(member.role) })
    withdraw(staff, edit db, edit tx, member.id)
  }

  withdrawn
}
