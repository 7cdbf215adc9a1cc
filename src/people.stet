// What kiln masters do to other people's accounts. They can demote or disable each other, but
// nobody can change their own account, so a master is always left.
//
// Nothing here sets a password or an address, since whoever can do that can sign in as anyone, and
// read what's private to them. People choose their own passwords, by a link that's mailed to them.
import calls
import server/backend { After, Staff, Tx }
import server/members
import server/members { Member }
import server/password_reset
import ./account
import ./account { UserName }
import ./account_mail
import ./roles
import ./roles { Role }
import ./state { database, State }

// If the role went to whoever joined first, a stranger could take over a new server. If no master
// can sign in, a new ADMIN_EMAIL adds another, who can then disable the old ones.
pub fn add_first_master() {
  members.add_admin_from_env_with(
    "ADMIN_EMAIL",
    "ADMIN_PASSWORD",
    database,
    Role.master.rank(),
    (draft, master) => { draft.state.names.insert(master.id, "Kiln master") },
  )
}

pub data Person {
  key id: Text,
  name: Text,
  email: Text,
  role: Role,
  is_invited: Bool,
  is_disabled: Bool,
  may_change: Bool,
}

export query list(staff: Staff) -> List<Person> {
  database.members().list().items.map(member => Person {
    id: member.id,
    name: account.name_of(database.state(), member.id),
    email: member.name,
    role: roles.with_rank(member.role),
    is_invited: member.invited,
    is_disabled: member.disabled,
    may_change: member.id != staff.id,
  })
}

// Adds a member, and mails them a link. Until they've used it, inviting them again sends a new one.
// Checking the mail settings needs a port, which a transaction can't use. So this returns `After`,
// and Invitation's `save` is the transaction.
export mutation invite(_: Staff, name: UserName, email: Text, role: Role) -> After<Invitation, ()> {
  account_mail.check_can_send()
  After(Invitation { name, email, role })
}

data Invitation { name: UserName, email: Text, role: Role }

Invitation is backend.Change {
  fn save(self, staff: Staff, edit db: State, edit tx: Tx) {
    member = password_reset.invite(edit tx, @email, members.as_staff(staff), database)
    members.set_role(edit tx, member.id, @role.rank(), members.as_staff(staff), database)
    db.names.put(member.id, @name)
  }
}

// Removes someone who hasn't accepted, which ends their link and frees their address.
export mutation withdraw(staff: Staff, edit db: State, edit tx: Tx, id: Text) {
  members.withdraw_invitation(edit tx, id, members.as_staff(staff), database)
  db.names.remove(id)
  db.crew_of.remove(id)
  db.wake_ups.remove(id)
}

// From a screen that's out of date, this mustn't demote someone who has since been made a master.
export mutation let_in(staff: Staff, edit _db: State, edit tx: Tx, id: Text) {
  member = tx.members.get(id) else fail calls.not_found("That account has been removed.")
  if roles.with_rank(member.role) is not :newcomer { return }
  members.set_role(edit tx, id, Role.stoker.rank(), members.as_staff(staff), database)
}

// Someone whose invitation was as a master, and is now as a stoker.
pub data Invitee { name: Text, email: Text }

export mutation set_role(
  staff: Staff,
  edit db: State,
  edit tx: Tx,
  id: Text,
  role: Role,
) -> List<Invitee> {
  before = tx.members.get(id)
  members.set_role(edit tx, id, role.rank(), members.as_staff(staff), database)
  if is_ousted(before, tx.members.get(id)) {
    demote_invited_masters(staff, db, edit tx)
  } else {
    []
  }
}

// For someone who has left. They're signed out and can't sign in, and their rows stay.
export mutation set_disabled(
  staff: Staff,
  edit db: State,
  edit tx: Tx,
  id: Text,
  is_disabled: Bool,
) -> List<Invitee> {
  if not is_disabled {
    members.enable(edit tx, id, members.as_staff(staff), database)
    return []
  }

  before = tx.members.get(id)
  members.disable(edit tx, id, members.as_staff(staff), database)
  if is_ousted(before, tx.members.get(id)) {
    demote_invited_masters(staff, db, edit tx)
  } else {
    []
  }
}

// A master who has joined is ousted by a change that takes away their role or their sign-in. One
// who is already disabled has only their role to lose, so disabling them again doesn't count.
fn is_ousted(before: Member?, after: Member?) -> Bool {
  (some(was), some(now)) = (before, after) else return false
  if was.invited or not is_master(was) { return false }
  not is_master(now) or (now.disabled and not was.disabled)
}

fn is_master(member: Member) -> Bool { roles.with_rank(member.role) is :master }

// A master who is removed may hold the link to any of these, and could come back by it.
fn demote_invited_masters(staff: Staff, db: State, edit tx: Tx) -> List<Invitee> {
  invited = tx.members.list().items.filter(it => it.invited and is_master(it))
  for member in invited {
    members.set_role(edit tx, member.id, Role.stoker.rank(), members.as_staff(staff), database)
  }

  invited.map(member => Invitee { name: account.name_of(db, member.id), email: member.name })
}
