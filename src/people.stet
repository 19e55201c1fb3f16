// What managers do to other people's accounts. They can demote or disable each other, but nobody
// can change their own, so a manager is always left.
//
// Nothing here sets a password or an address, since whoever can do that can sign in as anyone, and
// read what's private to them. People choose their own passwords, by a link that's mailed to them.
import calls
import fields
import server/backend { After, Staff, Tx }
import server/members
import server/password_reset
import ./account
import ./account { UserName }
import ./account_mail
import ./names
import ./presence
import ./roles { Role }
import ./state { database, State }

// If the role went to whoever joined first, a stranger could take over a new server. If no manager
// can sign in, a new ADMIN_EMAIL adds another, who can then disable the old ones.
pub fn add_first_manager() {
  members.add_admin_from_env_with(
    "ADMIN_EMAIL",
    "ADMIN_PASSWORD",
    database,
    Role.manager.rank(),
    (draft, manager) => { draft.state.names.insert(manager.id, "Manager") },
  )
}

pub data Person {
  key id: Text,
  name: Text,
  email: Text,
  role: Role,
  is_invited: Bool,
  is_disabled: Bool,
  is_me: Bool,
}

pub Person is fields.Fields

// Someone who has been let in is disabled if they have to go, and never sent back to wait.
pub type GivenRole = Role where it is not :waiting, "Choose member or manager."

export query list(staff: Staff) -> List<Person> {
  database.members().list().items.map(member => Person {
    id: member.id,
    name: account.name_of(database.state(), member.id),
    email: member.name,
    role: roles.with_rank(member.role),
    is_invited: member.invited,
    is_disabled: member.disabled,
    is_me: member.id == staff.id,
  })
}

// Adds a member, and mails them a link. Until they've used it, inviting them again sends a new one.
// Checking the mail settings needs a port, which a transaction can't use. So this returns `After`,
// and Invitation's `save` is the transaction.
export mutation invite(
  _: Staff,
  name: UserName,
  email: Text,
  role: GivenRole,
) -> After<Invitation, ()> {
  account_mail.check_can_send()
  After(Invitation { name, email, role })
}

data Invitation { name: UserName, email: Text, role: Role }

Invitation is backend.Change {
  fn save(self, staff: Staff, edit db: State, edit tx: Tx) {
    member = password_reset.invite(edit tx, @email, members.as_staff(staff), database)
    names.check_for_member(db, tx, member.id, @name)
    db.names.put(member.id, @name)
    give_role(staff, db, edit tx, member.id, @role)
  }
}

// Giving a role to someone who is waiting lets them in, whichever button does it.
pub fn give_role(staff: Staff, db: State, edit tx: Tx, id: Str, role: Role) {
  names.check_for_letting_in(db, tx, id)
  members.set_role(edit tx, id, role.rank(), members.as_staff(staff), database)
}

// Removes someone who hasn't accepted, which ends their link and frees their address.
export mutation withdraw(staff: Staff, edit db: State, edit tx: Tx, id: Text) {
  members.withdraw_invitation(edit tx, id, members.as_staff(staff), database)
  db.names.remove(id)
}

// This leaves alone someone who is in already, so a screen that's out of date can't demote them.
export mutation let_in(staff: Staff, edit db: State, edit tx: Tx, id: Text) {
  newcomer = tx.members.get(id) else fail calls.not_found("That account no longer exists.")
  if roles.is_member(newcomer.role) { return }
  if newcomer.disabled { fail calls.invalid("They've just been turned away.") }
  give_role(staff, db, edit tx, id, :member)
}

export mutation turn_away(staff: Staff, edit _db: State, edit tx: Tx, id: Text) {
  newcomer = tx.members.get(id) else fail calls.not_found("That account no longer exists.")
  if roles.is_member(newcomer.role) { fail calls.invalid("They've just been let in.") }
  members.disable(edit tx, id, members.as_staff(staff), database)
}

export mutation set_role(staff: Staff, edit db: State, edit tx: Tx, id: Text, role: GivenRole) {
  give_role(staff, db, edit tx, id, role)
}

// For someone who has left. They come off the board, are signed out and can't sign in.
export mutation set_disabled(
  staff: Staff,
  edit db: State,
  edit tx: Tx,
  id: Text,
  is_disabled: Bool,
) {
  if id == tx.user_id { fail calls.forbidden("You can't disable your own account.") }
  if is_disabled {
    members.disable(edit tx, id, members.as_staff(staff), database)
    presence.check_out_by_manager(edit db, edit tx, id)
  } else {
    members.enable(edit tx, id, members.as_staff(staff), database)
  }
}
