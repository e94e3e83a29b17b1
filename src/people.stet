// The company's accounts. Choreographers invite dancers, and directors give roles and disable
// people. Nobody can change their own account, so a director is always left.
//
// Nothing here sets a password or an address, since whoever can do that can sign in as anyone, and
// read what's private to them. People choose their own passwords, by a link that's mailed to them.
import fields
import server/backend { After, Staff, Tx }
import server/members
import server/password_reset
import ../share/times { WallTime }
import ./access
import ./account { UserName }
import ./account_mail
import ./proofs { only_calls_off }
import ./roles
import ./roles { Role }
import ./state { database, State }

// If the role went to whoever joined first, a stranger could take over a new server. If no director
// can sign in, a new ADMIN_EMAIL adds another, who can then disable the old ones.
pub fn add_first_director() {
  members.add_admin_from_env_with(
    "ADMIN_EMAIL",
    "ADMIN_PASSWORD",
    database,
    Role.director.rank(),
    (draft, admin) => { draft.state.names.insert(admin.id, "Director") },
  )
}

pub data Person {
  key id: Text,
  name: Text,
  email: Text,
  role: Role,
  is_invited: Bool,
  is_disabled: Bool,
  may_change: Bool,
}

pub Person is fields.Fields

export query list(staff: Staff) -> List<Person> {
  database.members().list().items.map(member => Person {
    id: member.id,
    name: database.state().name_of(member.id),
    email: member.name,
    role: roles.with_rank(member.role),
    is_invited: member.invited,
    is_disabled: member.disabled,
    may_change: access.is_director(staff.role) and member.id != staff.id,
  })
}

// Adds a member, and mails them a link. Until they've used it, inviting them again sends a new one.
// Checking the mail settings needs a port, which a transaction can't use. So this returns `After`,
// and Invitation's `save` is the transaction.
export mutation invite(_: Staff, name: UserName, email: Text, role: Role) -> After<Invitation, ()> {
  account_mail.check_can_send()
  After(Invitation { name, email, role })
}

data Invitation { name: UserName, email: Text, role: Role }

Invitation is backend.Change {
  fn save(self, staff: Staff, edit db: State, edit tx: Tx) {
    if @role is not :dancer { access.check_director(staff) }
    member = password_reset.invite(edit tx, @email, members.as_staff(staff), database)
    members.set_role(edit tx, member.id, @role.rank(), members.as_staff(staff), database)
    db.names.put(member.id, @name)
  }
}

// Removes someone who hasn't accepted, which ends their link and frees their address.
export mutation withdraw(staff: Staff, edit db: State, edit tx: Tx, id: Text) {
  access.check_director(staff)
  members.withdraw_invitation(edit tx, id, members.as_staff(staff), database)
  db.leavers.put(id, tx.now)  // Their name stays, since they may have been cast already.
}

export mutation set_role(staff: Staff, edit _db: State, edit tx: Tx, id: Text, role: Role) {
  access.check_director(staff)
  members.set_role(edit tx, id, role.rank(), members.as_staff(staff), database)
}

// For someone who has left. They're signed out and can't sign in or be called, and their rows stay.
export mutation set_disabled(
  staff: Staff,
  edit db: State,
  edit tx: Tx,
  id: Text,
  is_disabled: Bool,
) {
  access.check_director(staff)
  if is_disabled {
    members.disable(edit tx, id, members.as_staff(staff), database)
    db.leavers.put(id, tx.now)
    cancel_rehearsals_led_by(edit db, id, db.wall_time(tx.now))
  } else {
    members.enable(edit tx, id, members.as_staff(staff), database)
    db.leavers.remove(id)
  }
}

// Nobody else could cancel these, so they would keep their dancers from other rehearsals.
fn cancel_rehearsals_led_by(edit db: State, leader_id: Str, now: WallTime) {
  for id in db.rehearsals.all().keys() {
    invariant only_calls_off(old db, db)

    var rehearsal = db.rehearsals.get(id) else continue
    if rehearsal.leader_id != leader_id or not rehearsal.is_upcoming(now) { continue }
    rehearsal.outcome = :canceled
    db.rehearsals.put(id, rehearsal)
  }
}
