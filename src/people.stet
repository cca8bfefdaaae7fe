// What the chief does to other people's accounts. Chiefs can demote or disable each other, but
// nobody can change their own account, so a chief is always left.
//
// Nothing here sets a password or an address, since whoever can do that can sign in as anyone, and
// read what's private to them. People choose their own passwords, by a link that's mailed to them.
import calls { Edit }
import fields
import server/backend { After, Staff, Tx }
import server/members
import server/password_reset
import server/rules
import ./account { UserName }
import ./account_mail
import ./names
import ./roles
import ./roles { Role }
import ./state { database, State }

// If the role went to whoever joined first, a stranger could take over a new server. If no chief
// can sign in, a new ADMIN_EMAIL adds another, who can then disable the old ones.
pub fn add_first_chief() {
  members.add_admin_from_env_with(
    "ADMIN_EMAIL",
    "ADMIN_PASSWORD",
    database,
    Role.chief.rank(),
    (draft, chief) => {
      name = names.for_new_chief(draft.state, chief.id)
      draft.state.names.insert(chief.id, name)
    },
  )
}

// The ids of those who have accepted their invitation, and aren't disabled.
pub fn active_mechanics(accounts: members.Members) -> List<Text> {
  accounts.list().items
    .filter(member => roles.is_mechanic(member.role) and not member.invited and not member.disabled)
    .map(member => member.id)
}

// An earlier release may have saved the data, without `State.mechanics`. A full disk mustn't keep
// the desk from being shown, and the next change that's saved copies them too.
pub fn refresh_mechanics() {
  database.change(
    rules.no_caller(),
    (db, tx) => db.mechanics = active_mechanics(tx.members),
  ) catch e {
    Log.line("couldn't refresh the list of mechanics: {e}")
  }
}

pub data Person {
  key id: Text,
  name: UserName,
  email: Text,
  role: Role,
  is_invited: Bool,
  is_disabled: Bool,
  may_change: Bool,
}

pub Person is fields.Fields

export query list(staff: Staff) -> List<Person> {
  database.members().list().items.map(member => Person {
    id: member.id,
    name: database.state().names.get(member.id) else "Unnamed",
    email: member.name,
    role: roles.with_rank(member.role),
    is_invited: member.invited,
    is_disabled: member.disabled,
    may_change: member.id != staff.id,
  })
}

// Adds a member, and mails them a link. Until they've used it, inviting them again sends a new one.
// Checking the mail settings needs a port, which a transaction can't use. So this returns `After`,
// and Invitation's `save` is the transaction.
export mutation invite(_: Staff, name: UserName, email: Text, role: Role) -> After<Invitation, ()> {
  account_mail.check_can_send()
  After(Invitation { name, email, role })
}

data Invitation { name: UserName, email: Text, role: Role }

Invitation is backend.Change {
  fn save(self, staff: Staff, edit db: State, edit tx: Tx) {
    member = password_reset.invite(edit tx, @email, members.as_staff(staff), database)
    members.set_role(edit tx, member.id, @role.rank(), members.as_staff(staff), database)
    names.save(edit db, edit tx, member.id, @name)
  }
}

// Removes someone who hasn't accepted, which ends their link and frees their address.
export mutation withdraw(staff: Staff, edit db: State, edit tx: Tx, id: Text) {
  members.withdraw_invitation(edit tx, id, members.as_staff(staff), database)
  db.names.remove(id)
}

// People can't rename themselves, since the log shows who did what by name.
export mutation rename(
  _: Staff,
  edit db: State,
  edit tx: Tx,
  id: Text,
  name: Edit<UserName>,
) -> UserName {
  new_name = name.over(db.names.get(id) else fail calls.not_found("There's no such person."))
  names.save(edit db, edit tx, id, new_name)
  new_name
}

export mutation set_role(staff: Staff, edit _db: State, edit tx: Tx, id: Text, role: Role) {
  members.set_role(edit tx, id, role.rank(), members.as_staff(staff), database)
}

// For someone who has left. They're signed out and can't sign in, and their rows stay.
export mutation set_disabled(
  staff: Staff,
  edit _db: State,
  edit tx: Tx,
  id: Text,
  is_disabled: Bool,
) {
  if is_disabled {
    members.disable(edit tx, id, members.as_staff(staff), database)
  } else {
    members.enable(edit tx, id, members.as_staff(staff), database)
  }
}
