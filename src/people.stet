// What a chief does to other people's accounts. Chiefs can demote or disable each other. Nobody can
// change her own, so a chief is always left.
//
// Nothing here sets a password or an address, since whoever can do that can sign in as anyone, and
// read what's private to them. People choose their own passwords, by a link that's mailed to them.
import server/backend { After, Staff, Tx }
import server/members
import server/password_reset
import server/store
import ./account
import ./account { UserName }
import ./account_mail
import ./names
import ./roles
import ./roles { Role }
import ./state { database, State }

// If the role went to whoever joined first, a stranger could take over a new server. If no chief
// can sign in, a new ADMIN_EMAIL adds another, who can then disable the old ones.
pub fn add_first_chief() {
  members.add_admin_from_env_with(
    "ADMIN_EMAIL",
    "ADMIN_PASSWORD",
    database,
    Role.chief.rank(),
    (draft, chief) => {
      draft.state.names.insert(chief.id, names.for_new_chief(draft.state))
    },
  )
}

pub data Person {
  key id: Text,
  name: Text,
  email: Text,
  role: Role,
  is_invited: Bool,
  is_disabled: Bool,
  may_change: Bool,
}

export query list(staff: Staff) -> List<Person> {
  database.members().list().items.map(member => Person {
    id: member.id,
    name: account.name_of(database.state(), member.id),
    email: member.name,
    role: roles.with_rank(member.role),
    is_invited: member.invited,
    is_disabled: member.disabled,
    may_change: member.id != staff.id,
  })
}

// Adds a member, and mails them a link. Until they've used it, inviting them again sends a new one.
// Checking the mail settings needs a port, which a transaction can't use. So this returns `After`,
// and Invitation's `save` is the transaction.
export mutation invite(_: Staff, name: UserName, email: Text, role: Role) -> After<Invitation, ()> {
  account_mail.check_can_send()
  After(Invitation { name, email, role })
}

data Invitation { name: UserName, email: Text, role: Role }

Invitation is backend.Change {
  fn save(self, staff: Staff, edit db: State, edit tx: Tx) {
    member = password_reset.invite(edit tx, @email, members.as_staff(staff), database)
    members.set_role(edit tx, member.id, @role.rank(), members.as_staff(staff), database)
    names.set(edit db, member.id, @name)
    db.inviters.put(member.id, tx.user_id)
  }
}

// Removes someone who hasn't accepted, which ends their link and frees their address and name.
export mutation withdraw(staff: Staff, edit db: State, edit tx: Tx, id: Text) {
  withdraw_one(staff, edit db.names, edit db.inviters, edit tx, id)
}

// Returns how many invitations that withdrew.
export mutation set_role(staff: Staff, edit db: State, edit tx: Tx, id: Text, role: Role) -> Int {
  members.set_role(edit tx, id, role.rank(), members.as_staff(staff), database)
  if role is :chief { return 0 }
  withdraw_sent_by(staff, edit db.names, edit db.inviters, edit tx, id)
}

// For someone who has left. They're signed out and can't sign in, and their rows stay. Returns how
// many invitations that withdrew.
export mutation set_disabled(
  staff: Staff,
  edit db: State,
  edit tx: Tx,
  id: Text,
  is_disabled: Bool,
) -> Int {
  if not is_disabled {
    members.enable(edit tx, id, members.as_staff(staff), database)
    return 0
  }

  members.disable(edit tx, id, members.as_staff(staff), database)
  withdraw_sent_by(staff, edit db.names, edit db.inviters, edit tx, id)
}

type Names = store.Table<Text, UserName>
type Inviters = store.Table<Text, Text>

// Otherwise a chief who has been removed could come back by a link that she had sent. This is given
// no votes, so it withdraws the same invitations whatever their grades are.
fn withdraw_sent_by(
  staff: Staff,
  edit all_names: Names,
  edit inviters: Inviters,
  edit tx: Tx,
  chief_id: Str,
) -> Int {
  sent = inviters.all().to_list().filter(((_, inviter_id)) => inviter_id == chief_id)
  for (id, _) in sent {
    withdraw_one(staff, edit all_names, edit inviters, edit tx, id)
  }

  sent.size
}

fn withdraw_one(
  staff: Staff,
  edit all_names: Names,
  edit inviters: Inviters,
  edit tx: Tx,
  id: Str,
) {
  members.withdraw_invitation(edit tx, id, members.as_staff(staff), database)
  all_names.remove(id)
  inviters.remove(id)
}
