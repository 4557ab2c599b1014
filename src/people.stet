// Who is on the team, and what a lead founder does to other people's accounts. Leads can demote or
// disable each other, but nobody can change their own account, so a lead is always left.
//
// Nothing here sets a password or an address, since whoever could do that could vouch in someone
// else's name. People choose their own passwords, by a link that's mailed to them.
import calls
import server/backend { After, Staff, Tx, User }
import server/members
import server/password_reset
import ../share/company
import ./account
import ./account_mail
import ./invitations
import ./notice { AccountAct, AccountStep }
import ./roles { Role }
import ./state { database, State, UserName }

// If the role went to whoever came first, a stranger could take over a new server. A new
// ADMIN_EMAIL adds another lead, who can then disable one who is lost or can't be trusted.
pub fn add_first_lead() {
  members.add_admin_from_env_with(
    "ADMIN_EMAIL",
    "ADMIN_PASSWORD",
    database,
    Role.lead.rank(),
    (draft, lead) => welcome_lead(edit draft.state, edit draft.tx, lead.id),
  )
}

// The first lead begins the team, so only a further one is a change to it.
fn welcome_lead(edit db: State, edit tx: Tx, id: Str) {
  if db.names.has(id) { panic("the account has just been added") }
  is_first = db.names.size() == 0
  give_placeholder_name(edit db, id)
  if is_first { return }
  added = AccountAct { id, name: db.name_of(id), step: :added_as_lead }
  db.notices.insert(tx.new_id(), notice.by_the_server(tx.now, :account(added)))
}

// An earlier lead may still have the plain one.
fn give_placeholder_name(edit db: State, id: Str) {
  var name: UserName = company.placeholder_name, number = 1
  while db.is_name_taken(id, name) {
    number += 1
    name = "{company.placeholder_name} {number}"
  }

  _ = account.set_name(edit db, id, name) catch _ { panic("it's plain text, and nobody has it") }
}

pub data Person {
  key id: Text,
  name: Text,
  email: Text?,
  role: Role,
  is_invited: Bool,
  is_disabled: Bool,
  may_change: Bool,
}

// Everyone sees who has an account, so that the lead can't quietly add someone to vouch for them.
export query list(user: User) -> List<Person> {
  is_lead = roles.is_lead(user.role)
  database.members().list().items.map(member => Person {
    id: member.id,
    name: database.state().name_of(member.id),
    email: if is_lead { copy member.name } else { none },
    role: roles.with_rank(member.role),
    is_invited: member.invited,
    is_disabled: member.disabled,
    may_change: is_lead and member.id != user.id,
  })
}

// Adds someone, and mails them a link. Until they've used it, inviting them again sends a new one.
// Checking the mail settings needs a port, which a transaction can't use. So this returns `After`,
// and Invitation's `save` is the transaction.
export mutation invite(_: Staff, name: UserName, email: Text, role: Role) -> After<Invitation, ()> {
  account_mail.check_can_send()
  After(Invitation { name, email, role })
}

data Invitation { name: UserName, email: Text, role: Role }

Invitation is backend.Change {
  fn save(self, staff: Staff, edit db: State, edit tx: Tx) {
    member = password_reset.invite(edit tx, @email, members.as_staff(staff), database)
    is_again = db.names.has(member.id)
    if is_again {
      _ = account.change_name(edit db, edit tx, member.id, @name)
      change_role(edit db, edit tx, staff, member.id, @role)
    } else {
      members.set_role(edit tx, member.id, @role.rank(), members.as_staff(staff), database)
      _ = account.set_name(edit db, member.id, @name)
    }

    db.add_account_notice(edit tx, member.id, :invited(@role))
  }
}

// Removes someone who hasn't accepted, which ends their link and frees their address.
export mutation withdraw(staff: Staff, edit db: State, edit tx: Tx, id: Text) {
  withdraw_one(edit db, edit tx, staff, id)
}

// Otherwise a lead who is disabled or demoted could come back through an address of their own.
fn withdraw_all_from(edit db: State, edit tx: Tx, staff: Staff, lead_id: Str) {
  claim has_only_withdrawn(old db, db, tx.user_id, tx.now, lead_id)

  for id in invitations.pending_from(db, tx.members, lead_id) {
    invariant has_only_withdrawn(old db, db, tx.user_id, tx.now, lead_id)

    if id == lead_id or not db.names.has(id) { panic("each is someone else, and comes once") }
    withdraw_one(edit db, edit tx, staff, id)
  }
}

fn withdraw_one(edit db: State, edit tx: Tx, staff: Staff, id: Str) {
  members.withdraw_invitation(edit tx, id, members.as_staff(staff), database)
  db.add_account_notice(edit tx, id, :withdrew)
  db.names.remove(id)
}

export mutation set_role(staff: Staff, edit db: State, edit tx: Tx, id: Text, role: Role) {
  change_role(edit db, edit tx, staff, id, role)
  if role is not :lead { withdraw_all_from(edit db, edit tx, staff, id) }
}

fn change_role(edit db: State, edit tx: Tx, staff: Staff, id: Str, role: Role) {
  claim if succeeds
      and (old tx.members).get(id) is some(member)
      and roles.with_rank(member.role) != role {
    adds_line(old db, db, id, :set_role(roles.with_rank(member.role), role))
  }

  was = roles.with_rank(tx.members.get(id)?.role else fail calls.not_found())

  // Your own account goes on to `set_role`, which refuses it.
  if was == role and id != staff.id { return }
  members.set_role(edit tx, id, role.rank(), members.as_staff(staff), database)
  db.add_account_notice(edit tx, id, :set_role(was, role))
}

// Someone who is disabled is signed out and can't sign in. Their entries and points stay.
export mutation set_disabled(
  staff: Staff,
  edit db: State,
  edit tx: Tx,
  id: Text,
  is_disabled: Bool,
) {
  // `State.rules` can't see who is disabled, so this stands in for a rule.
  claim if succeeds and (old tx.members).get(id)?.disabled != is_disabled {
    adds_line(old db, db, id, if is_disabled { :disabled } else { :enabled })
  }

  was_disabled = tx.members.get(id)?.disabled
  if is_disabled {
    members.disable(edit tx, id, members.as_staff(staff), database)
  } else {
    members.enable(edit tx, id, members.as_staff(staff), database)
  }

  if was_disabled != is_disabled {
    db.add_account_notice(edit tx, id, if is_disabled { :disabled } else { :enabled })
  }

  if is_disabled { withdraw_all_from(edit db, edit tx, staff, id) }
}

spec fn adds_line(before: State, after: State, id: Str, step: AccountStep) -> Bool {
  any key: Text {
    before.notices.row(key) is none
      and after.notices.row(key)?.act is some(:account(done))
      and done.id == id
      and done.step == step
  }
}

// Each name and line is as it was, apart from other people's withdrawals, each with its new line.
spec fn has_only_withdrawn(before: State, after: State, by: Str, at: Moment, lead_id: Str) -> Bool {
  (every id: Text {
    identical(after.names.row(id), before.names.row(id))
      or (id != lead_id and after.names.row(id) is none and adds_line(before, after, id, :withdrew))
  })
    and every key: Text {
      identical(after.notices.row(key), before.notices.row(key))
        or (before.notices.row(key) is none
          and after.notices.row(key) is some(line)
          and (line.by == by and line.at == at)
          and line.act is :account(done)
          and (done.step is :withdrew and done.name == before.name_of(done.id))
          and after.names.row(done.id) is none)
    }
}
