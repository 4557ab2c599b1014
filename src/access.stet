// Who may see and do what. Saved entries are private, so queries and mutations get them from these
// functions, and don't test the user themselves.
import calls { Seen }
import server/backend { User }
import server/backend_uploads { SavedFile }
import server/private_rows { Private }
import ./entry { Entry, Tally, time_to_take_back, Version }
import ./state { State }
import ./roles

// Returns none if the user may not see this row.
pub fn read<T>(user: User, stored: Private<T>) -> read T? {
  from stored

  claim (result is not none) == (roles.is_founder(user.role) or stored.owner == user.id)

  owner = if roles.is_founder(user.role) { stored.owner } else { user.id }
  stored.read(private_rows.read_as(owner))
}

pub fn entry(db: State, user: User, id: Str) -> Entry {
  if db.entries.get(id) is some(stored) and read(user, stored) is some(found) { return found }
  fail calls.not_found("There's no such entry. It may have been deleted.")
}

pub fn receipt(db: State, user: User, id: Str) -> SavedFile? {
  stored = try db.receipts.get(id)
  copy try read(user, stored)
}

// Each entry that the user may see, with its id, in the order they were logged.
pub fn entries(db: State, user: User) -> List<(Text, Entry)> {
  db.entries.all().to_list().filter_map(((id, stored)) => (copy id, copy try read(user, stored)))
}

// Even an observer sees the split, so this reads every entry, and gives only its points.
pub fn tallies(db: State, _user: User) -> List<Tally> {
  claim identical(result, db.every_tally())

  db.entries.all()
    .to_list()
    .map(((_, stored)) => (stored.read(private_rows.read_as(stored.owner)) else never).tally())
}

pub fn check_is_founder(user: User) {
  if not roles.is_founder(user.role) { fail calls.forbidden(only_founders) }
}

// `change` is editing or deleting, and `attach` is also removing a receipt.
pub type Action =
  | change
  | attach
  | question
  | answer
  | vouch
  | take_back
  | record_repayment
  | confirm_repayment
  | drop_repayment

// Returns why `user` may not do `action` to this entry, or none if they may. The page gets its
// buttons from this too, so it offers just what the server allows.
pub fn refusal(user: User, now: Moment, saved: Entry, action: Action) -> Str? {
  // The rules would all hold if every vouch were refused, so this says exactly when one isn't.
  claim if action is :vouch {
    (result is none)
      == (roles.is_founder(user.role) and saved.founder_id != user.id and saved.vouch is none)
  }

  if action is :confirm_repayment | :drop_repayment { return proposal_refusal(user, saved, action) }
  if not roles.is_founder(user.role) { return only_founders }
  is_own = saved.founder_id == user.id
  match action {
    :change | :attach if not is_own => "Only its own founder can change an entry."
    :attach if saved.vouch is not none => "This has been vouched for, so its receipt can't change."
    :vouch if is_own => "You can't vouch for your own entry."
    :question if is_own => "You can't question your own entry."
    :vouch | :question if saved.vouch is not none => "Someone has already vouched for this."
    :question if saved.question is not none => "A question is already waiting for an answer."
    :answer if not is_own => "Only its own founder can answer for an entry."
    :answer if saved.question is none => "No question is waiting."
    :change | :take_back if not saved.repayments.is_empty() =>
      "This has a repayment, so it can't change."
    :change | :take_back | :record_repayment if saved.proposal is not none =>
      "A repayment is waiting to be confirmed or turned down."
    :record_repayment if saved.vouch is none => "This can't be repaid until someone vouches for it."
    :record_repayment if saved.left() == 0 => "This has been repaid in full."
    :take_back => take_back_refusal(user, now, saved)
    else => none
  }
}

fn take_back_refusal(user: User, now: Moment, saved: Entry) -> Str? {
  vouch = saved.vouch else return "Nobody is vouching for this entry."
  if vouch.by != user.id { return "Only whoever vouched can take it back." }
  if now - vouch.at >= time_to_take_back { return "A vouch can only be taken back for 24 hours." }
  none
}

fn proposal_refusal(user: User, saved: Entry, action: Action) -> Str? {
  proposal = saved.proposal else return "No repayment is waiting."
  if proposal.by == user.id {
    return if action is :drop_repayment {
      none
    } else {
      "You recorded this, so someone else has to confirm it."
    }
  }

  if saved.founder_id == user.id { return none }
  if proposal.by != saved.founder_id { return "Only whoever was paid can answer this." }
  if roles.is_founder(user.role) { none } else { only_founders }
}

pub fn allowed(user: User, now: Moment, saved: Entry) -> List<Action> {
  Action.all.filter(action => refusal(user, now, saved, action) is none)
}

pub fn entry_to(db: State, user: User, now: Moment, id: Str, action: Action) -> Entry {
  saved = entry(db, user, id)
  if refusal(user, now, saved, action) is some(reason) { fail calls.forbidden(reason) }
  saved
}

// Like `entry_to`, but also refuses if the entry has changed since the user saw it.
pub fn seen_entry(
  db: State,
  user: User,
  now: Moment,
  seen: Seen<Version>,
  action: Action,
) -> Entry {
  saved = entry_to(db, user, now, seen.value.id, action)
  seen.check_unchanged(Version { id: seen.value.id, revision: saved.revision })
  saved
}

const only_founders = "Only a founder can do that."
