// Who may see and do what. Saved entries are private, so queries and mutations get them from these
// functions, and don't test the user themselves.
import calls { Seen }
import server/backend { User }
import server/backend_uploads { SavedFile }
import server/private_rows { Private }
import ./entry { Entry, Tally, time_to_take_back, Version }
import ./payout { Payout }
import ./state { State }
import ./roles

// Returns none if the user may not see this row.
pub fn read<T>(user: User, stored: Private<T>) -> read T? {
  from stored

  claim (result is not none) == (roles.is_founder(user.role) or stored.owner == user.id)

  owner = if roles.is_founder(user.role) { stored.owner } else { user.id }
  stored.read(private_rows.read_as(owner))
}

pub fn entry(db: State, user: User, id: Str) -> Entry {
  if db.entries.get(id) is some(stored) and read(user, stored) is some(found) { return found }
  fail calls.not_found("There's no such entry. It may have been deleted.")
}

pub fn receipt(db: State, user: User, id: Str) -> SavedFile? {
  stored = try db.receipts.get(id)
  copy try read(user, stored)
}

// Each entry that the user may see, with its id, in the order they were logged.
pub fn entries(db: State, user: User) -> List<(Text, Entry)> {
  claim identical(result, visible_rows(db, user).map(((id, stored)) => (id, state.inside(stored))))

  db.entries.all().to_list().filter_map(((id, stored)) => (copy id, copy try read(user, stored)))
}

pub spec fn visible_rows(db: State, user: User) -> [(Text, Private<Entry>)] {
  db.entries.entries()
    .filter(((_, stored)) => roles.is_founder(user.role) or stored.owner == user.id)
}

// Even an observer sees the split, so this reads every entry, and gives only its points.
pub fn tallies(db: State, _user: User) -> List<Tally> {
  claim identical(result, db.every_tally())

  db.entries.all()
    .to_list()
    .map(((_, stored)) => (stored.read(private_rows.read_as(stored.owner)) else never).tally())
}

pub fn check_is_founder(user: User) {
  if not roles.is_founder(user.role) { fail calls.forbidden(only_founders) }
}

// `change` is editing or deleting, and `attach` is also removing a receipt.
pub type Action =
  | change
  | attach
  | question
  | answer
  | vouch
  | take_back
  | record_repayment
  | confirm_repayment
  | drop_repayment

spec fn may(user: User, now: Moment, saved: Entry, action: Action) -> Bool {
  is_founder = roles.is_founder(user.role)
  (is_own, is_vouched) = (saved.founder_id == user.id, saved.vouch is not none)
  is_locked = saved.proposal is not none or not saved.repayments.is_empty()
  is_second_person = saved.proposal is some(waiting)
    and waiting.payout_id is none
    and waiting.by != user.id
    and (is_own or (is_founder and waiting.by == saved.founder_id))
  match action {
    :change => is_founder and is_own and not is_locked
    :attach => is_founder and is_own and not is_vouched
    :question => is_founder and not is_own and not is_vouched and saved.question is none
    :answer => is_founder and is_own and saved.question is not none
    :vouch => is_founder and not is_own and not is_vouched
    :take_back => is_founder
      and not is_locked
      and saved.vouch is some(vouch)
      and vouch.by == user.id
      and now - vouch.at < 24h
    :record_repayment => is_founder and is_vouched and saved.proposal is none and saved.left() > 0
    :confirm_repayment => is_second_person
    :drop_repayment =>
      is_second_person or (saved.proposal?.by == user.id and saved.proposal?.payout_id is none)
  }
}

// Returns why `user` may not do `action` to this entry, or none if they may. The page gets its
// buttons from this too, so it offers just what the server allows.
pub fn refusal(user: User, now: Moment, saved: Entry, action: Action) -> Str? {
  // The rules would all hold if everything were refused, so this says exactly when it isn't.
  claim (result is none) == may(user, now, saved, action)

  if action is :confirm_repayment | :drop_repayment { return proposal_refusal(user, saved, action) }
  if not roles.is_founder(user.role) { return only_founders }
  is_own = saved.founder_id == user.id
  match action {
    :change | :attach if not is_own => "Only its own founder can change an entry."
    :attach if saved.vouch is not none => "This has been vouched for, so its receipt can't change."
    :vouch if is_own => "You can't vouch for your own entry."
    :question if is_own => "You can't question your own entry."
    :vouch | :question if saved.vouch is not none => "Someone has already vouched for this."
    :question if saved.question is not none => "A question is already waiting for an answer."
    :answer if not is_own => "Only its own founder can answer for an entry."
    :answer if saved.question is none => "No question is waiting."
    :change | :take_back if not saved.repayments.is_empty() =>
      "This has a repayment, so it can't change."
    :change | :take_back | :record_repayment if saved.proposal is not none =>
      "A repayment is waiting to be confirmed or turned down."
    :record_repayment if saved.vouch is none => "This can't be repaid until someone vouches for it."
    :record_repayment if saved.left() == 0 => "This has been repaid in full."
    :take_back => take_back_refusal(user, now, saved)
    else => none
  }
}

fn take_back_refusal(user: User, now: Moment, saved: Entry) -> Str? {
  vouch = saved.vouch else return "Nobody is vouching for this entry."
  if vouch.by != user.id { return "Only whoever vouched can take it back." }
  if now - vouch.at >= time_to_take_back { return "A vouch can only be taken back for 24 hours." }
  none
}

fn proposal_refusal(user: User, saved: Entry, action: Action) -> Str? {
  proposal = saved.proposal else return "No repayment is waiting."
  if proposal.payout_id is not none {
    return "This is part of a payout, which is confirmed or dropped as a whole."
  }

  settling_refusal(user, saved.founder_id, proposal.by, action)
}

// Who may confirm or drop is the same for a repayment and for a payout.
fn settling_refusal(user: User, paid_id: Str, recorded_by: Str, action: Action) -> Str? {
  if recorded_by == user.id {
    return if action is :drop_repayment {
      none
    } else {
      "You recorded this, so someone else has to confirm it."
    }
  }

  if paid_id == user.id { return none }
  if recorded_by != paid_id { return "Only whoever was paid can answer this." }
  if roles.is_founder(user.role) { none } else { only_founders }
}

pub fn allowed(user: User, now: Moment, saved: Entry) -> List<Action> {
  Action.all.filter(action => refusal(user, now, saved, action) is none)
}

pub fn entry_to(db: State, user: User, now: Moment, id: Str, action: Action) -> Entry {
  claim if succeeds { db.entry_at(id) == result and may(user, now, result, action) }

  // An observer who recorded a repayment of someone else's entry can no longer see it to withdraw
  // it.
  claim if db.entry_at(id) is some(found)
      and may(user, now, found, action)
      and (roles.is_founder(user.role) or db.entries.row(id)?.owner == user.id) {
    succeeds
  }

  saved = entry(db, user, id)
  if refusal(user, now, saved, action) is some(reason) { fail calls.forbidden(reason) }
  saved
}

// Like `entry_to`, but also refuses if the entry has changed since the user saw it.
pub fn seen_entry(
  db: State,
  user: User,
  now: Moment,
  seen: Seen<Version>,
  action: Action,
) -> Entry {
  claim if succeeds {
    db.entry_at(seen.value.id) == result and result.revision == seen.value.revision
  }

  saved = entry_to(db, user, now, seen.value.id, action)
  seen.check_unchanged(Version { id: seen.value.id, revision: saved.revision })
  saved
}

// ## Payouts

pub fn payout(db: State, user: User, id: Str) -> Payout {
  if db.payouts.get(id) is some(stored) and read(user, stored) is some(found) { return found }
  fail calls.not_found("There's no such payout. It may have been dropped.")
}

// Each payout that the user may see, with its id, in the order they were recorded.
pub fn payouts(db: State, user: User) -> List<(Text, Payout)> {
  claim identical(
    result,
    visible_payouts(db, user).map(((id, stored)) => (id, state.inside(stored))),
  )

  db.payouts.all().to_list().filter_map(((id, stored)) => (copy id, copy try read(user, stored)))
}

pub spec fn visible_payouts(db: State, user: User) -> [(Text, Private<Payout>)] {
  db.payouts.entries()
    .filter(((_, stored)) => roles.is_founder(user.role) or stored.owner == user.id)
}

// Returns why `user` may not confirm or drop this payout, or none if they may.
pub fn payout_refusal(user: User, saved: Payout, action: Action) -> Str? {
  require action is :confirm_repayment | :drop_repayment
  spec paid_id = saved.terms.founder_id
  spec is_second_person = saved.recorded_by != user.id
    and (paid_id == user.id or (roles.is_founder(user.role) and saved.recorded_by == paid_id))
  claim (result is none)
    == (saved.confirmed_by is none
      and (is_second_person or (action is :drop_repayment and saved.recorded_by == user.id)))

  if saved.confirmed_by is not none { return "This payout has already been confirmed." }
  settling_refusal(user, saved.terms.founder_id, saved.recorded_by, action)
}

pub fn payout_to(db: State, user: User, id: Str, action: Action) -> Payout {
  saved = payout(db, user, id)
  if payout_refusal(user, saved, action) is some(reason) { fail calls.forbidden(reason) }
  saved
}

const only_founders = "Only a founder can do that."
