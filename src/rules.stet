// The rules about saved data. They run after every change, whichever mutation made it, and if one
// is broken, nothing is saved. `stet prove` shows that no mutation breaks a `keeps_rule`.
//
// Each subject has a section below, and files named after it. So the rules in `check_vouch_rules`
// ask the functions in vouch_rules.stet, and vouch_rules.tests breaks each of them on purpose. The
// team and the company need no such functions, so they only have tests.
part of state

pub State is saved_state.Stored {
  keeps_members = true
  keeps_jobs = true
  keeps_files = true
  staff_role = Role.lead.rank()

  fn rules(before: State, after: State, edit tx: Tx) {
    // A new table won't compile until it's listed here, which is a reminder to give it rules.
    State {
      company: _,
      schedule: _,
      names: _,
      entries: _,
      receipts: _,
      history: _,
      payouts: _,
      notices: _,
    } = after

    today = before.today(tx.now)
    actor = Actor { id: tx.user_id, is_founder: roles.is_founder(tx.role), at: tx.now, today }

    // Only the first rule that's broken is named, so the narrower subjects come before the wider.
    check_team_rules(before, after, edit tx)
    check_company_rules(before, after, today, edit tx)
    check_vouch_rules(before, after, actor, edit tx)
    check_question_rules(before, after, actor, edit tx)
    check_repayment_rules(before, after, actor, edit tx)
    check_entry_rules(before, after, actor, edit tx)
    check_payout_rules(before, after, actor, edit tx)
    check_history_rules(before, after, actor, edit tx)
    check_notice_rules(before, after, actor, edit tx)

    // The harm that those prevent between them, in harm.stet and harm.tests. At least one rule has
    // to stay in this function. With no `proved require` of its own, it would have to prove the
    // subjects' for any change at all, and wouldn't pass them on to the mutations.
    kept_from_giving = tx.keeps_rule(
      "nobody gives themselves points",
      each_entry(before, after, (was, now) => harm.gives_self_no_points(was, now, tx.user_id)),
    )
    proved require kept_from_giving

    kept_from_taking = tx.keeps_rule(
      "nobody takes another's points without their agreement",
      each_entry(
        before,
        after,
        (was, now) => harm.takes_only_what_was_agreed(was, now, tx.user_id, tx.now),
      ),
    )
    proved require kept_from_taking
  }

  // The split lists the people who have names, so anyone without one would drop out of it. This is
  // only checked, since it rests on the accounts' library refusing to withdraw someone who has
  // joined.
  fn invariants(before: State, after: State, edit checks: saved_state.Checks) {
    // One change can withdraw many names, and the entries are only read once for them all.
    keeps_names = after.names.all_changes(before.names, (_, _, now) => now is not none)
    checks.guard_rule(
      "everyone who has an entry has a name",
      after.entries.all_new_values(before.entries, row => row.owner, id => after.names.has(id))
        and (keeps_names or after.entries.all().values().all(row => after.names.has(row.owner))),
    )
  }
}

// ## The team

fn check_team_rules(before: State, after: State, edit tx: Tx) {
  is_lead = roles.is_lead(tx.role)
  only_own_name = after.names.all_changes(before.names, (id, _, _) => id == tx.user_id)
  kept_names = tx.keeps_rule("only a lead can set someone else's name", is_lead or only_own_name)
  proved require kept_names

  kept_apart = tx.keeps_rule(
    "a new name hides no character, and reads like nobody else's",
    after.names.all_changes(before.names, (id, _, now) => {
      name = now else return true
      naming.is_visible(name) and not after.is_name_taken(id, name)
    }),
  )
  proved require kept_apart

  // This is only checked, since a proof doesn't know what the accounts' library removes.
  tx.guard_rule(
    "a lead who is disabled or demoted has no invitation left to accept",
    each_new_notice(before, after, line => {
      id = notice_rules.ousted_by(line.act) else return true
      invitations.pending_from(after, tx.members, id).is_empty()
    }),
  )
}

// ## The company and its rates

fn check_company_rules(before: State, after: State, today: time.Date, edit tx: Tx) {
  is_lead = roles.is_lead(tx.role)
  kept_company =
    tx.keeps_rule("only a lead describes the company", is_lead or after.company == before.company)
  proved require kept_company

  kept_rates =
    tx.keeps_rule("only a lead sets the rates", is_lead or after.schedule == before.schedule)
  proved require kept_rates

  is_blank = not before.has_entries()
  kept_past = tx.keeps_rule(
    "the rates up to today only change by a correction",
    is_blank
      or rates.begun_by(after.schedule, today) == rates.begun_by(before.schedule, today)
      or rates.is_correction(before.schedule, after.schedule, today),
  )
  proved require kept_past

  kept_worth = tx.keeps_rule(
    "no change of rates alters what a logged entry is worth",
    after.schedule == before.schedule or before.entries.all().to_list().all(((_, row)) => {
      harm.costs_the_same(opened(some(row)), before.schedule, after.schedule, today)
    }),
  )
  proved require kept_worth

  // Otherwise a lead could reopen today's rates by moving the company west.
  kept_calendar =
    tx.keeps_rule("the date never goes back", is_blank or after.today(tx.now) >= today)
  proved require kept_calendar

  kept_currency = tx.keeps_rule(
    "amounts stay in their currency",
    is_blank or after.company.currency == before.company.currency,
  )
  proved require kept_currency
}

// ## Vouches

fn check_vouch_rules(before: State, after: State, actor: Actor, edit tx: Tx) {
  kept_vouched_by_another = tx.keeps_rule(
    "only another founder vouches for an entry",
    each_entry(before, after, (was, now) => vouch_rules.vouch_is_anothers(was, now, actor)),
  )
  proved require kept_vouched_by_another

  kept_vouched_as_is = tx.keeps_rule(
    "changing an entry takes its vouch away",
    each_entry(before, after, (was, now) => vouch_rules.change_loses_vouch(was, now)),
  )
  proved require kept_vouched_as_is

  kept_vouches = tx.keeps_rule(
    "after a day, only an entry's founder can undo its vouch",
    each_entry(before, after, (was, now) => vouch_rules.vouch_stays(was, now, actor)),
  )
  proved require kept_vouches
}

// ## Questions

fn check_question_rules(before: State, after: State, actor: Actor, edit tx: Tx) {
  kept_questions = tx.keeps_rule(
    "another founder asks one question at a time, and only the entry's founder or a vouch closes it",
    each_entry(before, after, (was, now) => question_rules.question_is_anothers(was, now, actor)),
  )
  proved require kept_questions

  kept_asked = tx.keeps_rule(
    "only an answer or a vouch closes a question",
    each_new_line(before, after, (id, line) => {
      (was, now) = (opened(before.entries.get(id)), opened(after.entries.get(id)))
      question_rules.loses_no_question(was, now, line.deed)
    }),
  )
  proved require kept_asked

  // This is for repairs.stet. It's only checked, since a proof would have to follow the order of
  // the history.
  tx.guard_rule(
    "the server only reopens a question that had no answer or vouch",
    not actor.is_server() or after.entries.all_changes(before.entries, (id, _, now) => {
      is_unanswered(before, id, opened(now)?.question else return false)
    }),
  )
}

// Whether the entry's history has this question, with no answer or vouch after it.
fn is_unanswered(db: State, id: Str, question: Question) -> Bool {
  var is_open = false
  for line in db.history.all().under(id).values().filter_map(row => opened(some(row))) {
    if line.deed is :answered(_) | :vouched { is_open = false }
    if line.deed is :questioned(text) { is_open = question == Question { by: line.by, text } }
  }

  is_open
}

// ## Repayments

fn check_repayment_rules(before: State, after: State, actor: Actor, edit tx: Tx) {
  kept_own_proposals = tx.keeps_rule(
    "a founder records a repayment in their own name",
    each_entry(before, after, (was, now) => repayment_rules.proposal_is_own(was, now, actor)),
  )
  proved require kept_own_proposals

  kept_payment_days = tx.keeps_rule(
    "a repayment is dated from the entry's last day to today",
    each_entry(
      before,
      after,
      (was, now) => repayment_rules.proposal_is_dated_in_range(was, now, actor),
    ),
  )
  proved require kept_payment_days

  kept_agreed = tx.keeps_rule(
    "a repayment takes two people, one of whom was paid",
    each_entry(before, after, (was, now) => repayment_rules.repayment_is_agreed(was, now, actor)),
  )
  proved require kept_agreed

  kept_settled = tx.keeps_rule(
    "a waiting repayment is only confirmed or dropped, by one of its two sides",
    each_entry(
      before,
      after,
      (was, now) => repayment_rules.proposal_is_settled_by_a_party(was, now, actor),
    ),
  )
  proved require kept_settled

  kept_waiting = tx.keeps_rule(
    "an entry doesn't change while a repayment is waiting",
    each_entry(before, after, (was, now) => repayment_rules.entry_waits_with_proposal(was, now)),
  )
  proved require kept_waiting

  kept_repaid = tx.keeps_rule(
    "an entry with a repayment is never changed or deleted",
    each_entry(before, after, (was, now) => repayment_rules.repaid_entry_stays(was, now)),
  )
  proved require kept_repaid
}

// ## Entries and their receipts

fn check_entry_rules(before: State, after: State, actor: Actor, edit tx: Tx) {
  kept_own_entries = tx.keeps_rule(
    "only its founder logs, edits or deletes an entry",
    each_entry(before, after, (was, now) => entry_rules.only_its_founder_writes(was, now, actor)),
  )
  proved require kept_own_entries

  kept_priced = tx.keeps_rule(
    "an entry has the rate of its own period",
    each_entry(
      before,
      after,
      (was, now) => entry_rules.has_its_periods_rate(was, now, actor, after.schedule),
    ),
  )
  proved require kept_priced

  kept_days = tx.keeps_rule(
    "an entry has at most 24 hours for each of its days",
    each_entry(before, after, (was, now) => entry_rules.fits_its_days(was, now)),
  )
  proved require kept_days

  kept_receipts = tx.keeps_rule(
    "only its founder changes an entry's receipt, and not under a vouch",
    after.receipts.all_changes(before.receipts, (id, _, _) => {
      entry_rules.receipt_may_change(
        opened(before.entries.get(id)),
        opened(after.entries.get(id)),
        actor,
      )
    }),
  )
  proved require kept_receipts

  kept_observers_out = tx.keeps_rule(
    "an observer only settles a waiting repayment",
    each_entry(before, after, (was, now) => entry_rules.observer_only_settles(was, now, actor)),
  )
  proved require kept_observers_out

  // Otherwise a founder could vouch for a receipt that they never saw.
  kept_revised = tx.keeps_rule(
    "each change to an entry or its receipt makes a new revision",
    each_entry(before, after, (was, now) => entry_rules.revision_goes_up(was, now))
      and after.receipts.all_changes(before.receipts, (id, _, _) => {
        entry_rules.revision_goes_up(opened(before.entries.get(id)), opened(after.entries.get(id)))
      }),
  )
  proved require kept_revised

  // access.read lets a row's owner see it, even if they're an observer.
  kept_owners = tx.keeps_rule(
    "an entry, its receipt and its history belong to its founder",
    after.entries.all_changes(before.entries, (id, _, now) => is_founders(now, id, before, after))
      and after.receipts.all_changes(
        before.receipts,
        (id, _, now) => is_founders(now, id, before, after),
      )
      and after.history.all_changes(
        before.history,
        (key, _, now) => is_founders(now, key.0, before, after),
      ),
  )
  proved require kept_owners
}

// Whether this row is gone, or is owned by the founder of the entry that has or had this id.
fn is_founders<T>(row: Private<T>?, id: Str, before: State, after: State) -> Bool {
  stored = row else return true
  opened(after.entries.get(id) else before.entries.get(id))?.founder_id == stored.owner
}

// ## Payouts

fn check_payout_rules(before: State, after: State, actor: Actor, edit tx: Tx) {
  kept_payout_steps = tx.keeps_rule(
    "a payout is recorded, and then only confirmed or dropped",
    after.payouts.all_changes(before.payouts, (_, was, now) => {
      payout_rules.is_a_step(opened(was), opened(now), actor)
    }),
  )
  proved require kept_payout_steps

  kept_whole = tx.keeps_rule(
    "each of a payout's parts is recorded, confirmed or dropped with it",
    each_payout(before, after, (id, changed, step) => changed.parts.all(part => {
      was = opened(before.entries.get(part.entry.id))
      now = opened(after.entries.get(part.entry.id))
      payout_rules.part_follows(step, id, changed, part, was, now)
    })),
  )
  proved require kept_whole

  kept_together = tx.keeps_rule(
    "no part of a payout is recorded, confirmed or dropped alone",
    each_entry(before, after, (was, now) => {
      if was?.proposal == now?.proposal { return true }
      if was?.proposal?.payout_id is some(id) and not stops_waiting(id, before, after) {
        return false
      }

      stops_waiting(now?.proposal?.payout_id else return true, after, before)
    }),
  )
  proved require kept_together

  kept_total = tx.keeps_rule(
    "a payout's parts add up to its total",
    each_payout(before, after, (_, changed, step) => {
      total = i128(changed.terms.total.units)
      after.entries.total_change(before.entries, amount_waiting)
        == if step is :recorded { total } else { -total }
    }),
  )
  proved require kept_total

  kept_payout_owners = tx.keeps_rule(
    "a payout belongs to the person paid",
    after.payouts.all_changes(
      before.payouts,
      (_, _, now) => opened(now)?.terms.founder_id == now?.owner,
    ),
  )
  proved require kept_payout_owners

  kept_payout_lines = tx.keeps_rule(
    "recording, confirming or dropping a payout adds its line, and no other",
    each_payout(before, after, (id, changed, step) => {
      after.notices.size() == before.notices.size() + 1 and adds_notice(before, after, act => {
        notice_rules.covers_payout(act, id, changed, step, after.company.currency)
      })
    }),
  )
  proved require kept_payout_lines

  // These two rule out the harm that the others prevent between them.
  kept_stake = tx.keeps_rule(
    "a payout has just the points at stake that were previewed",
    each_payout(before, after, (_, changed, step) => {
      promised = changed.parts.sum(part => part.points.units)
      after.entries.total_change(before.entries, points_at_stake)
        == i128(if step is :recorded { promised } else { -promised })
    }),
  )
  proved require kept_stake

  kept_promise = tx.keeps_rule(
    "a payout removes just the points at stake, once it's confirmed, from the person paid",
    each_payout(before, after, (_, changed, step) => each_entry(before, after, (was, now) => {
      harm.loses_only_its_stake(was, now, changed.terms.founder_id, step is :confirmed)
    })),
  )
  proved require kept_promise
}

// Whether this payout is waiting in `first`, and not in `second`.
fn stops_waiting(id: Str, first: State, second: State) -> Bool {
  is_waiting(first, id) and not is_waiting(second, id)
}

// This is asked for each part, so it doesn't copy the payout.
fn is_waiting(db: State, id: Str) -> Bool {
  db.payouts.read(id, row => row.read(private_rows.read_as(row.owner))?.confirmed_by is none)
    else false
}

pub fn amount_waiting(row: Private<Entry>) -> Int {
  opened(some(row))?.proposal?.payment.amount.units else 0
}

pub fn points_at_stake(row: Private<Entry>) -> Int { harm.at_stake(opened(some(row))) }

// ## An entry's history

fn check_history_rules(before: State, after: State, actor: Actor, edit tx: Tx) {
  kept_recorded = tx.keeps_rule(
    "each change to an entry adds to its history",
    after.entries.all_changes(
      before.entries,
      (id, _, _) => after.history.count_under(id) > before.history.count_under(id),
    ),
  )
  proved require kept_recorded

  kept_signed = tx.keeps_rule(
    "a line of history names whoever made the change, and when",
    each_new_line(before, after, (_, line) => history_rules.is_signed_by(line, actor)),
  )
  proved require kept_signed

  kept_truthful = tx.keeps_rule(
    "a line of history says what was done",
    each_new_line(
      before,
      after,
      (id, line) => history_rules.tells_of(line, change_to(id, before, after), actor),
    ),
  )
  proved require kept_truthful

  kept_line_currency = tx.keeps_rule(
    "a line of history says what currency its amounts are in",
    each_new_line(before, after, (_, line) => line.currency == after.company.currency),
  )
  proved require kept_line_currency

  kept_history = tx.keeps_rule(
    "the history is never rewritten",
    after.history.all_old_rows(before.history, _ => false),
  )
  proved require kept_history
}

fn change_to(id: Str, before: State, after: State) -> history_rules.Change {
  history_rules.Change {
    was: opened(before.entries.get(id)),
    now: opened(after.entries.get(id)),
    had_receipt: before.receipts.has(id),
    has_receipt: after.receipts.has(id),
  }
}

// ## Notices, which are the rest of the activity

fn check_notice_rules(before: State, after: State, actor: Actor, edit tx: Tx) {
  kept_company_lines = tx.keeps_rule(
    "a change to the company's details adds its line",
    after.company == before.company
      or adds_notice(before, after, act => act == :described(before.company, after.company)),
  )
  proved require kept_company_lines

  kept_rate_lines = tx.keeps_rule(
    "a change to the periods adds its line",
    after.schedule == before.schedule
      or adds_notice(
        before,
        after,
        act => notice_rules.covers_rates(act, before.schedule, after.schedule),
      ),
  )
  proved require kept_rate_lines

  // The first lead has no line.
  is_first_account = before.names.size() == 0
  kept_name_lines = tx.keeps_rule(
    "a name that's added, changed or removed adds its line",
    is_first_account or after.names.all_changes(before.names, (id, was, now) => {
      adds_name_notice(before, after, id, was, now)
    }),
  )
  proved require kept_name_lines

  // This is only checked, since a proof doesn't know that a change begins with no new roles.
  tx.guard_rule(
    "a change of role adds its line",
    is_first_account or tx.members.new_roles().all(given => {
      adds_notice(before, after, act => notice_rules.covers_role(act, given.id, given.role))
    }),
  )

  kept_notices = tx.keeps_rule(
    "the activity is never rewritten",
    after.notices.all_old_rows(before.notices, _ => false),
  )
  proved require kept_notices

  kept_notices_signed = tx.keeps_rule(
    "a line of the activity names whoever made the change, and when",
    each_new_notice(before, after, line => notice_rules.is_signed_by(line, actor)),
  )
  proved require kept_notices_signed

  kept_notices_true = tx.keeps_rule(
    "a line of the activity tells of a change that was made",
    each_new_notice(before, after, line => notice_rules.is_true(line.act, before, after)),
  )
  proved require kept_notices_true
}

// One change can withdraw many names. A proof can't follow `adds_notice` through that loop, so this
// walks the table.
fn adds_name_notice(before: State, after: State, id: Str, was: Str?, now: Str?) -> Bool {
  claim result == any key: Text {
    before.notices.row(key) is none
      and after.notices.row(key) is some(line)
      and notice_rules.covers_name(line.act, id, was, now)
  }

  after.notices.all().to_list().any(((key, line)) => {
    notice_rules.covers_name(line.act, id, was, now) and not before.notices.has(key)
  })
}

// ## What the subjects share

// Whether `rule` is true of each entry that was added, changed or deleted.
inline fn each_entry(before: State, after: State, rule: fn(Entry?, Entry?) -> Bool) -> Bool {
  after.entries.all_changes(before.entries, (_, was, now) => rule(opened(was), opened(now)))
}

// Whether `rule` is true of each payout that was recorded, confirmed or dropped, with its id.
inline fn each_payout(
  before: State,
  after: State,
  rule: fn(Str, Payout, PayoutStep) -> Bool,
) -> Bool {
  after.payouts.all_changes(before.payouts, (id, was, now) => {
    first = opened(was) else return rule(id, opened(now) else return true, :recorded)
    rule(id, first, if now is none { :dropped } else { :confirmed })
  })
}

// Whether `rule` is true of each line that was added to the history, and its entry's id.
inline fn each_new_line(before: State, after: State, rule: fn(Str, Event) -> Bool) -> Bool {
  after.history.all_changes(before.history, (key, _, now) => {
    if opened(now) is some(line) { rule(key.0, line) } else { true }
  })
}

inline fn each_new_notice(before: State, after: State, rule: fn(Notice) -> Bool) -> Bool {
  after.notices.all_changes(before.notices, (_, _, now) => rule(now else return true))
}

// Whether the change adds a line for which `is_wanted` is true.
inline fn adds_notice(before: State, after: State, is_wanted: fn(Act) -> Bool) -> Bool {
  not each_new_notice(before, after, line => not is_wanted(line.act))
}

fn opened<T: Copy + Owned>(row: Private<T>?) -> T? {
  stored = try row
  stored.read(private_rows.read_as(stored.owner))
}
