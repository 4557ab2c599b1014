// Records, confirms or drops each of a payout's parts, on its own entry.
import server/backend { Tx, User }
import ./access
import ./entry { Entry, Proposal, Repayment }
import ./event { Deed }
import ./harm
import ./payout { Part, Payout, PayoutStep }
import ./payout_rules
import ./state { State }

// One step of the payout with this id. The caller has checked that the user may take it.
pub data Move { id: Text, payout: Payout, step: PayoutStep }

pub fn apply(edit db: State, edit tx: Tx, user: User, move: Move) {
  spec parts = move.payout.parts
  claim if succeeds { has_only_stepped(old db, db, user.id, move) }
  claim if succeeds { has_only_part_lines(old db, db, tx.user_id, tx.now, move) }
  claim if succeeds { have_followed(old db, db, move, parts) }
  claim if succeeds { has_totals(old db, db, move.step, parts) }

  for done, part in move.payout.parts {
    invariant has_only_stepped(old db, db, user.id, move)
    invariant has_only_part_lines(old db, db, tx.user_id, tx.now, move)
    invariant have_followed(old db, db, move, parts[..done])
    invariant has_totals(old db, db, move.step, parts[..done])

    apply_to(edit db, edit tx, user, move, part)
  }
}

fn apply_to(edit db: State, edit tx: Tx, user: User, move: Move, part: Part) {
  spec id = part.entry.id
  claim db.entries.differs_only_at(old db.entries, id)
  claim every other: Text { db.line_count(other) >= (old db).line_count(other) }
  claim if succeeds { has_stepped(old db, db, user.id, move, id) }
  claim if succeeds { has_followed(old db, db, move, part) }
  claim if succeeds { has_totals(old db, db, move.step, [part]) }
  claim every key: (Text, Text) {
    identical(db.history.row(key), (old db).history.row(key))
      or (key.0 == id and is_its_line(old db, db, tx.user_id, tx.now, move, key))
  }

  saved = access.entry(db, user, part.entry.id)
  if not move.fits(part, saved) { panic("the rules keep a payout and its entries together") }
  moved = move.entry_after(part, saved, user.id)
  deed = deed_for(move.step, move.proposal(part))
  db.save_entry(edit tx, part.entry.id, moved, deed, payout_id: move.id)
}

fn Move.proposal(self, part: Part) -> Proposal { @payout.proposal_for(@id, part) }

// Whether this is the entry that the part was worked out for, and it's ready for the step.
fn Move.fits(self, part: Part, saved: Entry) -> Bool {
  terms = @payout.terms
  saved.founder_id == terms.founder_id
    and saved.contribution.kind == terms.kind
    and saved.contribution.last_day() <= terms.day
    and part.points.units == part.amount.units * saved.rate.units
    and if @step is :recorded { saved.proposal is none } else { saved.proposal == @proposal(part) }
}

fn Move.entry_after(self, part: Part, saved: Entry, user_id: Str) -> Entry {
  proved require @fits(part, saved)
  claim is_step(self, saved, result, user_id) and result.revision == saved.revision
  claim held(@step, saved, result) == @proposal(part)

  match @step {
    :recorded => Entry { ..saved, proposal: @proposal(part) }
    :confirmed => saved.confirmed_by(user_id)
    :dropped => Entry { ..saved, proposal: none }
  }
}

fn deed_for(step: PayoutStep, proposal: Proposal) -> Deed {
  match step {
    :recorded => :recorded(proposal.payment)
    :confirmed => :confirmed(proposal.payment)
    :dropped => :dropped(proposal.payment)
  }
}

// ## What the rules' proofs need to know

// Each entry is as it was, or has taken the step once.
spec fn has_only_stepped(before: State, after: State, user_id: Str, move: Move) -> Bool {
  every id: Text {
    after.line_count(id) >= before.line_count(id)
      and (identical(after.entries.row(id), before.entries.row(id))
        or has_stepped(before, after, user_id, move, id))
  }
}

spec fn has_stepped(before: State, after: State, user_id: Str, move: Move, id: Text) -> Bool {
  was = before.entry_at(id) else return false
  now = after.entry_at(id) else return false
  is_step(move, was, now, user_id)
    and now.revision > was.revision
    and after.entries.row(id)?.owner == was.founder_id
    and after.line_count(id) > before.line_count(id)
}

spec fn is_step(move: Move, was: Entry, now: Entry, user_id: Str) -> Bool {
  Proposal { payment, by, payout_id } = held(move.step, was, now) else return false
  paid = Repayment { payment, recorded_by: by, confirmed_by: user_id, payout_id }
  (by == move.payout.recorded_by and payout_id == move.id)
    and (was.contribution.last_day() <= payment.day and payment.day == move.payout.terms.day)
    and (was.founder_id == move.payout.terms.founder_id and now.founder_id == was.founder_id)
    and (now.contribution, now.rate) == (was.contribution, was.rate)
    and (now.vouch, now.question) == (was.vouch, was.question)
    and (if move.step is :recorded { was.proposal is none } else { now.proposal is none })
    and if move.step is :confirmed {
      now.repayments == was.repayments + [paid]
        and now.repayments != was.repayments
        and harm.units_in(now) == harm.units_in(was) - harm.at_stake(was)
    } else {
      now.repayments == was.repayments and harm.units_in(now) == harm.units_in(was)
    }
}

// The repayment that the step begins or ends.
spec fn held(step: PayoutStep, was: Entry?, now: Entry?) -> Proposal? {
  if step is :recorded { now?.proposal } else { was?.proposal }
}

spec fn has_only_part_lines(before: State, after: State, by: Str, at: Moment, move: Move) -> Bool {
  every key: (Text, Text) {
    identical(after.history.row(key), before.history.row(key))
      or is_its_line(before, after, by, at, move, key)
  }
}

// The line is new, and tells of the step that its entry took.
spec fn is_its_line(
  before: State,
  after: State,
  by: Str,
  at: Moment,
  move: Move,
  key: (Text, Text),
) -> Bool {
  (was, now) = (before.entry_at(key.0), after.entry_at(key.0))
  line = after.line_at(key) else return false
  proposal = held(move.step, was, now) else return false
  before.history.row(key) is none
    and was?.proposal != now?.proposal
    and after.history.row(key)?.owner == move.payout.terms.founder_id
    and (line.by == by and line.at == at and line.payout_id == move.id)
    and line.deed == deed_for(move.step, proposal)
    and line.currency == before.company.currency
    and line.contribution == now?.contribution
}

spec fn have_followed(before: State, after: State, move: Move, parts: [Part]) -> Bool {
  every part in parts { has_followed(before, after, move, part) }
}

spec fn has_followed(before: State, after: State, move: Move, part: Part) -> Bool {
  (was, now) = (before.entry_at(part.entry.id), after.entry_at(part.entry.id))
  payout_rules.part_follows(move.step, move.id, move.payout, part, was, now)
}

// What's waiting on the entries has gone up or down by these parts' amounts and points.
spec fn has_totals(before: State, after: State, step: PayoutStep, parts: [Part]) -> Bool {
  (amount, points) = (parts.sum(part => part.amount.units), parts.sum(part => part.points.units))
  after.entries.sum_change(before.entries, state.amount_waiting)
      == (if step is :recorded { amount } else { -amount })
    and after.entries.sum_change(before.entries, state.points_at_stake)
      == if step is :recorded { points } else { -points }
}
