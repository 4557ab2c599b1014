// What the rules ask of a line of the activity that isn't about one entry.
import ../share/company { Currency }
import ../share/rates { Period }
import ./entry_rules { Actor }
import ./notice { AccountAct, AccountStep, Act, Notice }
import ./payout { Payout, PayoutStep }
import ./state { State }
import ./roles

// A lead from the server's settings counts as the actor, but didn't add themselves.
pub fn is_signed_by(line: Notice, actor: Actor) -> Bool {
  is_servers = step_for(line.act, actor.id) is some(:added_as_lead)
  line.at == actor.at and line.author() == if is_servers { :server } else { :person(actor.id) }
}

// Whether the change from `before` to `after` did this, and it made a difference.
pub fn is_true(act: Act, before: State, after: State) -> Bool {
  match act {
    :described(was, now) => was != now and was == before.company and now == after.company
    :added_period(now) => is_new(now, before, after)
    :changed_period(was, now) => is_new(now, before, after) and is_new(was, after, before)
    :removed_period(was) => is_new(was, after, before)

    // The rule that a payout adds its line checks what the line says.
    :payout(done) => before.payouts.get(done.id) != after.payouts.get(done.id)
    :account(AccountAct { id, name, step }) => match step {
      :withdrew => name == before.name_of(id) and not after.names.has(id)
      :renamed(was, now) =>
        was != now and was == before.name_of(id) and now == after.name_of(id) and name == now
      :added_as_lead => name == after.name_of(id) and not before.names.has(id)

      // The accounts' library keeps the rest, so a rule can't see what they were.
      else => name == after.name_of(id)
    }
  }
}

fn is_new(period: Period, first: State, second: State) -> Bool {
  second.schedule.has(period) and not first.schedule.has(period)
}

// Whether this tells of all that differs between the two schedules.
pub fn covers_rates(act: Act, before: [Period], after: [Period]) -> Bool {
  match act {
    :added_period(now) => rates.differ_only_by(before, after, none, now)
    :changed_period(was, now) => rates.differ_only_by(before, after, was, now)
    :removed_period(was) => rates.differ_only_by(before, after, was, none)
    else => false
  }
}

// Whether this tells of the account's name going from `was` to `now`. It has none before it's
// added, or after it's withdrawn.
pub fn covers_name(act: Act, id: Str, was: Str?, now: Str?) -> Bool {
  step = step_for(act, id) else return false
  match step {
    :invited(_) | :added_as_lead => was is none
    :renamed(first, second) => was == first and now == second
    :withdrew => now is none
    else => false
  }
}

pub fn covers_role(act: Act, id: Str, rank: Int) -> Bool {
  step = step_for(act, id) else return false
  match step {
    :invited(role) | :set_role(_, role) => role.rank() == rank
    :added_as_lead => roles.is_lead(rank)
    else => false
  }
}

// Whether this tells of the payout with this id taking this step.
pub fn covers_payout(
  act: Act,
  id: Str,
  payout: Payout,
  step: PayoutStep,
  currency: Currency,
) -> Bool {
  :payout(done) = act else return false
  terms = payout.terms
  done.id == id
    and (done.step, done.kind, done.total) == (step, terms.kind, terms.total)
    and done.founder_id == terms.founder_id
    and done.currency == currency
    and done.entry_count == payout.parts.size
}

// The account that this disables, or leaves with a role other than lead.
pub fn ousted_by(act: Act) -> Text? {
  :account(done) = act else return none
  if done.step is :disabled | :set_role(_, :founder | :observer) { copy done.id } else { none }
}

fn step_for(act: Act, id: Str) -> AccountStep? {
  if act is :account(done) and done.id == id { done.step } else { none }
}
