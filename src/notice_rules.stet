// What the rules ask of a line of the activity that isn't about an entry.
import ../share/rates { Period }
import ./entry_rules { Actor }
import ./notice { Act, Notice }
import ./state { State }

pub fn is_signed_by(line: Notice, actor: Actor) -> Bool {
  line.by == actor.id and line.at == actor.at
}

// Whether the change from `before` to `after` did this, and it made a difference.
pub fn is_true(act: Act, before: State, after: State) -> Bool {
  match act {
    :described(was, now) => was != now and was == before.company and now == after.company
    :added_period(now) => is_new(now, before, after)
    :changed_period(was, now) => is_new(now, before, after) and is_new(was, after, before)
    :removed_period(was) => is_new(was, after, before)
  }
}

fn is_new(period: Period, first: State, second: State) -> Bool {
  second.schedule.has(period) and not first.schedule.has(period)
}

// Whether this tells of all that differs between the two schedules.
pub fn covers_rates(act: Act, before: [Period], after: [Period]) -> Bool {
  match act {
    :added_period(now) => rates.differ_only_by(before, after, none, now)
    :changed_period(was, now) => rates.differ_only_by(before, after, was, now)
    :removed_period(was) => rates.differ_only_by(before, after, was, none)
    else => false
  }
}
