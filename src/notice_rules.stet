// What the rules ask of a line of the activity that isn't about an entry.
import ./entry_rules { Actor }
import ./notice { Act, Notice }
import ./state { State }

pub fn is_signed_by(line: Notice, actor: Actor) -> Bool {
  line.by == actor.id and line.at == actor.at
}

// Whether the change from `before` to `after` did this, and it made a difference.
pub fn is_true(act: Act, before: State, after: State) -> Bool {
  match act {
    :described(was, now) => was != now and was == before.company and now == after.company
  }
}
