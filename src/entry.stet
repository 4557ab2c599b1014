// An entry in the ledger, as it's saved, and the points that it earns.
import ../share/contribution { Contribution, Points }
import ../share/rates { Kind, Rate }

pub data Vouch { by: Text, at: Moment }

// Whoever vouched has this long to take it back. Any longer, and they could hold someone's points
// over them in a quarrel.
pub const time_to_take_back = 24h

// `rate` is that of the contribution's own period. `revision` goes up with every change, so that a
// decision from a screen that's out of date can be refused.
pub data Entry {
  founder_id: Text,
  contribution: Contribution,
  rate: Rate,
  vouch: Vouch? = none,
  revision: Int = 0,
}

// An entry as someone saw it when they made a decision about it.
pub data Version { id: Text, revision: Int }

pub type Status = waiting | vouched

pub fn Entry.status(self) -> Status {
  if @vouch is none { :waiting } else { :vouched }
}

// What it earns once it's vouched for.
pub fn Entry.worth(self) -> Points { contribution.points_for(@contribution.amount, @rate) }

pub fn Entry.points(self) -> Points {
  claim if @vouch is none {
    result == 0
  } else {
    result.units == @contribution.amount.units * @rate.units
  }

  if @vouch is none { 0 } else { @worth() }
}

// The part of an entry that goes into the split. It doesn't say what the entry was for.
pub data Tally { founder_id: Text, kind: Kind, points: Points, waiting: Points }

pub fn Entry.tally(self) -> Tally {
  claim result.founder_id == @founder_id and result.points == @points()

  Tally {
    founder_id: @founder_id,
    kind: @contribution.kind,
    points: @points(),
    waiting: if @vouch is none { @worth() } else { 0 },
  }
}
