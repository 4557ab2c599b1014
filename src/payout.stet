// A payout, which is one repayment spread over one person's entries of one kind.
import time { Date }
import ../share/contribution { Amount, Note, Payment, Points }
import ../share/rates { Kind }
import ./entry { Proposal, Version }

pub type Order = oldest_first | newest_first

pub table Order.other(self) -> Order {
  :oldest_first => :newest_first
  :newest_first => :oldest_first
}

// What a founder fills in. `founder_id` is the person paid, and `day` is when.
pub data Terms {
  founder_id: Text,
  kind: Kind,
  total: Amount,
  day: Date,
  note: Note = "",
  order: Order = :oldest_first,
}

// What one entry is repaid, and the points that it loses. `entry` is as it was previewed.
pub data Part { entry: Version, amount: Amount, points: Points }

// All that a preview promises. It leaves out the split, so that other changes don't get in the way.
pub data Plan { terms: Terms, parts: List<Part> }

pub fn points_of(parts: [Part]) -> Points { parts.sum(part => part.points) }

// A payout as it's saved. It's waiting until someone has confirmed it.
pub data Payout { terms: Terms, parts: List<Part>, recorded_by: Text, confirmed_by: Text? = none }
  where parts.sum(part => part.amount.units) == terms.total.units

// What's waiting on a part's entry while the payout is. The note is only saved once, on the payout.
pub fn Payout.proposal_for(self, id: Str, part: Part) -> Proposal {
  payment = Payment { amount: part.amount, day: @terms.day }
  Proposal { payment, by: @recorded_by, payout_id: id }
}

pub type PayoutStep = recorded | confirmed | dropped
