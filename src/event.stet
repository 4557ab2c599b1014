// One line of an entry's history, as it's saved.
import json { Json }
import ../share/company { Currency }
import ../share/contribution { Contribution, Payment, Remark }
import ./author { Author }

pub type Deed =
  | logged
  | changed
  | deleted
  | attached
  | detached
  | questioned(Remark)
  | answered(Remark)
  | vouched
  | took_back
  | recorded(Payment)
  | confirmed(Payment)
  | dropped(Payment)
  | reopened  // only by repairs.stet

pub Deed is Json

// `contribution` is as the deed left it, so the history shows each version that there's been.
// `currency` is the company's at the time, which can change once the entry has been deleted. It's
// none only in lines that an earlier release saved. `payout_id` is there if the deed was to a part
// of a payout.
pub data Event {
  by: Text,
  at: Moment,
  deed: Deed,
  contribution: Contribution,
  currency: Currency? = none,
  payout_id: Text? = none,
}

pub fn Event.author(self) -> Author { author.with_id(@by) }
