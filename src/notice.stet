// A line of the activity that isn't about one entry, as it's saved.
import json { Json }
import ../share/company { Company, Currency }
import ../share/contribution { Amount }
import ../share/rates { Kind, Period }
import ./author { Author }
import ./payout { PayoutStep }
import ./roles { Role }

// Where a case has two values of one type, the old one comes first.
pub type Act =
  | described(Company, Company)
  | added_period(Period)
  | changed_period(Period, Period)
  | removed_period(Period)
  | account(AccountAct)
  | payout(PayoutAct)

pub Act is Json

// `name` is the one that they had, since a withdrawn invitation leaves none to look up. No case has
// their email address, which only a lead may see.
pub data AccountAct { id: Text, name: Text, step: AccountStep }

pub type AccountStep =
  | invited(Role)
  | withdrew
  | set_role(Role, Role)
  | disabled
  | enabled
  | renamed(Text, Text)
  | added_as_lead

// This outlasts a payout that's dropped, after which the company's currency may change.
pub data PayoutAct {
  id: Text,
  step: PayoutStep,
  founder_id: Text,
  kind: Kind,
  total: Amount,
  currency: Currency,
  entry_count: Int,
}

pub data Notice { by: Text?, at: Moment, act: Act }

pub fn by_the_server(at: Moment, act: Act) -> Notice { Notice { by: none, at, act } }

pub fn Notice.author(self) -> Author {
  if @by is some(id) { :person(id) } else { :server }
}
