// A line of the activity that isn't about an entry, as it's saved.
import json { Json }
import ../share/company { Company }
import ../share/rates { Period }
import ./roles { Role }

// Where a case has two values of one type, the old one comes first.
pub type Act =
  | described(Company, Company)
  | added_period(Period)
  | changed_period(Period, Period)
  | removed_period(Period)
  | account(AccountAct)

pub Act is Json

// `name` is the one that they had, since a withdrawn invitation leaves none to look up. No case has
// their email address, which only a lead may see.
pub data AccountAct { id: Text, name: Text, step: AccountStep }

pub type AccountStep =
  | invited(Role)
  | withdrew
  | set_role(Role, Role)
  | disabled
  | enabled
  | renamed(Text, Text)
  | added_as_lead

// `by` is none for the server's own doing.
pub data Notice { by: Text?, at: Moment, act: Act }
