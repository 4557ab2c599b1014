// A line of the activity that isn't about an entry, as it's saved.
import json { Json }
import ../share/company { Company }
import ../share/rates { Period }

// Where a case has two values of one type, the old one comes first.
pub type Act =
  | described(Company, Company)
  | added_period(Period)
  | changed_period(Period, Period)
  | removed_period(Period)

pub Act is Json

// `by` is none for the server's own doing.
pub data Notice { by: Text?, at: Moment, act: Act }
