// An entry in the ledger, as it's saved.
import ../share/contribution { Contribution }
import ../share/rates { Rate }

// `rate` is that of the contribution's own period. `revision` goes up with every change, so that a
// decision from a screen that's out of date can be refused.
pub data Entry { founder_id: Text, contribution: Contribution, rate: Rate, revision: Int = 0 }

// An entry as someone saw it when they made a decision about it.
pub data Version { id: Text, revision: Int }
