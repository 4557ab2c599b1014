// What each person has put in and hasn't been paid back for, in hours or money.
import fields
import server/backend { User }
import ../share/rates { Hundredths, Kind }
import ./access
import ./entry { Entry }
import ./state { State }

// `waiting` is the part of `left` that has a repayment waiting to be confirmed.
pub data Balance {
  founder_id: Text,
  founder: Text,
  kind: Kind,
  vouched: Hundredths,
  repaid: Hundredths,
  left: Hundredths,
  waiting: Hundredths,
}

pub Balance is fields.Fields

// There's one for each person and kind with a vouched entry that the user may see. People are in
// the order they joined.
export query balances(user: User, db: State) -> List<Balance> {
  visible = access.entries(db, user).map(((_, saved)) => copy saved)
  db.names.all()
    .to_list()
    .flat_map(((id, name)) => Kind.all.map(kind => balance(visible, id, name, kind)))
    .filter(row => row.vouched > 0)
}

fn balance(entries: [Entry], founder_id: Str, founder: Str, kind: Kind) -> Balance {
  counted = entries.filter(saved => {
    saved.founder_id == founder_id and saved.contribution.kind == kind and saved.vouch is not none
  })

  Balance {
    founder_id,
    founder,
    kind,
    vouched: counted.sum(saved => Hundredths.units(saved.contribution.amount.units)),
    repaid: counted.sum(saved => saved.repaid()),
    left: counted.sum(saved => saved.left()),
    waiting: counted.sum(saved => Hundredths.units(saved.proposal?.payment.amount.units else 0)),
  }
}
