// The entries and payouts that are waiting for someone to do something.
import server/backend { Now, User }
import ./access
import ./copies
import ./entries { EntryDetails }
import ./entry { Entry }
import ./payout { Payout }
import ./payouts { Summary }
import ./state { State }

// `just_vouched` asks nothing of them, but lets them take back a slip.
pub type Tray = to_confirm | to_answer | to_vouch | just_vouched

pub data Item { tray: Tray, entry: EntryDetails }

export query list(user: User, db: State, now: Now) -> List<Item> {
  visible = access.entries(db, user)
  twins = copies.twins_of(visible)
  var items = List<Item>()
  for i, (id, saved) in visible {
    tray = tray_for(user, now, saved) else continue
    items.push(Item { tray, entry: entries.describe(db, user, now, id, saved, twins[i]) })
  }

  items
}

// Each is one item, since nobody can confirm one of its parts.
export query payouts_to_confirm(user: User, db: State) -> List<Summary> {
  to_confirm(db, user).map(((id, saved)) => payouts.summarize(db, user, id, saved))
}

fn to_confirm(db: State, user: User) -> List<(Text, Payout)> {
  access.payouts(db, user)
    .filter(((_, saved)) => access.payout_refusal(user, saved, :confirm_repayment) is none)
}

export query count(user: User, db: State, now: Now) -> Int {
  to_confirm(db, user).size + access.entries(db, user).count(((_, saved)) => {
    tray_for(user, now, saved) is some(tray) and tray is not :just_vouched
  })
}

fn tray_for(user: User, now: Moment, saved: Entry) -> Tray? {
  allowed = access.allowed(user, now, saved)
  if allowed.has(:confirm_repayment) { return :to_confirm }
  if allowed.has(:answer) { return :to_answer }
  if allowed.has(:vouch) and saved.question is none { return :to_vouch }
  if allowed.has(:take_back) { return :just_vouched }
  none
}
