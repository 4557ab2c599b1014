// Who sent each invitation. Only the activity says, so one from before it had such lines has no
// known sender.
import server/members { Members }
import ./notice { AccountAct, Notice }
import ./state { State }

// The accounts whose latest invitation is from this lead, and hasn't been accepted.
pub fn pending_from(db: State, accounts: Members, lead_id: Str) -> List<Text> {
  claim every id: Text {
    result.has(id) == (is_last_sender(db, lead_id, id) and accounts.get(id)?.invited == true)
  }

  last_sent_by(db, lead_id).filter(id => accounts.get(id)?.invited == true)
}

fn last_sent_by(db: State, lead_id: Str) -> List<Text> {
  claim every id: Text { result.has(id) == is_last_sender(db, lead_id, id) }

  var ids = List<Text>()
  lines = db.notices.all().to_list()
  for done, (_, line) in lines {
    invariant every id: Text { ids.has(id) == is_last_among(lines[..done], lead_id, id) }

    :account(AccountAct { id, step: :invited(_), .. }) = line.act else continue
    ids.retain(other => other != id)
    if line.by == lead_id { ids.push(id) }
  }

  ids
}

// Whether the activity's latest invitation to this account is from this lead.
spec fn is_last_sender(db: State, lead_id: Str, id: Str) -> Bool {
  is_last_among(db.notices.entries(), lead_id, id)
}

spec fn is_last_among(lines: [(Text, Notice)], lead_id: Str, id: Str) -> Bool {
  latest = lines.last_where(((_, line)) => {
    line.act is :account(done) and done.id == id and done.step is :invited(_)
  })

  latest is some((_, line)) and line.by == lead_id
}
