// Puts right what earlier releases let through. Data that only this release has saved needs none of
// it. repairs.tests opens data that does.
import error
import server/private_rows
import server/rules
import ./entry { Entry, Question }
import ./notice_rules
import ./state { database, State }

// ## Questions that an edit closed

// Only an answer or a vouch closes a question now, so the server opens those again as it starts.
// The rules let that step through by `question_rules.is_reopening`.
pub fn reopen_questions() {
  for id in database.state().entries.all().keys() {
    if with_lost_question(database.state(), id) is none { continue }
    database.change(rules.no_caller(), (db, tx) => {
      if with_lost_question(db, id) is some(reopened) {
        db.save_entry(edit tx, id, reopened, :reopened)
      }
    })
  }
}

// The entry with its question put back, if one was closed with no answer and no vouch. This reads
// anyone's, so main.stet keeps it for `reopen_questions`.
pub fn with_lost_question(db: State, id: Text) -> Entry? {
  claim if result is some(reopened) {
    db.entry_at(id) is some(saved)
      and (saved.vouch is none and saved.question is none and reopened.question is not none)
      and reopened == Entry { ..saved, question: reopened.question }
  }

  stored = try db.entries.get(id)
  reader = private_rows.read_as(stored.owner)
  saved = try stored.read(reader)
  if saved.status() is not :waiting { return none }
  lines = db.history.all().under(id).values().filter_map(line => copy try line.read(reader))
  last = try lines.last_where(line => line.deed is :questioned(_) | :answered(_) | :vouched)
  :questioned(text) = last.deed else return none
  Entry { ..saved, question: Question { by: last.by, text } }
}

// ## Invitations that outlasted their sender

// Disabling or demoting a lead now withdraws their invitations. The ones that were left stay
// listed, so they're refused when a link is used. `id` is an account that hasn't accepted yet.
pub fn refuse_lapsed_invitation(db: State, id: Str) {
  if has_lapsed(db, id) {
    fail error.forbidden("This invitation has ended. Ask for a new one.", code: "bad-link")
  }
}

// Whether the last to invite this account has since been disabled or demoted.
fn has_lapsed(db: State, id: Str) -> Bool {
  var ousted = Set<Text>()
  for (_, line) in reverse db.notices.all().to_list() {
    if notice_rules.ousted_by(line.act) is some(lead_id) { ousted.add(lead_id) }
    if line.act is :account(done) and done.id == id and done.step is :invited(_) {
      return line.author() is :person(sender) and ousted.has(sender)
    }
  }

  false
}
