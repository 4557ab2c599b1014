// In earlier releases an edit closed a question. Only an answer or a vouch does, so the server
// opens those again as it starts.
import server/rules
import ./access
import ./state { database }

pub fn reopen_questions() {
  for id in database.state().entries.all().keys() {
    if access.with_lost_question(database.state(), id) is none { continue }
    database.change(rules.no_caller(), (db, tx) => {
      if access.with_lost_question(db, id) is some(reopened) {
        db.save_entry(edit tx, id, reopened, :reopened)
      }
    })
  }
}
