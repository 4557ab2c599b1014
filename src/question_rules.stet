// What each rule about questions asks of one change to one entry. `was` and `now` are as in
// entry_rules.stet.
import ./entry { Entry }
import ./entry_rules { Actor }
import ./event { Deed }

// One question is open at a time. Another founder asks it, and its own founder or a vouch closes
// it.
pub fn question_is_anothers(was: Entry?, now: Entry?, actor: Actor) -> Bool {
  second = now else return true
  if second.question == was?.question or is_reopening(was, now, actor) { return true }
  asked = second.question
    else return actor.id == second.founder_id or (was?.vouch is none and second.vouch is not none)

  was?.question is none
    and second.vouch is none
    and asked.by == actor.id
    and actor.id != second.founder_id
}

// A question stays as it was asked until its entry is vouched for or deleted, or a line of history
// has an answer. `deed` is what the change's line says was done. This is worded from the asker's
// side, and without the other rules, so that a slip there isn't repeated here.
pub fn loses_no_question(was: Entry?, now: Entry?, deed: Deed) -> Bool {
  asked = was?.question else return true
  second = now else return true
  second.question == asked or second.vouch is not none or deed is :answered(_)
}

// Whether the server gives an unvouched entry a question, and changes nothing else. Only
// repairs.stet does, and a rule of its own says which question that has to be.
pub fn is_reopening(was: Entry?, now: Entry?, actor: Actor) -> Bool {
  (first, second) = (was else return false, now else return false)
  actor.is_server()
    and (first.vouch is none and first.question is none and second.question is not none)
    and (second.contribution, second.vouch) == (first.contribution, first.vouch)
}
