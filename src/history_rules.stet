// What the rules ask of a line that's added to an entry's history.
import ./entry { Entry, Proposal, Question, Repayment, Vouch }
import ./entry_rules { Actor }
import ./event { Event }
import ./question_rules

// What one change did to an entry. `was` is none if it was added, and `now` if it was deleted.
pub data Change { was: Entry?, now: Entry?, had_receipt: Bool, has_receipt: Bool }

pub fn is_signed_by(line: Event, actor: Actor) -> Bool {
  line.by == actor.id and line.at == actor.at
}

// The line names what was done, and nothing else was done under its name.
pub fn tells_of(line: Event, change: Change, actor: Actor) -> Bool {
  is_about_repayment = line.deed is :recorded(_) | :confirmed(_) | :dropped(_)
  if line.payout_id is not none and not is_about_repayment { return false }
  first =
    change.was else return line.deed is :logged and change.now?.contribution == line.contribution
  second = change.now else return line.deed is :deleted and first.contribution == line.contribution
  second.contribution == line.contribution
    and is_edit(line, first, second, actor)
    and match line.deed {
      :attached => change.has_receipt
      :detached => change.had_receipt and not change.has_receipt
      else => change.had_receipt == change.has_receipt
    }
}

// Whether doing just this line's deed to `first` gives `second`.
fn is_edit(line: Event, first: Entry, second: Entry, actor: Actor) -> Bool {
  Event { deed, payout_id, .. } = line
  var (vouch, question, proposal) = (first.vouch, first.question, first.proposal)
  var repayments = first.repayments
  match deed {
    :logged | :deleted => return false
    :attached | :detached => {}
    :changed => vouch = none
    :questioned(text) => question = Question { by: actor.id, text }
    :answered(_) => {
      if question is none { return false }
      question = none
    }
    :reopened => {
      if not question_rules.is_reopening(first, second, actor) { return false }
      question = second.question
    }
    :vouched => (vouch, question) = (some(Vouch { by: actor.id, at: actor.at }), none)
    :took_back => {
      if vouch?.by != actor.id { return false }
      vouch = none
    }
    :recorded(payment) => proposal = Proposal { payment, by: actor.id, payout_id }
    :confirmed(payment) | :dropped(payment) => {
      waiting = first.proposal else return false
      if waiting.payment != payment or waiting.payout_id != payout_id { return false }
      if deed is :confirmed(_) {
        repayments.push(Repayment {
          payment,
          recorded_by: waiting.by,
          confirmed_by: actor.id,
          payout_id,
        })
      }

      proposal = none
    }
  }

  (second.contribution != first.contribution) == (deed is :changed)
    and second.vouch == vouch
    and second.question == question
    and second.proposal == proposal
    and second.repayments == repayments
}
