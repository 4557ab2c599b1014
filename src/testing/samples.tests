// Rows to test with where there's no server. People's ids are their names.
import ../../share/company { Company }
import ../../share/contribution { Payment }
import ../../share/rates { date }
import ../entry { Entry, Proposal, Question, Repayment, Vouch }
import ../event { Deed, Event }
import ../notice { AccountAct, AccountStep, Act }
import ./helpers { put_in }

pub fn this_morning() -> Moment { date("2027-03-01").start_of_day() + 9h }

// ## One entry, at each stage

// Bo has logged ten hours in the garage.
pub fn bos_hours() -> Entry {
  Entry { founder_id: "bo", contribution: put_in(:hours, 10, "2026-10-01"), rate: 100 }
}

pub fn questioned_by(by: Str) -> Entry {
  Entry { ..bos_hours(), question: Question { by, text: "Which optics?" } }
}

pub fn vouched_by(by: Str, ago: Duration = 0s) -> Entry {
  Entry { ..bos_hours(), vouch: Vouch { by, at: this_morning() - ago } }
}

pub fn four_hours() -> Payment { Payment { amount: 4, day: date("2027-03-01") } }

pub fn proposed_by(by: Str) -> Entry {
  Entry { ..vouched_by("cy"), proposal: Proposal { payment: four_hours(), by } }
}

pub fn repaid(recorded_by: Str, confirmed_by: Str) -> Entry {
  Entry {
    ..vouched_by("cy"),
    repayments: [Repayment { payment: four_hours(), recorded_by, confirmed_by }],
  }
}

// ## Lines of the activity

// The line that an honest mutation would write.
pub fn line_for(by: Str, was: Entry?, now: Entry?) -> Event {
  contribution = (now else was else bos_hours()).contribution
  Event { by, at: this_morning(), deed: deed_between(was, now), contribution, currency: :usd }
}

fn deed_between(was: Entry?, now: Entry?) -> Deed {
  first = was else return :logged
  second = now else return :deleted
  if first.contribution != second.contribution { return :changed }
  if first.vouch != second.vouch {
    return if second.vouch is none { :took_back } else { :vouched }
  }

  if second.proposal is some(proposal) { return :recorded(proposal.payment) }
  if first.proposal is some(Proposal { payment, .. }) {
    return if first.repayments == second.repayments {
      :dropped(payment)
    } else {
      :confirmed(payment)
    }
  }

  if second.question is some(question) { :questioned(question.text) } else { :answered("Yes.") }
}

pub fn account_act(id: Str, name: Str, step: AccountStep) -> Act {
  :account(AccountAct { id, name, step })
}

pub fn described_as_halo() -> Act { :described(company.unnamed, company_named("Halo")) }

pub fn company_named(name: company.CompanyName) -> Company { Company { ..company.unnamed, name } }
